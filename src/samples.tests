// The sample files, for the tests of several modules.
import ./region_file
import ./regions { Tree }

pub const regions_file: [u8] = embed "../example/regions.txt"
pub const listings_file: [u8] = embed "../example/listings.csv"

pub fn tree() -> Tree { region_file.read_tree(regions_file.utf8_lossy()) }
