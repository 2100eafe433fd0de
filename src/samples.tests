// The sample regions, for the tests of several modules.
import ./region_file
import ./regions { Tree }

pub const regions_file: [u8] = embed "../example/regions.txt"

pub fn tree() -> Tree { region_file.read_tree(regions_file.utf8_lossy()) }
