// The sample files and small trees, for the tests of several modules.
import ./region_file
import ./regions { Tree }

pub const regions_file: [u8] = embed "../example/regions.txt"
pub const listings_file: [u8] = embed "../example/listings.csv"

pub fn tree() -> Tree { region_file.read_tree(regions_file.utf8_lossy()) }

// A tree from the lines of a regions file, in which the usual units are already declared.
pub fn tree_of(lines: [Text]) -> Tree {
  region_file.read_tree("unit bigha\nunit katha\nunit kanal\nunit marla\n" + lines.join("\n"))
}
