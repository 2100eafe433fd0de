// The tree of regions, and the size of each unit in each of them.
import unicode
import ./definitions { Conflict, Definition, Sizes }
import ./fraction { Fraction }
import ./units { Unit, Vocabulary }

// A region's position in its tree. A parent comes before its children, and a region's descendants
// come straight after it.
pub type RegionId = Size

// The region above all of the staff's, where only the standard units have sizes.
pub const anywhere: RegionId = 0

type Region {
  names: List<Text>,
  parent: RegionId?,
  end: RegionId,  // the region after its last descendant
  // The nearest region with definitions, from this one upward. Only that one stores the sizes.
  sized_by: RegionId,
  sizes: Sizes,
}

pub type Tree {
  pub readonly vocabulary: Vocabulary,
  regions: List<Region>,
  by_name: Map<Text, List<RegionId>>,
}

// A region as the staff wrote it.
pub data Outline { names: List<Text>, parent: RegionId?, definitions: List<Definition> = [] }

pub data RegionConflict { region: Text, conflict: Conflict }

// The outlines are in the order of their ids, so the first is `anywhere`.
pub fn Tree.new(take vocabulary: Vocabulary, outlines: [Outline]) -> Tree {
  var tree = Tree { vocabulary, regions: [], by_name: Map() }
  for id, outline in outlines {
    var region = Region {
      names: outline.names,
      parent: outline.parent,
      end: id + 1,
      sized_by: id,
      sizes: Map(),
    }

    if outline.definitions.is_empty() and outline.parent is some(parent) {
      region.sized_by = tree.regions[parent].sized_by
    }

    tree.regions.push(region)
    lineage = tree.lineage(id)
    for above in lineage { tree.regions[above].end = id + 1 }
    for name in outline.names {
      tree.by_name.get_or_insert(name_key(name), []).push_unique(id)
    }

    if tree.regions[id].sized_by == id {
      levels = lineage.map(above => outlines[above].definitions)
      tree.regions[id].sizes = definitions.sizes(levels) catch conflict {
        fail RegionConflict { region: tree.path(id), conflict }
      }
    }
  }

  tree
}

// The region, its parent, and so on up to `anywhere`.
fn Tree.lineage(self, id: RegionId) -> List<RegionId> {
  var lineage: List<RegionId> = [id], at = id
  while @regions[at].parent is some(parent) {
    lineage.push(parent)
    at = parent
  }

  lineage
}

// Such as "Patna, Bihar, India".
pub fn Tree.path(self, id: RegionId) -> Text {
  if id == anywhere { return "anywhere" }
  @lineage(id).filter_map(above => @regions[above].names.first()).join(", ")
}

// Returns the sizes of these units in a region, or none unless all of them have one.
pub fn Tree.sizes(self, id: RegionId, wanted: [Unit]) -> List<Fraction>? {
  sizes = @regions[@regions[id].sized_by].sizes
  var found = List<Fraction>()
  for unit in wanted { found.push(try sizes.get(unit)) }
  found
}

// Regions are told apart by this form of their names.
pub fn name_key(name: Str) -> Text { unicode.words(unicode.name_key(name)).join(" ") }
