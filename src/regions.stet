// The tree of regions, and the size of each unit in each of them.
import unicode
import ./definitions { Conflict, Definition, Sizes }
import ./fraction { Fraction }
import ./units { Unit, Vocabulary }

// A region's position in its tree. A parent comes before its children, and a region's descendants
// come straight after it.
pub type RegionId = Size

// The region above all of the staff's, where only the standard units have sizes.
pub const anywhere: RegionId = 0

type Region {
  names: List<Text>,
  parent: RegionId?,
  end: RegionId,  // the region after its last descendant
  // The nearest region with definitions, from this one upward. Only that one stores the sizes.
  sized_by: RegionId,
  sizes: Sizes,
}

pub type Tree {
  pub readonly vocabulary: Vocabulary,
  regions: List<Region>,
  by_name: Map<Text, List<RegionId>>,
}

// A region as the staff wrote it.
pub data Outline { names: List<Text>, parent: RegionId?, definitions: List<Definition> = [] }

// Where a location says that a plot is. With no location at all, it's within `anywhere`.
pub type Place = within(List<RegionId>) | unknown | contradictory

// Says why a place has no most local sizes for these units.
pub fn Place.why_unsized(self, wanted: [Unit]) -> Text {
  names = wanted.filter(unit => unit is :local(_)).map(unit => unit.label()).join(" and ")
  match self {
    :within(_) => "no region at this location defines {names}"
    :unknown => "the location names no known region"
    :contradictory => "the location names regions that aren't inside one another"
  }
}

pub data RegionConflict { region: Text, conflict: Conflict }

// The outlines are in the order of their ids, so the first is `anywhere`.
pub fn Tree.new(take vocabulary: Vocabulary, outlines: [Outline]) -> Tree {
  var tree = Tree { vocabulary, regions: [], by_name: Map() }
  for id, outline in outlines {
    var region = Region {
      names: outline.names,
      parent: outline.parent,
      end: id + 1,
      sized_by: id,
      sizes: Map(),
    }

    if outline.definitions.is_empty() and outline.parent is some(parent) {
      region.sized_by = tree.regions[parent].sized_by
    }

    tree.regions.push(region)
    lineage = tree.lineage(id)
    for above in lineage { tree.regions[above].end = id + 1 }
    for name in outline.names {
      tree.by_name.get_or_insert(name_key(name), []).push_unique(id)
    }

    if tree.regions[id].sized_by == id {
      levels = lineage.map(above => outlines[above].definitions)
      tree.regions[id].sizes = definitions.sizes(levels) catch conflict {
        fail RegionConflict { region: tree.path(id), conflict }
      }
    }
  }

  tree
}

// The region, its parent, and so on up to `anywhere`.
fn Tree.lineage(self, id: RegionId) -> List<RegionId> {
  var lineage: List<RegionId> = [id], at = id
  while @regions[at].parent is some(parent) {
    lineage.push(parent)
    at = parent
  }

  lineage
}

// Such as "Patna, Bihar, India".
pub fn Tree.path(self, id: RegionId) -> Text {
  if id == anywhere { return "anywhere" }
  @lineage(id).filter_map(above => @regions[above].names.first()).join(", ")
}

// In square meters. The region must be one that was found to have a size for this unit.
pub fn Tree.size(self, id: RegionId, unit: Unit) -> Fraction {
  @regions[@regions[id].sized_by].sizes.get(unit) else panic("the region has a size for the unit")
}

// Finds the regions that a location such as "Boring Road, Patna, Bihar" may mean. Parts that name
// no region are passed over, and the rest must all be on one path up the tree.
pub fn Tree.locate(self, location: Str) -> Place {
  parts = location.split(',').map(part => name_key(part)).filter(part => not part.is_empty())
  if parts.is_empty() { return :within([anywhere]) }
  named = Set.of(parts).keys().filter_map(part => @by_name.get(part))
  if named.is_empty() { return :unknown }

  var matches = List<RegionId>()
  for candidates in named {
    for id in candidates {
      if named.all(ids => ids.any(above => above <= id < @regions[above].end)) {
        matches.push_unique(id)
      }
    }
  }

  if matches.is_empty() { :contradictory } else { :within(matches.sorted()) }
}

// The regions whose sizes for these units are the most local ones for a place. A region that has
// them speaks for itself. If it hasn't, the plot may be in any region inside it that has.
pub fn Tree.most_local(self, place: Place, wanted: [Unit]) -> List<RegionId> {
  :within(ids) = place else return if @has_sizes(anywhere, wanted) { [anywhere] } else { [] }
  ids.flat_map(id => if @has_sizes(id, wanted) { [id] } else { @defining_within(id, wanted) })
}

// The regions at or inside one that have definitions of their own, and a size for all these units.
pub fn Tree.defining_within(self, id: RegionId, wanted: [Unit]) -> List<RegionId> {
  var found = List<RegionId>()
  for inner in id..@regions[id].end {
    if @regions[inner].sized_by == inner and @has_sizes(inner, wanted) { found.push(inner) }
  }

  found
}

pub fn Tree.has_sizes(self, id: RegionId, wanted: [Unit]) -> Bool {
  wanted.all(unit => @regions[@regions[id].sized_by].sizes.has(unit))
}

// The region that these units' sizes come from, which is this one or one that it inherits them
// from.
pub fn Tree.origin(self, id: RegionId, wanted: [Unit]) -> RegionId {
  var at = @regions[id].sized_by
  while @regions[at].parent is some(parent) and @have_same_sizes(at, parent, wanted) {
    at = @regions[parent].sized_by
  }

  at
}

fn Tree.have_same_sizes(self, first: RegionId, second: RegionId, wanted: [Unit]) -> Bool {
  wanted.all(unit => {
    @regions[@regions[first].sized_by].sizes.get(unit) is some(one)
      and @regions[@regions[second].sized_by].sizes.get(unit) is some(other)
      and one.equals(other)
  })
}

// Regions are told apart by this form of their names.
pub fn name_key(name: Str) -> Text { unicode.words(unicode.name_key(name)).join(" ") }
