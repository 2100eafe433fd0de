// The tree of regions, and the size of each unit in each of them.
part locations

import unicode
import ./definitions { Conflict, Definition, Sizes }
import ./fraction { Fraction, same }
import ./spellings { Spelling, Words }
import ./units { Unit, Vocabulary }

// A region's position in its tree. A parent comes before its children, and a region's descendants
// come straight after it.
pub type RegionId = Size

// The region above all of the staff's, where only the standard units have sizes.
pub const anywhere: RegionId = 0

type Region {
  names: List<Text>,
  parent: RegionId?,
  end: RegionId,  // the region after its last descendant
  // The nearest region with definitions, from this one upward. Only that one stores the sizes.
  sized_by: RegionId,
  sizes: Sizes,
}

// For each unit, the regions that give it another size than their parent does.
type Resizers { by_unit: Map<Unit, List<RegionId>> }

pub type Tree {
  pub readonly vocabulary: Vocabulary,
  regions: List<Region>,
  name_index: NameIndex,
  resizers: Resizers,
}
  // A search from `anywhere` reaches every region.
  claim @regions.size > 0 and @regions[anywhere].end == @regions.size
  claim @resizers.covers(@regions, @regions.size)

pub spec fn Tree.count(self) -> Int { @regions.size }

// `inner` is this region or one of its descendants.
pub spec fn Tree.contains(self, id: RegionId, inner: Int) -> Bool {
  id < @regions.size and id <= inner < @regions[id].end
}

// The region doesn't just inherit its sizes, and it has one for each of these units.
pub spec fn Tree.defines(self, id: Int, wanted: [Unit]) -> Bool {
  0 <= id < @regions.size and @regions[id].sized_by == id and @knows(id, wanted)
}

// The region has a size for each of these units.
pub spec fn Tree.knows(self, id: Int, wanted: [Unit]) -> Bool {
  every unit in wanted { @known_size(id, unit) is not none }
}

// Both regions have a size for each of these units, and it's the same one.
pub spec fn Tree.sizes_agree(self, first: Int, second: Int, wanted: [Unit]) -> Bool {
  every unit in wanted {
    @known_size(first, unit) is some(one)
      and @known_size(second, unit) is some(other)
      and same(one, other)
  }
}

// The region's own size for a unit, or the one that it inherits.
pub spec fn Tree.known_size(self, id: Int, unit: Unit) -> Fraction? {
  region = try @regions.get(id)
  source = try @regions.get(region.sized_by)
  source.sizes.get(unit)
}

// The region has a size of its own for the unit, which isn't its parent's.
spec fn resizes(regions: [Region], id: Int, unit: Unit) -> Bool {
  opaque
  region = regions.get(id) else return false
  parent_id = region.parent else return false
  parent = regions.get(parent_id) else return false
  size = region.sizes.get(unit) else return false
  not (regions.get(parent.sized_by)?.sizes.get(unit) is some(inherited) and same(size, inherited))
}

// For each unit, it has just those regions before `end` that resize it, in order.
spec fn Resizers.covers(self, regions: [Region], end: Int) -> Bool {
  @are_in_order() and every unit: Unit {
    every id: RegionId { @has(unit, id) == (id < end and resizes(regions, id, unit)) }
  }
}

spec fn Resizers.are_in_order(self) -> Bool {
  every _, ids in @by_unit { ids.is_sorted() }
}

spec fn Resizers.has(self, unit: Unit, id: RegionId) -> Bool {
  @by_unit.get(unit) is some(ids) and ids.has(id)
}

// A region that has the units speaks for itself. If it hasn't, a plot that's in it may be in any
// region inside it that has. So may a plot in an unlisted place, but there a region is left to its
// parent if the two have the same sizes for the area and the price. A place that wasn't found has
// only the standard units.
pub spec fn Tree.is_most_local(
  self,
  id: Int,
  place: Place,
  wanted: [Unit],
  price_unit: Unit?,
) -> Bool {
  (:within(named) | :unlisted_in(named)) =
    place else return id == anywhere and @knows(anywhere, wanted)
  any outer in named {
    if @knows(outer, wanted) {
      id == outer or (place is :unlisted_in(_) and @resizes_inside(outer, id, wanted, price_unit))
    } else {
      @contains(outer, id) and @defines(id, wanted)
    }
  }
}

// `inner` is inside the region, and resizes one of the area's units or the price's.
pub spec fn Tree.resizes_inside(
  self,
  id: RegionId,
  inner: Int,
  wanted: [Unit],
  price_unit: Unit?,
) -> Bool {
  opaque
  inner != id
    and @contains(id, inner)
    and ((any unit in wanted { resizes(@regions, inner, unit) })
      or (price_unit is some(unit) and resizes(@regions, inner, unit)))
}

// A region as the staff wrote it.
pub data Outline { names: List<Text>, parent: RegionId?, definitions: List<Definition> = [] }

// Where a location says that a plot is. With no location at all, it's within `anywhere`.
pub type Place =
  | within(List<RegionId>)
  | unlisted_in(List<RegionId>)  // a part names no region, so it may be anywhere inside these
  | unknown
  | contradictory

// Says why a place has no most local sizes for these units.
pub fn Place.why_unsized(self, wanted: [Unit]) -> Text {
  names = wanted.filter(unit => unit is :local(_)).map(unit => unit.label()).join(" and ")
  match self {
    :within(_) | :unlisted_in(_) => "no region at this location defines {names}"
    :unknown => "the location names no known region"
    :contradictory => "the location names regions that aren't inside one another"
  }
}

pub data RegionConflict { region: Text, conflict: Conflict }

// The outlines are in the order of their ids, so the first is `anywhere`.
pub fn Tree.new(take vocabulary: Vocabulary, outlines: [Outline]) -> Tree {
  require not outlines.is_empty()
  require every id, outline in outlines {
    if outline.parent is some(parent) { parent < id } else { id == anywhere }
  }

  // No region is lost, and one that has definitions gets sizes of its own.
  claim if succeeds {
    result.count() == outlines.size and every id, outline in outlines {
      if not outline.definitions.is_empty() { result.defines(id, []) }
    }
  }

  // One that has none has just its parent's sizes, however far up those were defined.
  claim if succeeds {
    every id, outline in outlines {
      if outline.definitions.is_empty() and outline.parent is some(parent) {
        every unit: Unit {
          result.known_size(id, unit) == result.known_size(parent, unit)
        }
      }
    }
  }

  var regions = List<Region>(), name_index = NameIndex {}
  for id, outline in outlines {
    // `anywhere` reaches every region so far.
    invariant regions.size == id and if id > 0 { regions[anywhere].end == id }
    invariant every done in 0..id {
      regions[done].parent == outlines[done].parent
        and if not outlines[done].definitions.is_empty() { regions[done].sized_by == done }
    }

    invariant every done in 0..id {
      if outlines[done].definitions.is_empty() and outlines[done].parent is some(parent) {
        regions[done].sized_by == regions[parent].sized_by
      }
    }

    var region = Region {
      names: outline.names,
      parent: outline.parent,
      end: id + 1,
      sized_by: id,
      sizes: Map(),
    }

    if outline.definitions.is_empty() and outline.parent is some(parent) {
      region.sized_by = regions[parent].sized_by
    }

    regions.push(region)
    upward = lineage(regions, id)
    for at, above in upward {
      invariant if upward[..at].has(anywhere) { regions[anywhere].end == id + 1 }

      regions[above].end = id + 1
    }

    for name in outline.names { name_index.add(name, id) }

    if regions[id].sized_by == id {
      levels = upward.map(above => outlines[above].definitions)
      regions[id].sizes = definitions.sizes(levels) catch conflict {
        fail RegionConflict { region: path_in(regions, id), conflict }
      }
    }
  }

  resizers = Resizers.new(regions)
  Tree { vocabulary, regions, name_index, resizers }
}

fn Resizers.new(regions: [Region]) -> Resizers {
  claim result.covers(regions, regions.size)

  var found = Resizers { by_unit: Map() }
  for id in 0..regions.size {
    // The regions are added in order, so each unit's list stays sorted.
    invariant found.covers(regions, id)

    resized = resized_units(regions, id)
    for at, unit in resized {
      invariant found.are_in_order() and every any_unit: Unit {
        every other: RegionId {
          found.has(any_unit, other)
            == if other == id {
              resized[..at].has(any_unit)
            } else {
              other < id and resizes(regions, other, any_unit)
            }
        }
      }

      found.by_unit.get_or_insert(unit, []).push(id)
    }
  }

  found
}

fn resized_units(regions: [Region], id: RegionId) -> List<Unit> {
  claim every unit: Unit { result.has(unit) == resizes(regions, id, unit) }

  parent = regions[id].parent else return []
  (own, inherited) = (regions[id].sizes, regions[regions[parent].sized_by].sizes)
  own.keys().filter(unit => not (inherited.get(unit) is some(size) and own[unit].equals(size)))
}

// The region, its parent, and so on up to `anywhere`.
fn lineage(regions: [Region], id: RegionId) -> List<RegionId> {
  claim any top in result { top < regions.size and regions[top].parent is none }

  var upward: List<RegionId> = [id], at = id
  while regions[at].parent is some(parent) {
    invariant upward.has(at)

    upward.push(parent)
    at = parent
  }

  upward
}

// Such as "Patna, Bihar, India".
pub fn Tree.path(self, id: RegionId) -> Text { path_in(@regions, id) }

fn path_in(regions: [Region], id: RegionId) -> Text {
  if id == anywhere { return "anywhere" }
  lineage(regions, id).filter_map(above => regions[above].names.first()).join(", ")
}

// In square meters. The region must be one that was found to have a size for this unit.
pub fn Tree.size(self, id: RegionId, unit: Unit) -> Fraction {
  claim @known_size(id, unit) == some(result)

  @regions[@regions[id].sized_by].sizes.get(unit) else panic("the region has a size for the unit")
}

// `ids` are in order.
fn in_range(ids: [RegionId], first: RegionId, end: RegionId) -> [RegionId] {
  claim if ids.is_sorted() {
    every id: RegionId { result.has(id) == (ids.has(id) and first <= id < end) }
  }

  ids[ids.partition_point(id => id < first)..ids.partition_point(id => id < end)]
}

// The regions whose sizes for these units are the most local ones for a place.
pub fn Tree.most_local(
  self,
  place: Place,
  wanted: [Unit],
  price_unit: Unit? = none,
) -> List<RegionId> {
  claim every id: RegionId {
    result.has(id) == @is_most_local(id, place, wanted, price_unit)
  }

  (:within(ids) | :unlisted_in(ids)) = place
    else return if @has_sizes(anywhere, wanted) { [anywhere] } else { [] }
  ids.flat_map(id => {
    if not @has_sizes(id, wanted) { return @defining_within(id, wanted) }
    if place is :unlisted_in(_) { [id] + @resizing_inside(id, wanted, price_unit) } else { [id] }
  })
}

// The regions inside one that resize any of these units, in order. Every street address asks for
// them, so the other regions there must cost nothing.
fn Tree.resizing_inside(self, id: RegionId, wanted: [Unit], price_unit: Unit?) -> List<RegionId> {
  claim every inner: RegionId {
    result.has(inner) == @resizes_inside(id, inner, wanted, price_unit)
  }

  var found = wanted.flat_map(unit => copy @resizers_of(unit, id))
  if price_unit is some(unit) { found.extend(@resizers_of(unit, id)) }
  Set.of(found).keys().sorted()
}

fn Tree.resizers_of(self, unit: Unit, id: RegionId) -> [RegionId] {
  claim every inner: RegionId {
    result.has(inner) == (inner != id and @contains(id, inner) and resizes(@regions, inner, unit))
  }

  ids = @resizers.by_unit.get(unit) else return []
  in_range(ids, id + 1, @regions[id].end)
}

// The regions at or inside one that have definitions of their own, and a size for all these units.
pub fn Tree.defining_within(self, id: RegionId, wanted: [Unit]) -> List<RegionId> {
  claim every inner: RegionId {
    result.has(inner) == (@contains(id, inner) and @defines(inner, wanted))
  }

  var found = List<RegionId>()
  for inner in id..@regions[id].end {
    if @regions[inner].sized_by == inner and @has_sizes(inner, wanted) { found.push(inner) }
  }

  found
}

pub fn Tree.has_sizes(self, id: RegionId, wanted: [Unit]) -> Bool {
  claim result == @knows(id, wanted)

  wanted.all(unit => @regions[@regions[id].sized_by].sizes.has(unit))
}

// The region that these units' sizes come from, which is this one or one that it inherits them
// from.
pub fn Tree.origin(self, id: RegionId, wanted: [Unit]) -> RegionId {
  var at = @regions[id].sized_by
  while @regions[at].parent is some(parent) and @have_same_sizes(at, parent, wanted) {
    at = @regions[parent].sized_by
  }

  at
}

pub fn Tree.have_same_sizes(self, first: RegionId, second: RegionId, wanted: [Unit]) -> Bool {
  claim result == @sizes_agree(first, second, wanted)

  wanted.all(unit => {
    @regions[@regions[first].sized_by].sizes.get(unit) is some(one)
      and @regions[@regions[second].sized_by].sizes.get(unit) is some(other)
      and one.equals(other)
  })
}
