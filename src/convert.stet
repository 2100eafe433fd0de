// Converts one area to square meters or back. Each gives a line for every size that the location
// may have for the units: the exact answer, a tab, and the region that the size comes from.
import ./compound { Part }
import ./fraction { Fraction }
import ./regions { RegionId, Tree }
import ./units { Amount, Unit, Unreadable }
import ./wording

pub fn to_metric(tree: Tree, location: Str, area: Str) -> Text {
  amounts = tree.vocabulary.read_area(area, wording.max_staff_digits)
  answers(tree, location, amounts.map(amount => amount.unit), id => {
    compound.total(parts_in(tree, id, amounts)).exact()
  })
}

// `unit_names` is separated by commas, and may be in any order.
pub fn from_metric(tree: Tree, location: Str, square_meters: Str, unit_names: Str) -> Text {
  area = wording.read_number(square_meters)
    else fail Unreadable { reason: "\"{square_meters}\" isn't a number" }
  if area.is_zero() { fail Unreadable { reason: "it's zero" } }
  wanted = Set.of(unit_names.split(',').map(name => tree.vocabulary.unit(name))).keys()
  answers(tree, location, wanted, id => in_units(tree, id, area, wanted))
}

// The amounts with their sizes in a region, which must have them all.
pub fn parts_in(tree: Tree, id: RegionId, amounts: [Amount]) -> List<Part> {
  claim result.size == amounts.size and every at, amount in amounts {
    result[at].count == amount.count and tree.known_size(id, amount.unit) == some(result[at].size)
  }

  amounts.map(amount => Part { count: amount.count, size: tree.size(id, amount.unit) })
}

// Writes the largest unit first, and leaves out any that there are none of.
fn in_units(tree: Tree, id: RegionId, area: Fraction, wanted: [Unit]) -> Text {
  var ordered = copy wanted
  ordered.sort_with((first, second) => tree.size(id, second).is_below(tree.size(id, first)))
  var terms = List<Text>()
  for at, part in compound.split(area, ordered.map(unit => tree.size(id, unit))) {
    if not part.count.is_zero() { terms.push("{part.count.exact()} {ordered[at].label()}") }
  }

  terms.join(" ")
}

fn answers(tree: Tree, location: Str, wanted: [Unit], answer: fn(RegionId) -> Text) -> Text {
  place = tree.locate(location)
  local = tree.most_local(place, wanted)
  if local.is_empty() { fail Unreadable { reason: place.why_unsized(wanted) } }
  origins = Set.of(local.map(id => tree.origin(id, wanted))).keys()
  origins.map(id => "{answer(id)}\t{tree.path(id)}\n").join("")
}
