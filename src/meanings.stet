// Works out what a listing's area and figures come to in each region.
import ./compound { nests, sum_bottom, sum_top }
import ./convert
import ./facts { Facts }
import ./figures { Figure }
import ./fraction { Fraction, at_most }
import ./regions { Place, RegionId, Tree, anywhere }
import ./span { Span, Tolerance, is_near_product }
import ./units { Amount, Unit }
import ./verdict { Allowance, Meaning, agrees, has_support, is_consistent, is_local_fit }

// One way to take a listing's area: as its first `part_count` parts, in one region's sizes.
data Basis { region: RegionId, is_local: Bool, part_count: Size }

pub fn local_regions(tree: Tree, facts: Facts, place: Place) -> List<RegionId> {
  tree.most_local(place, facts.units(), facts.price_unit())
}

pub fn other_regions(tree: Tree, facts: Facts, local_ids: [RegionId]) -> List<RegionId> {
  // Every region in the tree that defines the units is tried.
  claim every id: RegionId {
    result.has(id) == (tree.defines(id, facts.units()) and not local_ids.has(id))
  }

  local = Set.of(local_ids)
  tree.defining_within(anywhere, facts.units()).filter(id => not local.has(id))
}

pub fn meanings_in(tree: Tree, facts: Facts, ids: [RegionId], is_local: Bool) -> List<Meaning> {
  spec tried = bases_in(tree, facts, ids, is_local)

  claim result.size == tried.size
    and every at, basis in tried { identical(result[at], meaning_on(tree, facts, basis)) }

  claim every meaning in result {
    meaning.is_local == is_local and has_figures_in(tree, facts, meaning)
  }

  claim every meaning in result {
    if is_local_fit(meaning) {
      ids.has(meaning.region) and figures_agree(tree, facts, meaning.region, meaning.square_meters)
    }
  }

  bases_in(tree, facts, ids, is_local).map(basis => meaning_on(tree, facts, basis))
}

fn bases_in(tree: Tree, facts: Facts, ids: [RegionId], is_local: Bool) -> List<Basis> {
  // In each region, the area is taken whole, and up to each part that may begin a repeat.
  claim every basis: Basis {
    result.has(basis)
      == (ids.has(basis.region)
        and basis.is_local == is_local
        and (basis.part_count == facts.amounts.size
          or repeat_starts(tree, facts, basis.region).has(basis.part_count)))
  }

  var bases = List<Basis>()
  for region in ids {
    bases.push(Basis { region, is_local, part_count: facts.amounts.size })
    for part_count in repeat_starts(tree, facts, region) {
      bases.push(Basis { region, is_local, part_count })
    }
  }

  bases
}

fn repeat_starts(tree: Tree, facts: Facts, id: RegionId) -> List<Int> {
  claim every start in result { 1 <= start < facts.amounts.size }

  if facts.amounts.size < 2 { return [] }
  in_local_units = facts.amounts.map(amount => amount.unit is :local(_))
  compound.repeat_starts(convert.parts_in(tree, id, facts.amounts), in_local_units)
}

// The meaning allows no area that one of the listing's figures rules out.
pub spec fn has_figures_in(tree: Tree, facts: Facts, meaning: Meaning) -> Bool {
  opaque
  every figure in facts.figures {
    every area: Fraction {
      if meaning.source_allows(figure.source, area) {
        figure.extent.may_be(tree, area, facts.tolerance)
      }
    }
  }
}

// The area is within the tolerance of every figure, as those are measured in this local region.
pub spec fn figures_agree(tree: Tree, facts: Facts, region: RegionId, area: Fraction) -> Bool {
  basis = Basis { region, is_local: true, part_count: facts.amounts.size }
  every figure in facts.figures { agrees_on(tree, facts, basis, figure, area) }
}

// The area is within the tolerance of the figure, as that's measured on this basis.
spec fn agrees_on(tree: Tree, facts: Facts, basis: Basis, figure: Figure, area: Fraction) -> Bool {
  match figure.extent {
    :square_meters(given) => given.is_near(area, facts.tolerance)
    :amount(given) => any region: RegionId {
      may_size_price(tree, facts, basis, region, given.unit)
        and tree.known_size(region, given.unit) is some(size)
        and is_near_product(area, given.count, size, facts.tolerance)
    }
  }
}

// The location may be too wide to give the price's unit a size, as for "1200 sq ft" in Bihar at so
// much per katha. Then any size that's used there will do, if it's used with the same sizes for the
// area's units.
spec fn may_size_price(
  tree: Tree,
  facts: Facts,
  basis: Basis,
  region: RegionId,
  unit: Unit,
) -> Bool {
  if tree.knows(basis.region, [unit]) { return region == basis.region }
  basis.is_local
    and tree.contains(basis.region, region)
    and tree.defines(region, [unit])
    and tree.sizes_agree(region, basis.region, facts.units().first_items(basis.part_count))
}

fn meaning_on(tree: Tree, facts: Facts, basis: Basis) -> Meaning {
  spec area = result.square_meters

  claim result.region == basis.region and result.is_local == basis.is_local
  claim result.omits_repeat == (basis.part_count != facts.amounts.size)

  // The area is the sum of its parts, in this region's sizes.
  claim if convert.parts_in(tree, basis.region, facts.amounts[..basis.part_count]) returns parts {
    area.top() == sum_top(parts)
      and area.bottom() == sum_bottom(parts)
      and result.is_nested == nests(parts)
  }

  // Every figure that was read is tested, at the listing's tolerance, and nothing else is.
  claim is_consistent(result)
    == (result.is_nested
      and every figure in facts.figures { agrees_on(tree, facts, basis, figure, area) })
  claim has_support(result)
    == (is_consistent(result)
      or any figure in facts.figures { agrees_on(tree, facts, basis, figure, area) })
  claim has_figures_in(tree, facts, result)

  parts = convert.parts_in(tree, basis.region, facts.amounts[..basis.part_count])
  Meaning {
    region: basis.region,
    is_local: basis.is_local,
    omits_repeat: basis.part_count < facts.amounts.size,
    square_meters: compound.total(parts),
    is_nested: compound.is_nested(parts),
    allowances: facts.figures.map(figure => allowance_on(tree, facts, basis, figure)),
  }
}

fn allowance_on(tree: Tree, facts: Facts, basis: Basis, figure: Figure) -> Allowance {
  claim result.source == figure.source
  claim every area: Fraction {
    agrees(result, area) == agrees_on(tree, facts, basis, figure, area)
  }

  spans: List<Span> = match figure.extent {
    :square_meters(given) => [given.widened(facts.tolerance)]
    :amount(given) =>
      spans_near(tree, given, sizing_price(tree, facts, basis, given.unit), facts.tolerance)
  }

  Allowance { source: figure.source, spans }
}

fn sizing_price(tree: Tree, facts: Facts, basis: Basis, unit: Unit) -> List<RegionId> {
  claim every region: RegionId {
    result.has(region) == may_size_price(tree, facts, basis, region, unit)
  }

  if tree.has_sizes(basis.region, [unit]) { return [basis.region] }
  if not basis.is_local { return [] }
  area_units = facts.units()
  tree.defining_within(basis.region, [unit])
    .filter(inner => tree.have_same_sizes(inner, basis.region, area_units[..basis.part_count]))
}

// The areas that are within the tolerance of an amount, in each of these regions.
fn spans_near(tree: Tree, amount: Amount, ids: [RegionId], tolerance: Tolerance) -> List<Span> {
  claim every area: Fraction {
    (any near in result { at_most(near.low, area) and at_most(area, near.high) }) == any id in ids {
      tree.known_size(id, amount.unit) is some(size)
        and is_near_product(area, amount.count, size, tolerance)
    }
  }

  ids.map(id => span.near_product(amount.count, tree.size(id, amount.unit), tolerance))
}
