// Tests the meanings of one listing's area against its location and its figures.
import ./compound { nests, sum_bottom, sum_top }
import ./convert
import ./figures { Figure, Source }
import ./fraction { Fraction, same }
import ./listings { Listing }
import ./problems { problems_of }
import ./regions { Place, RegionId, Tree, anywhere }
import ./span { Span, Tolerance, is_near_product }
import ./units { Amount, ListedArea, Unit, Vocabulary }
import ./values { Value, has_size, suggestion, values_of }
import ./verdict {
  Allowance, Meaning, Outcome, Verdict, agrees, has_support, is_consistent, is_possible,
}

// `meanings` are the ones that give the values, which a decided size is checked against.
pub data Resolution {
  outcome: Outcome,
  values: List<Value>,
  problems: List<Text>,
  suggestion: Value? = none,
  meanings: List<Meaning> = [],
}

// What could be read from a listing. `problems` say why a figure is missing.
pub data Facts {
  amounts: List<Amount>,
  figures: List<Figure> = [],
  tolerance: Tolerance,
  problems: List<Text> = [],
}

// The listing's figure, if it has one that can be read, is within the tolerance of this area.
pub spec fn figure_allows(
  tree: Tree,
  listing: Listing,
  remark: Str,
  source: Source,
  area: Fraction,
  tolerance: Tolerance,
) -> Bool {
  if figures.stated(tree.vocabulary, listing, remark, source) is some(extent) {
    extent.may_be(tree, area, tolerance)
  }
}

pub fn resolve(tree: Tree, listing: Listing, tolerance: Tolerance) -> Resolution {
  spec listed = tree.vocabulary.read_listed_area(listing.area)

  claim result.outcome is not :decided(_)

  // Each meaning carries the listing's own figures.
  claim every meaning in result.meanings {
    every source: Source {
      every area: Fraction {
        if meaning.source_allows(source, area) {
          figure_allows(tree, listing, listed.remark, source, area, tolerance)
        }
      }
    }
  }

  // A flagged listing always has a reason, which is what puts it in the queue.
  claim if result.outcome is :flagged { not result.problems.is_empty() }
  claim if read_facts(tree.vocabulary, listing, listed, Source.all, tolerance) returns facts {
    result == facts.resolve_at(tree, tree.locate(listing.location))
  } else {
    result.outcome is :flagged and result.values.is_empty()
  }

  area = tree.vocabulary.read_listed_area(listing.area)
  facts = read_facts(tree.vocabulary, listing, area, Source.all, tolerance) catch problem {
    problems: List<Text> = ["can't read the area: {problem.reason}"]
    return Resolution { outcome: :flagged, values: [], problems }
  }

  facts.resolve_at(tree, tree.locate(listing.location))
}

// The listing's value if it comes out resolved. Unlike `resolve_at`, this never searches the whole
// tree for the values of one that's flagged.
pub fn Facts.resolved_value_at(self, tree: Tree, place: Place) -> Value? {
  claim if @resolve_at(tree, place) returns full {
    if full.outcome is :resolved(area) {
      result is some(value) and same(value.square_meters, area)
    } else {
      result is none
    }
  }

  claim if result is some(value) {
    every figure in @figures { figure.extent.may_be(tree, value.square_meters, @tolerance) }
  }

  found = verdict.decide(@meanings_in(tree, @local_regions(tree, place), is_local: true))
  :resolved(square_meters) = found.outcome else return none
  Value { square_meters, regions: values_of(tree, self, found.possible)[0].regions }
}

fn Facts.resolve_at(self, tree: Tree, place: Place) -> Resolution {
  spec most_local = tree.most_local(place, @units(), @price_unit())
  spec local = @meanings_in(tree, most_local, is_local: true)
  spec others = @meanings_in(tree, @other_regions(tree, most_local), is_local: false)

  claim result.outcome.follows_from(local)
  claim every meaning in result.meanings { @has_figures_in(tree, meaning) }

  // No plot is published with a size that its sides, its price or its remark contradict.
  claim if result.outcome is :resolved(area) {
    any region in most_local {
      basis = Basis { region, is_local: true, part_count: @amounts.size }
      every figure in @figures { @agrees_on(tree, basis, figure, area) }
    }
  }

  // No possible value is dropped, whether it's a local one or from anywhere else in the tree.
  claim every meaning in local + others {
    if is_possible(meaning, local) { has_size(result.values, meaning.square_meters) }
  }

  // No other value is kept.
  claim every value in result.values {
    any meaning in local + others {
      is_possible(meaning, local) and same(value.square_meters, meaning.square_meters)
    }
  }

  // These listings have a problem, which puts them in the queue.
  claim if result.outcome is :flagged
      or not @problems.is_empty()
      or (result.outcome is :ambiguous and place is :unlisted_in(_)) {
    not result.problems.is_empty()
  }

  local_ids = @local_regions(tree, place)
  var weighed = @meanings_in(tree, local_ids, is_local: true)

  // There may be thousands of other meanings, and they only matter to a flagged listing.
  if verdict.must_flag(weighed) {
    weighed.append(@meanings_in(tree, @other_regions(tree, local_ids), is_local: false))
  }

  Verdict { outcome, possible } = verdict.decide(weighed)
  Resolution {
    values: values_of(tree, self, possible),
    problems: problems_of(self, place, outcome, possible),
    suggestion: if outcome is :flagged { suggestion(tree, self, possible) } else { none },
    outcome,
    meanings: possible,
  }
}

// Reads only the figures from `sources`. Fails if the area can't be read. A figure that can't be
// read is a problem, but contradicts nothing.
pub fn read_facts(
  vocabulary: Vocabulary,
  listing: Listing,
  area: ListedArea,
  sources: [Source],
  tolerance: Tolerance,
) -> Facts {
  claim if area.reading is :amounts(amounts) {
    succeeds and result.amounts == amounts and result.tolerance == tolerance
  } else {
    fails
  }

  // A figure that's given is either used or reported.
  claim if succeeds {
    every source in sources {
      if figures.stated(vocabulary, listing, area.remark, source) is not none {
        any figure in result.figures { figure.source == source }
      } else if figures.is_offered(vocabulary, listing, area.remark, source) {
        not result.problems.is_empty()
      }
    }
  }

  // No figure is changed or made up.
  claim if succeeds {
    every figure in result.figures {
      extent = figures.stated(vocabulary, listing, area.remark, figure.source)
      sources.has(figure.source) and identical(extent, some(figure.extent))
    }
  }

  var facts = Facts { amounts: area.amounts(), tolerance }
  for source in sources {
    match figures.read(vocabulary, listing, area.remark, source) {
      :usable(extent) => facts.figures.push(Figure { source, extent })
      :unusable(problem) => facts.problems.push(problem)
      :absent => {}
    }
  }

  facts
}

// Only a price gives its area as an amount.
pub fn Facts.price_unit(self) -> Unit? {
  claim if result is some(unit) {
    any figure in @figures { figure.extent is :amount(bought) and bought.unit == unit }
  } else {
    every figure in @figures { figure.extent is not :amount(_) }
  }

  for figure in @figures {
    if figure.extent is :amount(bought) { return bought.unit }
  }

  none
}

pub fn Facts.units(self) -> List<Unit> {
  claim result.size == @amounts.size and every at, amount in @amounts { result[at] == amount.unit }

  @amounts.map(amount => amount.unit)
}

// One way to take a listing's area: as its first `part_count` parts, in one region's sizes.
data Basis { region: RegionId, is_local: Bool, part_count: Size }

fn Facts.local_regions(self, tree: Tree, place: Place) -> List<RegionId> {
  tree.most_local(place, @units(), @price_unit())
}

fn Facts.other_regions(self, tree: Tree, local_ids: [RegionId]) -> List<RegionId> {
  // Every region in the tree that defines the units is tried.
  claim every id: RegionId {
    result.has(id) == (tree.defines(id, @units()) and not local_ids.has(id))
  }

  local = Set.of(local_ids)
  tree.defining_within(anywhere, @units()).filter(id => not local.has(id))
}

fn Facts.meanings_in(self, tree: Tree, ids: [RegionId], is_local: Bool) -> List<Meaning> {
  spec tried = @bases_in(tree, ids, is_local)

  claim result.size == tried.size
    and every at, basis in tried { identical(result[at], @meaning_on(tree, basis)) }

  @bases_in(tree, ids, is_local).map(basis => @meaning_on(tree, basis))
}

fn Facts.bases_in(self, tree: Tree, ids: [RegionId], is_local: Bool) -> List<Basis> {
  // In each region, the area is taken whole, and up to each part that may begin a repeat.
  claim every basis: Basis {
    result.has(basis)
      == (ids.has(basis.region)
        and basis.is_local == is_local
        and (basis.part_count == @amounts.size
          or @repeat_starts(tree, basis.region).has(basis.part_count)))
  }

  var bases = List<Basis>()
  for region in ids {
    bases.push(Basis { region, is_local, part_count: @amounts.size })
    for part_count in @repeat_starts(tree, region) {
      bases.push(Basis { region, is_local, part_count })
    }
  }

  bases
}

fn Facts.repeat_starts(self, tree: Tree, id: RegionId) -> List<Int> {
  claim every start in result { 1 <= start < @amounts.size }

  if @amounts.size < 2 { return [] }
  in_local_units = @amounts.map(amount => amount.unit is :local(_))
  compound.repeat_starts(convert.parts_in(tree, id, @amounts), in_local_units)
}

// The meaning allows no area that one of the listing's figures rules out.
spec fn Facts.has_figures_in(self, tree: Tree, meaning: Meaning) -> Bool {
  opaque
  every figure in @figures {
    every area: Fraction {
      if meaning.source_allows(figure.source, area) { figure.extent.may_be(tree, area, @tolerance) }
    }
  }
}

// The area is within the tolerance of the figure, as that's measured on this basis.
spec fn Facts.agrees_on(self, tree: Tree, basis: Basis, figure: Figure, area: Fraction) -> Bool {
  match figure.extent {
    :square_meters(given) => given.is_near(area, @tolerance)
    :amount(given) => any region: RegionId {
      @may_size_price(tree, basis, region, given.unit)
        and tree.known_size(region, given.unit) is some(size)
        and is_near_product(area, given.count, size, @tolerance)
    }
  }
}

// The location may be too wide to give the price's unit a size, as for "1200 sq ft" in Bihar at so
// much per katha. Then any size that's used there will do, if it's used with the same sizes for the
// area's units.
spec fn Facts.may_size_price(self, tree: Tree, basis: Basis, region: RegionId, unit: Unit) -> Bool {
  if tree.knows(basis.region, [unit]) { return region == basis.region }
  basis.is_local
    and tree.contains(basis.region, region)
    and tree.defines(region, [unit])
    and tree.sizes_agree(region, basis.region, @units().first_items(basis.part_count))
}

fn Facts.meaning_on(self, tree: Tree, basis: Basis) -> Meaning {
  spec area = result.square_meters

  claim result.region == basis.region and result.is_local == basis.is_local
  claim result.omits_repeat == (basis.part_count != @amounts.size)

  // The area is the sum of its parts, in this region's sizes.
  claim if convert.parts_in(tree, basis.region, @amounts[..basis.part_count]) returns parts {
    area.top() == sum_top(parts)
      and area.bottom() == sum_bottom(parts)
      and result.is_nested == nests(parts)
  }

  // Every figure that was read is tested, at the listing's tolerance, and nothing else is.
  claim is_consistent(result)
    == (result.is_nested and every figure in @figures { @agrees_on(tree, basis, figure, area) })
  claim has_support(result)
    == (is_consistent(result) or any figure in @figures { @agrees_on(tree, basis, figure, area) })
  claim @has_figures_in(tree, result)

  parts = convert.parts_in(tree, basis.region, @amounts[..basis.part_count])
  Meaning {
    region: basis.region,
    is_local: basis.is_local,
    omits_repeat: basis.part_count < @amounts.size,
    square_meters: compound.total(parts),
    is_nested: compound.is_nested(parts),
    allowances: @figures.map(figure => @allowance_on(tree, basis, figure)),
  }
}

fn Facts.allowance_on(self, tree: Tree, basis: Basis, figure: Figure) -> Allowance {
  claim result.source == figure.source
  claim every area: Fraction {
    agrees(result, area) == @agrees_on(tree, basis, figure, area)
  }

  spans: List<Span> = match figure.extent {
    :square_meters(given) => [given.widened(@tolerance)]
    :amount(given) => @sizing_price(tree, basis, given.unit)
      .map(region => span.near_product(given.count, tree.size(region, given.unit), @tolerance))
  }

  Allowance { source: figure.source, spans }
}

fn Facts.sizing_price(self, tree: Tree, basis: Basis, unit: Unit) -> List<RegionId> {
  claim every region: RegionId {
    result.has(region) == @may_size_price(tree, basis, region, unit)
  }

  if tree.has_sizes(basis.region, [unit]) { return [basis.region] }
  if not basis.is_local { return [] }
  area_units = @units()
  tree.defining_within(basis.region, [unit])
    .filter(inner => tree.have_same_sizes(inner, basis.region, area_units[..basis.part_count]))
}
