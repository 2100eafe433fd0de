// Tests the meanings of one listing's area against its location and its figures.
import ./compound { nests, sum_bottom, sum_top }
import ./convert
import ./figures { Figure, Source }
import ./fraction { Fraction, same }
import ./listings { Listing }
import ./regions { Place, RegionId, Tree, anywhere }
import ./span { Span, Tolerance, is_near_product }
import ./units { Amount, ListedArea, Unit, Vocabulary }
import ./verdict { Allowance, Meaning, Outcome, agrees, has_support, is_consistent }

// One possible size, and the regions whose definitions give it.
pub data Value { square_meters: Fraction, regions: List<Text> }

spec fn has_size(values: [Value], area: Fraction) -> Bool {
  any value in values { same(value.square_meters, area) }
}

// `problems` are for the staff. `suggestion` is the one value that fits a flagged listing's
// figures. `meanings` are the ones that give the values, which a decided size is checked against.
pub data Resolution {
  outcome: Outcome,
  values: List<Value>,
  problems: List<Text>,
  suggestion: Value? = none,
  meanings: List<Meaning> = [],
}

// What could be read from a listing. `problems` say why a figure is missing.
pub data Facts {
  amounts: List<Amount>,
  figures: List<Figure> = [],
  tolerance: Tolerance,
  problems: List<Text> = [],
}

// The listing's figure, if it has one that can be read, is within the tolerance of this area.
pub spec fn figure_allows(
  tree: Tree,
  listing: Listing,
  remark: Str,
  source: Source,
  area: Fraction,
  tolerance: Tolerance,
) -> Bool {
  if figures.stated(tree.vocabulary, listing, remark, source) is some(extent) {
    extent.may_be(tree, area, tolerance)
  }
}

pub fn resolve(tree: Tree, listing: Listing, tolerance: Tolerance) -> Resolution {
  spec listed = tree.vocabulary.read_listed_area(listing.area)

  claim result.outcome is not :decided(_)

  // Each meaning carries the listing's own figures.
  claim every meaning in result.meanings {
    every source: Source {
      every area: Fraction {
        if meaning.source_allows(source, area) {
          figure_allows(tree, listing, listed.remark, source, area, tolerance)
        }
      }
    }
  }

  // A flagged listing always has a reason, which is what puts it in the queue.
  claim if result.outcome is :flagged { not result.problems.is_empty() }
  claim if read_facts(tree.vocabulary, listing, listed, Source.all, tolerance) returns facts {
    result == facts.resolve_at(tree, tree.locate(listing.location))
  } else {
    result.outcome is :flagged and result.values.is_empty()
  }

  area = tree.vocabulary.read_listed_area(listing.area)
  facts = read_facts(tree.vocabulary, listing, area, Source.all, tolerance) catch problem {
    problems: List<Text> = ["can't read the area: {problem.reason}"]
    return Resolution { outcome: :flagged, values: [], problems }
  }

  facts.resolve_at(tree, tree.locate(listing.location))
}

// The listing's value if it comes out resolved. Unlike `resolve_at`, this never searches the whole
// tree for the values of one that's flagged.
pub fn Facts.resolved_value_at(self, tree: Tree, place: Place) -> Value? {
  claim if @resolve_at(tree, place) returns full {
    if full.outcome is :resolved(area) {
      result is some(value) and same(value.square_meters, area)
    } else {
      result is none
    }
  }

  claim if result is some(value) {
    every figure in @figures { figure.extent.may_be(tree, value.square_meters, @tolerance) }
  }

  local_ids = tree.most_local(place, @units(), @price_unit())
  once = @meanings_without_repeat(tree, local_ids, is_local: true)
  decided = verdict.decide(@meanings_in(tree, local_ids, is_local: true), [], once, [])
  :resolved(square_meters) = decided.outcome else return none
  Value { square_meters, regions: @values_of(tree, decided.possible)[0].regions }
}

fn Facts.resolve_at(self, tree: Tree, place: Place) -> Resolution {
  spec local_regions = tree.most_local(place, @units(), @price_unit())
  spec given_once = @meanings_without_repeat(tree, local_regions, true)
  spec is_flagged = result.outcome is :flagged

  claim result.outcome is not :decided(_)
  claim every meaning in result.meanings { @has_figures_in(tree, meaning) }

  // A listing is flagged exactly when it contradicts every one of its most local definitions, or
  // fits one with its area taken as given twice. Then it has a problem, which puts it in the queue.
  claim is_flagged
    == ((every id in local_regions { not is_consistent(@meaning_in(tree, id, true)) })
      or any meaning in given_once { is_consistent(meaning) })

  claim if is_flagged or not @problems.is_empty() { not result.problems.is_empty() }

  // So has one that's left ambiguous in an unlisted place, which may only need another spelling.
  claim if result.outcome is :ambiguous and place is :unlisted_in(_) {
    not result.problems.is_empty()
  }

  // It gets a size only from one of those that it fits, and only if no other size fits as well.
  claim if result.outcome is :resolved(area) {
    (any id in local_regions {
      meaning = @meaning_in(tree, id, true)
      is_consistent(meaning) and meaning.square_meters == area
    })
      and every id in local_regions {
        meaning = @meaning_in(tree, id, true)
        if is_consistent(meaning) { same(meaning.square_meters, area) }
      }
  }

  // It's ambiguous only if there's a real choice of sizes.
  claim if result.outcome is :ambiguous {
    any first in local_regions {
      any second in local_regions {
        (one, other) = (@meaning_in(tree, first, true), @meaning_in(tree, second, true))
        is_consistent(one)
          and is_consistent(other)
          and not same(one.square_meters, other.square_meters)
      }
    }
  }

  // No plot is published with a size that its sides, its price or its remark contradict.
  claim if result.outcome is :resolved(area) {
    any id in local_regions {
      every figure in @figures { @agrees_in(tree, id, true, figure, area) }
    }
  }

  // No possible value is dropped, whether it's a local one or from anywhere else in the tree.
  claim every id in local_regions {
    meaning = @meaning_in(tree, id, true)
    if is_flagged or is_consistent(meaning) { has_size(result.values, meaning.square_meters) }
  }

  claim every meaning in given_once {
    if is_flagged { has_size(result.values, meaning.square_meters) }
  }

  claim every id: RegionId {
    if is_flagged and tree.defines(id, @units()) and not local_regions.has(id) {
      meaning = @meaning_in(tree, id, false)
      if local_regions.is_empty() or has_support(meaning) {
        has_size(result.values, meaning.square_meters)
      }
    }
  }

  claim every id: RegionId {
    if is_flagged and tree.defines(id, @units()) and not local_regions.has(id) {
      every meaning in @without_repeat(tree, id, false) {
        if local_regions.is_empty() or has_support(meaning) {
          has_size(result.values, meaning.square_meters)
        }
      }
    }
  }

  // No other value is kept.
  claim every value in result.values {
    (any id in local_regions {
      meaning = @meaning_in(tree, id, true)
      same(value.square_meters, meaning.square_meters) and (is_flagged or is_consistent(meaning))
    })
      or (any meaning in given_once {
        is_flagged and same(value.square_meters, meaning.square_meters)
      })
      or any id: RegionId {
        is_flagged and tree.defines(id, @units()) and {
          meaning = @meaning_in(tree, id, false)
          same(value.square_meters, meaning.square_meters)
            and (local_regions.is_empty() or has_support(meaning))
        }
      }
      or any id: RegionId {
        is_flagged
          and tree.defines(id, @units())
          and any meaning in @without_repeat(tree, id, false) {
            same(value.square_meters, meaning.square_meters)
              and (local_regions.is_empty() or has_support(meaning))
          }
      }
  }

  local_ids = tree.most_local(place, @units(), @price_unit())
  local = @meanings_in(tree, local_ids, is_local: true)
  once = @meanings_without_repeat(tree, local_ids, is_local: true)

  // There may be thousands of other meanings, and they only matter to a flagged listing.
  others = if verdict.must_flag(local, once) {
    @meanings_elsewhere(tree, local_ids)
  } else {
    Elsewhere {}
  }

  decided = verdict.decide(local, others.whole, once, others.once)
  values = @values_of(tree, decided.possible)
  var problems = @problems
  if decided.outcome is not :flagged {
    if place is :contradictory { problems.push(place.why_unsized([])) }
    if place is :unlisted_in(_) and decided.outcome is :ambiguous {
      problems.push("part of the location names no known region")
    }

    return Resolution { outcome: decided.outcome, values, problems, meanings: decided.possible }
  }

  problems.push(@why_flagged(place, local, once))
  Resolution {
    outcome: :flagged,
    values,
    problems,
    suggestion: @suggestion(tree, decided.possible),
    meanings: decided.possible,
  }
}

fn Facts.why_flagged(self, place: Place, local: [Meaning], once: [Meaning]) -> Text {
  if local.is_empty() { return place.why_unsized(@units()) }
  if once.any(meaning => meaning.fits()) {
    return "the last part of the area may be the same area again"
  }

  @contradiction(local)
}

fn Facts.suggestion(self, tree: Tree, possible: [Meaning]) -> Value? {
  if @figures.is_empty() { return none }
  [only] = @values_of(tree, possible.filter(meaning => meaning.fits())) else return none
  only
}

// Reads only the figures from `sources`. Fails if the area can't be read. A figure that can't be
// read is a problem, but contradicts nothing.
pub fn read_facts(
  vocabulary: Vocabulary,
  listing: Listing,
  area: ListedArea,
  sources: [Source],
  tolerance: Tolerance,
) -> Facts {
  claim if area.reading is :amounts(amounts) {
    succeeds and result.amounts == amounts and result.tolerance == tolerance
  } else {
    fails
  }

  // A figure that's given is either used or reported.
  claim if succeeds {
    every source in sources {
      if figures.stated(vocabulary, listing, area.remark, source) is not none {
        any figure in result.figures { figure.source == source }
      } else if figures.is_offered(vocabulary, listing, area.remark, source) {
        not result.problems.is_empty()
      }
    }
  }

  // No figure is changed or made up.
  claim if succeeds {
    every figure in result.figures {
      extent = figures.stated(vocabulary, listing, area.remark, figure.source)
      sources.has(figure.source) and identical(extent, some(figure.extent))
    }
  }

  var facts = Facts { amounts: area.amounts(), tolerance }
  for source in sources {
    match figures.read(vocabulary, listing, area.remark, source) {
      :usable(extent) => facts.figures.push(Figure { source, extent })
      :unusable(problem) => facts.problems.push(problem)
      :absent => {}
    }
  }

  facts
}

// Only a price gives its area as an amount.
fn Facts.price_unit(self) -> Unit? {
  claim if result is some(unit) {
    any figure in @figures { figure.extent is :amount(bought) and bought.unit == unit }
  } else {
    every figure in @figures { figure.extent is not :amount(_) }
  }

  for figure in @figures {
    if figure.extent is :amount(bought) { return bought.unit }
  }

  none
}

fn Facts.units(self) -> List<Unit> {
  claim result.size == @amounts.size and every at, amount in @amounts { result[at] == amount.unit }

  @amounts.map(amount => amount.unit)
}

// The meanings in other regions, with all of the area's parts and without any repeat.
data Elsewhere { whole: List<Meaning> = [], once: List<Meaning> = [] }

fn Facts.meanings_elsewhere(self, tree: Tree, local_ids: [RegionId]) -> Elsewhere {
  // Every region in the tree that defines the units is tried.
  claim every id: RegionId {
    if tree.defines(id, @units()) and not local_ids.has(id) {
      result.whole.has(@meaning_in(tree, id, is_local: false))
    }
  }

  claim every id: RegionId {
    if tree.defines(id, @units()) and not local_ids.has(id) {
      every meaning in @without_repeat(tree, id, is_local: false) { result.once.has(meaning) }
    }
  }

  claim every meaning in result.whole {
    tree.defines(meaning.region, @units())
      and meaning == @meaning_in(tree, meaning.region, is_local: false)
  }

  claim every meaning in result.once {
    tree.defines(meaning.region, @units())
      and @without_repeat(tree, meaning.region, is_local: false).has(meaning)
  }

  local = Set.of(local_ids)
  ids = tree.defining_within(anywhere, @units()).filter(id => not local.has(id))
  Elsewhere {
    whole: @meanings_in(tree, ids, is_local: false),
    once: @meanings_without_repeat(tree, ids, is_local: false),
  }
}

fn Facts.meanings_in(self, tree: Tree, ids: [RegionId], is_local: Bool) -> List<Meaning> {
  claim every id in ids { result.has(@meaning_in(tree, id, is_local)) }
  claim every meaning in result {
    ids.has(meaning.region) and meaning == @meaning_in(tree, meaning.region, is_local)
  }

  ids.map(id => @meaning_in(tree, id, is_local))
}

fn Facts.meanings_without_repeat(
  self,
  tree: Tree,
  ids: [RegionId],
  is_local: Bool,
) -> List<Meaning> {
  claim every id in ids {
    every meaning in @without_repeat(tree, id, is_local) { result.has(meaning) }
  }

  claim every meaning in result {
    ids.has(meaning.region) and @without_repeat(tree, meaning.region, is_local).has(meaning)
  }

  ids.flat_map(id => @without_repeat(tree, id, is_local))
}

// The meaning allows no area that one of the listing's figures rules out.
spec fn Facts.has_figures_in(self, tree: Tree, meaning: Meaning) -> Bool {
  opaque
  every figure in @figures {
    every area: Fraction {
      if meaning.source_allows(figure.source, area) { figure.extent.may_be(tree, area, @tolerance) }
    }
  }
}

// The area is within the tolerance of the figure, as that's measured in this region.
spec fn Facts.agrees_in(
  self,
  tree: Tree,
  id: RegionId,
  is_local: Bool,
  figure: Figure,
  area: Fraction,
) -> Bool {
  match figure.extent {
    :square_meters(given) => given.is_near(area, @tolerance)
    :amount(given) => any region: RegionId {
      @may_size_price(tree, region, given.unit, id, is_local)
        and tree.known_size(region, given.unit) is some(size)
        and is_near_product(area, given.count, size, @tolerance)
    }
  }
}

// The location may be too wide to give the price's unit a size, as for "1200 sq ft" in Bihar at so
// much per katha. Then any size that's used there will do, if it's used with the same sizes for the
// area's units.
spec fn Facts.may_size_price(
  self,
  tree: Tree,
  region: RegionId,
  unit: Unit,
  id: RegionId,
  is_local: Bool,
) -> Bool {
  if tree.knows(id, [unit]) { return region == id }
  is_local
    and tree.contains(id, region)
    and tree.defines(region, [unit])
    and tree.sizes_agree(region, id, @units())
}

fn Facts.meaning_in(self, tree: Tree, id: RegionId, is_local: Bool) -> Meaning {
  // The area is the sum of its parts, in this region's sizes.
  claim result.region == id
  claim if convert.parts_in(tree, id, @amounts) returns parts {
    result.square_meters.top() == sum_top(parts)
      and result.square_meters.bottom() == sum_bottom(parts)
      and result.is_nested == nests(parts)
  }

  // Every figure that was read is tested, at the listing's tolerance, and nothing else is.
  claim is_consistent(result)
    == (result.is_nested
      and every figure in @figures { @agrees_in(tree, id, is_local, figure, result.square_meters) })
  claim @has_figures_in(tree, result)
  claim has_support(result)
    == (is_consistent(result)
      or any figure in @figures { @agrees_in(tree, id, is_local, figure, result.square_meters) })

  parts = convert.parts_in(tree, id, @amounts)
  Meaning {
    region: id,
    square_meters: compound.total(parts),
    is_nested: compound.is_nested(parts),
    allowances: @figures.map(figure => @allowance_in(tree, id, is_local, figure)),
  }
}

// The area's meanings without its last parts, if those may only repeat the rest in this region.
fn Facts.without_repeat(self, tree: Tree, id: RegionId, is_local: Bool) -> List<Meaning> {
  claim every meaning in result {
    @amounts.size > 1 and meaning.region == id and @has_figures_in(tree, meaning)
  }

  if @amounts.size < 2 { return [] }
  in_local_units = @amounts.map(amount => amount.unit is :local(_))
  compound.repeat_starts(convert.parts_in(tree, id, @amounts), in_local_units)
    .map(start => @with_first_parts(start).meaning_in(tree, id, is_local))
}

fn Facts.with_first_parts(self, count: Int) -> Facts {
  Facts { ..self, amounts: @amounts[..count] }
}

fn Facts.allowance_in(self, tree: Tree, id: RegionId, is_local: Bool, figure: Figure) -> Allowance {
  claim result.source == figure.source
  claim every area: Fraction {
    agrees(result, area) == @agrees_in(tree, id, is_local, figure, area)
  }

  spans: List<Span> = match figure.extent {
    :square_meters(given) => [given.widened(@tolerance)]
    :amount(given) => @sizing_price(tree, given.unit, id, is_local)
      .map(region => span.near_product(given.count, tree.size(region, given.unit), @tolerance))
  }

  Allowance { source: figure.source, spans }
}

fn Facts.sizing_price(
  self,
  tree: Tree,
  unit: Unit,
  id: RegionId,
  is_local: Bool,
) -> List<RegionId> {
  claim every region: RegionId {
    result.has(region) == @may_size_price(tree, region, unit, id, is_local)
  }

  if tree.has_sizes(id, [unit]) { return [id] }
  if not is_local { return [] }
  area_units = @units()
  tree.defining_within(id, [unit]).filter(inner => tree.have_same_sizes(inner, id, area_units))
}

// Merges the meanings that come to the same size.
fn Facts.values_of(self, tree: Tree, meanings: [Meaning]) -> List<Value> {
  claim every meaning in meanings { has_size(result, meaning.square_meters) }
  claim every value in result {
    any meaning in meanings { same(value.square_meters, meaning.square_meters) }
  }

  var by_size = Map<Fraction, Set<RegionId>>()
  for at, meaning in meanings {
    invariant every done in meanings[..at] {
      any size in by_size.keys() { same(size, done.square_meters) }
    }

    invariant every size in by_size.keys() {
      any done in meanings { same(size, done.square_meters) }
    }

    var used = @units()
    if @price_unit() is some(unit) and tree.has_sizes(meaning.region, [unit]) { used.push(unit) }

    by_size.get_or_insert(meaning.square_meters.reduced(), Set())
      .add(tree.origin(meaning.region, used))
  }

  by_size.map((square_meters, origins) => Value {
    square_meters,
    regions: origins.map(id => tree.path(id)),
  })
}

// Says why none of these local meanings fits.
fn Facts.contradiction(self, local: [Meaning]) -> Text {
  var reasons = List<Text>()
  if local.all(meaning => not meaning.is_nested) {
    reasons.push("the later parts of the area make up a whole unit of an earlier part")
  }

  for figure in @figures {
    if rules_out_all(figure.source, local) { reasons.push(describe(figure, local)) }
  }

  if reasons.is_empty() { reasons.push("no one size fits all of the figures") }
  local_span =
    span.around(local.map(meaning => meaning.square_meters)) else panic("there's a local meaning")
  "the area is {local_span.describe()} sq m at this location, but {reasons.join(", and ")}"
}

fn rules_out_all(source: Source, meanings: [Meaning]) -> Bool {
  meanings.all(meaning => not allowance_from(source, meaning).allows(meaning.square_meters))
}

fn allowance_from(source: Source, meaning: Meaning) -> read Allowance {
  meaning.allowances.first_where(allowance => allowance.source == source)
    else panic("a meaning has an allowance for each figure")
}

table opening(source: Source) -> Str {
  :sides  => "the sides give"
  :price  => "the price buys"
  :remark => "the remark gives"
}

fn describe(figure: Figure, local: [Meaning]) -> Text {
  match figure.extent {
    :square_meters(given) => "{opening(figure.source)} {given.describe()} sq m"
    :amount(given) => {
      is_sized = local.any(meaning => not allowance_from(figure.source, meaning).spans.is_empty())
      doubt = if is_sized { "" } else { ", which isn't defined there" }
      "{opening(figure.source)} {given.count.rounded(2)} {given.unit.label()}{doubt}"
    }
  }
}
