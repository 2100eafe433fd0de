// Tests the meanings of one listing's area against its location and its figures.
import ./compound { nests, sum_bottom, sum_top }
import ./convert
import ./fraction { Fraction, at_most, same }
import ./listings { Listing, is_given }
import ./prices
import ./regions { Place, RegionId, Tree, anywhere }
import ./remarks
import ./sides
import ./span { Span, Tolerance }
import ./units { Amount, Unit, Unreadable }
import ./verdict { Figure, Meaning, Outcome, Source, agrees, has_support, is_consistent }

// One possible size, and the regions whose definitions give it.
pub data Value { square_meters: Fraction, regions: List<Text> }

spec fn has_size(values: [Value], area: Fraction) -> Bool {
  any value in values { same(value.square_meters, area) }
}

// `problems` are for the staff. `suggestion` is the one value that fits a flagged listing's
// figures. `meanings` are the ones that give the values, which a decided size is checked against.
pub data Resolution {
  outcome: Outcome,
  values: List<Value>,
  problems: List<Text>,
  suggestion: Value? = none,
  meanings: List<Meaning> = [],
}

// What could be read from a listing. `bought` is the area that its price buys, `remarked` is
// the one that its remark gives, and `problems` say why a figure is missing.
data Facts {
  amounts: List<Amount>,
  sides: Span? = none,
  bought: Amount? = none,
  remarked: Span? = none,
  tolerance: Tolerance,
  problems: List<Text> = [],
}

// The listing's sides, if it has any that can be read, are within the tolerance of this area.
pub spec fn sides_allow(listing: Listing, area: Fraction, tolerance: Tolerance) -> Bool {
  if is_given(listing.sides) and sides.read_area(listing.sides) returns enclosed {
    enclosed.is_near(area, tolerance)
  }
}

// So is what its price buys, at one of the tree's sizes for the unit price's unit.
pub spec fn price_allows(
  tree: Tree,
  listing: Listing,
  area: Fraction,
  tolerance: Tolerance,
) -> Bool {
  if is_given(listing.price)
      and is_given(listing.unit_price)
      and prices.read_area(tree.vocabulary, listing.price, listing.unit_price) returns bought {
    may_buy(tree, bought, area, tolerance)
  }
}

// So is the remark, if it's a figure.
pub spec fn remark_allows(tree: Tree, remark: Str, area: Fraction, tolerance: Tolerance) -> Bool {
  if remarks.read(tree.vocabulary, remark) returns :figure(remarked) {
    remarked.is_near(area, tolerance)
  }
}

spec fn may_buy(tree: Tree, bought: Amount, area: Fraction, tolerance: Tolerance) -> Bool {
  any region: RegionId {
    tree.known_size(region, bought.unit) is some(size)
      and is_near_product(area, bought.count, size, tolerance)
  }
}

pub fn resolve(tree: Tree, listing: Listing, tolerance: Tolerance) -> Resolution {
  spec own_remark = tree.vocabulary.remark_of(listing.area)

  claim result.outcome is not :decided(_)

  // Each meaning carries the listing's own figures.
  claim every meaning in result.meanings {
    every area: Fraction {
      (if meaning.source_allows(:sides, area) { sides_allow(listing, area, tolerance) })
        and (if meaning.source_allows(:price, area) {
          price_allows(tree, listing, area, tolerance)
        })
        and if meaning.source_allows(:remark, area) {
          remark_allows(tree, own_remark, area, tolerance)
        }
    }
  }

  // A flagged listing always has a reason, which is what puts it in the queue.
  claim if result.outcome is :flagged { not result.problems.is_empty() }
  claim if read_facts(tree, listing, own_remark, tolerance) returns facts {
    result == facts.resolve_at(tree, tree.locate(listing.location))
  } else {
    result.outcome is :flagged and result.values.is_empty()
  }

  remark = tree.vocabulary.remark_of(listing.area)
  facts = read_facts(tree, listing, remark, tolerance) catch problem {
    problems: List<Text> = ["can't read the area: {problem.reason}"]
    return Resolution { outcome: :flagged, values: [], problems }
  }

  facts.resolve_at(tree, tree.locate(listing.location))
}

// The listing's value if it comes out resolved, with this remark's figure in place of its own.
// Unlike `resolve`, this never searches the whole tree for the values of one that's flagged.
pub fn resolved_value(tree: Tree, listing: Listing, remark: Str, tolerance: Tolerance) -> Value? {
  claim if read_facts(tree, listing, remark, tolerance) returns facts {
    if facts.resolve_at(tree, tree.locate(listing.location)) returns full {
      if full.outcome is :resolved(area) {
        result is some(value) and same(value.square_meters, area)
      } else {
        result is none
      }
    }
  } else {
    result is none
  }

  claim if result is some(value) {
    sides_allow(listing, value.square_meters, tolerance)
      and price_allows(tree, listing, value.square_meters, tolerance)
      and remark_allows(tree, remark, value.square_meters, tolerance)
  }

  facts = read_facts(tree, listing, remark, tolerance) catch _ { return none }
  facts.resolved_value_at(tree, tree.locate(listing.location))
}

fn Facts.resolved_value_at(self, tree: Tree, place: Place) -> Value? {
  claim if @resolve_at(tree, place) returns full {
    if full.outcome is :resolved(area) {
      result is some(value) and same(value.square_meters, area)
    } else {
      result is none
    }
  }

  claim if result is some(value) {
    (@sides is none or @sides_agree(value.square_meters))
      and (@remarked is none or @remark_agrees(value.square_meters))
      and if @bought is some(bought) { may_buy(tree, bought, value.square_meters, @tolerance) }
  }

  local_ids = tree.most_local(place, @units(), @bought?.unit)
  once = @meanings_without_repeat(tree, local_ids, is_local: true)
  decided = verdict.decide(@meanings_in(tree, local_ids, is_local: true), [], once, [])
  :resolved(square_meters) = decided.outcome else return none
  Value { square_meters, regions: @values_of(tree, decided.possible)[0].regions }
}

fn Facts.resolve_at(self, tree: Tree, place: Place) -> Resolution {
  spec local_regions = tree.most_local(place, @units(), @bought?.unit)
  spec given_once = @meanings_without_repeat(tree, local_regions, true)
  spec is_flagged = result.outcome is :flagged

  claim result.outcome is not :decided(_)
  claim every meaning in result.meanings { @has_figures_in(tree, meaning) }

  // A listing is flagged exactly when it contradicts every one of its most local definitions, or
  // fits one with its area taken as given twice. Then it has a problem, which puts it in the queue.
  claim is_flagged
    == ((every id in local_regions { not is_consistent(@meaning_in(tree, id, true)) })
      or any meaning in given_once { is_consistent(meaning) })

  claim if is_flagged or not @problems.is_empty() { not result.problems.is_empty() }

  // So has one that's left ambiguous in an unlisted place, which may only need another spelling.
  claim if result.outcome is :ambiguous and place is :unlisted_in(_) {
    not result.problems.is_empty()
  }

  // It gets a size only from one of those that it fits, and only if no other size fits as well.
  claim if result.outcome is :resolved(area) {
    (any id in local_regions {
      meaning = @meaning_in(tree, id, true)
      is_consistent(meaning) and meaning.square_meters == area
    })
      and every id in local_regions {
        meaning = @meaning_in(tree, id, true)
        if is_consistent(meaning) { same(meaning.square_meters, area) }
      }
  }

  // It's ambiguous only if there's a real choice of sizes.
  claim if result.outcome is :ambiguous {
    any first in local_regions {
      any second in local_regions {
        (one, other) = (@meaning_in(tree, first, true), @meaning_in(tree, second, true))
        is_consistent(one)
          and is_consistent(other)
          and not same(one.square_meters, other.square_meters)
      }
    }
  }

  // No plot is published with a size that its sides, its price or its remark contradict.
  claim if result.outcome is :resolved(area) {
    (@sides is none or @sides_agree(area))
      and (@remarked is none or @remark_agrees(area))
      and (@bought is none or any id in local_regions { @price_agrees(area, tree, id, true) })
  }

  // No possible value is dropped, whether it's a local one or from anywhere else in the tree.
  claim every id in local_regions {
    meaning = @meaning_in(tree, id, true)
    if is_flagged or is_consistent(meaning) { has_size(result.values, meaning.square_meters) }
  }

  claim every meaning in given_once {
    if is_flagged { has_size(result.values, meaning.square_meters) }
  }

  claim every id: RegionId {
    if is_flagged and tree.defines(id, @units()) and not local_regions.has(id) {
      meaning = @meaning_in(tree, id, false)
      if local_regions.is_empty() or has_support(meaning) {
        has_size(result.values, meaning.square_meters)
      }
    }
  }

  claim every id: RegionId {
    if is_flagged and tree.defines(id, @units()) and not local_regions.has(id) {
      every meaning in @without_repeat(tree, id, false) {
        if local_regions.is_empty() or has_support(meaning) {
          has_size(result.values, meaning.square_meters)
        }
      }
    }
  }

  // No other value is kept.
  claim every value in result.values {
    (any id in local_regions {
      meaning = @meaning_in(tree, id, true)
      same(value.square_meters, meaning.square_meters) and (is_flagged or is_consistent(meaning))
    })
      or (any meaning in given_once {
        is_flagged and same(value.square_meters, meaning.square_meters)
      })
      or any id: RegionId {
        is_flagged and tree.defines(id, @units()) and {
          meaning = @meaning_in(tree, id, false)
          same(value.square_meters, meaning.square_meters)
            and (local_regions.is_empty() or has_support(meaning))
        }
      }
      or any id: RegionId {
        is_flagged
          and tree.defines(id, @units())
          and any meaning in @without_repeat(tree, id, false) {
            same(value.square_meters, meaning.square_meters)
              and (local_regions.is_empty() or has_support(meaning))
          }
      }
  }

  local_ids = tree.most_local(place, @units(), @bought?.unit)
  local = @meanings_in(tree, local_ids, is_local: true)
  once = @meanings_without_repeat(tree, local_ids, is_local: true)

  // There may be thousands of other meanings, and they only matter to a flagged listing.
  others = if verdict.must_flag(local, once) {
    @meanings_elsewhere(tree, local_ids)
  } else {
    Elsewhere {}
  }

  decided = verdict.decide(local, others.whole, once, others.once)
  values = @values_of(tree, decided.possible)
  var problems = @problems
  if decided.outcome is not :flagged {
    if place is :contradictory { problems.push(place.why_unsized([])) }
    if place is :unlisted_in(_) and decided.outcome is :ambiguous {
      problems.push("part of the location names no known region")
    }

    return Resolution { outcome: decided.outcome, values, problems, meanings: decided.possible }
  }

  problems.push(@why_flagged(place, local, once))
  Resolution {
    outcome: :flagged,
    values,
    problems,
    suggestion: @suggestion(tree, decided.possible),
    meanings: decided.possible,
  }
}

fn Facts.why_flagged(self, place: Place, local: [Meaning], once: [Meaning]) -> Text {
  if local.is_empty() { return place.why_unsized(@units()) }
  if once.any(meaning => meaning.fits()) {
    return "the last part of the area may be the same area again"
  }

  @contradiction(local)
}

fn Facts.suggestion(self, tree: Tree, possible: [Meaning]) -> Value? {
  if @sides is none and @bought is none and @remarked is none { return none }
  [only] = @values_of(tree, possible.filter(meaning => meaning.fits())) else return none
  only
}

// Fails if the area can't be read. A figure that can't be read is a problem, but contradicts
// nothing.
fn read_facts(tree: Tree, listing: Listing, remark: Str, tolerance: Tolerance) -> Facts {
  claim if tree.vocabulary.read_listed_area(listing.area) returns amounts {
    succeeds and result.amounts == amounts and result.tolerance == tolerance
  } else {
    fails
  }

  // A figure that's given is either used or reported.
  claim if succeeds and is_given(listing.sides) {
    if sides.read_area(listing.sides) returns enclosed {
      result.sides == some(enclosed)
    } else {
      result.sides is none and not result.problems.is_empty()
    }
  }

  claim if succeeds and is_given(listing.price) and is_given(listing.unit_price) {
    if prices.read_area(tree.vocabulary, listing.price, listing.unit_price) returns bought {
      result.bought == some(bought)
    } else {
      result.bought is none and not result.problems.is_empty()
    }
  }

  claim if succeeds {
    match remarks.read(tree.vocabulary, remark) {
      :figure(remarked) => result.remarked == some(remarked)
      :unusable => result.remarked is none and not result.problems.is_empty()
      :passed_over => result.remarked is none
    }
  }

  // No figure is made up.
  claim if succeeds and result.sides is not none { is_given(listing.sides) }
  claim if succeeds and result.bought is not none {
    is_given(listing.price) and is_given(listing.unit_price)
  }

  var facts = Facts { amounts: tree.vocabulary.read_listed_area(listing.area), tolerance }
  if is_given(listing.sides) {
    {
      facts.sides = sides.read_area(listing.sides)
    } catch problem {
      facts.problems.push("can't use the sides: {problem.reason}")
    }
  }

  if is_given(listing.price) and is_given(listing.unit_price) {
    {
      facts.bought = prices.read_area(tree.vocabulary, listing.price, listing.unit_price)
    } catch problem {
      facts.problems.push("can't use the prices: {problem.reason}")
    }
  }

  match remarks.read(tree.vocabulary, remark) {
    :figure(remarked) => facts.remarked = remarked
    :unusable => facts.problems.push("can't use the remark")
    :passed_over => {}
  }

  facts
}

fn Facts.units(self) -> List<Unit> {
  claim result.size == @amounts.size and every at, amount in @amounts { result[at] == amount.unit }

  @amounts.map(amount => amount.unit)
}

// The meanings in other regions, with all of the area's parts and without any repeat.
data Elsewhere { whole: List<Meaning> = [], once: List<Meaning> = [] }

fn Facts.meanings_elsewhere(self, tree: Tree, local_ids: [RegionId]) -> Elsewhere {
  // Every region in the tree that defines the units is tried.
  claim every id: RegionId {
    if tree.defines(id, @units()) and not local_ids.has(id) {
      result.whole.has(@meaning_in(tree, id, is_local: false))
    }
  }

  claim every id: RegionId {
    if tree.defines(id, @units()) and not local_ids.has(id) {
      every meaning in @without_repeat(tree, id, is_local: false) { result.once.has(meaning) }
    }
  }

  claim every meaning in result.whole {
    tree.defines(meaning.region, @units())
      and meaning == @meaning_in(tree, meaning.region, is_local: false)
  }

  claim every meaning in result.once {
    tree.defines(meaning.region, @units())
      and @without_repeat(tree, meaning.region, is_local: false).has(meaning)
  }

  local = Set.of(local_ids)
  ids = tree.defining_within(anywhere, @units()).filter(id => not local.has(id))
  Elsewhere {
    whole: @meanings_in(tree, ids, is_local: false),
    once: @meanings_without_repeat(tree, ids, is_local: false),
  }
}

fn Facts.meanings_in(self, tree: Tree, ids: [RegionId], is_local: Bool) -> List<Meaning> {
  claim every id in ids { result.has(@meaning_in(tree, id, is_local)) }
  claim every meaning in result {
    ids.has(meaning.region) and meaning == @meaning_in(tree, meaning.region, is_local)
  }

  ids.map(id => @meaning_in(tree, id, is_local))
}

fn Facts.meanings_without_repeat(
  self,
  tree: Tree,
  ids: [RegionId],
  is_local: Bool,
) -> List<Meaning> {
  claim every id in ids {
    every meaning in @without_repeat(tree, id, is_local) { result.has(meaning) }
  }

  claim every meaning in result {
    ids.has(meaning.region) and @without_repeat(tree, meaning.region, is_local).has(meaning)
  }

  ids.flat_map(id => @without_repeat(tree, id, is_local))
}

// The meaning allows no area that one of the listing's figures rules out.
spec fn Facts.has_figures_in(self, tree: Tree, meaning: Meaning) -> Bool {
  opaque
  every area: Fraction {
    (if @sides is some(enclosed) and meaning.source_allows(:sides, area) {
      enclosed.is_near(area, @tolerance)
    })
      and (if @remarked is some(remarked) and meaning.source_allows(:remark, area) {
        remarked.is_near(area, @tolerance)
      })
      and if @bought is some(bought) and meaning.source_allows(:price, area) {
        may_buy(tree, bought, area, @tolerance)
      }
  }
}

spec fn Facts.sides_agree(self, area: Fraction) -> Bool {
  @sides is some(enclosed) and enclosed.is_near(area, @tolerance)
}

spec fn Facts.remark_agrees(self, area: Fraction) -> Bool {
  @remarked is some(remarked) and remarked.is_near(area, @tolerance)
}

spec fn Facts.price_agrees(self, area: Fraction, tree: Tree, id: RegionId, is_local: Bool) -> Bool {
  bought = @bought else return false
  any region: RegionId {
    @may_size_price(tree, region, bought.unit, id, is_local)
      and tree.known_size(region, bought.unit) is some(size)
      and is_near_product(area, bought.count, size, @tolerance)
  }
}

// The location may be too wide to give the price's unit a size, as for "1200 sq ft" in Bihar at so
// much per katha. Then any size that's used there will do, if it's used with the same sizes for the
// area's units.
spec fn Facts.may_size_price(
  self,
  tree: Tree,
  region: RegionId,
  unit: Unit,
  id: RegionId,
  is_local: Bool,
) -> Bool {
  if tree.knows(id, [unit]) { return region == id }
  is_local
    and tree.contains(id, region)
    and tree.defines(region, [unit])
    and tree.sizes_agree(region, id, @units())
}

// The area is within `tolerance` percent of `count` times `size`.
spec fn is_near_product(
  area: Fraction,
  count: Fraction,
  size: Fraction,
  tolerance: Tolerance,
) -> Bool {
  opaque
  given = area.top() * (count.bottom() * size.bottom())
  bought = count.top() * size.top() * area.bottom()
  max(given - bought, bought - given) * 10_000 <= tolerance.units * bought
}

fn Facts.meaning_in(self, tree: Tree, id: RegionId, is_local: Bool) -> Meaning {
  // The area is the sum of its parts, in this region's sizes.
  claim result.region == id
  claim if convert.parts_in(tree, id, @amounts) returns parts {
    result.square_meters.top() == sum_top(parts)
      and result.square_meters.bottom() == sum_bottom(parts)
      and result.is_nested == nests(parts)
  }

  // Every figure that was read is tested, at the listing's tolerance, and nothing else is.
  claim is_consistent(result)
    == (result.is_nested
      and (@sides is none or @sides_agree(result.square_meters))
      and (@remarked is none or @remark_agrees(result.square_meters))
      and (@bought is none or @price_agrees(result.square_meters, tree, id, is_local)))
  claim @has_figures_in(tree, result)
  claim has_support(result)
    == (is_consistent(result)
      or @sides_agree(result.square_meters)
      or @remark_agrees(result.square_meters)
      or @price_agrees(result.square_meters, tree, id, is_local))

  var figures = List<Figure>()
  if @sides is some(enclosed) {
    figures.push(Figure { source: :sides, allowed: [enclosed.widened(@tolerance)] })
  }

  if @price_figure(tree, id, is_local) is some(figure) { figures.push(figure) }
  if @remarked is some(remarked) {
    figures.push(Figure { source: :remark, allowed: [remarked.widened(@tolerance)] })
  }

  parts = convert.parts_in(tree, id, @amounts)
  Meaning {
    region: id,
    square_meters: compound.total(parts),
    is_nested: compound.is_nested(parts),
    figures,
  }
}

// The area's meanings without its last parts, if those may only repeat the rest in this region.
fn Facts.without_repeat(self, tree: Tree, id: RegionId, is_local: Bool) -> List<Meaning> {
  claim every meaning in result {
    @amounts.size > 1 and meaning.region == id and @has_figures_in(tree, meaning)
  }

  if @amounts.size < 2 { return [] }
  in_local_units = @amounts.map(amount => amount.unit is :local(_))
  compound.repeat_starts(convert.parts_in(tree, id, @amounts), in_local_units)
    .map(start => @with_first_parts(start).meaning_in(tree, id, is_local))
}

fn Facts.with_first_parts(self, count: Int) -> Facts {
  Facts { ..self, amounts: @amounts[..count] }
}

fn Facts.price_figure(self, tree: Tree, id: RegionId, is_local: Bool) -> Figure? {
  claim (result is none) == (@bought is none)
  claim if result is some(figure) {
    figure.source is :price and every area: Fraction {
      agrees(figure, area) == @price_agrees(area, tree, id, is_local)
    }
  }

  bought = try @bought
  sized_in: List<RegionId> = if tree.has_sizes(id, [bought.unit]) {
    [id]
  } else if is_local {
    area_units = @units()
    tree.defining_within(id, [bought.unit])
      .filter(inner => tree.have_same_sizes(inner, id, area_units))
  } else {
    []
  }

  prove every region: RegionId {
    sized_in.has(region) == @may_size_price(tree, region, bought.unit, id, is_local)
  }

  allowed =
    sized_in.map(region => near_product(bought.count, tree.size(region, bought.unit), @tolerance))

  prove every area: Fraction {
    if @price_agrees(area, tree, id, is_local) { agrees(Figure { source: :price, allowed }, area) }
  }

  Figure { source: :price, allowed }
}

fn near_product(count: Fraction, size: Fraction, tolerance: Tolerance) -> Span {
  claim every area: Fraction {
    (at_most(result.low, area) and at_most(area, result.high))
      == is_near_product(area, count, size, tolerance)
  }

  span.exactly(count.times(size)).widened(tolerance)
}

// Merges the meanings that come to the same size.
fn Facts.values_of(self, tree: Tree, meanings: [Meaning]) -> List<Value> {
  claim every meaning in meanings { has_size(result, meaning.square_meters) }
  claim every value in result {
    any meaning in meanings { same(value.square_meters, meaning.square_meters) }
  }

  var by_size = Map<Fraction, Set<RegionId>>()
  for at, meaning in meanings {
    invariant every done in meanings[..at] {
      any size in by_size.keys() { same(size, done.square_meters) }
    }

    invariant every size in by_size.keys() {
      any done in meanings { same(size, done.square_meters) }
    }

    var used = @units()
    if @bought is some(bought) and tree.has_sizes(meaning.region, [bought.unit]) {
      used.push(bought.unit)
    }

    by_size.get_or_insert(meaning.square_meters.reduced(), Set())
      .add(tree.origin(meaning.region, used))
  }

  by_size.map((square_meters, origins) => Value {
    square_meters,
    regions: origins.map(id => tree.path(id)),
  })
}

// Says why none of these local meanings fits.
fn Facts.contradiction(self, local: [Meaning]) -> Text {
  var reasons = List<Text>()
  if local.all(meaning => not meaning.is_nested) {
    reasons.push("the later parts of the area make up a whole unit of an earlier part")
  }

  if @sides is some(enclosed) and rules_out_all(:sides, local) {
    reasons.push("the sides give {enclosed.describe()} sq m")
  }

  if @bought is some(bought) and rules_out_all(:price, local) {
    is_sized = local.any(meaning => meaning.figures.all(figure => not figure.allowed.is_empty()))
    doubt = if is_sized { "" } else { ", which isn't defined there" }
    reasons.push("the price buys {bought.count.rounded(2)} {bought.unit.label()}{doubt}")
  }

  if @remarked is some(remarked) and rules_out_all(:remark, local) {
    reasons.push("the remark gives {remarked.describe()} sq m")
  }

  if reasons.is_empty() { reasons.push("no one size fits all of the figures") }
  local_span =
    span.around(local.map(meaning => meaning.square_meters)) else panic("there's a local meaning")
  "the area is {local_span.describe()} sq m at this location, but {reasons.join(", and ")}"
}

fn rules_out_all(source: Source, meanings: [Meaning]) -> Bool {
  meanings.all(meaning => {
    meaning.figures.any(
      figure => figure.source == source and not figure.allows(meaning.square_meters)
    )
  })
}
