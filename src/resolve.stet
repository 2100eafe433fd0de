// Tests the meanings of one listing's area against its location and its figures.
import ./facts { Correction, Facts, read_facts }
import ./figures { Source, figure_allows }
import ./fraction { Fraction, same }
import ./listings { Listing }
import ./meanings { figures_agree, has_figures_in, local_regions, meanings_in, other_regions }
import ./problems { problems_of }
import ./regions { Place, Tree }
import ./span { Tolerance }
import ./values { Value, has_size, suggestion, values_of }
import ./verdict { Meaning, Outcome, Verdict, is_possible }

// `meanings` are the ones that give the values, which a decided size is checked against.
pub data Resolution {
  outcome: Outcome,
  values: List<Value>,
  problems: List<Text>,
  suggestion: Value? = none,
  meanings: List<Meaning> = [],
}

pub fn resolve(tree: Tree, listing: Listing, tolerance: Tolerance) -> Resolution {
  spec remark = tree.vocabulary.cut_listed_area(listing.area).remark

  claim result.outcome is not :decided(_)

  // Each meaning carries the listing's own figures.
  claim every meaning in result.meanings {
    every source: Source {
      every area: Fraction {
        if meaning.source_allows(source, area) {
          figure_allows(tree, listing, remark, source, area, tolerance)
        }
      }
    }
  }

  // A flagged listing always has a reason, which is what puts it in the queue.
  claim if result.outcome is :flagged { not result.problems.is_empty() }
  claim if read_facts(tree.vocabulary, listing, tolerance) returns facts {
    result == resolve_at(tree, facts, tree.locate(listing.location))
  } else {
    result.outcome is :flagged and result.values.is_empty()
  }

  facts = read_facts(tree.vocabulary, listing, tolerance) catch problem {
    problems: List<Text> = ["can't read the area: {problem.reason}"]
    return Resolution { outcome: :flagged, values: [], problems }
  }

  resolve_at(tree, facts, tree.locate(listing.location))
}

fn resolve_at(tree: Tree, facts: Facts, place: Place) -> Resolution {
  spec most_local = tree.most_local(place, facts.units(), facts.price_unit())
  spec local = meanings_in(tree, facts, most_local, is_local: true)
  spec others = meanings_in(tree, facts, other_regions(tree, facts, most_local), is_local: false)

  claim result.outcome.follows_from(local)
  claim every meaning in result.meanings { has_figures_in(tree, facts, meaning) }

  // No plot is published with a size that its sides, its price or its remark contradict.
  claim if result.outcome is :resolved(area) {
    any region in most_local { figures_agree(tree, facts, region, area) }
  }

  // No possible value is dropped, whether it's a local one or from anywhere else in the tree.
  claim every meaning in local + others {
    if is_possible(meaning, local) { has_size(result.values, meaning.square_meters) }
  }

  // No other value is kept.
  claim every value in result.values {
    any meaning in local + others {
      is_possible(meaning, local) and same(value.square_meters, meaning.square_meters)
    }
  }

  // These listings have a problem, which puts them in the queue.
  claim if result.outcome is :flagged
      or not facts.problems.is_empty()
      or (result.outcome is :ambiguous and place is :unlisted_in(_)) {
    not result.problems.is_empty()
  }

  local_ids = local_regions(tree, facts, place)
  var weighed = meanings_in(tree, facts, local_ids, is_local: true)

  // There may be thousands of other meanings, and they only matter to a flagged listing.
  if verdict.must_flag(weighed) {
    weighed.append(meanings_in(tree, facts, other_regions(tree, facts, local_ids), is_local: false))
  }

  Verdict { outcome, possible } = verdict.decide(weighed)
  Resolution {
    values: values_of(tree, facts, possible),
    problems: problems_of(facts, place, outcome, possible),
    suggestion: if outcome is :flagged { suggestion(tree, facts, possible) } else { none },
    outcome,
    meanings: possible,
  }
}

// The corrected listing's value, if it comes out resolved. Unlike `resolve`, this never searches
// the whole tree for the values of one that's flagged.
pub fn resolved_value(
  tree: Tree,
  listing: Listing,
  tolerance: Tolerance,
  correction: Correction,
) -> Value? {
  spec remark = tree.vocabulary.cut_listed_area(listing.area).remark

  claim if read_facts(tree.vocabulary, listing, tolerance, correction) returns facts {
    result == resolved_value_at(tree, facts, tree.locate(listing.location))
  } else {
    result is none
  }

  claim every source: Source {
    if result is some(value) and not correction.ignored.has(source) {
      figure_allows(tree, listing, remark, source, value.square_meters, tolerance)
    }
  }

  facts = read_facts(tree.vocabulary, listing, tolerance, correction) catch _ { return none }
  resolved_value_at(tree, facts, tree.locate(listing.location))
}

fn resolved_value_at(tree: Tree, facts: Facts, place: Place) -> Value? {
  claim if resolve_at(tree, facts, place) returns full {
    if full.outcome is :resolved(area) {
      result is some(value) and same(value.square_meters, area)
    } else {
      result is none
    }
  }

  claim if result is some(value) {
    every figure in facts.figures {
      figure.extent.may_be(tree, value.square_meters, facts.tolerance)
    }
  }

  local_ids = local_regions(tree, facts, place)
  found = verdict.decide(meanings_in(tree, facts, local_ids, is_local: true))
  :resolved(square_meters) = found.outcome else return none
  Value { square_meters, regions: values_of(tree, facts, found.possible)[0].regions }
}
