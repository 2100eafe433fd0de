// Words a listing's problems for the staff.
import ./facts { Facts }
import ./figures { Figure, Source }
import ./regions { Place }
import ./span
import ./verdict { Allowance, Meaning, Outcome }

pub fn problems_of(
  facts: Facts,
  place: Place,
  outcome: Outcome,
  possible: [Meaning],
) -> List<Text> {
  var problems = facts.problems
  match (outcome, place) {
    (:flagged, _) => problems.push(why_flagged(facts, place, possible))
    (_, :contradictory) => problems.push(place.why_unsized([]))
    // The tree may only need another spelling.
    (:ambiguous, :unlisted_in(_)) => problems.push("part of the location names no known region")
    else => {}
  }

  problems
}

fn why_flagged(facts: Facts, place: Place, possible: [Meaning]) -> Text {
  if possible.any(meaning => meaning.shows_repeat()) {
    return "the last part of the area may be the same area again"
  }

  local = possible.filter(meaning => meaning.is_local and not meaning.omits_repeat)
  if local.is_empty() { place.why_unsized(facts.units()) } else { contradiction(facts, local) }
}

// Says why none of these local meanings fits.
fn contradiction(facts: Facts, local: [Meaning]) -> Text {
  var reasons = List<Text>()
  if local.all(meaning => not meaning.is_nested) {
    reasons.push("the later parts of the area make up a whole unit of an earlier part")
  }

  for figure in facts.figures {
    if rules_out_all(figure.source, local) { reasons.push(describe(figure, local)) }
  }

  if reasons.is_empty() { reasons.push("no one size fits all of the figures") }
  local_span =
    span.around(local.map(meaning => meaning.square_meters)) else panic("there's a local meaning")
  "the area is {local_span.describe()} sq m at this location, but {reasons.join(", and ")}"
}

fn rules_out_all(source: Source, meanings: [Meaning]) -> Bool {
  meanings.all(meaning => not allowance_from(source, meaning).allows(meaning.square_meters))
}

fn allowance_from(source: Source, meaning: Meaning) -> read Allowance {
  meaning.allowances.first_where(allowance => allowance.source == source)
    else panic("a meaning has an allowance for each figure")
}

table opening(source: Source) -> Str {
  :sides  => "the sides give"
  :price  => "the price buys"
  :remark => "the remark gives"
}

fn describe(figure: Figure, local: [Meaning]) -> Text {
  match figure.extent {
    :square_meters(given) => "{opening(figure.source)} {given.describe()} sq m"
    :amount(given) => {
      is_sized = local.any(meaning => not allowance_from(figure.source, meaning).spans.is_empty())
      doubt = if is_sized { "" } else { ", which isn't defined there" }
      "{opening(figure.source)} {given.count.rounded(2)} {given.unit.label()}{doubt}"
    }
  }
}
