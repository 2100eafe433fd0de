// Writes a listing's result as one line of JSON, for the website's search index.
import json { Json, RawJson }
import ./fraction { Fraction }
import ./listings { Listing }
import ./resolve { Resolution }
import ./span

// The searchable numbers are rounded to this many places. The exact ones are text.
const places = 2

data Result {
  id: Text,
  wording: Text,
  status: Text,
  square_meters: RawJson?,
  exact: Text?,
  min_square_meters: RawJson?,
  max_square_meters: RawJson?,
  possible: List<Possible>,
  problems: List<Text>,
}

data Possible { square_meters: RawJson, exact: Text, regions: List<Text> }

Result is Json

pub fn line(listing: Listing, resolution: Resolution) -> Text {
  json.encode(result_for(listing, resolution)) + "\n"
}

fn result_for(listing: Listing, resolution: Resolution) -> Result {
  claim result.id == listing.id and result.wording == listing.area

  claim result.problems == resolution.problems
  claim (result.status == "resolved") == (resolution.outcome is :resolved(_))
  claim (result.status == "ambiguous") == (resolution.outcome is :ambiguous)
  claim (result.status == "flagged") == (resolution.outcome is :flagged)
  claim (result.status == "decided") == (resolution.outcome is :decided(_))

  // Only a resolved or decided listing is published with one size.
  claim if resolution.outcome is :resolved(area) | :decided(area) {
    result.exact == some(area.exact()) and result.square_meters == some(searchable(area))
  } else {
    result.exact is none and result.square_meters is none
  }

  // Every possible value is written, with nothing rounded off its exact text.
  claim result.possible.size == resolution.values.size and every at, value in resolution.values {
    result.possible[at].exact == value.square_meters.exact()
      and result.possible[at].square_meters == searchable(value.square_meters)
  }

  settled = if resolution.outcome is :resolved(area) | :decided(area) { some(area) } else { none }
  range = span.around(resolution.values.map(value => value.square_meters))
  Result {
    id: listing.id,
    wording: listing.area,
    status: resolution.outcome.status(),
    square_meters: settled.map(area => searchable(area)),
    exact: settled?.exact(),
    min_square_meters: range.map(ends => searchable(ends.low)),
    max_square_meters: range.map(ends => searchable(ends.high)),
    possible: resolution.values.map(value => Possible {
      square_meters: searchable(value.square_meters),
      exact: value.square_meters.exact(),
      regions: value.regions,
    }),
    problems: resolution.problems,
  }
}

fn searchable(area: Fraction) -> RawJson {
  RawJson.read_json(area.rounded(places)) else panic("a decimal is a JSON number")
}
