// The CSV file of listings that the staff should look at.
import csv
import ./listings { Listing }
import ./resolve { Resolution }
import ./values { Value }

const columns: List<Text> = [
  "line", "id", "location", "area", "sides", "price", "unit_price",
  "status", "problems", "possible_square_meters", "suggestion", "size", "ignore",
]

pub type Queue { rows: csv.Writer, pub readonly size: Int = 0 }

// Sellers wrote the cells, so they're escaped to keep a spreadsheet from running them.
pub fn Queue.new() -> Queue {
  var rows = csv.Writer.for_people(',', line_ending: :lf)
  rows.write_row(columns)
  Queue { rows }
}

pub fn Queue.add_if_doubtful(edit self, listing: Listing, resolution: Resolution) {
  claim @size == old @size + if resolution.problems.is_empty() { 0 } else { 1 }

  if resolution.problems.is_empty() { return }
  cells: List<Text> = [
    "{listing.line}",
    listing.id,
    listing.location,
    listing.area,
    listing.sides,
    listing.price,
    listing.unit_price,
    resolution.outcome.status(),
    resolution.problems.join("; "),
    resolution.values.map(value => value.square_meters.rounded(2)).join(" or "),
    resolution.suggestion.map(value => suggest(value)) else "",
    "",  // The staff fill in the last two.
    "",
  ]
  @rows.write_row_with_nulls(cells, [], kinds: formats(listing))
  @size += 1
}

// A decision has to match its listing's cells, so they're marked to keep a spreadsheet from
// changing them. Only :codes covers an id such as MAR12.
fn formats(listing: Listing) -> List<csv.ColumnFormat> {
  [
    :general,
    :codes,
    :words,
    :words,
    :words,
    price_format(listing.price),
    price_format(listing.unit_price),
  ]
}

// A spreadsheet in India takes "₹1,200" or "Rs. 500" for a number, which :words doesn't expect.
fn price_format(price: Str) -> csv.ColumnFormat {
  if price.trim().bytes.last() is some(last) and last.is_digit() { :codes } else { :words }
}

// A spreadsheet needs the byte-order mark to show letters that aren't ASCII.
pub fn Queue.take_text(edit self) -> Text { "\u{feff}{@rows.take_text()}" }

fn suggest(value: Value) -> Text {
  "the figures fit {value.square_meters.rounded(2)} sq m, as in {value.regions.join(" or ")}"
}
