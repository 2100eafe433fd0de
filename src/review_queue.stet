// The CSV file of listings that the staff should look at.
import csv
import ./listings { Listing }
import ./resolve { Resolution, Value }

// A decision has to match its listing's cells, so they're marked to keep a spreadsheet from
// changing them. Only :codes covers an id such as MAR12, or a price such as ₹1,200.
table Column             | format: csv.ColumnFormat {
  line                   | :general
  id                     | :codes
  location               | :words
  area                   | :words
  sides                  | :words
  price                  | :codes
  unit_price             | :codes
  status                 | :general
  problems               | :general
  possible_square_meters | :general
  suggestion             | :general
  size                   | :general
  ignore                 | :general
}

pub type Queue { rows: csv.Writer, pub readonly size: Int = 0 }

// Sellers wrote the cells, so they're escaped to keep a spreadsheet from running them.
pub fn Queue.new() -> Queue {
  var rows = csv.Writer.for_people(',', Column.all.map(column => column.format), line_ending: :lf)
  rows.write_row(Column.all.map(column => "{column.name}"))
  Queue { rows }
}

pub fn Queue.add_if_doubtful(edit self, listing: Listing, resolution: Resolution) {
  claim @size == old @size + if resolution.problems.is_empty() { 0 } else { 1 }

  if resolution.problems.is_empty() { return }
  cells: List<Text> = [
    "{listing.line}",
    listing.id,
    listing.location,
    listing.area,
    listing.sides,
    listing.price,
    listing.unit_price,
    resolution.outcome.status(),
    resolution.problems.join("; "),
    resolution.values.map(value => value.square_meters.rounded(2)).join(" or "),
    resolution.suggestion.map(value => suggest(value)) else "",
    "",  // The staff fill in the last two.
    "",
  ]
  @rows.write_row(cells)
  @size += 1
}

// A spreadsheet needs the byte-order mark to show letters that aren't ASCII.
pub fn Queue.take_text(edit self) -> Text { "\u{feff}{@rows.take_text()}" }

fn suggest(value: Value) -> Text {
  "the figures fit {value.square_meters.rounded(2)} sq m, as in {value.regions.join(" or ")}"
}
