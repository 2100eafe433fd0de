// Reads the website's CSV file of listings.
import csv
import unicode

// The cells of a listing, just as the seller wrote them. `line` is where it starts in its file.
pub data Listing {
  line: Int = 0,
  id: Text = "",
  location: Text = "",
  area: Text,
  sides: Text = "",
  price: Text = "",
  unit_price: Text = "",
}

// `missing_columns` are reported, since a misspelled heading would turn a check off unnoticed.
pub data Batch { listings: List<Listing>, missing_columns: List<Text> }

pub data BadFile { reason: Text }

const required_columns: List<Text> = ["id", "location", "area"]
const figure_columns: List<Text> = ["sides", "price", "unit_price"]

pub fn read_batch(bytes: [u8]) -> Batch {
  var listings = List<Listing>()
  missing_columns = read_each(bytes, [], (listing, _) => listings.push(listing))
  Batch { listings, missing_columns }
}

// Passes each listing to `visit` with its whole row, and returns the figures that have no column.
pub fn read_each(
  bytes: [u8],
  also_required: [Text],
  visit: fn(take Listing, csv.Reader),
) -> List<Text> {
  text = bytes.utf8() else fail BadFile { reason: "it isn't UTF-8" }
  read_rows(text, also_required, visit) catch csv.ParseError(e) {
    fail BadFile { reason: "line {e.line}: {e.kind.message()}" }
  }
}

fn read_rows(text: Str, also_required: [Text], visit: fn(take Listing, csv.Reader)) -> List<Text> {
  var rows = csv.named_reader(text, ',')
  rows.rename_columns(heading => column_name(heading))
  for name in required_columns + also_required {
    if not rows.names.has(name) { fail BadFile { reason: "there's no column named {name}" } }
  }

  while rows.next() {
    listing = Listing {
      line: rows.line,
      id: cell(rows, "id"),
      location: cell(rows, "location"),
      area: cell(rows, "area"),
      sides: cell(rows, "sides"),
      price: cell(rows, "price"),
      unit_price: cell(rows, "unit_price"),
    }

    visit(listing, rows)
  }

  figure_columns.filter(name => not rows.names.has(name))
}

pub fn cell(rows: csv.Reader, column: Str) -> Text { rows.get(column) else "" }

pub fn column_name(heading: Str) -> Text { heading.trim().lower_ascii().replace(" ", "_") }

pub fn is_given(cell: Str) -> Bool { not unicode.trim(cell).is_empty() }

pub spec fn has_both_prices(listing: Listing) -> Bool {
  is_given(listing.price) and is_given(listing.unit_price)
}
