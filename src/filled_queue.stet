// Looks for the staff's decisions in a file that a new queue would replace. A spreadsheet or an
// editor may have saved it in a form that --decisions refuses, and it mustn't be lost then either.
import csv
import ./listings { column_name, is_given }

const separators: List<csv.Separator> = [',', ';', '\t', '|']

const leniency = csv.Leniency {
  quotes: :allow_stray,
  trim_around_quotes: true,
  allow_lone_cr: true,
}

pub fn may_have_decision(bytes: [u8]) -> Bool {
  text = in_any_encoding(bytes)
  for separator in separators {
    repaired = csv.repair(text, separator, leniency)
    heading = find_heading(repaired, separator) else continue

    // A quote that's out of place hides the rows after it.
    return has_filled_row(repaired, separator, heading) catch csv.ParseError(_) { true }
  }

  false
}

// Only the ASCII has to come out right.
fn in_any_encoding(bytes: [u8]) -> Text {
  match bytes {
    [0xff, 0xfe, ..] => Text.from_utf16(bytes[2..].chunks(2).filter_map(pair => pair.le16(0)))
    [0xfe, 0xff, ..] => Text.from_utf16(bytes[2..].chunks(2).filter_map(pair => pair.be16(0)))
    else => bytes.utf8_lossy()
  }
}

// The heading may have been put under a title, or sorted with the other rows.
fn find_heading(text: Str, separator: csv.Separator) -> List<Text>? {
  var rows = csv.reader(text, separator)
  while rows.next() catch csv.ParseError(_) { false } {
    names = rows.row.map(cell => column_name(cell))
    if ["id", "size", "ignore"].count(name => names.has(name)) >= 2 { return rows.row }
  }

  none
}

fn has_filled_row(text: Str, separator: csv.Separator, heading: [Text]) -> Bool {
  is_for_staff = heading.map(cell => column_name(cell) is "size" | "ignore")
  var rows = csv.reader(text, separator)
  while rows.next() {
    if rows.row == heading { continue }

    // Each cell too many may have pushed a decision one place to the right.
    surplus = max(rows.row.size - heading.size, 0)
    for at, is_staff_column in is_for_staff {
      if is_staff_column and at < rows.row.size {
        if rows.row[at..=at + surplus].any(cell => is_given(cell)) { return true }
      }
    }
  }

  false
}
