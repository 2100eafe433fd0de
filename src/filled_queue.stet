// Looks for the staff's decisions in a file that a new queue would replace. A spreadsheet or an
// editor may have saved it in a form that --decisions refuses, and it mustn't be lost then either.
import csv
import unicode
import ./listings { column_name, is_given }

const separators: List<csv.Separator> = [',', ';', '\t', '|']

const leniency = csv.Leniency {
  quotes: :allow_stray,
  trim_around_quotes: true,
  allow_lone_cr: true,
}

table Encoding | unit_size: Size {
  utf8         | 1
  utf16_le     | 2
  utf16_be     | 2
  utf32_le     | 4
  utf32_be     | 4
}

data Heading { cells: List<Text>, is_first_row: Bool }

// There may be no byte-order mark, so every encoding is tried.
pub fn may_have_decision(bytes: [u8]) -> Bool {
  for encoding in Encoding.all {
    text = encoding.decode(bytes)
    for separator in separators {
      repaired = csv.repair(text, separator, leniency)
      heading = find_heading(repaired, separator) else continue

      // A quote that's out of place hides the rows after it.
      is_filled = has_filled_row(repaired, separator, heading.cells) catch csv.ParseError(_) {
        true
      }

      // A heading that's further down may only be a seller's cell, read in the wrong form.
      if is_filled or heading.is_first_row { return is_filled }
    }
  }

  false
}

// Only the ASCII has to come out right. Byte-order marks are dropped, and there may be several.
fn Encoding.decode(self, bytes: [u8]) -> Text {
  units = bytes.chunks(@unit_size)
  text = match self {
    :utf8 => bytes.utf8_lossy()
    :utf16_le => Text.from_utf16(units.filter_map(unit => unit.le16(0)))
    :utf16_be => Text.from_utf16(units.filter_map(unit => unit.be16(0)))
    :utf32_le => from_utf32(units.filter_map(unit => unit.le32(0)))
    :utf32_be => from_utf32(units.filter_map(unit => unit.be32(0)))
  }

  unicode.split_prefix_where(text, character => character == '\u{feff}').1
}

fn from_utf32(codes: [u32]) -> Text {
  var text = ""
  for code in codes { text.push_char(Char.of(code) else '\u{fffd}') }
  text
}

// The heading may have been put under a title, or sorted with the other rows.
fn find_heading(text: Str, separator: csv.Separator) -> Heading? {
  var rows = csv.reader(text, separator), is_first_row = true
  while rows.next() catch csv.ParseError(_) { false } {
    names = rows.row.map(cell => column_name(cell))
    if ["id", "size", "ignore"].count(name => names.has(name)) >= 2 {
      return Heading { cells: rows.row, is_first_row }
    }

    is_first_row = false
  }

  none
}

fn has_filled_row(text: Str, separator: csv.Separator, heading: [Text]) -> Bool {
  is_for_staff = heading.map(cell => column_name(cell) is "size" | "ignore")
  var rows = csv.reader(text, separator)
  while rows.next() {
    if rows.row == heading { continue }

    // Each cell too many may have pushed a decision one place to the right.
    surplus = max(rows.row.size - heading.size, 0)
    for at, is_staff_column in is_for_staff {
      if is_staff_column and at < rows.row.size {
        if rows.row[at..=at + surplus].any(cell => is_given(cell)) { return true }
      }
    }
  }

  false
}
