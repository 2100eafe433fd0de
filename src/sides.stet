// Works out what a plot's side lengths say about its area.
import big { Nat }
import unicode
import ./fraction { Fraction }
import ./span { Span }
import ./units { Unreadable }
import ./wording { Term }

// The spellings are in the form of `units.compact`, and may also end in s.
table Length | tenths_of_mm: u64 | spellings: Str {
  meter      | 10_000            | "m mt mtr meter metre"
  yard       | 9144              | "yd yard gaj"
  foot       | 3048              | "ft foot feet ' ’ ′"
  inch       | 254               | "in inch inches \" ” \u{2033} ''"
}

const longest_spelling =
  Length.all.flat_map(length => length.spellings.words().map(word => word.size)).max() else 0

// Reads sides such as "60 x 40 ft". Two make a rectangle, and three a triangle. Four don't fix a
// shape, so they only give the most that they could enclose.
pub fn read_area(text: Str) -> Span {
  lengths = read_lengths(text)
  match lengths {
    [length, width] => span.exactly(length.times(width))
    [_, _, _] => largest_area(lengths + [fraction.whole(0)])
    [_, _, _, _] => Span { low: fraction.whole(0), high: largest_area(lengths).high }
    else => fail Unreadable { reason: "expected two, three or four sides, as in 60 x 40 ft" }
  }
}

// The text between two numbers has an x, as in "30ftx90" or "30 hath x 90", that isn't in a word.
pub fn may_separate(between: Str) -> Bool {
  if between.contains("×") or between.lower_ascii().words().has("x") { return true }
  unit = with_plain_x(between).trim().strip_suffix("x") else return false
  unit.is_blank() or find_length(unit) is not none
}

// Where the unit of length ends that the text begins with.
pub fn end_of_unit(text: Str) -> Size? {
  wording.name_ends(text, longest_spelling + "s".size)
    .last_where(end => find_length(text[..end]) is not none)
}

fn with_plain_x(text: Str) -> Text {
  unicode.lower(text).replace("×", "x").replace("*", "x").replace(" by ", "x")
}

// In meters. A side that's only a number has the unit that the last side begins with.
fn read_lengths(text: Str) -> List<Fraction> {
  sides = with_plain_x(text).split('x').map(side => {
    wording.read_terms(side) else fail Unreadable { reason: "expected lengths, as in 60 x 40 ft" }
  })

  last_unit = sides[sides.size - 1][0].words
  sides.map(terms => {
    length = if terms is [only] and only.words.is_empty() {
      only.count.times(meters_in(last_unit))
    } else {
      add_up(terms)
    }

    if length.is_zero() { fail Unreadable { reason: "a side is zero" } }
    length
  })
}

// Adds up one side, as in "40 ft 6 in". Its units must get smaller, or it may be a list of sides.
fn add_up(terms: [Term]) -> Fraction {
  var length = fraction.whole(0)
  for at, term in terms {
    unit = meters_in(term.words)
    if at > 0 and not unit.is_below(meters_in(terms[at - 1].words)) {
      fail Unreadable { reason: "expected an x between sides" }
    }

    length = length.plus(term.count.times(unit))
  }

  length
}

fn meters_in(spelling: Str) -> Fraction {
  length = find_length(spelling) else {
    if units.compact(spelling).is_empty() { fail Unreadable { reason: "a unit is missing" } }
    fail Unreadable { reason: "\"{spelling}\" isn't a known unit of length" }
  }

  fraction.ratio(length.tenths_of_mm, 10_000)
}

fn find_length(spelling: Str) -> Length? {
  word = units.compact(spelling)
  Length.all.first_where(
    length => length.spellings.words().has(word.trim_suffix("s"))
      or length.spellings.words().has(word)
  )
}

// Brahmagupta's formula for the largest area with four given sides. If one of them is zero, it's
// Heron's for the area of a triangle.
fn largest_area(lengths: [Fraction]) -> Span {
  var perimeter = fraction.whole(0), square = fraction.whole(1)
  for length in lengths { perimeter = perimeter.plus(length) }

  half = perimeter.over(fraction.whole(2))
  for length in lengths {
    if half.minus(length) is some(slack) and not slack.is_zero() {
      square = square.times(slack).reduced()
    } else {
      fail Unreadable { reason: "one side is too long for the others to meet" }
    }
  }

  square_root(square)
}

// A span that includes the root, and is at most a square millimeter wide.
fn square_root(square: Fraction) -> Span {
  scale = fraction.power_of_ten(6)
  scaled = square.numerator.mul(square.denominator).mul(scale).mul(scale)
  (root, denominator) = (scaled.sqrt(), square.denominator.mul(scale))
  above = if root.mul(root) == scaled { root } else { root.add(Nat.from_u64(1)) }
  Span { low: fraction.of(root, denominator), high: fraction.of(above, denominator) }
}
