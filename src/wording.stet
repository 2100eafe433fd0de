// Reads the numbers in what sellers write, such as "2 bigha 3½ katha". A number that could be read
// in two ways, such as "2,5", is refused.
import big { Nat }
import system
import unicode
import ./fraction { Fraction }

// A number, and the words after it. There may be none.
pub data Term { count: Fraction, words: Text }

// A longer number from a seller is refused, since arithmetic on it in every district would hold up
// the other listings. The staff's own limit is for the regions file and for to-metric.
pub const max_seller_digits = 100
pub const max_staff_digits = 5000

const number_characters = ascii_set("0123456789.,/ ")

// Reads a text that's only a number: "12", "2.5", ".5", "1,00,000", "3/4", "2 1/2" or "2½", in the
// digits of any script. It may be of any length, since an area's exact square meters can have many
// more digits than its seller wrote.
pub fn read_number(text: Str) -> Fraction? {
  read_plain_number(in_plain_digits(text).trim(), system.no_limit)
}

// Reads a text that begins with a number, as a term for each number in it.
pub fn read_terms(text: Str, max_digits: Size = max_seller_digits) -> List<Term>? {
  plain = in_plain_digits(text)
  var rest = plain.trim(), terms = List<Term>()
  while not rest.is_empty() {
    number_end = end_of_number(rest)
    words_end = next_number(rest, number_end)
    count = try read_plain_number(rest[..number_end], max_digits)
    terms.push(Term { count, words: without_connector(rest[number_end..words_end]) })
    rest = rest[words_end..]
  }

  if terms.is_empty() { none } else { terms }
}

// From `start` on, the text is one pair of round brackets, with no other between them.
spec fn is_remark_from(text: Str, start: Int) -> Bool {
  0 <= start < text.size - 1
    and text[start] == '('
    and text[text.size - 1] == ')'
    and every at in start + 1..text.size - 1 { text[at] != '(' and text[at] != ')' }
}

// Cuts "2 katha (corner plot)" into "2 katha" and "corner plot", or returns none if the text
// doesn't end with a remark.
pub fn cut_remark(text: Str) -> (Str, Str)? {
  spec trimmed = unicode.trim(text)

  claim (result is not none) == any start in 0..trimmed.size { is_remark_from(trimmed, start) }
  claim every start in 0..trimmed.size {
    if is_remark_from(trimmed, start) {
      result == some((unicode.trim(trimmed[..start]), trimmed[start + 1..trimmed.size - 1]))
    }
  }

  unclosed = try unicode.trim(text).strip_suffix(")")
  (before, some(remark)) = unclosed.cut_last('(') else return none
  if remark.has(')') { none } else { (unicode.trim(before), remark) }
}

// Writes every digit and space in ASCII, and "2½" as "2 1/2 ", which no digit can join.
pub fn in_plain_digits(text: Str) -> Text {
  var plain = ""
  for character in text.chars {
    if unicode.digit_value(character) is some(digit) {
      plain.add_int(digit)
    } else if character is '¼'..='¾' | '⅐'..='⅞' {
      plain.add(" " + unicode.nfkc("{character}").replace("\u{2044}", "/") + " ")
    } else if character.is_space() or character == '\u{a0}' {
      plain.push(' ')
    } else {
      plain.push_char(character)
    }
  }

  plain
}

pub fn end_of_number(text: Str) -> Size {
  var end = text.skip(0, number_characters)
  while end > 0 and not text[end - 1].is_digit() { end -= 1 }
  end
}

// Returns where the first number at or after `from` begins, or the end of the text.
pub fn next_number(text: Str, from: Size) -> Size {
  for at in from..text.size {
    if not text[at].is_digit() and text[at] != '.' { continue }
    follows_letter = ends_in_letter(text[..at])
    is_last = at == text.size - 1

    // The 2 of "100 m2" isn't a number, and the dot of "2 ac.5 guntha" isn't a decimal point.
    if text[at].is_digit() and not (text[at] == '2' and follows_letter and is_last) { return at }
    if text[at] == '.' and not follows_letter and not is_last and text[at + 1].is_digit() {
      return at
    }
  }

  text.size
}

// Each place where a unit's name could end, if the text begins with one that has at most `max_size`
// characters apart from spaces and dots. That's never inside a word, or past the next number.
pub fn name_ends(text: Str, max_size: Int) -> List<Size> {
  var ends = List<Size>(), size = 0
  for (at, character) in unicode.char_indices(text) {
    if character is ' ' | '.' { continue }
    size += 1
    if size > max_size or (character.is_digit() and not ends_in_letter(text[..at])) { break }
    end = at + character.utf8_size()
    if not text[end..].first_chars(1).chars.any(next => are_one_word(character, next)) {
      ends.push(end)
    }
  }

  ends
}

// A digit may begin the next number, as in "2katha3dhur".
fn are_one_word(character: Char, next: Char) -> Bool {
  if next.is_digit() { return character.is_digit() }
  [character, next].all(either => unicode.category(either).label[0] is 'L' | 'M' | 'N')
}

// A mark counts too, since the vowel that ends "बीघा" is one.
fn ends_in_letter(text: Str) -> Bool {
  var rest = text
  last = rest.next_back() else return false
  unicode.is_letter(last) or unicode.category(last) is :nonspacing_mark | :spacing_mark
}

// Drops what joins a term to the next, as in "2 bigha, and 3 katha".
pub fn without_connector(words: Str) -> Str {
  var kept = words.trim()
  for connector in [" and", "&", "+", ","] { kept = kept.trim_suffix(connector).trim() }
  kept
}

fn read_plain_number(text: Str, max_digits: Size) -> Fraction? {
  match text.words().list() {
    [only] => if only.has('/') {
      read_ratio(only, max_digits)
    } else {
      read_decimal(only, max_digits)
    }
    [whole, ratio] => {
      part = try read_ratio(ratio, max_digits)
      if not part.is_below(fraction.whole(1)) { return none }
      fraction.of(try Nat.parse_decimal(whole, max_digits), Nat.from_u64(1)).plus(part)
    }
    else => none
  }
}

fn read_ratio(text: Str, max_digits: Size) -> Fraction? {
  (top, some(bottom)) = text.cut('/') else return none
  denominator = try Nat.parse_decimal(bottom, max_digits)
  if denominator.is_zero() { return none }
  fraction.of(try Nat.parse_decimal(top, max_digits), denominator)
}

fn read_decimal(text: Str, max_digits: Size) -> Fraction? {
  (whole, after_point) = text.cut('.')
  if not is_well_grouped(whole) or after_point == "" { return none }
  places = after_point else ""
  digits = try Nat.parse_decimal(whole.replace(",", "") + places, max_digits)
  fraction.of(digits, fraction.power_of_ten(places.size))
}

// Commas may group digits as in 1,234,567 or as in 12,34,567.
fn is_well_grouped(digits: Str) -> Bool {
  groups = digits.split(',').list()
  if groups.size <= 1 { return true }
  (first, last) = (groups[0], groups[groups.size - 1])
  1 <= first.size <= 3
    and not first.starts_with("0")
    and groups[1..].all(group => 2 <= group.size <= 3)
    and last.size == 3
}
