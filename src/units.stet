// The names of units of area, and the reading of an area such as "2 bigha 3 katha" into them. How
// large a local unit is depends on the region, and isn't known here.
import unicode
import ./fraction { Fraction }
import ./spellings as names
import ./wording

// The units that are the same everywhere. A size is in square meters, times 100,000,000.
pub table Standard | size: u64         | spellings: Str {
  square_meter     | 100_000_000       | "sq m, m2, sq mt, sq mtr, sq meter, sq metre, square meter, square metre"
  square_foot      | 9_290_304         | "sq ft, ft2, sft, sq foot, sq feet, square foot, square feet"
  square_yard      | 83_612_736        | "sq yd, yd2, sq yard, square yard"
  acre             | 404_685_642_240   | "acre, ac"
  hectare          | 1_000_000_000_000 | "hectare, ha"
}

pub fn Standard.square_meters(self) -> Fraction { fraction.ratio(@size, 100_000_000) }

pub type Unit = standard(Standard) | local(name: Text)

pub fn Unit.label(self) -> Text {
  match self {
    :standard(standard) => standard.spellings.cut(',').0
    :local(name) => name
  }
}

pub data Amount { count: Fraction, unit: Unit }

// Why some wording can't be used, in words for the staff.
pub data Unreadable { reason: Text }

// A listing's area, cut into the text of its amounts and the words of any remark.
pub data ListedArea { amounts: Str, remark: Str? = none }

pub type Vocabulary {
  by_key: Map<Text, Unit>,
  longest_name: Size = 0,
  phrases: Map<Unit, Set<Text>>,  // each unit's names, as the keys of their words
  // the units that have these words in a row in one of their names
  by_phrase: Map<Text, Set<Unit>>,
}

pub fn Vocabulary.new() -> Vocabulary {
  var vocabulary = Vocabulary { by_key: Map(), phrases: Map(), by_phrase: Map() }
  for standard in Standard.all {
    for spelling in standard.spellings.split(',') {
      vocabulary.by_key[unit_key(spelling)] = :standard(standard)
      vocabulary.index_name(spelling, :standard(standard))
    }
  }

  vocabulary
}

// Makes these the spellings of one unit, which is a new one unless the first is already known.
pub fn Vocabulary.declare(edit self, spellings: [Str]) {
  require not spellings.is_empty()

  unit: Unit = @by_key.get(unit_key(spellings[0])) else :local(spellings[0])
  for spelling in spellings {
    if not @by_key.has(unit_key(spelling)) and not is_name(spelling) {
      fail Unreadable { reason: "\"{spelling}\" can't be the name of a unit" }
    }

    named = @by_key.get_or_insert(unit_key(spelling), unit)
    if named != unit {
      fail Unreadable { reason: "\"{spelling}\" is already a name for {named.label()}" }
    }

    @index_name(spelling, unit)
  }
}

fn Vocabulary.index_name(edit self, spelling: Str, unit: Unit) {
  @longest_name = max(@longest_name, spelling.size)
  plain = names.words_of(spelling)
  words = plain.words().list()
  @phrases.get_or_insert(unit, Set()).add(unit_key(plain))
  for first in 0..words.size {
    for last in first..words.size {
      @by_phrase.get_or_insert(unit_key(words[first..=last].join("")), Set()).add(unit)
    }
  }
}

// Another unit's name includes one of the last unit's as whole words, as "kachcha bigha" does
// "bigha".
fn Vocabulary.ends_in_part_of_name(self, amounts: [Amount]) -> Bool {
  unit = amounts.last()?.unit else return false
  @phrases[unit].any(
    phrase => @by_phrase.get(phrase) is some(named) and named.any(other => other != unit)
  )
}

pub fn Vocabulary.unit(self, spelling: Str) -> Unit {
  wanted = unit_key(spelling)
  if wanted.is_empty() { fail Unreadable { reason: "a unit is missing" } }
  @by_key.get(wanted) else fail Unreadable { reason: "\"{spelling.trim()}\" isn't a known unit" }
}

// The unit with the longest name that the text begins with, and where that name ends.
pub fn Vocabulary.leading_unit(self, text: Str) -> (Unit, Size)? {
  for end in reverse wording.name_ends(text, @longest_name + "s".size) {
    if @by_key.get(unit_key(text[..end])) is some(unit) { return (unit, end) }
  }

  none
}

// Reads an area that's more than zero, and that names no unit twice.
pub fn Vocabulary.read_area(
  self,
  text: Str,
  max_digits: Size = wording.max_seller_digits,
) -> List<Amount> {
  terms = wording.read_terms(text, max_digits)
    else fail Unreadable { reason: "expected numbers and units, as in 2 acre 300 sq ft" }
  var amounts = List<Amount>()
  for term in terms {
    unit = @unit(term.words)
    if amounts.any(earlier => earlier.unit == unit) {
      fail Unreadable { reason: "{unit.label()} is given twice" }
    }

    amounts.push(Amount { count: term.count, unit })
  }

  if amounts.all(amount => amount.count.is_zero()) { fail Unreadable { reason: "it's zero" } }

  amounts
}

// A listing's area may end with a remark in brackets. But so may a unit's name, as in
// "bigha (kachcha)", so an area that can be read whole has none. The rest needn't be readable,
// since the staff's decision on such an area still has to agree with its remark.
pub fn Vocabulary.cut_listed_area(self, text: Str) -> ListedArea {
  claim if wording.cut_remark(text) is some((before, remark)) and not (@read_area(text) returns _) {
    result.amounts == before and result.remark == some(remark)
  } else {
    result.amounts == text and result.remark is none
  }

  if wording.cut_remark(text) is some((before, remark)) and not @can_read_area(text) {
    ListedArea { amounts: before, remark }
  } else {
    ListedArea { amounts: text }
  }
}

fn Vocabulary.can_read_area(self, text: Str) -> Bool {
  _ = @read_area(text) catch _ { return false }
  true
}

// Fails if the remark could change the last unit.
pub fn Vocabulary.read_listed_area(self, listed: ListedArea) -> List<Amount> {
  // The remark can't add to the size.
  claim if @read_area(listed.amounts) returns amounts
      and (listed.remark is none or not @ends_in_part_of_name(amounts)) {
    succeeds and result == amounts
  } else {
    fails
  }

  amounts = @read_area(listed.amounts)
  if listed.remark is not none and @ends_in_part_of_name(amounts) {
    fail Unreadable { reason: "the remark may be part of a unit's name" }
  }

  amounts
}

// Case, spaces and dots don't matter, so "Sq. Ft." is "sqft".
pub fn compact(spelling: Str) -> Text {
  unicode.name_key(spelling).replace(" ", "").replace(".", "").replace("²", "2")
}

// What a unit is looked up by. A name and its plural have the same key, even if the name itself
// ends in s.
fn unit_key(spelling: Str) -> Text { compact(spelling).trim_end_chars("s") }

// A name has to read back whole from the middle of an area, so it can't have a digit.
fn is_name(spelling: Str) -> Bool {
  wording.read_terms("1 {spelling} 1") is some([term, _])
    and not unit_key(spelling).is_empty()
    and compact(term.words) == compact(spelling)
}
