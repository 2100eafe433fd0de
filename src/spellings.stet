// Compares the ways that a name is written, whatever signs are in it or around it.
import unicode

// A name's words in lower case, as in "s-a-s-nagar west". A hyphen stands for a gap with a sign in
// it, which another writer may close up, and a space for any other gap.
pub type Spelling = Text

// The same with a space for every gap, as in "s a s nagar west".
pub type Words = Text

// An invisible character, such as a joiner, may be in the middle of a word.
pub fn of(name: Str) -> Spelling {
  var plain = "", gap: Char? = none, follows_digit = false
  for character in name.chars {
    category = unicode.category(character)
    if category is :format or unicode.is_default_ignorable(character) { continue }

    // A word has letters, marks and numbers, but not the mark that frames an emoji.
    if category.label[0] is not ('L' | 'M' | 'N') or category is :enclosing_mark {
      gap = if character.is_space() { gap else ' ' } else { '-' }
      continue
    }

    // "Ward 1-2" isn't Ward 12.
    is_digit = category.label[0] == 'N'
    if gap is some(between) and not plain.is_empty() {
      plain.push_char(if follows_digit and is_digit { ' ' } else { between })
    }

    plain.push_char(character)
    gap = none
    follows_digit = is_digit
  }

  unicode.name_key(plain)
}

// This swaps a byte for a byte, so each word stays at the same offset.
pub fn as_words(spelling: Str) -> Words { spelling.replace("-", " ") }

// Names are told apart by their words, whatever signs are around or between them.
pub fn words_of(name: Str) -> Words { as_words(of(name)) }

pub fn letters(spelling: Str) -> Text { spelling.replace("-", "").replace(" ", "") }

// They have the same letters, and neither has a space where the other has no gap at all.
pub fn are_alike(one: Str, other: Str) -> Bool {
  letters(one) == letters(other) and keeps_spaces(one, other) and keeps_spaces(other, one)
}

fn keeps_spaces(spelling: Str, other: Str) -> Bool {
  Set.of(space_positions(as_words(spelling))).has_all(Set.of(space_positions(other)))
}

// For each space, the size of the letters before it.
fn space_positions(spelling: Str) -> List<Int> {
  var positions = List<Int>(), size = 0
  for byte in spelling.bytes {
    if byte == ' ' { positions.push(size) } else if byte != '-' { size += 1 }
  }

  positions
}
