// Finds the regions that a location names.
part of regions

type NameIndex {
  by_words: Map<Words, List<RegionId>> = Map(),   // each list is in order
  by_letters: Map<Text, List<Spelling>> = Map(),  // only the names of several words
  longest_name: Size = 0,                         // the size of its letters
}

// The regions have to be added in order.
fn NameIndex.add(edit self, name: Str, id: RegionId) {
  spelling = spellings.of(name)
  letters = spellings.letters(spelling)
  @longest_name = max(@longest_name, letters.size)
  @by_words.get_or_insert(spellings.as_words(spelling), []).push_unique(id)
  if letters != spelling { @by_letters.get_or_insert(letters, []).push_unique(spelling) }
}

// Finds the regions that a location such as "Boring Road, Patna, Bihar" may mean. The parts that
// are names must all be on one path up the tree.
pub fn Tree.locate(self, location: Str) -> Place {
  if location.chars.all(character => character == ',' or character.is_space()) {
    return :within([anywhere])
  }

  // Two of the staff's names may differ only by a sign, so a name's own words are tried first.
  parts = location.split(',').map(part => spellings.of(part))
  place = @place_of(parts, [:by_words, :despite_signs])
  if place is :contradictory { @place_of(parts, [:despite_signs]) } else { place }
}

// "S A S Nagar" matches "S.A.S. Nagar" by its words, and "SAS Nagar" only despite the signs.
type Matching = by_words | despite_signs

// Each part, and each name in it, is read by the first of the matchings that finds a region.
fn Tree.place_of(self, parts: [Spelling], matchings: [Matching]) -> Place {
  var known = List<List<Words>>(), is_unlisted = false
  for piece in Set.of(parts.flat_map(part => @name_index.split_part(part, matchings))) {
    names = @name_index.names_for(piece, matchings)
    if not names.is_empty() {
      known.push(names)
    } else if has_letter_or_digit(piece) {
      is_unlisted = true
    }
  }

  if known.is_empty() { return :unknown }
  matches = @named_on_one_path(known)
  if matches.is_empty() { return :contradictory }
  if is_unlisted { :unlisted_in(matches) } else { :within(matches) }
}

// The staff's names that a spelling stands for.
fn NameIndex.names_for(self, spelling: Str, matchings: [Matching]) -> List<Words> {
  for matching in matchings {
    var names: List<Words> = match matching {
      :by_words => [spellings.as_words(spelling)]
      :despite_signs => @names_alike(spelling)
    }

    names.retain(name => @by_words.has(name))
    if not names.is_empty() { return names }
  }

  []
}

// The last may be the spelling as one word, which needn't be a name.
fn NameIndex.names_alike(self, spelling: Str) -> List<Words> {
  letters = spellings.letters(spelling)
  var names = List<Words>()
  for name in @by_letters.get(letters) else [] {
    if spellings.are_alike(name, spelling) { names.push_unique(spellings.as_words(name)) }
  }

  if not spelling.has(' ') { names.push(letters) }
  names
}

// Splits a part such as "Dist. Patna Bihar - 800001" into its names and postal codes. A part that
// has any other word, or no name, stays whole.
fn NameIndex.split_part(self, part: Str, matchings: [Matching]) -> List<Spelling> {
  for matching in matchings {
    if @pieces_of(part, matching) is some(pieces) { return pieces }
  }

  [part]
}

fn NameIndex.pieces_of(self, part: Str, matching: Matching) -> List<Spelling>? {
  // A word is at the same offset here as in `part`, so what's found in one can be cut from the
  // other.
  spaced = spellings.as_words(part)

  // These come first, since in "Dist. Old Fort" a region named "Dist Old" could take a word away.
  before_district = part.first_bytes(spaced.trim_suffix(" district").size)
  after_dist = part.last_bytes(spaced.trim_prefix("dist ").size)
  if @is_name(part, matching) { return [part] }
  for whole in [before_district, after_dist] {
    if whole != part and @is_name(whole, matching) { return [whole] }
  }

  // Where each word begins, and where one more would.
  var starts: List<Int> = [0]
  for word in spaced.words() { starts.push(starts[starts.size - 1] + word.size + 1) }

  ends = @piece_ends(part, starts, matching)
  var pieces = List<Spelling>(), first = 0
  while first < ends.size {
    end = try ends[first]
    piece = part[starts[first]..starts[end] - 1]
    if not is_district_word(piece) { pieces.push(piece) }
    first = end
  }

  if pieces.any(piece => @is_name(piece, matching)) { pieces } else { none }
}

// For each word, the end of the longest name, postal code or district word that begins there and
// leaves only more of those.
fn NameIndex.piece_ends(self, part: Str, starts: [Int], matching: Matching) -> List<Int?> {
  word_count = starts.size - 1
  var ends = List<Int?>.filled(word_count, none)
  for first in reverse 0..word_count {
    for end in first + 1..=word_count {
      piece = part[starts[first]..starts[end] - 1]
      gap_count = end - first - 1
      if gap_count > 0 and piece.size - gap_count > @longest_name { break }
      if end < word_count and ends[end] is none { continue }
      if is_district_word(piece) or is_postal_code(piece) or @is_name(piece, matching) {
        ends[first] = end
      }
    }
  }

  ends
}

fn NameIndex.is_name(self, spelling: Str, matching: Matching) -> Bool {
  not @names_for(spelling, [matching]).is_empty()
}

fn is_district_word(spelling: Str) -> Bool { spelling is "district" | "dist" }

fn is_postal_code(spelling: Str) -> Bool {
  spelling.char_count() == 6 and spelling.chars.all(character => unicode.is_digit(character))
}

// A spelling may be empty, or have only marks.
fn has_letter_or_digit(spelling: Str) -> Bool {
  spelling.chars.any(character => unicode.category(character).label[0] is 'L' | 'N')
}

// The regions that one of a location's pieces names, and that are at or inside a region named by
// each of the others. A piece is given as the names that it stands for. The regions are in order.
fn Tree.named_on_one_path(self, pieces: [List<Words>]) -> List<RegionId> {
  require not pieces.is_empty()

  // Thousands of regions may share a name, so the rarer names narrow the search first.
  rarest_first = pieces.sorted_by(names => names.sum(name => @named(name).size))
  var matches = rarest_first[0].flat_map(name => copy @named(name))
  for names in rarest_first[1..] {
    kept = matches.filter(id => names.any(name => @is_within_any(id, @named(name))))
    matches = Set.of(kept + names.flat_map(name => @those_inside(matches, @named(name)))).keys()
  }

  matches.sort()
  matches.dedup()
  matches
}

// The regions that have a name with these words, in order.
fn Tree.named(self, words: Str) -> [RegionId] {
  ids = @name_index.by_words.get(words) else return []
  ids
}

// Those of `ids`, which are in order, that are at or inside one of the outer regions.
fn Tree.those_inside(self, outer: [RegionId], ids: [RegionId]) -> List<RegionId> {
  outer.flat_map(id => copy in_range(ids, id, @regions[id].end))
}

// The region is at or inside one of `ids`, which are in order.
fn Tree.is_within_any(self, id: RegionId, ids: [RegionId]) -> Bool {
  lineage(@regions, id).any(above => not in_range(ids, above, above + 1).is_empty())
}
