import ./samples

fn located(location: Str) -> Text {
  tree = samples.tree()
  match tree.locate(location) {
    :within(ids) => ids.map(id => tree.path(id)).join("; ")
    :unlisted_in(ids) => "somewhere in " + ids.map(id => tree.path(id)).join("; ")
    :unknown => "unknown"
    :contradictory => "contradictory"
  }
}

test located {
  " PATNA "                         => "Patna, Bihar, India"
  "पटना"                            => "Patna, Bihar, India"
  "west  bengal"                    => "West Bengal, India"
  "12 Station Road, Danapur, Bihar" => "somewhere in Danapur, Patna, Bihar, India"
  "India, Bihar, Patna, Patna"      => "Patna, Bihar, India"
  "Gaya, Bihar"                     => "somewhere in Bihar, India"
  "Aurangabad"                      => "Aurangabad, Bihar, India; Aurangabad, Maharashtra, India"
  "Aurangabad, Maharashtra"         => "Aurangabad, Maharashtra, India"
  " , "                             => "anywhere"
  "Atlantis"                        => "unknown"
  "?"                               => "unknown"
  "(West-Bengal)"                   => "West Bengal, India"
  "पट\u{200d}ना।"                   => "Patna, Bihar, India"
  "Patna District, Bihar"           => "Patna, Bihar, India"
  "पटना ८००००१"                     => "somewhere in Patna, Bihar, India"
  "Bihar, District"                 => "somewhere in Bihar, India"
  "District 800001"                 => "unknown"
  "Patna Punjab"                    => "contradictory"
  "Jalandhar Road, Ludhiana"        => "somewhere in Ludhiana, Punjab, India"
  "Patnaik Lane, Bihar"             => "somewhere in Bihar, India"
  "Patna, Punjab"                   => "contradictory"
}

type Name = north | east | south | west

// A region of a drawn tree. It goes below the last region, or up to `rise` levels above that.
data Branch { name: Name, rise: u8 }

test "a location means the regions that it names, if their paths have all of its parts" (
  branches: List<Branch>,
  parts: List<Name>,
) {
  var outlines: List<Outline> = [Outline { names: [], parent: none }]
  var paths: List<List<Name>> = [[]]
  for branch in branches {
    var parent = outlines.size - 1
    for _ in 0..branch.rise % 3 { parent = outlines[parent].parent else anywhere }

    outlines.push(Outline { names: [branch.name.name], parent })
    paths.push(paths[parent] + [branch.name])
  }

  known = parts.filter(part => branches.any(branch => branch.name == part))
  var meant = List<RegionId>()
  for id, path in paths {
    if path.last() is some(own) and known.has(own) and known.all(part => path.has(part)) {
      meant.push(id)
    }
  }

  found = Tree.new(Vocabulary.new(), outlines).locate(parts.map(part => part.name).join(","))
  if parts.is_empty() {
    expect found == :within([anywhere])
  } else if known.is_empty() {
    expect found == :unknown
  } else if meant.is_empty() {
    expect found == :contradictory
  } else {
    expect found == if known == parts { :within(meant) } else { :unlisted_in(meant) }
  }
}

// Names that are made of these often overlap, or have a word that's otherwise dropped.
type Word = old | fort | district | dist

type Phrase = List<Word> where 1 <= it.size <= 3

test "calling any region a district changes nothing, unless that wording is another's name" (
  phrases: List<Phrase>,
) {
  names = phrases.map(phrase => phrase.map(word => word.name).join(" "))
  top: List<Outline> = [Outline { names: [], parent: none }]
  tree = Tree.new(Vocabulary.new(), top + names.map(name => Outline { names: [name], parent: 0 }))
  for name in names {
    for wording in ["{name} District", "Dist. {name}"] {
      // "Dist. Fort District" is such a wording both for "Dist Fort" and for "Fort District".
      words = spellings.words_of(wording)
      if names.any(
        other => other != name and [other, "{other} district", "dist {other}"].has(words)
      ) {
        continue
      }

      expect (wording, tree.locate(wording)) == (wording, tree.locate(name))
    }
  }
}

table Piece   | text: Str     | alone: Str {
  patna       | "Patna"       | "Patna"
  bihar       | "Bihar"       | "Bihar"
  bengal      | "West Bengal" | "West Bengal"
  kolkata     | "Calcutta"    | "Calcutta"
  shared      | "Aurangabad"  | "Aurangabad"
  district    | "District"    | ""
  dist        | "dist."       | ""
  postal_code | "- 800001"    | "Atlantis"
}

test "a part of names reads as it would with commas, and with any other word as no name at all" (
  before: List<Piece>,
  after: List<Piece>,
) {
  tree = samples.tree()
  for pieces in [before + [Piece.patna], [Piece.bengal] + after, before + [Piece.shared] + after] {
    expect tree.locate(pieces.map(piece => piece.text).join(" "))
      == tree.locate(pieces.map(piece => piece.alone).join(", "))
  }

  other = each("Road", "Distt", "West", "80001", "8000011", "80000x")
  words = before.map(piece => piece.text) + [other] + after.map(piece => piece.text)
  expect tree.locate("{words.join(" ")}, India") == tree.locate("Atlantis, India")
}

test "a part is read by its longest names, unless that leaves a word over" {
  tree = samples.tree_of([
    "region Delhi",
    " region New",
    " region New Delhi",
    " region Delhi Gate",
    "  region New",
    " region North District",
    " region Fort, 110006",
  ])
  (part, commas) = each(
    ("New Delhi Delhi", "New Delhi, Delhi"),
    ("New Delhi Gate", "New, Delhi Gate"),
    ("Dist. North District Delhi", "North District, Delhi"),
    ("Delhi 110006", "Fort"),
  )
  expect tree.locate(commas) is :within([_])
  expect tree.locate(part) == tree.locate(commas)
}

// Siwan and Seoni aren't enough, since they'd still differ if each mark became a space.
test "names that differ only in a vowel mark are different names" {
  // The vowel marks from ā to ū, in Devanagari, Bengali and Gurmukhi.
  (first, last, first_mark) = each(("प", "ल", 0x93e), ("ব", "ল", 0x9be), ("ਮ", "ਗ", 0xa3e))
  marks = List.filled_by(5, at => Char.of(u32(first_mark + at)) else panic("it's a character"))
  names = marks.flat_map(mark => ["{first}{mark}{last}", "{first}{last}{mark}"])
    + ["{first}{last}", "{first} {last}"]
  tree = samples.tree_of(names.map(name => "region {name}"))
  for at, name in names { expect tree.locate(name) == :within([at + 1]) }
}

test "no invisible character hides a name, wherever it is" {
  tree = samples.tree()
  patna = tree.locate("Patna")
  for code in 0..0xe1000 {
    hidden = Char.of(u32(code)) else continue
    if not unicode.is_default_ignorable(hidden) { continue }
    expect (code, tree.locate("{hidden}Pat{hidden}na {hidden}, Bihar")) == (code, patna)
  }
}

table Sign   | text: Str {
  dot        | "."
  spaced_dot | ". "
  hyphen     | "-"
  apostrophe | "’"
  bracket    | "("
  danda      | "।"
  heart      | "\u{2764}\u{fe0f}"
  keycap     | "*\u{fe0f}\u{20e3}"
  joiner     | "\u{200d}"
}

// Puts each sign before one of the name's characters, or at its end.
fn with_signs(name: Str, signs: [(u8, Sign)]) -> Text {
  var pieces = name.char_list().map(character => "{character}")
  for (at, sign) in signs { pieces.insert(Int(at) % (pieces.size + 1), sign.text) }
  pieces.join("")
}

test "a name is found whatever signs the staff and the seller each put in it" (
  staff_signs: List<(u8, Sign)>,
  seller_signs: List<(u8, Sign)>,
) {
  name = each("SAS Nagar", "HP", "पुराना किला")
  tree = samples.tree_of(["region State", " region {with_signs(name, staff_signs)}"])
  typed = with_signs(name, seller_signs)
  for location in [typed, "{typed}, State", "{typed} District", "Dist.{typed}-State"] {
    expect (location, tree.locate(location)) == (location, :within([2]))
  }

  expect tree.locate("{typed} - 140301") == :unlisted_in([2])
}

fn located_among_alike(location: Str) -> Place {
  samples.tree_of([
    "region East", " region Rampur", " region Ram-pur", " region H.P.", " region Ward 12",
    "region West", " region HP", " region Old Fort", " region Eastwest",
  ]).locate(location)
}

test located_among_alike {
  "Rampur"         => :within([2])
  "Ram pur"        => :within([3])
  "Ram.pur East"   => :within([3])
  "R.ampur"        => :within([2, 3])
  "HP"             => :within([7])
  "HP, East"       => :within([4])
  "H.P. West"      => :within([7])
  "East-West"      => :within([9])
  "East West"      => :contradictory
  "Oldfort, West"  => :unlisted_in([6])
  "Ward 1-2, East" => :unlisted_in([1])
}
