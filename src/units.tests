fn sample() -> Vocabulary {
  var vocabulary = Vocabulary.new()
  vocabulary.declare(["bigha", "बीघा"])
  vocabulary.declare(["bigha (kachcha)"])
  vocabulary.declare(["katha", "cottah"])
  vocabulary.declare(["yd2", "gaj"])
  vocabulary
}

fn describe(amounts: [Amount]) -> Text {
  amounts.map(amount => "{amount.count.exact()} {amount.unit.label()}").join(" ")
}

fn area(text: Str) -> Text {
  describe(sample().read_area(text)) catch problem { problem.reason }
}

fn Vocabulary.read_listed(self, text: Str) -> List<Amount> {
  @read_listed_area(@cut_listed_area(text))
}

fn listed_area(text: Str) -> Text {
  describe(sample().read_listed(text)) catch problem { problem.reason }
}

test area {
  "2 Bighas 3 cottah"    => "2 bigha 3 katha"
  "२ बीघा"               => "2 bigha"
  "0 bigha 200 gaj"      => "0 bigha 200 sq yd"
  "1 acre 1,200 Sq. Ft." => "1 acre 1200 sq ft"
  "1 ha 20 m²"           => "1 hectare 20 sq m"
  "2 furlong"            => "\"furlong\" isn't a known unit"
  "2-3 bigha"            => "\"-\" isn't a known unit"
  "2 bigha 3"            => "a unit is missing"
  "2 katha 3 cottah"     => "katha is given twice"
  "0 bigha 0 katha"      => "it's zero"
  ""                     => "expected numbers and units, as in 2 acre 300 sq ft"
}

const may_be_name = "the remark may be part of a unit's name"

test listed_area {
  "2 katha (corner plot)"               => "2 katha"
  "2 acre (3 katha)"                    => "2 acre"
  "2 bigha (3 katha)"                   => may_be_name
  "2 katha (2,5 [or]\n1/0)"             => "2 katha"
  "100 m2(corner)"                      => "100 sq m"
  "100 m2\u{a0}(corner)\u{2003}\t"      => "100 sq m"
  "2 Bigha(Kachcha) "                   => "2 bigha (kachcha)"
  "2 bigha (kachcha) (canal side)"      => "2 bigha (kachcha)"
  "2 bigha (kachcha) 3 katha (corner)"  => "2 bigha (kachcha) 3 katha"
  "2 bigha (kacha)"                     => may_be_name
  "1 bigha (kachcha) 2 bigha (kachcha)" => may_be_name
  "0 katha (2 katha)"                   => "it's zero"
  "2 (katha)"                           => "a unit is missing"
  "2 katha corner)"                     => "\"katha corner)\" isn't a known unit"
  "2 katha (corner)."                   => "\"katha (corner).\" isn't a known unit"
  "2 katha (a (b))"                     => "\"katha (a (b))\" isn't a known unit"
  "2 katha (a) b)"                      => "\"katha (a) b)\" isn't a known unit"
  "2 katha (a (b)"                      => "\"katha (a\" isn't a known unit"
}

test "an area is read or refused alike with any remark" (drawn: Text) {
  remark = drawn.replace("(", "").replace(")", "")
  bare = each("1 bigha 3½ katha", "100 m2", "2 bigha (kachcha)", "2 kata", "0 katha", "2", "")
  space = each("", " ", "\u{a0}")
  expect listed_area("{bare}{space}({remark}){space}") == area(bare)
}

test "the standard units have their legal sizes" {
  foot = fraction.ratio(3048, 10_000)
  square_foot = foot.times(foot)
  expect Standard.square_meter.square_meters().exact() == "1"
  expect Standard.square_foot.square_meters().equals(square_foot)
  expect Standard.square_yard.square_meters().equals(square_foot.times(fraction.whole(9)))
  expect Standard.acre.square_meters().equals(square_foot.times(fraction.whole(43_560)))
  expect Standard.hectare.square_meters().exact() == "10000"
}

test "a spelling can't name two units" {
  var vocabulary = sample()
  expect vocabulary.declare(["dhur", "Cottah"]) fails Unreadable {
    reason: "\"Cottah\" is already a name for katha",
  }
}

test "a name that couldn't be read in an area is refused" {
  var vocabulary = sample()
  expect vocabulary.declare([each("", ".", "type 3 bigha", "bigha2", "bigha &")]) fails Unreadable {
    ..,
  }
}

test "a unit that's declared by its plural is the same unit" {
  var vocabulary = sample()
  vocabulary.declare(["sq yds", "var"])
  vocabulary.declare(["kathas", "kattha"])
  expect vocabulary.unit(each("sq yds", "var")) == :standard(:square_yard)
  expect vocabulary.unit(each("kathas", "kattha")) == :local("katha")
}

type Stem = acre | bigha | katha | kos
data Spelling { stem: Stem, is_plural: Bool, is_upper: Bool }

fn Spelling.text(self) -> Text {
  word = if @is_plural { "{@stem.name}s" } else { "{@stem.name}" }
  if @is_upper { word.upper_ascii() } else { word }
}

test "whatever is declared, a name and its plural are one unit" (
  lines: List<(Spelling, Spelling?)>,
) {
  var vocabulary = Vocabulary.new()
  for (first, second) in lines {
    names = [first.text()] + (second.map(spelling => [spelling.text()].list()) else [])
    vocabulary.declare(names.map(name => name[..])) catch _ { return }
    expect vocabulary.unit(first.stem.name) == vocabulary.unit("{first.stem.name}s")
    for name in ["acre", "acres"] { expect vocabulary.unit(name) == :standard(:acre) }
  }
}

table Qualified | pattern: Str {
  bracketed     | "NAME (kachcha)"
  unspaced      | "NAME(kachcha)"
  before        | "kachcha NAME"
  hyphenated    | "old-NAME-kachcha"
  abbreviated   | "k.NAME"
}

test "a unit is never read in place of one whose name includes its own" (
  qualified: Qualified,
  drawn: Text,
) {
  (in_longer_name, typed) = each(
    ("bigha", "Bighas"),
    ("BIGHAS", "बीघा"),
    ("बीघा", "bigha,"),
    ("sq. yd", "square yards"),
    ("sqft", "sq ft"),
  )
  longer = qualified.pattern.replace("NAME", in_longer_name)
  lines: List<List<Str>> = [["bigha", "बीघा"], ["small", longer]]
  var vocabulary = Vocabulary.new()
  for line in each(lines, lines.reversed()) { vocabulary.declare(line) }

  remark = each("kachcha", drawn.replace("(", "").replace(")", ""))
  found = describe(vocabulary.read_listed("1 ha 2 {typed} ({remark})")) catch e { e.reason }

  is_whole = unit_key("{typed} ({remark})") == unit_key(longer)
  expect found == if is_whole { "1 hectare 2 small" } else { may_be_name }
  expect describe(vocabulary.read_listed("2 {typed} 1 ha ({remark})")).ends_with("1 hectare")
}

test "a unit takes a remark if its name is only in its own other names, or inside a word" {
  var vocabulary = Vocabulary.new()
  vocabulary.declare(["biswa", "pucca biswa"])
  vocabulary.declare(["biswansi", "old katha"])
  unit = each("biswa", "hectare", "sq m", "sq ft", "sq yd", "acre")
  expect describe(vocabulary.read_listed("2 {unit} (corner)")) == "2 {unit}"
}
