fn tie(name: Str, count: u64, other: Str) -> Definition {
  amount = Amount { count: fraction.whole(count), unit: :local(other) }
  Definition { line: 1, unit: :local(name), amount }
}

fn size(name: Str, count: u64) -> Definition {
  amount = Amount { count: fraction.whole(count), unit: square_meter }
  Definition { line: 1, unit: :local(name), amount }
}

// The sizes of the bigha, the katha and the dhur.
fn shown(levels: [List<Definition>]) -> Text {
  found = sizes(levels) catch Conflict(_) { return "conflict" }
  ["bigha", "katha", "dhur"].map(name => found.get(:local(name))?.exact() else "-").join(" ")
}

fn state() -> List<Definition> {
  [tie("bigha", 20, "katha"), size("bigha", 2000), tie("katha", 20, "dhur")]
}

test "a size for one unit gives the sizes of those that it's tied to" {
  expect shown([state()]) == "2000 100 5"
  expect shown([[tie("bigha", 20, "katha"), size("dhur", 5)]]) == "- - 5"
}

test "a district's size resizes all the units that it's tied to" {
  expect shown([[size("katha", 60)], state()]) == "1200 60 3"
}

test "a district's subdivision keeps the size that it inherits" {
  expect shown([[tie("bigha", 16, "katha")], state()]) == "2000 125 6.25"
}

test "definitions that are as local as each other have to agree" {
  expect shown([[size("bigha", 1200), size("katha", 60)], state()]) == "1200 60 3"
  expect shown([[size("bigha", 1200), size("katha", 61)], state()]) == "conflict"
  expect shown([[tie("bigha", 2, "katha"), tie("katha", 2, "bigha")]]) == "conflict"
  expect shown([[tie("katha", 2, "katha")], state()]) == "conflict"

  // Either of the state's two subdivisions could give way, and nothing says which.
  expect shown([[tie("bigha", 320, "dhur")], state()]) == "conflict"
}

type Name = bigha | katha | dhur
type Count = u8 where 1 <= it <= 4
data Line { name: Name, count: Count, other: Name? }

fn Line.definition(self) -> Definition {
  if @other is some(other) { tie(@name.name, @count, other.name) } else { size(@name.name, @count) }
}

fn definitions_of(levels: [List<Line>]) -> List<List<Definition>> {
  levels.map(level => level.first_items(3).map(line => line.definition()))
}

test "a region's own definitions always hold in it" (own: List<Line>, above: List<List<Line>>) {
  levels = definitions_of([own]) + definitions_of(above)
  found = sizes(levels) catch Conflict(_) { return }
  for definition in levels[0] {
    (left, right) = (found.get(definition.unit), found.get(definition.amount.unit))
    expect (left is none) == (right is none)
    if left is some(one) and right is some(other) {
      expect one.equals(other.times(definition.amount.count))
    }
  }
}

test "the order of a region's lines doesn't matter" (lines: List<List<Line>>) {
  levels = definitions_of(lines)
  expect shown(levels.map(level => level.reversed())) == shown(levels)
}
