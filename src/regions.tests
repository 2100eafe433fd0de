import ./samples

// The regions that a unit's most local sizes come from.
fn origins(location: Str, spelling: Str) -> Text {
  tree = samples.tree()
  wanted = [tree.vocabulary.unit(spelling)]
  tree.most_local(tree.locate(location), wanted)
    .map(id => tree.path(tree.origin(id, wanted)).cut(',').0 + "")
    .join(" ")
}

test origins {
  "Danapur", "katha"           => "Patna"
  "Jalandhar", "marla"         => "Jalandhar"
  "Ludhiana", "marla"          => "Punjab"
  "Punjab", "marla"            => "Punjab"
  "Jullundur, Punjab", "marla" => "Punjab Jalandhar"
  "Jullundur, Punjab", "acre"  => "anywhere"
  "Bihar", "katha"             => "Patna Muzaffarpur Aurangabad"
  "", "marla"                  => "Punjab Jalandhar"
  "Aurangabad", "bigha"        => "Aurangabad Aurangabad"
  "Aurangabad", "dhur"         => "Aurangabad"
  "Patna", "marla"             => ""
  "Patna", "acre"              => "anywhere"
  "Atlantis", "acre"           => "anywhere"
  "Atlantis", "katha"          => ""
}

test "the most local definition wins at any depth, and the rest are inherited from the top" {
  var lines: List<Text> = ["region Top", " bigha = 20 katha"]
  for depth in 1..=40 {
    lines.push("{" ".repeat(depth)}region R{depth}")
    if depth % 4 == 1 { lines.push("{" ".repeat(depth)} katha = {depth} m2") }
  }

  tree = samples.tree_of(lines)
  for depth in 1..=40 {
    [id] = tree.most_local(tree.locate("R{depth}, Top"), [:local("bigha")]) else panic("one region")
    expect tree.size(id, :local("bigha")).exact() == "{20 * (depth - (depth - 1) % 4)}"
  }
}
