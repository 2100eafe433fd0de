import ./region_file
import ./samples

// The regions that a unit's most local sizes come from.
fn origins(location: Str, spelling: Str) -> Text {
  tree = samples.tree()
  wanted = [tree.vocabulary.unit(spelling)]
  tree.most_local(tree.locate(location), wanted)
    .map(id => tree.path(tree.origin(id, wanted)).cut(',').0 + "")
    .join(" ")
}

test origins {
  "Danapur", "katha"           => "Patna"
  "Jalandhar", "marla"         => "Jalandhar"
  "Ludhiana", "marla"          => "Punjab"
  "Punjab", "marla"            => "Punjab"
  "Jullundur, Punjab", "marla" => "Punjab Jalandhar"
  "Jullundur, Punjab", "acre"  => "anywhere"
  "Bihar", "katha"             => "Patna Muzaffarpur Aurangabad"
  "", "marla"                  => "Punjab Jalandhar"
  "Aurangabad", "bigha"        => "Aurangabad Aurangabad"
  "Aurangabad", "dhur"         => "Aurangabad"
  "Patna", "marla"             => ""
  "Patna", "acre"              => "anywhere"
  "Atlantis", "acre"           => "anywhere"
  "Atlantis", "katha"          => ""
}

test "the most local definition wins at any depth, and the rest are inherited from the top" {
  var text = "unit bigha\nunit katha\nregion Top\n bigha = 20 katha\n"
  for depth in 1..=40 {
    text.add("{" ".repeat(depth)}region R{depth}\n")
    if depth % 4 == 1 { text.add("{" ".repeat(depth)} katha = {depth} m2\n") }
  }

  tree = region_file.read_tree(text)
  for depth in 1..=40 {
    [id] = tree.most_local(tree.locate("R{depth}, Top"), [:local("bigha")]) else panic("one region")
    expect tree.size(id, :local("bigha")).exact() == "{20 * (depth - (depth - 1) % 4)}"
  }
}
