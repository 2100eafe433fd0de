import ./region_file
import ./samples

fn located(location: Str) -> Text {
  tree = samples.tree()
  match tree.locate(location) {
    :within(ids) => ids.map(id => tree.path(id)).join("; ")
    :unknown => "unknown"
    :contradictory => "contradictory"
  }
}

// The regions that a unit's most local sizes come from.
fn origins(location: Str, spelling: Str) -> Text {
  tree = samples.tree()
  wanted = [tree.vocabulary.unit(spelling)]
  tree.most_local(tree.locate(location), wanted)
    .map(id => tree.path(tree.origin(id, wanted)).cut(',').0 + "")
    .join(" ")
}

test located {
  " PATNA "                         => "Patna, Bihar, India"
  "पटना"                            => "Patna, Bihar, India"
  "west  bengal"                    => "West Bengal, India"
  "12 Station Road, Danapur, Bihar" => "Danapur, Patna, Bihar, India"
  "India, Bihar, Patna, Patna"      => "Patna, Bihar, India"
  "Gaya, Bihar"                     => "Bihar, India"
  "Aurangabad"                      => "Aurangabad, Bihar, India; Aurangabad, Maharashtra, India"
  "Aurangabad, Maharashtra"         => "Aurangabad, Maharashtra, India"
  " , "                             => "anywhere"
  "Atlantis"                        => "unknown"
  "Patna, Punjab"                   => "contradictory"
}

test origins {
  "Danapur", "katha"    => "Patna"
  "Jalandhar", "marla"  => "Jalandhar"
  "Ludhiana", "marla"   => "Punjab"
  "Punjab", "marla"     => "Punjab"
  "Bihar", "katha"      => "Patna Muzaffarpur Aurangabad"
  "", "marla"           => "Punjab Jalandhar"
  "Aurangabad", "bigha" => "Aurangabad Aurangabad"
  "Aurangabad", "dhur"  => "Aurangabad"
  "Patna", "marla"      => ""
  "Patna", "acre"       => "anywhere"
  "Atlantis", "acre"    => "anywhere"
  "Atlantis", "katha"   => ""
}

test "the most local definition wins at any depth, and the rest are inherited from the top" {
  var text = "unit bigha\nunit katha\nregion Top\n bigha = 20 katha\n"
  for depth in 1..=40 {
    text.add("{" ".repeat(depth)}region R{depth}\n")
    if depth % 4 == 1 { text.add("{" ".repeat(depth)} katha = {depth} m2\n") }
  }

  tree = region_file.read_tree(text)
  for depth in 1..=40 {
    [id] = tree.most_local(tree.locate("R{depth}, Top"), [:local("bigha")]) else panic("one region")
    expect tree.size(id, :local("bigha")).exact() == "{20 * (depth - (depth - 1) % 4)}"
  }
}
