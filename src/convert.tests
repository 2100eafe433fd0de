import ./samples

type Positive = u64 where it > 0

test "an area has a line for each size that its location may have" {
  tree = samples.tree()
  expect to_metric(tree, "Danapur", "2 bigha 3 katha") == "5437.9633176\tPatna, Bihar, India\n"
  expect to_metric(tree, "", "1 marla")
    == "25.29285264\tPunjab, India\n19.23092928\tJalandhar, Punjab, India\n"
  expect to_metric(tree, "India", "1 katha").lines().map(line => line.cut(',').0 + "") == [
    "126.4642632\tPatna",
    "176.6319048\tMuzaffarpur",
    "126.4642632\tAurangabad",
    "66.8901888\tWest Bengal",
  ]
  expect to_metric(tree, "Patna", "1 kanal 2 marla") fails Unreadable {
    reason: "no region at this location defines kanal and marla",
  }
}

test "square meters are written in the largest units first" {
  tree = samples.tree()
  expect from_metric(tree, "Patna", "5437.9633176", "dhur, bigha, katha, cottah")
    == "2 bigha 3 katha\tPatna, Bihar, India\n"
  expect from_metric(tree, "", "1", "sq ft") == "1562500/145161 sq ft\tanywhere\n"
  expect from_metric(tree, "Patna", each("0", "many"), "katha") fails Unreadable { .. }
}

table Ladder | location: Str | unit_names: Str {
  patna      | "Patna"       | "bigha, katha, dhur"
  kolkata    | "Kolkata"     | "bigha, katha, chatak, sq ft"
  jalandhar  | "Jalandhar"   | "acre, kanal, marla"
  metric     | ""            | "ha, m2"
}

test "what's printed converts back to the same text, both ways" (
  top: Positive,
  bottom: Positive,
  ladder: Ladder,
) {
  tree = samples.tree()
  square_meters = fraction.ratio(top, bottom).exact()
  local = from_metric(tree, ladder.location, square_meters, ladder.unit_names)
  back = to_metric(tree, ladder.location, local.cut('\t').0)
  expect back.cut('\t').0 == square_meters
}

test "the longest numbers that an area may have convert back" {
  tree = samples.tree()
  count = each("1." + "3".repeat(4999), "1/" + "7".repeat(5000), "9".repeat(5000))
  square_meters = to_metric(tree, "Patna", "{count} katha").cut('\t').0 + ""
  expect square_meters.size > 5001
  expect from_metric(tree, "Patna", square_meters, "katha")
    == "{count} katha\tPatna, Bihar, India\n"
  expect to_metric(tree, "Patna", "{count}7 katha") fails Unreadable { .. }
}

test "a place that isn't in the tree has a line for each size in its region" {
  tree = samples.tree()
  expect to_metric(tree, "Jullundur, Punjab", "10 marla")
    == "252.9285264\tPunjab, India\n192.3092928\tJalandhar, Punjab, India\n"
  expect from_metric(tree, "Jullundur, Punjab", "192.3092928", "marla")
    == "920/121 marla\tPunjab, India\n10 marla\tJalandhar, Punjab, India\n"
}

test "a conversion's location needs no commas" {
  location = "Dist. Jalandhar Punjab - 144001"
  expect from_metric(samples.tree(), location, "442.31137344", "kanal,marla")
    == "1 kanal 3 marla\tJalandhar, Punjab, India\n"
}
