import ./samples

fn mistake(lines: [Str]) -> Text {
  _ = read_tree("unit bigha\nunit katha\n" + lines.join("\n")) catch found {
    return "{found.line}: {found.reason}"
  }

  "none"
}

test "a region has its own sizes, and inherits the rest" {
  tree = samples.tree()
  (bihar, patna, danapur) = (2, 3, 4)
  expect tree.path(danapur) == "Danapur, Patna, Bihar, India"
  expect not tree.has_sizes(bihar, [:local("bigha")])
  region = each(patna, danapur)
  expect tree.size(region, :local("bigha")).exact() == "2529.285264"
  expect tree.size(region, :standard(:hectare)).exact() == "10000"
}

test "comments, blank lines, CR LF and a byte-order mark are allowed" {
  tree = read_tree("\u{feff}unit katha\r\n\r\n # Note\r\nregion A\r\n  katha = 5 m2 # Survey\r\n")
  expect tree.size(1, :local("katha")).exact() == "5"
}

test mistake {
  ["region A", "  region B", "region C", "  region B"] => "none"
  ["region A", "region C, a"]                          => "4: there's already a region named \"a\" here"
  ["region St. Thomas, St Thomas"]                     => "none"
  ["region A,"]                                        => "3: a region's name is missing"
  ["district A"]                                       => "3: expected unit NAME, region NAME or UNIT = NUMBER UNIT"
  ["region A", "\tkatha = 1 ha"]                       => "4: indent with plain spaces, and not with tabs or no-break spaces"
  ["region A", "    region B", "  katha = 1 ha"]       => "5: this line's indent doesn't match the lines above it"
  ["region A", "katha = 1 ha"]                         => "4: a definition goes inside a region"
  ["region A", "  unit dhur"]                          => "4: a unit's names go outside any region"
  ["region A", "  kattha = 1 ha"]                      => "4: \"kattha\" isn't a known unit"
  ["region A", "  acre = 32 katha"]                    => "4: acre is the same everywhere, so put it after the ="
  ["region A", "  katha = 0 ha"]                       => "4: it's zero"
  ["region A", "  bigha = 1 ha 2 ac"]                  => "4: expected one number and one unit after the ="
}

test "a conflict names its line and its region" {
  expect mistake([
    "region A",
    "  bigha = 20 katha",
    "  region B",
    "    bigha = 2000 m2",
    "    katha = 90 m2",
  ]) == "7: in B, A, the other definitions give katha = 100 sq m"
}

test "a district's line that's indented with no-break spaces doesn't become its state's" {
  expect mistake(["region State", "  region A", "  \u{a0}\u{a0}katha = 1 ha", "  region B"])
    .starts_with("5: indent with")
}

test "a line that looks indented under a region is that region's, or is refused" {
  for code in 0..=0x3000 {
    blank = Char.of(u32(code)) else continue
    if not blank.is_space() or blank == '\n' { continue }
    text = "unit katha\nregion State\n region District\n {blank}katha = 1 ha\n"
    tree = read_tree(text) catch _ { continue }
    expect (code, tree.has_sizes(1, [:local("katha")])) == (code, false)
    expect tree.has_sizes(2, [:local("katha")])
  }
}

test "a definition's number may have 5,000 digits, and no more" {
  expect mistake(["region A", "  katha = {"7".repeat(5000)} m2"]) == "none"
  expect mistake(["region A", "  katha = {"7".repeat(5001)} m2"]).starts_with("4: expected numbers")
}
