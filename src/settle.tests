import ./samples

fn plot(location: Str, area: Str, sides: Str = "", price: Str = "") -> Listing {
  Listing { location, area, sides, price, unit_price: "500/sq ft" }
}

// The outcome of a decision: the size and its regions, or the problem that it adds.
fn tried(listing: Listing, size: Str, ignore: Str = "", tree: Tree = samples.tree()) -> Text {
  var staff = Decisions.new()
  staff.add(listing, Decision { size, ignore })
  found = settle(tree, staff, listing, 5)
  if found.outcome is :decided(area) {
    [value] = found.values else panic("a decided listing has one value")
    expect value.square_meters.equals(area) and found.problems == []
    return "{area.exact()} in {value.regions.map(path => path.cut(',').0).join(", ")}"
  }

  usual = resolve.resolve(tree, listing, 5)
  added = found.problems.last() else panic("a decision that doesn't work is a problem")
  expect found == Resolution { ..usual, problems: usual.problems + [added] }
  added
}

const in_patna = "252.9285264 in Patna"
const in_muzaffarpur = "353.2638096 in Muzaffarpur"
const unreadable = "can't read the decision"
const not_possible = "the decided size isn't one of the possible ones"
const no_fit = "the decision doesn't give one size that fits the listing"

test "a blank size resolves the seller's area without the ignored figures" {
  expect tried(plot("Patna", "2 katha", "50 x 76 ft"), each("", " "), each("Sides", " BOTH "))
    == in_patna
  expect tried(plot("Patna", "2 katha", "50 x 76 ft"), "", "price") == no_fit
  expect tried(plot("Patna", "2 katha", "", "1900000"), "", "price") == in_patna
  expect tried(plot("Patna", "2 katha", "50 x 76 ft", "1900000"), "", each("sides", "price"))
    == no_fit
  expect tried(plot("Patna", "2 katha", "50 x 76 ft", "1900000"), "", "both") == in_patna
  expect tried(plot("Patna", "2 katha", "30x90"), "", "sides") == in_patna
  expect tried(plot("Bihar", "2 katha", "30x90"), "", "sides") == no_fit
  expect tried(plot("Patna", each("big", "2 katha 2722 sq ft")), "", "both") == no_fit
}

test "an area has to come out resolved in place of the seller's" {
  expect tried(plot("Patna", "approx 2 katha"), "2 katha") == in_patna
  expect tried(plot("Bihar", "2-3 katha"), "2 katha") == no_fit
  expect tried(plot("Bihar", "2-3 katha", "50 x 76 ft"), "2 katha") == in_muzaffarpur
  expect tried(plot("Patna", "2 katha (2722 sq ft)", "30 x 90 ft"), "2722 sq m") == no_fit
  expect tried(plot("Patna", "2 katha", "30 x 90 ft"), "2722 sq m", "sides") == "2722 in anywhere"
  expect tried(plot("Nowhere", "2 katha"), "2,722 sq ft") == "252.88207488 in anywhere"
  expect tried(plot("Nowhere", "2 katha"), "2 katha") == no_fit
}

test "a figure that can't be read, or a location that contradicts itself, doesn't stop a decision" {
  expect tried(plot("Patna", "big", "30x90", "on request"), "2 katha") == in_patna
  expect tried(plot("Patna, Punjab", "big"), "1 ha") == "10000 in anywhere"
}

test "a decision that can't be read says so before anything else" {
  listing = plot("Nowhere", "big")
  expect tried(listing, each("ring again", "2 kata", "0 katha", "-5", "353,26")) == unreadable
  expect tried(listing, each("", "1 ha", "300"), each("area", "side", "sides price", "nothing"))
    == unreadable
}

test "a number picks the possible value that rounds to it" {
  expect tried(plot("Bihar", "2 katha"), each("353.26", " 353.260 ", "३५३.२६")) == in_muzaffarpur
  expect tried(plot("Bihar", "2 katha"), "252.93") == "252.9285264 in Patna, Aurangabad"
  expect tried(plot("Bihar", "3 katha"), each("529.9", "529.90")) == "529.8957144 in Muzaffarpur"
  expect tried(plot("Patna", "1 bigha"), "2,529.29") == "2529.285264 in Patna"
  expect tried(plot("Jullundur, Punjab", "10 marla"), "192.31") == "192.3092928 in Jalandhar"
  expect tried(plot("Patna", "2 katha 2722 sq ft"), "252.93") == "252.9285264 in Patna, Aurangabad"
  expect tried(plot("Patna", "1 katha 3000 sq ft"), "405.17") == "405.1733832 in Patna"
  expect tried(plot("Bihar", "2 katha"), each("300", "0", "353", "353.3", "353.2638096"))
    == not_possible
  expect tried(plot("Patna", "approx 2 katha"), "252.93") == not_possible
}

test "a number may pick another region's single size" {
  expect tried(plot("Gaya", "2 katha, 2722 sq ft", "30 x 90 ft"), "252.93")
    == "252.9285264 in Patna, Aurangabad"
}

test "ignoring a figure doesn't add to the values that a number picks from" {
  expect tried(plot("Bihar", "2 katha", "50 x 76 ft"), "252.93", "sides") == not_possible
}

test "a number has to agree with each figure that isn't ignored" {
  listing = plot("Patna", "2 katha", "50 x 76 ft", "1361250")
  expect tried(listing, "353.26", each("price", "both")) == in_muzaffarpur
  expect tried(listing, "353.26", each("", "sides")) == no_fit
  expect tried(listing, "252.93", each("", "price")) == no_fit
  expect tried(listing, "252.93", each("sides", "both")) == "252.9285264 in Patna, Aurangabad"
  expect tried(plot("Bihar", "2 katha", "30x90"), "353.26") == in_muzaffarpur
}

test "a number that two values round to picks neither" {
  tree = samples.tree_of(["region A", " katha = 10.001 m2", "region B", " katha = 10.002 m2"])
  expect tried(plot("", "1 katha"), each("10", "10.001"), "", tree) == not_possible
}

test "a price has to agree in a region that gives the picked value" {
  tree = samples.tree_of([
    "region A", " katha = 100 m2", " marla = 20 m2",
    "region B", " katha = 100 m2", " marla = 25 m2",
    "region C", " katha = 120 m2", " marla = 40 m2",
    "region D", " katha = 90 m2", " marla = 30 m2",
  ])
  listing = Listing { location: "Nowhere", area: "1 katha", price: "4", unit_price: "1/marla" }
  expect tried(listing, "100", "", tree) == "100 in A, B"

  // Four of D's marla make 120 sq m, but D's katha doesn't.
  expect tried(listing, "120", "", tree) == no_fit
}

test "a remark's figure counts even if the rest of the area can't be read" {
  listing = plot("Patna", "about 2 katha (3800 sq ft)")
  expect tried(listing, "2 katha", each("", "both")) == no_fit
  expect tried(listing, "2 katha", each("remark", " ALL ")) == in_patna
}

test "ignoring a remark doesn't say which unit the seller meant" {
  tree = samples.tree_of(["unit old katha", "region A", " katha = 100 m2", " old katha = 30 m2"])
  expect tried(plot("A", "2 katha (old)"), "", each("remark", "all"), tree) == no_fit
  expect tried(plot("A", "2 katha (old)"), "2 old katha", "", tree) == "60 in A"
}
