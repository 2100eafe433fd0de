import unicode
import ./convert
import ./samples

fn resolved(
  location: Str,
  area: Str,
  sides_text: Str = "",
  price: Str = "",
  unit_price: Str = "",
) -> Resolution {
  resolve(samples.tree(), Listing { location, area, sides: sides_text, price, unit_price }, 5)
}

fn resolved_in(tree: Tree, location: Str, area: Str, sides_text: Str = "") -> Resolution {
  resolve(tree, Listing { location, area, sides: sides_text }, 5)
}

fn Resolution.summary(self) -> Text {
  ([@outcome.status()] + @values.map(value => value.square_meters.rounded(2))).join(" ")
}

// Local definitions, and the values that they give.

test "the most local definition wins" {
  expect resolved("Ludhiana", "10 marla").summary() == "resolved 252.93"
  expect resolved("Jalandhar", "10 marla").summary() == "resolved 192.31"
  expect resolved("Jalandhar", "10 marla", "45 x 46 ft").problems == []
  expect resolved("Atlantis", "1200 sq ft").summary() == "resolved 111.48"
}

test "a wide or shared location keeps every value, until a figure settles it" {
  expect resolved("Bihar", "2 katha").summary() == "ambiguous 252.93 353.26"
  expect resolved("Bihar", "2 katha").values[0].regions
    == ["Patna, Bihar, India", "Aurangabad, Bihar, India"]
  expect resolved("Bihar", "2 katha", "50 x 76 ft").summary() == "resolved 353.26"
  expect resolved("Aurangabad", "1 bigha").summary() == "ambiguous 2529.29 3035.14"
  expect resolved("Aurangabad", "1 bigha", "", "30 lakh", "1 lakh/guntha").summary()
    == "resolved 3035.14"
}

test "with no local definition, every value is kept" {
  location = each("Patna", "Atlantis", "Patna, Punjab")
  expect resolved(location, "10 marla").summary() == "flagged 252.93 192.31"
  expect resolved(location, "10 marla").suggestion is none
}

test "one area is one value, even if its parts differ between regions" {
  tree = samples.tree_of([
    "region A", " bigha = 200 m2", " katha = 10 m2", "region B", " bigha = 200.5 m2",
    " katha = 9.5 m2",
  ])
  found = resolved_in(tree, "", "1 bigha 1 katha")
  expect found.summary() == "resolved 210" and found.values[0].regions == ["A", "B"]
}

test "sizes that only differ past the second place are still two values" {
  tree = samples.tree_of(["region A", " katha = 10 m2", "region B", " katha = 10.000000000001 m2"])
  found = resolved_in(tree, "", "1 katha")
  expect found.summary() == "ambiguous 10 10"
}

// The sides, the price and the remark.

test "figures that fit a neighbor flag the listing, which keeps both values" {
  found = resolved("Patna", "2 katha", "50 x 76 ft")
  expect found.summary() == "flagged 252.93 353.26"
  expect found.problems
    == ["the area is 252.93 sq m at this location, but the sides give 353.03 sq m"]
  expect found.suggestion?.regions == some(["Muzaffarpur, Bihar, India"])
}

test "figures that contradict each other flag the listing, with no suggestion" {
  found = resolved("Bihar", "2 katha", "50 x 76 ft", "27 lakh", "1000/sqft")
  expect found.summary() == "flagged 252.93 353.26"
  expect found.problems == [
    "the area is 252.93 to 353.26 sq m at this location, but no one size fits all of the figures",
  ]
  expect found.suggestion is none
}

test "a price in the area's own unit can't tell the districts apart" {
  expect resolved("Bihar", "2 katha", "", "10 lakh", "5 lakh per katha").summary()
    == "ambiguous 252.93 353.26"
}

test "a price may be in any size of its unit that the location has" {
  expect resolved("Bihar", "3800 sq ft", "", "10 lakh", "5 lakh/katha").summary()
    == "resolved 353.03"
  expect resolved("Bihar", "1440 sq ft", "", "10 lakh", "5 lakh/katha").suggestion?.regions
    == some(["West Bengal, India"])
  expect resolved("Patna", "2 katha", "", "10 lakh", "5 lakh/kanal").problems == [
    "the area is 252.93 sq m at this location, but the price buys 2 kanal, which isn't defined there",
  ]
}

test "a state's kanal isn't checked against the marla of a district with another kanal" {
  tree = samples.tree_of([
    "region State", " kanal = 500 m2", " region District", "  kanal = 400 m2", "  kanal = 20 marla",
  ])
  listing = Listing { location: "State", area: "1 kanal", price: "25", unit_price: "1/marla" }
  expect resolve(tree, listing, 5).summary() == "flagged 500"
}

test "a dot after a rupee's or a taka's sign doesn't change a price" {
  (found, size) = each(
    (resolved("Patna", "2 katha", "", "1361250", "₹.500/sq ft"), "252.93"),
    (resolved("Bihar", "2 katha", "", "₹.19,01,250", "₹.500 per sq ft"), "353.26"),
    (resolved("Patna", "2 katha", "", "৳.1361250", "₨.500/sq ft"), "252.93"),
    (resolved("Bihar", "2 katha", "", "$1361.25", "$.50/sq ft"), "252.93"),
  )
  expect found.summary() == "resolved {size}" and found.problems == []
}

test "a remark's figure is never added to the area, and may suggest a size" {
  found = resolved("Patna", "2 katha (3802 sq ft)")
  expect found.summary() == "flagged 252.93 353.26"
  expect found.suggestion?.regions == some(["Muzaffarpur, Bihar, India"])
  expect resolved("Bihar", "2 katha (3802 sq ft)").summary() == "resolved 353.26"
}

// Cells that can't be read.

test "what can't be read is reported, and contradicts nothing" {
  found = resolved("Patna", "2 katha", "corner plot", "on request", "500/sqft")
  expect found.summary() == "resolved 252.93" and found.problems.size == 2
  expect resolved("Patna", "2 katha", "", "on request").problems == []
  expect resolved("Patna, Punjab", "1 ha").problems
    == ["the location names regions that aren't inside one another"]
  expect resolved("Patna", "big").summary() == "flagged"
}

test "a listing's other cells take no remark" {
  remark = each("", " (approx)")
  found = each(
    resolved("Patna{remark}", "2 katha"),
    resolved("Patna", "2 katha", "30 x 90 ft{remark}"),
    resolved("Patna", "2 katha", "", "10 lakh{remark}", "5 lakh/katha"),
    resolved("Patna", "2 katha", "", "10 lakh", "5 lakh/katha{remark}"),
  )
  expect found.problems.size == if remark == "" { 0 } else { 1 }
}

test "a listing's area may have a number of 100 digits, and no more" {
  expect resolved("Patna", "2.{"0".repeat(99)} katha").summary() == "resolved 252.93"
  too_long = resolved("Patna", "2.{"0".repeat(100)} katha")
  expect too_long.summary() == "flagged"
  expect too_long.problems
    == ["can't read the area: expected numbers and units, as in 2 acre 300 sq ft"]
}

type Digits = Int where 2 <= it <= 200

test "no cell of a listing is read with a number of over 100 digits, however it's written" (
  drawn: Digits,
) {
  digits = each(drawn, 100, 101)
  one = "0".repeat(digits - 1) + "1"
  number = each(one, "1.{"0".repeat(digits - 1)}", "{one}/1", "1/{one}", "{one} 0/1", "1 0/{one}")
  found = each(
    resolved("", "{number} m2"),
    resolved("", "1 ha {number} m2"),
    resolved("", "1 m2", "{number} x 1 m"),
    resolved("", "1 m2", "1 x {number} m"),
    resolved("", "1 m2", "", number, "1/m2"),
    resolved("", "1 m2", "", "1", "{number} per m2"),
  )
  expect found.problems.size == if digits > 100 { 1 } else { 0 }
}

// The names in a location.

test "a town that has its district's name keeps both sizes" {
  tree = samples.tree_of(["region Patna", " katha = 100 m2", " region Patna", "  katha = 90 m2"])
  expect resolved_in(tree, each("Patna", "Patna, Patna"), "1 katha").summary() == "ambiguous 100 90"
}

test "a part may be made of names, the word District and a postal code, but of nothing else" {
  found = resolved(each("Dist. Patna", "Patna Bihar", "Patna - 800001"), "2 katha")
  expect found.summary() == "resolved 252.93" and found.problems == []
  expect resolved("Kolkata West Bengal", "2 katha").summary() == "resolved 133.78"
  expect resolved("Punjab 144001", "10 marla").summary() == "ambiguous 252.93 192.31"
  expect resolved("Punjab 144001", "10 marla").problems == [not_in_tree]
  expect resolved("Patna Road, Bihar", "2 katha").summary() == "ambiguous 252.93 353.26"
  expect resolved("Patna Road, Bihar", "2 katha").problems == [not_in_tree]
  expect resolved("Jalandhar Road", "10 marla").summary() == "flagged 252.93 192.31"
  expect resolved("Jalandhar Road", "10 marla").problems == ["the location names no known region"]
}

test "a district isn't given its state's size for want of a bare name" {
  expect resolved("Punjab, Jalandhar.", "10 marla").summary() == "resolved 192.31"
  location = each("jalandhar district, Punjab", "Jalandhar - 144001, Punjab")
  expect resolved(location, "10 marla").summary() == "resolved 192.31"
  expect resolved(location, "10 marla", "45 x 46 ft").summary() == "resolved 192.31"
}

test "a district isn't given its neighbor's size for being called a district" {
  found = resolved("Patna District, Bihar", "2 katha", "50 x 76 ft")
  expect found.summary() == "flagged 252.93 353.26"
  expect found.problems
    == ["the area is 252.93 sq m at this location, but the sides give 353.03 sq m"]
}

test "a part of a location with no letter or digit doesn't count" {
  location = each("Punjab, -", "Punjab,", ",, Punjab", "Punjab, \u{2764}\u{fe0f}")
  expect resolved(location, "10 marla").summary() == "resolved 252.93"
}

test "no sign beside a district's name hides it" (before: List<Char>, after: List<Char>) {
  [open, close] = [before, after].map(drawn => {
    drawn
      .filter(sign => sign.is_space() or unicode.category(sign).label[0] is 'P' | 'S' | 'C')
      .map(sign => "{sign}")
      .join("")
  }) else panic("there are two")

  expect resolved("{open}Jalandhar{close}, Punjab", "10 marla").summary() == "resolved 192.31"
}

test "an emoji or the dots of initials don't hide a region's name" {
  tree = samples.tree_of([
    "region Punjab",
    " marla = 272.25 sq ft",
    " region Jalandhar",
    "  marla = 207 sq ft",
    " region S.A.S. Nagar",
    "  marla = 225 sq ft",
    " region SBS Nagar",
    "  marla = 240 sq ft",
  ])
  (location, sides_text, summary) = each(
    ("Jalandhar \u{2764}\u{fe0f}, Punjab", "45 x 60 ft", "flagged 192.31 252.93"),
    ("\u{2714}\u{fe0f}Jalandhar", "", "resolved 192.31"),
    ("SAS Nagar, Punjab", "45 x 60 ft", "flagged 209.03 252.93"),
    ("Dist. SAS Nagar Punjab", "", "resolved 209.03"),
    ("S A S Nagar", "", "resolved 209.03"),
    ("S.B.S. Nagar", "", "resolved 222.97"),
    ("Dist.Jalandhar-Punjab", "", "resolved 192.31"),
  )
  expect resolved_in(tree, location, "10 marla", sides_text).summary() == summary
}

test "Siwan and Seoni keep their own sizes" {
  tree = samples.tree_of([
    "region Bihar",
    " region Siwan, सीवान",
    "  bigha = 2500 sq m",
    "region Madhya Pradesh",
    " region Seoni, सिवनी",
    "  bigha = 1100 sq m",
  ])
  expect resolved_in(tree, "सीवान", "1 bigha").summary() == "resolved 2500"
  expect resolved_in(tree, "सिवनी", "1 bigha").summary() == "resolved 1100"
}

// Places that aren't in the tree.

const not_in_tree = "part of the location names no known region"

test "a place that isn't in the tree may be anywhere in its state, and is queued" {
  found = resolved(each("Jullundur, Punjab", "Jalandhar Road, Punjab"), "10 marla")
  expect found.summary() == "ambiguous 252.93 192.31"
  expect found.values.map(value => value.regions)
    == [["Punjab, India"], ["Jalandhar, Punjab, India"]]
  expect found.problems == [not_in_tree]
  expect resolved("Gaya, Bihar", "2 katha").summary() == "ambiguous 252.93 353.26"
  expect resolved("Gaya, Bihar", "2 katha").problems == [not_in_tree]
  expect resolved("Bihar", "2 katha").problems == []
}

test "a place that isn't in the tree is resolved by its figures, or if its region has one size" {
  (found, size) = each(
    (resolved("Jullundur, Punjab", "10 marla", "45 x 46 ft"), "192.31"),
    (resolved("Gaya, Bihar", "2 katha", "50 x 76 ft"), "353.26"),
    (resolved("Model Town, Ludhiana, Punjab", "10 marla"), "252.93"),
    (resolved("Jullundur, Punjab", "1200 sq ft"), "111.48"),
    (resolved("Jullundur, Punjab", "2070 sq ft", "", "10 lakh", "1 lakh/marla"), "192.31"),
  )
  expect found.summary() == "resolved {size}" and found.problems == []
}

table Word | text: Str {
  district | "Distt."
  street   | "12 Mall Road"
  postcode | "144001"
  near     | "near"
  in_hindi | "ज़िला"
  dash     | "-"
  comma    | ","
  line     | "\n"
}

test "a region's size is kept if its name is anywhere in the location" (
  before: List<Word>,
  after: List<Word>,
) {
  tree = samples.tree_of([
    "region State",
    " katha = 100 m2",
    " region District",
    "  katha = 90 m2",
    "  region Old Fort Town, पुराना किला",
    "   katha = 80 m2",
  ])
  (name, size) = each(("District", 90), ("old fort town", 80), ("पुराना किला", 80))
  words = before.map(word => word.text) + [name] + after.map(word => word.text)
  location = each("{words.join(" ")}, State", "State, {words.join(" ")}")
  expect resolved_in(tree, location, "1 katha").values
    .any(value => value.square_meters.exact() == "{size}")
}

// Areas that are given twice.

const given_twice = "the last part of the area may be the same area again"

test "an area that's given twice isn't doubled" {
  expect resolved("Kolkata", "5 katha 3600 sq ft").outcome is :flagged
}

test "an area that's given twice is flagged, and keeps the size that it has once" {
  expect resolved("Patna", "1 katha 1361 sq ft").summary() == "flagged 252.91 303.07 126.46"
  expect resolved("Bihar", "1 katha 1361.25 sq ft").summary() == "flagged 252.93 303.1 126.46"
  expect resolved("", "0.5 acre, 21780 sq ft").summary() == "flagged 4046.86 2023.43"
  expect resolved("", "0.12 acre, 5000 sq ft").summary() == "flagged 950.14 485.62"
  expect resolved("Ludhiana", "2 kanal 1210 sq yd").summary() == "flagged 2023.43 1011.71"
}

test "one unit that's given again, rounded, in a standard one isn't doubled" {
  twice = resolved("Ludhiana", "1 marla 25 sq m")
  expect twice.summary() == "flagged 50.29 25.29"
  expect twice.problems == [given_twice]
  expect resolved("Ludhiana", "1 marla 25 sq m", "5 x 10 m").summary() == "resolved 50.29"
  expect resolved("Ludhiana", "1 marla 22 sq m").summary() == "resolved 47.29"
  expect resolved("Patna", "1 bigha 19 katha").summary() == "resolved 4932.11"
}

test "an area that's given again in several parts isn't doubled" {
  area = "0.2 acre, 1 kanal 12 marla"
  expect resolved("Ludhiana", area).summary() == "flagged 1618.74 1424.76 809.37"
  expect resolved("Ludhiana", area).problems == [given_twice]
  expect resolved("Ludhiana", area, "66 x 132 ft").summary() == "flagged 1618.74 809.37"
  expect resolved("Ludhiana", area, "132 x 132 ft").summary() == "resolved 1618.74"
  expect resolved("Patna", "0.75 acre, 1 bigha 4 katha").summary()
    == "flagged 6070.28 4640.51 3035.14"
  expect resolved("Patna", "1 bigha 19 katha 19 dhur").summary() == "resolved 5052.25"
}

test "a figure tells an area that's given twice from one that only looks so" {
  expect resolved("Kolkata", "1 katha 718 sq ft", "30 x 48 ft").summary() == "resolved 133.59"
  twice = resolved("Kolkata", "1 katha 718 sq ft", "30 x 24 ft")
  expect twice.problems == [given_twice]
  expect twice.suggestion?.square_meters.rounded(2) == some("66.89")
  expect resolved("Patna", each("1 bigha 19 katha", "1 bigha 19 katha 19 dhur")).problems == []
}

test "a flagged listing keeps its single size from another region where it looks given twice" {
  in_jalandhar = resolved("Jalandhar", "10 marla, 2722 sq ft")
  expect in_jalandhar.summary() == "flagged 445.19 252.93"
  expect in_jalandhar.problems == [
    "the area is 445.19 sq m at this location, but the later parts of the area make up a whole unit of an earlier part",
  ]
  expect resolved("Jalandhar", "10 marla, 2722 sq ft", "30 x 40 ft").summary() == "flagged 445.19"

  unknown = resolved("Gaya", "2 katha, 2722 sq ft", each("30 x 90 ft", "30 x 40 ft"))
  expect unknown.summary() == "flagged 505.81 606.15 386.66 252.93"
  expect unknown.problems == ["the location names no known region"]
  expect resolved("Muzaffarpur", "1 katha 1361 sq ft").summary() == "resolved 303.07"
}

table Market | location: Str | unit: Str | square_feet: F64 {
  patna      | "Patna"       | "katha"   | 1361.25
  bihar      | "Bihar"       | "katha"   | 1901.25
  kolkata    | "Kolkata"     | "bigha"   | 14_400.0
  jalandhar  | "Jalandhar"   | "marla"   | 207.0
  nowhere    | ""            | "acre"    | 43_560.0
}

type Quarters = Int where 1 <= it <= 12
type Thousandths = Int where -9 <= it <= 9

test "no plot is published at twice its size because its seller converted it" (
  market: Market,
  quarters: Quarters,
  rounding: Thousandths,
  is_converted_first: Bool,
) {
  square_feet = market.square_feet * F64(quarters) / 4.0 * (1.0 + F64(rounding) / 1000.0)
  (own, converted) = ("{quarters}/4 {market.unit}", "{square_feet.to_fixed(3)} sq ft")
  (first, last) = if is_converted_first { (converted, own) } else { (own, converted) }
  found = resolved(market.location, "{first}, {last}")
  expect found.outcome is :flagged
  alone = resolved(market.location, first).values
  expect alone.any(
    value => found.values.any(kept => kept.square_meters.equals(value.square_meters))
  )
}

type Rounding = Int where -99 <= it <= 99  // in thousandths

test "no plot is published at twice its size because its seller gave it roughly in a standard unit" (
  market: Market,
  rounding: Rounding,
) {
  count = each(0.5, 1.0, 2.0)
  (unit, unit_square_feet) =
    each(("sq ft", 1.0), ("gaj", 9.0), ("sq m", 10.7639), ("ha", 107_639.0))
  converted = market.square_feet * count * (1.0 + F64(rounding) / 1000.0) / unit_square_feet
  found = resolved(market.location, "{count} {market.unit} {converted.to_fixed(9)} {unit}")
  expect found.outcome is :flagged
  expect resolved(market.location, "{count} {market.unit}").values
    .any(alone => found.values.any(kept => kept.square_meters.equals(alone.square_meters)))
}

type Dhurs = Int where 21 <= it <= 4000

test "no plot is published at twice its size, however many parts it's given in each time" (
  drawn: Dhurs,
) {
  dhurs = each(drawn, 400, 640)  // The last two are one bigha and one acre.
  square_meters = convert.to_metric(samples.tree(), "Patna", "{dhurs} dhur").cut('\t').0 + ""
  unit_names = [each("bigha", "katha,dhur", "bigha,katha,dhur"), each("acre", "acre,sq yd,sq ft")]
  ways = unit_names.map(
    names => convert.from_metric(samples.tree(), "Patna", square_meters, names).cut('\t').0 + ""
  )
  found = resolved("Patna", each(ways, ways.reversed()).join(", "))
  expect found.outcome is :flagged
  expect found.values.any(value => value.square_meters.exact() == square_meters)
}
