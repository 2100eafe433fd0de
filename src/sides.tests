type Positive = u32 where it > 0

fn area(text: Str) -> Text {
  read_area(text).describe() catch problem { problem.reason }
}

test area {
  "20 m x 30 m"          => "600"
  "60X40 Ft."            => "222.97"
  "20 by 30 yards"       => "501.68"
  "10 m × 10 ft"         => "30.48"
  `60' * 40'6"`          => "225.75"
  "60 x 40 ft 6 inches"  => "225.75"
  "30 x 40 x 50 m"       => "600"
  "10 x 10 x 10 m"       => "43.3"
  "20 x 30 x 20 x 30 m"  => "at most 600"
  "60 x 40"              => "a unit is missing"
  "60 ft x 40"           => "a unit is missing"
  "60 x 40 cubits"       => "\"cubits\" isn't a known unit of length"
  "60 ft"                => "expected two, three or four sides, as in 60 x 40 ft"
  "60 ft, 62 ft x 40 ft" => "expected an x between sides"
  "60 x"                 => "expected lengths, as in 60 x 40 ft"
  "0 x 40 ft"            => "a side is zero"
  "1 x 2 x 3 m"          => "one side is too long for the others to meet"
  "1 x 1 x 9 x 1 m"      => "one side is too long for the others to meet"
}

test "a rectangle's own area agrees with its two sides, and with its four" (
  a: Positive,
  b: Positive,
) {
  square_meters = fraction.whole(u64(a) * u64(b))
  expect read_area("{a} x {b} m").includes(square_meters)
  expect read_area("{a} x {b} x {a} x {b} m").includes(square_meters)
}

test "each spelling of a length has its legal size" {
  (spellings, meters) = each(
    ("m mt mtrs meter metres", "1"),
    ("yd yards gaj", "0.9144"),
    ("ft. foot feet ' ’ ′", "0.3048"),
    ("in inch inches \" ” \u{2033} ''", "0.0254"),
  )
  for spelling in spellings.words() { expect meters_in(spelling).exact() == meters }
}

test "four sides allow all that they could enclose, even if that's irrational" {
  // The most is the square root of 27/16, which is 1.2990381…
  allowed = read_area("1 x 1 x 1 x 2 m")
  expect allowed.includes(fraction.ratio(each(1, 12_990_381), 10_000_000))
  expect not allowed.includes(fraction.ratio(12_990_392, 10_000_000))
}

test "a square root's span includes the root" (top: u64, bottom: Positive) {
  square = fraction.ratio(top, bottom)
  root = square_root(square)
  expect root.low.times(root.low).is_at_most(square)
  expect square.is_at_most(root.high.times(root.high))
  expect root.high.is_at_most(root.low.plus(fraction.ratio(1, 1_000_000)))
}
