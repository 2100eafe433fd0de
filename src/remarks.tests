import unicode
import ./samples

fn describe(reading: Reading) -> Text {
  match reading {
    :figure(area) => area.describe()
    :unusable => "unusable"
    :passed_over => "passed over"
  }
}

fn figure(remark: Str) -> Text { describe(read(samples.tree().vocabulary, remark)) }

test figure {
  "approx.3800sq.ft.only"            => "353.03"
  "corner...3,800 Square Feet"       => "353.03"
  "लगभग ३८०० sq ft"                  => "353.03"
  "353 m2, corner"                   => "353"
  "353\u{a0}m²"                      => "353"
  "a ½ acre plot"                    => "2023.43"
  "about .5 acres"                   => "2023.43"
  "a 2-acre plot"                    => "8093.71"
  "200 gaj"                          => "167.23"
  "approx 50X76 ft next to the park" => "353.03"
  "50 x 76 ft in Patna"              => "353.03"
  `60'*40'6" corner`                 => "225.75"
  "60 x 40 ft 2 in, corner"          => "223.9"
  "60 x 40 ft and 6 inches"          => "225.75"
  "20 by 30 gaj"                     => "501.68"
  "30 x 40 x 50 m"                   => "600"
  "20 x 30 x 20 x 30 m"              => "at most 600"
}

test "any other remark with an amount of area, or an x between numbers, can't be used" {
  expect figure(
    each(
      "3 katha",
      "३ कट्ठा खेत",
      "2katha3dhur",
      "1 acre 200 sq ft",
      "3700-3800 sq ft",
      "0 sq ft",
      "2,5 acre",
      "{"1".repeat(101)} sq ft",
      "3800 sq ft, block B2",
      "30x2",
      "30 × 90",
      "30*90",
      "30ftx90",
      "30 hath x 90 hath",
      "0 x 90 ft",
      "50 x 76 sq ft",
      "50 x 76 m2",
      "plot 14, 50 x 76 ft",
      "50 x 76 ft, 20 ft road",
      "15 x 20 yd, 30 ft road",
    )
  ) == "unusable"
}

test "the rest are passed over" {
  expect figure(
    each(
      "",
      "corner",
      "half an acre",
      "3800",
      "2 halls",
      "3 धुरी",
      "Rs 500/m2",
      "500 per sq ft",
      "plot 14 next to a 20 ft road",
      "plot 14, box 7",
      "plot 14, block X, 20 ft road",
      "plot 14 by the 20 ft road",
      "road 20 m 2 sides open",
    )
  ) == "passed over"
}

test "text with no number doesn't change a figure" (before: Text, after: Text) {
  [opening, closing] = [before, after].map(drawn => {
    unicode.split_where(drawn, character => unicode.category(character).label[0] == 'N').join("")
  }) else panic("there are two")

  core = each("3,800 sq. ft.", "353 m2", "50 x 76 ft", "3 katha", "30 x 90")
  expect figure("{opening} {core}, {closing}") == figure(core)
}

table Piece | text: Str {
  two       | "2"
  half      | "½"
  dot       | "."
  comma     | ","
  hyphen    | "-"
  space     | " "
  times     | "×"
  meter     | "m"
  acre      | "ac"
  katha     | "कट्ठा"
}

test "no jumble of numbers, signs and units gives a figure of nothing" (pieces: List<Piece>) {
  found = read(samples.tree().vocabulary, pieces.map(piece => piece.text).join(""))
  if found is :figure(area) { expect not area.high.is_zero() }
}
