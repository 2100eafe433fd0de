type Positive = u64 where it > 0

fn number(text: Str) -> Text { read_number(text)?.exact() else "refused" }

fn terms(text: Str) -> Text {
  found = read_terms(text) else return "refused"
  found.map(term => "{term.count.exact()} [{term.words}]").join(" ")
}

test number {
  " 12 "        => "12"
  "2.50"        => "2.5"
  ".5"          => "0.5"
  "1,234,567"   => "1234567"
  "12,34,567.5" => "1234567.5"
  "2/3"         => "2/3"
  "2 1/2"       => "2.5"
  "2½"          => "2.5"
  "⅓"           => "1/3"
  "१२.५"        => "12.5"
  "৩"           => "3"
}

test "a number that's malformed or ambiguous is refused" {
  text = each(
    "",
    ".",
    "2.",
    "-2",
    "2,5",
    "1,20",
    "0,500",
    "1234,567",
    "1.200,50",
    "1.2.3",
    "1 200",
    "1/0",
    "2 3/2",
    "1.5½",
    "1/2/3",
    "1e3",
  )
  expect number(text) == "refused"
}

test terms {
  "2 bigha 3½ katha"       => "2 [bigha] 3.5 [katha]"
  "2bigha3katha"           => "2 [bigha] 3 [katha]"
  "2 bigha, and 3 katha"   => "2 [bigha] 3 [katha]"
  "1 acre + 1,200 sq. ft." => "1 [acre] 1200 [sq. ft.]"
  "2 bigha .5 katha"       => "2 [bigha] 0.5 [katha]"
  "2 ac.5 guntha"          => "2 [ac.] 5 [guntha]"
  "2 बीघा.5 कट्ठा"          => "2 [बीघा.] 5 [कट्ठा]"
  "2 एकड़.5 धुर.5 m2"        => "2 [एकड़.] 5 [धुर.] 5 [m2]"
  "40′.5\u{2033}"          => "40 [′] 0.5 [\u{2033}]"
  "1 ha 20 m2"             => "1 [ha] 20 [m2]"
  "२\u{a0}बीघा"            => "2 [बीघा]"
  "60"                     => "60 []"
  "about 2 bigha"          => "refused"
  "2 3 bigha"              => "refused"
  " "                      => "refused"
}

test "an exact text reads back as the same number" (top: u64, bottom: Positive, tens: u8) {
  written =
    fraction.ratio(top, bottom).over(fraction.of(fraction.power_of_ten(tens), Nat.from_u64(1)))
  expect read_number(written.exact()) is some(back) and back.equals(written)
}

test "a seller's number may have 100 digits and the staff's 5,000, and no more" {
  (before, after) = each(("", ""), ("1/", ""), ("", "/3"), ("", " 1/2"), (".", ""))
  expect read_terms("{before}{"7".repeat(5000)}{after} katha", max_staff_digits) is not none
  expect read_terms("{before}{"7".repeat(5001)}{after} katha", max_staff_digits) is none
  expect read_terms("{before}{"7".repeat(100)}{after} katha") is not none
  expect read_terms("{before}{"7".repeat(101)}{after} katha") is none
}

test "a digit after a fraction's sign doesn't join its denominator" {
  expect terms(each("½5 katha", "1½2 katha")) == "refused"
}

test "a fraction's sign keeps its value, or is refused, whatever follows it" (digits: u16) {
  (sign, value) = each(("¼", "0.25"), ("2½", "2.5"), ("⅒", "0.1"), ("⅞", "0.875"))
  after = each("{digits}", "५", ".{digits}", ",{digits}", "/{digits}", "½", "")
  if read_terms("{sign}{after} katha") is some(found) { expect found[0].count.exact() == value }
}
