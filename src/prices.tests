fn money(text: Str) -> Text { read_money(text)?.exact() else "refused" }

fn area(price: Str, unit_price: Str) -> Text {
  amount = read_area(Vocabulary.new(), price, unit_price) catch problem { return problem.reason }
  "{amount.count.exact()} {amount.unit.label()}"
}

test money {
  "2500000"                => "2500000"
  "Rs. 25,00,000/-"        => "2500000"
  "Rs.500"                 => "500"
  "रु.५००"                  => "500"
  "500 ₹."                 => "500"
  "$.50"                   => "0.5"
  "₹1.2 Cr"                => "12000000"
  "1 crore 20 lakh rupees" => "12000000"
  "25-30 lakh"             => "refused"
  "25 and 30 lakh"         => "refused"
  "25 lakh, 30 lakh"       => "refused"
  "under 50 lakh"          => "refused"
  "-500"                   => "refused"
  "0"                      => "refused"
}

test "each word for a large amount has its own factor" {
  expect money("2 {each("k", "thousand")}") == "2000"
  expect money("2 {each("L", "lac", "lacs", "lakh", "lakhs")}") == "200000"
  expect money("2 {each("mn", "million")}") == "2000000"
  expect money("2 {each("cr", "crore", "crores")}") == "20000000"
}

test area {
  "6 lakh", "Rs 500/- Per Sq. Ft." => "1200 sq ft"
  "1 crore", "30 lakh/acre"        => "10/3 acre"
  "1000", "1/2 /m2"                => "2000 sq m"
  "on request", "500/sqft"         => "the price isn't an amount above zero"
  "6 lakh", "0/sqft"               => "the unit price isn't an amount above zero"
  "6 lakh", "500"                  => "expected a unit price, as in 500 per sq ft"
  "6 lakh", "500 per plot"         => "\"plot\" isn't a known unit"
}

test "however a rupee or a taka is written, a dot after it leaves the amount alone" (amount: u32) {
  currency = each("₹", "₨", "৳", "Rs", "NRs", "Tk", "INR", "रु")
  for written in [
    "{amount}",
    "{amount}.5",
    Int(amount).with_commas(),
    "{amount} lakh",
    " {amount}/-",
  ] {
    expect money("{currency}.{written}") == money(written)
  }
}

test "a dot after any other sign, or after a space, is a decimal point" {
  expect money("{each("$", "€", "£", "₹ ")}.50") == "0.5"
}
