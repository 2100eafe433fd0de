// Works out what a price and a unit price say about a plot's area. The two are taken to be in one
// currency, so its name is dropped.
import unicode
import ./fraction { Fraction }
import ./units { Amount, Unreadable, Vocabulary }
import ./wording

const currency_words: List<Text> = [
  "rupees", "taka", "inr", "npr", "pkr", "bdt", "nrs", "rs", "tk", "रु", "रू",
]

// These stand for "Rs" and "Tk", so sellers put a dot after them too.
const dotted_signs: List<Text> = ["₹", "₨", "৳"]
const currency_signs: List<Text> = dotted_signs + ["$", "€", "£"]

table Scale | factor: u64 | spellings: Str {
  thousand  | 1000        | "k thousand"
  lakh      | 100_000     | "l lac lacs lakh lakhs"
  million   | 1_000_000   | "mn million"
  crore     | 10_000_000  | "cr crore crores"
}

// The area that a price such as "Rs 15 lakh" buys at a unit price such as "5,00,000 per katha".
pub fn read_area(vocabulary: Vocabulary, price: Str, unit_price: Str) -> Amount {
  total = read_money(price) else fail Unreadable { reason: "the price isn't an amount above zero" }
  (rate_text, some(unit_name)) = cut_at_per(unit_price)
    else fail Unreadable { reason: "expected a unit price, as in 500 per sq ft" }
  rate = read_money(rate_text)
    else fail Unreadable { reason: "the unit price isn't an amount above zero" }
  Amount { count: total.over(rate), unit: vocabulary.unit(unit_name) }
}

fn cut_at_per(unit_price: Str) -> (Str, Str?) {
  if unit_price.lower_ascii().find_bytes("per ") is some(at) {
    return (unit_price[..at], unit_price[at + "per ".size..])
  }

  unit_price.cut_last('/')
}

// Reads an amount above zero, such as "Rs. 25,00,000/-" or "1 crore 20 lakh".
fn read_money(text: Str) -> Fraction? {
  var amount = fraction.whole(0), last_factor = u64.max_value()
  for term in try wording.read_terms(without_currency(text)) {
    factor = try scale_factor(term.words)
    if factor >= last_factor { return none }
    amount = amount.plus(term.count.times(fraction.whole(factor)))
    last_factor = factor
  }

  if amount.is_zero() { none } else { amount }
}

fn scale_factor(words: Str) -> u64? {
  word = units.compact(words)
  if word.is_empty() { return 1 }
  Scale.all.first_where(scale => scale.spellings.words().has(word))?.factor
}

// The dot of "Rs.500" or "₹.500" goes with the currency, but that of "$.50" is a decimal point.
fn without_currency(text: Str) -> Text {
  var lower = unicode.lower(text)
  for sign in dotted_signs { lower = lower.replace("{sign}.", sign) }

  var rest = unicode.trim(lower).trim_suffix("/-")
  for word in currency_words {
    rest = rest.trim_prefix("{word}.").trim_prefix(word).trim_suffix(word)
  }

  for sign in currency_signs { rest = rest.trim_prefix(sign).trim_suffix(sign) }
  rest
}
