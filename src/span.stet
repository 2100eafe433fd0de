import ./fraction { Fraction, at_most }

// The areas that a figure allows, in square meters, including both ends.
pub data Span { low: Fraction, high: Fraction }

// How far an area may be from a figure and still agree with it, as a percentage of the figure.
pub type Tolerance = Decimal(2) where 0 <= it <= 100

pub fn exactly(area: Fraction) -> Span { Span { low: area, high: area } }

pub fn Span.includes(self, area: Fraction) -> Bool {
  claim result == (at_most(@low, area) and at_most(area, @high))

  @low.is_at_most(area) and area.is_at_most(@high)
}

pub fn Span.widened(self, tolerance: Tolerance) -> Span {
  Span {
    low: @low.times(fraction.ratio(u64(10_000 - tolerance.units), 10_000)),
    high: @high.times(fraction.ratio(u64(10_000 + tolerance.units), 10_000)),
  }
}

pub fn Span.describe(self) -> Text {
  (low, high) = (@low.rounded(2), @high.rounded(2))
  if low == high { low } else if @low.is_zero() { "at most {high}" } else { "{low} to {high}" }
}

test "a tolerance reaches exactly that far on each side" {
  allowed = exactly(fraction.whole(200)).widened(2.5)
  expect allowed.includes(fraction.whole(each(195, 200, 205)))
  expect not allowed.includes(fraction.ratio(each(194_999, 205_001), 1000))
}
