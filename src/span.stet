import ./fraction { Fraction, at_most }

// A range of areas in square meters, which includes both of its ends.
pub data Span { low: Fraction, high: Fraction }

// How far an area may be from a figure and still agree with it, as a percentage of the figure.
pub type Tolerance = Decimal(2) where 0 <= it <= 100

pub fn exactly(area: Fraction) -> Span { Span { low: area, high: area } }

// The span from the least of these areas to the greatest, or none if there aren't any.
pub fn around(areas: [Fraction]) -> Span? {
  claim (result is none) == areas.is_empty()
  claim if result is some(ends) {
    areas.has(ends.low)
      and areas.has(ends.high)
      and every area in areas { at_most(ends.low, area) and at_most(area, ends.high) }
  }

  var found = exactly(try areas.first())
  for area in areas {
    if area.is_below(found.low) { found.low = area }
    if found.high.is_below(area) { found.high = area }
  }

  found
}

pub fn Span.includes(self, area: Fraction) -> Bool {
  claim result == (at_most(@low, area) and at_most(area, @high))

  @low.is_at_most(area) and area.is_at_most(@high)
}

// The area is at most `tolerance` percent below the span's low end, or above its high end.
pub spec fn Span.is_near(self, area: Fraction, tolerance: Tolerance) -> Bool {
  (below, above) = (
    @low.top() * area.bottom() - area.top() * @low.bottom(),
    area.top() * @high.bottom() - @high.top() * area.bottom(),
  )
  below * 10_000 <= tolerance.units * @low.top() * area.bottom()
    and above * 10_000 <= tolerance.units * @high.top() * area.bottom()
}

pub fn Span.widened(self, tolerance: Tolerance) -> Span {
  claim every area: Fraction {
    (at_most(result.low, area) and at_most(area, result.high)) == @is_near(area, tolerance)
  }

  Span {
    low: @low.times(fraction.ratio(u64(10_000 - tolerance.units), 10_000)),
    high: @high.times(fraction.ratio(u64(10_000 + tolerance.units), 10_000)),
  }
}

// The area is within `tolerance` percent of `count` times `size`.
pub spec fn is_near_product(
  area: Fraction,
  count: Fraction,
  size: Fraction,
  tolerance: Tolerance,
) -> Bool {
  opaque
  given = area.top() * (count.bottom() * size.bottom())
  bought = count.top() * size.top() * area.bottom()
  max(given - bought, bought - given) * 10_000 <= tolerance.units * bought
}

pub fn near_product(count: Fraction, size: Fraction, tolerance: Tolerance) -> Span {
  claim every area: Fraction {
    (at_most(result.low, area) and at_most(area, result.high))
      == is_near_product(area, count, size, tolerance)
  }

  exactly(count.times(size)).widened(tolerance)
}

pub fn Span.describe(self) -> Text {
  (low, high) = (@low.rounded(2), @high.rounded(2))
  if low == high { low } else if @low.is_zero() { "at most {high}" } else { "{low} to {high}" }
}

test "a tolerance reaches exactly that far on each side" {
  allowed = exactly(fraction.whole(200)).widened(2.5)
  expect allowed.includes(fraction.whole(each(195, 200, 205)))
  expect not allowed.includes(fraction.ratio(each(194_999, 205_001), 1000))
}

test "a span around some areas ends at the least and the greatest" (areas: List<u64>) {
  found = around(areas.map(area => fraction.whole(area)))
  expect found?.low == areas.min().map(area => fraction.whole(area))
  expect found?.high == areas.max().map(area => fraction.whole(area))
}
