// Converts an area in nested units to square meters and back, once the units' sizes are known.
import ./fraction { Fraction, same }
import ./span { Tolerance }

// So many of a unit, and that unit's size in square meters.
pub data Part { count: Fraction, size: Fraction }

// The exact sum of the parts is `sum_top` over `sum_bottom`.
pub spec fn sum_top(parts: [Part]) -> Int {
  first = parts.first() else return 0
  first.count.top() * first.size.top() * sum_bottom(parts[1..])
    + sum_top(parts[1..]) * (first.count.bottom() * first.size.bottom())
}

pub spec fn sum_bottom(parts: [Part]) -> Int {
  claim result > 0

  first = parts.first() else return 1
  first.count.bottom() * first.size.bottom() * sum_bottom(parts[1..])
}

pub fn total(parts: [Part]) -> Fraction {
  claim result.top() == sum_top(parts) and result.bottom() == sum_bottom(parts)

  first = parts.first() else return fraction.whole(0)
  first.count.times(first.size).plus(total(parts[1..]))
}

// Takes as many whole units of each size as will fit, and gives all that's left to the last size.
pub fn split(area: Fraction, sizes: [Fraction]) -> List<Part> {
  require not sizes.is_empty(), sizes.all(size => not size.is_zero())
  claim sum_top(result) * area.bottom() == area.top() * sum_bottom(result)
  claim result.size == sizes.size and every at in 0..sizes.size { result[at].size == sizes[at] }

  size = sizes[0]
  if sizes.size == 1 { return [Part { count: area.over(size), size }] }

  count = area.over(size).floor()
  rest = area.minus(count.times(size)) else panic("the whole units fit in the area")
  var parts = split(rest, sizes[1..])
  parts.insert(0, Part { count, size })
  parts
}

// Converting to square meters and back gives the same exact area, in any units.
pub proof fn converts_back_exactly(parts: [Part], sizes: [Fraction]) {
  require not sizes.is_empty(), sizes.all(size => not size.is_zero())
  claim if total(parts) returns area and split(area, sizes) returns back {
    if total(back) returns again { same(again, area) }
  }
}

// What follows each part comes to less than one of that part's units. So "1 bigha 18 katha" doesn't
// nest where a bigha has 16 katha.
pub spec fn nests(parts: [Part]) -> Bool {
  every at in 1..parts.size {
    sum_top(parts[at..]) * parts[at - 1].size.bottom()
      < parts[at - 1].size.top() * sum_bottom(parts[at..])
  }
}

pub fn is_nested(parts: [Part]) -> Bool {
  claim result == nests(parts)

  for at in 1..parts.size {
    if not total(parts[at..]).is_below(parts[at - 1].size) { return false }
  }

  true
}

// Each position from which the parts come to about as much as those before, as in
// "0.12 acre 5000 sq ft". They may then be the same area again, in other units. The shortest repeat
// is first. `is_local` says which of the parts are in local units.
pub fn repeat_starts(parts: [Part], is_local: [Bool]) -> List<Int> {
  require is_local.size == parts.size
  claim every start in result { 1 <= start < parts.size }

  var starts = List<Int>()
  for start in reverse 1..parts.size {
    if may_repeat_from(start, parts, is_local) { starts.push(start) }
  }

  starts
}

fn may_repeat_from(start: Int, parts: [Part], is_local: [Bool]) -> Bool {
  (before, again) = (parts[start - 1], total(parts[start..]))

  // Sellers round a lot, but a real remainder in a local unit can come close to one of the unit
  // before it, as in "1 bigha 19 katha". One in several parts can come as close as it likes.
  follows_one_unit = before.count.equals(fraction.whole(1))
  has_several_parts = parts.size - start > 1
  if follows_one_unit
      and is_local[start - 1]
      and has_several_parts
      and again.is_below(before.size) {
    return false
  }

  rounding: Tolerance = if is_local[start] and follows_one_unit { 0.99 } else { 10 }
  span.exactly(total(parts[..start])).widened(rounding).includes(again)
}
