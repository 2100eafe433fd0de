type Positive = u32 where it > 0
type Subdivisions = u8 where it >= 2

fn part(count: u64, size: u64) -> Part {
  Part { count: fraction.whole(count), size: fraction.whole(size) }
}

fn counts(parts: [Part]) -> Text { parts.map(each_part => each_part.count.exact()).join(" ") }

test "parts add up to square meters, and the last one takes what's left over" {
  expect total([part(2, 2000), part(3, 100)]).exact() == "4300"
  sizes = [fraction.whole(2000), fraction.whole(100), fraction.whole(3)]
  expect counts(split(fraction.whole(4310), sizes)) == "2 3 10/3"
  expect counts(split(fraction.whole(4000), sizes)) == "2 0 0"
}

test "small parts may not make up a whole large one" {
  expect is_nested([part(25, 100)])
  expect is_nested([part(1, 2000), part(19, 100), part(99, 1)])
  expect not is_nested([part(1, 2000), part(20, 100)])
  expect not is_nested([part(1, 2050), part(20, 100), part(50, 1)])
  expect not is_nested([part(3, 100), part(2, 2000)])
}

test "a nested area comes back with the counts that it was written in" (
  top: Positive,
  bottom: Positive,
  subdivisions: Subdivisions,
  large_count: u32,
  small_quarters: u16,
) {
  large = fraction.ratio(top, bottom)
  small = large.over(fraction.whole(subdivisions))
  small_count = fraction.ratio(u64(small_quarters) % (4 * u64(subdivisions)), 4)
  written = [
    Part { count: fraction.whole(large_count), size: large },
    Part { count: small_count, size: small },
  ]
  expect is_nested(written)
  expect counts(split(total(written), [large, small])) == counts(written)
}

fn may_repeat(parts: [Part], is_local: Bool) -> Bool {
  repeat_starts(parts, parts.map(_ => is_local)).has(parts.size - 1)
}

test "a last part may repeat the rest if it's about as large, unless it's a likely remainder" {
  expect may_repeat([part(1, 10_000), part(each(9901, 10_000, 10_099), 1)], true)
  expect not may_repeat([part(1, 10_000), part(each(9900, 10_100), 1)], true)
  expect not may_repeat([part(1, 400), part(19, 20), part(19, 1)], true)
}

test "a last part in a standard unit, or after any count but 1, may be 10% from the rest" {
  expect may_repeat([part(1, 10_000), part(each(9000, 11_000), 1)], false)
  expect not may_repeat([part(1, 10_000), part(each(8999, 11_001), 1)], false)
  is_local = each(true, false)
  expect may_repeat([part(2, 400), part(2, 100), part(each(900, 1100), 1)], is_local)
  expect not may_repeat([part(2, 400), part(2, 100), part(each(899, 1101), 1)], is_local)
  expect not may_repeat([part(1, 400)], is_local)
}

test "several last parts have the limit of their first unit" {
  (small, near_in_local, near_in_standard) = each(
    (999, false, false),
    (1000, false, true),
    (1900, false, true),
    (1901, true, true),
    (2099, true, true),
    (2100, false, true),
    (3000, false, true),
    (3001, false, false),
  )
  parts = [part(1, 10_000), part(2, 4000), part(u64(small), 1)]
  expect repeat_starts(parts, [false, true, false]).has(1) == near_in_local
  expect repeat_starts(parts, [false, false, true]).has(1) == near_in_standard
}

test "after one of a local unit, several parts that come to less are a remainder" {
  is_local = [true, each(true, false), each(true, false)]
  expect repeat_starts([part(1, 400), part(19, 20), part(19, 1)], is_local) == []
  expect repeat_starts([part(1, 400), part(19, 20), part(each(20, 21), 1)], is_local) == [1]
  expect repeat_starts([part(2, 200), part(19, 20), part(19, 1)], is_local) == [1]
}

test "a small part may belong to either half of an area that's given twice" {
  expect repeat_starts([part(2, 400), part(2, 10), part(810, 1)], [true, true, false]) == [2, 1]
}
