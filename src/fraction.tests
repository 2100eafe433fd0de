type Positive = u64 where it > 0

test "an exact text is a decimal if that ends, and otherwise a fraction" {
  expect whole(0).exact() == "0"
  expect whole(1200).exact() == "1200"
  expect ratio(10, 4).exact() == "2.5"
  expect ratio(1, 1024).exact() == "0.0009765625"
  expect ratio(400, 6).exact() == "200/3"
}

test "rounding takes a half up, and drops trailing zeros" {
  expect ratio(200, 3).rounded(2) == "66.67"
  expect ratio(1, 200).rounded(2) == "0.01"
  expect ratio(1, 201).rounded(2) == "0"
  expect ratio(99_999, 1000).rounded(2) == "100"
}

test "arithmetic can be undone" (a: u64, b: Positive, c: Positive, d: Positive) {
  (first, second) = (ratio(a, b), ratio(c, d))
  expect first.times(second).over(second).equals(first)
  expect first.plus(second).minus(second) is some(back) and back.equals(first)
  expect first.minus(first.plus(second)) is none
  expect first.reduced().equals(first)
}
