// Exact fractions of any size, which are never negative. Every area, length and price is one, so
// nothing is rounded until it's shown.
import big { Nat }

// Arithmetic doesn't reduce a fraction, so compare two with `equals`, and reduce one before it's a
// key.
pub type Fraction { pub readonly numerator: Nat, pub readonly denominator: Nat }
  where not denominator.is_zero()

Fraction is Equal

pub spec fn Fraction.top(self) -> Int { @numerator.value() }

pub spec fn Fraction.bottom(self) -> Int { @denominator.value() }

pub spec fn same(a: Fraction, b: Fraction) -> Bool { a.top() * b.bottom() == b.top() * a.bottom() }

pub spec fn at_most(a: Fraction, b: Fraction) -> Bool {
  a.top() * b.bottom() <= b.top() * a.bottom()
}

pub fn of(take numerator: Nat, take denominator: Nat) -> Fraction {
  require not denominator.is_zero()

  Fraction { numerator, denominator }
}

pub fn ratio(numerator: u64, denominator: u64) -> Fraction {
  require denominator > 0

  of(Nat.from_u64(numerator), Nat.from_u64(denominator))
}

pub fn whole(number: u64) -> Fraction { ratio(number, 1) }

pub fn Fraction.is_zero(self) -> Bool { @numerator.is_zero() }

pub fn Fraction.equals(self, other: Fraction) -> Bool {
  claim result == same(self, other)

  @compare(other) == 0
}

pub fn Fraction.is_at_most(self, other: Fraction) -> Bool {
  claim result == at_most(self, other)

  @compare(other) <= 0
}

pub fn Fraction.is_below(self, other: Fraction) -> Bool {
  claim result == not at_most(other, self)

  @compare(other) < 0
}

fn Fraction.compare(self, other: Fraction) -> Int {
  @numerator.mul(other.denominator).compare(other.numerator.mul(@denominator))
}

pub fn Fraction.plus(self, other: Fraction) -> Fraction {
  claim result.top() == @top() * other.bottom() + other.top() * @bottom()
  claim result.bottom() == @bottom() * other.bottom()

  numerator = @numerator.mul(other.denominator).add(other.numerator.mul(@denominator))
  of(numerator, @denominator.mul(other.denominator))
}

// Returns none if `other` is larger.
pub fn Fraction.minus(self, other: Fraction) -> Fraction? {
  claim (result is not none) == at_most(other, self)
  claim if result is some(difference) {
    difference.top() == @top() * other.bottom() - other.top() * @bottom()
      and difference.bottom() == @bottom() * other.bottom()
  }

  numerator = try @numerator.mul(other.denominator).checked_sub(other.numerator.mul(@denominator))
  of(numerator, @denominator.mul(other.denominator))
}

pub fn Fraction.times(self, other: Fraction) -> Fraction {
  claim result.top() == @top() * other.top() and result.bottom() == @bottom() * other.bottom()

  of(@numerator.mul(other.numerator), @denominator.mul(other.denominator))
}

pub fn Fraction.over(self, divisor: Fraction) -> Fraction {
  require not divisor.is_zero()
  claim result.top() == @top() * divisor.bottom() and result.bottom() == @bottom() * divisor.top()

  of(@numerator.mul(divisor.denominator), @denominator.mul(divisor.numerator))
}

pub fn Fraction.floor(self) -> Fraction {
  claim result.top() == @top() / @bottom() and result.bottom() == 1

  of(quotient(@numerator, @denominator), Nat.from_u64(1))
}

// Returns the same number in its lowest terms.
pub fn Fraction.reduced(self) -> Fraction {
  claim same(result, self)

  common = @numerator.gcd(@denominator)
  of(exact_quotient(@numerator, common), exact_quotient(@denominator, common))
}

// Writes the number with nothing lost: as a decimal if that ends, and otherwise as in "200/3".
pub fn Fraction.exact(self) -> Text {
  lowest = @reduced()
  places = decimal_places(lowest.denominator) else return "{lowest.numerator}/{lowest.denominator}"
  lowest.rounded(places)
}

// Writes the nearest decimal that has at most this many places. A half is rounded up.
pub fn Fraction.rounded(self, places: Size) -> Text {
  scaled = @times(of(power_of_ten(places), Nat.from_u64(1))).plus(ratio(1, 2)).floor()
  digits = scaled.numerator.decimal().pad_start(places + 1, '0')
  point = digits.size - places
  var end = digits.size
  while end > point and digits[end - 1] == '0' { end -= 1 }

  if end == point { digits[..point] } else { "{digits[..point]}.{digits[point..end]}" }
}

pub fn power_of_ten(exponent: Size) -> Nat { Nat.from_u64(10).pow(exponent) }

// Returns a number of places that's enough for any fraction with this denominator, or none if their
// decimals may never end. A denominator of n bits has fewer than n factors of 2 or 5.
fn decimal_places(denominator: Nat) -> Size? {
  places = denominator.bit_length()
  division = power_of_ten(places).div_rem(denominator) else panic("a denominator isn't zero")
  if division.remainder.is_zero() { places } else { none }
}

fn quotient(dividend: Nat, divisor: Nat) -> Nat {
  division = dividend.div_rem(divisor) else panic("a divisor isn't zero")
  division.quotient
}

// The library's gcd isn't proved, so this checks that it really divides.
fn exact_quotient(dividend: Nat, divisor: Nat) -> Nat {
  claim result.value() * divisor.value() == dividend.value() and divisor.value() > 0

  division = dividend.div_rem(divisor) else panic("a divisor isn't zero")
  if not division.remainder.is_zero() { panic("a common divisor leaves no remainder") }
  division.quotient
}
