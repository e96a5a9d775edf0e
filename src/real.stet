// Real numbers, to about 300 digits. Only half of those are trusted: a sum that cancels the first
// half is exactly zero. So `0.3² − 2 × 0.9 × 0.05` is 0, but `1.000000000000000001 − 1` isn't.
import big { Integer, Nat }

// Its value is `digits` times two to the power of `exponent`. One value has many forms, so use
// `compare` and not `==`.
pub type Real { digits: Integer, exponent: Int }

// The answer is too large or too small for the arithmetic, which goes far beyond what's physical.
pub data Overflow {}

pub const precision = 1024  // in bits
const trusted_bits = precision / 2
const max_exponent = 1 << 60

pub const zero = whole(0)
pub const one = whole(1)

pub fn whole(number: Int) -> Real { Real { digits: Integer.from_int(number), exponent: 0 } }

fn rounded(take digits: Integer, exponent: Int) -> Real {
  excess = digits.magnitude.bit_length() - precision
  if excess <= 0 { return Real { digits, exponent } }
  Real { digits: digits.shr(excess), exponent: exponent + excess }
}

fn checked(take digits: Integer, exponent: Int) -> Real {
  if digits.is_zero() { return zero }
  if exponent.abs() > max_exponent { fail Overflow {} }
  rounded(digits, exponent)
}

// Reads digits that may have a decimal point among them, such as "1.5".
pub fn from_decimal(text: Str) -> Real {
  (before, after) = text.cut('.')
  places = after else ""
  digits = Nat.parse_decimal("{before}{places}", text.size) else panic("they're all digits")
  rounded(digits.to_integer(), 0).over(power_of_ten(places.size))
}

pub fn power_of_ten(power: Int) -> Real { whole(10).raised_to(power) }

pub fn Real.sign(self) -> Int { @digits.sign() }
pub fn Real.is_zero(self) -> Bool { @digits.is_zero() }
pub fn Real.negated(self) -> Real { Real { digits: @digits.neg(), exponent: @exponent } }
pub fn Real.abs(self) -> Real { Real { digits: @digits.abs(), exponent: @exponent } }

// Unless it's zero, its size is below two to this power, and at least half of that.
pub fn Real.order(self) -> Int { @exponent + @digits.magnitude.bit_length() }

pub fn Real.plus(self, other: Real) -> Real {
  if @is_zero() { return other }
  if other.is_zero() or @order() - other.order() > precision { return self }
  if other.order() - @order() > precision { return other }

  exponent = min(@exponent, other.exponent)
  aligned = @digits.shl(@exponent - exponent)
  total = rounded(aligned.add(other.digits.shl(other.exponent - exponent)), exponent)
  if total.is_zero() or total.order() < @order() - trusted_bits { zero } else { total }
}

pub fn Real.minus(self, other: Real) -> Real { @plus(other.negated()) }

// Returns -1, 0 or 1. Two numbers are equal if they differ only by rounding.
pub fn Real.compare(self, other: Real) -> Int { @minus(other).sign() }
pub fn Real.equals(self, other: Real) -> Bool { @compare(other) == 0 }

pub fn Real.times(self, other: Real) -> Real {
  checked(@digits.mul(other.digits), @exponent + other.exponent)
}

pub fn Real.over(self, divisor: Real) -> Real {
  shift = max(precision + divisor.digits.magnitude.bit_length() - @digits.magnitude.bit_length(), 0)
  division = @digits.shl(shift).div_rem_truncated(divisor.digits) else panic("it divides by zero")
  checked(division.quotient, @exponent - shift - divisor.exponent)
}

pub fn Real.times_two_to(self, power: Int) -> Real { checked(@digits, @exponent + power) }

pub fn Real.raised_to(self, power: Int) -> Real {
  if power < 0 { return one.over(@raised_to(-power)) }

  var total = one, square = copy self, left = power
  while left > 0 {
    if left % 2 == 1 { total = total.times(square) }
    left /= 2
    if left > 0 { square = square.times(square) }
  }

  total
}

pub fn Real.sqrt(self) -> Real {
  require @sign() >= 0

  shift = 2 * precision + @exponent.floor_mod(2)
  rounded(@digits.magnitude.shl(shift).sqrt().to_integer(), (@exponent - shift) / 2)
}

// Returns the whole number at or below it, where one that it differs from only by rounding counts.
pub fn Real.floor(self) -> Real {
  if @exponent >= 0 { return self }
  below = Real { digits: @digits.shr(min(-@exponent, 2 * precision)), exponent: 0 }
  if @equals(below.plus(one)) { below.plus(one) } else { below }
}

// A half rounds up.
pub fn Real.nearest_whole(self) -> Real {
  @plus(Real { digits: Integer.from_int(1), exponent: -1 }).floor()
}

pub fn Real.is_whole(self) -> Bool { @equals(@floor()) }

// Returns none unless it's whole and fits.
pub fn Real.to_int(self) -> Int? {
  if not @is_whole() or @order() > 62 { return none }
  below = @floor()
  below.digits.shl(below.exponent).to_int()
}

// The result may be infinite, or a zero with this number's sign.
pub fn Real.to_float(self) -> F64 {
  excess = max(@digits.magnitude.bit_length() - 64, 0)
  leading = @digits.shr(excess).to_float() else panic("64 bits are in a float's range")
  leading.ldexp(@exponent + excess)
}

// Returns the numbers from the smallest up, once each.
pub fn in_order(numbers: [Real]) -> List<Real> {
  var sorted = List<Real>()
  for number in numbers {
    at = sorted.partition_point(other => other.compare(number) < 0)
    if sorted.get(at)?.equals(number) != true { sorted.insert(at, number) }
  }

  sorted
}
