// Exact fractions, for the powers in a dimension. A square root makes halves of them.
import ./exact { Ratio, added, are_equal, inverted, multiplied }
import ./superscripts

// Two products of these add up without overflow.
type Part = Int where -(1 << 31) < it < 1 << 31

// It's always in its lowest terms, so `==` compares values.
pub type Fraction { top: Part, bottom: Part } where bottom > 0

pub spec fn Fraction.exactly(self) -> Ratio { Ratio { top: @top, bottom: @bottom } }

// The answer has a numerator or a denominator of 2^31 or more.
pub data TooLarge {}

pub const zero = whole(0)
pub const one = whole(1)
pub const half = Fraction { top: 1, bottom: 2 }

pub fn whole(number: Part) -> Fraction { Fraction { top: number, bottom: 1 } }

fn reduce(top: Int, bottom: Int) -> Fraction {
  require bottom > 0
  claim if succeeds { result.top * bottom == top * result.bottom }

  divisor = top.gcd(bottom)
  Fraction {
    top: Part.of(top / divisor) else fail TooLarge {},
    bottom: Part.of(bottom / divisor) else fail TooLarge {},
  }
}

// Reads digits that may have a decimal point among them, such as "1.5".
pub fn from_decimal(digits: Str) -> Fraction {
  (before, after) = digits.cut('.')
  places = without_end_zeros(after else "")
  top = "0{before}{places}".parse_digits(10) else fail TooLarge {}
  bottom = 10.checked_pow(places.size) else fail TooLarge {}
  reduce(top, bottom)
}

fn without_end_zeros(digits: Str) -> Str {
  last = digits.bytes.find_last_where(digit => digit != '0') else return ""
  digits[..last + 1]
}

pub fn Fraction.plus(self, other: Fraction) -> Fraction {
  claim if succeeds {
    are_equal(result.exactly(), added(@exactly(), other.exactly()))
  }

  reduce(@top * other.bottom + other.top * @bottom, @bottom * other.bottom)
}

pub fn Fraction.times(self, other: Fraction) -> Fraction {
  claim if succeeds {
    are_equal(result.exactly(), multiplied(@exactly(), other.exactly()))
  }

  reduce(@top * other.top, @bottom * other.bottom)
}

pub fn Fraction.negated(self) -> Fraction { Fraction { top: -@top, bottom: @bottom } }

// Returns none for zero.
pub fn Fraction.reciprocal(self) -> Fraction? {
  claim if result is some(found) {
    @top != 0 and are_equal(found.exactly(), inverted(@exactly()))
  }

  if @top == 0 { return none }
  Fraction { top: @bottom * @top.sign(), bottom: @top.abs() }
}

// Returns what follows a letter that's raised to this power: "", "⁻²" or "^(1/2)".
pub fn Fraction.as_exponent(self) -> Text {
  if self == one { return "" }
  if @bottom != 1 { return "^({@top}/{@bottom})" }
  superscripts.write(@top)
}
