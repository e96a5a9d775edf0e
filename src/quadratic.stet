// Multiplies out a term that has its unknown in several places, and solves it if that leaves a
// quadratic at worst.
import ./evaluation { Term }
import ./functions
import ./real { Real, one, whole, zero }

pub data TooHard {}

// The equation holds wherever it's defined, as `0 t = 0` does.
pub data AlwaysHolds {}

// Higher powers are kept up to here, in case they cancel.
const max_degree = 32

// Its coefficients, from the constant up. The last is never zero.
type Polynomial = List<Real>

data Ratio { top: Polynomial, bottom: Polynomial = [one] }

// What the term is a ratio of polynomials in.
pub type Variable =
  | part(Term)   // This is the unknown itself, or something like √(x) that's wherever it is.
  | angle(Term)  // It's only in sin, cos and tan of this, so the variable is tan of half of it.

pub fn variable_in(term: Term) -> Variable {
  parts = innermost_parts(term)
  if parts.all(part => part == parts[0]) { return :part(parts[0]) }

  angle = angle_in(parts[0]) else fail TooHard {}
  if not parts.all(part => angle_in(part) == angle) { fail TooHard {} }
  :angle(angle)
}

fn angle_in(term: Term) -> Term? {
  if term is :call(:sin | :cos | :tan, angle) { angle } else { none }
}

// Returns what's left when the sums, products and whole powers are taken apart.
fn innermost_parts(term: Term) -> List<Term> {
  match term {
    :sum(_, parts) | :product(_, parts) => parts.flat_map(part => innermost_parts(part))
    :power(base, exponent) if exponent.to_int() is not none => innermost_parts(base)
    else => [copy term]
  }
}

// Returns the values of the part, or one turn's values of the angle, at which the term is one of
// the targets. It may have others, at which the term is undefined.
pub fn solve(term: Term, variable: Variable, targets: [Real]) -> List<Real> {
  ratio = expand(term, variable)
  targets.flat_map(target => {
    gap = plus(ratio.top, times([target.negated()], ratio.bottom))
    if variable is :part(_) { return roots(gap) }

    // A half turn has no tangent of its half, so it fits if the gap dies away as that grows.
    angles = roots(gap).map(tangent => functions.atan(tangent).times(whole(2)))
    if gap.size < ratio.bottom.size { angles + [functions.pi] } else { angles }
  })
}

fn expand(term: Term, variable: Variable) -> Ratio {
  if variable is :part(part) and term == part { return Ratio { top: [zero, one] } }

  match term {
    :sum(first, parts) => {
      var total = Ratio { top: trimmed([first]) }
      for part in parts { total = total.plus(expand(part, variable)) }
      total
    }
    :product(first, parts) => {
      var total = Ratio { top: trimmed([first]) }
      for part in parts { total = total.times(expand(part, variable)) }
      total
    }
    :power(base, exponent) if exponent.to_int() is some(count) =>
      expand(base, variable).raised_to(count)
    :call(:sin, _) => Ratio { top: [zero, whole(2)], bottom: [one, zero, one] }
    :call(:cos, _) => Ratio { top: [one, zero, whole(-1)], bottom: [one, zero, one] }
    :call(:tan, _) => Ratio { top: [zero, whole(2)], bottom: [one, zero, whole(-1)] }
    else => panic("the variable stands for every other part")
  }
}

// It uses the lowest common denominator, or a quadratic could come out as something higher.
fn Ratio.plus(take self, other: Ratio) -> Ratio {
  if @bottom.is_empty() or other.bottom.is_empty() { return Ratio { top: [one], bottom: [] } }

  shared = common_factor(@bottom, other.bottom)
  (ours, theirs) = (divide(@bottom, shared).0, divide(other.bottom, shared).0)
  Ratio { top: plus(times(@top, theirs), times(other.top, ours)), bottom: times(@bottom, theirs) }
}

fn Ratio.times(self, other: Ratio) -> Ratio {
  Ratio { top: times(@top, other.top), bottom: times(@bottom, other.bottom) }
}

fn Ratio.raised_to(self, count: Int) -> Ratio {
  if count.abs() > max_degree { fail TooHard {} }
  var total = Ratio { top: [one] }
  for _ in 0..count.abs() { total = total.times(self) }
  if count < 0 { Ratio { top: total.bottom, bottom: total.top } } else { total }
}

fn trimmed(coefficients: [Real]) -> Polynomial {
  last = coefficients.find_last_where(coefficient => not coefficient.is_zero()) else return []
  coefficients[..last + 1]
}

fn plus(a: [Real], b: [Real]) -> Polynomial {
  var total = List.filled(max(a.size, b.size), zero)
  for at, coefficient in a { total[at] = coefficient }
  for at, coefficient in b { total[at] = total[at].plus(coefficient) }
  trimmed(total)
}

fn times(a: [Real], b: [Real]) -> Polynomial {
  if a.size + b.size - 2 > max_degree { fail TooHard {} }
  var total = List.filled(a.size + b.size, zero)
  for i, left in a {
    for j, right in b { total[i + j] = total[i + j].plus(left.times(right)) }
  }

  trimmed(total)
}

// Returns the quotient and the remainder.
fn divide(dividend: [Real], divisor: [Real]) -> (Polynomial, Polynomial) {
  var quotient = List.filled(dividend.size, zero), rest = copy dividend
  while rest.size >= divisor.size {
    shift = rest.size - divisor.size
    quotient[shift] = rest[rest.size - 1].over(divisor[divisor.size - 1])
    for at, coefficient in divisor {
      rest[shift + at] = rest[shift + at].minus(quotient[shift].times(coefficient))
    }

    rest = trimmed(rest[..rest.size - 1])
  }

  (trimmed(quotient), rest)
}

// This is Euclid's algorithm.
fn common_factor(a: [Real], b: [Real]) -> Polynomial {
  var larger = copy a, smaller = copy b
  while not smaller.is_empty() { (larger, smaller) = (smaller, divide(larger, smaller).1) }
  larger
}

fn roots(polynomial: [Real]) -> List<Real> {
  match polynomial {
    [] => fail AlwaysHolds {}
    [_] => []
    [first, ..] if first.is_zero() => roots(polynomial[1..]) + [zero]
    [b, a] => [b.negated().over(a)]
    [c, b, a] => {
      discriminant = b.times(b).minus(whole(4).times(a).times(c))
      if discriminant.sign() < 0 { return [] }

      // This form never subtracts nearly equal numbers, so a small root keeps its digits.
      spread = if b.sign() < 0 { discriminant.sqrt().negated() } else { discriminant.sqrt() }
      pivot = b.plus(spread).over(whole(-2))
      [pivot.over(a), c.over(pivot)]
    }
    else => roots_in_a_power(polynomial)
  }
}

// x⁴ − 5 x² + 4 is a quadratic in x².
fn roots_in_a_power(polynomial: [Real]) -> List<Real> {
  var power = 0
  for at, coefficient in polynomial {
    if not coefficient.is_zero() { power = power.gcd(at) }
  }

  if power <= 1 { fail TooHard {} }
  lower = polynomial.chunks(power).map(chunk => chunk[0])
  roots(lower).flat_map(root => functions.bases(root, whole(power)))
}
