// The powers and functions that an equation may have, to the full precision of a Real.
import ./expression { Function }
import ./real { Overflow, Real, one, whole, zero }

// It has no real value, like 1/0, 0⁰, √(−1) or tan(90°).
pub data Undefined {}

pub const pi = compute_pi()
pub const right_angle = pi.over(whole(2))
pub const degree = pi.over(whole(180))
pub const full_turn = pi.plus(pi)

const ln_2 = ln_near_one(whole(2))
const ln_10 = ln(whole(10))

// This is Machin's formula.
fn compute_pi() -> Real {
  fifth = odd_series(one.over(whole(5)), alternates: true)
  fifth.times(whole(16)).minus(odd_series(one.over(whole(239)), alternates: true).times(whole(4)))
}

pub fn apply(function: Function, x: Real) -> Real {
  match function {
    :sqrt if x.sign() < 0 => fail Undefined {}
    :asin | :acos if x.abs().compare(one) > 0 => fail Undefined {}
    :ln | :log if x.sign() <= 0 => fail Undefined {}
    :sqrt => x.sqrt()
    :abs => x.abs()
    :sin => sin(x)
    :cos => cos(x)
    :tan => sin(x).times(power(cos(x), whole(-1)))
    :asin => asin(x)
    :acos => acos(x)
    :atan => atan(x)
    :exp => exp(x)
    :ln => ln(x)
    :log => ln(x).over(ln_10)
  }
}

// A negative number has only whole powers.
pub fn power(base: Real, exponent: Real) -> Real {
  if base.is_zero() {
    if exponent.sign() <= 0 { fail Undefined {} }
    return zero
  }

  if base.sign() > 0 { return positive_power(base, exponent) }
  if not exponent.is_whole() { fail Undefined {} }
  size = positive_power(base.abs(), exponent)
  if is_even(exponent) { size } else { size.negated() }
}

pub fn positive_power(base: Real, exponent: Real) -> Real {
  if exponent.to_int() is some(count) { return base.raised_to(count) }

  // A square root is far quicker than a logarithm.
  if exponent.times_two_to(1).to_int() is some(halves) { return base.sqrt().raised_to(halves) }
  exp(ln(base).times(exponent))
}

// Returns what gives the target when it's raised to a power other than zero.
pub fn bases(target: Real, exponent: Real) -> List<Real> {
  if target.is_zero() {
    return if exponent.sign() > 0 { [zero] } else { [] }
  }

  root = positive_power(target.abs(), one.over(exponent))
  is_odd = exponent.is_whole() and not is_even(exponent)
  if target.sign() < 0 {
    return if is_odd { [root.negated()] } else { [] }
  }

  if is_even(exponent) { [root.negated(), root] } else { [root] }
}

pub fn is_even(number: Real) -> Bool { number.times_two_to(-1).is_whole() }

fn is_negligible(term: Real, total: Real) -> Bool {
  term.is_zero() or term.order() < total.order() - real.precision
}

pub fn exp(x: Real) -> Real {
  doublings = x.over(ln_2).nearest_whole()
  shift = doublings.to_int() else fail Overflow {}
  rest = x.minus(doublings.times(ln_2))
  var total = one, term = rest, count = 1
  while not is_negligible(term, total) {
    total = total.plus(term)
    count += 1
    term = term.times(rest).over(whole(count))
  }

  total.times_two_to(shift)
}

pub fn ln(x: Real) -> Real {
  require x.sign() > 0

  // What's left is from 2/3 to 4/3, so a number near 1 loses no digits.
  doublings = x.times(whole(3)).order() - 2
  ln_near_one(x.times_two_to(-doublings)).plus(ln_2.times(whole(doublings)))
}

fn ln_near_one(x: Real) -> Real {
  odd_series(x.minus(one).over(x.plus(one)), alternates: false).times_two_to(1)
}

// Adds up x + x³/3 + x⁵/5 + …, which is atanh, or with alternate signs atan.
fn odd_series(x: Real, alternates: Bool) -> Real {
  ratio = if alternates { x.times(x).negated() } else { x.times(x) }
  var total = x, raised = x.times(ratio), count = 3
  while not is_negligible(raised, total) {
    total = total.plus(raised.over(whole(count)))
    raised = raised.times(ratio)
    count += 2
  }

  total
}

pub fn sin(angle: Real) -> Real {
  // Beyond this, too few digits are left to say where in its turn an angle is.
  if angle.order() > real.precision / 4 { fail Overflow {} }

  half_turns = angle.over(pi).nearest_whole()
  rest = angle.minus(half_turns.times(pi))
  ratio = rest.times(rest).negated()
  var total = zero, term = rest, count = 1
  while not term.is_zero() and (total.is_zero() or not is_negligible(term, total)) {
    total = total.plus(term)
    term = term.times(ratio).over(whole((count + 1) * (count + 2)))
    count += 2
  }

  if is_even(half_turns) { total } else { total.negated() }
}

pub fn cos(angle: Real) -> Real { sin(right_angle.minus(angle)) }

pub fn atan(x: Real) -> Real {
  // The series is quick only for a small angle, so this halves the angle until it's one.
  if x.is_zero() or x.order() < -2 { return odd_series(x, alternates: true) }
  atan(x.over(one.plus(one.plus(x.times(x)).sqrt()))).times_two_to(1)
}

pub fn asin(x: Real) -> Real {
  cosine = one.minus(x).times(one.plus(x)).sqrt()
  atan(x.over(one.plus(cosine))).times_two_to(1)
}

pub fn acos(x: Real) -> Real { right_angle.minus(asin(x)) }
