// Finds every value of an equation's unknown that fits, by undoing its operations from the outside
// in. Nothing is searched for, so no value can be passed over.
import ./evaluation { Letters, Term }
import ./expression { Equation, Function }
import ./functions { Undefined, full_turn, pi, right_angle }
import ./intervals
import ./probes
import ./quadratic { AlwaysHolds, TooHard }
import ./range { Range }
import ./real { Overflow, Real, one, whole, zero }

pub const max_values = 8

// On the way to the unknown, a few candidates may yet turn out to be just out of range.
const max_candidates = 8 * max_values

pub type Solution =
  | values(List<Real>)  // from the smallest up. There are none if no value fits.
  | unsettled           // A whole stretch of values fits.
  | too_many            // Loose bounds allow more than `max_values`, but it may be that none fits.
  | too_hard

// What a term inside another has to come to. With a period, any whole number of those may be added.
pub data Layer { inner: Term, targets: List<Real>, period: Real? = none }

type TooMany {}

// The unknown is the one letter that has no number.
pub fn solve(equation: Equation, letters: Letters, range: Range) -> Solution {
  claim if result is :values(found) {
    found.size <= max_values and every value in found { range.has(value) }
  }

  term = evaluation.difference(equation, letters) catch e {
    return match e {
      Undefined(_) => :values([])
      Overflow(_) => :too_hard
    }
  }

  found = zeros(term, range) catch e {
    return match e {
      AlwaysHolds(_) => :unsettled
      TooMany(_) => :too_many
      TooHard(_) | Overflow(_) => :too_hard
    }
  }

  allowed = found.filter(value => range.has(value))
  if allowed.size > max_values { :too_many } else { :values(allowed) }
}

// Fails with AlwaysHolds only if that leaves a whole stretch of values in range.
fn zeros(term: Term, range: Range) -> List<Real> {
  sources(term, [zero], range) catch AlwaysHolds {} {
    ends = [range.least, range.greatest, zero].filter_map(end => end)
    if is_defined_between(term, ends, range) { fail AlwaysHolds {} }

    // It may still be defined somewhere, if only at a point, as `0 √(−x²)` is.
    points = real.in_order(ends + edges(term, range))
    if is_defined_between(term, points, range) { fail AlwaysHolds {} }
    points.filter(point => term.at(point) is not none)
  }
}

// Returns the values of the unknown at which the term is one of `wanted`, from the smallest up. It
// has all that are in range, and may have others.
fn sources(term: Term, wanted: [Real], range: Range) -> List<Real> {
  targets = reachable(term, wanted, range)
  if targets.is_empty() or term is :unknown { return targets }

  Layer { inner, targets: first, period } = undo(term, targets)
  all = if period is some(length) { repeated(first, length, inner, range) } else { first }
  found = sources(inner, all, range)
  if term is not (:sum(_, [_, _, ..]) | :product(_, [_, _, ..])) { return found }

  // Multiplying out loses what the term divides by.
  found.filter(value => range.has(value) and term.at(value) is not none)
}

// Undoes the term's outermost operation. Wherever the term is defined, it's one of the targets just
// when the layer's inner term is one of the layer's.
pub fn undo(term: Term, targets: [Real]) -> Layer {
  match term {
    :unknown => Layer { inner: term, targets }
    :known(number) => undo_constant(number, targets)
    :product(factor, _) if factor.is_zero() => undo_constant(zero, targets)
    :power(_, exponent) if exponent.is_zero() => undo_constant(one, targets)
    :sum(added, [inner]) => Layer { inner, targets: targets.map(target => target.minus(added)) }
    :product(factor, [inner]) => Layer {
      inner,
      targets: targets.map(target => target.over(factor)),
    }
    :sum(_, _) | :product(_, _) => undo_quadratic(term, targets)
    :power(inner, exponent) => Layer {
      inner,
      targets: targets.flat_map(target => functions.bases(target, exponent)),
    }
    :power_of_negative(base, inner) => Layer {
      inner,
      targets: targets.flat_map(target => exponents(base, target)),
      period: if base.abs().equals(one) { whole(2) } else { none },
    }
    :call(function, inner) => Layer {
      inner,
      targets: targets.flat_map(target => arguments(function, target)),
      period: match function {
        :sin | :cos => full_turn
        :tan => pi
        else => none
      },
    }
  }
}

// Each operation may double the targets, so once there are many, it drops those out of reach.
fn reachable(term: Term, wanted: [Real], range: Range) -> List<Real> {
  if wanted.size <= max_values { return real.in_order(wanted) }
  reach = intervals.of(term, range)
  targets = real.in_order(wanted.filter(target => reach.any(interval => interval.has(target))))
  if targets.size > max_candidates { fail TooMany {} }
  targets
}

fn undo_constant(number: Real, targets: [Real]) -> Layer {
  if targets.any(target => target.equals(number)) { fail AlwaysHolds {} }
  Layer { inner: :unknown, targets: [] }
}

fn undo_quadratic(term: Term, targets: [Real]) -> Layer {
  variable = quadratic.variable_in(term)
  roots = quadratic.solve(term, variable, targets)
  match variable {
    :part(inner) => Layer { inner, targets: roots }
    :angle(inner) => Layer { inner, targets: roots, period: full_turn }
  }
}

// Returns the whole powers of a negative base that give the target. For −1, they're from one
// period.
fn exponents(base: Real, target: Real) -> List<Real> {
  if target.is_zero() { return [] }
  if base.abs().equals(one) {
    first = if target.sign() > 0 { zero } else { one }
    return if target.abs().equals(one) { [first] } else { [] }
  }

  power = functions.ln(target.abs()).over(functions.ln(base.abs()))
  if power.is_whole() and functions.is_even(power) == (target.sign() > 0) { [power] } else { [] }
}

// Returns what the function turns into y. If it repeats, these are from one period.
fn arguments(function: Function, y: Real) -> List<Real> {
  match function {
    :sqrt | :abs if y.sign() < 0 => []
    :sin | :cos if y.abs().compare(one) > 0 => []
    :asin if y.abs().compare(right_angle) > 0 => []
    :acos if y.sign() < 0 or y.compare(pi) > 0 => []
    :atan if y.abs().compare(right_angle) >= 0 => []
    :exp if y.sign() <= 0 => []
    :sqrt => [y.times(y)]
    :abs => [y.negated(), y]
    :sin => [functions.asin(y), pi.minus(functions.asin(y))]
    :cos => [functions.acos(y).negated(), functions.acos(y)]
    :tan => [functions.atan(y)]
    :asin => [functions.sin(y)]
    :acos => [functions.cos(y)]
    :atan => [functions.sin(y).over(functions.cos(y))]
    :exp => [functions.ln(y)]
    :ln => [functions.exp(y)]
    :log => [functions.positive_power(whole(10), y)]
  }
}

// Moves each start by every whole number of periods that could leave it within the term's reach.
fn repeated(starts: [Real], period: Real, term: Term, range: Range) -> List<Real> {
  var all = List<Real>()
  for interval in intervals.of(term, range) {
    for start in starts {
      first = ((interval.low - start.to_float()) / period.to_float()).floor()
      last = ((interval.high - start.to_float()) / period.to_float()).ceil()
      if not (last - first <= F64(max_candidates)) { fail TooMany {} }

      (some(from), some(to)) = (first.to_int(), last.to_int()) else fail TooHard {}
      for turns in from..=to { all.push(start.plus(period.times(whole(turns)))) }
    }
  }

  all
}

// Whether it's defined in any stretch of the range that the points mark off.
fn is_defined_between(term: Term, points: [Real], range: Range) -> Bool {
  probes.off_centre(real.in_order(points)).any(x => range.has(x) and term.at(x) is not none)
}

// Returns the values of the unknown at which the term may begin or cease to be defined.
fn edges(term: Term, range: Range) -> List<Real> {
  match term {
    :known(_) | :unknown => []
    :sum(_, parts) | :product(_, parts) => parts.flat_map(part => edges(part, range))
    :power(inner, exponent) if exponent.is_whole() and exponent.sign() > 0 => edges(inner, range)
    :power(inner, _) | :call(:sqrt | :ln | :log, inner) => edges_and_sources(inner, [zero], range)
    :call(:asin | :acos, inner) => edges_and_sources(inner, [one.negated(), one], range)
    :call(:tan, inner) => edges_and_sources(inner, repeated([right_angle], pi, inner, range), range)
    :call(:abs | :sin | :cos | :atan | :exp, inner) => edges(inner, range)
    :power_of_negative(_, inner) =>
      edges_and_sources(inner, repeated([zero], one, inner, range), range)
  }
}

fn edges_and_sources(term: Term, targets: [Real], range: Range) -> List<Real> {
  edges(term, range) + (sources(term, targets, range) catch AlwaysHolds {} { [] })
}
