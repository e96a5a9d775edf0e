// Bounds the values that a term takes while its unknown stays in range. That says which turns of a
// sine are worth trying. It's done with floats, always rounding outward, so no value is left out.
import math { pi, tau }
import ./evaluation { Term }
import ./expression { Function }
import ./functions
import ./range { Range }
import ./real { Real }

// Either end may be infinite.
pub data Interval { low: F64, high: F64 }

const infinity = F64.infinity()
const everything = Interval { low: -infinity, high: infinity }
const not_negative = Interval { low: 0.0, high: infinity }
const unit_circle = Interval { low: -1.0, high: 1.0 }

pub fn Interval.has(self, number: Real) -> Bool { @low <= number.to_float() <= @high }

// Returns intervals that don't overlap. A pole leaves a gap, as 1/x does between −1 and 1
// if x is too.
pub fn of(term: Term, range: Range) -> List<Interval> {
  merged(match term {
    :known(number) => [exactly(number)]
    :unknown => [
      around([range.least?.to_float() else -infinity, range.greatest?.to_float() else infinity]),
    ]
    :sum(first, terms) => combined(first, terms, range, (a, b) => a.plus(b))
    :product(first, _) if first.is_zero() => [exactly(first)]
    :product(first, factors) => combined(first, factors, range, (a, b) => a.times(b))
    :power(base, exponent) => of(base, range).flat_map(interval => interval.raised_to(exponent))
    :power_of_negative(base, exponent) => of(exponent, range).flat_map(interval => {
      size = interval.times(exactly(functions.ln(base.abs()))).map(x => x.exp())
      [size.negated(), size]
    })
    :call(function, argument) =>
      of(argument, range).flat_map(interval => interval.through(function))
  })
}

fn merged(intervals: [Interval]) -> List<Interval> {
  var apart = List<Interval>()
  for interval in intervals.sorted_by(one => one.low) {
    if apart.last() is some(last) and interval.low <= last.high {
      apart[apart.size - 1] = Interval { low: last.low, high: max(last.high, interval.high) }
    } else {
      apart.push(interval)
    }
  }

  apart
}

// Only the last part's gaps are kept, since they would multiply with the others'.
fn combined(
  first: Real,
  parts: [Term],
  range: Range,
  by: fn(Interval, Interval) -> Interval,
) -> List<Interval> {
  var total: List<Interval> = [exactly(first)]
  for part in parts {
    if total.is_empty() { break }
    so_far = Interval { low: total[0].low, high: total[total.size - 1].high }
    total = merged(of(part, range).map(interval => by(so_far, interval)))
  }

  total
}

fn exactly(number: Real) -> Interval {
  if number.is_zero() { Interval { low: 0.0, high: 0.0 } } else { around([number.to_float()]) }
}

fn around(numbers: [F64]) -> Interval {
  var interval = Interval { low: infinity, high: -infinity }
  for number in numbers {
    interval = Interval {
      low: min(interval.low, below(number)),
      high: max(interval.high, -below(-number)),
    }
  }

  interval
}

// A zero keeps the sign of what was too small for a float, so +0 is a safe lower bound as it is.
// Moving it would put the pole of 1/x in a range that starts at 0.
fn below(number: F64) -> F64 {
  if number.bits() == 0 { return number }
  (number * (1.0 - 1e-12.copysign(number))).nextafter(-infinity)
}

// Returns the part of it that's within the limits, if there is one.
fn Interval.within(self, limits: Interval) -> List<Interval> {
  if @high < limits.low or limits.high < @low { return [] }
  low = if @low <= limits.low { limits.low } else { @low }
  [Interval { low, high: if @high <= limits.low { limits.low } else { min(@high, limits.high) } }]
}

fn Interval.negated(self) -> Interval { Interval { low: -@high, high: -@low } }

fn Interval.plus(self, other: Interval) -> Interval {
  around([@low + other.low, @high + other.high])
}

fn Interval.times(self, other: Interval) -> Interval {
  corners = [@low * other.low, @low * other.high, @high * other.low, @high * other.high]
  finite = corners.filter(corner => not corner.is_nan())  // Zero times infinity adds nothing.
  if finite.is_empty() { Interval { low: 0.0, high: 0.0 } } else { around(finite) }
}

// The function has to rise or fall all the way.
fn Interval.map(self, monotone: fn(F64) -> F64) -> Interval {
  around([monotone(@low), monotone(@high)])
}

fn Interval.map_within(self, limits: Interval, monotone: fn(F64) -> F64) -> List<Interval> {
  @within(limits).map(part => part.map(monotone))
}

fn Interval.raised_to(self, exponent: Real) -> List<Interval> {
  power = exponent.to_float()
  positive = @map_within(not_negative, x => x.pow(power))
  if not exponent.is_whole() or @low >= 0.0 { return positive }

  sizes = @negated().map_within(not_negative, x => x.pow(power))
  negative = if functions.is_even(exponent) { sizes } else { sizes.map(size => size.negated()) }
  if @high > 0.0 { negative + positive } else { negative }
}

fn Interval.through(self, function: Function) -> List<Interval> {
  match function {
    :sqrt => @map_within(not_negative, x => x.sqrt())
    :abs => @within(not_negative) + @negated().within(not_negative)
    :sin => [@of_wave(pi / 2.0, x => x.sin_full_range())]
    :cos => [@of_wave(0.0, x => x.cos_full_range())]
    :tan if not @meets(pi / 2.0, pi) => [@map(x => x.tan())]
    :tan if @high - @low < pi => [around([-infinity, @high.tan()]), around([@low.tan(), infinity])]
    :tan => [everything]
    :asin => @map_within(unit_circle, x => x.asin())
    :acos => @map_within(unit_circle, x => x.acos())
    :atan => [@map(x => x.atan())]
    :exp => [@map(x => x.exp())]
    :ln => @map_within(not_negative, x => x.ln())
    :log => @map_within(not_negative, x => x.log10())
  }
}

fn Interval.of_wave(self, crest: F64, wave: fn(F64) -> F64) -> Interval {
  Interval {
    low: if @meets(crest + pi, tau) { -1.0 } else { @map(wave).low },
    high: if @meets(crest, tau) { 1.0 } else { @map(wave).high },
  }
}

// Whether it has `start`, or anything that's a whole number of periods from that.
fn Interval.meets(self, start: F64, period: F64) -> Bool {
  ((@low - start) / period).ceil() <= ((@high - start) / period).floor()
}
