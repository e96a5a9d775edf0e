// Bounds the values that a term takes while its unknown stays in range. That says which turns of a
// sine are worth trying. It's done with floats, always rounding outward, so no value is left out.
import math { pi, tau }
import ./evaluation { Term }
import ./expression { Function }
import ./functions
import ./range { Range }
import ./real { Real }

// Either end may be infinite.
pub data Span { low: F64, high: F64 }

const infinity = F64.infinity()
const everything = Span { low: -infinity, high: infinity }
const not_negative = Span { low: 0.0, high: infinity }
const unit_circle = Span { low: -1.0, high: 1.0 }

pub fn Span.has(self, number: Real) -> Bool { @low <= number.to_float() <= @high }

// Returns spans that don't overlap. A pole leaves a gap, as 1/x does between −1 and 1 if x is too.
pub fn of(term: Term, range: Range) -> List<Span> {
  merged(match term {
    :known(number) => [exactly(number)]
    :unknown => [
      around([range.least?.to_float() else -infinity, range.greatest?.to_float() else infinity]),
    ]
    :sum(first, terms) => combined(first, terms, range, (a, b) => a.plus(b))
    :product(first, _) if first.is_zero() => [exactly(first)]
    :product(first, factors) => combined(first, factors, range, (a, b) => a.times(b))
    :power(base, exponent) => of(base, range).flat_map(span => span.raised_to(exponent))
    :power_of_negative(base, exponent) => of(exponent, range).flat_map(span => {
      size = span.times(exactly(functions.ln(base.abs()))).map(x => x.exp())
      [size.negated(), size]
    })
    :call(function, argument) => of(argument, range).flat_map(span => span.through(function))
  })
}

fn merged(spans: [Span]) -> List<Span> {
  var apart = List<Span>()
  for span in spans.sorted_by(one => one.low) {
    if apart.last() is some(last) and span.low <= last.high {
      apart[apart.size - 1] = Span { low: last.low, high: max(last.high, span.high) }
    } else {
      apart.push(span)
    }
  }

  apart
}

// Only the last part's gaps are kept, since they would multiply with the others'.
fn combined(first: Real, parts: [Term], range: Range, by: fn(Span, Span) -> Span) -> List<Span> {
  var total: List<Span> = [exactly(first)]
  for part in parts {
    if total.is_empty() { break }
    so_far = Span { low: total[0].low, high: total[total.size - 1].high }
    total = merged(of(part, range).map(span => by(so_far, span)))
  }

  total
}

fn exactly(number: Real) -> Span {
  if number.is_zero() { Span { low: 0.0, high: 0.0 } } else { around([number.to_float()]) }
}

fn around(numbers: [F64]) -> Span {
  var span = Span { low: infinity, high: -infinity }
  for number in numbers {
    span = Span { low: min(span.low, below(number)), high: max(span.high, -below(-number)) }
  }

  span
}

// A zero keeps the sign of what was too small for a float, so +0 is a safe lower bound as it is.
// Moving it would put the pole of 1/x in a range that starts at 0.
fn below(number: F64) -> F64 {
  if number.bits() == 0 { return number }
  (number * (1.0 - 1e-12.copysign(number))).nextafter(-infinity)
}

// Returns the part of it that's within the limits, if there is one.
fn Span.within(self, limits: Span) -> List<Span> {
  if @high < limits.low or limits.high < @low { return [] }
  low = if @low <= limits.low { limits.low } else { @low }
  [Span { low, high: if @high <= limits.low { limits.low } else { min(@high, limits.high) } }]
}

fn Span.negated(self) -> Span { Span { low: -@high, high: -@low } }
fn Span.plus(self, other: Span) -> Span { around([@low + other.low, @high + other.high]) }

fn Span.times(self, other: Span) -> Span {
  corners = [@low * other.low, @low * other.high, @high * other.low, @high * other.high]
  finite = corners.filter(corner => not corner.is_nan())  // Zero times infinity adds nothing.
  if finite.is_empty() { Span { low: 0.0, high: 0.0 } } else { around(finite) }
}

// The function has to rise or fall all the way.
fn Span.map(self, monotone: fn(F64) -> F64) -> Span { around([monotone(@low), monotone(@high)]) }

fn Span.map_within(self, limits: Span, monotone: fn(F64) -> F64) -> List<Span> {
  @within(limits).map(part => part.map(monotone))
}

fn Span.raised_to(self, exponent: Real) -> List<Span> {
  power = exponent.to_float()
  positive = @map_within(not_negative, x => x.pow(power))
  if not exponent.is_whole() or @low >= 0.0 { return positive }

  sizes = @negated().map_within(not_negative, x => x.pow(power))
  negative = if functions.is_even(exponent) { sizes } else { sizes.map(size => size.negated()) }
  if @high > 0.0 { negative + positive } else { negative }
}

fn Span.through(self, function: Function) -> List<Span> {
  match function {
    :sqrt => @map_within(not_negative, x => x.sqrt())
    :abs => @within(not_negative) + @negated().within(not_negative)
    :sin => [@of_wave(pi / 2.0, x => x.sin_full_range())]
    :cos => [@of_wave(0.0, x => x.cos_full_range())]
    :tan if not @meets(pi / 2.0, pi) => [@map(x => x.tan())]
    :tan if @high - @low < pi => [around([-infinity, @high.tan()]), around([@low.tan(), infinity])]
    :tan => [everything]
    :asin => @map_within(unit_circle, x => x.asin())
    :acos => @map_within(unit_circle, x => x.acos())
    :atan => [@map(x => x.atan())]
    :exp => [@map(x => x.exp())]
    :ln => @map_within(not_negative, x => x.ln())
    :log => @map_within(not_negative, x => x.log10())
  }
}

fn Span.of_wave(self, crest: F64, wave: fn(F64) -> F64) -> Span {
  Span {
    low: if @meets(crest + pi, tau) { -1.0 } else { @map(wave).low },
    high: if @meets(crest, tau) { 1.0 } else { @map(wave).high },
  }
}

// Whether it has `start`, or anything that's a whole number of periods from that.
fn Span.meets(self, start: F64, period: F64) -> Bool {
  ((@low - start) / period).ceil() <= ((@high - start) / period).floor()
}
