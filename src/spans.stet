// Bounds the values that a term takes while its unknown stays in range. That says which turns of a
// sine are worth trying. It's done with floats, always rounding outward, so no value is left out.
import math { pi, tau }
import ./evaluation { Term }
import ./expression { Function }
import ./functions
import ./range { Range }
import ./real { Real }

// Either end may be infinite.
pub data Span { low: F64, high: F64 }

const infinity = F64.infinity()
const everything = Span { low: -infinity, high: infinity }
const not_negative = Span { low: 0.0, high: infinity }
const unit_circle = Span { low: -1.0, high: 1.0 }

pub fn Span.has(self, number: Real) -> Bool { @low <= number.to_float() <= @high }

// Returns none if the term is undefined throughout.
pub fn of(term: Term, range: Range) -> Span? {
  match term {
    :known(number) => exactly(number)
    :unknown =>
      around([range.least?.to_float() else -infinity, range.greatest?.to_float() else infinity])
    :sum(first, terms) => {
      var total = exactly(first)
      for inner in terms {
        added = try of(inner, range)
        total = around([total.low + added.low, total.high + added.high])
      }

      total
    }
    :product(first, factors) => {
      var total = exactly(first)
      for inner in factors { total = total.times(try of(inner, range)) }
      if first.is_zero() { exactly(first) } else { total }
    }
    :power(base, exponent) => (try of(base, range)).raised_to(exponent)
    :power_of_negative(_, exponent) => {
      _ = try of(exponent, range)
      everything
    }
    :call(function, argument) => (try of(argument, range)).through(function)
  }
}

fn exactly(number: Real) -> Span {
  if number.is_zero() { Span { low: 0.0, high: 0.0 } } else { around([number.to_float()]) }
}

fn around(numbers: [F64]) -> Span {
  var span = Span { low: infinity, high: -infinity }
  for number in numbers {
    span = Span { low: min(span.low, below(number)), high: max(span.high, -below(-number)) }
  }

  span
}

// A zero keeps the sign of what was too small for a float, so +0 is a safe lower bound as it is.
// Moving it would put the pole of 1/x in a range that starts at 0.
fn below(number: F64) -> F64 {
  if number.bits() == 0 { return number }
  (number * (1.0 - 1e-12.copysign(number))).nextafter(-infinity)
}

fn Span.within(self, limits: Span) -> Span? {
  if @high < limits.low or limits.high < @low { return none }
  Span {
    low: if @low <= limits.low { limits.low } else { @low },
    high: if @high <= limits.low { limits.low } else { min(@high, limits.high) },
  }
}

fn Span.negated(self) -> Span { Span { low: -@high, high: -@low } }

fn Span.joined(self, other: Span?) -> Span {
  if other is some(more) { around([@low, @high, more.low, more.high]) } else { self }
}

fn Span.times(self, other: Span) -> Span {
  corners = [@low * other.low, @low * other.high, @high * other.low, @high * other.high]
  finite = corners.filter(corner => not corner.is_nan())  // Zero times infinity adds nothing.
  if finite.is_empty() { Span { low: 0.0, high: 0.0 } } else { around(finite) }
}

// The function has to rise or fall all the way.
fn Span.map(self, monotone: fn(F64) -> F64) -> Span { around([monotone(@low), monotone(@high)]) }

fn Span.raised_to(self, exponent: Real) -> Span? {
  power = exponent.to_float()
  positive = @within(not_negative)?.map(x => x.pow(power))
  if not exponent.is_whole() or @low >= 0.0 { return positive }

  size = (try @negated().within(not_negative)).map(x => x.pow(power))
  negative = if functions.is_even(exponent) { size } else { size.negated() }
  negative.joined(if @high > 0.0 { positive } else { none })
}

fn Span.through(self, function: Function) -> Span? {
  match function {
    :sqrt => (try @within(not_negative)).map(x => x.sqrt())
    :abs => if @low < 0.0 < @high { around([0.0, -@low, @high]) } else { @map(x => x.abs()) }
    :sin => @of_wave(pi / 2.0, x => x.sin_full_range())
    :cos => @of_wave(0.0, x => x.cos_full_range())
    :tan => if @meets(pi / 2.0, pi) { everything } else { @map(x => x.tan()) }
    :asin => (try @within(unit_circle)).map(x => x.asin())
    :acos => (try @within(unit_circle)).map(x => x.acos())
    :atan => @map(x => x.atan())
    :exp => @map(x => x.exp())
    :ln => (try @within(not_negative)).map(x => x.ln())
    :log => (try @within(not_negative)).map(x => x.log10())
  }
}

fn Span.of_wave(self, crest: F64, wave: fn(F64) -> F64) -> Span {
  Span {
    low: if @meets(crest + pi, tau) { -1.0 } else { @map(wave).low },
    high: if @meets(crest, tau) { 1.0 } else { @map(wave).high },
  }
}

// Whether it has `start`, or anything that's a whole number of periods from that.
fn Span.meets(self, start: F64, period: F64) -> Bool {
  ((@low - start) / period).ceil() <= ((@high - start) / period).floor()
}
