// Powers of length, mass and time.
import ./exact { are_alike, combined, powers_of, scaled }
import ./fraction { Fraction }

pub data Dimension {
  length: Fraction = fraction.zero,
  mass: Fraction = fraction.zero,
  time: Fraction = fraction.zero,
}

pub const pure_number = Dimension {}

pub fn of(length: i8, mass: i8, time: i8) -> Dimension {
  Dimension {
    length: fraction.whole(length),
    mass: fraction.whole(mass),
    time: fraction.whole(time),
  }
}

pub fn Dimension.times(self, other: Dimension) -> Dimension {
  claim if succeeds {
    are_alike(powers_of(result), combined(powers_of(self), powers_of(other)))
  }

  Dimension {
    length: @length.plus(other.length),
    mass: @mass.plus(other.mass),
    time: @time.plus(other.time),
  }
}

pub fn Dimension.raised_to(self, power: Fraction) -> Dimension {
  claim if succeeds {
    are_alike(powers_of(result), scaled(powers_of(self), power.exactly()))
  }

  Dimension { length: @length.times(power), mass: @mass.times(power), time: @time.times(power) }
}

// Returns text such as "length·time⁻¹". The usual L, M and T would look like a book's own symbols.
pub fn Dimension.describe(self) -> Text {
  if self == pure_number { return "a pure number" }

  [("length", @length), ("mass", @mass), ("time", @time)]
    .filter(((_, power)) => power != fraction.zero)
    .map(((name, power)) => "{name}{power.as_exponent()}")
    .join("·")
}

test "dimensions multiply, and take roots" {
  speed = of(1, 0, -1)
  expect speed.times(speed).times(of(0, 1, 0)).describe() == "length²·mass·time⁻²"
  expect of(1, 0, -2).raised_to(fraction.half).describe() == "length^(1/2)·time⁻¹"
  expect speed.times(of(-1, 0, 1)).describe() == "a pure number"
}
