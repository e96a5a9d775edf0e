// Works out a dimension from a unit, such as `kg m/s²` or `J/(kg K)`.
import ./balance
import ./dimension { Dimension }
import ./expression

pub data BadUnit { message: Text }

// Amperes, kelvins and moles aren't made of length, mass or time, so they count as pure numbers.
// The astronomical unit and the hartree have to be here, or au and Eh would be a mass and a time.
const named_units: List<(Text, Dimension)> = [
  ("rad sr deg A K mol cd lm", dimension.pure_number),
  ("m au", dimension.of(1, 0, 0)),
  ("lx", dimension.of(-2, 0, 0)),
  ("L", dimension.of(3, 0, 0)),
  ("g u", dimension.of(0, 1, 0)),
  ("s min h C", dimension.of(0, 0, 1)),
  ("Hz Bq kat", dimension.of(0, 0, -1)),
  ("N", dimension.of(1, 1, -2)),
  ("Pa bar atm", dimension.of(-1, 1, -2)),
  ("J eV Eh Wb H", dimension.of(2, 1, -2)),
  ("Gy Sv", dimension.of(2, 0, -2)),
  ("W V Ω ohm", dimension.of(2, 1, -3)),
  ("S", dimension.of(-2, -1, 3)),
  ("F", dimension.of(-2, -1, 4)),
  ("T", dimension.of(0, 1, -2)),
]

// There are two mus: the micro sign, and the Greek letter.
const prefixes = "q r y z a f p n µ μ m c d da h k M G T P E Z Y R Q"

const dimensions = every_unit()

fn every_unit() -> Map<Text, Dimension> {
  var all = Map<Text, Dimension>()
  for (names, measured) in named_units {
    for name in names.words() {
      all[name] = measured
      for prefix in prefixes.words() { _ = all.get_or_insert("{prefix}{name}", measured) }
    }
  }

  // It takes no prefix, since the m of `W/(m°C)` is a metre.
  all["degC"] = dimension.pure_number
  all
}

pub fn dimension_of(unit: Str) -> Dimension {
  // In a unit, every sign is as close as a dot, so `kg/m*s` is as ambiguous as `kg/m·s`.
  dotted = unit.replace("*", "·").replace("×", "·")
  (parsed, names) = expression.parse_with_letters(dotted.replace("°C", "degC")) catch e {
    fail BadUnit { message: e.message }
  }

  if names.first_where(name => not dimensions.has(name)) is some(unknown) {
    fail BadUnit { message: "{unknown} isn't a unit that I know, so write it in SI units" }
  }

  balance.measure(parsed, dimensions) catch flaw { fail BadUnit { message: flaw.describe() } }
}
