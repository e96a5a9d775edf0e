// Reads a unit, such as `kg m/s²` or `J/(kg K)`, and works out its dimension and its size.
import ./balance
import ./dimension { Dimension }
import ./evaluation
import ./expression { Expression }
import ./real { Real }

pub data BadUnit { message: Text }

// Amperes, kelvins and moles aren't made of length, mass or time, so they count as pure numbers.
// The astronomical unit and the hartree have to be here, or au and Eh would be a mass and a time.
const named_units: List<(Text, Dimension)> = [
  ("rad sr deg A K mol cd lm", dimension.pure_number),
  ("m au", dimension.of(1, 0, 0)),
  ("lx", dimension.of(-2, 0, 0)),
  ("L", dimension.of(3, 0, 0)),
  ("g u", dimension.of(0, 1, 0)),
  ("s min h C", dimension.of(0, 0, 1)),
  ("Hz Bq kat", dimension.of(0, 0, -1)),
  ("N", dimension.of(1, 1, -2)),
  ("Pa bar atm", dimension.of(-1, 1, -2)),
  ("J eV Eh Wb H", dimension.of(2, 1, -2)),
  ("Gy Sv", dimension.of(2, 0, -2)),
  ("W V Ω ohm", dimension.of(2, 1, -3)),
  ("S", dimension.of(-2, -1, 3)),
  ("F", dimension.of(-2, -1, 4)),
  ("T", dimension.of(0, 1, -2)),
]

// Any other unit is 1 in SI units. The values of u and Eh are CODATA's, from 2022.
const sizes: List<(Text, Text)> = [
  ("deg", "π / 180"),
  ("au", "149597870700"),
  ("L", "0.001"),
  ("g", "0.001"),
  ("u", "1.66053906892 × 10⁻²⁷"),
  ("min", "60"),
  ("h", "3600"),
  ("bar", "100000"),
  ("atm", "101325"),
  ("eV", "1.602176634 × 10⁻¹⁹"),
  ("Eh", "4.359744722206 × 10⁻¹⁸"),
]

// Each has its power of ten. There are two mus: the micro sign, and the Greek letter.
const prefixes: List<(Text, Int)> = [
  ("q", -30),
  ("r", -27),
  ("y", -24),
  ("z", -21),
  ("a", -18),
  ("f", -15),
  ("p", -12),
  ("n", -9),
  ("\u{b5}", -6),
  ("μ", -6),
  ("m", -3),
  ("c", -2),
  ("d", -1),
  ("da", 1),
  ("h", 2),
  ("k", 3),
  ("M", 6),
  ("G", 9),
  ("T", 12),
  ("P", 15),
  ("E", 18),
  ("Z", 21),
  ("Y", 24),
  ("R", 27),
  ("Q", 30),
]

// A named unit, times the power of ten of any prefix.
data Prefixed { name: Text, power: Int, dimension: Dimension }

const known_units = every_unit()
const dimensions = Map.of(known_units.entry_list(), entry => (entry.key, entry.value.dimension))

fn every_unit() -> Map<Text, Prefixed> {
  var all = Map<Text, Prefixed>()
  for (names, measured) in named_units {
    for name in names.words() {
      all[name] = Prefixed { name, power: 0, dimension: measured }
      for (prefix, power) in prefixes {
        _ = all.get_or_insert("{prefix}{name}", Prefixed { name, power, dimension: measured })
      }
    }
  }

  // It takes no prefix, since the m of `W/(m°C)` is a metre.
  all["degC"] = Prefixed { name: "degC", power: 0, dimension: dimension.pure_number }
  all
}

pub type Unit {
  pub readonly text: Text,  // as it was written
  spelled: Text,            // as a `unit:` line would have it
  pub readonly parsed: Expression,
  words: List<Text>,
}

// Reads a quantity's `unit:` line, which may have ° only in °C.
pub fn read(text: Str) -> Unit {
  // In a unit, every sign is as close as a dot, so `kg/m*s` is as ambiguous as `kg/m·s`.
  dotted = text.replace("*", "·").replace("×", "·")
  (parsed, words) = expression.parse_with_letters(dotted.replace("°C", "degC")) catch e {
    fail BadUnit { message: e.message }
  }

  if words.first_where(word => not dimensions.has(word)) is some(unknown) {
    fail BadUnit { message: "{unknown} isn't a unit that I know, so write it in SI units" }
  }

  Unit { text, spelled: text, parsed, words }
}

// Reads the unit after a number, where ° is a degree too. `°F` becomes a name that no unit has.
pub fn read_after_number(text: Str) -> Unit { Unit { ..read(text.replace("°", "deg")), text } }

// Whether it has this named unit in it, with or without a prefix.
pub fn Unit.has(self, name: Str) -> Bool { @words.any(word => named(word).name == name) }

pub fn Unit.has_angle(self) -> Bool { @has("rad") or @has("deg") }

fn named(word: Str) -> Prefixed {
  known_units.get(word) else panic("it was checked as it was parsed")
}

pub fn Unit.dimension(self) -> Dimension {
  balance.measure(@parsed, dimensions) catch flaw { fail BadUnit { message: flaw.describe() } }
}

// Returns how much one of the unit is in SI units, which is more than zero.
pub fn Unit.size(self) -> Real {
  if @is_plain_celsius() {
    fail BadUnit { message: "°C could be a temperature or a difference, so use K" }
  }

  no_size = BadUnit { message: "{@spelled} isn't a unit that anything can be measured in" }
  size = evaluation.value(@parsed, Map.of(@words, word => (word, size_of_word(word)))) catch _ {
    fail no_size
  }

  if size.sign() <= 0 or @parsed is :sum(_) { fail no_size }
  size
}

// In `J/(kg °C)` or `1/°C`, it can only be a difference.
fn Unit.is_plain_celsius(self) -> Bool {
  stand_in = dimension.of(1, 0, 0)
  @words.all(word => word == "degC")
    and (balance.measure(@parsed, Map.of_pairs([("degC", stand_in)])) catch _ { none }) == stand_in
}

fn size_of_word(word: Str) -> Real {
  unit = named(word)
  size = sizes.first_where(((name, _)) => name == unit.name)?.1 else "1"
  evaluation.value(expression.parse_with_letters(size).0, Map())
    .times(real.power_of_ten(unit.power))
}
