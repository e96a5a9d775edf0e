fn dimension_of(text: Str) -> Dimension { read(text).dimension() }
fn size_of(text: Str) -> Real { read(text).size() }

// Every unit but the metre, the kilogram and the second, in terms of those and of the ones above
// it.
const definitions = [
  ("rad", "1"),
  ("sr", "rad²"),
  ("deg", "π rad / 180"),
  ("A", "1"),
  ("K", "1"),
  ("mol", "1"),
  ("cd", "1"),
  ("lm", "cd sr"),
  ("lx", "lm/m²"),
  ("au", "149.6 Gm"),
  ("g", "kg / 1000"),
  ("u", "1.66 kg / 10^27"),
  ("min", "60 s"),
  ("h", "60 min"),
  ("L", "m³ / 1000"),
  ("Hz", "1/s"),
  ("Bq", "1/s"),
  ("kat", "mol/s"),
  ("N", "kg m/s²"),
  ("Pa", "N/m²"),
  ("bar", "100 kPa"),
  ("atm", "101325 Pa"),
  ("J", "N m"),
  ("Gy", "J/kg"),
  ("Sv", "J/kg"),
  ("W", "J/s"),
  ("C", "A s"),
  ("V", "J/C"),
  ("eV", "1.6 C V / 10^19"),
  ("Eh", "27.2 eV"),
  ("Ω", "V/A"),
  ("ohm", "Ω"),
  ("S", "1/ohm"),
  ("F", "C/V"),
  ("Wb", "V s"),
  ("T", "Wb/m²"),
  ("H", "Wb/A"),
]

test "each named unit agrees with its definition" {
  expect dimension_of("m") == dimension.of(1, 0, 0) and dimension_of("s") == dimension.of(0, 0, 1)
  expect dimension_of("kg") == dimension.of(0, 1, 0) and dimension_of("1") == dimension.of(0, 0, 0)
  for (name, definition) in definitions { expect dimension_of(name) == dimension_of(definition) }
}

test "no unit is left without a definition to check it by" {
  expect named_units.flat_map(((names, _)) => names.words().list()).sorted()
    == (["m", "s"] + definitions.map(((name, _)) => name)).sorted()
}

test "a prefix never changes a dimension, or makes the name of another unit" {
  prefix = each("p", "n", "µ", "μ", "m", "c", "d", "k", "M", "G")
  for name in ["m", "s"] + definitions.map(((name, _)) => name) {
    expect dimension_of("{prefix}{name}") == dimension_of(name)
  }
}

// These are from the SI Brochure: its base units, its named units but °C, and its prefixes.
const si_units = "s m g A K mol cd " + "rad sr Hz N Pa J W C V F Ω S Wb T H lm lx Bq Gy Sv kat"
const si_prefixes = "q r y z a f p n μ m c d da h k M G T P E Z Y R Q"

test "every SI unit is known, and has the same dimension with every SI prefix" {
  for name in si_units.words() {
    bare = dimension_of(name)
    for prefix in si_prefixes.words() { expect dimension_of("{prefix}{name}") == bare }
  }
}

test "the units of optics, nuclear physics and weather are known" {
  for (unit, alike) in [("THz", "Hz"), ("fm", "m"), ("Gy", "J/kg"), ("hPa", "Pa"), ("°C", "K")] {
    expect dimension_of(unit) == dimension_of(alike)
  }
}

test "units combine" {
  expect dimension_of("kPa") == dimension_of("N/cm^2")
  expect dimension_of("km/h") == dimension_of("m/s")
  expect dimension_of("W/(m °C)") == dimension_of("W/(m K)")
  expect dimension_of("W/(m°C)") fails BadUnit { .. }
  expect dimension_of("J/(kg K)") == dimension.of(2, 0, -2)
}

test "a unit with a product after its slash is refused" {
  expect dimension_of(each("m³/kg·s²", "kg/m*s")) fails BadUnit { .. }
}

test "however that product is written, it needs brackets" {
  above = each("1", "kg", "N m²", "(m/s)")
  below = each("s", "m^2", "kg²", "(N s)")
  rest = each(" ", "·", " · ", "*", " * ", "×", " × ") + each("s", "m⁻¹", "(kg m)", "K")
  expect dimension_of("{above}/{below}{rest}") fails BadUnit { .. }
  expect dimension_of("{above}/({below}{rest})") == dimension_of("{above} ({below}{rest})⁻¹")
}

test "a unit that makes no sense is refused" {
  expect dimension_of(each("furlong", "m + s", "J/kg K", "")) fails BadUnit { .. }
}

test "each named unit is the size of its definition" {
  expect size_of(each("m", "kg", "s", "1")).equals(real.one)
  for (name, definition) in definitions {
    // The definitions of these have only three or four figures.
    tolerance = if name is "au" | "u" | "eV" | "Eh" { 0.002 } else { 0.0 }
    expect size_of(name).over(size_of(definition)).minus(real.one).abs().to_float() <= tolerance
  }
}

test "and those four have the published values" {
  expect ["au", "u", "eV"].map(name => size_of(name).to_float())
    == [1.495978707e11, 1.66053906892e-27, 1.602176634e-19]
  expect size_of("Eh/eV").to_float().to_fixed(9) == "27.211386246"
}

test "each prefix is its power of ten" {
  powers = List.filled_by(61, at => at - 30).filter(n => n != 0 and (n.abs() < 3 or n % 3 == 0))
  for at, prefix in si_prefixes.words().list() {
    expect size_of("{prefix}m").equals(real.power_of_ten(powers[at]))
    expect size_of("{prefix}g²").equals(real.power_of_ten(2 * (powers[at] - 3)))
  }

  expect size_of("\u{b5}s").equals(size_of("μs"))
}

test "plain °C has no size, but a unit that's per °C has" {
  expect size_of(each("°C", "degC", "(°C)", "°C^1", "1 °C")) fails BadUnit { .. }
  expect size_of(each("J/(kg °C)", "1/°C", "°C⁻¹", "°C/m", "°C/mol")).equals(real.one)
}

test "nor has a unit that's zero, negative, undefined or a sum" {
  expect size_of(each("0", "-m", "m/0", "m + m")) fails BadUnit { .. }
}
