// Every unit but the metre, the kilogram and the second, in terms of those and of the ones above
// it.
const definitions = [
  ("rad", "1"),
  ("sr", "rad²"),
  ("deg", "π rad / 180"),
  ("A", "1"),
  ("K", "1"),
  ("mol", "1"),
  ("cd", "1"),
  ("lm", "cd sr"),
  ("lx", "lm/m²"),
  ("au", "149.6 Gm"),
  ("g", "kg / 1000"),
  ("u", "1.66 kg / 10^27"),
  ("min", "60 s"),
  ("h", "60 min"),
  ("L", "m³ / 1000"),
  ("Hz", "1/s"),
  ("Bq", "1/s"),
  ("kat", "mol/s"),
  ("N", "kg m/s²"),
  ("Pa", "N/m²"),
  ("bar", "100 kPa"),
  ("atm", "101325 Pa"),
  ("J", "N m"),
  ("Gy", "J/kg"),
  ("Sv", "J/kg"),
  ("W", "J/s"),
  ("C", "A s"),
  ("V", "J/C"),
  ("eV", "1.6 C V / 10^19"),
  ("Eh", "27.2 eV"),
  ("Ω", "V/A"),
  ("ohm", "Ω"),
  ("S", "1/ohm"),
  ("F", "C/V"),
  ("Wb", "V s"),
  ("T", "Wb/m²"),
  ("H", "Wb/A"),
]

test "each named unit agrees with its definition" {
  expect dimension_of("m") == dimension.of(1, 0, 0) and dimension_of("s") == dimension.of(0, 0, 1)
  expect dimension_of("kg") == dimension.of(0, 1, 0) and dimension_of("1") == dimension.of(0, 0, 0)
  for (name, definition) in definitions { expect dimension_of(name) == dimension_of(definition) }
}

test "no unit is left without a definition to check it by" {
  expect named_units.flat_map(((names, _)) => names.words().list()).sorted()
    == (["m", "s"] + definitions.map(((name, _)) => name)).sorted()
}

test "a prefix never changes a dimension, or makes the name of another unit" {
  prefix = each("p", "n", "µ", "μ", "m", "c", "d", "k", "M", "G")
  for name in ["m", "s"] + definitions.map(((name, _)) => name) {
    expect dimension_of("{prefix}{name}") == dimension_of(name)
  }
}

// These are from the SI Brochure: its base units, its named units but °C, and its prefixes.
const si_units = "s m g A K mol cd " + "rad sr Hz N Pa J W C V F Ω S Wb T H lm lx Bq Gy Sv kat"
const si_prefixes = "q r y z a f p n μ m c d da h k M G T P E Z Y R Q"

test "every SI unit is known, and has the same dimension with every SI prefix" {
  for name in si_units.words() {
    bare = dimension_of(name)
    for prefix in si_prefixes.words() { expect dimension_of("{prefix}{name}") == bare }
  }
}

test "the units of optics, nuclear physics and weather are known" {
  for (unit, alike) in [("THz", "Hz"), ("fm", "m"), ("Gy", "J/kg"), ("hPa", "Pa"), ("°C", "K")] {
    expect dimension_of(unit) == dimension_of(alike)
  }
}

test "units combine" {
  expect dimension_of("kPa") == dimension_of("N/cm^2")
  expect dimension_of("km/h") == dimension_of("m/s")
  expect dimension_of("W/(m °C)") == dimension_of("W/(m K)")
  expect dimension_of("W/(m°C)") fails BadUnit { .. }
  expect dimension_of("J/(kg K)") == dimension.of(2, 0, -2)
}

test "a unit with a product after its slash is refused" {
  expect dimension_of(each("m³/kg·s²", "kg/m*s")) fails BadUnit { .. }
}

test "however that product is written, it needs brackets" {
  above = each("1", "kg", "N m²", "(m/s)")
  below = each("s", "m^2", "kg²", "(N s)")
  rest = each(" ", "·", " · ", "*", " * ", "×", " × ") + each("s", "m⁻¹", "(kg m)", "K")
  expect dimension_of("{above}/{below}{rest}") fails BadUnit { .. }
  expect dimension_of("{above}/({below}{rest})") == dimension_of("{above} ({below}{rest})⁻¹")
}

test "a unit that makes no sense is refused" {
  expect dimension_of(each("furlong", "m + s", "J/kg K", "")) fails BadUnit { .. }
}
