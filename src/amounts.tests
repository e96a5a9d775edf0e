import ./books { measured_in }

// Returns the number as it's shown, or why it's refused.
fn echo(unit: Str, typed: Str) -> Text {
  quantity = measured_in(unit).quantities[0]
  write(quantity, read_from_book(quantity, typed) catch e { return "refused: {e.reason}" })
}

test "a number may be written in any of the usual ways" {
  typed = each("1500", " +1500. ", "1.5e3", "15000E-1", ".15e+4", "1.5 × 10³", "1.5x10^3")
  expect echo("m", typed) == "1500 m" and echo("m", "{typed} m") == "1500 m"
  expect echo("m", each("-0.001", "−1e−3", "-10⁻³", "-10^-3", "-1 * 10^(-3)", "-1mm")) == "−0.001 m"
  expect echo("N m²/kg²", "6.674 × 10⁻¹¹") == "6.674 × 10⁻¹¹ N m²/kg²"
  expect echo("1", each("0", "-0", "0e999")) == "0" and echo("1", "105") == "105"
}

test "it may have any unit of the right dimension, and no unit means the book's" {
  for (unit, typed, expected) in [
    ("m/s", "72 km/h", "20 m/s"),
    ("km/h", "72", "72 km/h"),
    ("cm", "5 m", "500 cm"),
    ("rad", "30°", "0.5236 rad (30°)"),
    ("deg", "0.5 pi", "90 deg"),
    ("rad/s", "180 °/s", "3.142 rad/s"),
    ("Hz", "120 1/min", "2 Hz"),
    ("J", "2eV", "3.204 × 10⁻¹⁹ J"),
    ("eV", "2e3eV", "2000 eV"),
    ("ohm", "2 k\u{2126}", "2000 ohm"),
    ("m²", "5 L/(100 km)", "5 × 10⁻⁸ m²"),
    ("kg", "2 (1000 kg)", "2000 kg"),
    ("J/(kg K)", "4.2 J/(g °C)", "4200 J/(kg K)"),
  ] {
    expect echo(unit, typed) == expected
  }
}

test "what's unreadable is refused, and never read as something else" {
  typed = each("fast", "", ".", "-", "--2", "1,5", "1.5.2", "2 + 3", "2 - 3", "1/2", "2^3", "2 × 3")
  expect echo("1", typed).starts_with("refused: that isn't a number")
  expect echo("1", each("1 500", "1 1/2", "2 ½", "1e3.5")).starts_with("refused: that isn't")
  expect echo("s", each("1 500 s", "1 min 30", "1 min + 30 s", "2 ages", "1e"))
    .starts_with("refused")
}

test "so is the wrong dimension, and what's too large or too small" {
  expect echo("s", "5 kg") == "refused: kg is mass, but this has to be time"
  typed =
    each("1e999", "-1e999", "1e-999", "1e308 km", "1e99999999999999999999", "10^4" + "0".repeat(18))
  expect echo("m", typed).starts_with("refused: that's too large or too small")
}

test "nothing is typed in plain °C" {
  (unit, typed) = each(("K", "20 °C"), ("K", "20°C"), ("°C", "20"), ("°C", "293 K"))
  expect echo(unit, typed) == "refused: °C could be a temperature or a difference, so use K"
  expect echo("K", each("20 °F", "20 °K")).starts_with("refused")
}

test "whatever she types is read or refused" (choices: List<u8>) {
  pieces = "1 0 10 . e - ^ ( ) × / ⁻ ³ ° C m km s pi sqrt ln 999".words().list() + [" "]
  typed = choices.first_items(12).map(choice => pieces[choice % pieces.size]).join("")
  _ = echo("m", typed)
  quantity = measured_in(each("m", "1", "rad")).quantities[0]
  _ = read_typed(quantity, typed) catch Refusal { .. } { real.zero }
}
