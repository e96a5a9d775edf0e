// Scans a bare number, such as `−2.5`, `1.5e3` or `6.674 × 10⁻¹¹`, and leaves any unit after it.
import scan { Scanner }
import ./real { Overflow, Real }
import ./superscripts

const digits = ascii_set("0123456789")

// Returns none if there's no number here. It fails with Overflow if the power of ten is absurd.
pub fn eat(edit input: Scanner) -> Real? {
  is_negative = eat_sign(edit input)
  size = eat_power_of_ten(edit input, [""]) else {
    leading = try eat_decimal(edit input)
    scale = eat_e(edit input) else eat_power_of_ten(edit input, ["×", "x", "*", "·"]) else real.one
    leading.times(scale)
  }

  if is_negative { size.negated() } else { size }
}

// Returns true for a minus.
fn eat_sign(edit input: Scanner) -> Bool {
  not input.eat("+") and (input.eat("-") or input.eat("−"))
}

fn eat_decimal(edit input: Scanner) -> Real? {
  start = input.offset()
  input.skip_while(digits)
  if input.eat(".") { input.skip_while(digits) }
  written = input.text_since(start)
  if written is "" | "." { return none }
  real.from_decimal(written)
}

// Reads `e-3`, but leaves `eV`.
fn eat_e(edit input: Scanner) -> Real? {
  var ahead = input
  if not (ahead.eat("e") or ahead.eat("E")) { return none }
  scale = try eat_exponent(edit ahead)
  input = ahead
  scale
}

// Reads one of the signs, and then `10^-3`, `10^(-3)` or `10⁻³`.
fn eat_power_of_ten(edit input: Scanner, signs: [Str]) -> Real? {
  var ahead = input
  if not signs.any(sign => ahead.eat_token(sign)) or not ahead.eat_token("10") { return none }

  scale = try if ahead.eat_token("^") {
    is_bracketed = ahead.eat_token("(")
    found = eat_exponent(edit ahead)
    if is_bracketed and not ahead.eat_token(")") { none } else { found }
  } else {
    is_negative = ahead.eat("⁻")
    ten_to(is_negative, superscripts.eat_digits(edit ahead))
  }

  input = ahead
  scale
}

fn eat_exponent(edit input: Scanner) -> Real? {
  is_negative = eat_sign(edit input)
  ten_to(is_negative, input.eat_while(digits))
}

fn ten_to(is_negative: Bool, written: Str) -> Real? {
  if written.is_empty() { return none }
  power = written.parse_digits(10) else fail Overflow {}
  real.power_of_ten(if is_negative { -power } else { power })
}
