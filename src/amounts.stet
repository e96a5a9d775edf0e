// Reads a quantity's number as it's typed, such as `72 km/h`, and writes it in the book's unit. In
// between, every number is in SI units, so no answer depends on anyone's choice of unit.
import scan
import unicode
import ./book { Quantity }
import ./entries
import ./expression { Expression }
import ./figures
import ./functions
import ./numerals
import ./real { Overflow, Real }
import ./units

pub data Refusal { reason: Text }

// A number in SI units, and the unit that it was written in, which may be empty.
data Amount { number: Real, unit: Text }

// Reads what a student types, which is held to more than a book's own numbers are.
pub fn read_typed(quantity: Quantity, typed: Str) -> Real {
  claim if succeeds { quantity.range.has(result) }

  amount = read_amount(quantity, typed)
  if mix_up(quantity.unit, amount.unit) is some(reason) { fail Refusal { reason } }
  check_range(quantity, amount.number)
  amount.number
}

// An angle is a pure number, so dimensions alone would take 10 Hz for 10 rad/s.
fn mix_up(own_unit: Str, typed_unit: Str) -> Text? {
  names = units.names_in(in_words(typed_unit))
  if has_angle(units.names_in(own_unit)) {
    if names.has("Hz") {
      return "{typed_unit} counts cycles, but {own_unit} has an angle in it"
    }
  } else if has_angle(names) {
    return "{typed_unit} has an angle in it, but this quantity has none"
  }

  none
}

fn has_angle(names: [Text]) -> Bool { names.any(name => name is "rad" | "deg") }

pub fn read_in_range(quantity: Quantity, typed: Str) -> Real {
  claim if succeeds { quantity.range.has(result) }

  number = read(quantity, typed)
  check_range(quantity, number)
  number
}

pub fn check_range(quantity: Quantity, number: Real) {
  if quantity.range.has(number) { return }
  fail Refusal {
    reason: "{write(quantity, number)} is out of range, as it has to be {write_range(quantity)}",
  }
}

pub fn read(quantity: Quantity, typed: Str) -> Real { read_amount(quantity, typed).number }

fn read_amount(quantity: Quantity, typed: Str) -> Amount {
  amount = read_in_si(quantity, entries.standard_spelling(unicode.trim(typed))) catch e {
    fail match e {
      Refusal(refusal) => refusal
      units.BadUnit(bad) => Refusal { reason: bad.message }
      Overflow(_) => beyond_limits()
    }
  }

  size = amount.number.abs().to_float()
  if not amount.number.is_zero() and not (F64.smallest_normal() <= size <= F64.max_value()) {
    fail beyond_limits()
  }

  amount
}

fn beyond_limits() -> Refusal {
  Refusal { reason: "that's too large or too small, as numbers run from about 10⁻³⁰⁸ to 10³⁰⁸" }
}

fn read_in_si(quantity: Quantity, text: Str) -> Amount {
  own_size = units.size_of(quantity.unit)
  var input = scan.new(text)
  number = numerals.eat(edit input) else fail unreadable()
  unit = unicode.trim(text[input.offset()..])
  size = if unit.is_empty() { own_size } else { size_of_typed(quantity, unit) }
  Amount { number: number.times(size), unit }
}

fn unreadable() -> Refusal {
  Refusal { reason: "that isn't a number such as 2.5, 1.5e3, 3 × 10⁸ or 72 km/h" }
}

// `°C` stays as it is, and `°F` or `°K` becomes a name that no unit has.
fn in_words(unit: Str) -> Text { unit.replace("°", "deg") }

fn size_of_typed(quantity: Quantity, typed: Str) -> Real {
  unit = in_words(typed)
  first = unit.char_list()[0]
  if not (unicode.is_letter(first) or first is '0'..='9' | '(' | '√') { fail unreadable() }
  if first != '(' and has_stray_number(units.parse(unit).0) { fail unreadable() }

  size = units.size_of(unit)
  measured = units.dimension_of(unit)
  if measured != quantity.dimension {
    needed = quantity.dimension.describe()
    fail Refusal { reason: "{typed} is {measured.describe()}, but this has to be {needed}" }
  }

  size
}

// Nobody who types `1 500 kg`, `1 1/2` or `1 min 30` means them to be multiplied.
fn has_stray_number(unit: Expression) -> Bool {
  match unit {
    :number(written) => written != "1"
    :product(factors) if factors is [:number("1"), :inverse(below), ..] => below is :number(_)
    :product(factors) => factors.any(factor => factor is :number(_))
    else => false
  }
}

// Returns text such as "19.81 m/s" or "0.3987 rad (22.84°)".
pub fn write(quantity: Quantity, number: Real) -> Text {
  size = quantity.unit_size else panic("a quantity has a number only if its unit has a size")
  written = figures_in(number, size)
  match quantity.unit {
    "1" => written
    "rad" => "{written} rad ({figures_in(number, functions.degree)}°)"
    else => "{written} {quantity.unit}"
  }
}

pub fn write_range(quantity: Quantity) -> Text {
  match (quantity.range.least, quantity.range.greatest) {
    (some(least), some(greatest)) => "from {write(quantity, least)} to {write(quantity, greatest)}"
    (some(least), none) => "at least {write(quantity, least)}"
    (none, some(greatest)) => "at most {write(quantity, greatest)}"
    (none, none) => "any number"
  }
}

pub fn figures_in(number: Real, unit_size: Real) -> Text {
  figures.write(number.over(unit_size)) catch Overflow {} { "too extreme to write" }
}
