// Reads a quantity's number as it's typed, such as `72 km/h`, and writes it in the book's unit. In
// between, every number is in SI units, so no answer depends on anyone's choice of unit.
//
// There are two ways in: `read_typed` for a student, and `read_from_book` for a book's author. Both
// go by `parse_amount`, which has the rules that they share.
import scan
import unicode
import ./book { Quantity }
import ./entries
import ./expression { Expression }
import ./figures
import ./functions
import ./numerals
import ./real { Overflow, Real }
import ./units { Unit }

pub data Refusal { reason: Text }

// A number in SI units, its quantity's unit, and any unit that was written after it.
data Amount { number: Real, own_unit: Unit, written_unit: Unit? }

// Reads what a student types. It also has to be in range, and mustn't mix up angles and hertz.
pub fn read_typed(quantity: Quantity, text: Str) -> Real {
  claim if succeeds { quantity.range.has(result) }

  amount = parse_amount(quantity, text)
  if amount.written_unit is some(unit) and mix_up(amount.own_unit, unit) is some(reason) {
    fail Refusal { reason }
  }

  check_range(quantity, amount.number)
  amount.number
}

// Reads a `value`, a `least` or a `greatest`. The caller checks the range, since a value that's out
// of range is a mistake in the book, and one that can't be read isn't.
pub fn read_from_book(quantity: Quantity, text: Str) -> Real { parse_amount(quantity, text).number }

pub fn check_range(quantity: Quantity, number: Real) {
  if quantity.range.has(number) { return }
  fail Refusal {
    reason: "{write(quantity, number)} is out of range, as it has to be {write_range(quantity)}",
  }
}

// An angle is a pure number, so dimensions alone would take 10 Hz for 10 rad/s.
fn mix_up(own: Unit, typed: Unit) -> Text? {
  if own.has_angle() and typed.has("Hz") {
    "{typed.text} counts cycles, but {own.text} has an angle in it"
  } else if typed.has_angle() and not own.has_angle() {
    "{typed.text} has an angle in it, but this quantity has none"
  } else {
    none
  }
}

// It has to be a numeral that a float could hold, with no unit or one of the quantity's dimension.
fn parse_amount(quantity: Quantity, written: Str) -> Amount {
  text = entries.standard_spelling(unicode.trim(written))
  {
    own_unit = units.read(quantity.unit)
    own_size = own_unit.size()  // Plain °C has none, so it's refused whatever is written.
    var input = scan.new(text)
    numeral = numerals.eat(edit input) else fail unreadable()
    written_unit = unit_in(unicode.trim(text[input.offset()..]))
    size = if written_unit is some(unit) { size_for(quantity, unit) } else { own_size }
    number = numeral.times(size)
    if not fits_a_float(number) { fail beyond_limits() }
    Amount { number, own_unit, written_unit }
  } catch e {
    fail match e {
      Refusal(refusal) => refusal
      units.BadUnit(bad) => Refusal { reason: bad.message }
      Overflow(_) => beyond_limits()
    }
  }
}

fn fits_a_float(number: Real) -> Bool {
  number.is_zero() or F64.smallest_normal() <= number.abs().to_float() <= F64.max_value()
}

fn beyond_limits() -> Refusal {
  Refusal { reason: "that's too large or too small, as numbers run from about 10⁻³⁰⁸ to 10³⁰⁸" }
}

fn unreadable() -> Refusal {
  Refusal { reason: "that isn't a number such as 2.5, 1.5e3, 3 × 10⁸ or 72 km/h" }
}

// Takes what follows the numeral, and returns none if that's nothing.
fn unit_in(rest: Str) -> Unit? {
  first = try rest.char_list().first()
  if not (unicode.is_letter(first) or first is '0'..='9' | '(' | '√' | '°') { fail unreadable() }

  unit = units.read_after_number(rest)
  if first != '(' and has_stray_number(unit.parsed) { fail unreadable() }
  unit
}

// Returns the unit's size, if the quantity can be measured in it.
fn size_for(quantity: Quantity, unit: Unit) -> Real {
  size = unit.size()
  measured = unit.dimension()
  if measured != quantity.dimension {
    needed = quantity.dimension.describe()
    fail Refusal { reason: "{unit.text} is {measured.describe()}, but this has to be {needed}" }
  }

  size
}

// Nobody who types `1 500 kg`, `1 1/2` or `1 min 30` means them to be multiplied.
fn has_stray_number(unit: Expression) -> Bool {
  match unit {
    :number(written) => written != "1"
    :product(factors) if factors is [:number("1"), :inverse(below), ..] => below is :number(_)
    :product(factors) => factors.any(factor => factor is :number(_))
    else => false
  }
}

// Returns text such as "19.81 m/s" or "0.3987 rad (22.84°)".
pub fn write(quantity: Quantity, number: Real) -> Text {
  size = quantity.unit_size else panic("a quantity has a number only if its unit has a size")
  written = figures_in(number, size)
  match quantity.unit {
    "1" => written
    "rad" => "{written} rad ({figures_in(number, functions.degree)}°)"
    else => "{written} {quantity.unit}"
  }
}

pub fn write_range(quantity: Quantity) -> Text {
  match (quantity.range.least, quantity.range.greatest) {
    (some(least), some(greatest)) => "from {write(quantity, least)} to {write(quantity, greatest)}"
    (some(least), none) => "at least {write(quantity, least)}"
    (none, some(greatest)) => "at most {write(quantity, greatest)}"
    (none, none) => "any number"
  }
}

pub fn figures_in(number: Real, unit_size: Real) -> Text {
  figures.write(number.over(unit_size)) catch Overflow {} { "too extreme to write" }
}
