import ./books { assumption_entry, measured_in, quantity_entry }
import ./finder
import ./page
import ./worlds

// It has 20 lines, so what a test adds begins on line 21.
const names = """
  title: Circles
  quantity: period
    symbol: T
    unit: s
    meaning: The time for one turn.
  quantity: tension
    symbol: T
    unit: N
    meaning: The pull of a string.
  quantity: frequency
    symbol: f
    unit: Hz
    meaning: Turns in a second.
    value: 50
  assumption: smooth
    meaning: No friction.
    conflicts: Rough
  assumption: rough
    meaning: Some friction.
  # Formulas
  """

fn with_formula(lines: Str) -> Book { read_book("{names}\nformula: Test\n{lines}") }

fn complaint(more: Str) -> Text {
  _ = read_book("{names}\n{more}") catch e { return "{e.line}: {e.message}" }
  "none"
}

test "a book is read" {
  book = with_formula("equation: f = 1 / T\nwhere: T = Period\nassumes: smooth, smooth\nnote: Hi")
  expect book.title == "Circles" and book.quantities.map(one => one.value) == [none, none, "50"]
  formula = book.formulas[0]
  expect formula.quantities.map(id => book.quantities[id].name) == ["frequency", "period"]
  expect formula.assumes.map(id => book.assumptions[id].name) == ["smooth"]
  expect formula.note == "Hi" and formula.flaw is none and formula.solves_for == formula.quantities
}

test "a formula can be ruled out by any assumptions, even ones that conflict" {
  book = with_formula("equation: f = 0\nunless: Rough, smooth, rough")
  expect book.formulas[0].unless.map(id => book.assumptions[id].name) == ["rough", "smooth"]
  expect book.formulas[0].assumes.is_empty()
}

test "a conflict goes both ways" {
  book = with_formula("equation: f = 0")
  smooth = AssumptionId.at(book.assumptions, 0)
  rough = AssumptionId.at(book.assumptions, 1)
  expect book.conflicts(smooth, rough) and book.conflicts(rough, smooth)
}

test "an assumption implies those that it names and what they imply, in any order of entries" {
  written = [
    "assumption: a\nmeaning: -\nimplies: B, smooth, b\n",
    "assumption: b\nmeaning: -\nimplies: c\n",
    "assumption: c\nmeaning: -\nimplies: d, smooth\n",
    "assumption: d\nmeaning: -\n",
  ]

  order = each([0, 1, 2, 3], [3, 2, 1, 0], [2, 0, 3, 1])
  book = with_formula("equation: f = 0\n{order.map(at => written[at]).join("")}")
  for (name, named, implied) in [
    ("a", "b smooth", "a b c d smooth"),
    ("b", "c", "b c d smooth"),
    ("d", "", "d"),
    ("smooth", "", "smooth"),
  ] {
    id = books.assumption(book, name)
    all = book.implications.with_implied([id])
    expect book.implications.named_by(id).map(one => book.assumptions[one].name).join(" ") == named
    expect all.map(one => book.assumptions[one].name).sorted().join(" ") == implied
  }
}

// "icy" implies "smooth" by way of "wet", and "sandy" implies "rough". It ends on line 29.
const surfaces = "assumption: icy\nmeaning: -\nimplies: wet\n"
  + "assumption: wet\nmeaning: -\nimplies: smooth\n"
  + "assumption: sandy\nmeaning: -\nimplies: rough\n"

test "an assumption conflicts with all that those it implies do, and not the other way round" {
  book = with_formula("equation: f = 0\n{surfaces}assumption: hot\nmeaning: -\nconflicts: wet")
  for (name, expected) in [
    ("icy", "rough sandy hot"),
    ("smooth", "rough sandy"),
    ("sandy", "smooth icy wet"),
    ("hot", "icy wet"),
  ] {
    rivals = book.assumptions.filter(one => {
      book.conflicts(books.assumption(book, name), books.assumption(book, one.name))
    })

    expect rivals.map(one => one.name).join(" ") == expected
  }
}

test "an assumption or a formula that could never hold, by what's implied, is refused" {
  impossible = "a would conflict with itself, by what it implies"
  for (lines, expected) in [
    ("assumption: a\nmeaning: -\nimplies: icy, sandy", "17: {impossible}"),
    ("assumption: a\nmeaning: -\nimplies: icy\nconflicts: smooth", "33: {impossible}"),
    ("conflicts: a\nassumption: a\nmeaning: -\nimplies: sandy", "30: {impossible}"),
    ("formula: F\nequation: f = 0\nassumes: icy, sandy", "32: sandy conflicts with icy"),
    (
      "formula: F\nequation: f = 0\nassumes: icy\nunless: smooth",
      "30: this formula assumes icy, which implies smooth, so it can't have that in `unless:`",
    ),
    ("formula: F\nequation: f = 0\nassumes: smooth\nunless: icy", "none"),
  ] {
    expect complaint(surfaces + lines) == expected
  }
}

test "a book with implications is accepted just when a plain model says that it makes sense" (
  seed: u64,
  from: worlds.Idea,
  to: worlds.Idea,
) {
  var world = worlds.generate_with_implications(seed)
  world.implies.push((from, to))
  is_accepted = (read_book(world.book_text()).formulas.size == world.laws.size) catch _ { false }
  expect is_accepted == world.makes_sense()
}

test "long lists of conflicts, assumptions and meanings are kept whole" {
  count = each(3, 12)
  ids = List.filled_by(count, at => at)
  all_named = ids.map(at => "a{at}").join(", ")
  var text = "assumption: odd one\nmeaning: -\nconflicts: {all_named}\n"
  for at in ids {
    text.add(assumption_entry("a{at}") + quantity_entry("q{at}", "m", symbol: "x"))
  }

  text.add("formula: F\nequation: 0 = {ids.map(at => "x{at}").join(" + ")}\n")
  text.add("where: {ids.map(at => "x{at} = q{count - 1 - at}").join(", ")}\n")
  book = read_book("{text}assumes: {all_named}")
  formula = book.formulas[0]
  expect formula.quantities.map(id => Int(id)) == ids.reversed()
  expect formula.assumes.map(id => Int(id) - 1) == ids
  expect formula.assumes.all(id => book.conflicts(id, AssumptionId.at(book.assumptions, 0)))
  expect book.conflicting_pairs.size == count
  expect read_book("{text}formula: G\nequation: x = 0") fails BookError { .. }
}

test "a shared letter is never guessed" {
  expect complaint("formula: F\nequation: f = 1 / T")
    == "22: T could be period or tension, so add a line such as `where: T = period`"
}

test "nor is it when one quantity has the Greek mu, and the other the micro sign" {
  both =
    quantity_entry("grip", symbol: "\u{3bc}") + quantity_entry("refractive index", symbol: "\u{b5}")
  expect complaint("{both}formula: F\nequation: \u{b5} = 1").contains("grip or refractive index")
}

// Each letter up to the ohm and ångström signs that can be typed in a second way, with that way.
fn spellings() -> List<(Text, Text)> {
  var pairs: List<(Text, Text)> = [("\u{3bc}", "\u{b5}")]
  for code in 0..0x2200 {
    letter = Char.of(u32(code)) else continue
    other = unicode.nfd("{letter}")
    is_one_letter = unicode.is_letter(letter) and unicode.nfc(other).char_count() == 1
    if is_one_letter and other != "{letter}" { pairs.push(("{letter}", other)) }
  }

  pairs
}

test "two ways to type a letter are one letter, wherever they're written" {
  for (one, other) in spellings() {
    first = quantity_entry("first", symbol: one)
    second = quantity_entry("second", symbol: other)
    expect read_book("{first}formula: F\nequation: {other} = 1").formulas[0].solves_for.size == 1

    shared = "{first}{second}formula: F\nequation: {one} = 1"
    expect read_book(shared) fails BookError { line: 10, .. }
    book = read_book("{shared}\nwhere: {other} = second")
    expect book.formulas[0].quantities.map(id => book.quantities[id].name) == ["second"]
    for typed in [one, other] {
      expect finder.find(book, typed).first_items(2).map(found => found.topic)
        == [0, 1].map(at => page.Topic.quantity(QuantityId.at(book.quantities, at)))
    }
  }
}

test "a formula is balanced by what its letters mean there" {
  expect with_formula("equation: f = 1 / T\nwhere: T = tension").formulas[0].flaw is not none
}

test "a formula can rename one of two quantities that share a letter" {
  book = with_formula("equation: T P f = T\nwhere: T = tension, P = period")
  formula = book.formulas[0]
  expect formula.quantities.map(id => book.quantities[id].name)
    == ["tension", "period", "frequency"]
  expect formula.solves_for == formula.quantities[1..] and formula.flaw is none
}

test "a long formula keeps every quantity, however deep its letter is" {
  letters = List.filled_by(each(1, 5, 40), at => "q{at}")
  var nested = "1"
  for at, letter in reverse letters {
    nested = letter + [" + {nested}", " / ({nested})", " exp(-({nested}))", "^({nested})"][at % 4]
  }

  book = books.book_of(letters, ["2 = {nested}"])
  formula = book.formulas[0]
  expect formula.quantities.map(id => book.quantities[id].name) == letters
  expect formula.solves_for == formula.quantities and formula.flaw is none
}

test "a mistake in a formula is refused, with its line" {
  for (lines, expected) in [
    ("note: Hi", "21: this formula needs a line that begins `equation:`"),
    ("equation: f =", "22: expected a symbol or a number but found the end"),
    ("equation: 1 = 1", "22: it has no symbols"),
    ("equation: fT = 1", "22: no quantity has the symbol fT. A product needs spaces, as in `m g`"),
    ("equation: f = n\nwhere: n = frequency", "22: two of its letters stand for frequency"),
    ("equation: T = 0\nwhere: period", "23: expected a letter, = and the name of a quantity"),
    ("equation: T = 0\nwhere: t = period", "23: the equation has no t"),
    ("equation: T = 0\nwhere: T = torque", "23: no quantity is called torque"),
    ("equation: T = 0\nwhere: T = period, T = tension", "23: T is given two meanings"),
    ("equation: f = 0\nassumes: icy", "23: no assumption is called icy"),
    ("equation: f = 0\nassumes: smooth, rough", "23: rough conflicts with smooth"),
    ("equation: f = 0\nunless: rough, icy", "23: no assumption is called icy"),
    (
      "equation: f = 0\nunless: rough, Smooth\nassumes: smooth",
      "21: this formula assumes Smooth, so it can't have that in `unless:`",
    ),
  ] {
    expect complaint("formula: F\n{lines}") == expected
  }
}

test "so is any other mistake" {
  for (lines, expected) in [
    ("", "1: it has no formulas"),
    ("quantity: PERIOD", "21: PERIOD is already in the book"),
    ("assumption: rough", "21: rough is already in the book"),
    ("assumption: cold, dry", "21: this name can't have a comma in it"),
    ("quantity: x\nsymbol: pi", "22: pi can't be a symbol"),
    (
      "quantity: x\nsymbol: x\nunit: ft",
      "23: ft isn't a unit that I know, so write it in SI units",
    ),
    ("assumption: a\nmeaning: A\nconflicts: a", "23: an assumption can't conflict with itself"),
    ("assumption: a\nmeaning: A\nconflicts: b", "23: no assumption is called b"),
  ] {
    expect complaint(lines) == expected
  }
}

// What's added begins on line 25.
const length = quantity_entry("x", "cm")

fn read_length(lines: Str) -> Quantity { measured_in("cm", lines).quantities[0] }

test "a range has either end or both, in any unit, and its ends are in it" {
  for (lines, allowed) in [
    ("", "-1 0 10 30 31"),
    ("least: 10", "10 30 31"),
    ("greatest: 0.3 m", "-1 0 10 30"),
    ("greatest: 300 mm\nleast: 0", "0 10 30"),
    ("least: 0.1 m\ngreatest: 10", "10"),
  ] {
    quantity = read_length(lines)
    accepted = "-1 0 10 30 31".words().filter(typed => {
      _ = amounts.read_typed(quantity, typed) catch _ { return false }
      true
    })

    expect accepted.join(" ") == allowed
  }
}

test "a bad range is refused, with its line" {
  for (lines, expected) in [
    ("least: low", "25: that isn't a number such as 2.5, 1.5e3, 3 × 10⁸ or 72 km/h"),
    ("least: 0\ngreatest: 5 s", "26: s is time, but this has to be length"),
    ("least: 1 m\ngreatest: 5", "26: 5 cm is out of range, as it has to be at least 100 cm"),
    ("value: 7\ngreatest: 5", "25: 7 cm is out of range, as it has to be at most 5 cm"),
  ] {
    expect complaint(length + lines) == expected
  }
}

test "a constant's value needn't be a number, and a unit needn't have a size" {
  expect read_length("value: 2.5e2").number?.to_float() == 2.5
  odd = read_length("value: " + each("about 3", "1e999", "3 kg", "1/137"))
  expect odd.value is not none and odd.number is none

  expect measured_in(each("°C", "0", "m/0"), "value: 20").quantities[0].number is none
}

test "a damaged book is read or refused" (position: u16, byte: u8?) {
  var bytes = concat([names, "\nformula: F\nequation: f² = (2 / T)^2\nwhere: T = period"])
  at = position % bytes.size
  if byte is some(other) { bytes[at] = other } else { bytes.truncate(at) }
  _ = read_book(bytes.utf8_lossy()) catch _ { return }
}
