// Writes small books for tests, finds things in a book by name, and picks them.
import ./book { AssumptionId, Book, FormulaId, QuantityId }
import ./chain { Step }
import ./problem { Problem }
import ./reader
import ./sample

// In each of these, `more` has any further lines of the entry. With none, a quantity has four.
pub fn quantity_entry(name: Str, unit: Str = "1", more: Str = "", symbol: Str? = none) -> Text {
  "quantity: {name}\nsymbol: {symbol else name}\nunit: {unit}\nmeaning: -\n{ended(more)}"
}

pub fn assumption_entry(name: Str, more: Str = "") -> Text {
  "assumption: {name}\nmeaning: -\n{ended(more)}"
}

pub fn formula_entry(equation: Str, more: Str = "", name: Str = "Law") -> Text {
  "formula: {name}\nequation: {equation}\n{ended(more)}"
}

fn ended(lines: Str) -> Text {
  if lines.is_empty() { "" } else { "{lines}\n" }
}

// Each is a letter and a unit, as in "x cm", or just the letter of a pure number.
pub fn quantity_entries(quantities: [Text]) -> Text {
  quantities
    .map(quantity => {
      (letter, unit) = quantity.cut(' ')
      quantity_entry(letter, unit else "1")
    })
    .join("")
}

pub fn book_of(quantities: [Text], equations: [Text]) -> Book {
  formulas = equations.map(equation => formula_entry(equation))
  reader.read_book(quantity_entries(quantities) + formulas.join(""))
}

// The book's one quantity is x.
pub fn measured_in(unit: Str, more: Str = "") -> Book {
  reader.read_book(quantity_entry("x", unit, more) + formula_entry("x = 0"))
}

// In "q: q² = 4", the step gives q, which is a pure number with no range.
pub fn chain_of(steps: [Text]) -> (Book, List<Step>) {
  book = book_of(steps.map(step => step.cut(':').0), steps.map(step => step.cut(':').1 else ""))
  found = book.formula_ids()
    .map(id => Step { formula: id, gives: QuantityId.at(book.quantities, Int(id)) })
  (book, found)
}

// `y = x` doesn't hold when it's hot, and `z = y`, which begins on line 18, assumes that it is.
pub fn hot_book() -> Text {
  quantity_entries(["x m", "y m", "z m"])
    + assumption_entry("hot")
    + formula_entry("y = x", "unless: hot", name: "Cool law")
    + formula_entry("z = y", "assumes: hot", name: "Hot law")
}

// "first" implies "second", which implies "third". What's added to "third" begins on line 17.
pub fn ladder_book(third: Str = "") -> Text {
  quantity_entries(["p", "q"])
    + assumption_entry("first", "implies: second")
    + assumption_entry("second", "implies: third")
    + assumption_entry("third", third)
    + formula_entry("q = 2 p", "assumes: third")
}

pub fn quantity(book: Book, name: Str) -> QuantityId {
  at = book.quantities.find_where(one => one.name == name) else panic("no quantity is {name}")
  QuantityId.at(book.quantities, at)
}

pub fn assumption(book: Book, name: Str) -> AssumptionId {
  at = book.assumptions.find_where(one => one.name == name) else panic("no assumption is {name}")
  AssumptionId.at(book.assumptions, at)
}

// Takes a formula's name or its equation.
pub fn formula(book: Book, text: Str) -> FormulaId {
  at = book.formulas.find_where(one => one.name == text or one.equation.text == text)
  FormulaId.at(book.formulas, at else panic("no formula is {text}"))
}

pub fn pick(take book: Book, known: [Str], assumed: [Str] = []) -> Problem {
  var problem = Problem.new(Frozen.of(book))
  for name in known { problem.toggle_quantity(quantity(problem.book.value, name)) }
  for name in assumed {
    problem.toggle_assumption(assumption(problem.book.value, name))
  }

  problem
}

pub fn mechanics(known: [Str], assumed: [Str] = []) -> Problem {
  pick(sample.load(), known, assumed)
}

pub fn heated(known: [Str], assumed: [Str] = []) -> Problem {
  pick(reader.read_book(hot_book()), known, assumed)
}
