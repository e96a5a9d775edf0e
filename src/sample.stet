// The book that's used when the command line names none.
import ./book { AssumptionId, Book, QuantityId }
import ./reader

const mechanics: [u8] = embed "../books/mechanics.book"

pub fn load() -> Book {
  reader.read_book(mechanics.utf8_lossy()) catch e {
    panic("the sample book is wrong: {e.message}")
  }
}

test "only the deliberate misprint is flagged" {
  flagged = load().formulas.filter(formula => formula.flaw is not none)
  expect flagged.map(formula => formula.name) == ["Pendulum, misprinted"]
}

test "each formula can be solved for all of its quantities" {
  expect load().formulas.all(formula => formula.solves_for == formula.quantities)
}

test "everything that can be picked is used by a formula" {
  book = load()
  for id: QuantityId, _ in book.quantities {
    expect book.formulas.any(formula => formula.solves_for.has(id))
  }

  for id: AssumptionId, _ in book.assumptions {
    expect book.formulas.any(formula => formula.assumes.has(id))
  }
}
