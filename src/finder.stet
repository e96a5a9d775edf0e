// Finds quantities, assumptions and formulas by a few letters of their names.
import unicode
import ./book { AssumptionId, Book, FormulaId, QuantityId }
import ./entries
import ./page { Topic }

pub data Match { topic: Topic, title: Text }

// A quantity whose symbol is just what she typed comes first, and then the rest in the book's
// order.
pub fn find(book: Book, typed: Str) -> List<Match> {
  wanted = entries.standard_spelling(unicode.trim(typed))
  key = unicode.name_key(wanted)
  var by_symbol = List<Match>(), by_name = List<Match>()
  for id: QuantityId, quantity in book.quantities {
    found = Match { topic: :quantity(id), title: "{quantity.symbol.pad_end(2)} {quantity.name}" }
    if quantity.symbol == wanted {
      by_symbol.push(found)
    } else if fits(quantity.name, key) {
      by_name.push(found)
    }
  }

  for id: AssumptionId, assumption in book.assumptions {
    if fits(assumption.name, key) {
      by_name.push(Match { topic: :assumption(id), title: "Assumption: {assumption.name}" })
    }
  }

  for id: FormulaId, formula in book.formulas {
    if fits(formula.name, key) {
      by_name.push(Match { topic: :formula(id), title: "Formula: {formula.name}" })
    }
  }

  by_symbol + by_name
}

fn fits(name: Str, key: Str) -> Bool { unicode.name_key(name).contains(key) }
