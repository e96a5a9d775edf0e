// What it means for a book to have been read correctly, for claims to use. None of this runs.
import ./balance
import ./book { Book, Formula, Quantity, QuantityId }
import ./chain { Step }
import ./dimension { Dimension }
import ./exact { balances }
import ./expression { has_letter }
import ./rules { can_be_followed, has_after }

// Each symbol in the equation stands for a quantity of its own, and the formula has no others.
pub spec fn lists_its_quantities(formula: Formula) -> Bool {
  every letter: Text {
    formula.meanings.has(letter) == has_letter(formula.equation, letter)
  }
    and every _, id in formula.meanings { formula.quantities.has(id) }
    and every id in formula.quantities {
      any _, meant in formula.meanings { meant == id }
    }
    and every letter, id in formula.meanings {
      every other, meant in formula.meanings { (other == letter) == (meant == id) }
    }
    and formula.quantities.all_distinct(id => id)
}

// It can be solved for just those of its quantities that don't cancel.
pub spec fn lists_its_answers(formula: Formula) -> Bool {
  every id in formula.solves_for { formula.quantities.has(id) }
    and every letter, id in formula.meanings {
      if balance.cancels(formula.equation, letter) returns is_canceled {
        formula.solves_for.has(id) != is_canceled
      }
    }
}

// Its equation balances, if each letter has the dimension of the quantity that it stands for.
pub spec fn is_balanced(quantities: [Quantity], formula: Formula) -> Bool {
  any dimensions: Map<Text, Dimension> {
    balances(formula.equation, dimensions) and every letter, id in formula.meanings {
      quantities.get(Int(id)) is some(quantity) and dimensions.get(letter) == quantity.dimension
    }
  }
}

pub spec fn matches_its_equation(quantities: [Quantity], formula: Formula) -> Bool {
  lists_its_quantities(formula)
    and lists_its_answers(formula)
    and if formula.flaw is none { is_balanced(quantities, formula) }
}

pub spec fn is_well_read(book: Book) -> Bool {
  every formula in book.formulas {
    matches_its_equation(book.quantities, formula)
      and every id in formula.assumes { 0 <= Int(id) < book.assumptions.size }
  }
}

// What a chain's claims come to, in terms of the equations themselves. Each step's equation
// balances, and has a symbol for what it gives. All its other symbols are known by then.
pub proof fn steps_fit_their_equations(book: Book, known: Set<QuantityId>, steps: [Step], at: Int) {
  require is_well_read(book), can_be_followed(book, known, steps), 0 <= at < steps.size
  claim book.formulas.get(Int(steps[at].formula)) is some(formula)
    and is_balanced(book.quantities, formula)
    and any letter, id in formula.meanings {
      has_letter(formula.equation, letter) and id == steps[at].gives
    }
    and every letter: Text {
      if has_letter(formula.equation, letter) {
        formula.meanings.get(letter) is some(id)
          and (id == steps[at].gives or has_after(known, steps, at, id))
      }
    }
}
