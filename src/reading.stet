// What it means for a book to have been read correctly, for claims to use. None of this runs.
import unicode
import ./balance
import ./book { Assumption, AssumptionId, Book, Formula, Quantity, QuantityId }
import ./chain { Step }
import ./dimension { Dimension }
import ./entries { Entry, Field }
import ./exact { balances }
import ./expression { has_letter }
import ./implications { Implications }
import ./rules { can_be_followed, has_after }

// Each symbol in the equation stands for a quantity of its own, and the formula has no others.
pub spec fn lists_its_quantities(formula: Formula) -> Bool {
  every letter: Text {
    formula.meanings.has(letter) == has_letter(formula.equation, letter)
  }
    and every _, id in formula.meanings { formula.quantities.has(id) }
    and every id in formula.quantities {
      any _, meant in formula.meanings { meant == id }
    }
    and every letter, id in formula.meanings {
      every other, meant in formula.meanings { (other == letter) == (meant == id) }
    }
}

// It can be solved for just those of its quantities that don't cancel.
pub spec fn lists_its_answers(formula: Formula) -> Bool {
  every id in formula.solves_for { formula.quantities.has(id) }
    and every letter, id in formula.meanings {
      if balance.cancels(formula.equation, letter) returns is_canceled {
        formula.solves_for.has(id) != is_canceled
      }
    }
}

// Its equation balances, if each letter has the dimension of the quantity that it stands for.
pub spec fn is_balanced(quantities: [Quantity], formula: Formula) -> Bool {
  any dimensions: Map<Text, Dimension> {
    balances(formula.equation, dimensions) and every letter, id in formula.meanings {
      quantities.get(Int(id)) is some(quantity) and dimensions.get(letter) == quantity.dimension
    }
  }
}

pub spec fn matches_its_equation(quantities: [Quantity], formula: Formula) -> Bool {
  opaque
  lists_its_quantities(formula)
    and lists_its_answers(formula)
    and if formula.flaw is none { is_balanced(quantities, formula) }
}

pub spec fn has_no_repeats(formula: Formula) -> Bool {
  formula.quantities.all_distinct(id => id) and formula.assumes.all_distinct(id => id)
}

// Nothing that it assumes or implies is in its `unless`.
pub spec fn never_rules_itself_out(implications: Implications, formula: Formula) -> Bool {
  every id in formula.unless {
    every one in formula.assumes { not implications.covers(one, id) }
  }
}

// What the list relies on, to count the picks that a formula lacks.
pub spec fn is_well_formed(implications: Implications, formula: Formula) -> Bool {
  has_no_repeats(formula) and never_rules_itself_out(implications, formula)
}

// It rests on just what it assumes, and what that implies.
pub spec fn lists_what_is_implied(implications: Implications, formula: Formula) -> Bool {
  opaque
  every id: AssumptionId {
    formula.rests_on.has(id) == (any one in formula.assumes { implications.covers(one, id) })
  }
}

// All that's implied is one of the book's `count` assumptions.
pub spec fn stays_below(implications: Implications, count: Int) -> Bool {
  every a: AssumptionId {
    every b: AssumptionId {
      if implications.has(a, b) { 0 <= Int(b) < count }
    }
  }
}

// An assumption has all the conflicts of those that it implies, and none with itself.
pub spec fn inherits_conflicts(
  implications: Implications,
  pairs: Set<(AssumptionId, AssumptionId)>,
) -> Bool {
  opaque
  every pair in pairs {
    every a: AssumptionId {
      every b: AssumptionId {
        if implications.covers(a, pair.0) and implications.covers(b, pair.1) {
          a != b and pairs.has((a, b))
        }
      }
    }
  }
}

pub proof fn inherits_one_more(
  implications: Implications,
  before: Set<(AssumptionId, AssumptionId)>,
  after: Set<(AssumptionId, AssumptionId)>,
  id: AssumptionId,
  rival: AssumptionId,
) {
  require every pair: (AssumptionId, AssumptionId) {
    after.has(pair)
      == (before.has(pair)
        or (implications.covers(pair.0, id) and implications.covers(pair.1, rival)))
  }

  require every a: AssumptionId {
    not (implications.covers(a, id) and implications.covers(a, rival))
  }

  claim if inherits_conflicts(implications, before) { inherits_conflicts(implications, after) }

  prove every a: AssumptionId {
    every b: AssumptionId {
      every c: AssumptionId {
        if implications.covers(a, b) and implications.covers(b, c) { implications.covers(a, c) }
      }
    }
  }
}

pub spec fn is_well_read(book: Book) -> Bool {
  inherits_conflicts(book.implications, book.conflicting_pairs) and every formula in book.formulas {
    matches_its_equation(book.quantities, formula)
      and is_well_formed(book.implications, formula)
      and lists_what_is_implied(book.implications, formula)
      and every id in formula.rests_on { 0 <= Int(id) < book.assumptions.size }
  }
}

// No other quantity in the book has this symbol.
pub spec fn is_only_one_written(quantities: [Quantity], letter: Str, id: QuantityId) -> Bool {
  0 <= Int(id) < quantities.size
    and every at, quantity in quantities { (quantity.symbol == letter) == (at == Int(id)) }
}

// An item of a `where:` line, such as "T = period", is about this letter.
pub spec fn is_about(item: Field, letter: Str) -> Bool {
  unicode.trim(item.text.cut('=').0) == letter
}

// The name after its = is this quantity's.
pub spec fn gives_meaning(quantities: [Quantity], item: Field, id: QuantityId) -> Bool {
  item.text.cut('=').1 is some(name)
    and quantities.get(Int(id)) is some(quantity)
    and unicode.name_key(name) == unicode.name_key(quantity.name)
}

// A letter means what `where:` says. If that says nothing, only one quantity can be meant.
pub spec fn is_meant(quantities: [Quantity], stated: [Field], letter: Str, id: QuantityId) -> Bool {
  every item in stated {
    if is_about(item, letter) { gives_meaning(quantities, item, id) }
  }
    and (any item in stated { is_about(item, letter) }
      or is_only_one_written(quantities, letter, id))
}

pub spec fn is_called(assumptions: [Assumption], id: AssumptionId, name: Field) -> Bool {
  assumptions.get(Int(id)) is some(assumption)
    and unicode.name_key(assumption.name) == unicode.name_key(name.text)
}

// These are just the assumptions that the names call for.
pub spec fn are_called(assumptions: [Assumption], ids: [AssumptionId], names: [Field]) -> Bool {
  every name in names {
    any id in ids { is_called(assumptions, id, name) }
  }
    and every id in ids {
      any name in names { is_called(assumptions, id, name) }
    }
}

pub spec fn is_recorded(book: Book, name: Field, rival: Field) -> Bool {
  any a: AssumptionId {
    is_called(book.assumptions, a, name) and any b: AssumptionId {
      is_called(book.assumptions, b, rival) and book.conflicting_pairs.has((a, b))
    }
  }
}

pub spec fn has_conflicts_of(book: Book, entry: Entry) -> Bool {
  if entry.items("conflicts") returns rivals {
    every rival in rivals { is_recorded(book, entry.name, rival) }
  }
}

// The entry is `a`'s, and its `implies` line names `b`.
pub spec fn declares(
  assumptions: [Assumption],
  entry: Entry,
  a: AssumptionId,
  b: AssumptionId,
) -> Bool {
  entry.kind is :assumption
    and is_called(assumptions, a, entry.name)
    and if entry.items("implies") returns names {
      any name in names { is_called(assumptions, b, name) }
    }
}

pub spec fn is_stated(
  assumptions: [Assumption],
  implications: Implications,
  name: Field,
  implied: Field,
) -> Bool {
  any a: AssumptionId {
    is_called(assumptions, a, name) and any b: AssumptionId {
      is_called(assumptions, b, implied) and implications.states(a, b)
    }
  }
}

// Each implication that the entries declare is stated, and no other is.
pub spec fn has_implications_of(
  assumptions: [Assumption],
  implications: Implications,
  all: [Entry],
) -> Bool {
  opaque
  every entry in all {
    if entry.kind is :assumption {
      if entry.items("implies") returns names {
        every name in names { is_stated(assumptions, implications, entry.name, name) }
      }
    }
  }
    and every a: AssumptionId {
      every b: AssumptionId {
        if implications.states(a, b) {
          any entry in all { declares(assumptions, entry, a, b) }
        }
      }
    }
}

// The formula's letters mean what the entry says, and so do its `assumes` and its `unless`.
pub spec fn is_read_from(
  quantities: [Quantity],
  assumptions: [Assumption],
  formula: Formula,
  entry: Entry,
) -> Bool {
  opaque
  entry.fields.get("equation") is some(written)
    and formula.equation.text == written.text
    and if entry.items("where") returns stated {
      every letter, id in formula.meanings { is_meant(quantities, stated, letter, id) }
    }
    and if entry.items("assumes") returns names { are_called(assumptions, formula.assumes, names) }
    and if entry.items("unless") returns names { are_called(assumptions, formula.unless, names) }
}

// The book has every conflict that's declared, and just the implications and formulas that are
// written.
pub spec fn follows_entries(book: Book, all: [Entry]) -> Bool {
  written = all.filter(entry => entry.kind is :formula)
  every entry in all {
    if entry.kind is :assumption { has_conflicts_of(book, entry) }
  }
    and has_implications_of(book.assumptions, book.implications, all)
    and book.formulas.size == written.size
    and every at, formula in book.formulas {
      is_read_from(book.quantities, book.assumptions, formula, written[at])
    }
}

// What a chain's claims come to, in terms of the equations themselves. Each step's equation
// balances, and has a symbol for what it gives. All its other symbols are known by then.
pub proof fn steps_fit_their_equations(book: Book, known: Set<QuantityId>, steps: [Step], at: Int) {
  require is_well_read(book), can_be_followed(book, known, steps), 0 <= at < steps.size
  claim book.formulas.get(Int(steps[at].formula)) is some(formula)
    and is_balanced(book.quantities, formula)
    and any letter, id in formula.meanings {
      has_letter(formula.equation, letter) and id == steps[at].gives
    }
    and every letter: Text {
      if has_letter(formula.equation, letter) {
        formula.meanings.get(letter) is some(id)
          and (id == steps[at].gives or has_after(known, steps, at, id))
      }
    }
}
