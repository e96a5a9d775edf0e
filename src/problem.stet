// What a student has picked from a book: the quantities she has, and what she assumes.
import ./book { AssumptionId, Book, QuantityId }
import ./reading { inherits_conflicts, is_well_read }

pub type Problem {
  pub readonly book: Frozen<Book>,
  pub readonly known: Set<QuantityId>,
  pub readonly picked: Set<AssumptionId>,
  pub readonly assumed: Set<AssumptionId>,
}
  // So whatever is proved of reading a book holds of the one that's searched.
  claim is_well_read(@book.value)
  // She assumes just what she has picked, and what that implies.
  claim every id: AssumptionId {
    @assumed.has(id) == (any pick in @picked { @book.implications.covers(pick, id) })
  }
  // Her own assumptions never conflict.
  claim every a in @assumed {
    every b in @assumed { not @book.conflicts(a, b) }
  }

// She starts with the book's constants.
pub fn Problem.new(book: Frozen<Book>) -> Problem {
  proved require is_well_read(book.value)
  claim result.picked.is_empty() and result.assumed.is_empty()
  claim every id: QuantityId {
    result.known.has(id) == (book.quantities.get(Int(id)) is some(one) and one.value is not none)
  }

  var known = Set<QuantityId>()
  for id: QuantityId, quantity in book.quantities {
    if quantity.value is not none { known.add(id) }
  }

  Problem { book, known, picked: Set(), assumed: Set() }
}

// Whether she has picked anything but constants.
pub fn Problem.has_picks(self) -> Bool {
  not @assumed.is_empty() or @known.any(id => @book.quantities[id].value is none)
}

pub fn Problem.toggle_quantity(edit self, id: QuantityId) {
  // It picks or drops no other quantity, even one with the same letter.
  claim every other: QuantityId {
    (@known.has(other) != (old @known).has(other)) == (other == id)
  }

  if not @known.swap_remove(id) { @known.add(id) }
}

// Picking an assumption drops the picks that conflict with it.
pub fn Problem.toggle_assumption(edit self, id: AssumptionId) {
  claim @picked.has(id) != (old @picked).has(id)
  claim every other: AssumptionId {
    other == id
      or @picked.has(other) == ((old @picked).has(other) and not @book.conflicts(id, other))
  }

  if not @picked.swap_remove(id) {
    @picked = @picked.filter(other => not @book.conflicts(id, other))
    @picked.add(id)
  }

  prove every a in @picked {
    every b in @picked { not @book.conflicts(a, b) }
  }

  @assumed = @book.implications.with_implied(@picked.keys())
  proof implied_never_conflict(@book.value, @picked, @assumed)
}

// Returns the picks of hers that rule this assumption out.
pub fn Problem.rivals(self, id: AssumptionId) -> List<AssumptionId> {
  @picked.keys().filter(pick => @book.conflicts(id, pick))
}

// A pick has all the conflicts of what it implies, so only the picks need looking at.
pub fn Problem.rules_out(self, id: AssumptionId) -> Bool {
  claim result == (any one in @assumed { @book.conflicts(id, one) })

  @picked.any(pick => @book.conflicts(id, pick))
}

// If two of them conflicted, so would the picks that imply them.
proof fn implied_never_conflict(book: Book, picked: Set<AssumptionId>, assumed: Set<AssumptionId>) {
  require inherits_conflicts(book.implications, book.conflicting_pairs)
  require every a in picked {
    every b in picked { not book.conflicts(a, b) }
  }

  require every id in assumed {
    any pick in picked { book.implications.covers(pick, id) }
  }

  claim every a in assumed {
    every b in assumed { not book.conflicts(a, b) }
  }
}
