// What a student has picked from a book: the quantities she has, and what she assumes.
import ./book { AssumptionId, Book, QuantityId }
import ./reading { is_well_read }

pub type Problem {
  pub readonly book: Frozen<Book>,
  pub readonly known: Set<QuantityId>,
  pub readonly assumed: Set<AssumptionId>,
}
  // So whatever is proved of reading a book holds of the one that's searched.
  claim is_well_read(@book.value)
  // Her own assumptions never conflict.
  claim every a in @assumed {
    every b in @assumed { not @book.conflicts(a, b) }
  }

// She starts with the book's constants.
pub fn Problem.new(book: Frozen<Book>) -> Problem {
  proved require is_well_read(book.value)
  claim result.assumed.is_empty()
  claim every id: QuantityId {
    result.known.has(id) == (book.quantities.get(Int(id)) is some(one) and one.value is not none)
  }

  var known = Set<QuantityId>()
  for id: QuantityId, quantity in book.quantities {
    if quantity.value is not none { known.add(id) }
  }

  Problem { book, known, assumed: Set() }
}

// Whether she has picked anything but constants.
pub fn Problem.has_picks(self) -> Bool {
  not @assumed.is_empty() or @known.any(id => @book.quantities[id].value is none)
}

pub fn Problem.toggle_quantity(edit self, id: QuantityId) {
  // It picks or drops no other quantity, even one with the same letter.
  claim every other: QuantityId {
    (@known.has(other) != (old @known).has(other)) == (other == id)
  }

  if not @known.swap_remove(id) { @known.add(id) }
}

// Picking an assumption drops those that conflict with it.
pub fn Problem.toggle_assumption(edit self, id: AssumptionId) {
  claim @assumed.has(id) != (old @assumed).has(id)
  claim every other: AssumptionId {
    other == id
      or @assumed.has(other) == ((old @assumed).has(other) and not @book.conflicts(id, other))
  }

  if @assumed.swap_remove(id) { return }
  @assumed = @assumed.filter(other => not @book.conflicts(id, other))
  @assumed.add(id)
}

// Returns the assumptions of hers that rule this one out.
pub fn Problem.rivals(self, id: AssumptionId) -> List<AssumptionId> {
  @assumed.keys().filter(picked => @book.conflicts(id, picked))
}

pub fn Problem.rules_out(self, id: AssumptionId) -> Bool {
  @assumed.any(picked => @book.conflicts(id, picked))
}
