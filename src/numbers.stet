// The numbers of the quantities that she has picked. They're kept out of the Problem, so the list
// and the search can't see them.
import ./book { Formula, QuantityId }
import ./evaluation { Letters }
import ./problem { Problem }
import ./real { Real }

// They're in SI units.
pub type Numbers = Map<QuantityId, Real>

pub spec fn are_all_picked(numbers: Numbers, problem: Problem) -> Bool {
  every id, _ in numbers { problem.known.has(id) }
}

// Returns what there is before she types any, which is the values of the constants.
pub fn from_book(problem: Problem) -> Numbers {
  claim are_all_picked(result, problem)

  var numbers: Numbers = Map()
  for id in problem.known { forget_typed(edit numbers, problem, id) }

  numbers
}

// A constant that's picked goes back to its book's value.
pub fn forget_typed(edit numbers: Numbers, problem: Problem, id: QuantityId) {
  claim identical(
    numbers.get(id),
    if problem.known.has(id) { problem.book.quantities[id].number } else { none },
  )
  claim every other: QuantityId {
    other == id or identical(numbers.get(other), (old numbers).get(other))
  }

  _ = numbers.swap_remove(id)
  if problem.known.has(id) and problem.book.quantities[id].number is some(value) {
    numbers[id] = value
  }
}

// Returns a formula's numbers by their letters, for its equation. It leaves out any that has none.
pub fn by_letter(formula: Formula, number_of: fn(QuantityId) -> Real?) -> Letters {
  var letters: Letters = Map()
  for letter, id in formula.meanings {
    if number_of(id) is some(number) { letters[letter] = number }
  }

  letters
}
