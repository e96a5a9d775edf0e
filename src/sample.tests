import ./amounts
import ./books
import ./situations

// Returns every set of the book's assumptions that has no declared conflict.
fn combinations(book: Book) -> List<List<AssumptionId>> {
  var sets: List<List<AssumptionId>> = [[]]
  for id: AssumptionId, _ in book.assumptions {
    sets += sets.map(set => set + [id]).filter(set => book.find_conflict(set) is none)
  }

  sets
}

test "no formula that has g goes with an orbit" {
  book = load()
  (gravity, orbit) = (books.quantity(book, "gravity"), books.assumption(book, "in orbit"))
  for formula in book.formulas.filter(one => one.quantities.has(gravity)) {
    expect formula.unless.has(orbit) or formula.assumes.any(id => book.conflicts(id, orbit))
  }
}

test "whatever a chain may assume at once is true of some real situation" {
  book = load()
  allowed = combinations(book).map(set => set.map(id => book.assumptions[id].name))
  real = situations.all().map(situation => Set.of(situation.holding))
  expect allowed.filter(names => not real.any(holding => names.all(name => holding.has(name))))
    == []
}

test "only nine quantities may be negative, and only the slope angle has a greatest value" {
  all = load().quantities
  expect all.filter(one => one.range.least is none).map(one => one.name).join(", ")
    == "height, acceleration, net force, work, potential energy, power, impulse, stretch, tension"
  expect all.all(one => one.range.least?.is_zero() != false)
  expect all.filter(one => one.range.greatest is not none).map(one => amounts.write_range(one))
    == ["from 0 rad (0°) to 1.571 rad (90°)"]
}
