import ./worlds

// Things that a body can really do, each with all the assumptions that are true of it.
const situations = [
  ("a dropped stone", "no friction, starts from rest, constant acceleration, free fall"),
  ("a sledge on ice", "no friction, starts from rest, constant acceleration, down a slope"),
  ("a crate on a ramp", "sliding friction, starts from rest, constant acceleration, down a slope"),
  ("a crate on a gentler ramp", "sliding friction, steady speed, down a slope"),
  ("a satellite", "no friction, steady circle, in orbit"),
  ("a released pendulum", "no friction, starts from rest, small pendulum"),
  ("a released spring", "starts from rest, mass on a spring"),
]

// These aren't about the body, so they can hold whatever it does.
const surroundings = ["wave on a string", "still liquid"]

// Returns every set of the book's assumptions that has no declared conflict.
fn combinations(book: Book) -> List<List<AssumptionId>> {
  var sets: List<List<AssumptionId>> = [[]]
  for id: AssumptionId, _ in book.assumptions {
    sets += sets.map(set => set + [id]).filter(set => book.find_conflict(set) is none)
  }

  sets
}

fn can_happen(names: [Text]) -> Bool {
  situations.any(((_, holding)) => {
    names.all(name => surroundings.has(name) or holding.split_text(", ").has(name))
  })
}

test "no formula that has g goes with an orbit" {
  book = load()
  (gravity, orbit) = (worlds.quantity(book, "gravity"), worlds.assumption(book, "in orbit"))
  for formula in book.formulas.filter(one => one.quantities.has(gravity)) {
    expect formula.unless.has(orbit) or formula.assumes.any(id => book.conflicts(id, orbit))
  }
}

test "whatever a chain may assume at once is true of some real situation" {
  book = load()
  allowed = combinations(book).map(set => set.map(id => book.assumptions[id].name))
  expect allowed.filter(names => not can_happen(names)) == []
}
