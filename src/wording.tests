import ./books { mechanics }
import ./worlds { Law, Thing, World }

test "a formula says what it gives, or what stands in the way" {
  problem = mechanics(["mass", "height", "weight"], ["no friction"])
  for (name, expected) in [
    ("Potential energy", "gives potential energy"),
    ("Weight", "checks what you have"),
    ("Momentum", "needs momentum or speed"),
    ("Average power", "needs 2 of power, work, time"),
    ("Height of a drop", "gives time, assuming free fall and starts from rest"),
    ("Sliding friction", "ruled out by no friction"),
    ("Pendulum, misprinted", "flagged: doesn't balance"),
  ] {
    formula = problem.book.formulas[books.formula(problem.book.value, name)]
    expect status(problem, Map(), formula) == expected
  }
}

test "it's said to be ruled out just when its standing is, and by something that does it" (
  seed: u64,
) {
  world = each(worlds.generate(seed), worlds.generate_with_implications(seed))
  problem = world.problem()
  for at, formula in problem.book.formulas {
    law = world.laws[at]
    culprits = world.holding().filter(idea => {
      not law.is_flawed and (law.unless.has(idea) or not world.is_consistent(law.assumes + [idea]))
    })

    expect (shortlist.standing(problem, formula) is :ruled_out) == not culprits.is_empty()
    expect match status(problem, Map(), formula).strip_prefix("ruled out by ") {
      some(named) => culprits.any(idea => idea.name == named)
      none => culprits.is_empty()
    }
  }
}

test "a quantity that cancels is never offered as the answer" {
  law = Law { solved: [:a, :b], canceled: :c, assumes: [], is_flawed: false }
  cases: List<(List<Thing>, Text)> = [
    ([:a, :b], "needs c"),
    ([:a], "needs c"),
    ([], "needs 2 more quantities"),
  ]

  for (known, expected) in cases {
    problem = World { laws: [law], clashes: [], known, assumed: [] }.problem()
    expect status(problem, Map(), problem.book.formulas[0]) == expected
  }
}

test "a definition has the unit, and a constant's value" {
  book = mechanics([]).book
  gravity = book.quantities[books.quantity(book.value, "gravity")]
  expect definition(gravity, gravity.number)
    .starts_with("g is gravity (9.81 m/s²). The acceleration")
}
