import ./books { mechanics, quantity }
import ./problem { Problem }
import ./worlds { Thing }

fn route(problem: Problem, formulas: [Str], wanted: Str) -> Text? {
  book = problem.book.value
  allowed = formulas.map(name => books.formula(book, name))
  steps = try derive(book, problem.known, allowed, quantity(book, wanted))
  steps.map(step => book.quantities[step.gives].name).join(", ")
}

const by_energy = ["Kinetic energy", "Weight", "Energy is conserved", "Potential energy"]

test "steps come in the order that they can be done, with no detours" {
  expect route(mechanics(["mass", "height"]), by_energy, "speed")
    == "potential energy, kinetic energy, speed"
  expect route(mechanics(["weight", "speed"]), by_energy, "height")
    == "mass, kinetic energy, potential energy, height"
}

test "formulas that need each other's answers give nothing" {
  expect route(mechanics(["height"]), by_energy, "speed") is none
}

test "a known quantity takes no steps" {
  expect route(mechanics(["mass"]), by_energy, "mass") == ""
}

test "an unbalanced formula is never used" {
  expect route(mechanics(["pendulum length"]), ["Pendulum"], "period") == "period"
  expect route(mechanics(["pendulum length"]), ["Pendulum, misprinted"], "period") is none
}

test "a quantity doesn't stand in for another with its letter" {
  expect route(mechanics(["tension"]), ["Frequency and period"], "frequency") is none
  expect route(mechanics(["mass"]), ["Weight", "Work from rest"], "kinetic energy") is none
}

test "it finds sound steps just when a plain search gets there" (seed: u64) {
  // What rules a formula out is the search's business.
  var world = worlds.generate(seed)
  for edit law in world.laws { law.unless = [] }
  problem = world.problem()
  book = problem.book.value
  allowed = book.formula_ids()
  for wanted in Thing.all {
    found = derive(book, problem.known, allowed, quantity(book, wanted.name))
    expect (found is not none) == world.reaches(wanted, worlds.Idea.all)
    if found is some(steps) { expect world.accepts(book, steps, wanted) }
  }
}
