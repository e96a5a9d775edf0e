import ./books { mechanics }
import ./worlds

fn listed(problem: Problem, wanted: Standing) -> List<Text> {
  narrowed(problem)
    .map(id => problem.book.formulas[id])
    .filter(formula => standing(problem, formula) == wanted)
    .map(formula => formula.name)
}

test "a mass, a height and a time, with no friction" {
  problem = mechanics(["mass", "height", "time"], ["no friction"])
  expect listed(problem, :gives_new) == ["Weight", "Potential energy"]
  expect listed(problem, :lacks_one).has("Kinetic energy")                   // It lacks a quantity.
  expect listed(problem, :lacks_one).has("Speed after a descent from rest")  // And an assumption.
  expect listed(problem, :flagged).is_empty()
}

test "a tension is no use as a period" {
  expect listed(mechanics(["period"]), :gives_new) == ["Frequency and period"]
  expect listed(mechanics(["tension"]), :gives_new).is_empty()
}

test "a misprint is listed as flagged, and not as usable" {
  problem = mechanics(["pendulum length"], ["small pendulum"])
  expect listed(problem, :gives_new) == ["Pendulum"]
  expect listed(problem, :flagged) == ["Pendulum, misprinted"]
}

test "the list has just the formulas that are at most one pick from usable" (seed: u64) {
  world = each(worlds.generate(seed), worlds.generate_with_implications(seed))
  problem = world.problem()
  list = narrowed(problem)
  for id: FormulaId, formula in problem.book.formulas {
    law = world.laws[Int(id)]
    expect list.count(other => other == id) == if world.is_close(law) { 1 } else { 0 }
    expect standing(problem, formula).is_usable() == (world.can_use(law) and not law.is_flawed)
    expect (standing(problem, formula) is :flagged) == law.is_flawed
  }

  expect list.map(id => Int(standing(problem, problem.book.formulas[id]))).is_sorted()
}
