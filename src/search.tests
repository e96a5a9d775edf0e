import random
import ./books { assumption_entry, formula_entry, heated, mechanics, quantity, quantity_entries }
import ./reader
import ./worlds { Idea, Thing, World }

// Describes a chain as its formulas, and then what it assumes beyond her picks.
fn route(problem: Problem, wanted: Str, max_tries: Int = default_tries) -> Text {
  book = problem.book.value
  match find_chain(problem, Goal { wanted: quantity(book, wanted) }, max_tries) {
    :found(steps) => steps.map(step => book.formulas[step.formula].name).join(", ")
      + added_assumptions(problem, steps).map(id => " +{book.assumptions[id].name}").join("")
    :no_chain => "no chain"
    :gave_up => "gave up"
  }
}

test "a mass, a height and a time lead to a speed" {
  known = ["mass", "height", "time"]
  expect route(mechanics(known, ["no friction", "starts from rest"]), "speed")
    == "Speed after a descent from rest"
  for picks in [["free fall"][..], ["free fall", "no friction", "constant acceleration"]] {
    expect route(mechanics(known, picks), "speed")
      == "Acceleration of a fall, Height of a fall, Speed after a time"
  }

  expect route(mechanics(known, ["no friction"]), "speed")
    == "Speed after a descent from rest +starts from rest"
}

test "nothing is assumed against her picks" {
  expect route(mechanics(["mass", "height", "time"], ["sliding friction"]), "speed") == "no chain"
}

test "a pendulum's period isn't fed to a spring" {
  expect route(mechanics(["pendulum length", "mass"]), "spring constant") == "no chain"
  expect route(mechanics(["period", "mass"]), "spring constant")
    == "Frequency and period, Angular frequency, Bouncing on a spring +mass on a spring"
}

test "a mass on a spring isn't treated as if it fell" {
  expect route(mechanics(["height"], ["mass on a spring"]), "speed") == "no chain"
}

fn expect_only_zero_acceleration(problem: Problem) {
  book = problem.book.value
  skipped: List<FormulaId> = [books.formula(book, "a = 0")]
  expect route(problem, "acceleration") == "No acceleration"
  expect find_chain(problem, Goal { wanted: quantity(book, "acceleration"), skipped }) is :no_chain
}

test "a body at a steady speed isn't given a smooth slope's acceleration" {
  expect_only_zero_acceleration(mechanics(["slope angle"], ["steady speed", "down a slope"]))
}

test "a body at a steady speed isn't given a circle's acceleration" {
  expect_only_zero_acceleration(mechanics(["speed", "radius"], ["steady speed"]))
}

test "a car that starts from rest isn't taken to be falling" {
  car = mechanics(["speed", "distance"], ["constant acceleration", "starts from rest"])
  expect route(car, "acceleration") == "Starting from rest, Speed after a distance"
}

test "whatever she picks, no built-in chain has g in orbit" (seed: u64) {
  var rng = random.new(seed), problem = mechanics(["radius", "central mass"])
  book = problem.book.value
  (gravity, orbit) = (quantity(book, "gravity"), books.assumption(book, "in orbit"))
  for _ in 0..rng.below(8) {
    problem.toggle_quantity(QuantityId.at(book.quantities, rng.below(book.quantities.size)))
  }

  for _ in 0..rng.below(3) {
    problem.toggle_assumption(AssumptionId.at(book.assumptions, rng.below(book.assumptions.size)))
  }

  for wanted: QuantityId, _ in book.quantities {
    var goal = Goal { wanted }
    while find_chain(problem, goal) is :found(steps) and steps.last() is some(last) {
      if problem.assumed.has(orbit) or added_assumptions(problem, steps).has(orbit) {
        expect not steps.any(step => book.formulas[step.formula].quantities.has(gravity))
      }

      goal.skipped.push(last.formula)
    }

    expect find_chain(problem, goal) is not :gave_up
  }
}

test "a search that's cut short doesn't say that there's no chain" {
  expect route(mechanics(["pendulum length", "mass"]), "spring constant", max_tries: 1) == "gave up"
}

// A line of steps. Each needs one of several ways to itself, and there's one way too few.
fn crowded(steps: Int) -> Problem {
  var text = quantity_entries(List.filled_by(steps + 1, step => "x{step} m"))
  for step in 0..steps {
    for way in 1..steps {
      others = List.filled_by(steps, other => other).filter(other => other != step)
      rivals = others.map(other => "{other} by {way}")
      text.add(assumption_entry("{step} by {way}", "conflicts: {rivals.join(",")}"))
      text.add(formula_entry("x{step + 1} = x{step}", "assumes: {step} by {way}"))
    }
  }

  books.pick(reader.read_book(text), ["x0"])
}

test "it makes hundreds of tries before it gives up, but not thousands" {
  // These take between 200 and 300, and between 1,000 and 1,500.
  expect route(crowded(5), "x5") == "no chain"
  expect route(crowded(6), "x6") == "gave up"
}

test "the sample book needs few tries" {
  names = mechanics([]).book.quantities.map(one => one.name)
  for start in 0..names.size - 3 {
    problem = mechanics(["mass", "time"] + names[start..start + 3].map(name => name[..]))
    for wanted in names { expect route(problem, wanted, max_tries: 50) != "gave up" }
  }
}

test "the first way to a quantity is given up if it blocks a later step" {
  world = World {
    laws: [
      worlds.Law { solved: [:a, :b], canceled: none, assumes: [:x], is_flawed: false },
      worlds.Law { solved: [:a, :b], canceled: none, assumes: [:y], is_flawed: false },
      worlds.Law { solved: [:b, :c], canceled: none, assumes: [:z], is_flawed: false },
    ],
    clashes: [(:z, :x)],
    known: [:a],
    assumed: [],
  }

  expect route(world.problem(), "c") == "Law, Law +y +z"
}

test "and a later step is done another way if the first can't be" {
  (kept, dropped) = each((worlds.Idea.x, worlds.Idea.z), (:z, :x))
  world = World {
    laws: [
      worlds.Law { solved: [:a, :b], canceled: none, assumes: [kept], is_flawed: false },
      worlds.Law { solved: [:b, :c], canceled: none, assumes: [dropped], is_flawed: false },
      worlds.Law { solved: [:b, :c], canceled: none, assumes: [:y], is_flawed: false },
    ],
    clashes: [(:z, :x)],
    known: [:a],
    assumed: [],
  }

  expect route(world.problem(), "c") == "Law, Law +{kept.name} +y"
}

test "a formula isn't chained with an assumption that rules it out, in either order" {
  expect route(heated(["x"]), "y") == "Cool law"
  expect route(heated(["x"], ["hot"]), "y") == "no chain"
  expect route(heated(["x"]), "z") == "no chain" and route(heated(["z"]), "x") == "no chain"
  expect route(heated(["y"]), "z") == "Hot law +hot"
}

fn law(solved: [Thing], assumes: [Idea], unless: [Idea] = []) -> worlds.Law {
  worlds.Law { solved, canceled: none, assumes, is_flawed: false, unless }
}

fn from_a(laws: [worlds.Law]) -> Problem {
  World { laws, clashes: [], known: [:a], assumed: [] }.problem()
}

test "either the formula or the assumption gives way, whichever has another way round" {
  clashing = [law([:a, :b], [], unless: [:x]), law([:b, :c], [:x])]
  expect route(from_a(clashing + [law([:a, :b], [:y])]), "c") == "Law, Law +y +x"
  expect route(from_a(clashing + [law([:b, :c], [:y])]), "c") == "Law, Law +y"
}

test "two assumptions are spared, even if neither could be alone" {
  problem =
    from_a([law([:a, :b], [:x, :y]), law([:a, :b], [], unless: [:x, :y]), law([:b, :c], [:z])])

  expect route(problem, "c") == "Law, Law +z"
}

test "it agrees with trying every set of assumptions" (seed: u64) {
  world = worlds.generate(seed)
  problem = world.problem()
  for wanted in Thing.all {
    outcome = find_chain(problem, Goal { wanted: quantity(problem.book.value, wanted.name) })
    :found(steps) = outcome else {
      expect outcome is :no_chain and not world.reaches_somehow(wanted)
      continue
    }

    ideas = steps.flat_map(step => world.laws[Int(step.formula)].assumes) + world.assumed
    expect world.accepts(problem.book.value, steps, wanted) and world.is_consistent(ideas)
    expect steps.all(step => world.laws[Int(step.formula)].holds_with(ideas))
    for added in ideas.filter(idea => not world.assumed.has(idea)) {
      expect not world.reaches_somehow(wanted, ideas.filter(idea => idea != added))
    }
  }
}

// Returns each chain that n would show, in order.
fn every_chain(problem: Problem, wanted: QuantityId) -> List<List<Step>> {
  var goal = Goal { wanted }, chains = List<List<Step>>()
  while find_chain(problem, goal) is :found(steps) and steps.last() is some(last) {
    expect not goal.skipped.has(last.formula)
    goal.skipped.push(last.formula)
    chains.push(steps)
  }

  chains
}

fn check_fixed_things(world: World) {
  problem = world.problem()
  (book, hers) = (problem.book.value, world.holding())
  for wanted in Thing.all.filter(thing => not world.known.has(thing)) {
    chains = every_chain(problem, quantity(book, wanted.name))
    expect chains.is_empty() == not world.reaches_somehow(wanted)
    for at, one in world.laws {
      is_shown = chains.any(steps => Int(steps[steps.size - 1].formula) == at)
      expect is_shown or not world.can_end_with(one, wanted)
    }

    for at, steps in chains {
      laws = steps.map(step => world.laws[Int(step.formula)])
      ideas = world.holding(laws.flat_map(one => one.assumes))
      expect world.accepts(book, steps, wanted) and world.is_consistent(ideas)
      expect laws.all(one => one.holds_with(ideas))
      if at == 0 {
        expect ideas.all(idea => hers.has(idea)) == world.reaches(wanted, hers)
      }

      for added in ideas.filter(idea => at == 0 and not hers.has(idea)) {
        expect not world.reaches_somehow(wanted, ideas.filter(idea => idea != added))
      }

      for number, step in steps {
        thing = Thing.from_name(book.quantities[step.gives].name) else panic("it's a thing")
        expect laws[number].fixes(thing, ideas) == world.is_fixed(thing, ideas)
      }
    }
  }
}

test "no chain works out what's fixed, and no quantity loses its chain" (seed: u64) {
  check_fixed_things(worlds.generate_with_fixers(seed))
}

test "and so it is when one assumption implies another" (seed: u64) {
  check_fixed_things(worlds.generate_with_implications(seed))
}

// Describes each chain from a as its laws' positions, and then what it adds.
fn routes(laws: [worlds.Law], wanted: Str, assumed: [Idea] = []) -> List<Text> {
  problem = World { laws, clashes: [], known: [:a], assumed }.problem()
  book = problem.book.value
  every_chain(problem, quantity(book, wanted)).map(steps => {
    steps.map(step => "{Int(step.formula)}").join(" ")
      + added_assumptions(problem, steps).map(id => " +{book.assumptions[id].name}").join("")
  })
}

test "a formula that's flagged, is ruled out or has another quantity fixes nothing" {
  fixer = each(
    worlds.Law { ..law([:b], []), is_flawed: true },
    law([:b], [], unless: [:x]),
    worlds.Law { ..law([:b], []), canceled: :a },
  )
  expect routes([law([:a, :b], []), fixer], "b", assumed: [:x])[0] == "0"
  expect routes([law([:a, :b], [:x]), fixer], "b").has("0 +x")
}

test "a step that's dropped may take an assumption with it, and so fix something else" {
  laws = [
    law([:a, :b], [:x]),
    law([:a, :c], []),
    law([:b, :c, :d], [:y]),
    law([:b], [:y]),
    law([:c], [:y], unless: [:x]),
  ]

  problem = from_a(laws)
  book = problem.book.value
  goal = Goal { wanted: quantity(book, "d") }
  steps = chain.derive(book, problem.known, book.formula_ids(), goal.wanted) else panic("no chain")
  expect steps.map(step => Int(step.formula)) == [0, 1, 2]
  expect mend(problem, goal, steps).map(step => Int(step.formula)) == [3, 4, 2]
}

test "after a fixing formula, n shows the others that fix it, and no other way" {
  laws = [law([:a, :b], []), law([:b], [:x]), law([:b], [:x]), law([:b], [:x, :y])]
  expect routes(laws, "b", assumed: [:x]) == ["1", "2", "3 +y"]
  expect routes(laws, "b") == ["0", "1 +x", "2 +x", "3 +x +y"]
}

test "or it takes a route without the assumption that fixes it" {
  laws = [law([:c], [:x]), law([:a, :b], [:x]), law([:a, :b], [:y]), law([:b, :c], [])]
  expect routes(laws, "c") == ["0 +x", "2 3 +y"]
}

test "or one with an assumption that rules the fixing formula out" {
  fixed = [law([:c], [], unless: [:x]), law([:a, :c], [])]
  expect routes(fixed, "c") == ["0"]
  expect routes(fixed + [law([:a, :c], [:x])], "c") == ["0", "2 +x"]

  by_way_of_b = [law([:b, :c], []), law([:a, :b], [], unless: [:x]), law([:a, :b], [:x])]
  expect routes(fixed[..] + by_way_of_b, "c") == ["0", "4 2 +x"]
}

test "a fixing formula that many assumptions rule out takes few tries" {
  names = List.filled_by(20, at => "case {at}")
  text = quantity_entries(["p", "q"])
    + names.map(name => assumption_entry(name)).join("")
    + formula_entry("q = 0", "unless: {names.join(",")}")
    + formula_entry("q = p")
  problem = books.pick(reader.read_book(text), ["p"])
  book = problem.book.value
  goal = Goal { wanted: quantity(book, "q"), skipped: book.formula_ids()[..1] }
  expect find_chain(problem, goal, max_tries: 100) is :no_chain
}

test "whatever she picks, a body at rest has no other speed to start with" (seed: u64) {
  var rng = random.new(seed), problem = mechanics([])
  book = problem.book.value
  for _ in 0..rng.below(8) {
    problem.toggle_quantity(QuantityId.at(book.quantities, rng.below(14)))
  }

  for _ in 0..rng.below(4) {
    problem.toggle_assumption(AssumptionId.at(book.assumptions, rng.below(7)))
  }

  (initial, rest) = (quantity(book, "initial speed"), books.assumption(book, "starts from rest"))
  for wanted: QuantityId, _ in book.quantities {
    for steps in every_chain(problem, wanted) {
      if problem.assumed.has(rest) or added_assumptions(problem, steps).has(rest) {
        for step in steps.filter(step => step.gives == initial) {
          expect book.formulas[step.formula].equation.text == "u = 0"
        }
      }
    }
  }
}
