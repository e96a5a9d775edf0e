import random
import ./amounts
import ./book { FormulaId }
import ./books
import ./figures
import ./sample
import ./situations

// Returns each step's values, and then any gap.
fn worked_through(equations: [Text]) -> List<Text> {
  (book, steps) = books.chain_of(equations)
  work_out(book, Map(), steps).map(worked => {
    gap = worked.gap.map(one => "{one.cause.name}({book.quantities[one.quantity].name})")
    (worked.values.map(value => figures.write(value)) + [gap].filter_map(one => one)).join(" ")
  })
}

test "each value goes through the later steps by itself" {
  expect worked_through(["q: q² = 4", "r: r = q", "z: z = q r + q"]) == ["−2 2", "−2 2", "2 6"]
  expect worked_through(["q: q² = 4", "r: r = 3 q", "s: s = 1 / q", "z: z = r s"])[3] == "3"
}

test "values that have nothing to do with each other go together in every way" {
  expect worked_through(["q: q² = 4", "r: r² = 1", "z: z = q + r"])[2] == "−3 −1 1 3"
}

test "a value that nothing fits drops out of the steps that need that, and only those" {
  expect worked_through(["q: q² = 16", "r: r = √(q)", "s: s = q + 1", "z: z = r + s"])
    == ["−4 4", "2", "−3 5", "7"]
  expect worked_through(["q: q² = −1", "r: r = 2", "z: z = q + r"])
    == ["no_fit(q)", "2", "no_fit(q)"]
  expect worked_through(["q: q² = 1", "r: r = √(q)", "s: s = √(−q)", "z: z = r + s"])
    == ["−1 1", "1", "1", "no_fit(z)"]
}

test "a branch that isn't settled is never passed over" {
  expect worked_through(["q: q² = 1", "r: (q − 1) r = 2 q − 2", "z: z = r + q"])
    == ["−1 1", "2 unsettled(r)", "1 unsettled(r)"]
  expect worked_through(["q: q² = 1", "r: (q − 1) r = 2 q − 2", "z: z² = −r"])[2] == "unsettled(r)"
}

test "a step may have eight values from all its branches, but not nine" {
  three: List<Text> = ["a: a² = 1", "b: b² = 4", "c: c² = 16"]
  expect worked_through(three + ["z: z = a + b + c"])[3] == "−7 −5 −3 −1 1 3 5 7"
  expect worked_through(three + ["z: z² = (a + b + c + 7)²", "y: y = z²", "w: w = a"])[3..]
    == ["too_hard(z)", "too_hard(z)", "−1 1"]
}

test "a long chain of steps that each have two values doesn't double at every one" {
  var signs: List<Text> = [], products: List<Text> = ["p0: p0 = 1"]
  for at in 1..=40 {
    signs.push("s{at}: s{at}² = 1")
    products.push("p{at}: p{at} = p{at - 1} s{at}")
  }

  expect worked_through(signs + products).last() == "−1 1"
  for (count, expected) in [(12, "−1 1"), (13, "too_hard(z)")] {
    all = List.filled_by(count, at => "s{at + 1}").join(" ")
    expect worked_through(signs + ["z: z = {all}"]).last() == expected
  }
}

test "the values are those of a model that never merges or separates its branches" (seed: u64) {
  var rng = random.new(seed), equations = List<Text>(), expected = List<Text>()
  var branches: List<List<Int>> = [[]]
  for at in 0..6 {
    (i, j, shift) = (rng.below(max(at, 1)), rng.below(max(at, 1)), rng.below(3))
    kind = if at == 0 { 0 } else { rng.below(4) }
    equations.push(
      "x{at}: "
        + [
          "(x{at} − {shift})² = 1",
          "x{at} = x{i} − 2 x{j}",
          "x{at} = {shift} + x{i} x{j}",
          "(x{at} − {shift})² = x{i}²",
        ][kind]
    )

    branches = branches.flat_map(xs => {
      next: List<Int> = match kind {
        0 => [shift - 1, shift + 1]
        1 => [xs[i] - 2 * xs[j]]
        2 => [shift + xs[i] * xs[j]]
        else => [shift - xs[i], shift + xs[i]]
      }

      next.map(x => xs + [x])
    })

    values = Set.of(branches.map(xs => xs[at])).into_list().sorted()
    if values.size > 8 {
      expected.push("too_hard(x{at})")
      break
    }

    expected.push(values.map(value => figures.write(real.whole(value))).join(" "))
  }

  expect worked_through(equations) == expected
}

fn single_step(book: Book, given: Numbers, formula: FormulaId, gives: QuantityId) -> Worked {
  work_out(book, given, [Step { formula, gives }])[0]
}

test "no built-in formula is ever too hard, whatever its numbers" (seed: u64) {
  var rng = random.new(seed), given: Numbers = Map()
  book = sample.load()
  for id: QuantityId, quantity in book.quantities {
    typed = ["0", "1", "-1", "0.3", "90°", "1e300", "1e-300", "-7e40"][rng.below(8)]
    number = amounts.read_from_book(quantity, typed) catch _ { real.zero }
    given[id] = if quantity.range.has(number) { number } else { real.zero }
  }

  for id: FormulaId, formula in book.formulas {
    for gives in formula.solves_for {
      expect single_step(book, given, id, gives).gap?.cause is none | some(:no_fit | :unsettled)
    }
  }
}

test "each built-in formula gives back what was measured, for each of its quantities" {
  book = sample.load()
  var checked = Set<(FormulaId, QuantityId)>()
  for situation in situations.all() {
    var given: Numbers = Map()
    for name, reading in situation.readings {
      id = books.quantity(book, name)
      given[id] = amounts.read_from_book(book.quantities[id], "{reading}")
    }

    for id: FormulaId, formula in book.formulas {
      is_allowed = formula.assumes.all(one => situation.holding.has(book.assumptions[one].name))
        and not formula.unless.any(one => situation.holding.has(book.assumptions[one].name))
      if formula.flaw is not none or not is_allowed { continue }

      // A zero may leave the other quantities unsettled, so that waits for another situation.
      has_zero = formula.quantities.any(one => given.get(one)?.is_zero() == true)
      if has_zero and formula.quantities.size > 1 { continue }
      for gives in formula.quantities.filter(one => checked.add((id, one))) {
        measured = given.get(gives)?.to_float() else panic("it's measured")
        found = single_step(book, given, id, gives).values.map(value => value.to_float())
        expect found.any(value => (value - measured).abs() <= 1e-4 * measured.abs())
      }
    }
  }

  trusted = book.formulas.filter(formula => formula.flaw is none)
  expect checked.size == trusted.sum(formula => formula.quantities.size)
}
