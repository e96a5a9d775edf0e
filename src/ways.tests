import ./amounts
import ./book { Book }
import ./books

// Returns the ways of the named quantities, as in "1 2, 2 4".
fn ways_of(equations: [Text], names: [Text]) -> Text {
  (book, steps) = books.chain_of(equations)
  ids = names.map(name => books.quantity(book, name))
  all = Ways.new(Map(), steps, working.work_out(book, Map(), steps)).of(ids) else return "too many"
  all.map(numbers => written(book, numbers, ids)).sorted().join(", ")
}

fn written(book: Book, numbers: Numbers, ids: [QuantityId]) -> Text {
  ids
    .map(id => numbers.get(id).map(number => amounts.write(book.quantities[id], number)) else "?")
    .join(" ")
}

test "results still go together after no later step needs them" {
  steps: List<Text> = ["q: q² = 4", "r: r = 3 q", "s: s = r + 1", "t: t² = 1", "z: z = s² t²"]
  expect ways_of(steps, ["q", "s"]) == "2 7, −2 −5"
  expect ways_of(steps, ["q", "z"]) == "2 49, −2 25"
  expect ways_of(steps, ["q", "t"]) == "2 1, 2 −1, −2 1, −2 −1"
}

test "a value that a later step can't use is in no way, but one that it leaves open is" {
  expect ways_of(["q: q² = 1", "r: r² = 1", "z: z² = q r"], ["q", "r"]) == "1 1, −1 −1"
  expect ways_of(["q: q² = 16", "s: s = q + 1", "z: z² = s"], ["q"]) == "4"
  expect ways_of(["q: q² = 1", "r: (q − 1) r = 2 q − 2"], ["q", "r"]) == "1 ?, −1 2"
}

test "a few results of a chain with 2⁴⁰ ways are found, and thirteen unrelated ones are too many" {
  var signs: List<Text> = [], products: List<Text> = ["p0: p0 = 1"]
  for at in 1..=40 {
    signs.push("s{at}: s{at}² = 1")
    products.push("p{at}: p{at} = p{at - 1} s{at}")
  }

  steps = signs + products + ["z: z = √(p40)"]
  expect ways_of(steps, ["s1", "s40"]) == "1 1, 1 −1, −1 1, −1 −1"
  expect ways_of(steps, ["p39", "s40"]) == "1 1, −1 −1"
  expect ways_of(steps, List.filled_by(12, at => "s{at + 1}")).count(",") == 4095
  expect ways_of(steps, List.filled_by(13, at => "s{at + 1}")) == "too many"
}

test "a step's table may be past the limit, and still be pruned" {
  signs = List.filled_by(12, at => "s{at + 1}")
  steps = signs.map(sign => "{sign}: {sign}² = 1") + ["q: q² = ({signs.join(" ")})²", "z: z = √(q)"]
  expect ways_of(steps, ["s1", "q"]) == "1 1, −1 1"
}
