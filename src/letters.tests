// What a formula gives, when it has a power such as (−1)^k, and whatever its letters are.
import random
import ./balance
import ./books { book_of }
import ./expression
import ./screens { answer, answer_on, give, page_of, press, with_book }
import ./terms { Term }

test "a square wave's coefficient is found, whatever its letter" {
  k = each("k", "m", "n", "N", "p", "i", "j")
  quantities: List<Text> = ["b m", "A m", k]
  equation = "b = 2 A (1 − (−1)^{k}) / ({k} π)"
  var app = with_book(book_of(quantities, [equation]), "A = 1, {k} = 3")
  screen = press(edit app, "")
  expect screen.contains("1 usable now") and screen.contains("gives b")
  expect answer(edit app, "b") == "b is 0.4244 m"
  give(edit app, "{k} = 2")
  expect answer(edit app, "b") == "b is 0 m"

  app = with_book(book_of(quantities, [equation]), "b = 0.4244, {k} = 3")
  expect answer(edit app, "A") == "A is 1 m"
}

test "a factor that's zero for odd numbers leaves a chain, in which no value may fit" {
  (j, expected) = each((2, "A is 5 m"), (3, "A has no number, since no value fits"))
  var app = with_book(book_of(["b m", "A m", "j"], ["b = A (1 + (−1)^j) / 2"]), "b = 5, j = {j}")
  screen = page_of(edit app, "A")
  expect screen.contains("1. b = A (1 + (−1)^j) / 2") and answer_on(screen) == expected
}

const alphabet = "a b c d i j k l m n p q r s u w x y z A B N R θ λ ω k₁ x_0 n'"

// Returns the letters that an equation gives, once it's seen to give the same with any others.
fn given_by(text: Str, edit rng: random.Rng) -> List<Text> {
  equation = expression.parse_equation(text)
  letters = equation.letters()
  var others = alphabet.words().map(word => "{word}"), respelled = "", done = 0
  rng.shuffle(edit others)
  for mention in equation.mentions {
    other = others[letters.find(mention.letter) else panic("it's one of them")]
    respelled.add("{text[done..mention.start]}{other}")
    done = mention.end
  }

  twin = expression.parse_equation("{respelled}{text[done..]}")
  for at, letter in letters {
    expect (twin.text, balance.cancels(twin, others[at]))
      == (twin.text, balance.cancels(equation, letter))
  }

  letters.filter(letter => not balance.cancels(equation, letter)).sorted()
}

// Returns a factor that's zero for every other whole value of the letter.
fn switch(letter: Str, edit rng: random.Rng) -> Text {
  (sign, base) = (["+", "−"][rng.below(2)], ["1", "2", "π"][rng.below(3)])
  exponent = ["{letter}", "({letter} + 1)", "(3 {letter})"][rng.below(3)]
  "({base}^{exponent} {sign} (−{base})^{exponent})"
}

test "a letter that matters for some whole exponents doesn't cancel" (seed: u64) {
  var rng = random.new(seed)
  (i, j, k) = (switch("i", edit rng), switch("j", edit rng), switch("k", edit rng))
  for text in [
    "y = A {k}",
    "y {k} = A",
    "y = A / {k}",
    "y = A {i} {j} {k}",
    "y = A {j} + B {k}",
    "y {i} = A {j} + B {k}",
    "y = sin(A {k})",
    "y = A^{k}",
    "{k} = 1",
  ] {
    expect (text, given_by(text, edit rng))
      == (text, expression.parse_equation(text).letters().sorted())
  }
}

test "but one that's only in a factor or a term of both sides still does" (seed: u64) {
  var rng = random.new(seed)
  (j, k) = (switch("j", edit rng), switch("k", edit rng))
  for text in [
    "y {k} = {k} z",
    "y / {k} = z / {k}",
    "y + A {k} = z + A {k}",
    "A {j} {k} y = z A {k} {j}",
    "y {k} − z {k} = 0",
    "(A y)^2 (A B)^k = A^k B^k (A z)^2",
  ] {
    expect (text, given_by(text, edit rng)) == (text, ["y", "z"])
  }
}

test "no formula depends on its letters for what it gives" (a: Term, b: Term, seed: u64) {
  var rng = random.new(seed)
  _ = given_by("{a.written()} = ({b.written()}) {switch("k", edit rng)}", edit rng)
}
