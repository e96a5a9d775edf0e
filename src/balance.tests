import ./terms { Letter, Term }

const letters = Map.of_pairs<Text, Dimension>([
  ("x", dimension.of(1, 0, 0)),
  ("m", dimension.of(0, 1, 0)),
  ("t", dimension.of(0, 0, 1)),
  ("v", dimension.of(1, 0, -1)),
  ("g", dimension.of(1, 0, -2)),
  ("n", pure_number),
])

fn verdict(text: Str) -> Text {
  flaw = find_flaw(expression.parse_equation(text), letters) else return "balanced"
  flaw.describe()
}

test "sound formulas balance" {
  text = each(
    "x = v t - 1/2 g t^2",
    "t = 2 pi sqrt(x) / sqrt(g)",
    "t^3 = (x / g)^1.5",
    "t = x^(1/3) x^(1 - 5/6) g^-0.5",
    "x = abs(v t) cos(v t / x) exp(-n)",
    "n = (v t / x)^n",
    "v - g t = 0",
    "m g x + 0 = 0 + ½ m v²",
  )
  expect verdict(text) == "balanced"
}

test "each kind of flaw is explained" {
  expect verdict("v = 2 g x") == "the left side is length·time⁻¹, but the right is length²·time⁻²"
  expect verdict("x = m x") == "the left side is length, but the right is length·mass"
  expect verdict("0 = x + v") == "a term that is length·time⁻¹ is added to one that is length"
  expect verdict("n = sin(t)") == "sin needs a pure number, but is given time"
  expect verdict("n = 2^m") == "an exponent is mass, and not a pure number"
  expect verdict(each("x = x^n", "x = x^(1/0)"))
    == "length is raised to a power that isn't a plain fraction"
  expect verdict("x = (x^99999)^99999") == "its powers are too large to check"
}

test "a factor of the whole equation cancels" {
  for (text, canceled) in [
    ("m g x = ½ m v²", "m"),
    ("m g x - ½ m v² = 0", "m"),
    ("g = m g n / m", "g m"),
    ("m v = √(2 m² g x)", "m"),
    ("m g = 0", "m g"),
    ("x = v t + ½ g t²", ""),
    ("n = sin(v t / x)", ""),
    ("v = 0", ""),
    ("0 = v", ""),
  ] {
    expect canceled_in(text) == canceled
  }
}

fn canceled_in(text: Str) -> Text {
  equation = expression.parse_equation(text)
  equation.letters().filter(letter => cancels(equation, letter)).join(" ")
}

test "so does a letter that's only in a factor or a term of both sides" {
  expect canceled_in("½ (m + M) v² = (m + M) g h") == "m M"
  expect canceled_in("m g h + M g h = ½ m v² + ½ M v²") == "m M"
  expect canceled_in("a sin(θ) = g sin(θ)") == "θ"
  expect canceled_in("K + m g h = K + ½ m v²") == "K m"
}

test "a letter that alone makes its side zero doesn't cancel" {
  expect canceled_in(each("2 v = 0", "-v = 0", "0 = ½ v²")) == ""
}

test "only a number that is zero matches anything" {
  expect verdict("x = " + each("0", "0.00", "-0", "0 - 0", "(0 + 0) + x")) == "balanced"
  expect verdict("x = " + each("½", "0.01", "10", "0 + 1", "1 - 0", "0 + t", "x + ½")) != "balanced"
}

fn agrees_with_model(left: Term, right: Term) -> Bool {
  (verdict("{left.written()} = {right.written()}") == "balanced")
    == terms.survives(left, right, :units)
}

test "an equation balances just when it survives a change of units" (a: Term, b: Term, c: Term) {
  expect agrees_with_model(a, :plus(b, c)) and agrees_with_model(a, :plus(a, b))
  expect agrees_with_model(a, :plus(:over(:times(b, a), b), :root(:raised(a, :two))))
}

test "the same holds for every small equation" {
  var small: List<Term> = []
  for a in Letter.all {
    small.push(:letter(a))
    for b in Letter.all {
      product = Term.times(:letter(a), :letter(b))
      quotient = Term.over(:letter(a), :letter(b))
      small.append([product, quotient, :root(product), :root(quotient)])
    }
  }

  for left in small {
    for right in small { expect agrees_with_model(left, :plus(right, right)) }
  }
}

test "and for every operation on letters and numbers, on either side" {
  a = each(terms.atoms())
  for b in terms.atoms() {
    for term in a.operations(b) {
      for other in [term, a, :letter(:n), :letter(:v), :number(:zero)] {
        expect agrees_with_model(term, other) and agrees_with_model(other, term)
      }
    }
  }
}

test "and for every operation inside another" {
  start = each(Term.letter(:x), :letter(:m), :letter(:t), :letter(:n), :number(:zero))
  for inner in start.operations(:letter(:t)) {
    for outer in inner.operations(start) {
      for other in [outer, inner, start, :letter(:n)] { expect agrees_with_model(other, outer) }
    }
  }
}

test "a letter is a factor just when the equation survives doubling it" (
  a: Term,
  b: Term,
  by: Letter,
) {
  left = Term.times(:letter(by), a)
  right = each(b, :times(b, :letter(by)), :times(a, b))
  equation = expression.parse_equation("{left.written()} = {right.written()}")
  for letter in Letter.all.filter(letter => equation.letters().has(letter.name)) {
    expect is_factor(equation, letter.name) == terms.survives(left, right, :doubling(letter))
  }
}

fn answers_in(text: Str) -> List<Text> {
  equation = expression.parse_equation(text)
  equation.letters().filter(letter => not cancels(equation, letter)).sorted()
}

test "each limit that README.md gives has its way round" {
  for (text, answers) in [
    ("m g h = ½ m v²", "g h v"),
    ("g h = ½ v²", "g h v"),
    ("m a = 0", ""),
    ("a = 0", "a"),
    ("sin(a + c) = sin(b + c)", "a b c"),
    ("a = b", "a b"),
    ("y = x (sin(θ)² + cos(θ)²)", "x y θ"),
    ("y = x", "x y"),
  ] {
    expect answers_in(text).join(" ") == answers
  }
}

test "whatever is done to both sides of y = z, it gives y and z and no more" (a: Term, b: Term) {
  // The w keeps a factor from being zero.
  (factor, term) = ("({a.written()} + w)", "({b.written()})")
  for text in [
    "y + {term} = {term} + z",
    "{factor} y = z {factor}",
    "y / {factor} = z / {factor}",
    "y {factor} / {factor} = z",
    "{factor} y - {factor} z = 0",
    "{term} + {factor} y = {factor} z + {term}",
    "{term} y + w y = z w + z {term}",
    "{term} y + w y = (w + {term}) z",
    "sqrt({factor} y) = sqrt({factor}) sqrt(z)",
    "({factor} y)² = {factor} {factor} z^2",
  ] {
    expect answers_in(text) == ["y", "z"]
  }
}

test "a letter that's written once can be found, whatever is done to it" {
  other = each(Term.letter(:t), :number(:half), :number(:ten))
  for inner in Term.letter(:x).operations(other) {
    for outer in inner.operations(other) {
      // A power of 0 loses its base, and 1/0 is no power at all.
      if outer.written().contains("^0") or outer.written().contains("^(1/0)") { continue }
      expect answers_in("y = {outer.written()}").has("x")

      // Of two letters whose product is zero, there's no telling which is.
      zeroed = "{outer.written()} = 0"
      if expression.parse_equation(zeroed).letters() == ["x"] { expect answers_in(zeroed) == ["x"] }
    }
  }
}
