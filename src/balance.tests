const letters = Map.of_pairs<Text, Dimension>([
  ("x", dimension.of(1, 0, 0)),
  ("m", dimension.of(0, 1, 0)),
  ("t", dimension.of(0, 0, 1)),
  ("v", dimension.of(1, 0, -1)),
  ("g", dimension.of(1, 0, -2)),
  ("n", pure_number),
])

fn verdict(text: Str) -> Text {
  flaw = find_flaw(expression.parse_equation(text), letters) else return "balanced"
  flaw.describe()
}

test "sound formulas balance" {
  text = each(
    "x = v t - 1/2 g t^2",
    "t = 2 pi sqrt(x) / sqrt(g)",
    "t^3 = (x / g)^1.5",
    "t = x^(1/3) x^(1 - 5/6) g^-0.5",
    "x = abs(v t) cos(v t / x) exp(-n)",
    "n = (v t / x)^n",
    "v - g t = 0",
    "m g x + 0 = 0 + ½ m v²",
  )
  expect verdict(text) == "balanced"
}

test "each kind of flaw is explained" {
  expect verdict("v = 2 g x") == "the left side is length·time⁻¹, but the right is length²·time⁻²"
  expect verdict("x = m x") == "the left side is length, but the right is length·mass"
  expect verdict("0 = x + v") == "a term that is length·time⁻¹ is added to one that is length"
  expect verdict("n = sin(t)") == "sin needs a pure number, but is given time"
  expect verdict("n = 2^m") == "an exponent is mass, and not a pure number"
  expect verdict(each("x = x^n", "x = x^(1/0)"))
    == "length is raised to a power that isn't a plain fraction"
  expect verdict("x = (x^99999)^99999") == "its powers are too large to check"
}

test "a factor of the whole equation cancels, and nothing else does" {
  for (text, canceled) in [
    ("m g x = ½ m v²", "m"),
    ("m g x - ½ m v² = 0", "m"),
    ("g = m g n / m", "g m"),
    ("x = v t + ½ g t²", ""),
    ("n = sin(v t / x)", ""),
    ("v = 0", ""),
    ("0 = v", ""),
  ] {
    equation = expression.parse_equation(text)
    expect equation.letters().filter(letter => cancels(equation, letter)).join(" ") == canceled
  }
}

// The model knows nothing of powers. It evaluates each term, changes the size of the metre, the
// kilogram and the second, and sees whether all the terms change by the same factor.
table Letter | metre: Int | kilogram: Int | second: Int {
  x          | 1          | 0             | 0
  m          | 0          | 1             | 0
  t          | 0          | 0             | 1
  v          | 1          | 0             | -1
  g          | 1          | 0             | -2
}

type Term = letter(Letter) | times(Term, Term) | over(Term, Term) | root(Term) | squared(Term)

fn Term.written(self) -> Text {
  match self {
    :letter(letter) => letter.name
    :times(a, b) => "({a.written()}) ({b.written()})"
    :over(a, b) => "({a.written()}) / ({b.written()})"
    :root(a) => "sqrt({a.written()})"
    :squared(a) => "({a.written()})^2"
  }
}

// The logarithm of the factor, if the three units shrink by 2, 3 and 5.
fn Term.growth(self) -> F64 {
  match self {
    :letter(letter) =>
      (2.0.powi(letter.metre) * 3.0.powi(letter.kilogram) * 5.0.powi(letter.second)).ln()
    :times(a, b) => a.growth() + b.growth()
    :over(a, b) => a.growth() - b.growth()
    :root(a) => a.growth() / 2.0
    :squared(a) => a.growth() * 2.0
  }
}

fn agrees_with_model(left: Term, first: Term, second: Term) -> Bool {
  survives = [first, second].all(term => (term.growth() - left.growth()).abs() < 1e-9)
  (verdict("{left.written()} = {first.written()} + {second.written()}") == "balanced") == survives
}

test "an equation balances just when it survives a change of units" (a: Term, b: Term, c: Term) {
  expect agrees_with_model(a, b, c) and agrees_with_model(a, a, b)
  expect agrees_with_model(a, :over(:times(b, a), b), :root(:squared(a)))
}

test "the same holds for every small equation" {
  var terms: List<Term> = []
  for a in Letter.all {
    terms.push(:letter(a))
    for b in Letter.all {
      product = Term.times(:letter(a), :letter(b))
      quotient = Term.over(:letter(a), :letter(b))
      terms.append([product, quotient, :root(product), :root(quotient)])
    }
  }

  for left in terms {
    for right in terms { expect agrees_with_model(left, right, right) }
  }
}
