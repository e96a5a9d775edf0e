import random
import ./expression { Function }

// Takes numbers such as "x = 2, y = 4".
fn agrees(equation: Str, values: Str) -> Bool {
  var letters: Letters = Map()
  for item in values.split_text(", ") {
    parsed = expression.parse_equation(item)
    letters[parsed.mentions[0].letter] = evaluation.value(parsed.right, Map())
  }

  is_nearly_exact(expression.parse_equation(equation), letters)
}

test "a change of just 1% to any one number is enough, and no more is allowed" {
  expect agrees("y = 100", each("y = 100", "y = 100 / 1.01", "y = 100 / 0.99"))
  expect not agrees("y = 100", each("y = 99.0099", "y = 101.0102", "y = −100", "y = 0"))
  expect agrees("y = −x³", "x = −10, y = 1030.301")
  expect not agrees("y = −x³", "x = −10, y = 1030.302")
  expect not agrees("y = a b", "y = 1.015, a = 1, b = 1")
}

test "it's the numbers that have to be close, and not the sides" {
  expect agrees("d = a − b", "d = 5, a = 1000, b = 1000")
  expect agrees("0 = a − b", "a = 1, b = 1.01") and not agrees("u = 0", "u = 10⁻³⁰")
  expect agrees("u = 0", "u = 0") and agrees("y = 1 / (x − 1)", "x = 1, y = 500")
  expect not agrees("y = 1 / x", "x = 0, y = 500")
}

test "a value counts even if the curve only touches it, or has many near" {
  expect agrees("1 = sin(x)", "x = 1.56") and not agrees("1 = sin(x)", "x = 1.55")
  expect agrees("0.999 = sin(x)", "x = 10^6") and not agrees("1.001 = sin(x)", "x = 10^6")
}

test "an equation that's too hard to solve is still checked" {
  expect agrees("x = cos(x)", "x = 0.735") and not agrees("x = cos(x)", "x = 0.73")
  expect agrees("x / √(1 − x²) = 10^6", "x = 0.995")
  expect not agrees("x = tan(x) + 1.5", "x = 1.57")  // That's a pole, and not a root.

  expect agrees("x − 1000 = x^−1000", "x = 1000")   // Its root is closer than any digit shows.
  expect agrees("sin(x − 1) = x − 1", "x = 1.003")  // It's flat at its root.

  // At a walking pace the two terms are the same to 17 digits.
  energy = "K = m c² / √(1 − v² / c²) − m c²"
  expect agrees(energy, "K = 1, m = 2, v = 1, c = 3 × 10⁸")
  expect not agrees(energy, "K = 1.03, m = 2, v = 1, c = 3 × 10⁸")
}

// Each is written so that bounds on its parts say little about the whole.
const awkward = [
  "sin(10^4 (√(x² + 1) − √(x² + 1.0001)))",
  "cos(10^5 x − 99999 x)²",
  "tan(10^6 (exp(x) − exp(x − 10⁻⁷)))",
  "sin(9 cos(10^5 (x / (x + 1) + 1 / (x + 1)) + x / 9))",
  "(−1)^(10^5 (x − x) + 2) + x",
  "x + cos(x)",
]

// These go through many turns as x changes by 1%, and take each value that a sine does.
const rapid = [
  "sin(10^5 x)",
  "cos(10^5 (x + cos(x)))",
  "sin(10^4 sin(10^4 x))",
  "sin(10^5 (√(x² + 4) − √(x + 1)))",
  "sin(10⁻⁶ / (x − 1.001))",
]

// Whether the curve reaches y, which is a written number, with x within 1% of 1.
fn reaches(curve: Str, y: Str) -> Bool { agrees("{y} = {curve}", "x = 1") }

test "a check agrees with what its curve does reach, and nothing well beyond that" (seed: u64) {
  var rng = random.new(seed)
  curve = awkward[rng.below(awkward.size)]
  heights = [0.99, 1.0, 1.01, 0.99 + 0.02 * rng.float()].map(x => {
    letters: Letters = Map.of_pairs([("x", real.from_decimal(x.to_fixed(9)))])
    evaluation.value(expression.parse_with_letters(curve).0, letters).to_float()
  })

  // These curves are nearly straight, so their ends bound them.
  (low, high) = (min(heights[0], heights[2]), max(heights[0], heights[2]))
  beyond = (high - low) * (0.01 + 20.0 * rng.float())
  for y in [low - beyond, high + beyond, heights[1], heights[3]] {
    expect (curve, y, reaches(curve, y.to_fixed(15))) == (curve, y, low <= y <= high)
  }
}

test "a pole or a jump isn't taken for a root, however small it is" {
  gap = each("10⁻¹² / (x − 1.001)", "abs(x − 1.001) / (10^6 (x − 1.001))")
  expect not reaches("sin(x − 1.001) + {gap}", "0")
}

test "a curve that goes through many turns reaches every height, even its crest" (seed: u64) {
  var rng = random.new(seed)
  curve = rapid[rng.below(rapid.size)]
  y = ["1", "−1", "0", (2.0 * rng.float() - 1.0).to_fixed(6)][rng.below(4)]
  expect (curve, y, reaches(curve, y)) == (curve, y, true)
  expect not reaches(curve, "1.001")
}

// Wraps a letter in a few operations.
fn nested(take inner: Text, edit rng: random.Rng) -> Text {
  var text = inner
  for _ in 0..rng.below(3) {
    c = ["0.37", "1.13", "2.71", "(−0.59)", "(−1.93)"][rng.below(5)]
    text = match rng.below(7) {
      0 => "{c} + ({text})"
      1 => "{c} ({text})"
      2 => "{c} / ({text})"
      3 => "({text})^{["2", "3", "(−2)", "1.5"][rng.below(4)]}"
      else => "{Function.all[rng.below(Function.all.size)].name}({text})"
    }
  }

  text
}

fn value_of(text: Str) -> Real? {
  evaluation.value(expression.parse_with_letters(text).0, Map()) catch _ { none }
}

test "a formula isn't said to leave no value if it was made from one, within 1%" (seed: u64) {
  var rng = random.new(seed)
  (of_x, of_a) = (nested("X", edit rng), nested("(A − 1000.5) / 4", edit rng))
  curve = nested("({of_x}) {["+", "*", "/"][rng.below(3)]} ({of_a})", edit rng)
  (x, a) = (rng.below(6001) - 3000, 990_000 + rng.below(20_001))
  made_from = curve.replace("X", "({x} / 1001)").replace("A", "({a} / 1000)")

  // README.md says that a term can be lost beside one that's far larger, and then x doesn't show.
  y = value_of(made_from) else return
  nearby = value_of(curve.replace("X", "({x} / 1002)").replace("A", "({a} / 1000)")) else return
  if y.equals(nearby) { return }

  range = Range {
    least: if rng.below(2) == 0 { none } else { whole(x.floor_div(1001)) },
    greatest: if rng.below(2) == 0 { none } else { whole(x.floor_div(1001) + 1) },
  }

  equation = expression.parse_equation("{curve} = {made_from}")
  is_named = leaves_no_value(equation, Map.of_pairs([("A", whole(1000))]), "X", range)
  expect (equation.text, is_named) == (equation.text, false)
}

test "nor if the value is beside a pole, between two turns or beyond the last" {
  (text, greatest) = each(
    ("cos(X) / abs(A − 1000.5) = −2", none),
    ("log(X) log((A − 1000.5) / 4) = 0.0004", some(one)),
    ("acos(1 / X²) / (A − 1000.5) = 3", none),
  )

  letters: Letters = Map.of_pairs([("A", whole(1000))])
  range = Range { least: whole(0), greatest }
  expect not leaves_no_value(expression.parse_equation(text), letters, "X", range)
}
