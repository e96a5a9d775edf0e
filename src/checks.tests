import random
import ./books { book_of }
import ./screens {
  answer, answer_on, formula_page, give, given, objections_on, page_of, press, press_on, with_book,
}

// Takes numbers such as "x = 2, y = 4".
fn agrees(equation: Str, values: Str) -> Bool {
  var letters: Letters = Map()
  for item in values.split_text(", ") {
    parsed = expression.parse_equation(item)
    letters[parsed.mentions[0].letter] = evaluation.value(parsed.right, Map())
  }

  is_nearly_exact(expression.parse_equation(equation), letters)
}

test "a change of just 1% to any one number is enough, and no more is allowed" {
  expect agrees("y = 100", each("y = 100", "y = 100 / 1.01", "y = 100 / 0.99"))
  expect not agrees("y = 100", each("y = 99.0099", "y = 101.0102", "y = −100", "y = 0"))
  expect agrees("y = −x³", "x = −10, y = 1030.301")
  expect not agrees("y = −x³", "x = −10, y = 1030.302")
  expect not agrees("y = a b", "y = 1.015, a = 1, b = 1")
}

test "it's the numbers that have to be close, and not the sides" {
  expect agrees("d = a − b", "d = 5, a = 1000, b = 1000")
  expect agrees("0 = a − b", "a = 1, b = 1.01") and not agrees("u = 0", "u = 10⁻³⁰")
  expect agrees("u = 0", "u = 0") and agrees("y = 1 / (x − 1)", "x = 1, y = 500")
  expect not agrees("y = 1 / x", "x = 0, y = 500")
}

test "a value counts even if the curve only touches it, or has many near" {
  expect agrees("1 = sin(x)", "x = 1.56") and not agrees("1 = sin(x)", "x = 1.55")
  expect agrees("0.999 = sin(x)", "x = 10^6") and not agrees("1.001 = sin(x)", "x = 10^6")
}

test "an equation that's too hard to solve is still checked" {
  expect agrees("x = cos(x)", "x = 0.735") and not agrees("x = cos(x)", "x = 0.73")
  expect agrees("x / √(1 − x²) = 10^6", "x = 0.995")
  expect not agrees("x = tan(x) + 1.5", "x = 1.57")  // That's a pole, and not a root.

  expect agrees("x − 1000 = x^−1000", "x = 1000")   // Its root is closer than any digit shows.
  expect agrees("sin(x − 1) = x − 1", "x = 1.003")  // It's flat at its root.

  // At a walking pace the two terms are the same to 17 digits.
  energy = "K = m c² / √(1 − v² / c²) − m c²"
  expect agrees(energy, "K = 1, m = 2, v = 1, c = 3 × 10⁸")
  expect not agrees(energy, "K = 1.03, m = 2, v = 1, c = 3 × 10⁸")
}

// Each is written so that bounds on its parts say little about the whole.
const awkward = [
  "sin(10^4 (√(x² + 1) − √(x² + 1.0001)))",
  "cos(10^5 x − 99999 x)²",
  "tan(10^6 (exp(x) − exp(x − 10⁻⁷)))",
  "sin(9 cos(10^5 (x / (x + 1) + 1 / (x + 1)) + x / 9))",
  "(−1)^(10^5 (x − x) + 2) + x",
  "x + cos(x)",
]

// These go through many turns as x changes by 1%, and take each value that a sine does.
const rapid = [
  "sin(10^5 x)",
  "cos(10^5 (x + cos(x)))",
  "sin(10^4 sin(10^4 x))",
  "sin(10^5 (√(x² + 4) − √(x + 1)))",
  "sin(10⁻⁶ / (x − 1.001))",
]

// Whether the curve reaches y, which is a written number, with x within 1% of 1.
fn reaches(curve: Str, y: Str) -> Bool { agrees("{y} = {curve}", "x = 1") }

test "a check agrees with what its curve does reach, and nothing well beyond that" (seed: u64) {
  var rng = random.new(seed)
  curve = awkward[rng.below(awkward.size)]
  heights = [0.99, 1.0, 1.01, 0.99 + 0.02 * rng.float()].map(x => {
    letters: Letters = Map.of_pairs([("x", real.from_decimal(x.to_fixed(9)))])
    evaluation.value(expression.parse_with_letters(curve).0, letters).to_float()
  })

  // These curves are nearly straight, so their ends bound them.
  (low, high) = (min(heights[0], heights[2]), max(heights[0], heights[2]))
  beyond = (high - low) * (0.01 + 20.0 * rng.float())
  for y in [low - beyond, high + beyond, heights[1], heights[3]] {
    expect (curve, y, reaches(curve, y.to_fixed(15))) == (curve, y, low <= y <= high)
  }
}

test "a pole or a jump isn't taken for a root, however small it is" {
  gap = each("10⁻¹² / (x − 1.001)", "abs(x − 1.001) / (10^6 (x − 1.001))")
  expect not reaches("sin(x − 1.001) + {gap}", "0")
}

test "a curve that goes through many turns reaches every height, even its crest" (seed: u64) {
  var rng = random.new(seed)
  curve = rapid[rng.below(rapid.size)]
  y = ["1", "−1", "0", (2.0 * rng.float() - 1.0).to_fixed(6)][rng.below(4)]
  expect (curve, y, reaches(curve, y)) == (curve, y, true)
  expect not reaches(curve, "1.001")
}

// Returns the row below a formula's in the list.
fn status_in(screen: Str, equation: Str) -> Text {
  rows = screen.lines()
  rows[(rows.find_where(row => row.contains(equation)) else panic("{screen}")) + 1]
}

test "a drop agrees with one time and not with another, and then its page has both sides" {
  var app = given("height = 20, time = 2, free fall, starts from rest")
  expect status_in(press(edit app, ""), "= h = ½ g t²").contains("  agrees with your numbers")
  expect not formula_page(edit app, "h = ½ g t²").contains("left side")

  screen = press_on(edit app, "time", "=4\r")
  expect status_in(screen, "= h = ½ g t²").contains("  disagrees with your numbers")
  expect formula_page(edit app, "h = ½ g t²")
    .contains("The left side is 20 m, and the right is 78.48 m.")
}

const two_slits = "I = cos(π (√(L² + (y + d/2)²) − √(L² + (y − d/2)²)) / λ)²"

test "a dark fringe doesn't pass for a bright one" {
  lengths = "L = 1, y = 1 mm, d = 0.1 mm, λ = 600 nm"
  var app = with_book(book_of(["I", "L m", "y m", "d m", "λ m"], [two_slits]), lengths)
  expect answer(edit app, "I") == "I is 0.75"
  for typed in ["0", "0.1", "0.5", "0.77", "1", "0.75", "0.753"] {
    said = if typed is "0.75" | "0.753" { "agrees" } else { "disagrees" }
    for screen in [press_on(edit app, "I", "={typed}\r"), page_of(edit app, "I")] {
      expect screen.contains("  {said} with your numbers")
    }
  }
}

test "only a check with all of its numbers has a verdict" {
  var app = given(
    each(
      "height = 20, time, free fall, starts from rest",
      "height = 20, time = 4, free fall",
      "height = 20, time = 4, in orbit",
    )
  )
  expect not formula_page(edit app, "h = ½ g t²").contains("agrees")

  app = given("period = 2, pendulum length = 5, small pendulum")
  expect not formula_page(edit app, "T = 2 π √(g / L)").contains("agrees")
}

test "the sides are in the unit of the first quantity that's a whole term" {
  book = book_of(["x cm", "y m", "v m/s", "t s"], ["v t = x + y"])
  var app = with_book(book, "x = 50, y = 1, v = 2, t = 3")
  expect formula_page(edit app, "v t = x + y")
    .contains("The left side is 600 cm, and the right is 150 cm.")
}

test "sides with no quantity's unit are in SI units, and one may have no value" {
  var app = given("speed = 36 km/h, initial speed = 0, height = 20, no friction")
  expect formula_page(edit app, "v² = u² + 2 g h")
    .contains("The left side is 100, and the right is 392.4, in SI units.")

  give(edit app, "frequency = 2, period = 0")
  expect formula_page(edit app, "f = 1 / T").contains("is 2 Hz, and the right has no value.")
}

test "a check that's beyond the arithmetic neither agrees nor disagrees, and isn't named" {
  var app = with_book(book_of(["x", "y", "z"], ["z = 2 y", "y = exp(x)"]), "x = 1e30, y = 1")
  screen = press(edit app, "")
  expect status_in(screen, "= y = exp(x)").contains("checks what you have")
  expect not screen.contains("agrees")

  page = page_of(edit app, "z")
  expect answer_on(page) == "z is 2" and objections_on(page) == []
}
