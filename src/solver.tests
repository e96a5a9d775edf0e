import random
import ./figures

fn number(text: Str) -> Real {
  evaluation.value(expression.parse_with_letters(text).0, Map())
}

// Solves for x. A range is written as "0..90", and either end may be left out.
fn answer(equation: Str, ends: Str = "..") -> Text {
  (low, high) = ends.cut_text("..")
  range = Range {
    least: if low == "" { none } else { number(low) },
    greatest: if high is some(text) and text != "" { number(text) } else { none },
  }

  match solve(expression.parse_equation(equation), Map(), range) {
    :values(found) => found.map(value => figures.write(value)).join(" ")
    :unsettled => "unsettled"
    :too_many => "too many"
    :too_hard => "too hard"
  }
}

fn expect_answers(cases: [(Str, Str, Str)]) {
  for (equation, ends, expected) in cases {
    expect (equation, answer(equation, ends)) == (equation, expected)
  }
}

test "a letter that appears once is found through any operation" {
  expect_answers([
    ("7 = 1 − 3 x", "..", "−2"),
    ("2 = ½ 100 x²", "..", "−0.2 0.2"),
    ("2 = ½ 100 x²", "0..", "0.2"),
    ("−8 = x³", "..", "−2"),
    ("4 = x^(2/3)", "..", "8"),
    ("16 = 1 / x⁴", "..", "−0.5 0.5"),
    ("3 = abs(abs(x) − 4)", "..", "−7 −1 1 7"),
    ("1 = 8 exp(−x ln(2))", "..", "3"),
    ("1024 = 2^x", "..", "10"),
    ("−3 = log(x)", "..", "0.001"),
    ("−8 = (−2)^x", "..", "3"),
    ("−1 = (−1)^x", "0..6", "1 3 5"),
    ("10^300 = √(x)", "..", "1 × 10⁶⁰⁰"),
  ])
}

test "no value fits where the equation is undefined, or can't reach" {
  for equation in [
    "−1 = x²", "−1 = √(x)", "0 = 1 / x", "1 = 0 x", "0 = exp(x)", "x = 1 / 0", "0 x = √(−1)",
    "2 = sin(x)", "0.9 = sin(sin(x))", "π / 2 = atan(x)", "2 = asin(x)", "−1 = acos(x)",
    "8 = (−2)^x", "2 = 1^x", "−2 = x^(1/3)",
  ] {
    expect (equation, answer(equation)) == (equation, "")
  }
}

test "rounding never loses an answer, doubles one, or stands in for 0" {
  expect_answers([
    ("x² = 0.3² − 2 × 0.9 × 0.05", "..", "0"),
    ("x = cos(π / 2)", "..", "0"),
    ("0.1 + 0.2 = 0.3 + x", "0..", "0"),
    ("0.1 + 0.2 = 0.3 sin(x)", "0..π", "1.571"),
    ("0.3 = 0.1 x", "0..3", "3"),
    ("1.000000000000000000003 = 1 + x", "..", "3 × 10⁻²¹"),
    ("1 = x − 10^200", "..", "1 × 10²⁰⁰"),
  ])
}

test "an angle has every turn that's in range, up to eight values" {
  expect_answers([
    ("½ = sin(π x / 180)", "0..720", "30 150 390 510"),
    ("1 = tan(π x / 180)", "−360..0", "−315 −135"),
    ("0 = sin(π x)", "0..7", "0 1 2 3 4 5 6 7"),
    ("0 = sin(π x)", "0..8", "too many"),
    ("0 = sin(π x)", "0..", "too many"),
    ("1 = cos(2 π x)", "10^6..10^6 + 0.5", "1 × 10⁶"),
    ("0 = sin(2 π / (1 + x²))", "..", "−1 0 1"),
    ("0 = sin(2 π / (1 + 1 / x))", "0..", "1"),
    ("0 = sin(π / x)", "0.3..", "0.3333 0.5 1"),
    ("0 = sin(2 π √(1 − x²))", "..", "−1 −0.866 0 0.866 1"),
    ("0 = sin(1000 π sin(x))", "0..0.0025", "0 0.001 0.002"),
  ])
}

test "a pole on the way to an angle doesn't make its values seem endless" {
  expect_answers([
    ("½ = sin(1 / tan(x))", "1..2", "1.088"),
    ("1 = sin(π / (1 + 1 / x))", "−0.1..2", "1"),
    ("0 = sin(1000 atan(1 / x))", "−0.004..0.004", "−0.003142 0.003142"),
    ("0 = sin(π (−2)^x / 4)", "0..3", "2 3"),
    ("0 = sin(1 / x)", "−1..1", "too many"),
  ])
}

test "an equation that always holds settles only what it's defined for" {
  expect_answers([
    ("0 = 0 x", "0..", "unsettled"),
    ("0 = 0 / x", "0..", "unsettled"),
    ("0 = 0 tan(x)", "..", "unsettled"),
    ("1 = x^0", "..", "unsettled"),
    ("1 = 1^x", "..", "unsettled"),
    ("0 = sin(0 x)", "..", "unsettled"),
    ("0 = 0 √(1 / (x − 500))", "..", "unsettled"),
    ("0 = 0 asin(x − 500)", "..", "unsettled"),
    ("0 = 0 x", "3..3", "3"),
    ("0 = 0 √(x − 5)", "0..5", "5"),
    ("0 = 0 √(x − 5)", "0..4", ""),
    ("0 = 0^x", "..0", ""),
    ("0 = 0 (−2)^x", "0..2", "0 1 2"),
  ])
}

test "a quadratic is solved however it's written" {
  expect_answers([
    ("30 = 20 x + ½ (−5) x²", "0..", "2 6"),
    ("40 = 20 x + ½ (−5) x²", "0..", "4"),
    ("50 = 20 x + ½ (−5) x²", "0..", ""),
    ("0.05 = 0.3 x + ½ (−0.9) x²", "0..", "0.3333"),
    ("6 = 3 x + ½ 0 x²", "..", "2"),
    ("0 = 0 x + ½ 0 x²", "0..", "unsettled"),
    ("x x = 3 x", "..", "0 3"),
    ("(x − 1) (x + 2) = 4", "..", "−3 2"),
    ("(x + 1)³ = x³ + 7", "..", "−2 1"),
    ("x² + 1 = 10^100 x", "..", "1 × 10⁻¹⁰⁰ 1 × 10¹⁰⁰"),
    ("3 = √(x² + 8 x)", "..", "−9 1"),
    ("0.1 x + 0.2 x = 0.3 x", "..", "unsettled"),
    ("0.1 x + 0.2 x = 0.3 x + 1", "..", ""),
  ])
}

test "so is one that's left by clearing fractions, or that's in a function of the unknown" {
  expect_answers([
    ("x + 1 / x = 2.5", "..", "0.5 2"),
    ("1 / x + 1 / (9 − x) = ½", "..", "3 6"),
    ("81 / x² = 1 / (10 − x)²", "..", "9 11.25"),
    ("1 / x + 1 / x² = 6", "..", "−0.3333 0.5"),
    ("110 / (1 + x) + 121 / (1 + x)² = 200", "0..", "0.1"),
    ("1 / (x² − 1) + 1 / (3 x − 3) = 2 / 3", "..", "−1.5 2"),
    ("x⁴ + 4 = 5 x²", "..", "−2 −1 1 2"),
    ("4 (1 / x^12 − 1 / x⁶) = −1", "0..", "1.122"),
    ("(x² − 1) / (x − 1) = 2", "..", ""),
    ("x / x = 1", "0..0", ""),
    ("1 / (x − x) = 1", "..", ""),
    ("exp(x) + 1 / exp(x) = 2", "..", "0"),
    ("abs(x)² + 2 = 3 abs(x)", "..", "−2 −1 1 2"),
  ])
}

test "and so is a sum of the sine and the cosine of one angle" {
  expect_answers([
    ("2 = 9.81 (sin(x) − 0.2 cos(x))", "0..π / 2", "0.3987"),
    ("9.81 = 9.81 (sin(x) − 0.2 cos(x))", "0..π / 2", "1.571"),
    ("−1.962 = 9.81 (sin(x) − 0.2 cos(x))", "0..π / 2", "0"),
    ("9.81 = 9.81 (sin(x) − 0 cos(x))", "0..π / 2", "1.571"),
    ("0 = 0 (sin(x) − 0.2 cos(x))", "0..π / 2", "unsettled"),
    ("sin(x) + cos(x) = −1", "0..2 π", "3.142 4.712"),
    ("sin(x) + cos(x) = √(2)", "0..2 π", "0.7854"),
    ("sin(x)² + cos(x)² = 1", "..", "unsettled"),
    ("sin(x) / cos(x) = 0", "0..4", "0 3.142"),
  ])
}

test "anything harder is said to be, and not guessed at" {
  expect answer(each("x³ + x = 2", "x = cos(x)", "x^x = 4", "x^100 + x = 2")) == "too hard"
}

test "a quadratic has just the roots that it was made from" (p: i8, q: i8, scale: i8) {
  (a, b, c) = ("0.7 × 10^({scale})", "({Int(p) + Int(q)} / 3)", "({Int(p) * Int(q)} / 9)")
  roots = real.in_order([p, q].map(root => whole(root).over(whole(3))))
  expect answer("{a} x² + {a} {c} = {a} {b} x") == roots.map(root => figures.write(root)).join(" ")
}

test "whatever x gave y is found again, if the sum is of two simple terms" (seed: u64) {
  var rng = random.new(seed)
  families: List<List<Text>> = [
    ["x", "x²", "(x + 0.3)²"],
    ["1 / (x + 0.3)", "1 / (x + 0.3)²", "x / (2 x + 0.6)"],
    ["x", "1 / (x − 1.1)", "x / (x + 0.7)"],
    ["sin(x)", "cos(x)"],
  ]

  family = families[rng.below(4)]
  right = "0.37 {family[rng.below(family.size)]} − 1.13 {family[rng.below(family.size)]}"
  x = whole(rng.below(6001) - 3000).over(whole(1001))
  solution = expect_round_trip(right, x, Range { least: whole(-3), greatest: whole(3) })
  expect solution is some(:values(_))
}

test "a term that's 10¹⁵⁰ times smaller than its neighbor still counts, as README.md says" {
  expect answer("x = (1 + 10^-150) − 1") == "1 × 10⁻¹⁵⁰"
  expect answer("x = (1 + 10^-160) − 1") == "0"
}

test "the deepest equation is answered at once" {
  expect answer("0 = " + "sin(9 ".repeat(99) + "x" + ")".repeat(99), "0..1") == "too many"
  expect answer("0 = " + "abs(1 − ".repeat(99) + "x" + ")".repeat(99), "0..4") == "1 3"
}

// Wraps x in a few operations. Its numbers are odd, so that no root is also a pole or a turn.
fn nested(edit rng: random.Rng) -> Text {
  var text = "x"
  for _ in 0..1 + rng.below(4) {
    c = ["0.37", "1.13", "2.71", "(−0.59)", "(−1.93)"][rng.below(5)]
    text = match rng.below(8) {
      0 => "{c} + ({text})"
      1 => "{c} ({text})"
      2 => "{c} / ({text})"
      3 => "({text})^{["2", "3", "(−2)", "1.5"][rng.below(4)]}"
      4 => "1.7^({text})"
      else => "{Function.all[rng.below(Function.all.size)].name}({text})"
    }
  }

  text
}

// Works out y from some x, and expects to get that x back, among others that all give the same y.
fn expect_round_trip(right: Str, x: Real, range: Range) -> Solution? {
  equation = expression.parse_equation("y = {right}")
  y = evaluation.value(equation.right, Map.of_pairs([("x", x)])) catch _ { return none }
  if y.order().abs() > 100 { return none }  // So large a power would use up the trusted digits.

  solution = solve(equation, Map.of_pairs([("y", y)]), range)
  if solution is :values(found) {
    expect found.count(value => value.equals(x)) == 1
    for value in found {
      expect evaluation.value(equation.right, Map.of_pairs([("x", value)])).equals(y)
    }
  }

  solution
}

test "whatever x gave y is found again, however it's wrapped" (seed: u64) {
  var rng = random.new(seed)
  right = nested(edit rng)
  x = whole(rng.below(6001) - 3000).over(whole(1001))
  solution = expect_round_trip(right, x, Range { least: whole(-3), greatest: whole(3) })
  if not ["sin", "cos", "tan"].any(wave => right.replace("a{wave}", "").contains(wave)) {
    expect solution is none | some(:values(_))
  }
}

test "a term's interval has every value that it takes" (seed: u64) {
  var rng = random.new(seed)
  term = evaluation.difference(expression.parse_equation("{nested(edit rng)} = 0"), Map())
  (low, width) = (rng.below(9) - 4, rng.below(5))
  range = Range {
    least: if rng.below(4) == 0 { none } else { whole(low) },
    greatest: if rng.below(4) == 0 { none } else { whole(low + width) },
  }

  for eighths in 0..=8 {
    x = whole(8 * low + eighths * width).over(whole(8))
    value = (term.at(x) catch Overflow {} { none }) else continue
    expect intervals.of(term, range).any(interval => interval.has(value))
  }
}
