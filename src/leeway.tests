import random
import ./expression { Function }

// Wraps a letter in a few operations.
fn nested(take inner: Text, edit rng: random.Rng) -> Text {
  var text = inner
  for _ in 0..rng.below(3) {
    c = ["0.37", "1.13", "2.71", "(−0.59)", "(−1.93)"][rng.below(5)]
    text = match rng.below(7) {
      0 => "{c} + ({text})"
      1 => "{c} ({text})"
      2 => "{c} / ({text})"
      3 => "({text})^{["2", "3", "(−2)", "1.5"][rng.below(4)]}"
      else => "{Function.all[rng.below(Function.all.size)].name}({text})"
    }
  }

  text
}

fn value_of(text: Str) -> Real? {
  evaluation.value(expression.parse_with_letters(text).0, Map()) catch _ { none }
}

test "a formula isn't said to leave no value if it was made from one, within 1%" (seed: u64) {
  var rng = random.new(seed)
  (of_x, of_a) = (nested("X", edit rng), nested("(A − 1000.5) / 4", edit rng))
  curve = nested("({of_x}) {["+", "*", "/"][rng.below(3)]} ({of_a})", edit rng)
  (x, a) = (rng.below(6001) - 3000, 990_000 + rng.below(20_001))
  made_from = curve.replace("X", "({x} / 1001)").replace("A", "({a} / 1000)")

  // README.md says that a term can be lost beside one that's far larger, and then x doesn't show.
  y = value_of(made_from) else return
  nearby = value_of(curve.replace("X", "({x} / 1002)").replace("A", "({a} / 1000)")) else return
  if y.equals(nearby) { return }

  range = Range {
    least: if rng.below(2) == 0 { none } else { whole(x.floor_div(1001)) },
    greatest: if rng.below(2) == 0 { none } else { whole(x.floor_div(1001) + 1) },
  }

  equation = expression.parse_equation("{curve} = {made_from}")
  is_named = leaves_no_value(equation, Map.of_pairs([("A", whole(1000))]), "X", range)
  expect (equation.text, is_named) == (equation.text, false)
}

test "nor if the value is beside a pole, between two turns or beyond the last" {
  (text, greatest) = each(
    ("cos(X) / abs(A − 1000.5) = −2", none),
    ("log(X) log((A − 1000.5) / 4) = 0.0004", some(one)),
    ("acos(1 / X²) / (A − 1000.5) = 3", none),
  )

  letters: Letters = Map.of_pairs([("A", whole(1000))])
  range = Range { least: whole(0), greatest }
  expect not leaves_no_value(expression.parse_equation(text), letters, "X", range)
}
