// What a formula gives, when it has a power such as (−1)^k, and whatever its letters are.
import ./answers { answer, answer_on, page_of, with_book }
import ./typing { give, press }

test "a square wave's coefficient is found, whatever its letter" {
  k = each("k", "m", "n", "N", "p", "i", "j")
  (quantities, equation) = (["b m", "A m", k], "b = 2 A (1 − (−1)^{k}) / ({k} π)")
  var app = with_book(quantities, [equation], "A = 1, {k} = 3")
  screen = press(edit app, "")
  expect screen.contains("1 usable now") and screen.contains("gives b")
  expect answer(edit app, "b") == "b is 0.4244 m"
  give(edit app, "{k} = 2")
  expect answer(edit app, "b") == "b is 0 m"

  app = with_book(quantities, [equation], "b = 0.4244, {k} = 3")
  expect answer(edit app, "A") == "A is 1 m"
}

test "a factor that's zero for odd numbers leaves a chain, in which no value may fit" {
  (j, expected) = each((2, "A is 5 m"), (3, "A has no number, since no value fits"))
  var app = with_book(["b m", "A m", "j"], ["b = A (1 + (−1)^j) / 2"], "b = 5, j = {j}")
  screen = page_of(edit app, "A")
  expect screen.contains("1. b = A (1 + (−1)^j) / 2") and answer_on(screen) == expected
}
