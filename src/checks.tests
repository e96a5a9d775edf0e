// What the screen says of a formula that has all of its numbers.
import ./books { book_of }
import ./screens {
  answer, answer_on, formula_page, give, given, objections_on, page_of, press, press_on, with_book,
}

// Returns the row below a formula's in the list.
fn status_in(screen: Str, equation: Str) -> Text {
  rows = screen.lines()
  rows[(rows.find_where(row => row.contains(equation)) else panic("{screen}")) + 1]
}

test "a drop agrees with one time and not with another, and then its page has both sides" {
  var app = given("height = 20, time = 2, free fall, starts from rest")
  expect status_in(press(edit app, ""), "= h = ½ g t²").contains("  agrees with your numbers")
  expect not formula_page(edit app, "h = ½ g t²").contains("left side")

  screen = press_on(edit app, "time", "=4\r")
  expect status_in(screen, "= h = ½ g t²").contains("  disagrees with your numbers")
  expect formula_page(edit app, "h = ½ g t²")
    .contains("The left side is 20 m, and the right is 78.48 m.")
}

const two_slits = "I = cos(π (√(L² + (y + d/2)²) − √(L² + (y − d/2)²)) / λ)²"

test "a dark fringe doesn't pass for a bright one" {
  lengths = "L = 1, y = 1 mm, d = 0.1 mm, λ = 600 nm"
  var app = with_book(book_of(["I", "L m", "y m", "d m", "λ m"], [two_slits]), lengths)
  expect answer(edit app, "I") == "I is 0.75"
  for typed in ["0", "0.1", "0.5", "0.77", "1", "0.75", "0.753"] {
    said = if typed is "0.75" | "0.753" { "agrees" } else { "disagrees" }
    for screen in [press_on(edit app, "I", "={typed}\r"), page_of(edit app, "I")] {
      expect screen.contains("  {said} with your numbers")
    }
  }
}

test "only a check with all of its numbers has a verdict" {
  var app = given(
    each(
      "height = 20, time, free fall, starts from rest",
      "height = 20, time = 4, free fall",
      "height = 20, time = 4, in orbit",
    )
  )
  expect not formula_page(edit app, "h = ½ g t²").contains("agrees")

  app = given("period = 2, pendulum length = 5, small pendulum")
  expect not formula_page(edit app, "T = 2 π √(g / L)").contains("agrees")
}

test "the sides are in the unit of the first quantity that's a whole term" {
  book = book_of(["x cm", "y m", "v m/s", "t s"], ["v t = x + y"])
  var app = with_book(book, "x = 50, y = 1, v = 2, t = 3")
  expect formula_page(edit app, "v t = x + y")
    .contains("The left side is 600 cm, and the right is 150 cm.")
}

test "sides with no quantity's unit are in SI units, and one may have no value" {
  var app = given("speed = 36 km/h, initial speed = 0, height = 20, no friction")
  expect formula_page(edit app, "v² = u² + 2 g h")
    .contains("The left side is 100, and the right is 392.4, in SI units.")

  give(edit app, "frequency = 2, period = 0")
  expect formula_page(edit app, "f = 1 / T").contains("is 2 Hz, and the right has no value.")
}

test "a check that's beyond the arithmetic neither agrees nor disagrees, and isn't named" {
  var app = with_book(book_of(["x", "y", "z"], ["z = 2 y", "y = exp(x)"]), "x = 1e30, y = 1")
  screen = press(edit app, "")
  expect status_in(screen, "= y = exp(x)").contains("checks what you have")
  expect not screen.contains("agrees")

  page = page_of(edit app, "z")
  expect answer_on(page) == "z is 2" and objections_on(page) == []
}
