// Types numbers on a screen of 80 by 24.
import ./books
import ./screens { down, escape, given, press, press_on, right, screen_after }

test "Enter keeps a number and picks its quantity, and the list shows it in the book's unit" {
  screen = screen_after("=2\r{down}=2000 cm\r")
  expect screen.contains("[x] m  mass = 2 kg") and screen.contains("[x] h  height = 20 m")
  expect screen.contains("h is height (20 m).") and screen.contains("gives potential energy")
  expect screen_after("=2\r=3\r") == screen_after("=3\r")
}

test "a number that doesn't fit beside its name is shown whole, below it" {
  screen = screen_after("/gravitational\r")
  expect screen.contains("[x] g  gravity = 9.81 m/s²")
  expect screen.contains("│  = 6.674 × 10⁻¹¹ N m²/kg²")
}

test "Esc changes nothing, and no letter that's typed is taken for a command" {
  before = each("", "=2\r", "=2\r\r")
  expect screen_after("{before}=5 cqhna?/{escape}") == screen_after(before)
}

test "an empty entry removes only the number" {
  expect screen_after("=2\r=" + each("", "  ") + "\r") == screen_after(" ")
  expect screen_after("=\r") == screen_after("")
}

test "dropping a quantity, or c, forgets what was typed" {
  expect screen_after("=2\r" + each("  ", "c ")) == screen_after(" ")
}

test "a constant takes another number, and goes back to the book's" {
  moon = "/gravity\r=1.62\r"
  expect screen_after(moon).contains("gravity = 1.62 m/s²")
    and not screen_after(moon).contains("9.81")
  expect screen_after("{moon}\r").contains("Your number: 1.62 m/s²")
  expect screen_after(moon + each("c", "  ", "=\r")) == screen_after("/gravity\r")
  expect screen_after("{moon} ").contains("[ ] g  gravity   ")
}

test "a constant's box says that an empty entry brings back the book's number" {
  expect screen_after("/gravity\r=")
    .contains("It's at least 0 m/s². An empty entry brings back the book's.")
}

test "only a quantity takes a number" {
  expect screen_after(each("\t", "\t\t") + "=").contains("An empty entry") == false
  expect screen_after("=").contains("It's at least 0 kg. An empty entry removes the number.")
}

test "a number is refused with its reason, and changes no pick or number" {
  var app = given("period = 24 h, central mass = 5.972e24, in orbit")
  (problem, numbers) = (copy app.problem, copy app.numbers)
  (name, typed, reason) = each(
    ("period", "5 kg", "kg is mass, but this has to be time"),
    ("mass", "-2", "−2 kg is out of range, as it has to be at least 0 kg"),
    ("slope angle", "30", "30 rad (1719°) is out of range"),
    ("speed", "fast", "that isn't a number"),
    ("speed", "1e999", "that's too large or too small"),
  )

  expect press_on(edit app, name, "={typed}\r").contains("Refused: {reason}")
  expect app.problem == problem and app.numbers == numbers
  expect not press(edit app, escape).contains("Refused") and app.numbers == numbers
}

test "a refused number can be mended" {
  expect screen_after("/slope angle\r=30\r°\r").contains("= 0.5236 rad (30°)")
}

test "a number can be typed on a page, and keeps her selection and her chain" {
  var app = given("mass, height, time, no friction")
  _ = press_on(edit app, "speed", "\rn")
  height = books.quantity(app.problem.book.value, "height")
  while app.selected() != :quantity(height) { _ = press(edit app, right) }

  chain_end = app.page?.chain_end
  expect press(edit app, "=20\r").contains("Another chain to speed")
  expect app.selected() == :quantity(height) and app.page?.chain_end == chain_end
  expect app.numbers.get(height)?.to_float() == 20.0
}

test "the help covers numbers and marks, and all of it fits the screen" {
  screen = screen_after(each("", "\r") + "?")
  for words in [
    "Move, in a list", "72 km/h", "range", "°C", "eight", "1% or less", "make disagree", "[~]",
    "next list",
  ] {
    expect screen.contains(words)
  }

  expect screen.contains("escape close") and not screen.contains("┃") and not screen.contains("…")
}
