// A student types her numbers, and reads the answers off a screen of 80 by 24.
import ./books { book_of }
import ./screens {
  answer, answer_on, give, given, page_of, press, press_on, right, whole_screen, with_book,
}

test "a fall, on the Earth and on the Moon" {
  var app = given("mass = 2, height = 2000 cm, no friction, starts from rest")
  expect answer(edit app, "speed") == "speed is 19.81 m/s"
  expect answer(edit app, "kinetic energy") == "kinetic energy is 392.4 J"
  give(edit app, "gravity = 1.62")
  expect answer(edit app, "speed") == "speed is 8.05 m/s"

  expect press_on(edit app, "gravity", "c").contains("gravity = 9.81 m/s²")
  give(edit app, "height")
  expect answer(edit app, "speed") == "speed has no number, since height lacks one"
}

test "a car that starts from rest" {
  var app = given("speed = 72 km/h, distance = 0.1 km, constant acceleration, starts from rest")
  for (name, expected) in [("acceleration", "2 m/s²"), ("time", "10 s")] {
    screen = page_of(edit app, name)
    expect answer_on(screen) == "{name} is {expected}"
    expect not screen.contains("Only if") and not screen.contains("disagrees")
  }

  give(edit app, "mass")
  screen = page_of(edit app, "net force")
  expect answer_on(screen) == "net force has no number, since mass lacks one"
  expect screen.contains("initial speed is 0 m/s") and screen.contains("acceleration is 2 m/s²")

  mass = books.quantity(app.problem.book.value, "mass")
  while app.selected() != :quantity(mass) { _ = press(edit app, right) }
  expect answer_on(press(edit app, "=1200\r")) == "net force is 2400 N"
}

test "an answer names all the picks that lack a number, even if she has typed none" {
  var app = given("initial speed, acceleration, time, constant acceleration")
  _ = page_of(edit app, "speed")
  expect answer_on(whole_screen(app))
    == "speed has no number, since initial speed, acceleration and time lack one"
}

test "a car that brakes has two times, one or none" {
  var app = given("initial speed = 20, acceleration = -5, distance = 30, constant acceleration")
  expect answer(edit app, "time") == "time is 2 s or 6 s"
  expect answer(edit app, "speed") == "speed is 10 m/s"
  give(edit app, "distance = 40")
  expect answer(edit app, "time") == "time is 4 s" and answer(edit app, "speed") == "speed is 0 m/s"
  give(edit app, "distance = 50")
  for name in ["time", "speed"] {
    expect answer(edit app, name) == "{name} has no number, since no value fits"
  }

  give(edit app, "mass = 2")
  expect answer(edit app, "momentum") == "momentum has no number, since no value fits speed"
  expect answer(edit app, "work") == "work is −500 J"

  give(edit app, "initial speed = 0.3, acceleration = -0.9, distance = 0.05")
  expect answer(edit app, "speed") == "speed is 0 m/s"
  expect answer(edit app, "time") == "time is 0.3333 s"
}

test "a rough slope gives its coefficient, or its angle" {
  var app = given("slope angle = 30°, down a slope, sliding friction, steady speed")
  expect answer(edit app, "friction coefficient") == "friction coefficient is 0.5774"
  give(edit app, "slope angle, steady speed, acceleration = 2, friction coefficient = 0.2")
  expect answer(edit app, "slope angle") == "slope angle is 0.3987 rad (22.84°)"
}

test "a satellite that keeps pace with the Earth" {
  var app = given("period = 24 h, central mass = 5.972e24, in orbit")
  expect answer(edit app, "radius") == "radius is 4.224 × 10⁷ m"
}

test "a spring may be stretched or squeezed" {
  var app = given("spring energy = 2, spring constant = 100, mass on a spring")
  expect answer(edit app, "stretch") == "stretch is −0.2 m or 0.2 m"
  expect answer(edit app, "tension") == "tension is −20 N or 20 N"
}

test "a speed that never changes says nothing about the time" {
  var app = given("speed = 10, initial speed = 10, acceleration = 0, constant acceleration")
  screen = page_of(edit app, "time")
  expect screen.contains("1. v = u + a t")
  expect answer_on(screen) == "time has no number, since these numbers don't settle it"
}

test "a book's units and hers make no difference" {
  picks = each("x = 500, t = 0.5", "x = 5 m, t = 30 s")
  var app = with_book(book_of(["x cm", "t min", "v km/h"], ["v = x / t"]), picks)
  expect answer(edit app, "v") == "v is 0.6 km/h"
}

test "nor does an angle's, or one that begins with a gram" {
  (angle, mass) = (each("rad", "deg", "mrad"), each("kg", "g", "u"))
  var app =
    with_book(book_of(["a {angle}", "m {mass}", "y kg"], ["y = m sin(a)"]), "a = 30°, m = 500 g")
  expect answer(edit app, "y") == "y is 0.25 kg"
}

test "one value's results are never mixed with another's" {
  var app = with_book(book_of(["p", "q", "r", "z"], ["q² = p", "r = q", "z = q r + q"]), "p = 4")
  screen = page_of(edit app, "z")
  expect screen.contains("q is −2 or 2") and screen.contains("r is −2 or 2")
  expect answer_on(screen) == "z is 2 or 6"
}

test "the page says what can't be worked out, and what's left open" {
  equations: List<Text> = ["x = cos(x) + p", "y = 2 x", "T = 3 p", "q² = p", "(q − 1) r = 2 q − 2"]
  var app = with_book(book_of(["p", "x", "y", "T °C", "q", "r"], equations), "p = 1")
  expect answer(edit app, "x") == "x has no number, since it can't be worked out"
  expect answer(edit app, "y") == "y has no number, since x can't be worked out"
  expect answer(edit app, "T") == "T has no number, since it can't be worked out in °C"
  expect answer(edit app, "r") == "r is 2, but in another case these numbers don't settle it"
}
