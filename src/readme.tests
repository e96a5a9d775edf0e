// README.md's example runs as it's shown, and its limits have the ways round that it gives.
import ./books { book_of, formula_entry, quantity_entries, quantity_entry }
import ./reader { read_book }
import ./screens {
  answer, down, give, given, page_of, rows_on, screen_after, warning_on, with_book,
}

test "the example" {
  rows = rows_on(screen_after("{down}=20\r\t /speed\r\r"))
  at = rows.find("A chain to speed, in 1 step") else panic("{rows}")
  expect rows[at + 1..at + 4] == [
    "Only if you can also assume starts from rest",
    "Answer: speed is 19.81 m/s",
    "1. v = √(2 g h)   Speed after a descent from rest",
  ]
}

const too_hard = "has no number, since it can't be worked out"

test "a fraction inside a fraction has to be cleared" {
  (equation, expected) = each(
    ("P = V² (R1 R2 / (R1 + R2)) / (r + R1 R2 / (R1 + R2))²", too_hard),
    ("P = V² R1 R2 (R1 + R2) / (r (R1 + R2) + R1 R2)²", "is 1.25 Ω or 20 Ω"),
  )

  book = book_of(["P W", "V V", "r Ω", "R1 Ω", "R2 Ω"], [equation])
  var app = with_book(book, "P = 16, V = 12, r = 2, R1 = 5")
  expect answer(edit app, "R2") == "R2 {expected}"
}

test "a sine over a cosine has to be a tangent" {
  (equation, expected) = each(("μ = sin(θ) / cos(θ)", too_hard), ("μ = tan(θ)", "is 45 deg"))
  quantities = quantity_entry("μ") + quantity_entry("θ", "deg", "least: 0\ngreatest: 90")
  var app = with_book(read_book(quantities + formula_entry(equation)), "μ = 1")
  expect answer(edit app, "θ") == "θ {expected}"
}

test "two steps' values are paired in every way, until she types one" {
  quantities = quantity_entries(["u m/s", "v m/s", "a m/s²", "s m", "t s", "m kg", "F N"])
  equations = ["v = u + a t", "v² = u² + 2 a s", "s = u t + ½ a t²", "F t = m (v − u)"]
  book = read_book(quantities + equations.map(equation => formula_entry(equation)).join(""))
  var app = with_book(book, "u = 10, a = -2, s = 16, m = 1")
  expect answer(edit app, "F") == "F is −8 N or −2 N or −0.5 N"
  give(edit app, "v = 6")
  expect answer(edit app, "F") == "F is −2 N"
}

test "things that stand side by side multiply" {
  (equation, typed, expected) =
    each(("y = x", "2.00(5)", "10"), ("y = 1½ x", "4", "2"), ("y(x) = 8", "4", "2"))

  var app = with_book(book_of(["x", "y"], [equation]), "x = {typed}")
  expect answer(edit app, "y") == "y is {expected}"
}

test "an equation is worked in SI units" {
  (equation, expected) = each(("γ = 90 − i", "5127"), ("γ = π/2 − i", "60"))
  var app = with_book(book_of(["γ deg", "i deg"], [equation]), "i = 30")
  expect answer(edit app, "γ") == "γ is {expected} deg"
}

test "a satellite is weighed as if on the ground until she picks the orbit" {
  var app = given("central mass = 5.97e24, radius = 42000 km, mass = 1000")
  expect answer(edit app, "weight") == "weight is 9810 N"
  expect warning_on(page_of(edit app, "weight")) == ""
  give(edit app, "in orbit")
  expect answer(edit app, "weight") == "weight is 225.9 N"
}

test "a constant's value may be unreadable, or be described with two units" {
  (value, expected) = each(
    ("6 371 000", "x is x (6 371 000 m)"),
    ("6371 km", "x is x (6371 km m)"),
    ("6371000", "x is x (6371000 m)"),
  )

  screen = screen_after("", book: books.measured_in("m", "value: {value}"))
  expect screen.contains(expected)
  expect screen.contains("x = 6.371 × 10⁶ m") == (value != "6 371 000")
}
