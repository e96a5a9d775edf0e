// Which formulas a chain's page names beside its answer, as ones that its numbers can't meet.
import random
import ./app { App }
import ./books { assumption_entry, book_of, formula_entry, quantity_entries, quantity_entry }
import ./reader
import ./screens {
  answer, answer_on, give, given, objections_on, page_of, press, press_on, rows_on, whole_screen,
  with_book,
}

fn expect_page(edit app: App, name: Str, value: Str, expected: [Text]) {
  expect answer(edit app, name) == "{name} is {value}"
  expect objections_on(whole_screen(app)) == expected
}

const braking = "initial speed = 10, acceleration = -2"

test "a car that has stopped doesn't go on backwards with no objection" {
  var app = given(braking + each(", constant acceleration", ""))
  for (time, distance, has_stopped) in [
    ("8", "16 m", true),
    ("4", "24 m", false),
    ("5", "25 m", false),
    ("5.02", "25 m", false),
    ("5.1", "24.99 m", true),
  ] {
    give(edit app, "time = {time}")
    equations: List<Text> = if has_stopped { ["v = u + a t", "s = ½ (u + v) t"] } else { [] }
    expected = equations.map(equation => "{equation} leaves speed no value in range")
    expect_page(edit app, "distance", distance, expected)
  }

  expect page_of(edit app, "distance")
    .contains("v = u + a t leaves speed no value in range   Speed after a time")
}

test "a chain that assumes nothing isn't held to another's assumptions" {
  var app = given("{braking}, time = 8, mass = 3")
  expect_page(edit app, "weight", "29.43 N", [])
}

test "nothing is named if all is well for one of a step's values" {
  var app = given("{braking}, distance = 16, constant acceleration")
  expect_page(edit app, "time", "2 s or 8 s", [])
}

test "a free fall whose acceleration isn't g says so" {
  var app = given("free fall, starts from rest, distance = 20, time = 4")
  wrong = "a = g disagrees with your numbers"
  expect_page(edit app, "acceleration", "2.5 m/s²", [wrong])
  expect_page(edit app, "speed", "10 m/s", [wrong, "v = u + g t disagrees with your numbers"])

  give(edit app, "time = 2.02")
  expect_page(edit app, "acceleration", "9.803 m/s²", [])
  expect_page(edit app, "speed", "19.8 m/s", [])
}

test "a drop that takes too long leaves its initial speed no value" {
  var app = given("free fall, starts from rest, height = 20, time = " + each("2", "2.02"))
  expect_page(edit app, "speed", "19.81 m/s", [])

  give(edit app, "time = 4")
  expect_page(edit app, "speed", "19.81 m/s", [
    "v = u + g t leaves initial speed no value in range",
    "h = u t + ½ g t² leaves initial speed no value in range",
    "h = ½ g t² disagrees with your numbers",
  ])
}

test "a chain with no number for its answer names only the checks that disagree" {
  var app = given("{braking}, time = 8, constant acceleration, mass")
  var screen = page_of(edit app, "work")
  expect answer_on(screen) == "work has no number, since mass lacks one"
  expect objections_on(screen) == []

  give(edit app, "mass = 2, weight = 5")
  screen = page_of(edit app, "speed")
  expect answer_on(screen) == "speed has no number, since no value fits"
  expect objections_on(screen) == ["W = m g disagrees with your numbers"]
}

test "a chain that assumes a start from rest says that her initial speed disagrees" {
  var app = given("initial speed = 5, height = 20, no friction")
  var screen = press_on(edit app, "speed", "\r")
  expect screen.contains("Answer: speed is 20.43 m/s") and not screen.contains("disagrees")

  screen = press(edit app, "n")
  rows = rows_on(screen)
  at = rows.find("Only if you can also assume starts from rest") else panic("{screen}")
  expect rows[at + 1..at + 5] == [
    "Answer: speed is 19.81 m/s",
    "u = 0 disagrees with your numbers   Starting from rest",
    "v² = u² + 2 g h disagrees with your numbers   Speed after a descent",
    "1. v = √(2 g h)   Speed after a descent from rest",
  ]

  expect not app.problem.assumed.has(books.assumption(app.problem.book.value, "starts from rest"))
}

test "it names what disagrees already, even if the chain has no number" {
  var app = given("mass = 2, weight = 5, height")
  expect objections_on(page_of(edit app, "potential energy"))
    == ["W = m g disagrees with your numbers"]

  give(edit app, "weight = 19.6")
  expect objections_on(page_of(edit app, "potential energy")) == []
}

test "but not a formula that the chain's assumptions would rule out" {
  var app = given("mass = 2, weight = 4.91, radius = 12742 km, central mass")
  expect objections_on(page_of(edit app, "speed")) == []

  give(edit app, "central mass = 6e23")
  expect objections_on(page_of(edit app, "speed")) == ["W = G M m / r² disagrees with your numbers"]
}

test "the list doesn't count a chain's results" {
  var app = given("free fall, starts from rest, distance = 20, time = 4")
  _ = page_of(edit app, "acceleration")
  expect not press_on(edit app, "acceleration", "").contains("disagrees")
}

// Each way has a value for every step, or none where that isn't settled.
type Way = List<Int?>

// A book whose one chain gives x0 to x5, and every way in which their values go together.
data Model { text: Text = "", ways: List<Way> = [[]], unused: List<Int> = [] }

fn Model.add_step(edit self, at: Int, edit rng: random.Rng) {
  (i, j, shift) = (rng.below(max(at, 1)), rng.below(max(at, 1)), rng.below(3))
  kind = if at == 0 { 0 } else { rng.below(5) }
  equations = [
    "(x{at} − {shift})² = 1",
    "x{at} = x{i} − 2 x{j}",
    "(x{at} − {shift})² = x{i}²",
    "abs(x{at}) = x{i}",
    "(x{i} − 1) x{at} = 2 x{i} − 2",
  ]

  @text += quantity_entry("x{at}") + formula_entry(equations[kind])
  @unused = @unused.filter(one => kind == 0 or (one != i and (kind != 1 or one != j))) + [at]
  @ways = @ways.flat_map(xs => {
    next: List<Int?> = if kind == 0 {
      [shift - 1, shift + 1]
    } else {
      match (kind, xs[i], xs[j]) {
        (1, some(a), some(b)) => [a - 2 * b]
        (2, some(a), _) => [shift - a, shift + a]
        (3, some(a), _) => if a < 0 { [] } else { [-a, a] }
        (4, some(a), _) if a != 1 => [2]
        else => [none]
      }
    }

    next.map(x => xs + [x])
  })
}

// Whether a change of 1% to xi or xj puts their sum in least..=greatest. A way that leaves anything
// open leaves z open, so a formula that also has w then lacks two numbers.
fn is_met(way: Way, i: Int, j: Int, least: Int, greatest: Int) -> Bool {
  if least < greatest and way.has(none) { return true }
  (some(a), some(b)) = (way[i], way[j]) else return true
  100 * max(least - (a + b), a + b - greatest) <= max(a.abs(), b.abs())
}

test "a page names just the formulas that no way of its values can meet" (seed: u64) {
  var rng = random.new(seed), model = Model {}, expected = List<Text>()
  for at in 0..6 { model.add_step(at, edit rng) }

  var text = model.text + quantity_entry("z") + quantity_entry("w", more: "least: 0\ngreatest: 1")
  text += assumption_entry("added") + assumption_entry("other")
  text += formula_entry(
    "z = 1 + 0 ({model.unused.map(at => "x{at}").join(" + ")})",
    "assumes: added",
  )
  for _ in 0..12 {
    (i, total, spare) = (rng.below(6), rng.below(7) - 3, rng.below(2))
    j = (i + 1 + rng.below(5)) % 6
    terms = ["", "assumes: added", "assumes: other", "unless: added"]
    term = rng.below(4)

    // With z in it, it's of no use to the chain.
    equation = "x{i} + x{j} + 0 z = ({total}){" + w".repeat(spare)}"
    text += formula_entry(equation, terms[term])
    if term < 2 and not model.ways.any(way => is_met(way, i, j, total, total + spare)) {
      expected.push(
        "{equation} {["disagrees with your numbers", "leaves w no value in range"][spare]}"
      )
    }
  }

  var app = App.new(reader.read_book(text))
  if rng.below(2) == 0 { give(edit app, "w") }  // It lacks a number, whether or not it's picked.
  has_number = answer(edit app, "z").starts_with("z is 1")
  named = objections_on(whole_screen(app))
  expect (text, named) == (text, if has_number { expected } else { [] })
}

// Each leaves x a value just when a is within R of B. Any lines after that give x's range.
const bands = [
  ("a = B + x", "least: -R\ngreatest: R"),
  ("a = B + R sin(x)", ""),
  ("a = B + 2 R asin(x − 500) / π", ""),
  ("(x − 7)² + (a − B)² = R²", ""),
  ("x² − 6 x + 9 + (a − B)² = R²", "least: 0"),
  ("x² + a² − 2 a B + B² = R²", ""),
  ("exp(x) = R − abs(a − B)", ""),
  ("1 / x² = R² − (a − B)²", "least: 0"),
  ("√(x) = cos((a − B) / 100) − cos(R / 100)", ""),
  ("(x − a)² = R² − (a − B)²", "greatest: 2000"),
]

test "any change of up to 1% may leave a value, and not only the largest" (seed: u64) {
  var rng = random.new(seed)
  (centre, radius) = (985.37 + F64(rng.below(30)), ["0.000001", "0.01", "1"][rng.below(3)])
  is_near = (centre - 1000.0).abs() - (radius.to_float() else panic("it's a number")) <= 10.0
  for (equation, range) in bands {
    text = quantity_entries(["a", "z"])
      + quantity_entry("x", more: range)
      + formula_entry("z = a")
      + formula_entry(equation)
    book = reader.read_book(text.replace("B", centre.to_fixed(2)).replace("R", radius))
    var app = with_book(book, "a = 1000")
    expect answer(edit app, "z") == "z is 1000"
    named = objections_on(whole_screen(app))
    expect (equation, centre, named.is_empty()) == (equation, centre, is_near)
  }
}

// Returns what z's page names, in a book where `z = a` and x is at least 0.
fn named_with(equation: Str, picks: Str, more: Str = "") -> List<Text> {
  quantities = quantity_entries(["a", "b", "z"]) + quantity_entry("x", more: "least: 0")
  book = reader.read_book(quantities + formula_entry("z = a") + formula_entry(equation) + more)
  var app = with_book(book, picks)
  objections_on(page_of(edit app, "z"))
}

test "only one number may change, and by no more than 1%" {
  expect named_with("x = a + b − 202", "a = 100, b = 101") == []
  expect named_with("x = a + b − 201.01", "a = 100, b = 100").size == 1
  expect named_with("x = 1 / (a − b)", "a = 1, b = 1") == []
  expect named_with("x = 1 / (a b)", "a = 1, b = 0").size == 1
}

test "a formula isn't named for being too hard to solve, or for having many values" {
  equation = each("x³ + x = a", "x = cos(x) + a", "sin(x) = 1 / a", "(a − 2) x = b", "ln(x) = a^99")
  expect named_with(equation, "a = 2, b = 0") == []
  expect named_with("sin(x) = a", "a = 2") == ["sin(x) = a leaves x no value in range"]
  expect named_with("exp(x / b) = 1 / a", "a = 2, b = 1e-23").size == 1
}

test "nor is one that's flagged, lacks two numbers, or can't give what it lacks" {
  length = quantity_entry("L", "m", "value: 1")
  expect named_with(each("x = −a L", "x = −a − b²", "x + a = x + 1"), "a = 2", length) == []
}

test "but one that can't give what it lacks is named once she picks that" {
  expect named_with("x + a = x + 1", "a = 2, x") == ["x + a = x + 1 leaves x no value in range"]
}

test "a formula is judged in up to 4,096 ways, and isn't named if there are more" {
  (count, is_named) = each((12, true), (13, false))
  signs = List.filled_by(count, at => "s{at + 1}")
  squares = signs.map(sign => "{sign}²")
  total = "{signs.join(" + ")} + 0 z = 100"
  products: List<Text> = ["w = {squares[..6].join(" ")}", "z = w {squares[6..].join(" ")}"]
  equations = squares.map(square => "{square} = p") + products + [total]

  var app = with_book(book_of(signs + ["p", "w", "z"], equations), "p = 1")
  expect_page(
    edit app,
    "z",
    "1",
    if is_named { ["{total} disagrees with your numbers"] } else { [] },
  )
}

test "the quantity that's left no value is a link" {
  var app = given("{braking}, time = 8")
  _ = page_of(edit app, "distance")
  speed = books.quantity(app.problem.book.value, "speed")
  expect app.page?.lines.any(line => {
    line.spans.any(span => span.text == " leaves ")
      and line.spans.any(span => span.text == "speed" and span.link == :quantity(speed))
  }) == true
}
