// One assumption implies another, and a student reads what follows off a screen of 80 by 24.
import random
import ./app { App }
import ./book { AssumptionId, QuantityId }
import ./books { assumption_entry, formula_entry, ladder_book, quantity_entry }
import ./numbers { Numbers }
import ./page { Topic }
import ./pages
import ./problem { Problem }
import ./reader { read_book }
import ./real
import ./sample
import ./screens {
  answer_on, give, given, page_of, press, press_on, rows_on, warning_on, whole_screen, with_book,
}
import ./shortlist
import ./worlds

// Returns the marks beside some assumptions, such as "[x][ ]".
fn marks(edit app: App, names: [Str]) -> Text {
  names
    .map(name => {
      (before, some(_)) = press_on(edit app, name, "").cut_text("] {name} ") else panic("{name}")
      "{before.last_bytes(2)}]"
    })
    .join("")
}

fn expect_plain_answer(edit app: App, name: Str, value: Str) {
  screen = page_of(edit app, name)
  expect answer_on(screen) == "{name} is {value}" and not screen.contains("Only if")
}

const rungs = ["first", "second", "third"]

test "a pick brings all that it implies in turn, until c" {
  var app = with_book(read_book(ladder_book()), "p = 3, first")
  screen = press(edit app, "")
  expect screen.contains("I assume (3)") and screen.contains("✓ q = 2 p")
  expect marks(edit app, rungs) == "[x][~][~]"
  expect_plain_answer(edit app, "q", "6")

  expect press_on(edit app, "p", "c").contains("I assume (0)")
  expect marks(edit app, rungs) == "[ ][ ][ ]"
}

test "it goes one way only" {
  var app = with_book(read_book(ladder_book()), "second")
  expect marks(edit app, rungs) == "[ ][x][~]"
}

test "Space picks an implied assumption in its own right, and Space again takes it back" {
  var app = with_book(read_book(ladder_book()), "first, second")
  expect marks(edit app, rungs) == "[x][x][~]" and press(edit app, "").contains("I assume (3)")
  give(edit app, "second")
  expect marks(edit app, rungs) == "[x][~][~]"
  give(edit app, "second, first")
  expect marks(edit app, rungs) == "[ ][x][~]"
}

const rival = assumption_entry("rival", "conflicts: third")

test "a pick that conflicts with what's implied drops the pick that implied it" {
  var app = with_book(read_book(ladder_book() + rival), "first")
  expect marks(edit app, ["rival"]) == "[-]"
  expect press_on(edit app, "rival", " ").contains("Dropped first, which can't hold with rival.")
  expect marks(edit app, rungs) == "[-][-][-]"
  expect press_on(edit app, "first", " ").contains("Dropped rival, which can't hold with first.")
  expect marks(edit app, rungs) == "[x][~][~]"
}

test "what's implied rules a formula out, and makes another a check" {
  book = ladder_book() + formula_entry("q = p", "unless: third")
  var app = with_book(read_book(book), "p = 3, q = 3, first")
  screen = press(edit app, "a")
  expect screen.contains("= q = 2 p") and screen.contains("disagrees with your numbers")
  expect screen.contains("× q = p") and screen.contains("ruled out by third")
}

// Adds r, and a formula that gives it from q and assumes "first".
const onward = quantity_entry("r") + formula_entry("r = q + 1", "assumes: first")

test "a warning leaves out what her picks imply, and what another in it implies" {
  for (picks, for_q, for_r) in [
    ("p = 3", "third", "first"),
    ("p = 3, second", "", "first"),
    ("p = 3, first", "", ""),
  ] {
    var app = with_book(read_book(ladder_book() + onward), picks)
    expect warning_on(page_of(edit app, "q")) == for_q
    screen = page_of(edit app, "r")
    expect warning_on(screen) == for_r and answer_on(screen) == "r is 7"
    expect screen.contains("gives q from p, assuming third")
  }
}

test "a chain adds no more than it has to, though that would imply the rest" {
  strong = formula_entry("q = 3 p", "assumes: first")
  var app = with_book(read_book(strong + ladder_book()), "p = 3")
  expect warning_on(page_of(edit app, "q")) == "third"
  expect warning_on(press(edit app, "n")) == "first"
}

test "what a chain's assumption implies can't conflict with another step, or rule it out" {
  book = ladder_book().replace("assumes: third", each("assumes: rival", "unless: third"))
  var app = with_book(read_book(book + rival + onward), "p = 3")
  expect answer_on(page_of(edit app, "q")) == "q is 6"
  expect page_of(edit app, "r").contains("No chain leads to r")
}

test "it fixes a quantity too" {
  book = ladder_book().replace("assumes: third", "") + onward
  var app = with_book(read_book(book + formula_entry("q = 0", "assumes: third")), "p = 3")
  expect_plain_answer(edit app, "q", "6")
  screen = page_of(edit app, "r")
  expect answer_on(screen) == "r is 1" and warning_on(screen) == "first"
}

test "and it sets a formula against her numbers" {
  var app = with_book(read_book(ladder_book() + onward), "p = 3, q = 5")
  expect page_of(edit app, "r").contains("q = 2 p disagrees with your numbers")
}

test "a formula lacks one thing if one of its assumptions implies the others" {
  book = ladder_book().replace("assumes: third", "assumes: third, first, second")
  var app = with_book(read_book(book), each("p = 3", "p = 3, third"))
  screen = press(edit app, "")
  expect screen.contains("+ q = 2 p") and screen.contains("gives q, assuming first  ")
}

test "an assumption's page links to those that it names, and says which picks imply it" {
  var app = with_book(read_book(ladder_book()), "p = 3, first")
  var screen = page_of(edit app, "first")
  expect screen.contains("It implies second.") and not screen.contains("Your pick")
  expect press(edit app, "\r").contains("It implies third.")

  screen = page_of(edit app, "third")
  expect screen.contains("You assume this.") and screen.contains("Your pick first implies it.")
  expect not screen.contains("It implies")

  give(edit app, "second, third")
  expect page_of(edit app, "third").contains("Your picks first and second imply it.")
  _ = press_on(edit app, "p", "c")
  screen = page_of(edit app, "third")
  expect screen.contains("You don't assume this.") and not screen.contains("Your pick")
}

const in_a_fall = ["free fall", "constant acceleration", "no friction"]

test "a free fall has a constant acceleration and no friction" {
  var app = given("mass = 2, time = 3, free fall, starts from rest")
  expect press(edit app, "").contains("I assume (4)") and marks(edit app, in_a_fall) == "[x][~][~]"
  expect_plain_answer(edit app, "distance", "44.15 m")
  expect_plain_answer(edit app, "impulse", "58.86 N s")

  give(edit app, "no friction")
  expect marks(edit app, in_a_fall) == "[x][~][x]"
  give(edit app, "free fall")
  expect press(edit app, "").contains("I assume (2)") and marks(edit app, in_a_fall) == "[ ][ ][x]"
  screen = page_of(edit app, "distance")
  expect answer_on(screen) == "distance is 44.15 m" and warning_on(screen) == "free fall"
}

test "an assumption's page lists the formulas that name it, and not those that only imply it" {
  var app = App.new(sample.load())
  _ = page_of(edit app, "no friction")
  rows = rows_on(whole_screen(app))
  heading = rows.find("Assumed by 4 formulas") else panic("{rows}")
  names = rows[heading + 1..heading + 9].filter_map(row => row.cut_text("   ").1)
  expect names.join("; ")
    == "Smooth slope; Energy is conserved; Speed after a descent; Speed after a descent from rest"
}

test "a chain that can do with part of a free fall comes first" {
  var app = given("distance = 44.145, time = 3, starts from rest")
  expect warning_on(page_of(edit app, "height")) == "constant acceleration and no friction"
  var screen = ""
  while not screen.contains("1. h = ½ g t²") {
    screen = press(edit app, "n")
    expect screen.contains("Another chain")
  }

  expect warning_on(screen) == "free fall" and answer_on(screen) == "height is 44.15 m"
}

const satellite = "central mass = 5.97e24, radius = 6771 km, mass = 1000"

test "an orbit is a steady circle" {
  var app = given("{satellite}, in orbit")
  expect_plain_answer(edit app, "acceleration", "8.691 m/s²")
  expect_plain_answer(edit app, "net force", "8691 N")
}

test "but a steady circle needn't be an orbit" {
  var app = given("{satellite}, steady circle")
  expect marks(edit app, ["in orbit"]) == "[ ]"
  expect warning_on(page_of(edit app, "acceleration")) == "in orbit"
}

// The pages of the quantities and formulas have every first chain, status and check.
fn expect_same_as_if_picked(problem: Problem) {
  var spelled_out = copy problem, typed: Numbers = Map()
  for id in problem.assumed.difference(problem.picked) { spelled_out.toggle_assumption(id) }
  for id in problem.known { typed[id] = real.whole(1 + Int(id) % 2) }

  expect spelled_out.picked == problem.assumed
  expect shortlist.narrowed(spelled_out) == shortlist.narrowed(problem)

  var topics = problem.book.formula_ids().map(id => Topic.formula(id))
  for id: QuantityId, _ in problem.book.quantities { topics.push(:quantity(id)) }
  for topic in topics {
    expect pages.write(spelled_out, typed, topic) == pages.write(problem, typed, topic)
  }
}

test "she gets the same list, chains and checks as if she had picked what's implied" (seed: u64) {
  expect_same_as_if_picked(worlds.generate_with_implications(seed).problem())
}

test "and so she does in the built-in book" (seed: u64) {
  var rng = random.new(seed), problem = books.mechanics([])
  book = problem.book.value
  for _ in 0..rng.below(6) {
    problem.toggle_quantity(QuantityId.at(book.quantities, rng.below(21)))
  }

  problem.toggle_assumption(AssumptionId.at(book.assumptions, rng.below(book.assumptions.size)))
  problem.toggle_assumption(books.assumption(book, ["free fall", "in orbit"][rng.below(2)]))
  expect_same_as_if_picked(problem)
}
