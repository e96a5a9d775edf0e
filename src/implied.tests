// One assumption implies another, and a student reads what follows off a screen of 80 by 24.
import ./answers { answer_on, page_of }
import ./app { App }
import ./reader
import ./typing { give, press, press_on }
import ./worlds { ladder_book }

fn with_book(text: Str, picks: Str) -> App {
  var app = App.new(reader.read_book(text))
  give(edit app, picks)
  app
}

// Returns the marks beside some assumptions, such as "[x][ ]".
fn marks(edit app: App, names: [Str]) -> Text {
  names
    .map(name => {
      (before, some(_)) = press_on(edit app, name, "").cut_text("] {name} ") else panic("{name}")
      "{before.last_bytes(2)}]"
    })
    .join("")
}

fn expect_plain_answer(edit app: App, name: Str, value: Str) {
  screen = page_of(edit app, name)
  expect answer_on(screen) == "{name} is {value}" and not screen.contains("Only if")
}

const rungs = ["first", "second", "third"]

test "a pick brings all that it implies in turn, until c" {
  var app = with_book(ladder_book(), "p = 3, first")
  screen = press(edit app, "")
  expect screen.contains("I assume (3)") and screen.contains("✓ q = 2 p")
  expect marks(edit app, rungs) == "[x][~][~]"
  expect_plain_answer(edit app, "q", "6")

  expect press_on(edit app, "p", "c").contains("I assume (0)")
  expect marks(edit app, rungs) == "[ ][ ][ ]"
}

test "it goes one way only" {
  var app = with_book(ladder_book(), "second")
  expect marks(edit app, rungs) == "[ ][x][~]"
}

test "Space picks an implied assumption in its own right, and Space again takes it back" {
  var app = with_book(ladder_book(), "first, second")
  expect marks(edit app, rungs) == "[x][x][~]" and press(edit app, "").contains("I assume (3)")
  give(edit app, "second")
  expect marks(edit app, rungs) == "[x][~][~]"
  give(edit app, "second, first")
  expect marks(edit app, rungs) == "[ ][x][~]"
}

const rival = "assumption: rival\nmeaning: -\nconflicts: third\n"

test "a pick that conflicts with what's implied drops the pick that implied it" {
  var app = with_book(ladder_book() + rival, "first")
  expect marks(edit app, ["rival"]) == "[-]"
  expect press_on(edit app, "rival", " ").contains("Dropped first, which can't hold with rival.")
  expect marks(edit app, rungs) == "[-][-][-]"
  expect press_on(edit app, "first", " ").contains("Dropped rival, which can't hold with first.")
  expect marks(edit app, rungs) == "[x][~][~]"
}

test "what's implied rules a formula out, and makes another a check" {
  book = ladder_book() + "formula: Same\nequation: q = p\nunless: third\n"
  var app = with_book(book, "p = 3, q = 3, first")
  screen = press(edit app, "a")
  expect screen.contains("= q = 2 p") and screen.contains("disagrees with your numbers")
  expect screen.contains("× q = p") and screen.contains("ruled out by third")
}
