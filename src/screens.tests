// Drives the interface with no terminal, as a student would, and reads what's on her screen.
import extra/term_ui as ui
import extra/tui { Frame }
import ./app { App }
import ./book { Book }
import ./books
import ./sample
import ./view

pub const down = "\x1b[B"
pub const right = "\x1b[C"
pub const home = "\x1b[H"
pub const end = "\x1b[F"
pub const page_up = "\x1b[5~"
pub const page_down = "\x1b[6~"
pub const escape = "\x1b"

// Columns and rows.
pub type ScreenSize = (Int, Int)

const usual: ScreenSize = (80, 24)

// No page in the tests that use this wraps or scrolls.
pub const roomy: ScreenSize = (200, 50)

pub fn render(edit session: ui.Session, edit app: App) -> Frame {
  session.render((edit provider) => with ui.View = edit provider { view.show(edit app) })
}

// Presses the keys, and returns what's then drawn.
pub fn draw(edit app: App, keys: Str, size: ScreenSize = usual) -> Frame {
  var session = ui.Session.new(size)
  session.send_keys(keys, uses_alt: false)
  render(edit session, edit app)
}

pub fn press(edit app: App, keys: Str) -> Text { draw(edit app, keys).text() }

// Starts the program, with the built-in book unless it's given another, and presses the keys.
pub fn frame_after(keys: Str, size: ScreenSize = usual, book: Book? = none) -> Frame {
  var app = App.new(book else sample.load())
  draw(edit app, keys, size)
}

pub fn screen_after(keys: Str, size: ScreenSize = usual, book: Book? = none) -> Text {
  frame_after(keys, size, book).text()
}

pub fn whole_screen(app: App) -> Text {
  var shown = copy app
  draw(edit shown, "", roomy).text()
}

// Goes home, and presses the keys on the row of a quantity or an assumption.
pub fn press_on(edit app: App, name: Str, keys: Str) -> Text {
  book = app.problem.book
  app.go_home()
  app.jump_to(
    if book.quantities.any(one => one.name == name) {
      :quantity(books.quantity(book.value, name))
    } else {
      :assumption(books.assumption(book.value, name))
    }
  )

  press(edit app, keys)
}

// Takes a list such as "mass = 2, height = 20 cm, time, no friction". A bare name gets Space.
pub fn give(edit app: App, picks: Str) {
  for pick in picks.split_text(", ") {
    (name, typed) = pick.cut_text(" = ")
    _ = press_on(edit app, name, if typed is some(number) { "={number}\r" } else { " " })
    expect app.prompt is none
  }
}

pub fn with_book(take book: Book, picks: Str) -> App {
  var app = App.new(book)
  give(edit app, picks)
  app
}

pub fn given(picks: Str) -> App { with_book(sample.load(), picks) }

pub fn page_of(edit app: App, name: Str) -> Text { press_on(edit app, name, "\r") }

// Takes a formula's name or its equation.
pub fn formula_page(edit app: App, formula: Str) -> Text {
  app.go_home()
  app.jump_to(:formula(books.formula(app.problem.book.value, formula)))
  press(edit app, "")
}

// Returns the rows of a page, or of the list of formulas, without their frame.
pub fn rows_on(screen: Str) -> List<Text> {
  screen.lines()
    .map(line => line.trim_suffix("│").split_text("│").last() else "")
    .map(line => "{line.replace("↓", "").trim()}")
}

// Returns the rest of the row that begins with these words.
fn rest_of_row(screen: Str, opening: Str) -> Text? {
  rows_on(screen).filter_map(row => row.strip_prefix(opening).map(rest => "{rest}")).first()
}

pub fn answer_on(screen: Str) -> Text { rest_of_row(screen, "Answer: ") else panic("{screen}") }

pub fn answer(edit app: App, name: Str) -> Text { answer_on(page_of(edit app, name)) }

// Returns the assumptions that a chain's warning names.
pub fn warning_on(screen: Str) -> Text {
  rest_of_row(screen, "Only if you can also assume ") else ""
}

// Returns the rows between a chain's answer and its first step, less the formulas' names. The
// screen has to be wide enough that none of them wraps.
pub fn objections_on(screen: Str) -> List<Text> {
  rows = rows_on(screen)
  first = rows.find_where(row => row.starts_with("Answer: ")) else panic("{screen}")
  last = rows.find_where(row => row.starts_with("1. ")) else panic("{screen}")
  rows[first + 1..last].map(row => "{row.cut_text("   ").0}")
}
