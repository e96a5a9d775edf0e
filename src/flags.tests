// What the screen says about a flagged formula, wherever it's shown.
import extra/term_ui as ui
import ./app { App }
import ./book { Book }
import ./reader
import ./view

fn book_of(units: [(Str, Str)], equations: [Str]) -> Book {
  var text = ""
  for (letter, unit) in units {
    text.add("quantity: {letter}\nsymbol: {letter}\nunit: {unit}\nmeaning: -\n")
  }

  for equation in equations { text.add("formula: Law\nequation: {equation}\n") }
  reader.read_book(text)
}

// It's wide enough that no phrase is split.
fn screen_after(book: Book, keys: Str) -> Text {
  var app = App.new(book), session = ui.Session.new((200, 24))
  session.send_keys(keys, uses_alt: false)
  session.render((edit provider) => with ui.View = edit provider { view.show(edit app) }).text()
}

// These go to the first formula's row, and to its page.
const to_row = "\t\t"
const to_page = "\t\t\r"

const ratio = "(V / V0)^γ"

fn gas_book(equations: [Str]) -> Book {
  book_of([("P", "Pa"), ("P0", "Pa"), ("V", "m³"), ("V0", "m³"), ("γ", "1")], equations)
}

test "a true law with a letter in a power can't be checked, and its page suggests a ratio" {
  book = gas_book(["P V^γ = P0 V0^γ"])
  expect screen_after(book, to_row).contains("flagged: can't be checked")
  expect not screen_after(book, to_row).contains("doesn't balance")
  expect screen_after(book, to_page).contains(ratio)
}

test "a misprint still doesn't balance" {
  book = gas_book(["P = V"])
  expect screen_after(book, to_row).contains("flagged: doesn't balance")
  expect not screen_after(book, to_page).contains(ratio)
}

test "neither is in a chain, but the ratio is" {
  book = gas_book(["P V^γ = P0 V0^γ", "P = V", "P / P0 = (V0 / V)^γ"])
  page = "\x1b[B ".repeat(4) + "\x1b[H\r"
  expect screen_after(book, page).contains("1. P / P0 = (V0 / V)^γ")
  expect screen_after(book, "{page}n").contains("No other chain was found")
}

test "the help has both kinds of flag" {
  help = screen_after(gas_book(["P = P0"]), "?")
  expect help.contains("don't balance") and help.contains("can't be checked")
}
