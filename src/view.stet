// The frame around every screen: the book's title, a line about what's selected, and the keys.
import extra/term_ui as ui
import extra/tui { Style }
import ./app { App }
import ./book { Book }
import ./help
import ./home
import ./number_box
import ./numbers { Numbers }
import ./page { Topic }
import ./page_view
import ./wording

// This runs again after every key, so the state changes only inside a handler.
pub fn show(edit app: App) {
  ui.intercept_keys(_ => {
    app.notice.clear()
    false
  })

  title_bar(app.problem.book.value)
  if copy app.page is some(open) {
    page_view.show(edit app, open.value)
  } else {
    home.show(edit app)
  }

  ui.column(height: :fixed(2), padding: (1, 0), () => {
    if not app.notice.is_empty() {
      ui.text(app.notice, style: Style { color: :yellow, bold: true })
    } else if app.selected() is some(topic) {
      ui.text(summary(app.problem.book.value, app.numbers, topic))
    }
  })

  handle_keys(edit app)
  ui.key_help()
  number_box.show(edit app)
  if app.shows_help and help.show() { app.shows_help = false }
}

fn handle_keys(edit app: App) {
  selected = app.selected()
  can_pick = selected is some(:quantity(_) | :assumption(_))
  if can_pick and ui.is_pressed(:char(' '), help: "pick") { app.toggle_selected() }

  // A page's keys already fill 80 columns.
  hint = if app.page is none { "number" } else { "" }
  if selected is some(:quantity(_)) and ui.is_pressed(:char('='), help: hint) {
    app.ask_for_number()
  }

  if selected is not none and ui.is_pressed(:enter, help: "open") { app.open_selected() }
  if app.can_change_chain() and ui.is_pressed(:char('n'), help: "next chain") { app.next_chain() }
  if app.page is not none {
    if ui.is_pressed(:escape, help: "back") or ui.is_pressed(:backspace) { app.go_back() }
    if ui.is_pressed(:char('h'), help: "home") { app.go_home() }
  }

  if ui.is_pressed(:char('?'), help: "help") { app.shows_help = true }
  if ui.is_pressed(:char('q'), help: "quit") { ui.quit() }
}

fn title_bar(book: Book) {
  flagged = book.formulas.count(formula => formula.flaw is not none)
  ui.row(padding: (1, 0), () => {
    ui.label(book.title, style: Style { bold: true }, width: :fill)
    if flagged > 0 {
      ui.label("! {flagged.with_noun("formula", "formulas")} flagged", style: Style { color: :red })
    }
  })
}

fn summary(book: Book, given: Numbers, topic: Topic) -> Text {
  match topic {
    :quantity(id) => wording.definition(book.quantities[id], given.get(id))
    :assumption(id) => book.assumptions[id].meaning
    :formula(id) => {
      formula = book.formulas[id]
      if formula.flaw is some(flaw) { return "It {flaw.verdict()}: {flaw.describe()}." }

      var legend = List<Text>()
      for letter, meant in formula.meanings {
        legend.push("{letter} is {book.quantities[meant].name}")
      }

      "{formula.name}: {legend.join(", ")}."
    }
  }
}
