// The dialog that asks for a quantity's number.
import extra/term_ui as ui
import extra/tui { Style }
import ./amounts
import ./app { App }
import ./book { Quantity }
import ./range { Range }
import ./wording

pub fn show(edit app: App) {
  id = app.prompt?.quantity else return
  quantity = copy app.problem.book.quantities[id]
  title = "{quantity.symbol}: {quantity.name} ({wording.unit(quantity)})"
  ui.dialog("number", title, width: :fixed(66), () => {
    edit prompt = app.prompt else return
    is_entered = ui.text_input("typed", edit prompt.typed, placeholder: "A number, and any unit")
    if not prompt.refusal.is_empty() {
      ui.text("Refused: {prompt.refusal}.", style: Style { color: :red, bold: true })
    }

    ui.text(advice(quantity), style: Style { dim: true })
    if is_entered { app.enter_number() }
    if ui.is_pressed(:escape, help: "cancel") { app.prompt = none }
  })
}

fn advice(quantity: Quantity) -> Text {
  limits = if quantity.range == Range {} { "" } else { "It's {amounts.write_range(quantity)}. " }
  empty = if quantity.number is none { "removes the number" } else { "brings back the book's" }
  "{limits}An empty entry {empty}."
}
