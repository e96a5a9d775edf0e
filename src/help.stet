// The dialog that explains the keys, the marks and the numbers.
import extra/term_ui as ui
import extra/tui { Style }

pub const welcome = "Pick what you have with Space, or = for a number, and Tab to what you assume. "
  + "Then press Enter on the quantity you want, to see a chain that leads to it."

const keys = [
  ("Arrows", "Move, in a list or among a page's links. Tab goes to the next list"),
  ("Space", "Pick or drop a quantity or an assumption"),
  ("=", "Type a number, like 1.5e3, 72 km/h or 30°, or nothing to remove it"),
  ("Enter", "Open a page. A quantity's has a chain to it"),
  ("n", "Show another chain"),
  ("Esc, h", "Go back a page, or back to the lists"),
  ("/", "Find something by its name or symbol"),
  ("a", "List all the formulas, or only those that fit"),
  ("c", "Clear your picks and numbers"),
]

const marks = [
  ("✓ =", "Usable now: it gives something new, or is a check"),
  ("+ ·", "It lacks one input or assumption, or more"),
  ("[x] [~]", "You picked it, or one of your picks implies it"),
  ("× [-]", "Ruled out by something you assume"),
  ("!", "Flagged: length, mass and time don't balance, or can't be checked"),
]

const about_numbers = [
  ("Numbers", "No unit means the book's. A number has to be in its quantity's"),
  ("", "range. Use K and not °C. A constant starts with the book's value"),
  ("Chains", "A step shows each value in range, up to eight, or why it has none"),
  ("Checks", "One agrees if changing a number by 1% or less would make it exact"),
  ("", "A chain names any that it would make disagree or go out of range"),
]

// Returns true when it's closed.
pub fn show() -> Bool {
  var is_closed = false
  ui.dialog("help", "Help", width: :fixed(80), () => {
    ui.scroll("text", height: :fit, () => {
      explain(keys)
      ui.separator()
      explain(marks)
      ui.separator()
      explain(about_numbers)
    })

    is_closed = ui.is_pressed(:escape, help: "close") or ui.is_pressed(:char('?'))
    if ui.is_pressed(:char('q'), help: "quit") { ui.quit() }
  })

  is_closed
}

fn explain(entries: [(Str, Str)]) {
  for (sign, meaning) in entries {
    ui.row(() => {
      ui.label(sign, style: Style { bold: true }, width: :fixed(8))
      ui.text(meaning, width: :fill)
    })
  }
}
