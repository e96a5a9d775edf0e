// A Session runs the view with no terminal.
import ./sample

const down = "\x1b[B"
const end = "\x1b[F"

fn render(edit session: ui.Session, edit app: App) -> tui.Frame {
  session.render((edit provider) => with ui.View = edit provider { show(edit app) })
}

// Returns the text on the screen after these keys are typed.
fn screen_after(keys: Str) -> Text {
  var app = App.new(sample.load()), session = ui.Session.new((80, 24))
  session.send_keys(keys, uses_alt: false)
  render(edit session, edit app).text()
}

// Picks mass, height and time, and then no friction.
const student = " {down} {down} \t "

test "the whole book is listed until something is picked" {
  expect screen_after("").contains("All 47 formulas")
  expect screen_after("").contains("m is mass (kg). How much matter")
}

test "picks narrow the list, with what's usable first" {
  screen = screen_after(student)
  expect screen.contains("[x] h  height") and screen.contains("[x] no friction")
  expect screen.contains("2 usable now") and screen.lines()[2].contains("✓ W = m g  Weight")
  expect screen.contains("gives potential energy") and screen.contains("[-] sliding friction")
}

test "a shows the whole book, and c starts again" {
  expect screen_after("{student}a").contains("All 47 formulas")
  expect screen_after("{student}aa").contains("2 usable now")
  expect not screen_after("{student}c").contains("[x]")
}

test "she's told when a pick drops another, until the next key" {
  notice = "Dropped no friction, which can't hold with sliding friction."
  expect screen_after("{student}{down} ").contains(notice)
  expect not screen_after("{student}{down} {down}").contains(notice)
}

test "an unbalanced formula is flagged, with the reason" {
  screen = screen_after("\t\t{end}")
  expect screen.contains("! 1 formula flagged") and screen.contains("! T = 2 π √(g / L)")
  expect screen.contains("the left side is time, but the right is time⁻¹")
}
