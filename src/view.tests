// The keys, and what the screen then shows.
import ./books
import ./sample
import ./screens {
  ScreenSize, down, draw, end, escape, formula_page, frame_after, give, given, page_down, page_up,
  press, press_on, render, right, screen_after,
}
import ./worlds

fn selection_after(keys: Str) -> Text { ui.highlighted_text(frame_after(keys)) }

// Picks mass, height and time, and then no friction.
const student = " {down} {down} \t "

test "the whole book is listed until something is picked" {
  expect screen_after("").contains("All 50 formulas")
  expect screen_after("").contains("m is mass (kg). How much matter")
}

test "picks narrow the list, with what's usable first" {
  screen = screen_after(student)
  expect screen.contains("[x] h  height") and screen.contains("[x] no friction")
  expect screen.contains("2 usable now") and screen.lines()[2].contains("✓ W = m g  Weight")
  expect screen.contains("gives potential energy") and screen.contains("[-] sliding friction")
}

test "a shows the whole book, and c starts again" {
  expect screen_after("{student}a").contains("All 50 formulas")
  expect screen_after("{student}aa").contains("2 usable now")
  expect not screen_after("{student}c").contains("[x]")
}

test "a stays in force after c, until she presses it again" {
  expect screen_after(" ac ").contains("[x] m  mass")
  expect screen_after(" ac ").contains("All 50 formulas")
  expect screen_after(" ac a").contains("1 usable now, 9 lacking one thing")
}

test "weight on the ground is ruled out while she assumes an orbit" {
  expect screen_after(" ").contains("✓ W = m g  Weight")
  expect not screen_after(" /orbit\r ", (80, 120)).contains("W = m g")
  expect screen_after(" /orbit\r  ") == screen_after(" /orbit\r")

  name = each(
    "Weight",
    "Potential energy",
    "Speed after a descent",
    "Pressure at a depth",
    "Archimedes' principle",
  )
  rows = screen_after(" /orbit\r a", (120, 120)).lines().map(row => "{row}")
  at = rows.find_where(row => row.contains("  {name}  ")) else panic("{name} is listed")
  expect rows[at].contains("× ") and rows[at + 1].contains("ruled out by in orbit")

  var app = App.new(sample.load())
  _ = press(edit app, each("", "/orbit\r "))
  below = formula_page(edit app, name).cut_text("Doesn't hold if you assume").1
  expect below?.contains("in orbit") == true
}

test "she's told when a pick drops another, until the next key" {
  notice = "Dropped no friction, which can't hold with sliding friction."
  expect screen_after("{student}{down} ").contains(notice)
  expect not screen_after("{student}{down} {down}").contains(notice)
}

test "the notice names every pick that's dropped, in the order that she made them since c" {
  var app = given("initial speed, acceleration, time, constant acceleration")
  _ = press(edit app, "c")
  give(edit app, "free fall, no friction, constant acceleration")
  screen = press_on(edit app, "steady speed", " ")
  notice = "Dropped free fall and no friction and constant acceleration, "
    + "which can't hold with steady speed."
  expect screen.words().list().join(" ").contains(notice)  // It takes two rows.
}

test "an unbalanced formula is flagged, with the reason" {
  screen = screen_after("\t\t{end}")
  expect screen.contains("! 1 formula flagged") and screen.contains("! T = 2 π √(g / L)")
  expect screen.contains("the left side is time, but the right is time⁻¹")
}

// Opens the first usable formula, which is W = m g.
const weight_formula = "{student}\t\r"

test "each symbol in a formula leads to its own page" {
  expect selection_after(weight_formula) == "W"
  expect screen_after(weight_formula).contains("W is weight (N). The pull of gravity")
  expect screen_after("{weight_formula}\r").contains("W is also used for work.")
  expect screen_after("{weight_formula}{right}{right}\r").contains("Value: 9.81")
}

test "going back returns to the same place, and h goes all the way" {
  expect screen_after("{weight_formula}{right}\r{down}\x7f") == screen_after(weight_formula + right)
  expect selection_after("{weight_formula}{right}\r{down}{escape}") == "m"
  expect screen_after("{weight_formula}\r\rh") == screen_after("{student}\t")
}

test "a pick on one page shows on those before it" {
  expect screen_after("{weight_formula} ").contains("checks what you have")
  expect screen_after("{weight_formula}  ") == screen_after(weight_formula)
  expect screen_after("{weight_formula}\r{down} {escape}").contains("checks what you have")
}

// Picks mass, height and no friction.
const descent = " {down} \t "

test "a second Space puts back a quantity that the first took off the page" {
  on_height = "{descent}/momentum\r\r{down}{down}{right}{right}"
  expect selection_after(on_height) == "h"
  expect screen_after("{on_height}  ").contains("A chain to momentum")
  expect screen_after("{on_height} ").contains("h is height")
  expect not selection_after("{on_height} " + each(right, down, page_down)).is_empty()
}

test "going back returns to the same link, even if a pick has changed the chain above it" {
  on_speed = "{descent}/speed\r\r{down}{down}{down}{right}"
  expect selection_after(on_speed) == "v"
  expect selection_after("{on_speed}\r {escape}") == "v"
}

// Returns what the keys would make of the app, and what would then be drawn.
fn after_keys(app: App, keys: Str, size: ScreenSize) -> (App, tui.Frame) {
  var after = copy app
  frame = draw(edit after, keys, size)
  (after, frame)
}

test "no pick changes what's selected, and the cursor shows it whenever the page has it" {
  size = each((80, 24), (40, 12))
  opening = each("/speed\r\r", "/speed\r\rn", "/momentum\r\r", "/power\r\r", "/Kinetic\r\r")
  var app = after_keys(App.new(sample.load()), descent + opening, size).0
  for _ in 0..(app.page?.links.size else 0) {
    for keys in [" ", "  ", "\r {escape}", "\r{right}{right} {escape}", " \r{escape}"] {
      (after, frame) = after_keys(app, keys, size)
      expect after.selected() == app.selected()
      is_linked = after.page?.links.any(link => link.topic == app.selected()) == true
      expect ui.highlighted_text(frame).is_empty() != is_linked
    }

    expect after_keys(app, "  ", size).0.problem.known == app.problem.known
    app = after_keys(app, right, size).0
  }
}

test "a long page scrolls to its end" {
  expect screen_after("\r").contains("↓")
    and not screen_after("\r").contains("Bouncing on a spring")
  expect screen_after("\r" + each(end, page_down, down.repeat(30))).contains("Bouncing on a spring")
}

test "Page Down and Page Up go to and fro" {
  (first, last) = ("Unit: kg (mass)", "Bouncing on a spring")
  below = screen_after("\r{page_down}")
  expect below.contains(last) and not below.contains(first)

  above = screen_after("\r{page_down}{page_up}")
  expect above.contains(first) and not above.contains(last)
}

test "the cursor is shown at every link that it moves to" {
  size = each((80, 24), (30, 10))
  for presses in 1..40 {
    expect not ui.highlighted_text(frame_after("\r" + right.repeat(presses), size)).is_empty()
  }
}

test "on a small screen, Down shows the text before the first link and after the last" {
  expect screen_after("\r{down}", (30, 10)).contains("Unit: kg")
  expect not screen_after("\r" + down.repeat(30), (30, 10)).contains("↓")
}

// Goes back to the quantities, and opens speed.
const speed_page = "{student}\t\t{down}\r"

test "opening the wanted quantity shows a chain, and Space accepts its assumption" {
  expect screen_after(speed_page).lines()[4].replace("│", "").is_blank()
  expect screen_after(speed_page).contains("1. v = √(2 g h)")
  expect screen_after(speed_page).contains("Only if you can also assume starts from rest")
  expect not screen_after("{speed_page} ").contains("Only if")
  expect screen_after("{speed_page} h").contains("[x] starts from rest")
}

test "a pick starts the chains again, so none that she has passed is lost" {
  expect screen_after("{speed_page}n  ").contains("A chain to speed")
  expect screen_after("{speed_page}n  ").contains("1. v = √(2 g h)")
}

test "a narrow screen cuts no word from a chain or its warning" {
  var app = App.new(sample.load())
  frame = draw(edit app, speed_page, (each(24, 31, 45), 250))
  drawn = frame.text().replace("│", "").words().list().join("")
  open = app.page else panic("a page is open")
  written = open.lines.flat_map(line => line.spans.map(span => span.text)).join("")
  expect written.contains("Only if") and drawn.contains(written.replace(" ", ""))
}

test "a formula's letters are explained by what they mean there" {
  expect screen_after("/Hooke\r").contains("T is tension (N)")
  book = sample.load()
  for (name, legend) in [("Hooke's law", "T is tension, "), ("Pendulum", "T is period, ")] {
    id = books.formula(book, name)
    expect summary(book, Map(), :formula(id)).starts_with("{name}: {legend}")
  }
}

test "n shows each other chain, and then the first again" {
  expect screen_after("{speed_page}n").contains("Another chain to speed")
  expect not screen_after("{speed_page}n").contains("1. v = √(2 g h)")
  presses = List.filled_by(20, count => count).first_where(count => {
    screen_after(speed_page + "n".repeat(count)).contains("No other chain was found")
  })

  expect screen_after(speed_page + "n".repeat(presses else 1) + "x") == screen_after(speed_page)
}

test "/ finds a row to pick, in either list" {
  expect screen_after("/tension\r ").contains("[x] T  tension")
  expect screen_after("/T{down}\r ").contains("[x] T  tension")
  expect screen_after("/orbit\r ").contains("[x] in orbit")
  expect screen_after("/orbit\r /mass\r ").contains("[x] m  mass")
}

test "/ opens a formula, and takes no letter for a command" {
  expect screen_after("/kepler\r").contains("T is period (s)")
  expect screen_after("/quack\r").contains("Nothing has that name.")
  expect screen_after("{student}/qca {escape}") == screen_after(student)
}

test "? explains the keys, on any screen" {
  before = each("", speed_page)
  expect screen_after("{before}?").contains("Show another chain")
  expect screen_after("{before}? {escape}") == screen_after(before)
}

test "no keys break it, whatever the book and the screen" (
  seed: u64?,
  choices: List<u8>,
  columns: u8,
  rows: u8,
) {
  book = if seed is some(number) {
    worlds.generate(number).problem().book.value
  } else {
    sample.load()
  }

  var app = App.new(book), session = ui.Session.new((columns % 100, rows % 30))
  _ = render(edit session, edit app)
  for choice in choices.first_items(40) {
    events = session.active_events()
    session.send_event(events[choice % events.size])
    _ = render(edit session, edit app)
    expect app.page is none or app.selected() is not none or app.page?.links.is_empty() == true
  }
}
