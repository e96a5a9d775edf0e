// The home screen: what she has and assumes on the left, and the formulas that fit on the right.
import unicode
import extra/term_ui as ui
import extra/tui { Run, Style }
import ./amounts
import ./app { App, Pane, Query }
import ./book { AssumptionId, Formula }
import ./checks
import ./finder
import ./numbers { Numbers }
import ./page { Topic }
import ./problem { Problem }
import ./shortlist { Standing }
import ./wording

const faint = Style { dim: true }
const alarming = Style { color: :red, bold: true }
const picked = Style { color: :green, bold: true }

// The marks say as much as the colors, for a terminal that has none.
table badge(standing: Standing) -> (Str, Style) {
  :gives_new  => ("✓", Style { color: :green })
  :all_known  => ("=", Style { color: :green })
  :lacks_one  => ("+", Style { color: :yellow })
  :lacks_more => ("·", Style { dim: true })
  :ruled_out  => ("×", Style { dim: true })
  :flagged    => ("!", alarming)
}

table Mark  | box: Str | style: Style {
  picked    | "[x]"    | picked
  implied   | "[~]"    | Style { color: :green }
  ruled_out | "[-]"    | faint
  open      | "[ ]"    | Style {}
}

fn mark_of(problem: Problem, id: AssumptionId) -> Mark {
  // It's marked as assumed exactly when she has picked it, or one of her picks implies it.
  claim (result is :picked) == problem.picked.has(id)
  claim (result is :picked | :implied)
    == (any pick in problem.picked { pick == id or problem.book.implications.has(pick, id) })

  if problem.picked.has(id) { return :picked }
  if problem.assumed.has(id) { return :implied }
  if problem.rules_out(id) { :ruled_out } else { :open }
}

pub fn show(edit app: App) {
  ui.autofocus(app.pane.name)
  ui.row(height: :fill, () => {
    ui.column(width: :weighted(2), () => {
      have = "I have ({app.problem.known.size})"
      ui.panel(have, height: :weighted(3), () => pane_list(edit app, :quantities))
      assume = "I assume ({app.problem.assumed.size})"
      ui.panel(assume, height: :weighted(2), () => pane_list(edit app, :assumptions))
    })

    ui.panel(formulas_title(app), width: :weighted(3), () => pane_list(edit app, :formulas))
  })

  toggle = if app.shows_whole_book() { "narrow" } else { "all" }
  if app.problem.has_picks() and ui.is_pressed(:char('a'), help: toggle) { app.toggle_whole_book() }
  if ui.is_pressed(:char('c'), help: "clear") { app.clear_picks() }
  if ui.is_pressed(:char('/'), help: "find") { app.query = Query {} }
  if app.query is not none { find_dialog(edit app) }
}

fn find_dialog(edit app: App) {
  ui.dialog("find", "Find", height: :fixed(14), () => {
    edit query = app.query else return
    is_chosen = ui.text_input("typed", edit query.typed, placeholder: "A name or a symbol")
    if ui.has_changed("query", query.typed) { query.selected = 0 }

    matches = finder.find(app.problem.book.value, query.typed)
    if matches.is_empty() { ui.label("Nothing has that name.", style: faint) }
    query.selected = ui.list("matches", matches.size, query.selected, takes_focus: false, at => {
      ui.label(matches[at].title)
    })

    if is_chosen and matches.get(query.selected) is some(chosen) {
      app.query = none
      app.jump_to(chosen.topic)
      ui.focus(app.pane.name)
    }

    if ui.is_pressed(:escape, help: "close") { app.query = none }
  })
}

fn formulas_title(app: App) -> Text {
  problem = app.problem
  if app.shows_whole_book() {
    return "All {problem.book.formulas.size.with_noun("formula", "formulas")}"
  }

  standings = problem.book.formulas.map(formula => shortlist.standing(problem, formula))
  usable = standings.count(standing => standing.is_usable())
  "{usable} usable now, {standings.count(standing => standing is :lacks_one)} lacking one thing"
}

fn pane_list(edit app: App, pane: Pane) {
  rows = app.rows(pane)
  if rows.is_empty() { ui.label("Nothing fits.", style: faint) }
  ui.with_size((columns, _) => {
    app.cursors[Int(pane)] = ui.list(pane.name, rows.size, app.cursors[Int(pane)], at => {
      draw_row(app.problem, app.numbers, rows[at], columns - 1)  // The scroll bar has the last.
    })
  })

  if ui.has_focus(pane.name) { app.pane = pane }
}

fn draw_row(problem: Problem, given: Numbers, topic: Topic, columns: Int) {
  match topic {
    :quantity(id) => {
      quantity = problem.book.quantities[id]
      title = "{quantity.symbol.pad_end(2)} {quantity.name}"
      number = given.get(id) else return draw_choice(title, problem.known.has(id))
      draw_numbered(title, amounts.write(quantity, number), columns)
    }
    :assumption(id) => {
      mark = mark_of(problem, id)
      ui.label("{mark.box} {problem.book.assumptions[id].name}", style: mark.style)
    }
    :formula(id) => draw_formula(problem, given, problem.book.formulas[id])
  }
}

fn draw_choice(title: Str, is_picked: Bool) {
  if is_picked { ui.label("[x] {title}", style: picked) } else { ui.label("[ ] {title}") }
}

// A number that doesn't fit goes below the name, since one that's cut short could be misread.
fn draw_numbered(title: Str, amount: Str, columns: Int) {
  whole = "[x] {title} = {amount}"
  if unicode.display_width(whole) <= columns { return ui.label(whole, style: picked) }
  draw_choice(title, true)
  ui.text("  = {amount}", style: picked)
}

fn draw_formula(problem: Problem, given: Numbers, formula: Formula) {
  (mark, usual) = badge(shortlist.standing(problem, formula))
  style = if checks.verdict(problem, given, formula) == :disagrees { alarming } else { usual }
  runs: List<Run> = [
    Run { text: "{mark} ", style },
    Run { text: formula.equation.text, style: Style { bold: true } },
    Run { text: "  {formula.name}", style: faint },
  ]

  ui.styled_text(runs, wraps: false)
  ui.row(
    padding: (2, 0),
    () => ui.text(wording.status(problem, given, formula), style: style, width: :fill),
  )
}
