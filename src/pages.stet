// Writes the page for a quantity, an assumption or a formula. Every symbol and name is a link.
import ./book { AssumptionId, Book, Formula, FormulaId, QuantityId }
import ./chain { Step }
import ./checks
import ./goal { Goal }
import ./numbers { Numbers }
import ./objections { Objection }
import ./page { Page, Span, Tone, Topic }
import ./problem { Problem }
import ./search { Outcome }
import ./shown {
  explains, has_report, has_steps, links_its_symbols, names_formulas, objects, reports, shows_chain,
  shows_formula, shows_steps, tells, warns,
}
import ./wording
import ./working { Worked }

// `routes_seen` has the last formula of each chain that she has already been shown on this page.
pub fn write(
  problem: Problem,
  given: Numbers,
  topic: Topic,
  routes_seen: [FormulaId] = [],
) -> Page {
  // A quantity's page reports what the search found, so the search's claims hold of what she reads.
  claim if topic is :quantity(wanted) {
    if search.find_chain(problem, Goal { wanted, skipped: routes_seen }) returns outcome {
      has_report(problem, given, Goal { wanted, skipped: routes_seen }, result, outcome)
    }
  }

  // Whether it has a chain doesn't depend on her numbers.
  claim (result.chain_end is not none) == has_steps(problem, topic, routes_seen)

  match topic {
    :quantity(id) => quantity_page(problem, given, Goal { wanted: id, skipped: routes_seen })
    :assumption(id) => assumption_page(problem, given, id)
    :formula(id) => formula_page(problem, given, problem.book.formulas[id])
  }
}

fn quantity_page(problem: Problem, given: Numbers, goal: Goal) -> Page {
  claim (result.chain_end is not none) == has_steps(problem, :quantity(goal.wanted), goal.skipped)
  claim if search.find_chain(problem, goal) returns outcome {
    has_report(problem, given, goal, result, outcome)
  }

  book = problem.book.value
  id = goal.wanted
  quantity = book.quantities[id]
  var page = Page.new("{quantity.symbol}: {quantity.name}")
  page.add_text(quantity.meaning)
  page.add_text("Unit: {wording.unit(quantity)} ({quantity.dimension.describe()})")
  if quantity.value is some(value) { page.add_text("Value: {value}") }
  if wording.own_number(quantity, given.get(id)) is some(own) {
    page.add_text("Your number: {own}")
  }

  var namesakes = List<Span>()
  for other: QuantityId, one in book.quantities {
    if other != id and one.symbol == quantity.symbol { namesakes.push(quantity_link(book, other)) }
  }

  if not namesakes.is_empty() {
    page.add([plain("{quantity.symbol} is also used for ")] + listed(namesakes) + [plain(".")])
  }

  spec start = page.lines.size
  add_outcome(edit page, problem, given, goal, search.find_chain(problem, goal))
  spec section = page.lines[start..]
  add_formulas(edit page, problem, given, "Appears in", formula => formula.quantities.has(id))
  prove identical(page.lines[start..start + section.size], section)
  page
}

spec fn only_adds(before: Page, after: Page) -> Bool {
  before.lines.size <= after.lines.size
    and identical(after.lines[..before.lines.size], before.lines[..])
}

fn add_outcome(edit page: Page, problem: Problem, given: Numbers, goal: Goal, outcome: Outcome) {
  claim only_adds(old page, page)
  claim reports(problem, given, goal, page.lines[old page.lines.size..], outcome)
  claim (page.chain_end is not none)
    == (old page.chain_end is not none or (outcome is :found(found) and not found.is_empty()))

  name = problem.book.quantities[goal.wanted].name
  match outcome {
    :found([]) => page.add_heading("You have {name} already")
    :found(steps) => {
      which = if goal.skipped.is_empty() { "A" } else { "Another" }
      page.add_heading("{which} chain to {name}, in {steps.size.with_noun("step", "steps")}")
      add_chain(edit page, problem, given, steps)
    }
    :no_chain => {
      page.add_heading("No chain leads to {name}")
      page.add_text("The formulas below say what else you'd need.", indent: 2)
    }
    :gave_up => {
      page.add_heading("No chain to {name} was found")
      page.add_text(
        "Your assumptions aren't enough, and there are too many others to try. Pick some more.",
        indent: 2,
      )
    }
  }
}

fn add_chain(edit page: Page, problem: Problem, given: Numbers, steps: [Step]) {
  require not steps.is_empty()
  claim only_adds(old page, page)
  claim shows_chain(problem, given, page.lines[old page.lines.size..], steps)
  claim page.chain_end is not none

  book = problem.book.value
  worked = working.work_out(book, given, steps)
  add_warning(edit page, problem, steps)
  last = steps.size - 1
  page.add([plain("Answer: "), finding(book, steps[last], worked[last])], indent: 2)
  add_objections(edit page, book, objections.find(problem, given, steps, worked))
  add_steps(edit page, book, steps, worked)
}

fn add_objections(edit page: Page, book: Book, found: [Objection]) {
  claim only_adds(old page, page)
  claim names_formulas(book, page.lines[old page.lines.size..], found)

  for objection in found { page.add(objection_spans(book, objection), indent: 2) }
}

fn objection_spans(book: Book, objection: Objection) -> List<Span> {
  claim objects(book, result, objection)

  formula = book.formulas[objection.formula]
  verdict: List<Span> = if objection.stranded is some(id) {
    [alarm(" leaves "), quantity_link(book, id), alarm(" no value in range   ")]
  } else {
    [alarm(" disagrees with your numbers   ")]
  }

  name = Span { text: formula.name, link: :formula(objection.formula) }
  equation_spans(formula) + verdict + [name]
}

fn add_warning(edit page: Page, problem: Problem, steps: [Step]) {
  claim only_adds(old page, page)
  claim warns(problem, page.lines[old page.lines.size..], steps)

  book = problem.book.value
  added = search.picks_needed(problem, steps).map(id => assumption_link(book, id))
  if not added.is_empty() {
    page.add(
      [Span { text: "Only if you can also assume ", tone: :caution }] + listed(added),
      indent: 2,
    )
  }
}

fn add_steps(edit page: Page, book: Book, steps: [Step], worked: [Worked]) {
  require worked.size == steps.size
  claim only_adds(old page, page)
  claim shows_steps(book, page.lines[old page.lines.size..], steps, worked)
  claim (page.chain_end is not none) == (old page.chain_end is not none or not steps.is_empty())

  for at, step in steps {
    page.add(numbered(book, at + 1, step), indent: 2)
    page.add(explanation(book, step), indent: 5)
    page.add([finding(book, step, worked[at])], indent: 5)
    page.chain_end = step.formula
  }
}

fn numbered(book: Book, number: Int, step: Step) -> List<Span> {
  claim shows_formula(book, result, step)

  [plain("{number}. ")] + formula_spans(book, step.formula)
}

// Inputs are named in words, since one letter can mean two things in the course of a chain.
fn explanation(book: Book, step: Step) -> List<Span> {
  claim explains(book, result, step)

  formula = book.formulas[step.formula]
  inputs = formula.quantities.filter(id => id != step.gives).map(id => quantity_link(book, id))
  assumed = formula.assumes.map(id => assumption_link(book, id))
  var spans: List<Span> = [plain("gives "), quantity_link(book, step.gives)]
  if not inputs.is_empty() { spans += [plain(" from ")] + listed(inputs) }
  if not assumed.is_empty() { spans += [plain(", assuming ")] + listed(assumed) }
  spans
}

fn finding(book: Book, step: Step, worked: Worked) -> Span {
  claim tells(book, result, step, worked)

  tone: Tone = if worked.values.is_empty() { :faint } else { :result }
  Span { text: wording.finding(book, step.gives, worked), tone }
}

fn assumption_page(problem: Problem, given: Numbers, id: AssumptionId) -> Page {
  book = problem.book.value
  var page = Page.new(book.assumptions[id].name)
  page.add_text(book.assumptions[id].meaning)
  page.add_text(if problem.assumed.has(id) { "You assume this." } else { "You don't assume this." })

  picks = problem.picked.keys().filter(pick => book.implications.has(pick, id))
  if not picks.is_empty() {
    (noun, verb) = if picks.size == 1 { ("pick", "implies") } else { ("picks", "imply") }
    links = picks.map(pick => assumption_link(book, pick))
    page.add([plain("Your {noun} ")] + listed(links) + [plain(" {verb} it.")])
  }

  implied = book.implications.named_by(id).map(other => assumption_link(book, other))
  if not implied.is_empty() {
    page.add([plain("It implies ")] + listed(implied) + [plain(".")])
  }

  var rivals = List<Span>()
  for other: AssumptionId, _ in book.assumptions {
    if book.conflicts(id, other) { rivals.push(assumption_link(book, other)) }
  }

  if not rivals.is_empty() {
    page.add([plain("It conflicts with ")] + listed(rivals) + [plain(".")])
  }

  add_formulas(edit page, problem, given, "Assumed by", formula => formula.assumes.has(id))
  page
}

fn formula_page(problem: Problem, given: Numbers, formula: Formula) -> Page {
  book = problem.book.value
  var page = Page.new(formula.name)
  page.add(equation_spans(formula))
  if formula.flaw is some(flaw) {
    page.add_text("Flagged, and left out of chains: {flaw.describe()}.", :alarm)
    if flaw is :letter_in_power(_) {
      page.add_text("It can't be checked like this, so write a ratio, as in (V / V0)^γ.")
    }
  } else if checks.verdict(problem, given, formula) == :disagrees {
    page.add_text(wording.status(problem, given, formula), :alarm)
    page.add_text(wording.sides(book, given, formula))
  } else {
    page.add_text(wording.status(problem, given, formula), :faint)
  }

  if formula.note is some(note) { page.add_text(note) }

  page.add_heading("Symbols")
  for letter, id in formula.meanings {
    have = if problem.known.has(id) { ", which you have" } else { "" }
    remark = plain(" ({wording.unit(book.quantities[id])}){have}")
    page.add([plain("{letter} is "), quantity_link(book, id), remark], indent: 2)
  }

  add_assumptions(edit page, problem, "Assumes", formula.assumes)
  add_assumptions(edit page, problem, "Doesn't hold if you assume", formula.unless)
  page
}

fn add_assumptions(edit page: Page, problem: Problem, heading: Str, ids: [AssumptionId]) {
  if not ids.is_empty() { page.add_heading(heading) }
  for id in ids {
    picked = if problem.assumed.has(id) { ", which you assume" } else { "" }
    page.add([assumption_link(problem.book.value, id), plain(picked)], indent: 2)
  }
}

fn add_formulas(
  edit page: Page,
  problem: Problem,
  given: Numbers,
  heading: Str,
  belongs: fn(Formula) -> Bool,
) {
  claim only_adds(old page, page)

  book = problem.book.value
  ids = book.formula_ids().filter(id => belongs(book.formulas[id]))
  page.add_heading("{heading} {ids.size.with_noun("formula", "formulas")}")
  for id in ids {
    formula = book.formulas[id]
    page.add(formula_spans(book, id), indent: 2)
    tone: Tone = if formula.flaw is none { :faint } else { :alarm }
    page.add_text(wording.status(problem, given, formula), tone, indent: 4)
  }
}

fn formula_spans(book: Book, id: FormulaId) -> List<Span> {
  formula = book.formulas[id]
  equation_spans(formula) + [plain("   "), Span { text: formula.name, link: :formula(id) }]
}

// Each symbol links to what it means in this formula, whatever else has that letter.
fn equation_spans(formula: Formula) -> List<Span> {
  claim links_its_symbols(formula, result)

  text = formula.equation.text
  var spans = List<Span>(), done = 0
  for mention in formula.equation.mentions {
    meant = formula.meanings.get(mention.letter) else panic("every letter has a meaning")
    spans.push(Span { text: text[done..mention.start], tone: :strong })
    spans.push(Span { text: mention.letter, tone: :strong, link: :quantity(meant) })
    done = mention.end
  }

  spans + [Span { text: text[done..], tone: :strong }]
}

fn quantity_link(book: Book, id: QuantityId) -> Span {
  Span { text: book.quantities[id].name, link: :quantity(id) }
}

fn assumption_link(book: Book, id: AssumptionId) -> Span {
  Span { text: book.assumptions[id].name, link: :assumption(id) }
}

fn plain(text: Str) -> Span { Span { text } }
fn alarm(text: Str) -> Span { Span { text, tone: :alarm } }

// Joins links as in "a, b and c".
fn listed(links: [Span]) -> List<Span> {
  claim every link in links { result.has(link) }
  claim every span in result { span.link is none or links.has(span) }

  var spans = List<Span>()
  for at, link in links {
    if at > 0 {
      spans.push(plain(if at + 1 == links.size { " and " } else { ", " }))
    }

    spans.push(link)
  }

  spans
}
