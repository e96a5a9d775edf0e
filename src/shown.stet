// What a page has to say about a chain, for claims to use. None of this runs.
import ./book { AssumptionId, Book, Formula, FormulaId, QuantityId }
import ./chain { Step }
import ./goal { Goal }
import ./numbers { Numbers }
import ./objections { Objection }
import ./page { Line, Page, Span, Topic }
import ./problem { Problem }
import ./rules { inputs, named_in_assumes, rests_on }
import ./search { Outcome }
import ./wording
import ./working { Worked }

pub spec fn opens_with(spans: [Span], text: Str) -> Bool {
  spans.size > 0 and spans[0].text == text
}

pub spec fn names_assumption(book: Book, spans: [Span], id: AssumptionId) -> Bool {
  book.assumptions.get(Int(id)) is some(assumption) and any span in spans {
    span.link == :assumption(id) and span.text == assumption.name
  }
}

pub spec fn names_quantity(book: Book, spans: [Span], id: QuantityId) -> Bool {
  book.quantities.get(Int(id)) is some(quantity)
    and any span in spans { span.link == :quantity(id) and span.text == quantity.name }
}

// A step's second line says what it gives, and names all of its inputs and assumptions.
pub spec fn explains(book: Book, spans: [Span], step: Step) -> Bool {
  opaque
  opens_with(spans, "gives ")
    and spans.size > 1
    and names_quantity(book, spans[1..2], step.gives)
    and every id in inputs(book, step) { names_quantity(book, spans, id) }
    and every id in named_in_assumes(book, step) { names_assumption(book, spans, id) }
}

// A step's first line has its number, its formula's equation, a gap and a link to the formula.
pub spec fn shows_formula(book: Book, spans: [Span], step: Step) -> Bool {
  opaque
  book.formulas.get(Int(step.formula)) is some(formula)
    and spans.size >= 3
    and links_its_symbols(formula, spans[1..spans.size - 2])
    and spans[spans.size - 1].link == :formula(step.formula)
}

// It's the wording of what was worked out for this step.
pub spec fn tells(book: Book, span: Span, step: Step, worked: Worked) -> Bool {
  opaque
  if wording.finding(book, step.gives, worked) returns text { span.text == text }
}

// Each step has three lines, in the chain's order.
pub spec fn shows_steps(book: Book, lines: [Line], steps: [Step], worked: [Worked]) -> Bool {
  opaque
  lines.size == 3 * steps.size and worked.size == steps.size and every at, step in steps {
    shows_formula(book, lines[3 * at].spans, step)
      and explains(book, lines[3 * at + 1].spans, step)
      and lines[3 * at + 2].spans.size == 1
      and tells(book, lines[3 * at + 2].spans[0], step, worked[at])
  }
}

// The steps assume or imply this, and no pick of hers does.
spec fn is_added(problem: Problem, steps: [Step], id: AssumptionId) -> Bool {
  not problem.assumed.has(id) and any step in steps { rests_on(problem.book.value, step).has(id) }
}

// It's added, and nothing else that's added implies it.
pub spec fn needs_warning(problem: Problem, steps: [Step], id: AssumptionId) -> Bool {
  is_added(problem, steps, id) and every other: AssumptionId {
    if is_added(problem, steps, other) { not problem.book.implications.has(other, id) }
  }
}

// A chain's warning is its "Only if" line. That names all that the steps add, or something that
// implies it, and no more.
pub spec fn warns(problem: Problem, lines: [Line], steps: [Step]) -> Bool {
  opaque
  book = problem.book.value
  lines.size <= 1
    and every id: AssumptionId {
      if is_added(problem, steps, id) {
        lines.size == 1
          and opens_with(lines[0].spans, "Only if you can also assume ")
          and any named: AssumptionId {
            names_assumption(book, lines[0].spans, named) and book.implications.covers(named, id)
          }
      }
    }
    and every line in lines {
      every span in line.spans {
        if span.link is some(:assumption(id)) { needs_warning(problem, steps, id) }
      }
    }
}

// It ends with a link to the formula. Before that, it names any quantity that's left no value.
pub spec fn objects(book: Book, spans: [Span], objection: Objection) -> Bool {
  opaque
  last = spans.size - 1
  last >= 1
    and spans[last].link == :formula(objection.formula)
    and if objection.stranded is some(id) {
      last >= 2 and names_quantity(book, spans[last - 2..last - 1], id)
    } else {
      spans[last - 1].text == " disagrees with your numbers   "
    }
}

// Each objection has a line.
pub spec fn names_formulas(book: Book, lines: [Line], found: [Objection]) -> Bool {
  opaque
  lines.size == found.size and every at, one in found { objects(book, lines[at].spans, one) }
}

// It has any warning, the answer, any objections and the steps, all from these numbers.
pub spec fn shows_chain(problem: Problem, given: Numbers, lines: [Line], steps: [Step]) -> Bool {
  opaque
  book = problem.book.value
  if working.work_out(book, given, steps) returns worked {
    if objections.find(problem, given, steps, worked) returns found {
      (first, last) = (lines.size - 3 * steps.size, steps.size - 1)
      answer = first - found.size - 1
      answer >= 0
        and last >= 0
        and warns(problem, lines[..answer], steps)
        and lines[answer].spans.size == 2
        and tells(book, lines[answer].spans[1], steps[last], worked[last])
        and names_formulas(book, lines[answer + 1..first], found)
        and shows_steps(book, lines[first..], steps, worked)
    }
  }
}

// These lines are a blank one, a heading, and then any chain.
pub spec fn reports(
  problem: Problem,
  given: Numbers,
  goal: Goal,
  lines: [Line],
  outcome: Outcome,
) -> Bool {
  opaque
  lines.size >= 2
    and problem.book.quantities.get(Int(goal.wanted)) is some(wanted)
    and match outcome {
      :found([]) => opens_with(lines[1].spans, "You have {wanted.name} already")
      :found(steps) => shows_chain(problem, given, lines[2..], steps)
      :no_chain => opens_with(lines[1].spans, "No chain leads to {wanted.name}")
      :gave_up => opens_with(lines[1].spans, "No chain to {wanted.name} was found")
    }
}

pub spec fn has_report(
  problem: Problem,
  given: Numbers,
  goal: Goal,
  page: Page,
  outcome: Outcome,
) -> Bool {
  any from in 0..=page.lines.size {
    any to in from..=page.lines.size {
      reports(problem, given, goal, page.lines[from..to], outcome)
    }
  } and (page.chain_end is not none) == (outcome is :found(steps) and not steps.is_empty())
}

// The topic is a quantity, and the search finds steps that lead to it.
pub spec fn has_steps(problem: Problem, topic: Topic, skipped: [FormulaId]) -> Bool {
  opaque
  topic is :quantity(wanted)
    and if search.find_chain(problem, Goal { wanted, skipped }) returns outcome {
      outcome is :found(steps) and not steps.is_empty()
    }
}

// Each symbol is a link to what it stands for in this formula.
pub spec fn links_its_symbols(formula: Formula, spans: [Span]) -> Bool {
  spans.size == 2 * formula.equation.mentions.size + 1
    and every at, mention in formula.equation.mentions {
      formula.meanings.get(mention.letter) is some(meant)
        and spans[2 * at + 1].text == mention.letter
        and spans[2 * at + 1].link == :quantity(meant)
    }
}
