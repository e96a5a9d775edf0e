// Finds a chain whose formulas and assumptions can all hold together, and with the student's.
part search_proofs

import ./book { AssumptionId, Book, Formula, FormulaId, QuantityId }
import ./chain { Step }
import ./fixing { mend, overruling }
import ./goal { Goal, is_answer, would_do }
import ./problem { Problem }
import ./rules {
  assumes_only, fixes, has_no_conflict, inputs, is_assumed, is_chain, is_legal, keeps_what_is_fixed,
  named_in_assumes, rests_on, ruled_out_by, survives,
}

pub type Outcome =
  | found(List<Step>)  // There are no steps if she already has the quantity.
  | no_chain
  | gave_up  // Her own assumptions aren't enough, and there was too much else to try.

// A chain may assume what's `granted`, and may have no formula that's `barred`, or that's ruled out
// by what's `held`.
data Terms { granted: Set<AssumptionId>, held: Set<AssumptionId>, barred: Set<FormulaId> = Set() }

// What came of searching on one set of terms.
type Attempt =
  | found(List<Step>)
  | narrowed(List<Terms>)  // Any chain on those terms is on one of these. There may be none.
  | moved_on(Terms)        // These are worth trying next, but may leave a chain out.

// Choosing assumptions that don't conflict is as hard as satisfiability, so a tangled book could
// freeze the screen for good. The sample book needs a few tries.
const default_tries = 1000

// Keeps to her assumptions if they're enough. Otherwise it adds some, none of which it could spare.
pub fn find_chain(problem: Problem, goal: Goal, max_tries: Int = default_tries) -> Outcome {
  claim if result is :found(found) { is_answer(problem, goal, found) }

  // No chain works a quantity out in another way when its assumptions, or hers, fix it.
  claim if result is :found(found) {
    keeps_what_is_fixed(problem.book.value, problem.assumed, found)
  }

  // If any chain keeps to her assumptions, she gets one that does.
  claim every other: List<Step> {
    if would_do(problem, goal, other) and assumes_only(problem.book.value, other, problem.assumed) {
      result is :found(found) and assumes_only(problem.book.value, found, problem.assumed)
    }
  }

  // It says that there's no chain only if no further assumptions would give one.
  claim if result is :no_chain {
    every other: List<Step> { not would_do(problem, goal, other) }
  }

  hers = Terms { granted: problem.assumed, held: problem.assumed }
  if derive_within(problem, goal, hers) is some(steps) {
    mended = mend(problem, goal, steps)
    prove every id: AssumptionId {
      is_assumed(problem.book.value, problem.assumed, mended, id) == problem.assumed.has(id)
    }

    prove assumes_only(problem.book.value, mended, problem.assumed)
    if overruling(problem, mended) is some(fixer) {
      proof none_keeps_to_hers(problem, goal, mended, fixer)
    } else {
      return :found(mended)
    }
  }

  outcome = find_among(problem, goal, left_open(problem), max_tries)
  if outcome is :found(steps) {
    :found(mend(problem, goal, assuming_less(problem, goal, steps, max_tries)))
  } else {
    outcome
  }
}

// Whatever holds along a chain, whether she picked it or a step adds it, so does all that it
// implies. So the claims about conflicts, `unless` and fixing cover those too.
pub proof fn what_is_implied_holds(problem: Problem, steps: [Step]) {
  claim every step in steps {
    every id in named_in_assumes(problem.book.value, step) {
      is_assumed(problem.book.value, problem.assumed, steps, id)
    }
  }

  claim every a: AssumptionId {
    every b: AssumptionId {
      if is_assumed(problem.book.value, problem.assumed, steps, a)
          and problem.book.implications.has(a, b) {
        is_assumed(problem.book.value, problem.assumed, steps, b)
      }
    }
  }
}

// Mending it gives a chain that can be shown.
spec fn can_be_mended(problem: Problem, goal: Goal, steps: [Step]) -> Bool {
  is_answer(problem, goal, steps)
    and if mend(problem, goal, steps) returns mended {
      keeps_what_is_fixed(problem.book.value, problem.assumed, mended)
    }
}

spec fn keeps_to(book: Book, steps: [Step], terms: Terms) -> Bool {
  assumes_only(book, steps, terms.granted)
    and survives(book, steps, terms.held)
    and every step in steps { not terms.barred.has(step.formula) }
}

// A chain that keeps to the terms, and uses no formula that she skipped.
spec fn is_within(problem: Problem, goal: Goal, steps: [Step], terms: Terms) -> Bool {
  is_chain(problem.book.value, problem.known, steps, goal.wanted)
    and keeps_to(problem.book.value, steps, terms)
    and every step in steps { not goal.skipped.has(step.formula) }
}

// Returns what the steps assume or imply, and she doesn't.
pub fn added_assumptions(problem: Problem, steps: [Step]) -> List<AssumptionId> {
  claim every id: AssumptionId {
    result.has(id)
      == (not problem.assumed.has(id)
        and any step in steps { rests_on(problem.book.value, step).has(id) })
  }

  chain.assumptions_of(problem.book.value, steps).filter(id => not problem.assumed.has(id))
}

// Returns what she would have to pick for the steps to hold. The rest would then be implied.
pub fn picks_needed(problem: Problem, steps: [Step]) -> List<AssumptionId> {
  problem.book.implications.strongest(added_assumptions(problem, steps))
}

fn derive_within(problem: Problem, goal: Goal, terms: Terms) -> List<Step>? {
  claim if result is some(found) { is_within(problem, goal, found, terms) }
  claim if result is none {
    every other: List<Step> { not is_within(problem, goal, other, terms) }
  }

  allowed = allowed_formulas(problem, goal, terms)
  chain.derive(problem.book.value, problem.known, allowed, goal.wanted)
}

fn allowed_formulas(problem: Problem, goal: Goal, terms: Terms) -> List<FormulaId> {
  claim every step: Step {
    if is_legal(problem.book.value, step) {
      result.has(step.formula)
        == (not goal.skipped.has(step.formula)
          and not terms.barred.has(step.formula)
          and every id in rests_on(problem.book.value, step) { terms.granted.has(id) }
          and every id in ruled_out_by(problem.book.value, step) { not terms.held.has(id) })
    }
  }

  problem.book.formula_ids().filter(id => {
    formula = problem.book.formulas[id]
    formula.rests_on.all(one => terms.granted.has(one))
      and formula.unless.all(one => not terms.held.has(one))
      and not goal.skipped.has(id)
      and not terms.barred.has(id)
  })
}

// Begins by granting all of `open`, and narrows the terms until they give a chain that will do.
fn find_among(problem: Problem, goal: Goal, open: Set<AssumptionId>, max_tries: Int) -> Outcome {
  proved require every id in open { not problem.rules_out(id) }
  claim if result is :found(found) { can_be_mended(problem, goal, found) }
  claim if result is :no_chain {
    every other: List<Step> {
      not (would_do(problem, goal, other) and assumes_only(problem.book.value, other, open))
    }
  }

  var pending: List<Terms> = [Terms { granted: open, held: problem.assumed }], is_thorough = true
  for _ in 0..max_tries {
    invariant every one in pending { respects_picks(problem, one) }

    // So there's no chain once nothing is left to try.
    invariant if is_thorough { has_every_chain(problem, goal, open, pending) }

    spec before = pending
    terms = pending.pop() else break
    match attempt(problem, goal, terms) {
      :found(steps) => return :found(steps)
      :narrowed(next) => {
        pending += next
        proof keeps_every_chain(problem, goal, open, before, next, pending)
      }
      :moved_on(next) => {
        pending.push(next)
        is_thorough = false
      }
    }
  }

  if pending.is_empty() and is_thorough { :no_chain } else { :gave_up }
}

// Takes the most direct chain on these terms. Two things may be wrong with it: its assumptions may
// be in dispute, or a formula that she skipped may fix what she wants.
fn attempt(problem: Problem, goal: Goal, terms: Terms) -> Attempt {
  proved require respects_picks(problem, terms)
  claim is_sound(problem, goal, terms, result)

  steps = derive_within(problem, goal, terms) else return :narrowed([])
  if find_dispute(problem.book.value, steps) is some(disputed) {
    return split(problem, terms, disputed)
  }

  proof agrees_with_picks(problem, steps, terms.granted)

  fixer = overruling(problem, mend(problem, goal, steps)) else return :found(steps)
  get_past(problem, goal, terms, fixer, steps[steps.size - 1].formula)
}

// `fixer` fixes what she wants, and so overrules a chain that ends with `ending`. She has skipped
// it, so the chain can't be mended to use it.
fn get_past(problem: Problem, goal: Goal, terms: Terms, fixer: Step, ending: FormulaId) -> Attempt {
  proved require respects_picks(problem, terms), may_overrule(problem, goal, terms, fixer)
  claim is_sound(problem, goal, terms, result)

  book = problem.book.value
  formula = book.formulas[fixer.formula]

  // It may hold in only some of the chains on these terms.
  if undecided(terms, formula) is some(id) { return split(problem, terms, id) }

  // Another route to the same ending might rule it out. There can be too many of those to try, so
  // this goes on to other endings.
  if can_be_ruled_out(problem, goal, terms, formula) { return :moved_on(terms.barring([ending])) }

  // It holds in every chain on these terms, so only another fixer will do.
  proof fixes_in_every_chain(problem, goal, terms, fixer)
  others =
    book.formula_ids().filter(id => book.formulas[id].quantities.any(one => one != goal.wanted))
  :narrowed([terms.barring(others)])
}

// Splits the terms in two, for the chains that do without an assumption and those that have it.
fn split(problem: Problem, terms: Terms, disputed: AssumptionId) -> Attempt {
  proved require respects_picks(problem, terms)
  claim every goal: Goal { is_sound(problem, goal, terms, result) }

  without = Terms { ..terms, granted: terms.granted.filter(id => id != disputed) }
  having = Terms {
    ..terms,
    granted: terms.granted.filter(id => not problem.book.conflicts(disputed, id)),
    held: terms.held.union(Set.of([disputed])),
  }

  proof split_loses_no_chain(problem, terms, disputed, without, having)
  :narrowed([without, having])
}

fn Terms.barring(self, formulas: [FormulaId]) -> Terms {
  Terms { ..self, barred: @barred.union(Set.of(formulas)) }
}

// Returns an assumption that decides whether the formula holds, and that the terms leave open.
fn undecided(terms: Terms, formula: Formula) -> AssumptionId? {
  claim if result is none {
    every id in formula.assumes { terms.held.has(id) or not terms.granted.has(id) }
  }

  // One is enough to rule it out, and trying the others with that one would double the tries for
  // each.
  is_ruled_out = formula.unless.any(id => terms.held.has(id))
  deciding = if is_ruled_out { formula.assumes } else { formula.assumes + formula.unless }
  deciding.first_where(id => terms.granted.has(id) and not terms.held.has(id))
}

// Whether the terms allow a step that assumes something which rules the formula out.
fn can_be_ruled_out(problem: Problem, goal: Goal, terms: Terms, formula: Formula) -> Bool {
  claim result or every other: List<Step> {
    if is_within(problem, goal, other, terms) {
      every step in other {
        every id in formula.unless { not rests_on(problem.book.value, step).has(id) }
      }
    }
  }

  allowed_formulas(problem, goal, terms).any(id => {
    problem.book.formulas[id].rests_on.any(one => formula.unless.has(one))
  })
}

// Returns one of the steps' assumptions that conflicts with another, or that rules out a step.
fn find_dispute(book: Book, steps: [Step]) -> AssumptionId? {
  claim if result is none {
    every step in steps {
      every other in steps {
        every a in rests_on(book, step) {
          not ruled_out_by(book, other).has(a)
            and every b in rests_on(book, other) { not book.conflicts(a, b) }
        }
      }
    }
  }

  assumed = chain.assumptions_of(book, steps)
  if book.find_conflict(assumed) is some((disputed, _)) { return disputed }
  for step in steps {
    for id in book.formulas[step.formula].unless {
      if assumed.has(id) { return id }
    }
  }

  none
}

fn left_open(problem: Problem) -> Set<AssumptionId> {
  claim every id in result { not problem.rules_out(id) }
  claim every id: AssumptionId {
    if 0 <= Int(id) < problem.book.assumptions.size and not problem.rules_out(id) { result.has(id) }
  }

  var open = Set<AssumptionId>()
  for id: AssumptionId, _ in problem.book.assumptions {
    if not problem.rules_out(id) { open.add(id) }
  }

  open
}

// Tries to do without each added assumption in turn. Each time that takes a search, since a formula
// may come back only once several of the others are gone too. Those searches share `max_tries`.
fn assuming_less(problem: Problem, goal: Goal, steps: [Step], max_tries: Int) -> List<Step> {
  proved require can_be_mended(problem, goal, steps)
  claim can_be_mended(problem, goal, result)

  added = added_assumptions(problem, steps)
  var best = copy steps, granted = copy problem.assumed
  granted.extend(added)
  for spare in added {
    invariant can_be_mended(problem, goal, best)
    invariant every id in granted { not problem.rules_out(id) }

    fewer = granted.filter(id => id != spare)
    if find_among(problem, goal, fewer, max_tries.ceil_div(added.size)) is :found(leaner) {
      (best, granted) = (leaner, fewer)
    }
  }

  best
}
