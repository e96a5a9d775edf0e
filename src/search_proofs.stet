// The lemmas that search.stet's proofs use.
part of search

// The chain keeps to the terms, and assumes all that they hold.
spec fn belongs_to(problem: Problem, steps: [Step], terms: Terms) -> Bool {
  keeps_to(problem.book.value, steps, terms)
    and every id in terms.held { is_assumed(problem.book.value, problem.assumed, steps, id) }
}

// Each chain that would do, and that assumes only what's open, belongs to one of the terms that are
// still to be tried.
spec fn has_every_chain(
  problem: Problem,
  goal: Goal,
  open: Set<AssumptionId>,
  pending: [Terms],
) -> Bool {
  opaque
  every other: List<Step> {
    if would_do(problem, goal, other) and assumes_only(problem.book.value, other, open) {
      any at in 0..pending.size { belongs_to(problem, other, pending[at]) }
    }
  }
}

// A chain either does without the disputed assumption, or else without all of its rivals and all
// the formulas that it rules out.
proof fn split_loses_no_chain(
  problem: Problem,
  goal: Goal,
  open: Set<AssumptionId>,
  before: [Terms],
  disputed: AssumptionId,
  after: [Terms],
) {
  require before.size > 0, after.size == before.size + 1
  require every at in 0..before.size - 1 { identical(after[at], before[at]) }
  require every id in before[before.size - 1].granted {
    (id == disputed or after[before.size - 1].granted.has(id))
      and (problem.book.conflicts(disputed, id) or after[before.size].granted.has(id))
  }

  require identical(after[before.size - 1].held, before[before.size - 1].held)
  require every id in after[before.size].held {
    id == disputed or before[before.size - 1].held.has(id)
  }

  require identical(after[before.size - 1].barred, before[before.size - 1].barred)
  require identical(after[before.size].barred, before[before.size - 1].barred)
  claim if has_every_chain(problem, goal, open, before) {
    has_every_chain(problem, goal, open, after)
  }

  last = before.size - 1
  prove every other: List<Step> {
    if would_do(problem, goal, other) and belongs_to(problem, other, before[last]) {
      belongs_to(problem, other, after[last]) or belongs_to(problem, other, after[last + 1])
    }
  }
}

// If a formula that she skipped holds in every chain on these terms, and fixes what she wants, then
// no chain that would do has any other quantity.
proof fn barring_loses_no_chain(
  problem: Problem,
  goal: Goal,
  open: Set<AssumptionId>,
  before: [Terms],
  fixer: Step,
  after: [Terms],
) {
  require before.size > 0, after.size == before.size
  require every at in 0..before.size - 1 { identical(after[at], before[at]) }
  require identical(after[before.size - 1].granted, before[before.size - 1].granted)
  require identical(after[before.size - 1].held, before[before.size - 1].held)
  require every id in after[before.size - 1].barred {
    before[before.size - 1].barred.has(id)
      or not inputs(problem.book.value, Step { formula: id, gives: goal.wanted }).is_empty()
  }

  require fixer.gives == goal.wanted, goal.skipped.has(fixer.formula)
  require every other: List<Step> {
    if would_do(problem, goal, other) and belongs_to(problem, other, before[before.size - 1]) {
      fixes(problem.book.value, problem.assumed, other, fixer)
    }
  }

  claim if has_every_chain(problem, goal, open, before) {
    has_every_chain(problem, goal, open, after)
  }
}

// If her own assumptions fix what she wants, by formulas that she has all skipped, no chain is
// left.
proof fn none_keeps_to_hers(problem: Problem, goal: Goal, mended: [Step], fixer: Step) {
  require assumes_only(problem.book.value, mended, problem.assumed)
  require fixes(problem.book.value, problem.assumed, mended, fixer), fixer.gives == goal.wanted
  require every one: Step {
    if one.gives == goal.wanted and fixes(problem.book.value, problem.assumed, mended, one) {
      goal.skipped.has(one.formula)
    }
  }

  claim every other: List<Step> {
    not (would_do(problem, goal, other)
      and assumes_only(problem.book.value, other, problem.assumed))
  }
}

proof fn agrees_with_picks(problem: Problem, steps: [Step], granted: Set<AssumptionId>) {
  require assumes_only(problem.book.value, steps, granted)
  require every id in granted { not problem.rules_out(id) }
  require every step in steps {
    every other in steps {
      every a in rests_on(problem.book.value, step) {
        every b in rests_on(problem.book.value, other) { not problem.book.conflicts(a, b) }
      }
    }
  }

  claim has_no_conflict(problem.book.value, problem.assumed, steps)
}

// If the terms hold what a formula's `assumes` names, their chains have all that those imply too.
proof fn holds_what_it_rests_on(problem: Problem, step: Step, terms: Terms) {
  require every id in named_in_assumes(problem.book.value, step) { terms.held.has(id) }
  claim every other: List<Step> {
    if belongs_to(problem, other, terms) {
      every id in rests_on(problem.book.value, step) {
        is_assumed(problem.book.value, problem.assumed, other, id)
      }
    }
  } by {
    what_is_implied_holds(problem, other)
  }
}
