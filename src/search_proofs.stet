// The specs and the lemmas that search.stet's proofs use.
part of search

// The chain keeps to the terms, and assumes all that they hold.
spec fn belongs_to(problem: Problem, steps: [Step], terms: Terms) -> Bool {
  keeps_to(problem.book.value, steps, terms)
    and every id in terms.held { is_assumed(problem.book.value, problem.assumed, steps, id) }
}

// Each chain that would do, and that assumes only what's open, belongs to one of the terms that are
// still to be tried.
spec fn has_every_chain(
  problem: Problem,
  goal: Goal,
  open: Set<AssumptionId>,
  pending: [Terms],
) -> Bool {
  opaque
  every other: List<Step> {
    if would_do(problem, goal, other) and assumes_only(problem.book.value, other, open) {
      any at in 0..pending.size { belongs_to(problem, other, pending[at]) }
    }
  }
}

// The terms grant nothing that she rules out, and hold all that she assumes.
spec fn respects_picks(problem: Problem, terms: Terms) -> Bool {
  every id in terms.granted { not problem.rules_out(id) }
    and every id in problem.assumed { terms.held.has(id) }
}

// Each chain that would do, and that belongs to the terms, belongs to one of the next.
spec fn loses_no_chain(problem: Problem, goal: Goal, terms: Terms, next: [Terms]) -> Bool {
  every other: List<Step> {
    if would_do(problem, goal, other) and belongs_to(problem, other, terms) {
      any at in 0..next.size { belongs_to(problem, other, next[at]) }
    }
  }
}

// What the search's loop needs of each attempt.
spec fn is_sound(problem: Problem, goal: Goal, terms: Terms, outcome: Attempt) -> Bool {
  match outcome {
    :found(steps) => can_be_mended(problem, goal, steps)
    :narrowed(next) => loses_no_chain(problem, goal, terms, next)
      and every one in next { respects_picks(problem, one) }
    :moved_on(next) => respects_picks(problem, next)
  }
}

// The last of the pending terms may give way to others that lose no chain.
proof fn keeps_every_chain(
  problem: Problem,
  goal: Goal,
  open: Set<AssumptionId>,
  before: [Terms],
  next: [Terms],
  after: [Terms],
) {
  require before.size > 0, after.size == before.size - 1 + next.size
  require every at in 0..before.size - 1 { identical(after[at], before[at]) }
  require every at in 0..next.size { identical(after[before.size - 1 + at], next[at]) }
  require loses_no_chain(problem, goal, before[before.size - 1], next)
  claim if has_every_chain(problem, goal, open, before) {
    has_every_chain(problem, goal, open, after)
  }
}

// A chain either does without the disputed assumption, or else without all of its rivals and all
// the formulas that it rules out.
proof fn split_loses_no_chain(
  problem: Problem,
  terms: Terms,
  disputed: AssumptionId,
  without: Terms,
  having: Terms,
) {
  require every id in terms.granted {
    (id == disputed or without.granted.has(id))
      and (problem.book.conflicts(disputed, id) or having.granted.has(id))
  }

  require identical(without.held, terms.held)
  require every id in having.held { id == disputed or terms.held.has(id) }
  require identical(without.barred, terms.barred), identical(having.barred, terms.barred)
  claim every goal: Goal {
    every other: List<Step> {
      if would_do(problem, goal, other) and belongs_to(problem, other, terms) {
        belongs_to(problem, other, without) or belongs_to(problem, other, having)
      }
    }
  }
}

// She skipped this formula, and it fixes what she wants in some chain on these terms.
spec fn may_overrule(problem: Problem, goal: Goal, terms: Terms, fixer: Step) -> Bool {
  book = problem.book.value
  fixer.gives == goal.wanted
    and goal.skipped.has(fixer.formula)
    and is_legal(book, fixer)
    and inputs(book, fixer).is_empty()
    and every id in rests_on(book, fixer) { terms.granted.has(id) or problem.assumed.has(id) }
    and every id in ruled_out_by(book, fixer) { not problem.assumed.has(id) }
}

// It does so in all of them, if the terms leave none of its assumptions open and allow no step that
// rules it out.
proof fn fixes_in_every_chain(problem: Problem, goal: Goal, terms: Terms, fixer: Step) {
  require respects_picks(problem, terms), may_overrule(problem, goal, terms, fixer)
  require every id in named_in_assumes(problem.book.value, fixer) {
    terms.held.has(id) or not terms.granted.has(id)
  }

  require every other: List<Step> {
    if is_within(problem, goal, other, terms) {
      every step in other {
        every id in ruled_out_by(problem.book.value, fixer) {
          not rests_on(problem.book.value, step).has(id)
        }
      }
    }
  }

  claim every other: List<Step> {
    if would_do(problem, goal, other) and belongs_to(problem, other, terms) {
      fixes(problem.book.value, problem.assumed, other, fixer)
    }
  }

  holds_what_it_rests_on(problem, fixer, terms)
}

// If her own assumptions fix what she wants, by formulas that she has all skipped, no chain is
// left.
proof fn none_keeps_to_hers(problem: Problem, goal: Goal, mended: [Step], fixer: Step) {
  require assumes_only(problem.book.value, mended, problem.assumed)
  require fixes(problem.book.value, problem.assumed, mended, fixer), fixer.gives == goal.wanted
  require every one: Step {
    if one.gives == goal.wanted and fixes(problem.book.value, problem.assumed, mended, one) {
      goal.skipped.has(one.formula)
    }
  }

  claim every other: List<Step> {
    not (would_do(problem, goal, other)
      and assumes_only(problem.book.value, other, problem.assumed))
  }
}

proof fn agrees_with_picks(problem: Problem, steps: [Step], granted: Set<AssumptionId>) {
  require assumes_only(problem.book.value, steps, granted)
  require every id in granted { not problem.rules_out(id) }
  require every step in steps {
    every other in steps {
      every a in rests_on(problem.book.value, step) {
        every b in rests_on(problem.book.value, other) { not problem.book.conflicts(a, b) }
      }
    }
  }

  claim has_no_conflict(problem.book.value, problem.assumed, steps)
}

// If the terms hold what a formula's `assumes` names, their chains have all that those imply too.
proof fn holds_what_it_rests_on(problem: Problem, step: Step, terms: Terms) {
  require every id in named_in_assumes(problem.book.value, step) { terms.held.has(id) }
  claim every other: List<Step> {
    if belongs_to(problem, other, terms) {
      every id in rests_on(problem.book.value, step) {
        is_assumed(problem.book.value, problem.assumed, other, id)
      }
    }
  } by {
    what_is_implied_holds(problem, other)
  }
}
