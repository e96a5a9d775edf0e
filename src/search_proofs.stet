// The lemmas that search.stet's proofs use.
part of search

// Each chain that would do, and that assumes only what's open, keeps to one of the terms that are
// still to be tried.
spec fn has_every_chain(
  problem: Problem,
  goal: Goal,
  open: Set<AssumptionId>,
  pending: [Terms],
) -> Bool {
  opaque
  every other: List<Step> {
    if would_do(problem, goal, other) and assumes_only(problem.book.value, other, open) {
      any at in 0..pending.size { keeps_to(problem.book.value, other, pending[at]) }
    }
  }
}

// A chain either does without the disputed assumption, or else without all of its rivals and all
// the formulas that it rules out.
proof fn split_loses_no_chain(
  problem: Problem,
  goal: Goal,
  open: Set<AssumptionId>,
  before: [Terms],
  disputed: AssumptionId,
  after: [Terms],
) {
  require has_every_chain(problem, goal, open, before),
    before.size > 0,
    after.size == before.size + 1
  require every at in 0..before.size - 1 { identical(after[at], before[at]) }
  require every id in before[before.size - 1].granted {
    (id == disputed or after[before.size - 1].granted.has(id))
      and (problem.book.conflicts(disputed, id) or after[before.size].granted.has(id))
  }

  require identical(after[before.size - 1].held, before[before.size - 1].held)
  require every id in after[before.size].held {
    id == disputed or before[before.size - 1].held.has(id)
  }

  claim has_every_chain(problem, goal, open, after)

  last = before.size - 1
  prove every other: List<Step> {
    if would_do(problem, goal, other) and keeps_to(problem.book.value, other, before[last]) {
      keeps_to(problem.book.value, other, after[last])
        or keeps_to(problem.book.value, other, after[last + 1])
    }
  }
}

proof fn agrees_with_picks(problem: Problem, steps: [Step], granted: Set<AssumptionId>) {
  require assumes_only(problem.book.value, steps, granted)
  require every id in granted { not problem.rules_out(id) }
  require every step in steps {
    every other in steps {
      every a in assumed_by(problem.book.value, step) {
        every b in assumed_by(problem.book.value, other) { not problem.book.conflicts(a, b) }
      }
    }
  }

  claim has_no_conflict(problem.book.value, problem.assumed, steps)
}
