// Which assumptions imply which. All that follows from a book's `implies` lines is worked out as
// they're read, so nothing after that has to follow a trail of them.
import ./book { AssumptionId }

pub type Implications {
  stated: Map<AssumptionId, Set<AssumptionId>> = Map(),
  implied: Map<AssumptionId, Set<AssumptionId>> = Map(),
}
  // An assumption implies those that it names, whatever they imply in turn, and nothing else.
  claim every a: AssumptionId {
    every b: AssumptionId {
      if relates(@stated, a, b) { relates(@implied, a, b) }
    }
  }
  claim is_transitive(@implied)
  claim follows_from(@implied, @stated)
  // None implies itself.
  claim every a: AssumptionId { not relates(@implied, a, a) }

spec fn relates(
  pairs: Map<AssumptionId, Set<AssumptionId>>,
  a: AssumptionId,
  b: AssumptionId,
) -> Bool {
  pairs.get(a) is some(others) and others.has(b)
}

spec fn is_transitive(implied: Map<AssumptionId, Set<AssumptionId>>) -> Bool {
  every a: AssumptionId {
    every b: AssumptionId {
      every c: AssumptionId {
        if relates(implied, a, b) and relates(implied, b, c) { relates(implied, a, c) }
      }
    }
  }
}

spec fn follows_from(
  implied: Map<AssumptionId, Set<AssumptionId>>,
  stated: Map<AssumptionId, Set<AssumptionId>>,
) -> Bool {
  every a: AssumptionId {
    every c: AssumptionId {
      if relates(implied, a, c) {
        any b: AssumptionId { relates(stated, a, b) and (b == c or relates(implied, b, c)) }
      }
    }
  }
}

pub fn Implications.new() -> Implications { Implications {} }

// Whether `a` implies `b`, directly or in turn.
pub fn Implications.has(self, a: AssumptionId, b: AssumptionId) -> Bool {
  @implied.get(a) is some(all) and all.has(b)
}

// Whether `b` holds whenever `a` does.
pub fn Implications.covers(self, a: AssumptionId, b: AssumptionId) -> Bool { a == b or @has(a, b) }

// Returns those that an assumption's own `implies` line names.
pub fn Implications.named_by(self, id: AssumptionId) -> List<AssumptionId> {
  @stated.get(id)?.keys() else []
}

// Returns these assumptions, and then all that they imply.
pub fn Implications.with_implied(self, ids: [AssumptionId]) -> Set<AssumptionId> {
  claim every id: AssumptionId {
    result.has(id) == (any one in ids { @covers(one, id) })
  }

  var all = Set.of(ids)
  for one in ids {
    if @implied.get(one) is some(more) { all.add_all(more) }
  }

  all
}

// Returns an assumption, and then all those that imply it.
pub fn Implications.with_implying(self, id: AssumptionId) -> List<AssumptionId> {
  claim every one: AssumptionId { result.has(one) == @covers(one, id) }

  [id] + @implied.keys().filter(one => @has(one, id))
}

// Leaves out each of these that another of them implies.
pub fn Implications.strongest(self, ids: [AssumptionId]) -> List<AssumptionId> {
  claim every id: AssumptionId {
    result.has(id) == (ids.has(id) and every other in ids { not @has(other, id) })
  }

  // Nothing is lost by that.
  claim every id in ids {
    any one in result { @covers(one, id) }
  }

  var kept = List<AssumptionId>()
  for id in ids {
    if kept.any(one => @covers(one, id)) { continue }
    kept.retain(one => not @has(id, one))
    kept.push(id)
  }

  kept
}

pub fn Implications.add(edit self, from: AssumptionId, to: AssumptionId) {
  proved require not @covers(to, from)
  claim every a: AssumptionId {
    every b: AssumptionId {
      @has(a, b)
        == ((old self).has(a, b) or ((old self).covers(a, from) and (old self).covers(to, b)))
    }
  }

  gainers = @with_implying(from).filter(one => not @has(one, to))
  gained = @with_implied([to])
  for one in gainers { @implied.get_or_insert(one, Set()).add_all(gained) }
  @stated.get_or_insert(from, Set()).add(to)
}
