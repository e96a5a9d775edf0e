// Which assumptions imply which. All that follows from a book's `implies` lines is worked out as
// they're read, so nothing after that has to follow a trail of them.
import ./book { AssumptionId }

type Relation = Map<AssumptionId, Set<AssumptionId>>

pub type Implications { stated: Relation = Map(), implied: Relation = Map() }
  // An assumption implies those that it names, whatever they imply in turn, and nothing else.
  claim every a: AssumptionId {
    every b: AssumptionId {
      if relates(@stated, a, b) { relates(@implied, a, b) }
    }
  }
  claim is_transitive(@implied)
  claim follows_from(@implied, @stated)
  // None implies itself.
  claim every a: AssumptionId { not relates(@implied, a, a) }

spec fn relates(pairs: Relation, a: AssumptionId, b: AssumptionId) -> Bool {
  pairs.get(a) is some(others) and others.has(b)
}

spec fn is_transitive(implied: Relation) -> Bool {
  opaque
  every a: AssumptionId {
    every b: AssumptionId {
      every c: AssumptionId {
        if relates(implied, a, b) and relates(implied, b, c) { relates(implied, a, c) }
      }
    }
  }
}

// `a` names `c`, or names one that implies it.
spec fn leads_to(implied: Relation, stated: Relation, a: AssumptionId, c: AssumptionId) -> Bool {
  any b: AssumptionId { relates(stated, a, b) and (b == c or relates(implied, b, c)) }
}

spec fn follows_from(implied: Relation, stated: Relation) -> Bool {
  opaque
  every a: AssumptionId {
    every c: AssumptionId {
      if relates(implied, a, c) { leads_to(implied, stated, a, c) }
    }
  }
}

pub fn Implications.new() -> Implications { Implications {} }

// `a`'s own `implies` line names `b`.
pub spec fn Implications.states(self, a: AssumptionId, b: AssumptionId) -> Bool {
  relates(@stated, a, b)
}

// Whether `a` implies `b`, directly or in turn.
pub fn Implications.has(self, a: AssumptionId, b: AssumptionId) -> Bool {
  @implied.get(a) is some(all) and all.has(b)
}

// Whether `b` holds whenever `a` does.
pub fn Implications.covers(self, a: AssumptionId, b: AssumptionId) -> Bool { a == b or @has(a, b) }

// Returns those that an assumption's own `implies` line names.
pub fn Implications.named_by(self, id: AssumptionId) -> List<AssumptionId> {
  @stated.get(id)?.keys() else []
}

// Returns these assumptions, and then all that they imply.
pub fn Implications.with_implied(self, ids: [AssumptionId]) -> Set<AssumptionId> {
  claim every id: AssumptionId {
    result.has(id) == (any one in ids { @covers(one, id) })
  }

  var all = Set.of(ids)
  for at, one in ids {
    invariant every id: AssumptionId {
      all.has(id) == (ids.has(id) or any done in ids[..at] { @has(done, id) })
    }

    if @implied.get(one) is some(more) { all.add_all(more) }
  }

  all
}

// Returns an assumption, and then all those that imply it.
pub fn Implications.with_implying(self, id: AssumptionId) -> List<AssumptionId> {
  claim every one: AssumptionId { result.has(one) == @covers(one, id) }

  [id] + @implied.keys().filter(one => @has(one, id))
}

// Leaves out each of these that another of them implies.
pub fn Implications.strongest(self, ids: [AssumptionId]) -> List<AssumptionId> {
  claim every id: AssumptionId {
    result.has(id) == (ids.has(id) and every other in ids { not @has(other, id) })
  }

  claim result.all_distinct(id => id)

  // Nothing is lost by that.
  claim every id in ids {
    any one in result { @covers(one, id) }
  }

  var kept = List<AssumptionId>()
  for at, id in ids {
    invariant every one in kept {
      ids[..at].has(one) and every other in kept { not @has(other, one) }
    }

    invariant every done in ids[..at] {
      any one in kept { @covers(one, done) }
    }

    invariant kept.all_distinct(one => one)

    if kept.any(one => @covers(one, id)) { continue }
    kept.retain(one => not @has(id, one))
    kept.push(id)
  }

  kept
}

pub fn Implications.add(edit self, from: AssumptionId, to: AssumptionId) {
  proved require not @covers(to, from)
  claim every a: AssumptionId {
    every b: AssumptionId {
      @states(a, b) == ((old self).states(a, b) or (a == from and b == to))
    }
  }

  claim every a: AssumptionId {
    every b: AssumptionId {
      @has(a, b)
        == ((old self).has(a, b) or ((old self).covers(a, from) and (old self).covers(to, b)))
    }
  }

  gainers = @with_implying(from).filter(one => not @has(one, to))
  gained = @with_implied([to])
  for at, one in gainers {
    invariant every a: AssumptionId {
      every b: AssumptionId {
        relates(@implied, a, b)
          == (relates(old @implied, a, b) or (gainers[..at].has(a) and gained.has(b)))
      }
    }

    @implied.get_or_insert(one, Set()).add_all(gained)
  }

  @stated.get_or_insert(from, Set()).add(to)
  proof still_follows(old self, @implied, @stated, from, to)
}

// A new pair either begins with the new line, or with a line that led to it before.
proof fn still_follows(
  before: Implications,
  implied: Relation,
  stated: Relation,
  from: AssumptionId,
  to: AssumptionId,
) {
  require every a: AssumptionId {
    every b: AssumptionId {
      relates(implied, a, b)
        == (before.has(a, b) or (before.covers(a, from) and before.covers(to, b)))
    }
  }

  require relates(stated, from, to)
  require every a: AssumptionId {
    every b: AssumptionId {
      if before.states(a, b) { relates(stated, a, b) }
    }
  }

  claim follows_from(implied, stated)

  prove every a: AssumptionId {
    every c: AssumptionId {
      if before.has(a, c) { leads_to(implied, stated, a, c) }
    }
  }

  prove every a: AssumptionId {
    every c: AssumptionId {
      if before.has(a, from) and before.covers(to, c) { leads_to(implied, stated, a, c) }
    }
  }
}
