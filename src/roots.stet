// Looks for values that fit, where the solver can't list them all and any one will do. Each that it
// returns does fit, but it may pass some over.
import ./evaluation { Letters, Term }
import ./expression { Equation }
import ./functions { Undefined }
import ./probes
import ./quadratic { AlwaysHolds, TooHard }
import ./range { Range }
import ./real { Overflow, Real, whole, zero }
import ./solver { Layer }

// `y` is none where the term is undefined.
data Point { x: Real, y: Real? }

// After this many halvings, a curve that still doubles back or breaks off is taken to have no root.
const max_rough_halvings = 60

// Each secant adds over half as many digits again, so these are plenty to get them all.
const max_secants = 24

// Whether a value in range is found to fit. The unknown is the one letter that has no number.
pub fn has_one(equation: Equation, letters: Letters, range: Range) -> Bool {
  solution = solver.solve(equation, letters, range)
  if solution is :values(found) { return not found.is_empty() }
  if solution is :unsettled { return true }

  // Among many turns, starting from the middle alone is far quicker, and is usually enough.
  term = evaluation.difference(equation, letters) catch Undefined {} { return false }
  if solution is :too_many {
    middle = probes.middle(range)
    if not find_from(term, [zero], range, [middle]).is_empty() { return true }
  }

  not find(term, [zero], range).is_empty()
}

// Returns some values in range at which the term is one of the targets.
pub fn find(term: Term, targets: [Real], range: Range) -> List<Real> {
  find_from(term, targets, range, probes.grid(range))
}

fn find_from(term: Term, targets: [Real], range: Range, starts: [Real]) -> List<Real> {
  candidates(term, targets, range, starts).filter(x => range.has(x) and term.at(x) is not none)
}

// Undoes as much as the solver can, so that a curve that only touches its target still counts.
fn candidates(term: Term, targets: [Real], range: Range, starts: [Real]) -> List<Real> {
  if targets.is_empty() or term is :unknown { return targets }

  layer = solver.undo(term, targets) catch e {
    return match e {
      AlwaysHolds(_) => copy starts
      TooHard(_) | Overflow(_) =>
        targets.filter_map(target => crossing(:sum(target.negated(), [copy term]), range))
    }
  }

  candidates(layer.inner, likeliest(layer, starts), range, starts)
}

// Of many targets, it keeps the nearest on each side of what the term is at each start. An unbroken
// curve can't reach any other without passing one of those.
fn likeliest(layer: Layer, starts: [Real]) -> List<Real> {
  if layer.period is none and layer.targets.size <= solver.max_values { return layer.targets }

  real.in_order(starts.filter_map(x => layer.inner.at(x)).flat_map(height => {
    near = real.in_order(layer.targets.flat_map(target => {
      period = layer.period else return [target]
      below = target.plus(period.times(height.minus(target).over(period).floor()))
      [below, below.plus(period)]
    }))

    above = near.partition_point(target => target.compare(height) < 0)
    [near.get(above - 1), near.get(above)].filter_map(target => target)
  }))
}

// This can miss a curve that crosses zero and comes back between two points of the grid.
fn crossing(term: Term, range: Range) -> Real? {
  points = probes.grid(range).map(x => point_on(term, x))
  for at in 1..points.size {
    if root_between(term, points[at - 1], points[at], 0) is some(root) { return root }
  }

  none
}

fn point_on(term: Term, x: Real) -> Point { Point { x, y: term.at(x) } }

// A pole or a jump changes the sign too, so only a point at which the term is zero counts.
fn root_between(term: Term, left: Point, right: Point, halvings: Int) -> Real? {
  if left.y?.is_zero() == true { return copy left.x }
  if right.y?.is_zero() == true { return copy right.x }
  if left.y?.sign() == right.y?.sign() or halvings == real.precision { return none }

  middle = point_on(term, left.x.plus(right.x).over(whole(2)))
  var is_steady = false
  if (left.y, middle.y, right.y) is (some(first), some(half), some(last)) {
    bend = first.plus(last).minus(half.times(whole(2))).abs()
    is_straight = bend.times(whole(4)).compare(last.minus(first).abs()) < 0
    if is_straight and by_secants(term, left, right) is some(root) { return root }
    is_steady = half.compare(first) * half.compare(last) < 0
  }

  if halvings >= max_rough_halvings and not is_steady { return none }
  root_between(term, left, middle, halvings + 1)
    else root_between(term, middle, right, halvings + 1)
}

// Follows the line through the last two points to zero, which is far quicker than halving. It
// has got there once all that's left is lost in rounding.
fn by_secants(term: Term, left: Point, right: Point) -> Real? {
  scale = (try right.y).minus(try left.y)
  var before = copy left, last = copy right
  for _ in 0..max_secants {
    rise = (try last.y).minus(try before.y)
    if rise.is_zero() { return none }

    x = last.x.minus((try last.y).times(last.x.minus(before.x)).over(rise))
    if x.compare(left.x) < 0 or x.compare(right.x) > 0 { return none }

    (before, last) = (last, point_on(term, x))
    if scale.plus(try last.y).equals(scale) { return x }
  }

  none
}
