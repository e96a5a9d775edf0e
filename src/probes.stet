// Chooses values of a letter at which to try an equation.
import ./functions { pi }
import ./range { Range }
import ./real { Real, one, whole, zero }

// A root is looked for between each two points of a grid, so more would miss less and take longer.
const grid_pieces = 8

pub fn ends(range: Range) -> List<Real> { cut(range, 1) }
pub fn middle(range: Range) -> Real { cut(range, 2)[1] }
pub fn grid(range: Range) -> List<Real> { cut(range, grid_pieces) }

// Returns both ends, and the values that cut the range into equal pieces. If it has no end on one
// side, an arbitrary one stands in.
fn cut(range: Range, pieces: Size) -> List<Real> {
  least = range.least else range.greatest.map(end => end.minus(end.abs()).minus(one)) else zero
  greatest = range.greatest else least.plus(least.abs()).plus(one)
  width = greatest.minus(least).over(whole(pieces))
  List.filled_by(pieces + 1, at => least.plus(width.times(whole(at))))
}

// Sorted points cut the numbers into stretches: one between each two, and one beyond each end. The
// next two functions each give a value in every stretch, for different needs.

// The solver lets one value speak for its whole stretch, so one that landed on a lone pole would
// give a wrong answer. These are an irrational part of the way along, and so miss it.
pub fn off_centre(sorted: [Real]) -> List<Real> {
  reach = reach_of(sorted)
  stops = [sorted[0].minus(reach)] + sorted + [sorted[sorted.size - 1].plus(reach)]
  List.filled_by(stops.size - 1, at => stops[at].plus(stops[at + 1].minus(stops[at]).over(pi)))
}

// The 1% rule tries these among many guesses, so one that lands on a pole is only wasted. They keep
// as far as they can from the points, since that's where the equation may break off.
pub fn halfway(sorted: [Real], range: Range) -> List<Real> {
  reach = reach_of(sorted)
  between = List.filled_by(sorted.size - 1, at => sorted[at].plus(sorted[at + 1]).over(whole(2)))
  between + [reach.negated(), reach].filter(value => range.has(value))
}

// It's further from zero than any of the points.
fn reach_of(sorted: [Real]) -> Real {
  sorted[0].abs().plus(sorted[sorted.size - 1].abs()).plus(one)
}

test "each stretch between the points, and beyond them, is tried once" {
  points = [-1, 0, 4].map(point => whole(point))
  values = each(off_centre(points), halfway(points, Range {}))
  expect values.map(value => points.count(point => point.compare(value) < 0)).sorted()
    == [0, 1, 2, 3]
  expect not values.any(value => points.any(point => point.equals(value)))
}
