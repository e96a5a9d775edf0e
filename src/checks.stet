// Compares her numbers with a formula that has all of them.
import ./book { Formula, FormulaId }
import ./chain { Step }
import ./evaluation { Letters, Term }
import ./expression { Equation, Expression }
import ./functions { Undefined }
import ./numbers { Numbers }
import ./problem { Problem }
import ./range { Range }
import ./real { Overflow, Real, whole }
import ./search
import ./shortlist
import ./solver

pub type Verdict = agrees | disagrees

// Returns none unless the formula is marked as a check, and has all of its numbers.
pub fn verdict(problem: Problem, given: Numbers, formula: Formula) -> Verdict? {
  claim if result is not none {
    formula.flaw is none
      and every id in formula.assumes { problem.assumed.has(id) }
      and every id in formula.unless { not problem.assumed.has(id) }
  }

  letters = try letters_of(formula, given)
  if shortlist.standing(problem, formula) is not :all_known { return none }

  is_close = is_nearly_exact(formula.equation, letters) catch Overflow {} { return none }
  if is_close { :agrees } else { :disagrees }
}

// Returns the formulas that would disagree with her numbers if she picked what the steps assume.
pub fn objections(problem: Problem, given: Numbers, steps: [Step]) -> List<FormulaId> {
  var supposed = copy problem
  for id in search.picks_needed(problem, steps) { supposed.toggle_assumption(id) }

  book = problem.book.value
  book.formula_ids().filter(id => verdict(supposed, given, book.formulas[id]) == :disagrees)
}

// Returns a side's value in SI units, or none if it has none.
pub fn side_value(formula: Formula, given: Numbers, side: Expression) -> Real? {
  evaluation.value(side, try letters_of(formula, given)) catch _ { none }
}

fn letters_of(formula: Formula, given: Numbers) -> Letters? {
  var letters: Letters = Map()
  for letter, id in formula.meanings { letters[letter] = try given.get(id) }
  letters
}

// Whether changing one number by 1% or less would make the equation exact.
fn is_nearly_exact(equation: Equation, letters: Letters) -> Bool {
  gap: Term? = evaluation.difference(equation, letters) catch Undefined {} { none }
  if gap is some(:known(number)) and number.is_zero() { return true }

  for letter, number in letters {
    others = letters.filter((other, _) => other != letter)
    leeway = number.abs().over(whole(100))
    (least, greatest) = (number.minus(leeway), number.plus(leeway))
    has_value = match solver.solve(equation, others, Range { least, greatest }) {
      :values(found) => not found.is_empty()
      :unsettled | :too_many => true
      :too_hard => {
        term = evaluation.difference(equation, others) catch Undefined {} { continue }
        crosses_zero(term, least, greatest)
      }
    }

    if has_value { return true }
  }

  false
}

// `y` is none where the term is undefined.
data Point { x: Real, y: Real? }

const pieces = 8
const max_halvings = 60

// This is for an equation that's too hard to solve. It can miss a curve that crosses zero and comes
// back within one piece.
fn crosses_zero(term: Term, least: Real, greatest: Real) -> Bool {
  width = greatest.minus(least).over(whole(pieces))
  var points = List<Point>()
  for at in 0..=pieces {
    points.push(point_on(term, least.plus(width.times(whole(at)))))
  }

  for at in 1..points.size {
    if crosses_between(term, points[at - 1], points[at], max_halvings) { return true }
  }

  false
}

fn point_on(term: Term, x: Real) -> Point { Point { x, y: term.at(x) } }

// A pole changes the sign too, so this closes in until the curve looks like a line.
fn crosses_between(term: Term, left: Point, right: Point, halvings: Int) -> Bool {
  if left.y?.is_zero() == true or right.y?.is_zero() == true { return true }
  if left.y?.sign() == right.y?.sign() or halvings == 0 { return false }

  middle = point_on(term, left.x.plus(right.x).over(whole(2)))
  if (left.y, middle.y, right.y) is (some(first), some(half), some(last)) {
    bend = first.plus(last).minus(half.times(whole(2))).abs()
    if bend.times(whole(4)).compare(last.minus(first).abs()) < 0 { return true }
  }

  crosses_between(term, left, middle, halvings - 1)
    or crosses_between(term, middle, right, halvings - 1)
}
