// Finds the formulas that a chain's numbers can't meet, to name beside its answer.
import ./book { Formula, FormulaId }
import ./chain { Step }
import ./checks
import ./numbers { Numbers }
import ./problem { Problem }
import ./search
import ./shortlist
import ./ways { Ways }
import ./working { Worked }

// The chain's assumptions count as hers. So do its results, unless its answer has no number.
pub fn find(problem: Problem, given: Numbers, steps: [Step], worked: [Worked]) -> List<FormulaId> {
  var supposed = copy problem
  for id in search.picks_needed(problem, steps) { supposed.toggle_assumption(id) }

  book = problem.book.value
  if worked.last()?.values.is_empty() != false {
    return book.formula_ids()
      .filter(id => checks.verdict(supposed, given, book.formulas[id]) == :disagrees)
  }

  for step in steps { supposed.toggle_quantity(step.gives) }
  all = Ways.new(given, steps, worked)
  met = Set.of(steps.map(step => step.formula))
  book.formula_ids()
    .filter(id => not met.has(id) and always_fails(supposed, all, book.formulas[id]))
}

fn always_fails(supposed: Problem, all: Ways, formula: Formula) -> Bool {
  if not shortlist.standing(supposed, formula).is_usable() { return false }
  if not formula.quantities.all(id => all.has(id)) { return false }

  own = all.of(formula.quantities) else return false
  own.all(numbers => checks.verdict(supposed, numbers, formula) == :disagrees)
}
