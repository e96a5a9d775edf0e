// Finds the formulas that a chain's numbers can't meet, to name beside its answer.
import ./book { AssumptionId, Book, Formula, FormulaId, QuantityId }
import ./chain { Step }
import ./checks
import ./leeway
import ./numbers { Numbers }
import ./problem { Problem }
import ./real { Overflow }
import ./search
import ./shortlist
import ./ways { Ways }
import ./working { Worked }

pub data Objection {
  formula: FormulaId,
  stranded: QuantityId? = none,  // It leaves this no value in range. If it's none, it disagrees.
}

// The chain's assumptions count as hers. So do its results, unless its answer has no number.
pub fn find(problem: Problem, given: Numbers, steps: [Step], worked: [Worked]) -> List<Objection> {
  var supposed = copy problem
  for id in search.picks_needed(problem, steps) { supposed.toggle_assumption(id) }
  find_supposing(supposed, given, steps, worked)
}

// The formula isn't flagged, ruled out or short of an assumption.
spec fn holds(book: Book, assumed: Set<AssumptionId>, id: FormulaId) -> Bool {
  book.formulas.get(Int(id)) is some(formula)
    and formula.flaw is none
    and every one in formula.assumes { assumed.has(one) }
    and every one in formula.unless { not assumed.has(one) }
}

fn find_supposing(
  problem: Problem,
  given: Numbers,
  steps: [Step],
  worked: [Worked],
) -> List<Objection> {
  claim every one in result { holds(problem.book.value, problem.assumed, one.formula) }

  book = problem.book.value
  if worked.last()?.values.is_empty() != false {
    return book.formula_ids()
      .filter(id => checks.verdict(problem, given, book.formulas[id]) == :disagrees)
      .map(formula => Objection { formula })
  }

  var supposed = copy problem
  for step in steps { supposed.toggle_quantity(step.gives) }
  all = Ways.new(given, steps, worked)
  met = Set.of(steps.map(step => step.formula))
  book.formula_ids().filter(id => not met.has(id)).filter_map(id => objection(supposed, all, id))
}

fn objection(supposed: Problem, all: Ways, id: FormulaId) -> Objection? {
  claim if result is some(found) { holds(supposed.book.value, supposed.assumed, found.formula) }

  formula = supposed.book.formulas[id]
  lacking = formula.quantities.filter(one => not all.has(one))
  if lacking.size > 1 or not shortlist.standing(supposed, formula).is_usable() { return none }

  own = try all.of(formula.quantities)
  if not own.all(way => is_unmet(supposed, formula, way)) { return none }
  Objection { formula: id, stranded: lacking.first() }
}

// Whether a usable formula fails with one way's numbers.
fn is_unmet(supposed: Problem, formula: Formula, way: Numbers) -> Bool {
  match formula.meanings.filter((_, id) => not way.has(id)).entry_list() {
    [] => checks.verdict(supposed, way, formula) == :disagrees
    [unknown] => {
      letters = numbers.by_letter(formula, id => way.get(id))
      range = supposed.book.quantities[unknown.value].range
      leeway.leaves_no_value(formula.equation, letters, unknown.key, range) catch Overflow {} {
        false
      }
    }
    else => false
  }
}
