// Finds the formulas that a chain's numbers can't meet. Each is an objection, and the chain's page
// names it below the answer.
import ./book { AssumptionId, Book, Formula, FormulaId, QuantityId }
import ./chain { Step }
import ./checks
import ./leeway
import ./numbers { Numbers }
import ./problem { Problem }
import ./real { Overflow }
import ./rules { is_assumed }
import ./ways { Ways }
import ./working { Worked }

pub data Objection {
  formula: FormulaId,
  stranded: QuantityId? = none,  // It leaves this no value in range. If it's none, it disagrees.
}

// What a formula is judged by.
data Evidence {
  assumed: Set<AssumptionId>,  // by her or by the chain
  ways: Ways,                  // Her numbers, and any of the chain's results that count.
  has_answer: Bool,
}

// The formula isn't flagged, ruled out or short of an assumption, counting hers and the chain's.
spec fn holds(problem: Problem, steps: [Step], id: FormulaId) -> Bool {
  book = problem.book.value
  book.formulas.get(Int(id)) is some(formula)
    and formula.flaw is none
    and every one in formula.assumes { is_assumed(book, problem.assumed, steps, one) }
    and every one in formula.unless { not is_assumed(book, problem.assumed, steps, one) }
}

// Returns them in the book's order.
pub fn find(problem: Problem, given: Numbers, steps: [Step], worked: [Worked]) -> List<Objection> {
  claim every one in result { holds(problem, steps, one.formula) }

  book = problem.book.value
  evidence = gather(problem, given, steps, worked)
  met = Set.of(steps.map(step => step.formula))
  book.formula_ids()
    .filter(id => not met.has(id))
    .filter_map(id => objection(problem, evidence, id))
}

fn gather(problem: Problem, given: Numbers, steps: [Step], worked: [Worked]) -> Evidence {
  claim every id: AssumptionId {
    result.assumed.has(id) == is_assumed(problem.book.value, problem.assumed, steps, id)
  }

  // A way goes through the whole chain, so no result counts unless the answer has a number.
  has_answer = worked.last() is some(last) and not last.values.is_empty()
  counted = if has_answer { steps.size } else { 0 }
  Evidence {
    assumed: chain.assumed_along(problem.book.value, problem.assumed, steps),
    ways: Ways.new(given, steps[..counted], worked[..counted]),
    has_answer,
  }
}

fn objection(problem: Problem, evidence: Evidence, id: FormulaId) -> Objection? {
  claim if result is some(found) {
    found.formula == id
      and problem.book.formulas.get(Int(id)) is some(named)
      and named.flaw is none
      and every one in named.assumes { evidence.assumed.has(one) }
      and every one in named.unless { not evidence.assumed.has(one) }
  }

  formula = problem.book.formulas[id]
  stranded: QuantityId? = match formula.quantities.filter(one => not evidence.ways.has(one)) {
    [] => none
    [only] if evidence.has_answer and is_usable_without(problem, formula, only) => only
    else => return none
  }

  if not formula.holds_under(evidence.assumed) { return none }
  own = try evidence.ways.of(formula.quantities)
  if not own.all(way => is_unmet(problem.book.value, formula, way)) { return none }
  Objection { formula: id, stranded }
}

// A formula that lacks one number is still usable if it gives that quantity, or she has picked it.
fn is_usable_without(problem: Problem, formula: Formula, id: QuantityId) -> Bool {
  formula.solves_for.has(id) or problem.known.has(id)
}

// Whether a formula fails with one way's numbers.
fn is_unmet(book: Book, formula: Formula, way: Numbers) -> Bool {
  letters = numbers.by_letter(formula, id => way.get(id))
  match formula.meanings.filter((_, id) => not way.has(id)).entry_list() {
    [] => checks.compare(formula.equation, letters) == :disagrees
    [unknown] => {
      (letter, range) = (unknown.key, book.quantities[unknown.value].range)
      leeway.leaves_no_value(formula.equation, letters, letter, range) catch Overflow {} { false }
    }
    else => false
  }
}
