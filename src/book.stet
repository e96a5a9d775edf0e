// A department's formula book. Quantities are told apart by their ids. A letter is looked up only
// once, as the book is read, so nothing after that can confuse two quantities that share one.
import ./balance { Flaw }
import ./dimension { Dimension }
import ./expression { Equation }
import ./implications { Implications }
import ./range { Range }
import ./real { Real }

pub type QuantityId = index of Book.quantities
pub type AssumptionId = index of Book.assumptions
pub type FormulaId = index of Book.formulas

pub data Quantity {
  name: Text,
  symbol: Text,
  unit: Text,
  dimension: Dimension,
  unit_size: Real?,  // in SI units. Plain °C has none, so its quantity never has a number.
  meaning: Text,
  value: Text?,          // Only a constant has one.
  number: Real? = none,  // Its value in SI units, if that's a number.
  range: Range = Range {},
}

pub data Assumption { name: Text, meaning: Text }

pub data Formula {
  name: Text,
  equation: Equation,
  note: Text?,
  meanings: Map<Text, QuantityId>,  // What each of its letters stands for.
  quantities: List<QuantityId>,
  solves_for: List<QuantityId>,  // Its quantities, apart from any that cancel out.
  assumes: List<AssumptionId>,
  rests_on: List<AssumptionId>,  // What it assumes, and then all that those imply.
  unless: List<AssumptionId>,    // It doesn't hold if any of these does.
  flaw: Flaw?,
}

// Whether it can be relied on when just these are assumed.
pub fn Formula.holds_under(self, assumed: Set<AssumptionId>) -> Bool {
  @flaw is none and @rests_on.all(id => assumed.has(id)) and not @unless.any(id => assumed.has(id))
}

pub data Book {
  title: Text = "Formula book",
  quantities: List<Quantity> = [],
  assumptions: List<Assumption> = [],
  formulas: List<Formula> = [],
  // Those that are declared, and those that follow from what's implied.
  conflicting_pairs: Set<(AssumptionId, AssumptionId)> = Set(),
  implications: Implications = Implications.new(),
}

pub fn Book.formula_ids(self) -> List<FormulaId> {
  claim every id: FormulaId { result.has(id) == (0 <= Int(id) < @formulas.size) }

  var ids = List<FormulaId>()
  for id: FormulaId, _ in @formulas { ids.push(id) }
  ids
}

// A book only has to declare a conflict on one of its two sides.
pub fn Book.conflicts(self, a: AssumptionId, b: AssumptionId) -> Bool {
  a != b and (@conflicting_pairs.has((a, b)) or @conflicting_pairs.has((b, a)))
}

pub fn Book.find_conflict(self, among: [AssumptionId]) -> (AssumptionId, AssumptionId)? {
  claim if result is none {
    every a in among {
      every b in among { not @conflicts(a, b) }
    }
  }

  for a in among {
    for b in among {
      if @conflicts(a, b) { return (a, b) }
    }
  }

  none
}
