// The phrases that both the home screen and the pages use.
import ./amounts
import ./book { AssumptionId, Book, Formula, Quantity, QuantityId }
import ./problem { Problem }
import ./real { Real }
import ./shortlist

// Says what a formula would do for her, or what stands in the way.
pub fn status(problem: Problem, formula: Formula) -> Text {
  book = problem.book.value
  if formula.flaw is some(flaw) { return "flagged: {flaw.verdict()}" }

  rivals = formula.assumes.flat_map(id => problem.rivals(id))
    + formula.unless.filter(id => problem.assumed.has(id))
  if rivals.first() is some(rival) { return "ruled out by {book.assumptions[rival].name}" }

  unknown = shortlist.unknowns(problem, formula)
  answers = unknown.filter(id => formula.solves_for.has(id))
  canceled = unknown.filter(id => not formula.solves_for.has(id))
  gain = match (answers, canceled) {
    ([], []) => "checks what you have"
    ([answer], []) => "gives {book.quantities[answer].name}"
    ([_, _], []) => "needs {quantity_names(book, answers).join(" or ")}"
    (_, []) => "needs {answers.size - 1} of {quantity_names(book, answers).join(", ")}"
    ([] | [_], _) => "needs {quantity_names(book, canceled).join(" and ")}"
    else => "needs {unknown.size - 1} more quantities"
  }

  unpicked = shortlist.unpicked(problem, formula)
  if unpicked.is_empty() { gain } else { "{gain}, assuming {assumption_names(book, unpicked)}" }
}

fn quantity_names(book: Book, ids: [QuantityId]) -> List<Text> {
  ids.map(id => book.quantities[id].name)
}

pub fn assumption_names(book: Book, ids: [AssumptionId]) -> Text {
  ids.map(id => book.assumptions[id].name).join(" and ")
}

pub fn unit(quantity: Quantity) -> Text {
  if quantity.unit == "1" { "no unit" } else { quantity.unit }
}

// Writes a quantity's number, unless that's just what the book says.
pub fn own_number(quantity: Quantity, given: Real?) -> Text? {
  number = try given
  if quantity.number?.equals(number) == true { none } else { amounts.write(quantity, number) }
}

// Returns text such as "v is speed (m/s). How fast the body is moving."
pub fn definition(quantity: Quantity, given: Real?) -> Text {
  value = if quantity.value is some(number) { "{number} " } else { "" }
  amount = own_number(quantity, given) else "{value}{unit(quantity)}"
  "{quantity.symbol} is {quantity.name} ({amount}). {quantity.meaning}"
}
