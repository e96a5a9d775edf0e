// The phrases that both the home screen and the pages use.
import ./amounts
import ./book { AssumptionId, Book, Formula, Quantity, QuantityId }
import ./branches { Gap }
import ./checks
import ./expression { Expression }
import ./numbers { Numbers }
import ./problem { Problem }
import ./real { Real }
import ./shortlist
import ./working { Worked }

// Says what a formula would do for her, or what stands in the way.
pub fn status(problem: Problem, given: Numbers, formula: Formula) -> Text {
  book = problem.book.value
  if formula.flaw is some(flaw) { return "flagged: {flaw.verdict()}" }
  if checks.verdict(problem, given, formula) is some(verdict) {
    return "{verdict.name} with your numbers"
  }

  rivals = formula.assumes.flat_map(id => problem.rivals(id))
    + formula.unless.filter(id => problem.assumed.has(id))
  if rivals.first() is some(rival) { return "ruled out by {book.assumptions[rival].name}" }

  unknown = shortlist.unknowns(problem, formula)
  answers = unknown.filter(id => formula.solves_for.has(id))
  canceled = unknown.filter(id => not formula.solves_for.has(id))
  gain = match (answers, canceled) {
    ([], []) => "checks what you have"
    ([answer], []) => "gives {book.quantities[answer].name}"
    ([_, _], []) => "needs {quantity_names(book, answers).join(" or ")}"
    (_, []) => "needs {answers.size - 1} of {quantity_names(book, answers).join(", ")}"
    ([] | [_], _) => "needs {quantity_names(book, canceled).join(" and ")}"
    else => "needs {unknown.size - 1} more quantities"
  }

  unpicked = shortlist.unpicked(problem, formula)
  if unpicked.is_empty() { gain } else { "{gain}, assuming {assumption_names(book, unpicked)}" }
}

// Says what each side of a formula comes to with her numbers.
pub fn sides(book: Book, given: Numbers, formula: Formula) -> Text {
  (left, right) = (formula.equation.left, formula.equation.right)
  letter = lone_letter(left) else lone_letter(right)
  model =
    letter.map(one => book.quantities[formula.meanings.get(one) else panic("it has a meaning")])
  said = [left, right].map(side => {
    value = checks.side_value(formula, given, side) else return "has no value"
    "is "
      + if model is some(like) {
        amounts.write(like, value)
      } else {
        amounts.figures_in(value, real.one)
      }
  })

  "The left side {said[0]}, and the right {said[1]}{if model is none { ", in SI units" } else { "" }}."
}

// Returns a letter that's a whole term of the side, and so has the side's unit.
fn lone_letter(side: Expression) -> Text? {
  match side {
    :symbol(letter) => letter
    :negated(inner) => lone_letter(inner)
    :sum(terms) => terms.filter_map(term => lone_letter(term)).first()
    else => none
  }
}

fn quantity_names(book: Book, ids: [QuantityId]) -> List<Text> {
  ids.map(id => book.quantities[id].name)
}

pub fn assumption_names(book: Book, ids: [AssumptionId]) -> Text {
  ids.map(id => book.assumptions[id].name).join(" and ")
}

pub fn unit(quantity: Quantity) -> Text {
  if quantity.unit == "1" { "no unit" } else { quantity.unit }
}

// Writes a quantity's number, unless that's just what the book says.
pub fn own_number(quantity: Quantity, given: Real?) -> Text? {
  number = try given
  if quantity.number?.equals(number) == true { none } else { amounts.write(quantity, number) }
}

// Returns text such as "v is speed (m/s). How fast the body is moving."
pub fn definition(quantity: Quantity, given: Real?) -> Text {
  value = if quantity.value is some(number) { "{number} " } else { "" }
  amount = own_number(quantity, given) else "{value}{unit(quantity)}"
  "{quantity.symbol} is {quantity.name} ({amount}). {quantity.meaning}"
}

// Says what a step gives, as in "time is 2 s or 6 s", or why it has no number.
pub fn finding(book: Book, id: QuantityId, worked: Worked) -> Text {
  quantity = book.quantities[id]
  if not worked.lacking.is_empty() {
    verb = if worked.lacking.size == 1 { "lacks" } else { "lack" }
    names = in_a_list(quantity_names(book, worked.lacking))
    return "{quantity.name} has no number, since {names} {verb} one"
  }

  values = worked.values.map(value => amounts.write(quantity, value)).join(" or ")
  gap = worked.gap else return "{quantity.name} is {values}"
  if values.is_empty() {
    return "{quantity.name} has no number, since {reason(book, id, gap)}"
  }

  "{quantity.name} is {values}, but in another case {reason(book, id, gap)}"
}

fn reason(book: Book, id: QuantityId, gap: Gap) -> Text {
  stopped = book.quantities[gap.quantity]
  name = if gap.quantity == id { "it" } else { stopped.name[..] }
  match gap.cause {
    :no_fit => if gap.quantity == id { "no value fits" } else { "no value fits {name}" }
    :unsettled => "these numbers don't settle {name}"
    :too_hard => "{name} can't be worked out"
    :unusable_unit => "{name} can't be worked out in {stopped.unit}"
  }
}

// Joins names as in "a, b and c".
fn in_a_list(names: [Text]) -> Text {
  last = names[names.size - 1]
  if names.size == 1 { last } else { "{names[..names.size - 1].join(", ")} and {last}" }
}
