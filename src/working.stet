// Takes her numbers through a chain. Where a step gives several values, each starts a branch, and a
// later step only ever combines the results of one branch.
import ./book { Book, QuantityId }
import ./branches { Cause, Cell, Gap, Table }
import ./chain { Step }
import ./numbers { Numbers }
import ./real { Real }
import ./solver { max_values }

pub data Worked {
  values: List<Real> = [],  // from the smallest up
  lacking: List<QuantityId> = [],  // The picks that it rests on that have no number.
  gap: Gap? = none,  // Why it has no values, or why there may be others.
  branches: Table = Table {},  // How its values go with the earlier results that it was found from.
}

type Sheet { done: Map<QuantityId, Worked> = Map(), tables: List<Table> = [] }

// Returns what each step gives.
pub fn work_out(book: Book, given: Numbers, steps: [Step]) -> List<Worked> {
  claim result.size == steps.size

  var last_use = Map<QuantityId, Int>(), sheet = Sheet {}, all = List<Worked>()
  for at, step in steps {
    for id in book.formulas[step.formula].quantities { last_use[id] = at }
  }

  for at, step in steps {
    worked = sheet.work(book, given, step, id => last_use.get(id) != at)
    sheet.done[step.gives] = worked
    all.push(worked)
  }

  all
}

fn Sheet.work(
  edit self,
  book: Book,
  given: Numbers,
  step: Step,
  is_needed_later: fn(QuantityId) -> Bool,
) -> Worked {
  inputs = book.formulas[step.formula].quantities.filter(id => id != step.gives)
  lacking = Set.of(inputs.flat_map(id => @lacking_for(given, id))).into_list()
  if not lacking.is_empty() { return Worked { lacking } }

  used = @tables.filter(one => one.columns.any(id => inputs.has(id)))
  joined = branches.joined(used) else return @give_up(step)
  outcomes = joined.rows.map(row => @solve(book, given, step, joined.columns, row))
  values = real.in_order(outcomes.flat_map(outcome => outcome.values))
  if values.size > max_values { return @give_up(step) }

  @tables.retain(one => not one.columns.any(id => inputs.has(id)))
  extended = joined.extended(step.gives, outcomes.map(outcome => cells_of(outcome, values)))
  kept = extended.only(is_needed_later)
  if not kept.columns.is_empty() { @tables.push(kept) }

  gaps = Set.of(outcomes.filter_map(outcome => outcome.gap)).into_list()
  Worked { values, gap: gap_to_report(step, gaps, values), branches: extended }
}

fn Sheet.lacking_for(self, given: Numbers, id: QuantityId) -> List<QuantityId> {
  if @done.get(id) is some(earlier) { return earlier.lacking }
  if given.has(id) { [] } else { [id] }
}

fn Sheet.give_up(edit self, step: Step) -> Worked {
  gap = Gap { cause: :too_hard, quantity: step.gives }
  @tables.push(Table { columns: [step.gives], rows: [[:gap(gap)]] })
  Worked { gap }
}

// Works out a step in one branch, which gives either values or a gap.
fn Sheet.solve(
  self,
  book: Book,
  given: Numbers,
  step: Step,
  columns: [QuantityId],
  row: [Cell],
) -> Worked {
  formula = book.formulas[step.formula]
  gaps = formula.quantities.filter_map(id => {
    if row[try columns.find(id)] is :gap(gap) { gap } else { none }
  })

  // A branch that nothing fits is over, whatever else it leaves open.
  if gaps.min_by(one => one.cause is not :no_fit) is some(gap) { return Worked { gap } }

  letters = numbers.by_letter(formula, id => {
    if id == step.gives { return none }
    match columns.find(id).map(at => row[at]) {
      some(:value(at)) => (@done.get(id) else panic("it's done")).values[at]
      else => given.get(id) else panic("no pick lacks its number")
    }
  })

  quantity = book.quantities[step.gives]
  cause: Cause = if quantity.unit_size is none {
    :unusable_unit
  } else {
    match solver.solve(formula.equation, letters, quantity.range) {
      :values([]) => :no_fit
      :values(values) => return Worked { values }
      :unsettled => :unsettled
      :too_many | :too_hard => :too_hard
    }
  }

  Worked { gap: Gap { cause, quantity: step.gives } }
}

// Returns what one branch's outcome splits it into. `values` has those of every branch.
fn cells_of(outcome: Worked, values: [Real]) -> List<Cell> {
  if outcome.gap is some(gap) { return [:gap(gap)] }
  outcome.values.map(value => {
    Cell.value(values.find_where(one => one.equals(value)) else panic("they're all there"))
  })
}

// "No value fits" has to be true of every branch, and a branch that's left open is always reported.
fn gap_to_report(step: Step, gaps: [Gap], values: [Real]) -> Gap? {
  claim (result is some(gap) and gap.cause is :no_fit)
    == (values.is_empty() and every one in gaps { one.cause is :no_fit })
  claim if result is none {
    not values.is_empty() and every one in gaps { one.cause is :no_fit }
  }

  if gaps.first_where(gap => gap.cause is not :no_fit) is some(open) { return open }
  if not values.is_empty() { return none }
  if gaps is [only] { only } else { Gap { cause: :no_fit, quantity: step.gives } }
}
