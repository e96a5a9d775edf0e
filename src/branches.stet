// Tables of how steps' values go together. Where a step has several values, each starts a branch.
import ./book { QuantityId }

pub type Cause = no_fit | unsettled | too_hard | unusable_unit

// Why a branch has no number, and the quantity at which it stopped.
pub data Gap { cause: Cause, quantity: QuantityId }

// What one branch has for a quantity. A value is kept as its position among its step's.
pub type Cell = value(Size) | gap(Gap)

// The branches of some results that depend on each other, with a row for each. Results that don't
// are in separate tables, so their branches don't multiply until a step needs both.
pub data Table { columns: List<QuantityId> = [], rows: List<List<Cell>> = [[]] }

// Twelve unrelated inputs with two values each come to this. Thirty would freeze the screen.
const max_branches = 4096

// Returns every combination of the tables' branches, unless there are too many.
pub fn joined(tables: [Table]) -> Table? {
  var all = Table {}
  for one in tables { all = try all.joined_to(one) }
  all
}

// Pairs the rows that have the same cells in any columns that both tables have. Returns none if
// that makes the table grow to too many.
//
// The limit is on growth, since this table may already be past it. A step is worked out in up to
// `max_branches` rows, and `extended` may then split each of them. Ways.new prunes such a table by
// a join that only drops rows, and that mustn't fail.
pub fn Table.joined_to(self, other: Table) -> Table? {
  var positions = Map<QuantityId, Size>()
  for at, id in @columns { positions[id] = at }

  all = List.filled_by(other.columns.size, at => at)
  added = all.filter(at => not positions.has(other.columns[at]))
  ours = other.columns.filter_map(id => positions.get(id))
  theirs = all.filter(at => positions.has(other.columns[at]))
  matches = other.rows.group_by(row => theirs.map(at => row[at]))

  var rows = List<List<Cell>>()
  for row in @rows {
    found = matches.get(ours.map(at => row[at])) else continue
    for one in found { rows.push(row + added.map(at => one[at])) }
    if rows.size > max(max_branches, @rows.size) { return none }
  }

  Table { columns: copy @columns + added.map(at => other.columns[at]), rows }
}

// Drops the branches in which nothing fits.
pub fn Table.fitting(self) -> Table {
  rows = @rows.filter(row => not row.any(cell => cell is :gap(Gap { cause: :no_fit, .. })))
  Table { columns: @columns, rows }
}

// Adds a step's column. `cells` has a list for each row, which splits into one row for each cell.
pub fn Table.extended(self, id: QuantityId, cells: [List<Cell>]) -> Table {
  var rows = List<List<Cell>>()
  for at, row in @rows {
    for cell in cells[at] { rows.push(row + [cell]) }
  }

  Table { columns: @columns + [id], rows }
}

// Drops the other columns, and merges the branches that only they told apart.
pub fn Table.only(self, is_kept: fn(QuantityId) -> Bool) -> Table {
  kept = List.filled_by(@columns.size, at => at).filter(at => is_kept(@columns[at]))
  rows = Set.of(@rows.map(row => kept.map(at => row[at]))).into_list()
  Table { columns: kept.map(at => @columns[at]), rows }
}
