// Makes a Book from its text. README.md describes the format.
import unicode
import ./balance
import ./book { Assumption, AssumptionId, Book, Formula, Quantity, QuantityId }
import ./dimension { Dimension }
import ./entries { BookError, Entry, Field }
import ./expression { Equation }
import ./reading { is_well_read, matches_its_equation }
import ./units

type Reader {
  book: Book = Book {},
  quantity_names: Map<Text, QuantityId> = Map(),
  assumption_names: Map<Text, AssumptionId> = Map(),
  symbols: Map<Text, List<QuantityId>> = Map(),
}
  claim every _, id in @assumption_names { 0 <= Int(id) < @book.assumptions.size }

// An unbalanced formula is kept, with its flaw. Any other mistake fails with a BookError.
pub fn read_book(text: Str) -> Book {
  claim if succeeds { is_well_read(result) }

  all = entries.parse(text)
  var reader = Reader {}

  // Names come first, since an entry may refer to a later one.
  for entry in all {
    match entry.kind {
      :title => reader.book.title = entry.name.text
      :quantity => reader.add_quantity(entry)
      :assumption => reader.add_assumption(entry)
      :formula => {}
    }
  }

  for entry in all {
    if entry.kind is :assumption { reader.add_conflicts(entry) }
  }

  for entry in all {
    if entry.kind is :formula { reader.book.formulas.push(reader.read_formula(entry)) }
  }

  if reader.book.formulas.is_empty() { fail BookError { line: 1, message: "it has no formulas" } }
  reader.book
}

fn Reader.add_quantity(edit self, entry: Entry) {
  key = new_key(@quantity_names, entry.name)
  symbol = entry.required("symbol")
  if not expression.is_symbol(symbol.text) { fail symbol.error("{symbol.text} can't be a symbol") }

  unit = entry.required("unit")
  @book.quantities.push(Quantity {
    name: entry.name.text,
    symbol: symbol.text,
    unit: unit.text,
    dimension: units.dimension_of(unit.text) catch e { fail unit.error(e.message) },
    meaning: entry.required("meaning").text,
    value: entry.optional("value"),
  })

  id = QuantityId.at(@book.quantities, @book.quantities.size - 1)
  @quantity_names[key] = id
  @symbols.get_or_insert(symbol.text, []).push(id)
}

fn Reader.add_assumption(edit self, entry: Entry) {
  key = new_key(@assumption_names, entry.name)
  meaning = entry.required("meaning")
  @book.assumptions.push(Assumption { name: entry.name.text, meaning: meaning.text })
  @assumption_names[key] = AssumptionId.at(@book.assumptions, @book.assumptions.size - 1)
}

fn Reader.add_conflicts(edit self, entry: Entry) {
  id = @assumption_named(entry.name)
  for name in entry.items("conflicts") {
    rival = @assumption_named(name)
    if rival == id { fail name.error("an assumption can't conflict with itself") }
    @book.conflicting_pairs.add((id, rival))
  }
}

fn Reader.read_formula(self, entry: Entry) -> Formula {
  claim if succeeds { matches_its_equation(@book.quantities, result) }
  claim if succeeds {
    every id in result.assumes { 0 <= Int(id) < @book.assumptions.size }
  }

  written = entry.required("equation")
  equation = expression.parse_equation(written.text) catch e { fail written.error(e.message) }
  if equation.mentions.is_empty() { fail written.error("it has no symbols") }

  stated = @read_where(entry, equation)
  var meanings = Map<Text, QuantityId>(), dimensions = Map<Text, Dimension>()
  var quantities = List<QuantityId>(), solves_for = List<QuantityId>()
  letters = equation.letters()
  for at, letter in letters {
    invariant every one: Text { meanings.has(one) == letters[..at].has(one) }
    invariant every one, id in meanings {
      quantities.has(id)
        and @book.quantities.get(Int(id)) is some(meant)
        and dimensions.get(one) == meant.dimension
        and if balance.cancels(equation, one) returns is_canceled {
          solves_for.has(id) != is_canceled
        }
    }

    invariant every id in quantities {
      any _, meant in meanings { meant == id }
    }

    invariant every one, id in meanings {
      every other, meant in meanings { (other == one) == (meant == id) }
    }

    invariant quantities.all_distinct(id => id)
    invariant every id in solves_for { quantities.has(id) }

    id = stated.get(letter) else @only_quantity_written(letter, written)
    quantity = @book.quantities[id]
    if quantities.has(id) {
      fail written.error("two of its letters stand for {quantity.name}")
    }

    meanings[letter] = id
    dimensions[letter] = quantity.dimension
    quantities.push(id)
    if not balance.cancels(equation, letter) { solves_for.push(id) }
  }

  Formula {
    name: entry.name.text,
    note: entry.optional("note"),
    assumes: @read_assumes(entry),
    flaw: balance.find_flaw(equation, dimensions),
    equation,
    meanings,
    quantities,
    solves_for,
  }
}

// Reads a line such as `where: T = period, W = work`.
fn Reader.read_where(self, entry: Entry, equation: Equation) -> Map<Text, QuantityId> {
  var stated = Map<Text, QuantityId>()
  for item in entry.items("where") {
    (before, some(after)) =
      item.text.cut('=') else fail item.error("expected a letter, = and the name of a quantity")

    letter = unicode.trim(before)
    if not equation.letters().has(letter) { fail item.error("the equation has no {letter}") }
    if stated.has(letter) { fail item.error("{letter} is given two meanings") }
    stated[letter] = @quantity_names.get(unicode.name_key(after))
      else fail item.error("no quantity is called {unicode.trim(after)}")
  }

  stated
}

// It never guesses between quantities that share a letter, even if only one would balance.
fn Reader.only_quantity_written(self, letter: Str, equation: Field) -> QuantityId {
  sharers = @symbols.get(letter) else fail equation.error(
    "no quantity has the symbol {letter}. A product needs spaces, as in `m g`"
  )

  if sharers is [only] { return only }
  names = sharers.map(id => @book.quantities[id].name)
  fail equation.error(
    "{letter} could be {names.join(" or ")}, so add a line such as `where: {letter} = {names[0]}`"
  )
}

fn Reader.read_assumes(self, entry: Entry) -> List<AssumptionId> {
  var assumes = List<AssumptionId>()
  for name in entry.items("assumes") {
    assumes.push_unique(@assumption_named(name))
    if @book.find_conflict(assumes) is some((rival, _)) {
      fail name.error("{name.text} conflicts with {@book.assumptions[rival].name}")
    }
  }

  assumes
}

fn Reader.assumption_named(self, name: Field) -> AssumptionId {
  @assumption_names.get(unicode.name_key(name.text))
    else fail name.error("no assumption is called {name.text}")
}

// Returns the key to file a name under, if the name is free and could be written in a list.
fn new_key<Id>(taken: Map<Text, Id>, name: Field) -> Text {
  if name.text.has(',') { fail name.error("this name can't have a comma in it") }
  key = unicode.name_key(name.text)
  if taken.has(key) { fail name.error("{name.text} is already in the book") }
  key
}
