// Makes a Book from its text. README.md describes the format.
import unicode
import ./amounts
import ./balance
import ./book { Assumption, AssumptionId, Book, Formula, Quantity, QuantityId }
import ./dimension { Dimension }
import ./entries { BookError, Entry, Field }
import ./expression { Equation, is_mentioned }
import ./reading {
  are_called, declares, follows_entries, gives_meaning, has_conflicts_of, has_implications_of,
  inherits_conflicts, inherits_one_more, is_about, is_called, is_meant, is_only_one_written,
  is_read_from, is_recorded, is_stated, is_well_formed, is_well_read, lists_what_is_implied,
  matches_its_equation, stays_below,
}
import ./real { Real }
import ./units

type Reader {
  book: Book = Book {},
  quantity_names: Map<Text, QuantityId> = Map(),
  assumption_names: Map<Text, AssumptionId> = Map(),
  symbols: Map<Text, List<QuantityId>> = Map(),
}
  // The three maps agree with the book, and `symbols` leaves out no quantity.
  claim every key, id in @quantity_names {
    @book.quantities.get(Int(id)) is some(quantity) and unicode.name_key(quantity.name) == key
  }
  claim every key, id in @assumption_names {
    @book.assumptions.get(Int(id)) is some(assumption) and unicode.name_key(assumption.name) == key
  }
  claim every letter, ids in @symbols {
    every id in ids {
      @book.quantities.get(Int(id)) is some(quantity) and quantity.symbol == letter
    }
  }
  claim every at, quantity in @book.quantities {
    @symbols.get(quantity.symbol) is some(ids) and any id in ids { Int(id) == at }
  }

// An unbalanced formula is kept, with its flaw. Any other mistake fails with a BookError.
pub fn read_book(text: Str) -> Book {
  claim if succeeds { is_well_read(result) }
  claim if succeeds {
    if entries.parse(text) returns found { follows_entries(result, found) }
  }

  all = entries.parse(text)
  var reader = Reader {}

  // Names come first, since an entry may refer to a later one.
  for entry in all {
    match entry.kind {
      :title => reader.book.title = entry.name.text
      :quantity => reader.add_quantity(entry)
      :assumption => reader.add_assumption(entry)
      :formula => {}
    }
  }

  // These come before the conflicts, which depend on them.
  for at, entry in all {
    invariant has_implications_of(reader.book.assumptions, reader.book.implications, all[..at])
    invariant stays_below(reader.book.implications, reader.book.assumptions.size)

    if entry.kind is :assumption { reader.add_implications(entry) }
  }

  for at, entry in all {
    invariant every done in all[..at] {
      if done.kind is :assumption { has_conflicts_of(reader.book, done) }
    }

    invariant inherits_conflicts(reader.book.implications, reader.book.conflicting_pairs)

    if entry.kind is :assumption { reader.add_conflicts(entry) }
  }

  written = all.filter(entry => entry.kind is :formula)
  for at, entry in written {
    invariant reader.book.formulas.size == at
    invariant every done, formula in reader.book.formulas {
      is_read_from(reader.book.quantities, reader.book.assumptions, formula, written[done])
    }

    reader.book.formulas.push(reader.read_formula(entry))
  }

  if reader.book.formulas.is_empty() { fail BookError { line: 1, message: "it has no formulas" } }
  reader.book
}

fn Reader.add_quantity(edit self, entry: Entry) {
  key = new_key(@quantity_names, entry.name)
  quantity = read_quantity(entry)
  @book.quantities.push(quantity)

  id = QuantityId.at(@book.quantities, @book.quantities.size - 1)
  @quantity_names[key] = id
  @symbols.get_or_insert(quantity.symbol, []).push(id)
}

fn read_quantity(entry: Entry) -> Quantity {
  symbol = entry.required("symbol")
  if not expression.is_symbol(symbol.text) { fail symbol.error("{symbol.text} can't be a symbol") }

  written = entry.required("unit")
  unit = units.read(written.text) catch e { fail written.error(e.message) }
  var quantity = Quantity {
    name: entry.name.text,
    symbol: symbol.text,
    unit: unit.text,
    dimension: unit.dimension() catch e { fail written.error(e.message) },
    unit_size: unit.size() catch units.BadUnit { .. } { none },
    meaning: entry.required("meaning").text,
    value: entry.optional("value"),
  }

  // The least is set first, so a greatest that's below it is out of range.
  quantity.range.least = read_bound(quantity, entry, "least")
  quantity.range.greatest = read_bound(quantity, entry, "greatest")
  quantity.number = read_value(quantity, entry)
  quantity
}

fn read_bound(quantity: Quantity, entry: Entry, key: Str) -> Real? {
  claim if succeeds and result is some(bound) { quantity.range.has(bound) }

  field = try entry.fields.get(key)
  number = amounts.read_from_book(quantity, field.text) catch e { fail field.error(e.reason) }
  amounts.check_range(quantity, number) catch e { fail field.error(e.reason) }
  number
}

// A value needn't be a number, as in `value: about 340`.
fn read_value(quantity: Quantity, entry: Entry) -> Real? {
  field = try entry.fields.get("value")
  number = amounts.read_from_book(quantity, field.text) catch _ { return none }
  amounts.check_range(quantity, number) catch e { fail field.error(e.reason) }
  number
}

fn Reader.add_assumption(edit self, entry: Entry) {
  key = new_key(@assumption_names, entry.name)
  meaning = entry.required("meaning")
  @book.assumptions.push(Assumption { name: entry.name.text, meaning: meaning.text })
  @assumption_names[key] = AssumptionId.at(@book.assumptions, @book.assumptions.size - 1)
}

fn Reader.add_implications(edit self, entry: Entry) {
  require entry.kind is :assumption
  claim if succeeds {
    every name in entry.items("implies") {
      is_stated(@book.assumptions, @book.implications, entry.name, name)
    }
  }

  claim every a: AssumptionId {
    every b: AssumptionId {
      if (old @book.implications).states(a, b) {
        @book.implications.states(a, b)
      } else {
        not @book.implications.states(a, b) or declares(@book.assumptions, entry, a, b)
      }
    }
  }

  claim if stays_below(old @book.implications, @book.assumptions.size) {
    stays_below(@book.implications, @book.assumptions.size)
  }

  id = @assumption_named(entry.name)
  names = entry.items("implies")
  for at, name in names {
    invariant every done in names[..at] {
      is_stated(@book.assumptions, @book.implications, entry.name, done)
    }

    implied = @assumption_named(name)
    if implied == id { fail name.error("an assumption can't imply itself") }
    if @book.implications.has(implied, id) {
      fail name.error("{entry.name.text} would imply itself, by way of {name.text}")
    }

    @book.implications.add(id, implied)
  }
}

fn Reader.add_conflicts(edit self, entry: Entry) {
  claim if succeeds { has_conflicts_of(@book, entry) }
  claim every pair in old @book.conflicting_pairs { @book.conflicting_pairs.has(pair) }
  claim if succeeds and inherits_conflicts(@book.implications, old @book.conflicting_pairs) {
    inherits_conflicts(@book.implications, @book.conflicting_pairs)
  }

  id = @assumption_named(entry.name)
  names = entry.items("conflicts")
  for at, name in names {
    invariant every done in names[..at] { is_recorded(@book, entry.name, done) }

    rival = @assumption_named(name)
    if rival == id { fail name.error("an assumption can't conflict with itself") }
    @add_conflict(id, rival, name)
  }
}

// Whatever implies one side of a conflict can't hold with whatever implies the other.
fn Reader.add_conflict(edit self, id: AssumptionId, rival: AssumptionId, name: Field) {
  claim every pair in old @book.conflicting_pairs { @book.conflicting_pairs.has(pair) }
  claim if succeeds { @book.conflicting_pairs.has((id, rival)) }
  claim if succeeds and inherits_conflicts(@book.implications, old @book.conflicting_pairs) {
    inherits_conflicts(@book.implications, @book.conflicting_pairs)
  }

  rivals = @book.implications.with_implying(rival)
  sides = @book.implications.with_implying(id)
  for at, a in sides {
    invariant every pair: (AssumptionId, AssumptionId) {
      @book.conflicting_pairs.has(pair)
        == ((old @book.conflicting_pairs).has(pair)
          or (sides[..at].has(pair.0) and rivals.has(pair.1)))
    }

    if rivals.has(a) {
      fail name.error("{@book.assumptions[a].name} would conflict with itself, by what it implies")
    }

    @book.conflicting_pairs.extend(rivals.map(b => (a, b)))
  }

  proof inherits_one_more(
    @book.implications,
    old @book.conflicting_pairs,
    @book.conflicting_pairs,
    id,
    rival,
  )
}

fn Reader.read_formula(self, entry: Entry) -> Formula {
  claim if succeeds {
    matches_its_equation(@book.quantities, result) and is_well_formed(@book.implications, result)
  }

  claim if succeeds {
    is_read_from(@book.quantities, @book.assumptions, result, entry)
  }

  claim if succeeds { lists_what_is_implied(@book.implications, result) }
  claim if succeeds and stays_below(@book.implications, @book.assumptions.size) {
    every id in result.rests_on { 0 <= Int(id) < @book.assumptions.size }
  }

  written = entry.required("equation")
  equation = expression.parse_equation(written.text) catch e { fail written.error(e.message) }
  if equation.mentions.is_empty() { fail written.error("it has no symbols") }

  meanings = @resolve_letters(entry, equation, written)
  assumes = @read_assumes(entry)
  Formula {
    name: entry.name.text,
    note: entry.optional("note"),
    quantities: meanings.values(),
    solves_for: uncanceled(equation, meanings),
    flaw: balance.find_flaw(equation, @dimensions_of(meanings)),
    rests_on: @book.implications.with_implied(assumes).into_list(),
    unless: @read_unless(entry, assumes),
    assumes,
    equation,
    meanings,
  }
}

// Returns what each letter stands for, in the order that they first appear.
fn Reader.resolve_letters(
  self,
  entry: Entry,
  equation: Equation,
  written: Field,
) -> Map<Text, QuantityId> {
  claim if succeeds {
    every letter: Text {
      result.has(letter) == is_mentioned(equation.mentions, letter)
    }
  }

  claim if succeeds { are_resolved(@book.quantities, entry.items("where"), result) }

  stated = @read_where(entry, equation)
  var meanings = Map<Text, QuantityId>()
  letters = equation.letters()
  for at, letter in letters {
    invariant every one: Text { meanings.has(one) == letters[..at].has(one) }
    invariant are_resolved(@book.quantities, entry.items("where"), meanings)

    id = stated.get(letter) else @only_quantity_written(letter, written)
    if meanings.any((_, taken) => taken == id) {
      fail written.error("two of its letters stand for {@book.quantities[id].name}")
    }

    meanings[letter] = id
  }

  meanings
}

// Each letter means what it should, and no two mean the same quantity.
spec fn are_resolved(
  quantities: [Quantity],
  stated: [Field],
  meanings: Map<Text, QuantityId>,
) -> Bool {
  every letter, id in meanings {
    is_meant(quantities, stated, letter, id)
      and every other, meant in meanings { (other == letter) == (meant == id) }
  }
}

// Returns the quantities that the equation can be solved for.
fn uncanceled(equation: Equation, meanings: Map<Text, QuantityId>) -> List<QuantityId> {
  meanings.filter((letter, _) => not balance.cancels(equation, letter)).values()
}

fn Reader.dimensions_of(self, meanings: Map<Text, QuantityId>) -> Map<Text, Dimension> {
  claim every letter, id in meanings {
    @book.quantities.get(Int(id)) is some(quantity) and result.get(letter) == quantity.dimension
  }

  var dimensions = Map<Text, Dimension>()
  for letter, id in meanings { dimensions[letter] = @book.quantities[id].dimension }
  dimensions
}

// Reads a line such as `where: T = period, W = work`.
fn Reader.read_where(self, entry: Entry, equation: Equation) -> Map<Text, QuantityId> {
  claim if succeeds { are_stated(@book.quantities, entry.items("where"), result) }

  var stated = Map<Text, QuantityId>()
  items = entry.items("where")
  for at, item in items {
    invariant are_stated(@book.quantities, items[..at], stated)

    (before, some(after)) =
      item.text.cut('=') else fail item.error("expected a letter, = and the name of a quantity")

    letter = unicode.trim(before)
    if not equation.letters().has(letter) { fail item.error("the equation has no {letter}") }
    if stated.has(letter) { fail item.error("{letter} is given two meanings") }
    stated[letter] = @quantity_names.get(unicode.name_key(after))
      else fail item.error("no quantity is called {unicode.trim(after)}")
  }

  stated
}

spec fn are_stated(quantities: [Quantity], items: [Field], stated: Map<Text, QuantityId>) -> Bool {
  every letter: Text {
    stated.has(letter) == (any item in items { is_about(item, letter) })
  }
    and every letter, id in stated {
      every item in items {
        if is_about(item, letter) { gives_meaning(quantities, item, id) }
      }
    }
}

// It never guesses between quantities that share a letter, even if only one would balance.
fn Reader.only_quantity_written(self, letter: Str, equation: Field) -> QuantityId {
  claim if succeeds { is_only_one_written(@book.quantities, letter, result) }

  sharers = @symbols.get(letter) else fail equation.error(
    "no quantity has the symbol {letter}. A product needs spaces, as in `m g`"
  )

  if sharers is [only] { return only }
  names = sharers.map(id => @book.quantities[id].name)
  fail equation.error(
    "{letter} could be {names.join(" or ")}, so add a line such as `where: {letter} = {names[0]}`"
  )
}

fn Reader.read_assumes(self, entry: Entry) -> List<AssumptionId> {
  claim if succeeds { result.all_distinct(id => id) }
  claim if succeeds {
    are_called(@book.assumptions, result, entry.items("assumes"))
  }

  var assumes = List<AssumptionId>()
  for name in entry.items("assumes") {
    assumes.push_unique(@assumption_named(name))
    if @book.find_conflict(assumes) is some((rival, _)) {
      fail name.error("{name.text} conflicts with {@book.assumptions[rival].name}")
    }
  }

  assumes
}

fn Reader.read_unless(self, entry: Entry, assumes: [AssumptionId]) -> List<AssumptionId> {
  claim if succeeds {
    every id in result {
      every one in assumes { not @book.implications.covers(one, id) }
    }
  }

  claim if succeeds { are_called(@book.assumptions, result, entry.items("unless")) }

  var unless = List<AssumptionId>()
  for name in entry.items("unless") {
    id = @assumption_named(name)
    if assumes.has(id) {
      fail entry.name.error("this formula assumes {name.text}, so it can't have that in `unless:`")
    }

    if assumes.first_where(one => @book.implications.has(one, id)) is some(one) {
      fail entry.name.error(
        "this formula assumes {@book.assumptions[one].name}, which implies {name.text}, "
          + "so it can't have that in `unless:`"
      )
    }

    unless.push_unique(id)
  }

  unless
}

fn Reader.assumption_named(self, name: Field) -> AssumptionId {
  claim if succeeds { is_called(@book.assumptions, result, name) }

  @assumption_names.get(unicode.name_key(name.text))
    else fail name.error("no assumption is called {name.text}")
}

// Returns the key to file a name under, if the name is free and could be written in a list.
fn new_key<Id>(taken: Map<Text, Id>, name: Field) -> Text {
  if name.text.has(',') { fail name.error("this name can't have a comma in it") }
  key = unicode.name_key(name.text)
  if taken.has(key) { fail name.error("{name.text} is already in the book") }
  key
}
