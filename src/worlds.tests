// Small generated books, and a model that reasons about them as plain data.
import random
import ./book { Book }
import ./books { assumption_entry, formula_entry, pick, quantity_entry }
import ./chain { Step }
import ./problem { Problem }
import ./reader

pub type Thing = a | b | c | d | e | f
pub type Idea = w | x | y | z

// A formula that ties `solved` together. `canceled` is in it too, but can't be found from it.
pub data Law {
  solved: List<Thing>,
  canceled: Thing?,
  assumes: List<Idea>,
  is_flawed: Bool,
  unless: List<Idea> = [],
}

pub data World {
  laws: List<Law>,
  clashes: List<(Idea, Idea)>,
  known: List<Thing>,
  assumed: List<Idea>,  // just her picks
  implies: List<(Idea, Idea)> = [],
}

// Returns the ideas that these imply, in one step or several.
pub fn World.implied_by(self, ideas: [Idea]) -> List<Idea> {
  var found = List<Idea>()
  for _ in Idea.all {
    for (from, to) in @implies {
      if ideas.has(from) or found.has(from) { found.push_unique(to) }
    }
  }

  found
}

// Returns all that holds if these ideas do, along with her picks.
pub fn World.holding(self, ideas: [Idea] = []) -> List<Idea> {
  ideas + @assumed + @implied_by(ideas + @assumed)
}

pub fn World.clash(self, a: Idea, b: Idea) -> Bool {
  a != b and (@clashes.has((a, b)) or @clashes.has((b, a)))
}

pub fn World.is_consistent(self, ideas: [Idea]) -> Bool {
  all = ideas + @implied_by(ideas)
  all.all(a => all.all(b => not @clash(a, b)))
}

// Whether its book should be accepted.
pub fn World.makes_sense(self) -> Bool {
  Idea.all.all(idea => not @implied_by([idea]).has(idea) and @is_consistent([idea]))
    and @laws.all(law => {
      @is_consistent(law.assumes) and law.holds_with(law.assumes + @implied_by(law.assumes))
    })
}

// Whether a law holds when just these ideas are assumed.
pub fn Law.holds_with(self, ideas: [Idea]) -> Bool {
  @assumes.all(idea => ideas.has(idea)) and not @unless.any(idea => ideas.has(idea))
}

pub fn Law.things(self) -> List<Thing> {
  Thing.all.filter(thing => @solved.has(thing) or @canceled == thing)
}

pub fn Law.fixes(self, thing: Thing, ideas: [Idea]) -> Bool {
  not @is_flawed and @solved == [thing] and @canceled is none and @holds_with(ideas)
}

pub fn World.is_fixed(self, thing: Thing, ideas: [Idea]) -> Bool {
  @laws.any(law => law.fixes(thing, ideas))
}

// Stet's own generated lists are mostly too long or too short for chains to form.
pub fn generate(seed: u64) -> World {
  var rng = random.new(seed), world = World { laws: [], clashes: [], known: [], assumed: [] }
  for _ in 0..rng.below(5) {
    pair = draw(edit rng, Idea.all, 2)
    world.clashes.push((pair[0], pair[1]))
  }

  for _ in 0..3 + rng.below(8) {
    things = draw(edit rng, Thing.all, 4)
    world.laws.push(Law {
      solved: things[..[1, 2, 2, 2, 2, 3, 3, 3][rng.below(8)]],
      canceled: if rng.below(8) == 0 { things[3] } else { none },
      assumes: draw_consistent(edit rng, world),
      is_flawed: rng.below(8) == 0,
    })
  }

  known_count = rng.below(4)
  world.known = draw(edit rng, Thing.all, known_count)
  world.assumed = draw_consistent(edit rng, world)
  for edit law in world.laws {
    count = [0, 0, 1, 2][rng.below(4)]
    law.unless = draw(edit rng, Idea.all, count).filter(idea => not law.assumes.has(idea))
  }

  world
}

// Adds laws of one thing each, at any place in the book. They often share their thing.
pub fn generate_with_fixers(seed: u64) -> World {
  var rng = random.new(seed +% 1), world = generate(seed)
  for _ in 0..1 + rng.below(4) {
    assumes = draw_consistent(edit rng, world)
    count = rng.below(3)
    unless = draw(edit rng, Idea.all, count).filter(idea => not assumes.has(idea))
    law = Law {
      solved: [Thing.all[rng.below(3)]],
      canceled: none,
      assumes,
      is_flawed: false,
      unless,
    }

    world.laws.insert(rng.below(world.laws.size + 1), law)
  }

  world
}

// Adds whichever of a few implications leave the book and her picks making sense.
pub fn generate_with_implications(seed: u64) -> World {
  var rng = random.new(seed +% 2)
  var world = if rng.below(2) == 0 { generate(seed) } else { generate_with_fixers(seed) }
  for _ in 0..2 + rng.below(8) {
    pair = draw(edit rng, Idea.all, 2)
    next = World { ..world, implies: world.implies + [(pair[0], pair[1])] }
    if next.makes_sense() and next.is_consistent(next.assumed) { world = next }
  }

  world
}

fn draw<T: Copy + Owned>(edit rng: random.Rng, all: [T], count: Int) -> List<T> {
  var items = copy all
  rng.shuffle(edit items)
  items[..count]
}

fn draw_consistent(edit rng: random.Rng, world: World) -> List<Idea> {
  count = rng.below(3)
  ideas = draw(edit rng, Idea.all, count)
  if world.is_consistent(ideas) { ideas } else { ideas[..1] }
}

// Writes the world as a book, in which every Thing has the same letter.
pub fn World.book_text(self) -> Text {
  var text = quantity_entry("metre", "m", "value: 1", symbol: "l")
  for thing in Thing.all { text.add(quantity_entry(thing.name, symbol: "q")) }

  for idea in Idea.all {
    text.add(assumption_entry(idea.name))
    rivals = @clashes.filter(pair => pair.0 == idea).map(pair => pair.1.name)
    if not rivals.is_empty() { text.add("conflicts: {rivals.join(",")}\n") }
    implied = @implies.filter(pair => pair.0 == idea).map(pair => pair.1.name)
    if not implied.is_empty() { text.add("implies: {implied.join(",")}\n") }
  }

  for law in @laws {
    var equation = "{law.solved.map(thing => thing.name).join(" + ")} = 2"
    if law.canceled is some(thing) { equation.add(" {thing.name} / {thing.name}") }
    if law.is_flawed { equation.add(" * l") }
    meanings = law.things().map(thing => "{thing.name} = {thing.name}")
    text.add(formula_entry(equation, "where: {meanings.join(",")}"))
    if not law.assumes.is_empty() {
      text.add("assumes: {law.assumes.map(idea => idea.name).join(",")}\n")
    }

    if not law.unless.is_empty() {
      text.add("unless: {law.unless.map(idea => idea.name).join(",")}\n")
    }
  }

  text
}

pub fn World.problem(self) -> Problem {
  book = reader.read_book(@book_text())
  pick(book, @known.map(thing => thing.name), @assumed.map(idea => idea.name))
}

// Whether `wanted` follows from what's known, if just these ideas are assumed.
pub fn World.reaches(self, wanted: Thing, ideas: [Idea]) -> Bool {
  var have = copy @known
  for _ in Thing.all {
    for law in @laws {
      if law.is_flawed or not law.holds_with(ideas) { continue }
      missing = law.things().filter(thing => not have.has(thing))
      if missing is [only] and law.solved.has(only) { have.push(only) }
    }
  }

  have.has(wanted)
}

// Tries every set of the ideas that are open, along with her own.
pub fn World.reaches_somehow(self, wanted: Thing, open: [Idea] = Idea.all) -> Bool {
  for bits in 0..16 {
    ideas = @holding(open.filter(idea => (bits >> Int(idea)) % 2 == 1))
    if not ideas.all(idea => open.has(idea) or @holding().has(idea)) { continue }
    if @is_consistent(ideas) and @reaches(wanted, ideas) { return true }
  }

  false
}

// Whether some chain to `wanted` could end with this law. One that needs an earlier step to rule
// out a fixing law isn't counted.
pub fn World.can_end_with(self, law: Law, wanted: Thing) -> Bool {
  if law.is_flawed or not law.solved.has(wanted) { return false }
  earlier = World { ..self, laws: @laws.filter(one => not one.things().has(wanted)) }
  for bits in 0..16 {
    ideas = @holding(Idea.all.filter(idea => (bits >> Int(idea)) % 2 == 1))
    if not @is_consistent(ideas) or not law.holds_with(ideas) { continue }
    if not law.things().all(one => one == wanted or earlier.reaches(one, ideas)) { continue }
    may_be_fixed = @laws.any(one => {
      one.fixes(wanted, @holding(one.assumes + law.assumes))
        and one.assumes.all(idea => ideas.has(idea))
    })

    if law.fixes(wanted, ideas) or not may_be_fixed { return true }
  }

  false
}

pub fn World.can_use(self, law: Law) -> Bool {
  law.holds_with(@holding())
    and law.solved.any(answer => law.things().all(one => one == answer or @known.has(one)))
}

// Tries each single input that she could pick next.
pub fn World.is_close(self, law: Law) -> Bool {
  Thing.all.any(one => World { ..self, known: @known + [one] }.can_use(law))
    or law.assumes.any(one => {
      more = World { ..self, assumed: @assumed + [one] }
      @is_consistent(more.assumed) and more.can_use(law)
    })
}

// Follows the steps as a student would. Each has to be possible, new, and of use to a later one.
pub fn World.accepts(self, book: Book, steps: [Step], wanted: Thing) -> Bool {
  var have = copy @known
  for at, step in steps {
    law = @laws[Int(step.formula)]
    answer = Thing.from_name(book.quantities[step.gives].name) else return false
    if law.is_flawed or not law.solved.has(answer) or have.has(answer) { return false }
    if not law.things().all(thing => thing == answer or have.has(thing)) { return false }

    is_used = steps[at + 1..].any(later => @laws[Int(later.formula)].things().has(answer))
    if not is_used and answer != wanted { return false }
    have.push(answer)
  }

  have.has(wanted)
}
