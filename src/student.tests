// A student wanders through generated books. After each thing that she does, the rules are checked
// on the text of the screen, against the model in worlds.tests.
import random
import ./app { App, Place }
import ./page { Topic }
import ./screens { rows_on, whole_screen }
import ./worlds { Idea, Law, Thing, World }

fn things_in(text: Str) -> List<Thing> {
  text.replace(",", " ").words().list().filter_map(word => Thing.from_name(word))
}

fn ideas_in(text: Str) -> List<Idea> {
  text.replace(",", " ").words().list().filter_map(word => Idea.from_name(word))
}

fn are_same<T: Equal>(a: [T], b: [T]) -> Bool {
  a.all(one => b.has(one)) and b.all(one => a.has(one))
}

fn check_list(world: World, lines: [Text]) {
  usable = world.laws.filter(law => not law.is_flawed and world.can_use(law))
  lacking =
    world.laws.filter(law => not law.is_flawed and world.is_close(law) and not world.can_use(law))
  flagged = world.laws.filter(law => law.is_flawed and world.is_close(law))
  rows = lines.filter(line => line.ends_with("  Law"))
  expect rows.size == usable.size + lacking.size + flagged.size
  expect lines.any(line => line.contains("{usable.size} usable now, {lacking.size} lacking"))

  new = usable.filter(law => law.things().any(thing => not world.known.has(thing)))
  checks = usable.filter(law => not new.has(law))
  for (mark, laws) in [("✓", new), ("=", checks), ("+", lacking), ("!", flagged)] {
    marked = rows.filter(row => row.starts_with(mark))
    expect marked.size == laws.size
    for at, row in marked { expect are_same(things_in(row), laws[at].things()) }
  }
}

fn check_marks(world: World, text: Str) {
  expect text.contains("I assume ({Idea.all.count(idea => world.holding().has(idea))})")
  for idea in Idea.all {
    expect text.contains("[x] {idea.name} ") == world.assumed.has(idea)
    expect text.contains("[~] {idea.name} ")
      == (world.holding().has(idea) and not world.assumed.has(idea))
    expect text.contains("[-] {idea.name} ") == not world.is_consistent(world.assumed + [idea])
  }
}

fn check_idea_page(world: World, idea: Idea, lines: [Text]) {
  expect lines.has("You assume this.") == world.holding().has(idea)
  for (opening, expected) in [
    ("Your pick", world.assumed.filter(pick => world.implied_by([pick]).has(idea))),
    ("It implies", Idea.all.filter(other => world.implies.has((idea, other)))),
    ("It conflicts", Idea.all.filter(other => not world.is_consistent([idea, other]))),
  ] {
    said = lines.filter(line => line.starts_with(opening))
    expect are_same(said.flat_map(line => ideas_in(line.trim_suffix("."))), expected)
  }
}

fn check_page(world: World, wanted: Thing, lines: [Text]) {
  heading = lines.find_where(line => line.contains("chain to {wanted.name}, in "))
  expect lines.has("You have {wanted.name} already") == world.known.has(wanted)
  expect lines.has("No chain leads to {wanted.name}") == not world.reaches_somehow(wanted)
  expect (heading is not none) == (world.reaches_somehow(wanted) and not world.known.has(wanted))

  appearances = world.laws.count(law => law.things().has(wanted))
  expect lines.any(line => line.starts_with("Appears in {appearances} formula"))

  start = heading else return
  chain = lines[start + 1..].split_where(line => line.is_empty())[0]
  warned = if chain[0].starts_with("Only if you can also assume") { ideas_in(chain[0]) } else { [] }
  if lines[start].starts_with("A chain") {
    expect warned.is_empty() == world.reaches(wanted, world.holding())
  }

  var have = copy world.known, needed = List<Idea>()
  holding = world.laws.filter(law => law.holds_with(world.holding(warned)))
  answer = if warned.is_empty() { 0 } else { 1 }
  expect chain[answer] == "Answer: {chain[chain.size - 1]}"
  first = chain.find_where(line => line.starts_with("1. ")) else panic("it has a step")
  for step in chain[first..].chunks(3) {
    named = things_in(step[1])
    expect named[1..].all(input => have.has(input)) and are_same(things_in(step[0]), named)
    expect holding.any(law => is_described(law, named, ideas_in(step[1])))
    expect named.size == 1 or not world.is_fixed(named[0], world.holding(warned))
    have.push(named[0])
    needed += ideas_in(step[1])
  }

  // Laws that fix things give numbers, though she types none, and other laws may not fit those.
  for line in chain[answer + 1..first] {
    expect line.contains(" disagrees with your numbers") or line.contains(" no value in range")
    expect not chain[answer].contains("has no number")
    expect things_in(line).all(thing => have.has(thing) or line.contains(" leaves {thing.name} "))
    expect holding.any(law => not law.is_flawed and are_same(law.things(), things_in(line)))
  }

  expect have.last() == wanted and world.is_consistent(needed + world.assumed)
  unsaid = world.holding() + world.implied_by(warned)
  expect are_same(warned, needed.filter(idea => not unsaid.has(idea)))
}

fn is_described(law: Law, named: [Thing], assumed: [Idea]) -> Bool {
  not law.is_flawed
    and law.solved.has(named[0])
    and are_same(law.things(), named)
    and are_same(law.assumes, assumed)
}

fn name_of(app: App, topic: Topic) -> Text {
  match topic {
    :quantity(id) => app.problem.book.quantities[id].name
    :assumption(id) => app.problem.book.assumptions[id].name
    :formula(_) => "Law"
  }
}

fn toggle(edit world: World, name: Str) {
  if Thing.from_name(name) is some(thing) {
    others = world.known.filter(one => one != thing)
    world.known = if world.known.has(thing) { others } else { others + [thing] }
  }

  if Idea.from_name(name) is some(idea) {
    others = world.assumed.filter(one => one != idea and world.is_consistent([one, idea]))
    world.assumed = if world.assumed.has(idea) { others } else { others + [idea] }
  }
}

// Moves to any link on the page, or any row that can be picked on the home screen.
fn select(edit app: App, edit rng: random.Rng) {
  if app.page is some(open) {
    app.place = Place { link: rng.below(max(open.links.size, 1)) }
  } else {
    rows = app.rows(:quantities) + app.rows(:assumptions)
    app.jump_to(rows[rng.below(rows.size)])
  }
}

type Action = pick | open | next_chain | back | home

fn wander(start: World, seed: u64) {
  var world = copy start, rng = random.new(seed +% 1), trail = List<Text>()
  var app = App.new(world.problem().book.value)
  for topic in app.rows(:quantities) + app.rows(:assumptions) {
    name = name_of(app, topic)
    if world.known.any(one => one.name == name) or world.assumed.any(one => one.name == name) {
      app.jump_to(topic)
      app.toggle_selected()
    }
  }

  for _ in 0..20 {
    select(edit app, edit rng)
    name = if app.selected() is some(topic) { name_of(app, topic) } else { "" }
    match [
      Action.pick,
      :pick,
      :open,
      :open,
      :open,
      :next_chain,
      :next_chain,
      :back,
      :home,
    ][rng.below(9)] {
      // The metre is there only to unbalance a law, and the model takes it as known.
      :pick => if name != "metre" {
        app.toggle_selected()
        toggle(edit world, name)
      }
      :open => {
        app.open_selected()
        if name != "" { trail.push(name) }
      }
      :next_chain => app.next_chain()
      :back => {
        app.go_back()
        _ = trail.pop()
      }
      :home => {
        app.go_home()
        trail.clear()
      }
    }

    app.place = Place {}
    screen = whole_screen(app)
    if trail.last() is some(open) {
      if Thing.from_name(open) is some(wanted) { check_page(world, wanted, rows_on(screen)) }
      if Idea.from_name(open) is some(idea) { check_idea_page(world, idea, rows_on(screen)) }
    } else if not (world.known.is_empty() and world.assumed.is_empty()) {
      check_list(world, rows_on(screen))
      check_marks(world, screen)
    }
  }
}

test "whatever she does, the screen keeps the rules" (seed: u64) {
  wander(worlds.generate(seed), seed)
}

test "and so it does when one assumption implies another" (seed: u64) {
  wander(worlds.generate_with_implications(seed), seed)
}

test "and when a chain's numbers leave a law no value" {
  seed: u64 = 12765867607007238103
  wander(worlds.generate(seed), seed)
}

// A quick run gives a slow test few inputs, so these make sure that every mark and heading is seen.
test "and so it does in the first twenty books" {
  seed = u64(each(0..20))
  wander(each(worlds.generate(seed), worlds.generate_with_implications(seed)), seed)
}
