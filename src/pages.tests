import ./books { assumption, heated, mechanics, quantity }

// Returns a page's lines, with each link in brackets.
fn Page.written(self) -> List<Text> {
  @lines.map(line => {
    line.spans.map(span => if span.link is none { span.text } else { "[{span.text}]" }).join("")
  })
}

fn about_formula(problem: Problem, name: Str) -> Page {
  write(problem, numbers.from_book(problem), :formula(books.formula(problem.book.value, name)))
}

fn about_quantity(problem: Problem, name: Str) -> List<Text> {
  write(problem, numbers.from_book(problem), :quantity(quantity(problem.book.value, name)))
    .written()
}

test "a quantity's page has its meaning, its unit and its own appearances" {
  expect about_quantity(mechanics(["tension"]), "tension") == [
    "The pull along a string or a spring.",
    "Unit: N (length·mass·time⁻²)",
    "T is also used for [period].",
    "",
    "You have tension already",
    "",
    "Appears in 2 formulas",
    "[T] = [k] [x]   [Hooke's law]",
    "needs spring constant or stretch, assuming mass on a spring",
    "[c] = √([T] / [μ])   [Wave on a string]",
    "needs wave speed or mass per length, assuming wave on a string",
  ]
}

test "a symbol links to what it means in that formula" {
  problem = mechanics([])
  for (formula, meant) in [("Hooke's law", "tension"), ("Pendulum", "period")] {
    expect about_formula(problem, formula).links[0].topic
      == :quantity(quantity(problem.book.value, meant))
  }
}

test "every symbol in the book is a link, and its equation is unchanged" {
  problem = mechanics([])
  for formula in problem.book.formulas {
    spans = about_formula(problem, formula.name).lines[0].spans
    expect spans.map(span => span.text).join("") == formula.equation.text
    for span in spans {
      if span.link is some(:quantity(id)) {
        expect problem.book.quantities[id].symbol == span.text
      } else {
        expect not span.text.words().any(word => formula.meanings.has(word))
      }
    }
  }
}

test "a flagged formula's page says why" {
  problem = mechanics(["pendulum length"], ["small pendulum"])
  expect about_formula(problem, "Pendulum, misprinted").written() == [
    "[T] = 2 π √([g] / [L])",
    "Flagged, and left out of chains: the left side is time, but the right is time⁻¹.",
    "This one is wrong on purpose, to show how a misprint is flagged.",
    "",
    "Symbols",
    "T is [period] (s)",
    "g is [gravity] (m/s²), which you have",
    "L is [pendulum length] (m), which you have",
    "",
    "Assumes",
    "[small pendulum], which you assume",
  ]
}

test "a formula's page says what rules it out, whether or not she assumes that" {
  expect about_formula(heated([]), "Cool law").written().last_items(2)
    == ["Doesn't hold if you assume", "[hot]"]
  expect about_formula(heated([], ["hot"]), "Cool law").written().last_items(2)
    == ["Doesn't hold if you assume", "[hot], which you assume"]
}

test "an assumption's page has its conflicts, whichever side declared them" {
  problem = mechanics([])
  lines = write(
    problem,
    numbers.from_book(problem),
    :assumption(assumption(problem.book.value, "wave on a string")),
  ).written()
  expect lines[2] == "It conflicts with [small pendulum] and [mass on a spring]."
  expect write(
    problem,
    numbers.from_book(problem),
    :assumption(assumption(problem.book.value, "small pendulum")),
  )
    .written()[2]
    .contains("[wave on a string]")
}

test "a chain names each step's inputs, and warns of what it assumes beyond her picks" {
  lines = about_quantity(mechanics(["mass", "height"], ["no friction"]), "momentum")
  expect lines[4..13] == [
    "A chain to momentum, in 2 steps",
    "Only if you can also assume [starts from rest]",
    "Answer: momentum has no number, since mass and height lack one",
    "1. [v] = √(2 [g] [h])   [Speed after a descent from rest]",
    "gives [speed] from [gravity] and [height], assuming [no friction] and [starts from rest]",
    "speed has no number, since height lacks one",
    "2. [p] = [m] [v]   [Momentum]",
    "gives [momentum] from [mass] and [speed]",
    "momentum has no number, since mass and height lack one",
  ]
}

test "the warning names every assumption that a chain adds" {
  expect about_quantity(mechanics(["mass", "height"]), "momentum")[5]
    == "Only if you can also assume [no friction] and [starts from rest]"
}

// Returns the warning and the equations of the chain on a page, or else the heading that's there.
fn Page.chain(self) -> List<Text> {
  section = @written().split_where(line => line.is_empty())[1]
  if @chain_end is none { return [section[0]] }
  section[1..]
    .filter(line => not line.starts_with("gives ") and not line.contains(" has no number"))
    .map(line => line.cut_text("   ").0.replace("[", "").replace("]", ""))
}

fn chain_to(problem: Problem, name: Str) -> List<Text> {
  write(problem, numbers.from_book(problem), :quantity(quantity(problem.book.value, name))).chain()
}

test "a distance from rest, and the normal force on a slope" {
  speeding = mechanics(["acceleration", "time"], ["constant acceleration", "starts from rest"])
  expect chain_to(speeding, "distance") == ["1. s = ½ a t²"]
  expect chain_to(mechanics(["weight", "slope angle"], ["down a slope"]), "normal force")
    == ["1. N = W cos(θ)"]
}

// Returns each chain that n would show, in order.
fn chains_to(problem: Problem, name: Str) -> List<List<Text>> {
  topic = Topic.quantity(quantity(problem.book.value, name))
  var seen = List<FormulaId>(), chains = List<List<Text>>()
  loop {
    shown = write(problem, numbers.from_book(problem), topic, seen)
    seen.push(shown.chain_end else return chains)
    chains.push(shown.chain())
  }
}

test "a satellite isn't weighed as if it stood on the ground" {
  expect chains_to(mechanics(["mass", "radius", "central mass"], ["in orbit"]), "weight")
    == [["1. W = G M m / r²"]]
  expect chain_to(mechanics(["mass"], ["in orbit"]), "weight") == ["No chain leads to weight"]
  expect chain_to(mechanics(["mass"]), "weight") == ["1. W = m g"]
}

test "nor is it when the chain adds the orbit, at a later step or an earlier one" {
  warning = "Only if you can also assume in orbit"
  expect chain_to(mechanics(["weight", "radius", "central mass"]), "kinetic energy")
    == [warning, "1. v = √(G M / r)", "2. W = G M m / r²", "3. K = ½ m v²"]
  expect chains_to(mechanics(["momentum", "radius", "central mass"]), "weight")
    == [[warning, "1. v = √(G M / r)", "2. p = m v", "3. W = G M m / r²"]]
}

test "a satellite doesn't gain speed as a falling stone does" {
  known = ["initial speed", "height"]
  expect chain_to(mechanics(known, ["no friction", "in orbit"]), "speed")
    == ["No chain leads to speed"]
  expect chain_to(mechanics(known, ["no friction"]), "speed") == ["1. v² = u² + 2 g h"]
}

test "it says when there's no chain, and when it couldn't tell" {
  problem = mechanics(["mass"])
  expect about_quantity(problem, "speed").has("No chain leads to speed")

  var page = Page.new("")
  add_outcome(
    edit page,
    problem,
    Map(),
    Goal { wanted: quantity(problem.book.value, "speed") },
    :gave_up,
  )
  expect page.written()[2].contains("too many others to try")
}
