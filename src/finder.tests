import ./sample

fn titles(typed: Str) -> List<Text> { find(sample.load(), typed).map(found => found.title) }

test "a name is found by any part of it, in either case" {
  expect titles(" PENDUL") == [
    "L  pendulum length",
    "Assumption: small pendulum",
    "Formula: Pendulum",
    "Formula: Pendulum, misprinted",
  ]
  expect titles("quark").is_empty()
}

test "a shared letter finds each of its quantities" {
  expect titles("T")[..3] == ["T  period", "T  tension", "h  height"]
}

test "the micro sign that a keyboard types finds the book's mu" {
  expect titles("\u{b5}") == ["μ  friction coefficient", "μ  mass per length"]
}
