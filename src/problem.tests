import ./books { assumption, mechanics, quantity }

fn assumed_names(problem: Problem) -> List<Text> {
  problem.assumed.map(id => problem.book.assumptions[id].name).sorted()
}

test "constants are known from the start, and can be dropped" {
  problem = mechanics([])
  gravity = quantity(problem.book.value, "gravity")
  expect problem.known.has(gravity) and not problem.has_picks()
  expect not mechanics(["gravity"]).known.has(gravity)
  expect mechanics(["mass"]).has_picks() and mechanics([], ["no friction"]).has_picks()
}

test "picking a quantity doesn't pick another with its letter" {
  problem = mechanics(["period"])
  expect not problem.known.has(quantity(problem.book.value, "tension"))
}

test "a new assumption replaces those that it conflicts with, and no others" {
  problem = mechanics([], ["no friction", "starts from rest", "free fall", "sliding friction"])
  expect assumed_names(problem) == ["sliding friction", "starts from rest"]
  expect problem.rules_out(assumption(problem.book.value, "no friction"))
  expect assumed_names(mechanics([], ["free fall", "free fall"])).is_empty()
}
