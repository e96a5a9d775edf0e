// Which formulas a chain's page names beside its answer, as ones that its numbers can't meet.
import ./answers { answer, page_of }
import ./app { App }
import ./typing { give, given, press_on }

// Returns the open page's lines between its answer and its first step, less the formulas' names.
pub fn named(app: App) -> List<Text> {
  page = app.page else panic("a page is open")
  lines = page.lines.map(line => line.spans.map(span => span.text).join(""))
  first = lines.find_where(line => line.starts_with("Answer: ")) else panic("{lines}")
  last = lines.find_where(line => line.starts_with("1. ")) else panic("{lines}")
  lines[first + 1..last].map(line => "{line.cut_text("   ").0}")
}

fn expect_page(edit app: App, name: Str, value: Str, expected: [Text]) {
  expect answer(edit app, name) == "{name} is {value}"
  expect named(app) == expected
}

const braking = "initial speed = 10, acceleration = -2"

test "a car that has stopped doesn't go on backwards with no warning" {
  var app = given(braking + each(", constant acceleration", ""))
  for (time, distance, has_stopped) in [
    ("8", "16 m", true),
    ("4", "24 m", false),
    ("5", "25 m", false),
    ("5.02", "25 m", false),
    ("5.1", "24.99 m", true),
  ] {
    give(edit app, "time = {time}")
    equations: List<Text> = if has_stopped { ["v = u + a t", "s = ½ (u + v) t"] } else { [] }
    expected = equations.map(equation => "{equation} leaves speed no value in range")
    expect_page(edit app, "distance", distance, expected)
  }

  expect page_of(edit app, "distance")
    .contains("v = u + a t leaves speed no value in range   Speed after a time")
}

test "a chain that assumes nothing isn't held to another's assumptions" {
  var app = given("{braking}, time = 8, mass = 3")
  expect_page(edit app, "weight", "29.43 N", [])
}

test "nothing is named if all is well for one of a step's values" {
  var app = given("{braking}, distance = 16, constant acceleration")
  expect_page(edit app, "time", "2 s or 8 s", [])
}

test "a free fall whose acceleration isn't g says so" {
  var app = given("free fall, starts from rest, distance = 20, time = 4")
  wrong = "a = g disagrees with your numbers"
  expect_page(edit app, "acceleration", "2.5 m/s²", [wrong])
  expect_page(edit app, "speed", "10 m/s", [wrong, "v = u + g t disagrees with your numbers"])

  give(edit app, "time = 2.02")
  expect_page(edit app, "acceleration", "9.803 m/s²", [])
  expect_page(edit app, "speed", "19.8 m/s", [])
}

test "a drop that takes too long leaves its initial speed no value" {
  var app = given("free fall, starts from rest, height = 20, time = " + each("2", "2.02"))
  expect_page(edit app, "speed", "19.81 m/s", [])

  give(edit app, "time = 4")
  expect_page(edit app, "speed", "19.81 m/s", [
    "v = u + g t leaves initial speed no value in range",
    "h = u t + ½ g t² leaves initial speed no value in range",
    "h = ½ g t² disagrees with your numbers",
  ])
}

test "a chain with no number for its answer names only the checks that disagree" {
  var app = given("{braking}, time = 8, constant acceleration, mass")
  expect answer(edit app, "work") == "work has no number, since mass lacks one"
  expect named(app) == []

  give(edit app, "mass = 2, weight = 5")
  expect answer(edit app, "speed") == "speed has no number, since no value fits"
  expect named(app) == ["W = m g disagrees with your numbers"]
}

test "the list doesn't count a chain's results" {
  var app = given("free fall, starts from rest, distance = 20, time = 4")
  _ = page_of(edit app, "acceleration")
  expect not press_on(edit app, "acceleration", "").contains("disagrees")
}
