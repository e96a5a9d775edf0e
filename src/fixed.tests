// A student's assumptions fix a quantity, and she reads the answers off a screen of 80 by 24.
import ./app { App }
import ./books { assumption_entry, formula_entry, quantity_entries }
import ./reader
import ./screens { answer, answer_on, give, given, page_of, press, press_on, with_book }

fn has_no_warning_or_objection(screen: Str) -> Bool {
  not screen.contains("Only if") and not screen.contains("disagrees")
}

fn expect_only_chain(edit app: App, name: Str, equation: Str, value: Str) {
  for screen in [page_of(edit app, name), press(edit app, "n")] {
    expect screen.contains("A chain to {name}, in 1 step") and screen.contains("1. {equation} ")
    expect answer_on(screen) == "{name} is {value}"
  }
}

// Presses n on the page for speed, until the chain goes by way of the initial speed and the time.
fn speed_from_time(edit app: App) -> Text {
  var screen = page_of(edit app, "speed")
  while not screen.contains("2. v = u + g t") {
    screen = press(edit app, "n")
    expect screen.contains("Another chain")
  }

  expect screen.contains("1. u = 0")
  answer_on(screen)
}

test "a dropped stone starts from rest, though its time is rounded" {
  var app = given("mass = 2, height = 20, time = 2.02, free fall, starts from rest")
  for (name, expected) in [("speed", "19.81 m/s"), ("kinetic energy", "392.4 J")] {
    screen = page_of(edit app, name)
    expect answer_on(screen) == "{name} is {expected}" and has_no_warning_or_objection(screen)
  }

  expect page_of(edit app, "speed").contains("1. v = √(2 g h)")
  expect speed_from_time(edit app) == "speed is 19.82 m/s"
  expect_only_chain(edit app, "initial speed", "u = 0", "0 m/s")
}

test "and so it does with a rougher time, or a wrong one" {
  var app = given("mass = 2, height = 20, time = 2, free fall, starts from rest")
  expect answer(edit app, "initial speed") == "initial speed is 0 m/s"
  expect answer(edit app, "speed") == "speed is 19.81 m/s"
  expect speed_from_time(edit app) == "speed is 19.62 m/s"

  give(edit app, "time = 4")
  screen = page_of(edit app, "speed")
  expect answer_on(screen) == "speed is 19.81 m/s"
  expect screen.contains("h = ½ g t² disagrees with your numbers")
  expect speed_from_time(edit app) == "speed is 39.24 m/s"
}

test "every whole height up to 50 m gets a speed, from its time to three figures" {
  var app = given("free fall, starts from rest")
  for height in 1..=50 {
    time = (2.0 * F64(height) / 9.81).sqrt()
    give(edit app, "height = {height}, time = {time.to_fixed(if time < 1.0 { 3 } else { 2 })}")
    speed = answer(edit app, "speed").trim_prefix("speed is ").trim_suffix(" m/s").to_float()
    expect speed is some(found) and (found - 9.81 * time).abs() < 0.06
  }
}

test "a car's work and power come by way of its kinetic energy" {
  var app = given("mass = 1200, distance = 100, time = 7.2, speed = 27.8")
  give(edit app, "constant acceleration, starts from rest")
  for (name, expected) in [("work", "463700 J"), ("power", "64400 W")] {
    screen = page_of(edit app, name)
    expect answer_on(screen) == "{name} is {expected}" and screen.contains("K = ½ m v²")
  }
}

test "a car that starts from rest has no initial speed left over from rounding" {
  var app = given("speed = 16, acceleration = 2.76, distance = 46.3")
  give(edit app, "constant acceleration, starts from rest")
  expect answer(edit app, "initial speed") == "initial speed is 0 m/s"
}

test "a steady speed has no acceleration, whatever the net force" {
  var app = given("mass = 2, net force = 3, steady speed")
  expect_only_chain(edit app, "acceleration", "a = 0", "0 m/s²")
}

test "an initial speed is worked out if nothing fixes it, and is hers if she picked it" {
  var app = given("height = 20, time = 2, free fall")
  expect answer(edit app, "initial speed") == "initial speed is 0.19 m/s"

  _ = press_on(edit app, "height", "c")
  give(edit app, "initial speed = 5, time = 2, free fall, starts from rest")
  screen = page_of(edit app, "speed")
  expect answer_on(screen) == "speed is 24.62 m/s"
  expect screen.contains("u = 0 disagrees with your numbers")
}

test "an assumption that a later step adds fixes a quantity too" {
  book = quantity_entries(["p", "q", "z"])
    + assumption_entry("zeroed")
    + formula_entry("q = p")
    + formula_entry("z = q + p", "assumes: zeroed")
    + formula_entry("q = 0", "assumes: zeroed")
  var app = with_book(reader.read_book(book), "p = 3")
  var screen = page_of(edit app, "q")
  expect answer_on(screen) == "q is 3" and has_no_warning_or_objection(screen)

  screen = page_of(edit app, "z")
  expect answer_on(screen) == "z is 3" and screen.contains("Only if you can also assume zeroed")

  give(edit app, "zeroed")
  expect answer(edit app, "q") == "q is 0" and answer(edit app, "z") == "z is 3"
}
