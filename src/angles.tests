// A student types angles and hertz, for quantities that are measured in them and ones that aren't.
import random
import ./app { App }
import ./books { measured_in }
import ./screens { answer, escape, given, press, press_on }

// Types a number, and returns whether it's refused. If so, nothing may have changed.
fn is_refused(edit app: App, name: Str, typed: Str) -> Bool {
  (problem, numbers) = (copy app.problem, copy app.numbers)
  if not press_on(edit app, name, "={typed}\r").contains("Refused: ") { return false }

  _ = press(edit app, escape)
  expect app.problem == problem and app.numbers == numbers
  true
}

test "hertz aren't taken for radians a second, nor an angle for a pure number" {
  (name, typed, reason) = each(
    ("angular frequency", "10 Hz", "Hz counts cycles, but rad/s has an angle in it"),
    ("angular frequency", "2 kHz", "kHz counts cycles, but rad/s has an angle in it"),
    ("frequency", "10 rad/s", "rad/s has an angle in it, but this quantity has none"),
    ("frequency", "90°/s", "°/s has an angle in it, but this quantity has none"),
    ("friction coefficient", "30°", "° has an angle in it, but this quantity has none"),
  )

  var app = given("mass = 2")
  expect is_refused(edit app, name, typed)
  expect press_on(edit app, name, "={typed}\r").contains("Refused: {reason}.")
}

test "nor are degrees taken for kelvins" {
  var app = App.new(measured_in("K"))
  expect is_refused(edit app, "x", "20°") and not is_refused(edit app, "x", "20 K")
}

test "an angle is still taken where there's one, and hertz where there's none" {
  (picks, name, expected) = each(
    ("angular frequency = 10 rad/s", "period", "0.6283 s"),
    ("angular frequency = 10 s⁻¹", "period", "0.6283 s"),
    ("angular frequency = 90°/s", "period", "4 s"),
    ("frequency = 10 Hz", "period", "0.1 s"),
    ("slope angle = 30°, distance = 2, down a slope", "height", "1 m"),
    ("slope angle = 0.5, distance = 2, down a slope", "height", "0.9589 m"),
  )

  var app = given(picks)
  expect answer(edit app, name) == "{name} is {expected}"
}

test "a book's own values and ranges may still mix them" {
  var app = App.new(measured_in("1", "value: 30°\ngreatest: 90°"))
  expect press(edit app, "").contains("x = 0.5236") and is_refused(edit app, "x", "1.6")

  app = App.new(measured_in("rad/s", "value: 50 Hz\nleast: 1 Hz"))
  expect press(edit app, "").contains("x = 50 rad/s") and is_refused(edit app, "x", "0.9")
}

// A unit is one of these, which may have a prefix, in one of several shapes.
table Kind    | names: Str {
  angle       | "rad deg"
  cycles      | "Hz"
  rate        | "Bq kat"
  pure_number | "K A mol sr"
}

fn spellings(kind: Kind) -> List<Text> {
  kind.names.words().list().flat_map(name => ["", "m", "k", "da", "μ"].map(by => "{by}{name}"))
}

// Returns a unit that's per second, whatever the name is.
fn per_second(kind: Kind, name: Str, shape: Int) -> Text {
  shapes: List<Text> = if kind is :cycles | :rate {
    [name, "{name}² s", "(K {name})", "1/({name} s²)"]
  } else {
    ["{name}/s", "{name}²/min", "({name}/{name}) s⁻¹", "1/({name} h)"]
  }

  shapes[shape]
}

test "only an angle where the book has none is refused, or hertz where it has one" (seed: u64) {
  var rng = random.new(seed)
  for own in Kind.all {
    for typed in Kind.all {
      units = [own, typed].map(kind => {
        per_second(kind, rng.choice(spellings(kind)) else "", rng.below(4))
      })

      var app = App.new(measured_in(units[0]))
      unit = units[1].replace("deg", ["deg", "°"][rng.below(2)])
      is_mixed_up = if own is :angle { typed is :cycles } else { typed is :angle }
      expect (units, is_refused(edit app, "x", "3 {unit}")) == (units, is_mixed_up)
    }
  }
}

test "the degree of °C isn't an angle" {
  (own, typed, expected) =
    each(("1/K", "1/°C", false), ("1/°C", "1/°", true), ("rad/K", "°/°C", false))
  var app = App.new(measured_in(own))
  expect is_refused(edit app, "x", "3 {typed}") == expected
}
