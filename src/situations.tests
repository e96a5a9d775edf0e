// Things that can really happen, each with all the built-in assumptions that are true of it and
// what would be measured there. A new quantity or assumption in the book needs a place here.
import math { tau }
import vectors { vec3 }
import ./motions { Motion, Readings, Setting, Vector, gravity, mass, zero }

pub data Situation { name: Text, holding: List<Text>, readings: Readings }

// `displaced` is the volume that it pushes aside, if there's a liquid.
data Body { name: Text, holding: Text, motion: Motion, displaced: F64 }

fn body(name: Str, holding: Str, motion: Motion, displaced: F64 = 0.0) -> Body {
  Body { name, holding, motion, displaced }
}

const forward = vec3(2.3, 0.0, 0.0)
const downward = vec3(0.0, 0.0, -2.3)

fn flying(launch: Vector, drag: F64 = 0.0) -> Motion { Motion { setting: :open_air, launch, drag } }

fn unattached() -> List<Body> {
  volume = 0.00062
  lift = vec3(0.0, 0.0, buoyant_force(volume, gravity))
  [
    body(
      "a dropped stone",
      "no friction, starts from rest, constant acceleration, free fall",
      flying(zero),
    ),
    body("a stone thrown down", "no friction, constant acceleration, free fall", flying(downward)),
    body("a stone thrown at an angle", "no friction", flying(forward + downward)),
    body("a dropped cushion", "starts from rest", flying(zero, drag: 3.1)),
    body("a thrown cushion", "", flying(forward, drag: 3.1)),
    body("a hoisted bucket", "steady speed", Motion {
      setting: :open_air,
      launch: downward.scale(-1.0),
      push: vec3(0.0, 0.0, mass * gravity),
    }),
    body(
      "a sinking stone",
      "starts from rest, constant acceleration",
      Motion { setting: :open_air, push: lift },
      displaced: volume,
    ),
  ]
}

// The speed and the push are along the surface.
fn sliding(drop: F64, grip: F64, speed: F64, push: F64 = 0.0, drag: F64 = 0.0) -> Motion {
  along = vec3(1.0, 0.0, -drop).normalize_or_zero()
  Motion {
    setting: :surface(drop, grip),
    launch: along.scale(speed),
    push: along.scale(push),
    drag,
  }
}

fn on_surfaces() -> List<Body> {
  even = "constant acceleration, down a slope"
  [
    body("a sledge on ice", "no friction, starts from rest, {even}", sliding(0.6, 0.0, 0.0)),
    body("a shoved sledge", "no friction, {even}", sliding(0.6, 0.0, 2.3)),
    body("a crate on a ramp", "sliding friction, starts from rest, {even}", sliding(0.6, 0.2, 0.0)),
    body("a crate that's slowing down", "sliding friction, {even}", sliding(0.15, 0.4, 2.3)),
    body(
      "a crate on a gentle ramp",
      "sliding friction, steady speed, down a slope",
      sliding(0.2, 0.2, 2.3),
    ),
    body("a crate pushed downhill", "starts from rest, {even}", sliding(0.6, 0.2, 0.0, push: 5.9)),
    body(
      "a released sledge with a sail",
      "starts from rest, down a slope",
      sliding(0.6, 0.0, 0.0, drag: 3.1),
    ),
    body("a shoved sledge with a sail", "down a slope", sliding(0.6, 0.0, 2.3, drag: 3.1)),
    body("a crate on the floor", "sliding friction, constant acceleration", sliding(0.0, 0.2, 2.3)),
    body(
      "a crate shoved uphill",
      "sliding friction, constant acceleration",
      sliding(-0.15, 0.2, 2.3),
    ),
    body("a towed sledge", "steady speed", sliding(0.0, 0.0, 2.3, push: 2.3 * 3.1, drag: 3.1)),
  ]
}

// It goes on until a swing or a bounce has turned back and picked up speed again. At the turn
// itself the energies are no larger than the simulation's error.
fn swinging(setting: Setting, start: Vector, launch: Vector) -> Motion {
  Motion { setting, start, launch, duration: 1.5 }
}

fn turning() -> List<Body> {
  spring = Setting.spring(19.0, 0.3)
  (below, aside) = (vec3(0.0, 0.0, -0.9), vec3(0.0, 0.9, 0.0))
  [
    body(
      "a puck on a string",
      "no friction, steady circle",
      swinging(:tethered(0.0), aside, forward),
    ),
    body("a brick on a string", "sliding friction", swinging(:tethered(0.1), aside, forward)),
    body(
      "a released pendulum",
      "no friction, starts from rest, small pendulum",
      swinging(:pendulum, vec3(-0.0007, 0.0, -0.9), zero),
    ),
    body(
      "a nudged pendulum",
      "no friction, small pendulum",
      swinging(:pendulum, below, forward.scale(0.001)),
    ),
    body(
      "a wide swing",
      "no friction, starts from rest",
      swinging(:pendulum, vec3(-0.7, 0.0, -0.9), zero),
    ),
    body("a released spring", "starts from rest, mass on a spring", swinging(spring, below, zero)),
    body("a struck spring", "mass on a spring", swinging(spring, below, downward)),
    // It's at two Earth radii, where any other speed wouldn't give a circle.
    body(
      "a satellite",
      "no friction, steady circle, in orbit",
      Motion {
        setting: :orbit(5.972e24),
        start: vec3(0.0, 12_742e3, 0.0),
        launch: vec3(5592.863246, 0.0, 0.0),
        duration: 2900.0,
      },
      displaced: 0.00062,
    ),
  ]
}

fn Situation.plus(self, name: Str, holding: [Text], more: [(Text, F64)]) -> Situation {
  var readings = copy @readings
  for (quantity, value) in more { readings[quantity] = value }
  Situation { name: "{@name}, with {name}", holding: @holding + holding, readings }
}

// The book has only one period, so a wave keeps time with the body if that repeats.
fn Situation.with_wave(self, name: Str, speed: F64) -> Situation {
  period = @readings.get("period") else 0.37
  @plus(
    name,
    [],
    [
      ("period", period),
      ("frequency", 1.0 / period),
      ("angular frequency", tau / period),
      ("wave speed", speed),
      ("wavelength", speed * period),  // A crest goes this far before the next one starts.
    ],
  )
}

// Finds the speed from how fast the string pulls back a short piece at a crest of cos(x).
fn Situation.with_string(self) -> Situation {
  (tension, mass_per_length, piece) = (31.0, 0.07, 0.001)
  pull = 2.0 * tension * (1.0 - piece.cos()) / piece
  @with_wave("a wave", (pull / (mass_per_length * piece)).sqrt()).plus(
    "a string",
    ["wave on a string"],
    [("tension", tension), ("mass per length", mass_per_length)],
  )
}

const density = 1260.0

// It holds up the column of liquid above it. `felt` is the weight of each kilogram.
fn pressure(depth: F64, felt: F64) -> F64 { density * depth * felt }

// The liquid pushes harder on the bottom of a cube than on its top.
fn buoyant_force(volume: F64, felt: F64) -> F64 {
  side = volume.cbrt()
  (pressure(0.8 + side, felt) - pressure(0.8, felt)) * side * side
}

fn Situation.with_liquid(self, displaced: F64, felt: F64) -> Situation {
  @plus(
    "a tank",
    ["still liquid"],
    [
      ("liquid density", density),
      ("depth", 0.8),
      ("pressure", pressure(0.8, felt)),
      ("displaced volume", displaced),
      ("buoyant force", buoyant_force(displaced, felt)),
    ],
  )
}

// Each body is in each of the surroundings. There's always some wave, since the book gives its
// speed and its period without assuming one.
pub fn all() -> List<Situation> {
  (unattached() + on_surfaces() + turning()).flat_map(one => {
    holding = one.holding.split_text(", ").filter(name => name != "").map(name => "{name}")
    alone = Situation { name: one.name, holding, readings: one.motion.measure() }
    var dry: List<Situation> = [alone.with_wave("ripples", 0.23)]
    if not alone.readings.has("tension") { dry.push(alone.with_string()) }

    // A tank in orbit falls along with its liquid.
    felt = if one.motion.setting is :orbit(_) { 0.0 } else { gravity }
    dry + dry.map(situation => situation.with_liquid(one.displaced, felt))
  })
}
