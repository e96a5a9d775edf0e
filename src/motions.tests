// Moves a body in small steps under the forces on it, and measures what happens. It knows those
// forces and Newton's second law, and reads nothing from the book that it's used to check.
import vectors { Vec3, vec3 }

// x is forward and z is up.
pub type Vector = Vec3<F64>

// The value of each quantity that there is to measure, by its name in the built-in book.
pub type Readings = Map<Text, F64>

// No number here is round, so that a wrong formula doesn't hold by luck.
pub const mass = 1.7
pub const gravity = 9.81
const gravitational_constant = 6.674e-11

pub const zero: Vector = vec3(0.0, 0.0, 0.0)

pub type Setting =
  | open_air
  | surface(drop: F64, grip: F64)              // It drops this far for each metre forward.
  | pendulum                                   // The body hangs from the origin on a string.
  | tethered(grip: F64)                        // It's on a level floor, and tied to the origin.
  | spring(stiffness: F64, slack_length: F64)  // It hangs from the origin on a spring.
  | orbit(central_mass: F64)                   // It's far above a planet at the origin.

pub data Motion {
  setting: Setting,
  start: Vector = zero,
  launch: Vector = zero,  // Its velocity at the start.
  push: Vector = zero,
  drag: F64 = 0.0,  // The air's force for each metre per second.
  duration: F64 = 0.43,
}

data State { position: Vector, velocity: Vector }

fn unit(vector: Vector) -> Vector { vector.normalize() else panic("it has a direction") }

fn Motion.weight(self, state: State) -> Vector {
  :orbit(central_mass) = @setting else return vec3(0.0, 0.0, -mass * gravity)
  pull = gravitational_constant * central_mass * mass / state.position.length_squared()
  unit(state.position).scale(-pull)
}

// All the forces but those of a surface, a string or a spring.
fn Motion.load(self, state: State) -> Vector {
  @weight(state) + @push - state.velocity.scale(@drag)
}

// A surface or a string pushes or pulls just hard enough to keep the body on its path. Returns that
// force, or a spring's, which is square to the surface or else towards the origin.
fn Motion.support(self, state: State) -> F64 {
  match @setting {
    :open_air | :orbit(_) => 0.0
    :surface(drop, _) => -@load(state).dot(unit(vec3(drop, 0.0, 1.0)))
    :pendulum | :tethered(_) => (
      @load(state).dot(state.position) + mass * state.velocity.length_squared()
    ) / state.position.length()
    :spring(stiffness, slack_length) => stiffness * (state.position.length() - slack_length)
  }
}

fn Motion.net_force(self, state: State) -> Vector {
  support = @support(state)
  @load(state) + match @setting {
    :open_air | :orbit(_) => zero
    :surface(drop, grip) =>
      (unit(vec3(drop, 0.0, 1.0)) - unit(vec3(1.0, 0.0, -drop)).scale(grip)).scale(support)
    :pendulum | :spring(_, _) => unit(state.position).scale(-support)
    :tethered(grip) => unit(state.position).scale(-support)
      - @weight(state)
      - unit(state.velocity).scale(grip * mass * gravity)
  }
}

const steps = 200

// Takes one step, by the fourth-order method of Runge and Kutta.
fn Motion.after(self, state: State) -> State {
  tick = @duration / F64(steps)
  var next = state, trial = state
  for (share, ahead) in [(1.0, 0.5), (2.0, 0.5), (2.0, 1.0), (1.0, 0.0)] {
    moved = trial.velocity.scale(tick)
    gained = @net_force(trial).scale(tick / mass)
    next = next.plus(moved, gained, share / 6.0)
    trial = state.plus(moved, gained, ahead)
  }

  next
}

fn State.plus(self, moved: Vector, gained: Vector, share: F64) -> State {
  State { position: @position + moved.scale(share), velocity: @velocity + gained.scale(share) }
}

// Adds up a rate over the whole path, by Simpson's rule.
fn Motion.total(self, path: [State], rate: fn(State) -> F64) -> F64 {
  var sum = 0.0
  for at in 0..steps by 2 {
    sum += rate(path[at]) + 4.0 * rate(path[at + 1]) + rate(path[at + 2])
  }

  sum * @duration / F64(3 * steps)
}

// Lets the motion go on, and times it from one turning back to the next. A swing has to stay well
// below the horizontal, or it would seem to turn back more often.
fn Motion.period(self, from: State) -> F64 {
  var state = from, turns = List<F64>()
  for step in 0..100 * steps {
    before = state.velocity.dot(from.velocity)
    state = @after(state)
    now = state.velocity.dot(from.velocity)
    if before > 0.0 and now <= 0.0 { turns.push(F64(step) + before / (before - now)) }
    if turns is [first, second] { return (second - first) * @duration / F64(steps) }
  }

  panic("the motion doesn't repeat")
}

// As in a textbook, a vector's size is negative if it points straight against the motion.
fn State.size_of(self, vector: Vector) -> F64 {
  is_against = vector.normalize_or_zero().dot(unit(@velocity)) < -0.999_999
  if is_against { -vector.length() } else { vector.length() }
}

// Forces that cancel leave the last digit or two of the weight, which no scale would read.
fn without_rounding(force: F64) -> F64 {
  if force.abs() < 1e-14 * mass * gravity { 0.0 } else { force }
}

pub fn Motion.measure(self) -> Readings {
  var path: List<State> = [State { position: @start, velocity: @launch }]
  for at in 0..steps { path.push(@after(path[at])) }
  end = path[steps]
  force = without_rounding(end.size_of(@net_force(end)))
  work = @total(path, state => @net_force(state).dot(state.velocity))
  var readings: Readings = Map.of_pairs([
    ("mass", mass),
    ("gravity", gravity),
    ("gravitational constant", gravitational_constant),
    ("time", @duration),
    ("initial speed", @launch.length()),
    ("speed", end.velocity.length()),
    ("distance", @total(path, state => state.velocity.length())),
    ("net force", force),
    ("acceleration", force / mass),
    ("weight", @weight(end).length()),
    ("work", work),
    ("power", work / @duration),
    ("kinetic energy", mass * end.velocity.length_squared() / 2.0),
    ("potential energy", @total(path, state => @weight(state).dot(state.velocity))),
    ("momentum", mass * end.velocity.length()),
    ("impulse", end.size_of((end.velocity - @launch).scale(mass))),
  ])

  // In orbit there's no one way that's down.
  if @setting is not :orbit(_) { readings["height"] = @start.z - end.position.z }
  for (name, value) in @measure_setting(end) { readings[name] = value }
  readings
}

fn Motion.measure_setting(self, end: State) -> List<(Text, F64)> {
  support = @support(end)
  reach = end.position.length()
  match @setting {
    :open_air => []
    :surface(drop, grip) => [("slope angle", drop.abs().atan())] + contact(support, grip)
    :pendulum => [("pendulum length", reach), ("tension", support), ("period", @period(end))]
    :tethered(grip) => [("radius", reach), ("tension", support)]
      + contact(mass * gravity, grip)
      + if grip == 0.0 { [("period", @period(end))] } else { [] }
    :orbit(central_mass) => [
      ("radius", reach),
      ("central mass", central_mass),
      ("period", @period(end)),
    ]
    :spring(stiffness, slack_length) => [
      ("spring constant", stiffness),
      ("stretch", reach - slack_length),
      ("tension", support),
      ("spring energy", support / 2.0 * (reach - slack_length)),  // Its mean pull, as it stretched.
      ("period", @period(end)),
    ]
  }
}

fn contact(normal_force: F64, grip: F64) -> List<(Text, F64)> {
  [
    ("normal force", normal_force),
    ("friction coefficient", grip),
    ("friction force", grip * normal_force),
  ]
}

test "it gets the answers that are known" {
  drop = Motion { setting: :open_air, duration: 1.0 }.measure()
  expect drop.get("height")?.to_fixed(6) == "4.905000"

  // The pendulum of a longcase clock ticks once a second.
  clock = Motion { setting: :pendulum, start: vec3(-0.001, 0.0, -0.994) }.measure()
  expect clock.get("period")?.to_fixed(3) == "2.000"

  // A swing from 60° takes 7.3% longer, and no first-year formula says so.
  swing = Motion { setting: :pendulum, start: vec3(-0.8608, 0.0, -0.497) }.measure()
  expect swing.get("period")?.to_fixed(3) == "2.146"
}
