# The book that is built in. To start a department's own, copy this file.
title: First-year mechanics

# Quantities

quantity: mass
  symbol: m
  unit: kg
  meaning: How much matter the body has, which is how hard it is to speed up.
  least: 0

quantity: height
  symbol: h
  unit: m
  meaning: How far the body ends up below where it started.

quantity: time
  symbol: t
  unit: s
  meaning: How long the motion lasts.
  least: 0

quantity: speed
  symbol: v
  unit: m/s
  meaning: How fast the body is moving at the end.
  least: 0

quantity: initial speed
  symbol: u
  unit: m/s
  meaning: How fast the body is moving at the start.
  least: 0

quantity: distance
  symbol: s
  unit: m
  meaning: How far the body travels along its path.
  least: 0

quantity: acceleration
  symbol: a
  unit: m/s²
  meaning: How quickly the body's velocity changes.

quantity: net force
  symbol: F
  unit: N
  meaning: The sum of all the forces on the body.

quantity: weight
  symbol: W
  unit: N
  meaning: The pull of gravity on the body.
  least: 0

quantity: normal force
  symbol: N
  unit: N
  meaning: The push of a surface on the body, at right angles to that surface.
  least: 0

quantity: friction force
  symbol: f
  unit: N
  meaning: The force with which a surface resists sliding.
  least: 0

quantity: friction coefficient
  symbol: μ
  unit: 1
  meaning: How rough two surfaces are as they slide over each other.
  least: 0

quantity: slope angle
  symbol: θ
  unit: rad
  meaning: The angle between a slope and the horizontal.
  least: 0
  greatest: 90°

quantity: work
  symbol: W
  unit: J
  meaning: The energy that the net force gives to the body.

quantity: kinetic energy
  symbol: K
  unit: J
  meaning: The energy of the body's motion at the end.
  least: 0

quantity: potential energy
  symbol: U
  unit: J
  meaning: The energy that gravity releases as the body descends.

quantity: power
  symbol: P
  unit: W
  meaning: The average rate at which the net force does work.

quantity: momentum
  symbol: p
  unit: kg m/s
  meaning: How much motion the body has at the end.
  least: 0

quantity: impulse
  symbol: J
  unit: N s
  meaning: The change in the body's momentum.

quantity: radius
  symbol: r
  unit: m
  meaning: The distance from the body to the centre of its circle.
  least: 0

quantity: period
  symbol: T
  unit: s
  meaning: The time for one full turn, swing or vibration.
  least: 0

quantity: frequency
  symbol: f
  unit: Hz
  meaning: How many turns, swings or vibrations there are in a second.
  least: 0

quantity: angular frequency
  symbol: ω
  unit: rad/s
  meaning: The frequency, counted in radians and not in turns.
  least: 0

quantity: pendulum length
  symbol: L
  unit: m
  meaning: The distance from a pendulum's pivot to its bob.
  least: 0

quantity: spring constant
  symbol: k
  unit: N/m
  meaning: How stiff a spring is.
  least: 0

quantity: stretch
  symbol: x
  unit: m
  meaning: How much longer a spring is than when it's slack.

quantity: spring energy
  symbol: E
  unit: J
  meaning: The energy that is stored in a stretched spring.
  least: 0

quantity: tension
  symbol: T
  unit: N
  meaning: The pull along a string or a spring.

quantity: wave speed
  symbol: c
  unit: m/s
  meaning: How fast the crests of a wave travel.
  least: 0

quantity: wavelength
  symbol: λ
  unit: m
  meaning: The distance from one crest of a wave to the next.
  least: 0

quantity: mass per length
  symbol: μ
  unit: kg/m
  meaning: The mass of each metre of a string.
  least: 0

quantity: pressure
  symbol: p
  unit: Pa
  meaning: The force of a liquid on each square metre, above that of the air.
  least: 0

quantity: liquid density
  symbol: ρ
  unit: kg/m³
  meaning: The mass of each cubic metre of a liquid.
  least: 0

quantity: depth
  symbol: h
  unit: m
  meaning: How far a point is below the surface of a liquid.
  least: 0

quantity: displaced volume
  symbol: V
  unit: m³
  meaning: The volume of liquid that the body pushes aside.
  least: 0

quantity: buoyant force
  symbol: B
  unit: N
  meaning: The upward push of a liquid on the body.
  least: 0

quantity: central mass
  symbol: M
  unit: kg
  meaning: The mass of the planet or star that the body orbits.
  least: 0

quantity: gravity
  symbol: g
  unit: m/s²
  meaning: The acceleration of a body that falls freely near the Earth's surface.
  value: 9.81
  least: 0

quantity: gravitational constant
  symbol: G
  unit: N m²/kg²
  meaning: How strongly any two masses attract each other.
  value: 6.674 × 10⁻¹¹
  least: 0

# Assumptions

assumption: no friction
  meaning: Nothing rubs or drags, and only gravity changes the body's speed.
  # It could hold with a steady speed on the level, but a chain would then use both down a slope.
  conflicts: sliding friction, steady speed, mass on a spring

assumption: sliding friction
  meaning: The body slides against a steady friction force, and nothing drives it but gravity.
  conflicts: free fall, in orbit, steady circle, small pendulum, mass on a spring

assumption: starts from rest
  meaning: The body isn't moving at the start.
  conflicts: steady speed, steady circle, in orbit

assumption: constant acceleration
  meaning: The body moves one way along a straight line, and its speed changes steadily.
  conflicts: steady circle, in orbit, small pendulum, mass on a spring

assumption: steady speed
  meaning: The body moves along a straight line, and its speed doesn't change.
  conflicts: constant acceleration, free fall, steady circle, in orbit, small pendulum, mass on a spring

assumption: free fall
  meaning: The body falls straight down, and gravity is the only force on it.
  implies: constant acceleration, no friction
  conflicts: down a slope, steady circle, in orbit, small pendulum, mass on a spring

assumption: down a slope
  meaning: The body slides down a straight slope. Only gravity presses it on, and nothing lifts it.
  conflicts: steady circle, in orbit, small pendulum, mass on a spring

assumption: steady circle
  meaning: The body goes round a circle, and its speed doesn't change.
  conflicts: small pendulum, mass on a spring

assumption: in orbit
  meaning: The body is in a circular orbit around something far heavier.
  implies: steady circle
  conflicts: small pendulum, mass on a spring

assumption: small pendulum
  meaning: The body swings through a small angle on a light string. Nothing damps, drives or lifts it.
  conflicts: mass on a spring

assumption: mass on a spring
  meaning: The body is fixed to a light spring that obeys Hooke's law. Nothing damps or drives its bouncing.

assumption: wave on a string
  meaning: A small wave travels along a taut, even string.
  conflicts: mass on a spring, small pendulum

assumption: still liquid
  meaning: The liquid is at rest, and has the same density throughout.

# Motion

formula: Steady motion
  equation: s = v t
  assumes: steady speed

formula: Speed after a time
  equation: v = u + a t
  assumes: constant acceleration

formula: Distance after a time
  equation: s = u t + ½ a t²
  assumes: constant acceleration

formula: Speed after a distance
  equation: v² = u² + 2 a s
  assumes: constant acceleration

formula: Distance from the average speed
  equation: s = ½ (u + v) t
  assumes: constant acceleration

formula: Speed from rest
  equation: v = a t
  assumes: constant acceleration, starts from rest

formula: Distance from rest
  equation: s = ½ a t²
  assumes: constant acceleration, starts from rest

formula: Acceleration of a fall
  equation: a = g
  assumes: free fall

formula: Speed of a fall
  equation: v = u + g t
  assumes: free fall

formula: Height of a fall
  equation: h = u t + ½ g t²
  where: h = height
  assumes: free fall

formula: Height of a drop
  equation: h = ½ g t²
  where: h = height
  assumes: free fall, starts from rest

formula: Starting from rest
  equation: u = 0
  assumes: starts from rest

formula: No acceleration
  equation: a = 0
  assumes: steady speed

# Forces

formula: Newton's second law
  equation: F = m a

formula: Weight
  equation: W = m g
  where: W = weight
  unless: in orbit

formula: Sliding friction
  equation: f = μ N
  where: f = friction force, μ = friction coefficient
  assumes: sliding friction

formula: Height of a slope
  equation: h = s sin(θ)
  where: h = height
  assumes: down a slope

formula: Normal force on a slope
  equation: N = W cos(θ)
  where: W = weight
  assumes: down a slope

formula: Smooth slope
  equation: a = g sin(θ)
  assumes: down a slope, no friction

formula: Rough slope
  equation: F = W sin(θ) − f
  where: W = weight, f = friction force
  assumes: down a slope, sliding friction

formula: Acceleration on a rough slope
  equation: a = g (sin(θ) − μ cos(θ))
  where: μ = friction coefficient
  assumes: down a slope, sliding friction

# Energy and momentum

formula: Kinetic energy
  equation: K = ½ m v²

formula: Potential energy
  equation: U = m g h
  where: h = height
  unless: in orbit

formula: Energy is conserved
  equation: K = U
  assumes: no friction, starts from rest

formula: Speed after a descent
  equation: v² = u² + 2 g h
  where: h = height
  assumes: no friction
  unless: in orbit

formula: Speed after a descent from rest
  equation: v = √(2 g h)
  where: h = height
  assumes: no friction, starts from rest

formula: Energy lost to friction
  equation: K = U − f s
  where: f = friction force
  assumes: sliding friction, starts from rest

formula: Work of a constant force
  equation: W = F s
  where: W = work
  assumes: constant acceleration

formula: Work and energy
  equation: W = K − ½ m u²
  where: W = work

formula: Work from rest
  equation: W = K
  where: W = work
  assumes: starts from rest

formula: Average power
  equation: P = W / t
  where: W = work

formula: Momentum
  equation: p = m v
  where: p = momentum

formula: Impulse of a constant force
  equation: J = F t
  assumes: constant acceleration

formula: Impulse and momentum
  equation: J = p − m u
  where: p = momentum
  assumes: constant acceleration

# Circles and vibrations

formula: Frequency and period
  equation: f = 1 / T
  where: f = frequency, T = period

formula: Angular frequency
  equation: ω = 2 π f
  where: f = frequency

formula: Speed round a circle
  equation: v = 2 π r / T
  where: T = period
  assumes: steady circle

formula: Centripetal acceleration
  equation: a = v² / r
  assumes: steady circle

formula: Orbital speed
  equation: v = √(G M / r)
  assumes: in orbit

formula: Kepler's third law
  equation: T² = 4 π² r³ / (G M)
  where: T = period
  assumes: in orbit

formula: Weight in orbit
  equation: W = G M m / r²
  where: W = weight
  assumes: in orbit

formula: Pendulum
  equation: T = 2 π √(L / g)
  where: T = period
  assumes: small pendulum

formula: Pendulum, misprinted
  equation: T = 2 π √(g / L)
  where: T = period
  assumes: small pendulum
  note: This one is wrong on purpose, to show how a misprint is flagged.

formula: Hooke's law
  equation: T = k x
  where: T = tension
  assumes: mass on a spring

formula: Energy in a spring
  equation: E = ½ k x²
  assumes: mass on a spring

formula: Bouncing on a spring
  equation: ω = √(k / m)
  assumes: mass on a spring

# Waves and liquids

formula: Wave speed
  equation: c = f λ
  where: f = frequency

formula: Wave on a string
  equation: c = √(T / μ)
  where: T = tension, μ = mass per length
  assumes: wave on a string

formula: Pressure at a depth
  equation: p = ρ g h
  where: p = pressure, h = depth
  assumes: still liquid
  unless: in orbit

formula: Archimedes' principle
  equation: B = ρ V g
  assumes: still liquid
  unless: in orbit
