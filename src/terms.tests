// A model of balancing that knows nothing of powers. It changes the size of the metre, the kilogram
// and the second, and sees whether all of an equation's terms change by the same factor.

pub table Letter | metre: Int | kilogram: Int | second: Int {
  x              | 1          | 0             | 0
  m              | 0          | 1             | 0
  t              | 0          | 0             | 1
  v              | 1          | 0             | -1
  g              | 1          | 0             | -2
  n              | 0          | 0             | 0
}

pub table Number | text: Str | is_zero: Bool {
  zero           | "0"       | true
  long_zero      | "00.00"   | true
  half           | "½"       | false
  small          | "0.05"    | false
  ten            | "10"      | false
  decimal        | "2.0"     | false
  pi             | "pi"      | false
}

// The functions that make sense only of a pure number.
pub type Curve = sin | cos | tan | asin | acos | atan | exp | ln | log

pub table Exponent | text: Str    | value: F64? {
  two              | "^2"         | 2.0
  zero             | "^0"         | 0.0
  raised_minus_one | "⁻¹"         | -1.0
  minus_half       | "^-0.5"      | -0.5
  third            | "^(1/3)"     | 1.0 / 3.0
  difference       | "^(2 - 1/2)" | 1.5
  product          | "^(2 * 3/4)" | 1.5
  negative_bottom  | "^(1/(-2))"  | -0.5
  irrational       | "^pi"        | none
  undefined        | "^(1/0)"     | none
}

pub type Term =
  | letter(Letter)
  | number(Number)
  | times(Term, Term)
  | over(Term, Term)
  | plus(Term, Term)
  | minus(Term, Term)
  | negated(Term)
  | root(Term)
  | absolute(Term)
  | applied(Curve, Term)
  | raised(Term, Exponent)
  | to_the_n_times(Term, Term)  // The exponent has a letter in it, so its value isn't known.

// It has only the brackets that a physicist would write, so the parser's precedence is tried too.
pub fn Term.written(self) -> Text {
  match self {
    :letter(letter) => letter.name
    :number(number) => number.text
    :times(a, b) => "{a.as_operand(if a is :over(_, _) { 2 } else { 1 })} {b.as_operand(2)}"
    :over(a, b) => "{a.as_operand(1)} / {b.as_operand(2)}"
    :plus(a, b) => "{a.written()} + {b.as_operand(1)}"
    :minus(a, b) => "{a.written()} - {b.as_operand(1)}"
    :negated(a) => "-{a.as_operand(1)}"
    :root(a) => "sqrt({a.written()})"
    :absolute(a) => "abs({a.written()})"
    :applied(curve, a) => "{curve.name}({a.written()})"
    :raised(a, exponent) => "{a.as_operand(3)}{exponent.text}"
    :to_the_n_times(a, b) => "{a.as_operand(3)}^(n {b.as_operand(2)})"
  }
}

fn Term.as_operand(self, tightness: Int) -> Text {
  own = match self {
    :plus(_, _) | :minus(_, _) | :negated(_) => 0
    :times(_, _) | :over(_, _) => 1
    :raised(_, _) | :to_the_n_times(_, _) => 2
    else => 3
  }

  if own < tightness { "({@written()})" } else { @written() }
}

pub fn Term.is_zero(self) -> Bool {
  match self {
    :number(number) => number.is_zero
    :negated(a) => a.is_zero()
    :plus(a, b) | :minus(a, b) => a.is_zero() and b.is_zero()
    else => false
  }
}

pub type Change =
  | units                  // The three units shrink by 2, 3 and 5.
  | units_with_power(F64)  // So they do, and each exponent that isn't known has this value.
  | doubling(Letter)

// What an exponent that isn't known makes of its base's growth.
fn Change.raise(self, base: F64) -> F64? {
  if is_still(base) { return 0.0 }
  if self is :units_with_power(power) { base * power } else { none }
}

// The logarithm of the factor that a term changes by, or none if it doesn't just change by a
// factor.
pub fn Term.growth(self, change: Change) -> F64? {
  match self {
    :letter(letter) if change is :doubling(doubled) => if letter == doubled {
      2.0.ln()
    } else {
      0.0
    }
    :letter(letter) =>
      (2.0.powi(letter.metre) * 3.0.powi(letter.kilogram) * 5.0.powi(letter.second)).ln()
    :number(_) => 0.0
    :times(a, b) => (try a.growth(change)) + (try b.growth(change))
    :over(a, b) => (try a.growth(change)) - (try b.growth(change))
    :plus(a, b) | :minus(a, b) => {
      if a.is_zero() { return b.growth(change) }
      if b.is_zero() { return a.growth(change) }
      first = try a.growth(change)
      if is_still(first - try b.growth(change)) { first } else { none }
    }
    :negated(a) | :absolute(a) => a.growth(change)
    :root(a) => (try a.growth(change)) / 2.0
    :applied(_, a) => if is_still(try a.growth(change)) { 0.0 } else { none }
    :raised(a, exponent) => {
      base = try a.growth(change)
      if exponent.value is some(power) { base * power } else { change.raise(base) }
    }
    :to_the_n_times(a, b) => {
      exponent = try Term.times(:letter(:n), b).growth(change)
      if is_still(exponent) { change.raise(try a.growth(change)) } else { none }
    }
  }
}

fn is_still(growth: F64) -> Bool { growth.abs() < 1e-9 }

pub fn survives(left: Term, right: Term, change: Change) -> Bool {
  Term.minus(left, right).growth(change) is not none
}

pub fn atoms() -> List<Term> {
  Letter.all.map(letter => Term.letter(letter)) + Number.all.map(number => Term.number(number))
}

// Everything that one operation makes of a term, with `other` as any second operand.
pub fn Term.operations(self, other: Term) -> List<Term> {
  var all: List<Term> = [:negated(self), :root(self), :absolute(self)]
  all += Curve.all.map(curve => Term.applied(curve, self))
  all += Exponent.all.map(exponent => Term.raised(self, exponent))
  for (a, b) in [(self, other), (other, self)] {
    all.append([:times(a, b), :over(a, b), :plus(a, b), :minus(a, b), :to_the_n_times(a, b)])
  }

  all
}
