// The values that a quantity may have, in SI units. Both ends are allowed.
import ./real { Real }

pub data Range { least: Real? = none, greatest: Real? = none }

pub fn Range.has(self, number: Real) -> Bool {
  if @least is some(least) and number.compare(least) < 0 { return false }
  if @greatest is some(greatest) and number.compare(greatest) > 0 { return false }
  true
}
