import math

fn thousandths(count: Int) -> Real { whole(count).over(whole(1000)) }
fn degrees(count: Int) -> Real { whole(count).times(pi).over(whole(180)) }

table with_floats(function: Function, x: F64) -> F64 {
  :sqrt | _ => x.sqrt()
  :abs  | _ => x.abs()
  :sin  | _ => x.sin()
  :cos  | _ => x.cos()
  :tan  | _ => x.tan()
  :asin | _ => x.asin()
  :acos | _ => x.acos()
  :atan | _ => x.atan()
  :exp  | _ => x.exp()
  :ln   | _ => x.ln()
  :log  | _ => x.log10()
}

fn expect_like(found: Real?, expected: F64) {
  expect (found is not none) == expected.is_finite()
  if found is some(number) {
    expect (number.to_float() - expected).abs() <= 1e-13 * expected.abs()
  }
}

// Sixty-fourths are exact as floats.
test "each function agrees with a float's, and is undefined where that is" (count: i16) {
  for function in Function.all {
    for top in [Int(count), Int(count) % 70] {
      found: Real? = apply(function, whole(top).over(whole(64))) catch Undefined {} { none }
      expect_like(found, with_floats(function, F64(top) / 64.0))
    }
  }
}

test "so does a power" (base: i8, quarters: i8) {
  found: Real? = power(whole(base), whole(quarters).over(whole(4))) catch Undefined {} { none }
  is_zero_to_zero = base == 0 and quarters == 0
  expect_like(found, if is_zero_to_zero { F64.nan() } else { F64(base).pow(F64(quarters) / 4.0) })
}

test "the identities hold to every trusted digit" (count: i32) {
  x = thousandths(count)
  expect sin(x).raised_to(2).plus(cos(x).raised_to(2)).equals(one)
  expect ln(exp(x)).equals(x) and apply(:tan, atan(x)).equals(x)
  expect sin(asin(sin(x))).equals(sin(x)) and cos(acos(cos(x))).equals(cos(x))
  expect power(x.abs(), one.over(whole(3))).raised_to(3).equals(x.abs())
}

test "the angles that a student knows are exact" {
  expect pi.to_float() == math.pi
  expect cos(degrees(each(90, -90, 270, 36_090))).is_zero()
  expect sin(degrees(180)).is_zero() and sin(degrees(30)).equals(thousandths(500))
  expect apply(:tan, degrees(45)).equals(one) and acos(sin(degrees(90))).is_zero()
  expect apply(:tan, degrees(90)) fails Undefined {}
  expect apply(:log, whole(1000)).equals(whole(3)) and ln(sin(degrees(90))).is_zero()
}

test "a huge power keeps its sign, and one that's too huge fails" {
  huge = real.power_of_ten(30)
  expect power(whole(-1), huge).equals(one) and power(whole(-1), huge.plus(one)).equals(whole(-1))
  expect power(whole(2), huge) fails Overflow {}
  expect sin(real.power_of_ten(100)) fails Overflow {}
}
