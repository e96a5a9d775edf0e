// Writes a number to four significant figures. Nothing else in the program rounds that far.
import ./real { Real }
import ./superscripts

// Returns text such as "−0.2", "2400" or "4.224 × 10⁷".
pub fn write(number: Real) -> Text {
  if number.is_zero() { return "0" }

  (digits, power) = leading_digits(number.abs())
  sign = if number.sign() < 0 { "−" } else { "" }
  if -4 <= power < 6 {
    return "{sign}{F64.from_decimal(digits, power - 3).without_exponent()}"
  }

  "{sign}{F64.from_decimal(digits, -3)} × 10{superscripts.write(power)}"
}

// Returns four digits, and the power of ten that the first stands for.
fn leading_digits(size: Real) -> (Int, Int) {
  var scaled = size, power = 0
  while scaled.compare(real.one) < 0 or scaled.compare(real.whole(10)) >= 0 {
    // Four bits are more than a digit, so this closes in without overshooting.
    estimate = (scaled.order() - 1) / 4
    step = if estimate == 0 { scaled.compare(real.one) } else { estimate }
    scaled = scaled.over(real.power_of_ten(step))
    power += step
  }

  digits = scaled.times(real.whole(1000)).nearest_whole().to_int() else panic("it has four digits")
  if digits == 10_000 { (1000, power + 1) } else { (digits, power) }
}

test "a number has four figures, less trailing zeros" {
  for (digits, expected) in [
    ("0.000", "0"),
    ("19.8090", "19.81"),
    ("8.0498", "8.05"),
    ("2400", "2400"),
    ("123456", "123500"),
    ("999949", "999900"),
    ("999950", "1 × 10⁶"),
    ("42240000", "4.224 × 10⁷"),
    ("9.9996", "10"),
    ("0.0001", "0.0001"),
    ("0.00000000006674", "6.674 × 10⁻¹¹"),
  ] {
    expect write(real.from_decimal(digits)) == expected
  }

  expect write(real.from_decimal("0.2").negated()) == "−0.2"
  expect write(real.power_of_ten(each(-1, 1) * 10.pow(15))).starts_with("1 × 10")
}

test "a half rounds away from zero, however it was reached" (leading: u16, divisor: u16) {
  digits = 1000 + Int(leading) % 8999
  by = real.from_decimal("0.{divisor}7")
  tie = real.from_decimal("{digits}.5").over(by).times(by)
  expect write(tie) == "{digits + 1}" and write(tie.negated()) == "−{digits + 1}"
}
