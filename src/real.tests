fn decimal(digits: Int, power: Int) -> Real { whole(digits).times(power_of_ten(power)) }

fn is_close(number: Real, expected: F64) -> Bool {
  (number.to_float() - expected).abs() <= 1e-14 * expected.abs()
}

test "it agrees with a float" (a: i32, b: i32, power: i8) {
  (x, y) = (decimal(a, power), decimal(b, power))
  (p, q) = (F64.from_decimal(a, power), F64.from_decimal(b, power))
  expect is_close(x.plus(y), F64.from_decimal(Int(a) + Int(b), power))
  expect is_close(x.times(y), p * q) and is_close(x.abs().sqrt(), p.abs().sqrt())
  expect b == 0 or is_close(x.over(y), p / q)
  expect x.compare(y) == (Int(a) - Int(b)).sign()
}

test "rounding leaves nothing where there should be nothing" (a: i32, b: u16, power: i16) {
  (x, y) = (decimal(a, power), decimal(Int(b) + 1, -3))
  expect x.over(y).times(y).minus(x).is_zero()
  expect x.abs().sqrt().raised_to(2).minus(x.abs()).is_zero()
  expect x.over(y).raised_to(7).times(y.raised_to(7)).equals(x.raised_to(7))
}

test "a difference in the 150th digit is kept" {
  tiny = power_of_ten(-each(1, 17, 150))
  expect one.plus(tiny).compare(one) == 1
  expect is_close(one.plus(tiny).minus(one), tiny.to_float())
}

test "a whole number is whole however it was reached" (number: i32, b: u16) {
  by = decimal(Int(b) + 1, -3)
  reached = whole(number).over(by).times(by)
  expect reached.to_int() == Int(number) and reached.floor().to_int() == Int(number)

  above = reached.plus(decimal(4, -1))
  expect above.to_int() is none and above.floor().to_int() == Int(number)
  expect above.nearest_whole().to_int() == Int(number)
}

test "it goes far beyond a float, and fails at its own limit" {
  expect power_of_ten(400).to_float() == F64.infinity() and power_of_ten(-400).to_float() == 0.0
  expect power_of_ten(4000).sqrt().equals(power_of_ten(2000))
  expect power_of_ten(each(-1, 1) * (1 << 60)) fails Overflow {}
}

test "numbers are put in order, once each" (numbers: List<i8>) {
  var expected = numbers.map(number => Int(number)).sorted()
  expected.dedup()
  thirds = numbers.map(number => whole(number).over(whole(3)))
  expect in_order(thirds).filter_map(third => third.times(whole(3)).to_int()) == expected
}
