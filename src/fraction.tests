test "decimals are read exactly" {
  expect from_decimal("0.5") == half and from_decimal("1.000000000000000000000000") == one
  expect from_decimal("0.0") == zero and from_decimal("120") == whole(120)
  expect from_decimal("1.25") == reduce(5, 4)
}

// The proof of balancing trusts this.
test "so is any decimal, with or without spare zeros" (before: u8, after: u16) {
  text = "{each("", "00")}{before}.{after.zero_pad(5)}{each("", "000")}"
  expect from_decimal(text) == reduce(Int(before) * 100_000 + after, 100_000)
}

test "a result that doesn't fit is refused, and not rounded" {
  expect from_decimal("99999999999999999999") fails TooLarge {}
  expect from_decimal("0.0000000000000000000001") fails TooLarge {}
  expect whole(1 << 16).times(whole(1 << 15)) fails TooLarge {}
}

test "equal values are equal, however they were reached" (a: i8, b: i8, c: u8) {
  bottom = Int(c) + 1
  expect reduce(a, bottom).plus(reduce(b, bottom)) == reduce(Int(a) + b, bottom)
  expect reduce(a, bottom).times(whole(bottom)) == whole(a)
  expect reduce(a, bottom).plus(reduce(a, bottom).negated()) == zero
  if reduce(a, bottom).reciprocal() is some(inverse) {
    expect inverse.times(reduce(a, bottom)) == one
  } else {
    expect a == 0
  }
}

test "powers are written as exponents" {
  expect [one, whole(2), whole(-10), half.negated()].map(power => power.as_exponent())
    == ["", "²", "⁻¹⁰", "^(-1/2)"]
}
