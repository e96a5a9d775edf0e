fn complaint(text: Str) -> Text {
  _ = parse_equation(text) catch e { return e.message }
  "none"
}

test "powers bind tighter than products, and products than sums" {
  expect parse("u t - a t^2") == :sum([
    :product([:symbol("u"), :symbol("t")]),
    :negated(:product([:symbol("a"), :power(:symbol("t"), :number("2"))])),
  ])
  expect parse("a / b / c")
    == :product([:symbol("a"), :inverse(:symbol("b")), :inverse(:symbol("c"))])
  expect parse("2 pi sqrt(L)") == :product([:number("2"), :pi, :call(:sqrt, :symbol("L"))])
}

test "printed notation means the same as typed notation" {
  expect parse("½ m·v² − π × √(x) r⁻¹²") == parse("0.5 m * v^2 - pi * sqrt(x) r^-12")
}

test "an equation knows where its symbols are written" {
  equation = parse_equation("Δx = v₀ t + sin(θ_1) t f'")
  expect equation.letters() == ["Δx", "v₀", "t", "θ_1", "f'"] and equation.mentions.size == 6
  for mention in equation.mentions {
    expect equation.text[mention.start..mention.end] == mention.letter
  }
}

test "a product after a division is refused, unless it follows a plain fraction" {
  expect complaint("c = Q / m T").contains("ambiguous")
  expect complaint("f = w / 2 pi").contains("ambiguous")
  expect complaint("K = 1/2 m v^2") == "none" and complaint("c = Q / m * T") == "none"
}

test "so is one with a dot, and a fraction that runs into a letter" {
  expect complaint(each("h = U / m·g", "f = 1/2L √(T / μ)")).contains("ambiguous")
  expect complaint(each("K = 1/2·m·v²", "a = F·t / (m·t)", "v = s / t × 2")) == "none"
}

test "what's written close up to a divisor is never put above the line" {
  above = each("1", "a", "2 a", "a²")
  below = each("2", "0.5", "b", "b²", "(b + c)", "√(b)")
  next = each("c", "π", "(c + d)", "√(c)", "sin(c)")

  // A dot after a plain fraction, as in `1/2·m`, is as clear as a space.
  sign = if above == "1" and below is "2" | "0.5" { "" } else { each("", "·") }
  expect parse("{above}/({below}{sign}{next})") is :product([.., :inverse(_)])
  found = parse("{above}/{below}{sign}{next}") catch _ { return }
  expect found is :product([.., :inverse(_)])
}

test "a mistake says what was expected" {
  expect complaint("v") == "expected = but found the end"
  expect complaint("v = ") == "expected a symbol or a number but found the end"
  expect complaint("v = (a") == "expected ) but found the end"
  expect complaint("a = b = c") == "expected the end but found ="
  expect complaint("a = sin x") == "expected ( but found x"
  expect complaint("a = 2.x") == "expected a digit but found x"
  expect complaint("a = b⁻") == "expected a raised digit but found the end"
  expect complaint("a = " + each("(", "b^", "sqrt(").repeat(5000)) == "it's nested too deeply"
}

test "only one whole word that isn't reserved is a symbol" {
  expect is_symbol(each("v", "x_0", "Δt", "f′"))
  expect not is_symbol(each("", "pi", "sin", "a b", "2a", "(a)", "a²"))
}

test "any text is read or refused" (text: Text) { _ = complaint("a = {text}") }
