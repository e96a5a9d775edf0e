// Reads equations as a physicist types them, such as `T = 2 pi sqrt(L / g)` or `K = ½ m v²`.
import scan { Scanner }
import unicode
import ./superscripts

// A difference is kept as a sum with a negated term, and a quotient as a product with an inverse.
pub type Expression =
  | number(Text)
  | pi
  | symbol(Text)
  | negated(Expression)
  | inverse(Expression)
  | sum(List<Expression>)
  | product(List<Expression>)
  | power(Expression, Expression)
  | call(Function, Expression)

pub type Function = sqrt | abs | sin | cos | tan | asin | acos | atan | exp | ln | log

// Where a symbol is written in an equation's text, in bytes.
pub data Mention { letter: Text, start: Size, end: Size }

pub data Equation { text: Text, left: Expression, right: Expression, mentions: List<Mention> }

pub spec fn uses_letter(expression: Expression, letter: Text) -> Bool {
  match expression {
    :number(_) | :pi => false
    :symbol(own) => own == letter
    :negated(inner) | :inverse(inner) | :call(_, inner) => uses_letter(inner, letter)
    :sum(parts) | :product(parts) => any part in parts { uses_letter(part, letter) }
    :power(base, exponent) => uses_letter(base, letter) or uses_letter(exponent, letter)
  }
}

pub spec fn has_letter(equation: Equation, letter: Text) -> Bool {
  uses_letter(equation.left, letter) or uses_letter(equation.right, letter)
}

pub spec fn is_mentioned(mentions: [Mention], letter: Text) -> Bool {
  any mention in mentions { mention.letter == letter }
}

// Reading these expressions added their letters to the mentions, and no others.
spec fn are_noted(before: [Mention], parts: [Expression], after: [Mention]) -> Bool {
  every letter: Text {
    is_mentioned(after, letter)
      == (is_mentioned(before, letter) or any part in parts { uses_letter(part, letter) })
  }
}

pub fn Expression.has_symbol(self) -> Bool {
  match self {
    :number(_) | :pi => false
    :symbol(_) => true
    :negated(inner) | :inverse(inner) | :call(_, inner) => inner.has_symbol()
    :sum(parts) | :product(parts) => parts.any(part => part.has_symbol())
    :power(base, exponent) => base.has_symbol() or exponent.has_symbol()
  }
}

pub data SyntaxError { message: Text }

type Parser { input: Scanner, mentions: List<Mention> = [] }

const digits = ascii_set("0123456789")

pub fn parse_equation(text: Str) -> Equation {
  claim if succeeds { result.text == text }

  // However deep a symbol is in either side, it's among the mentions.
  claim if succeeds {
    every letter: Text {
      is_mentioned(result.mentions, letter) == has_letter(result, letter)
    }
  }

  var parser = Parser { input: scan.new(text) }
  left = parser.outermost_sum()
  if not parser.input.eat_token("=") { fail parser.expected("=") }
  right = parser.outermost_sum()
  parser.finish()
  Equation { text, left, right, mentions: parser.mentions }
}

// Returns an expression, and the symbols in it.
pub fn parse_with_letters(text: Str) -> (Expression, List<Text>) {
  var parser = Parser { input: scan.new(text) }
  expression = parser.outermost_sum()
  parser.finish()
  (expression, parser.mentions.map(mention => mention.letter))
}

fn parse(text: Str) -> Expression { parse_with_letters(text).0 }

// Whether an equation would read all of this as one symbol, as it does v, x_0, Δt and f'.
pub fn is_symbol(text: Str) -> Bool {
  (parse(text) catch _ { return false }) == :symbol(text)
}

// Returns the symbols in the order that they first appear.
pub fn Equation.letters(self) -> List<Text> {
  claim every letter: Text { result.has(letter) == is_mentioned(@mentions, letter) }
  claim result.all_distinct(letter => letter)

  Set.of(@mentions.map(mention => mention.letter)).into_list()
}

fn Parser.outermost_sum(edit self) -> Expression {
  claim if succeeds { are_noted(old @mentions, [result], @mentions) }

  @sum() catch TooDeep {} { fail SyntaxError { message: "it's nested too deeply" } }
}

fn Parser.finish(edit self) {
  if @peek() is not none { fail @expected("the end") }
}

fn Parser.sum(edit self) -> Expression {
  claim if succeeds { are_noted(old @mentions, [result], @mentions) }

  var terms: List<Expression> = [if @eat_minus() { :negated(@product()) } else { @product() }]
  loop {
    invariant are_noted(old @mentions, terms, @mentions)

    if @input.eat_token("+") {
      terms.push(@product())
    } else if @eat_minus() {
      terms.push(:negated(@product()))
    } else {
      return if terms is [only] { only } else { :sum(terms) }
    }
  }
}

fn Parser.product(edit self) -> Expression {
  claim if succeeds { are_noted(old @mentions, [result], @mentions) }

  var factors: List<Expression> = [@power()]
  loop {
    invariant are_noted(old @mentions, factors, @mentions)

    if ["*", "·", "×"].any(sign => @input.eat_token(sign)) {
      factors.push(@power())
    } else if @input.eat_token("/") {
      factors.push(:inverse(@power()))
      if @could_extend_divisor(factors is [:number(_), :inverse(:number(_))]) {
        fail SyntaxError { message: "`a / b c` is ambiguous, so write `a / (b c)` or `a c / b`" }
      }
    } else if @starts_factor() {
      factors.push(@power())
    } else {
      return if factors is [only] { only } else { :product(factors) }
    }
  }
}

// People disagree about `a / b c` and `a / b·c`, so guessing could flag a good formula or pass a
// bad one. Everyone reads `1/2 m` the same way, but not `1/2L`.
fn Parser.could_extend_divisor(edit self, is_plain_fraction: Bool) -> Bool {
  if not is_plain_fraction { return @starts_factor() or @peek() == '·' }
  @starts_factor() and @input.text_since(0).bytes.last() is some(before) and not before.is_space()
}

fn Parser.power(edit self) -> Expression {
  max_depth 100  // Every kind of nesting passes through here.
  claim if succeeds { are_noted(old @mentions, [result], @mentions) }

  base = @atom()
  if @input.eat_token("^") {
    return :power(base, if @eat_minus() { :negated(@power()) } else { @power() })
  }

  is_negative = @input.eat("⁻")
  exponent = superscripts.eat_digits(edit @input)
  if exponent.is_empty() {
    if is_negative { fail @expected("a raised digit") }
    return base
  }

  :power(base, if is_negative { :negated(:number(exponent)) } else { :number(exponent) })
}

fn Parser.atom(edit self) -> Expression {
  claim if succeeds { are_noted(old @mentions, [result], @mentions) }

  if not @starts_factor() { fail @expected("a symbol or a number") }
  if @peek() == '(' { return @bracketed() }
  if @input.eat("½") { return :number("0.5") }
  if @input.eat("√") { return :call(:sqrt, @bracketed()) }

  start = @input.offset()
  if not @input.eat_while(digits).is_empty() {
    if @input.eat(".") and @input.eat_while(digits).is_empty() { fail @expected("a digit") }
    return :number(@input.text_since(start))
  }

  word = @input.eat_chars_while(continues_symbol)
  if word is "pi" | "π" { return :pi }
  if Function.from_name(word) is some(function) { return :call(function, @bracketed()) }
  @mentions.push(Mention { letter: word, start, end: @input.offset() })
  :symbol(word)
}

fn Parser.bracketed(edit self) -> Expression {
  claim if succeeds { are_noted(old @mentions, [result], @mentions) }

  if not @input.eat_token("(") { fail @expected("(") }
  inner = @sum()
  if not @input.eat_token(")") { fail @expected(")") }
  inner
}

fn Parser.eat_minus(edit self) -> Bool { @input.eat_token("-") or @input.eat_token("−") }

// Skips spaces, and returns the character after them.
fn Parser.peek(edit self) -> Char? {
  _ = @input.skip_to_token()
  @input.peek()
}

fn Parser.starts_factor(edit self) -> Bool {
  @peek() is some(next) and (next is '(' | '½' | '√' | '0'..='9' or unicode.is_letter(next))
}

fn continues_symbol(char: Char) -> Bool {
  unicode.is_letter(char) or char is '0'..='9' | '₀'..='₉' | '_' | '\'' | '′'
}

fn Parser.expected(edit self, wanted: Str) -> SyntaxError {
  found = if @peek() is some(next) { "{next}" } else { "the end" }
  SyntaxError { message: "expected {wanted} but found {found}" }
}
