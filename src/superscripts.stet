// Reads and writes raised digits, as in `m²` or `10⁻¹¹`.
import scan { Scanner }

const digits = ['⁰', '¹', '²', '³', '⁴', '⁵', '⁶', '⁷', '⁸', '⁹']

// Reads any digits such as "¹²", and returns them as "12".
pub fn eat_digits(edit input: Scanner) -> Text {
  var plain = ""
  for raised in input.eat_chars_while(char => digits.has(char)).chars {
    plain.add_int(digits.find(raised) else panic("it's a raised digit"))
  }

  plain
}

pub fn write(number: Int) -> Text {
  var text = if number < 0 { "⁻" } else { "" }
  for digit in "{number.abs()}".bytes { text.push_char(digits[digit - '0']) }
  text
}
