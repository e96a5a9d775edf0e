// What the screen says about a flagged formula, wherever it's shown.
import ./book { Book }
import ./books { book_of }
import ./screens { down, home, roomy, screen_after }
import ./terms { Letter, Term }

// These go to the first formula's row, and to its page.
const to_row = "\t\t"
const to_page = "\t\t\r"

const ratio = "(V / V0)^γ"

fn gas_book(equations: [Text]) -> Book {
  book_of(["P Pa", "P0 Pa", "V m³", "V0 m³", "γ"], equations)
}

test "a true law with a letter in a power can't be checked, and its page suggests a ratio" {
  book = gas_book(["P V^γ = P0 V0^γ"])
  expect screen_after(to_row, roomy, book).contains("flagged: can't be checked")
  expect not screen_after(to_row, roomy, book).contains("doesn't balance")
  expect screen_after(to_page, roomy, book).contains(ratio)
}

test "a misprint still doesn't balance" {
  book = gas_book(["P = V"])
  expect screen_after(to_row, roomy, book).contains("flagged: doesn't balance")
  expect not screen_after(to_page, roomy, book).contains(ratio)
}

test "neither is in a chain, but the ratio is" {
  book = gas_book(["P V^γ = P0 V0^γ", "P = V", "P / P0 = (V0 / V)^γ"])
  page = "{down} ".repeat(4) + "{home}\r"
  expect screen_after(page, roomy, book).contains("1. P / P0 = (V0 / V)^γ")
  expect screen_after("{page}n", roomy, book).contains("No other chain was found")
}

test "the help has both kinds of flag" {
  help = screen_after("?", roomy, gas_book(["P = P0"]))
  expect help.contains("don't balance") and help.contains("can't be checked")
}

// Returns what's said of a book's one formula, once its row, the line below the lists, its page and
// its first quantity's page are seen to agree.
fn verdict(book: Book) -> Text {
  drawn = [to_row, to_page, "{to_page}\r"].map(keys => screen_after(keys, roomy, book))
  said =
    ["doesn't balance", "can't be checked"].filter(words => drawn.any(one => one.contains(words)))
  expect said.size <= 1
    and said.all(words => drawn[0].count(words) == 2 and drawn[2].contains(words))
  said.first() else "balanced"
}

fn check_flag(a: Term, right: Term) {
  left = Term.times(:letter(:n), a)
  equation = "{left.written()} = {right.written()}"
  letters = Letter.all.map(one => "{one.name} m^{one.metre} kg^{one.kilogram} s^{one.second}")
  book = book_of(letters, [equation])
  said = verdict(book)
  has_letter_power = equation.contains("^(n ")
  has_other_power = equation.contains("^pi") or equation.contains("^(1/0)")
  expect (said == "balanced") == terms.survives(left, right, :units)
  if said == "doesn't balance" {
    expect [0.0, 1.0, 1.4].all(power => not terms.survives(left, right, :units_with_power(power)))
  }

  if said == "can't be checked" { expect has_letter_power or has_other_power }
  if screen_after(to_page, roomy, book).contains(ratio) {
    expect said == "can't be checked" and has_letter_power
  } else {
    expect said != "can't be checked" or has_other_power
  }
}

test "only what balances for no value of its powers is said not to balance" (a: Term, b: Term) {
  check_flag(a, each(a, b))
}

test "and so it is for every operation on a length or a pure number" {
  base = each(Term.letter(:x), :letter(:n))
  for term in base.operations(each(Term.letter(:t), :number(:half))) {
    for other in [term, base] { check_flag(term, other) }
  }
}

test "a ratio is suggested for a letter anywhere in a power, and for nothing else" {
  (power, is_suggested) = each(
    ("V^(1/γ)", true),
    ("V^(1 - γ)", true),
    ("V^(2^γ)", true),
    ("V^(γ²)", true),
    ("V^sqrt(γ)", true),
    ("V^(99999999999 γ)", true),
    ("V^sqrt(2)", false),
    ("(γ V)^pi", false),
    ("(V^99999)^99999", false),
  )

  book = gas_book(["P {power} = P0 {power}"])
  expect verdict(book) == "can't be checked"
  expect screen_after(to_page, roomy, book).contains(ratio) == is_suggested
}
