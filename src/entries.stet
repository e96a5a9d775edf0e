// Splits a book's text into entries. A line such as `formula: Weight` begins one, and lines such as
// `equation: W = m g` fill it in.
import unicode

pub data BookError { line: Int, message: Text }

pub table Kind | fields: Str {
  title        | ""
  quantity     | "symbol unit meaning value least greatest"
  assumption   | "meaning conflicts implies"
  formula      | "equation where assumes unless note"
}

// What follows a colon, and the number of its line.
pub data Field { text: Text, line: Int }

pub data Entry { kind: Kind, name: Field, fields: Map<Text, Field> = Map() }

pub fn Field.error(self, message: Str) -> BookError { BookError { line: @line, message } }

pub fn Entry.required(self, key: Str) -> Field {
  @fields.get(key) else fail @name.error("this {@kind.name} needs a line that begins `{key}:`")
}

pub fn Entry.optional(self, key: Str) -> Text? { @fields.get(key)?.text }

// Returns the parts of a field that has commas between them, or nothing if the field is left out.
pub fn Entry.items(self, key: Str) -> List<Field> {
  field = @fields.get(key) else return []
  field.text.split(',').map(item => Field { text: unicode.trim(item), line: field.line })
}

// Spells each letter one way, so that a letter that quantities share is seen to be shared.
// Unicode's own form for that keeps the micro sign apart from mu, and its looser one would turn v²
// into v2.
pub fn standard_spelling(text: Str) -> Text { unicode.nfc(text).replace("\u{b5}", "\u{3bc}") }

pub fn parse(text: Str) -> List<Entry> {
  var entries = List<Entry>()
  for index, padded in text.trim_prefix("\u{feff}").lines() {
    line = standard_spelling(unicode.trim(padded))
    if line.is_empty() or line.starts_with("#") { continue }

    (before, after) = line.cut(':')
    key = unicode.trim(before)
    field = Field { text: unicode.trim(after else ""), line: index + 1 }
    if field.text.is_empty() { fail field.error("expected a word, a colon and some text") }

    if Kind.from_name(key) is some(kind) {
      entries.push(Entry { kind, name: field })
    } else {
      if entries.is_empty() {
        fail field.error("expected title, quantity, assumption or formula")
      }

      entries[entries.size - 1].add(key, field)
    }
  }

  entries
}

fn Entry.add(edit self, key: Str, field: Field) {
  if not @kind.fields.words().has(key) { fail field.error("this {@kind.name} can't have `{key}:`") }
  if @fields.has(key) { fail field.error("this {@kind.name} already has `{key}:`") }
  @fields[key] = field
}

test "entries keep their fields and their line numbers" {
  entries = parse("\u{feff}# Ours\r\n\r\nformula: F\r\n  note: a: b\r\nassumes : x , y\r\ntitle: T")
  expect entries.map(entry => (entry.kind, entry.name.line)) == [(:formula, 3), (:title, 6)]
  expect entries[0].required("note") == Field { text: "a: b", line: 4 }
  expect entries[0].items("assumes").map(item => item.text) == ["x", "y"]
  expect entries[0].items("where").is_empty() and entries[0].optional("where") is none
  expect entries[0].required("equation") fails BookError { line: 3, .. }
}

test "a # begins a comment only at the start of a line" {
  entry = parse("formula: F\n  # assumes: x\n  assumes: case #2")[0]
  expect entry.required("assumes").text == "case #2"
}

test "a line that would be lost is refused" {
  expect parse("unit: m") fails BookError { line: 1, .. }
  last = each("F = m a", "note:", "assume: x", "unit: m", "equation: b = c")
  expect parse("formula: F\nequation: a = b\n{last}") fails BookError { line: 3, .. }
}
