// Reads TOML. Each table is a group, whether it's written with a header, in dotted names or inline,
// and an array is one value.
import ./document { Document, Entry, Form, Key, key_below, top }
import ./meanings
import ./splice { Span }
import ./text_lines
import ./toml_tokens { Malformed, Name, Scanner }
import ./toml_words { Standard }

const deepest = 100  // A file that's deeper is compared by lines.

// Returns none if the text isn't TOML. A name that's defined twice is only ambiguous, and a bare
// value can be any word.
pub fn parse(text: [u8]) -> Document? {
  var parsed = Document.new(copy text), input = Scanner { text, at: text_lines.start_of(text) }
  read_lines(edit input, edit parsed) catch _ { return none }
  parsed
}

// Says whether the text is valid, which `parse` doesn't. Returns none if it's too deep to tell.
pub fn standard_of(text: [u8]) -> Standard? {
  // What's called valid is UTF-8, and has been read with no fault of syntax.
  claim if result is some(:v1_0 | :v1_1) {
    is_utf8(text.replace("\r\n", "\n")) and read_lines returned _
  }

  plain = text_lines.with_plain_endings(text)
  if plain.utf8() is none or plain.any(byte => byte is 0..=8 | 11..=31 | 127) { return :invalid }

  var parsed = Document.new([]), input = Scanner { text, at: text_lines.start_of(text) }
  read_lines(edit input, edit parsed) catch e {
    return match e {
      Malformed(_) => :invalid
      TooDeep(_) => none
    }
  }

  input.standard
}

fn define(edit input: Scanner, edit parsed: Document, key: Key, take entry: Entry) {
  if parsed.entries.has(key) { input.needs(:invalid) }
  parsed.add(key, entry)
}

fn read_lines(edit input: Scanner, edit parsed: Document) {
  var section = top
  while input.at < input.text.size {
    line_start = input.at
    if input.eat_line_end() { continue }

    if input.is_at("[") {
      section = read_header(edit input, edit parsed, line_start)
    } else {
      read_pair(edit input, edit parsed, section, line_start)
    }
  }
}

// The whole of the lines that were just read, with any comment at their end.
fn finish_lines(edit input: Scanner, from: Size) -> Span {
  if not input.eat_line_end() { fail Malformed {} }
  Span { from, end: input.at }
}

// Returns the key of the table that it begins.
fn read_header(edit input: Scanner, edit parsed: Document, line_start: Size) -> Key {
  from = input.at
  is_listed = input.eat("[[")
  if not is_listed { input.demand("[") }
  names = input.read_dotted_name()
  input.demand(if is_listed { "]]" } else { "]" })
  body = Span { from, end: input.at }
  lines = finish_lines(edit input, line_start)

  name = names[names.size - 1]
  key = key_along(edit input, edit parsed, top, names, :implied)
  header = Entry { ..unwritten_table(name, :header), lines, body }
  form = parsed.entries.get(key)?.form
  if is_listed {
    // Its tables are numbered. Those numbers don't say which is meant in another version.
    if form is not :listed {
      define(edit input, edit parsed, key, Entry {
        ..unwritten_table(name, :listed),
        is_ambiguous: true,
      })
    }

    listed = key_below(key, "{parsed.entry(key).members.size}")
    parsed.add(listed, header)
    return listed
  }

  if form is :implied {
    parsed.redefine(key, header)
  } else {
    define(edit input, edit parsed, key, header)
  }

  key
}

// A table that has no text of its own.
fn unwritten_table(name: Name, form: Form) -> Entry {
  start = Span.at(name.span.from)
  Entry { value: none, lines: start, body: start, written: start, name: name.span, form }
}

// Returns the key of a dotted name, having added the tables on the way to it. Those are `:implied`
// by a header, or `:dotted` by a pair.
fn key_along(
  edit input: Scanner,
  edit parsed: Document,
  start: Key,
  names: [Name],
  form: Form,
) -> Key {
  if start.size + names.size > deepest { fail TooDeep {} }

  var key = start
  for name in names[..names.size - 1] {
    key = key_below(key, name.meaning)
    match (form, parsed.entries.get(key)?.form) {
      (_, some(:dotted)) | (:implied, some(:implied | :header)) => {}
      (:implied, some(:listed)) => key = parsed.entry(key).members.last() else panic("it has one")
      (:dotted, some(:implied)) => parsed.redefine(key, unwritten_table(name, form))
      else => define(edit input, edit parsed, key, unwritten_table(name, form))
    }
  }

  key_below(key, names[names.size - 1].meaning)
}

// Reads `name = value`. It has no `line_start` if it's in an inline table.
fn read_pair(edit input: Scanner, edit parsed: Document, parent: Key, line_start: Size?) {
  max_depth 100

  names = input.read_dotted_name()
  name = names[names.size - 1]
  key = key_along(edit input, edit parsed, parent, names, :dotted)
  input.demand("=")
  from = input.skip_blanks()
  is_table = input.is_at("\{")
  meaning: List<u8>? = if is_table {
    define(edit input, edit parsed, key, unwritten_table(name, :inline))
    read_inline_table(edit input, edit parsed, key)
    none
  } else {
    read_value(edit input)
  }

  written = Span { from, end: input.at }
  body = Span { from: names[0].span.from, end: input.at }
  lines = if line_start is some(start) { finish_lines(edit input, start) } else { body }
  entry = Entry { value: none, meaning, lines, body, written, name: name.span }
  if is_table {
    return parsed.redefine(key, Entry { ..entry, form: :inline })
  }

  value = text_lines.with_plain_endings(written.of(input.text))
  define(edit input, edit parsed, key, Entry { ..entry, value })
}

fn read_inline_table(edit input: Scanner, edit parsed: Document, key: Key) {
  input.demand("\{")
  skip_inline_space(edit input)
  while not input.eat("}") {
    read_pair(edit input, edit parsed, key, none)
    skip_inline_space(edit input)
    if input.is_at("}") { continue }

    input.demand(",")
    skip_inline_space(edit input)
    if input.is_at("}") { input.needs(:v1_1) }
  }
}

fn skip_inline_space(edit input: Scanner) {
  if input.eat_line_end() { input.needs(:v1_1) }
  input.skip_lines()
}

// Returns its meaning.
fn read_value(edit input: Scanner) -> List<u8> {
  max_depth 100

  if input.is_at_string() { return meanings.string(input.read_string()) }
  if input.is_at("\{") {
    var inner = Document.new([])
    read_inline_table(edit input, edit inner, top)
    return inner.meaning(top) else panic("it has a top")
  }

  if not input.eat("[") {
    word = input.read_bare()
    return meanings.as_written(word.of(input.text))
  }

  var items = List<List<u8>>()
  input.skip_lines()
  while not input.eat("]") {
    items.push(read_value(edit input))
    input.skip_lines()
    if not input.is_at("]") { input.demand(",") }
    input.skip_lines()
  }

  meanings.list(items)
}
