// Reads JSON, which may have comments and trailing commas. Each object is a group, and an array is
// one value.
import json
import ./document { Document, Entry, Key, key_below, top }
import ./meanings
import ./splice { Span, Splice }
import ./text_lines

type Malformed {}

type Reader { text: [u8], at: Size }

// Returns none if the text isn't an object. A blank one has no settings, and no span for its top.
pub fn parse(text: [u8]) -> Document? {
  var parsed = Document.new(copy text)
  if text.trim().is_empty() { return parsed }

  var reader = Reader { text, at: text_lines.start_of(text) }
  from = reader.skip_space()
  reader.read_group(edit parsed, top) catch _ { return none }
  parsed.end_group(top, Span { from, end: reader.at })
  if reader.skip_space() == text.size { parsed } else { none }
}

// The one setting of a file that's a list.
pub const list_key: Key = key_below(top, "the list")

// Returns none if the text isn't a list. A blank one has no settings.
pub fn parse_list(text: [u8]) -> Document? {
  var parsed = Document.new(copy text)
  if text.trim().is_empty() { return parsed }

  // Our reader takes any word for a value, and [user] is more likely a section's header.
  var reader = Reader { text, at: text_lines.start_of(text) }
  if not reader.is_at('[') or not is_loosely_json(text) { return none }

  from = reader.at
  list = reader.read_value() catch _ { return none }
  written = Span { from, end: reader.at }
  value = text_lines.with_plain_endings(written.of(text))
  parsed.add(list_key, Entry {
    value,
    meaning: list.meaning,
    lines: written,
    body: written,
    written,
  })

  parsed
}

// Whether it's JSON to a reader that also takes comments, trailing commas, NaN and any encoding.
pub fn is_loosely_json(text: [u8]) -> Bool { is_json(json.make_strict(text.utf8_lossy(), :null)) }

// Whether it's JSON by std's specification, with no comments. It may repeat a name.
pub spec fn is_strict(text: [u8]) -> Bool {
  json.is_valid_json_at_any_depth(json.without_bom(text), json.max_size, 100, duplicates: true)
}

pub fn is_json(text: [u8], allow_comments: Bool = false) -> Bool {
  claim if not allow_comments { result == is_strict(text) }

  options = json.Options { allow_comments, allow_duplicates: true, keep_deeper_raw: true }
  _ = json.parse_with(text, options) catch _ { return false }
  true
}

// Whether it begins as an object or a list does.
pub fn begins_with_bracket(text: [u8]) -> Bool {
  var reader = Reader { text, at: text_lines.start_of(text) }
  reader.is_at('{') or reader.is_at('[')
}

pub fn has_trailing_comma(text: [u8]) -> Bool { not trailing_commas(text).is_empty() }

pub fn without_trailing_commas(text: [u8]) -> List<u8> {
  splice.apply(text, trailing_commas(text).map(span => Splice { span }))
}

fn trailing_commas(text: [u8]) -> List<Span> {
  var commas = List<Span>(), reader = Reader { text, at: 0 }
  while reader.skip_space() < text.size {
    from = reader.at
    reader.at = after_byte_or_string(text, from)
    if text[from] == ',' and (reader.is_at(']') or reader.is_at('}')) {
      commas.push(Span { from, end: from + 1 })
    }
  }

  commas
}

// A comment goes with the spaces before it. The line break after one stays.
pub fn without_comments(text: [u8]) -> List<u8> {
  var removals = List<Splice>(), from: Size = 0
  while from < text.size {
    at = text.skip(from, text_lines.blank)
    if at == text.size { break }

    if end_of_comment(text, at) is some(end) {
      removals.push(Splice { span: Span { from, end } })
      from = end
    } else {
      from = after_byte_or_string(text, at)
    }
  }

  splice.apply(text, removals)
}

fn after_byte_or_string(text: [u8], position: Size) -> Size {
  if text[position] != '"' { return position + 1 }

  text_lines.end_of_quotes(text, position) else text.size
}

// Returns none unless a comment begins at `position`.
fn end_of_comment(text: [u8], position: Size) -> Size? {
  rest = text[position..]
  if rest.starts_with("//") { return position + rest.find_or_end('\n') }
  if not rest.starts_with("/*") { return none }

  position + 4 + try rest[2..].find_bytes("*/")
}

// Where the comma after a member's value is, if it has one.
pub fn comma_after(text: [u8], value_end: Size) -> Size? {
  var reader = Reader { text, at: value_end }
  if reader.eat(',') { reader.at - 1 } else { none }
}

// Skips white space and comments, and returns the new position.
fn Reader.skip_space(edit self) -> Size {
  loop {
    if @text.get(@at) is some(byte) and byte.is_space() {
      @at += 1
    } else if end_of_comment(@text, @at) is some(end) {
      @at = end
    } else {
      return @at
    }
  }
}

fn Reader.is_at(edit self, byte: u8) -> Bool {
  at = @skip_space()
  @text.get(at) == byte
}

fn Reader.eat(edit self, byte: u8) -> Bool {
  is_there = @is_at(byte)
  if is_there { @at += 1 }
  is_there
}

// Ends an item of an array or an object, which takes a comma unless it's the last.
fn Reader.end_item(edit self, closing: u8) {
  if not @eat(',') and not @is_at(closing) { fail Malformed {} }
}

// Reads a member's name and colon, and returns the name's span, with its quotes.
fn Reader.read_name(edit self) -> Span {
  if not @is_at('"') { fail Malformed {} }
  name = @read_token()
  if not @eat(':') { fail Malformed {} }
  name
}

const word_bytes = ascii_set_where(c => c is 'a'..='z' | 'A'..='Z' | '0'..='9' | '+' | '-' | '.')

// Reads a string, a number or a word.
fn Reader.read_token(edit self) -> Span {
  from = @skip_space()
  @at = if @text.get(from) == '"' {
    text_lines.end_of_quotes(@text, from) else fail Malformed {}
  } else {
    @text.skip(from, word_bytes)
  }

  if @at == from { fail Malformed {} }
  Span { from, end: @at }
}

fn Reader.read_group(edit self, edit parsed: Document, group: Key) {
  max_depth 100  // A file that's deeper is compared by lines.

  if not @eat('{') { fail Malformed {} }
  while not @eat('}') {
    quoted = @read_name()
    name = Span { from: quoted.from + 1, end: quoted.end - 1 }
    key = key_below(group, meaning_of(quoted.of(@text)))
    from = @skip_space()
    if @is_at('{') {
      parsed.add(key, Entry { value: none, lines: quoted, body: quoted, written: quoted, name })
      @read_group(edit parsed, key)
      parsed.end_group(key, Span { from, end: @at })
    } else {
      Reading { shown, meaning } = @read_value()
      written = Span { from, end: @at }
      body = Span { from: quoted.from, end: @at }
      parsed.add(key, Entry { value: shown, meaning, lines: body, body, written, name })
    }

    @end_item('}')
  }
}

// A value is shown on one line, without its comments.
data Reading { shown: List<u8>, meaning: List<u8> }

fn Reader.read_value(edit self) -> Reading {
  max_depth 100

  var shown = List<List<u8>>()
  if @eat('[') {
    var items = List<List<u8>>()
    while not @eat(']') {
      item = @read_value()
      shown.push(item.shown)
      items.push(item.meaning)
      @end_item(']')
    }

    return Reading {
      shown: concat(["[", shown.join(", ".bytes), "]"]),
      meaning: meanings.list(items),
    }
  }

  if @eat('{') {
    var members = List<(List<u8>, List<u8>)>()
    while not @eat('}') {
      name = @read_name()
      value = @read_value()
      shown.push(concat([name.of(@text), ": ", value.shown]))
      members.push((meaning_of(name.of(@text)), value.meaning))
      @end_item('}')
    }

    return Reading {
      shown: concat(["\{", shown.sorted().join(", ".bytes), "}"]),
      meaning: meanings.mapping(members),
    }
  }

  token = @read_token()
  Reading { shown: copy token.of(@text), meaning: meaning_of(token.of(@text)) }
}

fn meaning_of(token: [u8]) -> List<u8> {
  if token[0] != '"' { return meanings.as_written(token) }
  if not token.has('\\') { return meanings.string(token[1..token.size - 1]) }

  // Unquoting would make all the halves of surrogate pairs alike.
  if token.utf8() is some(quoted)
      and not json.has_lone_surrogate(token)
      and json.unquote(quoted) is some(content) {
    return meanings.string(content)
  }

  meanings.as_written(token)
}
