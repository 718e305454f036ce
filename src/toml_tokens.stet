// Reads TOML's smallest parts: strings, names, bare values, and the space between them.
import ./escapes
import ./meanings
import ./splice { Span }
import ./text_lines { blank }
import ./toml_words { Standard }

pub data Malformed {}

// `standard` is what it takes to read the text so far.
pub data Scanner { text: [u8], at: Size, standard: Standard = :v1_0 }

pub fn Scanner.needs(edit self, standard: Standard) {
  if Int(standard) > Int(@standard) { @standard = standard }
}

// One part of a dotted name.
pub data Name { span: Span, meaning: List<u8> }

// Where the comma after a value in an inline table is, if it has one.
pub fn comma_after(text: [u8], value_end: Size) -> Size? {
  var scanner = Scanner { text, at: value_end }
  scanner.skip_lines()
  if scanner.eat(",") { scanner.at - 1 } else { none }
}

// Skips the blanks on this line, and returns the new position.
pub fn Scanner.skip_blanks(edit self) -> Size {
  @at = @text.skip(@at, blank)
  @at
}

pub fn Scanner.is_at(edit self, mark: Str) -> Bool {
  at = @skip_blanks()
  @text[at..].starts_with(mark)
}

pub fn Scanner.eat(edit self, mark: Str) -> Bool {
  is_there = @is_at(mark)
  if is_there { @at += mark.size }
  is_there
}

pub fn Scanner.demand(edit self, mark: Str) {
  if not @eat(mark) { fail Malformed {} }
}

// Goes on to the next line, if this one has no more than a comment left.
pub fn Scanner.eat_line_end(edit self) -> Bool {
  is_over = @is_at("#") or @is_at("\n") or @is_at("\r\n") or @at == @text.size
  if is_over { @at = text_lines.next_line(@text, @at) }
  is_over
}

// Skips white space and comments.
pub fn Scanner.skip_lines(edit self) {
  while @at < @text.size and @eat_line_end() {}
}

const name_bytes = ascii_set_where(c => c is 'a'..='z' | 'A'..='Z' | '0'..='9' | '_' | '-')

pub fn Scanner.read_dotted_name(edit self) -> List<Name> {
  var names: List<Name> = [@read_name()]
  while @eat(".") { names.push(@read_name()) }
  names
}

fn Scanner.read_name(edit self) -> Name {
  from = @skip_blanks()
  content = if @is_at_string() {
    @read_quoted(1)
  } else {
    @at = @text.skip(from, name_bytes)
    copy @text[from..@at]
  }

  if @at == from { fail Malformed {} }
  Name { span: Span { from, end: @at }, meaning: meanings.string(content) }
}

const bare_ends = ascii_set(",[]\{}#\"'\r\n")

// Reads a number, a boolean or a date.
pub fn Scanner.read_bare(edit self) -> Span {
  from = @skip_blanks()
  rest = @text[from..]
  @at += rest[..rest.find_in(bare_ends) else rest.size].trim_end().size
  @needs(toml_words.standard_of(@text[from..@at]))
  Span { from, end: @at }
}

pub fn Scanner.is_at_string(edit self) -> Bool { @is_at("\"") or @is_at("'") }

// Returns what the string holds.
pub fn Scanner.read_string(edit self) -> List<u8> {
  is_long = @is_at(`"""`) or @is_at("'''")
  @read_quoted(if is_long { 3 } else { 1 })
}

fn Scanner.read_quoted(edit self, quotes: Size) -> List<u8> {
  quote = @text[@at]
  closing = List.filled(quotes, quote)
  is_long = quotes > 1
  @at += quotes
  if is_long { _ = @eat_newline() }

  var content = List<u8>()
  loop {
    byte = @text.get(@at) else fail Malformed {}

    // A long string may end with two quotes of its own, just before the three that close it.
    if is_long and @text[@at..].starts_with([quote; 6]) { @needs(:invalid) }
    if @text[@at..].starts_with(closing) and not (is_long and @text.get(@at + 3) == quote) {
      @at += quotes
      return content
    }

    if @eat_newline() {
      if not is_long { fail Malformed {} }
      content.push('\n')
    } else if byte == '\\' and quote == '"' {
      @at += 1
      content += @read_escape(is_long)
    } else {
      @at += 1
      content.push(byte)
    }
  }
}

fn Scanner.eat_newline(edit self) -> Bool {
  if @text[@at..].starts_with("\r\n") { @at += 1 }
  is_there = @text.get(@at) == '\n'
  if is_there { @at += 1 }
  is_there
}

const white_space = ascii_set(" \t\r\n")

fn Scanner.read_escape(edit self, is_long: Bool) -> List<u8> {
  // A backslash at the end of a line takes out the white space after it.
  next_word = @text.skip(@at, white_space)
  if is_long and @text[@at..next_word].has('\n') {
    @at = next_word
    return []
  }

  (char, size) = escapes.read(@text[@at..], `btnfr"\uUex`) else fail Malformed {}
  if @text[@at] is 'e' | 'x' { @needs(:v1_1) }
  @at += size
  char
}
