// Finds the lines of a text, which needn't be UTF-8.
import ./splice { Span }

pub const blank = ascii_set(" \t")

// `content` leaves out the indentation, and the white space at the end.
pub data Line { whole: Span, content: Span }

pub fn Line.indent(self) -> Int { @content.from - @whole.from }

const byte_order_mark: [u8] = [0xef, 0xbb, 0xbf]

// Where the first line begins. A byte-order mark belongs to the file, and not to that line.
pub fn start_of(text: [u8]) -> Size {
  if text.starts_with(byte_order_mark) { byte_order_mark.size } else { 0 }
}

pub fn split(text: [u8]) -> List<Line> {
  // The lines follow each other from the start of the text to its end, and each is one whole line.
  claim are_lines(text, result, text.size)

  var lines = List<Line>(), from = start_of(text)
  while from < text.size {
    whole = Span { from, end: next_line(text, from) }
    lines.push(Line { whole, content: trimmed(text, whole) })
    from = whole.end
  }

  lines
}

spec fn are_lines(text: [u8], lines: [Line], end: Int) -> Bool {
  (lines.last()?.whole.end else start_of(text)) == end and every at, line in lines {
    line.whole.from == (if at == 0 { start_of(text) } else { lines[at - 1].whole.end })
      and line.whole.from < line.whole.end <= text.size
      and (line.whole.end == text.size or text[line.whole.end - 1] == '\n')
      and every inside in line.whole.from..line.whole.end - 1 { text[inside] != '\n' }
  }
}

// Where the line after the one at `position` begins, or the end of the text.
pub fn next_line(text: [u8], position: Size) -> Size {
  if text[position..].find('\n') is some(offset) { position + offset + 1 } else { text.size }
}

pub fn trimmed(text: [u8], span: Span) -> Span {
  end = span.from + span.of(text).trim_end().size
  Span { from: end - text[span.from..end].trim_start().size, end }
}

// Returns a value without the comment after it, if it has one. That's a # outside quotes with a
// space before it. Where #ff0000 may be a color, it also needs a space after it.
pub fn without_comment(text: [u8], value: Span, needs_space: Bool) -> Span {
  var at = value.from, quotes = Quotes {}
  while at < value.end {
    if quotes.end_of(text[..value.end], at) is some(end) {
      at = end
      continue
    }

    is_spaced = at + 1 == value.end or blank.has(text[at + 1])
    if text[at] == '#' and at > 0 and blank.has(text[at - 1]) and (is_spaced or not needs_space) {
      return trimmed(text, Span { from: value.from, end: at })
    }

    at += 1
  }

  value
}

// Finds the strings in a text, from left to right. Once a " is left open, each later one on its
// line is escaped, and would be searched from in vain.
pub data Quotes { open_until: Size = 0 }

// Returns the end of the string that begins at `position`, if one does.
pub fn Quotes.end_of(edit self, text: [u8], position: Size) -> Size? {
  quote = text[position]
  if quote is not ('"' | '\'') or (quote == '"' and position < @open_until) { return none }

  end = end_of_quotes(text, position)
  if end is none and quote == '"' { @open_until = next_line(text, position) }
  end
}

// Returns the position after the quote that closes the one at `opening`, if its line has one.
pub fn end_of_quotes(text: [u8], opening: Size) -> Size? {
  quote = text[opening]
  var at = opening + 1
  while at < text.size and text[at] != '\n' {
    if text[at] == quote { return at + 1 }
    at += if text[at] == '\\' and quote == '"' { 2 } else { 1 }
  }

  none
}

pub fn with_plain_endings(text: [u8]) -> List<u8> { text.replace("\r\n", "\n") }

// What a CR before a line break is: part of the ending, which is only layout, or part of the line.
pub type Cr = ending | content

// The text with every line ended by LF alone.
pub fn Cr.plain(self, text: [u8]) -> List<u8> {
  claim if self is :content { result == text }

  if self is :ending { with_plain_endings(text) } else { copy text }
}

pub fn has_both_endings(text: [u8]) -> Bool {
  text.contains("\r\n")
    and any at, byte in text { byte == '\n' and (at == 0 or text[at - 1] != '\r') }
}

// The indentation of the line that `position` is on.
pub fn indent_at(text: [u8], position: Size) -> [u8] {
  from = if text[..position].find_last('\n') is some(ending) { ending + 1 } else { start_of(text) }
  text[from..text.skip(from, blank)]
}

pub fn is_first_on_line(text: [u8], position: Size) -> Bool {
  var from = position
  while from > 0 and blank.has(text[from - 1]) { from -= 1 }
  from == 0 or text[from - 1] == '\n'
}
