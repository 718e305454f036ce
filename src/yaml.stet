// Reads YAML's block mappings. Each mapping is a group, and anything else is one value, even a
// list.
import ./document { Document, Entry, Key, key_below, top }
import ./meanings
import ./splice { Span }
import ./text_lines { Line, blank }
import ./yaml_scalars
import ./yaml_values

// A mapping whose members are being read. The first of them sets `indent`.
data Open { key: Key, indent: Int }

const deepest = 100  // A file that's deeper is compared by lines.

// Returns none unless the text is one block mapping. `added` is the size of the ending that its
// last line was given for reading, which isn't part of a block of text.
pub fn parse(text: [u8], added: Size = 0) -> Document? {
  lines = text_lines.split(text)
  var parsed = Document.new(copy text), at = next_content(text, lines, 0)
  if lines.get(at)?.content.of(text) == "---".bytes { at = next_content(text, lines, at + 1) }

  var open: List<Open> = [Open { key: top, indent: lines.get(at)?.indent() else 0 }]
  while lines.get(at) is some(line) {
    open.retain(mapping => mapping.indent <= line.indent())
    parent = try open.last()
    if parent.indent != line.indent() or open.size > deepest { return none }

    colon = try colon_of(text, line)
    name = text_lines.trimmed(text, Span { from: line.content.from, end: colon })
    key = key_below(parent.key, yaml_values.meaning_of_name(name.of(text)))
    rest = text_lines.trimmed(text, Span { from: colon + 1, end: line.content.end })
    inline = text_lines.without_comment(text, rest, needs_space: false)
    next = next_content(text, lines, at + 1)
    has_more = lines.get(next) is some(below) and belongs_to(text, below, line)
    if inline.is_empty() and (not has_more or colon_of(text, lines[next]) is not none) {
      body = Span { from: line.content.from, end: colon + 1 }

      // A name with nothing after it is null, which isn't the same as {}.
      meaning = if has_more { none } else { yaml_scalars.plain("") }
      parsed.add(key, Entry {
        value: none,
        meaning,
        lines: line.whole,
        body,
        written: Span.at(colon + 1),
        name,
      })

      if has_more { open.push(Open { key, indent: lines[next].indent() }) }
      at = next
    } else {
      (meaning, last, written) = try read_value(text, lines, at, inline, text.size - added)
      parsed.add(key, Entry { ..setting(text, lines[at..=last], written), meaning, name })
      at = next_content(text, lines, last + 1)
    }
  }

  parsed
}

// Whether the text may end inside a block of text, with no line break. Adding one would change that
// value. This goes by indentation alone, so it's for what `parse` can't read.
pub fn ends_in_block(text: [u8]) -> Bool {
  if text.ends_with("\n") { return false }

  var indent: Int? = none
  for line in reverse text_lines.split(text) {
    content = text_lines.without_comment(text, line.content, needs_space: false).of(text)
    if indent is some(inner) and (content.is_empty() or line.indent() >= inner) { continue }
    if indent is not none and content.words().last()?.first() is '|' | '>' { return true }

    indent = line.whole.of(text).skip(0, " ")
  }

  false
}

const word_ends = ascii_set(" \t\r\n,[]\{}")

// The names of the aliases that have no anchor before them. This goes by words alone, so it also
// has any word of a string or a comment that looks like one.
pub fn loose_aliases(text: [u8]) -> Set<List<u8>> {
  var anchors = Set<List<u8>>(), loose = Set<List<u8>>()
  if not text.has('*') { return loose }

  for word in text.split_where(byte => word_ends.has(byte)) {
    if word.strip_prefix("&") is some(name) { anchors.add(name) }
    if word.strip_prefix("*") is some(name) and not anchors.has(name) { loose.add(name) }
  }

  loose
}

// The index of the first line from `from` on that isn't blank or a comment.
fn next_content(text: [u8], lines: [Line], from: Size) -> Size {
  offset = lines[from..].find_where(line => line.content.of(text).first() is not (none | '#'))
  if offset is some(found) { from + found } else { lines.size }
}

fn is_list_item(content: [u8]) -> Bool { content == "-".bytes or content.starts_with("- ") }

// A list needn't be indented further than its name, and nor need a closing bracket.
fn belongs_to(text: [u8], line: Line, name_line: Line) -> Bool {
  content = line.content.of(text)
  line.indent() > name_line.indent()
    or (line.indent() == name_line.indent()
      and (is_list_item(content) or content.first() is ']' | '}'))
}

// Where the colon after the line's name is, if it begins with one.
fn colon_of(text: [u8], line: Line) -> Size? {
  content = line.content.of(text)
  if is_list_item(content) or content[0] is '[' | '{' | '?' { return none }

  from = if content[0] is '"' | '\'' {
    try text_lines.end_of_quotes(text, line.content.from)
  } else {
    line.content.from
  }

  for at in from..line.content.end {
    if text[at] == '#' and blank.has(text[at - 1]) { return none }
    if text[at] == ':' and (at + 1 == line.content.end or blank.has(text[at + 1])) { return at }
  }

  none
}

// Returns the meaning of the value that's named at `first`, its last line, and its part of the
// first. Returns none if it runs on into lines that aren't indented, which would be mistaken for
// settings.
fn read_value(
  text: [u8],
  lines: [Line],
  first: Size,
  inline: Span,
  file_size: Size,
) -> (List<u8>, Size, Span)? {
  indent = lines[first].indent()
  var last = last_line_of(text, lines, first, with_comments: false)
  limit = lines.get(next_content(text, lines, last + 1))?.whole.from else file_size
  if yaml_values.read(text[..limit], inline.from, indent) is some(reading) {
    while lines[last].whole.end < reading.string_end { last += 1 }

    // `inline` is only a guess, since a quote inside a word opens no string.
    is_one_line = reading.end <= lines[first].content.end
    end = if is_one_line { reading.end } else { inline.end }
    return (reading.meaning, last, Span { ..inline, end })
  }

  if yaml_values.is_left_open(text[..limit], inline.from, indent) { return none }

  may_have_string =
    inline.of(text).first() is '|' | '>' or inline.of(text).any(byte => byte is '"' | '\'')
  if last == first and not may_have_string {
    return (meanings.as_written(inline.of(text)), last, inline)
  }

  // What looks like a comment or spare space here may be part of a string.
  last = last_line_of(text, lines, first, with_comments: true)
  whole = text[inline.from..min(lines[last].whole.end, file_size)]
  may_have_block = whole.has('|') or whole.has('>')
  written = text_lines.with_plain_endings(if may_have_block { whole } else { whole.trim_end() })
  (meanings.as_written(written.replace("\n" + " ".repeat(indent), "\n")), last, inline)
}

// The last line of the value that's named at `first`. `with_comments` takes in the comments after
// it that are indented as a part of it would be.
fn last_line_of(text: [u8], lines: [Line], first: Size, with_comments: Bool) -> Size {
  var last = first
  for at in first + 1..lines.size {
    content = lines[at].content.of(text)
    is_inside = belongs_to(text, lines[at], lines[first])
    if content.is_empty() or (content[0] == '#' and not (with_comments and is_inside)) { continue }
    if not is_inside { break }

    last = at
  }

  last
}

// The later lines are shown without the indentation that they share.
fn setting(text: [u8], lines: [Line], inline: Span) -> Entry {
  later = lines[1..]
  margin = later.filter(line => not line.content.is_empty()).map(line => line.indent()).min() else 0
  var value = copy inline.of(text)
  for line in later {
    value.push('\n')
    if not line.content.is_empty() {
      value.extend(text[line.whole.from + margin..line.content.end])
    }
  }

  end = later.last()?.content.end else inline.end
  Entry {
    value,
    lines: Span { from: lines[0].whole.from, end: lines[lines.size - 1].whole.end },
    body: Span { from: lines[0].content.from, end },
    written: Span { from: inline.from, end },
  }
}
