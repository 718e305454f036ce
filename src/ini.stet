// Reads files that have a setting to a line: INI and its relatives, such as git's config.
import ./document { Document, Entry, Key, key_below, top }
import ./splice { Span }
import ./text_lines { Line, blank }

pub type Dialect =
  | plain   // name = value, in [sections]
  | git     // the same, but case makes no difference to a name
  | spaced  // name value, with no sections

// What a # after a value begins. To some readers it's a comment, and to others more of the value.
pub type Hash = comment | value

// Returns none unless every line is a setting, a section's header, a comment or blank.
pub fn parse(text: [u8], dialect: Dialect, hash: Hash = :comment) -> Document? {
  var parsed = Document.new(copy text)
  for (key, entry) in try read_entries(text, dialect, hash) { parsed.add(key, entry) }

  // Without an =, a repeated word is a command or begins a block, as in `Host example`.
  if dialect is :spaced and parsed.entries.any((_, entry) => entry.is_ambiguous) { return none }

  parsed
}

// Programs keep or drop comments, but don't write them on a setting that was there. So one that's
// new in the session may well be part of the value. Only to git is it sure not to be.
pub fn has_new_remark(seeded: [u8], session: [u8], dialect: Dialect) -> Bool {
  if dialect is :git or not session.has('#') { return false }

  before = Set.of(remarks(seeded, dialect))
  known = Set.of(before.map(each => copy each.0))
  remarks(session, dialect).any(each => {
    not each.1.is_empty() and known.has(each.0) and not before.has(each)
  })
}

// Each setting, with the comment after its value. That's empty if it has none.
fn remarks(text: [u8], dialect: Dialect) -> List<(Key, List<u8>)> {
  settings_in(text, dialect, :comment)
    .map(((key, entry)) => (copy key, copy text[entry.written.end..entry.lines.end].trim()))
}

// The settings in their order, with every repeat. A text that we can't read has none.
pub fn settings_in(text: [u8], dialect: Dialect, hash: Hash) -> List<(Key, Entry)> {
  var entries = read_entries(text, dialect, hash) else return []
  entries.retain(each => not each.1.is_group())
  entries
}

fn read_entries(text: [u8], dialect: Dialect, hash: Hash) -> List<(Key, Entry)>? {
  var entries = List<(Key, Entry)>(), section = top, unread: Size = 0
  for line in text_lines.split(text) {
    content = line.content.of(text)
    if line.whole.from < unread or content.is_empty() or content[0] is '#' | ';' { continue }

    if content[0] == '[' and dialect is not :spaced {
      header = try read_header(text, line)
      section = key_below(top, dialect.meaning_of(header.body.of(text)))
      entries.push((section, header))
    } else {
      (name, setting) = try read_setting(text, line, dialect, hash)
      unread = setting.lines.end
      entries.push((key_below(section, dialect.meaning_of(name.of(text))), setting))
    }
  }

  entries
}

// The case of a subsection, which is in quotes, counts even to git.
fn Dialect.meaning_of(self, name: [u8]) -> List<u8> {
  if self is not :git { return copy name }

  quote = name.find_or_end('"')
  name[..quote].lower_ascii() + name[quote..]
}

fn read_header(text: [u8], line: Line) -> Entry? {
  body = text_lines.without_comment(text, line.content, needs_space: false)
  if not body.of(text).ends_with("]") or body.of(text).size < 3 { return none }

  Entry { value: none, lines: line.whole, body, written: body, name: body }
}

// What a name can't have outside quotes, since a line with one of these is more likely code.
const code_marks = ascii_set(`(){};&|<>`)

// Returns where the setting's name is, and its entry.
fn read_setting(text: [u8], line: Line, dialect: Dialect, hash: Hash) -> (Span, Entry)? {
  content = line.content.of(text)
  separator = line.content.from + try match dialect {
    :plain | :git => content.find('=')
    :spaced => if line.indent() == 0 { content.find_in(blank) } else { none }
  }

  name = text_lines.trimmed(text, Span { from: line.content.from, end: separator })
  if name.is_empty() or (content[0] != '"' and name.of(text).find_in(code_marks) is not none) {
    return none
  }

  from = text.skip(separator + 1, blank)
  end = try end_of_value(text, from, hash)
  written = Span { from, end }
  if written.of(text).ends_with("\{") { return none }

  entry = Entry {
    value: text_lines.with_plain_endings(written.of(text)),
    lines: Span { from: line.whole.from, end: text_lines.next_line(text, end) },
    body: Span { from: name.from, end },
    written,
    name,
  }

  (name, entry)
}

// A backslash at the end of a line continues the value on the next.
fn end_of_value(text: [u8], from: Size, hash: Hash) -> Size? {
  var at = from
  loop {
    next = text_lines.next_line(text, at)
    rest = text_lines.trimmed(text, Span { from: at, end: next })
    if not rest.of(text).ends_with("\\") {
      if hash is :value { return rest.end }

      return text_lines.without_comment(text, rest, needs_space: true).end
    }

    if next == text.size { return none }
    at = next
  }
}
