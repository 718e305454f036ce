// Turns accepted changes into splices, for the formats in which a setting has its lines to itself.
import ./document { Document, Entry, Key, top }
import ./selection { Selection }
import ./splice { Span, Splice }
import ./text_lines

// Every line and gap has an entry in both versions, so each change is a replacement.
pub fn for_plain_lines(selection: Selection) -> List<Splice> {
  selection.accepted.map(key => Splice {
    span: selection.original.entry(key).lines,
    text: copy selection.session.entry(key).lines.of(selection.session.text),
  })
}

// What shows that a setting is in a group: the header above it, or how far it's indented.
pub type Nesting = sections | indentation

pub fn for_group(selection: Selection, nesting: Nesting, group: Key = top) -> List<Splice> {
  // A group's own additions come last, as they may share a position with those of its last member.
  members = selection.original.entry(group).members
  edits = members.flat_map(member => match selection.action(member) {
    :keep => []
    :remove => removal(selection.original, member)
    :replace => replacement(selection, nesting, member)
    :edit_members => for_group(selection, nesting, member)
  })

  edits + insertions(selection, nesting, group)
}

// The comments in a group stay.
fn removal(original: Document, key: Key) -> List<Splice> {
  entry = original.entry(key)
  [Splice { span: entry.lines }] + entry.members.flat_map(member => removal(original, member))
}

// Where it can, this changes only the value, and keeps the spacing and the comment around it.
fn replacement(selection: Selection, nesting: Nesting, key: Key) -> List<Splice> {
  before = selection.original.entry(key)
  after = selection.session.entry(key)
  if not (is_swappable(before, nesting) and is_swappable(after, nesting)) {
    rewritten = Splice { span: before.lines, text: new_lines(selection, nesting, key) }
    return [rewritten] + before.members.flat_map(member => removal(selection.original, member))
  }

  space = if selection.original.text.get(before.written.end) == '#' { " " } else { "" }
  [Splice { span: before.written, text: concat([after.written.of(selection.session.text), space]) }]
}

// Whether the value means the same wherever it's put.
fn is_swappable(entry: Entry, nesting: Nesting) -> Bool {
  entry.value is some(value) and (nesting is :sections or not value.has('\n'))
}

// Order can matter, so a new setting goes after the one that it follows in the session.
fn insertions(selection: Selection, nesting: Nesting, group: Key) -> List<Splice> {
  original = selection.original
  var splices = List<Splice>(), position = first_position(original, group)
  for member in selection.session.entries.get(group)?.members else [] {
    if original.entries.has(member) { position = end_of(original, member) }
    if not selection.adds(member) { continue }

    // A section goes last, or it would take in the settings after it.
    text = new_lines(selection, nesting, member)
    splices.push(
      if nesting is :sections and selection.session.has_group(member) {
        gap = if original.text.is_empty() and splices.is_empty() { "" } else { "\n" }
        Splice { span: Span.at(original.text.size), text: concat([gap, text]) }
      } else {
        Splice { span: Span.at(position), text }
      }
    )
  }

  splices
}

fn first_position(original: Document, group: Key) -> Size {
  entry = original.entry(group)
  if group != top { return entry.lines.end }

  first = entry.members.first() else return original.text.size
  original.entry(first).lines.from
}

fn end_of(original: Document, key: Key) -> Size {
  entry = original.entry(key)
  if entry.members.last() is some(last) { end_of(original, last) } else { entry.lines.end }
}

// The session's lines for an entry, indented to fit among its neighbors in the original.
fn new_lines(selection: Selection, nesting: Nesting, key: Key) -> List<u8> {
  lines = accepted_lines(selection, key)
  if nesting is :sections { return lines }

  from = indent_of(selection.session, key)
  to = indent_in_original(selection, key)
  text_lines.split(lines).flat_map(line => {
    whole = line.whole.of(lines)

    // In a block of text, a line's spaces count even if it has nothing else.
    spaces = if line.content.is_empty() { whole.skip(0, " ") } else { line.indent() }
    if spaces < from or (spaces == 0 and line.content.is_empty()) { return copy whole }

    concat([" ".repeat(to), whole[from..]])
  })
}

fn accepted_lines(selection: Selection, key: Key) -> List<u8> {
  entry = selection.session.entry(key)
  members = entry.members.filter(member => selection.brings(member))
  own = copy entry.lines.of(selection.session.text)
  own + members.flat_map(member => accepted_lines(selection, member))
}

fn indent_in_original(selection: Selection, key: Key) -> Int {
  group = document.parent_of(key)
  if selection.original.entry(group).members.first() is some(neighbor) {
    return indent_of(selection.original, neighbor)
  }

  step = indent_of(selection.session, key) - indent_of(selection.session, group)
  indent_of(selection.original, group) + step
}

fn indent_of(parsed: Document, key: Key) -> Int {
  entry = parsed.entry(key)
  entry.body.from - entry.lines.from
}
