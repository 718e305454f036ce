// Turns accepted changes into splices, for the formats in which a setting has its lines to itself.
import ./document { Document, Key, top }
import ./selection { Selection }
import ./splice { Span, Splice }

// Every line and gap has an entry in both versions, so each change is a replacement.
pub fn for_plain_lines(selection: Selection) -> List<Splice> {
  selection.accepted.map(key => Splice {
    span: selection.original.entry(key).lines,
    text: copy selection.session.entry(key).lines.of(selection.session.text),
  })
}

pub fn for_group(selection: Selection, group: Key = top) -> List<Splice> {
  // A group's own additions come last, as they may share a position with those of its last member.
  members = selection.original.entry(group).members
  edits = members.flat_map(member => match selection.action(member) {
    :keep => []
    :remove => removal(selection.original, member)
    :replace => replacement(selection, member)
    :edit_members => for_group(selection, member)
  })

  edits + insertions(selection, group)
}

// The comments in a group stay.
fn removal(original: Document, key: Key) -> List<Splice> {
  entry = original.entry(key)
  [Splice { span: entry.lines }] + entry.members.flat_map(member => removal(original, member))
}

// Where it can, this changes only the value, and keeps the spacing and the comment around it.
fn replacement(selection: Selection, key: Key) -> List<Splice> {
  before = selection.original.entry(key)
  after = selection.session.entry(key)
  if before.is_group() or after.is_group() {
    rewritten = Splice { span: Span.at(before.lines.from), text: new_lines(selection, key) }
    return [rewritten] + removal(selection.original, key)
  }

  space = if selection.original.text.get(before.written.end) == '#' { " " } else { "" }
  [Splice { span: before.written, text: concat([after.written.of(selection.session.text), space]) }]
}

// Order can matter, so a new setting goes after the one that it follows in the session.
fn insertions(selection: Selection, group: Key) -> List<Splice> {
  original = selection.original
  var splices = List<Splice>(), position = first_position(original, group)
  for member in selection.session.entries.get(group)?.members else [] {
    if original.entries.has(member) { position = end_of(original, member) }
    if not selection.adds(member) { continue }

    // A section goes last, or it would take in the settings after it.
    splices.push(
      if selection.session.has_group(member) {
        gap = if original.text.is_empty() and splices.is_empty() { "" } else { "\n" }
        Splice {
          span: Span.at(original.text.size),
          text: concat([gap, new_lines(selection, member)]),
        }
      } else {
        Splice { span: Span.at(position), text: new_lines(selection, member) }
      }
    )
  }

  splices
}

fn first_position(original: Document, group: Key) -> Size {
  entry = original.entry(group)
  if group != top { return entry.lines.end }

  if entry.members.first() is some(first) {
    original.entry(first).lines.from
  } else {
    original.text.size
  }
}

fn end_of(original: Document, key: Key) -> Size {
  entry = original.entry(key)
  if entry.members.last() is some(last) { end_of(original, last) } else { entry.lines.end }
}

// The session's lines for an entry, with only the members that were accepted.
fn new_lines(selection: Selection, key: Key) -> List<u8> {
  entry = selection.session.entry(key)
  members = entry.members.filter(member => selection.brings(member))
  concat([
    entry.lines.of(selection.session.text),
    members.flat_map(member => new_lines(selection, member)),
  ])
}
