// Turns accepted changes into splices, for JSON.
import ./comma_lists
import ./document { Document, Key, top }
import ./jsonc
import ./selection { Selection }
import ./splice { Span, Splice }
import ./text_lines { indent_at }

pub fn for_file(selection: Selection) -> List<Splice> {
  original = selection.original
  if not original.entry(top).written.is_empty() { return for_object(selection, top) }

  [
    Splice {
      span: Span.at(original.text.size),
      text: concat([value_text(selection, top, ""), "\n"]),
    },
  ]
}

pub fn for_list(selection: Selection) -> List<Splice> {
  list = selection.session.value(jsonc.list_key) else []
  original = selection.original
  match original.entries.get(jsonc.list_key) {
    some(entry) => [Splice { span: entry.written, text: list }]
    none => [Splice { span: Span.at(original.text.size), text: concat([list, "\n"]) }]
  }
}

fn for_object(selection: Selection, object: Key) -> List<Splice> {
  original = selection.original
  members = original.entry(object).members
  var splices = List<Splice>(), last_kept: Key? = none
  for member in members {
    entry = original.entry(member)
    action = selection.action(member)
    if action is not :remove { last_kept = member }
    match action {
      :keep => {}
      :remove =>
        splices += comma_lists.removal(original.text, entry.body, comma_of(original, member), "//")
      :replace => {
        text = value_text(selection, member, indent_at(original.text, entry.body.from))
        splices.push(Splice { span: entry.written, text })
      }
      :edit_members => splices += for_object(selection, member)
    }
  }

  // A member that has become the last loses its comma, unless the last one had a comma too.
  if last_kept is some(kept) and comma_of(original, members[members.size - 1]) is none {
    if comma_of(original, kept) is some(comma) {
      splices.push(Splice { span: Span { from: comma, end: comma + 1 } })
    }
  }

  if selection.additions(object).is_empty() { return splices }

  splices + [insertion(selection, object, needs_comma: last_kept is not none)]
}

fn comma_of(original: Document, member: Key) -> Size? {
  jsonc.comma_after(original.text, original.entry(member).body.end)
}

// New members go first, where they add no comma to another member's line.
fn insertion(selection: Selection, object: Key, needs_comma: Bool) -> Splice {
  original = selection.original
  opening = original.entry(object).written.from
  outer = indent_at(original.text, opening)
  first = original.entry(object).members.first().map(member => original.entry(member).body.from)
  indent = if first is some(from) {
    copy indent_at(original.text, from)
  } else {
    outer + indent_step(selection)
  }

  members = selection.additions(object).map(member => member_text(selection, member, indent))
  comma = if needs_comma { "," } else { "" }
  lines = concat([indent, members.join(concat([",\n", indent])), comma, "\n"])
  next = first else (original.entry(object).written.end - 1)
  if comma_lists.is_line_over(original.text, opening + 1, "//") {
    Splice { span: Span.at(text_lines.next_line(original.text, opening)), text: lines }
  } else if text_lines.is_first_on_line(original.text, next) {
    Splice { span: Span.at(next - indent_at(original.text, next).size), text: lines }
  } else if first is some(from) {
    text = concat([members.join(", ".bytes), if needs_comma { ", " } else { "" }])
    Splice { span: Span.at(from), text }
  } else {
    Splice { span: Span.at(opening + 1), text: concat(["\n", lines, outer]) }
  }
}

// One level of indentation, as the original has it, or else the session.
fn indent_step(selection: Selection) -> [u8] {
  first_indent(selection.original) else first_indent(selection.session) else "  ".bytes
}

fn first_indent(parsed: Document) -> [u8]? {
  from = parsed.entry(try parsed.entry(top).members.first()).body.from
  if text_lines.is_first_on_line(parsed.text, from) { indent_at(parsed.text, from) } else { none }
}

fn member_text(selection: Selection, key: Key, indent: [u8]) -> List<u8> {
  concat(["\"", selection.session.name(key), "\": ", value_text(selection, key, indent)])
}

// The session's value, with only the members that were accepted, for a line with this indentation.
fn value_text(selection: Selection, key: Key, indent: [u8]) -> List<u8> {
  session = selection.session
  entry = session.entry(key)
  if selection.covers(key) {
    written = entry.written.of(session.text)
    if not written.has('\n') { return copy written }

    return written.replace(
      concat(["\n", indent_at(session.text, entry.body.from)]),
      concat(["\n", indent]),
    )
  }

  inner = indent + indent_step(selection)
  members = entry.members.filter(member => selection.brings(member))
  lines = members.map(member => inner + member_text(selection, member, inner))
  concat(["\{\n", lines.join(",\n".bytes), "\n", indent, "}"])
}
