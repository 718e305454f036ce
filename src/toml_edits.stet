// Turns accepted changes into splices, for TOML. A table keeps the form that the original has for
// it, and a new one has the session's, unless it's inside an inline table.
import ./comma_lists
import ./document { Document, Key, top }
import ./selection { Action, Selection }
import ./splice { Span, Splice }
import ./text_lines
import ./toml_tokens

pub fn for_file(selection: Selection) -> List<Splice> {
  // A section goes last, or it would take in the settings after it.
  end = Span.at(selection.original.text.size)
  var splices = for_table(selection, top)
  for section in added_sections(selection, top) {
    gap = if end.from == 0 and splices.is_empty() { "" } else { "\n" }
    splices.push(Splice { span: end, text: concat([gap, section]) })
  }

  splices
}

// Whether it's written as `name = value`.
fn is_pair(parsed: Document, key: Key) -> Bool { parsed.entry(key).form is :plain | :inline }

// Only a pair's value can be replaced where it is. Anything else is removed, and then added anew.
// So is a table that the session left empty, if the original only has it through its members.
fn action(selection: Selection, key: Key) -> Action {
  (original, session) = (selection.original, selection.session)
  match selection.action(key) {
    :replace if not (is_pair(original, key) and is_pair(session, key)) => :remove
    :edit_members if is_emptied(selection, key) => :remove
    other => other
  }
}

fn is_emptied(selection: Selection, key: Key) -> Bool {
  entry = selection.original.entry(key)
  entry.form is :dotted | :implied
    and selection.session.entries.get(key)?.members.is_empty() == true
    and entry.members.all(member => selection.action(member) is :remove)
}

// Whether the original is to gain this entry of the session.
fn is_new(selection: Selection, key: Key) -> Bool {
  selection.brings(key)
    and (not selection.original.entries.has(key) or action(selection, key) is :remove)
}

// For a table that isn't inline.
fn for_table(selection: Selection, parent: Key) -> List<Splice> {
  original = selection.original
  edits = original.entry(parent).members.flat_map(member => match action(selection, member) {
    :remove => removal(original, member)
    :edit_members if not is_pair(original, member) => for_table(selection, member)
    else => for_pair(selection, member)
  })

  if original.entry(parent).form is :dotted | :implied { return edits }
  if loses_header(selection, parent) {
    return edits + [Splice { span: original.entry(parent).lines }]
  }

  first = first_position(original, parent)
  edits + additions(selection, parent).map(added => Splice {
    span: Span.at(match added.place {
      :first => first
      :before(pair) => original.entry(pair).lines.from
      :after(pair) => original.entry(pair).lines.end
    }),
    text: line_text(selection, added),
  })
}

fn for_pair(selection: Selection, key: Key) -> List<Splice> {
  match action(selection, key) {
    :replace => [
      Splice { span: selection.original.entry(key).written, text: value_text(selection, key) },
    ]
    :edit_members => for_inline_table(selection, key)
    :keep | :remove => []
  }
}

// The comments in a table stay.
fn removal(original: Document, key: Key) -> List<Splice> {
  entry = original.entry(key)
  own: List<Splice> = if entry.lines.is_empty() { [] } else { [Splice { span: entry.lines }] }
  if is_pair(original, key) {
    own
  } else {
    own + entry.members.flat_map(each => removal(original, each))
  }
}

// A header that the session removed goes with its last pair, even if there are tables inside.
fn loses_header(selection: Selection, key: Key) -> Bool {
  selection.session.entries.get(key)?.form is none | some(:implied)
    and not pairs_in(selection.original, key).is_empty()
    and kept_pairs(selection, key).is_empty()
    and additions(selection, key).is_empty()
}

fn first_position(original: Document, parent: Key) -> Size {
  if parent != top { return original.entry(parent).lines.end }

  original.entries
      .filter_map((_, entry) => if entry.lines.is_empty() { none } else { entry.lines.from })
      .min()
    else original.text.size
}

// The pairs that are written in a table, including those with dotted names.
fn pairs_in(parsed: Document, parent: Key) -> List<Key> {
  parsed.entry(parent).members.flat_map(member => match parsed.entry(member).form {
    :plain | :inline => [copy member]
    :dotted => pairs_in(parsed, member)
    :header | :implied | :listed => []
  })
}

fn kept_pairs(selection: Selection, parent: Key) -> List<Key> {
  selection.original.entry(parent).members.flat_map(member => kept_pairs_of(selection, member))
}

fn kept_pairs_of(selection: Selection, member: Key) -> List<Key> {
  if action(selection, member) is :remove { return [] }

  match selection.original.entry(member).form {
    :plain | :inline => [copy member]
    :dotted => kept_pairs(selection, member)
    :header | :implied | :listed => []
  }
}

// Where a new pair goes, among those that the original keeps.
type Place = first | before(Key) | after(Key)

// A new pair, with the dotted name that it has where it goes.
data Addition { key: Key, name: List<u8>, place: Place }

// The pairs that a table of the original gains. Each goes after the one that it follows in the
// session.
fn additions(
  selection: Selection,
  parent: Key,
  is_inline: Bool = false,
  prefix: [u8] = "",
  start: Place = :first,
) -> List<Addition> {
  original = selection.original
  var added = List<Addition>(), place = start
  for member in selection.session.entries.get(parent)?.members else [] {
    if is_new(selection, member) {
      added += new_pairs(selection, member, is_inline, prefix, place)
    } else if original.entries.has(member) {
      kept = kept_pairs_of(selection, member)
      if original.entry(member).form is :dotted {
        inner: Place = if kept.first() is some(pair) { :before(pair) } else { copy place }
        dotted = concat([prefix, original.name(member), "."])
        added += additions(selection, member, is_inline, dotted, inner)
      }

      if kept.last() is some(pair) { place = :after(pair) }
    }
  }

  added
}

// The accepted pairs of an entry that the original doesn't have.
fn new_pairs(
  selection: Selection,
  key: Key,
  is_inline: Bool,
  prefix: [u8],
  place: Place,
) -> List<Addition> {
  session = selection.session
  name = concat([prefix, session.name(key)])
  if session.entry(key).form is :dotted {
    return brought(selection, key).flat_map(member => {
      new_pairs(selection, member, is_inline, concat([name, "."]), place)
    })
  }

  if is_inline or is_pair(session, key) { [Addition { key, name, place: copy place }] } else { [] }
}

fn brought(selection: Selection, parent: Key) -> List<Key> {
  members = selection.session.entries.get(parent)?.members else []
  members.filter(member => selection.brings(member))
}

// The sections that are needed at or below a table of the original. One that's only implied there
// needs a header once it has a pair.
fn added_sections(selection: Selection, parent: Key) -> List<List<u8>> {
  original = selection.original
  form = original.entry(parent).form
  if form is :inline { return [] }

  inner = brought(selection, parent).flat_map(member => {
    if is_new(selection, member) { return new_sections(selection, member) }

    if action(selection, member) is :edit_members { added_sections(selection, member) } else { [] }
  })

  pairs: List<Addition> = if form is :implied { additions(selection, parent) } else { [] }
  if pairs.is_empty() { return inner }

  path = List.filled_by(parent.size, last => original.name(copy parent[..=last])).join(".".bytes)
  [concat(["[", path, "]\n"]) + pairs.flat_map(added => line_text(selection, added))] + inner
}

// The sections of an entry that the original doesn't have.
fn new_sections(selection: Selection, key: Key) -> List<List<u8>> {
  session = selection.session
  if is_pair(session, key) { return [] }

  entry = session.entry(key)
  members = brought(selection, key)
  inner = members.flat_map(member => new_sections(selection, member))
  if entry.form is not :header { return inner }

  pairs = members.flat_map(member => new_pairs(selection, member, false, "", :first))
  if pairs.is_empty() and not inner.is_empty() and not selection.covers(key) { return inner }

  [copy entry.lines.of(session.text) + pairs.flat_map(added => line_text(selection, added))] + inner
}

fn for_inline_table(selection: Selection, parent: Key) -> List<Splice> {
  original = selection.original
  kept = kept_pairs(selection, parent).sorted_by(pair => original.entry(pair).body.from)
  added = additions(selection, parent, is_inline: true)
  first = kept.first() else return refilled(
    original,
    parent,
    added.map(each => pair_text(selection, each.name, each.key)),
  )

  kept.flat_map(pair => for_pair(selection, pair))
    + inline_removals(original, parent, kept)
    + added.map(each => {
      text = pair_text(selection, each.name, each.key)
      match each.place {
        :first => inline_insertion(original, first, text, is_after: false)
        :before(pair) => inline_insertion(original, pair, text, is_after: false)
        :after(pair) => inline_insertion(original, pair, text, is_after: true)
      }
    })
}

// For an inline table that keeps none of its pairs. One that's spread over lines keeps the others.
fn refilled(original: Document, parent: Key, pairs: [List<u8>]) -> List<Splice> {
  written = original.entry(parent).written
  closing = written.end - 1
  bodies = pairs_in(original, parent).map(pair => original.entry(pair).body)
  if not is_spread(original.text, written, bodies) {
    return [Splice { span: written, text: braced(pairs) }]
  }

  indent = text_lines.indent_at(original.text, closing)
  text = pairs.flat_map(pair => if text_lines.is_first_on_line(original.text, closing) {
    concat(["  ", pair, ",\n", indent])
  } else {
    concat([pair, ", "])
  })

  pair_removals(original.text, bodies) + [Splice { span: Span.at(closing), text }]
}

// Whether a part of an inline table has a line break that isn't inside one of its pairs.
fn is_spread(text: [u8], part: Span, bodies: [Span]) -> Bool {
  part.of(text).count(byte => byte == '\n')
    > bodies.sum(body => body.of(text).count(byte => byte == '\n'))
}

// `kept` is in the order of the text, and isn't empty.
fn inline_removals(original: Document, parent: Key, kept: [Key]) -> List<Splice> {
  staying = Set.of(kept)
  gone = pairs_in(original, parent).filter(pair => not staying.has(pair))
  var bodies = gone.map(pair => original.entry(pair).body), splices = List<Splice>()

  // On one line, the last pair can't be left with a comma.
  last_kept = original.entry(kept[kept.size - 1]).body.end
  tail = bodies.filter(body => body.from > last_kept).sorted_by(body => body.from)
  span = Span { from: last_kept, end: tail.last()?.end else last_kept }
  if not tail.is_empty() and not is_spread(original.text, span, tail) {
    splices.push(Splice { span })
    bodies.retain(body => body.from < last_kept)
  }

  splices + pair_removals(original.text, bodies)
}

fn pair_removals(text: [u8], bodies: [Span]) -> List<Splice> {
  bodies.flat_map(
    body => comma_lists.removal(text, body, toml_tokens.comma_after(text, body.end), "#")
  )
}

// If its neighbor begins a line, a new pair gets a line above that, which adds no comma to it.
fn inline_insertion(original: Document, neighbor: Key, pair: [u8], is_after: Bool) -> Splice {
  body = original.entry(neighbor).body
  if text_lines.is_first_on_line(original.text, body.from) {
    indent = text_lines.indent_at(original.text, body.from)
    Splice { span: Span.at(body.from), text: concat([pair, ",\n", indent]) }
  } else if is_after {
    Splice { span: Span.at(body.end), text: concat([", ", pair]) }
  } else {
    Splice { span: Span.at(body.from), text: concat([pair, ", "]) }
  }
}

// A pair that has its own line in the session brings that line's spacing and comment.
fn line_text(selection: Selection, added: Addition) -> List<u8> {
  entry = selection.session.entry(added.key)
  if entry.lines == entry.body {
    return concat([pair_text(selection, added.name, added.key), "\n"])
  }

  text = selection.session.text
  name = entry.name else panic("a pair has a name")
  concat([
    text[entry.lines.from..entry.body.from],
    added.name,
    text[name.end..entry.written.from],
    value_text(selection, added.key),
    text[entry.written.end..entry.lines.end],
  ])
}

fn pair_text(selection: Selection, name: [u8], key: Key) -> List<u8> {
  concat([name, " = ", value_text(selection, key)])
}

// The session's entry as a value, with only the members that were accepted.
fn value_text(selection: Selection, key: Key) -> List<u8> {
  session = selection.session
  entry = session.entry(key)
  if is_pair(session, key) and selection.covers(key) { return copy entry.written.of(session.text) }

  members = brought(selection, key)
  if entry.form is :listed {
    return concat(["[", members.map(member => value_text(selection, member)).join(", ".bytes), "]"])
  }

  braced(members.map(member => pair_text(selection, session.name(member), member)))
}

fn braced(pairs: [List<u8>]) -> List<u8> {
  if pairs.is_empty() { concat(["\{}"]) } else { concat(["\{ ", pairs.join(", ".bytes), " }"]) }
}
