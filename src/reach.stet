// Says which parts of an original the accepted changes may alter. It's what the edits are checked
// against, so it doesn't ask the code that makes them.
import ./document { Document, Key, top }
import ./formats { Format }
import ./jsonc
import ./selection { Selection }
import ./splice { Span }
import ./text_lines
import ./toml_tokens

pub fn of(format: Format, selection: Selection, group: Key = top) -> List<Span> {
  // Apart from punctuation, it's only the text of what's accepted, and of the groups that go with
  // it.
  claim if format is not (:json | :toml) {
    every span in result { is_accepted_text(selection, span) }
  }

  original = selection.original
  inner = original.entry(group).members.flat_map(member => match selection.action(member) {
    :keep => []
    :remove | :replace => text_of(selection, member)
    :edit_members => of(format, selection, member)
  })

  match format {
    :json => inner + json_punctuation(selection, group)
    :toml => inner + toml_punctuation(selection, group)
    :json_list | :yaml | :ini(_, _) | :lines(_, _) => inner
  }
}

// A setting, or a group's header with all of its members.
fn text_of(selection: Selection, key: Key) -> List<Span> {
  proved require selection.loses(key)
  claim every span in result { is_accepted_text(selection, span) }

  entry = selection.original.entry(key)
  var spans: List<Span> = [entry.lines, entry.body]
  for member in entry.members { spans += text_of(selection, member) }

  spans
}

spec fn is_accepted_text(selection: Selection, span: Span) -> Bool {
  any key, entry in selection.original.entries {
    selection.loses(key) and (span == entry.lines or span == entry.body)
  }
}

// A member that's removed takes a comma with it. A new one goes before the first, or else the
// closing brace, and shares its line if something else does.
fn json_punctuation(selection: Selection, object: Key) -> List<Span> {
  original = selection.original
  entry = original.entry(object)
  commas =
    entry.members.map(member => jsonc.comma_after(original.text, original.entry(member).body.end))
  var spans = List<Span>(), kept_comma: Size? = none
  for at, member in entry.members {
    if selection.action(member) is not :remove {
      kept_comma = commas[at]
    } else if (commas[at] else kept_comma) is some(comma) {
      spans.push(byte_at(comma))
    }
  }

  if selection.additions(object).is_empty() or entry.written.is_empty() { return spans }

  next =
    entry.members.first().map(first => original.entry(first).body.from) else (entry.written.end - 1)
  if text_lines.is_first_on_line(original.text, next) { return spans }

  spans + [if entry.members.is_empty() { entry.written } else { byte_at(next) }]
}

// A header that the session doesn't have may go. In an inline table, a pair takes its comma with
// it, and a new one may join the pairs or the braces that share a line.
fn toml_punctuation(selection: Selection, parent: Key) -> List<Span> {
  original = selection.original
  entry = original.entry(parent)
  if entry.form is :header
      and selection.session.entries.get(parent)?.form is none | some(:implied) {
    return [entry.lines]
  }

  if entry.form is not :inline { return [] }

  pairs = pairs_in(original, parent)
  commas = pairs
    .filter(pair => selection.covers(pair))
    .filter_map(pair => toml_tokens.comma_after(original.text, original.entry(pair).body.end))
  parts = pairs.map(pair => original.entry(pair).body) + [byte_at(entry.written.end - 1)]
  sharing = parts.filter(part => not text_lines.is_first_on_line(original.text, part.from))
  commas.map(comma => byte_at(comma))
    + sharing.flat_map(part => [byte_at(part.from), byte_at(part.end - 1)])
}

fn pairs_in(original: Document, parent: Key) -> List<Key> {
  original.entry(parent).members.flat_map(member => {
    if original.entry(member).form is :dotted { pairs_in(original, member) } else { [copy member] }
  })
}

fn byte_at(position: Size) -> Span { Span { from: position, end: position + 1 } }
