// Finds the comments that the user has added to an original, and that a change would take with it.
import ./document { Document, Entry, Key, top }
import ./formats { Format }
import ./splice { Span }
import ./text_lines

// A comment inside the entry at `key`, or after it on its last line.
pub data Comment { key: Key, text: List<u8>, is_inside: Bool }

// A comment that has only moved from another setting isn't new.
pub fn added(format: Format, seeded: Document, original: Document) -> List<Comment> {
  if format is :lines(_, _) or original.text == seeded.text { return [] }

  known = Set.of(all_in(format, seeded).map(comment => copy comment.text))
  all_in(format, original).filter(comment => {
    // What looks like one can also be in a value that has only lost its quotes.
    not known.has(comment.text)
      and seeded.entries.get(comment.key)?.body.of(seeded.text).contains(comment.text) != true
  })
}

// A comment belongs to the innermost entry that has it, which comes last.
fn all_in(format: Format, parsed: Document) -> List<Comment> {
  var found = Map<Size, Comment>()
  for key, entry in parsed.entries {
    if key == top { continue }

    for span in comments_of(format, parsed.text, entry) {
      is_inside = span.from < entry.body.end
      found[span.from] = Comment { key, text: span.of(parsed.text), is_inside }
    }
  }

  found.values()
}

// Whether it may be lost, if the original takes the session's change to `setting`.
pub fn Comment.goes_with(
  self,
  setting: Key,
  format: Format,
  original: Document,
  session: Document,
) -> Bool {
  if @key != setting {
    // A group that the session has no text for goes with its last setting.
    loses_group = setting.starts_with(@key)
      and not session.entries.has(setting)
      and session.entries.get(@key)?.form is none | some(:implied)
    return loses_group or @key.starts_with(setting)
  }

  @is_inside or not (is_swappable(format, original, @key) and is_swappable(format, session, @key))
}

// A value is replaced where it is, unless it takes several lines of YAML.
fn is_swappable(format: Format, parsed: Document, key: Key) -> Bool {
  parsed.entries.get(key)?.value is some(value) and not (format is :yaml and value.has('\n'))
}

const before_comment = ascii_set(" \t,")

fn comments_of(format: Format, text: [u8], entry: Entry) -> List<Span> {
  var spans = List<Span>(), at = entry.body.from, quotes = text_lines.Quotes {}
  while at < entry.body.end {
    if comment_at(format, text, at) is some(span) {
      spans.push(span)
      at = span.end
    } else if at > 0 and text[at - 1].is_letter() {
      at += 1  // This may be an apostrophe.
    } else {
      at = quotes.end_of(text, at) else (at + 1)
    }
  }

  if comment_at(format, text, text.skip(at, before_comment)) is some(span) { spans.push(span) }
  spans
}

fn comment_at(format: Format, text: [u8], from: Size) -> Span? {
  rest = text[from..]
  is_json = format is :json | :json_list
  if is_json and rest.starts_with("/*") {
    return Span { from, end: from + 4 + try rest[2..].find_bytes("*/") }
  }

  if not rest.starts_with(if is_json { "//" } else { "#" }) { return none }

  text_lines.trimmed(text, Span { from, end: text_lines.next_line(text, from) })
}
