// Tells whether a merge has kept the lines that it had no reason to change. It reads the finished
// text, so it holds however that was made.
import ./splice { Span }
import ./text_lines

// Whether the lines of `original` that are outside the `changeable` parts are lines of `merged`.
pub fn are_kept(original: [u8], changeable: [Span], merged: [u8]) -> Bool {
  // Each of them is there whole, with its exact text, and in its order.
  claim if result { are_among(untouched(original, changeable), lines_of(merged)) }

  is_subsequence(untouched(original, changeable), lines_of(merged))
}

// Whether `wanted` is `lines` with some of them left out.
pub spec fn are_among(wanted: [[u8]], lines: [[u8]]) -> Bool {
  decreases lines.size

  last_wanted = wanted.last() else return true
  last = lines.last() else return false
  (is_same_line(last_wanted, last)
      and are_among(wanted[..wanted.size - 1], lines[..lines.size - 1]))
    or are_among(wanted, lines[..lines.size - 1])
}

// A last line that wasn't ended has to be, if another is added after it.
spec fn is_same_line(before: [u8], after: [u8]) -> Bool {
  after == before
    or (before.last() != '\n' and (after == before + "\n" or after == before + "\r\n"))
}

fn is_subsequence(wanted: [[u8]], lines: [[u8]]) -> Bool {
  claim if result { are_among(wanted, lines) }

  var found: Size = 0
  for at, line in lines {
    invariant found <= wanted.size and are_among(wanted[..found], lines[..at])

    next = wanted.get(found) else continue
    ending = line.strip_prefix(next) else continue
    if ending.is_empty()
        or (next.last() != '\n' and (ending == "\n".bytes or ending == "\r\n".bytes)) {
      found += 1
    }
  }

  found == wanted.size
}

pub fn lines_of(text: [u8]) -> List<[u8]> {
  text_lines.split(text).map(line => line.whole.of(text))
}

spec fn is_inside(spans: [Span], position: Int) -> Bool {
  any span in spans { span.from <= position < span.end }
}

pub fn untouched(text: [u8], changeable: [Span]) -> List<[u8]> {
  // A line is only left out if one of its bytes may change.
  claim every line in text_lines.split(text) {
    (any at in line.whole.from..line.whole.end { is_inside(changeable, at) })
      or result.has(line.whole.of(text))
  }

  marks = marked(text.size, changeable)
  lines =
    text_lines.split(text).filter(line => not marks[line.whole.from..line.whole.end].has(true))
  lines.map(line => line.whole.of(text))
}

fn marked(size: Size, spans: [Span]) -> List<Bool> {
  claim result.size == size
    and every at, is_marked in result { not is_marked or is_inside(spans, at) }

  var marks = List.filled(size, false)
  for span in spans {
    // A span can take in the ending that a last line was given for reading.
    for at in span.from..min(span.end, size) { marks[at] = true }
  }

  marks
}
