// Reads text whose syntax we don't know, such as a script. Each line of the seeded version counts
// as a setting, and so does each gap between two of them, which holds the lines that were added
// there.
import diff
import ./document { Document, Entry, key_below, top }
import ./splice { Span }
import ./text_lines

// The lines at `removed` in the seeded version gave way to those at `added`.
data Hunk { removed: Span, added: Span }

// What became of one seeded line. `at` is its index in the new text, or that of the next line if
// it's gone.
data Fate { at: Size, is_gone: Bool = false }

pub fn parse(text: [u8], seeded: [u8]) -> Document {
  lines = text_lines.split(text)
  starts = lines.map(line => line.whole.from) + [text.size]
  fates = fates_of(contents(seeded), contents(text))

  var parsed = Document.new(copy text), next: Size = 0
  for index in 0..=fates.size {
    gap_end = fates.get(index)?.at else lines.size
    gap = Span { from: starts[next], end: starts[gap_end] }

    // Lines that were added inside a block would mean something else once the block is gone.
    is_ambiguous = 0 < index < fates.size and fates[index - 1].is_gone and fates[index].is_gone
    gap_name = if index == 0 { "at the start" } else { "after line {index}" }
    parsed.add(key_below(top, gap_name), Entry { ..entry_at(text, gap), is_ambiguous })

    fate = fates.get(index) else break
    next = if fate.is_gone { fate.at } else { fate.at + 1 }
    line = Span { from: starts[fate.at], end: starts[next] }
    parsed.add(key_below(top, "line {index + 1}"), entry_at(text, line))
  }

  parsed
}

fn entry_at(text: [u8], span: Span) -> Entry {
  Entry { value: content_of(span.of(text)), lines: span, body: span, written: span }
}

fn content_of(lines: [u8]) -> List<u8> {
  plain = text_lines.with_plain_endings(lines)
  copy (plain.strip_suffix("\n") else plain)
}

fn contents(text: [u8]) -> List<List<u8>> {
  text_lines.split(text).map(line => content_of(line.whole.of(text)))
}

fn fates_of(before: [List<u8>], after: [List<u8>]) -> List<Fate> {
  var fates = List<Fate>(), next: Size = 0
  for hunk in hunks(before, after) {
    while fates.size < hunk.removed.from {
      fates.push(Fate { at: next })
      next += 1
    }

    removed = before[hunk.removed.from..hunk.removed.end]
    added = after[hunk.added.from..hunk.added.end]
    for (from, to) in diff.pair_lines(removed, added, line => line) {
      while fates.size < hunk.removed.from + from { fates.push(Fate { at: next, is_gone: true }) }
      fates.push(Fate { at: hunk.added.from + to })
      next = hunk.added.from + to + 1
    }

    while fates.size < hunk.removed.end { fates.push(Fate { at: next, is_gone: true }) }
    next = hunk.added.end
  }

  fates + List.filled_by(before.size - fates.size, offset => Fate { at: next + offset })
}

fn hunks(before: [List<u8>], after: [List<u8>]) -> List<Hunk> {
  var found = List<Hunk>(), from = (0, 0)
  kept = diff.items(before, after).filter_map(change => {
    if change is :same(i, j) { (i, j) } else { none }
  })

  for (i, j) in kept + [(before.size, after.size)] {
    if (i, j) != from {
      found.push(Hunk {
        removed: Span { from: from.0, end: i },
        added: Span { from: from.1, end: j },
      })
    }

    from = (i + 1, j + 1)
  }

  // A block among repeated lines, such as blank ones, can be found in several places. Taking the
  // last each time gives it the same key in every version.
  var limit = before.size
  for edit hunk in reverse found {
    while hunk.removed.end < limit and hunk.can_slide(before, after) {
      hunk = Hunk { removed: one_later(hunk.removed), added: one_later(hunk.added) }
    }

    limit = hunk.removed.from
  }

  found
}

fn Hunk.can_slide(self, before: [List<u8>], after: [List<u8>]) -> Bool {
  if @removed.is_empty() { return after[@added.from] == after[@added.end] }

  @added.is_empty() and before[@removed.from] == before[@removed.end]
}

fn one_later(span: Span) -> Span { Span { from: span.from + 1, end: span.end + 1 } }
