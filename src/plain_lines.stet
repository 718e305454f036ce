// Reads text whose syntax we don't know, such as a script. Each line of the seeded version counts
// as a setting, and so does each gap between two of them, which holds the lines that were added
// there.
import diff
import ./document { Document, Entry, key_below, top }
import ./splice { Span }
import ./text_lines

// The lines at `removed` in the seeded version gave way to those at `added`.
data Hunk { removed: Span, added: Span }

// What became of one seeded line. `at` is its index in the new text, or that of the next line if
// it's gone.
data Fate { at: Size, is_gone: Bool = false }

// The gaps and the lines take turns, as *cells*. This has the index of the line at which each cell
// begins in some version, and then the number of lines.
type Bounds = List<Size>

// For an original, pass the `session` too, since some of its changes may have been merged already.
pub fn parse(text: [u8], seeded: [u8], session: [u8]? = none) -> Document {
  (before, after) = (contents(seeded), contents(text))
  mixed = if session is some(other) { bounds_of_mix(before, contents(other), after) } else { none }
  bounds = mixed else bounds_by_diff(before, after)
  starts = text_lines.split(text).map(line => line.whole.from) + [text.size]
  cells = List.filled_by(bounds.size - 1, at => Span {
    from: starts[bounds[at]],
    end: starts[bounds[at + 1]],
  })

  var parsed = Document.new(copy text)
  for at, cell in cells {
    // Lines that were added inside a block would mean something else once the block is gone.
    is_inner_gap = at % 2 == 0 and 0 < at < cells.size - 1
    is_ambiguous = is_inner_gap and cells[at - 1].is_empty() and cells[at + 1].is_empty()
    parsed.add(key_below(top, cell_name(at)), Entry { ..entry_at(text, cell), is_ambiguous })
  }

  parsed
}

fn cell_name(cell: Size) -> Text {
  if cell == 0 { return "at the start" }

  if cell % 2 == 0 { "after line {cell / 2}" } else { "line {cell / 2 + 1}" }
}

fn bounds_by_diff(before: [List<u8>], after: [List<u8>]) -> Bounds {
  var bounds: Bounds = [0]
  for fate in fates_of(before, after) {
    bounds.push(fate.at)
    bounds.push(if fate.is_gone { fate.at } else { fate.at + 1 })
  }

  bounds + [after.size]
}

// Reads a text as the seeded version with some of the session's changes, if that's what it is.
// Among repeated lines a diff could read those as other changes, and they'd be offered a second
// time.
fn bounds_of_mix(seeded: [List<u8>], session: [List<u8>], text: [List<u8>]) -> Bounds? {
  if text == seeded or text == session { return none }

  // For each bound, the lines at which it could be, each with where the bound before it is then.
  theirs = bounds_by_diff(seeded, session)
  var reached: List<Map<Size, Size>> = [Map.of_pairs([(0, 0)])]
  for cell in 0..theirs.size - 1 {
    versions = [seeded[cell / 2..(cell + 1) / 2], session[theirs[cell]..theirs[cell + 1]]]
    var ends = Map<Size, Size>()
    for from, _ in reached[cell] {
      for lines in versions {
        if text[from..].first_items(lines.size) == lines { ends[from + lines.size] = from }
      }
    }

    reached.push(ends)
  }

  var bounds: Bounds = [text.size]
  for ends in reverse reached[1..] { bounds.push(try ends.get(bounds[bounds.size - 1])) }
  bounds.reversed()
}

fn entry_at(text: [u8], span: Span) -> Entry {
  Entry { value: content_of(span.of(text)), lines: span, body: span, written: span }
}

fn content_of(lines: [u8]) -> List<u8> {
  plain = text_lines.with_plain_endings(lines)
  copy (plain.strip_suffix("\n") else plain)
}

fn contents(text: [u8]) -> List<List<u8>> {
  text_lines.split(text).map(line => content_of(line.whole.of(text)))
}

fn fates_of(before: [List<u8>], after: [List<u8>]) -> List<Fate> {
  var fates = List<Fate>(), next: Size = 0
  for hunk in hunks(before, after) {
    while fates.size < hunk.removed.from {
      fates.push(Fate { at: next })
      next += 1
    }

    removed = before[hunk.removed.from..hunk.removed.end]
    added = after[hunk.added.from..hunk.added.end]
    for (from, to) in diff.pair_lines(removed, added, line => line) {
      while fates.size < hunk.removed.from + from { fates.push(Fate { at: next, is_gone: true }) }
      fates.push(Fate { at: hunk.added.from + to })
      next = hunk.added.from + to + 1
    }

    while fates.size < hunk.removed.end { fates.push(Fate { at: next, is_gone: true }) }
    next = hunk.added.end
  }

  fates + List.filled_by(before.size - fates.size, offset => Fate { at: next + offset })
}

fn hunks(before: [List<u8>], after: [List<u8>]) -> List<Hunk> {
  var found = List<Hunk>(), from = (0, 0)
  kept = diff.items(before, after).filter_map(change => {
    if change is :same(i, j) { (i, j) } else { none }
  })

  for (i, j) in kept + [(before.size, after.size)] {
    if (i, j) != from {
      found.push(Hunk {
        removed: Span { from: from.0, end: i },
        added: Span { from: from.1, end: j },
      })
    }

    from = (i + 1, j + 1)
  }

  // A block among repeated lines, such as blank ones, can be found in several places. Taking the
  // last each time gives it the same key in every version.
  var limit = before.size
  for edit hunk in reverse found {
    while hunk.removed.end < limit and hunk.can_slide(before, after) {
      hunk = Hunk { removed: one_later(hunk.removed), added: one_later(hunk.added) }
    }

    limit = hunk.removed.from
  }

  found
}

fn Hunk.can_slide(self, before: [List<u8>], after: [List<u8>]) -> Bool {
  if @removed.is_empty() { return after[@added.from] == after[@added.end] }

  @added.is_empty() and before[@removed.from] == before[@removed.end]
}

fn one_later(span: Span) -> Span { Span { from: span.from + 1, end: span.end + 1 } }
