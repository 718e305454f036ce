// Reads text whose syntax we don't know, such as a script. Each line of the seeded version counts
// as a setting, and so does each gap between two of them, which holds the lines that were added
// there.
import diff
import ./block_changes { Version }
import ./outline { Outline, unique_lines }
import ../document { Document, Entry, key_below, top }
import ../splice { Span }
import ../text_lines { Cr }
import ./line_diff { Hunk, hunks }
import ./shapes { Layout }

// What became of one seeded line. `at` is its index in the new text, or that of the next line if
// it's gone.
data Fate { at: Size, is_gone: Bool = false }

// The gaps and the lines take turns, as *cells*. This has the index of the line at which each cell
// begins in some version, and then the number of lines.
type Bounds = List<Size>

// In the `doubtful` cells of an original, a change of the session's could land in the wrong block.
// In the gaps `between_blocks` it can't, even if the lines on both sides are gone.
data Reading { bounds: Bounds, doubtful: Set<Size> = Set(), between_blocks: Set<Size> = Set() }

// For an original, pass the `session` too, since some of its changes may have been merged already.
pub fn parse(text: [u8], seeded: [u8], cr: Cr, layout: Layout, session: [u8]? = none) -> Document {
  (before, after) = (contents(seeded, cr), contents(text, cr))
  Reading { bounds, doubtful, between_blocks } = if session is some(other) {
    read_original(before, contents(other, cr), after, layout)
  } else {
    Reading { bounds: bounds_of(before, after, hunks(before, after, layout)) }
  }

  starts = text_lines.split(text).map(line => line.whole.from) + [text.size]
  cells = List.filled_by(bounds.size - 1, at => Span {
    from: starts[bounds[at]],
    end: starts[bounds[at + 1]],
  })

  var parsed = Document.new(copy text)
  for at, cell in cells {
    // Lines that were added inside a block would mean something else once the block is gone.
    is_inner_gap = at % 2 == 0 and 0 < at < cells.size - 1 and not between_blocks.has(at)
    is_ambiguous =
      doubtful.has(at) or (is_inner_gap and cells[at - 1].is_empty() and cells[at + 1].is_empty())
    parsed.add(key_below(top, cell_name(at)), Entry { ..entry_at(text, cell, cr), is_ambiguous })
  }

  parsed
}

// The lines of a document that `parse` made.
pub fn version_of(parsed: Document) -> Version {
  var version = Version { lines: [], bounds: [0] }
  for key in parsed.entry(top).members {
    if parsed.value(key) is some(text) { version.lines += text.split('\n').map(line => copy line) }
    version.bounds.push(version.lines.size)
  }

  version
}

fn cell_name(cell: Size) -> Text {
  if cell == 0 { return "at the start" }

  if cell % 2 == 0 { "after line {cell / 2}" } else { "line {cell / 2 + 1}" }
}

fn bounds_of(before: [List<u8>], after: [List<u8>], changes: [Hunk]) -> Bounds {
  var bounds: Bounds = [0]
  for fate in fates_of(before, after, changes) {
    bounds.push(fate.at)
    bounds.push(if fate.is_gone { fate.at } else { fate.at + 1 })
  }

  bounds + [after.size]
}

// A cell is doubtful if we're unsure of it in either version and the user has made an edit there,
// or if one side added a line to a block that the other removed or ended.
fn read_original(
  seeded: [List<u8>],
  session: [List<u8>],
  text: [List<u8>],
  layout: Layout,
) -> Reading {
  edits = hunks(seeded, text, layout)
  ours = bounds_of(seeded, text, edits)
  if text == seeded or text == session { return Reading { bounds: ours } }

  changes = hunks(seeded, session, layout)
  theirs = bounds_of(seeded, session, changes)
  edited = Version { lines: text, bounds: ours }
  changed = Version { lines: session, bounds: theirs }

  // No merge takes part of a removed block. They end alike, so one could be read as parts of two.
  removed = block_changes.removed(seeded, changed, layout)
  if bounds_of_mix(seeded, changed, text, whole_parts: removed) is some(bounds) {
    return Reading { bounds }
  }

  var doubtful = Set<Size>()
  for part in unsure_parts(seeded, edited, edits, layout)
      + unsure_parts(seeded, changed, changes, layout) {
    // The gaps at both ends are included.
    (from, end) = (2 * part.from, 2 * part.end + 1)
    lines = text[ours[from]..ours[end]]
    if lines != seeded[part.from..part.end] and lines != session[theirs[from]..theirs[end]] {
      for cell in from..end { doubtful.add(cell) }
    }
  }

  for cells in block_changes.contested(seeded, edited, changed, layout)
      + block_changes.contested(seeded, changed, edited, layout)
      + block_changes.cut_off(seeded, edited, changed, layout)
      + block_changes.cut_off(seeded, changed, edited, layout) {
    for cell in cells.from..cells.end { doubtful.add(cell) }
  }

  between_blocks = block_changes.successors(seeded, edited, changed, layout)
  Reading { bounds: ours, doubtful, between_blocks }
}

// The blocks whose lines may belong to another block in the later text. That's so where a hunk
// straddles two blocks, or has a line that seems to have moved, as a block's name does if the diff
// has taken that block for its neighbor.
fn unsure_parts(
  before: [List<u8>],
  version: Version,
  changes: [Hunk],
  layout: Layout,
) -> List<Span> {
  after = version.lines
  (earlier, later) = (Outline(before, layout), Outline(after, layout))
  landmarks = unique_lines(before).intersection(unique_lines(after))
  parts = changes.filter_map(hunk => {
    has_moved = before[hunk.removed.from..hunk.removed.end].any(line => landmarks.has(line))
      or after[hunk.added.from..hunk.added.end].any(line => landmarks.has(line))

    // A line that has moved to the end of a block is added between two seeded ones.
    (at, depth) = (hunk.removed.from, earlier.enclosing(hunk.removed))
    if has_moved and hunk.removed.is_empty() and at > 0 and later.enclosing(hunk.added) > depth {
      return (Span { from: at - 1, end: at }, depth)
    }

    // Which of its lines became which is a guess too.
    is_paired = not hunk.removed.is_empty() and not hunk.added.is_empty()
    depths = [
      earlier.straddled(hunk.removed, by_either_end: is_paired),
      later.straddled(hunk.added, by_either_end: is_paired),
      if has_moved { depth } else { none },
    ]

    (hunk.removed, try depths.filter_map(each => each).min())
  })

  earlier.widened(parts) + block_changes.mixed_up(before, version, layout)
}

// Reads a text as the seeded version with some of the session's changes, if that's what it is.
// Among repeated lines a diff could read those as other changes, and they'd be offered a second
// time. It has all or none of the changes in each of the `whole_parts`.
fn bounds_of_mix(
  seeded: [List<u8>],
  session: Version,
  text: [List<u8>],
  whole_parts: [Span],
) -> Bounds? {
  theirs = session.bounds
  steps = steps_of(theirs.size - 1, whole_parts)

  // For each step, the lines at which it could end, each with where it begins then.
  var reached: List<Map<Size, Size>> = [Map.of_pairs([(0, 0)])]
  for at, cells in steps {
    versions = [
      seeded[cells.from / 2..cells.end / 2],
      session.lines[theirs[cells.from]..theirs[cells.end]],
    ]
    var ends = Map<Size, Size>()
    for from, _ in reached[at] {
      for lines in versions {
        if text[from..].first_items(lines.size) == lines { ends[from + lines.size] = from }
      }
    }

    reached.push(ends)
  }

  var bounds: Bounds = [text.size]
  for at, cells in reverse steps {
    end = bounds[bounds.size - 1]
    from = try reached[at + 1].get(end)
    is_seeded = text[from..end] == seeded[cells.from / 2..cells.end / 2]
    for cell in reverse cells.from..cells.end {
      bounds.push(
        from + if is_seeded { cell / 2 - cells.from / 2 } else { theirs[cell] - theirs[cells.from] }
      )
    }
  }

  bounds.reversed()
}

// Each of the parts, and each other cell by itself.
fn steps_of(cell_count: Size, parts: [Span]) -> List<Span> {
  ends = Map.of(parts, part => (part.from, part.end))
  var steps = List<Span>(), from: Size = 0
  while from < cell_count {
    end = ends.get(from) else (from + 1)
    steps.push(Span { from, end })
    from = end
  }

  steps
}

fn entry_at(text: [u8], span: Span, cr: Cr) -> Entry {
  Entry { value: content_of(span.of(text), cr), lines: span, body: span, written: span }
}

fn content_of(lines: [u8], cr: Cr) -> List<u8> {
  plain = cr.plain(lines)
  copy (plain.strip_suffix("\n") else plain)
}

pub fn contents(text: [u8], cr: Cr) -> List<List<u8>> {
  text_lines.split(text).map(line => content_of(line.whole.of(text), cr))
}

fn fates_of(before: [List<u8>], after: [List<u8>], changes: [Hunk]) -> List<Fate> {
  var fates = List<Fate>(), next: Size = 0
  for hunk in changes {
    while fates.size < hunk.removed.from {
      fates.push(Fate { at: next })
      next += 1
    }

    removed = before[hunk.removed.from..hunk.removed.end]
    added = after[hunk.added.from..hunk.added.end]
    for (from, to) in diff.pair_lines(removed, added, line => line) {
      while fates.size < hunk.removed.from + from { fates.push(Fate { at: next, is_gone: true }) }
      fates.push(Fate { at: hunk.added.from + to })
      next = hunk.added.from + to + 1
    }

    while fates.size < hunk.removed.end { fates.push(Fate { at: next, is_gone: true }) }
    next = hunk.added.end
  }

  fates + List.filled_by(before.size - fates.size, offset => Fate { at: next + offset })
}
