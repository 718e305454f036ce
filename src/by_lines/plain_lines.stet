// Reads text whose syntax we don't know, such as a script. Each of its cells counts as a setting.
import ../document { Document, Entry, Key, key_below, top }
import ../splice { Span }
import ../text_lines { Cr }
import ./block_changes
import ./cells { Cell, Cells, Version }
import ./line_diff { Diff }
import ./outline { Outline, unique_lines }
import ./shapes { Layout }

// For an original, pass the `session` too, since some of its changes may have been merged already.
pub fn parse(text: [u8], seeded: [u8], cr: Cr, layout: Layout, session: [u8]? = none) -> Document {
  before = Version.seeded(lines_of(seeded, cr))
  edits = Diff(before, lines_of(text, cr), layout)
  (version, unsure) = if session is some(other) {
    read_original(before, edits, lines_of(other, cr), layout)
  } else {
    (edits.version, Doubts {})
  }

  offsets = text_lines.split(text).map(line => line.whole.from) + [text.size]
  var parsed = Document.new(copy text)
  for cell in version.cells() {
    bytes = Span { from: offsets[version.start(cell)], end: offsets[version.start(cell.next())] }
    parsed.add(key_of(cell), Entry {
      value: content_of(bytes.of(text), cr),
      lines: bytes,
      body: bytes,
      written: bytes,
      is_ambiguous: unsure.cover(cell, version),
    })
  }

  parsed.lined_up = version
  parsed
}

pub fn key_of(cell: Cell) -> Key { key_below(top, cell.name()) }

fn read_original(
  seeded: Version,
  take edits: Diff,
  take session: List<List<u8>>,
  layout: Layout,
) -> (Version, Doubts) {
  original = edits.version.lines
  if original == seeded.lines or original == session { return (edits.version, Doubts {}) }

  changes = Diff(seeded, session, layout)
  if read_as_mix(seeded, changes.version, original, layout) is some(merged) {
    return (merged, Doubts {})
  }

  unsure = Doubts(seeded, edits, changes, layout)
  (edits.version, unsure)
}

pub fn lines_of(text: [u8], cr: Cr) -> List<List<u8>> {
  text_lines.split(text).map(line => content_of(line.whole.of(text), cr))
}

fn content_of(lines: [u8], cr: Cr) -> List<u8> {
  plain = cr.plain(lines)
  copy (plain.strip_suffix("\n") else plain)
}

// In these `cells` of an original, a change of the session's could land in the wrong block. In the
// gaps `between_blocks` it can't, even if the lines on both sides are gone.
pub data Doubts { cells: Set<Cell> = Set(), between_blocks: Set<Cell> = Set() }

// The user's `edits` made the original, and the program's `changes` made the session's version.
pub fn Doubts.new(seeded: Version, edits: Diff, changes: Diff, layout: Layout) -> Doubts {
  (original, session) = (edits.version, changes.version)
  unsure = (unsure_parts(seeded, edits, layout) + unsure_parts(seeded, changes, layout)).map(
    lines => Cells.around(lines)
  )
  edited = unsure.filter(part => {
    original.within(part) != seeded.within(part) and original.within(part) != session.within(part)
  })

  var cells = Set<Cell>()
  for part in edited
      + block_changes.contested(seeded, original, session, layout)
      + block_changes.contested(seeded, session, original, layout)
      + block_changes.cut_off(seeded, original, session, layout)
      + block_changes.cut_off(seeded, session, original, layout) {
    for cell in part { cells.add(cell) }
  }

  Doubts { cells, between_blocks: block_changes.successors(seeded, original, session, layout) }
}

// Whether a change to this cell has no single place in the version.
pub fn Doubts.cover(self, cell: Cell, version: Version) -> Bool {
  @cells.has(cell) or (is_between_removed_lines(cell, version) and not @between_blocks.has(cell))
}

// Lines that were added inside a block would mean something else once the block is gone.
fn is_between_removed_lines(cell: Cell, version: Version) -> Bool {
  all = version.cells()
  cell.is_gap()
    and all.from < cell
    and cell.next() < all.end
    and version.at(cell.previous()).is_empty()
    and version.at(cell.next()).is_empty()
}

// The seeded blocks whose lines may belong to another block in the later text. That's so where a
// hunk straddles two blocks, or has a line that seems to have moved, as a block's name does if the
// diff has taken that block for its neighbor.
fn unsure_parts(seeded: Version, changes: Diff, layout: Layout) -> List<Span> {
  (before, after) = (seeded.lines[..], changes.version.lines[..])
  (earlier, later) = (Outline(before, layout), Outline(after, layout))
  landmarks = unique_lines(before).intersection(unique_lines(after))
  parts = changes.hunks.filter_map(hunk => {
    has_moved = before[hunk.removed.from..hunk.removed.end].any(line => landmarks.has(line))
      or after[hunk.added.from..hunk.added.end].any(line => landmarks.has(line))

    // A line that has moved to the end of a block is added between two seeded ones.
    (at, depth) = (hunk.removed.from, earlier.enclosing(hunk.removed))
    if has_moved and hunk.removed.is_empty() and at > 0 and later.enclosing(hunk.added) > depth {
      return (Span.one(at - 1), depth)
    }

    // Which of its lines became which is a guess too.
    is_paired = not hunk.removed.is_empty() and not hunk.added.is_empty()
    depths = [
      earlier.straddled(hunk.removed, by_either_end: is_paired),
      later.straddled(hunk.added, by_either_end: is_paired),
      if has_moved { depth } else { none },
    ]

    (hunk.removed, try depths.filter_map(each => each).min())
  })

  earlier.widened(parts) + block_changes.mixed_up(seeded, changes.version, layout)
}

// Returns none unless the lines are the seeded version with some of the session's changes.
fn read_as_mix(seeded: Version, session: Version, lines: [List<u8>], layout: Layout) -> Version? {
  // No merge takes part of a removed block. They end alike, so one could be read as parts of two.
  steps = steps_of(seeded.cells(), whole_parts: block_changes.removed(seeded, session, layout))

  // For each step, the lines at which it could end, each with where it begins then.
  var reached: List<Map<Size, Size>> = [Map.of_pairs([(0, 0)])]
  for at, step in steps {
    choices = [seeded.within(step), session.within(step)]
    var ends = Map<Size, Size>()
    for from, _ in reached[at] {
      for choice in choices {
        if lines[from..].first_items(choice.size) == choice { ends[from + choice.size] = from }
      }
    }

    reached.push(ends)
  }

  // Going back from the last line, each step's cells are as they are in the version that it took.
  var places = List<Span>(), end = lines.size
  for at, step in reverse steps {
    from = try reached[at + 1].get(end)
    source = if lines[from..end] == seeded.within(step) { seeded } else { session }
    shift = from - source.start(step.from)
    for line in reverse seeded.start(step.from)..seeded.start(step.end) {
      cell = Cell.of_line(line)
      places.push(Span { from: source.start(cell) + shift, end: source.start(cell.next()) + shift })
    }

    end = from
  }

  Version(copy lines, places.reversed())
}

// Each of the `whole_parts`, and each other cell by itself.
fn steps_of(all: Cells, whole_parts: [Cells]) -> List<Cells> {
  ends = Map.of(whole_parts, part => (part.from, part.end))
  var steps = List<Cells>(), from = all.from
  while from < all.end {
    end = ends.get(from) else from.next()
    steps.push(Cells { from, end })
    from = end
  }

  steps
}
