// Guesses in which cells of an original a change of the session's could land in the wrong block.
// Such a change has "no single place", and can't be merged.
import ../splice { Span }
import ./block_changes
import ./block_ends
import ./cells { Cell, Cells, Version }
import ./line_diff { Diff }
import ./outline { Outline, unique_lines }
import ./shapes { Layout, are_blank, first_line, is_blank, is_comment, shape_of }

// In these `cells` of an original, a change of the session's could land in the wrong block. In the
// gaps `between_blocks` it can't, even if the lines on both sides are gone.
pub data Doubts { cells: Set<Cell> = Set(), between_blocks: Set<Cell> = Set() }

// The user's `edits` made the original, and the program's `changes` made the session's version.
pub fn Doubts.new(seeded: Version, edits: Diff, changes: Diff, layout: Layout) -> Doubts {
  (original, session) = (edits.version, changes.version)
  unsure = (unsure_parts(seeded, edits, layout) + unsure_parts(seeded, changes, layout)).map(
    lines => Cells.around(lines)
  )
  edited = unsure.filter(part => {
    original.within(part) != seeded.within(part) and original.within(part) != session.within(part)
  })

  var cells = Set<Cell>()
  for part in edited
      + contested(seeded, original, session, layout)
      + contested(seeded, session, original, layout)
      + cut_off(seeded, original, session, layout)
      + cut_off(seeded, session, original, layout) {
    for cell in part { cells.add(cell) }
  }

  Doubts { cells, between_blocks: successors(seeded, original, session, layout) }
}

// Whether a change to this cell has no single place in the version.
pub fn Doubts.cover(self, cell: Cell, version: Version) -> Bool {
  @cells.has(cell) or (is_between_removed_lines(cell, version) and not @between_blocks.has(cell))
}

// Lines that were added inside a block would mean something else once the block is gone.
fn is_between_removed_lines(cell: Cell, version: Version) -> Bool {
  all = version.cells()
  cell.is_gap()
    and all.from < cell
    and cell.next() < all.end
    and version.at(cell.previous()).is_empty()
    and version.at(cell.next()).is_empty()
}

// The seeded blocks whose lines may belong to another block in the later text. That's so where a
// hunk straddles two blocks, or has a line that seems to have moved, as a block's name does if the
// diff has taken that block for its neighbor.
fn unsure_parts(seeded: Version, changes: Diff, layout: Layout) -> List<Span> {
  (before, after) = (seeded.lines[..], changes.version.lines[..])
  (earlier, later) = (Outline(before, layout), Outline(after, layout))
  landmarks = unique_lines(before).intersection(unique_lines(after))
  parts = changes.hunks.filter_map(hunk => {
    has_moved = before[hunk.removed.from..hunk.removed.end].any(line => landmarks.has(line))
      or after[hunk.added.from..hunk.added.end].any(line => landmarks.has(line))

    // A line that has moved to the end of a block is added between two seeded ones.
    (at, depth) = (hunk.removed.from, earlier.enclosing(hunk.removed))
    if has_moved and hunk.removed.is_empty() and at > 0 and later.enclosing(hunk.added) > depth {
      return (Span.one(at - 1), depth)
    }

    // Which of its lines became which is a guess too.
    is_paired = not hunk.removed.is_empty() and not hunk.added.is_empty()
    depths = [
      earlier.straddled(hunk.removed, by_either_end: is_paired),
      later.straddled(hunk.added, by_either_end: is_paired),
      if has_moved { depth } else { none },
    ]

    (hunk.removed, try depths.filter_map(each => each).min())
  })

  earlier.widened(parts) + block_changes.mixed_up(seeded, changes.version, layout)
}

// The cells of each block that one side removed, if the other added a line inside it or at its end.
// The blank lines and the comments that went with it are among them.
fn contested(seeded: Version, remover: Version, adder: Version, layout: Layout) -> List<Cells> {
  ends = block_ends.of(adder.lines, layout)
  block_changes.removals(seeded, remover, layout).filter_map(loss => {
    own = Cells.of_lines(loss.block)
    if adder.at(own.from) == remover.at(own.from) or (loss.is_one_line() and loss.is_rewritten) {
      return none
    }

    // The block goes on for as long as it does in the version that has it.
    var watched = copy own
    if not adder.at(own.from).is_empty() {
      watched.end = max(own.end, adder.cell_of(ends[adder.start(own.from)] - 1).next())
    }

    // What stands in its place may belong to the block above, so nothing may come between those.
    var cells = Cells.of_lines(with_margins(seeded, remover, loss.lines))
    if not remover.at(cells.end).is_empty() { cells.end = cells.end.next() }
    if not loss.is_one_line() and block_changes.is_headless(seeded, remover, cells, layout) {
      watched.from = cells.from.previous()
    }

    has_new_line = (copy watched).any(cell => {
      (cell >= own.end or are_blank(seeded.at(cell)))
        and not are_blank(adder.at(cell))
        and adder.at(cell) != seeded.at(cell)
        and adder.at(cell) != remover.at(cell)
    })

    if not has_new_line { return none }

    Cells { from: min(cells.from, watched.from), end: max(cells.end, watched.end) }
  })
}

// The cells from the end of a block to a line of it that one side added or changed, as past a
// comment, if the other has begun a block in between, which would take that line.
fn cut_off(seeded: Version, adder: Version, other: Version, layout: Layout) -> List<Cells> {
  new_blocks = block_changes.added(seeded, other, layout)
  var found = List<Cells>(), from = adder.cells().from
  for cell in adder.cells() {
    line = adder.at(cell)[first_line(adder.at(cell), layout) else continue]
    if adder.at(cell) != seeded.at(cell)
        and shape_of(line, layout).role is not :closer
        and adder.at(cell) != other.at(cell) {
      // A new block that ends here may begin further up, in the place of other lines.
      if new_blocks.get(new_blocks.partition_point(block => block.end < from)) is some(nearest)
          and nearest.end <= cell {
        from = min(from, nearest.from)
      }

      var between = List<List<u8>>()
      for above in (Cells { from, end: cell }) {
        if other.at(above) != seeded.at(above) { between.extend(other.at(above)) }
      }

      ends = block_ends.of(between + [line], layout)
      if ends[..between.size].has(ends.size) { found.push(Cells { from, end: cell.next() }) }
    }

    from = cell.next()
  }

  found
}

// Widens some seeded lines by the blank ones that were removed around them, and the comments above.
fn with_margins(seeded: Version, remover: Version, lines: Span) -> Span {
  var from = lines.from, end = lines.end
  while from > 0
      and remover.at(Cell.of_line(from - 1)).is_empty()
      and (is_blank(seeded.lines[from - 1]) or is_comment(seeded.lines[from - 1])) {
    from -= 1
  }

  while end < seeded.lines.size
      and remover.at(Cell.of_line(end)).is_empty()
      and is_blank(seeded.lines[end]) {
    end += 1
  }

  Span { from, end }
}

// The gaps after each block that the original has lost, in which the session begins a new block.
fn successors(seeded: Version, original: Version, session: Version, layout: Layout) -> Set<Cell> {
  ends = block_ends.of(session.lines, layout)
  var gaps = Set<Cell>()
  for loss in block_changes.removals(seeded, original, layout) {
    if loss.is_one_line() { continue }

    for line in loss.block.end..=with_margins(seeded, original, loss.block).end {
      gap = Cell.gap_above(line)
      first = session.start(gap) + (first_line(session.at(gap), layout) else continue)
      if ends[first] > first + 1 or shape_of(session.lines[first], layout).role.is_header() {
        gaps.add(gap)
      }
    }
  }

  gaps
}
