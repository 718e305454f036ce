// Guesses in which cells of an original a change of the session's could land in the wrong block.
// Such a change has "no single place", and can't be merged.
//
// The examples show the seeded version and two others. Either of those can be the session's, and
// the other the original.
import ../splice { Span }
import ./block_changes { Loss }
import ./block_ends
import ./cells { Cell, Cells, Version }
import ./line_diff { Diff }
import ./outline { Outline, unique_lines }
import ./shapes { Layout, are_blank, first_line, is_blank, is_comment, shape_of }

// In these `cells` of an original, a change of the session's could land in the wrong block. In the
// gaps `between_blocks` it can't, even if the lines on both sides are gone.
pub data Doubts { cells: Set<Cell> = Set(), between_blocks: Set<Cell> = Set() }

// The user's `edits` made the original, and the program's `changes` made the session's version.
pub fn Doubts.new(seeded: Version, edits: Diff, changes: Diff, layout: Layout) -> Doubts {
  (original, session) = (edits.version, changes.version)
  unsure = (unsure_parts(seeded, edits, layout) + unsure_parts(seeded, changes, layout)).map(
    lines => Cells.around(lines)
  )
  edited = unsure.filter(part => {
    original.within(part) != seeded.within(part) and original.within(part) != session.within(part)
  })

  var cells = Set<Cell>()
  for part in edited
      + contested(seeded, original, session, layout)
      + contested(seeded, session, original, layout)
      + cut_off(seeded, original, session, layout)
      + cut_off(seeded, session, original, layout) {
    for cell in part { cells.add(cell) }
  }

  Doubts { cells, between_blocks: successors(seeded, original, session, layout) }
}

// Whether a change to this cell has no single place in the version.
pub fn Doubts.cover(self, cell: Cell, version: Version) -> Bool {
  @cells.has(cell) or (is_between_removed_lines(cell, version) and not @between_blocks.has(cell))
}

// Lines that were added inside a block would mean something else once the block is gone.
fn is_between_removed_lines(cell: Cell, version: Version) -> Bool {
  all = version.cells()
  cell.is_gap()
    and all.from < cell
    and cell.next() < all.end
    and version.at(cell.previous()).is_empty()
    and version.at(cell.next()).is_empty()
}

// The seeded blocks whose lines may belong to another block in the later text. That's so where a
// hunk straddles two blocks, or has a line that seems to have moved, as a block's name does if the
// diff has taken that block for its neighbor.
fn unsure_parts(seeded: Version, changes: Diff, layout: Layout) -> List<Span> {
  (before, after) = (seeded.lines[..], changes.version.lines[..])
  (earlier, later) = (Outline(before, layout), Outline(after, layout))
  landmarks = unique_lines(before).intersection(unique_lines(after))
  parts = changes.hunks.filter_map(hunk => {
    has_moved = before[hunk.removed.from..hunk.removed.end].any(line => landmarks.has(line))
      or after[hunk.added.from..hunk.added.end].any(line => landmarks.has(line))

    // A line that has moved to the end of a block is added between two seeded ones.
    (at, depth) = (hunk.removed.from, earlier.enclosing(hunk.removed))
    if has_moved and hunk.removed.is_empty() and at > 0 and later.enclosing(hunk.added) > depth {
      return (Span.one(at - 1), depth)
    }

    // Which of its lines became which is a guess too.
    is_paired = not hunk.removed.is_empty() and not hunk.added.is_empty()
    depths = [
      earlier.straddled(hunk.removed, by_either_end: is_paired),
      later.straddled(hunk.added, by_either_end: is_paired),
      if has_moved { depth } else { none },
    ]

    (hunk.removed, try depths.filter_map(each => each).min())
  })

  earlier.widened(parts) + block_changes.mixed_up(seeded, changes.version, layout)
}

// The cells of each block that one side removed, if the other added a line inside it or at its end.
// Merging the removal would give that line to the block above.
//
//   seeded       remover      adder
//   Host a       Host a       Host a
//   Host b                    Host b
//     User b                    User b
//                               Port 1
fn contested(seeded: Version, remover: Version, adder: Version, layout: Layout) -> List<Cells> {
  ends = block_ends.of(adder.lines, layout)
  block_changes.removals(seeded, remover, layout).filter_map(loss => {
    block = Cells.of_lines(loss.block)
    if is_edited_line(loss) or is_ended_by_both(block, remover, adder) { return none }

    removed = removed_with(loss, seeded, remover)
    watched = Cells {
      from: if leans_on_block_above(loss, removed, seeded, remover, layout) {
        removed.from.previous()
      } else {
        block.from
      },
      end: end_in(adder, block, ends),
    }

    // If the adder only changed one of the block's lines, that's an ordinary conflict.
    has_new_line = (copy watched).any(cell => {
      (cell >= block.end or are_blank(seeded.at(cell)))
        and not are_blank(adder.at(cell))
        and has_own_lines(adder, cell, seeded, other: remover)
    })

    if not has_new_line { return none }

    Cells { from: min(removed.from, watched.from), end: max(removed.end, watched.end) }
  })
}

// A line by itself that's rewritten has been edited, and keeps what the other put below it.
//
//   seeded       remover      adder
//   Host a       Host b       Host a
//                               Port 1
fn is_edited_line(loss: Loss) -> Bool { loss.is_one_line() and loss.is_rewritten }

// If both sides did the same to a block's first line, the new line was never in that block.
//
//   seeded       remover      adder
//   Host a       Host a       Host a
//   Host b
//     User b                    User b
//                               Tag x
//     Port 1                    Port 1
fn is_ended_by_both(block: Cells, remover: Version, adder: Version) -> Bool {
  adder.at(block.from) == remover.at(block.from)
}

// A seeded block goes on for as long as it does in the version that has it, whose blocks have these
// `ends`. In the example of `contested`, that takes in the gap with the port.
fn end_in(version: Version, block: Cells, ends: [Size]) -> Cell {
  if version.at(block.from).is_empty() { return block.end }

  max(block.end, version.cell_of(ends[version.start(block.from)] - 1).next())
}

// The cells that stay or go with a removed block. Those are its margins, and the gap below if the
// remover has lines there, since a diff leaves the rest of a longer replacement in that gap.
//
//   seeded       remover      adder
//   Host a       Host b       Host a
//                               Port 1
//     User a       User b       User a
//                Host c
fn removed_with(loss: Loss, seeded: Version, remover: Version) -> Cells {
  cells = Cells.of_lines(with_margins(seeded, remover, loss.lines))
  if remover.at(cells.end).is_empty() { cells } else { Cells { ..cells, end: cells.end.next() } }
}

// Whether what stands in a removed block's place may belong to the block above. Nothing may then
// come between those, or here `Host c` would get the port.
//
//   seeded       remover      adder
//   Host a       Host a       Host a
//                             Host c
//                               User c
//   Host b         Port 1     Host b
//     User b                    User b
fn leans_on_block_above(
  loss: Loss,
  removed: Cells,
  seeded: Version,
  remover: Version,
  layout: Layout,
) -> Bool {
  not loss.is_one_line() and block_changes.is_headless(seeded, remover, removed, layout)
}

// Whether a version has changed this cell, and not just as the other has.
fn has_own_lines(version: Version, cell: Cell, seeded: Version, other: Version) -> Bool {
  version.at(cell) != seeded.at(cell) and version.at(cell) != other.at(cell)
}

// The cells down to each line that one side added or changed, if the other has begun a block just
// above it, which would take that line. Comments and blank lines in between make no difference.
//
//   seeded       adder        other
//   Host a       Host a       Host a
//                             Host c
//     User a       User b       User a
fn cut_off(seeded: Version, adder: Version, other: Version, layout: Layout) -> List<Cells> {
  new_blocks = block_changes.added(seeded, other, layout)
  var found = List<Cells>(), after_last_line = adder.cells().from
  for cell in adder.cells() {
    line = adder.at(cell)[first_line(adder.at(cell), layout) else continue]
    if has_own_lines(adder, cell, seeded, other) and not is_closer(line, layout) {
      above = reaching_back(Cells { from: after_last_line, end: cell }, new_blocks)
      if would_take(changed_lines(other, above, seeded), line, layout) {
        found.push(Cells { from: above.from, end: cell.next() })
      }
    }

    after_last_line = cell.next()
  }

  found
}

// A closing line is meant for whichever block is open above it, so it can't be cut off.
//
//   seeded       adder        other
//   if a         if a         if a
//     x            x            x
//                             else
//                               y
//   end          endif        end
fn is_closer(line: [u8], layout: Layout) -> Bool { shape_of(line, layout).role is :closer }

// A new block that ends among these cells may begin further up, in the place of other lines.
//
//   seeded       adder        other
//   Host a       Host a       Host b
//                               User b
//   (blank)      (blank)      (blank)
//                  Port 1
fn reaching_back(cells: Cells, new_blocks: [Cells]) -> Cells {
  nearest =
    new_blocks.get(new_blocks.partition_point(block => block.end < cells.from)) else return cells
  if nearest.end <= cells.end {
    Cells { ..cells, from: min(cells.from, nearest.from) }
  } else {
    cells
  }
}

fn changed_lines(version: Version, cells: Cells, seeded: Version) -> List<List<u8>> {
  var lines = List<List<u8>>()
  for cell in cells {
    if version.at(cell) != seeded.at(cell) { lines.extend(version.at(cell)) }
  }

  lines
}

// Whether a block that begins among the lines `above` would have this line, if it came next.
fn would_take(above: [List<u8>], line: List<u8>, layout: Layout) -> Bool {
  ends = block_ends.of(above + [line], layout)
  ends[..above.size].has(ends.size)
}

// Widens some seeded lines by the blank ones that were removed around them, and the comments above.
// Otherwise a block that has to stay could lose the `# lab` above it.
fn with_margins(seeded: Version, remover: Version, lines: Span) -> Span {
  var from = lines.from, end = lines.end
  while from > 0
      and remover.at(Cell.of_line(from - 1)).is_empty()
      and (is_blank(seeded.lines[from - 1]) or is_comment(seeded.lines[from - 1])) {
    from -= 1
  }

  while end < seeded.lines.size
      and remover.at(Cell.of_line(end)).is_empty()
      and is_blank(seeded.lines[end]) {
    end += 1
  }

  Span { from, end }
}

// The gaps after each block that the original has lost, in which the session begins a new block.
// That needs none of the lost lines around it.
fn successors(seeded: Version, original: Version, session: Version, layout: Layout) -> Set<Cell> {
  ends = block_ends.of(session.lines, layout)
  var gaps = Set<Cell>()
  for loss in block_changes.removals(seeded, original, layout) {
    if loss.is_one_line() { continue }

    for line in loss.block.end..=with_margins(seeded, original, loss.block).end {
      gap = Cell.gap_above(line)
      first = session.start(gap) + (first_line(session.at(gap), layout) else continue)
      if ends[first] > first + 1 or shape_of(session.lines[first], layout).role.is_header() {
        gaps.add(gap)
      }
    }
  }

  gaps
}
