// Finds the blocks that a version of a file has removed or added. A diff goes line by line, but the
// lines of such a block would join another if they were merged apart.
//
// An added block is one that the seeded version has lost, seen from the other side. So `losses`
// finds both. In the examples, a - marks each line that the diff says is gone.
import ../splice { Span }
import ./block_ends
import ./cells { Cell, Cells, Version }
import ./outline
import ./shapes { Layout, first_line, is_blank, is_comment, shape_of }

// What another version has made of a line. A diff pairs lines that have nothing in common, so one
// is also `lost` if it's paired with a line of another shape.
type Fate = ignored | kept | rewritten | lost

fn fate_of(line: [u8], paired: [List<u8>], layout: Layout) -> Fate {
  if is_blank(line) { return :ignored }

  other = paired.first() else return :lost
  if other.trim() == line.trim() {
    return if is_comment(line) { :ignored } else { :kept }
  }

  if shape_of(other, layout) == shape_of(line, layout) { :rewritten } else { :lost }
}

// A block that another version doesn't have. Its `lines` also take in those above it that the diff
// has mixed up with its own.
pub data Loss {
  block: Span,
  lines: Span,
  is_rewritten: Bool = false,  // each line has a successor, so it may just be renamed and edited
  is_joined: Bool = false,     // it and the block above seem to have become one
}

pub fn Loss.is_one_line(self) -> Bool { @block.end == @block.from + 1 }

fn Loss.goes_whole(self) -> Bool { not @is_rewritten and not @is_one_line() }

// One version's lines, with what another has made of each. A line that occurs only once tells its
// block from the others, so we call it a *name*.
type Tally { lines: [List<u8>], fates: [Fate], is_kept_name: List<Bool> }

fn Tally.keeps_name_in(self, lines: Span) -> Bool { @is_kept_name[lines.from..lines.end].has(true) }

// The outermost blocks that are lost.
fn losses(lines: [List<u8>], fates: [Fate], layout: Layout) -> List<Loss> {
  ends = block_ends.of(lines, layout)
  names = outline.unique_lines(lines)
  is_kept_name = List.filled_by(lines.size, at => fates[at] is :kept and names.has(lines[at]))
  tally = Tally { lines, fates, is_kept_name }

  var found = List<Loss>(), open = List<Span>(), done: Size = 0
  for at, fate in fates {
    if at < done or fate is :ignored or shape_of(lines[at], layout).role is :aside { continue }

    block = Span { from: at, end: ends[at] }
    if tally.plain_loss(block) is some(loss) {
      found.push(loss)
      done = block.end
      continue
    }

    var above: Span? = none
    while open.last() is some(last) and last.end <= at { above = open.pop() }
    open.push(block)
    if above is some(neighbor) and tally.mixed_loss(block, above: neighbor) is some(loss) {
      found.push(loss)
      done = block.end
    }
  }

  found
}

// A block that has no line left as it was.
//
//     Host a
//   - Host b
//   -   User b
fn Tally.plain_loss(self, block: Span) -> Loss? {
  own = @fates[block.from..block.end]
  if own.has(:kept) {
    none
  } else {
    Loss { block, lines: block, is_rewritten: not own.has(:lost) }
  }
}

// A block that has lost its first line, though it seems to have others left. The diff may have
// taken those for lines of the block `above`, or the other way around.
fn Tally.mixed_loss(self, block: Span, above: Span) -> Loss? {
  if @fates[block.from] is not :lost { return none }

  if @keeps_name_in(block) {
    if not @has_lost_end(above) and not @has_lent_header(above, to: block) { return none }

    // This block is still there, so it's the one above that has gone, and both are in question.
    return Loss { block, lines: Span { from: above.from, end: block.end }, is_joined: true }
  }

  if not @has_lost_end(above) { return none }

  // What's left is a line that any block could have. It now ends the block above, so the lines that
  // were lost from there have to go with this one's.
  //
  //     Host a
  //   -   User a
  //   - Host b
  //       Port 22
  //     Host c
  //       Port 22
  var from = block.from
  while from > above.from and @fates[from - 1] is :lost | :ignored { from -= 1 }
  Loss { block, lines: Span { from, end: block.end } }
}

// Whether a block's last line is gone, as the first host's is here.
//
//     Host a
//   -   User a
//   - Host b
//       Port 2
fn Tally.has_lost_end(self, block: Span) -> Bool {
  @fates[block.from..block.end].last_where(fate => fate is not :ignored) is not some(:kept)
}

// Whether a block has no name left, and the same header as the next. Here the first block was
// removed and the second's port moved up, but the diff keeps the first's header and port.
//
//     [p]
//   - name: a
//     port: 22
//   - [p]
//     name: b
//   - port: 22
fn Tally.has_lent_header(self, block: Span, to: Span) -> Bool {
  @lines[block.from] == @lines[to.from]
    and not @keeps_name_in(Span { from: block.from, end: to.from })
}

pub fn removals(seeded: Version, version: Version, layout: Layout) -> List<Loss> {
  fates = List.filled_by(seeded.lines.size, at => {
    fate_of(seeded.lines[at], version.at(Cell.of_line(at)), layout)
  })

  losses(seeded.lines, fates, layout)
}

// The cells of each block of several lines that a version has removed.
pub fn removed(seeded: Version, version: Version, layout: Layout) -> List<Cells> {
  found = removals(seeded, version, layout).filter(loss => loss.goes_whole())
  joined(found.map(loss => Cells.of_lines(loss.lines)))
}

// The seeded lines that a diff has paired with another block's: those of two blocks that a version
// seems to have made into one, and those that it has replaced with a new block.
pub fn mixed_up(seeded: Version, version: Version, layout: Layout) -> List<Span> {
  replaced = added(seeded, version, layout).map(cells => seeded.span(cells))
  removals(seeded, version, layout).filter(loss => loss.is_joined).map(loss => loss.lines)
    + replaced.filter(lines => not lines.is_empty())
}

// The cells of each block that a version has added. That's usually one gap, but a diff can pair a
// line of it with one that was there.
pub fn added(seeded: Version, version: Version, layout: Layout) -> List<Cells> {
  fates = List.filled_by(version.lines.size, at => {
    fate_of(version.lines[at], seeded.at(version.cell_of(at)), layout)
  })

  found = losses(version.lines, fates, layout).filter(loss => loss.goes_whole())
  joined(found.map(loss => Cells {
    from: version.cell_of(loss.lines.from),
    end: version.cell_of(loss.lines.end - 1).next(),
  }))
}

// Whether the lines in these cells begin unlike the seeded ones, and so may be no block of their
// own.
pub fn is_headless(seeded: Version, version: Version, cells: Cells, layout: Layout) -> Bool {
  (before, after) = (seeded.within(cells), version.within(cells))
  first_line(before, layout) is some(head)
    and first_line(after, layout) is some(at)
    and shape_of(after[at], layout) != shape_of(before[head], layout)
}

// Joins the runs that overlap, given in the order of their ends.
fn joined(runs: [Cells]) -> List<Cells> {
  var apart = List<Cells>()
  for run in runs {
    var from = run.from
    while apart.last() is some(last) and last.end > from {
      from = min(from, last.from)
      _ = apart.pop()
    }

    apart.push(Cells { from, end: run.end })
  }

  apart
}
