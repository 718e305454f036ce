// Finds the blocks that a version of a file has removed or added. A diff goes line by line, but the
// lines of such a block would join another if they were merged apart.
import ./block_ends
import ./cells { Cell, Cells, Version }
import ./outline
import ./shapes { Layout, first_line, is_blank, is_comment, shape_of }
import ../splice { Span }

// What another version has made of a line. A diff pairs lines that have nothing in common, so one
// is also `lost` if it's paired with a line of another shape.
type Fate = ignored | kept | rewritten | lost

fn fate_of(line: [u8], paired: [List<u8>], layout: Layout) -> Fate {
  if is_blank(line) { return :ignored }

  other = paired.first() else return :lost
  if other.trim() == line.trim() {
    return if is_comment(line) { :ignored } else { :kept }
  }

  if shape_of(other, layout) == shape_of(line, layout) { :rewritten } else { :lost }
}

// A block that another version doesn't have. `lines` also has those above it that the diff has
// mixed up with its own, and all of the block above if it `is_joined` to that. If each line was
// only rewritten, it may just have been renamed and edited.
pub data Loss { block: Span, lines: Span, is_rewritten: Bool = false, is_joined: Bool = false }

pub fn Loss.is_one_line(self) -> Bool { @block.end == @block.from + 1 }

fn Loss.goes_whole(self) -> Bool { not @is_rewritten and not @is_one_line() }

// The outermost blocks that have no line left as it was. Where the block above has lost its end or
// its name, a diff can take the lines of one for the other's, so there it goes by the first line.
fn losses(lines: [List<u8>], fates: [Fate], layout: Layout) -> List<Loss> {
  ends = block_ends.of(lines, layout)
  unique = outline.unique_lines(lines)
  is_name_left = List.filled_by(lines.size, at => fates[at] is :kept and unique.has(lines[at]))
  var found = List<Loss>(), open = List<Size>(), done: Size = 0
  for at, fate in fates {
    if at < done or fate is :ignored or shape_of(lines[at], layout).role is :aside { continue }

    block = Span { from: at, end: ends[at] }
    own = fates[at..block.end]
    if not own.has(:kept) {
      found.push(Loss { block, lines: block, is_rewritten: not own.has(:lost) })
      done = block.end
      continue
    }

    var above: Size? = none
    while open.last() is some(first) and ends[first] <= at { above = open.pop() }
    open.push(at)
    (:lost, some(first)) = (fate, above) else continue

    // If a line that names it is left, it's the block above that has gone.
    is_joined = is_name_left[at..block.end].has(true)
    if fates[first..ends[first]].last_where(each => each is not :ignored) is not some(:kept)
        or (is_joined and lines[first] == lines[at] and not is_name_left[first..at].has(true)) {
      var from = at
      while from > first and (is_joined or fates[from - 1] is :lost | :ignored) { from -= 1 }
      found.push(Loss { block, lines: Span { from, end: block.end }, is_joined })
      done = block.end
    }
  }

  found
}

pub fn removals(seeded: Version, version: Version, layout: Layout) -> List<Loss> {
  fates = List.filled_by(seeded.lines.size, at => {
    fate_of(seeded.lines[at], version.at(Cell.of_line(at)), layout)
  })

  losses(seeded.lines, fates, layout)
}

// The cells of each block of several lines that a version has removed.
pub fn removed(seeded: Version, version: Version, layout: Layout) -> List<Cells> {
  found = removals(seeded, version, layout).filter(loss => loss.goes_whole())
  joined(found.map(loss => Cells.of_lines(loss.lines)))
}

// The seeded lines that a diff has paired with another block's: those of two blocks that a version
// seems to have made into one, and those that it has replaced with a new block.
pub fn mixed_up(seeded: Version, version: Version, layout: Layout) -> List<Span> {
  replaced = added(seeded, version, layout).map(cells => seeded.span(cells))
  removals(seeded, version, layout).filter(loss => loss.is_joined).map(loss => loss.lines)
    + replaced.filter(lines => not lines.is_empty())
}

// The cells of each block that a version has added. That's usually one gap, but a diff can pair a
// line of it with one that was there.
pub fn added(seeded: Version, version: Version, layout: Layout) -> List<Cells> {
  fates = List.filled_by(version.lines.size, at => {
    fate_of(version.lines[at], seeded.at(version.cell_of(at)), layout)
  })

  found = losses(version.lines, fates, layout).filter(loss => loss.goes_whole())
  joined(found.map(loss => Cells {
    from: version.cell_of(loss.lines.from),
    end: version.cell_of(loss.lines.end - 1).next(),
  }))
}

// Whether the lines in these cells begin unlike the seeded ones, and so may be no block of their
// own.
pub fn is_headless(seeded: Version, version: Version, cells: Cells, layout: Layout) -> Bool {
  (before, after) = (seeded.within(cells), version.within(cells))
  first_line(before, layout) is some(head)
    and first_line(after, layout) is some(at)
    and shape_of(after[at], layout) != shape_of(before[head], layout)
}

// Joins the runs that overlap, given in the order of their ends.
fn joined(runs: [Cells]) -> List<Cells> {
  var apart = List<Cells>()
  for run in runs {
    var from = run.from
    while apart.last() is some(last) and last.end > from {
      from = min(from, last.from)
      _ = apart.pop()
    }

    apart.push(Cells { from, end: run.end })
  }

  apart
}
