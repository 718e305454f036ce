// Finds the blocks that a version of a file has removed or added. A diff goes line by line, but the
// lines of such a block would join another if they were merged apart.
import ./block_ends
import ./cells { Cell, Cells, Version }
import ./outline
import ./shapes { Layout, are_blank, is_blank, is_comment, shape_of }
import ../splice { Span }

// What another version has made of a line. A diff pairs lines that have nothing in common, so one
// is also `lost` if it's paired with a line of another shape.
type Fate = ignored | kept | rewritten | lost

fn fate_of(line: [u8], paired: [List<u8>], layout: Layout) -> Fate {
  if is_blank(line) { return :ignored }

  other = paired.first() else return :lost
  if other.trim() == line.trim() {
    return if is_comment(line) { :ignored } else { :kept }
  }

  if shape_of(other, layout) == shape_of(line, layout) { :rewritten } else { :lost }
}

// A block that another version doesn't have. `lines` also has those above it that the diff has
// mixed up with its own, and all of the block above if it `is_joined` to that. If each line was
// only rewritten, it may just have been renamed and edited.
data Loss { block: Span, lines: Span, is_rewritten: Bool = false, is_joined: Bool = false }

fn Loss.is_one_line(self) -> Bool { @block.end == @block.from + 1 }

fn Loss.goes_whole(self) -> Bool { not @is_rewritten and not @is_one_line() }

// The outermost blocks that have no line left as it was. Where the block above has lost its end or
// its name, a diff can take the lines of one for the other's, so there it goes by the first line.
fn losses(lines: [List<u8>], fates: [Fate], layout: Layout) -> List<Loss> {
  ends = block_ends.of(lines, layout)
  unique = outline.unique_lines(lines)
  is_name_left = List.filled_by(lines.size, at => fates[at] is :kept and unique.has(lines[at]))
  var found = List<Loss>(), open = List<Size>(), done: Size = 0
  for at, fate in fates {
    if at < done or fate is :ignored or shape_of(lines[at], layout).role is :aside { continue }

    block = Span { from: at, end: ends[at] }
    own = fates[at..block.end]
    if not own.has(:kept) {
      found.push(Loss { block, lines: block, is_rewritten: not own.has(:lost) })
      done = block.end
      continue
    }

    var above: Size? = none
    while open.last() is some(first) and ends[first] <= at { above = open.pop() }
    open.push(at)
    (:lost, some(first)) = (fate, above) else continue

    // If a line that names it is left, it's the block above that has gone.
    is_joined = is_name_left[at..block.end].has(true)
    if fates[first..ends[first]].last_where(each => each is not :ignored) is not some(:kept)
        or (is_joined and lines[first] == lines[at] and not is_name_left[first..at].has(true)) {
      var from = at
      while from > first and (is_joined or fates[from - 1] is :lost | :ignored) { from -= 1 }
      found.push(Loss { block, lines: Span { from, end: block.end }, is_joined })
      done = block.end
    }
  }

  found
}

fn removals(seeded: Version, version: Version, layout: Layout) -> List<Loss> {
  fates = List.filled_by(seeded.lines.size, at => {
    fate_of(seeded.lines[at], version.at(Cell.of_line(at)), layout)
  })

  losses(seeded.lines, fates, layout)
}

// The cells of each block of several lines that a version has removed.
pub fn removed(seeded: Version, version: Version, layout: Layout) -> List<Cells> {
  found = removals(seeded, version, layout).filter(loss => loss.goes_whole())
  joined(found.map(loss => Cells.of_lines(loss.lines)))
}

// The seeded lines that a diff has paired with another block's: those of two blocks that a version
// seems to have made into one, and those that it has replaced with a new block.
pub fn mixed_up(seeded: Version, version: Version, layout: Layout) -> List<Span> {
  replaced = added(seeded, version, layout).map(cells => seeded.span(cells))
  removals(seeded, version, layout).filter(loss => loss.is_joined).map(loss => loss.lines)
    + replaced.filter(lines => not lines.is_empty())
}

// The cells of each block that a version has added. That's usually one gap, but a diff can pair a
// line of it with one that was there.
pub fn added(seeded: Version, version: Version, layout: Layout) -> List<Cells> {
  fates = List.filled_by(version.lines.size, at => {
    fate_of(version.lines[at], seeded.at(version.cell_of(at)), layout)
  })

  found = losses(version.lines, fates, layout).filter(loss => loss.goes_whole())
  joined(found.map(loss => Cells {
    from: version.cell_of(loss.lines.from),
    end: version.cell_of(loss.lines.end - 1).next(),
  }))
}

// The cells of each block that one side removed, if the other added a line inside it or at its end.
// The blank lines and the comments that went with it are among them.
pub fn contested(seeded: Version, remover: Version, adder: Version, layout: Layout) -> List<Cells> {
  ends = block_ends.of(adder.lines, layout)
  removals(seeded, remover, layout).filter_map(loss => {
    own = Cells.of_lines(loss.block)
    if adder.at(own.from) == remover.at(own.from) or (loss.is_one_line() and loss.is_rewritten) {
      return none
    }

    // The block goes on for as long as it does in the version that has it.
    var watched = copy own
    if not adder.at(own.from).is_empty() {
      watched.end = max(own.end, adder.cell_of(ends[adder.start(own.from)] - 1).next())
    }

    // What stands in its place may belong to the block above, so nothing may come between those.
    var cells = Cells.of_lines(with_margins(seeded, remover, loss.lines))
    if not remover.at(cells.end).is_empty() { cells.end = cells.end.next() }
    if not loss.is_one_line() and is_headless(seeded, remover, cells, layout) {
      watched.from = cells.from.previous()
    }

    has_new_line = (copy watched).any(cell => {
      (cell >= own.end or are_blank(seeded.at(cell)))
        and not are_blank(adder.at(cell))
        and adder.at(cell) != seeded.at(cell)
        and adder.at(cell) != remover.at(cell)
    })

    if not has_new_line { return none }

    Cells { from: min(cells.from, watched.from), end: max(cells.end, watched.end) }
  })
}

// The cells from the end of a block to a line of it that one side added or changed, as past a
// comment, if the other has begun a block in between, which would take that line.
pub fn cut_off(seeded: Version, adder: Version, other: Version, layout: Layout) -> List<Cells> {
  new_blocks = added(seeded, other, layout)
  var found = List<Cells>(), from = adder.cells().from
  for cell in adder.cells() {
    line = adder.at(cell)[first_line(adder.at(cell), layout) else continue]
    if adder.at(cell) != seeded.at(cell)
        and shape_of(line, layout).role is not :closer
        and adder.at(cell) != other.at(cell) {
      // A new block that ends here may begin further up, in the place of other lines.
      if new_blocks.get(new_blocks.partition_point(block => block.end < from)) is some(nearest)
          and nearest.end <= cell {
        from = min(from, nearest.from)
      }

      var between = List<List<u8>>()
      for above in (Cells { from, end: cell }) {
        if other.at(above) != seeded.at(above) { between.extend(other.at(above)) }
      }

      ends = block_ends.of(between + [line], layout)
      if ends[..between.size].has(ends.size) { found.push(Cells { from, end: cell.next() }) }
    }

    from = cell.next()
  }

  found
}

// Whether the lines in these cells begin unlike the seeded ones, and so may be no block of their
// own.
pub fn is_headless(seeded: Version, version: Version, cells: Cells, layout: Layout) -> Bool {
  (before, after) = (seeded.within(cells), version.within(cells))
  first_line(before, layout) is some(head)
    and first_line(after, layout) is some(at)
    and shape_of(after[at], layout) != shape_of(before[head], layout)
}

fn first_line(lines: [List<u8>], layout: Layout) -> Size? {
  lines.find_where(line => shape_of(line, layout).role is not :aside)
}

// Widens some seeded lines by the blank ones that were removed around them, and the comments above.
fn with_margins(seeded: Version, remover: Version, lines: Span) -> Span {
  var from = lines.from, end = lines.end
  while from > 0
      and remover.at(Cell.of_line(from - 1)).is_empty()
      and (is_blank(seeded.lines[from - 1]) or is_comment(seeded.lines[from - 1])) {
    from -= 1
  }

  while end < seeded.lines.size
      and remover.at(Cell.of_line(end)).is_empty()
      and is_blank(seeded.lines[end]) {
    end += 1
  }

  Span { from, end }
}

// The gaps after each block that the original has lost, in which the session begins a new block.
pub fn successors(
  seeded: Version,
  original: Version,
  session: Version,
  layout: Layout,
) -> Set<Cell> {
  ends = block_ends.of(session.lines, layout)
  var gaps = Set<Cell>()
  for loss in removals(seeded, original, layout) {
    if loss.is_one_line() { continue }

    for line in loss.block.end..=with_margins(seeded, original, loss.block).end {
      gap = Cell.gap_above(line)
      first = session.start(gap) + (first_line(session.at(gap), layout) else continue)
      if ends[first] > first + 1 or shape_of(session.lines[first], layout).role.is_header() {
        gaps.add(gap)
      }
    }
  }

  gaps
}

// Joins the runs that overlap, given in the order of their ends.
fn joined(runs: [Cells]) -> List<Cells> {
  var apart = List<Cells>()
  for run in runs {
    var from = run.from
    while apart.last() is some(last) and last.end > from {
      from = min(from, last.from)
      _ = apart.pop()
    }

    apart.push(Cells { from, end: run.end })
  }

  apart
}
