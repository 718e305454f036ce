// Finds the blocks that a version of a file has removed or added. A diff goes line by line, but the
// lines of such a block would join another if they were merged apart.
import ./block_ends
import ./blocks { Layout }
import ./splice { Span }

// A version's lines, lined up with the seeded ones. Those and the gaps around them take turns, as
// *cells*. `bounds` has the index of the line at which each cell begins, and then the number of
// lines.
pub data Version { lines: List<List<u8>>, bounds: List<Size> }

fn Version.cell(self, cell: Size) -> [List<u8>] { @lines[@bounds[cell]..@bounds[cell + 1]] }

fn Version.cell_of(self, line: Size) -> Size { @bounds.partition_point(bound => bound <= line) - 1 }

// What another version has made of a line. A diff pairs lines that have nothing in common, so one
// is also `lost` if it's paired with a line of another shape.
type Fate = ignored | kept | rewritten | lost

fn fate_of(line: [u8], paired: [List<u8>], layout: Layout) -> Fate {
  if line.trim().is_empty() { return :ignored }

  other = paired.first() else return :lost
  if other.trim() == line.trim() {
    return if block_ends.is_comment(line) { :ignored } else { :kept }
  }

  if block_ends.shape_of(other, layout) == block_ends.shape_of(line, layout) {
    :rewritten
  } else {
    :lost
  }
}

// A block that another version doesn't have. `lines` also has those above it that the diff has
// mixed up with its own. If each line was only rewritten, it may just have been renamed and edited.
data Loss { block: Span, lines: Span, is_rewritten: Bool }

// The outermost blocks that have no line left as it was. Where the block above has changed at its
// end, a diff can take the last lines of one for the other's, so there it goes by the first line.
fn losses(lines: [List<u8>], fates: [Fate], layout: Layout) -> List<Loss> {
  ends = block_ends.of(lines, layout)
  unique = blocks.unique_lines(lines)
  var found = List<Loss>(), open = List<Size>(), done: Size = 0
  for at, fate in fates {
    if at < done or fate is :ignored or block_ends.shape_of(lines[at], layout).role is :aside {
      continue
    }

    block = Span { from: at, end: ends[at] }
    own = fates[at..block.end]
    if not own.has(:kept) {
      found.push(Loss { block, lines: block, is_rewritten: not own.has(:lost) })
      done = block.end
      continue
    }

    var above: Size? = none
    while open.last() is some(first) and ends[first] <= at { above = open.pop() }
    open.push(at)
    if fate is :lost
        and above is some(first)
        and fates[first..ends[first]].last_where(each => each is not :ignored) is not some(:kept) {
      // If a line that names it is left, it's the block above that has gone.
      is_joined = any line in at..block.end { fates[line] is :kept and unique.has(lines[line]) }
      var from = at
      while from > first and (is_joined or fates[from - 1] is :lost | :ignored) { from -= 1 }
      found.push(Loss { block, lines: Span { from, end: block.end }, is_rewritten: false })
      done = block.end
    }
  }

  found
}

fn removals(seeded: [List<u8>], version: Version, layout: Layout) -> List<Loss> {
  fates = List.filled_by(seeded.size, at => fate_of(seeded[at], version.cell(2 * at + 1), layout))
  losses(seeded, fates, layout)
}

// The cells of these seeded lines, and the gaps between them.
fn cells_of(lines: Span) -> Span { Span { from: 2 * lines.from + 1, end: 2 * lines.end } }

// The cells of each block that the session removed.
pub fn removed(seeded: [List<u8>], session: Version, layout: Layout) -> List<Span> {
  found = removals(seeded, session, layout).filter(loss => not loss.is_rewritten)
  joined(found.map(loss => cells_of(loss.lines)))
}

// The cells of each block that the session added. That's usually one gap, but a diff can pair a
// line of it with one that was there.
pub fn added(seeded: [List<u8>], session: Version, layout: Layout) -> List<Span> {
  fates = List.filled_by(session.lines.size, at => {
    cell = session.cell_of(at)
    fate_of(session.lines[at], seeded[cell / 2..(cell + 1) / 2], layout)
  })

  found = losses(session.lines, fates, layout).filter(loss => not loss.is_rewritten)
  joined(found.map(loss => Span {
    from: session.cell_of(loss.lines.from),
    end: session.cell_of(loss.lines.end - 1) + 1,
  }))
}

// Joins the spans that overlap, given in the order of their ends.
fn joined(spans: [Span]) -> List<Span> {
  var apart = List<Span>()
  for span in spans {
    var from = span.from
    while apart.last() is some(last) and last.end > from {
      from = min(from, last.from)
      _ = apart.pop()
    }

    apart.push(Span { from, end: span.end })
  }

  apart
}
