// Guesses where the blocks of a text begin, when we don't know its syntax. A diff doesn't care, and
// among blocks that look alike it takes a line of one for the same line of another.
import ../splice { Span }
import ./shapes { Layout, depth_of, is_blank }

// The place above a line, or the end of the text. The larger the part that begins there, the lower
// its `depth`.
data Cut { depth: Size, is_spaced: Bool }

// Has a cut for each line, and one for the end. A blank line has that of the line after it.
pub type Outline { cuts: List<Cut> }

pub fn Outline.new(lines: [List<u8>], layout: Layout) -> Outline {
  outermost =
    lines.filter(line => not is_blank(line)).map(line => depth_of(line, layout)).min() else 0
  var cuts = List.filled(lines.size + 1, Cut { depth: outermost, is_spaced: true })
  for at in reverse 1..lines.size {
    cuts[at] = if is_blank(lines[at]) {
      cuts[at + 1]
    } else {
      Cut { depth: depth_of(lines[at], layout), is_spaced: is_blank(lines[at - 1]) }
    }
  }

  Outline { cuts }
}

// The lower this is, the more these lines look like whole blocks.
pub fn Outline.raggedness(self, lines: Span) -> Int {
  [@cuts[lines.from], @cuts[lines.end]].sum(
    cut => 2 * cut.depth + if cut.is_spaced { 0 } else { 1 }
  )
}

// If these lines run from one block into another, and begin and end inside them, returns the depth
// of those blocks. With `by_either_end`, one end inside a block is enough.
pub fn Outline.straddled(self, lines: Span, by_either_end: Bool) -> Size? {
  if lines.is_empty() { return none }

  depth = try @cuts[lines.from + 1..lines.end].map(cut => cut.depth).min()
  (first, last) = (@cuts[lines.from].depth, @cuts[lines.end].depth)
  inner = if by_either_end { max(first, last) } else { min(first, last) }
  if depth < inner { depth } else { none }
}

// The most that the depth can be of the blocks that these lines begin and end in.
pub fn Outline.enclosing(self, lines: Span) -> Size {
  max(max(@cuts[lines.from].depth, @cuts[lines.end].depth) - 1, @cuts[0].depth)
}

// Widens each of these parts, which are in order, to whole blocks of its depth. Those that then
// meet are joined.
pub fn Outline.widened(self, parts: [(Span, Size)]) -> List<Span> {
  var wide = List<Span>()
  for (lines, depth) in parts {
    covered = wide.last()?.end else 0
    var from = lines.from, end = max(lines.end, covered)
    while from > covered and @cuts[from].depth > depth { from -= 1 }
    while end < @cuts.size - 1 and @cuts[end].depth > depth { end += 1 }
    if from <= covered { from = wide.pop()?.from else from }
    wide.push(Span { from, end })
  }

  wide
}

// The lines that occur once, and so may tell one block from another.
pub fn unique_lines(lines: [List<u8>]) -> Set<List<u8>> {
  var counts = Map<List<u8>, Int>()
  for line in lines { counts.increment(line) }
  counts.retain((_, count) => count == 1)
  Set.of(counts.keys())
}
