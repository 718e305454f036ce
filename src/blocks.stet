// Guesses where the blocks of a text begin, when we don't know its syntax. A diff doesn't care, and
// among blocks that look alike it takes a line of one for the same line of another.
import ./splice { Span }
import ./text_lines { blank }

// What shows where a file's blocks begin.
pub type Layout =
  | guessed  // headers in brackets, and indentation
  | ssh      // Host and Match lines, whatever is indented

const after_keyword = ascii_set(" \t=")

pub fn is_ssh_header(line: [u8]) -> Bool {
  content = line.trim()
  keyword = content[..content.find_in(after_keyword) else content.size]
  keyword.equals_no_case_ascii("host") or keyword.equals_no_case_ascii("match")
}

// An ssh file is read as if just its hosts' lines were indented.
pub fn Layout.indent_of(self, line: [u8]) -> Size {
  match self {
    :guessed => line.skip(0, blank)
    :ssh => if is_ssh_header(line) or line.starts_with("#") { 0 } else { 1 }
  }
}

// The place above a line, or the end of the text. The larger the part that begins there, the lower
// its `depth`.
data Cut { depth: Size, is_spaced: Bool }

// Has a cut for each line, and one for the end. A blank line has that of the line after it.
pub type Outline { cuts: List<Cut> }

pub fn Outline.new(lines: [List<u8>], layout: Layout) -> Outline {
  outermost =
    lines.filter(line => not is_blank(line)).map(line => layout.depth_of(line)).min() else 0
  var cuts = List.filled(lines.size + 1, Cut { depth: outermost, is_spaced: true })
  for at in reverse 1..lines.size {
    cuts[at] = if is_blank(lines[at]) {
      cuts[at + 1]
    } else {
      Cut { depth: layout.depth_of(lines[at]), is_spaced: is_blank(lines[at - 1]) }
    }
  }

  Outline { cuts }
}

pub fn is_blank(line: [u8]) -> Bool { line.trim().is_empty() }

// Among lines with one indentation, a document or a [[table]] comes first, and then a [section].
fn Layout.depth_of(self, line: [u8]) -> Size {
  content = line.trim()
  is_header = content.starts_with("[") and not content.contains("[ ")
  rank = if content == "---".bytes or (is_header and content.starts_with("[[")) {
    0
  } else if is_header {
    1
  } else {
    2
  }

  3 * @indent_of(line) + rank
}

// The lower this is, the more these lines look like whole blocks.
pub fn Outline.raggedness(self, lines: Span) -> Int {
  [@cuts[lines.from], @cuts[lines.end]].sum(
    cut => 2 * cut.depth + if cut.is_spaced { 0 } else { 1 }
  )
}

// If these lines run from one block into another, and begin and end inside them, returns the depth
// of those blocks. With `by_either_end`, one end inside a block is enough.
pub fn Outline.straddled(self, lines: Span, by_either_end: Bool) -> Size? {
  if lines.is_empty() { return none }

  depth = try @cuts[lines.from + 1..lines.end].map(cut => cut.depth).min()
  (first, last) = (@cuts[lines.from].depth, @cuts[lines.end].depth)
  inner = if by_either_end { max(first, last) } else { min(first, last) }
  if depth < inner { depth } else { none }
}

// The most that the depth can be of the blocks that these lines begin and end in.
pub fn Outline.enclosing(self, lines: Span) -> Size {
  max(max(@cuts[lines.from].depth, @cuts[lines.end].depth) - 1, @cuts[0].depth)
}

// Widens each of these parts, which are in order, to whole blocks of its depth. Those that then
// meet are joined.
pub fn Outline.widened(self, parts: [(Span, Size)]) -> List<Span> {
  var wide = List<Span>()
  for (lines, depth) in parts {
    covered = wide.last()?.end else 0
    var from = lines.from, end = max(lines.end, covered)
    while from > covered and @cuts[from].depth > depth { from -= 1 }
    while end < @cuts.size - 1 and @cuts[end].depth > depth { end += 1 }
    if from <= covered { from = wide.pop()?.from else from }
    wide.push(Span { from, end })
  }

  wide
}

// The lines that occur once, and so may tell one block from another.
pub fn unique_lines(lines: [List<u8>]) -> Set<List<u8>> {
  var counts = Map<List<u8>, Int>()
  for line in lines { counts.increment(line) }
  counts.retain((_, count) => count == 1)
  Set.of(counts.keys())
}
