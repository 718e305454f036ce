// Lines up the versions of a text. Each seeded line is a *cell*, and so is each gap above, between
// or below those lines. Every version has the same cells, and shares its own lines out among them:
//
//   cell           seeded     another version
//   at the start
//   line 1         Host a     Host b
//   after line 1              Port 1
//                             Port 2
//   line 2         User a
//   after line 2
//
// So a line's cell holds one line, or none if that was removed, and a gap holds the lines that were
// added there. In this folder a `Span` counts lines, from 0, and a run of cells is a `Cells`.
import ../splice { Span }

// The gaps have the even indexes, and the lines the odd ones.
pub type Cell { index: Size }

pub Cell is Ordered

pub fn Cell.of_line(line: Size) -> Cell { Cell { index: 2 * line + 1 } }

pub fn Cell.gap_above(line: Size) -> Cell { Cell { index: 2 * line } }

pub fn Cell.is_gap(self) -> Bool { @index % 2 == 0 }

pub fn Cell.previous(self) -> Cell { Cell { index: @index - 1 } }

pub fn Cell.next(self) -> Cell { Cell { index: @index + 1 } }

// As `list` shows it.
pub fn Cell.name(self) -> Text {
  lines_above = @index / 2
  if not @is_gap() { return "line {lines_above + 1}" }

  if lines_above == 0 { "at the start" } else { "after line {lines_above}" }
}

// The cells from `from` up to `end`, which isn't one of them.
pub data Cells { from: Cell, end: Cell }

pub Cells is Iterator {
  fn next(edit self) -> Cell? {
    if @from < @end { replace(edit @from, @from.next()) } else { none }
  }
}

// These seeded lines, of which there's at least one, and the gaps between them.
pub fn Cells.of_lines(lines: Span) -> Cells {
  Cells { from: Cell.of_line(lines.from), end: Cell.gap_above(lines.end) }
}

// These seeded lines, with the gaps at both ends too.
pub fn Cells.around(lines: Span) -> Cells {
  Cells { from: Cell.gap_above(lines.from), end: Cell.gap_above(lines.end).next() }
}

// `starts` has the index of the line at which each cell begins, and then the number of lines.
pub type Version { pub readonly lines: List<List<u8>>, starts: List<Size> }

// `places` has a span for each seeded line: the line that it has become, or an empty one if it's
// gone.
pub fn Version.new(take lines: List<List<u8>>, places: [Span]) -> Version {
  var starts: List<Size> = [0]
  for place in places { starts.extend([place.from, place.end]) }
  starts.push(lines.size)
  Version { lines, starts }
}

// The seeded version itself, whose gaps are empty.
pub fn Version.seeded(take lines: List<List<u8>>) -> Version {
  places = List.filled_by(lines.size, at => Span.one(at))
  Version(lines, places)
}

pub fn Version.cells(self) -> Cells {
  Cells { from: Cell { index: 0 }, end: Cell { index: @starts.size - 1 } }
}

pub fn Version.cell_of(self, line: Size) -> Cell {
  Cell { index: @starts.partition_point(start => start <= line) - 1 }
}

// The index of the cell's first line, or of the next line if it has none.
pub fn Version.start(self, cell: Cell) -> Size { @starts[cell.index] }

pub fn Version.span(self, cells: Cells) -> Span {
  Span { from: @start(cells.from), end: @start(cells.end) }
}

pub fn Version.at(self, cell: Cell) -> [List<u8>] { @lines[@start(cell)..@start(cell.next())] }

pub fn Version.within(self, cells: Cells) -> [List<u8>] {
  @lines[@start(cells.from)..@start(cells.end)]
}
