fn lines_of(text: Str) -> List<List<u8>> { text.split('|').map(line => copy line.bytes) }

// The example at the top of cells.stet.
fn changed() -> Version {
  Version(lines_of("Host b|Port 1|Port 2"), [Span.one(0), Span.at(3)])
}

test "a version shares its lines out among the seeded lines and the gaps" {
  version = changed()
  expect version.cells()
      .map(cell => "{cell.name()}: {version.at(cell).join("|".bytes).utf8_lossy()}")
    == [
      "at the start: ",
      "line 1: Host b",
      "after line 1: Port 1|Port 2",
      "line 2: ",
      "after line 2: ",
    ]
  expect [0, 1, 2].map(line => version.cell_of(line).name())
    == ["line 1", "after line 1", "after line 1"]
}

test "a run of cells has the gaps between its lines, and those at its ends only if it's asked to" {
  first = Span.one(0)
  expect changed().within(Cells.of_lines(first)) == lines_of("Host b")
  expect changed().within(Cells.around(first)) == lines_of("Host b|Port 1|Port 2")
  expect Cells.of_lines(Span { from: 0, end: 2 }).map(cell => cell.name())
    == ["line 1", "after line 1", "line 2"]
}

test "the seeded version has each line in its own cell" (lines: List<List<u8>>) {
  seeded = Version.seeded(lines)
  for at, line in lines { expect seeded.at(Cell.of_line(at)) == [line] }
  expect seeded.cells().all(cell => seeded.at(cell).is_empty() == cell.is_gap())
}
