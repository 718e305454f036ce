// Recognizes an original that has just had some of the session's changes merged into it. Among
// repeated lines a diff could read those as other changes, and they'd be offered a second time.
import ../splice { Span }
import ./block_changes
import ./cells { Cell, Cells, Version }
import ./shapes { Layout }

// Returns none unless the lines are the seeded version with some of the session's changes.
pub fn read(seeded: Version, session: Version, lines: [List<u8>], layout: Layout) -> Version? {
  // No merge takes part of a removed block. They end alike, so one could be read as parts of two.
  steps = steps_of(seeded.cells(), whole_parts: block_changes.removed(seeded, session, layout))

  // For each step, the lines at which it could end, each with where it begins then.
  var reached: List<Map<Size, Size>> = [Map.of_pairs([(0, 0)])]
  for at, step in steps {
    choices = [seeded.within(step), session.within(step)]
    var ends = Map<Size, Size>()
    for from, _ in reached[at] {
      for choice in choices {
        if lines[from..].first_items(choice.size) == choice { ends[from + choice.size] = from }
      }
    }

    reached.push(ends)
  }

  // Going back from the last line, each step's cells are as they are in the version that it took.
  var places = List<Span>(), end = lines.size
  for at, step in reverse steps {
    from = try reached[at + 1].get(end)
    source = if lines[from..end] == seeded.within(step) { seeded } else { session }
    shift = from - source.start(step.from)
    for line in reverse seeded.start(step.from)..seeded.start(step.end) {
      cell = Cell.of_line(line)
      places.push(Span { from: source.start(cell) + shift, end: source.start(cell.next()) + shift })
    }

    end = from
  }

  Version(copy lines, places.reversed())
}

// Each of the `whole_parts`, and each other cell by itself.
fn steps_of(all: Cells, whole_parts: [Cells]) -> List<Cells> {
  ends = Map.of(whole_parts, part => (part.from, part.end))
  var steps = List<Cells>(), from = all.from
  while from < all.end {
    end = ends.get(from) else from.next()
    steps.push(Cells { from, end })
    from = end
  }

  steps
}
