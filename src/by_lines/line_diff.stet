// Finds where a version of a text differs from the seeded one. A diff can put one change in several
// places, so each is moved to where it looks most like whole blocks.
import diff
import ../splice { Span }
import ./cells { Version }
import ./outline { Outline }
import ./shapes { Layout }

// The lines at `removed` in the seeded version gave way to those at `added`.
pub data Hunk { removed: Span, added: Span }

// A version of a text, and the hunks that lined it up with the seeded one.
pub data Diff { version: Version, hunks: List<Hunk> }

pub fn Diff.new(seeded: Version, take lines: List<List<u8>>, layout: Layout) -> Diff {
  hunks = hunks_between(seeded.lines, lines, layout)
  places = places_of(seeded.lines, lines, hunks)
  Diff { version: Version(lines, places), hunks }
}

// The line that each seeded one has become, or an empty span if it's gone.
fn places_of(before: [List<u8>], after: [List<u8>], hunks: [Hunk]) -> List<Span> {
  var places = List<Span>(), next: Size = 0
  for hunk in hunks {
    while places.size < hunk.removed.from {
      places.push(Span.one(next))
      next += 1
    }

    removed = before[hunk.removed.from..hunk.removed.end]
    added = after[hunk.added.from..hunk.added.end]
    for (from, to) in diff.pair_lines(removed, added, line => line) {
      while places.size < hunk.removed.from + from { places.push(Span.at(next)) }
      places.push(Span.one(hunk.added.from + to))
      next = hunk.added.from + to + 1
    }

    while places.size < hunk.removed.end { places.push(Span.at(next)) }
    next = hunk.added.end
  }

  places + List.filled_by(before.size - places.size, offset => Span.one(next + offset))
}

fn hunks_between(before: [List<u8>], after: [List<u8>], layout: Layout) -> List<Hunk> {
  var found = List<Hunk>(), from = (0, 0)
  kept = diff.items(before, after).filter_map(change => {
    if change is :same(i, j) { (i, j) } else { none }
  })

  for (i, j) in kept + [(before.size, after.size)] {
    if (i, j) != from {
      found.push(Hunk {
        removed: Span { from: from.0, end: i },
        added: Span { from: from.1, end: j },
      })
    }

    from = (i + 1, j + 1)
  }

  // A block among repeated lines, such as blank ones, can be found in several places. Taking the
  // last of the best each time gives it the same key in every version.
  var limit = before.size
  for edit hunk in reverse found {
    hunk = hunk.slid_down(limit, before, after)
    limit = hunk.removed.from
  }

  outlines = (Outline(before, layout), Outline(after, layout))
  var placed = List<Hunk>()
  for at, lowest in found {
    hunk = lowest.tidiest(end_of(placed), before, after, outlines)

    // A diff can split one removed or added block in two, at a line that its neighbor has too.
    if placed.last() is some(above) and above.joined(hunk, before, after) is some(both) {
      whole = both.slid_down(found.get(at + 1)?.removed.from else before.size, before, after)
        .tidiest(end_of(placed[..placed.size - 1]), before, after, outlines)
      if whole.raggedness(outlines) < min(above.raggedness(outlines), hunk.raggedness(outlines)) {
        placed[placed.size - 1] = whole
        continue
      }
    }

    placed.push(hunk)
  }

  placed
}

fn end_of(changes: [Hunk]) -> Size { changes.last()?.removed.end else 0 }

fn Hunk.slid_down(self, limit: Size, before: [List<u8>], after: [List<u8>]) -> Hunk {
  var later = self
  while later.removed.end < limit and later.can_slide(before, after) { later = later.moved(1) }
  later
}

// The same change, here or as far up as `floor`, where it looks most like whole blocks.
fn Hunk.tidiest(
  self,
  floor: Size,
  before: [List<u8>],
  after: [List<u8>],
  outlines: (Outline, Outline),
) -> Hunk {
  var best = self, earlier = self
  while earlier.removed.from > floor and earlier.moved(-1).can_slide(before, after) {
    earlier = earlier.moved(-1)
    if earlier.raggedness(outlines) < best.raggedness(outlines) { best = earlier }
  }

  best
}

// Makes one hunk of two that only remove lines, or only add them, if they can slide together.
fn Hunk.joined(self, next: Hunk, before: [List<u8>], after: [List<u8>]) -> Hunk? {
  if not ((@added.is_empty() and next.added.is_empty())
      or (@removed.is_empty() and next.removed.is_empty())) {
    return none
  }

  var first = copy self, second = copy next
  while first.removed.end < second.removed.from {
    if first.can_slide(before, after) {
      first = first.moved(1)
    } else {
      second = second.moved(-1)
      if not second.can_slide(before, after) { return none }
    }
  }

  Hunk {
    removed: Span { from: first.removed.from, end: second.removed.end },
    added: Span { from: first.added.from, end: second.added.end },
  }
}

// Whether it's the same change a line further on.
fn Hunk.can_slide(self, before: [List<u8>], after: [List<u8>]) -> Bool {
  if @removed.is_empty() { return after[@added.from] == after[@added.end] }

  @added.is_empty() and before[@removed.from] == before[@removed.end]
}

fn Hunk.moved(self, lines: Int) -> Hunk {
  Hunk {
    removed: Span { from: @removed.from + lines, end: @removed.end + lines },
    added: Span { from: @added.from + lines, end: @added.end + lines },
  }
}

fn Hunk.raggedness(self, outlines: (Outline, Outline)) -> Int {
  (before, after) = outlines
  if @removed.is_empty() { after.raggedness(@added) } else { before.raggedness(@removed) }
}
