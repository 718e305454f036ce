// Reads text whose syntax we don't know, such as a script. Each of its cells counts as a setting.
//
// Start here, and at cells.stet. Each other module in this folder has one job:
// - line_diff lines a version up with the seeded one, and partial_merges does that for an original
//   that has had some changes merged.
// - doubts finds the cells where a change has no single place, and whole_blocks the merges that
//   take part of a block. Both go by the blocks that block_changes finds removed or added.
// - shapes says what one line looks like. From that, outline guesses where a text is best cut, and
//   block_ends which lines make up each block.
import ../document { Document, Entry, Key, key_below, top }
import ../splice { Span }
import ../text_lines { Cr }
import ./cells { Cell, Version }
import ./doubts { Doubts }
import ./line_diff { Diff }
import ./partial_merges
import ./shapes { Layout }

// For an original, pass the `session` too, since some of its changes may have been merged already.
pub fn parse(text: [u8], seeded: [u8], cr: Cr, layout: Layout, session: [u8]? = none) -> Document {
  before = Version.seeded(lines_of(seeded, cr))
  edits = Diff(before, lines_of(text, cr), layout)
  (version, unsure) = if session is some(other) {
    read_original(before, edits, lines_of(other, cr), layout)
  } else {
    (edits.version, Doubts {})
  }

  offsets = text_lines.split(text).map(line => line.whole.from) + [text.size]
  var parsed = Document.new(copy text)
  for cell in version.cells() {
    bytes = Span { from: offsets[version.start(cell)], end: offsets[version.start(cell.next())] }
    parsed.add(key_of(cell), Entry {
      value: content_of(bytes.of(text), cr),
      lines: bytes,
      body: bytes,
      written: bytes,
      is_ambiguous: unsure.cover(cell, version),
    })
  }

  parsed.lined_up = version
  parsed
}

pub fn key_of(cell: Cell) -> Key { key_below(top, cell.name()) }

fn read_original(
  seeded: Version,
  take edits: Diff,
  take session: List<List<u8>>,
  layout: Layout,
) -> (Version, Doubts) {
  original = edits.version.lines
  if original == seeded.lines or original == session { return (edits.version, Doubts {}) }

  changes = Diff(seeded, session, layout)
  if partial_merges.read(seeded, changes.version, original, layout) is some(merged) {
    return (merged, Doubts {})
  }

  unsure = Doubts(seeded, edits, changes, layout)
  (edits.version, unsure)
}

pub fn lines_of(text: [u8], cr: Cr) -> List<List<u8>> {
  text_lines.split(text).map(line => content_of(line.whole.of(text), cr))
}

fn content_of(lines: [u8], cr: Cr) -> List<u8> {
  plain = cr.plain(lines)
  copy (plain.strip_suffix("\n") else plain)
}
