// Tells whether a merge by lines takes only part of a block that either side removed, or that the
// session added. The lines of that part would join another block.
import ../document { Key }
import ../formats { Contents, Format }
import ../items { Item }
import ../selection { Selection }
import ./block_changes
import ./cells { Cells, Version }
import ./plain_lines { key_of }
import ./shapes { Layout, are_blank, is_blank }

pub type BlockMerge {
  layout: Layout,
  seeded: Version,
  session: read Version,
  original: read Version,
  accepted: read Set<Key>,
  pending: Set<Key>,  // the items that are neither blank nor merged already
}

// Returns none if the file isn't compared by lines. `offered` has all of its items.
pub fn BlockMerge.of(
  format: Format,
  seeded: Contents,
  selection: Selection,
  offered: [Item],
) -> BlockMerge? {
  :lines(cr, layout) = format else return none
  pending = offered.filter_map(item => {
    :lines(part) = item.change else return none
    is_blank_line = is_blank(part.seeded else []) and is_blank(part.session else [])
    if item.standing is :present or is_blank_line { none } else { copy part.key }
  })

  BlockMerge {
    layout,
    seeded: Version.seeded(
      plain_lines.lines_of(formats.with_last_line_ended(seeded else [], cr), cr)
    ),
    session: selection.session.lined_up else panic("it was read by lines"),
    original: selection.original.lined_up else panic("it was read by lines"),
    accepted: selection.accepted,
    pending: Set.of(pending),
  }
}

// The items that it leaves out, if it takes only part of a block that the session removed.
pub fn BlockMerge.rest_of_removed(self) -> List<Key>? {
  @left_out(block_changes.removed(@seeded, @session, @layout))
}

// The items that it leaves out, if it takes only part of a block that the session added.
pub fn BlockMerge.rest_of_added(self) -> List<Key>? {
  @left_out(block_changes.added(@seeded, @session, @layout))
}

fn BlockMerge.left_out(self, blocks: [Cells]) -> List<Key>? {
  missing = blocks.flat_map(block => {
    keys = block.map(cell => key_of(cell)).filter(key => @pending.has(key))
    if not keys.any(key => @accepted.has(key)) { return [] }

    keys.filter(key => not @accepted.has(key))
  })

  if missing.is_empty() { none } else { missing }
}

// Whether it puts back only some of the session's lines for a block that the user removed, or lines
// that have no header.
pub fn BlockMerge.restores_part(self) -> Bool {
  block_changes.removed(@seeded, @original, @layout).any(block => {
    restorable = block.filter(cell => {
      not are_blank(@session.at(cell)) and @original.at(cell) != @session.at(cell)
    })

    count = restorable.count(cell => @accepted.has(key_of(cell)))
    count > 0
      and (count < restorable.size or block_changes.is_headless(@seeded, @session, block, @layout))
  })
}
