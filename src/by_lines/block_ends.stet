// Guesses which lines make up each block of a text. A block is a header with its lines, or a line
// with those indented under it and any that closes it. README.md has the limits of the guess.
import ./shapes { Layout, Role, header_name, shape_of }

// For each line, the index of the line after the block that it begins, which may be just itself.
pub fn of(lines: [List<u8>], layout: Layout) -> List<Size> {
  shapes = lines.map(line => shape_of(line, layout))
  var ends: List<Size> = List.filled(lines.size, lines.size)
  var past_asides = List.filled(lines.size + 1, lines.size)
  for at in reverse 0..lines.size {
    first = shapes[at]
    ends[at] = at + 1
    past_asides[at] = if first.role is :aside { past_asides[at + 1] } else { at }
    if first.role is :aside { continue }

    while past_asides[ends[at]] < lines.size {
      next = past_asides[ends[at]]
      if shapes[next].indent < first.indent { break }
      if shapes[next].indent == first.indent
          and not holds(first.role, shapes[next].role)
          and not (first.role is :listed and is_part_of(lines[next], lines[at])) {
        break
      }

      ends[at] = ends[next]

      // One with lines under it, such as `} else {`, carries the block on.
      is_closed = first.role is :plain and shapes[next].indent == first.indent
      if is_closed and ends[next] == next + 1 { break }
    }

    if first.role.is_header() { ends[at] = past_last_comments(lines, ends[at]) }
  }

  ends
}

// Whether a block takes in a line that's indented as its first line is.
table holds(first: Role, next: Role) -> Bool {
  :plain                           | :closer             => true
  :section or :listed or :document | :plain or :closer   => true
  :document                        | :section or :listed => true
  _                                | _                   => false
}

fn is_part_of(header: [u8], listed: [u8]) -> Bool {
  header_name(header.trim()) is some(name)
    and header_name(listed.trim()) is some(whole)
    and name.strip_prefix(whole)?.first() == '.'
}

// Comments right below a header's lines are its own too, unless they're right above another line.
fn past_last_comments(lines: [List<u8>], end: Size) -> Size {
  count =
    lines[end..].find_where(line => line.first() is not some('#' | ';')) else return lines.size
  if lines[end + count].trim().is_empty() { end + count } else { end }
}
