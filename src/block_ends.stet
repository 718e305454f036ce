// Guesses which lines make up each block of a text. A block is a header with its lines, or a line
// with those indented under it and any that closes it. README.md has the limits of the guess.
import ./blocks { Layout }

pub type Role =
  | aside  // a blank line or an unindented comment, which neither begins nor ends a block
  | plain
  | closer
  | section   // [name], or ssh's Host
  | listed    // [[name]], which also holds [name.part]
  | document  // ---

pub fn Role.is_header(self) -> Bool { self is :section | :listed | :document }

// What a line looks like, whatever its words are.
pub data Shape { indent: Size, role: Role }

pub fn is_comment(line: [u8]) -> Bool { line.trim().first() is some('#' | ';') }

pub fn shape_of(line: [u8], layout: Layout) -> Shape {
  content = line.trim()
  role: Role = if content.is_empty() or line[0] is '#' | ';' {
    :aside
  } else if layout is :ssh {
    if blocks.is_ssh_header(line) { :section } else { :plain }
  } else if content == "---".bytes {
    :document
  } else if header_name(content) is not none {
    if content.starts_with("[[") { :listed } else { :section }
  } else if is_closer(content) {
    :closer
  } else {
    :plain
  }

  Shape { indent: layout.indent_of(line), role }
}

const around_name = ascii_set("[] \t")

// A shell's test, such as `[ -f a ]`, is no header.
fn header_name(content: [u8]) -> [u8]? {
  if not content.starts_with("[") { return none }

  (bracketed, some(rest)) = content.cut_last(']') else return none
  name = bracketed.trim_chars(around_name)
  is_test = bracketed.contains("[ ") and name.has(' ')
  if name.is_empty() or is_test or not (rest.is_empty() or is_comment(rest)) { return none }

  name
}

const after_word = ascii_set(",;)")

fn is_closer(content: [u8]) -> Bool {
  if content[0] is '}' | ']' | ')' or content.starts_with("</") { return true }

  word = content.trim_chars(after_word).lower_ascii()
  (word.starts_with("end") and word.all(byte => byte.is_letter()))
    or ["fi", "done", "esac", "augroup end"].any(known => word == known.bytes)
}

// For each line, the index of the line after the block that it begins, which may be just itself.
pub fn of(lines: [List<u8>], layout: Layout) -> List<Size> {
  shapes = lines.map(line => shape_of(line, layout))
  var ends: List<Size> = List.filled(lines.size, lines.size)
  var past_asides = List.filled(lines.size + 1, lines.size)
  for at in reverse 0..lines.size {
    first = shapes[at]
    ends[at] = at + 1
    past_asides[at] = if first.role is :aside { past_asides[at + 1] } else { at }
    if first.role is :aside { continue }

    while past_asides[ends[at]] < lines.size {
      next = past_asides[ends[at]]
      if shapes[next].indent < first.indent { break }
      if shapes[next].indent == first.indent
          and not holds(first.role, shapes[next].role)
          and not (first.role is :listed and is_part_of(lines[next], lines[at])) {
        break
      }

      ends[at] = ends[next]

      // One with lines under it, such as `} else {`, carries the block on.
      is_closed = first.role is :plain and shapes[next].indent == first.indent
      if is_closed and ends[next] == next + 1 { break }
    }

    if first.role.is_header() { ends[at] = past_last_comments(lines, ends[at]) }
  }

  ends
}

// Whether a block takes in a line that's indented as its first line is.
table holds(first: Role, next: Role) -> Bool {
  :plain                           | :closer             => true
  :section or :listed or :document | :plain or :closer   => true
  :document                        | :section or :listed => true
  _                                | _                   => false
}

fn is_part_of(header: [u8], listed: [u8]) -> Bool {
  header_name(header.trim()) is some(name)
    and header_name(listed.trim()) is some(whole)
    and name.strip_prefix(whole)?.first() == '.'
}

// Comments right below a header's lines are its own too, unless they're right above another line.
fn past_last_comments(lines: [List<u8>], end: Size) -> Size {
  count =
    lines[end..].find_where(line => line.first() is not some('#' | ';')) else return lines.size
  if lines[end + count].trim().is_empty() { end + count } else { end }
}
