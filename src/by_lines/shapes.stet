// Tells what a line looks like, which is all that we have to go by in a text of unknown syntax.
//
// There are two tests for a header, since a mistake costs them different things:
// - `shape_of` decides which lines make up a block. A false header takes in every line up to the
//   next, and merges of those are then refused. So it asks for a whole `[name]`, and `[1],` in a
//   list isn't one.
// - `depth_of` ranks the places where a diff could begin or end a change. Each of those makes the
//   same text, so it goes by how the line begins. To it `[1],` is a header, and `[ name ]` isn't.
// Changing the second would move changes to other lines, and so renumber a kept session's items.
import ../text_lines { blank }

// What shows where a file's blocks begin.
pub type Layout =
  | guessed  // headers in brackets, and indentation
  | ssh      // Host and Match lines, whatever is indented

pub fn is_blank(line: [u8]) -> Bool { line.trim().is_empty() }

pub fn are_blank(lines: [List<u8>]) -> Bool { lines.all(line => is_blank(line)) }

pub fn is_comment(line: [u8]) -> Bool { line.trim().first() is some('#' | ';') }

const after_keyword = ascii_set(" \t=")

pub fn is_ssh_header(line: [u8]) -> Bool {
  content = line.trim()
  keyword = content[..content.find_in(after_keyword) else content.size]
  keyword.equals_no_case_ascii("host") or keyword.equals_no_case_ascii("match")
}

// An ssh file is read as if just its hosts' lines were indented.
fn indent_of(line: [u8], layout: Layout) -> Size {
  match layout {
    :guessed => line.skip(0, blank)
    :ssh => if is_ssh_header(line) or line.starts_with("#") { 0 } else { 1 }
  }
}

pub type Role =
  | aside  // a blank line or an unindented comment, which neither begins nor ends a block
  | plain
  | closer
  | section   // [name], or ssh's Host
  | listed    // [[name]], which also holds [name.part]
  | document  // ---

pub fn Role.is_header(self) -> Bool { self is :section | :listed | :document }

// What a line looks like, whatever its words are.
pub data Shape { indent: Size, role: Role }

pub fn shape_of(line: [u8], layout: Layout) -> Shape {
  content = line.trim()
  role: Role = if content.is_empty() or line[0] is '#' | ';' {
    :aside
  } else if layout is :ssh {
    if is_ssh_header(line) { :section } else { :plain }
  } else if content == "---".bytes {
    :document
  } else if header_name(content) is not none {
    if content.starts_with("[[") { :listed } else { :section }
  } else if is_closer(content) {
    :closer
  } else {
    :plain
  }

  Shape { indent: indent_of(line, layout), role }
}

// The first of these lines that's neither blank nor an unindented comment.
pub fn first_line(lines: [List<u8>], layout: Layout) -> Size? {
  lines.find_where(line => shape_of(line, layout).role is not :aside)
}

const around_name = ascii_set("[] \t")

// A shell's test, such as `[ -f a ]`, is no header.
pub fn header_name(content: [u8]) -> [u8]? {
  if not content.starts_with("[") { return none }

  (bracketed, some(rest)) = content.cut_last(']') else return none
  name = bracketed.trim_chars(around_name)
  is_test = bracketed.contains("[ ") and name.has(' ')
  if name.is_empty() or is_test or not (rest.is_empty() or is_comment(rest)) { return none }

  name
}

const after_word = ascii_set(",;)")

fn is_closer(content: [u8]) -> Bool {
  if content[0] is '}' | ']' | ')' or content.starts_with("</") { return true }

  word = content.trim_chars(after_word).lower_ascii()
  (word.starts_with("end") and word.all(byte => byte.is_letter()))
    or ["fi", "done", "esac", "augroup end"].any(known => word == known.bytes)
}

// The larger the part of a text that this line seems to begin, the lower this is. Among lines with
// one indentation, a document or a [[table]] comes first, and then a [section].
pub fn depth_of(line: [u8], layout: Layout) -> Size {
  content = line.trim()
  begins_like_header = content.starts_with("[") and not content.contains("[ ")
  rank = if content == "---".bytes or (begins_like_header and content.starts_with("[[")) {
    0
  } else if begins_like_header {
    1
  } else {
    2
  }

  3 * indent_of(line, layout) + rank
}
