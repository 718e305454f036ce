// Works out what YAML's scalars mean, where all of its readers agree.
import ./escapes
import ./meanings
import ./text_lines { blank }

pub const white_space = ascii_set(" \t\r\n")

// What some version of YAML takes for other than a string.
const special_words: List<Text> = [
  "", "~", "null", "true", "false", "yes", "no", "on", "off", "y", "n", "=", "<<", ".inf", ".nan",
]

// What a number, a date or a time can be made of.
const number_bytes = ascii_set("0123456789_.,:+-etz \t")

// The meaning of a scalar with no quotes. That's only a string if no reader gives it another type.
pub fn plain(text: [u8]) -> List<u8> {
  lower = text.lower_ascii()
  word = lower.strip_prefix("-") else lower.strip_prefix("+") else lower[..]
  is_typed = special_words.any(special => special.bytes == word)
    or could_be_number(word)
    or text.starts_with(":")  // a symbol, to Ruby
  if is_typed { meanings.as_written(text) } else { meanings.string(text) }
}

// A version or an address, with several dots, is a string.
fn could_be_number(word: [u8]) -> Bool {
  word.starts_with("0x")
    or word.starts_with("0o")
    or word.starts_with("0b")
    or (word.first() is '0'..='9' | '.' | '_'
      and word.skip(0, number_bytes) == word.size
      and word.any(byte => byte.is_digit())
      and word.count(byte => byte == '.') <= 1)
}

// What the white space between two words of a scalar stands for. One line break is a space.
pub fn folded(space: [u8]) -> List<u8> {
  match space.count(byte => byte == '\n') {
    0 => copy space
    1 => [' ']
    breaks => List.filled(breaks - 1, u8('\n'))
  }
}

pub data Unclosed {}

// Returns what the string at `opening` holds, and where it ends.
pub fn quoted(text: [u8], opening: Size) -> (List<u8>, Size)? {
  quote = text[opening]
  var content = List<u8>(), at = opening + 1
  loop {
    byte = text.get(at) else fail Unclosed {}
    if white_space.has(byte) {
      end = text.skip(at, white_space)
      content += folded(text[at..end])
      at = end
    } else if quote == '"' and byte == '\\' {
      (char, size) = try escaped(text[at + 1..])
      content += char
      at += 1 + size
    } else if quote == '\'' and text[at..].starts_with("''") {
      content.push(quote)
      at += 2
    } else if byte == quote {
      return (content, at + 1)
    } else {
      content.push(byte)
      at += 1
    }
  }
}

// A backslash at the end of a line takes out that line break, and the indentation after it.
fn escaped(rest: [u8]) -> (List<u8>, Size)? {
  if rest.first() is not ('\r' | '\n') { return escapes.read(rest, "0abt\tnvfre \"/\\N_LPxuU") }

  space = rest[..rest.skip(0, white_space)]
  (space.filter(byte => byte == '\n').split_off(1), space.size)
}

// Returns what the block of text at `opening` holds, and where it ends. `outer` is the indentation
// of the list or the mapping that it's in.
pub fn text_block(text: [u8], opening: Size, outer: Int) -> (List<u8>, Size)? {
  start = text_lines.next_line(text, opening)
  header = text[opening..start].cut('#').0.trim_end()
  marks = header[1..]
  if marks.size > 2 or marks.any(mark => mark is not ('+' | '-' | '1'..='9')) { return none }

  var margin: Int? =
    marks.first_where(mark => mark.is_digit()).map(digit => outer + Int(digit - '0'))
  var lines = List<List<u8>>(), at = start, end = start, size: Size = 0

  // A blank line at the start can't be indented further than the text, so it sets a least margin.
  var least = outer + 1
  while at < text.size {
    next = text_lines.next_line(text, at)
    line = text[at..next].trim_chars(line_ending)
    spaces = line.skip(0, " ")
    least = max(least, spaces)
    if spaces < line.size {
      margin = margin else least
      if spaces < (margin else 0) { break }
    }

    lines.push(copy line[min(margin else spaces, spaces)..])
    if not lines[lines.size - 1].is_empty() or marks.has('+') { (end, size) = (next, lines.size) }
    at = next
  }

  lines.truncate(size)
  var content = if header[0] == '>' {
    folded_lines(lines)
  } else {
    lines.flat_map(line => concat([line, "\n"]))
  }

  if marks.has('-') or text[end - 1] != '\n' { _ = content.pop() }
  (content, end)
}

const line_ending = ascii_set("\r\n")

// Lines are joined, except around those that are indented further.
fn folded_lines(lines: [List<u8>]) -> List<u8> {
  var content = List<u8>(), breaks = List<u8>(), was_flush = false
  for line in lines {
    if line.first() is some(first) {
      is_flush = not blank.has(first)
      content += if was_flush and is_flush { folded(breaks) } else { copy breaks }
      content.extend(line)
      breaks.clear()
      was_flush = is_flush
    }

    breaks.push('\n')
  }

  content + breaks
}
