// Works out what a YAML value means, so that its quotes and its layout make no difference. It gives
// up on rare syntax, which is then compared as it's written.
import ./meanings
import ./text_lines { blank }
import ./yaml_scalars { Unclosed, white_space }

type Unsure {}

// `string_end` is where the last string in quotes, or block of text, ended.
type Reader { text: [u8], at: Size, string_end: Size = 0 }

// A string can have lines that look blank or like comments, up to `string_end`. `end` is where a
// value on one line ends, and may be past the comments after any other.
pub data Reading { meaning: List<u8>, string_end: Size, end: Size }

// Reads all of the text after `from` as the value of a name that's indented by `indent`.
pub fn read(text: [u8], from: Size, indent: Int) -> Reading? {
  require from <= text.size

  // These end a line in one version of YAML, and not in the next.
  rest = text_lines.with_plain_endings(text[from..])
  if ["\r", "\u{85}", "\u{2028}", "\u{2029}"].any(mark => rest.contains(mark)) { return none }

  var reader = Reader { text, at: from }
  meaning = reader.read_block(indent, is_item: false) catch _ { return none }
  reading = Reading { meaning, string_end: reader.string_end, end: reader.at }
  if reader.next() is none { reading } else { none }
}

// Whether the value has a quote or a bracket that's still open at the end of the text.
pub fn is_left_open(text: [u8], from: Size, indent: Int) -> Bool {
  var reader = Reader { text, at: from }
  _ = reader.read_block(indent, is_item: false) catch e {
    return e is Unclosed(_) or reader.next() is none
  }

  false
}

pub fn meaning_of_name(name: [u8]) -> List<u8> {
  var reader = Reader { text: name, at: 0 }
  meaning = reader.read_scalar(0, is_flow: false) catch _ { return meanings.as_written(name) }
  if reader.at == name.size { meaning } else { meanings.as_written(name) }
}

// Skips white space and comments, and returns the byte after them.
fn Reader.next(edit self) -> u8? {
  loop {
    @at = @text.skip(@at, white_space)
    if @text.get(@at) != '#' { return @text.get(@at) }
    @at = text_lines.next_line(@text, @at)
  }
}

fn Reader.eat(edit self, byte: u8) -> Bool {
  is_there = @next() == byte
  if is_there { @at += 1 }
  is_there
}

// What's on the line before `position`.
fn Reader.before(self, position: Size) -> [u8] {
  (first, last) = @text[..position].cut_last('\n')
  last else first
}

const flow_marks = ascii_set(",[]\{}")

// Whether the byte at `position` ends a word. It takes one after a dash or a colon to make a mark.
fn Reader.is_break(self, position: Size, is_flow: Bool = false) -> Bool {
  byte = @text.get(position) else return true
  white_space.has(byte) or (is_flow and flow_marks.has(byte))
}

fn Reader.is_at_dash(self) -> Bool { @text.get(@at) == '-' and @is_break(@at + 1) }

// Whether what comes next begins a line, at this column.
fn Reader.goes_on_at(edit self, column: Int) -> Bool {
  @next() is not none and text_lines.is_first_on_line(@text, @at) and @before(@at).size == column
}

const nesting_marks = ascii_set(" -")

// Reads what follows a name or a dash at the column `outer`.
fn Reader.read_block(edit self, outer: Int, is_item: Bool) -> List<u8> {
  max_depth 100

  byte = @next() else return yaml_scalars.plain("")
  lead = @before(@at)
  is_inside = lead.size > outer or (lead.size == outer and @is_at_dash() and not is_item)
  if not is_inside { return yaml_scalars.plain("") }

  // An anchor or a tag.
  if byte is '&' | '!' {
    return concat([@read_word(false), " ", @read_block(outer, is_item)])
  }

  if lead.skip(0, nesting_marks) == lead.size {
    if @is_at_dash() { return @read_list(lead.size) }
    if @read_name() is some(name) { return @read_mapping(name, lead.size) }
  }

  if byte is '|' | '>' {
    return @take_string(yaml_scalars.text_block(@text, @at, outer))
  }

  @read_flow(outer, is_flow: false)
}

fn Reader.read_list(edit self, column: Int) -> List<u8> {
  var items = List<List<u8>>()
  loop {
    @at += 1
    items.push(@read_block(column, is_item: true))
    if not (@goes_on_at(column) and @is_at_dash()) { return meanings.list(items) }
  }
}

fn Reader.read_mapping(edit self, first_name: [u8], column: Int) -> List<u8> {
  var members: List<(List<u8>, List<u8>)> = [(copy first_name, @read_block(column, is_item: false))]
  while @goes_on_at(column) {
    name = @read_name() else fail Unsure {}
    members.push((name, @read_block(column, is_item: false)))
  }

  meanings.mapping(members)
}

// Reads a name and its colon, if this line goes on with those.
fn Reader.read_name(edit self) -> List<u8>? {
  var line = Reader { text: @text[..text_lines.next_line(@text, @at)], at: @at }
  name = line.read_scalar(0, is_flow: false) catch _ { return none }
  if not (line.eat(':') and line.is_break(line.at)) { return none }

  @at = line.at
  name
}

// Reads a scalar, an alias or what's in brackets. `is_flow` says that it's inside brackets itself.
fn Reader.read_flow(edit self, outer: Int, is_flow: Bool) -> List<u8> {
  max_depth 100

  if @eat('[') {
    var items = List<List<u8>>()
    while not @eat(']') {
      items.push(@read_flow(outer, is_flow: true))
      @end_item(']')
    }

    return meanings.list(items)
  }

  if @eat('{') {
    var members = List<(List<u8>, List<u8>)>()
    while not @eat('}') {
      name = @read_scalar(outer, is_flow: true)
      if not @eat(':') { fail Unsure {} }
      members.push((name, @read_flow(outer, is_flow: true)))
      @end_item('}')
    }

    return meanings.mapping(members)
  }

  if @next() == '*' { @read_word(is_flow) } else { @read_scalar(outer, is_flow) }
}

fn Reader.end_item(edit self, closing: u8) {
  if not @eat(',') and @next() != closing { fail Unsure {} }
}

fn Reader.read_word(edit self, is_flow: Bool) -> List<u8> {
  from = @at
  while not @is_break(@at, is_flow) { @at += 1 }
  meanings.as_written(@text[from..@at])
}

fn Reader.take_string(edit self, found: (List<u8>, Size)?) -> List<u8> {
  (content, end) = found else fail Unsure {}
  @at = end
  @string_end = end
  meanings.string(content)
}

const indicators = ascii_set(",[]\{}#&*!|>%@`")

fn Reader.read_scalar(edit self, outer: Int, is_flow: Bool) -> List<u8> {
  first = @next() else fail Unsure {}
  if first is '"' | '\'' { return @take_string(yaml_scalars.quoted(@text, @at)) }

  // In brackets, readers disagree about a word that begins with ? or a colon.
  is_mark = first is '-' | '?' | ':' and @is_break(@at + 1, is_flow)
  if indicators.has(first) or is_mark or (is_flow and first is '?' | ':') { fail Unsure {} }

  var content = List<u8>(), from = @at
  loop {
    end = @end_of_word(from, is_flow)
    if end == from { break }

    content += yaml_scalars.folded(@text[@at..from])
    content.extend(@text[from..end])
    @at = end
    from = @text.skip(end, white_space)
    is_outside = not is_flow and @text[end..from].has('\n') and @before(from).size <= outer
    if is_outside or @text.get(from) == '#' { break }
  }

  yaml_scalars.plain(content)
}

fn Reader.end_of_word(self, from: Size, is_flow: Bool) -> Size {
  var at = from
  while not (@is_break(at, is_flow) or (@text[at] == ':' and @is_break(at + 1, is_flow))) {
    at += 1
  }

  at
}
