// What a name or a value means, as bytes that are compared and never shown. Two meanings are only
// equal if they were put together here from equal parts.
part proofs/meanings

// A string, once its quotes and escapes have been undone.
pub fn string(content: [u8]) -> List<u8> { enclosed(content, '"') }

const word_bytes =
  ascii_set_where(c => c is 'a'..='z' | 'A'..='Z' | '0'..='9' | '+' | '-' | '.' | '_')

// A number, a boolean, or anything that we can't be sure of. It only equals the same text.
pub fn as_written(text: [u8]) -> List<u8> {
  is_word = not text.is_empty() and text.skip(0, word_bytes) == text.size
  if is_word { copy text } else { enclosed(text, '\'') }
}

pub fn list(items: [List<u8>]) -> List<u8> { concat(["[", items.join(", ".bytes), "]"]) }

// The order of the members makes no difference, except among those that have the same name.
pub fn mapping(take members: List<(List<u8>, List<u8>)>) -> List<u8> {
  members.sort_by(member => member.0[..])
  concat(["\{", members.map(((name, value)) => concat([name, ": ", value])).join(", ".bytes), "}"])
}

fn enclosed(content: [u8], quote: u8) -> List<u8> {
  claim result == [quote] + doubled(content, quote) + [quote]

  proof replace_doubles(content, quote)
  concat([[quote], content.replace([quote], [quote, quote]), [quote]])
}

// Lists only have equal meanings if their items do, in order. This is for lists of strings, words
// and such lists, which the next claims show to be whole. Mappings are only tested.
pub proof fn lists_are_distinct(a: [List<u8>], b: [List<u8>]) {
  require every item in a { is_whole(item) }, every item in b { is_whole(item) }

  claim if list(a) == list(b) { a == b }
  claim is_whole(list(a))

  joining_is_reversible(a, b)
  joined_is_level(a)
  brackets_are_whole('[', a.join(", ".bytes), ']')
}

pub proof fn scalars_are_whole(text: [u8]) {
  claim is_whole(string(text)) and is_whole(as_written(text))

  // One step for each form that a scalar can take.
  quoted_is_whole(text, '"')
  quoted_is_whole(text, '\'')
  word_is_whole(text)
}

// Strings and words only have equal meanings if they're of one kind, and have the same bytes.
pub proof fn scalars_are_distinct(a: [u8], b: [u8]) {
  claim (string(a) == string(b)) == (a == b)
  claim (as_written(a) == as_written(b)) == (a == b)
  claim string(a) != as_written(b)

  doubling_is_reversible(a, b, '"')
  doubling_is_reversible(a, b, '\'')
}

expect list([string(`a", "b`)]) != list([string("a"), string("b")])
expect list([as_written("1, 2")]) != list([as_written("1"), as_written("2")])
expect as_written(each("a", `"a"`)) != string("a")
