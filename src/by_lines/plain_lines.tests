import ../helpers { key_text }

fn changes(seeded: Str, text: Str) -> List<Text> {
  after = parse(text, seeded, :ending, :guessed)
  document.differences(parse(seeded, seeded, :ending, :guessed), after).map(key => {
    "{key_text(key)}: {after.value(key)?.utf8_lossy() else "gone"}"
  })
}

test "neighboring lines change separately" {
  expect changes("a 1\nb 1\nc 1\n", "a 2\nb 2\nc 1\n") == ["line 1: a 2", "line 2: b 2"]
  expect changes("a\nb\nc\n", "a\n") == ["line 2: gone", "line 3: gone"]
}

test "lines that are added together are one change" {
  expect changes("set size 1\n", "if x\nend\nset size 2\nlast\n")
    == ["at the start: if x\nend", "line 1: set size 2", "after line 1: last"]
  expect changes("", "a\n\n") == ["at the start: a\n"]
}

test "a block among blank lines has one key, whatever else changed" {
  expect changes("a\n\nb\n", "a\n\nx\n\nb\n") == ["after line 2: x\n"]
  expect changes("a\n\nb\n", "A\n\nx\n\nb\n") == ["line 1: A", "after line 2: x\n"]
}

test "line endings aren't changes" { expect changes("a\r\nb\r\n", "a\nb\n").is_empty() }

test "there's no place inside a block that's gone" {
  parsed = parse("a\nd\n", "a\nb\nc\nd\n", :ending, :guessed)
  expect not parsed.has_place_for(key_below(top, "after line 2"))
  expect parsed.has_place_for(key_below(top, "after line 1"))
}

type Word = Int where 0 <= it < 4

fn text_of(words: [Word]) -> Text { words.map(word => "{word}\n").join("") }

test "the entries cover the text, in order" (seeded: List<Word>, edited: List<Word>) {
  parsed = parse(text_of(edited), text_of(seeded), each(Cr.all), :guessed)
  pieces = parsed.entry(top).members.map(key => copy parsed.entry(key).lines.of(parsed.text))
  expect pieces.size == 2 * seeded.size + 1
  expect pieces.join([]) == text_of(edited).bytes
}
