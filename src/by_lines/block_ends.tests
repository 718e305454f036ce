// The first and the last line of each block that has several, counted from 1. A | parts the lines.
fn blocks_in(text: Str, layout: Layout = :guessed) -> Text {
  ends = of(text.split('|').map(line => copy line.bytes), layout)
  var found = List<Text>()
  for at, end in ends {
    if end > at + 1 { found.push("{at + 1}-{end}") }
  }

  found.join(" ")
}

test "a header has the lines up to the next, however they're indented" {
  expect blocks_in("a|[b] # note|x|| y|[[ c ]]|z||[d]|w") == "2-5 3-5 6-7 9-10"
  expect blocks_in("[[a]]|x|[a.b]|y|[[a.c]]|[ab]|[[a]]") == "1-5 3-4"
  expect blocks_in("---|[a]|x|---|y") == "1-3 2-3 4-5"
  expect blocks_in("{each("[ -f a ]", "[1],", "[]", "Host a")}|x") == ""
}

test "a line has those indented under it, and the one that closes it" {
  expect blocks_in("a| b|  c|# note| d|e") == "1-5 2-3"
  expect blocks_in("a| b|{each("});", "</a>", "fi", "EndSection", "end,")}|}") == "1-3"
  expect blocks_in("a| b|{each("endpoint = 1", "done: 1", "file")}") == "1-2"
  expect blocks_in("a| b|} else \{| c|}|d") == "1-5 3-4"
}

test "a comment above a header isn't part of the block before" {
  expect blocks_in("[a]|x|# b|[b]|y|# b||# c|[c]|# c") == "1-2 4-6 9-10"
}

test "in ssh, only Host and Match begin a block" {
  expect blocks_in("a| b|  host x|c| d|end|Match=y|  HostName z", :ssh) == "3-6 7-8"
}

test "blocks nest" (picks: List<u8>, layout: Layout) {
  parts = ["", "# c", "a", " a", "  a", "}", " }", "[a]", " [a]", "[[a]]", "[a.b]", "---", "Host a"]
  ends = of(picks.map(pick => copy parts[Int(pick) % parts.size].bytes), layout)
  for at, end in ends { expect end > at and ends[at..end].all(inner => inner <= end) }
}
