const second_line = Span { from: 3, end: 4 }

test "only the lines that may change can, and others can be added" {
  merged = each("a \nb\r\nc", "a \nc", "x\na \nB\nx\nc\n", "a \nc\r\nx")
  expect are_kept("a \nb\r\nc", [second_line], merged)
}

test "a line isn't kept if it's lost, moved, joined or spaced anew" {
  merged = each("a \nb\n", "c\na \n", "a c\n", "x a \nc\n", "a\nc\n", "a \r\nc\n", "a \nc \n")
  expect not are_kept("a \nb\r\nc", [second_line], merged)
  expect not are_kept("a\na\n", [], "a\n")
}

test "a text has kept its own lines" (text: List<u8>) { expect are_kept(text, [], text) }
