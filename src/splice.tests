fn splice(from: Size, end: Size, text: Str) -> Splice {
  Splice { span: Span { from, end }, text: copy text.bytes }
}

test "replaces, removes and inserts" {
  splices = [splice(0, 1, "AA"), splice(2, 3, ""), splice(5, 5, "x"), splice(5, 5, "y")]
  expect apply("abcde", splices) == "AAbdexy".bytes
}

test "no splices leave any text as it is" (text: List<u8>) { expect apply(text, []) == text }

expect not are_in_order([splice(0, 2, ""), splice(1, 3, "")], 3)
expect not are_in_order([splice(0, 4, "")], 3)
