fn meaning(value: Str) -> List<u8>? { read("a: {value}\n", 2, 0)?.meaning }

fn are_alike(spellings: [Str]) -> Bool {
  spellings.all(each => meaning(each) is not none and meaning(each) == meaning(spellings[0]))
}

test "a string has many spellings" {
  expect are_alike([
    "it's é",
    "'it''s é' # x",
    `"it's\ \xe9"`,
    "it's\n  é",
    "\"it's \\\n  é\"",
    ">-\n  it's\n  é",
  ])
  expect are_alike([
    `"a\n\n b\n"`,
    "|\n  a\n\n   b\n\n# x",
    ">\r\n a\r\n\r\n  b\r",
    "|2+\n  a\n\n   b",
  ])
  expect are_alike(["127.0.0.1", "'127.0.0.1'"])
  expect are_alike(["12px", `"12px"`])
}

test "a list has many spellings" {
  expect are_alike([
    "[a, [1, ~], \{b: c, d: [*e]}]",
    "[\n  'a',  # x\n  [1,~],\n  \{\"d\":[*e], b: c},\n]",
    "\n- a\n- - 1\n  - ~\n- b: c\n  d:\n  - *e",
    "\n  -   a\n  # x\n  - [1, ~]\n  -\n    d: [*e]\n    'b': c",
  ])
}

test "quotes matter around what might not be a string" {
  word = each(
    "10",
    "-1.5e3",
    "0x1F",
    "1,000",
    "true",
    "Off",
    "y",
    "null",
    "~",
    "",
    ".inf",
    "1:30",
    "2027-01-07",
    ":a",
    "*a",
    "[a]",
  )
  expect meaning(word) is not none and meaning(word) != meaning("'{word}'")
}

test "YAML values that differ in meaning aren't taken for spellings" {
  (before, after) = each(
    ("a b", "a  b"),
    ("[a, b]", "[b, a]"),
    ("[a, b]", "\n- a, b"),
    ("[1, 2]", "\n- 1, 2"),
    ("a#b", "a #b"),
    (`'\n'`, `"\n"`),
    ("!a b", "b"),
    ("\n- a\n- b", "\n- a\n  - b"),
    ("\n- a:\n  b: 1", "\n- a:\n    b: 1"),
    ("|\n  a", "|-\n  a"),
    (">\n  \n  # b", ">\n  \n # b"),
  )
  expect meaning(before) is not none and meaning(after) is not none
  expect meaning(before) != meaning(after)
}

test "gives up on what it doesn't know" {
  expect meaning(each("b: c", "[b: c]", "\{b}", "'b", `"\ud83d"`, "b\u{85}c", "\n- ? b", "[&b c]"))
    is none
  expect meaning(each("[", "\{a: ", "&a ").repeat(1000)) is none
}

test "no text makes it panic" (picks: List<u8>) {
  alphabet = "a::-- #|>+1'\"\\[]\{},&*  \r\n\n"
  _ = read(picks.map(pick => alphabet[Int(pick) % alphabet.size]), 0, 0)
}
