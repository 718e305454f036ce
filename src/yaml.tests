import ./helpers { merge_text, settings_of }

test "reads nested mappings" {
  expect settings_of(
    parse("# top\n---\na:  # group\n  b: 1 # one\n\n  'c: d': \"x # y\"\nurl: http://x\n")
  ) == ["a/b=1", `a/'c: d'="x # y"`, "url=http://x"]
}

test "a list or a block of text is one value" {
  expect settings_of(parse("a:\n- x: 1\n  y: 2\n# next\nb: |\n  c: 1\n\n  # text\nd:\n    - 1\n"))
    == ["a=\n- x: 1\n  y: 2", "b=|\nc: 1\n\n# text", "d=\n- 1"]
}

test "refuses what isn't one mapping" {
  expect parse(
    each("- a\n", "a: 1\n---\nb: 2\n", "a:\n    b: 1\n  c: 2\n", "words\n", "a: [\nb\n]\n")
  ) is none
}

test "a line inside quotes or brackets isn't a setting, however it's indented" {
  expect parse(
    each("a: 'x\nb: y'\n", "a: \{\nb: 1\n}\n", "a:\n- [x,\nb: y]\n", "a: \"x\\\nb: y\"\n")
  ) is none
  expect merge_text("a.yml", "a: 'x\n\n  y'\n", "a: 'x\n\nb: y'\n") == "a: 'x\n\nb: y'\n"
}

test "a quote inside a word doesn't move the end of the value" {
  expect merge_text("a.yml", "a: [b]\n", `a: [b"c, "d #e"]`) == "a: [b\"c, \"d #e\"]\n"
  expect merge_text("a.yml", "a: it's  # Ann's\n", "a: b\n") == "a: b  # Ann's\n"
  expect parse(`a: [b": c, "d #e"]`)?.meaning(top) != parse(`a: [b": c, "d #f"]`)?.meaning(top)
}

test "no text makes it panic" (picks: List<u8>) {
  alphabet = "a::- #|'\"  \n\n"
  _ = parse(picks.map(pick => alphabet[Int(pick) % alphabet.size]))
}

test "merged lines take the original's indentation" {
  seeded = "ui:\n    size: 1  # small\n    tabs: [a]\nend: 1\n"
  session = "ui:\n  size: 2\n  font:\n    name: x\n    bold: y\n  tabs:\n  - a\n  - b\nend: 1\n"
  expect merge_text("a.yml", seeded, session, only: ["ui/size", "ui/font/bold", "ui/tabs"])
    == "ui:\n    size: 2  # small\n    font:\n      bold: y\n    tabs:\n    - a\n    - b\nend: 1\n"
}

test "a mapping can lose all its members, or become a value" {
  expect merge_text("a.yml", "a:\n  b: 1\nc: 2\n", "c: 2\n") == "c: 2\n"
  expect merge_text("a.yml", "a:\n  b: 1\n", "a:\n c: 2\n") == "a:\n  c: 2\n"
  expect merge_text("a.yml", "a:\n  # why\n  b: 1\n", "a: off\n") == "a: off\n  # why\n"
}

test "an alias isn't merged without its anchor, or left without it" {
  (plain, aliased) = ("a: 1\n", "a: &x 1\nb: [*x]\n")
  expect merge_text("a.yml", plain, aliased, only: ["b"]) fails :loose_alias
  expect merge_text("a.yml", aliased, plain, only: ["a"]) fails :loose_alias
  expect merge_text("a.yml", "- go on\n", "- &x go on\n- *x\n", only: [
    "after line 1",
  ]) fails :loose_alias
  expect merge_text("a.yml", plain, aliased) == aliased
  expect merge_text("a.yml", aliased, plain) == plain
  expect merge_text("a.yml", plain, "a: 1\nb: so *bold*\n") == "a: 1\nb: so *bold*\n"
}
