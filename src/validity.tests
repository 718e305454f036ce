import ./helpers { merge_text }

test "JSON that's compared by lines can't take half of a change" {
  // The repeated name has it compared by lines.
  seeded = "\{\n  \"a\": 1,\n  \"a\": 2\n}\n"
  session = "\{\n  \"a\": 1,\n  \"a\": 2,\n  \"a\": 3\n}\n"
  path = each("a.json", "a.jsonc", ".toolrc")
  expect merge_text(path, seeded, session) == session
  expect merge_text(path, seeded, session, only: [each("line 3", "after line 3")]) fails _
}

test "nor can TOML" {
  seeded = "[[bin]]\nargs = [1]\n"
  session = "[[bin]]\nargs = [\n1]\n"
  expect merge_text("a.toml", seeded, session) == session
  expect merge_text("a.toml", seeded, session, only: ["line 2"]) fails _
}
