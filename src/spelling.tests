// A value is the same in any spelling, and no spelling hides a change.
import ./helpers { merge_text, offered }

fn is_only_layout(path: Str, seeded: Str, session: Str) -> Bool {
  items = offered(path, seeded, session)
  items.size == 1 and items[0].ends_with("(only comments or layout changed)")
}

test "JSON's escapes aren't changes" {
  (mine, session) = (`{"p": "a/é", "n": 1}`, `{"p": "a\/\u00e9", "n": 2}`)
  expect offered("a.json", mine, session) == ["n: 1 -> 2"]
  expect merge_text("a.json", mine, session) == mine.replace("1", "2")
}

test "in JSON, a name has spellings too, and only equal strings are the same" {
  expect merge_text("a.json", `{"a/b": 1}`, `{"a\/b": 2, "c\/d": 3}`) == `{"c\/d": 3, "a/b": 2}`
  (before, after) = each(
    (`"\ud800"`, `"\ud801"`),
    (`"\\n"`, `"\n"`),
    ("1", `"1"`),
    (`[{"b": 1, "b": 2}]`, `[{"b": 2, "b": 1}]`),
    (`1, "a": {"b": 1}`, `1, "a": {"b": 2}`),
  )
  expect not is_only_layout("a.json", "\{\"a\": {before}}", "\{\"a\": {after}}")
}

test "nor are TOML's quotes, or the layout of its lists" {
  (mine, session) = ("a = 'x'\nb = [1,2]\nn = 1\n", "a = \"x\"\nb = [\n  1,\n  2,\n]\nn = 2\n")
  expect offered("a.toml", mine, session) == ["n: 1 -> 2"]
  expect merge_text("a.toml", mine, session) == mine.replace("n = 1", "n = 2")
}

test "in TOML, long strings and listed tables are spellings too" {
  expect is_only_layout(
    "a.toml",
    `a = "x\ny\\"`,
    each("a = '''\r\nx\r\ny\\'''", "a = \"\"\"x\n\\\n  y\\\\\"\"\""),
  )
  expect is_only_layout(
    "a.toml",
    "a = [\{ b = 1, c.d = 'x' }, \{}]",
    "[[a]]\nb = 1\n[a.c]\nd = \"x\"\n[[a]]",
  )
  expect merge_text("a.toml", "t = \{ u = 1 }\n", "[[t.u.v]]\na = 1\n[[t.u.v]]\n")
    == "t = \{ u = \{ v = [\{ a = 1 }, \{}] } }\n"

  (before, after) =
    each((`'\n'`, `"\n"`), ("'1'", "1"), ("[1, 2]", "[2, 1]"), ("[[1], 2]", "[[1, 2]]"))
  expect not is_only_layout("a.toml", "a = {before}", "a = {after}")
}

test "nor YAML's, even if the original has been edited" {
  seeded = "theme: \"dark\"\nkeys: [a, b]\nport: \"10\"\nsize: 10\n"
  session = "keys:\n- a\n- b\nport: 10\nsize: 12\ntheme: dark\n"
  mine = seeded.replace("dark", "light")
  expect offered("a.yml", seeded, session, mine) == [`port: "10" -> 10`, "size: 10 -> 12"]
  expect merge_text("a.yml", seeded, session, original: mine)
    == "theme: \"light\"\nkeys: [a, b]\nport: 10\nsize: 12\n"
  expect is_only_layout("a.yml", seeded, seeded.replace(`"dark"`, "dark"))
}
