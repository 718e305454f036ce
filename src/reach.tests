import ./changes
import ./format_choice
import ./helpers { key_text, name_of, versions_of }
import ./kept_lines

// The lines that may change if the item with this name is accepted.
fn lines_reached(path: Str, seeded: Str, session: Str, name: Str) -> List<Text> {
  versions = versions_of(seeded, session, seeded)
  [item] = changes.find(path, versions, 1).filter(item => key_text(name_of(item)) == name)
    else panic("it's offered")
  format = format_choice.choose(path, versions.seeded, versions.session) else panic("it's text")
  original = format.parse(versions.seeded, versions.seeded) else panic("it suits")
  changed = format.parse(versions.session, versions.seeded) else panic("it suits")
  kept = kept_lines.untouched(seeded, of(format, Selection(original, changed, [item.key()])))
  seeded.lines().filter(line => not kept.has("{line}\n".bytes)).map(line => Text(line))
}

test "a change reaches its own lines, and a header only if that goes with it" {
  (path, seeded) = (each("a.ini", "a.toml"), "[s]\n# why\na = 1\nb = 1\n[t]\n# because\nc = 1\n")
  session = "[s]\na = 2\nb = 2\nd = 1\n"
  expect lines_reached(path, seeded, session, "[s]/a") == ["a = 1"]
  expect lines_reached(path, seeded, session, "[s]/d").is_empty()
  expect lines_reached(path, seeded, session, "[t]/c") == ["[t]", "c = 1"]
  expect lines_reached("a.yml", "s:\n  a:\n  - 1\n  # why\n  b: 1\n", "s:\n  a: 2\n", "s/a")
    == ["  a:", "  - 1"]
  expect lines_reached("rc", "go 1\nstop 1\n", "go 2\nstop 2\n", "line 2") == ["stop 1"]
}

test "in braces, it reaches a comma that goes, or the line that it has to share" {
  json = "\{\n\"a\": 1,\n\"b\": 1,\n// why\n\"c\": 1\n}\n"
  expect lines_reached("a.json", json, `{"d": 1}`, "b") == [`"b": 1,`]
  expect lines_reached("a.json", json, `{"d": 1}`, "c") == [`"b": 1,`, `"c": 1`]
  expect lines_reached("a.json", json, `{"d": 1}`, "d").is_empty()
  expect lines_reached("a.json", "\{ \"a\": 1,\n\"b\": 1 }\n", `{"d": 1}`, "d") == [`{ "a": 1,`]

  toml = "t = \{\na = 1,\n# why\nb = 1\n}\nu = \{ c = 1 }\n"
  expect lines_reached("a.toml", toml, "t.d = 1\nu.d = 1\n", "t.b") == ["b = 1"]
  expect lines_reached("a.toml", toml, "t.d = 1\nu.d = 1\n", "t.d").is_empty()
  expect lines_reached("a.toml", toml, "t.d = 1\nu.d = 1\n", "u.d") == ["u = \{ c = 1 }"]
}
