import ./formats
import ./helpers { contents }

fn is_by_lines(path: Str, seeded: Str?, session: Str) -> Bool {
  formats.choose(path, contents(seeded), contents(session)) is some(:lines(_, _))
}

fn swap_needs_lines(path: Str, first: Str, second: Str) -> Bool {
  is_by_lines(path, "{first}\n{second}\n", "{second}\n{first}\n")
}

test "order matters if a value uses another setting, however that's set" {
  (first, second) = each(
    ("A=1", `B="${A:-0}"`),
    ("A ?= 1", "B = $A"),
    ("[s]\nlog.dir = 1", "[t]\nB = $\{log.dir}"),
    ("font-size = 1", "B = $font-size"),
    ("A=1", "B=$A-2"),
    ("A=1", "export A=$A:2"),
  )
  expect swap_needs_lines("rc", first, second)
}

test "order doesn't matter if a $ names no other setting" {
  expect not swap_needs_lines("rc", "A=1", each("B=$B", "B=$a", "B=$AB $ $\{}", "B=1 # $A"))
}

test "a repeated name can be reordered too" {
  expect is_by_lines("rc", "A=1\nB=$A\nA=2\n", "A=1\nA=2\nB=$A\n")
}

test "an #include line counts in a new file, and when it's indented" {
  expect is_by_lines("a.ini", each(none, "a=1\n"), each("a=1\n#include x", "a=1\n  #includedir x"))
  expect not is_by_lines("a.ini", "#include x\na=1\n", "#include x \r\na=2\r\n")
}

test "in git's config, neither order nor an #include line counts" {
  expect not swap_needs_lines(".gitconfig", "[a]\nx=1", "[b]\ny=$x")
  expect not is_by_lines(".gitconfig", "[a]\nx=1\n", "[a]\nx=2\n#include y\n")
}

test "no change is lost from a file with no setting, whatever its lines begin with" {
  texts = helpers.texts_of(["#f00\n", "; x\n", "[s]\n", "\n"], 2)
  (path, seeded, session) = (each("color", "a.ini", "a.conf"), each(texts), each(texts))
  expect is_by_lines(path, seeded, session)
  expect helpers.merge_text(path, seeded, session) == session
}

test "JSON, YAML, TOML and git's config need no setting" {
  expect not is_by_lines(each("a.yml", "a.toml", ".gitconfig"), "#!a\n", "#define b\n")
  expect not is_by_lines("a.json", "", "\n")
  expect not is_by_lines("rc", "\{}\n", each("\{ }\n", ""))
}

test "a Host or Match line only counts in .ssh, and in either version" {
  header = each("Host=a\n", "\tMATCH = all\r\n", "\u{feff}host = a")
  expect is_by_lines(each(".ssh/a", ".ssh/b/a.ini", "laptop/.ssh/a"), header, "User=b\n")
  expect is_by_lines(".ssh/a", none, header)
  expect not is_by_lines(each("ssh/a", "a.ssh/a", ".ssh"), header, "User=b\n")
  expect not is_by_lines(".ssh/config", "HostName a\n", "# Host a\nHostName b\n")
}
