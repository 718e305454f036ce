import ./helpers { contents }

// Why the file is compared by lines, or none if it isn't.
fn reason_for(path: Str, seeded: Str?, session: Str) -> Reason? {
  (before, after) = (contents(seeded), contents(session))
  reason = if method_for(path, before, after) is :by_lines(found) { found } else { none }
  expect (choose(path, before, after) is some(:lines(_, _))) == (reason is not none)
  reason
}

fn reason_for_swap(path: Str, first: Str, second: Str) -> Reason? {
  reason_for(path, "{first}\n{second}\n", "{second}\n{first}\n")
}

test "a Host or Match line only counts in .ssh, and in either version" {
  header = each("Host=a\n", "\tMATCH = all\r\n", "\u{feff}host = a")
  expect reason_for(each(".ssh/a", ".ssh/b/a.ini", "laptop/.ssh/a"), header, "User=b\n")
    == :ssh_hosts
  expect reason_for(".ssh/a", none, header) == :ssh_hosts
  expect reason_for(each("ssh/a", "a.ssh/a", ".ssh"), header, "User=b\n") is none
  expect reason_for(".ssh/config", "HostName a\n", "# Host a\nHostName b\n") is none
}

test "a file is compared by lines if either version has syntax that we can't read" {
  expect reason_for("rc", "a=1\n", "go\n") == :unknown_syntax
  expect reason_for("a.json", "\{", "\{}") == :unknown_syntax
}

test "no change is lost from a file with no setting, whatever its lines begin with" {
  texts = helpers.texts_of(["#f00\n", "; x\n", "[s]\n", "\n"], 2)
  (path, seeded, session) = (each("color", "a.ini", "a.conf"), each(texts), each(texts))
  expect reason_for(path, seeded, session) == :no_setting
  expect helpers.merge_text(path, seeded, session) == session
}

test "JSON, YAML, TOML and git's config need no setting" {
  expect reason_for(each("a.yml", "a.toml", ".gitconfig"), "#!a\n", "#define b\n") is none
  expect reason_for("a.json", "", "\n") is none
  expect reason_for("rc", "\{}\n", each("\{ }\n", "")) is none
}

test "an #include line counts in a new file, and when it's indented" {
  session = each("a=1\n#include x", "a=1\n  #includedir x")
  expect reason_for("a.ini", each(none, "a=1\n"), session) == :directive
  expect reason_for("a.ini", "#include x\na=1\n", "#include x \r\na=2\r\n") is none
}

test "order matters if a value uses another setting, however that's set" {
  (first, second) = each(
    ("A=1", `B="${A:-0}"`),
    ("A ?= 1", "B = $A"),
    ("[s]\nlog.dir = 1", "[t]\nB = $\{log.dir}"),
    ("font-size = 1", "B = $font-size"),
    ("A=1", "B=$A-2"),
    ("A=1", "export A=$A:2"),
  )
  expect reason_for_swap("rc", first, second) == :order
}

test "order doesn't matter if a $ names no other setting" {
  expect reason_for_swap("rc", "A=1", each("B=$B", "B=$a", "B=$AB $ $\{}", "B=1 # $A")) is none
}

test "order matters among the settings of a repeated name too" {
  expect reason_for("rc", "A=1\nB=$A\nA=2\n", "A=1\nA=2\nB=$A\n") == :order
}

test "in git's config, neither order nor an #include line counts" {
  expect reason_for_swap(".gitconfig", "[a]\nx=1", "[b]\ny=$x") is none
  expect reason_for(".gitconfig", "[a]\nx=1\n", "[a]\nx=2\n#include y\n") is none
}

test "a change to a repeated name is compared by lines, unless another format tells them apart" {
  expect reason_for("a.ini", "k=1 x\nk=2 y\n", "k=1 x\nk=2 z\n") == :repeated_name
  expect reason_for("a.conf", "k=1 x\nk=2 y\n", "k=1 x\nk=2 z\n") is none
  expect reason_for("a.toml", "[[t]]\nk = 1\n", "[[t]]\nk = 2\n") == :repeated_name
}
