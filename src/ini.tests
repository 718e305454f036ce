import ./helpers { key_text, settings_of }

fn settings(text: Str, dialect: Dialect = :plain) -> List<Text> {
  settings_of(parse(text, dialect))
}

test "reads sections, comments and continued lines" {
  expect settings("# top\na=1\n\n[remote \"x\"] # note\n\turl = u v \r\n; gone = 1\nempty =\n")
    == ["a=1", `[remote "x"]/url=u v`, `[remote "x"]/empty=`]
  expect settings("a = 1 \\\n  b = 2\nc = 3\n") == ["a=1 \\\n  b = 2", "c=3"]
}

test "tells a comment from a color and from quoted text" {
  expect settings("a = 1 # one\nb = #fff\nc = red #f00\nd = \"x # y\"\n")
    == ["a=1", "b=#fff", "c=red #f00", `d="x # y"`]
}

test "a repeated name or section is ambiguous" {
  expect settings("a=1\na=2\nb=3\n") == ["a=1\n2?", "b=3"]
  expect settings("[peer]\na=1\n[peer]\nb=2\n") == ["[peer]/a=1?", "[peer]/b=2?"]
}

test "names and values can be apart by a space" {
  expect settings("font_size  12\ncursor #fff\n", :spaced) == ["font_size=12", "cursor=#fff"]
  expect settings("Host a\n  User b\n", :spaced) == ["unreadable"]
  expect settings("set a\nset b\n", :spaced) == ["unreadable"]
}

test "code isn't taken for settings" {
  expect settings(each("if x\n", "f(a=1)\n", "a = \{\n b = 1\n", "= 1\n", "[a\n")) == ["unreadable"]
}

test "order, spacing and comments aren't differences" {
  before = parse("[a]\nx=1\ny=2\n[b]\nz=3\n", :plain) else panic("it's INI")
  after = parse("# new\n[a]\ny = 2\nw = 0\nx = 5\n[c]\n", :plain) else panic("it's INI")
  expect document.differences(before, after).map(key => key_text(key))
    == ["[a]/w", "[a]/x", "[c]", "[b]/z"]
}

test "no text makes it panic" (picks: List<u8>, dialect: Dialect) {
  alphabet = "a=[]\{}\"'\\# \t\r\n\n"
  _ = parse(picks.map(pick => alphabet[Int(pick) % alphabet.size]), dialect)
}
