// A value is the same in any spelling, and no spelling hides a change.
import ./helpers { merge_text, offered }

fn is_only_layout(path: Str, seeded: Str, session: Str) -> Bool {
  items = offered(path, seeded, session)
  items.size == 1 and items[0].ends_with("(only comments or layout changed)")
}

test "JSON's escapes aren't changes" {
  (mine, session) = (`{"p": "a/é", "n": 1}`, `{"p": "a\/\u00e9", "n": 2}`)
  expect offered("a.json", mine, session) == ["n: 1 -> 2"]
  expect merge_text("a.json", mine, session) == mine.replace("1", "2")
}

test "in JSON, a name has spellings too, and only equal strings are the same" {
  expect merge_text("a.json", `{"a/b": 1}`, `{"a\/b": 2, "c\/d": 3}`) == `{"c\/d": 3, "a/b": 2}`
  (before, after) = each(
    (`"\ud800"`, `"\ud801"`),
    (`"\\n"`, `"\n"`),
    ("1", `"1"`),
    (`[{"b": 1, "b": 2}]`, `[{"b": 2, "b": 1}]`),
    (`1, "a": {"b": 1}`, `1, "a": {"b": 2}`),
  )
  expect not is_only_layout("a.json", "\{\"a\": {before}}", "\{\"a\": {after}}")
}

test "TOML's quotes and the layout of its lists aren't changes" {
  (mine, session) = ("a = 'x'\nb = [1,2]\nn = 1\n", "a = \"x\"\nb = [\n  1,\n  2,\n]\nn = 2\n")
  expect offered("a.toml", mine, session) == ["n: 1 -> 2"]
  expect merge_text("a.toml", mine, session) == mine.replace("n = 1", "n = 2")
}

test "in TOML, long strings and listed tables are spellings too" {
  expect is_only_layout(
    "a.toml",
    `a = "x\ny\\"`,
    each("a = '''\r\nx\r\ny\\'''", "a = \"\"\"x\n\\\n  y\\\\\"\"\""),
  )
  expect is_only_layout(
    "a.toml",
    "a = [\{ b = 1, c.d = 'x' }, \{}]",
    "[[a]]\nb = 1\n[a.c]\nd = \"x\"\n[[a]]",
  )
  expect merge_text("a.toml", "t = \{ u = 1 }\n", "[[t.u.v]]\na = 1\n[[t.u.v]]\n")
    == "t = \{ u = \{ v = [\{ a = 1 }, \{}] } }\n"

  (before, after) =
    each((`'\n'`, `"\n"`), ("'1'", "1"), ("[1, 2]", "[2, 1]"), ("[[1], 2]", "[[1, 2]]"))
  expect not is_only_layout("a.toml", "a = {before}", "a = {after}")
}

test "YAML's quotes and the layout of its lists aren't changes, even in an edited original" {
  seeded = "theme: \"dark\"\nkeys: [a, b]\nport: \"10\"\nsize: 10\n"
  session = "keys:\n- a\n- b\nport: 10\nsize: 12\ntheme: dark\n"
  mine = seeded.replace("dark", "light")
  expect offered("a.yml", seeded, session, mine) == [`port: "10" -> 10`, "size: 10 -> 12"]
  expect merge_text("a.yml", seeded, session, original: mine)
    == "theme: \"light\"\nkeys: [a, b]\nport: 10\nsize: 12\n"
  expect is_only_layout("a.yml", seeded, seeded.replace(`"dark"`, "dark"))
}

test "in YAML, names have spellings too, and a list can end below its name" {
  expect is_only_layout("a.yml", "'a':\n  \"b\": [\n    c,\n  ]\n", "a:\n  b:\n  - c\n")
  expect offered("a.yml", "10: a\n", "'10': a\n").size == 2
}

test "what looks like YAML's layout can be part of a value" {
  (before, after) = each(
    ("|\n  b", "|\n  b "),
    ("|+\n  b", "|+\n  b\n"),
    ("|1\n  b", "|1\n   b"),
    ("\n- |\n  b\n  # c", "\n- |\n  b\n  # d"),
    ("\"b # c\n  d\"", "\"b # e\n  d\""),
    ("\"b\n  # c\"", "\"b\n  # d\""),
    ("\n- ? b\n  : |\n    # c", "\n- ? b\n  : |\n    # d"),
    ("", "\{}"),
  )
  (seeded, session) = ("a: {before}\nz: 1\n", "a: {after}\nz: 1\n")
  expect not is_only_layout("a.yml", seeded, session)
  expect merge_text("a.yml", seeded, session)?.replace("a:\n", "a: \n") == session
}

test "the line break at the end of a YAML file can be part of a value" {
  (seeded, session) = each(("a: |\n  b\n", "a: |\n  b"), ("a: >\n  b", "a: >\n  b\n"))
  expect not is_only_layout("a.yml", seeded, session)
  expect merge_text("a.yml", seeded, session) == session
  expect is_only_layout("a.yml", "a: b\n", each("a: b", "a: |\n  b", "a: |-\n  b"))

  expect is_only_layout("a.yml", "a: [b: 'c']\n", "a: [b: 'c'] ")

  // A file that we can't read by name is then taken whole.
  expect offered("a.yml", "- |\n  b\n", "- |\n  b") == ["file changed, now 7 bytes"]
  expect merge_text("a.yml", "- a: > # x\n    b\n\n    c", "- a: > # x\n    b")
    == "- a: > # x\n    b"
  expect offered("a.yml", "- |\n  b\n- c:\n  - d", "- |\n  b\n- c:\n  - e")
    == ["line 4:   - d ->   - e"]

  // A line below it would add a break to its value.
  expect merge_text("a.yml", "a: |\n  b", "a: b\nc: 1\n") fails :unfaithful
}

test "a value that's the same in the original is already there, and is shown as each spells it" {
  expect offered("a.yml", "a: 'x'\n", "a: \"z\"\n", "a: w\n")
    == [`a: 'x' -> "z", but the original has w`]
  expect merge_text("a.yml", "a: 'x'\n", "a: \"z\"\n", original: "a: x\n") == "a: \"z\"\n"
  expect offered("a.yml", "a: 'x'\n", "a: \"z\"\n", "a: z\n") == [`a: 'x' -> "z"`]
}

test "an idle run that only respells a list doesn't make its change churn" {
  expect offered("a.yml", "a: [b]\n", "a: [c]\n", idle: "a:\n- b\n") == ["a: [b] -> [c]"]
}

test "it matters which of two groups with one name a setting is in" {
  (path, seeded, session) = each(
    ("wg.conf", "[Peer]\nKey=a\nIP=1\n[Peer]\nKey=b\n", "[Peer]\nKey=a\n[Peer]\nKey=b\nIP=1\n"),
    ("a.ini", "[s]\na=1\na=2\n[s]\n", "[s]\na=1\n[s]\na=2\n"),
    ("a.json", "\{\"a\": \{\"b\": 1, \"c\": 2}}\n", "\{\"a\": \{\"b\": 1}, \"a\": \{\"c\": 2}}\n"),
    ("a.json", "\{\"a\": \{}, \"a\": \{\"b\": 1}}\n", "\{\"a\": \{\"b\": 1}, \"a\": \{}}\n"),
    ("a.yml", "a:\n  b: 1\n", "a:\n  b: 1\na:\n"),
  )
  expect not is_only_layout(path, seeded, session)
  expect merge_text(path, seeded, session) == session

  // Their spacing and the order in each still don't.
  expect is_only_layout("a.ini", "[s]\na=1\n[s]\nb=2\nc=3\n", "[s]\na = 1\n\n[s]\nc=3\nb=2\n")
}

test "outside JSON, YAML and TOML, values are compared as they're written" {
  expect offered("a.ini", "a = 'x'\n", "a = \"x\"\n") == [`a: 'x' -> "x"`]
}

test "git's names are the same in any case, apart from a subsection's" {
  (seeded, mine) = ("[user]\nname = A\n", "[user]\nname = A\n[init]\ndefaultBranch = trunk\n")
  expect offered(".gitconfig", seeded, seeded + "[init]\ndefaultbranch = main\n", mine)
    == ["[init] defaultbranch: (nothing) -> main, but the original has trunk"]
  expect not is_only_layout(".gitconfig", "[remote \"a\"]\nurl = u\n", "[remote \"A\"]\nurl = u\n")
  expect not is_only_layout("a.ini", "a = 1\n", "A = 1\n")
}

data GitSetting { section: [Bool; 4], name: [Bool; 6] }

fn in_case(word: Str, capitals: [Bool]) -> Text {
  List
    .filled_by(word.size, at => {
      if capitals[at] { word[at..=at].upper_ascii() } else { word[at..=at].lower_ascii() }
    })
    .join("")
}

fn GitSetting.text(self, value: Str) -> Text {
  "[{in_case("core", @section)}]\n\t{in_case("editor", @name)} = {value}\n"
}

test "however each version of git's config names a setting, it's one setting" (
  seeded: GitSetting,
  session: GitSetting,
  mine: GitSetting,
) {
  path = each(".gitconfig", ".config/git/config", ".gitconfig.local", "work.gitconfig")
  (before, after) = (seeded.text("ed"), session.text("vi"))
  expect is_only_layout(path, before, session.text("ed") + "\n")
  expect merge_text(path, before, after, original: mine.text("ed")) == mine.text("vi")
  expect offered(path, before, after, mine.text("nano")) is [item]
    and item.ends_with("ed -> vi, but the original has nano")
}

test "what looks like a comment after an INI value can be part of it" {
  (seeded, session) = ("[D]\nName=Issue # 1\nX=1\n", "[D]\nName=Issue # 2\nX=2\n")
  expect offered("a.desktop", seeded, session)
    == ["[D] Name: Issue # 1 -> Issue # 2", "[D] X: 1 -> 2"]
  expect merge_text("a.desktop", seeded, session) == session

  // To git it never is, and a comment that's only kept or dropped isn't offered in any file.
  expect is_only_layout(".gitconfig", "[a]\nb = 1 # c\n", "[a]\nb = 1 # d\n")
  expect offered("a.ini", "a = 1 # c\nb = 1 # d\n", "a = 2 # c\nb = 1\n") == ["a: 1 -> 2"]
}

table Word | text: Str {
  letter   | "a"
  digit    | "1"
  hash     | "#"
  color    | "#fff"
  quoted   | `"b # c"`
}

data Phrase { first: Word, rest: [Word?; 3] }

fn Phrase.text(self) -> Text {
  @first.text + @rest.filter_map(word => " {(try word).text}").join("")
}

test "a value with a # is merged whole, for a reader that knows no such comments" (
  before: Phrase,
  after: Phrase,
) {
  // Without one, the session may only have dropped a comment, which stays.
  if after.first is not :hash and not after.rest.has(:hash) { return }

  (path, separator) = each(("a.ini", " = "), ("a.conf", " "))
  seeded = "k{separator}{before.text()}\nn{separator}1\n"
  session = "k{separator}{after.text()}\nn{separator}2\n"

  // A value that's emptied leaves the spaces on both sides of it.
  expect merge_text(path, seeded, session)?.replace("{separator} #", "{separator}#") == session
}
