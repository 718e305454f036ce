import ./changes
import ./helpers { versions_of }

fn item_of(path: Str, seeded: Str?, session: Str?) -> Item {
  [item] = changes.find(path, versions_of(seeded, session, seeded), 1) else panic("it's one item")
  item
}

fn is_match(pattern: Str, item: Item) -> Bool {
  Rulebook.parse("churn {pattern}").last_match(Subject.of(item)) is not none
}

test "a pattern for files matches a whole name, or a folder above it" {
  item = item_of(".vim/undo/a: b", "k=1\n", each("k=2\n", "\0", "go\n"))
  for pattern in [".vim", ".vim/undo", "*", "*/u*", `.vim\/undo/a\: b`, `*/*/a:\ b`] {
    expect is_match(pattern, item)
  }

  for pattern in [".vi", ".Vim", "undo", "*undo", ".vim*b", "*/*/*/*", ".vim ", ".vim/"] {
    expect not is_match(pattern, item)
  }
}

test "a pattern for settings matches the name that's listed" {
  item = item_of("c/rc", "[Window]\na/b: c=1\n", "[Window]\na/b: c=2\n")
  expect is_match(each("c/rc: [Window] a/b: c", "c/rc: [Window] *", "c: *c"), item)
  expect not is_match(each("c/rc: [Window]", "c/rc: a/b: c", "c/rc: ", "d: *"), item)
}

test "a pattern for settings never matches a file that's taken whole" {
  expect not is_match("rc: *", item_of("rc", "k=1\n", each(none, "\0", "k = 1\n")))
}

fn matches_lines(pattern: Str, seeded: Str, session: Str) -> Bool {
  is_match("rc: {pattern}", item_of("rc", seeded, session))
}

test matches_lines {
  "at *", "at 1\n", "at 2\n"                 => true
  "at *", "at 1\n", "go 2\n"                 => false
  "at *", "go 1\n", "at 2\n"                 => false
  "at *", "go\n\tat 1\n", "go\n"             => true
  "  at *", "go\n", "go\n at 1\n \n\nat 2\n" => true
  "at *", "go\n", "go\nat 1\nstop\n"         => false
  "*", "go\n", "go\n\n \n"                   => false
  "line 1", "at 1\n", "at 2\n"               => false
  "at 1", "go\n", "go\nat 1 \n"              => false
  "at\t1", "go\r\n", "go\r\nat\t1\r\n"       => true
  "at 1", "go\n", "go\nat 1\r\n"             => false
  "at 1^M", "go\n", "go\nat 1\r\n"           => true
}

test "a bad line is named by its number" {
  line = each(
    "ignore b",
    "churn",
    "churn ",
    "churn\ta",
    "Churn a",
    " churn a",
    " # a",
    "churn : a",
    `offer a\`,
  )
  message = "{Rulebook.parse("# mine\n \n{line}\nchurn a\n").lines.size}" catch e { "{e}" }
  expect message.starts_with(".tryhome-rules:3: ")
}

test "the last rule that matches decides" {
  item = Item { ..item_of("rc", "k=1\n", "k=2\n"), churn: :unstable }
  for (text, churn) in [
    ("churn other\n", item.churn),
    ("offer rc\n\n# why\nchurn rc: k\noffer rc: j", :rule(4)),
    ("\u{feff}churn rc\r\noffer rc: k\r\n", none),
  ] {
    expect Rulebook.parse(text).judged(item) == Item { ..item, churn }
  }
}

test "a change of only comments or layout can't be offered" {
  item = item_of("rc", "# keep\nk=1\n", "k = 1\n")
  expect Rulebook.parse("churn rc\n").judged(item).churn == :rule(1)
  expect Rulebook.parse("churn rc\noffer rc\n").judged(item).churn == :layout
}
