import ./changes
import ./helpers { texts_of, versions_of }
import ./items { Part }

// A change to a setting with this name, or else to the whole file.
fn named(path: Str, setting: [u8]?) -> Item {
  whole = changes.whole_file(path, versions_of(none, "x", none), 1)
  name = setting else return whole
  Item { ..whole, change: :setting(part_named(name)) }
}

fn part_named(name: [u8]) -> Part {
  Part {
    key: [copy name],
    name: [copy name],
    seeded: none,
    session: copy "x".bytes,
    original: :value(none),
  }
}

fn marked(written: Str, verdict: Verdict, items: [Item], scope: Scope = :item) -> Text {
  extended(written, items.map(item => Mark(verdict, item, scope))).0.utf8_lossy()
}

fn line_for(path: Str, setting: Str?) -> Text {
  Mark(:churn, named(path, setting?.bytes), :item).line
}

test line_for {
  "c/rc", "[a] b"    => "churn c/rc: [a] b"
  "c/rc", none       => "churn c/rc"
  `*\?[x]`, `*\?[x]` => `churn \*\\?[x]: \*\\?[x]`
  "a: b:c:", "d: e"  => `churn a\: b:c:: d: e`
  " #é ", ""         => "churn  #é : "
}

test "a saved mark matches its own names and no others, among all short and awkward ones" {
  awkward: List<Text> = ["a", "*", `\`, ":", " "]
  settings = texts_of(awkward, 1)
  items = texts_of(awkward, 2)[1..].flat_map(path => {
    settings.map(setting => named(path, setting.bytes)) + [named(path, none)]
  })

  scope = each(Scope.all)
  for item in items {
    book = Rulebook.parse(marked("", :churn, [item], scope))
    for other in items {
      is_named =
        other.path == item.path and (scope is :file or item.change is :file(_) or other == item)
      expect (book.judged(other).churn is not none) == is_named
    }
  }
}

test "any name is either refused for a control character, or matched" (path: Text, setting: Text) {
  item = named("c/{path}", setting.bytes)
  if (path + setting).char_list().any(char => char.is_unsafe_to_print()) {
    expect obstacle(item, :item) is not none
    return
  }

  book = Rulebook.parse(marked("", :churn, [item]))
  expect book.judged(item).churn == :rule(1)
  expect book.judged(named("c/{path}x", setting.bytes)).churn is none
  expect book.judged(named("c/{path}", "{setting}x".bytes)).churn is none
}

test "a setting that can't be named still lets its file be marked" {
  name: List<u8> = each([0xe9], ['\t'], ['a', '\n', 'b'])
  item = each(named("rc", name), Item { ..named("rc", none), change: :lines(part_named("line 1")) })
  expect obstacle(item, :item) is not none and obstacle(item, :file) is none
  expect obstacle(named(each("a\r", "a\nchurn *"), none), each(Scope.all)) is not none
}

test "a rule is only skipped if that same rule is the last to match its item" {
  (a, b) = (named("rc", "a".bytes), named("rc", "b".bytes))
  expect marked("churn rc: a\noffer rc: b\n", :churn, [a]) == "churn rc: a\noffer rc: b\n"
  expect marked("", :churn, [a, b], :file) == "churn rc\n"
  for written in ["churn rc\n", "offer rc: a\n", "churn rc: a\nchurn rc: *\n"] {
    expect marked(written, :churn, [a]) == "{written}churn rc: a\n"
  }
}

test "added lines end as the first does" {
  expect marked("# mine\r\nchurn a", :offer, [named("b", none)])
    == "# mine\r\nchurn a\r\noffer b\r\n"
}
