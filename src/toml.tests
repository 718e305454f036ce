import ./helpers { settings_of }

fn settings(text: Str) -> List<Text> { settings_of(parse(text)) }

fn meaning(text: Str) -> List<u8>? { (parse(text) else panic("it's TOML")).meaning(top) }

test "a table is the same in any form, with its names quoted or not" {
  expect meaning("[a.b]\nc = 1\n") == meaning(
    each(
      "a.b.c = 1",
      "[ a ]  # x\r\n  'b' . \"\\u0063\"=1\r\n",
      "a = \{ b = \{ c = 1 } }",
      "\u{feff}a = \{b.c = 1}",
      "[a.b]\nc = 1\n[a]\n",
      "a.b = \{\n  c = 1,  # x\n}\n",
    )
  )
  expect meaning("a.b = 1") != meaning("'a.b' = 1")
}

test "a setting is named as it's written" {
  expect settings("a.'b' = 1\n[c.d]\ne = \{ f.g = 2 }\n[c]\nh = 3\n")
    == ["a.'b'=1", "[c.d]/e.f.g=2", "[c]/h=3"]
}

test "a value can span lines" {
  expect settings("a = [\n  \"]\", # ]\n  2,\n] #end\nb = '''\n[x]\n''''\nc = 1\n")
    == ["a=[\n  \"]\", # ]\n  2,\n]", "b='''\n[x]\n''''", "c=1"]
  expect settings("a = [1,\n") == ["unreadable"]
}

test "a listed table is ambiguous, and so is what's defined twice" {
  expect settings("[[bin]]\na=1\n[bin.x]\nb=2\n[binary]\nc=3\n")
    == ["[[bin]]/a=1?", "[bin.x]/b=2?", "[binary]/c=3"]
  expect settings("a=1\na=2\nb=3\n") == ["a=1\n2?", "b=3"]
  expect settings(each("t.a=1\n[t]\nb=2\n", "t=\{a=1}\nt.b=2\n", "[t]\na=1\n[t]\nb=2\n"))
      .map(setting => setting.last_bytes(4))
    == ["a=1?", "b=2?"]
}

test "refuses what isn't TOML" {
  expect parse(each("a", "= 1", "[a", "[[a]", "[a] b", "a = 'x' y", "a = \{b}", "a = \"\\q\""))
    is none
  expect parse("a = " + each("[", "\{a=", "[\{a=").repeat(100_000)) is none
  expect parse("a.".repeat(100_000) + "a = 1") is none
}

test standard_of {
  "a.b = 1\r\n[a.c]\n[[d]]\n[d.e]\n[[d]]\n[d.e]" => :v1_0
  "a = \{ b = [\n1,\n] }"                        => :v1_0
  "a = \{ b = 1\n}"                              => :v1_1
  `a = "\e"`                                     => :v1_1
  "a.b = 1\n[a]"                                 => :invalid
  "a = \{}\n[a.b]"                               => :invalid
  "[a.b]\n[a]\nb.c = 1"                          => :invalid
  "[[a]]\n[a]"                                   => :invalid
  "a = []\n[[a]]"                                => :invalid
  "a = [\{b = 1, b = 1}]"                        => :invalid
  "a = 1 # \u{1}"                                => :invalid
}

test "no text makes it panic" (picks: List<u8>) {
  alphabet = "aa.==[]\{},\"'\\# \t\r\n\n"
  _ = parse(picks.map(pick => alphabet[Int(pick) % alphabet.size]))
}
