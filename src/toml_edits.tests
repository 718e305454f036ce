import ./changes
import ./helpers { merge_text, offered, versions_of }
import ./merge

test "an inline table that comes back under a header has one change" {
  mine = "[font]\nnormal = \{ family = \"Hack\", style = \"Bold\" }  # mine\nsize = 10\n"
  idle = "[font]\nsize = 10\n\n[font.normal]\nfamily = \"Hack\"\nstyle = \"Bold\"\n"
  session = idle.replace("Hack", "Iosevka")
  expect merge_text("a.toml", mine, session) == mine.replace("Hack", "Iosevka")
  expect offered("a.toml", mine, session, idle: idle)
    == [`[font] normal.family: "Hack" -> "Iosevka"`]
}

test "a dotted name that comes back under a header has one change" {
  mine = "font.size = 10\nfont.name = \"a\"\n"
  session = "[font]\nname = \"a\"\nsize = 12\n"
  expect merge_text("a.toml", mine, session) == mine.replace("10", "12")
  expect offered("a.toml", mine, session) == ["font.size: 10 -> 12"]
}

test "a conflict is found in any form" {
  original = each("x = 1\nfont.size = 10\n", "x = 1\nfont = \{ size = 10 }\n")
  expect offered("a.toml", "x = 1\n", "x = 1\n[font]\nsize = 12\n", original)
    == ["[font] size: (nothing) -> 12, but the original has 10"]
}

test "churn is found in any form" {
  expect offered("a.toml", "s.runs = 1\n", "[s]\nruns = 2\n", idle: "s = \{ runs = 2 }\n")
    == ["s.runs: 1 -> 2 (the idle runs did the same)"]
}

test "a new setting takes the form that the original has for its table" {
  session = "[t]\na = 1\nb = 2\n"
  expect merge_text("a.toml", "t.a = 1\n", session) == "t.a = 1\nt.b = 2\n"
  expect merge_text("a.toml", "t = \{ a = 1 }\n", session) == "t = \{ a = 1, b = 2 }\n"
  expect merge_text("a.toml", "[t]\na = 1\n", each("t.a = 1\nt.b = 2\n", "t = \{a=1, b=2}\n"))
    == session
}

test "a table that's only implied gets a header, and a new one has the session's form" {
  expect merge_text("a.toml", "[t.u]\na = 1\n", "t = \{ u.a = 1, b = 2 }\n")
    == "[t.u]\na = 1\n\n[t]\nb = 2\n"
  expect merge_text("a.toml", "[t]\na = 1\n", "x.y=1 # new\n[t]\na = 1\n[t.u]\nb = 2\n")
    == "x.y=1 # new\n[t]\na = 1\n\n[t.u]\nb = 2\n"
  expect merge_text("a.toml", "t = \{ a = 1 }\n", "[t]\na = 1\n[t.u]\nb = 2\nc = 3\n", ["[t.u]/c"])
    == "t = \{ a = 1, u = \{ c = 3 } }\n"
}

test "a pair leaves an inline table with its comma" {
  mine = "t = \{ a = 1, b.c = 2, d = 3 }  # mine\n"
  expect merge_text("a.toml", mine, "[t]\nd = 3\n") == "t = \{ d = 3 }  # mine\n"
  expect merge_text("a.toml", mine, "[t]\na = 1\ne = 4\n") == "t = \{ a = 1, e = 4 }  # mine\n"
  expect merge_text("a.toml", mine, "[t]\n") == "t = \{}  # mine\n"
  expect merge_text("a.toml", mine, "") == ""
}

test "an inline table with a pair to a line keeps its other lines" {
  expect merge_text("a.toml", "t = \{\n  a = 1,  # one\n  b = 2\n}\n", "[t]\nc = 3\na = 1\n")
    == "t = \{\n  c = 3,\n  a = 1,  # one\n}\n"
}

test "an inline table keeps its braces and its comments, whichever pairs go" {
  mine = "t = \{\n  # why\n  a = 1,\n}\n"
  expect merge_text("a.toml", mine, "[t]\n") == "t = \{\n  # why\n}\n"
  expect merge_text("a.toml", mine, "[t]\nb = 2\nc = 3\n")
    == "t = \{\n  # why\n  b = 2,\n  c = 3,\n}\n"
  expect merge_text("a.toml", "t = \{ a = 1, b = 2,\n  # why\n  c = 3\n}\n", "t.a = 1\n")
    == "t = \{ a = 1, \n  # why\n}\n"
}

test "a header goes with its last pair, and a table that's left empty stays" {
  expect merge_text("a.toml", "[t]\n# why\na = 1\n[t.u]\nb = 2\n", "[t.u]\nb = 2\n")
    == "# why\n[t.u]\nb = 2\n"
  expect merge_text("a.toml", "t.a = 1\nb = 2\n", "b = 2\n[t]\n") == "b = 2\n\n[t]\n"
}

test "a value can become a table, and a table a value" {
  expect merge_text("a.toml", "t = 1\nb = 2\n", "b = 2\n[t]\na = 1\n") == "b = 2\n\n[t]\na = 1\n"
  expect merge_text("a.toml", "b = 2\n[t]\na = 1\n[t.u]\n", "b = 2\nt = 1\n") == "b = 2\nt = 1\n"
  expect merge_text("a.toml", "t = \{ u = 1 }\n", "[t.u]\na = 1\n") == "t = \{ u = \{ a = 1 } }\n"
}

test "a table that's also given a value can still be shown" {
  expect offered("a.toml", "t = 1\n", "t.a.b = 1\nt.a = 2\n").size == 1
}

// Most of these files define something twice.
test "no mix of definitions makes a merge panic" (picks: [List<u8>; 3]) {
  lines = ["[a]", "[a.b]", "[[a.b]]", "a = 1", "b = 2", "a.b = 3", "b.a = 4", "a = \{ b.a = 5 }"]
  texts = picks.map(
    some_picks => some_picks.first_items(5)
      .map(pick => "{lines[Int(pick) % lines.size]}\n")
      .join("")
  )
  versions = versions_of(texts[0], texts[1], texts[2])
  accepted = changes.find("a.toml", versions, 1).filter(item => item.standing is :clean | :conflict)
  _ = merge.merged("a.toml", versions, accepted) catch e {
    expect e is :unfaithful
      | :invalid_toml
      | :partly_removed(_)
      | :partly_added(_)
      | :partly_restored
    none
  }
}
