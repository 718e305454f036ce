import ./helpers { merge_text, offered }

test "an inline table that comes back under a header has one change" {
  mine = "[font]\nnormal = \{ family = \"Hack\", style = \"Bold\" }  # mine\nsize = 10\n"
  idle = "[font]\nsize = 10\n\n[font.normal]\nfamily = \"Hack\"\nstyle = \"Bold\"\n"
  session = idle.replace("Hack", "Iosevka")
  expect merge_text("a.toml", mine, session) == mine.replace("Hack", "Iosevka")
  expect offered("a.toml", mine, session, idle: idle)
    == [`[font] normal.family: "Hack" -> "Iosevka"`]
}

test "so has a dotted name" {
  mine = "font.size = 10\nfont.name = \"a\"\n"
  session = "[font]\nname = \"a\"\nsize = 12\n"
  expect merge_text("a.toml", mine, session) == mine.replace("10", "12")
  expect offered("a.toml", mine, session) == ["font.size: 10 -> 12"]
}

test "a conflict is found in any form" {
  original = each("x = 1\nfont.size = 10\n", "x = 1\nfont = \{ size = 10 }\n")
  expect offered("a.toml", "x = 1\n", "x = 1\n[font]\nsize = 12\n", original)
    == ["[font] size: (nothing) -> 12, but the original has 10"]
}

test "churn is found in any form" {
  expect offered("a.toml", "s.runs = 1\n", "[s]\nruns = 2\n", idle: "s = \{ runs = 2 }\n")
    == ["s.runs: 1 -> 2 (the idle runs did the same)"]
}

test "a new setting takes the form that the original has for its table" {
  session = "[t]\na = 1\nb = 2\n"
  expect merge_text("a.toml", "t.a = 1\n", session) == "t.a = 1\nt.b = 2\n"
  expect merge_text("a.toml", "t = \{ a = 1 }\n", session) == "t = \{ a = 1, b = 2 }\n"
  expect merge_text("a.toml", "[t]\na = 1\n", each("t.a = 1\nt.b = 2\n", "t = \{a=1, b=2}\n"))
    == session
}
