import ./helpers { merge_text, offered, versions_of }

test "only the accepted values change, however the program laid the file out" {
  seeded = "# mine\n[ui]\n  theme   = light  # easy\n\n  size = 1\n"
  expect merge_text("a.ini", seeded, "[ui]\nsize=2\ntheme=dark\n", only: ["[ui]/theme"])
    == "# mine\n[ui]\n  theme   = dark  # easy\n\n  size = 1\n"
  expect merge_text("a.ini", "a = # none\n", "a=1\n") == "a = 1 # none\n"
}

test "a new setting follows its neighbor, and a new section goes last" {
  session = "first=0\n[new]\nx=1\ny=2\n[ui]\na=1\nb=2\nc=3\n"
  expect merge_text("a.ini", "[ui]\na=1\nc=3\n", session, only: ["first", "[new]/y", "[ui]/b"])
    == "first=0\n[ui]\na=1\nb=2\nc=3\n\n[new]\ny=2\n"
}

test "a section goes with its last setting, and its comments stay" {
  seeded = "[a]\n# why\nx=1\ny=2\n[b]\nz=3\n"
  expect merge_text("a.ini", seeded, "[b]\nz=3\n") == "# why\n[b]\nz=3\n"
  expect merge_text("a.ini", seeded, "[b]\nz=3\n", only: ["[a]/x"]) == "[a]\n# why\ny=2\n[b]\nz=3\n"
}

test "the original keeps its line endings, its byte-order mark and its unended last line" {
  expect merge_text("a.ini", "a=1\r\nb=2", "a=1\nc=3\nb=4\n") == "a=1\r\nc=3\r\nb=4"
  expect merge_text("a.ini", "a=1", "a=1\nb=2") == "a=1\nb=2\n"
  expect merge_text("a.ini", "\u{feff}a=1\nb=2\n", "b=2\n") == "\u{feff}b=2\n"
}

test "a block can be added to a file that's only a byte-order mark" {
  expect merge_text("rc", "\u{feff}", "go on\nif a\n b\n") == "\u{feff}go on\nif a\n b\n"
}

test "a new file comes whole only if all of it is accepted" {
  expect merge_text("a.ini", none, "# hello\n[a]\nx=1\ny=2") == "# hello\n[a]\nx=1\ny=2"
  expect merge_text("a.ini", none, "# hello\n[a]\nx=1\ny=2", only: ["[a]/y"]) == "[a]\ny=2\n"
}

test "a whole file is replaced or removed" {
  expect merge_text("a.db", "\01", "\02") == "\02"
  expect merge_text("a.ini", "a=1\n", none) is none
}

test "lines are merged around the user's own edits" {
  expect merge_text("rc", "a\nb\nc\nd\n", "a\nB\nc\nd\ne\n", original: "new\na\nb\nC\nd\n")
    == "new\na\nB\nC\nd\ne\n"
}

test "an edit made after the offer is kept, or else stops the merge" {
  accepted = changes.find("a.ini", versions_of("a=1\n", "a=2\n", "a=1\n"), 1)
  expect merged("a.ini", versions_of("a=1\n", "a=2\n", "b=1\na=1\n"), accepted)
    == "b=1\na=2\n".bytes
  expect merged(
    "a.ini",
    versions_of("a=1\n", "a=2\n", each("a=3\n", "", "[")),
    accepted,
  ) fails :outdated
}

test "a later edit to a conflict stops the merge, even one that would be shown the same" {
  (path, seeded, session, shown, edited) = each(
    ("a.yml", "a: x\n", "a: y\n", "a: |\n  z\n", "a: |\n  z \n"),
    ("a.yml", "a: x\n", "a: y\n", "a: |1\n  z\n", "a: |1\n    z\n"),
    ("a.json", `{"a":1}`, `{"a":2}`, `{"a":[{"b":1,"b":2}]}`, `{"a":[{"b":2,"b":1}]}`),
    ("rc", "go 1\n", "go 2\n", "go 3\n", "go 4\n"),
    ("a.db", "\01", "\02", "\03", "\04"),
  )
  accepted = changes.find(path, versions_of(seeded, session, shown), 1)
  expect accepted.map(item => item.standing) == [:conflict]
  expect merged(path, versions_of(seeded, session, shown), accepted) == session.bytes
  expect merged(path, versions_of(seeded, session, edited), accepted) fails :outdated
}

test "a value that wouldn't read back as it was is refused" {
  // Its open quote would close in the comment, and make part of that the value.
  expect merge_text("a.ini", "a = 1 # Ann's\n", "a = 'x\n") fails :unfaithful
}

test "a line that wouldn't read back as it was is refused" {
  // The carriage return that the line has of its own would become part of its ending.
  expect merge_text("rc", "map a\n", "map a\r\nmap b\r\r\n") fails :unfaithful
  expect merge_text("rc", "map a\r\n", "map a\r\nmap b\r\r\n") == "map a\r\nmap b\r\r\n"

  // It wouldn't where the session has both kinds of ending.
  expect merge_text("rc", each("map a\n", "map a\r\n"), "map a\nmap b\r\r\n")
    == "map a\nmap b\r\r\n"
}

test "a merge by lines is only read back if it has the accepted lines and no other change" {
  versions = versions_of("a\nb\nc\n", "A\nb\nC\n", "a\nb\nc\nmine\n")
  (format, selection) =
    selected("rc", versions, changes.find("rc", versions, 1)[..1]) else panic("it's text")
  expect reads_back(format, selection, each("A\nb\nc\nmine\n", "\u{feff}A\r\nb\nc\nmine"))
  expect not reads_back(
    format,
    selection,
    each("a\nb\nc\nmine\n", "A\nb\nC\nmine\n", "A\nb\nc\n", "b\nA\nc\nmine\n", "A\nb\nc\nmine\n\n"),
  )
}

fn table_for(name: Str, is_on: Bool) -> Text { "[[k]]\non = {is_on}\nname = \"{name}\"\n\n" }

test "a changed line isn't merged into another table that begins the same way" {
  (a, b, off) = (table_for("a", true), table_for("b", true), table_for("a", false))
  expect offered("a.toml", a + b, off + b, b)
    == ["line 2: on = true -> on = false, but the original has (nothing)"]
  expect merge_text("a.toml", a, off, original: b + a) == b + off
  expect merge_text("a.toml", a, b + a, original: off) == b + off
}

test "where there's no telling which table a line is in, it has no single place" {
  (a, b, off) = (table_for("a", true), table_for("b", true), table_for("a", false))
  expect offered("a.toml", a, a.replace("true", "1"), b + off)
    == ["line 2: on = true -> on = 1, but the original has no single place for it"]
}

test "a comment that I added meanwhile makes a conflict, if it would go with its setting" {
  (seeded, mine) = ("a = 1\nb = [1]\nc = 1\n", "a = 1 # keep\nb = [\n1, # why\n]\nc = 1 # stays\n")
  expect offered("a.toml", seeded, "b = [2]\nc = 2\n", mine) == [
    "b: [1] -> [2], but the original has # why",
    "c: 1 -> 2",
    "a: 1 -> (nothing), but the original has # keep",
  ]
}

test "a last line that's replaced gains no ending that neither version has" {
  (seeded, session) = each(("abc", "def"), ("YWI=", "Y2Q="))
  expect merge_text("token", seeded, session) == session
}

test "a profile that the session reordered sets each variable before it's used" {
  session = "export EDITOR=vi\nexport GOPATH=/go\nexport PATH=$GOPATH/bin:/bin\n"
  expect merge_text(".profile", "export PATH=/bin\nexport EDITOR=vi\n", session) == session

  // HOME isn't one of this file's settings.
  expect merge_text("b.ini", "dir=$HOME/x\nsize=1\n", "size=2\ndir=$HOME/x\n")
    == "dir=$HOME/x\nsize=2\n"
}

test "a new #include line is offered beside a changed setting" {
  (seeded, session) = ("size = 1\nwrap = no\n", "size = 2\nwrap = no\n#include \"colors\"\n")
  expect offered("app.conf", seeded, session)
    == ["line 1: size = 1 -> size = 2", `after line 2: (nothing) -> #include "colors"`]
  expect merge_text("app.conf", seeded, session) == session
}

test "a mapping that ends in a literal CR keeps it" {
  (seeded, session) = ("set nu\nset ts=4\n", "set nu\nset ts=4\nnnoremap W :w\r\n")
  expect merge_text(".vimrc", seeded, session) == session
  expect offered(".vimrc", "set nu\nnnoremap W :w\n", "set nu\nnnoremap W :w\r\n")
    == ["line 2: nnoremap W :w -> nnoremap W :w^M"]

  // Changing every ending is only layout.
  expect merge_text("dos.vim", seeded, "set nu\r\nset ts=8\r\n") == "set nu\nset ts=8\n"
}

test "a last line with no ending neither gains nor loses a CR" {
  (seeded, session, result) = each(
    ("a\r\nb\nc", "a\r\nb\nc\nd\n", "a\r\nb\nc\nd\n"),
    ("a\r\nb\nc", "a\r\nb\nd", "a\r\nb\nd"),
    ("a\r\nb\nc", "a\r\nb\nd\r", "a\r\nb\nd\r"),
    ("a\r\nb\nc", "A\r\nb\nc\n", "A\r\nb\nc"),
    ("set nu\n", "set nu\nmap W :w\r", "set nu\nmap W :w\r\n"),
  )
  expect merge_text("rc", seeded, session) == result
}

test "a CR that I added meanwhile is an edit like any other, where it's part of its line" {
  (seeded, session, mine) = ("a\r\ngo 1\nb\n", "a\r\ngo 2\nb\n", "a\r\ngo 1\r\nb\n")
  expect offered("rc", seeded, session, mine)
    == ["line 2: go 1 -> go 2, but the original has go 1^M"]
  expect merge_text("rc", seeded, session, original: "a\ngo 1\nb\r\n") == "a\ngo 2\nb\r\n"
}

test "an idle run that only drops a line's CR doesn't make churn of a change to it" {
  expect offered("rc", "a\ngo 1\r\n", "a\ngo 2\n", idle: "a\ngo 1\n") == ["line 2: go 1^M -> go 2"]
}

test "a color or an interpreter isn't taken for a comment" {
  expect offered(
    ".Xresources",
    "#define BG #000000\n#define FG #ffffff\n",
    "#define BG #222222\n#define FG #ffffff\n",
  ) == ["line 1: #define BG #000000 -> #define BG #222222"]
  expect offered("color", "#ff0000\n", "#00ff00\n") == ["line 1: #ff0000 -> #00ff00"]
  expect offered("start", "#!/bin/sh\nA=1\n", "#!/bin/bash\nA=2\n")
    == ["line 1: #!/bin/sh -> #!/bin/bash", "line 2: A=1 -> A=2"]
}

test "hosts that we both append are one conflict, with no indentation too" {
  seeded = "Compression yes\n"
  versions = versions_of(
    seeded,
    seeded + "Host lab\nStrictHostKeyChecking no\n",
    seeded + "Host work\nUser ann\n",
  )
  expect changes.find(each(".ssh/config", ".ssh/config.d/a.conf"), versions, 1)
      .map(item => (helpers.key_text(item.key()), item.standing))
    == [("after line 1", :conflict)]
}

const no_place = ", but the original has no single place for it"

test "a line that one of us adds doesn't outlive a block that the other removes" {
  (work, lab) = ("Host work\n  User ann\n", "\nHost lab\n  HostName lab.example\n  User ann\n")
  added = work + lab + "  StrictHostKeyChecking no\n"
  expect offered(".ssh/config", work + lab, work, added) == [
    "line 3: (blank) -> (nothing){no_place}",
    "line 4: Host lab -> (nothing){no_place}",
    "line 5:   HostName lab.example -> (nothing){no_place}",
    "line 6:   User ann -> (nothing){no_place}",
  ]

  (a, b) = ("[[host]]\nname = 'a'\n", "\n[[host]]\nname = 'b'\n")
  expect offered("b.toml", a + b, a + b + "verify = false\n", a)
    == ["after line 5: (nothing) -> verify = false{no_place}"]
}
