import ../changes
import ../helpers { key_text, versions_of }

// The items that have no single place. A | ends each line.
fn unplaced(seeded: Str, session: Str, original: Str) -> Text {
  texts = [seeded, session, original].map(text => text.replace("|", "\n"))
  path = if seeded.starts_with("Host") { ".ssh/config" } else { "script" }
  changes.find(path, versions_of(texts[0], texts[1], texts[2]), 1)
    .filter(item => item.standing is :blocked(_))
    .map(item => key_text(item.key()))
    .join(", ")
}

test "removing a block has no place if I added a line to it, but has if I only changed one" {
  seeded = "Host a|Host b| User b|"
  expect unplaced(seeded, "Host a|", each(seeded + " Port 1|", "Host a|Host b| Port 1| User b|"))
    == "line 2, line 3"
  expect unplaced(seeded, "Host a|", "Host a|Host b| User c|") == ""
}

test "a header by itself can be renamed, though I added a line below it" {
  expect unplaced("Host a|", "Host b|", "Host a| Port 1|") == ""
}

test "a line that I added isn't in a block whose header we both removed" {
  expect unplaced("Host a|Host b| User b| Port 1|", "Host a|", "Host a| User b| Tag x| Port 1|")
    == ""
}

test "a block that has to stay keeps its margins, and gets no part of its replacement" {
  seeded = "Host a||# lab|Host b| User b|"
  expect unplaced(seeded, "Host a|", seeded + " Port 1|") == "line 2, line 3, line 4, line 5"
  expect unplaced("Host a| User a|", "Host b| User b|Host c|", "Host a| Port 1| User a|")
    == "line 1, line 2, after line 2"
}

test "a line in a removed block's place has none below a block that I added" {
  expect unplaced(
    "Host a|Host b| User b|",
    "Host a| Port 1|",
    "Host a|Host c| User c|Host b| User b|",
  ) == "line 2, line 3"
}

test "a changed line has no place below a header that I added, unless it closes a block" {
  expect unplaced("Host a| User a|", "Host a| User b|", "Host a|Host c| User a|") == "line 2"
  expect unplaced("if a| x|end|", "if a| x|endif|", "if a| x|else| y|end|") == ""
}

test "a new block that replaces a line has no place above a line that I added" {
  expect unplaced("Host a||", "Host b| User b||", "Host a|| Port 1|") == "line 1, after line 1"
}
