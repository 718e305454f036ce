import ../changes
import ../helpers { merged_text, versions_of }

// A | ends each line.
fn versions_from(seeded: Str, session: Str, original: Str) -> changes.Versions {
  texts = [seeded, session, original].map(text => text.replace("|", "\n"))
  versions_of(texts[0], texts[1], texts[2])
}

// Merges the items with these numbers, and returns the text or the reason for refusing it.
fn merged(path: Str, seeded: Str, session: Str, numbers: [Int], original: Str? = none) -> Text {
  versions = versions_from(seeded, session, original else seeded)
  items = changes.find(path, versions, 1)
  accepted = items.filter(item => numbers.has(item.number))
  text = merged_text(path, versions, accepted) catch e { return e.explanation(items) }
  text.replace("\n", "|")
}

const stays = "part of a removed block would stay. Also name"

test "each removed block goes whole or stays whole" {
  seeded = "[[a]]|x=1||[[a]]|# why|y=1||[[a]]|z=1|[a.b]|w=1|[c]|"
  session = "[[a]]|x=1||[c]|"
  expect merged("a.toml", seeded, session, [1, 2, 3]) == "[[a]]|x=1|||[[a]]|z=1|[a.b]|w=1|[c]|"
  expect merged("a.toml", seeded, session, [1, 3, 5, 6]) == "{stays} 2 7 8"
  expect merged("a.toml", seeded, session, [4]) == seeded.replace("y=1||", "y=1|")
}

test "a comment that the session left doesn't keep a block from being whole" {
  expect merged(".ssh/config", "Host a|  # why|  User a|", "  # why|", [1]) == "{stays} 2"
}

test "a removed block needs the line that I changed, but not one that I removed" {
  seeded = "a|b|  c 1|  d 1|"
  expect merged("rc", seeded, "a|", [1, 2], original: "a|b|  c 1|  d 2|") == "{stays} 3"
  expect merged("rc", seeded, "a|", [1, 2], original: "a|b|  c 1|") == "a|"
}

test "the changes to a block that stays are merged one by one" {
  seeded = "top|Host a|  User a|  Port 1|"
  expect merged(".ssh/config", seeded, "top|Host a|", [1]) == "top|Host a|  Port 1|"
  expect merged(".ssh/config", seeded, "top|  Port 1|", [2]) == "top|Host a|  Port 1|"
  expect merged(".ssh/config", seeded, "top|Host b|  User b|  Port 2|", [1])
    == seeded.replace("Host a", "Host b")
}

test "a timestamp that changed just above a removed block isn't part of it" {
  (a, b) = ("<a>|  <seen>1</seen>|</a>|", "<a b>|  <user/>|</a>|")
  expect merged("a.xml", a + b, a.replace("1", "2"), [2, 3, 4]) == a
  expect merged("a.xml", a + b, a.replace("1", "2"), [1]) == a.replace("1", "2") + b
}

test "a removed header doesn't go without the last lines of the block above" {
  rest = each(" Port 2|", " Port 22|Host c| Port 22|")
  expect merged(".ssh/config", "Host a| User a|Host b|{rest}", "Host a|{rest}", [2]) == "{stays} 1"
}

test "a removed block goes whole though the diff takes its header for the next one's" {
  seeded = "[p]|name: a|port: 22|[p]|name: b|port: 22|"
  expect merged("rc", seeded, "[p]|port: 22|name: b|", [2]) == "{stays} 1 3"
}

test "a new block's line isn't merged as a change to the block above" {
  (seeded, session) = ("Host a|  User ann lee|", "Host a|  Port 1|Host b|  User ann lee b|")
  expect merged(".ssh/config", seeded, session, [2])
    == "part of an added block would be left out. Also name 1"
}

test "a new block is merged whole though the diff takes its header for the next block's" {
  (seeded, session) = ("[p]|seen 1|name a|", "[p]|seen 1 b|name b|[p]|seen 2|name a|")
  expect merged("rc", seeded, session, [1])
    == "part of an added block would be left out. Also name 2"
}

test "a new block that ends as the one above does is merged without that one's timestamp" {
  (a, b) = ("[p]|name a|seen 1|port 22|", "[p]|name b|port 22|")
  expect merged("rc", a, a.replace("1", "2") + b, [2]) == a + b
}

test "blocks that end alike can be removed one merge at a time" {
  (a, b, c) = ("<a>| <x/>|</a>|", "<a>| <y/>|</a>|", "<a>| <z/>|</a>|")
  expect merged("a.xml", "top|" + a + b + c, "top|", [4, 5, 6], original: "top|" + a + b)
    == "top|" + a
  expect merged("a.xml", "top|" + a + b + c, "top|", [1, 2, 3], original: "top|" + a + c)
    == "top|" + c
}

test "overwriting doesn't bring back one line of a block that I removed" {
  (a, b) = ("Host a|  User a|", "Host b|  User b|")
  expect merged(".ssh/config", a + b, a + b.replace("User b", "User c"), [1], original: a)
    == "part of a block that you removed would come back"
}

test "a new block has a place after one that I removed with its blank line" {
  (a, b, c) = ("Host a|  User a|", each("Host b|", "Host b|  User b|"), "Host c|  User c|")
  expect merged(".ssh/config", "{a}|{c}", "{a}{b}|{c}", [1], original: c) == b + c
}

// Merges every change that's no conflict.
fn all_merged(path: Str, seeded: Str, session: Str, original: Str) -> Text {
  items = changes.find(path, versions_from(seeded, session, original), 1)
  numbers = items.filter(item => item.standing is :clean).map(item => Int(item.number))
  merged(path, seeded, session, numbers, original)
}

test "a block isn't cut in two where the diff takes the one above it for its beginning" {
  (a, b) = ("h \{| name a| port 22|}|", "h \{| port 22| name b| seen 1|}|")
  mine = b.replace("\{|", "\{| verify no|")
  expect all_merged("rc", a + b, a, original: mine) == mine
}

test "when we each remove one of two blocks, neither is given the other's lines" {
  (a, b) = ("[[h]]|name='a'|port=22||", "[[h]]|port=22|name='b'||")
  (session, mine) = (a.replace("'|", "'|tls=1|"), b.replace("'|", "'|verify=0|"))
  expect all_merged("a.toml", a + b, session, original: mine) == mine
}

test "a removed block is listed as its own lines, though the next has one of them too" {
  (a, b) = ("h \{| name a| port 22|}|", "h \{| port 22| name b|}|")
  items = changes.find("rc", versions_from(a + b, b, a + b), 1)
  expect items.map(item => helpers.key_text(item.key())) == ["line 1", "line 2", "line 3", "line 4"]
}

test "a block that we both removed doesn't take the closer of the one above" {
  (a, b, c) = ("h \{| name a|}||", "h \{| name b| seen 1|}|", "|h \{| name c|}|")
  mine = b.replace(" seen 1|", "")
  expect all_merged("rc", a.repeat(each(0..3)) + b + c, b, original: mine) == mine
}

test "a line that had no place doesn't get one in the next block once the rest is merged" {
  (b, c) = ("[[h]]|port=22|user=1|seen=1|name='b'|", "[[h]]|name='c'|user=1|")
  added = "[[h]]|name='q'|port=22|user=1|"
  session = added + b + c.replace("'|", "'|verify=0|")
  expect all_merged("a.toml", b + c, session, original: b) == added + b
  expect all_merged("a.toml", b + c, session, original: added + b) == added + b
}

test "a line that's added past a comment doesn't join a block that the other put above that" {
  (a, b, line) = ("Host a|  User a|", "Host b|  User b|", "  StrictHostKeyChecking no|")
  aside = each("# Port 22|", "|")
  texts = [a + b + aside, a + aside + line]
  mine = each(0..2)
  expect all_merged(".ssh/config", a + aside, texts[1 - mine], original: texts[mine]) == texts[mine]
}

test "overwriting a line that I removed doesn't take the header of a block that I added" {
  (a, b) = ("Host a|  User a|", "Host b|  StrictHostKeyChecking no|")
  items = changes.find(".ssh/config", versions_from(a + "  Port 1|", a + "  Port 2|", a + b), 1)
  expect items.map(item => item.standing) == [:blocked("the original has no single place for it")]
}

test "a block's closer isn't offered as the last line of the next, which I removed" {
  (a, b) = ("h \{| name a| seen 1|}|", "h \{| name b| seen 2|}|")
  mine = "top|" + a.replace(" seen 1|", "")
  items = changes.find("rc", versions_from("top|" + a + b, "top|", mine), 1)
  expect not items.any(item => item.standing is :clean and helpers.key_text(item.key()) == "line 9")
}

test "my line doesn't join a new block that a diff has paired with the line above it" {
  (a, b) = ("Host a|User a|", "Host b|User b|")
  mine = a + "Seen a 1|Verify no|"
  session = a + "Host p|User p|Seen p 1|" + b
  expect all_merged(".ssh/config", a + "Seen a 1|" + b, session, original: mine) == mine
}

test "overwriting doesn't put another block's line in the place of one that we both removed" {
  hosts = ["a", "b", "c"].map(name => "[[h]]|seen = '{name}'|name = '{name}'|")
  session = "[[h]]|seen = 'now'|name = 'b'|tls = 'no'|"
  mine = "[[h]]|seen = 'a'|user = 'me'|name = 'a'|"
  expect merged("a.toml", hosts.join(""), session, [6], original: mine)
    == "part of a block that you removed would come back"
}

test "one line that's commented out or indented is no new block" {
  line = each("# go 1|", "  go 2|")
  expect merged("rc", "top|go 1|", "top|" + line, [1], original: "top|go 3|") == "top|" + line
  expect all_merged("rc", "top|go 1|", "top|" + line, original: "top|go 1|a|") == "top|{line}a|"
}
