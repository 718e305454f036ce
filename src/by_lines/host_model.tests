// Draws files of hosts, which the user and the session both edit. Each value has its host's letter
// after an underscore, so a merge is judged by its text alone: no host may have another's line.
import ../changes { Versions }
import ../helpers { merged_text, versions_of }
import ../items { Item }
import ../merge

// A host is named in its header, or else on a line of its own.
table Syntax | path: Str            | header: Str      | line: Str           | closer: Str {
  ssh        | ".ssh/config"        | "Host VALUE"     | "  NAME VALUE"      | ""
  flat_ssh   | ".ssh/config"        | "host VALUE"     | "NAME VALUE"        | ""
  odd_ssh    | ".ssh/hosts/default" | " MATCH=VALUE"   | "NAME=VALUE"        | ""
  toml       | "a.toml"             | "[[host]]"       | "NAME = 'VALUE'"    | ""
  xml        | "a.xml"              | "<host id=VALUE" | "  <NAME v=VALUE/>" | "</host>\n"
  braces     | "rc"                 | "host \{"        | "\tNAME VALUE;"     | "}\n"
}

// With `has_port`, each host has one line that's just like the others'. If it `is_uneven`, every
// other host has that line first, and the rest have it last.
data Style { syntax: Syntax, is_spaced: Bool, has_port: Bool, is_seen_first: Bool, is_uneven: Bool }

fn Style.line(self, name: Str, value: Str) -> Text {
  @syntax.line.replace("NAME", name).replace("VALUE", value) + "\n"
}

fn Style.lines(self, letter: Str, seen: Int) -> List<Text> {
  var lines: List<Text> = [@line("name", "_{letter}0"), @line("seen", "_{letter}{seen}")]
  port_at = if @is_uneven { 2 * Int(letter[0] % 2) } else { 1 }
  if @has_port { lines.insert(port_at, @line("port", "22")) }
  if @is_seen_first { lines.reversed() } else { lines }
}

fn Style.host(self, letter: Str, lines: [Text]) -> Text {
  space = if @is_spaced { "\n" } else { "" }
  "{space}{@syntax.header.replace("VALUE", "_{letter}")}\n{lines.join("")}{@syntax.closer}"
}

// What's above the first host, and then each host.
fn Style.parts_of(self, text: Str) -> List<Text> {
  text.split_text(@syntax.header.cut_text("VALUE").0).map(part => Text(part))
}

// Whether a host has just its own lines, its name and any closer.
fn Style.is_whole(self, host: Str) -> Bool {
  Set.of(host.split('_').list()[1..].map(value => value[0])).size == 1
    and host.count("name") == 1
    and (@syntax.closer.is_empty() or host.count(@syntax.closer) == 1)
}

fn Style.has_whole_hosts(self, text: Str) -> Bool {
  parts = @parts_of(text)
  not parts[0].has('_') and parts[1..].all(host => @is_whole(host))
}

// What one side does to a host. A side that `adds` puts a new host after one that it's to `resize`,
// and the other kind removes it. One that did both could as well have renamed a host.
type Step = leave | add_inside | add_at_end | resize

// It changes the `seen` line of each host that it `touches`, or removes that line if it `forgets`.
data Side {
  adds: Bool = false,
  steps: [Step; 3] = [:leave; 3],
  touches: [Bool; 3] = [false; 3],
  forgets: Bool = false,
}

type Count = Int where 0 <= it <= 3

data Hosts { style: Style, count: Count, session: Side, user: Side }

// One side's version. What it adds has its `mark`, and its new hosts take these `letters`.
fn Hosts.text(self, side: Side, mark: Int, letters: Str) -> Text {
  var text = Text(@style.line("top", "1").trim_start())
  for at in 0..@count {
    (letter, step) = ("abc"[at..=at], side.steps[at])
    if step is :resize and not side.adds { continue }

    var lines = @style.lines(letter, if side.touches[at] { mark } else { 0 })
    added = @style.line("option{mark}", "_{letter}{mark}")
    if step is :add_inside { lines.insert(1, added) }
    if step is :add_at_end { lines.push(added) }
    if side.touches[at] and side.forgets { lines.retain(line => not line.contains("seen")) }
    text += @style.host(letter, lines)
    if step is :resize {
      text += @style.host(letters[at..=at], @style.lines(letters[at..=at], 0))
    }
  }

  text
}

fn Hosts.mine(self) -> Text { @text(@user, 2, "xyz") }

fn Hosts.versions(self) -> Versions {
  versions_of(@text(Side {}, 0, ""), @text(@session, 1, "pqr"), @mine())
}

// Returns false if the merge is refused.
fn Hosts.merges(self, accepted: [Item]) -> Bool {
  merged = merged_text(@style.syntax.path, @versions(), accepted) catch _ { return false }
  expect @style.has_whole_hosts(merged)
  true
}

fn Hosts.items(self) -> List<Item> { changes.find(@style.syntax.path, @versions(), 1) }

// The items that a merge of these asks for.
fn Hosts.missing(self, accepted: [Item]) -> List<Int> {
  _ = merge.merged(@style.syntax.path, @versions(), accepted) catch e {
    if e is :partly_removed(keys) | :partly_added(keys) {
      numbers = Map.of(@items(), item => (item.key(), Int(item.number)))
      return keys.map(key => numbers[key])
    }

    // A diff can pair a host's lines wrongly, and half of that would set one name twice.
    expect e is :invalid_toml
    none
  }

  []
}

fn Hosts.check_part(self, accepted: [Item]) {
  if @merges(accepted) { return }

  missing = @missing(accepted)
  expect missing.is_empty() or @session.steps[..@count].has(:resize)
  expect missing.is_sorted() and not accepted.any(item => missing.has(item.number))
  completed = @items().filter(item => accepted.has(item) or missing.has(item.number))
  expect @merges(completed) or @missing(completed).is_empty()
}

test "no merge of our additions gives one host another's line" (files: [Hosts; 8]) {
  for hosts in files {
    added = Hosts {
      ..hosts,
      session: Side { adds: true, steps: hosts.session.steps },
      user: Side { adds: true, steps: hosts.user.steps },
    }

    expect added.merges(added.items().filter(item => item.standing is :clean))
  }
}

test "no merge of only some changes gives one host another's line" (files: [Hosts; 4]) {
  for drawn in files {
    hosts = Hosts { ..drawn, user: Side {} }
    items = hosts.items()
    expect hosts.merges(items)
    for item in items {
      hosts.check_part([item])
      hosts.check_part(items.filter(other => other != item))
    }
  }
}

test "no merge after we've both made changes mixes hosts, even if I overwrite" (files: [Hosts; 4]) {
  for hosts in files {
    items = hosts.items().filter(item => item.standing is :clean | :conflict)
    _ = hosts.merges(items)
    _ = hosts.merges(items.filter(item => item.standing is :clean))
    for item in items { _ = hosts.merges([item]) }
  }
}

// A new host that was merged in the place of one that I removed then looks like that one renamed,
// so only the other hosts are judged.
test "no second merge gives another's line to a host that was there" (files: [Hosts; 8]) {
  for hosts in files {
    path = hosts.style.syntax.path
    var text = hosts.mine()
    for _ in 0..2 {
      versions = Versions { ..hosts.versions(), original: helpers.contents(text) }
      items = changes.find(path, versions, 1).filter(item => item.standing is :clean)
      text = merged_text(path, versions, items) catch _ { break }
    }

    for host in hosts.style.parts_of(text)[1..] {
      expect hosts.style.is_whole(host) or ["_p", "_q", "_r"].any(letter => host.contains(letter))
    }
  }
}

fn only(step: Step, at: Int, adds: Bool) -> Side {
  var side = Side { adds }
  side.steps[at] = step
  side
}

test "removing a host only clashes with a line that the other adds to that host" (style: Style) {
  (gone, at, step) = (each(0..3), each(0..3), each(Step.all))
  sides = [only(:resize, gone, adds: false), only(step, at, adds: true)]
  for first in 0..2 {
    hosts = Hosts { style, count: 3, session: sides[first], user: sides[1 - first] }
    items = hosts.items()
    if at == gone and step is :add_inside | :add_at_end {
      expect items.all(item => item.standing == :blocked("the original has no single place for it"))
    } else if at + 1 == gone and step is :resize and hosts.session.adds and style.is_spaced {
      // A new host just above the one that I removed can seem to be among its lines.
      expect hosts.merges(items.filter(item => item.standing is :clean))
    } else {
      expect items.all(item => item.standing is :clean) and hosts.merges(items)
    }
  }
}
