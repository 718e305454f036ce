// Draws files of hosts, which the user and the session both edit. Each value has its host's letter
// after an underscore, so a merge is judged by its text alone: no host may have another's line.
import ./changes
import ./helpers { versions_of }
import ./merge

table Syntax | path: Str            | header: Str    | line: Str {
  ssh        | ".ssh/config"        | "Host VALUE"   | "  NAME VALUE"
  flat_ssh   | ".ssh/config"        | "host VALUE"   | "NAME VALUE"
  odd_ssh    | ".ssh/hosts/default" | " MATCH=VALUE" | "NAME=VALUE"
}

data Style { syntax: Syntax, is_spaced: Bool }

fn Style.line(self, name: Str, value: Str) -> Text {
  @syntax.line.replace("NAME", name).replace("VALUE", value) + "\n"
}

fn Style.host(self, letter: Str, lines: [Text]) -> Text {
  space = if @is_spaced { "\n" } else { "" }
  "{space}{@syntax.header.replace("VALUE", "_{letter}")}\n{lines.join("")}"
}

fn Style.has_mixed_hosts(self, text: Str) -> Bool {
  text.split_text(@syntax.header.cut_text("VALUE").0).any(host => {
    Set.of(host.split('_').list()[1..].map(value => value[0])).size > 1
  })
}

// What one side does to a host. A new host goes after it.
type Step = leave | add_inside | add_at_end | add_host

type Count = Int where 0 <= it <= 3

data Hosts { style: Style, count: Count, session: [Step; 3], user: [Step; 3] }

// One side's version. Its new hosts take these `letters`.
fn Hosts.text(self, steps: [Step], side: Str, letters: Str) -> Text {
  var text = @style.line("top", "1")
  for at in 0..@count {
    letter = "abc"[at..=at]
    var lines = ["user", "seen"].map(name => @style.line(name, "_{letter}0"))
    added = @style.line(side, "_{letter}1")
    if steps[at] is :add_inside { lines.insert(1, added) }
    if steps[at] is :add_at_end { lines.push(added) }
    text += @style.host(letter, lines)
    if steps[at] is :add_host {
      text += @style.host(letters[at..=at], [@style.line(side, "_{letters[at..=at]}0")])
    }
  }

  text
}

fn Hosts.check(self) {
  path = @style.syntax.path
  versions = versions_of(
    @text([:leave; 3], "", ""),
    @text(@session, "theirs", "pqr"),
    @text(@user, "mine", "xyz"),
  )

  accepted = changes.find(path, versions, 1).filter(item => item.standing is :clean)
  text = (merge.merged(path, versions, accepted) else panic("it stays")).utf8_lossy()
  expect not @style.has_mixed_hosts(text)
}

test "no merge gives one host another's line" (files: [Hosts; 8]) {
  for hosts in files { hosts.check() }
}
