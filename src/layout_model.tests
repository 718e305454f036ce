// Draws the layout of JSON's objects and TOML's inline tables. No layout may have a merge refused,
// and the model says by itself which lines have to stay.
import ./changes
import ./helpers { merged_text, name_of, versions_of }

// What comes between two parts of a table.
type Gap = space | line | comment | block_comment

data Member { before: Gap, before_comma: Gap, seeded: Bool?, session: Bool?, is_accepted: Bool }

data Layout { is_json: Bool, members: [Member; 4], last_gap: Gap, has_last_comma: Bool }

fn Layout.gap(self, gap: Gap, label: Str) -> Text {
  match gap {
    :space => " "
    :line => "\n  "
    :block_comment if @is_json => " /* {label} */\n  "
    :comment | :block_comment => "\n  {if @is_json { "//" } else { "#" }} {label}\n  "
  }
}

fn Layout.text(self, values: [Bool?]) -> Text {
  var text = "\{", is_first = true
  for at, member in @members {
    value = values[at] else continue
    if not is_first { text += @gap(member.before_comma, "comma {at}") + "," }
    text += @gap(member.before, "note {at}")
      + "\"k{at}\"{if @is_json { ":" } else { " =" }} {value}"
    is_first = false
  }

  if @has_last_comma and not is_first { text += "," }
  text += @gap(@last_gap, "end") + "}"
  if @is_json { "// mine\n\{\n\"t\": {text}\n}\n" } else { "t = {text}\n" }
}

fn Layout.check(self) {
  path = if @is_json { "a.json" } else { "a.toml" }
  seeded = @text(@members.map(member => member.seeded))
  versions = versions_of(seeded, @text(@members.map(member => member.session)), seeded)
  taken = [0, 1, 2, 3].filter(
    at => @members[at].is_accepted and @members[at].seeded != @members[at].session
  )
  accepted = changes.find(path, versions, 1).filter(item => {
    name_of(item).last() is some(name) and taken.any(at => name.contains("k{at}"))
  })

  expect accepted.size == taken.size
  text = merged_text(path, versions, accepted)
  removes = taken.any(at => @members[at].session is none)
  adds = taken.any(at => @members[at].seeded is none)
  for line in seeded.lines() {
    is_shared =
      line.count("\"k") + line.count("\{") + line.count("}") > 1 or line.trim().starts_with(",")
    may_change = taken.any(at => line.contains("k{at}"))
      or (removes and line.contains(","))
      or (adds and is_shared)
    expect may_change or text.lines().has(line)
  }
}

test "no layout of braces makes a merge change other lines, or refuse" (layouts: [Layout; 8]) {
  for layout in layouts { layout.check() }
}
