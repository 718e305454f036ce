// Tests TOML merges against a plain model, in which every version of the file chooses its own form
// for each table. The model writes and reads the text by itself.
import ./changes
import ./helpers { merged_text, versions_of }
import ./report

type Choice = Int where 0 <= it <= 1

type Form = header | dotted | inline

// Each table has two settings, so k2 and k3 are in g. Each is inside the one before it, but for j.
const tables: List<Text> = ["", "g", "g.h", "g.h.i", "j"]

data Version { forms: [Form; 5], values: [Choice?; 10] }

fn inner_tables(table_number: Int) -> List<Int> {
  match table_number {
    0 => [1, 4]
    1 | 2 => [table_number + 1]
    else => []
  }
}

fn dotted(first: Str, second: Str) -> Text {
  if first.is_empty() { Text(second) } else { "{first}.{second}" }
}

// A table's `name = value` pairs, with those of the tables in it that have no header.
fn Version.pairs(self, table_number: Int, is_inline: Bool) -> List<Text> {
  own = [2 * table_number, 2 * table_number + 1].filter_map(at => "k{at} = {try @values[at]}")
  own + inner_tables(table_number).flat_map(inner => {
    name = tables[inner].last_bytes(1)
    if @forms[inner] is :dotted { return @pairs(inner, is_inline).map(pair => "{name}.{pair}") }
    if @forms[inner] is :header and not is_inline { return [] }

    items = @pairs(inner, is_inline: true)
    if items.is_empty() { [] } else { ["{name} = \{ {items.join(", ")} }"] }
  })
}

fn Version.text(self, comment: Str, table_number: Int = 0) -> Text {
  if table_number > 0 and @forms[table_number] is :inline { return "" }

  lines = @pairs(table_number, is_inline: false).map(pair => "{pair}{comment}\n").join("")
  own = if table_number == 0 {
    lines
  } else if @forms[table_number] is :header and not lines.is_empty() {
    "[{tables[table_number]}]\n{lines}"
  } else {
    ""
  }

  own + inner_tables(table_number).map(inner => @text(comment, inner)).join("")
}

// What a text says, by full names. `forms` has each table's form, and where it was defined.
data Reading { values: Map<Text, Int> = Map(), forms: Map<Text, (Form, Text)> = Map() }

// Only dotted names, and only in one place, can come back to a table.
fn Reading.define(edit self, name: Str, form: Form, place: Str) {
  if @forms.get(name) is some(earlier) { expect form is :dotted and earlier == (form, Text(place)) }
  @forms[name] = (form, Text(place))
}

fn read(text: Str) -> Reading {
  var reading = Reading {}, open: List<Text> = [""], name = ""
  for line in text.lines() {
    for word in line.cut('#').0.replace(",", " ").replace("\{}", "\{ }").words() {
      place = copy open[open.size - 1]
      if word.starts_with("[") {
        open = [Text(word.trim_prefix("[").trim_suffix("]"))]
        reading.define(open[0], :header, "")
        expect reading.forms.all((other, how) => {
          how.0 is not :inline or not open[0].starts_with(other)
        })
      } else if word == "\{" {
        reading.define(name, :inline, "")
        open.push(name)
      } else if word == "}" {
        _ = open.pop()
      } else if word.to_int() is some(value) {
        expect not reading.values.has(name)
        reading.values[name] = value
      } else if word != "=" {
        name = place
        for number, part in word.split('.').list() {
          if number > 0 { reading.define(name, :dotted, place) }
          name = dotted(name, part)
        }
      }
    }
  }

  reading
}

fn index_of(described: Str) -> Int {
  Int((described.cut('k').1 else panic("it names a setting"))[0] - '0')
}

test "a setting is the same in every form of its table" (
  seeded: Version,
  session: Version,
  original: Version,
  picks: [Bool; 10],
) {
  mine = original.text("  # mine")
  versions = versions_of(seeded.text("  # mine"), session.text(""), mine)
  items = changes.find("a.toml", versions, 1).filter(item => item.churn is not :layout)
  all = List.filled_by(10, at => at)
  changed = all.filter(at => seeded.values[at] != session.values[at])
  expect items.size == changed.size
  expect items.map(item => index_of(report.describe(item))).sorted() == changed
  for item in items {
    at = index_of(report.describe(item))
    expect (item.standing is :clean) == (original.values[at] == seeded.values[at])
    expect (item.standing is :present) == (original.values[at] == session.values[at])
  }

  taken = changed.filter(at => picks[at] and original.values[at] != session.values[at])
  accepted = items.filter(item => taken.has(index_of(report.describe(item))))
  text = merged_text("a.toml", versions, accepted)
  (before, after) = (read(mine), read(text))
  expect after.values == Map.of_pairs(all.filter_map(at => {
    value = try if taken.has(at) { session.values[at] } else { original.values[at] }
    (dotted(tables[at / 2], "k{at}"), Int(value))
  }))

  // Each table keeps its form, and each line its text unless it has or gains an accepted setting.
  expect after.forms.all((name, how) => before.forms.get(name) is none or before.forms[name] == how)
  for line in mine.lines().filter(each => each.contains("=")) {
    is_touched = taken.any(at => {
      line.contains("k{at}") or (line.contains("\{") and original.values[at] is none)
    })

    expect is_touched or text.lines().has(line)
  }
}
