// Draws values, and writes them in every style of each format. Two texts have to mean the same just
// if they were written from equal values.
import ./changes
import ./helpers { versions_of }
import ./merge

// Some of these strings look like other values, or like the syntax around them.
table Word | content: Str | is_plain_yaml: Bool {
  letter   | "a"          | true
  path     | "a/é"        | true
  spaced   | "a b"        | true
  wide     | "a  b"       | true
  comma    | "a, b"       | false
  quoted   | `a", "b`     | false
  slash    | `a\n`        | true
  broken   | "a\n"        | false
  empty    | ""           | false
  digits   | "10"         | false
  truth    | "true"       | false
}

type Value = ten | truth | string(Word) | list(List<Value>) | mapping(Word, List<Value>)

table Syntax | path: Str {
  json       | "a.json"
  toml       | "a.toml"
  yaml       | "a.yml"
}

type Quotes = double | escaped | lightest

data Style { quotes: Quotes, is_spread: Bool }

fn string_text(word: Word, syntax: Syntax, style: Style) -> Text {
  if style.quotes is :lightest and syntax is :yaml and word.is_plain_yaml { return word.content }
  if style.quotes is :lightest and syntax is not :json and word is not :broken {
    return "'{word.content}'"
  }

  var text = ""
  for char in word.content.chars {
    text.add(
      if style.quotes is :escaped {
        "\\u{Int(char).hex(4)}"
      } else if char is '"' | '\\' {
        "\\{char}"
      } else if char == '\n' {
        `\n`
      } else {
        "{char}"
      }
    )
  }

  "\"{text}\""
}

// The value as it's written after its name.
fn Value.text(self, syntax: Syntax, style: Style, indent: Str = "") -> Text {
  match self {
    :ten => "10"
    :truth => "true"
    :string(word) => string_text(word, syntax, style)
    :list(values) => {
      items = values.map(value => value.text(syntax, style, indent + "    "))
      if not style.is_spread or items.is_empty() { return "[{items.join(",")}]" }

      if syntax is :yaml {
        items.map(item => "\n{indent}- {item}").join("")
      } else {
        "[\n  {items.join(",\n  ")}\n]"
      }
    }
    :mapping(name, values) => {
      value = Value.list(values).text(syntax, style, indent + "  ")
      pair = "{string_text(name, syntax, style)}{if syntax is :toml { " =" } else { ":" }} {value}"
      if style.is_spread and syntax is :yaml { pair } else { "\{{pair}}" }
    }
  }
}

// A file with one setting, whose name is in the same style.
fn file(syntax: Syntax, value: Value, style: Style) -> Text {
  name = string_text(:path, syntax, style)
  text = (if value is :mapping(_, _) { Value.list([value]) } else { value }).text(syntax, style)
  match syntax {
    :json => "\{{name}: {text}}\n"
    :toml => "{name} = {text}\n"
    :yaml => "{name}: {text}\n"
  }
}

test "only what a value means is offered, or is a conflict" (
  syntax: Syntax,
  values: [Value; 2],
  picks: (Bool, Bool),
  styles: [Style; 3],
) {
  chosen = [false, picks.0, picks.1].map(pick => values[if pick { 1 } else { 0 }])
  [seeded, session, mine] =
    List.filled_by(3, at => file(syntax, chosen[at], styles[at])) else panic("there are three")
  plain = Style { quotes: :double, is_spread: false }
  meant = chosen.map(value => file(:json, value, plain))
  versions = versions_of(seeded, session, mine)
  items = changes.find(syntax.path, versions, 1).filter(item => item.churn is not :layout)
  expect items.size == if meant[0] == meant[1] { 0 } else { 1 }

  [item] = items else return
  expect item.standing == if meant[2] == meant[0] { :clean } else { :present }
  if item.standing is :clean {
    merged = merge.merged(syntax.path, versions, items)?.utf8_lossy()
    expect changes.find(syntax.path, versions_of(seeded, session, merged), 1)[0].standing
      is :present
  }
}

test "any two strings differ, however they're quoted" (syntax: Syntax, styles: [Style; 2]) {
  values = Word.all.map(word => Value.string(word)) + [Value.ten, Value.truth]
  for before in values {
    for after in values.filter(value => value != before) {
      seeded = file(syntax, before, styles[0])
      versions = versions_of(seeded, file(syntax, after, styles[1]), seeded)
      expect changes.find(syntax.path, versions, 1).map(item => item.churn) == [none]
    }
  }
}
