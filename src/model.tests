// Tests whole merges against a plain model, in every format. The model has six settings, which each
// version either lacks or gives one of three values. It writes its own text, and expects text back.
import ./changes
import ./helpers { merged_text, name_of, versions_of }
import ./merge

type Choice = Int where 0 <= it <= 2

data Setting { seeded: Choice?, session: Choice?, edited: Edit, is_accepted: Bool }

// What the user does to the original meanwhile.
type Edit = leave | set(Choice?)

fn Setting.original(self) -> Choice? {
  if @edited is :set(value) { value } else { @seeded }
}

fn Setting.is_changed(self) -> Bool { @session != @seeded }

fn Setting.is_merged(self) -> Bool { @is_changed() and @is_accepted }

table Syntax | path: Str {
  ini        | "a.ini"
  toml       | "a.toml"
  json       | "a.json"
  yaml       | "a.yaml"
}

// The first two settings are at the top, and the others are in two groups.
const groups: List<Text> = ["", "g", "h"]

// The user's own style has wide spacing and a comment on each line. The program's has neither, and
// has each pair of settings the other way around.
fn write(syntax: Syntax, values: [Choice?], is_users: Bool) -> Text {
  var parts = List<Text>()
  for number, group in groups {
    order = if is_users { [2 * number, 2 * number + 1] } else { [2 * number + 1, 2 * number] }
    lines = order.filter_map(index => line_for(syntax, index, try values[index], is_users))
    if group.is_empty() {
      parts += lines
    } else if not lines.is_empty() {
      parts.push(match syntax {
        :ini | :toml => "[{group}]\n{lines.join("")}"
        :yaml => "{group}:\n{lines.join("")}"
        :json => "\"{group}\": \{\n{lines.join("")}},\n"
      })
    }
  }

  if syntax is not :json { return parts.join("") }

  text = "\{\n{parts.join("")}}\n"
  if is_users { text } else { text.replace("\n", "").replace(",}", "}") }
}

fn line_for(syntax: Syntax, index: Int, value: Choice, is_users: Bool) -> Text {
  indent = if index < 2 { "" } else if is_users { "    " } else { " " }
  (space, note) = if is_users { ("  ", "note {index}") } else { ("", "") }
  comment = if not is_users { "" } else if syntax is :json { " // {note}" } else { " # {note}" }
  match syntax {
    :ini | :toml => "{indent}k{index}{space}={space}{value}{comment}\n"
    :yaml => "{indent}k{index}: {space}{value}{comment}\n"
    :json => "{indent}\"k{index}\":{space}{value},{comment}\n"
  }
}

// Every value that the text gives the setting.
fn values_in(text: Str, index: Int) -> List<Int> {
  text.split_text("k{index}").list()[1..].map(rest => {
    Int((rest.bytes.first_where(byte => byte.is_digit()) else panic("it has a value")) - '0')
  })
}

fn index_of(key: [List<u8>]) -> Int { Int(key[key.size - 1][1] - '0') }

test "a merge takes the accepted settings, and leaves every other line" (
  syntax: Syntax,
  settings: [Setting; 6],
) {
  seeded = write(syntax, settings.map(setting => setting.seeded), is_users: true)
  session = write(syntax, settings.map(setting => setting.session), is_users: false)
  original = write(syntax, settings.map(setting => setting.original()), is_users: true)
  versions = versions_of(seeded, session, original)
  items = changes.find(syntax.path, versions, 1).filter(item => item.churn is not :layout)

  expect items.map(item => index_of(name_of(item))).sorted()
    == [0, 1, 2, 3, 4, 5].filter(index => settings[index].is_changed())
  for item in items {
    setting = settings[index_of(name_of(item))]
    expect item.standing
      == if setting.original() == setting.seeded {
        :clean
      } else if setting.original() == setting.session {
        :present
      } else {
        :conflict
      }
  }

  // Conflicts are among these, as when the user chooses to overwrite one.
  accepted = items.filter(item => {
    settings[index_of(name_of(item))].is_accepted and item.standing is not :present
  })

  text = merged_text(syntax.path, versions, accepted)
  for index, setting in settings {
    expected = if setting.is_merged() { setting.session } else { setting.original() }
    expect values_in(text, index) == if expected is some(value) { [Int(value)] } else { [] }

    // A line keeps its spacing and its comment, even if its value changes.
    if setting.original() is not none and expected is some(value) {
      expect text.lines().has(line_for(syntax, index, value, is_users: true).trim_end())
    }
  }
}

// One line of a script: whether the session changes, removes or adds to it, and whether the user
// edits it too.
data ScriptLine { action: Action, is_accepted: Bool, is_edited: Bool }

type Action = leave | change | remove | add_below

test "a merge by lines takes the accepted lines, and leaves every other" (lines: List<ScriptLine>) {
  var seeded = "", session = "", original = "", expected = "", accepted_keys = Set<List<u8>>()
  var conflicts = List<List<u8>>()
  for index, line in lines {
    // The line after each one is never touched, so there's only one way to read the changes.
    (plain, fixed) = ("run {index} a\n", "wait {index}\n")
    mine = if line.is_edited and line.action is not :add_below { "run {index} b\n" } else { plain }
    theirs = match line.action {
      :leave => plain
      :change => "run {index} c\n"
      :remove => ""
      :add_below => "{plain}new\n"
    }

    key = concat(["{if line.action is :add_below { "after " } else { "" }}line {2 * index + 1}"])
    if line.action is not :leave and mine != plain { conflicts.push(key) }
    if line.is_accepted { accepted_keys.add(key) }
    seeded += plain + fixed
    session += theirs + fixed
    original += mine + fixed
    expected += (if line.is_accepted and line.action is not :leave { theirs } else { mine }) + fixed
  }

  versions = versions_of(seeded, session, original)
  items = changes.find("script", versions, 1)
  expect items.filter(item => item.standing is not :clean).map(item => item.key()[0]) == conflicts
  expect merge.merged("script", versions, items.filter(item => accepted_keys.has(item.key()[0])))
    == expected.bytes
}

type Word = Int where 0 <= it < 3

test "accepting everything in any script gives the session's" (
  before: List<Word>,
  after: List<Word>,
) {
  seeded = before.map(word => "{word}\n").join("")
  session = after.map(word => "{word}\n").join("")
  expect helpers.merge_text("script", seeded, session) == session
}

test "accepting everything gives the session's script when it replaced an unended last line" (
  before: List<Word>,
  after: List<Word>,
) {
  ending = each("\n", "\r\n")
  seeded = "top{ending}" + before.map(word => "{word}{ending}").join("") + "old"
  session = "top{ending}" + after.map(word => "{word}{ending}").join("") + "new"
  expect helpers.merge_text("script", seeded, session) == session
}

// Merges the items that `picks` marks, and then all that are still offered.
fn merged_in_two_goes(seeded: Str, session: Str, picks: [Bool]) -> Text {
  versions = versions_of(seeded, session, seeded)
  first = changes.find("script", versions, 0).filter(item => picks.get(item.number) == true)
  partly = versions_of(seeded, session, merge.merged("script", versions, first)?.utf8_lossy())
  rest = changes.find("script", partly, 0).filter(item => item.standing is :clean)
  merged_text("script", partly, rest)
}

test "merging a script in two goes gives the session's, with no line twice" (
  before: List<Word>,
  after: List<Word>,
  picks: List<Bool>,
) {
  session = after.map(word => "{word}\n").join("")
  expect merged_in_two_goes(before.map(word => "{word}\n").join(""), session, picks) == session
}

test "one of two equal lines can be changed first" {
  expect merged_in_two_goes("a\nend\nend\nb\n", "a\nx\ny\nb\n", [true]) == "a\nx\ny\nb\n"
}
