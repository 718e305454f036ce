import json
import ./changes
import ./helpers { merge_text, merged_text, versions_of }

test "JSON that's compared by lines can't take half of a change" {
  // The repeated name has it compared by lines.
  seeded = "\{\n  \"a\": 1,\n  \"a\": 2\n}\n"
  session = "\{\n  \"a\": 1,\n  \"a\": 2,\n  \"a\": 3\n}\n"
  path = each("a.json", "a.jsonc", ".toolrc")
  expect merge_text(path, seeded, session) == session
  expect merge_text(path, seeded, session, only: [
    each("line 3", "after line 3"),
  ]) fails :invalid_json
}

test "TOML that's compared by lines can't take half of a change" {
  seeded = "[[bin]]\nargs = [1]\n"
  session = "[[bin]]\nargs = [\n2]\n"
  expect merge_text("a.toml", seeded, session) == session
  expect merge_text("a.toml", seeded, session, only: ["line 2"]) fails :invalid_toml
}

test "TOML takes no value that its reader may not know" {
  expect merge_text(
    "a.toml",
    "a = 1\n",
    each("a = oops", "a = 07:32", "a = \{b = 1,}"),
  ) fails :invalid_toml
  expect merge_text("a.toml", "a = 07:00\n", "a = 07:32") == "a = 07:32\n"
  expect merge_text("a.toml", "a = oops\nb = 1\n", "b = 2\na = oops") == "a = oops\nb = 2\n"

  deep = "a = {"[".repeat(200)}{"]".repeat(200)}\n"
  expect merge_text("a.toml", deep, deep + "[") fails :invalid_toml
}

test "JSON isn't replaced by what the program broke" {
  expect merge_text(
    "a.json",
    "[1]",
    each("", "[1", "[1]\0", "[tru]", "[1] [2]"),
  ) fails :invalid_json
  expect merge_text("a.json", `{"a": 1}`, `{"a": oops}`) fails :invalid_json
  expect merge_text("a.json", "[1]", none) is none
}

test "JSON only gains comments, trailing commas or NaN if its reader takes them" {
  expect merge_text("a.json", "[1]", each("[2 /**/]", "[2,]")) == "[2]"
  expect merge_text("a.json", "[1]", each("[NaN]", "[NaN /**/,]")) fails :invalid_json
  expect merge_text("a.jsonc", "[1]", each("[2 /**/]", "[2,]")) succeeds
  expect merge_text("a.json", "[1] // mine", each("[2 /**/]", "[2,]")) succeeds
  expect merge_text("a.json", "[NaN]", "[2, NaN]") succeeds
  expect merge_text("a.json", each("[1] // mine", "[1,]", "[NaN]"), "[2") fails :invalid_json
}

test "a file that wasn't JSON can become anything" {
  expect merge_text("a.json", "[1\n", "[2\n") == "[2\n"
  expect merge_text("count", "1\n", "one\n") == "one\n"
  expect merge_text("rc", "[1]\n", "[1]\na=1\n") == "[1]\na=1\n"
  expect merge_text(each("a.jsonl", "a.yml"), "\{}\n", "\{}\n\{}\n") == "\{}\n\{}\n"
}

// With only two names, objects often repeat one, and are then compared by lines.
type Shape = number(Bool) | list(List<Shape>) | object(List<(Bool, Shape)>)

fn Shape.text(self) -> Text {
  match self {
    :number(is_one) => if is_one { "1" } else { "0" }
    :list(items) => "[\n{items.map(item => item.text()).join(",\n")}\n]"
    :object(members) =>
      "\{\n{members.map(((name, value)) => "\"{name}\": {value.text()}").join(",\n")}\n}"
  }
}

test "whichever items are accepted, JSON stays JSON" (
  seeded: Shape,
  session: Shape,
  edited: Shape?,
  picks: List<Bool>,
) {
  versions = versions_of(seeded.text(), session.text(), (edited else seeded).text())
  items = changes.find("a.json", versions, 0)
  if seeded is :list(_) and session is :list(_) { expect items.size <= 1 }

  accepted = items.filter(item => {
    item.standing is :clean | :conflict and picks.get(item.number) != false
  })

  text = merged_text("a.json", versions, accepted) catch e {
    expect e is :invalid_json | :partly_removed(_) | :partly_added(_) | :partly_restored

    // A refusal has to have a cause.
    expect edited is not none or accepted.size < items.size
    return
  }

  options = json.Options { allow_duplicates: true }
  expect json.parse_with(text, options) succeeds
}

test "strict JSON takes a value without its comments and trailing commas" {
  expect merge_text("settings.json", `{"x": 1}`, `{"x": 2, "y": [1, 2,]}`)
    == `{"y": [1, 2], "x": 2}`

  seeded = "\{\n  \"r\": [1],\n  \"u\": [\"a\"],\n  \"x\": 1\n}\n"
  session = """
    \{
      "r": [
        1, // one
        2,
      ],
      "u": ["a", /* new */ "http://b/*c*/,]",],
      "x": 2,
    }

    """
  expect merge_text("settings.json", seeded, session) == """
    \{
      "r": [
        1,
        2
      ],
      "u": ["a", "http://b/*c*/,]"],
      "x": 2
    }

    """
}

test "a merge by lines, or of a whole file, is refused and not tidied" {
  repeated = "\{\n\"a\": 1,\n\"a\": 2\n}\n"
  expect merge_text(
    "a.json",
    repeated,
    repeated.replace("2", each("3,", "3 // c")),
  ) fails :invalid_json
  expect merge_text("a.json", "[1]", each("[1,]", "[1 /**/]")) fails :invalid_json
}

test "a comment leaves its line break behind" {
  expect merge_text("a.json", "[1]\r\n", "[\r\n  // two\r\n  2, // c\r\n]")
    == "[\r\n\r\n  2\r\n]\r\n"
}
