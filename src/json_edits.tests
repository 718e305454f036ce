import ./helpers { merge_text, offered }

const mine = """
  // Mine.
  \{
      "font": \{ "size": 12 },  // small
      // Why not.
      "theme": "light",
      "wrap": true
  }

  """

test "a value is replaced where it's written" {
  expect merge_text("a.json", mine, `{"font":{"size":14},"theme":"light","wrap":true}`)
    == mine.replace("12", "14")
}

test "a new member goes first, with only the accepted parts" {
  session = `{"font":{"size":12,"bold":1},"keys":{"a":1,"b":[2]},"theme":"light","wrap":true}`
  expect merge_text("a.json", mine, session, only: ["font/bold", "keys/b"]) == mine.replace(
    `    "font": { `,
    "    \"keys\": \{\n        \"b\": [2]\n    },\n    \"font\": \{ \"bold\": 1, ",
  )
}

test "removing the last member takes the comma before it" {
  expect merge_text("a.json", mine, `{"theme":"light"}`)
    == "// Mine.\n\{\n    // Why not.\n    \"theme\": \"light\"\n}\n"
  expect merge_text("a.json", `{"a":1,"b":2,}`, `{"a":1}`) == `{"a":1,}`
  expect merge_text("a.json", "\{ \"a\": 1\n, \"b\": 2\n}", `{"b":2}`) == "\{ \n \"b\": 2\n}"
}

test "an empty object or a new file gets lines of its own" {
  expect merge_text("a.json", `{}`, `{"a":1,"b":2}`) == "\{\n  \"a\": 1,\n  \"b\": 2\n}"
  expect merge_text("a.json", none, `{"a":1,"b":2}`, only: ["b"]) == "\{\n  \"b\": 2\n}\n"
}

test "a new member joins no line that it needn't" {
  expect merge_text("a.json", "\{ /* mine */\n  \"a\": 1\n}", `{"a":1,"b":2}`)
    == "\{ /* mine */\n  \"b\": 2,\n  \"a\": 1\n}"
  expect merge_text("a.json", "\{ /* mine */\n}", `{"b":2}`) == "\{ /* mine */\n  \"b\": 2\n}"
}

test "a value that becomes an object is one change" {
  expect merge_text("a.json", `{"a": 1}`, `{"a": {"b": 1, "c": 2}}`, only: ["a"])
    == `{"a": {"b": 1, "c": 2}}`
}

test "a file that's a list is one item, and what's around the list stays" {
  keys = "[\n  \{\"key\": \"a\"}\n]"
  more = "[\n  \{\"key\": \"a\"},\n  \{\"key\": \"b\"}\n]"
  path = each("keys.json", "keys")
  expect offered(path, keys, more) == [
    """
      the list
              was | [
              was |   \{"key": "a"}
              was | ]
              now | [
              now |   \{"key": "a"},
              now |   \{"key": "b"}
              now | ]
      """,
  ]
  expect merge_text(path, keys, "// theirs\n{more}", original: "// mine\n{keys} // end\n")
    == "// mine\n{more} // end\n"
}

test "a list in a file has one value, whatever its layout" {
  expect offered("a.json", "[1,2]", "[\n1,\n2\n]")[0].ends_with("(only comments or layout changed)")
  expect offered("a.json", "[1]", "[2]", original: "[ 3 ]")
    == ["the list: [1] -> [2], but the original has [ 3 ]"]
  expect merge_text("a.json", "", "// theirs\n[1]") == "[1]\n"
}

test "a section's header isn't a list" {
  expect offered("rc", "[user]\n", "[core]\n") == ["line 1: [user] -> [core]"]
  expect offered("rc", "a=1\n[user]\n", "a=1\n[core]\n")
    == ["[core]: (nothing) -> \{}", "[user]: \{} -> (nothing)"]
  expect offered("a.ini", "[1]\n", "[2]\n") == ["line 1: [1] -> [2]"]
}
