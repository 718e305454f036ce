import ./helpers { settings_of }

test "reads nested objects, with comments and trailing commas" {
  expect settings_of(
    parse("// top\n\{\"a\": \{\"b\": \"x // \\\" y\", /* c */ \"e\": \{},},\n\"n\": -1.5}")
  ) == [`a/b="x // \" y"`, "n=-1.5"]
}

test "an array is one value, whatever its layout" {
  expect settings_of(parse(`{"a": [ 1,{"z":1, "y":[ ]} , ]}`)) == [`a=[1, {"y": [], "z": 1}]`]
}

test "a repeated name is ambiguous" { expect settings_of(parse(`{"a": 1, "a": 2}`)) == ["a=1\n2?"] }

test "refuses what isn't one whole object" {
  expect parse(each("[1]", `{"a": 1`, `{"a" 1}`, `{"a": 1 "b": 2}`, `{} {}`, `{a: 1}`, `{} /*`))
    is none
  expect parse(each(`{"a":`, `{"a":[`).repeat(100_000)) is none
}

test "damaged text doesn't make it panic" (position: u8, new_byte: u8?) {
  var text = copy `{"a": {"b": [1, {"c": "\""}]}, /* d */ "e": null} // f`.bytes
  index = Int(position) % text.size
  if new_byte is some(byte) { text[index] = byte } else { text.truncate(index) }
  _ = parse(text)
}
