// Adds a comment to each line of an original in turn, while the session changes each setting.
import ./changes
import ./helpers { versions_of }
import ./merge

// The seeded text, and what sessions make of it.
const samples: List<(Text, Text, List<Text>)> = [
  ("a.ini", "[s]\na = 1\n[t]\nb = 1\n", ["[s]\na=2\n[t]\nb=2\n", "[t]\nb=1\n", "[s]\n[t]\n"]),
  (
    "a.toml",
    "a = 1\nl = [\n  '#',\n]\ni = \{ x = 1 }\n[s]\nb = 1\n[s.t]\nc = 1\n",
    ["", "a=2\nl=[]\ni.x=2\ns=1\n", "l=['#']\n[a]\nz=1\n[s.t]\nc=1\n", "a=1\ni=1\n[s]\n"],
  ),
  (
    "a.yml",
    "a: it's\nl:\n- 1\n- 2\ng:\n  b: 1\n",
    ["z: 1\n", "a: 2\nl: [3]\ng: 1\n", "a:\n- 1\nl: [1, 2]\ng:\n  b:\n    c: 1\n"],
  ),
  (
    "a.jsonc",
    "\{\n\"a\": 1,\n\"l\": [\n\"//\"\n],\n\"g\": \{\n\"b\": 1\n}\n}\n",
    ["\{}", `{"a": [], "l": 1, "g": 1}`, `{"a": {}, "l": ["//"], "g": {"b": 2}}`],
  ),
  ("list.jsonc", "[\n1\n]\n", ["[2]"]),
]

test "no merge drops a new comment, unless I overwrite a conflict" {
  (path, seeded, sessions) = each(samples)
  comment = if path.ends_with(".jsonc") { each("// mine", "/* mine */") } else { "# mine" }
  var lines = seeded.lines().map(line => Text(line))
  at = each(0..lines.size)
  lines[at] += each(" ", "\n") + comment
  versions = versions_of(seeded, each(sessions), lines.join("\n") + "\n")
  items = changes.find(path, versions, 1)
  expect items.all(item => item.standing is :clean | :conflict)

  text = merge.merged(path, versions, items.filter(item => item.standing is :clean))
  expect text?.contains(comment) == true

  // A comment that was seeded is no edit.
  commented = changes.Versions { ..versions, seeded: versions.original }
  expect changes.find(path, commented, 1).all(item => item.standing is :clean)
}
