// Draws JSON values with comments and trailing commas. The model writes each one twice: as the
// session has it, and without what the original can't gain.
import ./helpers { merge_text }

table Scalar | text: Str {
  number     | "-1.0e0"
  word       | "null"
  url        | `"http://a /*b*/ ,]"`
  escapes    | `"\u0061\", // \\"`
}

table Gap      | spaces: Str | comment: Str     | rest: Str {
  nothing      | ""          | ""               | ""
  space        | ""          | ""               | " "
  block        | ""          | `/*",]*/`        | ""
  spaced_block | " \t"       | "/* a\n // b */" | " "
  two_blocks   | " "         | "/**/ /*/*/"     | ""
  line         | "  "        | `// "a", */`     | "\n  "
}

type Shape = scalar(Scalar) | group(Group)

data Group { is_object: Bool, items: List<(Gap, Shape, Gap)>, last_gap: Gap, has_last_comma: Bool }

data Extras { comments: Bool, commas: Bool }

fn Gap.text(self, extras: Extras) -> Text {
  if extras.comments { @spaces + @comment + @rest } else { @rest }
}

fn Shape.text(self, extras: Extras) -> Text {
  match self {
    :scalar(scalar) => scalar.text
    :group(group) => group.text(extras)
  }
}

fn Group.text(self, extras: Extras) -> Text {
  items = List.filled_by(@items.size, at => {
    (before, value, after) = @items[at]
    name = if @is_object { "\"//{at},}\"{before.text(extras)}:" } else { "" }
    "{before.text(extras)}{name}{value.text(extras)}{after.text(extras)}"
  })

  comma = if @has_last_comma and extras.commas and not items.is_empty() { "," } else { "" }
  end = if @has_last_comma or items.is_empty() { @last_gap.text(extras) } else { "" }
  inner = "{items.join(",")}{comma}{end}"
  if @is_object { "\{{inner}}" } else { "[{inner}]" }
}

// The value can be a member that's changed or new, take the place of a number, or be all of the
// file.
table Place | before: Str       | after: Str {
  member    | `{"a": [0]}`      | `{"a": [VALUE]}`
  nested    | `{"a": {"b": 0}}` | `{"a": {"b": [VALUE]}}`
  added     | `{"z": 0}`        | `{"a": [VALUE], "z": 0}`
  object    | `{"a": 0}`        | `{"a": {"b": VALUE}}`
  list      | "[0]"             | "[VALUE]"
}

test "a value is merged as it's spelled, less what the original can't gain" (
  value: Shape,
  place: Place,
) {
  (path, note, can_gain) = each(
    ("a.json", "", false),
    ("rc", "", false),
    ("a.jsonc", "", true),
    ("a.json", "// mine\n", true),
  )
  session = place.after.replace("VALUE", value.text(Extras { comments: true, commas: true }))
  merged = place.after.replace("VALUE", value.text(Extras { comments: can_gain, commas: can_gain }))
  expect merge_text(path, note + place.before, session) == note + merged
}

test "comments don't bring trailing commas from a session that needs a still looser reader" (
  value: Shape,
) {
  written = value.text(Extras { comments: true, commas: true })
  expect merge_text("a.jsonc", `{"a": 0}`, "\{\"a\": [{written}], \"b\": NaN}", only: ["a"])
    == "\{\"a\": [{value.text(Extras { comments: true, commas: false })}]}"
}
