import ./helpers { contents, key_text }

// Each item as its key, its standing, and its kind of churn if it has one. Unless they're given,
// the idle runs and the original have what was seeded.
fn outline(
  seeded: Str?,
  session: Str?,
  idle: (Str, Str)? = none,
  original: Str? = none,
  is_original_gone: Bool = false,
) -> List<Text> {
  versions = Versions {
    seeded: contents(seeded),
    first_idle: contents(idle?.0 else seeded),
    second_idle: contents(idle?.1 else seeded),
    session: contents(session),
    original: if is_original_gone { none } else { contents(original else seeded) },
  }

  find("tool.ini", versions, 1).map(item => {
    standing = if item.standing is :blocked(reason) { reason } else { "{item.standing}" }
    "{key_text(item.key())} {standing} {item.churn.map(cause => "{cause}") else ""}".trim()
  })
}

test "one file can have both choices and churn" {
  expect outline(
    "theme=light\nruns=1\nat=5\n",
    "at = 9\nruns = 2\ntheme = dark\n",
    idle: ("theme=light\nruns=2\nat=6\n", "theme=light\nruns=2\nat=7\n"),
  ) == ["at clean unstable", "runs clean automatic", "theme clean"]
}

test "a new file's defaults are churn, apart from those that were changed" {
  expect outline(none, "a=1\nb=5\n", idle: ("a=1\nb=2\n", "a=1\nb=2\n"))
    == ["a clean automatic", "b clean"]
}

test "an idle run that left a broken file is passed over" {
  expect outline("a=1\nb=1\n", "a=2\nb=2\n", idle: ("[tor", "a=2\nb=1\n"))
    == ["a clean automatic", "b clean"]
}

test "only the settings that the original changed too are conflicts" {
  expect outline("a=1\nb=1\nc=1\n", "a=2\nb=2\nc=2\n", original: "c=2\nb=3\na = 1\nd=4\n")
    == ["a clean", "b conflict", "c present"]
}

test "an original that wasn't seeded still has its say" {
  expect outline(none, "a=1\nb=1\n", original: "a=2\n") == ["a conflict", "b clean"]
}

test "an original that has no place for a setting blocks it" {
  expect outline("a=1\n", "a=1\nb=1\n", is_original_gone: true) == ["b the original was removed"]
  expect outline("a=1\n", "", original: "[") == ["a the original isn't in the same format"]
  expect outline("a=1\n", "a=2\n", original: "a=1\na=1\n")
    == ["a the original has no single place for it"]
}

test "a change to a repeated name is compared by lines" {
  expect outline("a=1\na=2\nb=1\n", "a=1\na=2\nb=2\n") == ["b clean"]
  expect outline("a=1\na=2\nb=1\n", "a=1\na=3\nb=1\n") == ["line 2 clean"]
}

test "some files are taken whole" {
  expect outline("a=1\n", none) == ["clean"]
  expect outline("a=1\n", none, original: "a=2\n") == ["conflict"]
  expect outline("\01", "\02") == ["clean"]
  expect outline(none, "") == ["clean"]
  expect outline("a=1 # one\n", "a = 1\n") == ["clean layout"]
}

test "an unchanged file has no items" (text: Text?) { expect outline(text, text).is_empty() }
