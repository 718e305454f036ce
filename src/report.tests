import ./changes
import ./helpers { versions_of }

fn described(path: Str, seeded: Str?, session: Str?, original: Str?) -> Text {
  changes.find(path, versions_of(seeded, session, original), 1).map(item => describe(item)).join("")
}

test "several lines are shown as blocks" {
  expect described("rc", "go\n", "go\nif a\n\tb\n", "go\nc\n") == """
       1  rc: after line 1, but the original differs
            was | (nothing)
            now | if a
            now |     b
          yours | c

    """
}

test "a whole file is shown by its size" {
  expect described("a.db", none, "\0\0", none) == "   1  a.db: new file of 2 bytes\n"
}

test "a program can't send its own control characters to the terminal" {
  expect not described("a\u{1b}", "", "b\u{1b} = \u{1b}[2J\n", "").has(0x1b)
}
