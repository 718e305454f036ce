import ./changes
import ./helpers { versions_of }

fn described(path: Str, seeded: Str?, session: Str?, original: Str?) -> Text {
  changes.find(path, versions_of(seeded, session, original), 1).map(item => describe(item)).join("")
}

test "several lines are shown as blocks" {
  expect described("rc", "go\n", "go\nif a\n\tb\n", "go\nc\n") == """
       1  rc: after line 1, but the original differs
            was | (nothing)
            now | if a
            now |     b
          yours | c

    """
}

test "a whole file is shown by its size" {
  expect described("a.db", none, "\0\0", none) == "   1  a.db: new file of 2 bytes\n"
}

test "a program can't send its own control characters to the terminal" {
  expect not described("a\u{1b}", "", "b\u{1b} = \u{1b}[2J\n", "").has(0x1b)
}

test "only churn is cut short" {
  [item] =
    changes.find("rc", versions_of("", "line\n".repeat(50), ""), 1) else panic("it's one block")
  churn = Survey { items: [Item { ..item, churn: :unstable }] }
  expect listing(churn).ends_with("(44 more lines, which list --verbose shows)\n")
  expect listing(churn, is_verbose: true).count("| line") == 50
  expect listing(Survey { items: [item] }).count("| line") == 50
}

test "a CR at the end of a block's line is shown too" {
  expect described("rc", "go\n", "go\nmap\r\n\r\n", "go\n")
    .ends_with("now | map^M\n        now | ^M\n")
}

test "a folder of state with many files gets one line, as a cache does" {
  items = [1, 2, 3, 4].map(number => Item {
    ..changes.whole_file(".state/{number}", versions_of(none, "x", none), number),
    churn: :cache,
  })

  expect listing(Survey { items, state_folders: [".state"] })
    .ends_with(" 1-4  .state/: 4 files (list --verbose names them)\n")
}
