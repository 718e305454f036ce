// What `list` shows as a change, a conflict or churn.
import server/scenarios { CommandResult, run_command }
import ../main { listed, mine, original, settings_name, try_paint, with_machine }

test "choices are listed apart from churn, and the originals stay as they are" with scenarios {
  with_machine(() => {
    try_paint("dark brushes clean")
    expect listed() == [
      "Changes:",
      `   1  .brushes.json: folder: (nothing) -> "/ann/brushes"`,
      "   4  {settings_name}: [ui] theme: light -> dark",
      "   5  .paintrc: file removed",
      "",
      "Churn, which is only merged if you ask for it by number:",
      "   3  {settings_name}: [state] runs: 4 -> 5 (the idle runs did the same)",
    ]
    expect run_command("list /s").stdout.contains("(differs between the idle runs)")
    expect original() == mine
    expect scenarios.read_file("/ann/.paintrc") == "load pens\n"
  })
}

test "a setting that was also edited in the original is a conflict" with scenarios {
  with_machine(() => {
    try_paint("dark big")
    scenarios.write_file("/ann/{settings_name}", mine.replace("light", "sepia"))
    expect listed()[..5] == [
      "Changes:",
      "   3  {settings_name}: [ui] size: 10 -> 12",
      "",
      "Conflicts:",
      "   4  {settings_name}: [ui] theme: light -> dark, but the original has sepia",
    ]
  })
}

test "a cache that only the real session filled is churn" with scenarios {
  with_machine(() => {
    try_paint("browse")
    expect listed()[1] == " 1-5  .cache/: 5 files (list --verbose names them)"
    expect run_command("list /s --verbose").stdout.count(".cache/paint/") == 5
    expect run_command("merge /s --all 2").stdout == "Merged 1 change.\n"
    expect scenarios.read_file("/ann/.cache/paint/0.ini") is none
    expect scenarios.read_file("/ann/.cache/paint/1.ini") == "a=1\nb=2\n"
  })
}

test "state is churn, whatever its folder is called" with scenarios {
  with_machine(["XDG_STATE_HOME=/ann/.state"], () => {
    try_paint("resize")
    expect run_command("merge /s --all") == CommandResult { stdout: "Merged 0 changes.\n" }
    expect scenarios.read_file("/ann/.state/paint/w") is none
    expect listed().has("   3  .state/paint/w: new file of 10 bytes (a cache, a log or a history)")
  })
}

test "a link that the program left isn't followed, or taken for a removal" with scenarios {
  with_machine(() => {
    try_paint("link")
    expect run_command("list /s")
      == CommandResult { stdout: "Not compared:\n      .config: it's a link\n" }
  })
}
