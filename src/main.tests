// These tests run the real main on a simulated machine, with a program to try that's called paint.
import file_details
import server/scenarios { CommandResult, run_command }

const settings_name = ".config/paint/paint.ini"

const mine = """
  # My colors.
  [ui]
  theme = light  # for daytime
  size  = 10

  [state]
  runs = 4
  id = 0

  """

// Like many programs, it rewrites its settings on every run. Its arguments are what the user does.
fn paint(_name: Str) -> u8 {
  home = Env.get("HOME") else panic("HOME is set")
  steps = Env.args().map(argument => "{argument}")
  theme = if steps.has("dark") { "dark" } else { "light" }
  size = if steps.has("big") { 12 } else { 10 }
  {
    text = "[state]\nid={Clock.now().seconds()}\nruns=5\n[ui]\nsize={size}\ntheme={theme}\n"
    io.save("{home}/.config/paint/paint.ini", text)
    if steps.has("brushes") {
      io.save("{home}/.brushes.json", "\{\"folder\": \"{home}/brushes\"}")
    }

    if steps.has("clean") { io.remove("{home}/.paintrc") }
    if steps.has("link") {
      io.remove_tree("{home}/.config")
      file_details.make_symlink("/ann/.config", "{home}/.config")
    }
  } catch e {
    panic("paint failed: {e}")
  }

  0
}

fn with_machine(scene: fn()) {
  files: List<(Str, [u8])> = [
    ("/ann/.config/paint/paint.ini", mine),
    ("/ann/.paintrc", "load pens\n"),
    ("/tmp/other", ""),
  ]

  scenarios.run(
    main,
    autostart: false,
    settings: ["HOME=/ann"],
    files: files,
    other_programs: paint,
    scene: scene,
  )
}

// Leaves a session in /s.
fn try_paint(steps: Str) {
  result = run_command("run -s .config/paint -s .paintrc --session /s paint {steps}")
  expect result.exit_code == 0
}

fn original() -> Text? { scenarios.read_file("/ann/{settings_name}") }

// The listing's lines, apart from the one for the id, which has the time in it.
fn listed() -> List<Text> {
  run_command("list /s").stdout
    .lines()
    .filter(line => not line.contains("] id"))
    .map(line => Text(line))
}

test "choices are listed apart from churn, and the originals stay as they are" with scenarios {
  with_machine(() => {
    try_paint("dark brushes clean")
    expect listed() == [
      "Changes:",
      `   1  .brushes.json: folder: (nothing) -> "/ann/brushes"`,
      "   4  {settings_name}: [ui] theme: light -> dark",
      "   5  .paintrc: file removed",
      "",
      "Churn, which is only merged if you ask for it by number:",
      "   3  {settings_name}: [state] runs: 4 -> 5 (the idle runs did the same)",
    ]
    expect run_command("list /s").stdout.contains("(differs between the idle runs)")
    expect original() == mine
    expect scenarios.read_file("/ann/.paintrc") == "load pens\n"
  })
}

test "a setting that was also edited in the original is a conflict" with scenarios {
  with_machine(() => {
    try_paint("dark big")
    scenarios.write_file("/ann/{settings_name}", mine.replace("light", "sepia"))
    expect listed()[..5] == [
      "Changes:",
      "   3  {settings_name}: [ui] size: 10 -> 12",
      "",
      "Conflicts:",
      "   4  {settings_name}: [ui] theme: light -> dark, but the original has sepia",
    ]
  })
}

test "a link that the program left isn't followed, or taken for a removal" with scenarios {
  with_machine(() => {
    try_paint("link")
    expect run_command("list /s")
      == CommandResult { stdout: "Not compared:\n      .config: it's a link\n" }
  })
}
