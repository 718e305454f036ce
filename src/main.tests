// A simulated machine on which the real main runs, with a program to try that's called paint. The
// tests in commands/ use it, a topic to a file.
import file_details
import server/scenarios { run_command }

pub const settings_name = ".config/paint/paint.ini"
pub const rules_path = "/ann/.tryhome-rules"

pub const mine = """
  # My colors.
  [ui]
  theme = light  # for daytime
  size  = 10

  [state]
  runs = 4
  id = 0

  """

pub const with_token = "load pens\ntoken secret\n"

// Like many programs, it rewrites its settings on every run. Its arguments are what the user does.
fn paint(_name: Str) -> u8 {
  home = Env.get("HOME") else panic("HOME is set")
  steps = Env.args().map(argument => "{argument}")
  theme = if steps.has("dark") { "dark" } else { "light" }
  size = if steps.has("big") { 12 } else { 10 }
  {
    text = "[state]\nid={Clock.now().seconds()}\nruns=5\n[ui]\nsize={size}\ntheme={theme}\n"
    io.save("{home}/.config/paint/paint.ini", text, durable: false)
    if steps.has("brushes") {
      io.save("{home}/.brushes.json", "\{\"folder\": \"{home}/brushes\"}")
    }

    if steps.has("clean") { io.remove("{home}/.paintrc") }
    if steps.has("hide") { file_details.chmod("{home}/.paintrc", 0) }
    if steps.has("login") {
      io.save("{home}/.paintrc", with_token)
      file_details.chmod("{home}/.paintrc", 0o600)
    }

    if steps.has("browse") {
      io.make_folders("{home}/.cache/paint")
      for number in 0..5 { io.save("{home}/.cache/paint/{number}.ini", "a=1\nb=2\n") }
    }

    if steps.has("export") {
      io.save("{Env.get("PAINT_FILE") else panic("PAINT_FILE is set")}", "a=1\n")
    }

    if steps.has("resize") {
      folder: Path = "{Env.get("XDG_STATE_HOME") else panic("XDG_STATE_HOME is set")}/paint"
      io.make_folders(folder)
      io.save("{folder}/w", "width=800\n")
    }

    if steps.has("meddle") { io.save("{home}/.tryhome-rules", "churn *\nnonsense\n") }
    if steps.has("spoil") { io.save("/ann/.tryhome-rules", "nonsense\n") }
    if steps.has("link") {
      io.remove_tree("{home}/.config")
      file_details.make_symlink("/ann/.config", "{home}/.config")
    }
  } catch e {
    panic("paint failed: {e}")
  }

  0
}

pub fn with_machine(variables: [Str] = [], scene: fn()) {
  files: List<(Str, [u8])> = [
    ("/ann/.config/paint/paint.ini", mine),
    ("/ann/.paintrc", "load pens\n"),
    ("/tmp/other", ""),
  ]

  scenarios.run(
    main,
    autostart: false,
    settings: variables + ["HOME=/ann"],
    files: files,
    other_programs: paint,
    scene: scene,
  )
}

// Leaves a session in /s.
pub fn try_paint(steps: Str) {
  result = run_command("run -s .config/paint -s .paintrc --keep --session /s paint {steps}")
  expect result.exit_code == 0
}

pub fn original() -> Text? { scenarios.read_file("/ann/{settings_name}") }

// The listing's lines, apart from the one for the id, which has the time in it.
pub fn listed() -> List<Text> {
  run_command("list /s").stdout
    .lines()
    .filter(line => not line.contains("] id"))
    .map(line => Text(line))
}

pub fn has_session() -> Bool { scenarios.read_file("/s/tryhome-session.json") is not none }

test "a session that's kept survives a power cut, though the program synced nothing"
    with scenarios {
  with_machine(() => {
    try_paint("dark big")
    before = run_command("list /s")
    expect before.stdout.contains("theme: light -> dark")
    scenarios.power_loss()
    expect run_command("list /s") == before
  })
}

test "a variable for a file that a seeded folder doesn't have yet is moved" with scenarios {
  with_machine(["PAINT_FILE=/ann/.config/paint/new.ini"], () => {
    try_paint("export")
    expect scenarios.read_file("/ann/.config/paint/new.ini") is none
    expect listed()[1] == "   1  .config/paint/new.ini: a: (nothing) -> 1"
  })
}

fn print_variable(_name: Str) -> u8 {
  Console.print("{Env.get("TOOL_PATH") else panic("TOOL_PATH is set")}")
  0
}

// What's seeded, the paths that have to move, each with its place in the throwaway home, and those
// that have to go on working where they are.
const choices: List<(Text, List<(Text, Text)>, List<Text>)> = [
  (
    "-s .config/a",
    [("/ann/.config/a/new", "/.config/a/new"), ("/ann/.config/a/b/new/x", "/.config/a/b/new/x")],
    ["/ann", "/ann/new", "/ann/.config/new", "/ann/.config/ab", "/etc/.config/a/new"],
  ),
  ("-s .config/a/b/rc", [("/ann/.config/a/b/rc", "/.config/a/b/rc")], ["/ann/.config/a/b/new"]),
  ("-s .", [("/ann", ""), ("/ann/new", "/new"), ("/ann/.config/new", "/.config/new")], ["/anna/x"]),
  (
    "-f /ann/dots -s /ann/dots/.vim/",
    [("/ann/dots/.vim/new", "/.vim/new"), ("/ann/.vim/new", "/.vim/new")],
    ["/ann/dots/new", "/ann/.rustup"],
  ),
  (
    "-f /ann/dots -s .",
    [("/ann/dots", ""), ("/ann/dots/new", "/new"), ("/ann/.vim/new", "/.vim/new")],
    ["/ann", "/ann/.rustup", "/ann/.Xauthority"],
  ),
]

test "no variable leads into a folder that was seeded, and paths beside one stay" with scenarios {
  (options, moved, kept) = each(choices)
  paths = moved.map(((path, name)) => (copy path, "/s/home{name}"))
    + kept.map(path => (copy path, copy path))
  at = each(0..paths.size)
  given = each(paths[at..=at], paths[at..])
  variable = "TOOL_PATH={given.map(path => copy path.0).join(":")}"
  files: List<(Str, [u8])> = [("/ann/.config/a/b/rc", ""), ("/ann/dots/.vim/rc", "")]
  scenarios.run(
    main,
    autostart: false,
    settings: ["HOME=/ann", variable],
    files: files,
    other_programs: print_variable,
    scene: () => {
      expect run_command("run {options} --session /s tool").stdout
        == "{given.map(path => copy path.1).join(":")}\n"
    },
  )
}
