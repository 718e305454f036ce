// A simulated machine on which the real main runs, with a program to try that's called paint. The
// tests in commands/ use it, a topic to a file.
import file_details
import server/scenarios { run_command }

pub const settings_name = ".config/paint/paint.ini"
pub const rules_path = "/ann/.tryhome-rules"

pub const mine = """
  # My colors.
  [ui]
  theme = light  # for daytime
  size  = 10

  [state]
  runs = 4
  id = 0

  """

pub const with_token = "load pens\ntoken secret\n"

// Like many programs, it rewrites its settings on every run. Its arguments are what the user does.
fn paint(_name: Str) -> u8 {
  home = Env.get("HOME") else panic("HOME is set")
  steps = Env.args().map(argument => "{argument}")
  theme = if steps.has("dark") { "dark" } else { "light" }
  size = if steps.has("big") { 12 } else { 10 }
  {
    text = "[state]\nid={Clock.now().seconds()}\nruns=5\n[ui]\nsize={size}\ntheme={theme}\n"
    io.save("{home}/.config/paint/paint.ini", text, durable: false)
    if steps.has("brushes") {
      io.save("{home}/.brushes.json", "\{\"folder\": \"{home}/brushes\"}")
    }

    if steps.has("clean") { io.remove("{home}/.paintrc") }
    if steps.has("hide") { file_details.chmod("{home}/.paintrc", 0) }
    if steps.has("login") {
      io.save("{home}/.paintrc", with_token)
      file_details.chmod("{home}/.paintrc", 0o600)
    }

    if steps.has("browse") {
      io.make_folders("{home}/.cache/paint")
      for number in 0..5 { io.save("{home}/.cache/paint/{number}.ini", "a=1\nb=2\n") }
    }

    if steps.has("export") {
      io.save("{Env.get("PAINT_FILE") else panic("PAINT_FILE is set")}", "a=1\n")
    }

    if steps.has("resize") {
      folder: Path = "{Env.get("XDG_STATE_HOME") else panic("XDG_STATE_HOME is set")}/paint"
      io.make_folders(folder)
      io.save("{folder}/w", "width=800\n")
    }

    if steps.has("meddle") { io.save("{home}/.tryhome-rules", "churn *\nnonsense\n") }
    if steps.has("spoil") { io.save("/ann/.tryhome-rules", "nonsense\n") }
    if steps.has("link") {
      io.remove_tree("{home}/.config")
      file_details.make_symlink("/ann/.config", "{home}/.config")
    }
  } catch e {
    panic("paint failed: {e}")
  }

  0
}

pub fn with_machine(variables: [Str] = [], scene: fn()) {
  files: List<(Str, [u8])> = [
    ("/ann/.config/paint/paint.ini", mine),
    ("/ann/.paintrc", "load pens\n"),
    ("/tmp/other", ""),
  ]

  scenarios.run(
    main,
    autostart: false,
    settings: variables + ["HOME=/ann"],
    files: files,
    other_programs: paint,
    scene: scene,
  )
}

// Leaves a session in /s.
pub fn try_paint(steps: Str) {
  result = run_command("run -s .config/paint -s .paintrc --keep --session /s paint {steps}")
  expect result.exit_code == 0
}

pub fn original() -> Text? { scenarios.read_file("/ann/{settings_name}") }

// The listing's lines, apart from the one for the id, which has the time in it.
pub fn listed() -> List<Text> {
  run_command("list /s").stdout
    .lines()
    .filter(line => not line.contains("] id"))
    .map(line => Text(line))
}

pub fn has_session() -> Bool { scenarios.read_file("/s/tryhome-session.json") is not none }

fn print_variable(_name: Str) -> u8 {
  Console.print("{Env.get("TOOL_PATH") else panic("TOOL_PATH is set")}")
  0
}

// Another machine, on which the program only prints the TOOL_PATH that it's given.
pub fn with_tool_path(value: Str, scene: fn()) {
  variable = "TOOL_PATH={value}"
  files: List<(Str, [u8])> = [("/ann/.config/a/b/rc", ""), ("/ann/dots/.vim/rc", "")]
  scenarios.run(
    main,
    autostart: false,
    settings: ["HOME=/ann", variable],
    files: files,
    other_programs: print_variable,
    scene: scene,
  )
}
