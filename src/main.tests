// A simulated machine on which the real main runs, with a program to try that's called paint. The
// tests in commands/ use it, a topic to a file.
import file_details
import server/scenarios {
  CommandResult, becomes_true, check_all_or_nothing, check_concurrent, run_command, start_command,
}

pub const settings_name = ".config/paint/paint.ini"
pub const rules_path = "/ann/.tryhome-rules"

pub const mine = """
  # My colors.
  [ui]
  theme = light  # for daytime
  size  = 10

  [state]
  runs = 4
  id = 0

  """

pub const with_token = "load pens\ntoken secret\n"

// Like many programs, it rewrites its settings on every run. Its arguments are what the user does.
fn paint(_name: Str) -> u8 {
  home = Env.get("HOME") else panic("HOME is set")
  steps = Env.args().map(argument => "{argument}")
  theme = if steps.has("dark") { "dark" } else { "light" }
  size = if steps.has("big") { 12 } else { 10 }
  {
    text = "[state]\nid={Clock.now().seconds()}\nruns=5\n[ui]\nsize={size}\ntheme={theme}\n"
    io.save("{home}/.config/paint/paint.ini", text, durable: false)
    if steps.has("brushes") {
      io.save("{home}/.brushes.json", "\{\"folder\": \"{home}/brushes\"}")
    }

    if steps.has("clean") { io.remove("{home}/.paintrc") }
    if steps.has("hide") { file_details.chmod("{home}/.paintrc", 0) }
    if steps.has("login") {
      io.save("{home}/.paintrc", with_token)
      file_details.chmod("{home}/.paintrc", 0o600)
    }

    if steps.has("browse") {
      io.make_folders("{home}/.cache/paint")
      for number in 0..5 { io.save("{home}/.cache/paint/{number}.ini", "a=1\nb=2\n") }
    }

    if steps.has("export") {
      io.save("{Env.get("PAINT_FILE") else panic("PAINT_FILE is set")}", "a=1\n")
    }

    if steps.has("resize") {
      folder: Path = "{Env.get("XDG_STATE_HOME") else panic("XDG_STATE_HOME is set")}/paint"
      io.make_folders(folder)
      io.save("{folder}/w", "width=800\n")
    }

    if steps.has("meddle") { io.save("{home}/.tryhome-rules", "churn *\nnonsense\n") }
    if steps.has("spoil") { io.save("/ann/.tryhome-rules", "nonsense\n") }
    if steps.has("link") {
      io.remove_tree("{home}/.config")
      file_details.make_symlink("/ann/.config", "{home}/.config")
    }
  } catch e {
    panic("paint failed: {e}")
  }

  0
}

pub fn with_machine(variables: [Str] = [], scene: fn()) {
  files: List<(Str, [u8])> = [
    ("/ann/.config/paint/paint.ini", mine),
    ("/ann/.paintrc", "load pens\n"),
    ("/tmp/other", ""),
  ]

  scenarios.run(
    main,
    autostart: false,
    settings: variables + ["HOME=/ann"],
    files: files,
    other_programs: paint,
    scene: scene,
  )
}

// Leaves a session in /s.
pub fn try_paint(steps: Str) {
  result = run_command("run -s .config/paint -s .paintrc --keep --session /s paint {steps}")
  expect result.exit_code == 0
}

pub fn original() -> Text? { scenarios.read_file("/ann/{settings_name}") }

// The listing's lines, apart from the one for the id, which has the time in it.
pub fn listed() -> List<Text> {
  run_command("list /s").stdout
    .lines()
    .filter(line => not line.contains("] id"))
    .map(line => Text(line))
}

pub fn has_session() -> Bool { scenarios.read_file("/s/tryhome-session.json") is not none }

test "choices are listed apart from churn, and the originals stay as they are" with scenarios {
  with_machine(() => {
    try_paint("dark brushes clean")
    expect listed() == [
      "Changes:",
      `   1  .brushes.json: folder: (nothing) -> "/ann/brushes"`,
      "   4  {settings_name}: [ui] theme: light -> dark",
      "   5  .paintrc: file removed",
      "",
      "Churn, which is only merged if you ask for it by number:",
      "   3  {settings_name}: [state] runs: 4 -> 5 (the idle runs did the same)",
    ]
    expect run_command("list /s").stdout.contains("(differs between the idle runs)")
    expect original() == mine
    expect scenarios.read_file("/ann/.paintrc") == "load pens\n"
  })
}

test "a setting that was also edited in the original is a conflict" with scenarios {
  with_machine(() => {
    try_paint("dark big")
    scenarios.write_file("/ann/{settings_name}", mine.replace("light", "sepia"))
    expect listed()[..5] == [
      "Changes:",
      "   3  {settings_name}: [ui] size: 10 -> 12",
      "",
      "Conflicts:",
      "   4  {settings_name}: [ui] theme: light -> dark, but the original has sepia",
    ]
  })
}

test "a link that the program left isn't followed, or taken for a removal" with scenarios {
  with_machine(() => {
    try_paint("link")
    expect run_command("list /s")
      == CommandResult { stdout: "Not compared:\n      .config: it's a link\n" }
  })
}

test "merging everything leaves out the churn, and can be repeated" with scenarios {
  with_machine(() => {
    try_paint("dark brushes clean")
    expect run_command("merge /s --all") == CommandResult { stdout: "Merged 3 changes.\n" }
    expect original() == mine.replace("light", "dark")
    expect scenarios.read_file("/ann/.brushes.json") == `{"folder": "/ann/brushes"}`
    expect scenarios.read_file("/ann/.paintrc") is none

    expect run_command("merge /s --all") == CommandResult { stdout: "Merged 0 changes.\n" }
    expect listed()[0] == "Already in the originals:"
  })
}

test "a number merges just that item, even if it's churn" with scenarios {
  with_machine(() => {
    try_paint("dark big")
    expect run_command("merge /s 2 3").exit_code == 0
    expect original() == mine.replace("runs = 4", "runs = 5").replace("10", "12")
  })
}

test "a conflict is only overwritten by its number, and on purpose" with scenarios {
  with_machine(() => {
    try_paint("dark")
    edited = mine.replace("light", "sepia")
    scenarios.write_file("/ann/{settings_name}", edited)
    for request in ["--all", "3", "--all --overwrite"] {
      result = run_command("merge /s {request}")
      expect result.exit_code == 1 and result.stdout.contains("but the original has sepia")
      expect original() == edited
    }

    expect run_command("merge /s 3 --overwrite").exit_code == 0
    expect original() == mine.replace("light", "dark")
  })
}

test "a request that makes no sense merges nothing" with scenarios {
  with_machine(() => {
    try_paint("dark")
    for request in ["", "3 4", "3 0"] { expect run_command("merge /s {request}").exit_code == 2 }
    expect original() == mine
  })
}

test "an original is never half merged, whatever fails" with scenarios {
  set_time_limit(120s)
  with_machine(() => {
    try_paint(each("dark big", "brushes", "clean"))
    check_all_or_nothing("merge /s --all")
  })
}

test "two sessions that merge into one file at once lose nothing" with scenarios {
  with_machine(() => {
    try_paint("dark")
    expect run_command("run -s .config --session /t paint big").exit_code == 0
    check_concurrent("merge /s --all", each("merge /t --all", "merge /s 2"), busy: [
      "in use", "changed",
    ])
  })
}

test "a review merges what's accepted, and then throws the home away" with scenarios {
  with_machine(() => {
    try_paint("dark big")

    // A stray Enter and a word that isn't an answer are both asked again.
    expect run_command("review /s", input: "\nwhat\nn\nY\n\n").exit_code == 0
    expect original() == mine.replace("light", "dark")
    expect not has_session()
  })
}

test "yes to all leaves conflicts and churn to be asked about" with scenarios {
  with_machine(() => {
    try_paint("dark big clean")
    edited = mine.replace("light", "sepia").replace("runs = 4", "runs = 9")
    scenarios.write_file("/ann/{settings_name}", edited)
    expect run_command("review /s --keep", input: "a\nn\n2\nn\n").exit_code == 0
    expect original() == edited.replace("10", "12")
    expect scenarios.read_file("/ann/.paintrc") is none

    // Only churn can be chosen at the last question.
    expect run_command("review /s", input: "y\n3\n2\ny\n").exit_code == 0
    expect original() == mine.replace("light", "dark").replace("10", "12").replace("= 4", "= 5")
  })
}

test "quitting merges what has been accepted so far, and keeps the session" with scenarios {
  with_machine(() => {
    try_paint("dark big")
    expect run_command("review /s", input: each("y\nq\n", "y\n")).exit_code == 0
    expect original() == mine.replace("10", "12")
    expect has_session()
  })
}

test "input that was meant for the program accepts nothing" with scenarios {
  with_machine(() => {
    result = run_command("run -s .config --session /s paint dark", input: "y\ny\n\n")
    expect result.stdout == "" and result.stderr.contains("theme: light -> dark")
    expect original() == mine and has_session()
  })
}

type Keystroke = y | a | n | q | two | enter

test "nor does anything that was typed before the first question" (keys: [Keystroke; 5])
    with scenarios {
  with_machine(() => {
    process = start_command("run -s .config --session /s paint dark", has_terminal: true)
    for key in keys {
      process.type_text(match key {
        :two => "2"
        :enter => "\n"
        else => key.name
      })
    }

    expect becomes_true(1m, () => process.terminal_output().contains("Merge it?"))
    process.type_text("\nn\n\n")
    expect process.wait_for_exit(1m) == 0
    expect original() == mine and not has_session()
  })
}

test "an edit made while the question is open isn't overwritten" with scenarios {
  with_machine(() => {
    process = start_command("run -s .config --session /s paint dark", has_terminal: true)
    expect becomes_true(1m, () => process.terminal_output().contains("Merge it?"))
    scenarios.write_file("/ann/{settings_name}", mine.replace("light", "sepia"))
    process.type_text("y\n\n")
    expect process.wait_for_exit(1m) == 1
    expect original() == mine.replace("light", "sepia") and has_session()
  })
}

test "whatever fails in a review, a change is either merged or still in the session"
    with scenarios {
  with_machine(() => {
    try_paint("dark")
    simulate(() => _ = run_command("review /s", input: "y\n\n"))
    if original() != mine.replace("light", "dark") {
      expect original() == mine
      expect run_command("list /s").stdout.contains("theme: light -> dark")
    }
  })
}

test "a session that's kept survives a power cut, though the program synced nothing"
    with scenarios {
  with_machine(() => {
    try_paint("dark big")
    before = run_command("list /s")
    expect before.stdout.contains("theme: light -> dark")
    scenarios.power_loss()
    expect run_command("list /s") == before
  })
}

test "a full disk leaves the original whole, and the session there to merge later" with scenarios {
  with_machine(() => {
    try_paint("dark")
    scenarios.set_disk_fault(:full)
    expect run_command("review /s", input: "y\n\n").exit_code == 1
    expect original() == mine

    scenarios.set_disk_fault(:ok)
    expect run_command("merge /s --all").exit_code == 0
    expect original() == mine.replace("light", "dark")
  })
}

test "a session isn't removed while a file in it can't be read" with scenarios {
  with_machine(() => {
    (steps, input) = each(("hide", "\n"), ("hide dark", "y\n\n"))
    try_paint(steps)
    result = run_command("review /s", input: input)
    expect result.stderr.contains(".paintrc: it can't be read") and result.stderr.contains("Merged")
    expect has_session()
  })
}

test "a cache that only the real session filled is churn" with scenarios {
  with_machine(() => {
    try_paint("browse")
    expect listed()[1] == " 1-5  .cache/: 5 files (list --verbose names them)"
    expect run_command("list /s --verbose").stdout.count(".cache/paint/") == 5
    expect run_command("merge /s --all 2").stdout == "Merged 1 change.\n"
    expect scenarios.read_file("/ann/.cache/paint/0.ini") is none
    expect scenarios.read_file("/ann/.cache/paint/1.ini") == "a=1\nb=2\n"
  })
}

test "a merge that would break an original says so, and keeps the session" with scenarios {
  with_machine(() => {
    scenarios.write_file("/ann/.brushes.json", "[]")
    expect run_command("run -s .config -s .brushes.json --session /s paint").exit_code == 0
    scenarios.write_file("/s/home/.brushes.json", "[")
    result = run_command("review /s", input: "y\n\n")
    expect result.exit_code == 1
    expect result.stderr.contains("into .brushes.json: it would no longer be valid JSON.")
    expect scenarios.read_file("/ann/.brushes.json") == "[]" and has_session()
  })
}

test "a variable for a file that a seeded folder doesn't have yet is moved" with scenarios {
  with_machine(["PAINT_FILE=/ann/.config/paint/new.ini"], () => {
    try_paint("export")
    expect scenarios.read_file("/ann/.config/paint/new.ini") is none
    expect listed()[1] == "   1  .config/paint/new.ini: a: (nothing) -> 1"
  })
}

fn print_variable(_name: Str) -> u8 {
  Console.print("{Env.get("TOOL_PATH") else panic("TOOL_PATH is set")}")
  0
}

// What's seeded, the paths that have to move, each with its place in the throwaway home, and those
// that have to go on working where they are.
const choices: List<(Text, List<(Text, Text)>, List<Text>)> = [
  (
    "-s .config/a",
    [("/ann/.config/a/new", "/.config/a/new"), ("/ann/.config/a/b/new/x", "/.config/a/b/new/x")],
    ["/ann", "/ann/new", "/ann/.config/new", "/ann/.config/ab", "/etc/.config/a/new"],
  ),
  ("-s .config/a/b/rc", [("/ann/.config/a/b/rc", "/.config/a/b/rc")], ["/ann/.config/a/b/new"]),
  ("-s .", [("/ann", ""), ("/ann/new", "/new"), ("/ann/.config/new", "/.config/new")], ["/anna/x"]),
  (
    "-f /ann/dots -s /ann/dots/.vim/",
    [("/ann/dots/.vim/new", "/.vim/new"), ("/ann/.vim/new", "/.vim/new")],
    ["/ann/dots/new", "/ann/.rustup"],
  ),
  (
    "-f /ann/dots -s .",
    [("/ann/dots", ""), ("/ann/dots/new", "/new"), ("/ann/.vim/new", "/.vim/new")],
    ["/ann", "/ann/.rustup", "/ann/.Xauthority"],
  ),
]

test "no variable leads into a folder that was seeded, and paths beside one stay" with scenarios {
  (options, moved, kept) = each(choices)
  paths = moved.map(((path, name)) => (copy path, "/s/home{name}"))
    + kept.map(path => (copy path, copy path))
  at = each(0..paths.size)
  given = each(paths[at..=at], paths[at..])
  variable = "TOOL_PATH={given.map(path => copy path.0).join(":")}"
  files: List<(Str, [u8])> = [("/ann/.config/a/b/rc", ""), ("/ann/dots/.vim/rc", "")]
  scenarios.run(
    main,
    autostart: false,
    settings: ["HOME=/ann", variable],
    files: files,
    other_programs: print_variable,
    scene: () => {
      expect run_command("run {options} --session /s tool").stdout
        == "{given.map(path => copy path.1).join(":")}\n"
    },
  )
}

fn paintrc_mode() -> Int? { file_details.metadata("/ann/.paintrc", follow: true)?.mode }

test "a token that the program hid is hidden in the original too" with scenarios {
  with_machine(() => {
    try_paint("login")
    expect paintrc_mode() == 0o644
    expect run_command("merge /s --all")
      == CommandResult { stdout: "Restricted .paintrc to mode 600.\nMerged 1 change.\n" }
    expect scenarios.read_file("/ann/.paintrc") == with_token and paintrc_mode() == 0o600
  })
}

test "whatever fails, others can never read that token" with scenarios {
  with_machine(() => {
    try_paint("login")
    simulate(() => _ = run_command("merge /s --all"))
    expect paintrc_mode() is some(0o600 | 0o644)
    for entry in io.list("/ann") {
      path = "/ann/{entry.name}"
      if entry.stat.kind is :file and scenarios.read_file(path)?.contains("secret") == true {
        expect file_details.metadata("/ann/{entry.name}", follow: true)?.mode == 0o600
      }
    }

    expect run_command("merge /s --all").exit_code == 0
    expect scenarios.read_file("/ann/.paintrc") == with_token and paintrc_mode() == 0o600
  })
}

test "a file that couldn't be saved keeps its mode" with scenarios {
  with_machine(() => {
    try_paint("login")
    (path, locked, mode) = each(("/ann", 0o555, 0o644), ("/ann/.paintrc", 0o444, 0o444))
    file_details.chmod(system.any_path(path), locked)
    result = run_command("merge /s --all")
    expect result.exit_code == 1 and not result.stdout.contains("Restricted")
    expect scenarios.read_file("/ann/.paintrc") == "load pens\n" and paintrc_mode() == mode
  })
}

test "a merge from another session at the same time doesn't expose the token" with scenarios {
  with_machine(() => {
    try_paint("login")
    expect run_command("run -s .config -s .paintrc --session /t paint").exit_code == 0
    scenarios.write_file("/t/home/.paintrc", "load inks\n")
    simulate(() => {
      merges = [start_command("merge /s --all"), start_command("merge /t --all")]
      for process in merges { _ = process.wait_for_exit(1m) }
    })

    expect scenarios.read_file("/ann/.paintrc")?.contains("secret") == false
      or paintrc_mode() == 0o600
    for session in ["/s", "/t"] { expect run_command("merge {session} --all").exit_code == 0 }
    expect scenarios.read_file("/ann/.paintrc") == with_token.replace("pens", "inks")
    expect paintrc_mode() == 0o600
  })
}

test "state is churn, whatever its folder is called" with scenarios {
  with_machine(["XDG_STATE_HOME=/ann/.state"], () => {
    try_paint("resize")
    expect run_command("merge /s --all") == CommandResult { stdout: "Merged 0 changes.\n" }
    expect scenarios.read_file("/ann/.state/paint/w") is none
    expect listed().has("   3  .state/paint/w: new file of 10 bytes (a cache, a log or a history)")
  })
}

test "a removed block doesn't leave its timestamp behind" with scenarios {
  with_machine(() => {
    (name, kept, removed, missing) = each(
      ("a.toml", "[[host]]\nname = 'a'\n", "\n[[host]]\nname = 'b'\nseen = 1\n", 6),
      ("a.xml", "<a/>\n", "\n<account seen='1'>\n  <user>x</user>\n</account>\n", 4),
    )
    scenarios.write_file("/ann/{name}", kept + removed)
    expect run_command("run -s .config -s {name} --session /s paint").exit_code == 0
    scenarios.write_file("/s/idle-2/{name}", kept + removed.replace("1", "2"))
    scenarios.write_file("/s/home/{name}", kept)

    refusal = "Couldn't merge into {name}: part of a removed block would stay. Also name"
    expect run_command("merge /s --all")
      == CommandResult { exit_code: 1, stdout: "{refusal} {missing}.\nMerged 0 changes.\n" }
    expect run_command("merge /s 5").stdout.starts_with("{refusal} 4 6.\n")
    expect run_command("review /s", input: "a\n\n").exit_code == 1 and has_session()
    expect scenarios.read_file("/ann/{name}") == kept + removed

    // The blank line needn't go too.
    expect run_command("merge /s 4 5 6").exit_code == 0
    expect scenarios.read_file("/ann/{name}") == kept + "\n"
  })
}
