// The home that `run` makes, and the variables that lead to it.
import server/scenarios { run_command }
import ../main { listed, try_paint, with_machine, with_tool_path }

// What's seeded, the paths that have to move, each with its place in the throwaway home, and those
// that have to go on working where they are.
const choices: List<(Text, List<(Text, Text)>, List<Text>)> = [
  (
    "-s .config/a",
    [("/ann/.config/a/new", "/.config/a/new"), ("/ann/.config/a/b/new/x", "/.config/a/b/new/x")],
    ["/ann", "/ann/new", "/ann/.config/new", "/ann/.config/ab", "/etc/.config/a/new"],
  ),
  ("-s .config/a/b/rc", [("/ann/.config/a/b/rc", "/.config/a/b/rc")], ["/ann/.config/a/b/new"]),
  ("-s .", [("/ann", ""), ("/ann/new", "/new"), ("/ann/.config/new", "/.config/new")], ["/anna/x"]),
  (
    "-f /ann/dots -s /ann/dots/.vim/",
    [("/ann/dots/.vim/new", "/.vim/new"), ("/ann/.vim/new", "/.vim/new")],
    ["/ann/dots/new", "/ann/.rustup"],
  ),
  (
    "-f /ann/dots -s .",
    [("/ann/dots", ""), ("/ann/dots/new", "/new"), ("/ann/.vim/new", "/.vim/new")],
    ["/ann", "/ann/.rustup", "/ann/.Xauthority"],
  ),
]

test "a variable for a file that a seeded folder doesn't have yet is moved" with scenarios {
  with_machine(["PAINT_FILE=/ann/.config/paint/new.ini"], () => {
    try_paint("export")
    expect scenarios.read_file("/ann/.config/paint/new.ini") is none
    expect listed()[1] == "   1  .config/paint/new.ini: a: (nothing) -> 1"
  })
}

test "no variable leads into a folder that was seeded, and paths beside one stay" with scenarios {
  (options, moved, kept) = each(choices)
  paths = moved.map(((path, name)) => (copy path, "/s/home{name}"))
    + kept.map(path => (copy path, copy path))
  at = each(0..paths.size)
  given = each(paths[at..=at], paths[at..])
  with_tool_path(given.map(path => copy path.0).join(":"), () => {
    expect run_command("run {options} --session /s tool").stdout
      == "{given.map(path => copy path.1).join(":")}\n"
  })
}

test "a session that's kept survives a power cut, though the program synced nothing"
    with scenarios {
  with_machine(() => {
    try_paint("dark big")
    before = run_command("list /s")
    expect before.stdout.contains("theme: light -> dark")
    scenarios.power_loss()
    expect run_command("list /s") == before
  })
}
