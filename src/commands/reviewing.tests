// The questions of a review, and when its session is kept.
import server/scenarios { becomes_true, run_command, start_command }
import ../main { has_session, mine, original, settings_name, try_paint, with_machine }

type Keystroke = y | a | n | q | two | enter

test "a review merges what's accepted, and then throws the home away" with scenarios {
  with_machine(() => {
    try_paint("dark big")

    // A stray Enter and a word that isn't an answer are both asked again.
    expect run_command("review /s", input: "\nwhat\nn\nY\n\n").exit_code == 0
    expect original() == mine.replace("light", "dark")
    expect not has_session()
  })
}

test "yes to all leaves conflicts and churn to be asked about" with scenarios {
  with_machine(() => {
    try_paint("dark big clean")
    edited = mine.replace("light", "sepia").replace("runs = 4", "runs = 9")
    scenarios.write_file("/ann/{settings_name}", edited)
    expect run_command("review /s --keep", input: "a\nn\n2\nn\n").exit_code == 0
    expect original() == edited.replace("10", "12")
    expect scenarios.read_file("/ann/.paintrc") is none

    // Only churn can be chosen at the last question.
    expect run_command("review /s", input: "y\n3\n2\ny\n").exit_code == 0
    expect original() == mine.replace("light", "dark").replace("10", "12").replace("= 4", "= 5")
  })
}

test "quitting merges what has been accepted so far, and keeps the session" with scenarios {
  with_machine(() => {
    try_paint("dark big")
    expect run_command("review /s", input: each("y\nq\n", "y\n")).exit_code == 0
    expect original() == mine.replace("10", "12")
    expect has_session()
  })
}

test "input that was meant for the program accepts nothing" with scenarios {
  with_machine(() => {
    result = run_command("run -s .config --session /s paint dark", input: "y\ny\n\n")
    expect result.stdout == "" and result.stderr.contains("theme: light -> dark")
    expect original() == mine and has_session()
  })
}

test "what was typed before the first question accepts nothing" (keys: [Keystroke; 5])
    with scenarios {
  with_machine(() => {
    process = start_command("run -s .config --session /s paint dark", has_terminal: true)
    for key in keys {
      process.type_text(match key {
        :two => "2"
        :enter => "\n"
        else => key.name
      })
    }

    expect becomes_true(1m, () => process.terminal_output().contains("Merge it?"))
    process.type_text("\nn\n\n")
    expect process.wait_for_exit(1m) == 0
    expect original() == mine and not has_session()
  })
}

test "an edit made while the question is open isn't overwritten" with scenarios {
  with_machine(() => {
    process = start_command("run -s .config --session /s paint dark", has_terminal: true)
    expect becomes_true(1m, () => process.terminal_output().contains("Merge it?"))
    scenarios.write_file("/ann/{settings_name}", mine.replace("light", "sepia"))
    process.type_text("y\n\n")
    expect process.wait_for_exit(1m) == 1
    expect original() == mine.replace("light", "sepia") and has_session()
  })
}

test "a session isn't removed while a file in it can't be read" with scenarios {
  with_machine(() => {
    (steps, input) = each(("hide", "\n"), ("hide dark", "y\n\n"))
    try_paint(steps)
    result = run_command("review /s", input: input)
    expect result.stderr.contains(".paintrc: it can't be read") and result.stderr.contains("Merged")
    expect has_session()
  })
}

test "a merge that would break an original says so, and keeps the session" with scenarios {
  with_machine(() => {
    scenarios.write_file("/ann/.brushes.json", "[]")
    expect run_command("run -s .config -s .brushes.json --session /s paint").exit_code == 0
    scenarios.write_file("/s/home/.brushes.json", "[")
    result = run_command("review /s", input: "y\n\n")
    expect result.exit_code == 1
    expect result.stderr.contains("into .brushes.json: it would no longer be valid JSON.")
    expect scenarios.read_file("/ann/.brushes.json") == "[]" and has_session()
  })
}

test "a full disk leaves the original whole, and the session there to merge later" with scenarios {
  with_machine(() => {
    try_paint("dark")
    scenarios.set_disk_fault(:full)
    expect run_command("review /s", input: "y\n\n").exit_code == 1
    expect original() == mine

    scenarios.set_disk_fault(:ok)
    expect run_command("merge /s --all").exit_code == 0
    expect original() == mine.replace("light", "dark")
  })
}

test "whatever fails in a review, a change is either merged or still in the session"
    with scenarios {
  with_machine(() => {
    try_paint("dark")
    simulate(() => _ = run_command("review /s", input: "y\n\n"))
    if original() != mine.replace("light", "dark") {
      expect original() == mine
      expect run_command("list /s").stdout.contains("theme: light -> dark")
    }
  })
}
