// Copies of the originals, with --backup.
import file_details
import io
import server/scenarios {
  CommandResult, becomes_true, check_concurrent, run_command, start_command,
}
import ../main {
  has_session, mine, original, rules_path, settings_name, try_paint, with_machine, with_token,
}

const copy_path = "/ann/.paintrc.orig"

fn copy_mode() -> Int? {
  file_details.metadata("/ann/.paintrc.orig", follow: false)?.mode
}

fn copies() -> List<Text> {
  io.walk("/ann", _ => true).map(entry => entry.name).filter(name => name.ends_with(".orig"))
}

test "each original that's changed or removed gets one copy, and a new file none" with scenarios {
  with_machine(() => {
    try_paint("dark big brushes clean")
    result = run_command(each("merge /s --all --backup", "review /s --backup"), input: "a\n\n")
    expect result.exit_code == 0
    expect (result.stdout + result.stderr).ends_with(
      "Saved {settings_name}.orig.\nSaved .paintrc.orig.\nMerged 4 changes.\n"
    )
    expect copies() == ["{settings_name}.orig", ".paintrc.orig"]
    expect scenarios.read_file("/ann/{settings_name}.orig") == mine
    expect scenarios.read_file(copy_path) == "load pens\n"
  })
}

test "a run saves copies for its own questions" with scenarios {
  with_machine(() => {
    process = start_command("run --backup -s .config paint dark", has_terminal: true)
    expect becomes_true(1m, () => process.terminal_output().contains("Merge it?"))
    process.type_text("y\n\n")
    expect process.wait_for_exit(1m) == 0
    expect scenarios.read_file("/ann/{settings_name}.orig") == mine
  })
}

test "a session doesn't remember --backup, and marking makes no copy" with scenarios {
  with_machine(() => {
    scenarios.write_file(rules_path, "# mine\n")
    expect run_command("run --backup -s .config --session /s paint dark big").exit_code == 0
    expect run_command("review /s --backup", input: "c\nq\n").stderr.contains("Added: ")
    expect run_command("merge /s --all").stdout == "Merged 1 change.\n"
    expect run_command("merge /s --all --backup").stdout == "Merged 0 changes.\n"
    expect copies().is_empty()
  })
}

test "a copy loses the permissions that its original does" with scenarios {
  with_machine(() => {
    try_paint("login")
    file_details.chmod("/ann/.paintrc", 0o764)
    expect run_command("merge /s --all --backup").stdout
      == "Restricted .paintrc to mode 720.\nSaved .paintrc.orig.\nMerged 1 change.\n"
    expect copy_mode() == 0o720
  })
}

test "a file whose changes are refused gets no copy" with scenarios {
  with_machine(() => {
    scenarios.write_file("/ann/a.json", "[]")
    expect run_command("run -s . --session /s paint login").exit_code == 0
    scenarios.write_file("/s/home/a.json", "[")
    file_details.chmod("/ann/.paintrc", 0o444)
    result = run_command("merge /s --all --backup")
    expect result.exit_code == 1 and result.stdout == """
      Couldn't merge into .paintrc: access is denied.
      Couldn't merge into a.json: it would no longer be valid JSON.
      Merged 0 changes.

      """
    expect copies().is_empty()
  })
}

test "a file isn't merged if its copy's name is taken, but the others are" with scenarios {
  with_machine(() => {
    try_paint("dark clean")
    taken: Path = "/ann/.config/paint/paint.ini.orig"
    match each(0..4) {
      0 => io.save(taken, "my own\n")
      1 => io.make_folders(taken)
      2 => file_details.make_symlink("/ann/.config/paint/paint.ini", taken)
      else => file_details.make_symlink("/ann/nowhere", taken)
    }

    before = io.stat_no_follow(taken)
    result = run_command(each("merge /s --all --backup", "review /s --backup"), input: "a\n\n")
    expect result.exit_code == 1 and has_session()
    expect (result.stdout + result.stderr).contains("""
      Couldn't merge into {settings_name}: {settings_name}.orig can't be saved: it already exists.
      Saved .paintrc.orig.
      Merged 1 change.
      """)
    expect original() == mine and io.stat_no_follow(taken) == before
    expect not io.exists("/ann/nowhere")
  })
}

test "a file that's there already is the copy only if its bytes and mode are right" with scenarios {
  with_machine(() => {
    try_paint("login")
    (text, mode, code) =
      each(("load pens\n", 0o600, 0), ("load pens\n", 0o644, 1), ("load pens", 0o600, 1))
    scenarios.write_file(copy_path, text)
    file_details.chmod("/ann/.paintrc.orig", mode)
    result = run_command("merge /s --all --backup")
    expect result.exit_code == code and result.stdout.contains("Saved") == (code == 0)
    expect scenarios.read_file(copy_path) == text and copy_mode() == mode
  })
}

test "a copy that was there already stays if the merge fails" with scenarios {
  with_machine(() => {
    try_paint("login")
    scenarios.write_file(copy_path, "load pens\n")
    for name in [".paintrc", ".paintrc.orig"] { file_details.chmod("/ann/{name}", 0o400) }
    expect run_command("merge /s --all --backup").stdout
      == "Couldn't merge into .paintrc: access is denied.\nMerged 0 changes.\n"
    expect scenarios.read_file(copy_path) == "load pens\n"
  })
}

test "the file that an original is a link to isn't its copy" with scenarios {
  with_machine(() => {
    try_paint("login")
    file_details.chmod("/ann/.paintrc", 0o600)
    io.rename("/ann/.paintrc", "/ann/.paintrc.orig")
    file_details.make_symlink("/ann/.paintrc.orig", "/ann/.paintrc")
    expect run_command("merge /s --all --backup").exit_code == 1
    expect scenarios.read_file(copy_path) == "load pens\n"
  })
}

test "a merge doesn't change a copy that it has saved, under any name" with scenarios {
  with_machine(() => {
    scenarios.write_file("/ann/c/a", "x = 1\n")
    file_details.make_symlink("/ann/c", "/ann/d")
    (is_seeded, text): (Bool, Str?) = each((false, "y = 1\n"), (true, "x = 3\n"), (true, none))
    if is_seeded { scenarios.write_file("/ann/c/a.orig", "x = 1\n") }
    expect run_command("run -s .config -s c --session /s paint").exit_code == 0

    name = if is_seeded { "c/a.orig" } else { each("c/a.orig", "d/a.orig") }
    scenarios.write_file("/s/home/c/a", "x = 2\n")
    match text {
      some(written) => scenarios.write_file("/s/home/{name}", written)
      none => io.remove("/s/home/c/a.orig")
    }

    expect run_command("merge /s --all --backup") == CommandResult {
      exit_code: 1,
      stdout: """
        Couldn't merge into {name}: it's the copy of a file that has just been merged.
        Saved c/a.orig.
        Merged 1 change.

        """,
    }

    expect copies() == ["c/a.orig"] and scenarios.read_file("/ann/c/a.orig") == "x = 1\n"
  })
}

test "whatever fails, the old text is in the original or its copy, and merging again finishes"
    with scenarios {
  set_time_limit(120s)
  with_machine(() => {
    (step, merged, mode): (Str, Str?, Int) =
      each(("login", with_token, 0o600), ("clean", none, 0o644))
    try_paint(step)
    simulate(() => _ = run_command("merge /s --all --backup"))
    if each(true, false) { scenarios.power_loss() }

    text = scenarios.read_file("/ann/.paintrc")
    if scenarios.read_file(copy_path) is some(saved) {
      expect saved == "load pens\n" and copy_mode() == mode and (text == saved or text == merged)
    } else {
      expect text == "load pens\n"
    }

    expect run_command("merge /s --all --backup").exit_code == 0
    scenarios.power_loss()
    expect scenarios.read_file("/ann/.paintrc") == merged
    expect scenarios.read_file(copy_path) == "load pens\n" and copy_mode() == mode
  })
}

test "two merges at once don't take away each other's copy" with scenarios {
  with_machine(() => {
    try_paint("dark")
    expect run_command("run -s .config --session /t paint big").exit_code == 0
    check_concurrent("merge /s --all --backup", "merge /t --all --backup", busy: ["changed"])
  })
}
