// Permissions that a merge takes away from an original.
import file_details
import io
import system
import server/scenarios { CommandResult, run_command, start_command }
import ../main { try_paint, with_machine, with_token }

fn paintrc_mode() -> Int? { file_details.metadata("/ann/.paintrc", follow: true)?.mode }

test "a token that the program hid is hidden in the original too" with scenarios {
  with_machine(() => {
    try_paint("login")
    expect paintrc_mode() == 0o644
    expect run_command("merge /s --all")
      == CommandResult { stdout: "Restricted .paintrc to mode 600.\nMerged 1 change.\n" }
    expect scenarios.read_file("/ann/.paintrc") == with_token and paintrc_mode() == 0o600
  })
}

test "a file that couldn't be saved keeps its mode" with scenarios {
  with_machine(() => {
    try_paint("login")
    (path, locked, mode) = each(("/ann", 0o555, 0o644), ("/ann/.paintrc", 0o444, 0o444))
    file_details.chmod(system.any_path(path), locked)
    result = run_command("merge /s --all")
    expect result.exit_code == 1 and not result.stdout.contains("Restricted")
    expect scenarios.read_file("/ann/.paintrc") == "load pens\n" and paintrc_mode() == mode
  })
}

test "whatever fails, others can never read a token that the program hid" with scenarios {
  with_machine(() => {
    try_paint("login")
    simulate(() => _ = run_command("merge /s --all"))
    expect paintrc_mode() is some(0o600 | 0o644)
    for entry in io.list("/ann") {
      path = "/ann/{entry.name}"
      if entry.stat.kind is :file and scenarios.read_file(path)?.contains("secret") == true {
        expect file_details.metadata("/ann/{entry.name}", follow: true)?.mode == 0o600
      }
    }

    expect run_command("merge /s --all").exit_code == 0
    expect scenarios.read_file("/ann/.paintrc") == with_token and paintrc_mode() == 0o600
  })
}

test "a merge from another session at the same time doesn't expose the token" with scenarios {
  with_machine(() => {
    try_paint("login")
    expect run_command("run -s .config -s .paintrc --session /t paint").exit_code == 0
    scenarios.write_file("/t/home/.paintrc", "load inks\n")
    simulate(() => {
      merges = [start_command("merge /s --all"), start_command("merge /t --all")]
      for process in merges { _ = process.wait_for_exit(1m) }
    })

    expect scenarios.read_file("/ann/.paintrc")?.contains("secret") == false
      or paintrc_mode() == 0o600
    for session in ["/s", "/t"] { expect run_command("merge {session} --all").exit_code == 0 }
    expect scenarios.read_file("/ann/.paintrc") == with_token.replace("pens", "inks")
    expect paintrc_mode() == 0o600
  })
}
