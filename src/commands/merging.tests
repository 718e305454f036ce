// What `merge` takes, and what it refuses.
import server/scenarios { CommandResult, check_all_or_nothing, check_concurrent, run_command }
import ../main { has_session, listed, mine, original, settings_name, try_paint, with_machine }

test "merging everything leaves out the churn, and can be repeated" with scenarios {
  with_machine(() => {
    try_paint("dark brushes clean")
    expect run_command("merge /s --all") == CommandResult { stdout: "Merged 3 changes.\n" }
    expect original() == mine.replace("light", "dark")
    expect scenarios.read_file("/ann/.brushes.json") == `{"folder": "/ann/brushes"}`
    expect scenarios.read_file("/ann/.paintrc") is none

    expect run_command("merge /s --all") == CommandResult { stdout: "Merged 0 changes.\n" }
    expect listed()[0] == "Already in the originals:"
  })
}

test "a number merges just that item, even if it's churn" with scenarios {
  with_machine(() => {
    try_paint("dark big")
    expect run_command("merge /s 2 3").exit_code == 0
    expect original() == mine.replace("runs = 4", "runs = 5").replace("10", "12")
  })
}

test "a conflict is only overwritten by its number, and on purpose" with scenarios {
  with_machine(() => {
    try_paint("dark")
    edited = mine.replace("light", "sepia")
    scenarios.write_file("/ann/{settings_name}", edited)
    for request in ["--all", "3", "--all --overwrite"] {
      result = run_command("merge /s {request}")
      expect result.exit_code == 1 and result.stdout.contains("but the original has sepia")
      expect original() == edited
    }

    expect run_command("merge /s 3 --overwrite").exit_code == 0
    expect original() == mine.replace("light", "dark")
  })
}

test "a request that makes no sense merges nothing" with scenarios {
  with_machine(() => {
    try_paint("dark")
    for request in ["", "3 4", "3 0"] { expect run_command("merge /s {request}").exit_code == 2 }
    expect original() == mine
  })
}

test "a removed block doesn't leave its timestamp behind" with scenarios {
  with_machine(() => {
    (name, kept, removed, missing) = each(
      ("a.toml", "[[host]]\nname = 'a'\n", "\n[[host]]\nname = 'b'\nseen = 1\n", 6),
      ("a.xml", "<a/>\n", "\n<account seen='1'>\n  <user>x</user>\n</account>\n", 4),
    )
    scenarios.write_file("/ann/{name}", kept + removed)
    expect run_command("run -s .config -s {name} --session /s paint").exit_code == 0
    scenarios.write_file("/s/idle-2/{name}", kept + removed.replace("1", "2"))
    scenarios.write_file("/s/home/{name}", kept)

    refusal = "Couldn't merge into {name}: part of a removed block would stay. Also name"
    expect run_command("merge /s --all")
      == CommandResult { exit_code: 1, stdout: "{refusal} {missing}.\nMerged 0 changes.\n" }
    expect run_command("merge /s 5").stdout.starts_with("{refusal} 4 6.\n")
    expect run_command("review /s", input: "a\n\n").exit_code == 1 and has_session()
    expect scenarios.read_file("/ann/{name}") == kept + removed

    // The blank line needn't go too.
    expect run_command("merge /s 4 5 6").exit_code == 0
    expect scenarios.read_file("/ann/{name}") == kept + "\n"
  })
}

test "two sessions that merge into one file at once lose nothing" with scenarios {
  with_machine(() => {
    try_paint("dark")
    expect run_command("run -s .config --session /t paint big").exit_code == 0
    check_concurrent("merge /s --all", each("merge /t --all", "merge /s 2"), busy: [
      "in use", "changed",
    ])
  })
}

test "an original is never half merged, whatever fails" with scenarios {
  set_time_limit(120s)
  with_machine(() => {
    try_paint(each("dark big", "brushes", "clean"))
    check_all_or_nothing("merge /s --all")
  })
}
