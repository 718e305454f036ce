// Adding rules with `mark`, and from a review.
import file_details
import server/scenarios {
  CommandResult, becomes_true, check_all_or_nothing, check_concurrent, run_command, start_command,
}
import ../main { has_session, mine, original, rules_path, settings_name, try_paint, with_machine }

const size_rule = "churn .config/paint/paint.ini: [ui] size\n"
const file_rule = "churn .config/paint/paint.ini\n"

test "marking makes the rules, merges nothing, and holds for the next session" with scenarios {
  with_machine(() => {
    try_paint("dark big clean")
    added = "churn {settings_name}: [ui] size\nchurn .paintrc\n"
    expect run_command("mark /s churn 5 3 5")
      == CommandResult { stdout: added.replace("churn", "Added: churn") }
    expect run_command("mark /s churn 3 5") == CommandResult {}
    expect scenarios.read_file(rules_path) == added and original() == mine

    expect run_command("run -s .config --session /t paint big").stderr
      .contains("size: 10 -> 12 (your rule on line 1)")
    expect run_command("mark /t offer --file 1 2").stdout == "Added: offer {settings_name}\n"
    expect run_command("merge /s --all").stdout == "Merged 4 changes.\n"
  })
}

test "if one item can't be marked, none is" with scenarios {
  with_machine(() => {
    try_paint("login")
    scenarios.write_file("/s/home/a\nchurn *", "a=1\n")
    for request in [
      "churn", "ignore 1", "churn 1 0", "churn 1 5", "churn 1 3", "churn --file 1 4",
    ] {
      result = run_command("mark /s {request}")
      expect result.exit_code == 2 and result.stdout == ""
    }

    expect scenarios.read_file(rules_path) is none
    expect run_command("mark /s churn --file 3").stdout == "Added: churn .paintrc\n"
  })
}

test "a mark in a review means no, and is saved however the questions end" with scenarios {
  with_machine(() => {
    try_paint("dark big")
    (input, is_kept) = each(("c\ny\n\n", false), ("c\ny\nq\n", true), ("c\ny\n", true))
    result = run_command("review /s", input: input)
    expect result.exit_code == 0 and result.stderr.contains("Added: {size_rule}")
    expect original() == mine.replace("light", "dark") and has_session() == is_kept
    expect scenarios.read_file(rules_path) == size_rule
  })
}

test "what a mark covers is only merged by its number" with scenarios {
  with_machine(() => {
    try_paint("dark big clean")
    (theme, input, merged) = each(
      ("light", "f\na\n\n", "light"),
      ("sepia", "f\na\n\n", "sepia"),
      ("light", "f\ny\n4\n", "dark"),
      ("sepia", "f\ny\n4\nn\n", "sepia"),
      ("sepia", "f\ny\n4\ny\n", "dark"),
    )

    scenarios.write_file("/ann/{settings_name}", mine.replace("light", theme))
    expect run_command("review /s", input: input).exit_code == 0
    expect original() == mine.replace("light", merged) and not has_session()
    expect scenarios.read_file("/ann/.paintrc") is none
    expect scenarios.read_file(rules_path) == file_rule
  })
}

test "what was accepted stays so when its file is marked, at a change or a conflict"
    with scenarios {
  with_machine(() => {
    try_paint("dark big")
    edited = mine.replace("light", each("light", "sepia"))
    scenarios.write_file("/ann/{settings_name}", edited)
    expect run_command("review /s", input: "y\nf\n\n").exit_code == 0
    expect original() == edited.replace("10", "12") and scenarios.read_file(rules_path) == file_rule
  })
}

test "a mark spares the questions about churn that was chosen before it" with scenarios {
  with_machine(() => {
    try_paint("")
    edited = mine.replace("runs = 4", "runs = 9").replace("id = 0", "id = 9")
    scenarios.write_file("/ann/{settings_name}", edited)
    expect run_command("review /s", input: "1 2\nf\ny\n").stderr.count("Overwrite") == 1
    expect original() == edited and scenarios.read_file(rules_path) == file_rule
  })
}

test "by lines only the file can be marked, and then nothing is left to ask" with scenarios {
  with_machine(() => {
    try_paint("login")
    scenarios.write_file("/s/home/{settings_name}", mine)
    result = run_command("review /s", input: "c\nf\n")
    expect result.stderr.count("Merge it?") == 2 and not result.stderr.contains("[c]")
    expect scenarios.read_file(rules_path) == "churn .paintrc\n" and not has_session()
  })
}

test "one review can both merge into the rules and mark" with scenarios {
  with_machine(() => {
    try_paint("big")
    scenarios.write_file("/s/home/.tryhome-rules", "offer a\n")
    expect run_command("review /s", input: "c\ny\n\n").exit_code == 0
    expect scenarios.read_file(rules_path) == "offer a\n{size_rule}"
  })
}

test "marks that can't be saved keep the session, and the merges stand" with scenarios {
  with_machine(() => {
    try_paint("dark big")
    scenarios.write_file(rules_path, "# mine\n")
    file_details.chmod("/ann/.tryhome-rules", 0o444)
    result = run_command("review /s", input: "c\ny\n\n")
    expect result.exit_code == 1 and result.stderr.contains("the marks couldn't be saved")
    expect original() == mine.replace("light", "dark") and has_session()
    expect scenarios.read_file(rules_path) == "# mine\n"
  })
}

test "an edit to the rules while a question is open isn't overwritten" with scenarios {
  with_machine(() => {
    (edited, added, code) = each(("offer a\n", size_rule, 0), ("nonsense\n", "", 1))
    process = start_command("run -s .config --session /s paint big", has_terminal: true)
    expect becomes_true(1m, () => process.terminal_output().contains("Merge it?"))
    scenarios.write_file(rules_path, edited)
    process.type_text("c\n\n")
    expect process.wait_for_exit(1m) == code
    expect scenarios.read_file(rules_path) == edited + added and has_session() == (code != 0)
  })
}

test "two sessions that mark at once lose no rule" with scenarios {
  with_machine(() => {
    if each(true, false) { scenarios.write_file(rules_path, "# mine") }
    try_paint("dark")
    expect run_command("run -s .config --session /t paint big").exit_code == 0
    check_concurrent("mark /s churn 3", "mark /t churn 3", busy: ["changed"])
  })
}

test "the rules are never half saved, whatever fails" with scenarios {
  set_time_limit(120s)
  with_machine(() => {
    if each(true, false) { scenarios.write_file(rules_path, "# mine") }
    try_paint("dark big")
    check_all_or_nothing("mark /s churn 3 4")
  })
}

test "whatever fails in a review, a mark is either saved or its session kept" with scenarios {
  with_machine(() => {
    try_paint("big")
    simulate(() => _ = run_command("review /s", input: "c\n\n"))
    expect original() == mine
    if scenarios.read_file(rules_path) != size_rule {
      expect scenarios.read_file(rules_path) is none
      expect run_command("list /s").stdout.contains("size: 10 -> 12\n")
    }
  })
}
