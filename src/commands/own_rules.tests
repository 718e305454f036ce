// The user's own rules for what's churn, in .tryhome-rules.
import file_details
import io
import server/scenarios { run_command }
import ../main {
  has_session, listed, mine, original, rules_path, settings_name, try_paint, with_machine,
}
import ../rulebook { Verdict }
import ../session { Session }
import ../survey

// Patterns, and the numbers of the items that each matches in the test of drawn rules.
table Sample | pattern: Str        | numbers: Str {
  everything | "*"                 | "1 2 3 4 5 6 7 8 9 10"
  settings   | "*: *"              | "6 7 8 9 10"
  caches     | ".cache/*/*.ini"    | "1 2 3 4 5"
  one_cache  | "*/*/3*"            | "4"
  section    | ".config: [ui] *"   | "8 9"
  line       | ".paintrc: token *" | "10"
}

test "each command goes by the rules as they are now" with scenarios {
  with_machine(() => {
    scenarios.write_file(rules_path, "churn .config: [ui] theme\n")
    result = run_command("run -s .config --session /s paint dark big")
    expect result.stderr.contains("theme: light -> dark (your rule on line 1)")

    scenarios.write_file(rules_path, "offer .config: * runs\nchurn .config/*/*.ini: [ui] size\n")
    expect listed() == [
      "Changes:",
      "   2  {settings_name}: [state] runs: 4 -> 5",
      "   4  {settings_name}: [ui] theme: light -> dark",
      "",
      "Churn, which is only merged if you ask for it by number:",
      "   3  {settings_name}: [ui] size: 10 -> 12 (your rule on line 2)",
    ]
    expect run_command("merge /s --all").stdout == "Merged 2 changes.\n"
    expect original() == mine.replace("light", "dark").replace("= 4", "= 5")
    expect run_command("merge /s 3").stdout == "Merged 1 change.\n"
  })
}

test "the throwaway home's rules have no say" with scenarios {
  with_machine(() => {
    try_paint("dark meddle")
    expect listed().has("   3  {settings_name}: [ui] theme: light -> dark")
  })
}

test "a cache that's offered is listed in full, and each file is still one item" with scenarios {
  with_machine(() => {
    try_paint("browse")
    scenarios.write_file(rules_path, "offer .cache\n")
    scenarios.write_file("/ann/.cache/paint/4.ini", "a=7\n")
    expect listed()[..8] == [
      "Changes:",
      "   1  .cache/paint/0.ini: new file of 8 bytes",
      "   2  .cache/paint/1.ini: new file of 8 bytes",
      "   3  .cache/paint/2.ini: new file of 8 bytes",
      "   4  .cache/paint/3.ini: new file of 8 bytes",
      "",
      "Conflicts:",
      "   5  .cache/paint/4.ini: new file of 8 bytes, but the original differs",
    ]
    expect run_command("merge /s --all").exit_code == 1
    expect scenarios.read_file("/ann/.cache/paint/3.ini") == "a=1\nb=2\n"
    expect scenarios.read_file("/ann/.cache/paint/4.ini") == "a=7\n"
  })
}

test "a cache that only lost its comments stays churn, though it's offered" with scenarios {
  with_machine(() => {
    scenarios.write_file(rules_path, "offer .cache\n")
    scenarios.write_file("/ann/.cache/paint/0.ini", "# keep\na = 1\nb = 2\n")
    result = run_command("run -s . --session /s paint browse")
    expect result.stderr.contains("0.ini: file changed, now 8 bytes (only comments or layout")
    expect run_command("merge /s --all").stdout == "Merged 4 changes.\n"
  })
}

test "no rules hide, split or renumber an item, or settle a conflict" (
  drawn: List<(Verdict, Sample)>,
) with scenarios {
  with_machine(() => {
    try_paint("dark big browse login")
    scenarios.write_file("/ann/{settings_name}", mine.replace("light", "sepia"))
    var expected = survey.of(Session.open("/s")).items, text = ""
    for at, (verdict, sample) in drawn {
      text.add("{verdict.name} {sample.pattern}\n")
      for edit item in expected {
        if sample.numbers.words().has("{item.number}") {
          item.churn = if verdict is :churn { :rule(at + 1) } else { none }
        }
      }
    }

    scenarios.write_file(rules_path, text)
    expect expected.size == 10 and survey.of(Session.open("/s")).items == expected
  })
}

test "with bad rules, nothing is started, merged or marked" with scenarios {
  with_machine(() => {
    try_paint("dark")
    scenarios.write_file(rules_path, "churn a\nignore b\n")
    (mode, message) = each((0o644, ".tryhome-rules:2"), (0, ".tryhome-rules: access is denied"))
    file_details.chmod("/ann/.tryhome-rules", mode)
    commands = [
      "run --session /t paint",
      "review /s",
      "list /s",
      "merge /s --all",
      "mark /s churn 3",
    ]
    for command in commands {
      result = run_command(command, input: "y\n\n")
      expect result.exit_code == 2 and result.stdout == "" and result.stderr.contains(message)
      expect not result.stderr.contains("idle runs")
    }

    expect original() == mine and has_session() and not io.exists("/t")
    expect run_command("discard /s").exit_code == 0
    expect scenarios.read_file(rules_path) == "churn a\nignore b\n"
  })
}

test "a session is kept if the rules go bad while it runs" with scenarios {
  with_machine(() => {
    result = run_command("run -s .config --session /s paint dark spoil")
    expect result.exit_code == 2 and result.stderr.contains(".tryhome-rules:1")
    expect result.stderr.contains("the session is kept") and has_session()
  })
}
