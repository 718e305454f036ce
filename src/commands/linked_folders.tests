// Originals that are reached through a link to a folder.
import file_details
import io
import system
import server/scenarios { CommandResult, becomes_true, run_command, start_command }
import ../main { has_session, listed, mine, try_paint, with_machine }

const thesis = "/ann/Documents/thesis.txt"

// Leaves a session in /s that has removed .app, in which `docs` is a link to Documents.
fn remove_app() {
  scenarios.write_file("/ann/.app/rc", "a=1\n")
  scenarios.write_file(thesis, "words\n")
  file_details.make_symlink("/ann/Documents", "/ann/.app/docs")
  expect run_command("run -s .config -s .app --session /s paint").exit_code == 0
  io.remove_tree("/s/home/.app")
}

const nested = "a/b/c/rc"

// Moves each of these folders elsewhere, and leaves a link to it.
fn link_folders(folders: [Text]) {
  for at, folder in folders {
    (link, target) = (system.any_path("/ann/{folder}"), system.any_path("/ann/moved{at}"))
    io.rename(link, target)
    file_details.make_symlink(target, link)
  }
}

type Removal = file | tree | renamed | to_folder

fn Removal.make(self) {
  match self {
    :file => io.remove("/s/home/a/b/c/rc")
    :tree => io.remove_tree("/s/home/a")
    :renamed => io.rename("/s/home/a/b", "/s/home/a/z")
    :to_folder => {
      io.remove("/s/home/a/b/c/rc")
      scenarios.write_file("/s/home/{nested}/inner", "")
    }
  }
}

test "a file behind a linked folder is changed or added like any other" with scenarios {
  with_machine(() => {
    link_folders([".config"])
    try_paint("dark")
    scenarios.write_file("/s/home/.config/new", "a=1\n")
    expect run_command("merge /s --all") == CommandResult { stdout: "Merged 2 changes.\n" }
    expect scenarios.read_file("/ann/moved0/paint/paint.ini") == mine.replace("light", "dark")
    expect scenarios.read_file("/ann/moved0/new") == "a=1\n"
  })
}

test "removing a file behind a link to a folder is a conflict" with scenarios {
  with_machine(() => {
    remove_app()
    if each(false, true) { scenarios.write_file(thesis, "more words\n") }
    expect run_command("merge /s --all") == CommandResult {
      exit_code: 1,
      stdout: """
        Not merged:
           1  .app/docs/thesis.txt: file removed, but it's behind the link .app/docs
        Merged 1 change.

        """,
    }

    expect scenarios.read_file(thesis) is not none
    expect run_command("merge /s 1 --overwrite") == CommandResult { stdout: "Merged 1 change.\n" }
    expect scenarios.read_file(thesis) is none
    expect run_command("merge /s --all") == CommandResult { stdout: "Merged 0 changes.\n" }
  })
}

test "a file behind any linked folder is only removed by overwriting its conflict" (
  is_link: [Bool; 3],
  is_linked_later: Bool,
  removal: Removal,
) with scenarios {
  with_machine(() => {
    links = [0, 1, 2].filter(at => is_link[at]).map(at => Text(nested[..2 * at + 1]))
    scenarios.write_file("/ann/{nested}", "words\n")
    if not is_linked_later { link_folders(links) }
    expect run_command("run -s .config -s a --session /s paint").exit_code == 0
    if is_linked_later { link_folders(links) }
    removal.make()

    line = listed().first_where(each => each.contains("{nested}: ")) else panic("it's listed")
    number = line.words().first() else panic("it has a number")
    objection = links.first().map(link => ", but it's behind the link {link}") else ""
    expect line.ends_with("file removed{objection}")

    _ = run_command("review /s --keep", input: "a\nn\n\n")
    for request in [number, "--all", "--all --overwrite"] { _ = run_command("merge /s {request}") }
    if links.is_empty() { return }

    expect io.read_text("/ann/a/b/c/rc") == "words\n"
    expect run_command("merge /s {number} --overwrite").exit_code == 0
    expect not io.exists("/ann/a/b/c/rc")
  })
}

test "a file isn't removed if its folder becomes a link while the question is open" with scenarios {
  with_machine(() => {
    scenarios.write_file("/ann/{nested}", "words\n")
    expect run_command("run -s .config -s a --session /s paint").exit_code == 0
    Removal.tree.make()
    if each(false, true) { scenarios.write_file("/ann/{nested}", "more words\n") }
    process = start_command("review /s", has_terminal: true)
    expect becomes_true(1m, () => process.terminal_output().contains("[y]es"))
    link_folders([each("a", "a/b/c")])
    process.type_text("y\n\n")
    expect process.wait_for_exit(1m) == 1
    expect io.exists("/ann/a/b/c/rc") and has_session()
  })
}
