// Asks the user about each change. It talks on standard error, which leaves standard output to the
// program that was tried.
import io
import system
import tasks
import unix { Stderr, Terminal }
import ./report
import ./rules { Item, Request }

// `is_complete` is false if the user quit, or the input ended, with questions left.
pub data Decision { request: Request, is_complete: Bool }

type Quit {}

pub fn ask(items: [Item]) -> Decision {
  // A number is only requested for an item that's clean, or that the user agreed to overwrite for.
  claim if succeeds {
    not result.request.all and every number in result.request.numbers { is_allowed(items, number) }
  }

  // It isn't complete if the user quit, or the input ended.
  claim if succeeds and result.is_complete { read_answer never failed }

  drop_typed_input()
  var request = Request { overwrites: true }
  ask_all(items, edit request.numbers) catch Quit(_) {
    return Decision { request, is_complete: false }
  }

  Decision { request, is_complete: true }
}

// What's waiting in the terminal was typed before there was a question. It takes raw mode to get at
// a line that has no Enter yet.
fn drop_typed_input() {
  if not Terminal.is_terminal(:input) { return }

  switched = Terminal.set_input_mode(:raw)
  while tasks.limit_waits(10ms, () => Stdin.read(4096)) is :ok(_) {}
  if switched is :done(before) { _ = Terminal.set_input_mode(before) }
}

spec fn is_allowed(items: [Item], number: Int) -> Bool {
  any item in items {
    item.number == number and (item.standing is :clean or agrees_to_overwrite(item) returned true)
  }
}

fn ask_all(items: [Item], edit accepted: Set<Int>) {
  claim if (old accepted).is_empty() {
    every number in accepted { is_allowed(items, number) }
  }

  var takes_rest = false
  for item in items.filter(each => report.section_of(each) is :changes) {
    answer = if takes_rest { :yes } else { ask_about(item, "Merge it?", [:yes, :no, :all]) }
    if answer is :all { takes_rest = true }
    if answer is not :no { accepted.add(item.number) }
  }

  conflicts = items.filter(item => item.standing is :conflict and item.churn is none)
  for item in conflicts {
    if agrees_to_overwrite(item) { accepted.add(item.number) }
  }

  churn = items.filter(item => item.churn is not none and item.standing is :clean | :conflict)
  for item in choose_churn(churn) {
    if item.standing is :clean or agrees_to_overwrite(item) { accepted.add(item.number) }
  }
}

fn agrees_to_overwrite(item: Item) -> Bool {
  ask_about(item, "Overwrite what the original has?", [:yes, :no]) is :yes
}

table Answer | hint: Str {
  yes        | "[y]es"
  no         | "[n]o"
  all        | "yes to [a]ll the changes left"
}

// There's no default, so a stray Enter that was meant for the program decides nothing.
fn ask_about(item: Item, question: Str, answers: [Answer]) -> Answer {
  show("\n{report.describe(item)}")
  loop {
    typed = read_answer("{question} {answers.map(answer => answer.hint).join(", ")}, [q]uit: ")
    for answer in answers {
      if typed == answer.name or typed == answer.name[..1] { return answer }
    }
  }
}

fn choose_churn(churn: [Item]) -> List<Item> {
  claim if succeeds {
    every item in result { churn.has(item) }
  }

  if churn.is_empty() { return [] }

  known = Set.of(churn.map(item => "{item.number}"))
  loop {
    typed = read_answer("\nChurn to merge anyway? Its numbers, Enter for none, or [q]uit: ")
    numbers = Set.of(typed.replace(",", " ").words().map(word => Text(word)))
    if known.has_all(numbers) { return churn.filter(item => numbers.has("{item.number}")) }

    show("Those aren't all numbers of churn that can be merged.\n")
  }
}

fn read_answer(prompt: Str) -> Text {
  show(prompt)
  line = io.read_stdin_line(system.no_limit) else {
    show("\n")
    fail Quit {}
  }

  typed = line.utf8_lossy().trim().lower_ascii()
  if typed is "q" | "quit" { fail Quit {} }
  typed
}

// Nothing is decided by someone who can't see the question.
pub fn show(text: Str) {
  if Stderr.write(text) is :failed(reason) { fail io.Error { path: "standard error", reason } }
}
