// Asks the user about each change. It talks on standard error, which leaves standard output to the
// program that was tried.
import io
import system
import tasks
import unix { Stderr, Terminal }
import ./items { Item, Request }
import ./marks { Mark, Scope }
import ./report

// `is_complete` is false if the user quit, or the input ended, with questions left.
pub data Decision { request: Request, marked: List<Mark>, is_complete: Bool }

type Quit {}

pub fn ask(items: [Item]) -> Decision {
  // A number is only requested for an item that's clean, or that the user agreed to overwrite for.
  claim if succeeds {
    not result.request.all and every number in result.request.numbers { is_allowed(items, number) }
  }

  // It isn't complete if the user quit, or the input ended.
  claim if succeeds and result.is_complete { read_answer never failed }

  drop_typed_input()
  var request = Request { overwrites: true }, marked = List<Mark>()
  ask_all(items, edit request.numbers, edit marked) catch Quit(_) {
    return Decision { request, marked, is_complete: false }
  }

  Decision { request, marked, is_complete: true }
}

// What's waiting in the terminal was typed before there was a question. It takes raw mode to get at
// a line that has no Enter yet.
fn drop_typed_input() {
  if not Terminal.is_terminal(:input) { return }

  switched = Terminal.set_input_mode(:raw)
  while tasks.limit_waits(10ms, () => Stdin.read(4096)) is :ok(_) {}
  if switched is :done(before) { _ = Terminal.set_input_mode(before) }
}

spec fn is_allowed(items: [Item], number: Int) -> Bool {
  any item in items {
    item.number == number
      and (item.standing is :clean or agrees_to_overwrite(item, _) returned true)
  }
}

fn ask_all(items: [Item], edit accepted: Set<Int>, edit marked: List<Mark>) {
  claim if (old accepted).is_empty() {
    every number in accepted { is_allowed(items, number) }
  }

  var takes_rest = false, decided = Set<Int>()
  for item in items.filter(each => report.section_of(each) is :changes) {
    if marks.cover(marked, item) { continue }

    answer = if takes_rest {
      :yes
    } else {
      ask_about(item, "Merge it?", [:yes, :no, :all], edit marked)
    }

    if answer is :all { takes_rest = true }
    if answer is :yes | :all { accepted.add(item.number) }
    decided.add(item.number)
  }

  conflicts = items.filter(item => item.standing is :conflict and item.churn is none)
  for item in conflicts {
    if marks.cover(marked, item) { continue }

    if agrees_to_overwrite(item, edit marked) { accepted.add(item.number) }
    decided.add(item.number)
  }

  // What has just been marked is churn too, and this is the last chance to merge it.
  churn = items.filter(item => {
    (item.churn is not none or marks.cover(marked, item))
      and item.standing is :clean | :conflict
      and not accepted.has(item.number)
  })

  if churn.all(item => decided.has(item.number)) { return }

  // Naming an item outweighs the marks that came before, but not a later one.
  earlier = marked.size
  for item in choose_churn(churn) {
    if item.standing is :clean
        or (not marks.cover(marked[earlier..], item) and agrees_to_overwrite(item, edit marked)) {
      accepted.add(item.number)
    }
  }
}

fn agrees_to_overwrite(item: Item, edit marked: List<Mark>) -> Bool {
  ask_about(item, "Overwrite what the original has?", [:yes, :no], edit marked) is :yes
}

table Answer | hint: Str                       | scope: Scope? {
  yes        | "[y]es"                         | none
  no         | "[n]o"                          | none
  all        | "yes to [a]ll the changes left" | none
  churn      | "mark as [c]hurn"               | :item
  file       | "mark its [f]ile"               | :file
}

// It also takes the answers that mark the item, where that can be done. There's no default, so a
// stray Enter that was meant for the program decides nothing.
fn ask_about(item: Item, question: Str, usual: [Answer], edit marked: List<Mark>) -> Answer {
  answers = usual + [Answer.churn, :file].filter(answer => {
    answer.scope is some(scope) and marks.obstacle(item, scope) is none
  })

  show("\n{report.describe(item)}")
  loop {
    typed = read_answer("{question} {answers.map(answer => answer.hint).join(", ")}, [q]uit: ")
    chosen =
      answers.first_where(answer => typed == answer.name or typed == answer.name[..1]) else continue
    if chosen.scope is some(scope) { marked.push(Mark(:churn, item, scope)) }
    return chosen
  }
}

fn choose_churn(churn: [Item]) -> List<Item> {
  claim if succeeds {
    every item in result { churn.has(item) }
  }

  if churn.is_empty() { return [] }

  known = Set.of(churn.map(item => "{item.number}"))
  loop {
    typed = read_answer("\nChurn to merge anyway? Its numbers, Enter for none, or [q]uit: ")
    numbers = Set.of(typed.replace(",", " ").words().map(word => Text(word)))
    if known.has_all(numbers) { return churn.filter(item => numbers.has("{item.number}")) }

    show("Those aren't all numbers of churn that can be merged.\n")
  }
}

fn read_answer(prompt: Str) -> Text {
  show(prompt)
  line = io.read_stdin_line(system.no_limit) else {
    show("\n")
    fail Quit {}
  }

  typed = line.utf8_lossy().trim().lower_ascii()
  if typed is "q" | "quit" { fail Quit {} }
  typed
}

// Nothing is decided by someone who can't see the question.
pub fn show(text: Str) {
  if Stderr.write(text) is :failed(reason) { fail io.Error { path: "standard error", reason } }
}
