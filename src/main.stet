// tryhome runs a program in a throwaway home folder, and offers the settings that it changed.
import cli
import error
import exec
import io
import system
import unix { Terminal }
import ./backups { Backup }
import ./collection { Collection }
import ./items { Item, Request }
import ./launch { NotStarted }
import ./marks { Mark, Scope }
import ./merge_back
import ./report
import ./review
import ./rulebook { Verdict }
import ./session { Session }
import ./survey
import ./trial

// Runs a program in a throwaway home folder, and offers the settings that it changed.
type Action =
  // try a program, and then review its changes
  | run(program: cli.Setting, arguments: cli.Rest, trial.Options)
  // go through the changes in a session that was kept
  | review(session: cli.File, ReviewOptions)
  // list them
  | list(session: cli.File, ListOptions)
  // merge some of them, with no questions
  | merge(session: cli.File, numbers: List<Int>, MergeOptions)
  // add a rule for each of those items. VERDICT is churn or offer
  | mark(session: cli.File, verdict: Verdict, numbers: List<Int>, MarkOptions)
  // remove a session
  | discard(session: cli.File)

data ReviewOptions {
  keep: Bool,    // keep the session, even if nothing is left to decide
  backup: Bool,  // save each original as NAME.orig before changing or removing it
}

data ListOptions {
  verbose: Bool,  // show all of the churn
}

data MergeOptions {
  all: Bool,        // merge every change that's neither churn nor a conflict
  overwrite: Bool,  // let the conflicts that are named by number replace your own edits
  backup: Bool,     // save each original as NAME.orig before changing or removing it
}

data MarkOptions {
  file: Bool,  // name each item's file, and not just its setting
}

Action is cli.Cli

// Every write to an original is part of a merge of accepted items, or adds marks to the rules.
claim never uses merge_back.save_file except [merge_back.save]
claim never uses Collection.replace except [merge_back.save_file, marks.save]
claim never uses Collection.remove except [merge_back.save_file]
claim never uses Collection.make_folder except [merge_back.save_file]
claim never uses Collection.back_up except [merge_back.save_file]
claim never uses Backup.undo except [merge_back.save_file]

// Apart from the program that's tried, only these change files. Each lists the calls that it makes,
// and none of those makes a link.
claim never uses files except [
  files.read,
  exec.start,
  Collection.replace,
  Collection.remove,
  Collection.make_folder,
  Collection.back_up,
  Collection.sync,
  Backup.undo,
  Session.create,
  Session.open,
  Session.copy_in,
  Session.set_home_aside,
  Session.sync,
  Session.discard,
]

// No program is started without the variables that lead to the throwaway home.
claim never uses exec.start except [launch.Program.start]

// A session is only removed by a review, by a run that never began, or on request.
claim never uses Session.discard except [conclude, trial.run, discard]

const not_merged: u8 = 1
const trouble: u8 = 2

fn run(program: Setting, arguments: [Text], options: trial.Options) -> u8 {
  (opened, ending) = trial.run(program, arguments, options)

  // Input that isn't a terminal was meant for the program, and mustn't be taken for answers.
  has_terminal = Terminal.is_terminal(:input) and Terminal.is_terminal(:error)
  can_ask = has_terminal and not ending.is_terminated
  review_code = conclude(opened, can_ask, keeps: options.keep, backs_up: options.backup)
  if ending.exit_code != 0 { ending.exit_code } else { review_code }
}

// Reviews a session, and removes it if nothing is left to decide.
fn conclude(take opened: Session, can_ask: Bool, keeps: Bool, backs_up: Bool) -> u8 {
  claim before Session.discard(_) { not keeps and settle returned (true, _) }

  (is_settled, exit_code) = settle(opened, can_ask, backs_up) catch e {
    say("the session is kept in {opened.path}")
    fail e
  }

  if is_settled and not keeps {
    opened.discard()
  } else {
    say("the session is kept in {opened.path}, to review, list, merge or discard")
  }

  exit_code
}

// Returns whether every change has been dealt with, and the exit code.
fn settle(opened: Session, can_ask: Bool, backs_up: Bool) -> (Bool, u8) {
  // With nobody to ask, nothing is merged.
  claim if not can_ask { merge_back.save never called }

  // What's merged is what was asked about, and answered.
  claim before merge_back.save(_, items, request) {
    any review.ask(asked) returned decided {
      asked == items and identical(decided.request, request)
    }
  }

  // A session with changes is only settled once every question is answered and every merge is
  // saved.
  claim if succeeds and result.0 {
    (any survey.of(_) returned surveyed { surveyed.items.is_empty() })
      or ((any review.ask(_) returned decided { decided.is_complete })
        and any merge_back.save(_, _, _) returned saved { saved.setbacks.is_empty() })
  }

  // Nor until the marks from its review are saved.
  claim if succeeds and result.0 {
    review.ask never called or any review.ask(_) returned decided {
      any marks.save(_, marked) returned _ { marked == decided.marked }
    }
  }

  // Nor while it has a file that can't be read, or a change that the original can't take.
  claim if succeeds and result.0 {
    any survey.of(_) returned surveyed {
      (every _, skip in surveyed.skipped { skip is not :unreadable })
        and every item in surveyed.items {
          item.standing is not :blocked(_) or item.churn is not none
        }
    }
  }

  found = survey.of(opened)
  review.show(report.listing(found))
  if found.items.is_empty() { return (not found.has_obstacle(), 0) }
  if not can_ask { return (false, 0) }

  decision = review.ask(found.items)
  outcome = merge_back.save(opened, found.items, decision.request, backs_up)

  // The rules can be one of the files that are merged into, so marking first would be an edit.
  added = marks.save(opened, decision.marked) catch e {
    reason = match e {
      io.Error(problem) => problem.unquoted()
      error.Error(problem) => "{problem}"
    }

    say("the marks couldn't be saved: {reason}")
    review.show(report.summary(outcome))
    return (false, not_merged)
  }

  review.show(report.added_rules(added) + report.summary(outcome))
  if not outcome.setbacks.is_empty() { return (false, not_merged) }

  (decision.is_complete and not found.has_obstacle(), 0)
}

fn merge(opened: Session, request: Request, backs_up: Bool) -> u8 {
  if not request.all and request.numbers.is_empty() {
    fail error.other("name the items to merge by their numbers, or pass --all")
  }

  items = survey.of(opened).items
  check_numbers(request.numbers, items)
  outcome = merge_back.save(opened, items, request, backs_up)
  refused = items.filter(item => {
    request.asks_for(item) and not request.accepts(item) and item.standing is not :present
  })

  heading = if refused.is_empty() { "" } else { "Not merged:\n" }
  print(heading + refused.map(item => report.describe(item)).join("") + report.summary(outcome))

  if refused.is_empty() and outcome.setbacks.is_empty() { 0 } else { not_merged }
}

fn mark(opened: Session, verdict: Verdict, numbers: Set<Int>, scope: Scope) {
  claim merge_back.save never called

  if numbers.is_empty() { fail error.other("name the items to mark by their numbers") }

  items = survey.of(opened).items
  check_numbers(numbers, items)
  wanted = items.filter(item => numbers.has(item.number)).map(item => {
    if marks.obstacle(item, scope) is some(reason) {
      fail error.other("item {item.number} can't be marked: {system.unquoted_line(reason)}")
    }

    Mark(verdict, item, scope)
  })

  print(report.added_rules(marks.save(opened, wanted)))
}

fn check_numbers(numbers: Set<Int>, items: [Item]) {
  for number in numbers {
    if not (1 <= number <= items.size) { fail error.other("there's no item {number}") }
  }
}

fn discard(path: Path) { Session.open(path).discard() }

// A reader that goes away, as head does, ends the program quietly.
fn print(text: Str) { io.with_stdout(add => add(text)) }

fn say(message: Str) { io.print_error("tryhome: {message}") }

fn perform(action: Action) -> u8 {
  claim before discard(_) { action is :discard(_) }

  // A merge makes copies just when this command was given --backup.
  claim before merge_back.save(backs_up: backs_up) {
    match action {
      :run(_, _, options) => backs_up == options.backup
      :review(_, options) => backs_up == options.backup
      :merge(_, _, options) => backs_up == options.backup
      else => false
    }
  }

  match action {
    :run(program, arguments, options) => run(program.setting(), arguments.texts(), options)
    :review(path, options) => conclude(
      Session.open(path.path()),
      can_ask: true,
      keeps: options.keep,
      backs_up: options.backup,
    )
    :list(path, options) => {
      print(report.listing(survey.of(Session.open(path.path())), options.verbose))
      0
    }
    :merge(path, numbers, options) => {
      request = Request {
        all: options.all,
        numbers: Set.of(numbers),
        overwrites: options.overwrite,
      }

      merge(Session.open(path.path()), request, backs_up: options.backup)
    }
    :mark(path, verdict, numbers, options) => {
      scope: Scope = if options.file { :file } else { :item }
      mark(Session.open(path.path()), verdict, Set.of(numbers), scope)
      0
    }
    :discard(path) => {
      discard(path.path())
      0
    }
  }
}

fn main() -> u8 {
  action = cli.read<Action>("tryhome") catch e { return cli.report(e) }
  perform(action) catch e {
    (code, message): (u8, Text) = match e {
      NotStarted(problem) => (problem.exit_code, problem.message)
      io.Error(problem) => (trouble, problem.unquoted())
      error.Error(problem) => (trouble, "{problem}")
    }

    say(message)
    code
  }
}
