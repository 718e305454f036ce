// tryhome runs a program in a throwaway home folder, and offers the settings that it changed.
import cli
import error
import io
import system
import ./launch { NotStarted }
import ./merge_back
import ./report
import ./rules { Request }
import ./session { Session }
import ./survey
import ./trial

// Runs a program in a throwaway home folder, and offers the settings that it changed.
type Action =
  | run(program: cli.Setting, arguments: cli.Rest, trial.Options)  // try a program
  | list(session: cli.File)  // list the changes in a session that was kept
  // merge the items with these numbers
  | merge(session: cli.File, numbers: List<Int>, MergeOptions)
  | discard(session: cli.File)  // remove a session that was kept

data MergeOptions {
  all: Bool,        // merge every change that's neither churn nor a conflict
  overwrite: Bool,  // let the conflicts that are named by number replace your own edits
}

Action is cli.Cli

fn run(program: Setting, arguments: [Text], options: trial.Options) -> u8 {
  (opened, exit_code) = trial.run(program, arguments, options)
  say("the session is kept in {opened.path}")
  exit_code
}

// Returns 1 if anything that was asked for is still not in the originals.
fn merge(opened: Session, request: Request) -> u8 {
  if not request.all and request.numbers.is_empty() {
    fail error.other("name the items to merge by their numbers, or pass --all")
  }

  items = survey.of(opened).items
  for number in request.numbers {
    if not (1 <= number <= items.size) { fail error.other("there's no item {number}") }
  }

  wanted = items.filter(item => request.asks_for(item))
  present = wanted.filter(item => item.standing is :present)
  refused = wanted.filter(item => item.standing is not :present and not request.accepts(item))
  outcome = merge_back.save(opened, items.filter(item => request.accepts(item)), present)

  heading = if refused.is_empty() { "" } else { "Not merged:\n" }
  io.write_stdout(
    heading + refused.map(item => report.describe(item)).join("") + report.summary(outcome)
  )
  if refused.is_empty() and outcome.setbacks.is_empty() { 0 } else { 1 }
}

fn say(message: Str) { io.print_error("tryhome: {message}") }

fn perform(action: Action) -> u8 {
  match action {
    :run(program, arguments, options) => run(program.setting(), arguments.texts(), options)
    :list(path) => {
      io.write_stdout(report.listing(survey.of(Session.open(path.path()))))
      0
    }
    :merge(path, numbers, options) => {
      request = Request {
        all: options.all,
        numbers: Set.of(numbers),
        overwrites: options.overwrite,
      }

      merge(Session.open(path.path()), request)
    }
    :discard(path) => {
      Session.open(path.path()).discard()
      0
    }
  }
}

fn main() -> u8 {
  action = cli.read<Action>("tryhome") catch e { return cli.report(e) }
  perform(action) catch e {
    (code, message): (u8, Text) = match e {
      NotStarted(problem) => (problem.exit_code, problem.message)
      io.Error(problem) => (2, problem.unquoted())
      error.Error(problem) => (2, "{problem}")
    }

    say(message)
    code
  }
}
