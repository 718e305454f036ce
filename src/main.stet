// tryhome runs a program in a throwaway home folder, and offers the settings that it changed.
import cli
import error
import io
import system
import ./launch { NotStarted }
import ./report
import ./session { Session }
import ./survey
import ./trial

// Runs a program in a throwaway home folder, and offers the settings that it changed.
type Action =
  | run(program: cli.Setting, arguments: cli.Rest, trial.Options)  // try a program
  | list(session: cli.File)  // list the changes in a session that was kept
  | discard(session: cli.File)  // remove a session that was kept

Action is cli.Cli

fn run(program: Setting, arguments: [Text], options: trial.Options) -> u8 {
  (opened, exit_code) = trial.run(program, arguments, options)
  say("the session is kept in {opened.path}")
  exit_code
}

fn say(message: Str) { io.print_error("tryhome: {message}") }

fn perform(action: Action) -> u8 {
  match action {
    :run(program, arguments, options) => run(program.setting(), arguments.texts(), options)
    :list(path) => {
      io.write_stdout(report.listing(survey.of(Session.open(path.path()))))
      0
    }
    :discard(path) => {
      Session.open(path.path()).discard()
      0
    }
  }
}

fn main() -> u8 {
  action = cli.read<Action>("tryhome") catch e { return cli.report(e) }
  perform(action) catch e {
    (code, message): (u8, Text) = match e {
      NotStarted(problem) => (problem.exit_code, problem.message)
      io.Error(problem) => (2, problem.unquoted())
      error.Error(problem) => (2, "{problem}")
    }

    say(message)
    code
  }
}
