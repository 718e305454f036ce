// tryhome runs a program in a throwaway home folder, and offers the settings that it changed.
import cli
import error
import io
import system
import ./collection { Collection }
import ./environment { Homes }
import ./launch { NotStarted, Program }
import ./session { Record, Session }

// Runs a program in a throwaway home folder, and offers the settings that it changed.
type Action =
  | run(program: cli.Setting, arguments: cli.Rest, Run)  // try a program
  | discard(session: cli.File)                           // remove a session that was kept

data Run {
  from: cli.File?,     // the collection of originals, if it isn't your home folder
  seeds: List<Text>,   // a file or folder of the collection to copy in
  session: cli.File?,  // make the session here, and not in the temporary folder
}

Action is cli.Cli

Run is cli.Cli {
  from as "-f --from FOLDER", seeds as "-s --seed PATH", session as "--session FOLDER"
}

fn run(name: Setting, arguments: [Text], options: Run) -> u8 {
  real_home = Env.get("HOME")
  home_path: Path? = if real_home is some(home) and not home.is_empty() { "{home}" } else { none }
  folder =
    options.from?.path() else home_path else fail error.other("HOME isn't set, so pass --from")
  originals = Collection.open(folder)
  seeds = originals.seeds(options.seeds)

  record = Record {
    collection: originals.real_path,
    real_home: home_path?.display() else originals.real_path,
  }

  opened = Session.create(options.session?.path() else session.unused_path(), record)
  homes = Homes {
    throwaway: opened.home(),
    real: [originals.real_path, folder.display(), record.real_home],
    seeded: Set.of(seeds.map(seed => seed.name)),
  }

  program = Program(name, homes)
  code = {
    opened.seed(originals, seeds)
    opened.make_home(seeds)
    program.run(arguments)
  } catch e {
    opened.discard()
    fail e
  }

  say("the session is kept in {opened.path}")
  code
}

fn say(message: Str) { io.print_error("tryhome: {message}") }

fn perform(action: Action) -> u8 {
  match action {
    :run(program, arguments, options) => run(program.setting(), arguments.texts(), options)
    :discard(path) => {
      Session.open(path.path()).discard()
      0
    }
  }
}

fn main() -> u8 {
  action = cli.read<Action>("tryhome") catch e { return cli.report(e) }
  perform(action) catch e {
    (code, message): (u8, Text) = match e {
      NotStarted(problem) => (problem.exit_code, problem.message)
      io.Error(problem) => (2, problem.unquoted())
      error.Error(problem) => (2, "{problem}")
    }

    say(message)
    code
  }
}
