// The `run` command, up to the end of the real session.
import cli
import error
import io
import shlex
import sockets
import system
import tasks
import ./collection { Collection, Seed }
import ./environment { Homes, RealHomes }
import ./launch { Ending, Program }
import ./rulebook { Rulebook }
import ./session { Session }

pub data Options {
  from: cli.File?,  // the collection of originals, if it isn't your home folder
  seeds: List<Text>,  // a file or folder of the collection to copy in
  idle_time: IdleTime = 2s,  // how long an idle run lasts, unless it exits sooner
  idle_args: cli.AnyText?,  // arguments for the idle runs, which otherwise get none
  session: cli.File?,  // make the session here, and not in the temporary folder
  no_wait: Bool,  // stop what the program leaves in the background, and don't wait for it
  keep: Bool,  // keep the session, even if nothing is left to decide
  backup: Bool,  // save each original as NAME.orig before changing or removing it
}

type IdleTime = Duration where it > 0s, "has to be more than 0s"

pub Options is cli.Cli {
  from as "-f --from FOLDER",
  seeds as "-s --seed PATH",
  idle_args as "--idle-args WORDS",
  session as "--session FOLDER"
}

// Returns the session, and how the program ended. If the program never gets to its real session,
// nothing is left behind.
pub fn run(name: Setting, arguments: [Text], options: Options) -> (Session, Ending) {
  // Once the real session has run, nothing here removes it, and it's synced.
  claim before Session.discard(_) { Program.run never returned _ }
  claim after Program.run(_, _, _) returned _ { Session.sync called }

  // Nothing is started unless the user's rules can be read.
  claim before Program.new(_, _) { Rulebook.load returned _ }

  // The home that the program is given is this session's.
  claim before Program.new(_, homes) {
    any Session.create(_, _, _, _) returned made { homes.throwaway == made.record.throwaway_home }
  }

  idle_arguments = shlex.split(options.idle_args?.text() else "")
    else fail error.other("--idle-args has a quote that isn't closed")
  real_home = home_folder()
  folder =
    options.from?.path() else real_home else fail error.other("HOME isn't set, so pass --from")
  originals = Collection.open(folder)
  _ = Rulebook.load(originals)  // A mistake in them is better found before the session than after.
  seeds = originals.seeds(options.seeds)
  chosen = Set.of(options.seeds.map(choice => originals.name_of(choice)))
  real = RealHomes {
    collection: [originals.real_path, folder.display()],
    home: real_home?.display() else originals.real_path,
  }

  path = options.session?.path() else session.unused_path()
  inherited = launch.inherited_variables()
  state_folders = environment.state_folders(inherited, real)
  opened = Session.create(path, originals, real.home, state_folders)
  program = Program(name, Homes {
    throwaway: opened.record.throwaway_home,
    real,
    chosen,
    seeded: Set.of(seeds.map(seed => seed.name)),
    channels: Set.of(real.paths_in(inherited).filter(held => is_channel(held))),
  })

  ending = {
    (_, signal) = sockets.until_signal([:int, :term, :hup], 10s, () => {
      opened.seed(originals, seeds)
      run_idle(opened, seeds, program, idle_arguments, options.idle_time)
      opened.make_home(seeds)
    })

    if signal is not none { fail error.other("interrupted") }

    Log.line("tryhome: starting {name} in {opened.record.throwaway_home}")
    program.run(arguments, waits: not options.no_wait)
  } catch e {
    opened.discard()
    fail e
  }

  // The changes can still be reviewed if this fails.
  opened.sync() catch e {
    Log.line("tryhome: the session may not survive a power cut: {e}")
  }

  (opened, ending)
}

fn home_folder() -> Path? {
  home = try Env.get("HOME")
  if home.is_empty() { none } else { "{home}" }
}

// Whether a path leads to a socket or a pipe. One that we can't look at may be an original, so it's
// safer moved.
fn is_channel(path: Str) -> Bool {
  stat = io.stat(system.any_path(path)) catch _ { return false }
  stat?.kind is some(:socket | :pipe)
}

// Each run starts from the same files, so an id that the program makes up differs between them.
fn run_idle(opened: Session, seeds: [Seed], program: Program, arguments: [Text], time: Duration) {
  Log.line("tryhome: two idle runs, to see what changes by itself")
  opened.make_home(seeds)
  program.idle(arguments, time)
  opened.set_home_aside(:first_idle)

  _ = tasks.sleep(1s)  // So does a time that it saves in whole seconds.

  opened.make_home(seeds)
  program.idle(arguments, time)
  opened.set_home_aside(:second_idle)
}
