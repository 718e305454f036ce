// Runs the program that's being tried.
import exec
import sockets
import system
import tasks
import ./environment { Homes }

pub type Program { name: Setting, variables: List<exec.Variable> }

// The exit codes are a shell's.
pub data NotStarted { exit_code: u8, message: Text }

pub fn Program.new(name: Setting, homes: Homes) -> Program {
  inherited =
    Map.of_pairs(Env.names().filter_map(variable => { (variable, "{try Env.get_any(variable)}") }))

  var values = environment.redirections(inherited, homes)

  // Without this, a program with a window would look for its key to the display in the wrong home.
  if inherited.has("DISPLAY")
      and not inherited.has("XAUTHORITY")
      and inherited.get("HOME") is some(home) {
    values["XAUTHORITY"] = "{home}/.Xauthority"
  }

  variables =
    values.map((variable, value) => exec.Variable { name: system.any_setting(variable), value })
  Program { name, variables }
}

fn Program.start(self, arguments: [Text], options: exec.Start) -> exec.Child {
  match take exec.start(exec.any_program(@name, arguments), exec.Start {
    ..options,
    env: @variables,
  }) {
    :started(child) => child
    :failed(:missing) => fail NotStarted { exit_code: 127, message: "{@name}: no such program" }
    :failed(reason) => fail NotStarted { exit_code: 126, message: "{@name}: {reason}" }
    :not_runnable => fail NotStarted { exit_code: 126, message: "{@name} isn't a program" }
  }
}

// How long a program has to save its files, once it has been asked to stop.
const grace = 2s

// Runs the program with nobody at it, until it exits or `time` is up. It gets a terminal of its
// own, since a full-screen program won't start without one. No process of its outlives the run.
pub fn Program.idle(self, arguments: [Text], time: Duration) {
  options = exec.Start {
    input: :terminal,
    output: :terminal,
    error: :terminal,
    rows: 24,
    columns: 80,
    group: :tree(time),
    ends_group: :after(grace),
  }

  child = @start(arguments, options)
  screen = Exec.stream(child, :input) else panic("it has a terminal")
  tasks.cancel_when(
    () => {
      ending = tasks.limit_waits(time, () => exec.wait_for_end(child))
      if ending is :timed_out { _ = exec.stop(child, :term, grace) }
    },
    () => {
      // A program blocks if nobody reads what it draws.
      var drawn = List<u8>()
      while Net.read(screen, edit drawn, 1 << 16) is :ok(_) { drawn.clear() }
      _ = tasks.sleep(forever)
    },
  )
}

// Runs the real session on the user's own terminal, and returns its exit code as a shell would.
pub fn Program.run(self, arguments: [Text]) -> u8 {
  options = exec.Start {
    input: :inherit,
    output: :inherit,
    error: :inherit,
    group: :inherit,
    passes_inherited_fds: true,
  }

  // Ctrl-C is for the program, which gets it from the terminal.
  sockets.ignore_signals(
    [:int, :quit],
    () => exit_code(exec.wait_for_end(@start(arguments, options))),
  )
}

fn exit_code(ending: exec.StopResult) -> u8 {
  match ending {
    :exited(code) => u8(code)
    :killed(signal) => u8(128 + signal)
    :gone | :timed_out => panic("it's waited for once, with no time limit")
  }
}
