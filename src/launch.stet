// Runs the program that's being tried.
import exec
import sockets
import system
import ./environment { Homes }

pub type Program { name: Setting, variables: List<exec.Variable> }

// The exit codes are a shell's.
pub data NotStarted { exit_code: u8, message: Text }

pub fn Program.new(name: Setting, homes: Homes) -> Program {
  inherited =
    Map.of_pairs(Env.names().filter_map(variable => { (variable, "{try Env.get_any(variable)}") }))

  var values = environment.redirections(inherited, homes)

  // Without this, a program with a window would look for its key to the display in the wrong home.
  if inherited.has("DISPLAY")
      and not inherited.has("XAUTHORITY")
      and inherited.get("HOME") is some(home) {
    values["XAUTHORITY"] = "{home}/.Xauthority"
  }

  variables =
    values.map((variable, value) => exec.Variable { name: system.any_setting(variable), value })
  Program { name, variables }
}

fn Program.start(self, arguments: [Text], options: exec.Start) -> exec.Child {
  match take exec.start(exec.any_program(@name, arguments), exec.Start {
    ..options,
    env: @variables,
  }) {
    :started(child) => child
    :failed(:missing) => fail NotStarted { exit_code: 127, message: "{@name}: no such program" }
    :failed(reason) => fail NotStarted { exit_code: 126, message: "{@name}: {reason}" }
    :not_runnable => fail NotStarted { exit_code: 126, message: "{@name} isn't a program" }
  }
}

// Runs the real session on the user's own terminal, and returns its exit code as a shell would.
pub fn Program.run(self, arguments: [Text]) -> u8 {
  options = exec.Start {
    input: :inherit,
    output: :inherit,
    error: :inherit,
    group: :inherit,
    passes_inherited_fds: true,
  }

  // Ctrl-C is for the program, which gets it from the terminal.
  sockets.ignore_signals(
    [:int, :quit],
    () => exit_code(exec.wait_for_end(@start(arguments, options))),
  )
}

fn exit_code(ending: exec.StopResult) -> u8 {
  match ending {
    :exited(code) => u8(code)
    :killed(signal) => u8(128 + signal)
    :gone | :timed_out => panic("it's waited for once, with no time limit")
  }
}
