// Runs the program that's being tried.
import exec
import sockets { SignalQueue }
import system
import tasks
import ./environment { Homes }

pub type Program { name: Setting, variables: List<exec.Variable> }

// The exit codes are a shell's.
pub data NotStarted { exit_code: u8, message: Text }

pub fn Program.new(name: Setting, homes: Homes) -> Program {
  // It has each of the redirections.
  claim any environment.redirections(_, given) returned moved {
    identical(given, homes)
      and every variable, path in moved { variable == "XAUTHORITY" or result.sets(variable, path) }
  }

  inherited = inherited_variables()
  var values = environment.redirections(inherited, homes)

  // Without this, a program with a window would look for its key to the display in the wrong home.
  if inherited.has("DISPLAY")
      and not inherited.has("XAUTHORITY")
      and inherited.get("HOME") is some(home) {
    values["XAUTHORITY"] = "{home}/.Xauthority"
  }

  var lists = environment.moved_lists(inherited, homes)
  lists.retain((variable, _) => not values.has(variable))
  Program { name, variables: for_child(values) + for_child(lists) }
}

pub fn inherited_variables() -> Map<Text, Text> {
  Map.of_pairs(Env.names().filter_map(variable => { (variable, "{try Env.get_any(variable)}") }))
}

fn for_child(values: Map<Text, Text>) -> List<exec.Variable> {
  values.map((variable, value) => exec.Variable { name: system.any_setting(variable), value })
}

spec fn Program.sets(self, variable: Str, path: Str) -> Bool {
  any set in @variables {
    set.name == system.any_setting(variable) and set.value == path
  }
}

fn Program.start(self, arguments: [Text], options: exec.Start) -> exec.Child {
  claim before exec.start(_, start) { identical(start.env, @variables) }

  match take exec.start(exec.any_program(@name, arguments), exec.Start {
    ..options,
    env: @variables,
  }) {
    :started(child) => child
    :failed(:missing) => fail NotStarted { exit_code: 127, message: "{@name}: no such program" }
    :failed(reason) => fail NotStarted { exit_code: 126, message: "{@name}: {reason}" }
    :not_runnable => fail NotStarted { exit_code: 126, message: "{@name} isn't a program" }
  }
}

// How long a program has to save its files, once it has been asked to stop.
const grace = 2s

// Runs the program with nobody at it, until it exits or `time` is up. It gets a terminal of its
// own, since a full-screen program won't start without one. No process of its outlives the run.
pub fn Program.idle(self, arguments: [Text], time: Duration) {
  options = exec.Start {
    input: :terminal,
    output: :terminal,
    error: :terminal,
    rows: 24,
    columns: 80,
    group: :tree(time),
    ends_group: :after(grace),
  }

  child = @start(arguments, options)
  screen = Exec.stream(child, :input) else panic("it has a terminal")
  tasks.cancel_when(
    () => {
      ending = tasks.limit_waits(time, () => exec.wait_for_end(child))
      if ending is :timed_out { _ = exec.stop(child, :term, grace) }
    },
    () => {
      // A program blocks if nobody reads what it draws.
      var drawn = List<u8>()
      while Net.read(screen, edit drawn, 1 << 16) is :ok(_) { drawn.clear() }
      _ = tasks.sleep(forever)
    },
  )
}

// `exit_code` is as a shell would give it. `is_terminated` means that we've been told to exit too.
pub data Ending { exit_code: u8, is_terminated: Bool }

// How often to look for processes that have ended, when there's no way to wait for them.
const poll_time = 100ms

// Runs the real session on the user's own terminal. Nothing of it is still running afterward, so
// the home no longer changes. What it leaves in the background is waited for if it `waits`, since a
// program with a window often returns at once.
pub fn Program.run(self, arguments: [Text], waits: Bool) -> Ending {
  // It only fails if the program didn't start, and so changed nothing.
  claim if fails { Program.start never returned _ }

  options = exec.Start {
    input: :inherit,
    output: :inherit,
    error: :inherit,
    group: :inherit,
    passes_inherited_fds: true,
  }

  orphans = Orphans.adopt()
  sockets.receive_signals([:int, :quit, :term, :hup], signals => {
    var ending = supervise(@start(arguments, options), signals)
    background = orphans else return ending
    if waits and not ending.is_terminated { ending.is_terminated = background.wait(signals) }
    background.stop()
    ending
  })
}

// Ctrl-C is for the program, which gets it from the terminal. A request to exit is passed on.
fn supervise(child: exec.Child, signals: SignalQueue) -> Ending {
  var is_terminated = false
  loop {
    ending = tasks.limit_waits(poll_time, () => exec.wait_for_end(child))
    while signals.next(wait: 0s) is some(signal) {
      if signal is :int | :quit { continue }

      is_terminated = true
      _ = Exec.signal(child, signal, group: false)  // It fails if the program has just exited.
    }

    if ending is not :timed_out {
      return Ending { exit_code: exit_code(ending), is_terminated }
    }

    reap_orphans()
  }
}

// The processes that outlive their parents, and so become our children. `bystanders` were that
// before the session began, as tee is after a shell's `2> >(tee log)`.
type Orphans { bystanders: List<Int> }

fn Orphans.adopt() -> Orphans? {
  if Exec.adopt_orphans() is :done and Exec.adopted() is :ok(bystanders) {
    return Orphans { bystanders }
  }

  Log.line("tryhome: background processes can't be followed on this system")
  none
}

fn Orphans.running(self) -> List<Int> {
  reap_orphans()
  match Exec.adopted() {
    :ok(processes) => processes.filter(process => not @bystanders.has(process))
    :failed(reason) => {
      Log.line("tryhome: background processes can't be listed: {reason}")
      []
    }
  }
}

// Waits until they've all ended, or any signal comes. Returns whether that's a request to exit.
fn Orphans.wait(self, signals: SignalQueue) -> Bool {
  var polls = 0
  while not @running().is_empty() {
    if polls == 1 {
      Log.line("tryhome: waiting for what it left in the background. Ctrl-C stops that and goes on")
    }

    if signals.next(wait: poll_time) is some(signal) { return signal is :term | :hup }

    polls += 1
  }

  false
}

// One that ends may leave orphans in turn. One that has become another user's can't be stopped.
fn Orphans.stop(self) {
  started = Clock.monotonic()
  var asked = Set<Int>()
  while @running() is [first, ..] {
    waited = Clock.monotonic() - started
    if waited > grace * 2 {
      return Log.line("tryhome: process {first} couldn't be stopped")
    }

    for process in @running() {
      if waited > grace {
        _ = Exec.signal_adopted(process, :kill)
      } else if not asked.has(process) {
        asked.add(process)
        _ = Exec.signal_adopted(process, :term)
      }
    }

    _ = tasks.sleep(poll_time)
  }
}

// Until one is reaped, it seems to the program to be running still.
fn reap_orphans() {
  while Exec.reap() is :exited(_, _) | :killed(_, _) {}
}

fn exit_code(ending: exec.StopResult) -> u8 {
  match ending {
    :exited(code) => u8(code)
    :killed(signal) => u8(128 + signal)
    :gone | :timed_out => panic("it has ended, and is waited for once")
  }
}
