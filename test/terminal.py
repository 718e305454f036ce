#!/usr/bin/env python3
# Tries the built program, $PROGRAM, on a real terminal: signals, background processes and questions.
import os
import pathlib
import pty
import select
import signal
import time

home = pathlib.Path("home").resolve()
home.mkdir()
rc = home / ".rc"


class Run:
    def __init__(self, session, script, *options):
        rc.write_text("a = 1\n")
        self.unread = ""
        self.pid, self.terminal = pty.fork()
        if self.pid == 0:
            for number in (signal.SIGINT, signal.SIGQUIT):
                signal.signal(number, signal.SIG_DFL)
            arguments = ["-s", ".rc", "--session", session, "--idle-args", "-c :", *options]
            os.execve(
                os.environ["PROGRAM"],
                ["tryhome", "run", *arguments, "sh", "-c", script],
                {"HOME": str(home), "PATH": os.environ["PATH"]},
            )

    def expect(self, text):
        deadline = time.monotonic() + 60
        while text not in self.unread:
            assert time.monotonic() < deadline, f"expected {text!r}, but got {self.unread!r}"
            if select.select([self.terminal], [], [], 1)[0]:
                self.unread += os.read(self.terminal, 4096).decode()
        self.unread = self.unread.split(text, 1)[1]

    def answer(self, prompt, keys):
        self.expect(prompt)
        os.write(self.terminal, keys.encode())

    def exit_code(self):
        return os.waitstatus_to_exitcode(os.waitpid(self.pid, 0)[1])


def saving_at(signal_name):
    return f"trap 'echo a=2 > ~/.rc; exit 3' {signal_name}; echo ready; while :; do sleep 0.1; done"


# Ctrl-C goes to the program, and the review follows.
run = Run("interrupted", saving_at("INT"))
run.answer("ready", "\x03")
run.answer("Merge it?", "y\n")
assert run.exit_code() == 3
assert rc.read_text() == "a = 2\n" and not os.path.exists("interrupted")

# A request to exit is passed on, and the session is kept with no questions.
run = Run("terminated", saving_at("TERM"))
run.expect("ready")
os.kill(run.pid, signal.SIGTERM)
run.expect("the session is kept")
assert run.exit_code() == 3
assert rc.read_text() == "a = 1\n" and open("terminated/home/.rc").read() == "a=2\n"

# What a background process saves after the program has exited is offered. Ctrl-C at a question
# merges nothing, and keeps the session.
run = Run("forked", "setsid sh -c 'sleep 1; echo a=3 > ~/.rc' &")
run.expect("a: 1 -> 3")
run.answer("Merge it?", "\x03")
assert run.exit_code() == -signal.SIGINT
assert rc.read_text() == "a = 1\n" and os.path.exists("forked")

# One that never ends is stopped by Ctrl-C, or at once with --no-wait, and has time to save.
daemon = f'setsid sh -c "{saving_at("TERM")}" & read line'
for options in ([], ["--no-wait"]):
    run = Run("daemon", daemon, *options)
    run.answer("ready", "\n")
    if not options:
        run.answer("waiting for", "\x03")
    run.answer("Merge it?", "y\n")
    assert run.exit_code() == 0
    assert rc.read_text() == "a = 2\n"

# What was typed for the program and left unread answers nothing, even if it has no Enter yet.
run = Run("ahead", "echo ready; read line; echo a=2 > ~/.rc")
run.answer("ready", "y\ny\ny")
run.answer("Merge it?", "\nn\n")
assert run.exit_code() == 0
assert rc.read_text() == "a = 1\n"

# Ctrl-C saves no marks.
run = Run("marked", "printf 'a=2\\nb=2\\n' > ~/.rc")
run.answer("Merge it?", "c\n")
run.answer("Merge it?", "\x03")
assert run.exit_code() == -signal.SIGINT
assert not (home / ".tryhome-rules").exists() and os.path.exists("marked")
