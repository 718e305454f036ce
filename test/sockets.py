#!/usr/bin/env python3
# The built program, $PROGRAM, has to leave a variable's path alone if it leads to a socket or a pipe.
import os, socket
from pathlib import Path
from program import tryhome

real, moved = Path("home/.ssh").resolve(), Path("s/home/.ssh").resolve()
(real / "odd:").mkdir(parents=True)
agent = socket.socket(socket.AF_UNIX)
agent.bind("home/.ssh/agent")
os.mkfifo(real / "pipe")
os.mkfifo(real / "odd:/pipe")
(real / "link").symlink_to("agent")
(real / "stale").symlink_to("gone")
(real / "circle").symlink_to("circle")
(real / "config").write_text("")

# Each variable's value, and what the program gets if that's different.
VARIABLES = {
    "SSH_AUTH_SOCK": [f"{real}/agent"],
    "LINKED": [f"{real}/link"],
    "TOOL_CONFIG": [f"{real}/pipe"],
    "WITH_COLON": [f"{real}/odd:/pipe"],
    "SEVERAL": [f"{real}/config:{real}/agent", f"{moved}/config:{real}/agent"],
    "FOLDER": [f"{real}", f"{moved}"],
    "STALE": [f"{real}/stale", f"{moved}/stale"],
    "CIRCLE": [f"{real}/circle", f"{moved}/circle"],
    "BELOW": [f"{real}/agent/x", f"{moved}/agent/x"],
    "XDG_CACHE_HOME": [f"{real}/pipe", f"{moved}/pipe"],
}

environment = {"HOME": str(real.parent), "PATH": os.environ["PATH"]}
environment |= {name: values[0] for name, values in VARIABLES.items()}
printed = tryhome("run", "-s", ".ssh", "--session", "s", "printenv", *VARIABLES, environment=environment).stdout
assert printed.splitlines() == [values[-1] for values in VARIABLES.values()], printed
