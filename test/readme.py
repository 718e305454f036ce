#!/usr/bin/env python3
# Types the example in README.md into a shell, with the built program, $PROGRAM, as tryhome.
import os, subprocess
from pathlib import Path

readme = (Path(__file__).resolve().parent.parent / "README.md").read_text()
example = readme.split("## An example")[1].split("\n## ")[0].replace("/tmp/demo", str(Path("demo").resolve()))
lines = [line[4:] for line in example.splitlines() if line.startswith("    ")]
commands = [line[2:] for line in lines if line.startswith("$ ")]
assert any(command.startswith("tryhome run") for command in commands)

Path("bin").mkdir()
Path("bin/tryhome").symlink_to(os.environ["PROGRAM"])
done = subprocess.run(
    ["sh", "-ec", "\n".join(commands)],
    env={"HOME": os.getcwd(), "PATH": f"{Path('bin').resolve()}:{os.environ['PATH']}"},
    stdout=subprocess.PIPE, stderr=subprocess.STDOUT, text=True,
)
printed = [line for line in done.stdout.splitlines() if line]
assert done.returncode == 0 and printed == [line for line in lines if not line.startswith("$ ")], done.stdout
