#!/usr/bin/env python3
# Has the built program, $PROGRAM, meet files and folders that it really may not read or write.
import ctypes, os, subprocess
from pathlib import Path
from program import skip, tryhome

# Root ignores modes by two capabilities, so the programs that this script starts go without them.
# For any other user these calls fail, and aren't needed.
PR_CAPBSET_DROP, CAP_DAC_OVERRIDE, CAP_DAC_READ_SEARCH = 24, 1, 2
for capability in (CAP_DAC_OVERRIDE, CAP_DAC_READ_SEARCH):
    ctypes.CDLL(None).prctl(PR_CAPBSET_DROP, capability, 0, 0, 0)

Path("locked").touch(0)
if subprocess.run(["cat", "locked"], capture_output=True).returncode == 0:
    skip("modes can't be made to deny anything here")

home, session = Path("home").resolve(), Path("s")
environment = {"HOME": str(home), "PATH": os.environ["PATH"]}

def report_of(code, *arguments, answers=""):
    done = tryhome(*arguments, answers=answers, exit_codes=[code], environment=environment)
    return done.stdout + done.stderr

def run(code, script):
    return report_of(code, "run", "-s", ".", "--session", "s", "--idle-args", "-c :", "sh", "-c", f"cd; {script}")

def originals():
    return {str(path.relative_to(home)): path.read_text() for path in home.rglob("*") if path.is_file()}

def set_modes(modes):
    for name, mode in modes.items():
        (home / name).chmod(mode)

before = {name: "k = 1\n" for name in ["free", "fixed", "hidden", "shut/a", "shut/gone", "dark/a"]}
for name, text in before.items():
    (home / name).parent.mkdir(parents=True, exist_ok=True)
    (home / name).write_text(text)

# What's read-only is seeded as a copy that the program can write, with no way back to the original.
set_modes({"fixed": 0o444, "shut": 0o555})
run(0, """set -e; [ -z "$(find . -type l -o -type f -links +1)" ]
    rm shut/gone; mkdir shut/sub
    for name in free fixed hidden shut/a shut/new shut/sub/new dark/a; do echo k=2 > $name; done""")
assert originals() == before

# Each original that can't be written or read is named and left as it was, with nothing beside it.
# The others are merged, and the session is kept.
for command, answers in [(["merge", "s", "--all"], ""), (["review", "s"], "a\n")]:
    set_modes({"hidden": 0, "dark": 0})
    report = report_of(1, *command, answers=answers)
    set_modes({"hidden": 0o644, "dark": 0o755})
    for name in ["fixed", "shut/a", "shut/gone", "shut/new", "shut/sub/new"]:
        assert f"Couldn't merge into {name}: access is denied." in report, report
    for name in ["hidden", "dark/a"]:
        assert f"{name}: k: 1 -> 2, but the original can't be read" in report, report
    assert originals() == before | {"free": "k = 2\n"}
    assert (home / "fixed").stat().st_mode & 0o777 == 0o444 and not (home / "shut/sub").exists()

# Once they can be, nothing has been lost.
set_modes({"fixed": 0o644, "shut": 0o755})
assert "Merged 7 changes." in report_of(0, "review", "s", answers="a\n")
after = {name: "k = 2\n" for name in before if name != "shut/gone"}
after |= {"shut/new": "k=2\n", "shut/sub/new": "k=2\n"}
assert originals() == after and not session.exists()

# What the program left unreadable may have changes, so the session is kept until they can be seen.
for name, mode in [("shut/a", "0"), ("shut", "0"), ("shut", "600")]:
    assert f"{name}: it can't be read" in run(0, f"echo k=3 > shut/a; chmod {mode} {name}")
    report_of(0, "review", "s")
    (session / "home" / name).chmod(0o700)
    assert "shut/a: k: 2 -> 3" in report_of(0, "list", "s")

    # It can be discarded all the same.
    (session / "home" / name).chmod(0)
    report_of(0, "discard", "s")
    assert originals() == after and not session.exists()

# A run that can't copy an original, or make its session, never starts and leaves nothing behind.
set_modes({"hidden": 0})
assert "hidden: access is denied" in run(2, "echo started")
set_modes({"hidden": 0o644, "shut": 0o555})
assert "access is denied" in report_of(2, "run", "--session", str(home / "shut/s"), "true")
set_modes({"shut": 0o755})
assert originals() == after and not session.exists()

# A folder needn't be readable for a merge below it to be saved, and reported so.
for name, mode, path in [("dark", 0o300, "dark/a"), ("shut", 0o100, "shut/sub/new")]:
    run(0, f"echo k=4 > {path}")
    set_modes({name: mode})
    report = report_of(0, "review", "s", answers="y\n")
    set_modes({name: 0o755})
    assert "Merged 1 change." in report and "4" in originals()[path] and not session.exists()

# A file has a copy only if it's merged. A link may lead out of a read-only folder, or into one.
(home / "shut/out").symlink_to("../free")
(home / "in").symlink_to("shut/a")
before = originals()
run(0, "rm hidden; for name in dark/a fixed in shut/out; do echo k=5 > $name; done")
set_modes({"dark": 0o300, "fixed": 0o444, "hidden": 0o444, "shut": 0o555})
report = report_of(1, "review", "s", "--backup", answers="a\n")
set_modes({"dark": 0o755, "shut": 0o755})
assert report.count("Couldn't merge into") == 4 and report.count("Saved") == 1, report
before["hidden.orig"] = before.pop("hidden")
assert originals() == before and (home / "hidden.orig").stat().st_mode & 0o777 == 0o444
