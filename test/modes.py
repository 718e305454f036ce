#!/usr/bin/env python3
# Draws the modes of each version of a file, and has the built program, $PROGRAM, merge it.
import os, random, stat
from pathlib import Path
import merging
from program import tryhome

rng = random.Random(1)
os.umask(0o022)

# Only the first five are saved.
KINDS = ["plain", "whole", "unseeded", "link", "hard-link", "mode-alone", "unaccepted", "refused"]
names = {f"d/{kind}{number}.json": kind for kind in KINDS for number in range(30)}

def write(path, text):
    path.parent.mkdir(parents=True, exist_ok=True)
    path.write_text(text)
    path.chmod(0o600 | rng.randrange(0o200))

def mode(*path):
    return stat.S_IMODE(Path(*path).stat().st_mode)

for name, kind in names.items():
    if kind != "unseeded":
        write(Path("repo" if "link" in kind else "mine", name), "[\0]" if kind == "whole" else "{}")
    if "link" in kind:
        (os.symlink if kind == "link" else os.link)(Path("repo", name).resolve(), Path("mine", name))
    text = {"mode-alone": "{}", "refused": '{"token": NaN}'}.get(kind, '{"token": 1}')
    write(Path("theirs", name), text)

Path("theirs/d").chmod(0o700)
Path("tool").write_text('cp -rp theirs/d "$HOME"\n')
tryhome("run", "-f", "mine", "-s", "d", "--session", "s", "--idle-args", "-c :", "sh", "tool")

# The user can change a mode meanwhile too.
for name, kind in names.items():
    if kind == "unseeded" or rng.random() < 0.3:
        write(Path("mine", name), "[\0]" if kind == "whole" else "{}")

before = {name: mode("mine", name) for name in names}
items = [line.split() for line in tryhome("list", "s").stdout.splitlines()[1:]]
assert len(items) == 7 * 30 and not any("mode-alone" in item[1] for item in items)
accepted = [item[0] for item in items if "unaccepted" not in item[1]]
report = tryhome("merge", "s", *accepted, exit_codes=[1]).stdout

restricted = []
for name, kind in sorted(names.items()):
    after = mode("mine", name)
    for permission in (1 << bit for bit in range(12)):
        is_hidden = permission < 0o100 and not mode("theirs", name) & permission
        was_seeded_so = kind != "unseeded" and not mode("s/seeded", name) & permission
        stays = kind not in KINDS[:5] or not is_hidden or was_seeded_so
        assert bool(after & permission) == bool(before[name] & permission and stays), (name, oct(after))

    assert ("token" in merging.original(name)) == (kind in KINDS[:5]), name
    if kind == "hard-link":
        assert mode("repo", name) == before[name] and Path("repo", name).read_text() == "{}", name
    if after != before[name]:
        restricted.append(f"Restricted {name} to mode {after:o}.")

assert [line for line in report.splitlines() if "valid JSON" not in line] == restricted + ["Merged 150 changes."]
assert mode("mine/d") == 0o755
