#!/usr/bin/env python3
# Has the built program, $PROGRAM, save copies of what it merges into.
import os, random, shutil
from pathlib import Path
from program import tryhome

def write(path, contents):
    path.parent.mkdir(parents=True, exist_ok=True)
    path.write_bytes(contents)

def files_in(folder):
    return {str(path.relative_to(folder)): path.read_bytes() for path in Path(folder).rglob("*") if path.is_file()}

def run(session):
    """Leaves a session whose folder c has just what's in real/."""
    Path("tool").write_text('rm -r "$HOME/c"; cp -rp real "$HOME/c"\n')
    done = tryhome(f"run --backup --from mine --seed c --session {session} --idle-args /dev/null sh tool")
    assert done.stdout == "" and "the session is kept" in done.stderr
    shutil.rmtree("real")

os.umask(0o022)

# Each file's seeded text, and the session's.
for name, texts in {
    "a.ini": (b"# mine\nx = 1\ny = 1\nz = 1\n", b"x = 2\ny = 2\nz = 2\n"),
    "b.ini": (b"n=1\n", b"n=2\n"),
    "gone": (b"g=1\n", None),
    "new.ini": (None, b"k=1\n"),
    "r.ini": (b"v=1\nw=1\n", b"v=2\nw=2\n"),
}.items():
    for folder, text in zip(["mine/c", "real"], texts):
        if text is not None:
            write(Path(folder, name), text)

run("s")
assert tryhome("merge s 4").stdout == "Merged 1 change.\n"
assert tryhome("merge s 6 5 2 1 --backup").stdout == "Saved c/a.ini.orig.\nSaved c/gone.orig.\nMerged 4 changes.\n"
assert tryhome("merge s 4 --backup").stdout == "Merged 0 changes.\n"
review = tryhome("review s --backup", answers="c\ny\nq\n")
assert review.stdout == "" and "Saved c/r.ini.orig." in review.stderr

# A later merge doesn't replace an earlier one's copy.
assert "c/r.ini.orig can't be saved" in tryhome("merge s --all --backup", exit_codes=[1]).stdout
assert files_in("mine") == {
    ".tryhome-rules": b"churn c/a.ini: z\n",
    "c/a.ini": b"# mine\nx = 2\ny = 2\nz = 1\n",
    "c/a.ini.orig": b"# mine\nx = 1\ny = 1\nz = 1\n",
    "c/b.ini": b"n=2\n",
    "c/gone.orig": b"g=1\n",
    "c/new.ini": b"k=1\n",
    "c/r.ini": b"v=2\nw=1\n",
    "c/r.ini.orig": b"v=1\nw=1\n",
}

# Draws the bytes and modes of files and links, which the session changes or removes.
shutil.rmtree("mine")
Path("mine/c").mkdir(parents=True)
rng, expected = random.Random(1), {}
for name in map(str, range(100, 300)):
    is_link, is_removed = rng.random() < 0.5, rng.random() < 0.3
    contents, mode = rng.randbytes(rng.choice([0, 9, 200_000])), 0o600 | rng.randrange(0o200)
    original = Path("repo" if is_link else "mine/c", name)
    write(original, contents)
    original.chmod(mode)
    if is_link:
        Path("mine/c", name).symlink_to(original.resolve())
    if not is_removed:
        session_mode = 0o600 | rng.randrange(0o200)
        write(Path("real", name), b"\0new")
        Path("real", name).chmod(session_mode)
        mode &= session_mode | 0o722  # The owner keeps all, and the umask took 022 before the program could.
    expected[f"c/{name}.orig"] = (contents, 0o100000 | mode)

# This one's name has no room for more.
long_name = "n" * 253
write(Path("mine/c", long_name), b"n=1\n")
write(Path("real", long_name), b"n=2\n")

run("t")
os.umask(0o077)
refusal, *report = tryhome("merge t --all --backup", exit_codes=[1]).stdout.splitlines()
assert refusal.startswith(f"Couldn't merge into c/{long_name}: ")
assert report[-201:] == [f"Saved {name}." for name in expected] + ["Merged 200 changes."]
after = files_in("mine")
assert after[f"c/{long_name}"] == b"n=1\n"
assert {name: (after[name], Path("mine", name).lstat().st_mode) for name in after if "." in name} == expected
assert not any("." in name for name in files_in("repo"))
