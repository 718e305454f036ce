#!/usr/bin/env python3
# Takes one session with every kind of item through the built program, $PROGRAM, and checks what each
# command answers.
import os
from pathlib import Path
from program import tryhome

for name, text in {
    ".ssh/config": "Host a\n  User a\nHost b\n  User b\n",
    ".ssh/new": "Host a\n  User ann lee\n",
    "c/a.ini": "[ui]\ntheme = light\nsize = 10  # mine\nfont = a\n",
    "c/b.ini": "k=1\n",
    "c/d.toml": "a = 1\nb = 2\n",
}.items():
    Path("mine", name).parent.mkdir(parents=True, exist_ok=True)
    Path("mine", name).write_text(text)

Path("idle.sh").write_text(":\n")
Path("real.sh").write_text(r"""
# The user's edits to the originals.
sed -i 's/light/sepia/;s/font = a/font = b/' mine/c/a.ini
rm mine/c/b.ini
sed -i '1s/$/ # keep/' mine/c/d.toml
sed -i 3,4d mine/.ssh/config

# The session's.
cd "$HOME"
mkdir -p .cache/x
for n in 1 2 3 4; do echo $n > .cache/x/$n; done
sed -i 's/User b/User c/' .ssh/config
printf 'Host a\n  Port 1\nHost b\n  User ann lee b\n' > .ssh/new
sed -i 's/light/dark/;s/10/12/;s/font = a/font = b/' c/a.ini
echo k=2 > c/b.ini
sed -i 1d c/d.toml
printf 'a\000b\n' > c/db
ln -s c/a.ini l
exit 3
""")

done = tryhome("run --from mine -s .ssh -s c --session s --idle-args idle.sh sh real.sh", exit_codes=[3])
assert done.stdout == "" and "the session is kept" in done.stderr
assert tryhome("list s").stdout == """Changes:
   6  .ssh/new: after line 1
        was | (nothing)
        now |   Port 1
        now | Host b
   7  .ssh/new: line 2:   User ann lee ->   User ann lee b
   9  c/a.ini: [ui] size: 10 -> 12
  13  c/db: new file of 4 bytes

Conflicts:
   5  .ssh/config: line 4:   User b ->   User c, but the original has (nothing)
   8  c/a.ini: [ui] theme: light -> dark, but the original has sepia
  11  c/b.ini: k: 1 -> 2, but the original was removed
  12  c/d.toml: a: 1 -> (nothing), but the original has # keep

Already in the originals:
  10  c/a.ini: [ui] font: a -> b

Churn, which is only merged if you ask for it by number:
 1-4  .cache/: 4 files (list --verbose names them)

Not compared:
      l: it's a link
"""

done = tryhome("merge s 9 14", exit_codes=[2])
assert done.stdout == "" and "there's no item 14" in done.stderr
assert tryhome("merge s 5 7 8 10 11 --overwrite", exit_codes=[1]).stdout == """Not merged:
  11  c/b.ini: k: 1 -> 2, but the original was removed
Couldn't merge into .ssh/config: part of a block that you removed would come back.
Couldn't merge into .ssh/new: part of an added block would be left out. Also name 6.
Merged 1 change.
"""

done = tryhome("review s", answers="a\nn\nn\n2\n")
assert done.stdout == "" and "Merged 5 changes." in done.stderr
assert tryhome("discard s").stdout == ""

done = tryhome("run --from mine --session s no-such-program", exit_codes=[127])
assert done.stdout == "" and "no such program" in done.stderr
done = tryhome("run --from mine --session s --idle-args idle.sh sh idle.sh")
assert done.stdout == "" and "Nothing changed." in done.stderr

assert {os.path.relpath(path, "mine"): path.read_text() for path in Path("mine").rglob("*") if not path.is_dir()} == {
    ".cache/x/2": "2\n",
    ".ssh/config": "Host a\n  User a\n",
    ".ssh/new": "Host a\n  Port 1\nHost b\n  User ann lee b\n",
    "c/a.ini": "[ui]\ntheme = dark\nsize = 12  # mine\nfont = b\n",
    "c/d.toml": "a = 1 # keep\nb = 2\n",
    "c/db": "a\0b\n",
}
