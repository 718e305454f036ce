#!/usr/bin/env python3
# Takes a collection with rules of its own through the built program, $PROGRAM.
from pathlib import Path
from program import tryhome

RULES = """# mine
churn c/edrc: [Window] *
offer c/edrc: [Window] font

churn c/undo
churn c/*.js: pref("last", *
offer c/t.ini
churn c/history: *"""

def prefs(last, zoom):
    return f'pref("last", {last});\npref("mid", 1);\npref("zoom", {zoom});\n'

# Each file's seeded text, the session's, and the merged text.
FILES = {
    "edrc": (
        "[General]\ntheme=light\nday=mon\n[Window]\nwidth=800\nfont=a\n",
        "[General]\ntheme=dark\nday=tue\nlastDir=/b\n[Window]\nwidth=1013\nfont=b\n",
        "[General]\ntheme=dark\nday=tue\n[Window]\nwidth=800\nfont=b\n",
    ),
    "history": ("size=1\n", "size=2\n", "size=2\n"),
    "prefs.js": (prefs(1, 1), prefs(2, 2), prefs(1, 2)),
    "s.json": ('{"*.md": 1, "a.md": 1}\n', '{"*.md": 2, "a.md": 2}\n', '{"*.md": 1, "a.md": 2}\n'),
    "sub/p.js": (None, 'pref("last", 3);\n', None),
    "t.ini": ("# keep\nx=1\n", "x = 1\n", "# keep\nx=1\n"),
    "undo/deep/a": (None, "n=1\n", None),
    "undone": (None, "n=1\n", "n=1\n"),
}

for name, texts in FILES.items():
    for folder, text in zip(["mine/c", "real"], texts):
        if text is not None:
            Path(folder, name).parent.mkdir(parents=True, exist_ok=True)
            Path(folder, name).write_text(text)

Path("idle.sh").write_text('sed -i s/day=mon/day=tue/ "$HOME/c/edrc"\n')
Path("real.sh").write_text('cp -r real/. "$HOME/c"\n')
rules = Path("mine/.tryhome-rules")
rules.write_text(RULES)

assert "(your rule on line 2)" in tryhome("run --from mine --seed c --session s --idle-args idle.sh sh real.sh").stderr
assert tryhome("list s").stdout == """Changes:
   1  c/edrc: [General] theme: light -> dark
   3  c/edrc: [General] lastDir: (nothing) -> /b
   5  c/edrc: [Window] font: a -> b
   8  c/prefs.js: line 3: pref("zoom", 1); -> pref("zoom", 2);
   9  c/s.json: *.md: 1 -> 2
  10  c/s.json: a.md: 1 -> 2
  11  c/sub/p.js: at the start: (nothing) -> pref("last", 3);
  14  c/undone: n: (nothing) -> 1

Churn, which is only merged if you ask for it by number:
   2  c/edrc: [General] day: mon -> tue (the idle runs did the same)
   4  c/edrc: [Window] width: 800 -> 1013 (your rule on line 2)
   6  c/history: file changed, now 7 bytes (a cache, a log or a history)
   7  c/prefs.js: line 1: pref("last", 1); -> pref("last", 2); (your rule on line 6)
  12  c/t.ini: file changed, now 6 bytes (only comments or layout changed)
  13  c/undo/deep/a: n: (nothing) -> 1 (your rule on line 5)
"""
assert "the session is kept" in tryhome("review s", answers="n\nc\nn\nn\nn\nn\nf\nq\n").stderr
assert tryhome("mark s churn 9 3").stdout == "Added: churn c/s.json: \\*.md\n"
assert tryhome("mark s offer 6 2 5").stdout == "Added: offer c/edrc: [General] day\nAdded: offer c/history\n"
assert tryhome("merge s --all").stdout == "Merged 7 changes.\n"
assert rules.read_text() == RULES + r"""
churn c/edrc: [General] lastDir
churn c/sub/p.js
churn c/s.json: \*.md
offer c/edrc: [General] day
offer c/history
"""
for name, texts in FILES.items():
    path = Path("mine/c", name)
    assert (path.read_text() if path.exists() else None) == texts[2], name

# Like any original, the rules are changed through a link, and keep their mode.
linked = rules.rename("linked-rules")
linked.chmod(0o600)
rules.symlink_to("../linked-rules")
tryhome("mark s churn --file 14")
assert rules.is_symlink() and linked.stat().st_mode & 0o777 == 0o600
assert linked.read_text().endswith("offer c/history\nchurn c/undone\n")

rules.write_text("churn a\nignore b\n")
refused = tryhome("run --from mine --session s echo started", exit_codes=[2])
assert refused.stdout == "" and ".tryhome-rules:2" in refused.stderr
