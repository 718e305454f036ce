#!/usr/bin/env python3
# Takes two small collections of everyday files through the built program, $PROGRAM.
import os
from pathlib import Path
import merging
from program import tryhome

os.umask(0o022)

# Each file's seeded text, the session's, and the merged text if that's different again.
FILES = {
    ".profile": (
        "export PATH=/bin\nexport EDITOR=vi\n",
        "export EDITOR=vi\nexport GOPATH=/go\nexport PATH=$GOPATH/bin:/bin\n",
    ),
    "app.conf": ("size = 1\nwrap = no\n", 'size = 2\nwrap = no\n#include "colors"\n'),
    "b.ini": ("dir=$HOME/x\nsize=1\n", "size=2\ndir=$HOME/x\n", "dir=$HOME/x\nsize=2\n"),
    ".vimrc": ("set nu\nset ts=4\n", "set nu\nset ts=4\nnnoremap W :w\r\n"),
    "dos.vim": ("set nu\nset ts=4\n", "set nu\r\nset ts=8\r\n", "set nu\nset ts=8\n"),
    "settings.json": (
        '{\n  "r": [1],\n  "u": ["a"],\n  "x": 1\n}\n',
        '{\n  "r": [\n    1, // one\n    2,\n  ],\n  "u": ["a", /* new */ "http://b/*c*/,]",],\n  "x": 2,\n}\n',
        '{\n  "r": [\n    1,\n    2\n  ],\n  "u": ["a", "http://b/*c*/,]"],\n  "x": 2\n}\n',
    ),
}

merging.offered({f"c/{name}": (texts[0], texts[1], texts[0]) for name, texts in FILES.items()})
assert tryhome("merge", "s", "--all").stdout == "Merged 10 changes.\n"
for name, texts in FILES.items():
    assert merging.original(f"c/{name}") == texts[-1], name

SEEDED = {".npmrc": "fund=false\n", ".vimrc": "set nu\nnnoremap W :w\n", "key.ini": "k=1\n", "only.ini": "a=1\n"}
Path("other").mkdir()
for name, text in SEEDED.items():
    Path("other", name).write_text(text)
Path("other/key.ini").chmod(0o600)

tryhome("run", "-f", "other", "-s", ".", "--session", "t", "--idle-args", "-c :", "sh", "-c", r"""cd
    echo _authToken=secret >> .npmrc; chmod 600 .npmrc only.ini
    echo k=2 > key.ini; chmod 644 key.ini
    printf 'set nu\nnnoremap W :w\r\n' > .vimrc""")
assert tryhome("list", "t").stdout == """Changes:
   1  .npmrc: _authToken: (nothing) -> secret
   2  .vimrc: line 2: nnoremap W :w -> nnoremap W :w^M
   3  key.ini: k: 1 -> 2
"""
assert tryhome("merge", "t", "--all").stdout == "Restricted .npmrc to mode 600.\nMerged 3 changes.\n"
details = [Path("other", name).stat() for name in SEEDED]
assert [(each.st_mode & 0o777, each.st_size) for each in details] == [(0o600, 29), (0o644, 22), (0o600, 4), (0o644, 4)]
