#!/usr/bin/env python3
# Has a program save its home's path in each way that Python can write one, for homes with all sorts
# of names. What the built program, $PROGRAM, merges has to be what it would save in the real home.
import os, subprocess, sys
from pathlib import Path
from program import tryhome

Path("tool.py").write_text(r"""
import json, os, pathlib, urllib.parse
home = pathlib.Path(os.environ["HOME"])
path = str(home / "x")
texts = [json.dumps(path, ensure_ascii=is_ascii) for is_ascii in (False, True)]
texts += [text.replace("/", r"\/") for text in texts]
texts += [path, (home / "x").as_uri(), urllib.parse.quote(path, safe="")]
(home / "paths").write_text("".join(text + "\n" for text in texts), encoding="utf-8")
""")

for name in ["plain", "two words", "café", "ü 😀"]:
    folder = Path(name).resolve()
    home, session = folder / "ann", str(folder / "s")
    home.mkdir(parents=True)
    os.environ["HOME"] = str(home)
    tryhome("run", "--session", session, "--idle-args=-V", sys.executable, "tool.py")
    tryhome("merge", session, "--all")
    merged = (home / "paths").read_bytes()
    subprocess.run([sys.executable, "tool.py"], check=True)
    assert merged == (home / "paths").read_bytes(), merged
