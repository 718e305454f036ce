#!/usr/bin/env python3
# Points the XDG variables at many folders. The built program, $PROGRAM, has to class as churn what's
# in the ones that the tried program was given for state and caches, and nothing else.
import itertools, os, re
from concurrent.futures import ThreadPoolExecutor
from pathlib import Path
from program import tryhome

FOLDERS = [".", ".a", ".a/b", ".ab", ".config", ".config/c"]
Path("tool").write_text(f"""cd; printf '%s\\n' "$XDG_STATE_HOME" "$XDG_CACHE_HOME" "$XDG_CONFIG_HOME"
    for folder in {" ".join(FOLDERS)}; do mkdir -p $folder; echo k=1 > $folder/w; done""")

def check(number, variable, folder, config):
    home, session = Path(f"home{number}").resolve(), f"s{number}"
    home.mkdir()

    def environment(variables):
        paths = {name: os.path.join(home, path) for name, path in variables.items() if path}
        return {"HOME": str(home), "PATH": os.environ["PATH"]} | paths

    variables = {variable: folder, "XDG_CONFIG_HOME": config}
    arguments = ["--session", session, "--idle-args", "-c :", "sh", "tool"]
    printed = tryhome("run", *arguments, environment=environment(variables)).stdout
    *given, given_config = (Path(path).relative_to(Path(session, "home").resolve()) for path in printed.split())
    churning = [path for path in given if not given_config.is_relative_to(path)]
    files = {Path(folder, "w") for folder in FOLDERS}
    churn = {file for file in files if any(file.is_relative_to(path) for path in churning)}

    # Later commands go by what the program was given, and not by their own variables.
    later = {"XDG_STATE_HOME": ".ab", "XDG_CACHE_HOME": ".config", "XDG_CONFIG_HOME": ".a/b"}
    listed = tryhome("list", session, environment=environment({})).stdout.partition("Churn")[2]
    assert set(map(Path, re.findall(r"\d  (\S+):", listed))) == churn, (variables, listed)
    tryhome("merge", session, "--all", environment=environment(later))
    assert {path.relative_to(home) for path in home.rglob("w")} == files - churn, variables

cases = itertools.product(
    ["XDG_STATE_HOME", "XDG_CACHE_HOME"],
    [".", ".a/", ".a/b", ".config", ".config/c", "/elsewhere/.a"],
    [None, ".", ".a", ".a/b", ".ab"],
)
with ThreadPoolExecutor(12) as pool:
    list(pool.map(lambda case: check(case[0], *case[1]), enumerate(cases)))
