#!/usr/bin/env python3
# Has Python's TOML reader judge what the built program, $PROGRAM, merges. Takes a seed and a number
# of files, to search further by hand.
import random, sys
import merging
from program import skip

def load(text):
    try:
        return merging.meaning(tomllib.loads(text))
    except ValueError:
        return None

def loads(text):
    return load(text) is not None

try:
    import tomllib
    assert not loads("a = {b = 1,}")
except (ImportError, AssertionError):
    skip("this Python has no reader for TOML 1.0")

seed, count = map(int, sys.argv[1:] or (1, 600))
rng = random.Random(seed)

VALUES = [
    "1", "-0", "+1_000", "0xA_f", "0o17", "0b10", "1.5e-3", "6E0_2", "-inf", "nan", "true", "false",
    "2024-02-29", "07:32:00.5", "1979-05-27T07:32:00Z", "1979-05-27 23:59:00-07:30", "''", "'\\'",
    '"\\t\\u00e9\\U0001F600"', '"""\na\\\n  b"""""', "'''a\n''b'''", "[]", "[\n1,  # one\n[2],\n]",
    "{}", "{a = 1, b.c = 2}", "[{a = 1, b = {}}]",
]
DAMAGE = list("\"'\\#=,.[]{}_+-:019aeTx \t\r\n\x01\x7fé") + [""] * 9

def line():
    name = ".".join(rng.choice(["a", "b", "c", "'a'"]) for _ in range(rng.choice([1, 1, 2, 3])))
    return rng.choice([f"[{name}]", f"[[{name}]]"] + [f"{name} = {rng.choice(VALUES)}"] * 3) + "\n"

def edited(text, edits):
    """Adds or removes lines, keeping the text valid."""
    for _ in range(edits):
        lines = text.splitlines(keepends=True)
        at = rng.randrange(len(lines) + 1)
        lines[at:at + rng.choice([0, 0, 1])] = rng.choice([[], [line()], [line()]])
        text = "".join(lines) if loads("".join(lines)) else text
    return text

def damaged(text):
    if rng.random() < 0.3:
        return text + line() + line()
    at = rng.randrange(len(text) + 1)
    return text[:at] + rng.choice(DAMAGE) + text[at + rng.randrange(2):]

# The seeded text, the session's and the original's. A file in .cache is taken whole.
files = {}
for number in range(count):
    seeded = edited("", 10)
    files[f".cache/{number}.toml"] = ("z = 0\n", damaged(edited("", 4)), "z = 0\n")
    files[f"c/{number}.toml"] = (seeded, edited(seeded, 6), edited(seeded, rng.choice([0, 3])))
    files[f"slips/{number}.toml"] = (seeded, merging.slipped(rng, seeded, DAMAGE, load), seeded)

merging.check_loading(rng, files, load)
