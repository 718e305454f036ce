#!/usr/bin/env python3
# Has Python's JSON reader judge what the built program, $PROGRAM, merges. Takes a seed and a number
# of files, to search further by hand.
import json, random, sys
import merging

seed, count = map(int, sys.argv[1:] or (1, 400))
rng = random.Random(seed)

def not_json(word):
    raise ValueError(word)

def load(text):
    try:
        return merging.meaning(json.loads(text.removeprefix("\ufeff"), parse_constant=not_json))
    except ValueError:
        return None

def repeats_name(text):
    objects = []
    json.loads(text.removeprefix("\ufeff"), object_pairs_hook=objects.append)
    return any(len(dict(pairs)) < len(pairs) for pairs in objects)

SCALARS = ["1", "-0.5e3", "true", "null", '""', '"a/é"', '"a\\/\\u00e9"', '"// ,}"', '"\\\\"', '"\\ud800"']
DAMAGE = list('"\\/*,:[]{}.-01ab \t\r\n\x01') + ["NaN", "/**/", "//", ',"a":{}'] + [""] * 9

def value(depth=0):
    """With so few names, an object often repeats one, and may then be compared by lines."""
    def space():
        return rng.choice(["", " ", "\n", "\n  "])

    kind = rng.choice("{{{[" if depth == 0 else "{{[..." if depth < 3 else ".")
    if kind == ".":
        return rng.choice(SCALARS)
    parts = [value(depth + 1) for _ in range(rng.randrange(4))]
    if kind == "{":
        parts = [f'"{rng.choice("abcde")}":{space()}{part}' for part in parts]
    return kind + ",".join(space() + part + space() for part in parts) + {"{": "}", "[": "]"}[kind]

def damaged(text):
    return merging.slipped(rng, text, DAMAGE, lambda _: True)

# The seeded text, the session's and the original's. A file in .cache is taken whole, and one with no
# extension is only known for JSON by its text.
files = {}
for number in range(count):
    seeded = rng.choice(["", "", "\ufeff"]) + value()
    session = rng.choice([value(), damaged(seeded)])
    files[f".cache/{number}.json"] = (seeded, damaged(value()), seeded)
    files[f"c/{number}.json"] = (seeded, session, rng.choice([seeded, value()]))
    files[f"c/{number}"] = (f'{{"t": {value()}}}', damaged(f'{{"t": {value()}}}'), f'{{"t": {value()}}}')
    files[f"slips/{number}.json"] = (seeded, merging.slipped(rng, seeded, DAMAGE, load), seeded)

# Only the first of two members with one name can be made to lose its comma.
merging.check_loading(rng, files, load, may_refuse_slip=repeats_name)
