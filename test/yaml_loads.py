#!/usr/bin/env python3
# Has PyYAML judge what the built program, $PROGRAM, offers and merges. Takes a seed and a number of
# files, to search further by hand.
import copy, random, re, sys
import merging
from merging import meaning
from program import skip

try:
    import yaml
except ImportError:
    skip("this Python has no PyYAML")

seed, count = map(int, sys.argv[1:] or (1, 500))
rng = random.Random(seed)

SCALARS = [
    1, 10, 1.0, True, None, "1", "true", "no", "~", "", "a", "a b", "a  b", "a, b", "a: b", "a #b",
    "- a", "it's", 'a"b', "a\\n", "é", " a", "a\n", "a\nb", "a\n\n b\n", "a\n# b\n", "a \nb\n\n",
    "word " * 9 + "end",
]
DAMAGE = list("\"'\\#:,-[]{}|>+!&*1a   \t\n\n") + ["\n  ", " #", ": ", "- "] + [""] * 9

def value(depth=0):
    kind = rng.randrange(8) if depth < 2 else 7
    if kind == 0:
        return [value(depth + 1) for _ in range(rng.randrange(3))]
    if kind == 1 and depth > 0:
        return {name: value(depth + 1) for name in rng.sample("wxz", rng.randrange(3))}
    return rng.choice(SCALARS)

PATHS = [("a",), ("b",), ("g", "c"), ("g", "d"), ("g", "h", "e"), ("i", "f")]

def edited(settings, chance):
    """Settings go by their paths. Each group has one that stays, so it never comes or goes."""
    chosen = {path: value() for path in PATHS if rng.random() < chance}
    gone = {path for path in chosen if rng.random() < 0.3}
    return {path: held for path, held in (settings | chosen).items() if path not in gone}

def nested(settings):
    top = {"k": 0, "g": {"k": 0, "h": {"k": 0}}, "i": {"k": 0}}
    for path, held in settings.items():
        group = top
        for name in path[:-1]:
            group = group[name]
        group[path[-1]] = copy.deepcopy(held)
    return top

def written(data):
    """Has PyYAML write them, with a style drawn for each part."""
    def restyle(node, is_group):
        if isinstance(node, yaml.ScalarNode):
            node.style = rng.choice([None, None, "'", '"', "|", ">"]) if node.tag.endswith("str") else None
            return
        node.flow_style = not is_group and rng.random() < 0.5
        if isinstance(node, yaml.MappingNode):
            rng.shuffle(node.value)
            for name, member in node.value:
                name.style = rng.choice([None, None, None, "'", '"'])
                restyle(member, name.value in "ghi")
        else:
            for item in node.value:
                restyle(item, False)

    node = yaml.representer.SafeRepresenter().represent_data(data)
    restyle(node, True)
    options = dict(indent=rng.choice([2, 4]), width=rng.choice([30, 80]), allow_unicode=rng.random() < 0.5)
    text = yaml.serialize(node, **options).removesuffix("...\n")
    return re.sub(r"(?m)\bk(\W*: 0)$", rng.choice([r"k\1", r"k\1  # mine", "k\\1\n\n# mine"]), text)

def load(text):
    try:
        return meaning(yaml.safe_load(text))
    except (yaml.YAMLError, ValueError, RecursionError):
        return None

def damaged(text):
    changed = merging.slipped(rng, text, DAMAGE, load)
    return changed.removesuffix("\n") if rng.random() < 0.05 and load(changed[:-1]) else changed

# The files in parts/ have some of their changes merged, into an original that's been edited too.
# Those in slips/ have them all merged, apart from what's passed off as layout.
files, models = {}, {}
for number in range(count):
    seeded = edited({}, 0.9)
    models[f"parts/{number}.yml"] = versions = (seeded, edited(seeded, 0.4), edited(seeded, 0.2))
    files[f"parts/{number}.yml"] = tuple(written(nested(settings)) for settings in versions)
    for slip in range(4):
        text = written(rng.choice([{"a": value()}, {"g": {"a": value()}, "b": value()}]))
        for _ in range(slip):
            text = damaged(text)
        files[f"slips/{number}-{slip}.yml"] = (text, damaged(text), text)

items = merging.without_layout(merging.offered(files))
accepted = [item for item in items if item[1] not in models or rng.random() < 0.7]
refusals = merging.merge([number for number, _, _ in accepted])

def paths_by_file(items):
    paths = {name: set() for name in models}
    for _, name, title in items:
        if name in models:
            paths[name].add(tuple(re.match(r"[\w.]+", re.sub("['\"]", "", title))[0].split(".")))
    return paths

offered_paths, accepted_paths = paths_by_file(items), paths_by_file(accepted)

for name, versions in models.items():
    seeded, session, original = versions
    changed = {path for path in PATHS if meaning(seeded.get(path, ...)) != meaning(session.get(path, ...))}
    assert offered_paths[name] == changed, (name, files[name])

    taken = accepted_paths[name]
    expected = {path: held for path, held in original.items() if path not in taken}
    expected |= {path: held for path, held in session.items() if path in taken}
    merged = merging.original(name)
    assert load(merged) == meaning(nested(expected)), (name, files[name], taken, merged)

# A new block of text can't go above a comment or spaces that would become part of it, and one with
# no last line break can't go above anything.
for name in refusals:
    assert re.search(r"[|>]", "".join(files[name])), (name, files[name], refusals[name])
assert len(refusals) <= count // 50, refusals
merging.check_slips(files, refusals, load)
