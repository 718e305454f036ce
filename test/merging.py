# Takes many files through one session of the built program, $PROGRAM, for the scripts that have
# another reader judge the results.
import re
from pathlib import Path
from program import tryhome

def offered(files):
    """Takes each file's seeded text, the session's and the original's. Returns each item's number,
    its file, and the rest of its first line."""
    def write(folder, version):
        for name, texts in files.items():
            Path(folder, name).parent.mkdir(parents=True, exist_ok=True)
            Path(folder, name).write_bytes(texts[version].encode())

    write("mine", 0)
    write("theirs", 1)
    Path("tool").write_text('cp -r theirs/. "$HOME"\n')
    tryhome("run", "--from", "mine", "-s", ".", "--session", "s", "sh", "tool")
    write("mine", 2)
    return re.findall(r"^ *(\d+)  (\S+): (.*)", tryhome("list", "s", "--verbose").stdout, re.M)

def merge(numbers):
    """Returns the reason for each file that was refused."""
    report = tryhome("merge", "s", "--overwrite", *numbers, exit_codes=[0, 1]).stdout
    return dict(re.findall(r"^Couldn't merge into (\S+): (.*)\.$", report, re.M))

def original(name):
    return Path("mine", name).read_bytes().decode()

def meaning(data):
    """Unlike ==, this tells 1 from 1.0 and from true."""
    if isinstance(data, dict):
        return sorted((repr(name), repr(meaning(member))) for name, member in data.items())
    return tuple(map(meaning, data)) if isinstance(data, list) else repr(data)

def slipped(rng, text, marks, load):
    """Makes a small edit that leaves a text valid, and may or may not change what it means."""
    while True:
        at = rng.randrange(len(text) + 1)
        changed = text[:at] + rng.choice(marks) + text[at + rng.randrange(2):]
        if load(changed) is not None:
            return changed

def without_layout(items):
    return [item for item in items if "only comments or layout" not in item[2]]

def check_slips(files, refusals, load):
    """Once all but layout is merged, a file in slips/ has to mean what the session's does."""
    for name, (_, session, before) in files.items():
        if name in refusals:
            assert original(name) == before, name
        elif name.startswith("slips/"):
            assert load(original(name)) == load(session), (name, before, session, original(name))

def check_loading(rng, files, load, may_refuse_slip=lambda seeded: False):
    """Merges every file in .cache/, some of the changes in c/, and all but layout in slips/. Each
    result has to load. `load` returns what a text means, or None if it isn't valid."""
    items = offered(files)
    assert len(items) > sum(name.startswith("slips/") for name in files)
    accepted = [number for number, name, _ in items if name.startswith(".cache/")]
    accepted += [number for number, name, _ in items if name.startswith("c/") and rng.random() < 0.7]
    accepted += [number for number, name, _ in without_layout(items) if name.startswith("slips/")]
    refusals = merge(accepted)
    for name, reason in refusals.items():
        assert "other lines" not in reason, (name, files[name], reason)
        assert not name.startswith("slips/") or may_refuse_slip(files[name][0]), (name, files[name], reason)
    check_slips(files, refusals, load)

    for name, (seeded, session, before) in files.items():
        merged = original(name)
        assert load(merged) is not None, (name, seeded, session, before, merged)
        if name.startswith(".cache/"):
            assert merged == (before if load(session) is None else session), (name, session)
