#!/usr/bin/env python3
"""Draws workshops of real programs, links and groups, and checks each plan against a model.

Each draw has a seed. To try more of them, pass a count.
"""
import collections
import contextlib
import json
import os
import random
import sys
import tempfile

sys.dont_write_bytecode = True
from workshop import READ, READ_WRITE, READER, answers, make, mapping, plan, running

# `words` is what the plan has to say of this use, if it counts as one.
Way = collections.namedtuple("Way", "code kind words")
Use = collections.namedtuple("Use", "pid file way")
# `file` is a new file's name, an existing one's, or None if nothing can be saved at the path.
Entry = collections.namedtuple("Entry", "path file group is_marked")

FILES = ["deep/f0", "deep/f1", "deep/f2", "deep/f3", "deep/f4", "deep/f5"]
NEW_PATHS = {
    "deep/inner/new": "new", "shelf/new": "new", "deep/a/b": "a/b", "shelf/../a//b": "a/b",
    "f0": "another f0", "./deep/a": "a", "deep/a/./b/c/d": "a/b/c/d", "deep/ab": "ab",
    "shelf/new/child": "new/child", "a/b/c": "another a/b/c",
}
UNUSABLE_PATHS = ["broken", "shelf", "deep/f0/", "absent/../deep/f1"]

HARMLESS = [
    Way("os.open(name, os.O_PATH)", "none", None),
    Way("os.close(os.open(name, os.O_WRONLY))", "none", None),
    Way(READER, "unstarted", "reading, at byte 0 of"),
    Way(READER + "os.read(fd, 7)", "reader", "reading, at byte 7 of"),
    Way(mapping("os.O_RDONLY", READ, "mmap.MAP_SHARED"), "reader", "mapped into"),
    Way(mapping("os.O_RDWR", READ_WRITE, "mmap.MAP_PRIVATE"), "reader", "mapped into"),
]
BLOCKING = [
    Way("os.open(name, os.O_WRONLY)", "writer", "writing, at byte 0 of"),
    Way("os.read(os.open(name, os.O_RDWR), 3)", "writer", "writing, at byte 3 of"),
    Way("os.open(name, os.O_RDWR | os.O_APPEND)", "writer", "appending"),
    Way(mapping("os.O_RDWR", READ_WRITE, "mmap.MAP_SHARED"), "writer", "can write"),
    Way(mapping("os.O_RDWR", READ, "mmap.MAP_SHARED"), "writer", "can write"),
    # These locks are shared and outlive other descriptors, so any mix of them can be held.
    Way(READER + "fcntl.flock(fd, fcntl.LOCK_SH)", "lock", "a shared flock"),
    Way(READER + "fcntl.fcntl(fd, fcntl.F_OFD_SETLK, bytes(32))", "lock", "a shared record lock"),
]


def make_names():
    """Creates the files, and returns the paths that lead to each."""
    os.makedirs("deep/inner")
    os.symlink("deep/inner", "shelf")
    os.symlink("nowhere", "broken")
    make(*FILES)
    names = {}
    for number, file in enumerate(FILES):
        hard, soft, chain = f"hard{number}", f"soft{number}", f"shelf/chain{number}"
        os.link(file, hard)
        os.symlink(hard, soft)
        os.symlink(f"../../{soft}", chain)
        names[file] = [file, os.path.abspath(file), hard, soft, chain, f"shelf/../f{number}"]
    return names


def start_programs(draw, names, stack):
    pids, uses = [], []
    for _ in range(draw.randint(2, 4)):
        jobs = [
            (draw.choice(FILES), draw.choice(BLOCKING if draw.random() < 0.2 else HARMLESS))
            for _ in range(draw.randint(0, 5))
        ]
        code = "\n".join(f"name = {draw.choice(names[file])!r}\n{way.code}" for file, way in jobs)
        pids.append(stack.enter_context(running(code)))
        uses += [Use(pids[-1], file, way) for file, way in jobs if way.kind != "none"]
    return pids, uses


def draw_update(draw, names):
    choices = [(path, file) for file in FILES for path in names[file]] * 2
    choices += list(NEW_PATHS.items()) * 3 + [(path, None) for path in UNUSABLE_PATHS]
    lines, entries, group = [], [], None
    for path, file in dict(draw.sample(choices, draw.randint(1, 8))).items():
        if draw.random() < 0.4:
            group = draw.choice(["engine", "hose", "ladder", "pump"])
            lines.append(f"[{group}]")
        is_marked = draw.random() < 0.6
        lines.append("+ " * is_marked + path)
        entries.append(Entry(path, file, group, is_marked))
    return "\n".join(lines), entries


def model_obstacle(entry, entries):
    """Returns the reason that a missing file can't be created, or None."""
    if entry.file not in NEW_PATHS.values():
        return None
    marked = {other.file for other in entries if other.is_marked}
    if entry.file not in marked:
        return "it doesn't exist, and isn't marked as new"
    for other in entries:
        if other.file in marked and other.file in NEW_PATHS.values():
            if other.file.startswith(entry.file + "/") or entry.file.startswith(other.file + "/"):
                return f"it can't be created along with {other.path}"
    return None


def model_action(entry, entries, uses, trusts_positions):
    if entry.file not in FILES:
        return "create" if entry.file and not model_obstacle(entry, entries) else "check_first"
    kinds = {use.way.kind for use in uses if use.file == entry.file}
    if kinds & {"writer", "lock"}:
        return "close_first"
    return "overwrite" if kinds <= ({"unstarted"} if trusts_positions else set()) else "rename"


def model_batches(entries):
    """Returns the batches in the order that NOTES.md gives."""
    def are_tied(a, b):
        return a == b or (a.file and a.file == b.file) or (a.group and a.group == b.group)

    batches = []
    for entry in entries:
        batch = [entry]
        for _ in entries:
            batch = [other for other in entries if any(are_tied(other, it) for it in batch)]
        if batch not in batches:
            batches.append(batch)
    return sorted(batches, key=lambda batch: any(entry.group for entry in batch))


def try_creating(paths):
    """Creates the files as an updater would, in a copy of the workshop's folders."""
    with tempfile.TemporaryDirectory(dir=".") as copy:
        os.makedirs(f"{copy}/deep/inner")
        os.symlink("deep/inner", f"{copy}/shelf")
        for path in paths:
            os.makedirs(os.path.dirname(f"{copy}/{path}"), exist_ok=True)
            make(f"{copy}/{path}")


def check_plan(draw, names, pids, all_uses, seen):
    update, entries = draw_update(draw, names)
    chosen = [] if draw.random() < 0.1 else draw.sample(pids, draw.randint(1, len(pids)))
    trusts_positions = draw.random() < 0.5
    options = ["--trust-positions"] * trusts_positions + ["--skip-unreadable"] * (not chosen)
    exit_code, output = plan(update, chosen, "--json", *options)
    text_exit_code, text = plan(update, chosen, *options)
    report, context = json.loads(output), (os.getcwd(), update, chosen, options, text)

    items = [item for batch in report["batches"] for item in batch["items"]]
    try_creating(item["path"] for item in items if item["action"] == "create")

    examined = chosen or pids
    uses = [use for use in all_uses if use.pid in examined or use.way.kind == "lock"]
    batches, expected_answers = model_batches(entries), []
    assert len(report["batches"]) == len(batches), context
    for batch, reported in zip(batches, report["batches"]):
        actions = {it.path: model_action(it, entries, uses, trusts_positions) for it in batch}
        blockers = [path for path, action in actions.items() if action.endswith("_first")]
        assert [(item["path"], item["action"], item["is_ready"]) for item in reported["items"]] == [
            (path, action, not blockers) for path, action in actions.items()
        ], context

        for entry, item in zip(batch, reported["items"]):
            own_uses, reasons = [use for use in uses if use.file == entry.file], item["reasons"]
            users = {use.pid for use in own_uses if use.pid in examined}
            assert sorted(program["pid"] for program in item["used_by"]) == sorted(users), context
            for use in own_uses:
                who = f"(pid {use.pid})" if use.pid in examined else "some program"
                # The kernel lists these locks with no pid, so two that are alike are shown once.
                if use.pid not in examined and "F_OFD_SETLK" in use.way.code:
                    twins = [it for it in own_uses if it.way == use.way and it.pid in examined]
                    who = f"(pid {twins[0].pid})" if twins else who
                assert any(who in it and use.way.words in it for it in reasons), context
            if obstacle := model_obstacle(entry, entries):
                assert reasons[0] == obstacle, context
            if blockers and entry.path not in blockers:
                assert any(f"it's held back by {path}" in reasons for path in blockers), context
            if item["action"] == "rename":
                assert "it has 2 hard links, and a rename replaces only one" in reasons, context
            is_link = entry.file in FILES and os.path.islink(entry.path)
            assert any("it's a symbolic link" in it for it in reasons) == is_link, context

            status = "blocked" if blockers else "ready"
            expected_answers.append(f"{status} {item['action'].replace('_', ' ')}")

    is_ready = all(answer.startswith("ready") for answer in expected_answers)
    assert answers(text) == expected_answers and report["is_ready"] == is_ready, context
    assert exit_code == text_exit_code == (0 if is_ready else 1), context
    seen.update(expected_answers)


top, seen = os.getcwd(), collections.Counter()
for seed in range(int(sys.argv[1]) if sys.argv[1:] else 40):
    os.mkdir(f"{top}/seed{seed}")
    os.chdir(f"{top}/seed{seed}")
    draw, names = random.Random(seed), make_names()
    with contextlib.ExitStack() as stack:
        pids, uses = start_programs(draw, names, stack)
        for _ in range(10):
            check_plan(draw, names, pids, uses, seen)

# The draws are only worth much if they reach all eight answers.
print(dict(seen))
assert len(seen) == 8
