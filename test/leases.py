#!/usr/bin/env python3
"""Checks that no lease is broken while other locks come and go. That would end its holder.

Each draw has a seed. To try more of them, pass a count.
"""
import contextlib
import os
import random
import sys

sys.dont_write_bytecode = True
from workshop import CHECK, CLOSE, CPUS, LARGE, LEASE, answers, expect_rows, holding
from workshop import paused_while_copying, plan, read, running, start, workshop


def link_twins(names):
    for name in names:
        os.link(name, f"{name}.twin")


NAMES = [f"f{number}" for number in range(150)]
TWINS = [f"{name}.twin" for name in NAMES]
FILES = {name: "old" for name in NAMES} | {f"release/{name}": "newer" for name in NAMES + TWINS}
RELEASED = [f"release/{name}" for name in NAMES]

# A leased file isn't opened to be compared, even if it's up to date.
with workshop({name: "x" * 8192 for name in NAMES + RELEASED}):
    with holding(LEASE, NAMES), running("") as idle:
        for _ in range(30):
            output = plan("\n".join(NAMES), [idle], "--from=release")[1]
            assert answers(output) == [CLOSE] * 150, output

# Nor is one in the release opened, to be copied or to be compared with another line's contents.
with workshop(FILES), holding(LEASE, RELEASED), running("") as idle:
    for _ in range(10):
        expect_rows(start("\n".join(NAMES), pids=[idle]), 4, *["failed overwrite"] * 150)

    link_twins(NAMES)
    for _ in range(10):
        output = plan("\n".join(NAMES + TWINS), [idle], "--from=release")[1]
        assert answers(output) == [CHECK] * 300, output

# The tool opens a file to compare it, copy it, back it up, sync it or take its permissions.
# Whatever the reason, and whether the lease came before the plan or after, the file is left alone.
# The tool shares one CPU with this script, so that it can be paused.
os.sched_setaffinity(0, {max(CPUS)})
for seed in range(int(sys.argv[1]) if sys.argv[1:] else 16):
    draw = random.Random(seed)
    folder, is_late = draw.choice(["release", "."]), draw.choice([False, True])
    new, twins = draw.choice(["old", "new", "newer"]), draw.choice(["none", "listed", "unlisted"])
    leases = holding(LEASE, [f"{folder}/{name}" for name in NAMES], draw.choice([1, 20, 200]))
    lines = NAMES + TWINS * (twins == "listed")
    files = {name: "old" for name in NAMES} | {f"release/{name}": new for name in lines}
    files["release/manual"] = LARGE * is_late

    with workshop(files), running("") as idle:
        link_twins(NAMES * (twins != "none"))
        with contextlib.ExitStack() as programs:
            if not is_late:
                programs.enter_context(leases)
            tool = start("\n".join(["+ manual", *lines]), pids=[idle])
            if is_late:
                with paused_while_copying(tool):
                    programs.enter_context(leases)
            rows = answers(tool.communicate(timeout=120)[0].decode())
            assert [row for row in rows if row.startswith("done")] == ["done create"], (seed, rows)
        assert len(rows) == 1 + len(lines) and read(*NAMES) == ["old"] * 150, seed
