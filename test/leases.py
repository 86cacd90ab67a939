#!/usr/bin/env python3
"""Checks that no lease is broken while other locks come and go. That would end its holder.

Each draw has a seed. To try more of them, pass a count.
"""
import contextlib
import os
import random
import sys

sys.dont_write_bytecode = True
from workshop import LARGE, answers, expect, forever, paused_while_copying, plan, read, running
from workshop import start, workshop

CPUS = os.sched_getaffinity(0)


def holding(paths, other_locks=20):
    """Runs a program that holds exclusive leases, and keeps taking and dropping other locks.

    The kernel lists each CPU's locks in turn, so the others come before the leases.
    """
    return running(f"""
import select
os.sched_setaffinity(0, [{max(CPUS)}])
for path in {paths}:
    fcntl.fcntl(os.open(path, os.O_RDONLY), fcntl.F_SETLEASE, fcntl.F_WRLCK)
os.sched_setaffinity(0, [{min(CPUS)}])
others = [os.open(f"other{{number}}", os.O_CREAT) for number in range({other_locks})]
""" + forever("""
    for operation in [fcntl.LOCK_EX, fcntl.LOCK_UN]:
        for other in others:
            fcntl.flock(other, operation)
"""))


def link_twins(names):
    for name in names:
        os.link(name, f"{name}.twin")


NAMES = [f"f{number}" for number in range(150)]
TWINS = [f"{name}.twin" for name in NAMES]
FILES = {name: "old" for name in NAMES} | {f"release/{name}": "newer" for name in NAMES + TWINS}

with workshop(FILES), holding([f"release/{name}" for name in NAMES]), running("") as idle:
    for _ in range(10):
        expect(start("\n".join(NAMES), pids=[idle]), 4, *["failed overwrite"] * 150)

    link_twins(NAMES)
    for _ in range(10):
        output = plan("\n".join(NAMES + TWINS), [idle], "--from=release")[1]
        assert answers(output) == ["blocked check first"] * 300, output

# The tool opens a file to compare it, copy it, back it up, sync it or take its permissions. Whatever
# the reason, and whether the lease came before the plan or after, the file is left alone. The tool
# shares one CPU with this script, so that it can be paused.
os.sched_setaffinity(0, {max(CPUS)})
for seed in range(int(sys.argv[1]) if sys.argv[1:] else 16):
    draw = random.Random(seed)
    folder, is_late = draw.choice(["release", "."]), draw.choice([False, True])
    new, twins = draw.choice(["old", "new", "newer"]), draw.choice(["none", "listed", "unlisted"])
    leases = holding([f"{folder}/{name}" for name in NAMES], draw.choice([1, 20, 200]))
    lines = NAMES + TWINS * (twins == "listed")
    files = {name: "old" for name in NAMES} | {f"release/{name}": new for name in lines}
    files["release/manual"] = LARGE * is_late

    with workshop(files), running("") as idle:
        link_twins(NAMES * (twins != "none"))
        with contextlib.ExitStack() as programs:
            if not is_late:
                programs.enter_context(leases)
            tool = start("\n".join(["+ manual", *lines]), pids=[idle])
            if is_late:
                with paused_while_copying(tool):
                    programs.enter_context(leases)
            rows = answers(tool.communicate(timeout=120)[0].decode())
            assert [row for row in rows if row.startswith("done")] == ["done create"], (seed, rows)
        assert len(rows) == 1 + len(lines) and read(*NAMES) == ["old"] * 150, seed
