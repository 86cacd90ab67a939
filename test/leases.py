#!/usr/bin/env python3
"""Checks that no lease is broken while other locks come and go. That would end its holder."""
import os
import sys

sys.dont_write_bytecode = True
from workshop import answers, expect, forever, plan, running, start, workshop


def holding(paths, other_locks=20):
    """Runs a program that holds exclusive leases, and keeps taking and dropping other locks."""
    return running(f"""
import select
for path in {paths}:
    fcntl.fcntl(os.open(path, os.O_RDONLY), fcntl.F_SETLEASE, fcntl.F_WRLCK)
others = [os.open(f"other{{number}}", os.O_CREAT) for number in range({other_locks})]
""" + forever("""
    for operation in [fcntl.LOCK_EX, fcntl.LOCK_UN]:
        for other in others:
            fcntl.flock(other, operation)
"""))


def link_twins(names):
    for name in names:
        os.link(name, f"{name}.twin")


NAMES = [f"f{number}" for number in range(150)]
TWINS = [f"{name}.twin" for name in NAMES]
FILES = {name: "old" for name in NAMES} | {f"release/{name}": "newer" for name in NAMES + TWINS}

with workshop(FILES), holding([f"release/{name}" for name in NAMES]), running("") as idle:
    for _ in range(10):
        expect(start("\n".join(NAMES), pids=[idle]), 4, *["failed overwrite"] * 150)

    link_twins(NAMES)
    for _ in range(10):
        output = plan("\n".join(NAMES + TWINS), [idle], "--from=release")[1]
        assert answers(output) == ["blocked check first"] * 300, output
