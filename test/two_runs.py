#!/usr/bin/env python3
"""Applies two updates at once, over and over."""
import os
import pathlib
import sys

sys.dont_write_bytecode = True
from workshop import read, running, start, workshop

NAMES = [f"f{number}" for number in range(30)]
FILES = {f"{release}/{name}": release for release in ("release", "rival") for name in NAMES}


def group(names):
    return "\n".join(["[group]", *names])


def outputs(*tools):
    streams = [tool.communicate(timeout=120) for tool in tools]
    assert all(errors == b"" for _, errors in streams), streams
    return [output.decode() for output, _ in streams]


# They list one group in opposite orders. It ends all from the release of a run that says it's done.
with workshop(FILES), running("") as idle:
    for second in ["release", "rival"] * 200:
        for name in NAMES:
            pathlib.Path(name).write_text("old")
        said = outputs(
            start(group(NAMES), "release", [idle]), start(group(NAMES[::-1]), second, [idle])
        )
        done = [it for it, output in zip(["release", second], said) if "\n30 done" in output]
        assert any(read(*NAMES) == [it] * 30 for it in done), (read(*NAMES), said)
        assert len(os.listdir()) == 32, (os.listdir(), said)
