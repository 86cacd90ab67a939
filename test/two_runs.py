#!/usr/bin/env python3
"""Applies two updates at once, over and over."""
import os
import pathlib
import signal
import sys
import time

sys.dont_write_bytecode = True
from workshop import expect_rows, read, running, start, workshop

NAMES = [f"f{number}" for number in range(30)]
FILES = {f"{release}/{name}": release for release in ("release", "rival") for name in NAMES}


def group(names):
    return "\n".join(["[group]", *names])


def outputs(*tools):
    streams = [tool.communicate(timeout=120) for tool in tools]
    assert all(errors == b"" for _, errors in streams), streams
    return [output.decode() for output, _ in streams]


# They list one group in opposite orders. It ends all from the release of a run that says it's done.
with workshop(FILES), running("") as idle:
    for second in ["release", "rival"] * 200:
        for name in NAMES:
            pathlib.Path(name).write_text("old")
        said = outputs(
            start(group(NAMES), "release", [idle]), start(group(NAMES[::-1]), second, [idle])
        )
        done = [it for it, output in zip(["release", second], said) if "\n30 done" in output]
        assert any(read(*NAMES) == [it] * 30 for it in done), (read(*NAMES), said)
        assert len(os.listdir()) == 32, (os.listdir(), said)

# Runs on unrelated files both succeed, even in the same folders.
with workshop({}), running("") as idle:
    for number in range(40):
        halves = [[f"{name}-{number}", f"new{number}/deep/{name}"] for name in ("a", "b")]
        os.makedirs(f"release/new{number}/deep")
        for existing, new in halves:
            for path in existing, f"release/{existing}", f"release/{new}":
                pathlib.Path(path).write_text(path)
        tools = [start(group([existing, f"+ {new}"]), pids=[idle]) for existing, new in halves]
        for tool in tools:
            expect_rows(tool, 0, "done overwrite", "done create")


def has_turn(tool):
    folder = pathlib.Path(f"/proc/{tool.pid}/fdinfo")
    return any("OFDLCK" in path.read_text() for path in folder.iterdir())


def suspended_in_its_turn(update, pids):
    while True:
        for name in NAMES:
            pathlib.Path(name).write_text("old")
        tool = start(update, pids=pids)
        while True:
            tool.send_signal(signal.SIGSTOP)
            if tool.returncode is not None or os.waitid(
                os.P_PID, tool.pid, os.WSTOPPED | os.WEXITED | os.WNOWAIT
            ).si_code != os.CLD_STOPPED:
                break
            if has_turn(tool):
                return tool
            tool.send_signal(signal.SIGCONT)
            time.sleep(0.0005)
        tool.communicate()


# A run that's suspended holds up no unrelated one, and once it's killed, none at all.
with workshop(FILES), running("") as idle:
    first = suspended_in_its_turn(group(NAMES[::2]), [idle])
    try:
        expect_rows(start(group(NAMES[1::2]), pids=[idle]), 0, *["done overwrite"] * 15)
    finally:
        first.kill()
    first.communicate()
    expect_rows(start(group(NAMES), "rival", [idle]), 0, *["done overwrite"] * 30)
