#!/usr/bin/env python3
"""Checks the plan against real programs that hold their files only through an io_uring."""
import os
import sys

sys.dont_write_bytecode = True
from workshop import answers, make, plan, running

OVERWRITE, CLOSE = "ready overwrite", "blocked close first"

# `register` makes a ring with these descriptors, of which -1 is an empty slot, and closes them.
RINGS = """
libc, SETUP, ENTER, REGISTER, REGISTER_FILES = ctypes.CDLL(None), 425, 426, 427, 2
layout = ctypes.create_string_buffer(120)
def register(*fds):
    layout[:] = bytes(120)
    ring = libc.syscall(SETUP, 64, layout)
    table = (ctypes.c_int * len(fds))(*fds)
    assert libc.syscall(REGISTER, ring, REGISTER_FILES, table, len(fds)) == 0
    for fd in set(fds) - {-1}:
        os.close(fd)
    return ring
"""


def expect(code, name, answer):
    with running(RINGS + code) as pid:
        exit_code, output = plan(name, [pid])
    assert (exit_code, answers(output)) == (int(answer != OVERWRITE), [answer]), (code, output)
    assert (f"(pid {pid}) has it registered with an io_uring\n" in output) == (answer == CLOSE), output


make("shop log")
os.link("shop log", "other")
WRITER = 'ring = register(os.open("shop log", os.O_WRONLY | os.O_APPEND))\n'
for name in ["shop log", "other"]:
    expect(WRITER, name, CLOSE)
    expect(WRITER + "os.close(ring)", name, OVERWRITE)
