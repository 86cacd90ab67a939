#!/usr/bin/env python3
"""Checks the plan against real programs that hold their files only through an io_uring."""
import collections
import json
import os
import random
import sys

sys.dont_write_bytecode = True
from workshop import CHECK, CLOSE, OVERWRITE, answers, forever, make, plan, running

# `register` makes a ring with these descriptors, of which -1 is an empty slot, and closes them.
RINGS = """
libc, SETUP, ENTER, REGISTER, REGISTER_FILES = ctypes.CDLL(None), 425, 426, 427, 2
layout = ctypes.create_string_buffer(120)
def register(*fds):
    layout[:] = bytes(120)
    ring = libc.syscall(SETUP, 64, layout)
    table = (ctypes.c_int * len(fds))(*fds)
    assert libc.syscall(REGISTER, ring, REGISTER_FILES, table, len(fds)) == 0
    for fd in set(fds) - {-1}:
        os.close(fd)
    return ring
"""


def expect_with_ring(code, name, answer):
    with running(RINGS + code) as pid:
        exit_code, output = plan(name, [pid])
    assert (exit_code, answers(output)) == (int(answer != OVERWRITE), [answer]), (code, output)
    reason = f"(pid {pid}) has it registered with an io_uring\n"
    assert (reason in output) == (answer == CLOSE), output


make("shop log")
os.link("shop log", "other")
WRITER = 'ring = register(os.open("shop log", os.O_WRONLY | os.O_APPEND))\n'
for name in ["shop log", "other"]:
    expect_with_ring(WRITER, name, CLOSE)
    expect_with_ring(WRITER + "os.close(ring)", name, OVERWRITE)

# Whatever their names, modes and slots, just the registered files are blocked. The names are made
# of what the kernel escapes or prints around them, and some differ only in that.
PIECES = [b"a", b" ", b"\t", b"\n", b"\r", b"\\", b"040", b"134", b"\xe9", b": ", b" (deleted)"]
MODES = [os.O_RDONLY, os.O_WRONLY, os.O_RDWR, os.O_WRONLY | os.O_APPEND]
for seed in range(40):
    draw, folder = random.Random(seed), b"seed%d" % seed
    names = {b"".join(draw.choices(PIECES, k=draw.randint(1, 4))) for _ in range(30)}
    paths = [folder + b"/" + name for name in sorted(names | {b"\\040", b" ", b"\nUserBufs:"})]
    os.mkdir(folder)
    make(*paths)
    links = {f"seed{seed}-{number}": path for number, path in enumerate(paths)}
    for link, path in links.items():
        os.link(path, link)

    code, held = RINGS, set()
    for _ in range(draw.randint(1, 3)):
        chosen = draw.sample(paths, draw.randint(0, 6))
        slots = [f"os.open({path!r}, {draw.choice(MODES)})" for path in chosen]
        slots += ["-1", "os.pipe()[0]", "os.eventfd(0)", "os.memfd_create('a')", "os.open('.', 0)"]
        code += f"register({', '.join(draw.sample(slots, len(slots)))})\n"
        held.update(chosen)

    options = draw.choice([[], ["--trust-positions", "--skip-unreadable"]])
    with running(code) as pid:
        report = json.loads(plan("\n".join(links), [pid], "--json", *options)[1])
    assert len(report["batches"]) == len(links) and not report["unreadable"], (seed, report)
    for [item] in (batch["items"] for batch in report["batches"]):
        expected = ("close_first", [pid]) if links[item["path"]] in held else ("overwrite", [])
        assert (item["action"], [it["pid"] for it in item["used_by"]]) == expected, (seed, item)

# A path that leads nowhere isn't taken for the file that has its name now, however long that is.
for name in ["log", "l" * 255]:
    make(name, "next")
    code = f"register(os.open({name!r}, os.O_WRONLY)); os.rename('next', {name!r})"
    expect_with_ring(code, name, OVERWRITE)

# The kernel shows nothing of a ring while it's at work, which this one is for most of the time. It
# never touches its registered file, so there's no change to give that away.
BUSY = """
import struct
ring = register(os.open("shop log", os.O_WRONLY))
zero, buffer = os.open("/dev/zero", os.O_RDONLY), ctypes.create_string_buffer({size})
sq_tail, cq_head = (struct.unpack_from("I", layout, at)[0] // 4 for at in (44, 80))
counters = memoryview(mmap.mmap(ring, 4096)).cast("I")
READ, requests = 22, mmap.mmap(ring, 4096, offset=0x10000000)
struct.pack_into("BBHiQQI", requests, 0, READ, 0, 0, zero, 0, ctypes.addressof(buffer), {size})
""" + forever("""
    counters[sq_tail] += 32
    assert libc.syscall(ENTER, ring, 32, 32, 1, None, None) == 32
    counters[cq_head] += 32
""")
make("spare")
with running(RINGS + BUSY.format(size=1 << 16)) as pid:
    seen = collections.Counter(tuple(answers(plan("other\nspare", [pid])[1])) for _ in range(100))
assert set(seen) == {(CLOSE, OVERWRITE)}, seen

# However busy it is, its file is never cleared.
for size in [1, 1 << 20, 1 << 26]:
    with running(RINGS + BUSY.format(size=size)) as pid:
        seen = collections.Counter(answers(plan("other", [pid])[1])[0] for _ in range(5))
    assert set(seen) <= {CLOSE, CHECK}, (size, seen)

# Other descriptors that show as little as a busy ring does aren't taken for one.
expect_with_ring("idle = select.epoll(); os.eventfd(0); " + WRITER, "spare", OVERWRITE)
