#!/usr/bin/env python3
"""Checks the plan against real programs that never hold still, but never let go of their file."""
import collections
import itertools
import os
import subprocess
import sys

sys.dont_write_bytecode = True
from workshop import CHECK, CLOSE, FLOCK, RENAME, answers, forever, holding, make, plan, running


def count_answers(option, runs):
    return collections.Counter(answers(plan("log", [], option)[1])[0] for _ in range(runs))


def expect_always(code, allowed, runs=300, is_named=True):
    make("log")
    with running(code) as pid:
        seen = count_answers(f"--pid={pid}" if is_named else "--skip-unreadable", runs)
    assert set(seen) <= set(allowed), (code, seen)


# A logger opens each new log before it closes the last, so the name always has a writer.
expect_always('fd = os.open("log", os.O_WRONLY)' + forever("""
    new = os.open("log.new", os.O_WRONLY | os.O_CREAT)
    os.rename("log.new", "log")
    os.close(fd)
    fd = new
    time.sleep(0.01)
"""), [CLOSE, CHECK], runs=40, is_named=False)

# The first thread has ended, and each of the others starts the next one and ends.
expect_always("""
import _thread
os.open("log", os.O_WRONLY)
def relay():
    if select.select([sys.stdin], [], [], 0)[0]:
        os._exit(0)
    _thread.start_new_thread(relay, ())
print(flush=True)
_thread.start_new_thread(relay, ())
ctypes.CDLL(None).pthread_exit(None)
""", [CLOSE, CHECK], runs=1000)

# A program keeps restarting itself from its second thread, which takes the first one's place.
expect_always('''
os.set_inheritable(os.open("log", os.O_WRONLY), True)
RESTART = """
import _thread, os, select, sys
if select.select([sys.stdin], [], [], 0)[0]:
    os._exit(0)
_thread.start_new_thread(os.execv, (sys.executable, [sys.executable, "-Sc", *sys.argv[1:] * 2]))
select.select([], [], [])
"""
print(flush=True)
os.execv(sys.executable, [sys.executable, "-Sc", RESTART, RESTART])
''', [CLOSE, CHECK], runs=1000)

# A shell moves its log to another descriptor and back for each redirection.
SCRIPT = "exec 3>&1 >>log; echo >&3; while :; do read line </etc/passwd >/dev/null; done"
with subprocess.Popen(["sh", "-c", SCRIPT], stdout=subprocess.PIPE) as shell:
    try:
        shell.stdout.readline()
        seen = count_answers(f"--pid={shell.pid}", 300)
    finally:
        shell.kill()
assert set(seen) == {CLOSE}, seen

# Whichever thread moves the file, and whatever takes its place, the writer is found.
for stand_in, has_own_thread in itertools.product(["os.close(3)", "os.dup2(0, 3)"], [False, True]):
    expect_always(f"""
assert os.open("log", os.O_WRONLY) == 3
def move():
    while not select.select([sys.stdin], [], [], 0)[0]:
        os.dup2(3, 10)
        {stand_in}
        os.dup2(10, 3)
        os.close(10)
    os._exit(0)
print(flush=True)
if {has_own_thread}:
    threading.Thread(target=move).start()
    time.sleep(600)
move()
""", [CLOSE])

# A mapping hops over a thousand others, so that a reader of maps can be passed by it.
expect_always("""
from ctypes import c_long
libc, PAGE = ctypes.CDLL(None), mmap.PAGESIZE
libc.mmap.restype = c_long
MAP_FIXED, MREMAP_MAYMOVE_FIXED = 0x10, 3
here = libc.mmap(None, 1001 * PAGE, 0, mmap.MAP_PRIVATE | mmap.MAP_ANONYMOUS, -1, 0)
there = here + 1000 * PAGE
for page in range(1, 1000, 2):
    assert libc.mprotect(c_long(here + page * PAGE), PAGE, mmap.PROT_READ) == 0
fd = os.open("log", os.O_RDONLY)
assert libc.mmap(c_long(here), PAGE, mmap.PROT_READ, mmap.MAP_PRIVATE | MAP_FIXED, fd, 0) == here
os.close(fd)
""" + forever("""
    assert libc.mremap(c_long(here), PAGE, PAGE, MREMAP_MAYMOVE_FIXED, c_long(there)) != -1
    here, there = there, here
    time.sleep(0.0001)
"""), [RENAME])

# A reader's descriptor number is also used to write to another file. It's still no writer.
expect_always("""
reader, other = os.open("log", os.O_RDONLY), os.open("/dev/null", os.O_WRONLY)
""" + forever("""
    os.dup2(reader, 10)
    os.dup2(other, 10)
"""), [RENAME])

# A program that isn't examined holds its locks while others come and go in the kernel's table.
HELD = [f"held{number}" for number in range(150)]
make(*HELD)
with holding(FLOCK, HELD), running("") as idle:
    seen = collections.Counter()
    for _ in range(100):
        seen.update(answers(plan("\n".join(HELD), [idle])[1]))
assert set(seen) == {CLOSE}, seen
