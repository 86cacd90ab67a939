#!/usr/bin/env python3
"""Checks the plan against real programs that never hold still, but never let go of their file."""
import collections
import sys

sys.dont_write_bytecode = True
from workshop import answers, make, plan, running

CLOSE, CHECK = "blocked close first", "blocked check first"


def forever(step):
    """Returns code that repeats a step until the program's input closes."""
    return f"""
print(flush=True)
while not select.select([sys.stdin], [], [], 0)[0]:
    {step}
os._exit(0)
"""


def expect_always(code, allowed, runs=300, is_named=True):
    make("log")
    with running("import select\n" + code) as pid:
        options = [f"--pid={pid}"] if is_named else ["--skip-unreadable"]
        seen = collections.Counter(answers(plan("log", [], *options)[1])[0] for _ in range(runs))
    assert set(seen) <= set(allowed), (code, seen)


# A logger opens each new log before it closes the last, so the name always has a writer.
expect_always('fd = os.open("log", os.O_WRONLY)' + forever("""
    new = os.open("log.new", os.O_WRONLY | os.O_CREAT)
    os.rename("log.new", "log")
    os.close(fd)
    fd = new
    time.sleep(0.01)
"""), [CLOSE, CHECK], runs=40, is_named=False)
