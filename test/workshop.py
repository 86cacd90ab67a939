"""Helpers for the scripts that try the built tool on real files and processes."""
import contextlib
import os
import subprocess
import sys

PRELUDE = "import ctypes, fcntl, mmap, os, sys, threading, time\n"

# Python's own mmap keeps a descriptor, which would give the mapping away.
MAP_AND_CLOSE = """
fd = os.open({path}, {flags})
size, protection, sharing = ctypes.c_size_t(8192), {protection}, {sharing}
assert ctypes.CDLL(None).mmap(None, size, protection, sharing, fd, ctypes.c_long(0)) != -1
{before_closing}
os.close(fd)
"""


def mapping(flags, protection, sharing, before_closing="", path='"link"'):
    return MAP_AND_CLOSE.format(**locals())


def make(*names):
    for name in names:
        with open(name, "wb") as file:
            file.write(b"x" * 8192)


def stamp(name):
    """Returns what would show that a file had been rewritten, replaced or relinked."""
    info = os.stat(name)
    return info.st_ino, info.st_mtime_ns, info.st_ctime_ns, info.st_mode, info.st_nlink


@contextlib.contextmanager
def running(code):
    """Runs Python code in a process that then waits for its input to close. Yields its pid."""
    source = f"{PRELUDE}{code}\nprint(flush=True)\nsys.stdin.read()"
    with subprocess.Popen(
        [sys.executable, "-c", source], stdin=subprocess.PIPE, stdout=subprocess.PIPE
    ) as child:
        assert child.stdout.readline() == b"\n", code
        yield child.pid
    assert child.returncode == 0, (code, child.returncode)


def plan(update, pids, *options):
    """Returns the tool's exit code and output."""
    command = [os.environ["PROGRAM"], "-", *options, *(f"--pid={pid}" for pid in pids)]
    done = subprocess.run(command, input=os.fsencode(update), capture_output=True, timeout=120)
    assert done.stderr == b"", done.stderr
    return done.returncode, done.stdout.decode()


def answers(output):
    """Returns the status and action of each change, such as "blocked close first"."""
    lines = output.splitlines()
    statuses = ("ready", "blocked", "done", "failed")
    return [" ".join(line[:22].split()) for line in lines if line.startswith(statuses)]
