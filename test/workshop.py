"""Helpers for the scripts that try the built tool on real files and processes."""
import contextlib
import glob
import os
import pathlib
import signal
import subprocess
import sys
import tempfile
import time

LARGE = 256 << 20
OVERWRITE, RENAME = "ready overwrite", "ready rename"
CLOSE, CHECK = "blocked close first", "blocked check first"

# In a quick build, as for `stet test --scripts` without --thorough, Stet's library gives these
# hints on standard error. A release doesn't.
HARD_LINK_HINT = "A saved file had other names (hard links), which still have the old contents."
TOO_LARGE_HINT = "Disk.write_at failed: too_large"

# A script may limit itself to one of these later.
CPUS = os.sched_getaffinity(0)

# These are code for the programs that `running` starts. READER and `mapping` open the file `name`.
PRELUDE = "import ctypes, fcntl, mmap, os, select, sys, threading, time\n"
READER = "fd = os.open(name, os.O_RDONLY)\n"
READ, READ_WRITE = "mmap.PROT_READ", "mmap.PROT_READ | mmap.PROT_WRITE"
FLOCK = "fcntl.flock(os.open({!r}, os.O_RDONLY), fcntl.LOCK_EX)"
LEASE = "fcntl.fcntl(os.open({!r}, os.O_RDONLY), fcntl.F_SETLEASE, fcntl.F_WRLCK)"


def mapping(flags, protection, sharing, before_closing=""):
    """Returns code that maps a file and closes it. Python's own mmap would keep a descriptor."""
    return f"""
fd = os.open(name, {flags})
size, protection, sharing = ctypes.c_size_t(8192), {protection}, {sharing}
assert ctypes.CDLL(None).mmap(None, size, protection, sharing, fd, ctypes.c_long(0)) != -1
{before_closing}
os.close(fd)
"""


def forever(step):
    """Returns code that repeats a step until the program's input closes."""
    return f"""
print(flush=True)
while not select.select([sys.stdin], [], [], 0)[0]:
    {step}
os._exit(0)
"""


def make(*names):
    for name in names:
        with open(name, "wb") as file:
            file.write(b"x" * 8192)


def stamp(name):
    """Returns what would show that a file had been rewritten, replaced or relinked."""
    info = os.stat(name)
    return info.st_ino, info.st_mtime_ns, info.st_ctime_ns, info.st_mode, info.st_nlink


@contextlib.contextmanager
def running(code):
    """Runs Python code in a process that then waits for its input to close. Yields its pid."""
    source = f"{PRELUDE}{code}\nprint(flush=True)\nsys.stdin.read()"
    with subprocess.Popen(
        [sys.executable, "-c", source], stdin=subprocess.PIPE, stdout=subprocess.PIPE
    ) as child:
        assert child.stdout.readline() == b"\n", code
        yield child.pid
    assert child.returncode == 0, (code, child.returncode)


def holding(lock, paths, other_locks=20):
    """Runs a program that holds a FLOCK or a LEASE on each path, while its other locks come and go.

    The kernel lists each CPU's locks in turn, so the others come before the ones that are held.
    """
    held = "\n".join(lock.format(path) for path in paths)
    return running(f"""
os.sched_setaffinity(0, [{max(CPUS)}])
{held}
os.sched_setaffinity(0, [{min(CPUS)}])
others = [os.open(f"other{{number}}", os.O_CREAT) for number in range({other_locks})]
""" + forever("""
    for operation in [fcntl.LOCK_EX, fcntl.LOCK_UN]:
        for other in others:
            fcntl.flock(other, operation)
"""))


def plan(update, pids, *options):
    """Returns the tool's exit code and output."""
    command = [os.environ["PROGRAM"], "-", *options, *(f"--pid={pid}" for pid in pids)]
    done = subprocess.run(command, input=os.fsencode(update), capture_output=True, timeout=120)
    assert done.stderr == b"", done.stderr
    return done.returncode, done.stdout.decode()


def answers(output):
    """Returns the status and action of each change, such as "blocked close first"."""
    lines = output.splitlines()
    statuses = ("ready", "blocked", "done", "failed")
    return [" ".join(line[:22].split()) for line in lines if line.startswith(statuses)]


@contextlib.contextmanager
def workshop(files):
    """Works in a new folder that has these files. A number stands for that many zeros."""
    with tempfile.TemporaryDirectory(dir=".") as folder, contextlib.chdir(folder):
        for name, contents in files.items():
            path = pathlib.Path(name)
            path.parent.mkdir(parents=True, exist_ok=True)
            path.write_text(contents if isinstance(contents, str) else "")
            if isinstance(contents, int):
                os.truncate(path, contents)
        yield


def tree():
    """Returns each name's inode, owner, mode and contents, or for a large file its size."""
    def describe(path):
        info = path.lstat()
        contents = path.is_file() and (info.st_size if info.st_size > 1000 else path.read_text())
        return info.st_ino, info.st_uid, info.st_gid, info.st_mode, contents
    return {str(path): describe(path) for path in pathlib.Path().rglob("*")}


def working_files():
    return glob.glob(".safe-to-overwrite-*")


def read(*names):
    return [pathlib.Path(name).read_text() for name in names]


def start(update, release="release", pids=(), **settings):
    scope = [f"--pid={pid}" for pid in pids] or ["--skip-unreadable"]
    command = [os.environ["PROGRAM"], "-", "--from", release, "--apply", *scope]
    pipes = dict(stdin=subprocess.PIPE, stdout=subprocess.PIPE, stderr=subprocess.PIPE)
    tool = subprocess.Popen(command, **pipes, **settings)
    tool.stdin.write(os.fsencode(update))
    tool.stdin.close()
    tool.stdin = None
    return tool


def expect_rows(tool, exit_code, *rows, hint=HARD_LINK_HINT):
    """Waits for a run that `start` began, checks how it ended, and returns its output."""
    output, errors = (stream.decode() for stream in tool.communicate(timeout=120))
    assert errors in ("", f"{hint} (said once an hour)\n"), errors
    assert (tool.returncode, answers(output)) == (exit_code, list(rows)), output
    return output


@contextlib.contextmanager
def paused_while_copying(tool):
    """Holds the tool partway through its copy of a large file."""
    def is_partial(name):
        with contextlib.suppress(FileNotFoundError):
            return 1000 < os.path.getsize(name) < LARGE
    while True:
        tool.send_signal(signal.SIGSTOP)
        assert os.WIFSTOPPED(os.waitpid(tool.pid, os.WUNTRACED)[1]), "it ended too soon"
        if any(is_partial(name) for name in working_files()):
            break
        tool.send_signal(signal.SIGCONT)
        time.sleep(0.001)
    try:
        yield
    finally:
        tool.send_signal(signal.SIGCONT)
