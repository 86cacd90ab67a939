#!/usr/bin/env python3
"""Checks the plan against what real programs do, on the real kernel."""
import os
import shutil
import subprocess
import sys

sys.dont_write_bytecode = True
from workshop import CLOSE, LEASE, OVERWRITE, READ, READ_WRITE, READER, RENAME, answers, make
from workshop import mapping, plan, running

NAME_LINK = 'name = "link"\n'


def expect_answer(code, answer, reason, *options):
    with running(NAME_LINK + code) as pid:
        exit_code, output = plan("manual", [pid], *options)
    assert answers(output) == [answer] and reason in output, (code, output)
    assert exit_code == (1 if answer == CLOSE else 0), (code, exit_code)


# Each program uses the file through a hard link that the update doesn't name.
make("manual", "index")
os.link("manual", "link")

expect_answer("", OVERWRITE, "2 hard links")
expect_answer('os.open("link", os.O_PATH)', OVERWRITE, "")
expect_answer(READER, RENAME, "reading, at byte 0 of 8192")
expect_answer(READER, OVERWRITE, "reading, at byte 0 of 8192", "--trust-positions")
expect_answer(READER + "os.read(fd, 100)", RENAME, "at byte 100 of 8192", "--trust-positions")
expect_answer('os.open("link", os.O_WRONLY)', CLOSE, "writing, at byte 0")
expect_answer('os.write(os.open("link", os.O_RDWR), b"xx")', CLOSE, "writing, at byte 2")
expect_answer('os.open("link", os.O_WRONLY | os.O_APPEND)', CLOSE, "appending")
expect_answer(mapping("os.O_RDONLY", READ, "mmap.MAP_SHARED"), RENAME, "mapped into memory")
expect_answer(mapping("os.O_RDWR", READ_WRITE, "mmap.MAP_PRIVATE"), RENAME, "mapped into memory")
expect_answer(mapping("os.O_RDWR", READ_WRITE, "mmap.MAP_SHARED"), CLOSE, "shared mapping")
expect_answer(mapping("os.O_RDWR", READ, "mmap.MAP_SHARED"), CLOSE, "shared mapping")

expect_answer(READER + "fcntl.flock(fd, fcntl.LOCK_EX)", CLOSE, ") holds an exclusive flock")
expect_answer(READER + "fcntl.flock(fd, fcntl.LOCK_SH)", CLOSE, ") holds a shared flock")
for call in "lockf(fd, fcntl.LOCK_SH, 1, 99)", "fcntl(fd, fcntl.F_OFD_SETLK, bytes(32))":
    expect_answer(f"{READER}fcntl.{call}", CLOSE, ") holds a shared record lock")

# A mapping keeps a flock alive after the descriptor has closed.
LOCK = "fcntl.flock(fd, fcntl.LOCK_EX)"
expect_answer(mapping("os.O_RDONLY", READ, "mmap.MAP_PRIVATE", LOCK), CLOSE, "some program holds")

# If the tool opened the file, that would break this lease, and SIGIO would end its holder.
expect_answer(LEASE.format("link"), CLOSE, "an exclusive lease")

# The name that a writer used may be gone.
UNLINKED = 'os.link("link", "gone"); os.open("gone", os.O_WRONLY); os.remove("gone")'
expect_answer(UNLINKED, CLOSE, "writing")

# A thread may have descriptors that /proc/PID/fd doesn't show.
expect_answer("""
opened = threading.Event()
def write_alone():
    CLONE_FILES = 0x400
    assert ctypes.CDLL(None).unshare(CLONE_FILES) == 0
    os.open("link", os.O_WRONLY)
    opened.set()
    time.sleep(600)
threading.Thread(target=write_alone, daemon=True).start()
assert opened.wait(60)
""", CLOSE, "writing")

# A process lives on after its first thread has ended.
expect_answer(mapping("os.O_RDONLY", READ, "mmap.MAP_PRIVATE") + """
def outlive():
    while open("/proc/self/maps").read():
        time.sleep(0.01)
    print(flush=True)
    sys.stdin.read()
    os._exit(0)
threading.Thread(target=outlive).start()
ctypes.CDLL(None).pthread_exit(None)
""", RENAME, "mapped into memory")

# A running program's own file is mapped.
shutil.copy(shutil.which("cat"), "cat")
with subprocess.Popen(["./cat"], stdin=subprocess.PIPE, stdout=subprocess.PIPE) as cat:
    os.write(cat.stdin.fileno(), b"\n")
    cat.stdout.readline()
    assert answers(plan("cat", [cat.pid])[1]) == [RENAME]

# A mark doesn't clear a file that exists.
make("codes.db")
with running('os.open("codes.db", os.O_WRONLY | os.O_APPEND)') as pid:
    exit_code, output = plan("+ codes.db", [pid])
    assert (exit_code, answers(output)) == (1, [CLOSE]), output

# A name needn't be UTF-8.
make(b"caf\xe9")
with running(r'os.open(b"caf\xe9", os.O_WRONLY)') as pid:
    assert answers(plan(os.fsdecode(b"caf\xe9"), [pid])[1]) == [CLOSE]

# A writer is found without being named, and holds back its group until it has gone.
GROUP = "[pump]\nmanual\nindex\n+ new/page"
with running('os.open("link", os.O_WRONLY)'):
    exit_code, output = plan(GROUP, [], "--skip-unreadable")
    assert (exit_code, answers(output)) == (1, [CLOSE, "blocked overwrite", "blocked create"]), output
exit_code, output = plan(GROUP, [], "--skip-unreadable")
assert (exit_code, answers(output)) == (0, [OVERWRITE, OVERWRITE, "ready create"]), output

# A writer that keeps handing its file to a new process, as a daemon does once, is never missed.
with running("""
PR_SET_CHILD_SUBREAPER = 36
assert ctypes.CDLL(None).prctl(PR_SET_CHILD_SUBREAPER, 1, 0, 0, 0) == 0
if os.fork() == 0:
    os.open("link", os.O_WRONLY)
    print(flush=True)
    for _ in range(20_000):
        if select.select([sys.stdin], [], [], 0.005)[0] or os.fork():
            break
    os._exit(0)
try:
    while True:
        os.wait()
except ChildProcessError:
    os._exit(0)
"""):
    for _ in range(10):
        output = plan("manual", [], "--skip-unreadable")[1]
        assert answers(output) == [CLOSE], output

# Threads, descriptors and mappings that come and go hide nothing, and raise no false alarm.
CHURN = NAME_LINK + mapping("os.O_RDONLY", READ, "mmap.MAP_PRIVATE") + """
def use_briefly():
    with open("index", "rb") as file, mmap.mmap(file.fileno(), 0, prot=mmap.PROT_READ):
        pass
def churn():
    while True:
        thread = threading.Thread(target=use_briefly)
        thread.start()
        thread.join()
for _ in range(3):
    threading.Thread(target=churn, daemon=True).start()
print(flush=True)
sys.stdin.read()
os._exit(0)
"""
with running(CHURN) as pid:
    for _ in range(200):
        exit_code, output = plan("manual\nindex", [pid])
        assert exit_code == 0 and answers(output)[0] == RENAME, output
