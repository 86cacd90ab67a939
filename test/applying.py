#!/usr/bin/env python3
"""Applies updates to real files, while real programs use them."""
import contextlib
import mmap
import os
import pathlib
import resource
import shutil
import signal
import subprocess
import sys
import time

sys.dont_write_bytecode = True
from workshop import CHECK, CLOSE, CPUS, HARD_LINK_HINT, LARGE, LEASE, OVERWRITE, TOO_LARGE_HINT
from workshop import answers, expect_rows, paused_while_copying, plan, read, running, stamp, start
from workshop import tree, workshop

IS_ROOT = os.geteuid() == 0

# On one CPU, the tool can't finish a large copy while this script waits for its turn to pause it.
os.sched_setaffinity(0, {max(CPUS)})

VIEWER = """
import atexit
view = mmap.mmap(os.open("pump.pdf", os.O_RDONLY), 0, prot=mmap.PROT_READ)
atexit.register(lambda: os._exit(view[:] != b"old pump"))
"""

# Listed hard links stay one private file, and their viewer keeps the old contents.
with workshop({"pump.pdf": "old pump", "release/pump.pdf": "new"}):
    os.chmod("pump.pdf", 0o640)
    os.link("pump.pdf", "current.pdf")
    before = tree()
    with running(VIEWER):
        output = expect_rows(start("pump.pdf\ncurrent.pdf"), 0, "done rename", "done rename")
    after = tree()
    assert after["pump.pdf"] == after["current.pdf"] and after.keys() == before.keys()
    assert after["pump.pdf"][1:] == (*before["pump.pdf"][1:4], "new") and "only one" not in output

with workshop({"pump.pdf": "old pump", "release/pump.pdf": "new", "release/current.pdf": "odd"}):
    os.link("pump.pdf", "current.pdf")
    before = tree()
    with running(VIEWER):
        expect_rows(start("pump.pdf\ncurrent.pdf"), 1, CHECK, CHECK)
    assert tree() == before

# A file is only written in place if it has an unlisted hard link. Either way it keeps its owner,
# its mode and its attributes, and a symbolic link to it stays.
for has_link in True, False:
    with workshop({"data/codes.db": "old codes", "release/codes.db": "new"}):
        os.symlink("data/codes.db", "codes.db")
        if has_link:
            os.link("data/codes.db", "other.db")
        if IS_ROOT:
            os.chown("codes.db", 5, 6)
        os.chmod("codes.db", 0o6750)
        os.setxattr("codes.db", "user.origin", b"bay 2")
        before = tree()
        expect_rows(start("codes.db"), 0, "done overwrite")
        after = tree()
        assert after.keys() == before.keys() and os.readlink("codes.db") == "data/codes.db"
        assert after["data/codes.db"][1:] == (*before["data/codes.db"][1:4], "new")
        assert (after["data/codes.db"][0] == before["data/codes.db"][0]) == has_link
        assert os.getxattr("codes.db", "user.origin") == b"bay 2"
        assert not has_link or read("other.db") == ["new"]

# A new file and its folders get the modes that cp gives, whatever their names are.
NAME, RELEASE = os.fsdecode(b"caf\xe9/" + b"\xe9" * 255), os.fsdecode(b"rel\xe9ase")
with workshop({f"{RELEASE}/{NAME}": "new"}):
    os.chmod(f"{RELEASE}/{NAME}", 0o4776)
    expect_rows(start(f"+ {NAME}", RELEASE, umask=0o027), 0, "done create")
    assert [os.stat(name).st_mode & 0o7777 for name in (NAME, os.path.dirname(NAME))] == [0o750] * 2
    os.symlink(NAME, "link")
    pathlib.Path(RELEASE, "link").write_text("newer")
    expect_rows(start("link", RELEASE), 0, "done overwrite")
    assert read(NAME) == ["newer"]

# A program that arrives while the manual is being copied blocks the group, and isn't disturbed.
GROUP = {"codes.db": "old", "manual": "old", "release/codes.db": "new", "release/manual": LARGE}
for code in 'os.open("codes.db", os.O_WRONLY | os.O_APPEND)', LEASE.format("codes.db"):
    with workshop(GROUP), contextlib.ExitStack() as programs:
        before = tree()
        tool = start("[group]\nmanual\ncodes.db")
        with paused_while_copying(tool):
            programs.enter_context(running(code))
        expect_rows(tool, 1, "blocked overwrite", CLOSE)
        programs.close()
        assert tree() == before

# A signal keeps what's done, and fails the rest. After a kill, the same command finishes the job.
for sign in signal.SIGINT, signal.SIGTERM, signal.SIGKILL:
    with workshop({**GROUP, "release/new/a": "new"}):
        before = tree()
        tool = start("codes.db\nmanual\n+ new/a")
        with paused_while_copying(tool):
            tool.send_signal(sign)
        if sign == signal.SIGKILL:
            expect_rows(tool, -sign)
            rows = "done keep", "done overwrite", "done create"
            expect_rows(start("codes.db\nmanual\n+ new/a"), 0, *rows)
            assert read("codes.db", "new/a") == ["new"] * 2 and os.path.getsize("manual") == LARGE
        else:
            expect_rows(tool, 4, "done overwrite", "failed overwrite", "failed create")
            assert read("codes.db", "manual") == ["new", "old"] and tree().keys() == before.keys()


def expect_first_group_to_fail(hint=HARD_LINK_HINT, **settings):
    before = tree()
    tool = start("[one]\nfirst\n+ new/page\nstuck/file\n[two]\nsecond", **settings)
    rows = "failed overwrite", "failed create", "failed overwrite", "done overwrite"
    output = expect_rows(tool, 4, *rows, hint=hint)
    after = tree()
    assert output.count("because of stuck/file") == 2 and read("second") == ["new"]
    assert {**after, "second": None} == {**before, "second": None}


# A group is put back if one of its files can't be copied, or can't be replaced.
GROUPS = {name: "old" for name in ("first", "stuck/file", "second")}
GROUPS |= {f"release/{name}": "new" for name in (*GROUPS, "new/page")}
with workshop({**GROUPS, "release/stuck/file": 5000}):
    expect_first_group_to_fail(
        TOO_LARGE_HINT, preexec_fn=lambda: resource.setrlimit(resource.RLIMIT_FSIZE, (4096, 4096))
    )

with workshop(GROUPS):
    if IS_ROOT and shutil.which("chattr") and subprocess.call(["chattr", "+i", "stuck/file"]) == 0:
        try:
            expect_first_group_to_fail()
        finally:
            subprocess.check_call(["chattr", "-i", "stuck/file"])
    else:
        print("this machine can't make a file immutable, so only the simulation tries that case")

# A file can't be its own release, and finding that out doesn't break a lease.
with workshop({"codes.db": "old", "leased": "old"}):
    before = tree()
    with running(LEASE.format("leased")):
        expect_rows(start("codes.db\nleased", "."), 1, CHECK, CLOSE)
    assert tree() == before

# A program that's appending to a kept file doesn't hold back its group, and loses nothing.
CODES = {"codes.db": "v1", "codes.idx": "v1", "release/codes.db": "v1", "release/codes.idx": "v2"}
with workshop(CODES), open("codes.db", "a") as log:
    os.chmod("codes.db", 0o600)
    os.link("codes.db", "other.db")
    before = stamp("codes.db")
    output = expect_rows(start("[codes]\ncodes.db\ncodes.idx"), 0, "done keep", "done overwrite")
    assert stamp("codes.db") == before and " " * 22 not in output
    log.write(" more")
    log.flush()
    assert read("codes.db", "codes.idx") == ["v1 more", "v2"]

with workshop(CODES), open("codes.idx", "a"):
    before = tree(), stamp("codes.db")
    output = expect_rows(start("[codes]\ncodes.db\ncodes.idx"), 1, "blocked keep", CLOSE)
    assert "it's held back by codes.idx" in output and (tree(), stamp("codes.db")) == before

# No lock blocks a kept file, but it can't be compared without breaking an exclusive lease.
for code in [
    'fcntl.flock(os.open("codes.db", os.O_RDWR), fcntl.LOCK_EX)',
    'fcntl.lockf(os.open("codes.db", os.O_RDWR), fcntl.LOCK_EX)',
    LEASE.format("codes.db").replace("F_WRLCK", "F_RDLCK"),
]:
    with workshop(CODES), running(code):
        expect_rows(start("[codes]\ncodes.db\ncodes.idx"), 0, "done keep", "done overwrite")

with workshop(CODES), running(LEASE.format("codes.db")):
    expect_rows(start("[codes]\ncodes.db\ncodes.idx"), 1, CLOSE, "blocked overwrite")

# Only the bytes count, down to the last one.
for last, answer in ("x", "ready keep"), ("y", OVERWRITE):
    with workshop({"manual": "x" * 3_000_000, "release/manual": "x" * 2_999_999 + last}):
        os.utime("manual", (0, 0))
        if last == "y":
            os.utime("release/manual", (0, 0))
        assert answers(plan("manual", [], "--from=release", "--skip-unreadable")[1]) == [answer]

# A second write to a mapped page moves no date. It's still noticed, even if its writer has gone.
for has_gone in False, True:
    with workshop({**GROUP, "codes.db": "xew"}), open("codes.db", "r+b") as file:
        view = mmap.mmap(file.fileno(), 0)
        file.close()
        view[0] = ord("n")
        tool = start("[group]\nmanual\ncodes.db")
        with paused_while_copying(tool):
            view[0] = ord("f")
            if has_gone:
                view.close()
        expect_rows(tool, 1, "blocked overwrite", CHECK if has_gone else CLOSE)
        view.close()
        assert read("codes.db", "manual") == ["few", "old"]

# Ctrl-C doesn't have to wait for a comparison that would take minutes.
with workshop({"manual": 1 << 40, "release/manual": 1 << 40}):
    before = stamp("manual")
    tool = start("manual")
    try:
        while int(pathlib.Path(f"/proc/{tool.pid}/io").read_text().split()[1]) < 16 << 20:
            assert tool.poll() is None, "it ended too soon"
            time.sleep(0.001)
        tool.send_signal(signal.SIGINT)
        expect_rows(tool, 4, "failed overwrite")
    finally:
        tool.kill()
    assert stamp("manual") == before
