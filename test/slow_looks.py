#!/usr/bin/env python3
"""Applies an update beside a server that takes seconds to examine, while programs open its files."""
import os
import signal
import sys
import time

sys.dont_write_bytecode = True
from workshop import CLOSE, expect_rows, read, running, start, working_files, workshop

# Each program opens its file at SIGUSR1, and uses it as it ends.
LATECOMER = """
import atexit, signal
def arrive(*_):
    {}
signal.signal(signal.SIGUSR1, arrive)
"""
LOGGER = LATECOMER.format("""
    atexit.register(os.write, os.open("codes.db", os.O_WRONLY | os.O_APPEND), b" more")
""")
VIEWER = LATECOMER.format("""
    view = mmap.mmap(os.open("pump.pdf", os.O_RDONLY), 0, prot=mmap.PROT_READ)
    atexit.register(lambda: view[:] == b"old" or os._exit(1))
""")

# One thread keeps waking. The first has its own descriptors, with the same numbers as the others'.
SERVER = LATECOMER.format("asked.set()") + """
import resource, socket
resource.setrlimit(resource.RLIMIT_NOFILE, (resource.getrlimit(resource.RLIMIT_NOFILE)[1],) * 2)
sockets, asked = [socket.socket(socket.AF_UNIX) for _ in range(3000)], threading.Event()
def work_apart():
    CLONE_FILES = 0x400
    assert ctypes.CDLL(None).unshare(CLONE_FILES) == 0
    asked.wait()
    fd = os.open("parts.csv", os.O_WRONLY)
    os.dup2(fd, sockets[0].fileno())
    os.close(fd)
    time.sleep(600)
def tick():
    while True:
        time.sleep(0.05)
for work in [work_apart, tick] + [lambda: time.sleep(600)] * 298:
    threading.Thread(target=work, daemon=True).start()
"""

NAMES = ["codes.db", "pump.pdf", "parts.csv", "notice.txt"]
FILES = {name: "old" for name in NAMES} | {f"release/{name}": "new" for name in NAMES}
for is_suspended in False, True:
    with workshop(FILES):
        os.link("pump.pdf", "other.pdf")
        with running(LOGGER) as logger, running(VIEWER) as viewer, running(SERVER) as server:
            tool = start("\n".join(NAMES), pids=[logger, viewer, server])

            # There's a draft of each file and a backup of pump.pdf, and then the last look begins.
            while len(working_files()) < 5:
                assert tool.poll() is None, "it ended too soon"
                time.sleep(0.001)

            # By now it has passed the first two programs, and has seconds to go with the server.
            time.sleep(0.3)
            if is_suspended:
                tool.send_signal(signal.SIGSTOP)
            for pid in logger, viewer, server:
                os.kill(pid, signal.SIGUSR1)
            time.sleep(1.5)
            tool.send_signal(signal.SIGCONT)

            expect_rows(tool, 1, CLOSE, "done rename", CLOSE, "done overwrite")
        assert read(*NAMES, "other.pdf") == ["old more", "new", "old", "new", "old"]
