#!/usr/bin/env python3
"""Plans and applies large updates on a busy machine, and checks every answer."""
import json
import os
import sys
import time

sys.dont_write_bytecode = True
from workshop import plan, running, stamp

FILES, GROUP_SIZE, OPEN_FILES, THREADS = 50_000, 10, 900, 200

for number in range(FILES):
    with open(f"f{number}", "w") as file:
        file.write("x")
update = "".join(f"[g{number // GROUP_SIZE}]\nf{number}\n" for number in range(FILES))

# Every 50th file is open, and every second one of those for writing.
BUSY = f"""
for number in range(0, {OPEN_FILES} * 50, 50):
    os.open(f"f{{number}}", os.O_RDONLY if number % 100 else os.O_WRONLY)
for _ in range({THREADS}):
    threading.Thread(target=time.sleep, args=(600,), daemon=True).start()
"""
with running(BUSY) as pid:
    started = time.monotonic()
    exit_code, output = plan(update, [pid], "--json")
    print(f"{FILES} files took {time.monotonic() - started:.1f} s")


def action(number):
    if number >= OPEN_FILES * 50 or number % 50:
        return "overwrite"
    return "rename" if number % 100 else "close_first"


items = [item for batch in json.loads(output)["batches"] for item in batch["items"]]
assert exit_code == 1 and len(items) == FILES
for number, item in enumerate(items):
    is_ready = action(number - number % GROUP_SIZE) != "close_first"
    assert (item["path"], item["action"], item["is_ready"]) == (f"f{number}", action(number), is_ready)

# Every second folder of new files is also listed as a new file itself, after all that's in it.
paths = [f"new{number // GROUP_SIZE}/deep/f{number}" for number in range(FILES)]
paths += [f"new{number}" for number in range(0, FILES // GROUP_SIZE, 2)]
started = time.monotonic()
exit_code, output = plan("".join(f"+ {path}\n" for path in paths), [], "--json")
print(f"{len(paths)} new files took {time.monotonic() - started:.1f} s")

items = [item for batch in json.loads(output)["batches"] for item in batch["items"]]
assert exit_code == 1 and [item["path"] for item in items] == paths
for item in items:
    folder, _, below = item["path"].partition("/")
    number = int(folder.removeprefix("new"))
    other = folder if below else f"{folder}/deep/f{number * GROUP_SIZE}"
    reasons = [] if number % 2 else [f"it can't be created along with {other}"]
    assert (item["is_ready"], item["reasons"]) == (not reasons, reasons), item

# One large group is applied, half of it in new folders, and then each file as its own batch.
APPLIED = 5_000
paths = [f"f{at}" if at % 2 else f"new{at // 100}/f{at}" for at in range(APPLIED)]
for heading in "[all]\n", "":
    for path in paths:
        os.makedirs(os.path.dirname(f"release/{path}"), exist_ok=True)
        with open(f"release/{path}", "w") as file:
            file.write(heading + path)
    started = time.monotonic()
    update = heading + "".join(f"+ {path}\n" for path in paths)
    exit_code, output = plan(update, [], "--from=release", "--apply", "--skip-unreadable")
    print(f"applying {APPLIED} files took {time.monotonic() - started:.1f} s")

    assert exit_code == 0 and output.endswith(f"\n{APPLIED} done, 0 blocked, 0 failed\n")
    for path in paths:
        with open(path) as file:
            assert file.read() == heading + path
    assert not [name for name in os.listdir() if name.startswith(".")]

# The same command then keeps them all.
before = [stamp(path) for path in paths]
started = time.monotonic()
exit_code, output = plan(update, [], "--from=release", "--apply")
print(f"keeping {APPLIED} files took {time.monotonic() - started:.1f} s")

rows = "".join(f"done     keep         {path}\n" for path in paths)
assert (exit_code, output) == (0, f"{rows}\n{APPLIED} done, 0 blocked, 0 failed\n")
assert [stamp(path) for path in paths] == before
