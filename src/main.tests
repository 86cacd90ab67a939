// These tests run the real main on a simulated machine.
import file_details
import io
import json
import system
import tasks
import server/scenarios { CommandResult, run_command, start_command }
import ./fake_files { stamps, tree, write }
import ./fake_machine { deny, end_stall, stall }
import ./fake_proc { append, read_only, read_write }

fn in_workshop(scene: fn()) {
  scenarios.run(main, autostart: false, () => {
    for file in ["notice.txt", "pump.pdf", "pump.idx", "codes.db", "codes.idx", "parts.csv"] {
      write("/srv/{file}", "0123456789")
    }

    file_details.make_hard_link("/srv/codes.idx", "/srv/ladder.idx")
    file_details.make_symlink("/srv/pump.pdf", "/srv/latest.pdf")
    _ = fake_proc.boot()
    viewer = fake_proc.start(40, "viewer")
    viewer.map("/srv/pump.pdf", "r--p")
    viewer.open(3, "/srv/parts.csv", read_only)
    fake_proc.start(50, "logger").open(3, "/srv/codes.db", read_write, position: 4)
    scene()
  })
}

const january = """
  /srv/notice.txt
  [codes]
  /srv/codes.db
  /srv/codes.idx
  [pump]
  /srv/pump.pdf
  /srv/pump.idx
  + /srv/pump-2027.pdf
  [ladder]
  /srv/ladder.idx
  """

test "the plan keeps related files together, and says what holds them back" with scenarios {
  expected = """
    ready    overwrite    /srv/notice.txt

    [codes] + [ladder]
    blocked  close first  /srv/codes.db
                          - logger (pid 50) has it open for writing, at byte 4 of 10
    blocked  overwrite    /srv/codes.idx
                          - it has 2 hard links, and an overwrite changes all
                          - it's held back by /srv/codes.db
    blocked  overwrite    /srv/ladder.idx
                          - it has 2 hard links, and an overwrite changes all
                          - it's the same file as /srv/codes.idx
                          - it's held back by /srv/codes.db

    [pump]
    ready    rename       /srv/pump.pdf
                          - viewer (pid 40) has it mapped into memory
    ready    overwrite    /srv/pump.idx
    ready    create       /srv/pump-2027.pdf

    4 ready, 3 blocked

    """
  in_workshop(() => {
    expect run_command("-", input: january) == CommandResult { exit_code: 1, stdout: expected }
    expect run_command("- --pid 40", input: january).exit_code == 0
  })
}

test "a list that's run from the wrong folder isn't ready" with scenarios {
  expected = """
    [codes]
    blocked  check first  codes.db
                          - it doesn't exist, and isn't marked as new
    blocked  check first  codes.idx
                          - it doesn't exist, and isn't marked as new

    0 ready, 2 blocked

    """
  in_workshop(() => {
    write("update", "[codes]\ncodes.db\ncodes.idx\n")
    for file in ["shop/codes.db", "shop/codes.idx"] { write(file, "old\n") }
    expect run_command("update") == CommandResult { exit_code: 1, stdout: expected }
  })
}

test "a missing file that isn't marked is blocked, and isn't made" with scenarios {
  expected = """
    blocked  check first  notice.txt
                          - it doesn't exist, and isn't marked as new

    0 ready, 1 blocked

    """
  in_workshop(() => {
    expect run_command("-", input: "notice.txt\n")
      == CommandResult { exit_code: 1, stdout: expected }
    expect not io.exists("notice.txt")
  })
}

test "a file that's marked as new is ready to create" with scenarios {
  expected = """
    ready    create       notice.txt

    [pump manual]
    ready    create       pump/2027.pdf
    ready    create       [draft] notes

    3 ready, 0 blocked

    """
  in_workshop(() => {
    update = "+ notice.txt\n[pump manual]\n  +   pump/2027.pdf\n+ \"[draft] notes\"\n"
    expect run_command("-", input: update) == CommandResult { exit_code: 0, stdout: expected }
  })
}

test "no option clears a missing file that isn't marked, or its group" with scenarios {
  expected = """
    blocked  check first  +x
                          - it doesn't exist, and isn't marked as new
    blocked  check first  + x
                          - it doesn't exist, and isn't marked as new

    [codes]
    blocked  create       codes.idx
                          - it's held back by *.db
    blocked  check first  *.db
                          - it doesn't exist, and isn't marked as new

    0 ready, 4 blocked

    """
  in_workshop(() => {
    update = "+x\n\"+ x\"\n[codes]\n+ codes.idx\n*.db\n"
    expect run_command("- --skip-unreadable --trust-positions", input: update)
      == CommandResult { exit_code: 1, stdout: expected }
  })
}

test "one mark is enough for all the lines that name a file" with scenarios {
  expected = """
    [pump] + [ladder]
    ready    create       index.html
    ready    create       ./index.html
                          - it's the same file as index.html

    2 ready, 0 blocked

    """
  in_workshop(() => {
    expect run_command("-", input: "[pump]\nindex.html\n[ladder]\n+ ./index.html\n")
      == CommandResult { exit_code: 0, stdout: expected }
  })
}

test "a new file and another below it are both blocked, and their groups stay apart"
    with scenarios {
  expected = """
    ready    create       newer

    [a]
    blocked  check first  new
                          - it can't be created along with ./new/deep/child
    blocked  create       a.txt
                          - it's held back by new

    [b]
    blocked  check first  ./new/deep/child
                          - it can't be created along with new

    [c]
    blocked  check first  new/other
                          - it can't be created along with new

    1 ready, 4 blocked

    """
  in_workshop(() => {
    update = "+ newer\n[a]\n+ new\n+ a.txt\n[b]\n+ ./new/deep/child\n[c]\n+ new/other\n"
    expect run_command("-", input: update) == CommandResult { exit_code: 1, stdout: expected }
  })
}

test "a marked path that exists or is unusable is judged as if it had no mark" with scenarios {
  in_workshop(() => {
    write("manuals/pump.pdf", "old\n")
    expect run_command("-", input: "+ manuals\n") == CommandResult {
      exit_code: 1,
      stdout: """
        blocked  check first  manuals
                              - it isn't a regular file

        0 ready, 1 blocked

        """,
    }

    path = each("/srv/codes.db", "/srv/latest.pdf", "/srv/ladder.idx", "new/", "other/../new")
    expect run_command("-", input: "new\n+ {path}") == run_command("-", input: "new\n{path}")
  })
}

test "the JSON shows a new file without its mark" with scenarios {
  expected = """
    \{"is_ready":false,"batches":[\{"groups":[],"items":[
    \{"path":"~/codes.db","is_ready":false,"action":"check_first","used_by":[],
    "reasons":["it doesn't exist, and isn't marked as new"]}]},\{"groups":[],"items":[
    \{"path":"codes.idx","is_ready":true,"action":"create","used_by":[],"reasons":[]}]}],
    "unreadable":[]}
    """
  in_workshop(() => {
    expect run_command("- --json", input: "~/codes.db\n+ codes.idx\n")
      == CommandResult { exit_code: 1, stdout: json.pretty(expected.replace("\n", "")) + "\n" }
  })
}

test "a file in no group is never shown under a heading" with scenarios {
  in_workshop(() => {
    plan = run_command("-", input: "/srv/latest.pdf\n/srv/notice.txt\n[pump]\n/srv/pump.pdf").stdout
    expect plan.starts_with("ready    overwrite    /srv/notice.txt\n\n[pump]\nready    rename  ")
    expect plan.contains("it's a symbolic link")
  })
}

test "a reader at byte 0 is only trusted on request" with scenarios {
  in_workshop(() => {
    write("list", "/srv/parts.csv")
    expect run_command("list").stdout.starts_with("ready    rename ")
    expect run_command("list --trust-positions").stdout.starts_with("ready    overwrite ")
  })
}

test "a process that can't be examined blocks the plan, and is listed even if skipped"
    with scenarios {
  in_workshop(() => {
    deny("/proc/40/task/40/maps")
    listed = "  viewer (pid 40): \"/proc/40/task/40/maps\": access is denied\n"
    strict = run_command("-", input: "/srv/notice.txt")
    expect strict.exit_code == 1 and strict.stdout.starts_with("blocked  check first ")
    lenient = run_command("- --skip-unreadable", input: "/srv/notice.txt")
    expect lenient.exit_code == 0 and lenient.stdout.starts_with("ready    overwrite ")
    expect strict.stdout.contains(listed) and lenient.stdout.contains(listed)
  })
}

test "no process is listed as unreadable if the update has no existing file" with scenarios {
  in_workshop(() => {
    io.remove_tree("/proc/1")
    deny("/proc/40/task/40/maps")
    (update, options) = ("codes.db\n+ new\n/srv\n", each("", "--pid 40", "--skip-unreadable"))
    plan = run_command("- {options}", input: update).stdout
    expect plan.ends_with("\n1 ready, 2 blocked\n") and not plan.contains("examined")
    expect run_command("- {options}", input: "{update}/srv/notice.txt").stdout.contains("examined")
    expect run_command("- {options} --pid 41", input: update) == refusal("there's no process 41")
  })
}

// Makes a plan, and holds the tool up at the path `stalled` while `meanwhile` happens.
fn plan_during(update: Str, options: Str, stalled: Str, meanwhile: fn()) -> CommandResult {
  write("list", update)
  stall(stalled)
  process = start_command("list {options}")
  _ = tasks.sleep(1s)
  meanwhile()
  end_stall()
  exit_code = process.wait_for_exit(1m) else panic("it never ended")
  CommandResult { exit_code, stdout: process.stdout() }
}

type Disturbance = append | rewrite | replace | remove | relink | swap_folder | nothing

test "a file is only ready if its path led to it, unchanged, all through the scan" with scenarios {
  disturbance = each(Disturbance.all)
  in_workshop(() => {
    write("/srv/logs/today", "old")
    write("/srv/spare/today", "old")
    file_details.make_symlink("/srv/logs/today", "/srv/log")
    update = "/srv/notice.txt\n[logs]\n/srv/log\n/srv/pump.idx"
    options = each("", "--skip-unreadable")
    plan = plan_during(update, options, "/proc/locks", () => match disturbance {
      :append => io.append_lines("/srv/logs/today", "new\n")
      :rewrite => io.open_to_write("/srv/logs/today").write_at(0, "new")
      :replace => io.rename("/srv/spare/today", "/srv/logs/today")
      :remove => io.remove("/srv/logs/today")
      :relink => {
        io.remove("/srv/log")
        file_details.make_symlink("/srv/spare/today", "/srv/log")
      }
      :swap_folder => {
        io.rename("/srv/logs", "/srv/old_logs")
        io.rename("/srv/spare", "/srv/logs")
      }
      :nothing => {}
    }).stdout

    if disturbance == :nothing {
      expect plan.ends_with("\n3 ready, 0 blocked\n")
    } else {
      expect plan.contains("blocked  check first  /srv/log\n")
      expect plan.contains("- it was changed or replaced during the scan\n")
      expect plan.ends_with("\n1 ready, 2 blocked\n") and not plan.contains("examined")
    }
  })
}

test "a name can't forge a line of the plan" with scenarios {
  in_workshop(() => {
    fake_proc.start(60, "x\nready").open(3, "/srv/notice.txt", append)
    plan = run_command("-", input: "[a]\n/srv/notice.txt\n+ \"y\\nready\"").stdout
    expect not plan.lines().any(line => line.starts_with("ready"))
  })
}

test "the plan can be printed as JSON" with scenarios {
  expected = """
    \{"is_ready":false,"batches":[\{"groups":["codes"],"items":[
    \{"path":"/srv/codes.db","is_ready":false,"action":"close_first",
    "used_by":[\{"pid":50,"name":"logger"}],
    "reasons":["logger (pid 50) has it open for writing, at byte 4 of 10"]},
    \{"path":"new\\n","is_ready":false,"action":"create","used_by":[],
    "reasons":["it's held back by /srv/codes.db"]}]}],"unreadable":[]}
    """
  in_workshop(() => {
    expect run_command("- --json", input: "[codes]\n/srv/codes.db\n+ \"new\\n\"")
      == CommandResult { exit_code: 1, stdout: json.pretty(expected.replace("\n", "")) + "\n" }
  })
}

fn refusal(message: Str) -> CommandResult {
  CommandResult { exit_code: 2, stderr: "safe-to-overwrite: {message}\n" }
}

test "a mistake gives no plan" with scenarios {
  in_workshop(() => {
    expect run_command("x") == refusal("\"x\": no such file or folder")
    expect run_command("-", input: "# nothing\n") == refusal("the update lists no files")
    expect run_command("- --pid 41", input: "a") == refusal("there's no process 41")
    expect run_command("-", input: "a\n[b")
      == refusal("line 2: expected a group's name in brackets, such as [pump manual]")
    expect run_command("-", input: "+ notice.txt\n+ [codes]\n+ codes.db\n")
      == refusal("line 2: expected a path after the +, in quotes if it looks like something else")
    expect run_command("- --pid 0", input: "a").exit_code == 2
  })
}

test "a --pid that has no running program to examine gives no plan" with scenarios {
  in_workshop(() => {
    _ = fake_proc.start(60, "zombie", fake_proc.ended)
    _ = fake_proc.start(61, "kworker", fake_proc.kernel_thread)
    (pid, others) = (each(60, 61, 999), each("", "--pid 40"))
    expect run_command("- {others} --pid {pid}", input: each("/srv/codes.db", "+ new"))
      == refusal("process {pid} has ended, is part of the kernel or is this tool")

    // A process lives on after its first thread has ended.
    _ = fake_proc.start_thread(60, 62)
    expect run_command("- --pid 60", input: "/srv/codes.db").exit_code == 0
  })
}

test "a plan that couldn't be printed isn't a success" with scenarios {
  in_workshop(() => {
    write("list", "/srv/notice.txt")
    process = start_command("list")
    process.close_output()
    expect process.wait_for_exit(1m) == 3
  })
}

test "a file that the release lacks holds back its group" with scenarios {
  expected = """
    ready    create       notice.txt

    [pump manual]
    blocked  create       pump/2027.pdf
                          - it's held back by pump/index.html
    blocked  check first  pump/index.html
                          - the release has no readable file for it

    1 ready, 2 blocked

    """
  in_workshop(() => {
    write("update", "+ notice.txt\n[pump manual]\n+ pump/2027.pdf\n+ pump/index.html\n")
    write("release/notice.txt", "Bay 2 is closed.\n")
    write("release/pump/2027.pdf", "new manual\n")
    names = io.list_names(".")
    expect run_command("update --from release") == CommandResult { exit_code: 1, stdout: expected }
    expect io.list_names(".") == names
    expect run_command("update --from update") == refusal("\"update\": it isn't a folder")
  })
}

test "an absolute path's contents are below the release too" with scenarios {
  in_workshop(() => {
    write("release/example-workshop/codes.db", "new\n")
    expect run_command("- --from release", input: "+ /example-workshop/codes.db\n")
      == CommandResult {
        stdout: "ready    create       /example-workshop/codes.db\n\n1 ready, 0 blocked\n",
      }
  })
}

test "a flaw adds to a file's other reasons, and close first comes before it" with scenarios {
  expected = """
    blocked  close first  /srv/codes.db
                          - logger (pid 50) has it open for writing, at byte 4 of 10
                          - its new contents are in a file that the update changes
    blocked  check first  /srv/pump.pdf
                          - viewer (pid 40) has it mapped into memory
                          - its new contents are in a file that the update changes
    blocked  check first  typo
                          - it doesn't exist, and isn't marked as new
                          - the release has no readable file for it

    0 ready, 3 blocked

    """
  in_workshop(() => {
    expect run_command("- --from /", input: "/srv/codes.db\n/srv/pump.pdf\ntypo")
      == CommandResult { exit_code: 1, stdout: expected }
  })
}

test "the ready batches are applied, and the blocked ones aren't" with scenarios {
  applied = """
    done     create       notice.txt

    [pump manual]
    blocked  create       pump/2027.pdf
                          - it's held back by pump/index.html
    blocked  check first  pump/index.html
                          - the release has no readable file for it

    1 done, 2 blocked, 0 failed

    """
  afterwards = """
    blocked  check first  notice.txt/x
                          - part of the path isn't a folder
    ready    create       pump

    1 ready, 1 blocked

    """
  in_workshop(() => {
    write("update", "+ notice.txt\n[pump manual]\n+ pump/2027.pdf\n+ pump/index.html\n")
    write("release/notice.txt", "Bay 2 is closed.\n")
    write("release/pump/2027.pdf", "new manual\n")
    expected = (tree(".") + ["notice.txt 0:0 644 Bay 2 is closed.\n"]).sorted()
    expect run_command("update --from release --apply")
      == CommandResult { exit_code: 1, stdout: applied }
    expect tree(".") == expected
    expect run_command("-", input: "+ notice.txt/x\n+ pump\n")
      == CommandResult { exit_code: 1, stdout: afterwards }
  })
}

test "the JSON gives each outcome, and a new file's folders are made" with scenarios {
  expected = """
    \{"is_ready":true,"batches":[\{"groups":["lists"],"items":[
    \{"path":"lists/2027/next","is_ready":true,"action":"create","used_by":[],"reasons":[],
    "outcome":"done"},
    \{"path":"./lists/2027/next","is_ready":true,"action":"create","used_by":[],
    "reasons":["it's the same file as lists/2027/next"],"outcome":"done"},
    \{"path":"lists/empty","is_ready":true,"action":"create","used_by":[],"reasons":[],
    "outcome":"done"}]}],"unreadable":[]}
    """
  in_workshop(() => {
    write("release/lists/2027/next", "+ hello.txt\n")
    write("release/lists/empty", "")
    update = "[lists]\n+ lists/2027/next\n./lists/2027/next\n+ lists/empty\n"
    expect run_command("- --from release --apply --json", input: update)
      == CommandResult { stdout: json.pretty(expected.replace("\n", "")) + "\n" }
    expect tree("lists") == tree("release/lists")
    expect run_command("lists/2027/next")
      == CommandResult { stdout: "ready    create       hello.txt\n\n1 ready, 0 blocked\n" }
  })
}

test "a path with .. only gets contents from another line for its file" with scenarios {
  expected = """
    blocked  check first  d/../a.txt
                          - the release has no readable file for it
    blocked  check first  manuals
                          - the release has no readable file for it
    done     create       b.txt
    done     create       d/../b.txt
                          - it's the same file as b.txt

    2 done, 2 blocked, 0 failed

    """
  in_workshop(() => {
    write("d/keep", "old\n")
    for name in ["d/keep", "a.txt", "b.txt", "manuals/pump.pdf"] { write("release/{name}", name) }

    files = (tree(".") + ["b.txt 0:0 644 b.txt"]).sorted()
    update = "+ d/../a.txt\n+ manuals\n+ b.txt\n+ d/../b.txt\n"
    expect run_command("- --from release --apply", input: update)
      == CommandResult { exit_code: 1, stdout: expected }
    expect tree(".") == files
  })
}

test "there's no applying without a release" with scenarios {
  in_workshop(() => {
    refused = run_command("- --apply", input: "+ notice.txt\n")
    expect refused.exit_code == 2 and refused.stdout == "" and refused.stderr.contains("--from")
  })
}

test "a file that's up to date is kept, so a second run replaces nothing" with scenarios {
  planned = """
    ready    keep         notice.txt

    [pump manual]
    ready    keep         pump.pdf
    ready    create       pump-2027.pdf

    3 ready, 0 blocked

    """
  applied = """
    done     keep         notice.txt

    [pump manual]
    done     keep         pump.pdf
    done     create       pump-2027.pdf

    3 done, 0 blocked, 0 failed

    """
  in_workshop(() => {
    write("update", "notice.txt\n[pump manual]\npump.pdf\n+ pump-2027.pdf\n")
    write("release/pump-2027.pdf", "new manual\n")
    for folder in [".", "release"] {
      write("{folder}/notice.txt", "Bay 2 is closed.\n")
      write("{folder}/pump.pdf", "manual\n")
    }

    before = stamps(["notice.txt", "pump.pdf"])
    expect run_command("update --from release") == CommandResult { stdout: planned }
    expect run_command("update --from release --apply") == CommandResult { stdout: applied }

    created = stamps(["pump-2027.pdf"])
    expect run_command("update --from release --apply")
      == CommandResult { stdout: applied.replace("create", "keep  ") }
    expect stamps(["notice.txt", "pump.pdf", "pump-2027.pdf"]) == before + created
  })
}

test "a kept file is held back with its group" with scenarios {
  expected = """
    [codes]
    blocked  keep         codes.db
                          - it's held back by codes.idx
    blocked  check first  codes.idx
                          - it doesn't exist, and isn't marked as new

    0 done, 2 blocked, 0 failed

    """
  in_workshop(() => {
    for name in ["codes.db", "release/codes.db"] { write(name, "v1\n") }
    write("release/codes.idx", "v2\n")
    before = stamps(["codes.db"])
    expect run_command("- --from release --apply", input: "[codes]\ncodes.db\ncodes.idx\n")
      == CommandResult { exit_code: 1, stdout: expected }
    expect stamps(["codes.db"]) == before
  })
}

test "an empty file is kept on all of its lines, in the JSON too" with scenarios {
  expected = """
    \{"is_ready":true,"batches":[\{"groups":["lists"],"items":[
    \{"path":"d/../d/empty","is_ready":true,"action":"keep","used_by":[],"reasons":[],
    "outcome":"done"},
    \{"path":"d/empty","is_ready":true,"action":"keep","used_by":[],
    "reasons":["it's the same file as d/../d/empty"],"outcome":"done"}]}],"unreadable":[]}
    """
  in_workshop(() => {
    for name in ["d/empty", "release/d/empty"] { write(name, "") }
    before = stamps(["d/empty"])
    update = "[lists]\nd/../d/empty\n+ d/empty\n"
    expect run_command("- --from release --apply --json", input: update)
      == CommandResult { stdout: json.pretty(expected.replace("\n", "")) + "\n" }
    expect stamps(["d/empty"]) == before
  })
}

test "an unreadable process is only listed if some existing file isn't kept" with scenarios {
  in_workshop(() => {
    deny("/proc/40/task/40/maps")
    for name in ["srv/codes.db", "srv/latest.pdf", "srv/notice.txt", "new"] {
      write("release/{name}", if name == "srv/notice.txt" { "new" } else { "0123456789" })
    }

    (command, status) = each(("- --from release", "ready"), ("- --from release --apply", "done "))
    update = "/srv/codes.db\n/srv/latest.pdf\n"
    rows = "{status}    keep         /srv/codes.db\n{status}    keep         /srv/latest.pdf\n"
    kept = run_command(command, input: "{update}+ new")
    expect kept.exit_code == 0 and kept.stdout.starts_with(rows) and not kept.stdout.contains("pid")

    mixed = run_command(command, input: "{update}/srv/notice.txt").stdout
    expect mixed.starts_with("{rows}blocked  check first  /srv/notice.txt\n")
    expect mixed.contains("\n  viewer (pid 40): ")
  })
}

test "a file that changes after it has been compared isn't kept" with scenarios {
  (other, path) = (each("", "/srv/pump.idx"), each("/srv/codes.db", "/srv/parts.csv"))
  in_workshop(() => {
    for name in [path, "/srv/notice.txt"] { write("release{name}", "0123456789") }
    update = "{path}\n/srv/notice.txt\n{other}"
    ended = plan_during(update, "--from release", "/srv/notice.txt", () => {
      io.open_to_write(system.any_path(path)).write_at(9, "x")
    })

    action = if path == "/srv/codes.db" { "close first" } else { "check first" }
    expect ended.exit_code == 1 and ended.stdout.starts_with("blocked  {action}  {path}\n")
    expect ended.stdout.contains("\nready    keep         /srv/notice.txt\n")
  })
}

test "a file isn't changed if it holds new contents for another" with scenarios {
  expected = """
    blocked  check first  manual.pdf
                          - it holds the new contents of manual-2026.pdf
    blocked  check first  manual-2026.pdf
                          - its new contents are in a file that the update changes
    done     create       notice.txt

    1 done, 2 blocked, 0 failed

    """
  is_hard = each(true, false)
  in_workshop(() => {
    write("manual.pdf", "2026\n")
    for name in ["manual.pdf", "notice.txt"] { write("release/{name}", "2027\n") }
    if is_hard {
      file_details.make_hard_link("manual.pdf", "release/manual-2026.pdf")
    } else {
      file_details.make_symlink("../manual.pdf", "release/manual-2026.pdf")
    }

    before = (tree("release"), stamps(["manual.pdf"]))
    ended =
      run_command("- --from release --apply", input: "manual.pdf\n+ manual-2026.pdf\n+ notice.txt")
    expect (tree("release"), stamps(["manual.pdf"])) == before
    expect ended.exit_code == 1
    expect ended.stdout.replace(
      "{" ".repeat(22)}- it has 2 hard links, and an overwrite changes all\n",
      "",
    ) == expected
  })
}

test "a file that holds new contents for another isn't kept, though it's up to date"
    with scenarios {
  expected = """
    [pair]
    blocked  check first  a
                          - its new contents are in a file that the update changes
    blocked  check first  b
                          - it holds the new contents of a
                          - it has 2 hard links, and an overwrite changes all

    0 ready, 2 blocked

    """
  in_workshop(() => {
    for name in ["a", "b", "release/b"] { write(name, "old") }
    file_details.make_hard_link("b", "release/a")
    expect run_command("- --from release", input: "[pair]\na\nb")
      == CommandResult { exit_code: 1, stdout: expected }
  })
}

test "a file that only has the same bytes as another's new contents doesn't hold them"
    with scenarios {
  expected = """
    done     keep         manual.pdf
    done     create       manual-2026.pdf

    2 done, 0 blocked, 0 failed

    """
  in_workshop(() => {
    for name in ["manual.pdf", "release/manual.pdf", "release/manual-2026.pdf"] {
      write(name, "2026\n")
    }

    before = stamps(["manual.pdf"])
    expect run_command("- --from release --apply", input: "manual.pdf\n+ manual-2026.pdf\n")
      == CommandResult { stdout: expected }
    expect stamps(["manual.pdf"]) == before
  })
}

// The first two are one file. The last two are a new file and a folder.
type Name = a | twin | b | c | fresh | shelf
type Live = Name where it is not :fresh | :shelf
type Contents = old | new | hard_link(Live) | symbolic_link(Live)

test "however the release is linked to the files, applying leaves every line's new contents" (
  lines: Map<Name, Contents>,
) with scenarios {
  in_workshop(() => {
    for name in ["a", "b", "c"] { write(name, "old") }
    file_details.make_hard_link("a", "twin")
    for folder in ["shelf", "release"] { io.make_folders("./{folder}") }
    for name, contents in lines {
      path: Path = "release/{name.name}"
      match contents {
        :old | :new => io.save(path, if contents == :old { "old" } else { "new" })
        :hard_link(to) => file_details.make_hard_link("./{to.name}", path)
        :symbolic_link(to) => file_details.make_symlink(system.any_path("../{to.name}"), path)
      }
    }

    paths = lines.map((name, _) => "release/{name.name}")
    before = stamps(paths.map(path => path[..]))
    update = lines.map((name, _) => "+ {name.name}\n").join("")
    expect run_command("- --from release --apply", input: "{update}absent").exit_code == 1
    expect stamps(paths.map(path => path[..])) == before
  })
}

test "a file's name with a slash after it isn't called a link that leads nowhere" with scenarios {
  alone = """
    blocked  check first  codes.db/
                          - the path doesn't end with a file's name

    0 ready, 1 blocked

    """
  several = """
    blocked  check first  codes.db//
                          - the path doesn't end with a file's name
    blocked  check first  ./manuals/pump.pdf/
                          - the path doesn't end with a file's name
    blocked  check first  codes.db/.
                          - the path doesn't end with a file's name
    blocked  check first  codes.db/x
                          - part of the path isn't a folder
    blocked  check first  manuals/
                          - it isn't a regular file
    blocked  check first  new/
                          - the path doesn't end with a file's name

    0 ready, 6 blocked

    """
  as_json = """
    \{"is_ready":false,"batches":[\{"groups":[],"items":[
    \{"path":"codes.db/","is_ready":false,"action":"check_first","used_by":[],
    "reasons":["the path doesn't end with a file's name"]}]}],"unreadable":[]}
    """
  in_workshop(() => {
    for name in ["codes.db", "manuals/pump.pdf"] { write(name, "old\n") }
    expect run_command("-", input: "codes.db/\n") == CommandResult { exit_code: 1, stdout: alone }
    expect run_command("- --json", input: "codes.db/\n")
      == CommandResult { exit_code: 1, stdout: json.pretty(as_json.replace("\n", "")) + "\n" }

    update = "+ codes.db//\n./manuals/pump.pdf/\ncodes.db/.\ncodes.db/x\nmanuals/\n+ new/\n"
    expect run_command("-", input: update) == CommandResult { exit_code: 1, stdout: several }
  })
}

test "a file's name with a slash after it holds back its group" with scenarios {
  expected = """
    done     create       notice.txt

    [codes]
    blocked  check first  codes.db/
                          - the path doesn't end with a file's name
    blocked  create       codes.idx
                          - it's held back by codes.db/

    1 done, 2 blocked, 0 failed

    """
  in_workshop(() => {
    write("codes.db", "v1\n")
    for name in ["codes.db", "codes.idx"] { write("release/{name}", "v2\n") }
    write("release/notice.txt", "Bay 2 is closed.\n")
    before = stamps(["codes.db"])
    update = "+ notice.txt\n[codes]\ncodes.db/\n+ codes.idx\n"
    expect run_command("- --from release --apply", input: update)
      == CommandResult { exit_code: 1, stdout: expected }
    expect stamps(["codes.db"]) == before
  })
}

test "joined lists are read as one, and a repeated heading continues its group" with scenarios {
  expected = """
    ready    create       notice.txt

    [pump manual]
    blocked  create       pump.pdf
                          - it's held back by pump.idx
    blocked  check first  pump.idx
                          - it doesn't exist, and isn't marked as new

    [codes]
    ready    create       codes.db

    2 ready, 2 blocked

    """
  first = "\u{feff}# January\r\n+ notice.txt\r\n\r\n[ pump manual ]\r\n  + pump.pdf\r\n"
  update = "{first}[codes]\r\n+ codes.db\r\n\u{feff}[pump manual]\r\n\tpump.idx\r\n"
  in_workshop(() => {
    expect run_command("-", input: update) == CommandResult { exit_code: 1, stdout: expected }
  })
}

test "a mistake is refused before anything is applied" with scenarios {
  trailing_space = "line 2: the path ends with a space, so remove that or put the path in quotes"
  (release, update, message) = each(
    ("release", "+ notice.txt\n+ codes.db \n", trailing_space),
    ("release", "# Nothing yet\n[codes]\n", "the update lists no files"),
    ("release.tar", "+ notice.txt\n", "\"release.tar\": it isn't a folder"),
  )

  in_workshop(() => {
    for name in ["release/notice.txt", "release/codes.db", "release.tar"] { write(name, "v2\n") }

    before = tree(".")
    expect run_command("- --from {release} --apply", input: update) == refusal(message)
    expect tree(".") == before
  })
}

test "a mark on an unusable path doesn't mark the name in it" with scenarios {
  expected = """
    blocked  check first  new/
                          - the path doesn't end with a file's name
    blocked  check first  other/../new
                          - the path has .. after something that's no folder
    blocked  check first  new
                          - it doesn't exist, and isn't marked as new

    0 ready, 3 blocked

    """
  in_workshop(() => {
    expect run_command("-", input: "+ new/\n+ other/../new\nnew\n")
      == CommandResult { exit_code: 1, stdout: expected }
  })
}

test "a line break in a name is replaced wherever the plan shows it" with scenarios {
  expected = """
    [codes]
    blocked  check first  x\u{fffd}ready
                          - it doesn't exist, and isn't marked as new
    blocked  create       codes.idx
                          - it's held back by x\u{fffd}ready

    0 ready, 2 blocked

    """
  in_workshop(() => {
    expect run_command("-", input: "[codes]\n\"x\\nready\"\n+ codes.idx\n")
      == CommandResult { exit_code: 1, stdout: expected }
  })
}

test "a kept file ties its groups together, and the other batches are applied" with scenarios {
  expected = """
    done     create       notice.txt

    [engine] + [ladder]
    blocked  keep         codes.db
                          - it's held back by ladder.idx
    blocked  keep         ./codes.db
                          - it's the same file as codes.db
                          - it's held back by ladder.idx
    blocked  create       engine.idx
                          - it's held back by ladder.idx
    blocked  check first  ladder.idx
                          - the release has no readable file for it
    blocked  keep         codes.db
                          - it's held back by ladder.idx

    [hose]
    done     create       hose.txt

    2 done, 5 blocked, 0 failed

    """
  update = """
    codes.db
    + notice.txt
    [engine]
    ./codes.db
    + engine.idx
    [ladder]
    + ladder.idx
    codes.db
    [hose]
    + hose.txt
    """
  in_workshop(() => {
    for name in ["codes.db", "release/codes.db"] { write(name, "v1\n") }
    for name in ["notice.txt", "engine.idx", "hose.txt"] { write("release/{name}", name) }
    files = (tree(".") + ["hose.txt 0:0 644 hose.txt", "notice.txt 0:0 644 notice.txt"]).sorted()
    expect run_command("- --from release --apply", input: update)
      == CommandResult { exit_code: 1, stdout: expected }
    expect tree(".") == files
  })
}
