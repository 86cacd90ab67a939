// Tests files that already hold their new contents.
import io
import system
import server/scenarios { CommandResult, run_command }
import ./fake_files { stamps, tree, write }
import ./fake_machine { deny }
import ./workshop { as_printed, in_workshop, plan_during }

test "a file that's up to date is kept, so a second run replaces nothing" with scenarios {
  planned = """
    ready    keep         notice.txt

    [pump manual]
    ready    keep         pump.pdf
    ready    create       pump-2027.pdf

    3 ready, 0 blocked

    """
  applied = """
    done     keep         notice.txt

    [pump manual]
    done     keep         pump.pdf
    done     create       pump-2027.pdf

    3 done, 0 blocked, 0 failed

    """
  in_workshop(() => {
    write("update", "notice.txt\n[pump manual]\npump.pdf\n+ pump-2027.pdf\n")
    write("release/pump-2027.pdf", "new manual\n")
    for folder in [".", "release"] {
      write("{folder}/notice.txt", "Bay 2 is closed.\n")
      write("{folder}/pump.pdf", "manual\n")
    }

    before = stamps(["notice.txt", "pump.pdf"])
    expect run_command("update --from release") == CommandResult { stdout: planned }
    expect run_command("update --from release --apply") == CommandResult { stdout: applied }

    created = stamps(["pump-2027.pdf"])
    expect run_command("update --from release --apply")
      == CommandResult { stdout: applied.replace("create", "keep  ") }
    expect stamps(["notice.txt", "pump.pdf", "pump-2027.pdf"]) == before + created
  })
}

test "an empty file is kept on all of its lines, in the JSON too" with scenarios {
  expected = """
    \{"is_ready":true,"batches":[\{"groups":["lists"],"items":[
    \{"path":"d/../d/empty","is_ready":true,"action":"keep","used_by":[],"reasons":[],
    "outcome":"done"},
    \{"path":"d/empty","is_ready":true,"action":"keep","used_by":[],
    "reasons":["it's the same file as d/../d/empty"],"outcome":"done"}]}],"unreadable":[]}
    """
  in_workshop(() => {
    for name in ["d/empty", "release/d/empty"] { write(name, "") }
    before = stamps(["d/empty"])
    update = "[lists]\nd/../d/empty\n+ d/empty\n"
    expect run_command("- --from release --apply --json", input: update)
      == CommandResult { stdout: as_printed(expected) }
    expect stamps(["d/empty"]) == before
  })
}

test "a kept file is held back with its group" with scenarios {
  expected = """
    [codes]
    blocked  keep         codes.db
                          - it's held back by codes.idx
    blocked  check first  codes.idx
                          - it doesn't exist, and isn't marked as new

    0 done, 2 blocked, 0 failed

    """
  in_workshop(() => {
    for name in ["codes.db", "release/codes.db"] { write(name, "v1\n") }
    write("release/codes.idx", "v2\n")
    before = stamps(["codes.db"])
    expect run_command("- --from release --apply", input: "[codes]\ncodes.db\ncodes.idx\n")
      == CommandResult { exit_code: 1, stdout: expected }
    expect stamps(["codes.db"]) == before
  })
}

test "a kept file ties its groups together, and the other batches are applied" with scenarios {
  expected = """
    done     create       notice.txt

    [engine] + [ladder]
    blocked  keep         codes.db
                          - it's held back by ladder.idx
    blocked  keep         ./codes.db
                          - it's the same file as codes.db
                          - it's held back by ladder.idx
    blocked  create       engine.idx
                          - it's held back by ladder.idx
    blocked  check first  ladder.idx
                          - the release has no readable file for it
    blocked  keep         codes.db
                          - it's held back by ladder.idx

    [hose]
    done     create       hose.txt

    2 done, 5 blocked, 0 failed

    """
  update = """
    codes.db
    + notice.txt
    [engine]
    ./codes.db
    + engine.idx
    [ladder]
    + ladder.idx
    codes.db
    [hose]
    + hose.txt
    """
  in_workshop(() => {
    for name in ["codes.db", "release/codes.db"] { write(name, "v1\n") }
    for name in ["notice.txt", "engine.idx", "hose.txt"] { write("release/{name}", name) }
    files = (tree(".") + ["hose.txt 0:0 644 hose.txt", "notice.txt 0:0 644 notice.txt"]).sorted()
    expect run_command("- --from release --apply", input: update)
      == CommandResult { exit_code: 1, stdout: expected }
    expect tree(".") == files
  })
}

test "an unreadable process is only listed if some existing file isn't kept" with scenarios {
  in_workshop(() => {
    deny("/proc/40/task/40/maps")
    for name in ["srv/codes.db", "srv/latest.pdf", "srv/notice.txt", "new"] {
      write("release/{name}", if name == "srv/notice.txt" { "new" } else { "0123456789" })
    }

    (command, status) = each(("- --from release", "ready"), ("- --from release --apply", "done "))
    update = "/srv/codes.db\n/srv/latest.pdf\n"
    rows = "{status}    keep         /srv/codes.db\n{status}    keep         /srv/latest.pdf\n"
    kept = run_command(command, input: "{update}+ new")
    expect kept.exit_code == 0 and kept.stdout.starts_with(rows) and not kept.stdout.contains("pid")

    mixed = run_command(command, input: "{update}/srv/notice.txt").stdout
    expect mixed.starts_with("{rows}blocked  check first  /srv/notice.txt\n")
    expect mixed.contains("\n  viewer (pid 40): ")
  })
}

test "a file that changes after it has been compared isn't kept" with scenarios {
  (other, path) = (each("", "/srv/pump.idx"), each("/srv/codes.db", "/srv/parts.csv"))
  in_workshop(() => {
    for name in [path, "/srv/notice.txt"] { write("release{name}", "0123456789") }
    update = "{path}\n/srv/notice.txt\n{other}"
    ended = plan_during(update, "--from release", "/srv/notice.txt", () => {
      io.open_to_write(system.any_path(path)).write_at(9, "x")
    })

    action = if path == "/srv/codes.db" { "close first" } else { "check first" }
    expect ended.exit_code == 1 and ended.stdout.starts_with("blocked  {action}  {path}\n")
    expect ended.stdout.contains("\nready    keep         /srv/notice.txt\n")
  })
}
