// Tests how a plan is printed, and what's refused. The main_*.tests files have the other subjects.
import server/scenarios { CommandResult, run_command, start_command }
import ./fake_files { tree, write }
import ./fake_proc { append }
import ./workshop { as_printed, in_workshop, refusal }

const january = """
  /srv/notice.txt
  [codes]
  /srv/codes.db
  /srv/codes.idx
  [pump]
  /srv/pump.pdf
  /srv/pump.idx
  + /srv/pump-2027.pdf
  [ladder]
  /srv/ladder.idx
  """

test "the plan keeps related files together, and says what holds them back" with scenarios {
  expected = """
    ready    overwrite    /srv/notice.txt

    [codes] + [ladder]
    blocked  close first  /srv/codes.db
                          - logger (pid 50) has it open for writing, at byte 4 of 10
    blocked  overwrite    /srv/codes.idx
                          - it has 2 hard links, and an overwrite changes all
                          - it's held back by /srv/codes.db
    blocked  overwrite    /srv/ladder.idx
                          - it has 2 hard links, and an overwrite changes all
                          - it's the same file as /srv/codes.idx
                          - it's held back by /srv/codes.db

    [pump]
    ready    rename       /srv/pump.pdf
                          - viewer (pid 40) has it mapped into memory
    ready    overwrite    /srv/pump.idx
    ready    create       /srv/pump-2027.pdf

    4 ready, 3 blocked

    """
  in_workshop(() => {
    expect run_command("-", input: january) == CommandResult { exit_code: 1, stdout: expected }
    expect run_command("- --pid 40", input: january).exit_code == 0
  })
}

test "joined lists are read as one, and a repeated heading continues its group" with scenarios {
  expected = """
    ready    create       notice.txt

    [pump manual]
    blocked  create       pump.pdf
                          - it's held back by pump.idx
    blocked  check first  pump.idx
                          - it doesn't exist, and isn't marked as new

    [codes]
    ready    create       codes.db

    2 ready, 2 blocked

    """
  first = "\u{feff}# January\r\n+ notice.txt\r\n\r\n[ pump manual ]\r\n  + pump.pdf\r\n"
  update = "{first}[codes]\r\n+ codes.db\r\n\u{feff}[pump manual]\r\n\tpump.idx\r\n"
  in_workshop(() => {
    expect run_command("-", input: update) == CommandResult { exit_code: 1, stdout: expected }
  })
}

test "a file in no group is never shown under a heading" with scenarios {
  in_workshop(() => {
    plan = run_command("-", input: "/srv/latest.pdf\n/srv/notice.txt\n[pump]\n/srv/pump.pdf").stdout
    expect plan.starts_with("ready    overwrite    /srv/notice.txt\n\n[pump]\nready    rename  ")
    expect plan.contains("it's a symbolic link")
  })
}

test "the plan can be printed as JSON" with scenarios {
  expected = """
    \{"is_ready":false,"batches":[\{"groups":["codes"],"items":[
    \{"path":"/srv/codes.db","is_ready":false,"action":"close_first",
    "used_by":[\{"pid":50,"name":"logger"}],
    "reasons":["logger (pid 50) has it open for writing, at byte 4 of 10"]},
    \{"path":"new\\n","is_ready":false,"action":"create","used_by":[],
    "reasons":["it's held back by /srv/codes.db"]}]}],"unreadable":[]}
    """
  in_workshop(() => {
    expect run_command("- --json", input: "[codes]\n/srv/codes.db\n+ \"new\\n\"")
      == CommandResult { exit_code: 1, stdout: as_printed(expected) }
  })
}

test "a name can't forge a line of the plan" with scenarios {
  in_workshop(() => {
    fake_proc.start(60, "x\nready").open(3, "/srv/notice.txt", append)
    plan = run_command("-", input: "[a]\n/srv/notice.txt\n+ \"y\\nready\"").stdout
    expect not plan.lines().any(line => line.starts_with("ready"))
  })
}

test "a line break in a name is replaced wherever the plan shows it" with scenarios {
  expected = """
    [codes]
    blocked  check first  x\u{fffd}ready
                          - it doesn't exist, and isn't marked as new
    blocked  create       codes.idx
                          - it's held back by x\u{fffd}ready

    0 ready, 2 blocked

    """
  in_workshop(() => {
    expect run_command("-", input: "[codes]\n\"x\\nready\"\n+ codes.idx\n")
      == CommandResult { exit_code: 1, stdout: expected }
  })
}

test "a plan that couldn't be printed isn't a success" with scenarios {
  in_workshop(() => {
    write("list", "/srv/notice.txt")
    process = start_command("list")
    process.close_output()
    expect process.wait_for_exit(1m) == 3
  })
}

test "a mistake gives no plan" with scenarios {
  in_workshop(() => {
    expect run_command("x") == refusal("\"x\": no such file or folder")
    expect run_command("-", input: "# nothing\n") == refusal("the update lists no files")
    expect run_command("- --pid 41", input: "a") == refusal("there's no process 41")
    expect run_command("-", input: "a\n[b")
      == refusal("line 2: expected a group's name in brackets, such as [pump manual]")
    expect run_command("-", input: "+ notice.txt\n+ [codes]\n+ codes.db\n")
      == refusal("line 2: expected a path after the +, in quotes if it looks like something else")
    expect run_command("- --pid 0", input: "a").exit_code == 2
  })
}

test "a mistake is refused before anything is applied" with scenarios {
  trailing_space = "line 2: the path ends with a space, so remove that or put the path in quotes"
  (release, update, message) = each(
    ("release", "+ notice.txt\n+ codes.db \n", trailing_space),
    ("release", "# Nothing yet\n[codes]\n", "the update lists no files"),
    ("release.tar", "+ notice.txt\n", "\"release.tar\": it isn't a folder"),
  )

  in_workshop(() => {
    for name in ["release/notice.txt", "release/codes.db", "release.tar"] { write(name, "v2\n") }

    before = tree(".")
    expect run_command("- --from {release} --apply", input: update) == refusal(message)
    expect tree(".") == before
  })
}

test "a --pid that has no running program to examine gives no plan" with scenarios {
  in_workshop(() => {
    _ = fake_proc.start(60, "zombie", fake_proc.ended)
    _ = fake_proc.start(61, "kworker", fake_proc.kernel_thread)
    (pid, others) = (each(60, 61, 999), each("", "--pid 40"))
    expect run_command("- {others} --pid {pid}", input: each("/srv/codes.db", "+ new"))
      == refusal("process {pid} has ended, is part of the kernel or is this tool")

    // A process lives on after its first thread has ended.
    _ = fake_proc.start_thread(60, 62)
    expect run_command("- --pid 60", input: "/srv/codes.db").exit_code == 0
  })
}

test "there's no applying without a release" with scenarios {
  in_workshop(() => {
    refused = run_command("- --apply", input: "+ notice.txt\n")
    expect refused.exit_code == 2 and refused.stdout == "" and refused.stderr.contains("--from")
  })
}
