// Tests paths that don't lead to a file: new ones, missing ones and ones that are unusable.
import io
import server/scenarios { CommandResult, run_command }
import ./fake_files { stamps, write }
import ./workshop { as_printed, in_workshop }

test "a file that's marked as new is ready to create" with scenarios {
  expected = """
    ready    create       notice.txt

    [pump manual]
    ready    create       pump/2027.pdf
    ready    create       [draft] notes

    3 ready, 0 blocked

    """
  in_workshop(() => {
    update = "+ notice.txt\n[pump manual]\n  +   pump/2027.pdf\n+ \"[draft] notes\"\n"
    expect run_command("-", input: update) == CommandResult { exit_code: 0, stdout: expected }
  })
}

test "one mark is enough for all the lines that name a file" with scenarios {
  expected = """
    [pump] + [ladder]
    ready    create       index.html
    ready    create       ./index.html
                          - it's the same file as index.html

    2 ready, 0 blocked

    """
  in_workshop(() => {
    expect run_command("-", input: "[pump]\nindex.html\n[ladder]\n+ ./index.html\n")
      == CommandResult { exit_code: 0, stdout: expected }
  })
}

test "the JSON shows a new file without its mark" with scenarios {
  expected = """
    \{"is_ready":false,"batches":[\{"groups":[],"items":[
    \{"path":"~/codes.db","is_ready":false,"action":"check_first","used_by":[],
    "reasons":["it doesn't exist, and isn't marked as new"]}]},\{"groups":[],"items":[
    \{"path":"codes.idx","is_ready":true,"action":"create","used_by":[],"reasons":[]}]}],
    "unreadable":[]}
    """
  in_workshop(() => {
    expect run_command("- --json", input: "~/codes.db\n+ codes.idx\n")
      == CommandResult { exit_code: 1, stdout: as_printed(expected) }
  })
}

test "a new file and another below it are both blocked, and their groups stay apart"
    with scenarios {
  expected = """
    ready    create       newer

    [a]
    blocked  check first  new
                          - it can't be created along with ./new/deep/child
    blocked  create       a.txt
                          - it's held back by new

    [b]
    blocked  check first  ./new/deep/child
                          - it can't be created along with new

    [c]
    blocked  check first  new/other
                          - it can't be created along with new

    1 ready, 4 blocked

    """
  in_workshop(() => {
    update = "+ newer\n[a]\n+ new\n+ a.txt\n[b]\n+ ./new/deep/child\n[c]\n+ new/other\n"
    expect run_command("-", input: update) == CommandResult { exit_code: 1, stdout: expected }
  })
}

test "a missing file that isn't marked is blocked, and isn't made" with scenarios {
  expected = """
    blocked  check first  notice.txt
                          - it doesn't exist, and isn't marked as new

    0 ready, 1 blocked

    """
  in_workshop(() => {
    expect run_command("-", input: "notice.txt\n")
      == CommandResult { exit_code: 1, stdout: expected }
    expect not io.exists("notice.txt")
  })
}

test "a list that's run from the wrong folder isn't ready" with scenarios {
  expected = """
    [codes]
    blocked  check first  codes.db
                          - it doesn't exist, and isn't marked as new
    blocked  check first  codes.idx
                          - it doesn't exist, and isn't marked as new

    0 ready, 2 blocked

    """
  in_workshop(() => {
    write("update", "[codes]\ncodes.db\ncodes.idx\n")
    for file in ["shop/codes.db", "shop/codes.idx"] { write(file, "old\n") }
    expect run_command("update") == CommandResult { exit_code: 1, stdout: expected }
  })
}

test "no option clears a missing file that isn't marked, or its group" with scenarios {
  expected = """
    blocked  check first  +x
                          - it doesn't exist, and isn't marked as new
    blocked  check first  + x
                          - it doesn't exist, and isn't marked as new

    [codes]
    blocked  create       codes.idx
                          - it's held back by *.db
    blocked  check first  *.db
                          - it doesn't exist, and isn't marked as new

    0 ready, 4 blocked

    """
  in_workshop(() => {
    update = "+x\n\"+ x\"\n[codes]\n+ codes.idx\n*.db\n"
    expect run_command("- --skip-unreadable --trust-positions", input: update)
      == CommandResult { exit_code: 1, stdout: expected }
  })
}

test "a marked path that exists or is unusable is judged as if it had no mark" with scenarios {
  in_workshop(() => {
    write("manuals/pump.pdf", "old\n")
    expect run_command("-", input: "+ manuals\n") == CommandResult {
      exit_code: 1,
      stdout: """
        blocked  check first  manuals
                              - it isn't a regular file

        0 ready, 1 blocked

        """,
    }

    path = each("/srv/codes.db", "/srv/latest.pdf", "/srv/ladder.idx", "new/", "other/../new")
    expect run_command("-", input: "new\n+ {path}") == run_command("-", input: "new\n{path}")
  })
}

test "a mark on an unusable path doesn't mark the name in it" with scenarios {
  expected = """
    blocked  check first  new/
                          - the path doesn't end with a file's name
    blocked  check first  other/../new
                          - the path has .. after something that's no folder
    blocked  check first  new
                          - it doesn't exist, and isn't marked as new

    0 ready, 3 blocked

    """
  in_workshop(() => {
    expect run_command("-", input: "+ new/\n+ other/../new\nnew\n")
      == CommandResult { exit_code: 1, stdout: expected }
  })
}

test "a file's name with a slash after it isn't called a link that leads nowhere" with scenarios {
  alone = """
    blocked  check first  codes.db/
                          - the path doesn't end with a file's name

    0 ready, 1 blocked

    """
  several = """
    blocked  check first  codes.db//
                          - the path doesn't end with a file's name
    blocked  check first  ./manuals/pump.pdf/
                          - the path doesn't end with a file's name
    blocked  check first  codes.db/.
                          - the path doesn't end with a file's name
    blocked  check first  codes.db/x
                          - part of the path isn't a folder
    blocked  check first  manuals/
                          - it isn't a regular file
    blocked  check first  new/
                          - the path doesn't end with a file's name

    0 ready, 6 blocked

    """
  as_json = """
    \{"is_ready":false,"batches":[\{"groups":[],"items":[
    \{"path":"codes.db/","is_ready":false,"action":"check_first","used_by":[],
    "reasons":["the path doesn't end with a file's name"]}]}],"unreadable":[]}
    """
  in_workshop(() => {
    for name in ["codes.db", "manuals/pump.pdf"] { write(name, "old\n") }
    expect run_command("-", input: "codes.db/\n") == CommandResult { exit_code: 1, stdout: alone }
    expect run_command("- --json", input: "codes.db/\n")
      == CommandResult { exit_code: 1, stdout: as_printed(as_json) }

    update = "+ codes.db//\n./manuals/pump.pdf/\ncodes.db/.\ncodes.db/x\nmanuals/\n+ new/\n"
    expect run_command("-", input: update) == CommandResult { exit_code: 1, stdout: several }
  })
}

test "a file's name with a slash after it holds back its group" with scenarios {
  expected = """
    done     create       notice.txt

    [codes]
    blocked  check first  codes.db/
                          - the path doesn't end with a file's name
    blocked  create       codes.idx
                          - it's held back by codes.db/

    1 done, 2 blocked, 0 failed

    """
  in_workshop(() => {
    write("codes.db", "v1\n")
    for name in ["codes.db", "codes.idx"] { write("release/{name}", "v2\n") }
    write("release/notice.txt", "Bay 2 is closed.\n")
    before = stamps(["codes.db"])
    update = "+ notice.txt\n[codes]\ncodes.db/\n+ codes.idx\n"
    expect run_command("- --from release --apply", input: update)
      == CommandResult { exit_code: 1, stdout: expected }
    expect stamps(["codes.db"]) == before
  })
}
