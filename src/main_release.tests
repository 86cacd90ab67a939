// Tests finding new contents in a release, and applying them when nothing interferes.
import file_details
import io
import system
import server/scenarios { CommandResult, run_command }
import ./fake_files { stamps, tree, write }
import ./workshop { as_printed, in_workshop, refusal }

test "a file that the release lacks holds back its group" with scenarios {
  expected = """
    ready    create       notice.txt

    [pump manual]
    blocked  create       pump/2027.pdf
                          - it's held back by pump/index.html
    blocked  check first  pump/index.html
                          - the release has no readable file for it

    1 ready, 2 blocked

    """
  in_workshop(() => {
    write("update", "+ notice.txt\n[pump manual]\n+ pump/2027.pdf\n+ pump/index.html\n")
    write("release/notice.txt", "Bay 2 is closed.\n")
    write("release/pump/2027.pdf", "new manual\n")
    names = io.list_names(".")
    expect run_command("update --from release") == CommandResult { exit_code: 1, stdout: expected }
    expect io.list_names(".") == names
    expect run_command("update --from update") == refusal("\"update\": it isn't a folder")
  })
}

test "an absolute path's contents are below the release too" with scenarios {
  in_workshop(() => {
    write("release/example-workshop/codes.db", "new\n")
    expect run_command("- --from release", input: "+ /example-workshop/codes.db\n")
      == CommandResult {
        stdout: "ready    create       /example-workshop/codes.db\n\n1 ready, 0 blocked\n",
      }
  })
}

test "a path with .. only gets contents from another line for its file" with scenarios {
  expected = """
    blocked  check first  d/../a.txt
                          - the release has no readable file for it
    blocked  check first  manuals
                          - the release has no readable file for it
    done     create       b.txt
    done     create       d/../b.txt
                          - it's the same file as b.txt

    2 done, 2 blocked, 0 failed

    """
  in_workshop(() => {
    write("d/keep", "old\n")
    for name in ["d/keep", "a.txt", "b.txt", "manuals/pump.pdf"] { write("release/{name}", name) }

    files = (tree(".") + ["b.txt 0:0 644 b.txt"]).sorted()
    update = "+ d/../a.txt\n+ manuals\n+ b.txt\n+ d/../b.txt\n"
    expect run_command("- --from release --apply", input: update)
      == CommandResult { exit_code: 1, stdout: expected }
    expect tree(".") == files
  })
}

test "a flaw adds to a file's other reasons, and close first comes before it" with scenarios {
  expected = """
    blocked  close first  /srv/codes.db
                          - logger (pid 50) has it open for writing, at byte 4 of 10
                          - its new contents are in a file that the update changes
    blocked  check first  /srv/pump.pdf
                          - viewer (pid 40) has it mapped into memory
                          - its new contents are in a file that the update changes
    blocked  check first  typo
                          - it doesn't exist, and isn't marked as new
                          - the release has no readable file for it

    0 ready, 3 blocked

    """
  in_workshop(() => {
    expect run_command("- --from /", input: "/srv/codes.db\n/srv/pump.pdf\ntypo")
      == CommandResult { exit_code: 1, stdout: expected }
  })
}

test "the ready batches are applied, and the blocked ones aren't" with scenarios {
  applied = """
    done     create       notice.txt

    [pump manual]
    blocked  create       pump/2027.pdf
                          - it's held back by pump/index.html
    blocked  check first  pump/index.html
                          - the release has no readable file for it

    1 done, 2 blocked, 0 failed

    """
  afterwards = """
    blocked  check first  notice.txt/x
                          - part of the path isn't a folder
    ready    create       pump

    1 ready, 1 blocked

    """
  in_workshop(() => {
    write("update", "+ notice.txt\n[pump manual]\n+ pump/2027.pdf\n+ pump/index.html\n")
    write("release/notice.txt", "Bay 2 is closed.\n")
    write("release/pump/2027.pdf", "new manual\n")
    expected = (tree(".") + ["notice.txt 0:0 644 Bay 2 is closed.\n"]).sorted()
    expect run_command("update --from release --apply")
      == CommandResult { exit_code: 1, stdout: applied }
    expect tree(".") == expected
    expect run_command("-", input: "+ notice.txt/x\n+ pump\n")
      == CommandResult { exit_code: 1, stdout: afterwards }
  })
}

test "the JSON gives each outcome, and a new file's folders are made" with scenarios {
  expected = """
    \{"is_ready":true,"batches":[\{"groups":["lists"],"items":[
    \{"path":"lists/2027/next","is_ready":true,"action":"create","used_by":[],"reasons":[],
    "outcome":"done"},
    \{"path":"./lists/2027/next","is_ready":true,"action":"create","used_by":[],
    "reasons":["it's the same file as lists/2027/next"],"outcome":"done"},
    \{"path":"lists/empty","is_ready":true,"action":"create","used_by":[],"reasons":[],
    "outcome":"done"}]}],"unreadable":[]}
    """
  in_workshop(() => {
    write("release/lists/2027/next", "+ hello.txt\n")
    write("release/lists/empty", "")
    update = "[lists]\n+ lists/2027/next\n./lists/2027/next\n+ lists/empty\n"
    expect run_command("- --from release --apply --json", input: update)
      == CommandResult { stdout: as_printed(expected) }
    expect tree("lists") == tree("release/lists")
    expect run_command("lists/2027/next")
      == CommandResult { stdout: "ready    create       hello.txt\n\n1 ready, 0 blocked\n" }
  })
}

test "a file isn't changed if it holds new contents for another" with scenarios {
  expected = """
    blocked  check first  manual.pdf
                          - it holds the new contents of manual-2026.pdf
    blocked  check first  manual-2026.pdf
                          - its new contents are in a file that the update changes
    done     create       notice.txt

    1 done, 2 blocked, 0 failed

    """
  is_hard = each(true, false)
  in_workshop(() => {
    write("manual.pdf", "2026\n")
    for name in ["manual.pdf", "notice.txt"] { write("release/{name}", "2027\n") }
    if is_hard {
      file_details.make_hard_link("manual.pdf", "release/manual-2026.pdf")
    } else {
      file_details.make_symlink("../manual.pdf", "release/manual-2026.pdf")
    }

    before = (tree("release"), stamps(["manual.pdf"]))
    ended =
      run_command("- --from release --apply", input: "manual.pdf\n+ manual-2026.pdf\n+ notice.txt")
    expect (tree("release"), stamps(["manual.pdf"])) == before
    expect ended.exit_code == 1
    expect ended.stdout.replace(
      "{" ".repeat(22)}- it has 2 hard links, and an overwrite changes all\n",
      "",
    ) == expected
  })
}

test "a file that holds new contents for another isn't kept, though it's up to date"
    with scenarios {
  expected = """
    [pair]
    blocked  check first  a
                          - its new contents are in a file that the update changes
    blocked  check first  b
                          - it holds the new contents of a
                          - it has 2 hard links, and an overwrite changes all

    0 ready, 2 blocked

    """
  in_workshop(() => {
    for name in ["a", "b", "release/b"] { write(name, "old") }
    file_details.make_hard_link("b", "release/a")
    expect run_command("- --from release", input: "[pair]\na\nb")
      == CommandResult { exit_code: 1, stdout: expected }
  })
}

test "a file that only has the same bytes as another's new contents doesn't hold them"
    with scenarios {
  expected = """
    done     keep         manual.pdf
    done     create       manual-2026.pdf

    2 done, 0 blocked, 0 failed

    """
  in_workshop(() => {
    for name in ["manual.pdf", "release/manual.pdf", "release/manual-2026.pdf"] {
      write(name, "2026\n")
    }

    before = stamps(["manual.pdf"])
    expect run_command("- --from release --apply", input: "manual.pdf\n+ manual-2026.pdf\n")
      == CommandResult { stdout: expected }
    expect stamps(["manual.pdf"]) == before
  })
}

// The first two are one file. The last two are a new file and a folder.
type Name = a | twin | b | c | fresh | shelf
type Live = Name where it is not :fresh | :shelf
type Contents = old | new | hard_link(Live) | symbolic_link(Live)

test "however the release is linked to the files, applying leaves every line's new contents" (
  lines: Map<Name, Contents>,
) with scenarios {
  in_workshop(() => {
    for name in ["a", "b", "c"] { write(name, "old") }
    file_details.make_hard_link("a", "twin")
    for folder in ["shelf", "release"] { io.make_folders("./{folder}") }
    for name, contents in lines {
      path: Path = "release/{name.name}"
      match contents {
        :old | :new => io.save(path, if contents == :old { "old" } else { "new" })
        :hard_link(to) => file_details.make_hard_link("./{to.name}", path)
        :symbolic_link(to) => file_details.make_symlink(system.any_path("../{to.name}"), path)
      }
    }

    paths = lines.map((name, _) => "release/{name.name}")
    before = stamps(paths.map(path => path[..]))
    update = lines.map((name, _) => "+ {name.name}\n").join("")
    expect run_command("- --from release --apply", input: "{update}absent").exit_code == 1
    expect stamps(paths.map(path => path[..])) == before
  })
}
