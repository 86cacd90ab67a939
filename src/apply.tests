// These tests run the real main on a simulated machine, and interfere with it.
import file_details
import io
import sim
import system { any_path }
import tasks
import unix
import server/scenarios { CommandResult, HostProcess, run_command, start_command }
import ./fake_files { id, is_working_file, stamps, tree, tree_without_working_files, write }
import ./fake_machine { deny, end_stall, fail_change, stall }
import ./fake_proc
import ./main
import ./turns

const command = "update --from /release --apply"

const stopped_note = "the update was stopped before it could be applied"

const update = """
  /srv/notice.txt
  [codes]
  /srv/codes.db
  + /srv/new/codes.idx
  /srv/manual.pdf
  [parts]
  /srv/parts.csv
  """

// codes.db has a hard link that isn't listed.
fn in_workshop(scene: fn()) {
  scenarios.run(main.main, autostart: false, () => {
    _ = fake_proc.boot()
    write("update", update)
    for name in ["notice.txt", "codes.db", "manual.pdf", "parts.csv"] {
      write("/srv/{name}", "old {name}")
      write("/release/srv/{name}", "new")
    }

    write("/release/srv/new/codes.idx", "new")
    file_details.make_hard_link("/srv/codes.db", "/srv/codes.link")
    scene()
  })
}

// Returns what /srv should hold if just these batches have been applied.
fn tree_with(notice: Bool, codes: Bool, parts: Bool) -> List<Text> {
  folder: List<Text> = if codes { ["new/", "new/codes.idx 0:0 644 new"] } else { [] }
  [file("codes.db", codes), "codes.link = codes.db", file("manual.pdf", codes)]
    + folder
    + [file("notice.txt", notice), file("parts.csv", parts)]
}

fn file(name: Str, is_new: Bool) -> Text {
  "{name} 0:0 644 {if is_new { "new" } else { "old {name}" }}"
}

// Returns each row's status and action.
fn answers(output: Str) -> List<Text> {
  output.lines()
    .filter(line => line.contains("  /srv/"))
    .map(line => line[..22].words().list().join(" "))
}

// Applies the update, with each sync taking a second, and does something `after` it has begun.
fn apply_slowly(after: Duration, options: Str, meanwhile: fn(HostProcess)) -> CommandResult {
  scenarios.set_disk_fault(:slow(1s))
  process = start_command("{command} {options}")
  _ = tasks.sleep(after)
  meanwhile(process)
  exit_code = process.wait_for_exit(5m) else panic("it never ended")
  CommandResult { exit_code, stdout: process.stdout() }
}

// This is while the second batch is being copied.
const during_copying = 1500ms

test "a program that begins writing during the copying blocks its batch" with scenarios {
  in_workshop(() => {
    ended = apply_slowly(during_copying, "", _ => {
      fake_proc.start(50, "logger").open(3, "/srv/codes.db", fake_proc.append)
      if each(true, false) { fake_proc.lease("/srv/manual.pdf") }
    })

    expect ended.exit_code == 1 and answers(ended.stdout)[1] == "blocked close first"
    expect ended.stdout.contains("- logger (pid 50) has it open for appending\n")
    expect tree("/srv") == tree_with(true, false, true)
  })
}

test "a file that's mapped during the copying is renamed and not overwritten" with scenarios {
  in_workshop(() => {
    ended = apply_slowly(
      during_copying,
      "",
      _ => fake_proc.start(40, "viewer").map("/srv/codes.db", "r--p"),
    )
    expect ended.exit_code == 0 and answers(ended.stdout)[1] == "done rename"
    expect ended.stdout.contains("- its hard links that aren't listed keep the old contents\n")
    expect tree("/srv")[..2] == ["codes.db 0:0 644 new", "codes.link 0:0 644 old codes.db"]
  })
}

test "no batch is begun on a look that's over a second old" with scenarios {
  seconds = each(0..9)
  in_workshop(() => {
    var had_begun = false
    ended = apply_slowly(250ms + 1s * seconds, "", _ => {
      fake_proc.start(50, "logger").open(3, "/srv/codes.link", fake_proc.append)
      _ = tasks.sleep(1s)
      had_begun = scenarios.read_file("/srv/codes.db") == "new"
    })

    expect had_begun or answers(ended.stdout)[1] == "blocked close first"
    if seconds == 8 { expect had_begun }
  })
}

type Arrival = writes | maps | starts_and_writes | locks_unseen

test "wherever a run is held up, a program that came a second before a batch is allowed for"
    with scenarios {
  (seconds, arrival) = (each(0..5), each(Arrival.all))
  place = each<Text>("/proc/1", "/proc/60", "/proc/999/mountinfo", "/srv/parts.csv")
  in_workshop(() => {
    write("update", "/srv/codes.db\n/srv/parts.csv")
    program = fake_proc.start(50, "latecomer")
    _ = fake_proc.start(60, "server")
    var had_begun = false
    ended = apply_slowly(250ms + 1s * seconds, "", _ => {
      stall(place)
      _ = tasks.sleep(10s)
      had_begun = scenarios.read_file("/srv/codes.db") == "new"
      match arrival {
        :writes => program.open(3, "/srv/codes.link", fake_proc.append)
        :maps => program.map("/srv/codes.link", "r--p")
        :starts_and_writes =>
          fake_proc.start(55, "logger").open(3, "/srv/codes.link", fake_proc.append)
        :locks_unseen => fake_proc.lease("/srv/codes.link")
      }

      _ = tasks.sleep(1s)
      end_stall()
    })

    expected = if arrival == :maps { "done rename" } else { "blocked close first" }
    expect answers(ended.stdout)
      == [if had_begun { "done overwrite" } else { expected }, "done overwrite"]
    expect (io.read_text("/srv/codes.link") == "new") == had_begun
  })
}

test "if no scan is ever quick, only the batches that change no existing file are applied"
    with scenarios {
  in_workshop(() => {
    write(
      "update",
      "/srv/codes.db\n/srv/manual.pdf\n/srv/parts.csv\n+ /srv/new/codes.idx\n/srv/notice.txt",
    )
    write("/release/srv/notice.txt", "old notice.txt")
    logger = fake_proc.start(50, "logger")
    ended = apply_slowly(during_copying, "", process => {
      logger.open(3, "/srv/parts.csv", fake_proc.append)

      // One process or the other is always held up, so each scan waits over a second.
      for turn in 0..20 {
        stall(if turn % 2 == 0 { "/proc/1" } else { "/proc/50" })
        _ = tasks.sleep(2s)
      }

      expect process.exit_code() == 4
      end_stall()
    })

    expect answers(ended.stdout)
      == ["failed overwrite", "failed overwrite", "blocked close first", "done create", "done keep"]
    expect ended.stdout.count("- the processes couldn't all be examined within a second\n") == 2
    expect not ended.stdout.contains(stopped_note)
    expect tree("/srv").filter(it => not it.starts_with("new/")) == tree_with(false, false, false)
  })
}

test "each look is under the options that were given" with scenarios {
  (options, expected) = each(
    ("", "blocked check first"),
    ("--skip-unreadable", "done rename"),
    ("--skip-unreadable --trust-positions", "done overwrite"),
    ("--pid 60", "done overwrite"),
  )

  in_workshop(() => {
    _ = fake_proc.start(60, "brief")
    ended = apply_slowly(during_copying, options, _ => {
      io.remove_tree("/proc/60", durable: false)
      fake_proc.start(40, "reader").open(3, "/srv/parts.csv", fake_proc.read_only)
      deny("/proc/1/task/1/maps")
    })

    expect answers(ended.stdout)[4] == expected
    expect ended.stdout.contains("init (pid 1)") == (options != "--pid 60")
  })
}

test "what someone saves during the copying is kept" with scenarios {
  (path, exit_code, reason) = each(
    ("/srv/manual.pdf", 1, "it was changed or replaced during the scan"),
    ("/srv/new/codes.idx", 4, "it couldn't be created: it already exists"),
    ("/release/srv/manual.pdf", 4, "its file in the release couldn't be read: it has changed"),
  )

  in_workshop(() => {
    ended = apply_slowly(during_copying, "", _ => scenarios.write_file(path, "theirs"))
    expect ended.exit_code == exit_code and ended.stdout.contains("- {reason}")
    expect scenarios.read_file(path) == "theirs"
    expect scenarios.read_file("/srv/codes.db") == "old codes.db"
    expect ended.stdout.contains("- its batch failed because of /srv/") == (exit_code == 4)
  })
}

test "a batch fails if the processes can't be looked at again" with scenarios {
  in_workshop(() => {
    ended = apply_slowly(during_copying, "", _ => io.remove("/proc/999/mountinfo", durable: false))
    expect ended.exit_code == 4 and tree("/srv") == tree_with(false, false, false)
    expect ended.stdout.count("- the processes couldn't be examined again: ") == 5
    expect not ended.stdout.contains(stopped_note)
  })
}

test "a batch that doesn't fit fails, and the others each need room only for themselves"
    with scenarios {
  in_workshop(() => {
    write("/release/srv/manual.pdf", "x".repeat(1000))
    scenarios.main_host().edit_disk(disk => { disk.free_bytes = 4 })
    ended = run_command(command)
    expect ended.exit_code == 4 and tree("/srv") == tree_with(true, false, true)
    expect ended.stdout.contains("- its new contents couldn't be copied: the disk is full\n")
  })
}

// A run makes fewer changes than this.
const last_change = 60

test "whichever change fails, the output is true of the files" with scenarios {
  change = each(0..=last_change)
  in_workshop(() => {
    fail_change(change)
    ended = run_command(command)
    done = answers(ended.stdout).map(answer => answer.starts_with("done"))
    files = tree_without_working_files("/srv")
    working = tree("/srv").filter(it => is_working_file(it))
    expect files == tree_with(done[0], done[1], done[4]) and done[1..4].all(it => it == done[1])
    expect [done[0], done[1], done[4]].count(it => not it) <= 1
    expect ended.exit_code == if done.has(false) { 4 } else { 0 }
    expect working.all(it => ended.stdout.contains("{it.cut(' ').0} couldn't be removed"))
    if change == last_change {
      expect scenarios.main_host().edit_disk(disk => not disk.failing_changes.is_empty())
    }
  })
}

test "a file that can't be put back is named, even if the output is lost" with scenarios {
  is_lost = each(true, false)
  in_workshop(() => {
    write("update", "/srv/codes.db")

    // The draft and the backup are synced, and then nothing more is.
    scenarios.set_disk_fault(:error_after(2), checks_next_run: false)
    process = start_command(command)
    if is_lost { process.close_output() }
    expect process.wait_for_exit(1m) == if is_lost { 3 } else { 4 }

    said = if is_lost { process.stderr() } else { process.stdout() }
    (_, some(rest)) = said.cut_text(
      "/srv/codes.db is left changed, and its old contents are kept in "
    ) else panic("it said {said}")
    expect scenarios.read_file(rest.cut('\n').0) == "old codes.db"
  })
}

test "a signal leaves each batch done or untouched, and fails the rest" with scenarios {
  (seconds, signal) = (each(0..12), each<unix.SignalKind>(:int, :term, :hup))
  in_workshop(() => {
    ended = apply_slowly(500ms + 1s * seconds, "", process => process.signal(signal))
    done = answers(ended.stdout).map(answer => answer.starts_with("done"))
    expect tree("/srv") == tree_with(done[0], done[1], done[4])
      and done[1..4].all(it => it == done[1])

    failed = done.count(it => not it)
    expect ended.stdout.ends_with("\n{5 - failed} done, 0 blocked, {failed} failed\n")
    expect ended.stdout.count(stopped_note) == failed
    expect ended.exit_code == if failed > 0 { 4 } else { 0 }
    if seconds == 0 { expect failed == 5 }
    if seconds == 11 { expect failed == 0 }
  })
}

test "after a kill or a power cut, the same command finishes the update" with scenarios {
  (seconds, is_kill) = (each(0..9), each(true, false))
  in_workshop(() => {
    io.sync_tree("/")
    scenarios.set_disk_fault(:slow(1s))
    _ = start_command(command)
    _ = tasks.sleep(500ms + 1s * seconds)
    if is_kill { scenarios.kill() } else { scenarios.power_loss() }

    scenarios.set_disk_fault(:ok)
    expect run_command(command).exit_code == 0
    expect tree_without_working_files("/srv") == tree_with(true, true, true)

    // That's on disk, even where the second run only kept what the first had left.
    scenarios.power_loss()
    expect tree_without_working_files("/srv") == tree_with(true, true, true)
  })
}

test "two runs at once leave each batch whole, and from one release" with scenarios {
  delay = 500ms * each(0..18)
  in_workshop(() => {
    for name in ["notice.txt", "codes.db", "manual.pdf", "parts.csv", "new/codes.idx"] {
      write("/rival/srv/{name}", "rival")
    }

    _ = apply_slowly(delay, "", _ => { _ = run_command("update --from /rival --apply") })
    expect tree("/srv").map(it => it.replace(" rival", " new")) == tree_with(true, true, true)
    texts =
      ["codes.db", "new/codes.idx", "manual.pdf"].map(name => scenarios.read_file("/srv/{name}"))
    expect texts.all(text => text == texts[0])
  })
}

// How a file starts out. If it has a hard link, the second update lists it by that name.
type Start = old | linked | missing | as_in_first | as_in_second

// Applies both at once, with either one paused before any of its calls, and returns what they say.
fn apply_both() -> List<Text> {
  simulate(only: [], () => {
    sim.set_max_delay(100ms)
    runs = ["first", "second"].map(name => start_command("{name}.list --from /{name} --apply"))
    for process in runs { expect process.wait_for_exit(5m) is some(0 | 1 | 4) }
    runs.map(process => process.stdout())
  })
}

test "however two runs interleave, a group is untouched or all as one that's done left it"
    with scenarios {
  starts = each<List<Start>>(
    [:old, :old],
    [:linked, :linked],
    [:missing, :old],
    [:missing, :missing],
    [:as_in_first, :as_in_second],
  )

  scenarios.run(main.main, autostart: false, () => {
    _ = fake_proc.boot()
    var firsts = List<Text>(), seconds = List<Text>()
    for at, start in starts {
      path = if start == :missing { "/srv/new/f{at}" } else { "/srv/f{at}" }
      alias = if start == :linked { "{path}.link" } else { path }
      if start != :missing { write(path, start.name.trim_prefix("as_in_")) }
      if start == :linked { file_details.make_hard_link(any_path(path), any_path(alias)) }
      write("/first{path}", "first")
      write("/second{alias}", "second")
      firsts.push(path)
      seconds.insert(0, alias)
    }

    io.make_folders("/srv")
    write("first.list", "[all]\n+ {firsts.join("\n+ ")}")
    write("second.list", "[all]\n+ {seconds.join("\n+ ")}")
    before = contents_of(firsts)
    said = apply_both()
    var allowed = List<List<Text?>>()
    for at, name in ["first", "second"] {
      if said[at].contains("\n2 done") { allowed.push([name, name]) }
    }

    if allowed.is_empty() { allowed.push(before) }
    expect allowed.has(contents_of(firsts))
    expect not tree("/srv").any(entry => is_working_file(entry.trim_prefix("new/")))
  })
}

fn contents_of(paths: [Text]) -> List<Text?> {
  paths.map(path => if io.exists(any_path(path)) { io.read_text(any_path(path)) } else { none })
}

test "runs on unrelated files both succeed, even in a folder that both have to make"
    with scenarios {
  folder = each("/srv", "/srv/new/deep")
  in_workshop(() => {
    for (name, existing) in [("first", "/srv/notice.txt"), ("second", "/srv/parts.csv")] {
      write("{name}.list", "[all]\n{existing}\n+ {folder}/{name}")
      for path in [existing, "{folder}/{name}"] { write("/{name}{path}", name) }
    }

    expect apply_both().all(output => output.ends_with("\n2 done, 0 blocked, 0 failed\n"))
  })
}

test "every batch fails, and says why, if there's no way to take a turn" with scenarios {
  in_workshop(() => {
    ended = apply_slowly(during_copying, "", _ => deny("/"))
    expect ended.exit_code == 4 and not ended.stdout.contains(stopped_note)
    expect ended.stdout.count("- another run couldn't be kept out: ") == 5
  })
}

test "a run waits for its turn, but a signal ends the wait" with scenarios {
  is_signaled = each(true, false)
  in_workshop(() => {
    turn = turns.wait_for(Set.of([id("/srv/codes.link")]), () => false)
    process = start_command(command)
    expect process.wait_for_exit(10s) is none
    if is_signaled { process.signal(:int) } else { _ = take turn }

    expect process.wait_for_exit(1m) == if is_signaled { 4 } else { 0 }
    expect tree("/srv") == tree_with(not is_signaled, not is_signaled, not is_signaled)
  })
}

// codes.db is up to date, and the rest of its group isn't.
fn with_codes_kept(scene: fn()) {
  in_workshop(() => {
    write("/release/srv/codes.db", "old codes.db")
    scene()
  })
}

// This is after codes.db has been synced, while the rest of its batch is being copied.
const after_keeping = 3500ms

test "a program that begins using a kept file doesn't block its batch" with scenarios {
  with_codes_kept(() => {
    before = stamps(["/srv/codes.db", "/srv/codes.link"])
    ended = apply_slowly(each(during_copying, after_keeping), "", _ => {
      logger = fake_proc.start(50, "logger")
      logger.open(3, "/srv/codes.db", fake_proc.append)
      logger.lock(3, "/srv/codes.db")
      logger.map("/srv/codes.db", "rw-s")
    })

    expect ended.exit_code == 0 and ended.stdout.contains("keep         /srv/codes.db\ndone ")
    expect stamps(["/srv/codes.db", "/srv/codes.link"]) == before
    expect scenarios.read_file("/srv/manual.pdf") == "new"
  })
}

type Lapse = saved | leased | release_saved | release_leased

test "a file that's no longer sure to be up to date is neither kept nor replaced" with scenarios {
  not_compared = "/release//srv/codes.db couldn't be compared again"
  (lapse, answer, reason) = each<(Lapse, Str, Text)>(
    (:saved, "blocked check first", "it was changed or replaced during the scan"),
    (:leased, "blocked close first", "some program holds an exclusive lease"),
    (:release_saved, "failed overwrite", "{not_compared}: it has changed"),
    (:release_leased, "failed overwrite", "{not_compared}: "),
  )

  with_codes_kept(() => {
    ended = apply_slowly(each(during_copying, after_keeping), "", _ => match lapse {
      :saved => io.open_to_write("/srv/codes.db", create: false).write_at(0, "new")
      :leased => fake_proc.lease("/srv/codes.db")
      :release_saved => write("/release/srv/codes.db", "new codes.db")
      :release_leased => fake_proc.lease("/release/srv/codes.db")
    })

    expect answers(ended.stdout)[1] == answer
    expect ended.stdout.contains("- {reason}")
    expect ended.exit_code == if answer.starts_with("failed") { 4 } else { 1 }
    expect tree("/srv").map(it => it.replace("new codes", "old codes"))
      == tree_with(true, false, true)
    expect (scenarios.read_file("/srv/codes.db") == "new codes.db") == (lapse == :saved)
  })
}

test "whichever change fails, a kept file is untouched, and shares its batch's outcome"
    with scenarios {
  change = each(0..=last_change)
  with_codes_kept(() => {
    before = stamps(["/srv/codes.db"])
    fail_change(change)
    rows = answers(run_command(command).stdout)
    status = if scenarios.read_file("/srv/manual.pdf") == "new" { "done" } else { "failed" }
    expect rows[1..4] == ["{status} keep", "{status} create", "{status} overwrite"]
    expect stamps(["/srv/codes.db"]) == before
  })
}

test "a signal fails a kept file along with its batch" with scenarios {
  with_codes_kept(() => {
    ended = apply_slowly(after_keeping, "", process => process.signal(:int))
    expect ended.exit_code == 4 and answers(ended.stdout)[1] == "failed keep"
    expect ended.stdout.count(stopped_note) == 5
  })
}
