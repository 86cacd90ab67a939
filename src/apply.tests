// These tests run the real main on a simulated machine, and interfere with it.
import file_details
import tasks
import unix
import server/scenarios { CommandResult, HostProcess, run_command, start_command }
import ./bench { tree }
import ./fake_proc { write }
import ./main

const command = "update --from /release --apply"

const update = """
  /srv/notice.txt
  [codes]
  /srv/codes.db
  + /srv/new/codes.idx
  /srv/manual.pdf
  [parts]
  /srv/parts.csv
  """

// codes.db has a hard link that isn't listed.
fn in_workshop(scene: fn()) {
  scenarios.run(main.main, autostart: false, () => {
    _ = fake_proc.boot()
    write("update", update)
    for name in ["notice.txt", "codes.db", "manual.pdf", "parts.csv"] {
      write("/srv/{name}", "old {name}")
      write("/release/srv/{name}", "new")
    }

    write("/release/srv/new/codes.idx", "new")
    file_details.make_hard_link("/srv/codes.db", "/srv/codes.link")
    scene()
  })
}

// Returns what /srv should hold if just these batches have been applied.
fn tree_with(notice: Bool, codes: Bool, parts: Bool) -> List<Text> {
  folder: List<Text> = if codes { ["new/", "new/codes.idx 0:0 644 new"] } else { [] }
  [file("codes.db", codes), "codes.link = codes.db", file("manual.pdf", codes)]
    + folder
    + [file("notice.txt", notice), file("parts.csv", parts)]
}

fn file(name: Str, is_new: Bool) -> Text {
  "{name} 0:0 644 {if is_new { "new" } else { "old {name}" }}"
}

// Returns each row's status and action.
fn answers(output: Str) -> List<Text> {
  output.lines()
    .filter(line => line.contains("  /srv/"))
    .map(line => line[..22].words().list().join(" "))
}

// Applies the update, with each sync taking a second, and does something `after` it has begun.
fn apply_slowly(after: Duration, options: Str, meanwhile: fn(HostProcess)) -> CommandResult {
  scenarios.set_disk_fault(:slow(1s))
  process = start_command("{command} {options}")
  _ = tasks.sleep(after)
  meanwhile(process)
  exit_code = process.wait_for_exit(5m) else panic("it never ended")
  CommandResult { exit_code, stdout: process.stdout() }
}

test "a signal leaves each batch done or untouched, and fails the rest" with scenarios {
  (seconds, signal) = (each(0..12), each<unix.SignalKind>(:int, :term, :hup))
  in_workshop(() => {
    ended = apply_slowly(500ms + 1s * seconds, "", process => process.signal(signal))
    done = answers(ended.stdout).map(answer => answer.starts_with("done"))
    expect tree("/srv") == tree_with(done[0], done[1], done[4])
      and done[1..4].all(it => it == done[1])

    failed = done.count(it => not it)
    expect ended.stdout.ends_with("\n{5 - failed} done, 0 blocked, {failed} failed\n")
    expect ended.stdout.count(stopped_note) == failed
    expect ended.exit_code == if failed > 0 { 4 } else { 0 }
    if seconds == 0 { expect failed == 5 }
    if seconds == 11 { expect failed == 0 }
  })
}
