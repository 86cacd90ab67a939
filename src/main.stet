// Reads an update's list of files, looks at what's running, and prints the plan.
import cli
import io
import ./plan { Change }
import ./report { Report }
import ./survey { Pid }
import ./target
import ./update
import ./usage { FileId }
import ./verdict { Policy }

// Says for each file in UPDATE whether it can be overwritten, has to be replaced by a rename, or
// must be closed first. UPDATE, or - for standard input, has one path on each line, and a line such
// as [pump manual] begins a group. Exits with 0 if every change is ready, and 1 if any is blocked.
data Options {
  update: cli.FileOrDash,
  pids: List<Pid> = [],   // examine only this process
  skip_unreadable: Bool,  // assume that processes which can't be examined use none of the files
  trust_positions: Bool,  // assume that a reader at byte 0 has read nothing yet
  json: Bool,             // print the plan as JSON
}

Options is cli.Cli { update as "UPDATE", pids as "-p --pid PID" }

data EmptyUpdate {}

EmptyUpdate is Shown {
  fn text(self) -> LogLine { "the update lists no files" }
}

fn make_report(options: Options) -> Report {
  entries = update.parse(io.reader_or_stdin(options.update.path()).read_all())

  // If the command that made the list has failed, "all ready" would be the wrong thing to say.
  if entries.is_empty() { fail EmptyUpdate {} }

  changes = entries.map(entry => Change {
    path: entry.path,
    group: entry.group,
    target: target.examine(entry.path),
  })

  var files = Set<FileId>()
  for change in changes {
    if change.target is :existing(file) { _ = files.add(file.id) }
  }

  found = survey.run(files, options.pids)
  policy = Policy {
    trusts_positions: options.trust_positions,
    skips_unreadable: options.skip_unreadable,
  }

  report.build(changes, plan.steps(changes, found, policy), found)
}

fn main() -> u8 {
  options = cli.read<Options>("safe-to-overwrite") catch e { return cli.report(e) }
  outcome = make_report(options) catch e { return io.report(2, "safe-to-overwrite: {e}") }
  output = if options.json { outcome.to_json() } else { outcome.to_text() }
  io.write_stdout(output) catch e {
    return io.report(3, "safe-to-overwrite: the plan is incomplete: {e}")
  }

  if outcome.is_ready { 0 } else { 1 }
}
