// Reads an update's list of files, looks at what's running, and prints the plan.
import cli
import io
import ./plan { Change }
import ./release { Release }
import ./report { Report }
import ./survey { Pid }
import ./target
import ./update { Entry }
import ./usage { FileId, Survey }
import ./verdict { Policy }

// Says for each file in UPDATE whether it can be overwritten, has to be replaced by a rename, or
// must be closed first. UPDATE, or - for standard input, has one path on each line, and a line such
// as [pump manual] begins a group. Mark each file that's new, as in + pump-2027.pdf. Exits with 0
// if every change is ready, and 1 if any is blocked.
data Options {
  update: cli.FileOrDash,
  from: cli.File?,        // the release, which has each PATH's new contents at FOLDER/PATH
  pids: List<Pid> = [],   // examine only this process
  skip_unreadable: Bool,  // assume that processes which can't be examined use none of the files
  trust_positions: Bool,  // assume that a reader at byte 0 has read nothing yet
  json: Bool,             // print the plan as JSON
}

Options is cli.Cli {
  update as "UPDATE", from as "--from FOLDER", pids as "-p --pid PID"
}

data EmptyUpdate {}

EmptyUpdate is Shown {
  fn text(self) -> LogLine { "the update lists no files" }
}

fn make_report(options: Options) -> Report {
  // The plan is for all of the update's entries.
  claim before plan.steps(proposed, _, _) {
    last update.parse returned listed and last changes_in(listed) returned made and made == proposed
  }

  // It's made from a survey that looked for every existing file, in the processes that were chosen.
  claim before plan.steps(proposed, used, _) {
    any survey.run(sought, chosen) returned surveyed {
      identical(Survey { ..surveyed, changed: used.changed }, used)
        and chosen == options.pids
        and every change in proposed {
          if change.target is :existing(file) { sought.has(file.id) }
        }
    }
  }

  // Once the survey is over, each path is looked up again to see whether its file has changed.
  claim before plan.steps(proposed, used, _) {
    after survey.run returned _ {
      last changed_files(proposed) returned changed and changed == used.changed
    }
  }

  // It takes just the risks that the user has accepted.
  claim before plan.steps(_, _, risks) {
    risks.trusts_positions == options.trust_positions
      and risks.skips_unreadable == options.skip_unreadable
  }

  // The report is of that plan and that survey.
  claim before report.build(reported, answers, cited) {
    any plan.steps(proposed, used, _) returned steps {
      proposed == reported and steps == answers and identical(used, cited)
    }
  }

  claim if succeeds { last report.build returned built and built == result }

  entries = update.parse(io.reader_or_stdin(options.update.path()).read_all())

  // If the command that made the list has failed, "all ready" would be the wrong thing to say.
  if entries.is_empty() { fail EmptyUpdate {} }

  changes = changes_in(entries)
  files = existing_files(changes)
  contents = if options.from is some(folder) {
    release.examine(folder.text(), changes, files)
  } else {
    Release {}
  }

  var found = survey.run(files, options.pids)
  found.changed = changed_files(changes)
  policy = Policy {
    trusts_positions: options.trust_positions,
    skips_unreadable: options.skip_unreadable,
  }

  report.build(changes, plan.steps(changes, found, policy, contents.flaws), found)
}

fn changes_in(entries: [Entry]) -> List<Change> {
  // Each entry keeps its own group and mark, and is judged by what its own path leads to.
  claim result.size == entries.size
  claim every i in 0..entries.size { is_change_for(result[i], entries[i]) }

  var changes = List<Change>()
  for entry in entries {
    changes.push(Change {
      path: entry.path,
      group: entry.group,
      is_marked_new: entry.is_marked_new,
      target: target.examine(entry.path),
    })
  }

  changes
}

spec fn is_change_for(change: Change, entry: Entry) -> Bool {
  change.path == entry.path
    and change.group == entry.group
    and change.is_marked_new == entry.is_marked_new
    and was_found(change)
}

spec fn was_found(change: Change) -> Bool {
  any target.examine(path) returned found { path == change.path and found == change.target }
}

fn existing_files(changes: [Change]) -> Set<FileId> {
  claim every change in changes {
    if change.target is :existing(file) { result.has(file.id) }
  }

  var files = Set<FileId>()
  for change in changes {
    if change.target is :existing(file) { _ = files.add(file.id) }
  }

  files
}

// The survey is only good for a path that still leads to the file that was looked for. And a file
// that has been written meanwhile has a writer, whether or not the survey caught it.
fn changed_files(changes: [Change]) -> Set<FileId> {
  claim every change in changes {
    if change.target is :existing(file) { result.has(file.id) or was_found(change) }
  }

  var files = Set<FileId>()
  for change in changes {
    :existing(file) = change.target else continue
    if target.examine(change.path) != change.target { _ = files.add(file.id) }
  }

  files
}

fn main() -> u8 {
  // Without this, the next claim would hold for a main that did nothing but return 0.
  claim cli.read<Options> called

  // Once the options have been accepted, 0 and 1 mean that the report was printed in full, and say
  // whether every change is ready.
  claim if result <= 1 {
    after cli.read<Options> returned given {
      last make_report(given) returned made
        and (result == 0) == made.is_ready
        and last io.write_stdout(printed) returned _
        and printed == (if given.json { made.to_json() } else { made.to_text() }).bytes
    }
  }

  options = cli.read<Options>("safe-to-overwrite") catch e { return cli.report(e) }
  outcome = make_report(options) catch e { return io.report(2, "safe-to-overwrite: {e}") }
  output = if options.json { outcome.to_json() } else { outcome.to_text() }
  io.write_stdout(output) catch e {
    return io.report(3, "safe-to-overwrite: the plan is incomplete: {e}")
  }

  if outcome.is_ready { 0 } else { 1 }
}
