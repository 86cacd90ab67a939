// Reads an update's list of files, looks at what's running, and prints the plan.
import cli
import io
import ./look
import ./plan
import ./release { Release }
import ./report { Report }
import ./survey { Pid }
import ./update
import ./verdict { Policy }

// Says for each file in UPDATE whether it can be overwritten, has to be replaced by a rename, or
// must be closed first. UPDATE, or - for standard input, has one path on each line, and a line such
// as [pump manual] begins a group. Mark each file that's new, as in + pump-2027.pdf. Exits with 0
// if every change is ready, and 1 if any is blocked.
data Options {
  update: cli.FileOrDash,
  from: cli.File?,        // the release, which has each PATH's new contents at FOLDER/PATH
  pids: List<Pid> = [],   // examine only this process
  skip_unreadable: Bool,  // assume that processes which can't be examined use none of the files
  trust_positions: Bool,  // assume that a reader at byte 0 has read nothing yet
  json: Bool,             // print the plan as JSON
}

Options is cli.Cli {
  update as "UPDATE", from as "--from FOLDER", pids as "-p --pid PID"
}

data EmptyUpdate {}

EmptyUpdate is Shown {
  fn text(self) -> LogLine { "the update lists no files" }
}

fn make_report(options: Options) -> Report {
  // The plan is for all of the update's entries.
  claim before plan.steps(proposed, _, _, _) {
    last update.parse returned listed
      and last look.changes_in(listed) returned made
      and made == proposed
  }

  // It's made from a look at those changes' files, in the processes that were chosen.
  claim before plan.steps(proposed, used, _, _) {
    last look.at_processes(proposed, options.pids) returned found and identical(found, used)
  }

  // It takes just the risks that the user has accepted.
  claim before plan.steps(_, _, risks, _) {
    risks.trusts_positions == options.trust_positions
      and risks.skips_unreadable == options.skip_unreadable
  }

  // The report is of that plan and that survey.
  claim before report.build(reported, answers, cited) {
    any plan.steps(proposed, used, _, _) returned steps {
      proposed == reported and steps == answers and identical(used, cited)
    }
  }

  claim if succeeds { last report.build returned built and built == result }

  entries = update.parse(io.reader_or_stdin(options.update.path()).read_all())

  // If the command that made the list has failed, "all ready" would be the wrong thing to say.
  if entries.is_empty() { fail EmptyUpdate {} }

  changes = look.changes_in(entries)
  contents = if options.from is some(folder) {
    release.examine(folder.text(), changes, look.existing_files(changes))
  } else {
    Release {}
  }

  survey.check_chosen(options.pids)
  found = look.at_processes(changes, options.pids)
  policy = Policy {
    trusts_positions: options.trust_positions,
    skips_unreadable: options.skip_unreadable,
  }

  report.build(changes, plan.steps(changes, found, policy, contents.flaws), found)
}

fn main() -> u8 {
  // Without this, the next claim would hold for a main that did nothing but return 0.
  claim cli.read<Options> called

  // Once the options have been accepted, 0 and 1 mean that the report was printed in full, and say
  // whether every change is ready.
  claim if result <= 1 {
    after cli.read<Options> returned given {
      last make_report(given) returned made
        and (result == 0) == made.is_ready
        and last io.write_stdout(printed) returned _
        and printed == (if given.json { made.to_json() } else { made.to_text() }).bytes
    }
  }

  options = cli.read<Options>("safe-to-overwrite") catch e { return cli.report(e) }
  outcome = make_report(options) catch e { return io.report(2, "safe-to-overwrite: {e}") }
  output = if options.json { outcome.to_json() } else { outcome.to_text() }
  io.write_stdout(output) catch e {
    return io.report(3, "safe-to-overwrite: the plan is incomplete: {e}")
  }

  if outcome.is_ready { 0 } else { 1 }
}
