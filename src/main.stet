// Reads an update's list of files, looks at what's running, and prints or applies the plan.
import cli
import io
import sockets
import system
import ./apply { Plan }
import ./look
import ./plan
import ./release { Release }
import ./report { Report }
import ./scan { Pid }
import ./update { Entry }
import ./verdict { Policy }

// Says for each file in UPDATE whether it can be overwritten, has to be replaced by a rename, or
// must be closed first. UPDATE, or - for standard input, has one path on each line, and a line such
// as [pump manual] begins a group. Mark each file that's new, as in + pump-2027.pdf. Exits with 0
// if every change is ready or done, 4 if any failed, and otherwise 1 if any is blocked.
data Options {
  update: cli.FileOrDash,
  from: cli.File?,        // the release, which has each PATH's new contents at FOLDER/PATH
  apply: Bool,            // carry out each batch that's ready
  pids: List<Pid> = [],   // examine only this process
  skip_unreadable: Bool,  // assume that processes which can't be examined use none of the files
  trust_positions: Bool,  // assume that a reader at byte 0 has read nothing yet
  json: Bool,             // print the plan as JSON
} where not apply or from is not none, "--apply needs --from"

Options is cli.Cli {
  update as "UPDATE", from as "--from FOLDER", pids as "-p --pid PID"
}

data EmptyUpdate {}

EmptyUpdate is Shown {
  fn text(self) -> LogLine { "the update lists no files" }
}

fn read_update(options: Options) -> List<Entry> {
  claim if succeeds { last update.parse returned listed and listed == result }

  entries = update.parse(io.reader_or_stdin(options.update.path()).read_all())

  // If the command that made the list has failed, "all ready" would be the wrong thing to say.
  if entries.is_empty() { fail EmptyUpdate {} }

  entries
}

fn make_plan(entries: [Entry], options: Options, should_stop: fn() -> Bool) -> Plan {
  // The plan is for all of the update's entries.
  claim before plan.steps(proposed, _, _, _) {
    last look.changes_in(entries) returned made and made == proposed
  }

  // It's made from a look at those changes' files, in the processes that were chosen. They were
  // compared with the release, and without one, none counts as the same.
  claim before plan.steps(proposed, used, _, _) {
    last look.first(proposed, sources, options.pids, _) returned found
      and identical(found, used)
      and if options.from is none {
        found.same.is_empty()
      } else {
        last release.examine returned examined and identical(examined.sources, sources)
      }
  }

  // It takes just the risks that the user has accepted, and so will any later look.
  claim before plan.steps(_, _, risks, _) { is_accepted(risks, options) }
  claim if succeeds {
    is_accepted(result.policy, options) and result.chosen == options.pids
  }

  // It allows for the flaws that were found in the release, and without one, for none.
  claim before plan.steps(proposed, _, _, flaws) {
    if options.from is none {
      flaws.is_empty()
    } else {
      last release.examine(_, proposed, listed) returned found
        and identical(found.flaws, flaws)
        and look.has_files_of(listed, proposed)
    }
  }

  // The result is that plan and that look, and each change that it blocks has a cause.
  claim if succeeds {
    any plan.steps(proposed, used, _, _) returned steps {
      proposed == result.changes and steps == result.steps and identical(used, result.look)
    }
  }

  claim if succeeds {
    every step in result.steps {
      step.is_ready or any other in result.steps {
        other.batch_number == step.batch_number and other.action is :close_first | :check_first
      }
    }
  }

  changes = look.changes_in(entries)
  contents = if options.from is some(folder) {
    release.examine(folder.text(), changes, look.existing_files(changes))
  } else {
    Release {}
  }

  scan.check_chosen(options.pids)
  found = look.first(changes, contents.sources, options.pids, should_stop)
  policy = Policy {
    trusts_positions: options.trust_positions,
    skips_unreadable: options.skip_unreadable,
  }

  steps = plan.steps(changes, found, policy, contents.flaws)
  Plan { changes, steps, look: found, sources: contents.sources, chosen: options.pids, policy }
}

spec fn is_accepted(risks: Policy, options: Options) -> Bool {
  risks.trusts_positions == options.trust_positions
    and risks.skips_unreadable == options.skip_unreadable
}

fn show_plan(entries: [Entry], options: Options) -> u8 {
  // What's printed is the report of the plan.
  claim before report.build(changes, steps, cited) {
    last make_plan(entries, options, _) returned made
      and changes == made.changes
      and steps == made.steps
      and identical(cited, made.look)
  }

  claim if succeeds {
    last report.build returned built and last print(built, options) returned code and code == result
  }

  made = make_plan(entries, options, () => false)
  print(report.build(made.changes, made.steps, made.look), options)
}

fn apply_plan(entries: [Entry], options: Options) -> u8 {
  // What's applied is the plan, and what's printed is the report of that.
  claim before apply.run(followed, _) {
    last make_plan(entries, options, _) returned made and identical(made, followed)
  }

  claim if succeeds {
    last apply.run returned applied
      and last print(applied.report, options) returned code
      and code == result
  }

  // Signals are held until the report is out, since it says what has changed.
  sockets.receive_signals([:int, :term, :hup], signals => {
    var is_stopping = false
    first = make_plan(entries, options, () => is_signaled(signals, edit is_stopping))
    applied = apply.run(first, () => is_signaled(signals, edit is_stopping))
    exit_code = print(applied.report, options)
    if exit_code == 3 {
      for note in applied.left_changed {
        Log.line("safe-to-overwrite: {system.unquoted_line(note)}")
      }
    }

    exit_code
  })
}

fn is_signaled(signals: sockets.SignalQueue, edit was_signaled: Bool) -> Bool {
  was_signaled = was_signaled or signals.next(wait: 0s) is not none
  was_signaled
}

// Returns the exit code.
fn print(shown: Report, options: Options) -> u8 {
  // Any code but 3 means that the report was printed in full, and says how it went.
  claim if result != 3 {
    last io.write_stdout(printed) returned _
      and printed == (if options.json { shown.to_json() } else { shown.to_text() }).bytes
      and result is 0 | 1 | 4
      and (result == 4) == has_failure(shown)
      and (result == 0) == (shown.is_ready and not has_failure(shown))
  }

  output = if options.json { shown.to_json() } else { shown.to_text() }
  io.write_stdout(output) catch e {
    return io.report(3, "safe-to-overwrite: the plan is incomplete: {e}")
  }

  if shown.has(:failed) { 4 } else if shown.is_ready { 0 } else { 1 }
}

spec fn has_failure(shown: Report) -> Bool {
  any batch in shown.batches {
    any item in batch.items { item.outcome is some(:failed) }
  }
}

fn main() -> u8 {
  // Without this, the next claim would hold for a main that did nothing but return 0.
  claim cli.read<Options> called

  // Once the options have been accepted, these codes are the outcome of the update that was read.
  claim if result is 0 | 1 | 4 {
    after cli.read<Options> returned given {
      last read_update(given) returned entries
        and if given.apply {
          last apply_plan(entries, given) returned code and code == result
        } else {
          last show_plan(entries, given) returned code and code == result
        }
    }
  }

  // Nothing is changed without --apply, or by a run that exits with 2.
  claim never uses files except [files.read, apply.run]
  claim before apply.run(_, _) { last cli.read<Options> returned given and given.apply }
  claim if result == 2 { apply.run never called }

  options = cli.read<Options>("safe-to-overwrite") catch e { return cli.report(e) }
  {
    entries = read_update(options)
    if options.apply { apply_plan(entries, options) } else { show_plan(entries, options) }
  } catch e {
    io.report(2, "safe-to-overwrite: {e}")
  }
}
