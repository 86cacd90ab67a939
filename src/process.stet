// Finds what one process is doing with the update's files. It keeps running meanwhile, so any of
// its threads and descriptors may vanish between two reads.
import ./descriptors { Descriptors }
import ./findings { Findings }
import ./lookup { Lookup }
import ./mappings
import ./proc_files { has_vanished, read }
import ./procfs
import ./threads { SwitchCounts }
import ./usage { Program }

// A busy server never holds still, so there are limits to how often we try.
const max_thread_listings = 1000  // to find a live thread
const max_visits = 32             // to one thread
const patience = 250ms            // with one process, after which each thread gets just one visit

data ElusiveThreads {}

ElusiveThreads is Shown {
  fn text(self) -> LogLine { "its threads end faster than they can be examined" }
}

// What has been found in one process, and what it takes to bring that up to date.
pub type Examination {
  pub readonly findings: Findings,
  start_time: Int? = none,
  counts: SwitchCounts = Map(),  // from before the threads were last examined
  descriptors: Descriptors = Descriptors(),
}
  claim @descriptors.are_recorded_in(@findings)
  // Nothing that has been found is forgotten, even if a later read fails.
  claim every method { @findings.has_all_of(old @findings) }

pub fn unexamined(pid: Int, reason: Str) -> Examination {
  claim result.findings.program.pid == pid and result.findings.problem is not none

  var findings = Findings(Program { pid, name: "" })
  findings.add_problem(reason)
  Examination { findings }
}

// `earlier` is what was found of these files before, which is then only brought up to date. That
// has to be quick, so all such processes share their patience, from the time that their scan began.
pub fn examine(
  pid: Int,
  files: Lookup,
  take earlier: Examination? = none,
  began_at: MonotonicTime = MonotonicTime.distant_past(),
) -> Examination {
  claim result.findings.program.pid == pid

  var examination = Examination { findings: Findings(Program { pid, name: "" }) }
  {
    stat = read("{pid}/stat")
    program = Program { pid, name: procfs.parse_stat(stat).name }
    start_time = procfs.parse_start_time(stat)
    if take earlier is some(known)
        and (known.findings.program, known.start_time) == (program, start_time) {
      examination = known

      // A ring may have been given more files, but it's no use waiting twice in vain.
      if examination.findings.problem is none { examination.descriptors.await_rings_again() }
      examination.add_threads(files, deadline: began_at + patience)
    } else {
      examination = Examination { findings: Findings(program), start_time }
      examination.add_threads(files, deadline: Clock.monotonic() + patience)
    }
  } catch e {
    if not has_vanished("{pid}") { examination.findings.replace_problem("{e}") }
  }

  examination
}

// A thread can have descriptors of its own, and /proc/PID shows nothing once the first thread has
// ended, so each thread is examined. They all share one set of mappings.
//
// Only a thread that runs can open or map a file. So one that has slept since it was last examined
// is passed over: what it has gained is in the descriptors of another, which has run.
fn Examination.add_threads(edit self, files: Lookup, deadline: MonotonicTime) {
  // It only stops once it has examined a live thread, or knows that there's none, or that none has
  // run.
  claim if succeeds {
    threads.can_use_files returned true
      or last threads.has_ended returned true
      or (last threads.folders returned listed
        and last threads.sleepers returned idle
        and every thread in listed { idle.has(thread) })
  }

  pid = @findings.program.pid
  earlier = replace(edit @counts, Map())
  for _ in 0..max_thread_listings {
    listed = threads.folders(pid)
    @counts = threads.switch_counts(pid, listed)
    asleep = threads.sleepers(earlier, @counts)
    if not asleep.is_empty() and listed.all(thread => asleep.has(thread)) { return }

    var has_mappings = false
    for folder in listed {
      invariant if has_mappings { threads.can_use_files returned true }

      if has_mappings and asleep.has(folder) { continue }
      if @add_thread(folder, files, has_mappings, deadline) { has_mappings = true }
    }

    if has_mappings or threads.has_ended(pid) { return }
  }

  fail ElusiveThreads {}
}

// A thread that runs while it's read may move a descriptor or a mapping away and put it back. So
// it's visited until it has slept through a whole visit. Returns false if it didn't outlive any of
// them.
fn Examination.add_thread(
  edit self,
  thread: Str,
  files: Lookup,
  has_mappings: Bool,
  deadline: MonotonicTime,
) -> Bool {
  claim if succeeds and result { threads.can_use_files returned true }

  for visit in 0..max_visits {
    count = threads.switch_count(thread)
    var problem: Text? = none

    // Descriptors come first, so that a file that's being mapped and then closed is seen.
    @descriptors.add_all(thread, files, edit @findings) catch e { problem = "{e}" }
    if visit > 0 or not has_mappings {
      mappings.add_all(thread, files, edit @findings) catch e { problem = "{e}" }
    }

    // Failed reads and empty ones only mean something if the thread outlived them.
    if not threads.can_use_files(thread) { return visit > 0 }
    if problem is some(it) { @findings.add_problem(it) }

    if threads.has_slept(thread, since: count) or Clock.monotonic() > deadline { break }
  }

  true
}
