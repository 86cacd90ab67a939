// Finds what all the processes are doing with the update's files.
import io
import ./lookup { Lookup }
import ./process
import ./procfs { HeldLock }
import ./usage { FileId, Program, Survey, Unreadable, Use }

// Each round only examines the processes that began during the one before, so a few are enough
// unless the machine is forking without a pause.
const max_rounds = 1000

pub type Pid = Int where 1 <= it

pub data NoSuchProcess { pid: Int }

pub NoSuchProcess is Shown {
  fn text(self) -> LogLine { "there's no process {@pid}" }
}

// Examines the chosen processes, or if none are chosen, all but this one.
pub fn run(files: Set<FileId>, chosen: [Pid]) -> Survey {
  // A mistyped number would otherwise clear every file.
  for pid in chosen {
    if process.has_vanished("{pid}") { fail NoSuchProcess { pid } }
  }

  var survey = Survey {}
  var waiting = list_pids(chosen)

  // There's always a process 1, so without it /proc must be mounted with hidepid.
  if chosen.is_empty() and not waiting.has(1) {
    survey.unreadable.push(unexamined(1, "/proc hides it, and may hide others"))
  }

  own_pid = procfs.parse_status(io.read("/proc/self/stat")).pid
  lookup = Lookup(files, procfs.parse_mounts(io.read("/proc/self/mountinfo")))
  var traced_locks = Set<(FileId, HeldLock)>(), seen = Set<Int>()

  // A process may hand its files to a child and end before we reach it, as a daemon does. So /proc
  // is listed again until it shows no process that's new.
  for _ in 0..max_rounds {
    for pid in waiting {
      _ = seen.add(pid)
      if pid == own_pid { continue }
      findings = process.examine(pid, lookup)
      add_findings(edit survey, findings)
      traced_locks.add_all(findings.locks)
    }

    waiting = list_pids(chosen).filter(pid => not seen.has(pid))
    if waiting.is_empty() { break }
  }

  for pid in waiting {
    survey.unreadable.push(unexamined(pid, "processes start faster than they can be examined"))
  }

  add_other_locks(edit survey, lookup, traced_locks)
  survey
}

fn list_pids(chosen: [Pid]) -> List<Int> {
  var pids: List<Int> = if chosen.is_empty() { all_pids() } else { chosen.map(pid => Int(pid)) }
  pids.sort()
  pids.dedup()
  pids
}

fn all_pids() -> List<Int> {
  io.list_names("/proc").filter_map(name => name.parse_digits(10))
}

fn unexamined(pid: Int, reason: Str) -> Unreadable {
  Unreadable { program: Program { pid, name: "" }, reason }
}

fn add_findings(edit survey: Survey, findings: process.Findings) {
  program = findings.program
  for (file, access) in findings.accesses {
    survey.uses.get_or_insert(file, []).push(Use { program, access })
  }

  if findings.problem is some(reason) { survey.unreadable.push(Unreadable { program, reason }) }
}

// The kernel's table also has the locks that no descriptor showed: those that a mapping keeps
// alive, those of a file server's clients, and those of processes that weren't examined.
fn add_other_locks(edit survey: Survey, files: Lookup, traced: Set<(FileId, HeldLock)>) {
  for held in procfs.parse_lock_table(io.read("/proc/locks")) {
    use = Use { program: none, access: :locking(held.lock) }
    for file in files.matches(held.file) {
      if traced.has((file, held)) { continue }
      _ = survey.uses.get_or_insert(file, []).push_unique(use)
    }
  }
}
