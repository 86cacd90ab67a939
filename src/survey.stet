// Finds what all the processes are doing with the update's files.
import io
import ./lookup { Lookup }
import ./process
import ./procfs { HeldLock }
import ./usage { FileId, Program, Survey, Unreadable, Use }

pub type Pid = Int where 1 <= it

pub data NoSuchProcess { pid: Int }

pub NoSuchProcess is Shown {
  fn text(self) -> LogLine { "there's no process {@pid}" }
}

// Examines the chosen processes, or if none are chosen, all but this one.
pub fn run(files: Set<FileId>, chosen: [Pid]) -> Survey {
  // A mistyped number would otherwise clear every file.
  for pid in chosen {
    if process.has_vanished("{pid}") { fail NoSuchProcess { pid } }
  }

  var survey = Survey {}
  var pids: List<Int> = if chosen.is_empty() { all_pids() } else { chosen.map(pid => Int(pid)) }
  pids.sort()
  pids.dedup()

  // There's always a process 1, so without it /proc must be mounted with hidepid.
  if chosen.is_empty() and not pids.has(1) {
    reason = "/proc hides it, and may hide others"
    survey.unreadable.push(Unreadable { program: Program { pid: 1, name: "" }, reason })
  }

  own_pid = procfs.parse_status(io.read("/proc/self/stat")).pid
  lookup = Lookup(files, procfs.parse_mounts(io.read("/proc/self/mountinfo")))
  var traced_locks = Set<(FileId, HeldLock)>()
  for pid in pids {
    if pid == own_pid { continue }
    findings = process.examine(pid, lookup)
    add_findings(edit survey, findings)
    traced_locks.add_all(findings.locks)
  }

  add_other_locks(edit survey, lookup, traced_locks)
  survey
}

fn all_pids() -> List<Int> {
  io.list_names("/proc").filter_map(name => name.parse_digits(10))
}

fn add_findings(edit survey: Survey, findings: process.Findings) {
  program = findings.program
  for (file, access) in findings.accesses {
    survey.uses.get_or_insert(file, []).push(Use { program, access })
  }

  if findings.problem is some(reason) { survey.unreadable.push(Unreadable { program, reason }) }
}

// The kernel's table also has the locks that no descriptor showed: those that a mapping keeps
// alive, those of a file server's clients, and those of processes that weren't examined.
fn add_other_locks(edit survey: Survey, files: Lookup, traced: Set<(FileId, HeldLock)>) {
  for held in procfs.parse_lock_table(io.read("/proc/locks")) {
    use = Use { program: none, access: :locking(held.lock) }
    for file in files.matches(held.file) {
      if traced.has((file, held)) { continue }
      _ = survey.uses.get_or_insert(file, []).push_unique(use)
    }
  }
}
