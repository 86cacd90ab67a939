// Makes a scan, which is one pass over the processes to find how they're using the update's files.
import io
import ./lookup { Lookup }
import ./merge { has_findings, has_lock }
import ./proc_files
import ./process { Examination }
import ./procfs { HeldLock }
import ./threads
import ./usage { FileId, Scan }

// Each listing of /proc only adds the processes that began since the one before, so a few are
// enough unless the machine is forking without a pause.
const max_listings = 1000

const lock_table_reads = 10

pub type Pid = Int where 1 <= it

pub data NoSuchProcess { pid: Int }

pub NoSuchProcess is Shown {
  fn text(self) -> LogLine { "there's no process {@pid}" }
}

pub data NothingToExamine { pid: Int }

pub NothingToExamine is Shown {
  fn text(self) -> LogLine {
    "process {@pid} has ended, is part of the kernel or is this tool"
  }
}

// What the last scan found in each process. With it, the next only examines what has run since.
pub type Trail { files: Set<FileId> = Set(), by_pid: Map<Int, Examination> = Map() }

pub fn Trail.new() -> Trail { Trail {} }

// A wrong number would otherwise clear every file. A process that can't be read is reported later.
pub fn check_chosen(chosen: [Pid]) {
  own_pid = read_own_pid()
  for pid in chosen {
    if proc_files.has_vanished("{pid}") { fail NoSuchProcess { pid } }
    if pid == own_pid or (threads.has_ended(pid) catch _ { false }) {
      fail NothingToExamine { pid }
    }
  }
}

fn read_own_pid() -> Int { procfs.parse_stat(io.read("/proc/self/stat")).pid }

// Examines the chosen processes, or if none are chosen, all but this one.
pub fn run(files: Set<FileId>, chosen: [Pid], edit trail: Trail) -> Scan {
  // The chosen processes are searched, each for all of the files.
  claim if succeeds and not files.is_empty() { examine_all(chosen) returned _ }
  claim before process.examine(_, sought) { sought.files == files }

  // With no file to look for, no process is examined or listed as unreadable.
  claim if files.is_empty() { process.examine never called }
  claim if succeeds and files.is_empty() { result.unreadable.is_empty() }

  // Each use that was found is in the scan, and so is each process that couldn't be read.
  claim if succeeds {
    every examine_all returned all {
      every it in all { has_findings(result, it.findings) }
    }
  }

  // So is each lock that the kernel's table has for one of the files.
  claim if succeeds and not files.is_empty() {
    procfs.parse_lock_table returned _ and every procfs.parse_lock_table returned locks {
      every held in locks {
        if files.has(held.file) { has_lock(result, held.file, held.lock) }
      }
    }
  }

  // The processes and the locks were all looked at after the time that the scan gives.
  claim if succeeds and not files.is_empty() {
    start_time returned _ and after start_time returned began_at {
      result.began_at == began_at and examine_all returned _ and all_locks returned _
    }
  }

  // The list may have been run from the wrong folder, and unreadable processes would bury that.
  if files.is_empty() { return Scan {} }

  lookup = Lookup(files, procfs.parse_mounts(io.read("/proc/self/mountinfo")))
  if not trail.files.has_all(files) { trail.by_pid.clear() }
  trail.files = files

  began_at = start_time()
  examined = examine_all(chosen, read_own_pid(), lookup, trail.by_pid, began_at)
  found = examined.map(it => it.findings)
  trail.by_pid.clear()
  for it in take examined { trail.by_pid.put(it.findings.program.pid, it) }
  Scan { ..merge.into_scan(found, all_locks(), lookup), began_at }
}

// A claim can tell this reading of the clock from the others.
fn start_time() -> MonotonicTime { Clock.monotonic() }

// The kernel gives out its table a page at a time, and skips an entry if earlier ones go between
// two pages. Nothing shows that it has, so the table is read several times over.
fn all_locks() -> List<HeldLock> {
  claim if succeeds {
    procfs.parse_lock_table returned _ and every procfs.parse_lock_table returned locks {
      every held in locks { result.has(held) }
    }
  }

  var all = Set<HeldLock>()
  for _ in 0..lock_table_reads {
    invariant every procfs.parse_lock_table returned locks {
      every held in locks { all.has(held) }
    }

    all.extend(procfs.parse_lock_table(io.read("/proc/locks")))
  }

  all.keys()
}

spec fn covers(found: [Examination], pid: Int) -> Bool {
  any it in found { it.findings.program.pid == pid }
}

fn examine_all(
  chosen: [Pid],
  own_pid: Int,
  files: Lookup,
  earlier: Map<Int, Examination>,
  began_at: MonotonicTime,
) -> List<Examination> {
  // Every process that was listed is examined or reported as unreadable, apart from this one.
  claim if succeeds {
    every list_pids returned pids {
      every pid in pids { pid == own_pid or covers(result, pid) }
    }
  }

  claim if succeeds { list_pids(chosen) returned _ }
  claim if succeeds {
    every process.examine returned it { result.has(it) }
  }

  var found = List<Examination>(), seen = Set.of([own_pid]), listed = list_pids(chosen)

  // There's always a process 1, so without it /proc must be mounted with hidepid.
  if chosen.is_empty() and not listed.has(1) {
    found.push(process.unexamined(1, "/proc hides it, and may hide others"))
  }

  // A process may hand its files to a child and end before we reach it, as a daemon does. So /proc
  // is listed again until it shows no process that's new.
  for _ in 0..max_listings {
    invariant every list_pids returned pids {
      every it in pids { seen.has(it) or listed.has(it) }
    }

    for at, pid in listed {
      invariant every list_pids returned pids {
        every it in pids { seen.has(it) or listed[at..].has(it) }
      }

      invariant every process.examine returned it { found.has(it) }

      if seen.add(pid) {
        found.push(process.examine(pid, files, earlier.get(pid), began_at))
      }
    }

    listed = list_pids(chosen).filter(pid => not seen.has(pid))
    if listed.is_empty() { break }
  }

  prove every list_pids returned pids {
    every it in pids { seen.has(it) or listed.has(it) }
  }

  for at, pid in listed {
    invariant every done in seen { done == own_pid or covers(found, done) }
    invariant every i in 0..at { covers(found, listed[i]) }

    found.push(process.unexamined(pid, "processes start faster than they can be examined"))
  }

  found
}

fn list_pids(chosen: [Pid]) -> List<Int> {
  claim if succeeds {
    every pid in chosen { result.has(pid) }
  }

  claim if succeeds and chosen.is_empty() {
    last all_pids returned running and every pid in running { result.has(pid) }
  }

  pids: List<Int> = if chosen.is_empty() { all_pids() } else { chosen.map(pid => Int(pid)) }
  pids.sorted()
}

fn all_pids() -> List<Int> {
  io.list_names("/proc").filter_map(name => name.parse_digits(10))
}
