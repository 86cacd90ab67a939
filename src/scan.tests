import system { FakeDisk }
import ./fake_files { id, write }
import ./fake_proc { append, read_only }
import ./usage { Access, Lock, Program, Use }

const manual = "/srv/pump.pdf"

with Fs, Disk, FileInfo, FileControl = FakeDisk.new()

fn start_workshop() {
  write(manual, "pump")
  fake_proc.boot().map(manual, "r--p")
  fake_proc.start(40, "viewer").map(manual, "r--p")
  fake_proc.start(300, "logger").open(3, manual, append)
}

fn first_scan(files: Set<FileId>, chosen: [Pid]) -> Scan {
  var trail = Trail()
  run(files, chosen, edit trail)
}

fn scan_of(chosen: [Pid]) -> Scan { first_scan(Set.of([id(manual)]), chosen) }

fn users(chosen: [Pid]) -> List<Text> {
  scan_of(chosen).uses_of(id(manual)).filter_map(use => use.program?.name)
}

test "every process is examined, apart from the tool itself" {
  start_workshop()
  expect users([]) == ["viewer", "logger"]
  expect scan_of([]).unreadable.is_empty()
}

test "only the chosen processes are examined, and they have to exist" {
  start_workshop()
  expect users([300, 300]) == ["logger"]
  expect check_chosen([300, 301]) fails NoSuchProcess { pid: 301 }
}

test "a chosen process that has since ended uses nothing" {
  start_workshop()
  check_chosen([40, 300])
  io.remove_tree("/proc/300")
  expect users([40, 300]) == ["viewer"] and scan_of([40, 300]).unreadable.is_empty()
}

test "what was found of some files isn't relied on for others" {
  start_workshop()
  var trail = Trail()
  _ = run(Set.of([id("/proc/locks")]), [], edit trail)
  expect run(Set.of([id(manual)]), [], edit trail).uses == scan_of([]).uses
}

test "a lock is reported once, and even if its holder wasn't examined" {
  start_workshop()
  backup = fake_proc.start(500, "backup")
  backup.open(3, manual, read_only)
  backup.lock(3, manual)

  lock = Lock { kind: :flock, is_exclusive: true }
  expect scan_of([500]).uses_of(id(manual)).filter(use => use.access is :locking(_))
    == [Use { program: Program { pid: 500, name: "backup" }, access: :locking(lock) }]
  expect scan_of([1]).uses_of(id(manual)) == [Use { program: none, access: :locking(lock) }]
  expect first_scan(Set(), [1]).uses.is_empty()
  expect first_scan(Set.of([id("/proc/locks")]), [1]).uses.is_empty()
}

test "a lock is found on btrfs, where the table gives another device" {
  start_workshop()
  write("/proc/locks", "1: FLOCK  ADVISORY  WRITE 7 00:23:{id(manual).inode} 0 EOF\n")
  expect scan_of([1]).uses.is_empty()
  write("/proc/999/mountinfo", "1 0 0:35 / / rw - btrfs /dev/vda rw\n")
  expect scan_of([1]).uses_of(id(manual)).size == 1
}

test "a process that can't be read is listed" {
  start_workshop()
  Fs.denied = ["/proc/40/task/40/maps"]
  expect scan_of([]).unreadable.map(it => it.program) == [Program { pid: 40, name: "viewer" }]
}

test "whichever call fails, a writer is still found or is reported as unreadable" {
  start_workshop()
  fake_proc.start(400, "database").map(manual, "r--s", vm_flags: "rd sh mr mw")
  file = id(manual)
  last_call = 200
  call = each(0..=last_call)
  Fs.failing_calls = [call]
  scan = scan_of([]) catch io.Error(_) {
    expect call < last_call
    return
  }

  writers: List<(Int, Access)> = [(300, :appending), (400, :writable_mapping)]
  for (pid, access) in writers {
    expect scan.uses_of(file).any(use => use.program?.pid == pid and use.access == access)
      or scan.unreadable.any(it => it.program.pid == pid)
  }

  // The last run ends before its fault, so the others have tried every call.
  if call == last_call { expect not Fs.failing_calls.is_empty() }
}

test "a /proc that hides other users' processes is noticed" {
  start_workshop()
  io.remove_tree("/proc/1")
  expect scan_of([]).unreadable.size == 1
  expect scan_of([40]).unreadable.is_empty()
}

test "a writer is found though it forks and ends after /proc was listed" {
  start_workshop()
  Fs.list.answer_next(:ok(["1", "299"]))
  expect users([]) == ["viewer", "logger"]
}

test "a process that the scan never catches up with is listed as unreadable" {
  start_workshop()
  for listing in 0..=max_listings { Fs.list.answer_next(:ok(["{2000 + listing}"])) }
  expect scan_of([]).unreadable.map(it => it.program.pid) == [1, 2000 + max_listings]
}

test "there's no scan without a /proc" {
  write(manual, "pump")
  expect scan_of([]) fails io.Error { reason: :missing, .. }
}

test "a lock that was traced to one file doesn't hide one that /proc lists alike on another" {
  start_workshop()
  backup = fake_proc.start(500, "backup")
  backup.open(3, manual, read_only)
  backup.lock(3, manual)

  // A btrfs snapshot keeps its inode numbers, and the table gives all subvolumes the same device.
  snapshot = FileId { device: id(manual).device + 1, inode: id(manual).inode }
  io.append_lines("/proc/locks", io.read("/proc/locks"))
  expect first_scan(Set.of([id(manual), snapshot]), [500]).uses_of(snapshot)
    == [Use { program: none, access: :locking(Lock { kind: :flock, is_exclusive: true }) }]
}
