import file_details
import io
import system { FakeDisk }
import unix { Metadata }
import ./fake_files { id, write }
import ./fake_proc { append, ended, kernel_thread, read_only, read_write }
import ./usage { Access }

const manual = "/srv/pump.pdf"
const other = "/srv/other.pdf"

with Fs, Disk, FileInfo, FileControl = FakeDisk.new()

fn start(flags: Int = fake_proc.running) -> fake_proc.Thread {
  write(manual, "pump")
  write(other, "other")
  fake_proc.start(40, "viewer", flags)
}

fn lookup(file_system: Str = "ext4") -> Lookup {
  Lookup(Set.of([id(manual)]), [procfs.Mount { device: id(manual).device, kind: file_system }])
}

fn findings(file_system: Str = "ext4") -> Findings { examine(40, lookup(file_system)).findings }

fn accesses() -> List<Access> { findings().accesses.map(found => found.1) }

test "descriptors and mappings of the update's files are found" {
  thread = start()
  thread.open(3, manual, read_only, position: 2)
  thread.open(4, other, read_write)
  thread.open(5, manual, append)
  thread.map(other, "rw-s")
  thread.map(manual, "r--p")
  thread.map(manual, "rw-p")
  expect accesses() == [:reading(2), :appending, :mapping]
  expect findings().program == Program { pid: 40, name: "viewer" } and findings().problem is none
}

const ring = "/srv/ring"

// Starts a program whose descriptor 3 is an io_uring with these paths.
fn start_with_ring(paths: [Str]) -> fake_proc.Thread {
  thread = start()
  write(ring, "")
  thread.open(3, ring, read_write)
  slots = List.filled_by(paths.size, at => "    {at}: {paths[at]}\n").join("")
  io.append_lines(
    system.any_path("{thread.folder}/fdinfo/3"),
    "UserFiles:\t{paths.size}\n{slots}UserBufs:\t0\n",
  )

  thread
}

// The fake disk has no anonymous inodes, so the next stats are made to give the ring's as one.
fn ring_findings(stats: Int = 1) -> Findings {
  files = lookup()
  details = file_details.metadata(ring, follow: true) else panic("no ring")
  for _ in 0..stats {
    FileInfo.stat.answer_next(:ok(Metadata { ..details, kind: :unknown }))
  }

  examine(40, files).findings
}

test "a file that's registered with a ring is found by any of its names" {
  _ = start_with_ring([other, "/srv/gone", each(manual, "/srv/link")])
  file_details.make_hard_link(manual, "/srv/link")
  found = ring_findings()
  expect found.accesses.keys() == [(id(manual), :registered)] and found.problem is none
}

test "a ring's path is never guessed at" {
  _ = start_with_ring([other, "pump.pdf", "{manual}\\040(deleted)", "{manual}/x"])
  file_details.make_hard_link(manual, "pump.pdf")
  found = ring_findings()
  expect found.accesses.is_empty() and found.problem is none
}

test "a ring's path that can't be looked up is reported, and doesn't hide the others" {
  _ = start_with_ring([other, manual])
  Fs.denied = [other]
  found = ring_findings()
  expect found.accesses.keys() == [(id(manual), :registered)] and found.problem is not none
}

test "a ring that can't be read is reported" {
  Fs.denied = ["{start_with_ring([manual]).folder}/fdinfo/3"]
  expect ring_findings().problem is not none
}

test "a ring is found though something else took its other descriptor's number" {
  thread = start_with_ring([manual])
  thread.open(2, other, read_write)
  expect ring_findings(stats: 2).accesses.keys() == [(id(manual), :registered)]
}

test "a ring that never shows its files is reported, and another silent descriptor isn't" {
  thread = start_with_ring([manual])
  write("{thread.folder}/fdinfo/3", "pos:\t0\nflags:\t02\nino:\t{id(ring).inode}\n")
  thread.map(ring, "rw-s")
  name = each("anon_inode:[io_uring]", "anon_inode:[perf_event]")
  maps = "{thread.folder}/maps"
  write(maps, io.read_text(system.any_path(maps)).replace(ring, name))
  expect (ring_findings().problem is not none) == name.contains("io_uring")
}

test "a read-only mapping that can be made writable counts as a writer" {
  start().map(manual, "r--s", vm_flags: "rd sh mr mw")
  expect accesses() == [:mapping, :writable_mapping]
}

test "what maps showed is kept if smaps can't be read" {
  thread = start()
  thread.map(manual, "r--s")
  thread.map(manual, "rw-s")
  Fs.denied = ["{thread.folder}/smaps"]
  expect accesses() == [:mapping, :writable_mapping] and findings().problem is not none
}

test "a mapping is found where /proc doesn't give stat's numbers" {
  thread = start()
  inode = id(manual).inode
  (file_system, line) =
    each(("btrfs", "0f:0f {inode} /srv/link (deleted)"), ("overlay", "0f:0f 987654 {manual}"))
  write("{thread.folder}/maps", "1000-2000 r--p 00000000 {line}\n")
  expect findings(file_system).accesses.keys() == [(id(manual), :mapping)]
  expect findings("ext4").accesses.is_empty()
}

test "a thread's own descriptors are found, and shared ones are reported once" {
  start().open(3, manual, read_only)
  fake_proc.start_thread(40, 41).open(3, manual, read_only)
  fake_proc.start_thread(40, 42).open(3, manual, append)
  expect accesses() == [:reading(0), :appending]
}

test "a descriptor whose position moves is reported once, or twice if it was seen at byte 0" {
  (first, flags) = (each(0, 4), each(read_only, read_write))
  start().open(3, manual, flags, position: first)
  for at in 41..50 {
    fake_proc.start_thread(40, at).open(3, manual, flags, position: at)
  }

  fake_proc.start_thread(40, 50).open(4, manual, flags, position: 50)

  positions: List<Int> = if first == 0 { [0, 41, 50] } else { [4, 50] }
  expect accesses()
    == positions.map(at => if flags == read_only { Access.reading(at) } else { Access.writing(at) })
}

test "mappings are found after the first thread has ended" {
  _ = start(ended)
  fake_proc.start_thread(40, 41).map(manual, "r--p")
  expect accesses() == [:mapping]
}

// A listing of threads may have some that have gone since, and may leave out one that's alive.
type Ghost = Int where 50 <= it <= 52
type StaleListings = List<Set<Ghost>> where it.size <= 8

test "a writer is found however the first listings of its threads mislead" (stale: StaleListings) {
  _ = start(ended)
  fake_proc.start_thread(40, 41).open(3, manual, append)
  for ghosts in stale {
    names: List<Text> = ["40"]
    Fs.list.answer_next(:ok(names + ghosts.map(ghost => "{ghost}")))
  }

  found = findings()
  expect found.accesses.keys() == [(id(manual), :appending)] and found.problem is none
}

test "a process whose live thread is never listed is reported" {
  _ = start(ended)
  io.remove_tree(system.any_path(fake_proc.start_thread(40, 41).folder))
  expect findings().problem == "its threads end faster than they can be examined"
}

test "a descriptor is found though it moves to another number after the listing" {
  start().open(10, manual, append)
  Fs.list.answer_next(:ok(["40"]))  // the threads
  Fs.list.answer_next(:ok(["1"]))   // the descriptors
  expect accesses() == [:appending]
}

test "a descriptor that's away for many visits is found if its thread may be running" {
  thread = start()
  thread.open(3, manual, append)
  write("{thread.folder}/status", each(fake_proc.status("R (running)"), ""))
  Fs.list.answer_next(:ok(["40"]))
  for _ in 0..60 { Fs.list.answer_next(:ok([])) }
  expect accesses() == [:appending]
}

test "a file is never given the access of another that took its descriptor's number" {
  start().open(3, other, each(read_only, read_write, append), position: each(0, 2))
  files = lookup()
  details = file_details.metadata(manual, follow: true) else panic("no manual")
  for _ in 0..each(1..=3) { FileInfo.stat.answer_next(:ok(details)) }
  found = examine(40, files).findings
  expect found.accesses.is_empty() and found.problem is none
}

test "a writer is found where fdinfo never gives stat's inode number" {
  thread = start()
  thread.open(3, manual, append)
  write("{thread.folder}/fdinfo/3", "pos:\t0\nflags:\t{append}\n{each("", "ino:\t987654\n")}")
  expect accesses() == [:appending]
}

test "a thread that sleeps gets one visit" {
  start().open(3, manual, append)
  calls_before = Fs.list.calls.size
  expect accesses() == [:appending]
  expect Fs.list.calls.size - calls_before == 3
}

fn caught_up(take earlier: Examination) -> List<Access> {
  examine(40, lookup(), earlier).findings.accesses.map(found => found.1)
}

test "a second scan passes over the threads that have slept, but for the first if any has run" {
  _ = start()
  threads = [41, 42, 43].map(number => fake_proc.start_thread(40, number))
  earlier = examine(40, lookup())
  has_run = each(true, false)
  if has_run { threads[1].wake() }

  // There's one listing of the threads, and two of each one's descriptors.
  calls_before = Fs.list.calls.size
  expect caught_up(earlier).is_empty()
  expect Fs.list.calls.size - calls_before == if has_run { 5 } else { 1 }
}

// The file turns up in a thread that hasn't run, or is made to look as if it hadn't.
type Cause = sharer_ran | sharer_ended | sharer_was_unlisted | number_reused

test "a second scan finds a file that's in a sleeping thread's descriptors" {
  cause = each(Cause.all)
  threads = [start(), fake_proc.start_thread(40, 41), fake_proc.start_thread(40, 42)]
  if cause == :sharer_was_unlisted { Fs.list.answer_next(:ok(["40", "41"])) }
  earlier = examine(40, lookup())

  holder = threads[if cause == :sharer_ran { 0 } else { 1 }]
  holder.open(3, manual, append)
  write("{holder.folder}/status", fake_proc.status("S (sleeping)"))
  match cause {
    :sharer_ran => threads[2].wake()
    :sharer_ended | :sharer_was_unlisted => {
      io.remove_tree(system.any_path(threads[2].folder))
      write("/proc/40/status", "Threads:\t2\n")
    }
    :number_reused => write("/proc/40/stat", "40 (viewer) S{" 0".repeat(18)} 7654\n")
  }

  expect caught_up(earlier) == [:appending]
}

test "a second scan finds what any thread that has run now has, and forgets nothing" {
  threads = [start(), fake_proc.start_thread(40, 41)]
  threads[0].open(3, manual, read_only)
  earlier = examine(40, lookup())
  thread = if each(true, false) { threads[each(0, 1)] } else { fake_proc.start_thread(40, 42) }
  thread.open(4, manual, append)
  expect caught_up(earlier) == [:reading(0), :appending]
}

test "what can't be read is reported, along with all that can" {
  thread = start()
  thread.open(3, other, read_only)
  thread.open(4, manual, append)
  thread.map(manual, "r--p")
  Fs.denied = ["{thread.folder}/{each("fd", "fd/3", "fdinfo/4", "maps", "stat")}"]
  expect findings().problem is some(problem) and problem.contains("access is denied")
  expect not accesses().is_empty()
}

test "a line that can't be understood is reported" {
  thread = start()
  thread.open(3, manual, append)
  write("{thread.folder}/{each("maps", "fdinfo/3", "stat")}", "what\n")
  expect findings().problem is not none
}

test "zombies and kernel threads aren't a problem, though only root may list their descriptors" {
  thread = start(each(ended, kernel_thread))
  Fs.denied = ["{thread.folder}/fd"]
  expect findings().problem is none
}

test "what vanishes meanwhile isn't a problem" {
  thread = start()
  thread.open(3, manual, append)
  gone = each("/proc/40", thread.folder, "{thread.folder}/fdinfo/3")
  io.remove_tree(system.any_path(gone))
  if gone == thread.folder { write("/proc/40/status", "Threads:\t0\n") }
  expect findings().problem is none and accesses().is_empty()
}
