import system { FakeDisk }
import tasks
import ./fake_files { id, write }
import ./fake_proc

with Fs, Disk, FileInfo, FileControl = FakeDisk.new()

// Returns the leases as they are after some files that had none.
fn start_workshop() -> Leases {
  _ = fake_proc.boot()
  for name in ["pump.pdf", "codes.db"] { write(name, "old") }
  var leases = Leases()
  for _ in 0..each(0, 3) { expect not leases.has(id("codes.db")) }
  leases
}

fn skip_in_next_reads(count: Int) {
  for _ in 0..count { Fs.read.answer_next(:ok([])) }
}

test "a lease that has been held for half a second is found if one read in 20 shows it" {
  var leases = start_workshop()
  fake_proc.lease("pump.pdf")
  _ = tasks.sleep(500ms)
  skip_in_next_reads(each(0..20))
  expect leases.has(id("pump.pdf"))
}

test "a lease that was seen before another file was opened counts, though later reads skip it" {
  var leases = start_workshop()
  fake_proc.lease("pump.pdf")
  expect not leases.has(id("codes.db"))
  write("/proc/locks", "")
  expect not leases.has(id("codes.db")) and leases.has(id("pump.pdf"))
}

test "a lease that's given up stops counting within a second" {
  var leases = start_workshop()
  fake_proc.lease("pump.pdf")
  expect leases.has(id("pump.pdf"))
  is_given_up = each(true, false)
  if is_given_up { write("/proc/locks", "") }
  _ = tasks.sleep(1001ms)
  skip_in_next_reads(19)
  expect leases.has(id("pump.pdf")) == not is_given_up
}

test "files that are opened in quick succession cost one read each" {
  var leases = start_workshop()
  _ = leases.has(id("codes.db"))
  reads_before = Fs.read.calls.size
  for _ in 0..100 { expect not leases.has(id("pump.pdf")) }
  expect Fs.read.calls.size - reads_before == 100
}

test "only an exclusive lease that's held counts, and on btrfs under any device" {
  var leases = start_workshop()
  (entry, is_lease) = each(
    ("LEASE  ACTIVE  WRITE", true),
    ("DELEG  ACTIVE  WRITE", true),
    ("LEASE  ACTIVE  READ", false),
    ("-> LEASE  BREAKER  WRITE", false),
    ("FLOCK  ADVISORY  WRITE", false),
  )

  is_btrfs = each(true, false)
  write("/proc/locks", "1: {entry} 7 00:23:{id("pump.pdf").inode} 0 EOF\n")
  if is_btrfs {
    write("/proc/999/mountinfo", "1 0 0:35 / / rw - btrfs /dev/vda rw\n")
  }

  expect leases.has(id("pump.pdf")) == (is_lease and is_btrfs)
}
