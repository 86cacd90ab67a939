// Builds a /proc on a test's fake disk, for processes that use that disk's files.
import file_details
import io
import system
import ./fake_files { id, write }
import ./procfs

pub const read_only = "0100000"
pub const read_write = "0100002"
pub const append = "0102001"

pub const running = 0x40_0000
pub const ended = 0x40_0004
pub const kernel_thread = 0x20_0040

fn add_lines(path: Str, lines: Str) { file_details.append(system.any_path(path), lines, 0o644) }

pub fn status(state: Str, waits: Int = 5) -> Text {
  "State:\t{state}\nvoluntary_ctxt_switches:\t{waits}\nnonvoluntary_ctxt_switches:\t2\n"
}

pub data Thread { folder: Text }

// Returns the process's first thread.
pub fn start(pid: Int, name: Str, flags: Int = running) -> Thread {
  write("/proc/{pid}/stat", "{pid} ({name}) S 1 1 1 0 -1 {flags} 0\n")
  start_thread(pid, pid, flags)
}

pub fn start_thread(pid: Int, thread_id: Int, flags: Int = running) -> Thread {
  folder = "/proc/{pid}/task/{thread_id}"
  write("{folder}/stat", "{thread_id} (thread) S 1 1 1 0 -1 {flags} 0\n")
  write("{folder}/status", status("S (sleeping)"))
  write("{folder}/maps", "")
  io.make_folders(system.any_path("{folder}/fd"), durable: false)
  count = io.list_names(system.any_path("/proc/{pid}/task")).size
  write("/proc/{pid}/status", "Name:\tprogram\nThreads:\t{count}\n")
  Thread { folder }
}

// The thread runs, and goes back to sleep.
pub fn Thread.wake(self) {
  count = procfs.parse_switch_count(io.read(system.any_path("{@folder}/status"))) else return
  write("{@folder}/status", status("S (sleeping)", waits: count))
}

pub fn Thread.open(self, number: Int, file: Str, flags: Str, position: Int = 0) {
  @wake()
  file_details.make_symlink(system.any_path(file), system.any_path("{@folder}/fd/{number}"))
  write("{@folder}/fdinfo/{number}", "pos:\t{position}\nflags:\t{flags}\nino:\t{id(file).inode}\n")
}

pub fn Thread.map(self, file: Str, permissions: Str, vm_flags: Str = "rd mr") {
  @wake()
  line = "1000-2000 {permissions} 00000000 {device_of(file)} {id(file).inode}    {file}\n"
  add_lines("{@folder}/maps", line)
  add_lines("{@folder}/smaps", "{line}Size: 4 kB\nVmFlags: {vm_flags}\n")
}

// Takes an exclusive flock through an open descriptor.
pub fn Thread.lock(self, number: Int, file: Str) {
  line = "1: FLOCK  ADVISORY  WRITE 7 {device_of(file)}:{id(file).inode} 0 EOF\n"
  add_lines("{@folder}/fdinfo/{number}", "lock:\t{line}")
  add_lines("/proc/locks", line)
}

// Takes an exclusive lease, for a process that isn't shown.
pub fn lease(file: Str) {
  line = "1: LEASE  ACTIVE  WRITE 7 {device_of(file)}:{id(file).inode} 0 EOF\n"
  add_lines("/proc/locks", line)
}

fn device_of(file: Str) -> Text {
  device = id(file).device
  "{(device >> 8).hex(2)}:{(device & 0xff).hex(2)}"
}

// Starts process 1, and returns the thread of the tool itself.
pub fn boot() -> Thread {
  write("/proc/locks", "")
  _ = start(1, "init")
  tool = start(999, "safe-to-overwri")
  device = id("/proc").device
  write("/proc/999/mountinfo", "1 0 {device >> 8}:{device & 0xff} / / rw - ext4 /dev/vda rw\n")
  file_details.make_symlink("999", "/proc/self")
  tool
}
