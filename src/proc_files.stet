// Reads the files of a process or a thread, by their names below /proc.
import io
import system

// Reading from a process that has just ended fails in several ways, so the error doesn't tell.
pub fn has_vanished(folder: Str) -> Bool {
  not (io.exists(path(folder)) catch _ { true })
}

pub fn read(name: Str) -> List<u8> { io.read(path(name)) }

pub fn list(folder: Str) -> List<Text> { io.list_names(path(folder)) }

// An interpolated Path couldn't follow the links in fd/. The kernel chooses all of these names.
pub fn path(below_proc: Str) -> Path { system.any_path("/proc/{below_proc}") }
