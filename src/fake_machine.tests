// Interferes with the simulated machine that a scenario runs the tool on.
import server/scenarios

pub fn deny(path: Str) {
  scenarios.main_host().edit_disk(disk => { disk.denied = [path] })
}

// Holds up the tool's calls on this path, and no longer on any other.
pub fn stall(path: Str) {
  scenarios.main_host().edit_disk(disk => { _ = disk.stall(path) })
}

pub fn end_stall() {
  scenarios.main_host().edit_disk(disk => { _ = disk.stall(none) })
}

// Makes one of the tool's changes to the disk fail. The next is number 0.
pub fn fail_change(number: Int) {
  scenarios.main_host().edit_disk(disk => { disk.failing_changes = [number] })
}
