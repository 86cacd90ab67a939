// Helpers for the tests that change files on a fake disk.
import file_details
import io
import system { any_path }
import ./look
import ./plan { Change, Step }
import ./release { Source }
import ./target { Identity }
import ./update
import ./usage { FileId, Look }
import ./verdict { Policy }

// Returns an update's changes, and their new contents in the folder /release.
pub fn prepare(lines: Str) -> (List<Change>, Map<Identity, Source>) {
  changes = look.changes_in(update.parse(lines))
  (changes, release.examine("/release", changes, look.existing_files(changes)).sources)
}

// Returns the steps for files that nobody is using.
pub fn idle_steps(changes: [Change], kept: [FileId] = []) -> List<Step> {
  plan.steps(changes, Look { same: Set.of(kept) }, Policy {}, Map())
}

// Describes all that's below a folder. A further hard link is shown as the first name of its file.
pub fn tree(folder: Str) -> List<Text> {
  var firsts = Map<Int, Text>()
  io.walk(any_path(folder), _ => true).map(entry => {
    path = any_path("{folder}/{entry.name}")
    details = file_details.metadata(path, follow: false) else panic("it was just listed")
    first = firsts.get_or_insert(details.inode, entry.name)
    if details.kind == :folder { return "{entry.name}/" }
    if details.kind == :link {
      return "{entry.name} -> {file_details.link_target(path).utf8_lossy()}"
    }

    if first != entry.name { return "{entry.name} = {first}" }
    "{entry.name} {details.user}:{details.group} {details.mode.to_radix(8, 3)} {io.read_text(path)}"
  })
}

// Returns what would show that each file had been rewritten or replaced: its inode and its dates.
pub fn stamps(paths: [Str]) -> List<(Int, system.FileTime, system.FileTime)> {
  paths.map(path => {
    details = file_details.metadata(any_path(path), follow: true) else panic("no {path}")
    (details.inode, details.modified, details.changed)
  })
}
