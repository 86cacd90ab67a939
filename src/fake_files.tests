// Writes and inspects the files on a test's fake disk.
import file_details
import io
import system { any_path }
import ./usage { FileId }

// It doesn't sync, so a file or a process can appear at once even on a slow disk.
pub fn write(path: Str, contents: Str) {
  if path.cut_last('/') is (folder, some(_)) { io.make_folders(any_path(folder), durable: false) }

  io.save(any_path(path), contents, durable: false)
}

pub fn id(file: Str) -> FileId {
  FileId.of(file_details.metadata(any_path(file), follow: true) else panic("no {file}"))
}

// Describes all that's below a folder. A further hard link is shown as the first name of its file.
pub fn tree(folder: Str) -> List<Text> {
  var firsts = Map<Int, Text>()
  io.walk(any_path(folder), _ => true).map(entry => {
    path = any_path("{folder}/{entry.name}")
    details = file_details.metadata(path, follow: false) else panic("it was just listed")
    first = firsts.get_or_insert(details.inode, entry.name)
    if details.kind == :folder { return "{entry.name}/" }
    if details.kind == :link {
      return "{entry.name} -> {file_details.link_target(path).utf8_lossy()}"
    }

    if first != entry.name { return "{entry.name} = {first}" }
    "{entry.name} {details.user}:{details.group} {details.mode.to_radix(8, 3)} {io.read_text(path)}"
  })
}

// Takes one of `tree`'s entries, or a name.
pub fn is_working_file(entry: Str) -> Bool { entry.starts_with(".safe-to-overwrite-") }

pub fn tree_without_working_files(folder: Str) -> List<Text> {
  tree(folder).filter(entry => not is_working_file(entry))
}

// Returns what would show that each file had been rewritten or replaced: its inode and its dates.
pub fn stamps(paths: [Str]) -> List<(Int, system.FileTime, system.FileTime)> {
  paths.map(path => {
    details = file_details.metadata(any_path(path), follow: true) else panic("no {path}")
    (details.inode, details.modified, details.changed)
  })
}
