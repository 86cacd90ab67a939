// What a path in the update leads to.
import file_details
import io
import system { FileTime }
import unix { Metadata }
import ./usage { FileId }

// `changed_at` moves with every write, and tells a file from a later one that reuses its inode.
pub data File {
  id: FileId,
  size: Int,
  link_count: Int = 1,
  is_symbolic_link: Bool = false,
  changed_at: FileTime = FileTime.from_seconds(0),
}

// Where a new file would go: the nearest folder that exists, and the names below it.
pub data Place { folder: FileId, names: List<Text> }

pub type Target = existing(File) | missing(Place) | unusable(reason: Text)

// Two paths have the same Identity if they name one file, now or once it has been created.
pub type Identity = file(FileId) | place(Place)

pub fn Target.identity(self) -> Identity? {
  match self {
    :existing(file) => :file(file.id)
    :missing(place) => :place(place)
    :unusable(_) => none
  }
}

pub fn examine(path: Str) -> Target {
  // It never opens the file, since that would break another program's lease on it.
  claim never uses files except [file_details.metadata]

  // A path is only taken for a new file if the system says that nothing has that name.
  claim if result is :missing(_) {
    metadata(path, false) returned none and metadata never failed
  }

  // A file is known by the device and inode that its path leads to, through any symbolic links.
  claim if result is :existing(file) {
    last metadata(path, true) returned some(details)
      and details.kind == :file
      and file.id.device == details.device
      and file.id.inode == details.inode
      and file.changed_at == details.changed
  }

  look_up(path) catch e { :unusable("{e.reason}") }
}

fn look_up(path: Str) -> Target {
  entry = metadata(path, follow: false) else return place_for(path)
  details = metadata(path, follow: true) else return :unusable(why_no_file(path, entry))
  if details.kind != :file { return :unusable("it isn't a regular file") }

  :existing(File {
    id: FileId.of(details),
    size: details.size,
    link_count: details.links,
    is_symbolic_link: entry.kind == :link,
    changed_at: details.changed,
  })
}

const no_file_name = "the path doesn't end with a file's name"

// Takes a path that leads to nothing. Its entry was found by ignoring an ending such as "/".
fn why_no_file(path: Str, entry: Metadata) -> Text {
  var name = path
  while name.ends_with("/") or name.ends_with("/.") { name = name[..name.size - 1] }
  if name != path and metadata(name, follow: true) is not none { return no_file_name }
  if entry.kind != :link { fail io.error(system.any_path(path), :missing) }
  "its symbolic link leads nowhere"
}

// A path such as "manual.pdf/" or "new/../manual.pdf" leads nowhere, yet an updater may well tidy
// it into the name of a file that's in use. So only a plain path below a folder counts as new.
fn place_for(path: Str) -> Target {
  parts = path.split('/').list()
  if parts.last() is some("" | ".") { return :unusable(no_file_name) }

  for count in reverse 0..parts.size {
    if parts[count] == ".." {
      return :unusable("the path has .. after something that's no folder")
    }

    above = match parts[..count] {
      [] => "."
      [""] => "/"
      else => parts[..count].join("/")
    }

    if metadata(above, follow: false) is none { continue }
    some(folder) = metadata(above, follow: true) else break
    if folder.kind != :folder { break }

    names: List<Text> = parts[count..].filter(part => part is not "" | ".").map(part => "{part}")
    return :missing(Place { folder: FileId.of(folder), names })
  }

  :unusable("part of the path isn't a folder")
}

// The update is the operator's own list, and may name a file anywhere.
fn metadata(path: Str, follow: Bool) -> Metadata? {
  file_details.metadata(system.any_path(path), follow)
}
