// Does a batch's slow copying ahead of time, into working files beside the ones that it changes.
import file_details
import io
import system { FileTime, any_path }
import unix { Metadata }
import ./examined
import ./leases { Leases }
import ./plan { Change, Step }
import ./release { Source }
import ./target { File, Identity, Place }
import ./usage { FileId }

// A listed name of a file, with symbolic links followed, and the working file that's to take it.
pub data Name { path: Text, stand_in: Text }

// A working file that holds a file's old contents.
pub data Backup { path: Text, id: FileId, modified: FileTime }

pub type Subject =
  | new(folders: List<Text>)         // the folders on the way to it that may have to be made
  | existing(File, backup: Backup?)  // It has a backup exactly if it has unlisted hard links.

// One file's new contents. `line` is its first change in the batch, and `id` is the working file
// that all of the stand-ins are hard links to.
pub data Draft { line: Size, subject: Subject, names: List<Name>, id: FileId }
  where not names.is_empty()

// The change that couldn't be made, and why.
pub data Failure { line: Size, attempt: Text, reason: system.FsError }

pub data Stopped {}

// Keeps track of a batch's working files.
pub type Workspace { paths: Set<Text> = Set() }

pub fn Workspace.new() -> Workspace { Workspace {} }

// Returns a draft for each of the changes' files, apart from the kept ones, which are only synced.
// `should_stop` is asked often.
pub fn Workspace.draft_all(
  edit self,
  changes: [Change],
  steps: [Step],
  sources: Map<Identity, Source>,
  edit leases: Leases,
  should_stop: fn() -> Bool,
) -> List<Draft> {
  claim if succeeds { spares_kept(result, steps) }

  var lines = Map<Identity, List<Size>>()
  for at, change in changes {
    identity = change.target.identity() else panic("an unusable path is never ready")
    lines.get_or_insert(identity, []).push(at)
  }

  var drafts = List<Draft>(), synced_folders = Set<Text>()
  for identity, own in lines {
    if should_stop() { fail Stopped {} }

    (line, paths) = (own[0], own.map(at => changes[at].path))
    if steps[line].action == :keep {
      :existing(file) = changes[line].target else panic("a kept file exists")
      sync_kept(file, paths, edit leases, edit synced_folders) catch e {
        fail Failure { line, attempt: "it couldn't be saved to the disk", reason: e.reason }
      }

      continue
    }

    source = sources.get(identity) else panic("a ready file has new contents")
    input = examined.open(source.path, source.file, edit leases) catch e {
      fail unreadable(line, e)
    }

    {
      drafts.push(match changes[line].target {
        :existing(file) => @draft_existing(line, file, paths, input, edit leases, should_stop)
        :missing(place) => @draft_new(line, place, changes[line].path, input, should_stop)
        :unusable(_) => panic("an unusable path has no identity")
      })
    } catch io.Error(e) {
      fail Failure { line, attempt: "its new contents couldn't be copied", reason: e.reason }
    }

    examined.check_unchanged(input, source.file) catch e { fail unreadable(line, e) }
  }

  drafts
}

pub spec fn spares_kept(drafts: [Draft], steps: [Step]) -> Bool {
  every draft in drafts { steps.get(draft.line) is some(step) and step.action != :keep }
}

// Whoever put its bytes there, such as a run that was killed, may not have waited for the disk.
fn sync_kept(file: File, paths: [Text], edit leases: Leases, edit synced_folders: Set<Text>) {
  claim never uses files except [files.read, io.File.sync, io.sync]

  examined.open(paths[0], file, edit leases).sync()
  for path in distinct_names(paths) {
    folder = split(path).0
    if synced_folders.add(folder) { io.sync(any_path(folder)) }
  }
}

fn unreadable(line: Size, error: io.Error) -> Failure {
  Failure { line, attempt: "its file in the release couldn't be read", reason: error.reason }
}

// The draft goes in the nearest folder that exists, so that a batch that's never begun makes none.
fn Workspace.draft_new(
  edit self,
  line: Size,
  place: Place,
  path: Str,
  input: io.File,
  should_stop: fn() -> Bool,
) -> Draft {
  var top: Text = path
  for _ in place.names {
    while split(top).1 is "" | "." { top = split(top).0 }
    top = split(top).0
  }

  (stand_in, output) = @create(top, like: none, mode: file_details.metadata_of(input).mode & 0o777)
  fill(output, input, should_stop)
  output.sync()

  var below = List.filled_by(place.names.size, at => "{top}/{place.names[..at + 1].join("/")}")
  name = Name { path: below.pop() else panic("a place has a name"), stand_in }
  Draft { line, subject: :new(below), names: [name], id: id_of(output) }
}

fn Workspace.draft_existing(
  edit self,
  line: Size,
  file: File,
  paths: [Text],
  input: io.File,
  edit leases: Leases,
  should_stop: fn() -> Bool,
) -> Draft {
  listed = distinct_names(paths)
  (folder, name) = split(listed[0])

  // Copying its permissions opens the old file.
  examined.check_can_open(listed[0], file, edit leases)
  (stand_in, output) = @create(folder, like: name)
  fill(output, input, should_stop)
  copy_special_bits(listed[0], output)
  output.sync()

  var names: List<Name> = [Name { path: listed[0], stand_in }]
  for path in listed[1..] {
    names.push(Name { path, stand_in: @link(stand_in, beside: path) })
  }

  // Only the last look tells whether it'll be overwritten in place, and then it's too late to copy.
  backup: Backup? = if file.link_count > names.size {
    @back_up(listed[0], file, edit leases, should_stop)
  } else {
    none
  }

  Draft { line, subject: :existing(file, backup), names, id: id_of(output) }
}

// Returns one path for each hard link that the paths lead to.
fn distinct_names(paths: [Text]) -> List<Text> {
  var found = Map<(FileId, Text), Text>()
  for path in paths {
    resolved = file_details.resolve_link(any_path(path)).display()
    (folder, name) = split(resolved)
    _ = found.get_or_insert((FileId.of(details_of(folder, follow: true)), name), resolved)
  }

  found.values()
}

// The set-ID bits come after the contents, since a write clears them, and never go to a new owner.
fn copy_special_bits(path: Str, output: io.File) {
  (before, after) = (details_of(path), file_details.metadata_of(output))
  if before.mode > 0o777 and before.user == after.user and before.group == after.group {
    file_details.set_metadata(output, mode: before.mode)
  }
}

fn Workspace.back_up(
  edit self,
  path: Str,
  file: File,
  edit leases: Leases,
  should_stop: fn() -> Bool,
) -> Backup {
  input = examined.open(path, file, edit leases)
  (backup_path, output) = @create(split(path).0, like: none)
  fill(output, input, should_stop)
  output.sync()
  Backup {
    path: backup_path,
    id: id_of(output),
    modified: file_details.metadata_of(input).modified,
  }
}

// It gets the owner and permissions of the file called `like`, or else `mode` less the umask.
fn Workspace.create(edit self, folder: Str, like: Str?, mode: Int = 0o600) -> (Text, io.File) {
  name = working_name()
  file = io.Folder.open_to_edit(any_path(folder)).create_new(name, replacing: like, mode)
  path = "{folder}/{name}"
  _ = @paths.add(path)
  (path, file)
}

// Gives a file one more name, as a working file.
pub fn Workspace.link(edit self, file: Str, beside: Str) -> Text {
  path = "{split(beside).0}/{working_name()}"
  file_details.make_hard_link(any_path(file), any_path(path))
  _ = @paths.add(path)
  path
}

// Spares a working file from `clear`.
pub fn Workspace.leave_behind(edit self, path: Str) { _ = @paths.swap_remove(path) }

// Removes the working files, and returns those that it couldn't.
pub fn Workspace.clear(edit self) -> List<Text> {
  var left = List<Text>()
  for path in @paths {
    io.remove(any_path(path), durable: false) catch _ { left.push(path) }
  }

  @paths = Set.of(left)
  left
}

fn working_name() -> Text { ".safe-to-overwrite-{Random.below(1 << 48).hex(12)}" }

// Gives `output` the bytes of `input`. It's cut last, so that putting it back needs no more space.
pub fn fill(output: io.File, input: io.File, should_stop: fn() -> Bool) {
  var size = 0
  input.read_with(chunk => {
    if should_stop() { fail Stopped {} }
    output.write_at(size, chunk)
    size += chunk.size
  })

  output.resize(size)
}

// Returns a path's folder and its last name.
pub fn split(path: Str) -> (Str, Str) {
  (folder, some(name)) = path.cut_last('/') else return (".", path)
  (if folder.is_empty() { "/" } else { folder }, name)
}

pub fn details_of(path: Str, follow: Bool = false) -> Metadata {
  file_details.metadata(any_path(path), follow) else fail io.error(any_path(path), :missing)
}

pub fn id_of(file: io.File) -> FileId { FileId.of(file_details.metadata_of(file)) }
