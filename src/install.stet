// Puts a batch's drafts in place, all of them or none.
import file_details
import io
import system { FileTime, any_path, raw_name_bytes }
import unix { FileControl }
import ./drafts { Backup, Draft, Failure, Name, Workspace, details_of, id_of, spares_kept, split }
import ./examined
import ./plan { Step }
import ./target { File }
import ./usage { FileId }

// One thing that has been done, with what it takes to undo it.
type Move =
  | made_folder(path: Text)
  | created(path: Text, id: FileId)
  | replaced(path: Text, id: FileId, old_contents: Text)
  | overwrote(path: Text, id: FileId, mode: Int, backup: Backup)

// Something that couldn't be put back.
pub data Remnant { line: Size, path: Text, old_contents: Text? }

pub data Setback { failure: Failure, remnants: List<Remnant> = [] }

pub table Method | attempt: Str {
  create         | "it couldn't be created"
  replace        | "it couldn't be replaced"
  overwrite      | "it couldn't be overwritten"
}

fn method_for(draft: Draft, step: Step) -> Method {
  match draft.subject {
    :new(_) => :create
    :existing(_, some(_)) if step.action == :overwrite => :overwrite
    :existing(_, _) => :replace
  }
}

// Returns none once all of the drafts are in place and on disk. `steps` has one for each line.
pub fn run(drafts: [Draft], steps: [Step], edit workspace: Workspace) -> Setback? {
  // A kept file is never replaced, nor written in place, as the next claim has it.
  proved require spares_kept(drafts, steps)
  claim before replace_all(draft, _, _, _) { steps.get(draft.line)?.action != :keep }

  // A file is only written in place if its step says so, and it has a backup.
  claim before overwrite(draft, _, _, _) {
    steps.get(draft.line)?.action == :overwrite and draft.subject is :existing(_, some(_))
  }

  claim never uses io.open_to_write except [overwrite, undo]

  var moves = List<(Size, Move)>()
  {
    make_moves(drafts, steps, edit workspace, edit moves)
    sync_folders(moves)
  } catch failure {
    return Setback { failure, remnants: undo_all(moves, edit workspace) }
  }

  none
}

// Overwrites come last. They're slow, and the only moves that take more than a rename to undo.
fn make_moves(
  drafts: [Draft],
  steps: [Step],
  edit workspace: Workspace,
  edit moves: List<(Size, Move)>,
) {
  for method in Method.all {
    for draft in drafts {
      if method_for(draft, steps[draft.line]) != method { continue }

      match draft.subject {
        :new(folders) => create(draft, folders, edit moves)
        :existing(file, some(backup)) if method == :overwrite =>
          overwrite(draft, file, backup, edit moves)
        :existing(file, _) => replace_all(draft, file, edit workspace, edit moves)
      } catch io.Error(e) {
        fail Failure { line: draft.line, attempt: method.attempt, reason: e.reason }
      }
    }
  }
}

fn create(draft: Draft, folders: [Text], edit moves: List<(Size, Move)>) {
  // Neither of these can replace what has appeared meanwhile.
  claim never uses files except [files.read, file_details.make_folder, io.rename_new]

  for folder in folders {
    // An earlier change may have made it, and another run may at any moment.
    if is_folder(folder) { continue }

    file_details.make_folder(any_path(folder), 0o777, durable: false) catch e {
      if e.reason == :exists and is_folder(folder) { continue }
      fail e
    }

    moves.push((draft.line, :made_folder(folder)))
  }

  name = draft.names[0]
  check_is(name.stand_in, draft.id)
  io.rename_new(any_path(name.stand_in), any_path(name.path), durable: false)
  moves.push((draft.line, :created(name.path, draft.id)))
}

fn is_folder(path: Str) -> Bool {
  file_details.metadata(any_path(path), follow: false)?.kind == :folder
}

fn replace_all(
  draft: Draft,
  file: File,
  edit workspace: Workspace,
  edit moves: List<(Size, Move)>,
) {
  examined.check_path(draft.names[0].path, file)
  for name in draft.names {
    check_is(name.path, file.id)
    check_is(name.stand_in, draft.id)
    check_same_permissions(name)
  }

  for name in draft.names {
    old_contents = exchange(name, edit workspace)
    moves.push((draft.line, :replaced(name.path, draft.id, old_contents)))

    // Another program may have replaced it at the last moment.
    check_is(old_contents, file.id)
  }
}

// Gives the name to its stand-in, and returns the working file that has what was there.
fn exchange(name: Name, edit workspace: Workspace) -> Text {
  (folder_path, last) = split(name.path)
  folder = io.Folder.open_to_edit(any_path(folder_path))

  // io.swap would take a lease on the file.
  (from, to) = (raw_name_bytes(split(name.stand_in).1), raw_name_bytes(last))
  match FileControl.swap_in(folder.handle, from, folder.handle, to) {
    :done => name.stand_in
    :failed(reason) => fail folder.error(last, reason)
    :unsupported => {
      old_contents = workspace.link(name.path, beside: name.path)
      io.rename(any_path(name.stand_in), any_path(name.path), durable: false)
      old_contents
    }
  }
}

fn overwrite(draft: Draft, file: File, backup: Backup, edit moves: List<(Size, Move)>) {
  name = draft.names[0]
  examined.check_path(name.path, file)

  // A write may clear the set-ID bits, so we have to be able to give them back.
  mode = details_of(name.path).mode
  if mode > 0o777 { check_same_permissions(name) }

  input = open_working_file(name.stand_in, draft.id)
  output = io.open_to_write(any_path(name.path), create: false)
  examined.check_unchanged(output, file)
  moves.push((draft.line, :overwrote(name.path, file.id, mode, backup)))
  write_over(output, input, mode)
  output.sync()
}

fn write_over(output: io.File, input: io.File, mode: Int) {
  drafts.fill(output, input, () => false) catch drafts.Stopped(_) { panic("nothing stops it") }
  if file_details.metadata_of(output).mode != mode { file_details.set_metadata(output, mode: mode) }
}

fn sync_folders(moves: [(Size, Move)]) {
  var synced = Set<Text>()
  for (line, move) in moves {
    folder = split(move.path()).0
    if move is :overwrote(..) or not synced.add(folder) { continue }

    io.sync(any_path(folder)) catch e {
      fail Failure { line, attempt: "it couldn't be saved to the disk", reason: e.reason }
    }
  }
}

fn undo_all(moves: [(Size, Move)], edit workspace: Workspace) -> List<Remnant> {
  // Each move is undone, or is reported along with where the old contents are.
  claim every (_, move) in moves {
    undo(move) returned _ or any remnant in result {
      remnant.path == move.path() and remnant.old_contents == move.old_contents()
    }
  }

  var remnants = List<Remnant>()
  for (line, move) in reverse moves {
    undo(move) catch _ {
      if move.old_contents() is some(path) { workspace.leave_behind(path) }
      remnants.push(Remnant { line, path: move.path(), old_contents: move.old_contents() })
    }
  }

  // If this fails, it takes a power cut to bring any of the batch back.
  sync_folders(moves) catch _ {}
  remnants
}

// A file that another program has put there since is left alone.
fn undo(move: Move) {
  match move {
    :made_folder(path) => if not io.remove_folder_if_empty(any_path(path), durable: false) {
      fail io.error(any_path(path), :not_empty)
    }
    :created(path, id) => {
      check_is(path, id)
      io.remove(any_path(path), durable: false)
    }
    :replaced(path, id, old_contents) => {
      check_is(path, id)
      io.rename(any_path(old_contents), any_path(path), durable: false)
    }
    :overwrote(path, id, mode, backup) => {
      output = io.open_to_write(any_path(path), create: false)
      if id_of(output) != id { fail output.error(:changed) }
      write_over(output, open_working_file(backup.path, backup.id), mode)

      // Only a file's owner may set its time.
      file_details.set_metadata(
        output,
        modified: backup.modified,
      ) catch io.Error { reason: :denied, .. } {}
      output.sync()
    }
  }
}

fn Move.path(self) -> Str {
  match self {
    :made_folder(path) | :created(path, _) | :replaced(path, _, _) | :overwrote(path, _, _, _) =>
      path
  }
}

fn Move.old_contents(self) -> Text? {
  match self {
    :made_folder(_) | :created(_, _) => none
    :replaced(_, _, old_contents) => old_contents
    :overwrote(_, _, _, backup) => backup.path
  }
}

// Others may be able to write in a working file's folder.
fn open_working_file(path: Str, id: FileId) -> io.File {
  opened = file_details.open_regular_file(any_path(path))
  if id_of(opened) != id { fail opened.error(:changed) }
  opened
}

fn check_is(path: Str, id: FileId) {
  if FileId.of(details_of(path)) != id { fail io.error(any_path(path), :changed) }
}

// Only root can give a draft to another user, or to a group that it isn't in.
fn check_same_permissions(name: Name) {
  (before, after) = (details_of(name.path), details_of(name.stand_in))
  if (before.user, before.group, before.mode) != (after.user, after.group, after.mode) {
    fail io.error(any_path(name.path), :denied)
  }
}
