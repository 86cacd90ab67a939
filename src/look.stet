// Looks at an update's files, and at what's using them. The first look gives the plan, and later
// ones are made just before it's applied.
import ./plan { Change }
import ./release { Comparison, Source }
import ./scan { Pid, Trail }
import ./target { Identity }
import ./update { Entry }
import ./usage { FileId, Look, Scan }

pub fn changes_in(entries: [Entry]) -> List<Change> {
  // Each entry keeps its own group and mark, and is judged by what its own path leads to.
  claim result.size == entries.size
  claim every i in 0..entries.size { is_change_for(result[i], entries[i]) }

  var changes = List<Change>()
  for entry in entries {
    changes.push(Change {
      path: entry.path,
      group: entry.group,
      is_marked_new: entry.is_marked_new,
      target: target.examine(entry.path),
    })
  }

  changes
}

spec fn is_change_for(change: Change, entry: Entry) -> Bool {
  change.path == entry.path
    and change.group == entry.group
    and change.is_marked_new == entry.is_marked_new
    and was_found(change)
}

spec fn was_found(change: Change) -> Bool {
  any target.examine(path) returned found { path == change.path and found == change.target }
}

pub fn first(
  changes: [Change],
  sources: Map<Identity, Source>,
  chosen: [Pid],
  should_stop: fn() -> Bool,
) -> Look {
  // A file only counts as the same if it was compared with its source, and none counts as changed
  // for being different.
  claim if succeeds {
    last release.compare(changes, given, _) returned compared
      and identical(given, sources)
      and last after_comparing(known, changes, chosen) returned found
      and known.same == compared.same
      and known.different.is_empty()
      and identical(found, result)
  }

  same = release.compare(changes, sources, should_stop).same
  var trail = Trail()
  after_comparing(Comparison { same }, changes, chosen, edit trail)
}

// `kept` has the changes whose files were the same at the first look. Returns none if `should_stop`
// returns true first.
pub fn again(
  changes: [Change],
  kept: [Change],
  sources: Map<Identity, Source>,
  chosen: [Pid],
  edit trail: Trail,
  should_stop: fn() -> Bool,
) -> Look? {
  // A file only counts as the same if it has just been compared again.
  claim if succeeds and result is some(made) {
    last release.compare(kept, given, _) returned compared
      and identical(given, sources)
      and last after_comparing(known, changes, chosen) returned found
      and known.same == compared.same
      and known.different == compared.different
      and identical(found, made)
  }

  // A write through a mapping needn't move a file's dates, so only its bytes can tell.
  compared = release.compare(kept, sources, should_stop)
  if should_stop() { return none }
  after_comparing(compared, changes, chosen, edit trail)
}

// Comparing can be slow, so it comes first, and doesn't make the scan stale. `compared` is of files
// that ought to be the same, so any that's different has changed.
fn after_comparing(
  take compared: Comparison,
  changes: [Change],
  chosen: [Pid],
  edit trail: Trail,
) -> Look {
  claim if succeeds {
    result.same == compared.same and result.changed.has_all(compared.different)
  }

  // If every existing file is still the same, no process is examined or listed. Otherwise the scan
  // was for all of them, in the processes that were chosen.
  claim if succeeds {
    if are_all_still_same(changes, result) {
      scan.run never called and result.scan.unreadable.is_empty()
    } else {
      last scan.run(sought, chosen) returned made
        and identical(made, result.scan)
        and has_files_of(sought, changes)
    }
  }

  // Once any scan is over, each path is looked up again to see whether its file has changed.
  claim if succeeds {
    last changed_files(changes) returned changed and result.changed.has_all(changed)
  }

  claim if succeeds {
    after scan.run returned _ { changed_files(changes) returned _ }
  }

  // No other file counts as changed.
  claim if succeeds {
    every id in result.changed {
      compared.different.has(id) or any changed_files returned changed { changed.has(id) }
    }
  }

  files = existing_files(changes)
  var changed = compared.different, made = Scan {}
  are_all_same = compared.same.has_all(files)
  if are_all_same { changed.add_all(changed_files(changes)) }

  if not are_all_same or changed.has_any(files) {
    made = scan.run(files, chosen, edit trail)
    changed.add_all(changed_files(changes))
  }

  Look {
    same: compared.same,
    uncompared: compared.uncompared,
    scan: made,
    changed,
    ended_at: Clock.monotonic(),
  }
}

spec fn are_all_still_same(changes: [Change], found: Look) -> Bool {
  every change in changes {
    if change.target is :existing(file) { found.is_still_same(file.id) }
  }
}

pub spec fn has_files_of(files: Set<FileId>, changes: [Change]) -> Bool {
  every change in changes {
    if change.target is :existing(file) { files.has(file.id) }
  }
}

pub fn existing_files(changes: [Change]) -> Set<FileId> {
  claim has_files_of(result, changes)
  claim every id in result {
    any change in changes { change.target is :existing(file) and file.id == id }
  }

  var files = Set<FileId>()
  for change in changes {
    if change.target is :existing(file) { _ = files.add(file.id) }
  }

  files
}

// The scan is only good for a path that still leads to the file that was looked for. And a file
// that has been written meanwhile has a writer, whether or not the scan caught it.
fn changed_files(changes: [Change]) -> Set<FileId> {
  claim every change in changes {
    if change.target is :existing(file) { result.has(file.id) or was_found(change) }
  }

  var files = Set<FileId>()
  for change in changes {
    :existing(file) = change.target else continue
    if target.examine(change.path) != change.target { _ = files.add(file.id) }
  }

  files
}
