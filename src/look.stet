// Looks at an update's files, and at what's using them.
import ./plan { Change }
import ./survey { Pid, Trail }
import ./target
import ./update { Entry }
import ./usage { FileId, Survey }

pub fn changes_in(entries: [Entry]) -> List<Change> {
  // Each entry keeps its own group and mark, and is judged by what its own path leads to.
  claim result.size == entries.size
  claim every i in 0..entries.size { is_change_for(result[i], entries[i]) }

  var changes = List<Change>()
  for entry in entries {
    changes.push(Change {
      path: entry.path,
      group: entry.group,
      is_marked_new: entry.is_marked_new,
      target: target.examine(entry.path),
    })
  }

  changes
}

spec fn is_change_for(change: Change, entry: Entry) -> Bool {
  change.path == entry.path
    and change.group == entry.group
    and change.is_marked_new == entry.is_marked_new
    and was_found(change)
}

spec fn was_found(change: Change) -> Bool {
  any target.examine(path) returned found { path == change.path and found == change.target }
}

// Finds what the chosen processes are doing with the changes' files, and which files have changed.
// `matching` have just been found to hold their new contents, and `altered` to have lost them.
pub fn at_processes(
  changes: [Change],
  chosen: [Pid],
  matching: Set<FileId>,
  altered: Set<FileId>,
  edit trail: Trail,
) -> Survey {
  claim if succeeds {
    result.matching == matching and result.changed.has_all(altered)
  }

  // If every existing file is up to date, no process is examined or listed. Otherwise the survey
  // looked for all of them, in the processes that were chosen.
  claim if succeeds {
    if are_all_up_to_date(changes, result) {
      survey.run never called and result.unreadable.is_empty()
    } else {
      any survey.run(sought, pids) returned surveyed {
        identical(Survey { ..surveyed, changed: result.changed, matching: result.matching }, result)
          and pids == chosen
          and every change in changes {
            if change.target is :existing(file) { sought.has(file.id) }
          }
      }
    }
  }

  // Once any survey is over, each path is looked up again to see whether its file has changed.
  claim if succeeds {
    last changed_files(changes) returned changed and result.changed.has_all(changed)
  }

  claim if succeeds {
    after survey.run returned _ { changed_files(changes) returned _ }
  }

  // No other file counts as changed.
  claim if succeeds {
    every id in result.changed {
      altered.has(id) or any changed_files returned changed { changed.has(id) }
    }
  }

  files = existing_files(changes)
  var known = Survey { matching, changed: altered }
  if matching.has_all(files) {
    known.changed.add_all(changed_files(changes))
    if not known.changed.has_any(files) { return known }
  }

  found = survey.run(files, chosen, edit trail)
  known.changed.add_all(changed_files(changes))
  Survey { ..found, changed: known.changed, matching }
}

// Scans the processes again, and leaves the rest of a look as it was.
pub fn catch_up(changes: [Change], chosen: [Pid], take stale: Survey, edit trail: Trail) -> Survey {
  claim if succeeds {
    last survey.run(sought, chosen) returned surveyed
      and identical(Survey { ..surveyed, changed: stale.changed, matching: stale.matching }, result)
      and every change in changes {
        if change.target is :existing(file) { sought.has(file.id) }
      }
  }

  found = survey.run(existing_files(changes), chosen, edit trail)
  Survey { ..found, changed: stale.changed, matching: stale.matching }
}

spec fn are_all_up_to_date(changes: [Change], found: Survey) -> Bool {
  every change in changes {
    if change.target is :existing(file) { found.is_up_to_date(file.id) }
  }
}

pub fn existing_files(changes: [Change]) -> Set<FileId> {
  claim every change in changes {
    if change.target is :existing(file) { result.has(file.id) }
  }

  claim every id in result {
    any change in changes { change.target is :existing(file) and file.id == id }
  }

  var files = Set<FileId>()
  for change in changes {
    if change.target is :existing(file) { _ = files.add(file.id) }
  }

  files
}

// The survey is only good for a path that still leads to the file that was looked for. And a file
// that has been written meanwhile has a writer, whether or not the survey caught it.
fn changed_files(changes: [Change]) -> Set<FileId> {
  claim every change in changes {
    if change.target is :existing(file) { result.has(file.id) or was_found(change) }
  }

  var files = Set<FileId>()
  for change in changes {
    :existing(file) = change.target else continue
    if target.examine(change.path) != change.target { _ = files.add(file.id) }
  }

  files
}
