// Finds each file's new contents in the release, and the files that already hold them.
import file_details
import io
import system
import unix { FileInfo }
import ./examined
import ./leases { Leases }
import ./plan { Change, Flaw, Flaws }
import ./target { File, Identity }
import ./usage { FileId }

const chunk_bytes = 1 << 20

// A readable regular file in the release.
pub data Source { path: Text, file: File }

// A file that has a flaw has no source.
pub data Release { sources: Map<Identity, Source> = Map(), flaws: Flaws = Map() }

// How existing files compare with their new contents.
pub data Comparison {
  same: Set<FileId> = Set(),
  different: Set<FileId> = Set(),
  uncompared: Map<FileId, io.Error> = Map(),
}

// `listed` has the update's existing files.
pub fn examine(folder: Str, changes: [Change], listed: Set<FileId>) -> Release {
  // A file that has no flaw has new contents, and they aren't in a listed file.
  claim if succeeds {
    every change in changes {
      if change.target.identity() is some(identity) { result.is_settled(identity, listed) }
    }
  }

  // Every line's new contents are looked for, and a listed file that has any of them has a flaw.
  claim if succeeds {
    every change in changes {
      any source_for(within, line) returned found {
        within == folder
          and line == change.path
          and if found is some(source) and listed.has(source.file.id) {
            result.is_flawed(:file(source.file.id))
          }
      }
    }
  }

  details = file_details.metadata(system.any_path(folder), follow: true)
  if details?.kind != :folder { fail io.error(system.any_path(folder), :not_folder) }

  var release = Release {}, leases = Leases()
  contents = contents_of(folder, changes)
  found = sources_by_file(changes, contents)
  for identity, sources in found {
    invariant every done, _ in found { _rest.has(done) or release.is_settled(done, listed) }
    invariant every done, own in found {
      _rest.has(done)
        or release.is_flawed(done)
        or every source in own { not listed.has(source.file.id) }
    }

    flaws = flaws_in(sources, listed, edit leases)
    if flaws.is_empty() { release.sources[identity] = sources[0] }
    release.flaws[identity] = flaws
  }

  holding = holders(changes, contents, listed)
  for file, path in holding {
    invariant every i in 0..changes.size {
      if contents[i] is some(source) and listed.has(source.file.id) {
        _rest.has(source.file.id) or release.is_flawed(:file(source.file.id))
      }
    }

    release.flaws.get_or_insert(:file(file), []).push(:holding(path))
    _ = release.sources.swap_remove(:file(file))
  }

  release
}

spec fn Release.is_settled(self, identity: Identity, listed: Set<FileId>) -> Bool {
  @flaws.get(identity) is some(flaws)
    and if flaws.is_empty() {
      @sources.get(identity) is some(source) and not listed.has(source.file.id)
    }
}

spec fn Release.is_flawed(self, identity: Identity) -> Bool {
  @flaws.get(identity) is some(flaws) and not flaws.is_empty()
}

// Returns each line's new contents.
fn contents_of(folder: Str, changes: [Change]) -> List<Source?> {
  claim result.size == changes.size
  claim every i in 0..changes.size {
    any source_for(within, line) returned found {
      within == folder and line == changes[i].path and found == result[i]
    }
  }

  var contents = List<Source?>()
  for change in changes { contents.push(source_for(folder, change.path)) }
  contents
}

fn sources_by_file(changes: [Change], contents: [Source?]) -> Map<Identity, List<Source>> {
  require changes.size == contents.size
  claim every i in 0..changes.size {
    if changes[i].target.identity() is some(identity) {
      result.get(identity) is some(sources)
        and if contents[i] is some(source) { sources.has(source) }
    }
  }

  var found = Map<Identity, List<Source>>()
  for at, change in changes {
    edit sources = found.get_or_insert(change.target.identity() else continue, [])
    if contents[at] is some(source) { sources.push(source) }
  }

  found
}

// Returns the listed files that hold another's new contents, each with the first such line's path.
fn holders(changes: [Change], contents: [Source?], listed: Set<FileId>) -> Map<FileId, Text> {
  require changes.size == contents.size
  claim every i in 0..changes.size {
    if contents[i] is some(source) and listed.has(source.file.id) {
      result.has(source.file.id) or changes[i].target.identity() == :file(source.file.id)
    }
  }

  var found = Map<FileId, Text>()
  for at, change in changes {
    file = contents[at]?.file.id else continue
    if listed.has(file) and change.target.identity() != :file(file) {
      _ = found.get_or_insert(file, change.path)
    }
  }

  found
}

fn source_for(folder: Str, line: Str) -> Source? {
  if line.split('/').any(part => part == "..") { return none }

  path = "{folder}/{line}"
  :existing(file) = target.examine(path) else return none
  if FileInfo.check_access(system.any_path(path), :read) is :failed(_) { return none }
  Source { path, file }
}

fn flaws_in(sources: [Source], listed: Set<FileId>, edit leases: Leases) -> List<Flaw> {
  claim if result.is_empty() {
    not sources.is_empty() and every source in sources { not listed.has(source.file.id) }
  }

  first = sources.first() else return [:absent]
  var flaws = List<Flaw>()
  {
    if sources.any(
      other => not has_contents(first.path, first.file, other, edit leases, () => false)
    ) {
      flaws.push(:differing)
    }
  } catch _ {
    flaws.push(:absent)
  }

  if sources.any(source => listed.has(source.file.id)) { flaws.push(:listed) }
  flaws
}

// Compares each of the changes' existing files that has a source, once.
pub fn compare(
  changes: [Change],
  sources: Map<Identity, Source>,
  should_stop: fn() -> Bool,
) -> Comparison {
  // A file is only the same if it has a source, and its own path was found to hold the same bytes.
  claim if succeeds {
    every id in result.same {
      any has_contents(path, file, source) returned is_same {
        is_same
          and file.id == id
          and sources.get(:file(id)) == source
          and any change in changes { change.path == path and change.target == :existing(file) }
      }
    }
  }

  claim if succeeds and sources.is_empty() { result.same.is_empty() }

  var comparison = Comparison {}, seen = Set<FileId>(), leases = Leases()
  for change in changes {
    :existing(file) = change.target else continue
    source = sources.get(:file(file.id)) else continue
    if not seen.add(file.id) { continue }

    is_same = has_contents(change.path, file, source, edit leases, should_stop) catch e {
      comparison.uncompared[file.id] = e
      continue
    }

    _ = if is_same { comparison.same.add(file.id) } else { comparison.different.add(file.id) }
  }

  comparison
}

// True if the file at `path` has the source's bytes. Fails if it can't make sure, as when either
// changes or `should_stop` returns true.
fn has_contents(
  path: Str,
  file: File,
  source: Source,
  edit leases: Leases,
  should_stop: fn() -> Bool,
) -> Bool {
  // Two files are only the same if both were read, and neither had changed by the end of that.
  claim if succeeds and result and file.id != source.file.id {
    last read_alike(one, other, _, _) returned true
      and was_opened_as(one.name, path, file)
      and was_opened_as(other.name, source.path, source.file)
      and after read_alike returned _ {
        examined.check_unchanged(_, file) returned _
          and examined.check_unchanged(_, source.file) returned _
      }
  }

  if file.id == source.file.id { return true }
  if file.size != source.file.size { return false }
  if should_stop() { fail io.error(system.any_path(path), :canceled) }

  first = examined.open(path, file, edit leases)
  second = examined.open(source.path, source.file, edit leases)
  is_same = read_alike(first, second, file.size, should_stop)
  examined.check_unchanged(first, file)
  examined.check_unchanged(second, source.file)
  is_same
}

spec fn was_opened_as(name: Str, path: Str, file: File) -> Bool {
  any examined.open(given, expected) returned opened {
    given == path and expected == file and opened.name == name
  }
}

// True if both files have `size` bytes, and the same ones.
fn read_alike(first: io.File, second: io.File, size: Int, should_stop: fn() -> Bool) -> Bool {
  claim never uses files except [files.read, should_stop]
  claim every one: List<u8>, other: List<u8> {
    if succeeds and result and io.holds(first.name, one) and io.holds(second.name, other) {
      one == other
    }
  }

  var at = 0
  while at < size {
    invariant every one: List<u8>, other: List<u8> {
      if io.holds(first.name, one) and io.holds(second.name, other) {
        0 <= at <= min(one.size, other.size) and one[..at] == other[..at]
      }
    }

    if should_stop() { fail first.error(:canceled) }

    count = min(chunk_bytes, size - at)
    chunk = first.read_exact(at, count) else return false
    if second.read_exact(at, count) != chunk { return false }
    at += count
  }

  // A file may hold more than its size says, as those in /proc do.
  first.read_exact(at, 1) is none and second.read_exact(at, 1) is none
}
