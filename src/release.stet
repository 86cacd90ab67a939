// Finds each file's new contents in the release.
import file_details
import io
import system
import unix { FileInfo }
import ./examined
import ./plan { Change, Flaw, Flaws }
import ./target { File, Identity }
import ./usage { FileId }

const chunk_bytes = 1 << 20

// A readable regular file in the release.
pub data Source { path: Text, file: File }

pub data Release { sources: Map<Identity, Source> = Map(), flaws: Flaws = Map() }

// `listed` has the update's existing files.
pub fn examine(folder: Str, changes: [Change], listed: Set<FileId>) -> Release {
  // A file that has no flaw has new contents, and they aren't in a listed file.
  claim if succeeds {
    every change in changes {
      if change.target.identity() is some(identity) { result.is_settled(identity, listed) }
    }
  }

  details = file_details.metadata(system.any_path(folder), follow: true)
  if details?.kind != :folder { fail io.error(system.any_path(folder), :not_folder) }

  var release = Release {}
  found = sources_by_file(folder, changes)
  for identity, sources in found {
    invariant every done, _ in found { _rest.has(done) or release.is_settled(done, listed) }

    if sources.first() is some(first) { release.sources[identity] = first }
    release.flaws[identity] = flaws_in(sources, listed)
  }

  release
}

spec fn Release.is_settled(self, identity: Identity, listed: Set<FileId>) -> Bool {
  @flaws.get(identity) is some(flaws)
    and if flaws.is_empty() {
      @sources.get(identity) is some(source) and not listed.has(source.file.id)
    }
}

fn sources_by_file(folder: Str, changes: [Change]) -> Map<Identity, List<Source>> {
  claim every change in changes {
    if change.target.identity() is some(identity) { result.has(identity) }
  }

  var found = Map<Identity, List<Source>>()
  for change in changes {
    edit sources = found.get_or_insert(change.target.identity() else continue, [])
    if source_for(folder, change.path) is some(source) { sources.push(source) }
  }

  found
}

fn source_for(folder: Str, line: Str) -> Source? {
  if line.split('/').any(part => part == "..") { return none }

  path = "{folder}/{line}"
  :existing(file) = target.examine(path) else return none
  if FileInfo.check_access(system.any_path(path), :read) is :failed(_) { return none }
  Source { path, file }
}

fn flaws_in(sources: [Source], listed: Set<FileId>) -> List<Flaw> {
  claim if result.is_empty() {
    not sources.is_empty() and every source in sources { not listed.has(source.file.id) }
  }

  first = sources.first() else return [:absent]
  var flaws = List<Flaw>()
  {
    if sources.any(other => not have_same_bytes(first, other)) { flaws.push(:differing) }
  } catch _ {
    flaws.push(:absent)
  }

  if sources.any(source => listed.has(source.file.id)) { flaws.push(:listed) }
  flaws
}

fn have_same_bytes(a: Source, b: Source) -> Bool {
  if a.file.id == b.file.id { return true }
  if a.file.size != b.file.size { return false }

  (first, second) = (examined.open(a.path, a.file), examined.open(b.path, b.file))
  for at in 0..a.file.size by chunk_bytes {
    size = min(chunk_bytes, a.file.size - at)
    if first.read_exact(at, size) != second.read_exact(at, size) { return false }
  }

  true
}
