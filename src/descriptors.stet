// Finds the update's files among a thread's open descriptors.
import file_details
import io
import ./findings { Findings }
import ./lookup { Lookup }
import ./proc_files { list, path, read }
import ./procfs { is_of_another_file }
import ./rings { Rings }
import ./usage { Access, FileId }

// A busy program never holds still, so there are limits to how often we try.
const max_passes = 3  // over a thread's descriptors, in one visit
const max_tries = 32  // to read one descriptor's file and mode together

// What's remembered of one process's descriptors, which are seen again at each thread and visit.
pub type Descriptors {
  first_seen: Map<(FileId, Text, Access), Access> = Map(),  // by file, number and rough access
  rings: Rings = Rings(),
}
  claim every key, access in @first_seen { is_alike(key.2, access) }

pub fn Descriptors.new() -> Descriptors { Descriptors {} }

pub spec fn Descriptors.are_recorded_in(self, findings: Findings) -> Bool {
  every key, access in @first_seen { findings.accesses.has((key.0, access)) }
}

pub fn Descriptors.await_rings_again(edit self) { @rings.await_again() }

// True if they differ in no more than how far past byte 0 they've got.
spec fn is_alike(a: Access, b: Access) -> Bool {
  match (a, b) {
    (:reading(here), :reading(there)) => (here == 0) == (there == 0)
    (:writing(here), :writing(there)) => (here == 0) == (there == 0)
    else => a == b
  }
}

fn roughly(access: Access) -> Access {
  match access {
    :reading(position) if position != 0 => :reading(1)
    :writing(position) if position != 0 => :writing(1)
    else => access
  }
}

// A program can move an open file to another number, as a shell does for each redirection, and so
// slip between our listing and our reading. If the numbers changed meanwhile, we read them again.
pub fn Descriptors.add_all(edit self, thread: Str, files: Lookup, edit findings: Findings) {
  proved require @are_recorded_in(findings)
  claim @are_recorded_in(findings) and findings.has_all_of(old findings)

  var numbers = list("{thread}/fd"), failure: io.Error? = none
  for _ in 0..max_passes {
    // One descriptor that can't be examined doesn't hide the others.
    for number in numbers {
      @add(thread, number, files, edit findings) catch io.Error(e) {
        if e.reason != :missing { failure = e }
      }
    }

    if replace(edit numbers, list("{thread}/fd")) == numbers { break }
  }

  if failure is some(e) { fail e }
}

fn Descriptors.add(edit self, thread: Str, number: Str, files: Lookup, edit findings: Findings) {
  proved require @are_recorded_in(findings)
  claim @are_recorded_in(findings) and findings.has_all_of(old findings)

  // A descriptor of one of the update's files is recorded with the access that it has.
  claim if succeeds {
    last read_descriptor returned found
      and if found is some(:listed(file, info)) {
        last procfs.parse_descriptor(info) returned parsed
          and if parsed is some(access) {
            any it in findings.accesses { it.0 == file and is_alike(it.1, access) }
          }
      }
  }

  // No position is made up: each that's added is the one that was just read for that same file.
  claim every (file, access) in findings.accesses {
    if access is :reading(_) | :writing(_) and not (old findings.accesses).has((file, access)) {
      last read_descriptor returned some(:listed(opened, info))
        and opened == file
        and last procfs.parse_descriptor(info) returned some(parsed)
        and parsed == access
    }
  }

  // A descriptor that may be an io_uring is looked into.
  claim if succeeds {
    last read_descriptor returned found and if found is some(:anonymous(_)) { Rings.add returned _ }
  }

  (file, info) = match read_descriptor(thread, number, files) {
    some(:listed(file, info)) => (file, info)
    some(:anonymous(inode)) => return @rings.add(thread, number, inode, files, edit findings)
    none => return
  }

  // Its position may have moved since it was first seen.
  if procfs.parse_descriptor(info) is some(access) {
    findings.add_access(file, @first_seen.get_or_insert((file, number, roughly(access)), access))
  }

  spec unlocked = findings.accesses
  for held in procfs.parse_descriptor_locks(info) {
    invariant every it in findings.accesses { unlocked.has(it) or it.1 is :locking(_) }

    findings.add_lock(file, held)
  }
}

type Descriptor =
  | listed(file: FileId, fdinfo: List<u8>)  // one of the update's files
  | anonymous(FileId)  // no kind of file, but an io_uring, an epoll, a timer or the like

fn read_descriptor(thread: Str, number: Str, files: Lookup) -> Descriptor? {
  claim if succeeds {
    last file_details.metadata returned found and match found {
      some(opened) if files.files.has(FileId.of(opened)) =>
        result is some(:listed(file, _)) and file == FileId.of(opened)
      some(opened) if opened.kind == :unknown => result is some(:anonymous(_))
      else => result is none
    }
  }

  var tries = 1
  loop {
    // This link leads to the open file itself, even if that has been renamed or removed.
    opened = try file_details.metadata(path("{thread}/fd/{number}"), follow: true)
    file = FileId.of(opened)
    if not files.has(file) {
      return if opened.kind == :unknown { :anonymous(file) } else { none }
    }

    // Another file may have taken the number between the two reads. But if the inodes differ every
    // time, it's a file system whose numbers in /proc aren't stat's.
    info = read("{thread}/fdinfo/{number}")
    if not is_of_another_file(info, file) or tries == max_tries { return :listed(file, info) }

    tries += 1
  }
}
