// Recognizes the update's files by the numbers that /proc lists for a mapping or a lock.
//
// Those are usually stat's numbers. But on btrfs, stat gives each subvolume a device of its own,
// and on an overlay, /proc may give the device of a layer. For such a file the inode number alone
// has to count as a match, since a false match only makes the plan more careful.
import ./procfs { Mount }
import ./usage { FileId }

pub type Lookup { pub readonly files: Set<FileId>, doubtful_by_inode: Map<Int, List<FileId>> }
  claim every inode, doubtful in @doubtful_by_inode {
    every file in doubtful { @files.has(file) and file.inode == inode }
  }

spec fn Lookup.is_doubtful(self, file: FileId) -> Bool {
  @doubtful_by_inode.get(file.inode) is some(doubtful) and doubtful.has(file)
}

pub fn Lookup.new(files: Set<FileId>, mounts: [Mount]) -> Lookup {
  claim result.files == files

  // A file's device is only relied on if it's mounted as something other than btrfs or an overlay.
  claim every file in files {
    result.is_doubtful(file) == every mount in mounts {
      mount.device != file.device or mount.kind is "btrfs" | "overlay"
    }
  }

  plain_devices =
    Set.of(mounts.filter(mount => mount.kind is not "btrfs" | "overlay").map(mount => mount.device))

  doubtful = files.keys().filter(file => not plain_devices.has(file.device))
  Lookup { files, doubtful_by_inode: doubtful.group_by(file => file.inode) }
}

// Takes the numbers that stat gave.
pub fn Lookup.has(self, file: FileId) -> Bool { @files.has(file) }

pub fn Lookup.has_doubtful_files(self) -> Bool { not @doubtful_by_inode.is_empty() }

// An exact match is never lost, and the only other matches are doubtful files with that inode.
pub spec fn Lookup.may_stand_for(self, listed: FileId, file: FileId) -> Bool {
  @files.has(file) and (file == listed or (file.inode == listed.inode and @is_doubtful(file)))
}

// Takes the numbers that /proc listed, and returns the update's files that they may stand for.
pub fn Lookup.matches(self, listed: FileId) -> List<FileId> {
  claim every file: FileId { result.has(file) == @may_stand_for(listed, file) }

  var found = List<FileId>()
  if @doubtful_by_inode.get(listed.inode) is some(doubtful) { found.extend(doubtful) }
  if @files.has(listed) { _ = found.push_unique(listed) }
  found
}

test "the device has to match only where /proc is known to agree with stat" {
  mounts = [
    Mount { device: 1, kind: "ext4" },
    Mount { device: 2, kind: "btrfs" },
    Mount { device: 3, kind: "overlay" },
  ]

  // Device 4 is a subvolume, which the table of mounts doesn't list.
  files = [1, 2, 3, 4].map(device => FileId { device, inode: 257 })
  lookup = Lookup(Set.of(files), mounts)
  expect lookup.matches(FileId { device: each(2, 9), inode: 257 }) == files[1..]
  expect lookup.matches(files[0]).has(files[0])
  expect lookup.matches(FileId { device: 2, inode: 258 }).is_empty()
}
