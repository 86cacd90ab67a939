test "a program's name can't hide its flags" {
  expect parse_stat("412 (a) Z 1\n(b) S 1 412 412 0 -1 4194304 85 0\n")
    == Stat { pid: 412, name: "a) Z 1\n(b", can_use_files: true }
  expect not parse_stat("2 (kthreadd) S 0 0 0 0 -1 2129984 0 0\n").can_use_files
  expect not parse_stat("9 (ended) Z 1 9 9 0 -1 4227084 0 0\n").can_use_files
  expect parse_stat(each("", "412 (viewer) S 1")) fails Malformed { .. }
}

test "a process's start time is its 22nd field, whatever its name" {
  fields = "S 1 412 412 0 -1 4194304 85 0 0 0 1 2 0 0 20 0 1 0 7654 2703360 286"
  expect parse_start_time("412 (a) 1 2) {fields}\n") == 7654
}

test "a thread's status says whether it's asleep, and how many threads there are" {
  status = """
    Name:\tState:\\nThreads:
    State:\tS (sleeping)
    Threads:\t3
    voluntary_ctxt_switches:\t150
    nonvoluntary_ctxt_switches:\t545
    """
  expect parse_switch_count(status) == 695 and parse_thread_count(status) == 3
  expect parse_switch_count(each("", status.replace("S (sleeping)", "R (running)"))) is none
  expect parse_thread_count("") fails Malformed { .. }
}

fn descriptor_with(flags: Str) -> Access? {
  parse_descriptor("pos:\t4096\nflags:\t{flags}\nmnt_id:\t32\nino:\t12\n")
}

test "a descriptor's flags give its access mode" {
  expect descriptor_with(each("0100000", "02102000")) == :reading(4096)
  expect descriptor_with(each("0100001", "02100002", "0100003")) == :writing(4096)
  expect descriptor_with(each("0102001", "0102002")) == :appending
  expect descriptor_with("012000000") is none
  expect descriptor_with("rw") fails Malformed { .. }
}

fn ring_with(files: Str) -> Text {
  requests = "SQEs:\t1\n    0: opcode:NOP, fd:0\n"
  "pos:\t0\n{requests}UserFiles:\t16384\n{files}UserBufs:\t1\n    0: 0x10/8\n"
}

test "a ring's files are those that it lists by their whole paths" {
  files = "    0: /srv/shop\\040log\n    2: <none>\n    3: log\n    4: pipe:[7]\n16383: /srv/a:b\n"
  expect parse_ring_paths(ring_with(files)) is some(["/srv/shop log", "/srv/a:b"])
  expect parse_ring_paths(ring_with("")) is some([]) and parse_ring_paths("pos:\t0\n") is none
  expect parse_ring_paths(ring_with("what\n")) fails Malformed { .. }
}

test "a ring's path keeps every byte" (name: List<u8>) {
  path = concat([`/\040 \134`, name])
  var line: List<u8> = concat(["    0: "])
  for byte in path {
    if byte is ' ' | '\t' | '\n' | '\\' {
      line.extend("\\{Int(byte).to_radix(8, 3)}")
    } else {
      line.push(byte)
    }
  }

  expect parse_ring_paths(concat(["pos:\t0\nUserFiles:\t1\n", line, "\nUserBufs:\t0\n"]))
      is some([parsed])
    and parsed == system.decode_file_name(path)
}

test "a busy ring has a bare fdinfo, and is named in maps" {
  bare = "pos:\t0\nflags:\t02\nmnt_id:\t21\nino:\t77\n"
  expect is_bare_descriptor(bare)
  expect not is_bare_descriptor(each("{bare}eventfd-count: 0\n", "pos:\t0\nflags:\t02\n", ""))

  maps = """
    1000-2000 rw-s 00000000 00:13 77     anon_inode:[io_uring]
    2000-3000 rw-s 00000000 00:13 1033   anon_inode:[perf_event]
    """
  expect parse_mapped_rings(maps) == [FileId { device: 19, inode: 77 }]
}

test "only a shared mapping can write to its file" {
  maps = """
    00400000-00401000 r-xp 00000000 fe:00 12     /srv/a name (deleted)
    7f5b1bdc5000-7f5b1bdc6000 rw-p 00001000 fe:00 12     /srv/a
    7f5b1bdc6000-7f5b1bdc7000 r--s 00000000 fe:00 12     /srv/a
    7f5b1bdc7000-7f5b1bdc8000 rw-s 00000000 fe:00 12     /srv/a
    7f5b1bdc8000-7f5b1bdc9000 rw-p 00000000 00:00 0
    """
  expect parse_mappings(maps).map(mapping => mapping.can_write)
    == [false, false, false, true, false]
  expect parse_mappings(maps)[0].file == FileId { device: 65024, inode: 12 }
  expect parse_mappings(maps)[1].path == "/srv/a" and parse_mappings(maps)[4].path is none
  expect parse_mappings("00400000-00401000 r-xp 00000000\n") fails Malformed { .. }
}

test "smaps shows which mappings could be made writable" {
  smaps = """
    1000-2000 r--s 00000000 fe:00 12 /srv/a
    Size:                  4 kB
    VmFlags: rd sh mr mw me ms
    2000-3000 r--s 00000000 fe:00 12 /srv/a
    VmFlags: rd mr me ms
    3000-4000 r--p 00000000 fe:00 12 /srv/a
    VmFlags: rd mr mw me
    """
  expect parse_mappings(smaps).map(mapping => mapping.can_write) == [true, false, false]
}

test "large device and inode numbers come out as stat gives them" {
  expect parse_mappings("1000-2000 r--p 00000000 103:12345 18446744073709551615 /a")[0].file
    == FileId { device: 305_201_989, inode: -1 }
}

test "locks are read from the table, and waiting requests aren't" {
  listing = """
    1: POSIX  ADVISORY  READ 2499 fe:00:12 1 1
    2: FLOCK  ADVISORY  WRITE 2499 fe:00:12 0 EOF
    2: -> FLOCK  ADVISORY  WRITE 2500 fe:00:12 0 EOF
    3: OFDLCK ADVISORY  WRITE -1 00:1f:7 0 EOF
    4: LEASE  BREAKING  UNLCK 77 fe:00:12 0 EOF
    """
  locks = parse_lock_table(listing)
  expect locks.map(held => (held.lock.kind, held.lock.is_exclusive))
    == [(:record, false), (:flock, true), (:record, true), (:lease, false)]
  expect locks[2].file == FileId { device: 31, inode: 7 } and locks[2].taken_by == -1
  expect parse_lock_table("1: POSIX\n") fails Malformed { .. }

  details = "pos:\t0\nflags:\t02\nlock:\t1: FLOCK  ADVISORY  WRITE 2499 fe:00:12 0 EOF\n"
  expect parse_descriptor_locks(details) == [locks[1]]
}

test "a mount has a device and a kind of file system" {
  mounts = """
    32 2 254:0 / / rw,relatime - ext4 /dev/vda rw
    40 32 0:35 /@home /home rw shared:2 master:1 - btrfs /dev/vdb rw
    """
  expect parse_mounts(mounts)
    == [Mount { device: 65024, kind: "ext4" }, Mount { device: 35, kind: "btrfs" }]
  expect parse_mounts("32 2 254:0 / /") fails Malformed { .. }
}

test "no input panics" (contents: List<u8>) {
  _ = parse_stat(contents) catch _ {}
  _ = parse_thread_count(contents) catch _ {}
  _ = parse_switch_count(contents)
  _ = parse_descriptor_inode(contents)
  _ = parse_descriptor(contents) catch _ {}
  _ = parse_mappings(contents) catch _ {}
  _ = parse_ring_paths(concat([each("", "\nUserFiles:"), contents])) catch _ {}
  _ = is_bare_descriptor(contents)
  _ = parse_mapped_rings(contents) catch _ {}
  _ = parse_mounts(contents) catch _ {}
  _ = parse_lock_table(contents) catch _ {}
  _ = parse_descriptor_locks(contents) catch _ {}
}
