import system { FakeDisk }
import ./fake_proc { id, write }

with Fs, Disk, FileInfo, FileControl = FakeDisk.new()

// pump.pdf and current.pdf are one file, and codes.db is another.
fn start_workshop() {
  _ = fake_proc.boot()
  for name in ["pump.pdf", "codes.db"] { write(name, "old") }
  file_details.make_hard_link("pump.pdf", "current.pdf")
  io.make_folders("release")
}

// Returns the flaws of the first path's file.
fn flaws_for(paths: [Str], folder: Str = "release") -> List<Flaw> {
  changes = paths.map(path => Change {
    path,
    group: none,
    is_marked_new: true,
    target: target.examine(path),
  })

  release = examine(folder, changes, Set.of([id("pump.pdf"), id("codes.db")]))
  release.flaws.values()[0]
}

test "one line's contents are enough for a file" {
  start_workshop()
  expect flaws_for(["pump.pdf", "current.pdf"]) == [:absent]
  write("release/{each("pump.pdf", "current.pdf")}", "new")
  expect flaws_for(["pump.pdf", "current.pdf"]) == []
}

test "only a readable regular file below the release will do" {
  start_workshop()
  for name in ["folder/file", "private", "a", "etc/new"] { write("release/{name}", "new") }
  file_details.chmod("release/private", 0o200)
  file_details.make_pipe("release/pipe", 0o666)
  file_details.make_symlink("nowhere", "release/broken")
  file_details.make_symlink("a", "release/linked")
  expect flaws_for([each("folder", "private", "pipe", "broken", "release/../a", "../here/a")])
    == [:absent]
  expect flaws_for([each("/etc/new", "linked", ".//a")]) == []
}

test "the lines' contents are compared to their last byte" {
  start_workshop()
  start = "x".repeat(each(0, chunk_bytes - 1, chunk_bytes))
  ending = each("a", "b", "", "aa")
  write("release/pump.pdf", "{start}a")
  write("release/current.pdf", "{start}{ending}")
  expected: List<Flaw> = if ending == "a" { [] } else { [:differing] }
  expect flaws_for(["pump.pdf", "current.pdf"]) == expected
}

test "contents can't come from a listed file, under any name" {
  start_workshop()
  expect flaws_for(["pump.pdf", "current.pdf"], folder: ".") == [:listed]
  if each(true, false) {
    file_details.make_hard_link("codes.db", "release/current.pdf")
  } else {
    file_details.make_symlink("../codes.db", "release/current.pdf")
  }

  write("release/pump.pdf", "new")
  expect flaws_for(["pump.pdf", "current.pdf"]) == [:differing, :listed]
}

test "a file with a lease isn't opened to be compared" {
  start_workshop()
  for name in ["pump.pdf", "current.pdf"] { write("release/{name}", "new") }
  fake_proc.lease("release/current.pdf")
  expect flaws_for(["pump.pdf", "current.pdf"]) == [:absent]
}

test "a release has to be a folder" {
  start_workshop()
  expect flaws_for(["a"], folder: each("codes.db", "missing")) fails io.Error {
    reason: :not_folder,
    ..,
  }
}
