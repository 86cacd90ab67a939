import system { FakeDisk }
import ./fake_files { id, write }
import ./fake_proc
import ./fake_update { prepare }

with Fs, Disk, FileInfo, FileControl = FakeDisk.new()

// pump.pdf and current.pdf are one file, and codes.db is another.
fn start_workshop() {
  _ = fake_proc.boot()
  for name in ["pump.pdf", "codes.db"] { write(name, "old") }
  file_details.make_hard_link("pump.pdf", "current.pdf")
  io.make_folders("release")
}

// Returns the flaws of the first path's file.
fn flaws_for(paths: [Str], folder: Str = "release") -> List<Flaw> {
  changes = paths.map(path => Change {
    path,
    group: none,
    is_marked_new: true,
    target: target.examine(path),
  })

  release = examine(folder, changes, Set.of([id("pump.pdf"), id("codes.db")]))
  release.flaws.values()[0]
}

test "one line's contents are enough for a file" {
  start_workshop()
  expect flaws_for(["pump.pdf", "current.pdf"]) == [:absent]
  write("release/{each("pump.pdf", "current.pdf")}", "new")
  expect flaws_for(["pump.pdf", "current.pdf"]) == []
}

test "only a readable regular file below the release will do" {
  start_workshop()
  for name in ["folder/file", "private", "a", "etc/new"] { write("release/{name}", "new") }
  file_details.chmod("release/private", 0o200)
  file_details.make_pipe("release/pipe", 0o666)
  file_details.make_symlink("nowhere", "release/broken")
  file_details.make_symlink("a", "release/linked")
  expect flaws_for([each("folder", "private", "pipe", "broken", "release/../a", "../here/a")])
    == [:absent]
  expect flaws_for([each("/etc/new", "linked", ".//a")]) == []
}

test "the lines' contents are compared to their last byte" {
  start_workshop()
  start = "x".repeat(each(0, chunk_bytes - 1, chunk_bytes))
  ending = each("a", "b", "", "aa")
  write("release/pump.pdf", "{start}a")
  write("release/current.pdf", "{start}{ending}")
  expected: List<Flaw> = if ending == "a" { [] } else { [:differing] }
  expect flaws_for(["pump.pdf", "current.pdf"]) == expected
}

test "contents can't come from a listed file, under any name" {
  start_workshop()
  expect flaws_for(["pump.pdf", "current.pdf"], folder: ".") == [:listed]
  if each(true, false) {
    file_details.make_hard_link("codes.db", "release/current.pdf")
  } else {
    file_details.make_symlink("../codes.db", "release/current.pdf")
  }

  write("release/pump.pdf", "new")
  expect flaws_for(["pump.pdf", "current.pdf"]) == [:differing, :listed]
}

test "a file that holds others' new contents names the first of their lines, and has no source" {
  start_workshop()
  write("release/codes.db", "new")
  io.make_folders("shelf")
  for name in ["pump.pdf", "shelf", "fresh"] {
    file_details.make_hard_link("codes.db", "release/{name}")
  }

  first = each("pump.pdf", "shelf", "fresh")
  paths = ["codes.db", "current.pdf", first, "fresh", "shelf", "pump.pdf"]
  expect flaws_for(paths) == [:holding(first)]
  file_details.make_symlink("/here/release", "/release")
  expect prepare(paths.join("\n")).1.is_empty()
}

test "a file with a lease isn't opened to be compared" {
  start_workshop()
  for name in ["pump.pdf", "current.pdf"] { write("release/{name}", "new") }
  fake_proc.lease("release/current.pdf")
  expect flaws_for(["pump.pdf", "current.pdf"]) == [:absent]
}

test "a release has to be a folder" {
  start_workshop()
  expect flaws_for(["a"], folder: each("codes.db", "missing")) fails io.Error {
    reason: :not_folder,
    ..,
  }
}

fn comparison_for(lines: Str, should_stop: fn() -> Bool) -> Comparison {
  (changes, sources) = prepare(lines)
  compare(changes, sources, should_stop)
}

fn is_found_same(lines: Str) -> Bool { not comparison_for(lines, () => false).same.is_empty() }

test "a file is compared with its new contents by its bytes alone" {
  start_workshop()
  start = "x".repeat(each(0, chunk_bytes - 1, chunk_bytes))
  (had, given) = (each("", "a"), each("", "a", "b", "aa"))
  write("pump.idx", "{start}{had}")
  write("/release/pump.idx", "{start}{given}")
  file_details.chown("pump.idx", 5, 6)
  file_details.chmod("pump.idx", 0o400)
  files = Set.of([id("pump.idx")])
  expect comparison_for("pump.idx", () => false)
    == if had == given { Comparison { same: files } } else { Comparison { different: files } }
}

test "one byte anywhere makes a file different" {
  start_workshop()
  at = each(0, chunk_bytes - 1, chunk_bytes, 2 * chunk_bytes)
  for name in ["codes.db", "/release/codes.db"] { write(name, "x".repeat(2 * chunk_bytes + 1)) }
  expect is_found_same("codes.db")
  io.open_to_write("codes.db").write_at(at, "y")
  expect not is_found_same("codes.db")
}

test "a file whose new contents have a flaw isn't compared" {
  start_workshop()
  write("/release/pump.pdf", "old")
  expect is_found_same("current.pdf\npump.pdf")
  write("/release/current.pdf", "odd")
  file_details.make_hard_link("codes.db", "/release/codes.db")
  expect comparison_for("pump.pdf\ncurrent.pdf\ncodes.db", () => false) == Comparison {}
}

test "a file that can't be read, or has a lease, isn't found to be the same" {
  start_workshop()
  write("/release/codes.db", "old")
  (changes, sources) = prepare("codes.db")
  (path, is_leased) = (each("codes.db", "/release/codes.db"), each(true, false))
  if is_leased { fake_proc.lease(path) } else { Fs.denied = [path] }

  found = compare(changes, sources, () => false)
  expect found.same.is_empty() and found.uncompared.size == 1
}

test "nor is one that changes behind the part that has been compared, or that we stop comparing" {
  start_workshop()
  for name in ["codes.db", "/release/codes.db"] { write(name, "x".repeat(chunk_bytes + 1)) }
  changed = each<Str?>("codes.db", "/release/codes.db", none)
  var asks_left = each(1..=3)
  found = comparison_for("codes.db", () => {
    asks_left -= 1
    if asks_left != 0 { return false }
    path = changed else return true
    (io.open_to_write(system.any_path(path)).write_at(0, "y")) catch e { panic("{e}") }
    false
  })

  expect found.same.is_empty()
  expect found.uncompared.values().map(e => e.reason)
    == [if changed is none { :canceled } else { :changed }]
}

test "a file that holds more or less than its size says is different" {
  start_workshop()
  write("short", "ol")
  write("long", "older")
  (first, second) = each(("codes.db", "long"), ("long", "codes.db"), ("short", "short"))
  expect not read_alike(
    io.open(system.any_path(first)),
    io.open(system.any_path(second)),
    3,
    () => false,
  )
}
