import io
import system { FakeDisk }

fn workshop_disk() -> FakeDisk {
  var disk = FakeDisk.new()
  disk.files["manuals/pump.pdf"] = copy "pump".bytes
  disk.files["manuals/ladder.pdf"] = copy "pump".bytes
  disk
}

with Fs, Disk, FileInfo, FileControl = workshop_disk()

fn identity_of(path: Str) -> Identity { examine(path).identity() else panic("{path} is unusable") }

test "every name of a file has the same identity" {
  file_details.make_hard_link("manuals/pump.pdf", "hard")
  file_details.make_symlink("manuals/pump.pdf", "soft")
  pump = identity_of("manuals/pump.pdf")
  expect identity_of(each("hard", "soft", "./manuals//../manuals/pump.pdf")) == pump
  expect identity_of("manuals/ladder.pdf") != pump
  expect examine("hard") is :existing(File { size: 4, link_count: 2, is_symbolic_link: false, .. })
  expect examine("soft") is :existing(File { size: 4, is_symbolic_link: true, .. })
}

test "a new file is known by where it would go" {
  file_details.make_symlink("manuals", "shelf")
  expect examine(each("new", "/new", "manuals/2027/new.pdf")) is :missing(_)
  expect identity_of("manuals/2027/new.pdf") == identity_of("./shelf/2027/.//new.pdf")
  expect identity_of("manuals/new.pdf") != identity_of("new.pdf")
}

test "a path that no file could be saved at isn't taken for a new file" {
  file_details.make_symlink("nowhere", "broken")
  io.make_folders("empty")
  path = each(
    "empty",
    "broken",
    "broken/new",
    "manuals/pump.pdf/",
    "manuals/pump.pdf/.",
    "manuals/pump.pdf/new",
    "new/../manuals/pump.pdf",
    "nul\u{0}",
  )

  expect examine(path) is :unusable(_)
}

test "a file that can't be looked at isn't taken for a new file" {
  Fs.denied = ["manuals/pump.pdf"]
  expect examine("manuals/pump.pdf") == :unusable("access is denied")
}
