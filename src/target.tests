import io
import system { FakeDisk }

fn workshop_disk() -> FakeDisk {
  var disk = FakeDisk.new()
  disk.files["manuals/pump.pdf"] = copy "pump".bytes
  disk.files["manuals/ladder.pdf"] = copy "pump".bytes
  disk
}

with Fs, Disk, FileInfo, FileControl = workshop_disk()

fn identity_of(path: Str) -> Identity { examine(path).identity() else panic("{path} is unusable") }

test "every name of a file has the same identity" {
  file_details.make_hard_link("manuals/pump.pdf", "hard")
  file_details.make_symlink("manuals/pump.pdf", "soft")
  pump = identity_of("manuals/pump.pdf")
  expect identity_of(each("hard", "soft", "./manuals//../manuals/pump.pdf")) == pump
  expect identity_of("manuals/ladder.pdf") != pump
  expect examine("hard") is :existing(File { size: 4, link_count: 2, is_symbolic_link: false, .. })
  expect examine("soft") is :existing(File { size: 4, is_symbolic_link: true, .. })
}

test "a new file is known by where it would go" {
  file_details.make_symlink("manuals", "shelf")
  expect examine(each("new", "/new", "manuals/2027/new.pdf")) is :missing(_)
  expect identity_of("manuals/2027/new.pdf") == identity_of("./shelf/2027/.//new.pdf")
  expect identity_of("manuals/new.pdf") != identity_of("new.pdf")
}

test "a path that no file could be saved at isn't taken for a new file" {
  file_details.make_symlink("nowhere", "broken")
  io.make_folders("empty")
  path = each(
    "empty",
    "broken",
    "broken/new",
    "manuals/pump.pdf/",
    "manuals/pump.pdf/.",
    "manuals/pump.pdf/new",
    "new/../manuals/pump.pdf",
    "nul\u{0}",
  )

  expect examine(path) is :unusable(_)
}

table Thing | path: Str {
  file      | "manuals/pump.pdf"
  folder    | "manuals"
  pipe      | "pipe"
  nothing   | "gone"
}

test "whatever a path leads to, and however it ends, its reason is true" {
  file_details.make_pipe("pipe", 0o666)
  (thing, links, ending) = (each(Thing.all), each(0..=2), each("", "/", "///", "/.", "/./", "/x"))
  var name: Text = thing.path
  for at in 0..links {
    file_details.make_symlink(system.any_path(name), "./link{at}")
    name = "link{at}"
  }

  is_broken = thing == :nothing and links > 0
  expected: Text? = match (thing, ending) {
    (:file, "") | (:folder, "/x") => none
    (:folder, _) | (:pipe, "") => "it isn't a regular file"
    (_, "" | "/" | "///" | "/./") if is_broken => "its symbolic link leads nowhere"
    (:nothing, "" | "/x") if not is_broken => none
    (_, "/x") => "part of the path isn't a folder"
    else => "the path doesn't end with a file's name"
  }

  given: Text? = if examine("{name}{ending}") is :unusable(reason) { reason } else { none }
  expect given == expected
}

test "a file that's removed as it's looked up isn't called a link" {
  details = file_details.metadata("manuals/pump.pdf", follow: false) else panic("it's there")
  FileInfo.stat.answer_next(:ok(details))
  expect examine("gone") == :unusable("no such file or folder")
}

test "a file that can't be looked at isn't taken for a new file" {
  Fs.denied = ["manuals/pump.pdf"]
  expect examine("manuals/pump.pdf") == :unusable("access is denied")
}
