import system { FakeDisk }
import ./fake_files { id, tree, write }
import ./fake_proc
import ./fake_update { idle_steps, prepare }

with Fs, Disk, FileInfo, FileControl = FakeDisk.new()

fn start_workshop() {
  _ = fake_proc.boot()
  write("/srv/pump.pdf", "old")
  file_details.make_hard_link("/srv/pump.pdf", "/srv/current.pdf")
  file_details.make_symlink("pump.pdf", "/srv/latest.pdf")
  for name in ["pump.pdf", "a/b/new.pdf"] { write("/release/srv/{name}", "new") }
}

fn drafts_for(lines: Str, kept: [FileId] = []) -> List<Draft> {
  (changes, sources) = prepare(lines)
  var workspace = Workspace(), leases = Leases()
  workspace.draft_all(changes, idle_steps(changes, kept), sources, edit leases, () => false)
}

fn text_of(path: Str) -> Text { io.read_text(any_path(path)) }

test "a draft has the new contents, and the old file's owner and mode" {
  start_workshop()
  mode = each(0o640, 0o444, 0o6755)
  file_details.chown("/srv/pump.pdf", 5, 6)
  file_details.chmod("/srv/pump.pdf", mode)
  stand_in = drafts_for("/srv/pump.pdf")[0].names[0].stand_in
  details = details_of(stand_in)
  expect (details.user, details.group, details.mode, text_of(stand_in)) == (5, 6, mode, "new")
  expect text_of("/srv/pump.pdf") == "old"
}

test "a new file's draft has the mode that cp gives, and makes no folder" {
  start_workshop()
  (mode, expected) = each((0o666, 0o644), (0o600, 0o600), (0o4775, 0o755))
  file_details.chmod("/release/srv/a/b/new.pdf", mode)
  draft = drafts_for(each("/srv/a/b/new.pdf", "/srv/a/.//b/./new.pdf"))[0]
  expect draft.subject == :new(["/srv/a", "/srv/a/b"]) and draft.names[0].path == "/srv/a/b/new.pdf"
  expect details_of(draft.names[0].stand_in).mode == expected and not io.exists("/srv/a")
}

test "only a file with an unlisted hard link is backed up, however its names are spelled" {
  start_workshop()
  spellings = "/srv/latest.pdf\n/srv/pump.pdf\n/srv/../srv/pump.pdf\n"
  [partly] = drafts_for(spellings) else panic("they're one file")
  :existing(_, some(backup)) = partly.subject else panic("current.pdf isn't listed")
  expect partly.names.map(name => name.path) == ["/srv/pump.pdf"]
  expect text_of(backup.path) == "old" and details_of(backup.path).mode == 0o600

  [wholly] = drafts_for("{spellings}/srv/current.pdf") else panic("they're one file")
  expect wholly.subject is :existing(_, none)
  expect wholly.names.map(name => id(name.stand_in)) == [wholly.id, wholly.id]
}

test "a file that has changed or been leased since it was examined isn't opened" {
  start_workshop()
  (changes, sources) = prepare("/srv/pump.pdf")
  (path, is_leased) = (each("/srv/pump.pdf", "/release/srv/pump.pdf"), each(true, false))
  if is_leased { fake_proc.lease(path) } else { write(path, "abc") }

  var workspace = Workspace(), leases = Leases()
  expected: system.FsError = if is_leased { :busy } else { :changed }
  _ = workspace.draft_all(
    changes,
    idle_steps(changes),
    sources,
    edit leases,
    () => false,
  ) catch Failure(failure) {
    expect failure.reason == expected
    return
  }

  panic("it was drafted")
}

test "wherever the copying stops, clearing leaves no working file" {
  start_workshop()
  before = tree("/srv")
  (changes, sources) = prepare("/srv/pump.pdf\n+ /srv/a/b/new.pdf")
  var workspace = Workspace(), leases = Leases(), asks_left = each(1..=5)
  expect workspace.draft_all(changes, idle_steps(changes), sources, edit leases, () => {
    asks_left -= 1
    asks_left == 0
  }) fails Stopped {}

  expect workspace.clear() == [] and tree("/srv") == before
}

test "a kept file gets no draft or working file, and its names survive a power cut" {
  start_workshop()
  io.make_folders("/bay")
  io.sync("/")
  file_details.make_hard_link("/srv/pump.pdf", "/bay/pump.pdf")
  before = (tree("/srv"), tree("/bay"))
  expect drafts_for("/srv/pump.pdf\n/bay/pump.pdf", [id("/srv/pump.pdf")]).is_empty()

  Disk.restart(each(0..10))
  expect (tree("/srv"), tree("/bay")) == before
}

test "a kept file that can't be synced, or has been leased, fails its batch" {
  start_workshop()
  if each(true, false) { fake_proc.lease("/srv/pump.pdf") } else { Fs.failing_syncs = 1 }
  expect drafts_for("/srv/pump.pdf", [id("/srv/pump.pdf")]) fails Failure {
    attempt: "it couldn't be saved to the disk",
    ..,
  }
}
