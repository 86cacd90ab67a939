import system { FakeDisk }
import ./fake_files { id, is_working_file, tree, tree_without_working_files, write }
import ./fake_proc
import ./fake_update { idle_steps, prepare }
import ./leases { Leases }
import ./usage { Look, Use }
import ./verdict { Policy }

with Fs, Disk, FileInfo, FileControl = FakeDisk.new()

// codes.db has an unlisted hard link, and pump.pdf has a listed one.
const update = "[all]\n/srv/codes.db\n/srv/latest.pdf\n/srv/current.pdf\n+ /srv/a/b/new.pdf"

// An install makes fewer calls than this.
const last_call = 120

const old_tree: List<Text> = [
  "codes.db 0:0 644 old codes",
  "codes.link = codes.db",
  "current.pdf 5:6 640 old pump",
  "latest.pdf -> pump.pdf",
  "pump.pdf = current.pdf",
]

const new_tree: List<Text> = [
  "a/",
  "a/b/",
  "a/b/new.pdf 0:0 644 new",
  "codes.db 0:0 644 new",
  "codes.link = codes.db",
  "current.pdf 5:6 640 new",
  "latest.pdf -> pump.pdf",
  "pump.pdf = current.pdf",
]

fn start_workshop() {
  _ = fake_proc.boot()
  write("/srv/codes.db", "old codes")
  write("/srv/pump.pdf", "old pump")
  file_details.chown("/srv/pump.pdf", 5, 6)
  file_details.chmod("/srv/pump.pdf", 0o640)
  file_details.make_hard_link("/srv/codes.db", "/srv/codes.link")
  file_details.make_hard_link("/srv/pump.pdf", "/srv/current.pdf")
  file_details.make_symlink("pump.pdf", "/srv/latest.pdf")
  for name in ["codes.db", "current.pdf", "a/b/new.pdf"] { write("/release/srv/{name}", "new") }
  io.sync_tree("/")
}

// `meanwhile` happens between the drafting and the installing.
fn install(look: Look, meanwhile: fn()) -> Setback? {
  (changes, sources) = prepare(update)
  var workspace = Workspace(), leases = Leases()
  drafts = workspace.draft_all(changes, idle_steps(changes), sources, edit leases, () => false)
  meanwhile()
  setback = run(drafts, plan.steps(changes, look, Policy {}, Map()), edit workspace)
  Fs.failing_calls = []
  Fs.failing_changes = []
  expect workspace.clear() == []
  setback
}

test "a batch keeps its links, owners and modes, and survives a power cut" {
  start_workshop()
  Fs.supports_swaps = each(true, false)
  (codes, pump) = (id("/srv/codes.db"), id("/srv/pump.pdf"))
  expect install(Look {}, () => {}) is none
  expect tree("/srv") == new_tree and id("/srv/codes.db") == codes and id("/srv/pump.pdf") != pump

  Disk.restart(each(0..10))
  for name in io.list_names("/srv") {
    if is_working_file(name) { io.remove("/srv/{name}") }
  }

  expect tree("/srv") == new_tree
}

test "a rename leaves the old contents to an unlisted hard link" {
  start_workshop()
  var look = Look {}
  look.scan.uses[id("/srv/codes.db")] = [Use { program: none, access: :mapping }]
  expect install(look, () => {}) is none
  expect io.read_text("/srv/codes.db") == "new" and io.read_text("/srv/codes.link") == "old codes"
}

test "whichever call fails, a batch is installed whole or put back" {
  start_workshop()
  Fs.supports_swaps = each(true, false)
  (call, modified) = (each(0..=last_call), details_of("/srv/codes.db").modified)
  setback = install(Look {}, () => { Fs.failing_calls = [call] })
  if setback is some(it) {
    expect it.remnants == [] and tree("/srv") == old_tree and call < last_call
    expect details_of("/srv/codes.db").modified == modified
  } else {
    expect tree("/srv") == new_tree
  }
}

test "if putting it back fails too, each file that's left changed is named with its old contents" {
  start_workshop()
  (first, second) = (each(0..14), each(0..10))
  setback = install(Look {}, () => { Fs.failing_changes = [first, second] }) else return
  left = Map.of(setback.remnants, it => (it.path, it.old_contents))
  for (path, text) in [
    ("codes.db", "old codes"),
    ("pump.pdf", "old pump"),
    ("current.pdf", "old pump"),
  ] {
    holder = if left.get("/srv/{path}") is some(some(backup)) { backup } else { "/srv/{path}" }
    expect io.read_text(any_path(holder)) == text
  }

  for path in ["/srv/a", "/srv/a/b", "/srv/a/b/new.pdf"] {
    expect io.exists(any_path(path)) == left.has(path)
  }
}

test "a file that appears or changes at the last moment is left as it is" {
  start_workshop()
  (path, line) = each(
    ("/srv/a/b/new.pdf", 3),
    ("/srv/pump.pdf", 1),
    ("/srv/current.pdf", 1),
    ("/srv/codes.db", 0),
  )
  var expected = List<Text>()
  setback = install(Look {}, () => {
    write(path, "theirs")
    expected = tree_without_working_files("/srv")
  })

  expect setback?.failure.line == line and setback?.remnants == [] and tree("/srv") == expected
}

test "a folder that another run makes at the last moment is used" {
  start_workshop()
  expect install(Look {}, () => {
    io.make_folders("/srv/a")
    FileInfo.stat.answer_next(:failed(:missing))
  }) is none

  expect tree("/srv") == new_tree
}

test "a file isn't replaced by one that has another owner" {
  start_workshop()
  file_details.chmod("/srv/pump.pdf", 0o666)
  Fs.user = 7
  setback = install(Look {}, () => {})
  expect setback?.failure
    == Failure { line: 1, attempt: "it couldn't be replaced", reason: :denied }
  expect io.read_text("/srv/pump.pdf") == "old pump"
}
