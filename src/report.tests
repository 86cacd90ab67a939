import ./plan { Flaw }
import ./proposals { Inode, Proposal, Subject, flaws_from, id, is_marked, look_with, would_clash }
import ./usage { Access }
import ./verdict { Policy }

data Scene {
  lines: List<(Text, Proposal)>,  // each with its file's name
  uses: List<(Inode, Use)>,
  unreadable: Unreadable?,
  policy: Policy,
  flaws: List<(Subject, Flaw)>,
  same: List<Inode>,
} where lines.size <= 10 and uses.size <= 6 and flaws.size <= 4 and same.size <= 2

fn Scene.proposals(self) -> List<Proposal> { @lines.map(line => line.1) }

// Each path begins with its index, which tells whose item is whose.
fn Scene.report(self) -> Report {
  changes = List.filled_by(@lines.size, at => @lines[at].1.change("{at}/{@lines[at].0}"))
  look = look_with(@uses, @unreadable, @same)
  build(changes, plan.steps(changes, look, @policy, flaws_from(@flaws)), look)
}

fn Scene.proposal_for(self, path: Str) -> Proposal {
  @lines[path.cut('/').0.to_int() else panic("the path has lost its index")].1
}

fn shown(text: Str) -> Text {
  var safe = ""
  for char in text.chars {
    if char.is_unsafe_to_print() { safe.add("\u{fffd}") } else { safe.push_char(char) }
  }

  safe
}

data Row { heading: Text, answer: Text, path: Text, reasons: List<Text> }

// Reads the text as a person would, who takes a heading to cover all that's below it.
fn read_rows(text: Str) -> List<Row> {
  var rows = List<Row>(), heading = ""
  for line in text.lines() {
    if line.starts_with("[") {
      heading = line
    } else if line.starts_with("ready") or line.starts_with("blocked") {
      answer = line[..22].words().list().join(" ")
      rows.push(Row { heading, answer, path: line[22..], reasons: [] })
    } else if line.strip_prefix("{" ".repeat(22)}- ") is some(reason) {
      rows[rows.size - 1].reasons.push(reason)
    }
  }

  rows
}

test "the text says what the JSON does, whatever the names are" (scene: Scene) {
  made = scene.report()
  (text, decoded) = (made.to_text(), json.decode<Report>(made.to_json()))
  var rows = List<Row>()
  for batch in decoded.batches {
    for item in batch.items {
      status = if item.is_ready { "ready" } else { "blocked" }
      rows.push(Row {
        heading: batch.groups.map(name => "[{name}]").join(" + "),
        answer: "{status} {item.action.name.replace("_", " ")}",
        path: shown(item.path),
        reasons: item.reasons.map(reason => shown(reason)),
      })
    }
  }

  expect read_rows(text) == rows

  blocked = rows.count(row => row.answer.starts_with("blocked"))
  expect text.ends_with("\n{scene.lines.size - blocked} ready, {blocked} blocked\n")
  expect decoded.is_ready == (blocked == 0)
  for process in decoded.unreadable {
    expect text.lines().any(
      line => line.contains("pid {process.program.pid}")
        and line.ends_with(": {shown(process.reason)}")
    )
  }
}

fn words_for(access: Access) -> Text {
  match access {
    :reading(position) => "reading, at byte {position} of 100"
    :writing(position) => "writing, at byte {position} of 100"
    :appending => "appending"
    :mapping => "mapped into memory"
    :writable_mapping => "write to it through a shared mapping"
    :registered => "has it registered with an io_uring"
    :locking(lock) if lock.is_exclusive => "exclusive {lock.kind.title}"
    :locking(lock) => "shared {lock.kind.title}"
  }
}

fn tells_of(reason: Str, use: Use) -> Bool {
  if not reason.ends_with(words_for(use.access)) { return false }
  program = use.program else return reason.starts_with("some program ")
  reason.starts_with(program.name) and reason.contains("pid {program.pid}")
}

fn Scene.is_kept(self, subject: Subject) -> Bool {
  subject is :existing(inode) and @same.has(inode) and not @flaws.any(it => it.0 == subject)
}

// Returns the uses that the item has to tell of.
fn Scene.uses_for(self, item: Item) -> List<Use> {
  if @is_kept(@proposal_for(item.path).subject) { return [] }
  :existing(inode) = @proposal_for(item.path).subject else return []
  @uses.filter(use => use.0 == inode).map(use => use.1)
}

fn Scene.is_true(self, reason: Str, item: Item, batch: BatchReport) -> Bool {
  // This comes first, since a program's name may begin as any other reason does.
  if @uses_for(item).any(use => tells_of(reason, use)) { return true }

  subject = @proposal_for(item.path).subject
  if reason.strip_prefix("it's held back by ") is some(path) {
    return not item.is_ready
      and path != item.path
      and batch.items.any(
        other => other.path == path and other.action is :close_first | :check_first
      )
  }

  if reason.strip_prefix("it's the same file as ") is some(path) {
    return subject != :unusable
      and path != item.path
      and batch.items.any(other => other.path == path and @proposal_for(path).subject == subject)
  }

  if reason.strip_prefix("it can't be created along with ") is some(path) {
    return would_clash(subject, @proposal_for(path).subject, @proposals())
  }

  if reason.strip_prefix("it holds the new contents of ") is some(path) {
    return @flaws.has((subject, :holding(path)))
  }

  match reason {
    "denied" => subject == :unusable
    "it doesn't exist, and isn't marked as new" =>
      subject is :missing(_) and not is_marked(subject, @proposals())
    "a process that couldn't be examined may be using it" => subject is :existing(_)
      and not @is_kept(subject)
      and @unreadable is not none
      and not @policy.skips_unreadable
    "the release has no readable file for it" => @flaws.has((subject, :absent))
    "its lines have different new contents" => @flaws.has((subject, :differing))
    "its new contents are in a file that the update changes" => @flaws.has((subject, :listed))
    else => false
  }
}

test "all that the report says is true, and each blocked change has a reason" (scene: Scene) {
  for batch in scene.report().batches {
    groups = Set.of(batch.items.filter_map(item => scene.proposal_for(item.path).group))
    expect batch.groups == groups.map(group => "{group.name}")
    for item in batch.items {
      found = scene.uses_for(item)
      expect item.is_ready or not item.reasons.is_empty()
      expect item.reasons.all(reason => scene.is_true(reason, item, batch))
      expect found.all(use => item.reasons.any(reason => tells_of(reason, use)))
      expect Set.of(item.used_by) == Set.of(found.filter_map(use => use.program))
    }
  }
}

// Reports on a symbolic link to a file with two hard links, as if it had been applied.
fn applied(action: Action, outcome: Outcome, notes: [(Size, Text)] = []) -> Report {
  file = File { id: id(1), size: 100, link_count: 2, is_symbolic_link: true }
  change = Change { path: "pump.pdf", group: none, is_marked_new: false, target: :existing(file) }
  step = Step {
    action,
    is_in_doubt: false,
    obstacle: none,
    flaws: [],
    batch_number: 0,
    is_ready: true,
  }

  batch = applied_batch([(change, step)], Look {}, outcome, notes)
  Report { is_ready: true, batches: [batch], unreadable: [] }
}

test "a change that's done has only the advice that's still true" {
  expect applied(:rename, :done).to_text()
    == "done     rename       pump.pdf\n\n1 done, 0 blocked, 0 failed\n"
  expect applied(:overwrite, :done).batches[0].items[0].reasons
    == ["it has 2 hard links, and an overwrite changes all"]
}

test "a kept file has no advice, whatever becomes of its batch" {
  expect applied(:keep, each(Outcome.all)).batches[0].items[0].reasons == []
}

test "a change that failed keeps its advice, and gains its cause and a last field" {
  made = applied(:rename, :failed, [(0, "the disk is full")])
  expect made.to_text() == """
    failed   rename       pump.pdf
                          - it's a symbolic link, so change the file it leads to
                          - it has 2 hard links, and a rename replaces only one
                          - the disk is full

    0 done, 0 blocked, 1 failed

    """
  expect json.encode(made).contains(`"the disk is full"],"outcome":"failed"}`)
}
