// Arranges a plan for its reader, with the reasons for each answer.
import json { Json }
import printf { replace_control_chars }
import ./plan { Change, Obstacle, Step }
import ./target { File, Identity }
import ./usage { Program, Look, Unreadable, Use }
import ./verdict { Action }

pub type Outcome = done | blocked | failed

// `used_by` has the programs that `reasons` names. There's only an outcome if the plan was applied.
pub data Item {
  path: Text,
  is_ready: Bool,
  action: Action,
  used_by: List<Program>,
  reasons: List<Text>,
  outcome: Outcome? = none,
}

// What's said of one batch. It has several groups if they share a file.
pub data BatchReport { groups: List<Text>, items: List<Item> }

pub data Report { is_ready: Bool, batches: List<BatchReport>, unreadable: List<Unreadable> }

pub Report is Json

// The part of an item that an updater acts on.
data Answer { path: Text, action: Action, is_ready: Bool }

spec fn given(item: Item) -> Answer {
  Answer { path: item.path, action: item.action, is_ready: item.is_ready }
}

spec fn planned(change: Change, step: Step) -> Answer {
  Answer { path: change.path, action: step.action, is_ready: step.is_ready }
}

// True if the item's reasons say what's the matter with its own file, and name each use of it
// unless it's kept.
spec fn explains(reasons: [Text], change: Change, step: Step, look: Look) -> Bool {
  (every flaw in step.flaws { reasons.has(flaw.reason()) }) and match change.target {
    :existing(_) if step.action == :keep => true
    :existing(file) => (not step.is_in_doubt
        or reasons.has(if look.changed.has(file.id) { was_changed } else { may_be_in_use }))
      and every use in look.scan.uses_of(file.id) { reasons.has(describe_use(use, file)) }
    :missing(_) => step.obstacle is not some(obstacle) or reasons.has(describe_obstacle(obstacle))
    :unusable(reason) => reasons.has(reason)
  }
}

// True if the item names a member of its batch that has to be closed or checked first.
spec fn names_a_blocker(item: Item, batch: BatchReport) -> Bool {
  any other in batch.items {
    other.action is :close_first | :check_first and item.reasons.has(held_back_by(other.path))
  }
}

pub fn build(changes: [Change], steps: [Step], look: Look) -> Report {
  require changes.size == steps.size
  proved require every step in steps {
    step.is_ready or any other in steps {
      other.batch_number == step.batch_number and other.action is :close_first | :check_first
    }
  }

  // Each change is listed once, with its own action and readiness, and nothing else is listed.
  claim every answer: Answer {
    result.batches.sum(batch => batch.items.count(item => given(item) == answer))
      == range_list(0, steps.size).count(i => planned(changes[i], steps[i]) == answer)
  }

  // Each change is listed with every use that was found of its file, or why it couldn't be checked.
  claim every batch in result.batches {
    every item in batch.items {
      any i in 0..steps.size {
        given(item) == planned(changes[i], steps[i])
          and explains(item.reasons, changes[i], steps[i], look)
      }
    }
  }

  // A blocked change that isn't itself the cause names a member of its batch that is.
  claim every batch in result.batches {
    every item in batch.items {
      item.is_ready or item.action is :close_first | :check_first or names_a_blocker(item, batch)
    }
  }

  claim result.is_ready == every step in steps { step.is_ready }
  claim result.unreadable == look.scan.unreadable

  var members = Map<Size, List<(Change, Step)>>()
  for at, step in steps {
    invariant every answer: Answer {
      members.values().sum(own => own.count(member => planned(member.0, member.1) == answer))
        == range_list(0, at).count(i => planned(changes[i], steps[i]) == answer)
    }

    invariant every number, own in members {
      every member in own {
        member.1.batch_number == number and any i in 0..at { member == (changes[i], steps[i]) }
      }
    }

    invariant every i in 0..at {
      members.get(steps[i].batch_number) is some(own) and own.has((changes[i], steps[i]))
    }

    members.get_or_insert(step.batch_number, []).push((changes[at], step))
  }

  prove every _, own in members {
    every member in own {
      member.1.is_ready or any other in own { other.1.action.is_blocking }
    }
  }

  // Files in no group come first, so that they don't appear to be under a heading.
  var batches = members.map((_, own) => build_batch(own, look))
  prove every answer: Answer {
    every i in 0..batches.size {
      batches[i].items.count(item => given(item) == answer)
        == members.values()[i].count(member => planned(member.0, member.1) == answer)
    }
  }

  prove every answer: Answer {
    batches.sum(batch => batch.items.count(item => given(item) == answer))
      == members.values().sum(own => own.count(member => planned(member.0, member.1) == answer))
  }

  prove every batch in batches {
    every item in batch.items {
      item.is_ready or item.action.is_blocking or names_a_blocker(item, batch)
    }
  }

  spec unsorted = batches
  batches.sort_by(batch => not batch.groups.is_empty())
  prove every answer: Answer {
    batches.sum(batch => batch.items.count(item => given(item) == answer))
      == unsorted.sum(batch => batch.items.count(item => given(item) == answer))
  }

  Report { is_ready: steps.all(step => step.is_ready), batches, unreadable: look.scan.unreadable }
}

// `notes` has further reasons, each with the index of the member that it's about.
pub fn applied_batch(
  members: [(Change, Step)],
  look: Look,
  outcome: Outcome,
  notes: [(Size, Text)] = [],
) -> BatchReport {
  claim result.items.size == members.size
  claim every i in 0..members.size {
    given(result.items[i]) == planned(members[i].0, members[i].1)
      and result.items[i].outcome == outcome
  }

  claim every (at, note) in notes { result.items[at].reasons.has(note) }

  var batch = build_batch(members, look, is_done: outcome == :done)
  for edit item in batch.items { item.outcome = outcome }
  for (at, note) in notes { batch.items[at].reasons.push(note) }
  batch
}

fn build_batch(members: [(Change, Step)], look: Look, is_done: Bool = false) -> BatchReport {
  claim result.items.size == members.size
  claim every i in 0..members.size {
    given(result.items[i]) == planned(members[i].0, members[i].1)
  }

  claim every answer: Answer {
    result.items.count(item => given(item) == answer)
      == members.count(member => planned(member.0, member.1) == answer)
  }

  claim every i in 0..members.size {
    explains(result.items[i].reasons, members[i].0, members[i].1, look)
  }

  claim if members.any(member => member.1.action.is_blocking)
      or members.all(member => member.1.is_ready) {
    every item in result.items {
      item.is_ready or item.action.is_blocking or names_a_blocker(item, result)
    }
  }

  blocker = members.first_where(member => member.1.action.is_blocking)
  var groups = Set<Text>(), first_paths = Map<Identity, Text>(), items = List<Item>()
  for at, (change, step) in members {
    invariant every i in 0..at { given(items[i]) == planned(members[i].0, members[i].1) }

    invariant if blocker is some(member) {
      every item in items {
        item.action.is_blocking or item.reasons.has(held_back_by(member.0.path))
      }
    }

    if change.group is some(name) { _ = groups.add(name) }

    var reasons = own_reasons(change, step, look)
    reasons.append(link_advice(change, step, is_done))
    if change.target.identity() is some(identity) {
      first_path = first_paths.get_or_insert(identity, change.path)
      if first_path != change.path { reasons.push("it's the same file as {first_path}") }
    }

    if not step.action.is_blocking and blocker is some(member) {
      reasons.push(held_back_by(member.0.path))
    }

    items.push(Item {
      path: change.path,
      is_ready: step.is_ready,
      action: step.action,
      used_by: users_of(change, step, look),
      reasons,
    })
  }

  BatchReport { groups: groups.keys(), items }
}

fn held_back_by(path: Str) -> Text { "it's held back by {path}" }

fn users_of(change: Change, step: Step, look: Look) -> List<Program> {
  if step.action == :keep { return [] }
  :existing(file) = change.target else return []
  Set.of(look.scan.uses_of(file.id).filter_map(use => use.program)).keys()
}

const may_be_in_use = "a process that couldn't be examined may be using it"
const was_changed = "it was changed or replaced during the scan"

fn own_reasons(change: Change, step: Step, look: Look) -> List<Text> {
  claim explains(result, change, step, look)

  var reasons: List<Text> = match change.target {
    :existing(_) if step.action == :keep => []
    :existing(file) => look.scan.uses_of(file.id).map(use => describe_use(use, file))
    :missing(_) => if step.obstacle is some(it) { [describe_obstacle(it)] } else { [] }
    :unusable(reason) => [reason]
  }

  if step.is_in_doubt and change.target is :existing(file) {
    reasons.push(if look.changed.has(file.id) { was_changed } else { may_be_in_use })
  }

  reasons + step.flaws.map(flaw => flaw.reason())
}

fn link_advice(change: Change, step: Step, is_done: Bool) -> List<Text> {
  if step.action == :keep { return [] }
  :existing(file) = change.target else return []
  var reasons = List<Text>()
  if file.is_symbolic_link and not is_done {
    reasons.push("it's a symbolic link, so change the file it leads to")
  }

  if file.link_count > 1 and not (is_done and step.action == :rename) {
    effect = if step.action == :rename {
      "a rename replaces only one"
    } else {
      "an overwrite changes all"
    }

    reasons.push("it has {file.link_count} hard links, and {effect}")
  }

  reasons
}

fn describe_obstacle(obstacle: Obstacle) -> Text {
  match obstacle {
    :unmarked => "it doesn't exist, and isn't marked as new"
    :clash(path) => "it can't be created along with {path}"
  }
}

fn describe_use(use: Use, file: File) -> Text {
  who = use.program.map(program => describe_program(program)) else "some program"
  match use.access {
    :reading(position) => "{who} has it open for reading, at byte {position} of {file.size}"
    :writing(position) => "{who} has it open for writing, at byte {position} of {file.size}"
    :appending => "{who} has it open for appending"
    :mapping => "{who} has it mapped into memory"
    :writable_mapping => "{who} can write to it through a shared mapping"
    :registered => "{who} has it registered with an io_uring"
    :locking(lock) =>
      "{who} holds {if lock.is_exclusive { "an exclusive" } else { "a shared" }} {lock.kind.title}"
  }
}

fn describe_program(program: Program) -> Text {
  if program.name.is_empty() { "pid {program.pid}" } else { "{program.name} (pid {program.pid})" }
}

pub fn Report.to_json(self) -> Text {
  // An updater that reads the JSON gets exactly this report.
  claim json.means(result, self)

  "{json.pretty(json.encode(self))}\n"
}

pub fn Report.to_text(self) -> Text {
  var lines = List<Text>()
  for batch in @batches {
    if not batch.groups.is_empty() {
      if not lines.is_empty() { lines.push("") }
      lines.push(batch.groups.map(name => "[{name}]").join(" + "))
    }

    for item in batch.items {
      status = item.outcome?.name else if item.is_ready { "ready" } else { "blocked" }
      lines.push("{status.pad_end(7)}  {item.action.title.pad_end(11)}  {item.path}")
      for reason in item.reasons { lines.push("{" ".repeat(22)}- {reason}") }
    }
  }

  if not @unreadable.is_empty() {
    lines.append(["", "These processes couldn't be examined (see --pid and --skip-unreadable):"])
    for it in @unreadable { lines.push("  {describe_program(it.program)}: {it.reason}") }
  }

  lines.append(["", @summary()])

  // Otherwise the name of a file or a program could forge a line of the plan.
  lines.map(line => "{replace_control_chars(line)}\n").join("")
}

fn Report.summary(self) -> Text {
  if Outcome.all.any(outcome => @has(outcome)) {
    return Outcome.all.map(it => "{@count(item => item.outcome == it)} {it.name}").join(", ")
  }

  "{@count(item => item.is_ready)} ready, {@count(item => not item.is_ready)} blocked"
}

fn Report.count(self, is_counted: fn(Item) -> Bool) -> Int {
  @batches.sum(batch => batch.items.count(item => is_counted(item)))
}

pub fn Report.has(self, outcome: Outcome) -> Bool {
  @batches.any(batch => batch.items.any(item => item.outcome == outcome))
}
