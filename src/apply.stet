// Carries out a plan's ready batches. It works in rounds: it drafts some batches, looks at the
// processes again, and then installs each one that's still ready.
import io
import ./batch { Batch, Cause, Ending, describe_remnant }
import ./drafts { Draft, Failure, Stopped, Workspace, spares_kept }
import ./install { Setback }
import ./leases { Leases }
import ./look
import ./plan { Change, Step }
import ./release { Source }
import ./report { BatchReport, Report }
import ./scan { Pid, Trail }
import ./target { Identity }
import ./turns
import ./usage { FileId, Look, Unreadable }
import ./verdict { Policy, is_mapping, is_writer_or_lock }

// A look can be slow, so small batches share one. A batch that's larger has a round to itself.
const round_changes = 1000
const round_weight = 16 << 20

// A batch has to begin within a second of its look's end, with time left to work out the answer.
const max_look_age = 500ms

// If it changes an existing file, it also has to begin within a second of the start of the scan.
const max_scan_age = 900ms

// A batch fails after this many looks that are too slow for that.
const max_slow_looks = 3

// What the first look found, and what's needed to look again.
pub data Plan {
  changes: List<Change>,
  steps: List<Step>,
  look: Look,
  sources: Map<Identity, Source>,
  chosen: List<Pid>,
  policy: Policy,
}

// `left_changed` repeats what the report says of the things that couldn't be put back.
pub data Applied { report: Report, left_changed: List<Text> }

type Drafting = drafted(List<Draft>) | failed(Failure) | stopped

type Prepared { batch: Batch, drafting: Drafting, workspace: Workspace }
  claim if @drafting is :drafted(drafts) { spares_kept(drafts, @batch.steps) }

// Batches that were drafted together, and so share a turn and their looks. They end in order.
type Round {
  waiting: Deque<Prepared>,
  trail: Trail = Trail(),
  slow_looks: Int = 0,         // that the next batch has had
  has_given_up: Bool = false,  // Once a batch has had too many, the rest each get just one scan.
}

// What a look means for a batch. Each case's Batch has the steps that this look gives.
type Ruling = cleared(Batch) | refused(Batch, Ending) | scan_too_old

// `reports` has one for each ready batch that has ended so far.
data Progress {
  reports: Deque<BatchReport> = Deque(),
  unreadable: Set<Unreadable>,
  left_changed: List<Text> = [],
}

// Once `should_stop` has returned true, it has to keep doing so.
pub fn run(first: Plan, should_stop: fn() -> Bool) -> Applied {
  // Nothing but working files is touched, except by a batch that `Round.follow` has cleared.
  claim never uses files except [
    files.read,
    Workspace.draft_all,
    Workspace.clear,
    turns.wait_for,
    install.run,
  ]
  claim never uses install.run except [Round.follow]
  claim never uses Round.follow except [Round.finish]

  batches = batch.all_in(first.changes, first.steps)
  ready = batches.filter(it => it.is_ready())
  var progress = Progress { unreadable: Set.of(first.look.scan.unreadable) }, leases = Leases()
  while progress.reports.size < ready.size and not should_stop() {
    var round =
      prepare_round(ready[progress.reports.size..], first.sources, edit leases, should_stop)
    round.finish(first, edit progress, should_stop)
  }

  // The ready batches have ended in order, apart from any that no round was begun for.
  reports = batches.map(it => {
    if not it.is_ready() { return it.report(first.look, :blocked) }
    progress.reports.pop_front() else it.report(first.look, :abandoned(:stopped))
  })

  is_ready = reports.all(it => it.items.all(item => item.is_ready))
  Applied {
    report: Report { is_ready, batches: reports, unreadable: progress.unreadable.keys() },
    left_changed: progress.left_changed,
  }
}

// Drafts at least the first of the batches.
fn prepare_round(
  batches: [Batch],
  sources: Map<Identity, Source>,
  edit leases: Leases,
  should_stop: fn() -> Bool,
) -> Round {
  var waiting = Deque<Prepared>(), changes = 0, weight: i128 = 0
  for batch in batches {
    changes += batch.changes.size
    weight += weight_of(batch, sources)
    if not waiting.is_empty() and (changes > round_changes or weight > round_weight) { break }

    var workspace = Workspace()
    drafting = draft(batch, sources, edit workspace, edit leases, should_stop)

    // There may be room for it once the round's other batches have freed their old contents.
    if drafting is not :drafted(_)
        and workspace.clear().is_empty()
        and drafting is :failed(Failure { reason: :full, .. })
        and waiting.any(other => other.drafting is :drafted(_)) {
      break
    }

    waiting.push_back(Prepared { batch, drafting, workspace })
  }

  Round { waiting }
}

// Roughly how many bytes the batch may have to read. Its kept files count, since each look compares
// them, and so do the old contents of any that may need a backup.
fn weight_of(batch: Batch, sources: Map<Identity, Source>) -> i128 {
  var bytes: i128 = 0
  for change in batch.changes {
    if sources.get(change.target.identity() else continue) is some(source) {
      bytes += source.file.size
    }

    if change.target is :existing(file) and file.link_count > 1 { bytes += file.size }
  }

  bytes
}

fn draft(
  batch: Batch,
  sources: Map<Identity, Source>,
  edit workspace: Workspace,
  edit leases: Leases,
  should_stop: fn() -> Bool,
) -> Drafting {
  drafts = workspace.draft_all(
    batch.changes,
    batch.steps,
    sources,
    edit leases,
    should_stop,
  ) catch e {
    return match e {
      Failure(failure) => :failed(failure)
      Stopped(_) => :stopped
    }
  }

  :drafted(drafts)
}

// Ends each of the round's batches, one way or another.
fn Round.finish(edit self, first: Plan, edit progress: Progress, should_stop: fn() -> Bool) {
  // All the copying is over before any of these looks.
  claim Workspace.draft_all never called

  // No look is made, and so no batch begun, until it's this run's turn with the round's files.
  claim before look.again(_, _, _, _, _, _) {
    any turns.wait_for(files, _) returned turn {
      turn is not none and last Round.files returned all and all == files
    }
  }

  // What's followed is the latest look, which was for all the files of the batches that are left,
  // under the given options.
  claim before Round.follow(round, found, given) {
    identical(given, first)
      and last look.again(sought, _, sources, first.chosen) returned some(latest)
      and identical(latest, found)
      and identical(sources, first.sources)
      and every it in round.waiting { covers(sought, it.batch) }
  }

  // Whatever another run has done to the files by then, the look finds them changed.
  turn = turns.wait_for(@files(), should_stop) catch e {
    return @abandon_all(:no_turn("{e}"), first, edit progress)
  }

  while turn is not none and not @waiting.is_empty() and not should_stop() {
    {
      found = @look_again(first, should_stop) else break
      progress.unreadable.extend(found.scan.unreadable)
      @follow(found, first, edit progress, should_stop)
    } catch e {
      @abandon_next(:no_look("{e}"), first, edit progress)
    }
  }

  @abandon_all(:stopped, first, edit progress)
}

// The drafts count too, since another run can come across them once they're in place.
fn Round.files(self) -> Set<FileId> {
  var files = look.existing_files(@changes())
  for it in @waiting {
    if it.drafting is :drafted(drafts) { files.extend(drafts.map(drafted => drafted.id)) }
  }

  files
}

fn Round.changes(self) -> List<Change> {
  claim every it in @waiting { covers(result, it.batch) }

  var changes = List<Change>()
  for it in @waiting { changes.extend(it.batch.changes) }
  changes
}

spec fn covers(sought: [Change], batch: Batch) -> Bool {
  every change in batch.changes { sought.has(change) }
}

fn Round.look_again(edit self, first: Plan, should_stop: fn() -> Bool) -> Look? {
  var kept = List<Change>()
  for it in @waiting { kept.append(it.batch.kept_changes()) }
  look.again(@changes(), kept, first.sources, first.chosen, edit @trail, should_stop)
}

// Ends batches for as long as this look will do for them.
fn Round.follow(
  edit self,
  take found: Look,
  first: Plan,
  edit progress: Progress,
  should_stop: fn() -> Bool,
) {
  claim look.again never called
  claim never uses install.run except [Round.install_next]

  // A batch is only installed if this look has just been found fresh, and has cleared it under the
  // given options. If the processes have been scanned again, it's the latest scan that did.
  claim before Round.install_next(round, batch, _) {
    last is_fresh(checked) returned true
      and checked.ended_at == (old found).ended_at
      and last Prepared.judge(judged, used, first.policy) returned :cleared(cleared)
      and identical(judged, round.waiting[0])
      and cleared == batch
      and is_latest_for(used, old found, judged.batch, first.chosen)
      and (old self).has(judged.batch)
  }

  while not @waiting.is_empty() and not should_stop() and is_fresh(found) {
    invariant every it in @waiting { (old self).has(it.batch) }
    invariant every it in @waiting { is_latest_for(found, old found, it.batch, first.chosen) }

    var ruling = @waiting[0].judge(found, first.policy)

    // A second scan is quick unless many threads are busy, and no file is looked up after it.
    if ruling is :scan_too_old and not @has_given_up {
      found.scan = scan.run(look.existing_files(@changes()), first.chosen, edit @trail)
      progress.unreadable.extend(found.scan.unreadable)
      ruling = @waiting[0].judge(found, first.policy)
    }

    match ruling {
      :cleared(batch) => @install_next(batch, found, edit progress)
      :refused(batch, ending) => @end_next(batch.report(found, ending), edit progress)
      :scan_too_old => {
        @count_slow_look()
        if not @has_given_up { return }
        @abandon_next(:too_slow, first, edit progress)
      }
    }
  }
}

spec fn Round.has(self, batch: Batch) -> Bool {
  any it in @waiting { it.batch == batch }
}

// True if it's the look that was given, or that look with its processes scanned again.
spec fn is_latest_for(used: Look, given: Look, batch: Batch, chosen: [Pid]) -> Bool {
  identical(used, given)
    or (last scan.run(sought, chosen) returned latest
      and identical(used, Look { ..given, scan: latest })
      and look.has_files_of(sought, batch.changes))
}

fn is_fresh(found: Look) -> Bool {
  claim if result {
    last Clock.monotonic returned now and now - found.ended_at < 1s
  }

  Clock.monotonic() - found.ended_at <= max_look_age
}

fn Round.count_slow_look(edit self) {
  @slow_looks += 1
  if @slow_looks == max_slow_looks { @has_given_up = true }
}

// `cleared` is the next batch, with the steps that `found` gives.
fn Round.install_next(edit self, cleared: Batch, found: Look, edit progress: Progress) {
  proved require not @waiting.is_empty() and @waiting[0].suits(cleared)
  claim before install.run(_, steps, _) { steps == cleared.steps }

  // It's only shown as done once it has been installed with no setback.
  claim before Batch.report(_, _, ending) { (ending is :done(_)) == (install.run returned none) }

  edit next = @waiting[0]
  :drafted(drafts) = next.drafting else panic("only a drafted batch is cleared")
  setback = install.run(drafts, cleared.steps, edit next.workspace)
    else return @end_next(cleared.report(found, :done(drafts)), edit progress)

  progress.left_changed.append(setback.remnants.map(remnant => describe_remnant(remnant)))
  @end_next(cleared.report(found, :failed(setback)), edit progress)
}

fn Round.abandon_all(edit self, cause: Cause, first: Plan, edit progress: Progress) {
  while not @waiting.is_empty() { @abandon_next(cause, first, edit progress) }
}

// No later look has ruled on the batch, so it's shown as the first one found it.
fn Round.abandon_next(edit self, cause: Cause, first: Plan, edit progress: Progress) {
  @end_next(@waiting[0].batch.report(first.look, :abandoned(cause)), edit progress)
}

// Clears away the next batch's working files, and records what's said of it.
fn Round.end_next(edit self, take said: BatchReport, edit progress: Progress) {
  var ended = @waiting.remove(0)
  for path in ended.workspace.clear() {
    said.items[0].reasons.push("the working file {path} couldn't be removed")
  }

  progress.reports.push_back(said)
  @slow_looks = 0
}

spec fn Prepared.suits(self, cleared: Batch) -> Bool {
  @drafting is :drafted(drafts) and spares_kept(drafts, cleared.steps)
}

// The look's answer comes before any failure to draft the batch.
fn Prepared.judge(self, found: Look, policy: Policy) -> Ruling {
  claim never uses files
  claim result is not :refused(_, :done(_))
  claim if result is :cleared(batch) { @suits(batch) }

  // A batch is only cleared if all of it is ready, and by the steps that this look gives.
  claim if result is :cleared(batch) {
    last plan.steps(changes, used, policy, _) returned steps
      and changes == @batch.changes
      and identical(used, found)
      and batch == Batch { changes, steps }
      and every step in steps { step.is_ready }
  }

  // So the look found no writer or lock on a file that isn't kept, and no mapping on one to
  // overwrite.
  claim if result is :cleared(batch) {
    every i in 0..batch.steps.size {
      if @batch.changes.get(i)?.target is some(:existing(file)) {
        every use in found.scan.uses_of(file.id) {
          (not is_writer_or_lock(use.access) or batch.steps[i].action == :keep)
            and (not is_mapping(use.access) or batch.steps[i].action != :overwrite)
        }
      }
    }
  }

  // Nor can a program have been using such a file unseen for a second, however long the look took.
  claim if result is :cleared(batch) {
    (every step in batch.steps { step.action is :keep | :create })
      or (last Clock.monotonic returned now and now - found.scan.began_at < 1s)
  }

  batch = Batch { changes: @batch.changes, steps: plan.steps(@batch.changes, found, policy, Map()) }
  if not batch.is_ready() { return :refused(batch, :blocked) }
  if failure_to_keep(batch, @batch.steps, found.uncompared) is some(failure) {
    return :refused(batch, :failed(Setback { failure }))
  }

  match @drafting {
    :drafted(_) if batch.changes_existing_files() and has_old_scan(found) => :scan_too_old
    :drafted(_) => :cleared(batch)
    :failed(failure) => :refused(batch, :failed(Setback { failure }))
    :stopped => :refused(batch, :abandoned(:stopped))
  }
}

fn has_old_scan(found: Look) -> Bool { Clock.monotonic() - found.scan.began_at > max_scan_age }

// Takes a ready batch. Its drafts only suit it if it keeps the files that the first look kept.
fn failure_to_keep(batch: Batch, first: [Step], uncompared: Map<FileId, io.Error>) -> Failure? {
  require first.size == batch.steps.size

  for line, step in batch.steps {
    if (step.action == :keep) == (first[line].action == :keep) { continue }

    :existing(file) = batch.changes[line].target else panic("a kept file exists")
    e = uncompared.get(file.id) else panic("a kept file that has changed is blocked")
    return Failure { line, attempt: "{e.path} couldn't be compared again", reason: e.reason }
  }

  none
}
