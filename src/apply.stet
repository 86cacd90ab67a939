// Carries out a plan's ready batches. It works in rounds: it drafts some batches, looks at the
// processes again, and then installs each one that's still ready.
import io
import ./batch { Batch, describe_remnant }
import ./drafts { Draft, Failure, Stopped, Workspace, spares_kept }
import ./install { Setback }
import ./leases { Leases }
import ./look
import ./plan { Change, Step }
import ./release { Source }
import ./report { BatchReport, Report }
import ./survey { Pid, Trail }
import ./target { Identity }
import ./turns
import ./usage { FileId, Survey, Unreadable }
import ./verdict { Policy, is_mapping, is_writer_or_lock }

// A look can be slow, so small batches share one. A batch that's larger has a round to itself.
const round_changes = 1000
const round_weight = 16 << 20

// A batch has to begin within a second of its look's end, with time left to work out the answer.
const max_look_age = 500ms

// If it changes an existing file, it also has to begin within a second of the start of the scan.
const max_scan_age = 900ms

// A batch fails after this many looks that are too slow for that.
const max_slow_looks = 3

// What the first look found, and what's needed to look again.
pub data Plan {
  changes: List<Change>,
  steps: List<Step>,
  survey: Survey,
  sources: Map<Identity, Source>,
  chosen: List<Pid>,
  policy: Policy,
}

// `left_changed` repeats what the report says of the things that couldn't be put back.
pub data Applied { report: Report, left_changed: List<Text> }

type Drafting = drafted(List<Draft>) | failed(Failure) | stopped

type Prepared { batch: Batch, drafting: Drafting, workspace: Workspace }
  claim if @drafting is :drafted(drafts) { spares_kept(drafts, @batch.steps) }

// `uncompared` has the files that were to be kept, but couldn't be compared again.
data Look { survey: Survey, uncompared: Map<FileId, io.Error>, ended_at: MonotonicTime }

// What has become of each batch so far.
data Progress {
  reports: List<BatchReport>,
  unreadable: Set<Unreadable>,
  left_changed: List<Text> = [],
}

// Once `should_stop` has returned true, it has to keep doing so.
pub fn run(first: Plan, should_stop: fn() -> Bool) -> Applied {
  // Nothing but working files is touched, except by a batch that `finish` has cleared.
  claim never uses files except [
    files.read,
    Workspace.draft_all,
    Workspace.clear,
    turns.wait_for,
    Progress.finish,
  ]
  claim never uses Progress.finish except [Progress.finish_round]

  batches = batch.all_in(first.changes, first.steps)
  var progress = Progress {
    reports: batches.map(it => {
      it.report(first.survey, if it.is_ready() { :abandoned(:stopped) } else { :blocked })
    }),
    unreadable: Set.of(first.survey.unreadable),
  }

  ready = batches.filter(batch => batch.is_ready())
  var next = 0, leases = Leases()
  while next < ready.size and not should_stop() {
    round = prepare_round(ready[next..], first.sources, edit leases, should_stop)
    next += round.size
    progress.finish_round(round, first, should_stop)
  }

  is_ready = progress.reports.all(it => it.items.all(item => item.is_ready))
  Applied {
    report: Report { is_ready, batches: progress.reports, unreadable: progress.unreadable.keys() },
    left_changed: progress.left_changed,
  }
}

// Drafts at least the first of the batches.
fn prepare_round(
  batches: [Batch],
  sources: Map<Identity, Source>,
  edit leases: Leases,
  should_stop: fn() -> Bool,
) -> List<Prepared> {
  var round = List<Prepared>(), changes = 0, weight: i128 = 0
  for batch in batches {
    changes += batch.changes.size
    weight += weight_of(batch, sources)
    if not round.is_empty() and (changes > round_changes or weight > round_weight) { break }

    var workspace = Workspace()
    drafting = draft(batch, sources, edit workspace, edit leases, should_stop)

    // There may be room for it once the round's other batches have freed their old contents.
    if drafting is not :drafted(_)
        and workspace.clear().is_empty()
        and drafting is :failed(Failure { reason: :full, .. })
        and round.any(other => other.drafting is :drafted(_)) {
      break
    }

    round.push(Prepared { batch, drafting, workspace })
  }

  round
}

fn draft(
  batch: Batch,
  sources: Map<Identity, Source>,
  edit workspace: Workspace,
  edit leases: Leases,
  should_stop: fn() -> Bool,
) -> Drafting {
  drafts = workspace.draft_all(
    batch.changes,
    batch.steps,
    sources,
    edit leases,
    should_stop,
  ) catch e {
    return match e {
      Failure(failure) => :failed(failure)
      Stopped(_) => :stopped
    }
  }

  :drafted(drafts)
}

fn Progress.finish_round(
  edit self,
  take round: List<Prepared>,
  first: Plan,
  should_stop: fn() -> Bool,
) {
  // All the copying is over before any of these looks.
  claim Workspace.draft_all never called

  // No look is made, and so no batch begun, until it's this run's turn with the round's files.
  claim before look.at_processes(_, _, _, _) {
    any turns.wait_for(files, _) returned turn {
      turn is not none and last files_in returned all and all == files
    }
  }

  // Each batch follows the latest look, which has just been found fresh. That was a look for all of
  // its files, under the given options.
  claim before Progress.finish(_, prepared, found, _, risks) {
    risks == first.policy
      and last is_fresh(seen) returned true
      and if identical(seen.survey, found) {
        is_latest_for(found, [prepared], first.chosen)
      } else {
        last look.catch_up(_, _, stale) returned _
          and identical(seen.survey, stale)
          and is_latest_for(found, [prepared], first.chosen)
      }
  }

  // A look only takes a file to be up to date if it has just been compared again.
  claim before look.at_processes(_, _, matching, _) {
    last release.compare(_, given, _) returned compared
      and identical(given, first.sources)
      and compared.same == matching
  }

  // Whatever another run has done to the files by then, the look finds them changed.
  turn = turns.wait_for(files_in(round), should_stop) catch e {
    for it in round {
      @reports[it.batch.place] = it.batch.report(first.survey, :abandoned(:no_turn("{e}")))
    }

    none
  }

  var latest: Look? = none, trail = Trail(), has_given_up = false
  for at in 0..round.size {
    place = round[at].batch.place
    var slow_looks = 0
    {
      while turn is not none and not should_stop() {
        invariant if latest is some(seen) { is_latest_for(seen.survey, round[at..], first.chosen) }

        if edit latest is some(seen) and is_fresh(seen) {
          if @finish(edit round[at], seen.survey, seen.uncompared, first.policy) { break }

          // A second scan is quick unless many threads are busy, and no file is looked up after it.
          if not has_given_up {
            seen.survey =
              look.catch_up(changes_in(round[at..]), first.chosen, seen.survey, edit trail)
            @unreadable.extend(seen.survey.unreadable)
            if @finish(edit round[at], seen.survey, seen.uncompared, first.policy) { break }
          }

          slow_looks += 1
          if has_given_up or slow_looks == max_slow_looks {
            has_given_up = true
            @reports[place] = round[at].batch.report(first.survey, :abandoned(:too_slow))
            break
          }
        }

        // A write through a mapping needn't move a file's dates, so only its bytes can tell.
        kept = round[at..].flat_map(it => it.batch.kept_changes())
        compared = release.compare(kept, first.sources, should_stop)
        if should_stop() { break }

        changes = changes_in(round[at..])
        found =
          look.at_processes(changes, first.chosen, compared.same, compared.different, edit trail)
        latest = Look { survey: found, uncompared: compared.failures, ended_at: Clock.monotonic() }
        @unreadable.extend(found.unreadable)
      }
    } catch e {
      latest = none
      @reports[place] = round[at].batch.report(first.survey, :abandoned(:no_look("{e}")))
    }

    for path in round[at].workspace.clear() {
      @reports[place].items[0].reasons.push("the working file {path} couldn't be removed")
    }
  }
}

// The drafts count too, since another run can come across them once they're in place.
fn files_in(round: [Prepared]) -> Set<FileId> {
  var files = look.existing_files(changes_in(round))
  for it in round {
    if it.drafting is :drafted(drafts) { files.extend(drafts.map(drafted => drafted.id)) }
  }

  files
}

fn changes_in(round: [Prepared]) -> List<Change> { round.flat_map(it => it.batch.changes) }

// True if it's the latest look, or that look with its processes scanned again.
spec fn is_latest_for(found: Survey, round: [Prepared], chosen: [Pid]) -> Bool {
  last look.at_processes(sought, chosen) returned latest
    and covers(sought, round)
    and identical(found.changed, latest.changed)
    and identical(found.matching, latest.matching)
    and (identical(latest, found)
      or (last look.catch_up(still_sought, chosen) returned caught_up
        and identical(caught_up, found)
        and covers(still_sought, round)))
}

spec fn covers(sought: [Change], round: [Prepared]) -> Bool {
  every it in round {
    every change in it.batch.changes { sought.has(change) }
  }
}

fn is_fresh(seen: Look) -> Bool {
  claim if result {
    last Clock.monotonic returned now and now - seen.ended_at < 1s
  }

  Clock.monotonic() - seen.ended_at <= max_look_age
}

// Follows the look's answer, which comes before any failure to draft the batch. Returns false,
// having done nothing, if its scan began too long ago.
fn Progress.finish(
  edit self,
  edit prepared: Prepared,
  found: Survey,
  uncompared: Map<FileId, io.Error>,
  policy: Policy,
) -> Bool {
  claim if not result {
    install.run never called and identical(prepared, old prepared)
  }

  // A batch is only installed if all of it is ready, and by the steps that this look gives.
  claim before install.run(_, steps, _) {
    last plan.steps(changes, used, policy, _) returned answer
      and changes == (old prepared).batch.changes
      and identical(used, found)
      and answer == steps
      and every step in steps { step.is_ready }
  }

  // So the look found no writer or lock on a file that isn't kept, and no mapping on one to
  // overwrite.
  claim before install.run(_, steps, _) {
    every i in 0..steps.size {
      if (old prepared).batch.changes.get(i)?.target is some(:existing(file)) {
        every use in found.uses_of(file.id) {
          (not is_writer_or_lock(use.access) or steps[i].action == :keep)
            and (not is_mapping(use.access) or steps[i].action != :overwrite)
        }
      }
    }
  }

  // Nor can a program have been using such a file unseen for a second, however long the look took.
  claim before install.run(_, steps, _) {
    (every step in steps { step.action is :keep | :create })
      or (last Clock.monotonic returned now and now - found.began_at < 1s)
  }

  // It's only shown as done once it has been installed with no setback.
  claim before report.applied_batch(_, _, outcome, _) {
    (outcome == :done) == (install.run returned none)
  }

  batch = Batch {
    ..prepared.batch,
    steps: plan.steps(prepared.batch.changes, found, policy, Map()),
  }

  if not batch.is_ready() {
    @reports[batch.place] = batch.report(found, :blocked)
    return true
  }

  if failure_to_keep(batch, prepared.batch.steps, uncompared) is some(failure) {
    prepared.drafting = :failed(failure)
  }

  setback = match prepared.drafting {
    :drafted(_)
      if batch.changes_existing_files() and Clock.monotonic() - found.began_at > max_scan_age =>
        return false
    :drafted(drafts) => install.run(drafts, batch.steps, edit prepared.workspace) else {
      @reports[batch.place] = batch.report(found, :done(drafts))
      return true
    }
    :failed(failure) => Setback { failure }
    :stopped => return true
  }

  @reports[batch.place] = batch.report(found, :failed(setback))
  @left_changed.append(setback.remnants.map(remnant => describe_remnant(remnant)))
  true
}

// Takes a ready batch. Its drafts only suit it if it keeps the files that the first look kept.
fn failure_to_keep(batch: Batch, first: [Step], uncompared: Map<FileId, io.Error>) -> Failure? {
  require first.size == batch.steps.size

  for line, step in batch.steps {
    if (step.action == :keep) == (first[line].action == :keep) { continue }

    :existing(file) = batch.changes[line].target else panic("a kept file exists")
    e = uncompared.get(file.id) else panic("a kept file that has changed is blocked")
    return Failure { line, attempt: "{e.path} couldn't be compared again", reason: e.reason }
  }

  none
}

// Roughly how many bytes the batch may have to read. Its kept files count, since each look compares
// them, and so do the old contents of any that may need a backup.
fn weight_of(batch: Batch, sources: Map<Identity, Source>) -> i128 {
  var bytes: i128 = 0
  for change in batch.changes {
    if sources.get(change.target.identity() else continue) is some(source) {
      bytes += source.file.size
    }

    if change.target is :existing(file) and file.link_count > 1 { bytes += file.size }
  }

  bytes
}
