// A batch of changes that have to go together, and what's said of how applying it ended.
import ./drafts { Draft }
import ./install { Remnant, Setback }
import ./plan { Change, Step }
import ./report { BatchReport, Outcome }
import ./usage { Look }

pub data Batch { changes: List<Change>, steps: List<Step> }

pub type Ending =
  | done(List<Draft>)
  | blocked
  | failed(Setback)
  | abandoned(Cause)  // It was ready, but was never begun.

pub type Cause = stopped | no_turn(error: Text) | no_look(error: Text) | too_slow

// Returns the batches in the order that a plan lists them.
pub fn all_in(changes: [Change], steps: [Step]) -> List<Batch> {
  var by_number = Map<Size, Batch>()
  for at, step in steps {
    edit batch = by_number.get_or_insert(step.batch_number, Batch { changes: [], steps: [] })
    batch.changes.push(changes[at])
    batch.steps.push(step)
  }

  var batches = by_number.values()
  batches.sort_by(batch => batch.changes.any(change => change.group is not none))
  batches
}

pub fn Batch.is_ready(self) -> Bool { @steps.all(step => step.is_ready) }

pub fn Batch.changes_existing_files(self) -> Bool {
  @steps.any(step => step.action is not :keep | :create)
}

pub fn Batch.kept_changes(self) -> List<Change> {
  var kept = List<Change>()
  for at, step in @steps {
    if step.action == :keep { kept.push(@changes[at]) }
  }

  kept
}

// `found` is the look that the batch's steps were worked out from.
pub fn Batch.report(self, found: Look, ending: Ending) -> BatchReport {
  claim before report.applied_batch(_, _, outcome, _) { (outcome == :done) == (ending is :done(_)) }

  members = List.filled_by(@changes.size, at => (@changes[at], @steps[at]))
  report.applied_batch(members, found, ending.outcome(), @notes_on(ending))
}

fn Ending.outcome(self) -> Outcome {
  match self {
    :done(_) => :done
    :blocked => :blocked
    :failed(_) | :abandoned(_) => :failed
  }
}

// Returns the reasons that the ending adds, each with the line that it's about.
fn Batch.notes_on(self, ending: Ending) -> List<(Size, Text)> {
  match ending {
    :done(drafts) => @notes_on_links(drafts)
    :blocked => []
    :failed(setback) => @notes_on_setback(setback)
    :abandoned(cause) => @note_on_all(describe_cause(cause))
  }
}

fn Batch.notes_on_links(self, drafts: [Draft]) -> List<(Size, Text)> {
  drafts
    .filter(it => it.subject is :existing(_, some(_)) and @steps[it.line].action == :rename)
    .map(it => (it.line, "its hard links that aren't listed keep the old contents"))
}

fn Batch.notes_on_setback(self, setback: Setback) -> List<(Size, Text)> {
  failure = setback.failure
  var notes = @note_on_all("its batch failed because of {@changes[failure.line].path}")
  notes[failure.line].1 = "{failure.attempt}: {failure.reason}"
  notes + setback.remnants.map(remnant => (remnant.line, describe_remnant(remnant)))
}

fn Batch.note_on_all(self, note: Str) -> List<(Size, Text)> {
  List.filled_by(@changes.size, at => (at, "{note}"))
}

fn describe_cause(cause: Cause) -> Text {
  match cause {
    :stopped => "the update was stopped before it could be applied"
    :no_turn(error) => "another run couldn't be kept out: {error}"
    :no_look(error) => "the processes couldn't be examined again: {error}"
    :too_slow => "the processes couldn't all be examined within a second"
  }
}

pub fn describe_remnant(remnant: Remnant) -> Text {
  path = remnant.path
  old_contents = remnant.old_contents else return "{path} was created, and couldn't be removed"
  "{path} is left changed, and its old contents are kept in {old_contents}"
}
