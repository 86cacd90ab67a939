// Gets an update on a test's fake disk as far as being ready to draft.
import ./look
import ./plan { Change, Step }
import ./release { Source }
import ./target { Identity }
import ./update
import ./usage { FileId, Look }
import ./verdict { Policy }

// Returns an update's changes, and their new contents in the folder /release.
pub fn prepare(lines: Str) -> (List<Change>, Map<Identity, Source>) {
  changes = look.changes_in(update.parse(lines))
  (changes, release.examine("/release", changes, look.existing_files(changes)).sources)
}

// Returns the steps for files that nobody is using.
pub fn idle_steps(changes: [Change], kept: [FileId] = []) -> List<Step> {
  plan.steps(changes, Look { same: Set.of(kept) }, Policy {}, Map())
}
