// Builds changes, looks and flaws from small values that tests can generate.
import ./plan { Change, Flaw, Flaws }
import ./target { File, Place, Target }
import ./usage { FileId, Look, Unreadable, Use }

// There are few of each, so that generated changes often share a file or a group.
pub type Inode = Int where 0 <= it <= 5
pub type Group = engine | ladder | pump

pub table NewFile | path: Str {
  a               | "a"
  ab              | "ab"
  a_b             | "a/b"
  a_c             | "a/c"
  a_b_c           | "a/b/c"
  b_a             | "b/a"
}

pub type Subject = existing(Inode) | missing(NewFile) | unusable
pub data Proposal { subject: Subject, group: Group?, is_marked_new: Bool = false }

pub fn id(inode: Int) -> FileId { FileId { device: 1, inode } }

fn target_of(subject: Subject) -> Target {
  match subject {
    :existing(inode) => :existing(File { id: id(inode), size: 100 })
    :missing(file) =>
      :missing(Place { folder: id(99), names: file.path.split('/').map(name => "{name}") })
    :unusable => :unusable("denied")
  }
}

pub fn Proposal.change(self, path: Str) -> Change {
  group = @group.map(it => "{it.name}")
  Change { path, group, is_marked_new: @is_marked_new, target: target_of(@subject) }
}

pub fn look_with(
  uses: [(Inode, Use)],
  unreadable: Unreadable?,
  same: [Inode],
  changed: Inode? = none,
) -> Look {
  var look = Look { same: Set.of(same.map(inode => id(inode))) }
  for (inode, use) in uses { look.scan.uses.get_or_insert(id(inode), []).push(use) }
  if unreadable is some(process) { look.scan.unreadable.push(process) }
  if changed is some(inode) { _ = look.changed.add(id(inode)) }
  look
}

pub fn flaws_from(flawed: [(Subject, Flaw)]) -> Flaws {
  var flaws: Flaws = Map()
  for (subject, flaw) in flawed {
    flaws.get_or_insert(target_of(subject).identity() else continue, []).push(flaw)
  }

  flaws
}

// These two are for the tests' models, and so use none of the code that they check.
pub fn is_marked(subject: Subject, proposals: [Proposal]) -> Bool {
  proposals.any(other => other.subject == subject and other.is_marked_new)
}

pub fn would_clash(first: Subject, second: Subject, proposals: [Proposal]) -> Bool {
  (:missing(one), :missing(other)) = (first, second) else return false
  (one.path.starts_with("{other.path}/") or other.path.starts_with("{one.path}/"))
    and is_marked(first, proposals)
    and is_marked(second, proposals)
}
