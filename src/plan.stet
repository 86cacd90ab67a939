// Marks each change as ready or blocked.
import ./ties
import ./clashes { are_nested }
import ./target { Identity, Place, Target }
import ./usage { Look }
import ./verdict { Action, Policy, is_mapping, is_writer_or_lock }

pub data Change { path: Text, group: Text?, is_marked_new: Bool, target: Target }

// Why a file that doesn't exist has to be checked first.
pub type Obstacle = unmarked | clash(path: Text)

// What's wrong with a file's new contents, or that it has those of the line with this path.
pub type Flaw = absent | differing | listed | holding(path: Text)

pub fn Flaw.reason(self) -> Text {
  match self {
    :absent => "the release has no readable file for it"
    :differing => "its lines have different new contents"
    :listed => "its new contents are in a file that the update changes"
    :holding(path) => "it holds the new contents of {path}"
  }
}

pub type Flaws = Map<Identity, List<Flaw>>

pub data Step {
  action: Action,
  is_in_doubt: Bool,  // It isn't kept, and the look alone would make it "check first".
  obstacle: Obstacle?,
  flaws: List<Flaw>,
  batch_number: Size,  // This is the same for all the changes that have to go together.
  is_ready: Bool,
}

fn flaws_of(change: Change, flaws: Flaws) -> List<Flaw> {
  identity = change.target.identity() else return []
  flaws.get(identity) else []
}

fn allow_for(action: Action, flaws: [Flaw]) -> Action {
  if flaws.is_empty() or action == :close_first { action } else { :check_first }
}

fn action_of(
  change: Change,
  obstacle: Obstacle?,
  flaws: [Flaw],
  look: Look,
  policy: Policy,
) -> Action {
  match change.target {
    :existing(file) if flaws.is_empty() and look.is_still_same(file.id) => :keep
    :existing(file) => verdict.action_for(file.id, look, policy)
    :missing(_) => if obstacle is none { :create } else { :check_first }
    :unusable(_) => :check_first
  }
}

spec fn is_same_file(a: Change, b: Change) -> Bool {
  a.target is :existing(first) and b.target is :existing(second) and first.id == second.id
}

spec fn is_same_group(a: Change, b: Change) -> Bool { a.group is not none and a.group == b.group }

spec fn is_same_new_file(a: Change, b: Change) -> Bool {
  a.target is :missing(first) and b.target is :missing(second) and first == second
}

// True if some line marks this change's file as new, however it spells it.
spec fn is_meant_to_be_new(change: Change, changes: [Change]) -> Bool {
  any other in changes { other.is_marked_new and is_same_new_file(change, other) }
}

// True if `other` is meant to be new, and can't exist together with `change`.
spec fn clashes_with(change: Change, other: Change, changes: [Change]) -> Bool {
  change.target is :missing(a)
    and other.target is :missing(b)
    and are_nested(a, b)
    and is_meant_to_be_new(other, changes)
}

spec fn is_right_obstacle(obstacle: Obstacle?, change: Change, changes: [Change]) -> Bool {
  if change.target is not :missing(_) { return obstacle is none }
  if not is_meant_to_be_new(change, changes) { return obstacle is some(:unmarked) }

  match obstacle {
    none => every other in changes { not clashes_with(change, other, changes) }
    some(:unmarked) => false
    some(:clash(path)) => any first in 0..changes.size {
      changes[first].path == path
        and clashes_with(change, changes[first], changes)
        and every i in 0..first { not clashes_with(change, changes[i], changes) }
    }
  }
}

spec fn are_tied(a: Change, b: Change) -> Bool {
  is_same_group(a, b) or is_same_file(a, b) or is_same_new_file(a, b)
}

// True if none of the changes at these indexes is tied to any of the rest.
spec fn stands_apart(part: Set<Int>, changes: [Change]) -> Bool {
  every i in 0..changes.size {
    every j in 0..changes.size {
      if are_tied(changes[i], changes[j]) { part.has(i) == part.has(j) }
    }
  }
}

spec fn is_right_for(step: Step, unflawed: Action) -> Bool {
  step.is_in_doubt == (unflawed == :check_first) and match unflawed {
    :close_first => step.action == :close_first
    _ if step.flaws.is_empty() => step.action == unflawed
    else => step.action == :check_first
  }
}

// Returns one step for each change, in the same order.
pub fn steps(changes: [Change], look: Look, policy: Policy, flaws: Flaws) -> List<Step> {
  claim result.size == changes.size

  // A mapped file is never overwritten, and one with a writer or a lock is only ready to be kept.
  claim every i in 0..changes.size {
    if changes[i].target is :existing(file) {
      result[i].action != :create and every use in look.scan.uses_of(file.id) {
        (not is_mapping(use.access) or result[i].action != :overwrite)
          and (not is_writer_or_lock(use.access)
            or not result[i].is_ready
            or result[i].action == :keep)
      }
    }
  }

  // A file is kept exactly if it was found to hold its new contents, hasn't changed since and has
  // no flaw. What programs do with it, and which of them can be examined, play no part.
  claim every i in 0..changes.size {
    (result[i].action == :keep)
      == (changes[i].target is :existing(file)
        and look.same.has(file.id)
        and not look.changed.has(file.id)
        and result[i].flaws.is_empty())
  }

  // Hard links get the same answer.
  claim every i in 0..changes.size {
    every j in 0..changes.size {
      if is_same_file(changes[i], changes[j]) { result[i] == result[j] }
    }
  }

  // A group is ready as a whole or not at all.
  claim every i in 0..changes.size {
    every j in 0..changes.size {
      if is_same_group(changes[i], changes[j]) { result[i].is_ready == result[j].is_ready }
    }
  }

  // What couldn't be checked isn't ready, and nor is a missing file that the update didn't mark.
  claim every i in 0..changes.size {
    if result[i].is_ready {
      match changes[i].target {
        :existing(file) => not look.changed.has(file.id)
          and (look.scan.unreadable.is_empty()
            or policy.skips_unreadable
            or result[i].action == :keep)
        :missing(_) => is_meant_to_be_new(changes[i], changes)
        :unusable(_) => false
      }
    }
  }

  // The files that are to be created can all exist together.
  claim every i in 0..changes.size {
    every j in 0..changes.size {
      if changes[i].target is :missing(a)
          and changes[j].target is :missing(b)
          and are_nested(a, b) {
        result[i].action != :create or result[j].action != :create
      }
    }
  }

  // A missing file has an obstacle exactly when it isn't marked, or clashes with another that is.
  claim every i in 0..changes.size { is_right_obstacle(result[i].obstacle, changes[i], changes) }

  // Each line of a file gets all of that file's flaws, and is then never ready.
  claim every i in 0..changes.size {
    if changes[i].target.identity() is some(identity) and flaws.get(identity) is some(found) {
      result[i].flaws == found and (found.is_empty() or not result[i].is_ready)
    } else {
      result[i].flaws.is_empty()
    }
  }

  // Each change gets its own file's action, which for an existing file owes nothing to any mark.
  claim every i in 0..changes.size {
    match changes[i].target {
      :existing(_) if result[i].action == :keep => not result[i].is_in_doubt
      :existing(file) => is_right_for(result[i], verdict.action_for(file.id, look, policy))
      :missing(_) if result[i].obstacle is none and result[i].flaws.is_empty() =>
        result[i].action == :create
      :missing(_) => result[i].action == :check_first
      :unusable(_) => result[i].action == :check_first
    }
  }

  // A change is held back exactly when a member of its batch has to be closed or checked first.
  claim every step in result {
    step.is_ready == every other in result {
      other.batch_number != step.batch_number or other.action is not :close_first | :check_first
    }
  }

  // Changes that share a group or a file, even one that's yet to be created, are in one batch.
  claim every i in 0..changes.size {
    every j in 0..changes.size {
      if are_tied(changes[i], changes[j]) { result[i].batch_number == result[j].batch_number }
    }
  }

  // Changes are only in one batch if a chain of such ties leads from one to the other.
  claim every part: Set<Int> {
    if stands_apart(part, changes) {
      every i in 0..changes.size {
        every j in 0..changes.size {
          if result[i].batch_number == result[j].batch_number { part.has(i) == part.has(j) }
        }
      }
    }
  }

  obstacles = obstacles_for(changes)
  own_flaws = changes.map(change => flaws_of(change, flaws))
  unflawed = List.filled_by(changes.size, at => {
    action_of(changes[at], obstacles[at], own_flaws[at], look, policy)
  })

  actions = List.filled_by(changes.size, at => allow_for(unflawed[at], own_flaws[at]))
  batch_numbers = ties.batch_numbers(
    changes.map(change => change.group),
    changes.map(change => change.target.identity()),
  )

  blocked = blocked_batches(actions, batch_numbers)
  List.filled_by(changes.size, at => Step {
    action: actions[at],
    is_in_doubt: changes[at].target is :existing(_) and unflawed[at] == :check_first,
    obstacle: obstacles[at],
    flaws: own_flaws[at],
    batch_number: batch_numbers[at],
    is_ready: not blocked.has(batch_numbers[at]),
  })
}

fn obstacles_for(changes: [Change]) -> List<Obstacle?> {
  claim result.size == changes.size
  claim every i in 0..changes.size { is_right_obstacle(result[i], changes[i], changes) }

  lines = first_lines(changes, marked_places(changes))
  first_clashes = clashes.find(lines)
  changes.map(change => {
    :missing(place) = change.target else return none
    if not lines.has(place) { return Obstacle.unmarked }
    first_clashes.get(place).map(at => Obstacle.clash(changes[at].path))
  })
}

// Returns the index of the first change that names each of these places, marked or not.
fn first_lines(changes: [Change], places: Set<Place>) -> Map<Place, Size> {
  claim every place, at in result {
    places.has(place) and at < changes.size and changes[at].target == :missing(place)
  }

  claim every i in 0..changes.size {
    if changes[i].target is :missing(place) and places.has(place) {
      result.get(place) is some(first) and first <= i
    }
  }

  var lines = Map<Place, Size>()
  for at, change in changes {
    :missing(place) = change.target else continue
    if places.has(place) and not lines.has(place) { lines[place] = at }
  }

  lines
}

fn marked_places(changes: [Change]) -> Set<Place> {
  claim every place: Place {
    result.has(place)
      == any change in changes { change.is_marked_new and change.target == :missing(place) }
  }

  var places = Set<Place>()
  for change in changes {
    if change.is_marked_new and change.target is :missing(place) { _ = places.add(place) }
  }

  places
}

fn blocked_batches(actions: [Action], batch_numbers: [Size]) -> Set<Size> {
  require actions.size == batch_numbers.size
  claim every i in 0..actions.size {
    if actions[i].is_blocking { result.has(batch_numbers[i]) }
  }

  claim every number in result {
    any i in 0..actions.size { actions[i].is_blocking and batch_numbers[i] == number }
  }

  var blocked = Set<Size>()
  for at, action in actions {
    if action.is_blocking { _ = blocked.add(batch_numbers[at]) }
  }

  blocked
}
