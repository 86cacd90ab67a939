import ./usage { Lock, Program, Unreadable, Use }

const manual = FileId { device: 1, inode: 10 }
const trusting = Policy { trusts_positions: true }

fn look_with(accesses: [Access]) -> Look {
  var look = Look {}
  look.scan.uses[manual] = accesses.map(access => Use { program: none, access })
  look
}

fn action_given(accesses: [Access], policy: Policy = Policy {}) -> Action {
  action_for(manual, look_with(accesses), policy)
}

test "a file that nobody uses can be overwritten" {
  expect action_given([]) == :overwrite
  expect action_for(FileId { device: 2, inode: 10 }, look_with([:appending]), Policy {})
    == :overwrite
}

test "readers and mappings need a rename" {
  expect action_given([:reading(each(0, 1, 4096))]) == :rename
  expect action_given([:mapping]) == :rename
}

test "a trusted position clears only readers that haven't started" {
  expect action_given([:reading(0), :reading(0)], trusting) == :overwrite
  expect action_given([:reading(0), :reading(1)], trusting) == :rename
  expect action_given([:reading(0), :mapping], trusting) == :rename
}

test "a writer or a lock has to close first, whatever the policy" (policy: Policy, lock: Lock) {
  blockers: List<Access> = [:writing(0), :appending, :writable_mapping, :registered, :locking(lock)]
  for blocker in blockers {
    expect action_given([:reading(0), blocker, :mapping], policy) == :close_first
  }
}

test "an unreadable process blocks a file, unless the user skips it" {
  var look = look_with([:mapping])
  look.scan.unreadable = [Unreadable { program: Program { pid: 7, name: "" }, reason: "denied" }]

  expect action_for(manual, look, Policy {}) == :check_first
  expect action_for(manual, look, Policy { skips_unreadable: true }) == :rename
}
