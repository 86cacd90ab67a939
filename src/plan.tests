import ./proposals { Inode, Proposal, Subject, flaws_from, is_marked, look_with, would_clash }
import ./usage { Access, Program, Unreadable, Use }

fn plan_for(
  proposals: [Proposal],
  uses: [(Inode, Access)],
  is_hidden: Bool = false,
  policy: Policy = Policy {},
  flawed: [(Subject, Flaw)] = [],
  same: [Inode] = [],
  changed: Inode? = none,
) -> List<Step> {
  hidden = Unreadable { program: Program { pid: 1, name: "" }, reason: "denied" }
  unreadable: Unreadable? = if is_hidden { hidden } else { none }
  used = uses.map(((inode, access)) => (inode, Use { program: none, access }))
  changes = List.filled_by(proposals.size, at => proposals[at].change("line {at}"))
  steps(changes, look_with(used, unreadable, same, changed), policy, flaws_from(flawed))
}

test "an empty update has an empty plan" { expect plan_for([], [(0, :appending)]).is_empty() }

test "a writer holds back its group, and another that shares a hard link with it" {
  plan = plan_for(
    [
      Proposal { subject: :existing(0), group: :engine },
      Proposal { subject: :existing(1), group: :engine },
      Proposal { subject: :existing(2), group: :pump },
      Proposal { subject: :existing(2), group: :ladder },
      Proposal { subject: :existing(3), group: :ladder },
      Proposal { subject: :existing(4), group: none },
    ],
    [(1, :mapping), (3, :appending)],
  )

  expect plan.map(step => step.action)
    == [:overwrite, :rename, :overwrite, :overwrite, :close_first, :overwrite]
  expect plan.map(step => step.is_ready) == [true, true, false, false, false, true]
}

test "a writer doesn't block a kept file, unless that has changed or has a flaw" {
  group = [0, 1].map(inode => Proposal { subject: :existing(inode), group: :pump })
  uses: List<(Inode, Access)> = [(0, :appending)]
  expect plan_for(group, uses, same: [0]).map(step => (step.action, step.is_ready))
    == [(:keep, true), (:overwrite, true)]
  expect plan_for(group, uses, same: [0], changed: 0)[0].action == :close_first
  expect plan_for(group, uses, flawed: [(:existing(0), :listed)], same: [0])[0].action
    == :close_first
}

test "only marked files clash, and the reason names the first line for the other file" {
  upper = Proposal { subject: :missing(:a), group: none, is_marked_new: true }
  lower = Proposal { subject: :missing(:a_b_c), group: none }
  expect plan_for([lower, upper], []).map(step => step.obstacle) == [:unmarked, none]

  plan = plan_for([lower, upper, Proposal { ..lower, is_marked_new: true }], [])
  expect plan.map(step => step.obstacle) == [:clash("line 1"), :clash("line 0"), :clash("line 1")]
  expect plan.map(step => step.batch_number) == [0, 1, 0]
}

// The rest is a slow model, written from the spec and the notes.
fn model_action(accesses: [Access], is_hidden: Bool, is_changed: Bool, policy: Policy) -> Action {
  if accesses.any(access => access is not :reading(_) | :mapping) { return :close_first }
  if is_changed or (is_hidden and not policy.skips_unreadable) { return :check_first }
  if accesses.is_empty() { return :overwrite }
  if policy.trusts_positions and accesses.all(access => access == :reading(0)) { return :overwrite }
  :rename
}

fn model_obstacle(proposal: Proposal, proposals: [Proposal]) -> Obstacle? {
  if proposal.subject is not :missing(_) { return none }
  if not is_marked(proposal.subject, proposals) { return :unmarked }

  at = try proposals.find_where(other => would_clash(proposal.subject, other.subject, proposals))
  :clash("line {at}")
}

fn model_related(proposals: [Proposal], start: Int) -> List<Int> {
  var related: List<Int> = [start], done = 0
  while done < related.size {
    member = proposals[related[done]]
    for at, other in proposals {
      is_same_file = member.subject == other.subject and member.subject != :unusable
      is_same_group = member.group == other.group and member.group is not none
      if (is_same_file or is_same_group) and not related.has(at) { related.push(at) }
    }

    done += 1
  }

  related
}

test "the plan matches a slow model" (
  proposals: List<Proposal>,
  uses: List<(Inode, Access)>,
  is_hidden: Bool,
  policy: Policy,
  flawed: List<(Subject, Flaw)>,
  same: List<Inode>,
  changed: Inode?,
) {
  var actions = List<Action>()
  for proposal in proposals {
    is_flawed = flawed.any(it => it.0 == proposal.subject)
    action: Action = match proposal.subject {
      :existing(inode) if same.has(inode) and changed != inode and not is_flawed => :keep
      :existing(inode) => {
        accesses = uses.filter(use => use.0 == inode).map(use => use.1)
        model_action(accesses, is_hidden, changed == inode, policy)
      }
      :missing(_) if model_obstacle(proposal, proposals) is none => :create
      :missing(_) => :check_first
      :unusable => :check_first
    }

    actions.push(if is_flawed and action != :close_first { :check_first } else { action })
  }

  for at, step in plan_for(proposals, uses, is_hidden, policy, flawed, same, changed) {
    related = model_related(proposals, at)
    expect step.action == actions[at]
    expect step.obstacle == model_obstacle(proposals[at], proposals)
    expect related.min() == step.batch_number
    expect step.is_ready
      == related.all(other => actions[other] is :keep | :create | :overwrite | :rename)
  }
}
