// Decides how one existing file can be changed, given what programs are doing with it.
import ./usage { Access, FileId, Look }

// Each field is a risk that the user has chosen to accept.
pub data Policy { trusts_positions: Bool = false, skips_unreadable: Bool = false }

// A file that can be overwritten can also be replaced by a rename.
pub table Action | title: Str    | is_blocking: Bool {
  keep           | "keep"        | false
  create         | "create"      | false
  overwrite      | "overwrite"   | false
  rename         | "rename"      | false
  close_first    | "close first" | true
  check_first    | "check first" | true
}

// Returns the least that an update has to do for a program with this access.
fn Policy.need(self, access: Access) -> Action {
  match access {
    :reading(position) if position == 0 and @trusts_positions => :overwrite
    :reading(_) | :mapping => :rename
    :writing(_) | :appending | :writable_mapping | :registered | :locking(_) => :close_first
  }
}

// The claims' own words for the rules, which are kept apart from `need` so as to check it.
pub spec fn is_mapping(access: Access) -> Bool { access is :mapping | :writable_mapping }

pub spec fn is_writer_or_lock(access: Access) -> Bool {
  access is :writing(_) | :appending | :writable_mapping | :registered | :locking(_)
}

pub spec fn tolerates_overwrite(access: Access, policy: Policy) -> Bool {
  policy.trusts_positions and access is :reading(position) and position == 0
}

pub fn action_for(file: FileId, look: Look, policy: Policy) -> Action {
  spec found = look.scan.uses_of(file)
  spec must_close = any use in found { is_writer_or_lock(use.access) }
  spec is_known =
    (look.scan.unreadable.is_empty() or policy.skips_unreadable) and not look.changed.has(file)
  spec is_tolerated = every use in found { tolerates_overwrite(use.access, policy) }
  claim (result == :close_first) == must_close
  claim (result == :check_first) == (not must_close and not is_known)
  claim (result == :rename) == (not must_close and is_known and not is_tolerated)
  claim (result == :overwrite) == (is_known and is_tolerated)

  found_uses = look.scan.uses_of(file)
  if found_uses.any(use => policy.need(use.access) == :close_first) { return :close_first }
  if not look.scan.unreadable.is_empty() and not policy.skips_unreadable { return :check_first }
  if look.changed.has(file) { return :check_first }
  if found_uses.any(use => policy.need(use.access) == :rename) { :rename } else { :overwrite }
}
