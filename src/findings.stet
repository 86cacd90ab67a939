// What one process has been found to be doing with the update's files.
import ./procfs { HeldLock }
import ./usage { Access, FileId, Program }

// If `problem` is set, the process may have more accesses than the ones that were found.
pub type Findings {
  pub readonly program: Program,
  pub readonly accesses: Set<(FileId, Access)> = Set(),
  pub readonly locks: Set<(FileId, HeldLock)> = Set(),  // each with the kernel's entry for it
  pub readonly problem: Text? = none,
}
  claim every (file, held) in @locks { @accesses.has((file, :locking(held.lock))) }
  claim every method { @has_all_of(old self) }

pub fn Findings.new(program: Program) -> Findings { Findings { program } }

// True if nothing that had been found is forgotten.
pub spec fn Findings.has_all_of(self, earlier: Findings) -> Bool {
  @program == earlier.program
    and (every found in earlier.accesses { @accesses.has(found) })
    and (earlier.problem is none or @problem is not none)
}

pub fn Findings.add_access(edit self, file: FileId, access: Access) {
  _ = @accesses.add((file, access))
}

pub fn Findings.add_lock(edit self, file: FileId, held: HeldLock) {
  _ = @accesses.add((file, :locking(held.lock)))
  _ = @locks.add((file, held))
}

// Only the first problem is reported.
pub fn Findings.add_problem(edit self, problem: Str) {
  if @problem is none { @problem = problem }
}

// For a problem that has ended the whole examination, which matters more than any before it.
pub fn Findings.replace_problem(edit self, problem: Str) { @problem = problem }
