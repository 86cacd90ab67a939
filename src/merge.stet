// Puts together what was found in each process and in the kernel's table of locks.
import ./findings { Findings }
import ./lookup { Lookup }
import ./procfs { HeldLock }
import ./usage { FileId, Lock, Scan, Unreadable, Use }

pub spec fn has_findings(scan: Scan, findings: Findings) -> Bool {
  program = findings.program
  if findings.problem is some(reason) and not scan.unreadable.has(Unreadable { program, reason }) {
    return false
  }

  every (file, access) in findings.accesses { scan.uses_of(file).has(Use { program, access }) }
}

pub spec fn has_lock(scan: Scan, file: FileId, lock: Lock) -> Bool {
  any use in scan.uses_of(file) { use.access == :locking(lock) }
}

spec fn keeps_all(later: Scan, earlier: Scan) -> Bool {
  (every it in earlier.unreadable { later.unreadable.has(it) }) and every file: FileId, use: Use {
    if earlier.uses_of(file).has(use) { later.uses_of(file).has(use) }
  }
}

pub fn into_scan(found: [Findings], locks: [HeldLock], files: Lookup) -> Scan {
  // No use, unreadable process or lock is dropped.
  claim every findings in found { has_findings(result, findings) }
  claim every held in locks { has_matches(result, held, files) }

  var scan = Scan {}, traced = Set<(FileId, HeldLock)>()
  for findings in found {
    add_findings(edit scan, findings)
    traced.add_all(findings.locks)
  }

  // The kernel's table also has the locks that no descriptor showed: those that a mapping keeps
  // alive, those of a file server's clients, and those of processes that weren't examined.
  for at, held in locks {
    invariant every (file, known) in traced { has_lock(scan, file, known.lock) }
    invariant every i in 0..at { has_matches(scan, locks[i], files) }

    untraced = files.matches(held.file).filter(file => not traced.has((file, held)))
    prove every file: FileId {
      if files.may_stand_for(held.file, file) { untraced.has(file) or traced.has((file, held)) }
    }

    add_lock(edit scan, held.lock, untraced)
    prove has_matches(scan, held, files)
  }

  scan
}

spec fn has_matches(scan: Scan, held: HeldLock, files: Lookup) -> Bool {
  every file: FileId {
    if files.may_stand_for(held.file, file) { has_lock(scan, file, held.lock) }
  }
}

fn add_findings(edit scan: Scan, findings: Findings) {
  claim keeps_all(scan, old scan) and has_findings(scan, findings)

  program = findings.program
  for (file, access) in findings.accesses {
    // The prover can find these by itself, but only by its longer search.
    invariant keeps_all(scan, old scan)
    invariant every done in findings.accesses {
      _rest.has(done) or scan.uses_of(done.0).has(Use { program, access: done.1 })
    }

    scan.uses.get_or_insert(file, []).push(Use { program, access })
  }

  if findings.problem is some(reason) { scan.unreadable.push(Unreadable { program, reason }) }
}

fn add_lock(edit scan: Scan, lock: Lock, files: [FileId]) {
  claim keeps_all(scan, old scan)
  claim every file in files {
    scan.uses_of(file).has(Use { program: none, access: :locking(lock) })
  }

  use = Use { program: none, access: :locking(lock) }
  for at, file in files {
    invariant keeps_all(scan, old scan)
    invariant every i in 0..at { scan.uses_of(files[i]).has(use) }

    _ = scan.uses.get_or_insert(file, []).push_unique(use)
  }
}
