// Finds the update's files among those that a process has mapped into memory.
import ./findings { Findings }
import ./lookup { Lookup }
import ./proc_files { read }
import ./procfs { Mapping }
import ./target
import ./usage { Access, FileId }

spec fn has_recorded(findings: Findings, mapped: [(FileId, Mapping)]) -> Bool {
  every (file, mapping) in mapped {
    if mapping.can_write {
      findings.accesses.has((file, :writable_mapping))
    } else {
      findings.accesses.has((file, :mapping))
    }
  }
}

pub fn add_all(thread: Str, files: Lookup, edit findings: Findings) {
  claim findings.has_all_of(old findings)

  // Each mapping that was read is recorded, whatever a later read says, and even if that fails.
  claim if succeeds { read_mappings returned _ }
  claim every read_mappings returned found { has_recorded(findings, found) }

  mapped = read_mappings("{thread}/maps", files)
  record(mapped, edit findings)

  // smaps walks the page tables, which is slow, so it's only read where maps leaves a doubt.
  if mapped.any(((_, mapping)) => mapping.is_shared and not mapping.can_write) {
    record(read_mappings("{thread}/smaps", files), edit findings)
  }
}

fn record(mapped: [(FileId, Mapping)], edit findings: Findings) {
  claim has_recorded(findings, mapped) and findings.has_all_of(old findings)

  for (file, mapping) in mapped {
    access: Access = if mapping.can_write { :writable_mapping } else { :mapping }
    findings.add_access(file, access)
  }
}

// Returns the mappings of the update's files.
fn read_mappings(name: Str, files: Lookup) -> List<(FileId, Mapping)> {
  claim if succeeds {
    last procfs.parse_mappings returned all and every mapping in all {
      if files.has(mapping.file) { result.has((mapping.file, mapping)) }
    }
  }

  var mapped = List<(FileId, Mapping)>()
  for mapping in procfs.parse_mappings(read(name)) {
    for file in files.matches(mapping.file) { mapped.push((file, mapping)) }

    // Before Linux 6.8, even the inode number differs for a file that an overlay has copied up.
    if files.has_doubtful_files()
        and mapping.path is some(mapped_path)
        and target.examine(mapped_path) is :existing(file)
        and files.has(file.id) {
      mapped.push((file.id, mapping))
    }
  }

  mapped
}
