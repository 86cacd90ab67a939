# Notes

## Open questions about the spec
- **Can a reader at byte 0 tolerate an overwrite?** Programs that read with `pread`, as PDF viewers
  and databases do, stay at byte 0 whatever they have read. So by default any reader calls for a
  rename, and byte 0 clears an overwrite only under `--trust-positions`.
- **Does a shared lock block a change?** We say yes, for every kind of lock and any range. An
  overwrite would ignore the lock, and a rename would leave it guarding a file that has no name.
- **Should a rename be blocked when the file has hard links outside the update?** We say no, since
  it harms no running program. The plan warns that the other names keep the old contents.
- **Who is an "active" writer?** Anyone who could write without opening the file again, however
  long they have been idle.

## Rules that must always hold
1. A file that a program has mapped into memory is never cleared for overwriting in place.
2. A file that a program is writing, or has locked, is never cleared for any change.
3. Hard links are one file: a use of one name is a use of all, and they get the same answer.
4. One blocked member holds back its whole group.
5. What couldn't be checked is never passed off as safe.
6. Nothing is held back without a cause, and the plan names the cause.
7. The tool only looks. It changes no file and disturbs no program.
