# Notes

## Rules that must always hold
README.md defines a batch, a look and a scan, and its limits say where the tool falls short.

1. A file that a program has mapped into memory is never cleared for overwriting in place.
2. A file that a program is writing, or has locked, is never cleared for any change. Keeping it
   changes nothing.
3. Hard links are one file: a use of one name is a use of all, and they get the same answer.
4. One blocked member holds back its whole group.
5. What couldn't be checked is never passed off as safe. But the uses that README.md says aren't
   seen don't block a plan.
6. Nothing is held back without a cause, and the plan names the cause.
7. Without `--apply`, or with exit code 2, the tool changes nothing. Otherwise it changes only files
   that were cleared, and never one that's kept or that holds any line's new contents.
8. The tool disturbs no program, so it never pauses one, takes a lease or breaks one that it can
   see.
9. A path that doesn't exist is never ready unless the update marks that file as new, and a mark
   never changes the answer for a file that exists.
10. Short of a kill or a power cut, a batch is applied whole or not at all, or the output says
    what's left, even with two runs at once. `done` means safely on disk.
11. A batch is begun only on a look that came after its new contents were copied, and ended within
    the last second. If it changes an existing file, that look's last scan also began within the
    last second.
12. A file that differs from its new contents by even one byte is never kept.

## The update and its paths
- An update with no files is refused, as is a `--pid` that isn't running, is a kernel thread or is
  the tool itself. Each could clear files that nobody checked.
- An unquoted path that ends with a space, or begins or ends with an invisible character such as a
  no-break space, is refused. So is a quoted one with half a surrogate pair. A byte-order mark at
  the start of any line is ignored.
- A lone `+` is refused, and so is a mark that's followed by nothing, a heading, a comment or
  another mark. A tab after a `+` makes no mark.
- A mark on an unusable path, such as `new/` or `other/../new`, is ignored, and doesn't mark `new`.
- A heading that's repeated continues its group. Groups that name the same missing file are tied,
  whether it's marked or not.
- A symbolic link is judged by the file that it leads to, and one that leads nowhere is blocked.
- A path that ends with a slash "doesn't end with a file's name", unless what comes before it is a
  folder or a symbolic link that leads nowhere.
- A new file that clashes with one above or below it names the first line for any such file, even if
  that file's mark is on a later line. A clash doesn't tie their groups, and a missing file that
  isn't marked clashes with nothing.

## Uses and scans
- A writer is anyone who could write without opening the file again, however long they've been idle.
  A file in an io_uring has one, whatever its mode.
- Every kind of lock counts, even a shared one, and whatever its range.
- A descriptor that was opened with `O_PATH` doesn't count as a use.
- On btrfs and overlays, a mapping or a lock of any file with the same inode number counts as a use,
  since /proc's device numbers can't be relied on there.
- A process counts as unreadable in each of these cases, as well as when a read fails:
  - It's process 1, and /proc hides it, as `hidepid` does.
  - A path in its io_uring can't be looked up, since that may be a hard link to a listed file.
  - A busy ring that it has mapped shows no files in 100,000 reads, which take about a second.
  - Its live threads slip through 1,000 listings. It only counts as ended if all are accounted for.
  - It's still new after 1,000 listings of /proc. Without `--pid`, a process that starts during the
    scan is examined too, since it may have been handed a file.
- A thread that runs while it's examined is visited up to 32 times. After the last visit, what was
  found stands, and its process doesn't count as unreadable.
- Any difference in a file between the start of the run and the end of a look's first scan counts as
  a change, even under `--skip-unreadable`. That includes its mode, its owner, its count of links
  and a write of the same bytes.

## The report
- The files in no group come first, and then the batches in the update's order. They're applied in
  that order too.
- Hard links outside the update don't block a rename. The plan warns that it replaces only one name.
- A lock whose holder wasn't found is shown as held by "some program", unless the plan already shows
  one on that file that the kernel lists in the same way.
- A descriptor whose position moves during the scan is shown at the first position past byte 0 that
  was seen, and at byte 0 too if it was seen there.
- A path that leads to no regular file, nor a place for one, gets no reason about the release.
- A file that holds others' new contents names the first of their lines, after its other reasons
  about the release. One that only holds its own gets no such reason.
- Every process that any look couldn't examine is listed.
- In the text, control characters and bytes that aren't UTF-8 are shown as U+FFFD. In JSON, such a
  byte is written as the character U+10FE00 plus its value.
- In JSON, `is_ready` is the plan's answer, so it's true of a change that failed.
- A working file or folder is named in the output if removing it fails. If the output is lost, what
  was left changed is said on standard error.

## Comparing and keeping
- A file isn't kept if it or its new contents can't be read, or have an exclusive lease. A lease
  that has been seen may count for a second after it's given up.
- If two of a file's lines have contents that can't be compared, the release counts as having no
  readable file for it. Otherwise the first is copied, and gives a new file its mode.
- Comparing reads a file, which may move its access time.
- A kept file that differs at a later look is blocked as changed. One that can't be compared again
  fails its batch, unless the look blocks it. Neither is replaced in that run.
- A signal ends a look's comparing. If that's the first look's, the files that remain aren't kept.

## Applying
- The plan doesn't check for permission, and a change that lacks it fails. Applying needs permission
  to read `/` and each file's folder, and to write in that folder unless the file is kept.
- A batch that the first look blocks stays blocked for that run. So does one whose file has changed
  since, even if nobody is using it any more.
- A batch fails in each of these cases. But one that couldn't be copied is shown as blocked if the
  next look blocks it.
  - A file that it copies from the release has changed between the plan and the end of its copying.
  - A file that it has to open has an exclusive lease.
  - A new file's name has been taken.
  - A replaced file couldn't keep its owner, group and mode.
  - A kept file or its folder can't be synced.
  - `/` can't be locked, or a later look can't be made.
  - It has had three looks that were too slow, of two scans each. The rest that were copied with it
    then fail at the first slow scan, unless they're blocked or change no existing file.
- Small batches are copied together and share their looks. A use or an unreadable process that one
  of those looks finds counts in the rest, for as long as the process lives. A process that's
  examined again only gets repeated visits to a running thread in the scan's first 250 ms.
- A `--pid` that ends after the first look counts as using nothing.
- A run waits for its turn after copying, and for all the batches that it copied together. It waits
  as long as it takes, even for a run that's suspended. Runs may also wait without sharing a file,
  if one has over 127 files in hand, or files on different disks have the same inode number.
- Two runs don't wait for each other over a new file, so either may find its name taken, or both.
- SIGHUP is treated as Ctrl-C is. Until the update has been read, a signal just ends the tool.
