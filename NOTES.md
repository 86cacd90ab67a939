# Notes

## Rules that must always hold
1. A file that a program has mapped into memory is never cleared for overwriting in place.
2. A file that a program is writing, or has locked, is never cleared for any change. Keeping it
   changes nothing.
3. Hard links are one file: a use of one name is a use of all, and they get the same answer.
4. One blocked member holds back its whole group.
5. What couldn't be checked is never passed off as safe. But a file that's waiting in a socket, a
   thread that never holds still and running in a container don't block a plan. README.md gives
   them as limits.
6. Nothing is held back without a cause, and the plan names the cause.
7. Without `--apply`, the tool changes nothing. With it, it changes only files that were cleared.
   It disturbs no program, so it never pauses one, takes a lease or breaks one that it can see.
8. A path that doesn't exist is never ready unless the update marks that file as new.
9. A mark never changes the answer for a file that exists.
10. Short of a kill or a power cut, a batch is applied whole or not at all, or the output says
    what's left, even with two runs at once. `done` means safely on disk, and exit 2 means that
    nothing changed.
11. A batch is begun only on a look at the processes that came after its new contents were copied,
    and ended within the last second. If it changes an existing file, that look's last scan also
    began within the last second.
12. A file that differs from its new contents by even one byte is never kept.
13. Applying never rewrites or replaces a kept file.
14. Applying never changes a file that holds any line's new contents.

## Other rules
- Any reader calls for a rename, since one that uses `pread` stays at byte 0 whatever it has read.
  Byte 0 clears an overwrite only under `--trust-positions`.
- Every kind of lock blocks a change, even a shared one, and whatever its range.
- A writer is anyone who could write without opening the file again, however long they've been idle.
- Hard links outside the update don't block a rename. The plan warns that it replaces only one name.
- Groups that share a file are tied into one batch, which is ready as a whole or not at all. So are
  groups that name the same missing file, marked or not. A heading that's repeated continues its
  group.
- The plan lists the files in no group first, and then the batches in the update's order.
- A path that ends with a slash "doesn't end with a file's name", unless what comes before it is a
  folder or a symbolic link that leads nowhere.
- A symbolic link is judged by the file that it leads to, and one that leads nowhere is blocked.
- If one marked new file would have to be a folder above another, both are "check first". Each names
  the first line for any file that it clashes with, even if that file's mark is on a later line. A
  clash doesn't tie their groups, and a missing file that isn't marked clashes with nothing.
- A new file's folders needn't exist. An unreadable process doesn't block a new file.
- An update with no files, a path that ends in an unquoted space, and a `--pid` that isn't running,
  is a kernel thread or is the tool itself are refused, since each could clear files that nobody
  checked.
- An unquoted path that begins or ends with an invisible character, such as a no-break space, is
  refused too, as is a quoted one with half a surrogate pair. A byte-order mark at the start of any
  line is ignored.
- A lone `+` is refused, and so is a mark that's followed by nothing, a heading, a comment or
  another mark. Only spaces can come between a mark and its path, so a tab makes no mark.
- A mark on an unusable path, such as `new/` or `other/../new`, is ignored, and doesn't mark `new`.
- A descriptor that was opened with `O_PATH` doesn't count as a use, nor do the tool's own.
- A file that one of an io_uring's paths leads to has a writer, whatever its mode. A path that leads
  nowhere is ignored. One that can't be looked up, as when access is denied, makes its process
  unreadable, since it may be a hard link to a listed file.
- The kernel hides a ring's files while it's at work. One that its program has mapped is read up to
  100,000 times, which takes about a second. If it never shows them, its process is unreadable.
- On btrfs and overlays, a mapping or a lock of any file with the same inode number counts as a use,
  since /proc's device numbers can't be relied on there.
- A lock whose holder wasn't found is shown as held by "some program", unless the plan already
  shows one on that file that the kernel lists in the same way.
- If no listed path leads to an existing regular file, or all such files are kept, no process is
  examined or listed as unreadable. A bad `--pid` is still refused.
- If /proc hides process 1, as `hidepid` does, that counts as an unreadable process.
- Without `--pid`, a process that starts during the scan is examined too, since it may have been
  handed a file. One that's still new after 1,000 rounds of that counts as unreadable.
- A descriptor whose position moves during the scan is shown at the first position past byte 0 that
  was seen, and at byte 0 too if it was seen there.
- A thread that runs while it's examined is looked at again, up to 32 times, for the first 250 ms of
  its process. After that, what was found stands, and the process doesn't count as unreadable.
- A process only counts as ended if all of its threads are accounted for. One whose live threads
  slip through 1,000 listings counts as unreadable.
- Each existing file is looked up before and after the scan. Any difference blocks it, even under
  `--skip-unreadable`, and that includes a change of its mode, its owner or its count of links.
- The plan doesn't check for permission to make a change. Without it, applying the change fails.
  Applying always needs permission to read the file's folder, and to write in it unless the file
  is kept.
- In the text plan, control characters and bytes that aren't UTF-8 are shown as U+FFFD. In JSON,
  such a byte is written as the character U+10FE00 plus its value.

## The release
- A symbolic link in the release is followed.
- A path that leads to no regular file, nor a place for one, gets no reason about the release. But
  a listed file that holds that line's new contents is still blocked.
- A file that holds others' new contents names the first of their lines, after its other reasons
  about the release. One that only holds its own gets no such reason.
- Contents that can't be compared, as when a program has a lease on them, count as unreadable.
- If several lines have a file's new contents, the first is copied, and gives a new file its mode.

## Keeping
- A file isn't kept if it can't be read, or if it changes in any way between being looked up and
  the end of the scan, even to the same bytes.
- Nor is it kept if a program has an exclusive lease on it or on its new contents, since opening it
  to compare would break that (rule 7). No other lock matters.
- Comparing reads a file, which may move its access time.
- A kept file and its folder are synced before it's `done` (rule 10), as it may only just have been
  written. If that fails, so does its batch.
- Each later look compares the kept files again, since a write through a mapping needn't move any
  date. One that now differs is blocked as changed, and one that can't be compared fails its batch,
  unless the look blocks it. Neither is replaced in that run.
- Ctrl-C ends a look's comparing. If that's the first look's, the files that remain aren't kept.

## Applying
- Batches are applied in the order that the plan lists them. One that the first look blocks stays
  blocked. Every process that any look couldn't examine is listed.
- Each later look compares its files with what the first one found, after its first scan, and blocks
  any that differ. That's so even if nobody is using the file any more, and a second run then
  replaces it.
- Small batches are copied together and share their looks. A use or an unreadable process that one
  of those looks finds counts in the rest, for as long as the process lives. A process that's
  examined again only gets repeated looks at a running thread in the scan's first 250 ms.
- A batch fails after three looks that are too slow, of two scans each. The rest that were copied
  with it then fail at the first slow scan, unless they're blocked or change no existing file.
- A run waits for its turn after copying, and for all the batches that it copied together. It waits
  as long as it takes, even for a run that's suspended. Runs may also wait without sharing a file, if
  one has over 127 files in hand, or files on different disks have the same inode number.
- Two runs don't wait for each other over a new file. The one that finds its name taken fails its
  batch, and both may.
- A turn is a shared record lock on parts of `/`, so applying needs permission to read that folder.
  If it can't be locked, the batch fails.
- A `--pid` that ends after the first look counts as using nothing. If a later look can't be made,
  its batch fails.
- A batch fails if the file that's copied from the release has changed between the plan and the end
  of its copying, if a new file's name has been taken, or if a file that's replaced couldn't keep its
  owner, group and mode.
- A batch that couldn't be copied, but that the next look blocks, is blocked and not failed.
- A replaced file is given its ACL and extended attributes too, where the system allows that.
- A file isn't opened while a program has an exclusive lease on it. If the file is in the release,
  its batch fails. A lease that has been seen may count for a second after it's given up.
- A working file or folder is named in the output if removing it fails.
- SIGHUP is treated as Ctrl-C is. Until the update has been read, a signal just ends the tool.
- In JSON, `is_ready` is still the plan's answer, so it's true of a change that failed.
- If the output is lost, what was left changed is said on standard error.
