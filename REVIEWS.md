# Reviews

## 2027-01-09, at 67a7c6d
Tried on the built tool, as root with `--pid`, on ext4 and tmpfs: odd names, chains of symbolic
links, hard links, ACLs and set-ID bits, shared folders, dropped capabilities, piping the tool into
itself, kept files under each kind of writer and lock, one differing byte at each edge of a 1 MiB
chunk, a 5 GB file, a million lines, 64,000 mappings, two runs at once, and an error, a kill and a
SIGTERM at each file call of an update. No file that differed was kept, and no kept file was touched.
Not tried: btrfs, overlays, FUSE, containers, loop devices, power cuts and other users.

Below, "the server" is an idle process with 300 threads and 3,000 sockets, which uses no listed file.

### Bugs, worst first
1. **A program that opens a file during a slow look loses its writes, or crashes.**
   - Input: start a program, then the server, and run `--apply` on codes.db with both pids. 0.3 s
     after the working file appears, the program opens codes.db for appending, and waits.
   - Right: "blocked close first". README.md says that the unguarded moment is "up to a second, plus
     the time that the batch itself takes", and this batch is 4 bytes.
   - Got: the file was replaced 2.3 s after it was opened, with "done overwrite" and exit 0. What
     the program then appended was lost. With the tool stopped for 20 s in that look, as by Ctrl-Z,
     it was 23 s. When the program mapped the file instead, and it had an unlisted hard link, it was
     overwritten in place 2.5 s later and the program died of SIGBUS.
2. **Two runs at once can leave a group part new, and neither says so.**
   - Input: two updates list the same group of 30 existing files, one as f0 to f29 and the other in
     reverse. Start both with `--from release --apply` at once. Repeat in the same folder, writing
     the old contents back each time.
   - Right: the group is all old or all new, or the output says what's left (rule 10).
   - Got: in 90 of 400 tries both printed "0 done, 0 blocked, 30 failed", yet a file had its new
     contents and wasn't reported as left changed. In the tries that I looked at, the rest were old
     and no working file remained, so its old contents were gone. It also happens with 4 files, and
     with two releases. I never saw it with both lists in the same order.
3. **The tool can break a lease in the release, and so kill its holder, even without `--apply`.**
   - Input: a program holds exclusive leases on 150 files in the release, and keeps taking and
     dropping flocks on 20 others, as in the last case of test/races.py. Apply those 150 files. Or
     only make a plan, with each listed under two hard links that both have a file in the release.
   - Right: those files fail or are "check first", and the program isn't disturbed (rule 7).
   - Got: the program died of SIGIO in 5 of 10 runs of each kind.
4. **A replaced file can lose an extended attribute or its ACL, and still be `done`.**
   - Input: a file has a `security.foo` attribute, and the tool runs with no capabilities. Or, as
     full root, it has a `user.notes` of 3,900 bytes, in a folder whose default ACL names 30 users.
     Or setting the ACL on the working file fails with ENOSPC (injected by strace).
   - Right: it keeps them (NOTES.md, "Applying"), or its batch fails.
   - Got: "done overwrite" and exit 0, with the attribute or the ACL gone. A line on standard error
     says that "a saved file" has fewer, but not which. A set-group-ID file of mode 2660, whose ACL
     gave its group nothing, kept that mode without the ACL, so its group could now read and write.
5. **Root can't update some files in a folder of mode 1777, and is told to remove them.**
   - Input: in such a folder, a file that another user owns, or root's own file with two hard links.
   - Right: `done`, as the plan says "ready overwrite" and root has the permission. If the refusal
     is wanted, the plan should give it.
   - Got: "failed", "access is denied" and exit 4, and on standard error "Someone may have planted
     it. Remove it". An up-to-date file that's listed through another user's symbolic link there is
     "failed keep", as "it couldn't be saved to the disk", though nothing has to be done to it.
6. **Programs that use none of the files turn seconds into minutes.**
   - Applying 40 files of 20 MB takes 1.7 s, but 140 s if the server is examined. One plan for one
     file takes 26 s against a process with 1,000 threads and 5,000 sockets.
   - Applying 20,000 tiny files that are all kept takes 6 s, but 139 s while another program holds
     2,000 flocks on other files.
7. **A reason is untrue.** `a/`, where `a` is a regular file, is rightly blocked, but as "its
   symbolic link leads nowhere". There's no link.

### For the owner to decide
These follow README.md or NOTES.md, or neither rules them out, but each did harm when I tried it.
- **A release that's still being written is installed.** A program had written half of a file in
  the release, and paused with it open and locked. The half replaced the manual, as `done`.
- **A symbolic link's old target is overwritten, though it isn't listed.** With current.pdf leading
  to pump-2026.pdf, and to pump-2027.pdf in the release, pump-2026.pdf got the 2027 manual.
- **A backup that's made of hard links, as by `cp -al`, is overwritten too.**
- **Some writers aren't seen, and their file is cleared.** That was so for a descriptor waiting in a
  socket, whose next write was lost, an io_uring's file whose name was removed, and a ring whose
  descriptor was closed. A writer that never sleeps, and keeps moving its descriptor among 15,000
  others, got "ready overwrite" in 10 of 60 plans, with no warning.
- **`done keep` can be said of a file that differs,** if it's written through a shared mapping
  during the last look (seen on tmpfs).
- **An exclusive lease on an up-to-date file holds back its group,** though the ticket says that a
  lock on a kept file doesn't. The tool can't read the file without breaking the lease.
- **With `--trust-positions`,** a reader that uses `pread` got half old and half new contents.
- **After a kill between two listed hard links,** running again leaves the group half done and
  blocked, if the release has only one of the names.
- **A file that's overwritten in place and then put back loses its capabilities,** and the output
  doesn't say so.

## 2027-01-09, second review, at c44f508
The code is the same as above, so those findings stand, and aren't repeated. Tried on the built
tool, as root with `--pid`, on ext4 and tmpfs: one batch's effect on another, a release that's
linked to the live files, folders and releases that change during a run, running again after a kill,
the tool updating itself, `nohup`, closed standard streams, a limit of 32 descriptors, extreme
dates, paths through /proc, and applying 60,000 files or hard links.

Nothing was wrong in 2,500 drawn updates of linked folders, links, odd names, owners, modes, readers
and writers, each checked against the files afterwards. Nor was the scan misled by odd descriptors,
locks, process names or a 10,000-byte path. Still not tried: scans without `--pid`, btrfs, overlays,
FUSE, containers, loop devices, full disks, power cuts and running as another user.

Each run below has `--from release --apply`, unless it's called a plan.

### Bugs, worst first
1. **The tool destroys new contents that it has just said are needed, and can change the release.**
   - Input: a release keeps last year's manual under a new name, made by `ln manual.pdf
     release/manual-2026.pdf`, and has the 2027 edition as release/manual.pdf. The update is
     `manual.pdf` and `+ manual-2026.pdf`, in no group.
   - Right: the 2026 edition survives. The tool knows that the second line's contents are in
     manual.pdf, and it's to be checked first, which is no use once they're gone.
   - Got: manual-2026.pdf is blocked, as "its new contents are in a file that the update changes",
     but manual.pdf is "done overwrite". It and both files in the release now have the 2027
     edition, and the 2026 one is nowhere. A symbolic link in the release does the same. When the
     blocked file was then applied by itself, it got the other file's contents, as `done`.
2. **Running again after a kill can leave a hard link corrupt, and say that it's still old.**
   - Input: a 300 MB file has an unlisted hard link. Kill the tool while it's writing that in place.
     Let a program open the file to read, and run the same command again, as README.md says to.
   - Right: the link ends up all old or all new, or the output says that it's neither.
   - Got: "done rename", exit 0, and "its hard links that aren't listed keep the old contents". The
     link had 393,216 new bytes, and the rest old. A third run says "done keep", so it stays that
     way. Its old contents are only in a working file, which README.md says is yours to remove.
3. **A file that many groups share can take minutes, and SIGTERM doesn't end that.**
   - Input: codes.db, of 300 MB, has the hard link shared.db, and the release has a copy under each
     name. List codes.db first, and then 500 groups that each have a tiny file and shared.db.
   - Right: under a second. With the line for codes.db moved to the end, the plan takes 0.4 s.
   - Got: the plan took 83 s. With `--apply`, it went on for 92 s after a SIGTERM, though NOTES.md
     says that Ctrl-C ends the comparing, and README.md treats the two alike.
4. **A change to the release during a run can go unnoticed, so a file that differs is kept.**
   - Input: a group has a 300 MB file, and then the hard links a and b, which are up to date with
     release/a and release/b. Rewrite release/b once the first working file appears.
   - Right: the batch fails, as it does if release/a is rewritten (NOTES.md, "Applying").
   - Got: b is "done keep", with exit 0, though it differs from release/b. If a and b are out of
     date, b is "done overwrite" with the earlier contents. So is an ordinary file whose new
     contents are rewritten after they're copied, while the rest of its batch is being copied.
5. **A working file is left behind without a word if its folder moves.**
   - Input: apply 300 MB to current/manual, where current is a symbolic link to v1. Once the working
     file appears, point current at v2. Renaming a plain folder does the same.
   - Right: it's blocked, and the working file is removed or named (NOTES.md, "Applying").
   - Got: it's blocked, but a hidden file of 300 MB stays in v1, and the output doesn't mention it.
6. **The tool clears its own running program for overwriting, and then can't update it.**
   - Input: the update lists the tool's own executable, which has an unlisted hard link.
   - Right: "done rename", since it's mapped (rule 1).
   - Got: "failed overwrite", "it's busy" and exit 4, each time. Without the link it's done.

### For the owner to decide
These follow README.md or NOTES.md, or neither rules them out, but each did harm when I tried it.
- **Whoever can make a symbolic link chooses what root writes or reveals.** A listed name was
  another user's link, in that user's folder, to root's file of mode 600, which was replaced. And
  another user's link in the release got a file of mode 600 copied into one that everyone can read.
  Both were `done`, and the output didn't mention a link.
- **Putting a batch back deletes what was saved meanwhile.** A note was appended to a file that had
  just been replaced, synced and closed. A later member failed, and the note was gone, unreported.
- **A private folder in the release becomes public.** One of mode 700 was created as 755, which let
  everyone read the file of mode 644 in it.
- **A list that's made by `ls` silently leaves files out.** `#12 ladder.pdf` was taken for a
  comment and `[draft]` for a heading. Both stayed old, with exit 0.
- **An update that's cut short applies part of a group,** with exit 0, even if its last line has no
  line break.
- **A replaced file silently loses its capabilities,** even if the release's file has them too, and
  its `chattr` flags, such as synchronous writes.
- **A kill during a write in place can lose a set-ID bit for good,** if the tool lacks CAP_FSETID.
  A file of mode 2755 was 755 after the second run, which said `done`.
- **A sparse file is filled in.** One of 2 GB, which took no room in the release, took 2 GB.
