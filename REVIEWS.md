# Reviews

## 2027-01-09, at 67a7c6d
Tried on the built tool, as root with `--pid`, on ext4 and tmpfs: odd names, chains of symbolic
links, hard links, ACLs and set-ID bits, shared folders, dropped capabilities, piping the tool into
itself, kept files under each kind of writer and lock, one differing byte at each edge of a 1 MiB
chunk, a 5 GB file, a million lines, 64,000 mappings, two runs at once, and an error, a kill and a
SIGTERM at each file call of an update. No file that differed was kept, and no kept file was touched.
Not tried: btrfs, overlays, FUSE, containers, loop devices, power cuts and other users.

Below, "the server" is an idle process with 300 threads and 3,000 sockets, which uses no listed file.

### Bugs, worst first
1. **A program that opens a file during a slow look loses its writes, or crashes.**
   - Input: start a program, then the server, and run `--apply` on codes.db with both pids. 0.3 s
     after the working file appears, the program opens codes.db for appending, and waits.
   - Right: "blocked close first". README.md says that the unguarded moment is "up to a second, plus
     the time that the batch itself takes", and this batch is 4 bytes.
   - Got: the file was replaced 2.3 s after it was opened, with "done overwrite" and exit 0. What
     the program then appended was lost. With the tool stopped for 20 s in that look, as by Ctrl-Z,
     it was 23 s. When the program mapped the file instead, and it had an unlisted hard link, it was
     overwritten in place 2.5 s later and the program died of SIGBUS.
2. **Two runs at once can leave a group part new, and neither says so.**
   - Input: two updates list the same group of 30 existing files, one as f0 to f29 and the other in
     reverse. Start both with `--from release --apply` at once. Repeat in the same folder, writing
     the old contents back each time.
   - Right: the group is all old or all new, or the output says what's left (rule 10).
   - Got: in 90 of 400 tries both printed "0 done, 0 blocked, 30 failed", yet a file had its new
     contents and wasn't reported as left changed. In the tries that I looked at, the rest were old
     and no working file remained, so its old contents were gone. It also happens with 4 files, and
     with two releases. I never saw it with both lists in the same order.
3. **The tool can break a lease in the release, and so kill its holder, even without `--apply`.**
   - Input: a program holds exclusive leases on 150 files in the release, and keeps taking and
     dropping flocks on 20 others, as in the last case of test/races.py. Apply those 150 files. Or
     only make a plan, with each listed under two hard links that both have a file in the release.
   - Right: those files fail or are "check first", and the program isn't disturbed (rule 7).
   - Got: the program died of SIGIO in 5 of 10 runs of each kind.
4. **A replaced file can lose an extended attribute or its ACL, and still be `done`.**
   - Input: a file has a `security.foo` attribute, and the tool runs with no capabilities. Or, as
     full root, it has a `user.notes` of 3,900 bytes, in a folder whose default ACL names 30 users.
     Or setting the ACL on the working file fails with ENOSPC (injected by strace).
   - Right: it keeps them (NOTES.md, "Applying"), or its batch fails.
   - Got: "done overwrite" and exit 0, with the attribute or the ACL gone. A line on standard error
     says that "a saved file" has fewer, but not which. A set-group-ID file of mode 2660, whose ACL
     gave its group nothing, kept that mode without the ACL, so its group could now read and write.
5. **Root can't update some files in a folder of mode 1777, and is told to remove them.**
   - Input: in such a folder, a file that another user owns, or root's own file with two hard links.
   - Right: `done`, as the plan says "ready overwrite" and root has the permission. If the refusal
     is wanted, the plan should give it.
   - Got: "failed", "access is denied" and exit 4, and on standard error "Someone may have planted
     it. Remove it". An up-to-date file that's listed through another user's symbolic link there is
     "failed keep", as "it couldn't be saved to the disk", though nothing has to be done to it.
6. **Programs that use none of the files turn seconds into minutes.**
   - Applying 40 files of 20 MB takes 1.7 s, but 140 s if the server is examined. One plan for one
     file takes 26 s against a process with 1,000 threads and 5,000 sockets.
   - Applying 20,000 tiny files that are all kept takes 6 s, but 139 s while another program holds
     2,000 flocks on other files.
7. **A reason is untrue.** `a/`, where `a` is a regular file, is rightly blocked, but as "its
   symbolic link leads nowhere". There's no link.

### For the owner to decide
These follow README.md or NOTES.md, or neither rules them out, but each did harm when I tried it.
- **A release that's still being written is installed.** A program had written half of a file in
  the release, and paused with it open and locked. The half replaced the manual, as `done`.
- **A symbolic link's old target is overwritten, though it isn't listed.** With current.pdf leading
  to pump-2026.pdf, and to pump-2027.pdf in the release, pump-2026.pdf got the 2027 manual.
- **A backup that's made of hard links, as by `cp -al`, is overwritten too.**
- **Some writers aren't seen, and their file is cleared.** That was so for a descriptor waiting in a
  socket, whose next write was lost, an io_uring's file whose name was removed, and a ring whose
  descriptor was closed. A writer that never sleeps, and keeps moving its descriptor among 15,000
  others, got "ready overwrite" in 10 of 60 plans, with no warning.
- **`done keep` can be said of a file that differs,** if it's written through a shared mapping
  during the last look (seen on tmpfs).
- **An exclusive lease on an up-to-date file holds back its group,** though the ticket says that a
  lock on a kept file doesn't. The tool can't read the file without breaking the lease.
- **With `--trust-positions`,** a reader that uses `pread` got half old and half new contents.
- **After a kill between two listed hard links,** running again leaves the group half done and
  blocked, if the release has only one of the names.
- **A file that's overwritten in place and then put back loses its capabilities,** and the output
  doesn't say so.
