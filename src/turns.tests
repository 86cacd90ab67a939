import system { FakeDisk }

with Fs, Disk, FileInfo, FileControl = FakeDisk.new()

// Gives up after a few tries.
fn turn_with(inodes: [Int]) -> Turn? {
  var tries_left = 3
  wait_for(Set.of(inodes.map(inode => FileId { device: 1, inode })), () => {
    tries_left -= 1
    tries_left < 0
  })
}

test "runs that share a file take turns" (first: List<Int>, second: List<Int>, common: Int) {
  turn = turn_with(first + [common])
  expect turn is not none and turn_with(second + [common]) is none
  _ = take turn
  expect turn_with(second + [common]) is not none
}

test "small updates that share no file don't wait for each other" {
  (evens, odds) = (List.filled_by(255, at => 2 * at), List.filled_by(255, at => 2 * at + 1))
  turn = turn_with(evens)
  expect turn is not none and turn_with(odds) is not none
}

test "a large update covers each of its files with few locks" {
  inodes = List.filled_by(each(256, 257, 1000), at => 7 * at - 300)
  turn = turn_with(inodes)
  expect turn is not none and Disk.lock.calls.size <= max_locks
  expect inodes.all(inode => turn_with([inode]) is none)
}

test "there's no turn if the locks don't work" {
  if each(true, false) {
    Disk.lock.answer_next(:failed(:unsupported))
  } else {
    Disk.is_locked.answer_next(:failed(:unsupported))
  }

  expect turn_with([5]) fails io.Error { reason: :unsupported, .. }
}
