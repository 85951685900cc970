import system { FakeDisk }

with Fs, Disk, FileInfo, FileControl = FakeDisk.new()

fn folder() -> io.Folder { io.Folder.open_or_create("home") }

// Commits "one" and "two", and returns the mark after each.
fn write_two() -> (Mark, Mark) {
  first = append(folder(), beginning, "one")
  (first, append(folder(), first, "two"))
}

test "a reader gets what was committed since its mark" {
  expect read_since(folder(), beginning).1 == beginning
  (first, second) = write_two()
  expect read_since(folder(), beginning).0 == "onetwo".bytes
  expect read_since(folder(), first).0 == "two".bytes
  expect read_since(folder(), first).1 == second
  expect read_since(folder(), second).0.is_empty()
}

test "an unfinished write is ignored, and then written over" {
  (_, second) = write_two()
  io.open_to_write("home/journal").add("a long torn record")
  expect read_since(folder(), beginning).0 == "onetwo".bytes
  _ = append(folder(), second, "three")
  expect io.read_text("home/journal") == "onetwothree"
}

test "a flipped bit or a lost end in either file is noticed" {
  _ = write_two()
  path: Path = "home/{each("journal", "commit")}"
  good = io.read(path)
  for at in 0..good.size {
    io.save(path, good[..at])
    expect read_since(folder(), beginning) fails Damaged {}
    for bit in 0..8 {
      var bad = copy good
      bad[at] ^= u8(1 << bit)
      io.save(path, bad)
      expect read_since(folder(), beginning) fails Damaged {}
    }
  }
}

test "a missing file is noticed" {
  _ = write_two()
  io.remove("home/{each("journal", "commit")}")
  expect read_since(folder(), beginning) fails Damaged {}
}

test "a log that was swapped for another since the last read is noticed" {
  (_, second) = write_two()
  io.remove_tree("home")
  _ = append(folder(), beginning, each("short", "a longer history"))
  expect read_since(folder(), second) fails Damaged {}
}

test "nothing is added to a log that was cut short since the last read" {
  (_, second) = write_two()
  io.save("home/journal", "one")
  expect append(folder(), second, "three") fails Damaged {}
}
