// An append-only log in a home's folder. The file `journal` has the bytes, and the file `commit`
// says how many of them count and what their checksum is. `commit` is replaced atomically, after
// the new bytes are on disk. So whatever a crash leaves past that mark can be dropped, and anything
// wrong before it is damage, which is never mistaken for an unfinished write.
//
// The journal usually grows in place. But if it's a hard link, which another home may share, a save
// replaces it atomically with a longer copy. Either way, its committed bytes stay the same.
import bytes { Bytes }
import crc
import file_changes { PendingFile, SaveOptions }
import file_details
import io
import system { OpenFile }

pub data Mark { size: Size, checksum: u64 }

Mark is Bytes { is_saved = true }

pub const beginning = Mark { size: 0, checksum: 0 }

fn Mark.after(self, added: [u8]) -> Mark {
  Mark { size: @size + added.size, checksum: crc.crc64(@checksum, added) }
}

pub data Damaged {}

// Handles an error from a file that has to be there, so that its absence is damage.
fn missing_is_damage(error: io.Error) -> never {
  if error.reason is :missing { fail Damaged {} }
  fail error
}

// Returns the bytes that were committed after `since`, and the mark where they end. It needs no
// lock, since committed bytes never change. A folder with no log reads as an empty one.
pub fn read_since(folder: io.Folder, since: Mark) -> (List<u8>, Mark) {
  // Nothing new is passed on that a power cut could still take back.
  claim if succeeds and result.1 != since {
    after read_mark(_) returned _ { io.Folder.sync returned _ }
  }

  mark = read_mark(folder)
  if mark == since { return ([], mark) }
  if mark.size <= since.size { fail Damaged {} }

  file = open_journal(folder)
  added = file.read_exact(since.size, mark.size - since.size) else fail Damaged {}
  if crc.crc64(since.checksum, added) != mark.checksum { fail Damaged {} }

  // The writer may not have synced the folder since it replaced `commit`, and may never do so.
  folder.sync()
  (added, mark)
}

fn read_mark(folder: io.Folder) -> Mark {
  // `start_log` makes `commit` first, so looking in this order can't race with the first append.
  has_journal = folder.exists("journal")
  saved = folder.read("commit") catch error {
    if error.reason is :missing and not has_journal { return beginning }
    missing_is_damage(error)
  }

  bytes.try_decode<Mark>(saved) else fail Damaged {}
}

// What the files have to hold for a save to go on: the mark that's in `commit`, and the bytes that
// the journal starts with. The two only differ once the new bytes have been written.
data Expected { commit: Mark, journal: Mark }

fn unchanged_since(end: Mark) -> Expected { Expected { commit: end, journal: end } }

// Commits the bytes, all or none. The caller has to have held the folder's lock since it read
// `end`. Other programs ignore that lock, so the files are checked again before each is changed.
pub fn append(folder: io.Folder, end: Mark, added: [u8]) -> Mark {
  // Nothing is reached by its path, which may lead to another home by now.
  claim never uses files except [
    files.read,
    io.Folder.open_to_write,
    io.Folder.sync,
    io.File.resize,
    io.File.write_at,
    io.File.sync,
    file_changes.with_uncommitted_file_in,
    OpenFile.write_at,
    OpenFile.sync,
    PendingFile.commit_unsynced,
  ]

  // `commit` is never replaced while the journal has bytes that haven't been synced.
  claim before PendingFile.commit_unsynced(_) {
    after io.File.write_at(_, _, _) returned _ { io.File.sync returned _ }
  }

  if end == beginning { start_log(folder) }

  write_journal(folder, end, added) catch io.Error(error) { missing_is_damage(error) }
  new_end = end.after(added)
  replace_file(folder, "commit", bytes.encode(new_end), Expected { commit: end, journal: new_end })
  new_end
}

// Makes a `commit` that counts no bytes, before there's a journal. So a crash in the first save
// never leaves a journal by itself, and one that's found by itself has lost its `commit`.
fn start_log(folder: io.Folder) {
  replace_file(folder, "commit", bytes.encode(beginning), unchanged_since(beginning))
}

// Puts the bytes on disk after `end`, in place of anything that an unfinished save left there.
fn write_journal(folder: io.Folder, end: Mark, added: [u8]) {
  file = folder.open_to_write("journal", create: end == beginning)
  if file_details.metadata_of(file).links > 1 {
    write_own_copy(folder, file, end, added)
  } else {
    write_in_place(folder, file, end, added)
  }
}

fn write_in_place(folder: io.Folder, file: io.File, end: Mark, added: [u8]) {
  require_intact(folder, unchanged_since(end))
  if file.size() > end.size { file.resize(end.size) }
  file.write_at(end.size, added)
  file.sync()
}

// The file's other name may be another home's, as after `cp -al`, so it's left as it is.
fn write_own_copy(folder: io.Folder, linked: io.File, end: Mark, added: [u8]) {
  kept = linked.read_exact(0, end.size) else fail Damaged {}
  replace_file(folder, "journal", kept + added, unchanged_since(end))
}

// Like `Folder.save`, but checks the log between the sync, which can be slow, and the rename.
fn replace_file(folder: io.Folder, name: Str, contents: [u8], expected: Expected) {
  // The new file is synced before it gets its name, and the name is synced after that.
  claim before PendingFile.commit_unsynced(_) {
    after OpenFile.write_at(_, _, _) returned _ { OpenFile.sync returned _ }
  }

  claim if succeeds {
    after PendingFile.commit_unsynced(_) returned _ { io.Folder.sync returned _ }
  }

  file_changes.with_uncommitted_file_in(folder, name, SaveOptions { mode: 0o666 }, pending => {
    pending.file.write_at(0, contents) catch reason { fail folder.error(name, reason) }
    pending.file.sync() catch reason { fail folder.error(name, reason) }
    require_intact(folder, expected)
    pending.commit_unsynced()
  })

  folder.sync()
}

fn require_intact(folder: io.Folder, expected: Expected) {
  if not has_bytes_of(folder, expected.journal) or read_mark(folder) != expected.commit {
    fail Damaged {}
  }
}

const piece_size = 64 * 1024

// Reads all of them, since damage needn't change a file's size or time.
fn has_bytes_of(folder: io.Folder, mark: Mark) -> Bool {
  if mark == beginning { return true }

  file = open_journal(folder)
  var found = beginning
  while found.size < mark.size {
    piece = file.read_exact(found.size, min(mark.size - found.size, piece_size)) else return false
    found = found.after(piece)
  }

  found == mark
}

fn open_journal(folder: io.Folder) -> io.File {
  folder.open("journal") catch error { missing_is_damage(error) }
}
