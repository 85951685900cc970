// An append-only log in a home's folder. The file `journal` has the bytes, and the file `commit`
// says how many of them count and what their checksum is. `commit` is replaced atomically, after
// the new bytes are on disk. So whatever a crash leaves past that mark can be dropped, and anything
// wrong before it is damage, which is never mistaken for an unfinished write.
import bytes { Bytes }
import crc
import file_changes { PendingFile, SaveOptions }
import file_details
import io
import system { OpenFile }

pub data Mark { size: Size, checksum: u64 }

Mark is Bytes { is_saved = true }

pub const beginning = Mark { size: 0, checksum: 0 }

fn Mark.after(self, added: [u8]) -> Mark {
  Mark { size: @size + added.size, checksum: crc.crc64(@checksum, added) }
}

pub data Damaged {}

// Returns the bytes that were committed after `since`, and the mark where they end. It needs no
// lock, since committed bytes never change. A folder with no log reads as an empty one.
pub fn read_since(folder: io.Folder, since: Mark) -> (List<u8>, Mark) {
  // Nothing new is passed on that a power cut could still take back.
  claim if succeeds and result.1 != since {
    after read_mark(_) returned _ { io.Folder.sync returned _ }
  }

  mark = read_mark(folder)
  if mark == since { return ([], mark) }
  if mark.size <= since.size { fail Damaged {} }

  file = open_journal(folder)
  added = file.read_exact(since.size, mark.size - since.size) else fail Damaged {}
  if crc.crc64(since.checksum, added) != mark.checksum { fail Damaged {} }

  // The writer may not have synced the folder since it replaced `commit`, and may never do so.
  folder.sync()
  (added, mark)
}

fn read_mark(folder: io.Folder) -> Mark {
  // `commit` is made before `journal`, so looking in this order can't race with the first append.
  has_journal = folder.exists("journal")
  saved = folder.read("commit") catch io.Error { reason: :missing, .. } {
    if has_journal { fail Damaged {} }
    return beginning
  }

  bytes.try_decode<Mark>(saved) else fail Damaged {}
}

// Commits the bytes, all or none. The caller has to have held the folder's lock since it read
// `end`. Other programs ignore that lock, so the files are checked again before each is changed.
pub fn append(folder: io.Folder, end: Mark, added: [u8]) -> Mark {
  // Nothing is reached by its path, which may lead to another home by now.
  claim never uses files except [
    files.read,
    io.Folder.open_to_write,
    io.Folder.sync,
    io.File.resize,
    io.File.write_at,
    io.File.sync,
    file_changes.with_uncommitted_file_in,
    OpenFile.write_at,
    OpenFile.sync,
    PendingFile.commit_unsynced,
  ]

  // `commit` is never replaced while the journal has bytes that haven't been synced.
  claim before PendingFile.commit_unsynced(_) {
    after io.File.write_at(_, _, _) returned _ { io.File.sync returned _ }
  }

  if end == beginning {
    replace_file(folder, "commit", bytes.encode(beginning), end, end)
  }

  write_journal(folder, end, added) catch io.Error { reason: :missing, .. } { fail Damaged {} }
  mark = end.after(added)
  replace_file(folder, "commit", bytes.encode(mark), end, mark)
  mark
}

fn write_journal(folder: io.Folder, end: Mark, added: [u8]) {
  file = folder.open_to_write("journal", create: end == beginning)

  // Another name may be another home's, as after `cp -al`, so this one gets a file of its own.
  if file_details.metadata_of(file).links > 1 {
    kept = file.read_exact(0, end.size) else fail Damaged {}
    replace_file(folder, "journal", kept + added, end, end)
    return
  }

  require_intact(folder, end, end)
  if file.size() > end.size { file.resize(end.size) }
  file.write_at(end.size, added)
  file.sync()
}

// Like `Folder.save`, but checks the log between the sync, which can be slow, and the rename.
fn replace_file(folder: io.Folder, name: Str, contents: [u8], committed: Mark, written: Mark) {
  // The new file is synced before it gets its name, and the name is synced after that.
  claim before PendingFile.commit_unsynced(_) {
    after OpenFile.write_at(_, _, _) returned _ { OpenFile.sync returned _ }
  }

  claim if succeeds {
    after PendingFile.commit_unsynced(_) returned _ { io.Folder.sync returned _ }
  }

  file_changes.with_uncommitted_file_in(folder, name, SaveOptions { mode: 0o666 }, pending => {
    pending.file.write_at(0, contents) catch reason { fail folder.error(name, reason) }
    pending.file.sync() catch reason { fail folder.error(name, reason) }
    require_intact(folder, committed, written)
    pending.commit_unsynced()
  })

  folder.sync()
}

// Fails unless `commit` holds the first mark, and the journal has the bytes that the second counts.
fn require_intact(folder: io.Folder, committed: Mark, written: Mark) {
  if not has_bytes_of(folder, written) or read_mark(folder) != committed { fail Damaged {} }
}

const piece_size = 64 * 1024

// Reads all of them, since damage needn't change a file's size or time.
fn has_bytes_of(folder: io.Folder, mark: Mark) -> Bool {
  if mark == beginning { return true }

  file = open_journal(folder)
  var found = beginning
  while found.size < mark.size {
    piece = file.read_exact(found.size, min(mark.size - found.size, piece_size)) else return false
    found = found.after(piece)
  }

  found == mark
}

fn open_journal(folder: io.Folder) -> io.File {
  folder.open("journal") catch io.Error { reason: :missing, .. } { fail Damaged {} }
}
