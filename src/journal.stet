// An append-only log in a home's folder. The file `journal` has the bytes, and the file `commit`
// says how many of them count and what their checksum is. `commit` is replaced atomically, after
// the new bytes are on disk. So whatever a crash leaves past that mark can be dropped, and anything
// wrong before it is damage, which is never mistaken for an unfinished write.
import bytes { Bytes }
import crc
import io

pub data Mark { size: Size, checksum: u64 }

Mark is Bytes { is_saved = true }

pub const beginning = Mark { size: 0, checksum: 0 }

pub data Damaged {}

// Returns the bytes that were committed after `since`, and the mark where they end. It needs no
// lock, since committed bytes never change. A folder with no log reads as an empty one.
pub fn read_since(folder: io.Folder, since: Mark) -> (List<u8>, Mark) {
  // Nothing new is passed on that a power cut could still take back.
  claim if succeeds and result.1 != since {
    after read_mark(_) returned _ { io.Folder.sync returned _ }
  }

  mark = read_mark(folder)
  if mark == since { return ([], mark) }
  if mark.size <= since.size { fail Damaged {} }

  file = folder.open("journal") catch io.Error { reason: :missing, .. } { fail Damaged {} }
  added = file.read_exact(since.size, mark.size - since.size) else fail Damaged {}
  if crc.crc64(since.checksum, added) != mark.checksum { fail Damaged {} }

  // The writer may not have synced the folder since it replaced `commit`, and may never do so.
  folder.sync()
  (added, mark)
}

fn read_mark(folder: io.Folder) -> Mark {
  // `commit` is made before `journal`, so looking in this order can't race with the first append.
  has_journal = folder.exists("journal")
  saved = folder.read("commit") catch io.Error { reason: :missing, .. } {
    if has_journal { fail Damaged {} }
    return beginning
  }

  bytes.try_decode<Mark>(saved) else fail Damaged {}
}

// Commits the bytes, all or none. The caller has to have held the folder's lock since it read
// `end`.
pub fn append(folder: io.Folder, end: Mark, added: [u8]) -> Mark {
  // Nothing is reached by its path, which may lead to another home by now.
  claim never uses files except [
    io.Folder.save,
    io.Folder.open_to_write,
    io.File.size,
    io.File.resize,
    io.File.write_at,
    io.File.sync,
  ]

  // `commit` is never replaced while the journal has bytes that haven't been synced.
  claim before io.Folder.save(_, _, _, _, is_durable) {
    is_durable and after io.File.write_at(_, _, _) returned _ { io.File.sync returned _ }
  }

  if end == beginning { folder.save("commit", bytes.encode(beginning)) }

  file = folder.open_to_write("journal", create: end == beginning)
  size = file.size()
  if size < end.size { fail Damaged {} }
  if size > end.size { file.resize(end.size) }
  file.write_at(end.size, added)
  file.sync()

  mark = Mark { size: end.size + added.size, checksum: crc.crc64(end.checksum, added) }
  folder.save("commit", bytes.encode(mark))
  mark
}
