// The journal on disk. Each write is one line: a CRC-32 in hex, a space, and a JSON list of
// entries. So a crash leaves either all of a write or a torn last line, which was never acted on.
import cores
import crc
import io
import json
import system
import ./failure { Failure }
import ./performance { Entry }

pub type Journal {
  path: Path,
  found: List<u8>,            // the whole lines that it had when it was opened
  file: io.Appender? = none,  // none until those have been saved afresh
  size: Size,                 // of the whole lines
  is_torn: Bool = false,      // whether anything may follow them
}

// `size` counts the bytes that hold the entries, and leaves out a torn end.
pub data Contents { entries: List<Entry>, size: Size }

fn checksum(body: [u8]) -> Text { crc.crc32(0, body).hex(8) }

fn encode(entries: [Entry]) -> Text {
  body = json.encode(entries)
  "{checksum(body)} {body}\n"
}

fn decode(bytes: [u8]) -> Contents fails Failure {
  var entries = List<Entry>(), rest = bytes, number = 1
  while rest.cut('\n') is (line, some(after))
      and line.cut(' ') is (sum, some(body))
      and sum == checksum(body).bytes {
    entries.append(json.decode_saved<List<Entry>>(body) catch e {
      fail Failure { message: "line {number} of the journal isn't understood: {e}" }
    })

    rest = after
    number += 1
  }

  // Only the last write can be torn. To skip an earlier one might be to forget a firing.
  if has_later_write(rest) {
    fail Failure { message: "line {number} of the journal is damaged" }
  }

  Contents { entries, size: bytes.size - rest.size }
}

// Whether a second write begins in these bytes, even if it's damaged or the newline before it is.
// JSON escapes quotes and newlines, so the way that a write begins can't occur inside one.
fn has_later_write(bytes: [u8]) -> Bool {
  after_checksum = bytes.slice("00000000 ".size, bytes.size) else return false
  after_checksum.contains(` [{"at":`) or after_checksum.contains(" []\n")
}

// Reads a journal that a daemon may be writing.
pub fn read(path: Path) -> List<Entry> { decode(io.read(path)).entries }

// Opens a journal to add to, and returns the entries that it has. Its first write creates it.
pub fn open(path: Path) -> (Journal, List<Entry>) {
  bytes = io.read(path) catch io.Error { reason: :missing, .. } { List<u8>() }
  Contents { entries, size } = decode(bytes)
  (Journal { path, found: copy bytes[..size], size }, entries)
}

// The entries are on the disk when this returns. After a failure, it can be called again.
pub fn Journal.append(edit self, entries: [Entry]) fails io.Error {
  claim if succeeds {
    io.Appender.add(_, encode(entries).bytes) returned _
      and after io.Appender.add(_, _) returned _ { io.Appender.sync returned _ }
  }

  // The last daemon may have died before it synced its last line, or just after that failed. Such a
  // line reads back, but only a new copy is sure to put it on the disk.
  if @file is none {
    io.save_private(@path, @found)
    @file = io.open_appender(@path, wait: 0s)
  }

  edit file = @file else panic("it has just been opened")
  if @is_torn { file.cut_to(@size) }
  @is_torn = true
  file.add(encode(entries))
  file.sync()
  (@size, @is_torn) = (file.size, false)
}

// Where the daemon's journal is kept between writes, since `cores.without_blocking` can't edit a
// variable.
pub locked port Shelf = Shelved { take_down, put_back }

pub type Shelved { journal: Journal? }

pub fn shelve(take journal: Journal) -> Shelved { Shelved { journal } }

fn Shelved.take_down(edit self) -> Journal? { @journal.take() }
fn Shelved.put_back(edit self, take journal: Journal) { @journal = journal }

// Appends to the journal that's on the shelf. Other tasks run meanwhile, even if the disk hangs.
// Returns why it failed, if it did.
pub fn append_shelved(entries: [Entry]) -> system.FsError? {
  cores.without_blocking(() => {
    var journal = Shelf.take_down() else panic("there's one write at a time")
    failure: system.FsError? = {
      journal.append(entries)
      none
    } catch e {
      e.reason
    }

    Shelf.put_back(journal)
    failure
  }) catch _ {
    :canceled
  }
}
