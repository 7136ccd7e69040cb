// The journal on disk. Each write is one line: a CRC-32 in hex, a space, and a JSON list of
// entries. So a crash leaves either all of a write or a torn last line, which was never acted on.
import crc
import io
import json
import ./failure { Failure }
import ./performance { Entry }

pub type Journal {
  file: io.Appender,
  size: Size,               // of the whole lines
  is_torn: Bool,            // whether anything may follow them
  is_synced: Bool = false,  // whether they're known to be on the disk
}

// `size` counts the bytes that hold the entries, and leaves out a torn end.
pub data Contents { entries: List<Entry>, size: Size }

fn checksum(body: [u8]) -> Text { crc.crc32(0, body).hex(8) }

fn encode(entries: [Entry]) -> Text {
  body = json.encode(entries)
  "{checksum(body)} {body}\n"
}

fn decode(bytes: [u8]) -> Contents fails Failure {
  var contents = Contents { entries: [], size: 0 }, rest = bytes, number = 0
  var first_bad: Int? = none
  while rest.cut('\n') is (line, some(after)) {
    rest = after
    number += 1
    if line.cut(' ') is (sum, some(body)) and sum == checksum(body).bytes {
      // Only the last write can be torn. To skip an earlier one might be to forget a firing.
      if first_bad is some(bad) {
        fail Failure { message: "line {bad} of the journal is damaged" }
      }

      contents.entries.append(json.decode_saved<List<Entry>>(body) catch e {
        fail Failure { message: "line {number} of the journal isn't understood: {e}" }
      })

      contents.size = bytes.size - rest.size
    } else {
      first_bad = first_bad else number
    }
  }

  contents
}

// Reads a journal that a daemon may be writing.
pub fn read(path: Path) -> List<Entry> { decode(io.read(path)).entries }

// Opens a journal to add to, or creates it, and returns the entries that it has.
pub fn open(path: Path) -> (Journal, List<Entry>) {
  file = io.open_appender(path, wait: 0s)
  Contents { entries, size } = decode(file.file.read_all())
  is_torn = size < file.size
  (Journal { file, size, is_torn }, entries)
}

// The entries are on the disk when this returns. After a failure, it can be called again.
pub fn Journal.append(edit self, entries: [Entry]) fails io.Error {
  claim if succeeds {
    io.Appender.add(_, encode(entries).bytes) returned _
      and after io.Appender.add(_, _) returned _ { io.Appender.sync returned _ }
  }

  if @is_torn { @file.cut_to(@size) }
  @is_torn = true

  // The last daemon may have died before it synced its last line. If another were added to that, a
  // power cut could tear the earlier one.
  if not @is_synced {
    @file.sync()
    @is_synced = true
  }

  @file.add(encode(entries))
  @file.sync()
  (@size, @is_torn) = (@file.size, false)
}
