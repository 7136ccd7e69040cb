// Saves the beginning of what an effect prints, and reads the rest only to throw it away. So an
// effect that floods its output is never blocked, and can't fill the journal's disk.
// Another thread does the saving, so a disk that hangs doesn't keep an abort from being heard.
import cores
import exec
import io
import net
import tasks
import ./folder { TakeFiles }

const max_kept_bytes = 1 << 20
const chunk_bytes = 1 << 16

// `start` is where this keeper's output begins in the file.
type Opened { file: io.File, start: Size }

pub type OutputLog {
  files: TakeFiles,
  opened: Opened? = none,
  kept: List<u8> = [],
  saved: Size = 0,           // how much of that is in the file
  has_failed: Bool = false,  // The effect matters more than its log.
}

pub fn OutputLog.new(files: TakeFiles) -> OutputLog { OutputLog { files } }

fn OutputLog.add(edit self, bytes: [u8]) {
  room = Size.of(max_kept_bytes - @kept.size) else return
  @kept.extend(bytes.first_items(room))
  if bytes.size > room {
    @kept.extend("\n[standby: the rest of the output was dropped]\n")
  }
}

// Saves what's still owed. Canceling it loses nothing.
pub fn OutputLog.save(edit self) {
  if @has_failed { return }
  @write_owed() catch e { @has_failed = e is io.Error(_) }
}

fn OutputLog.write_owed(edit self) {
  if @opened is none {
    @opened = cores.without_blocking(() => {
      file = @files.open_log()
      Opened { start: file.size(), file }
    })
  }

  if @opened is some(opened) and @saved < @kept.size {
    cores.without_blocking(() => opened.file.write_at(opened.start + @saved, @kept[@saved..]))
    @saved = @kept.size
  }
}

// Records the child's output while `watch` runs, which has to see the child to its end.
pub fn OutputLog.record_while<R>(edit self, child: exec.Child, watch: fn() -> R) -> R {
  output = Exec.stream(child, :output) else panic("the output is a pipe")
  result = tasks.cancel_when_with(edit self, watch, (edit log) => {
    log.save()
    while log.read_more(output) { log.save() }
    _ = tasks.sleep(forever)  // An effect may close its output and run on.
  })

  // What's left in the pipe is there already, unless a process that couldn't be killed holds it.
  tasks.limit_waits(100ms, () => while @read_more(output) {})
  tasks.limit_waits(100ms, () => @save())
  result
}

// Returns false at the end of the output, or if the wait was canceled.
fn OutputLog.read_more(edit self, output: net.ConnId) -> Bool {
  var chunk = List<u8>()
  if Net.read(output, edit chunk, chunk_bytes) is not :ok(_) { return false }
  @add(chunk)

  // In a flood the read never waits, so this is what lets an abort be heard.
  _ = tasks.yield_now()
  true
}
