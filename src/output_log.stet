// Saves the beginning of what an effect prints, and reads the rest only to throw it away. So an
// effect that floods its output is never blocked, and can't fill the journal's disk.
import exec
import io
import net
import tasks

const max_kept_bytes = 1 << 20
const chunk_bytes = 1 << 16

// The file is none once it's full or can't be written. The effect matters more than its log.
pub type OutputLog { file: io.File?, room: Size = max_kept_bytes }

pub fn OutputLog.open(path: Path) -> OutputLog {
  OutputLog { file: io.open_to_write(path, durable: false) catch _ { none } }
}

fn OutputLog.add(edit self, bytes: [u8]) {
  file = @file else return
  kept = bytes.first_items(@room)
  @room -= kept.size
  is_cut = kept.size < bytes.size
  {
    file.add(kept)
    if is_cut {
      file.add("\n[standby: the rest of the output was dropped]\n")
    }
  } catch _ {
    @file = none
    return
  }

  if is_cut { @file = none }
}

// Records the child's output while `watch` runs, which has to see the child to its end.
pub fn OutputLog.record_while<R>(edit self, child: exec.Child, watch: fn() -> R) -> R {
  output = Exec.stream(child, :output) else panic("the output is a pipe")
  result = tasks.cancel_when_with(edit self, watch, (edit log) => {
    log.read_to_end(output)
    _ = tasks.sleep(forever)  // An effect may close its output and run on.
  })

  // What's left in the pipe is there already, unless a process that couldn't be killed holds it.
  tasks.limit_waits(100ms, () => @read_to_end(output))
  result
}

fn OutputLog.read_to_end(edit self, output: net.ConnId) {
  var chunk = List<u8>()
  while Net.read(output, edit chunk, chunk_bytes) is :ok(_) {
    @add(chunk)
    chunk.clear()

    // In a flood the read never waits, so this is what lets an abort be heard.
    _ = tasks.yield_now()
  }
}
