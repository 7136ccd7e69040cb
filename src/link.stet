// A console's connection to the daemon. It replays the entries that it's sent, and so has its own
// copy of the performance.
import json
import net
import streams
import system
import tasks
import ./control
import ./failure { Failure }
import ./folder { Folder }
import ./guard { Given }
import ./performance { Performance }
import ./protocol { Call, Request, Status, Update }

const patience = 10s

pub type Link {
  line: net.Conn,
  updates: streams.LineReader,
  pub readonly performance: Performance,
  pub readonly status: Status,
  sent: Int = 0,
}

// A connection whose first update is still to come.
pub type Dialed { line: net.Conn, updates: streams.LineReader }

pub fn dial(folder: Folder) -> Dialed fails Failure {
  line = net.connect_at(folder.socket()) catch e {
    fail Failure { message: "no daemon is running in {folder.path.display()} ({e})" }
  }

  if control.own_process(line) is none {
    fail Failure { message: "the daemon in {folder.path.display()} isn't yours" }
  }

  Dialed { line, updates: streams.LineReader.new(system.no_limit) }
}

// Canceling it loses nothing.
pub fn Dialed.first_update(edit self) -> Update fails Failure { next_update(@line, edit @updates) }

pub fn Link.new(take dialed: Dialed, first: Update) -> Link fails Failure {
  Dialed { line, updates } = take dialed
  Link { line, updates, performance: Performance.replay(first.entries), status: first.status }
}

pub fn Link.connect(folder: Folder) -> Link fails Failure {
  tasks.limit_waits(patience, () => {
    var dialed = dial(folder)
    first = dialed.first_update()
    Link.new(dialed, first)
  })
}

fn next_update(line: net.Conn, edit updates: streams.LineReader) -> Update fails Failure {
  has_line = line.next_line(edit updates) catch e {
    fail Failure { message: "the daemon didn't answer: {e}" }
  }

  if not has_line {
    fail Failure { message: "the daemon has ended, or doesn't serve this process" }
  }

  json.decode<Update>(updates.line()) catch e {
    fail Failure { message: "the daemon isn't understood: {e}" }
  }
}

// Waits for the next update. Canceling it loses nothing.
pub fn Link.receive(edit self) fails Failure {
  update = next_update(@line, edit @updates)
  for entry in update.entries { @performance.add(entry) }
  @status = update.status
}

pub fn Link.send(edit self, request: Request) fails Failure {
  tasks.limit_waits(patience, () => @line.add(request.line())) catch e {
    fail Failure { message: "the daemon can't be reached: {e}" }
  }

  @sent += 1
}

pub fn Link.is_answered(self) -> Bool { @status.answered == @sent }

// A call that she gave when the machine's uptime was this, which may be well before it's sent.
pub fn Link.stamped(self, call: Call, uptime: Duration) -> Request {
  :call(call, Given.exactly(@performance.timebase.at(uptime)))
}

// Sends a request, and fails unless the daemon carries it out.
pub fn Link.ask(edit self, request: Request) fails Failure {
  @send(request)
  tasks.limit_waits(patience, () => while not @is_answered() { @receive() }) catch e {
    fail Failure { message: "{e}, so check whether the call took effect" }
  }

  if @status.refusal is some(refusal) { fail Failure { message: "refused: {refusal}" } }
}
