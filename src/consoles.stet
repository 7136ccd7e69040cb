// The daemon's side of the consoles. Nothing here waits for one, so a console that has frozen only
// falls behind.
import conns
import json
import net
import system
import ./control { Caller, ConsoleId, Control }
import ./performance { Entry }
import ./protocol { InControl, Request, Status, Update }

const max_request_bytes = 4096

type Attached {
  process: Int,
  unread: List<u8> = [],
  answered: Int = 0,
  refusal: Text? = none,
  entries_sent: Size = 0,
  status_sent: Status? = none,
  is_behind: Bool = false,  // It hasn't taken the last update yet.
}

pub type Consoles {
  listener: net.Conn,
  lines: conns.Conns<ConsoleId>,
  attached: Map<ConsoleId, Attached> = Map(),
  count: Int = 0,
  pub control: Control = Control.new(),
}

pub fn Consoles.listen(socket: Path) -> Consoles {
  limits = conns.Limits {
    max_unsent_bytes: 0,  // One update at a time.
    max_connections: system.no_limit,
    idle_timeout: forever,
    write_timeout: forever,
  }

  Consoles { listener: net.listen_at(socket), lines: conns.Conns<ConsoleId>.new(limits) }
}

// Waits until `take_requests` may have something. Canceling it loses nothing.
pub fn Consoles.wait(edit self) { @lines.wait_and_accept([@listener.id()]) }

pub fn Consoles.take_requests(edit self) -> List<(Caller, Request)> {
  claim never uses conns.Conns.add except [Consoles.admit]

  var requests = List<(Caller, Request)>()
  while @lines.next() is some(event) {
    match take event {
      :accepted(line, _) => @admit(line)
      :data(id, bytes) => @read(id, bytes, edit requests)
      :writable(id) => @attached[id].is_behind = false
      :read_closed(id) => @lines.abort(id)
      :closed(id, _) => {
        _ = @attached.swap_remove(id)
        @control.release(id)

        // Nobody is left to hear the answer, and a departed console mustn't be given control.
        requests.retain(((caller, request)) => caller.id != id or request is :call(_, _))
      }
    }
  }

  requests
}

fn Consoles.admit(edit self, take line: net.Conn) {
  claim before conns.Conns.add(_, _, _) { control.console_process returned some(_) }

  process = control.console_process(line) else return
  @count += 1
  id = ConsoleId(@count)
  if @lines.add(id, line) { @attached[id] = Attached { process } }
}

// A console that sends anything but requests is cut off.
fn Consoles.read(edit self, id: ConsoleId, bytes: [u8], edit requests: List<(Caller, Request)>) {
  caller = Caller { id, process: @attached[id].process }
  edit unread = @attached[id].unread
  for byte in bytes {
    if byte == '\n' {
      requests.push((caller, Request.parse(unread) else return @lines.abort(id)))
      unread.clear()
    } else if unread.size < max_request_bytes {
      unread.push(byte)
    } else {
      return @lines.abort(id)
    }
  }
}

pub fn Consoles.answer(edit self, id: ConsoleId, refusal: Text?) {
  edit console = @attached.get(id) else return

  // A refusal that it hasn't been sent yet isn't wiped out by the answer to another call.
  if refusal is not none or console.status_sent?.answered == console.answered {
    console.refusal = refusal
  }

  console.answered += 1
}

// Sends each console whatever it hasn't heard yet.
pub fn Consoles.publish(
  edit self,
  entries: [Entry],
  journal_trouble: Text?,
  starting: Size?,
  unheeded: [Size],
) {
  for id, edit console in @attached {
    in_control: InControl = match @control.holder {
      none => :nobody
      some(holder) => if holder.id == id { :you } else { :process(holder.process) }
    }

    status = Status {
      in_control,
      answered: console.answered,
      refusal: console.refusal,
      journal_trouble,
      starting,
      unheeded,
    }

    is_current = console.entries_sent == entries.size and console.status_sent == status
    if is_current or console.is_behind { continue }
    update = Update { entries: copy entries[console.entries_sent..], status }
    if @lines.send(id, "{json.encode(update)}\n") is :queued {
      (console.entries_sent, console.status_sent) = (entries.size, status)
    } else {
      console.is_behind = true
    }
  }
}
