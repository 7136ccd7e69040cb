// Who may call cues. Control belongs to one connection, and ends when that closes, so a process
// that gets a dead console's ID doesn't get its control too.
import net
import sockets
import unix

pub type ConsoleId = distinct Int

pub data Caller { id: ConsoleId, process: Int }

pub type Control { pub readonly holder: Caller? = none }

pub fn Control.new() -> Control { Control {} }

// While no console has control, a single command such as `standby go` is obeyed.
pub fn Control.obeys(self, id: ConsoleId) -> Bool {
  claim result == not (@holder is some(holder) and holder.id != id)

  (@holder?.id else id) == id
}

// Returns whether the caller has control now.
pub fn Control.grant(edit self, caller: Caller, is_takeover: Bool) -> Bool {
  claim result == (is_takeover or not (old @holder is some(holder) and holder.id != caller.id))
  claim @holder == if result { some(caller) } else { old @holder }

  if not is_takeover and not @obeys(caller.id) { return false }
  @holder = caller
  true
}

pub fn Control.release(edit self, id: ConsoleId) {
  // A watcher that leaves doesn't take her control with it.
  claim @holder == if old @holder is some(holder) and holder.id != id { some(holder) } else { none }

  if @holder?.id == id { @holder = none }
}

// The process at the other end, if the kernel says that it belongs to this user.
pub fn own_process(line: net.Conn) -> Int? {
  claim if result is some(process) {
    last Sockets.peer_credentials returned :known(peer)
      and last Process.user returned user
      and peer.user == user
      and peer.process == process
  }

  :known(peer) = Sockets.peer_credentials(line) else return none
  if peer.user == Process.user() { peer.process } else { none }
}

// Effects run as the same user, but they carry the daemon's mark, and mustn't call cues.
pub fn console_process(line: net.Conn) -> Int? {
  claim if result is not none {
    Descendants.caller returned :unmarked and own_process returned result
  }

  if Descendants.caller(line) is :unmarked { own_process(line) } else { none }
}
