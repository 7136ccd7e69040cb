// Aborts everything when there's no daemon to do it. Nothing here reads or writes the journal.
import io
import tasks
import ./effects
import ./folder { Folder, TakeFiles }
import ./news
import ./reminders

// A keeper's socket takes the abort at once, even if the keeper is frozen, until its queue is full.
const patience = 1s

// The names of the cues that were told to stop, and whatever couldn't be done.
pub data Rescue { told: List<Text> = [], problems: List<Text> = [] }

// Returns none if a daemon has the folder. One problem doesn't keep it from doing the rest.
pub fn abort_everything(folder: Folder) -> Rescue? {
  // It never goes behind the back of a daemon, and so of the console that has control.
  claim before tell_to_stop(_) { io.lock returned _ }

  // This keeps a daemon from starting until there's a reminder for it to find.
  _lock = io.lock("{folder.path}/", 0s, shared: true) catch io.Error { reason: :busy, .. } {
    return none
  }

  var rescue = Rescue {}
  reminders.remind_of_abort(folder) catch e {
    rescue.problems.push("the next daemon won't know of this abort, so countdowns may fire: {e}")
  }

  for (cue, files) in folder.takes().with_sockets() {
    was_running = tasks.limit_waits(patience, () => tell_to_stop(files)) catch e {
      rescue.problems.push("cue {cue} couldn't be told to stop: {e}")
      continue
    }

    if was_running { rescue.told.push(cue) }
  }

  rescue
}

// Returns false if the keeper is gone.
fn tell_to_stop(files: TakeFiles) -> Bool {
  line = effects.connect(files) else return false

  // A keeper only hangs up when it has ended.
  line.add(news.stop_request) catch e {
    if tasks.is_canceled() { fail e } else { return false }
  }

  true
}
