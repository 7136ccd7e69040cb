// Works out where a show stands when its daemon starts again. Nothing here starts a command.
import io
import ./effects { Effects }
import ./failure { Failure }
import ./folder { Folder }
import ./keeper { Ending }
import ./performance { Event, Performance }

// Reconnects to the keepers that are still running, and adds an entry for each thing that happened
// while the daemon was down. They should be saved in one write.
pub fn catch_up(edit performance: Performance, folder: Folder, edit running: Effects) {
  var endings = List<(Size, Ending?)>()
  for place, slot in performance.show.slots {
    files = folder.files_of(slot)
    if slot.phase.is_live() and not running.reconnect(place, files) {
      endings.push((place, effects.saved_ending(files)))
    }
  }

  last = performance.entries.last() else panic("a performance has its opening")
  restart = performance.timebase.after_restart(last.at, last.wall)
  now = restart.timebase.now()
  performance.add_at(now, :restarted(restart))
  for (place, ending) in endings {
    performance.add_at(now, :step(keeper.end_step(place, ending, now)))
  }

  for place in performance.show.too_late(now, restart.is_gap_known) {
    performance.add_at(now, :step(:overdue(place)))
  }
}

// A take's files are only made once it's in the journal. So if they're there and its record isn't,
// the journal has been cut short or replaced, and carrying on from it would fire that cue again.
pub fn check_nothing_is_forgotten(performance: Performance, folder: Folder) {
  for slot in performance.show.slots {
    files = folder.files_of_next_take(slot)
    if io.exists(files.socket()) or io.exists(files.log()) or io.exists(files.ending()) {
      fail Failure { message: "the journal has lost its record of cue {slot.cue.name} firing" }
    }
  }
}
