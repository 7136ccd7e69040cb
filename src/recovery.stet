// Works out where a show stands when its daemon starts again. Nothing here starts a command.
import ./effects { Effects }
import ./failure { Failure }
import ./folder { Takes }
import ./news { Ending }
import ./performance { Performance }
import ./show { Show, Slot }
import ./timebase { Restart }

pub fn restart_of(performance: Performance) -> Restart {
  last = performance.entries.last() else panic("a performance has its opening")
  performance.timebase.after_restart(last.at, last.wall)
}

// Reconnects to the keepers that are still running, and adds an entry for each thing that happened
// while the daemon was down. They should be saved in one write.
pub fn catch_up(
  edit performance: Performance,
  restart: Restart,
  takes: Takes,
  edit running: Effects,
) {
  // No countdown is left that's later than its allowance, as of the restart that's recorded.
  claim if succeeds {
    performance.entries.get(old performance.entries.size) is some(entry)
      and entry.event == :restarted(restart)
      and every place in 0..performance.show.slots.size {
        not performance.show.is_too_late(place, entry.at, restart.is_gap_known)
      }
  }

  // A cue only counts as running if its keeper answered. A stop's cleanup may have none yet.
  claim if succeeds {
    every place, slot in performance.show.slots {
      if slot.phase.is_live() and not slot.is_cleaning_for_stop() {
        Effects.reconnect(_, place, _) returned true
      }
    }
  }

  var endings = List<(Size, Ending?)>()
  for place, slot in performance.show.slots {
    invariant every other in 0..place {
      if performance.show.slots[other].phase.is_live()
          and not performance.show.slots[other].is_cleaning_for_stop() {
        Effects.reconnect(_, other, _) returned true or any (ended, _) in endings { ended == other }
      }
    }

    files = takes.files_of(slot)
    if slot.phase.is_live()
        and not slot.is_cleaning_for_stop()
        and not running.reconnect(place, files) {
      endings.push((place, effects.saved_ending(files)))
    }
  }

  is_rebooted = restart.timebase.boot_id != performance.timebase.boot_id
  now = restart.timebase.now()
  performance.add_at(now, :restarted(restart))
  add_ends(edit performance, endings, now)
  prove every place, slot in performance.show.slots {
    if has_keeper(slot) { Effects.reconnect(_, place, _) returned true }
  }

  if is_rebooted { end_stops_cleanups(edit performance, now, takes) }
  hold_back_overdue(edit performance, now, restart.is_gap_known)
}

// Whether a cue is live, other than for a stop's cleanup.
spec fn has_keeper(slot: Slot) -> Bool { slot.phase.is_live() and not slot.is_cleaning_for_stop() }

spec fn has_no_new_keepers(show: Show, before: Show) -> Bool {
  show.slots.size == before.slots.size and every place, slot in show.slots {
    if has_keeper(slot) { has_keeper(before.slots[place]) }
  }
}

fn add_ends(edit performance: Performance, endings: [(Size, Ending?)], now: Duration) {
  claim performance.entries.starts_with(old performance.entries)
  claim has_no_new_keepers(performance.show, old performance.show)
  claim every (ended, _) in endings {
    performance.show.slots.get(ended) is some(slot) and not has_keeper(slot)
  }

  for (place, ending) in endings {
    performance.add_at(now, :step(news.end_step(place, ending, now)))
  }
}

// The daemon starts or finds the cleanups that a stop calls for. But a power cut may have wiped out
// all trace of one that had begun.
fn end_stops_cleanups(edit performance: Performance, now: Duration, takes: Takes) {
  claim performance.entries.starts_with(old performance.entries)
  claim has_no_new_keepers(performance.show, old performance.show)

  for place in 0..performance.show.slots.size {
    slot = performance.show.slots[place]
    if slot.is_cleaning_for_stop() {
      ending = effects.saved_ending(takes.files_of(slot))
      performance.add_at(now, :step(news.end_step(place, ending, now)))
    }
  }
}

fn hold_back_overdue(edit performance: Performance, now: Duration, is_gap_known: Bool) {
  claim performance.entries.starts_with(old performance.entries)
  claim has_no_new_keepers(performance.show, old performance.show)
  claim every place in 0..performance.show.slots.size {
    not performance.show.is_too_late(place, now, is_gap_known)
  }

  // The cues that are too late wait, and the others are left as they were.
  claim performance.show.slots.size == old performance.show.slots.size
  claim every place, slot in old performance.show.slots {
    performance.show.slots[place].phase
      == if (old performance.show).is_too_late(place, now, is_gap_known) {
        :waiting(:overdue)
      } else {
        slot.phase
      }
  }

  late = performance.show.too_late(now, is_gap_known)
  for at, place in late {
    invariant every other, slot in old performance.show.slots {
      performance.show.slots[other].phase
        == if late[..at].has(other) { :waiting(:overdue) } else { slot.phase }
    }

    performance.add_at(now, :step(:overdue(place)))
  }
}

// A take's files are only made once it's in the journal. So if they're there and its record isn't,
// the journal has been cut short or replaced, and carrying on from it would fire that cue again.
pub fn check_nothing_is_forgotten(performance: Performance, takes: Takes) {
  for slot in performance.show.slots {
    if takes.files_of_next(slot).may_have_started() {
      fail Failure { message: "the journal has lost its record of cue {slot.cue.name} firing" }
    }
  }
}
