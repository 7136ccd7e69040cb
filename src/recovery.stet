// Works out where a show stands when its daemon starts again. Nothing here starts a command.
import ./effects { Effects }
import ./failure { Failure }
import ./folder { Takes }
import ./news { Ending }
import ./performance { Entry, Performance }
import ./reminders { Reminder }
import ./show { Show, Step }
import ./timebase { Restart, Timebase }

pub fn restart_of(performance: Performance) -> Restart {
  last = performance.entries.last() else panic("a performance has its opening")
  performance.timebase.after_restart(last.at, last.wall)
}

// Adds what the last daemon did, or would have done, and didn't get into the journal.
pub fn recall_all(edit performance: Performance, left: [Reminder], clock: Timebase, takes: Takes) {
  if not left.any(reminder => withholds_stop(reminder, performance.show, clock)) {
    finish_stop(edit performance)
  }

  for reminder in left { recall(edit performance, reminder, clock, takes) }
}

// Whether it says that the firing whose stop is still to begin didn't start.
fn withholds_stop(reminder: Reminder, show: Show, clock: Timebase) -> Bool {
  reminder.matter is :withheld(place, take_number, _)
    and show.owes_stop == place
    and show.slots[place].takes == take_number
    and show.slots[place].fired_at <= clock.at(reminder.uptime)
}

// Carries on with a firing that the journal ends with, if its stop is still to begin. That's as of
// the firing itself, since the last daemon may have begun it then.
fn finish_stop(edit performance: Performance) {
  place = performance.show.owes_stop else return
  last = performance.entries.last() else panic("a performance has its opening")
  if performance.show.refusal(:stop_began(place), last.at) is not none { return }
  performance.add(Entry { ..last, event: :step(:stop_began(place)), given_at: none })
  if performance.show.slots[place].cue.command is none {
    performance.add(Entry {
      ..last,
      event: :step(:ended(place, :ran(:code(0)), last.at)),
      given_at: none,
    })
  }
}

// Adds a reminder's step as of the time that it was taken, unless the journal has it already.
fn recall(edit performance: Performance, reminder: Reminder, clock: Timebase, takes: Takes) {
  at = clock.at(reminder.uptime)
  step: Step = match reminder.matter {
    :taken(taken) => taken
    :withheld(_, _, _) if not withholds_stop(reminder, performance.show, clock) => return
    :withheld(place, _, why) => :ended(place, :ran(:not_started(why)), at)
  }

  entry = Entry { at, wall: Clock.now() - (clock.now() - at), event: :step(step) }

  // Entries are written in order, so one that came later means that this one was dealt with.
  if performance.entries.any(
    kept => kept.at > at or (kept.at == at and kept.event == entry.event)
  ) {
    return
  }

  // What it did depends on which effects had ended by then.
  for place in 0..performance.show.slots.size {
    slot = performance.show.slots[place]
    if slot.phase.is_live()
        and effects.saved_ending(takes.files_of(slot)) is some(ending)
        and ending.at < at {
      performance.add(Entry { ..entry, event: :step(news.end_step(place, ending, at)) })
    }
  }

  // A cue that has fired can only be skipped once it's uncertain, which the journal may not say.
  if step is :skipped(place)
      and performance.show.slots.get(place) is some(slot)
      and slot.phase.is_live() {
    performance.add(Entry { ..entry, event: :step(:ended(place, :lost, at)) })
  }

  // Nor may it say that a countdown had become overdue, as it must have for a jump to that cue.
  if step is :jumped(place) and performance.show.refusal(:overdue(place), at) is none {
    performance.add(Entry { ..entry, event: :step(:overdue(place)) })
  }

  // A second hold is refused if the resume before it was lost, and then the first still stands.
  if performance.show.refusal(step, at) is none { performance.add(entry) }
}

// Reconnects to the keepers that are still running, and adds an entry for each thing that happened
// while the daemon was down. They should be saved in one write.
pub fn catch_up(
  edit performance: Performance,
  restart: Restart,
  takes: Takes,
  edit running: Effects,
) {
  // No countdown is left that's later than its allowance, as of the restart that's recorded.
  claim if succeeds {
    performance.entries.get(old performance.entries.size) is some(entry)
      and entry.event == :restarted(restart)
      and every place in 0..performance.show.slots.size {
        not performance.show.is_too_late(place, entry.at, restart.is_gap_known)
      }
  }

  // A cue only counts as running if its keeper answered. A stop's cleanup may have none yet.
  claim if succeeds {
    every place, slot in performance.show.slots {
      if slot.phase.is_live() and not slot.is_cleaning_for_stop() {
        Effects.reconnect(_, place, _) returned true
      }
    }
  }

  var endings = List<(Size, Ending?)>()
  for place, slot in performance.show.slots {
    invariant every other in 0..place {
      if performance.show.slots[other].phase.is_live()
          and not performance.show.slots[other].is_cleaning_for_stop() {
        Effects.reconnect(_, other, _) returned true or any (ended, _) in endings { ended == other }
      }
    }

    files = takes.files_of(slot)
    if slot.phase.is_live()
        and not slot.is_cleaning_for_stop()
        and not running.reconnect(place, files) {
      endings.push((place, effects.saved_ending(files)))
    }
  }

  is_rebooted = restart.timebase.boot_id != performance.timebase.boot_id
  now = restart.timebase.now()
  performance.add_at(now, :restarted(restart))
  for at, (place, ending) in endings {
    invariant every other, slot in performance.show.slots {
      if slot.phase.is_live() and not slot.is_cleaning_for_stop() {
        Effects.reconnect(_, other, _) returned true
          or any i in at..endings.size { endings[i].0 == other }
      }
    }

    performance.add_at(now, :step(news.end_step(place, ending, now)))
  }

  if is_rebooted { end_stops_cleanups(edit performance, now, takes) }
  hold_back_overdue(edit performance, now, restart.is_gap_known)
}

// The daemon starts or finds the cleanups that a stop calls for. But a power cut may have wiped out
// all trace of one that had begun.
fn end_stops_cleanups(edit performance: Performance, now: Duration, takes: Takes) {
  for place in 0..performance.show.slots.size {
    slot = performance.show.slots[place]
    if slot.is_cleaning_for_stop() {
      ending = effects.saved_ending(takes.files_of(slot))
      performance.add_at(now, :step(news.end_step(place, ending, now)))
    }
  }
}

fn hold_back_overdue(edit performance: Performance, now: Duration, is_gap_known: Bool) {
  // The cues that are too late wait, and the others are left as they were.
  claim performance.show.slots.size == old performance.show.slots.size
  claim every place, slot in old performance.show.slots {
    performance.show.slots[place].phase
      == if (old performance.show).is_too_late(place, now, is_gap_known) {
        :waiting(:overdue)
      } else {
        slot.phase
      }
  }

  late = performance.show.too_late(now, is_gap_known)
  for at, place in late {
    invariant every other, slot in old performance.show.slots {
      performance.show.slots[other].phase
        == if late[..at].has(other) { :waiting(:overdue) } else { slot.phase }
    }

    performance.add_at(now, :step(:overdue(place)))
  }
}

// A take's files are only made once it's in the journal. So if they're there and its record isn't,
// the journal has been cut short or replaced, and carrying on from it would fire that cue again.
pub fn check_nothing_is_forgotten(performance: Performance, takes: Takes) {
  for slot in performance.show.slots {
    if takes.files_of_next(slot).may_have_started() {
      fail Failure { message: "the journal has lost its record of cue {slot.cue.name} firing" }
    }
  }
}
