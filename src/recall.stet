// Adds what the last daemon did, or would have done, and didn't get into the journal.
import ./effects
import ./folder { Takes }
import ./news
import ./performance { Entry, Performance }
import ./reminders { Reminder }
import ./show { Show, Step }
import ./timebase { Timebase }

pub fn recall_all(edit performance: Performance, left: [Reminder], clock: Timebase, takes: Takes) {
  if not left.any(reminder => withholds_stop(reminder, performance.show, clock)) {
    finish_stop(edit performance)
  }

  for reminder in left { recall(edit performance, reminder, clock, takes) }
}

// Whether it says that the firing whose stop is still to begin didn't start.
fn withholds_stop(reminder: Reminder, show: Show, clock: Timebase) -> Bool {
  reminder.matter is :withheld(place, take_number, _)
    and show.owes_stop == place
    and show.slots[place].takes == take_number
    and show.slots[place].fired_at <= clock.at(reminder.uptime)
}

// Carries on with a firing that the journal ends with, if its stop is still to begin. That's as of
// the firing itself, since the last daemon may have begun it then.
fn finish_stop(edit performance: Performance) {
  place = performance.show.owes_stop else return
  last = performance.entries.last() else panic("a performance has its opening")
  if performance.show.refusal(:stop_began(place), last.at) is not none { return }
  performance.add(Entry { ..last, event: :step(:stop_began(place)), given_at: none })
  if performance.show.slots[place].cue.command is none {
    performance.add(Entry {
      ..last,
      event: :step(:ended(place, :ran(:code(0)), last.at)),
      given_at: none,
    })
  }
}

// Adds a reminder's step as of the time that it was taken, unless the journal has it already.
fn recall(edit performance: Performance, reminder: Reminder, clock: Timebase, takes: Takes) {
  step = step_of(reminder, performance.show, clock) else return
  at = clock.at(reminder.uptime)
  entry = Entry { at, wall: Clock.now() - (clock.now() - at), event: :step(step) }
  if is_dealt_with(entry, performance) { return }

  add_ends_before(edit performance, entry, takes)
  if implied_by(step, at) is some(earlier) { add_if_allowed(edit performance, earlier, entry) }

  // A second hold is refused if the resume before it was lost, and then the first still stands.
  add_if_allowed(edit performance, step, entry)
}

// A firing that was withheld only matters if the journal has it, with its stop still to begin.
fn step_of(reminder: Reminder, show: Show, clock: Timebase) -> Step? {
  match reminder.matter {
    :taken(step) => step
    :withheld(place, _, why) if withholds_stop(reminder, show, clock) =>
      :ended(place, :ran(:not_started(why)), clock.at(reminder.uptime))
    :withheld(_, _, _) => none
  }
}

// Entries are written in order, so one that came later means that this one was dealt with.
fn is_dealt_with(entry: Entry, performance: Performance) -> Bool {
  performance.entries.any(
    kept => kept.at > entry.at or (kept.at == entry.at and kept.event == entry.event)
  )
}

// What a step did depends on which effects had ended by then.
fn add_ends_before(edit performance: Performance, entry: Entry, takes: Takes) {
  for place in 0..performance.show.slots.size {
    slot = performance.show.slots[place]
    if slot.phase.is_live()
        and effects.saved_ending(takes.files_of(slot)) is some(ending)
        and ending.at < entry.at {
      performance.add(Entry { ..entry, event: :step(news.end_step(place, ending, entry.at)) })
    }
  }
}

// What must have happened for a step to be accepted, though the journal may not say so. A cue that
// has fired can only be skipped once it's uncertain, and a countdown jumped to once it's overdue.
fn implied_by(step: Step, at: Duration) -> Step? {
  match step {
    :skipped(place) => :ended(place, :lost, at)
    :jumped(place) => :overdue(place)
    else => none
  }
}

fn add_if_allowed(edit performance: Performance, step: Step, as_of: Entry) {
  if performance.show.refusal(step, as_of.at) is none {
    performance.add(Entry { ..as_of, event: :step(step) })
  }
}
