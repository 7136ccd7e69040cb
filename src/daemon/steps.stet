// The steps that are written to the journal before they're carried out.
part of daemon

const unwritable = "the journal couldn't be written"

// Journals a step and then carries it out, or else returns why it can't be. A firing that's only
// in the journal after `start_by` is recorded as one that didn't start.
fn Daemon.take_step(
  edit self,
  step: Step,
  now: Duration,
  start_by: Duration,
  given_at: Duration?,
) -> Text? {
  // An effect only starts once the journal has taken its firing, and the show has accepted it.
  claim before Daemon.fire(_, place, _) {
    step.fires(place)
      and last Journal.append(_, written) returned _
      and written.last()?.event == :step(step)
      and any Performance.add(_, added) returned _ { added.event == :step(step) }
  }

  // It doesn't if she has held the show or aborted the cue meanwhile.
  claim before Daemon.fire(daemon, place, _) {
    daemon.performance.show.held_since is none
      and daemon.performance.show.slots.get(place)?.phase == :running
  }

  // Nor does one start by itself if its leader has been cut short meanwhile.
  claim before Daemon.fire(daemon, place, _) {
    if step is :fired(_, :timer)
        and daemon.performance.show.slots.get(place)?.cue.leader() is some(at)
        and daemon.performance.show.slots.get(at) is some(leader) {
      not leader.is_cut_short and leader.phase is not :over(:stopped(:limit | :signal, _))
    }
  }

  claim Daemon.fire.calls.size <= 1
  claim before Daemon.fire(_, _, _) {
    (after Daemon.save(_) returned _ { Performance.now called })
      and last Performance.now returned time
      and time <= start_by
  }

  // A jump is only accepted once it has a reminder, or the journal has it.
  claim if step is :jumped(_) and result is none {
    (Reminders.leave(_, Reminder {
      uptime: (old @performance).timebase.origin + now,
      matter: :taken(step),
    }) returned _)
      or (any Journal.append(_, written) returned _ { written.last()?.event == :step(step) })
  }

  if @performance.show.refusal(step, now, given_at) is some(refusal) { return refusal.message }

  // A skip may be shown as taken while its write hangs, so its reminder can't wait for that to
  // fail.
  if step is :skipped(_) { @remind(step, now) }
  needs_journal =
    step is :called(_) | :fired(_, _) or (step is :jumped(_) and not @leave_reminder(step, now))

  @coming = Entry { at: now, wall: Clock.now(), event: :step(step), given_at }
  if step is :fired(place, _) { @starting = place }
  trouble = @save()
  @starting = none

  // Only a step that sets a cue off, or a jump with no reminder, needs the journal to work. The
  // others are taken anyway, and written later.
  if trouble is not none and needs_journal and @coming is not none {
    @coming = none

    // A line whose sync failed can still be read back.
    if step is :fired(place, _) {
      @remind_withheld(place, @performance.show.slots[place].takes + 1, unwritable)
    }

    return trouble
  }

  @add_coming()
  if trouble is not none and needs_journal and step is :jumped(_) {
    return "{unwritable}, so the standby has moved, but a crash would undo that"
  }

  :fired(place, cause) = step else return none
  prove if trouble is none {
    any Performance.add(_, added) returned _ { added.event == :step(step) }
  }

  if cause is :timer { @hear_keepers() }
  if not @performance.show.may_start(place) {
    return "it was aborted or held before it could start. Fire it again if you still want it"
  }

  written_at = @performance.now()
  why = if trouble is not none {
    unwritable
  } else if written_at > start_by {
    "the journal was too slow"
  } else if cause is :timer and @performance.show.is_leader_cut_short(place) {
    "its leader was being stopped"
  } else {
    @fire(place, written_at)
    return none
  }

  @withhold(place, why)
  "{why}, so the cue didn't start. Fire it again if you still want it"
}

// Records that the cue which has just fired didn't start.
fn Daemon.withhold(edit self, place: Size, why: Str) {
  @remind_withheld(place, @performance.show.slots[place].takes, why)
  @note_end_now(place, :ran(:not_started(why)))
}

// Carries out a firing. Its own command doesn't wait for the cues that it stops.
fn Daemon.fire(edit self, place: Size, now: Duration) {
  claim Daemon.start_effect.calls.size <= 1
  claim before Daemon.start_effect(_, started) { started == place }

  // If it has a stop, that begins and is passed on.
  claim if old @performance.show.owes_stop == place {
    Daemon.add(_, now, :step(:stop_began(place))) called and Daemon.deliver_aborts_and_stops called
  }

  has_stop = @performance.show.owes_stop == place
  if has_stop { @add(now, :step(:stop_began(place))) }
  if @performance.show.slots[place].cue.command is none {
    @note_end_now(place, :ran(:code(0)))
  } else {
    @start_effect(place)
  }

  if has_stop { @deliver_aborts_and_stops() }
}

fn Daemon.remind(edit self, step: Step, now: Duration) {
  if not @leave_reminder(step, now) { @is_reminder_missing = true }
}

// Returns whether it could.
fn Daemon.leave_reminder(edit self, step: Step, now: Duration) -> Bool {
  reminder = Reminder { uptime: @performance.timebase.uptime_at(now), matter: :taken(step) }
  @reminders.leave(reminder) catch _ { return false }
  true
}

fn Daemon.remind_withheld(edit self, place: Size, take_number: Int, why: Str) {
  if @performance.show.slots[place].cue.stops.is_empty() { return }
  uptime = @performance.timebase.uptime_at(@performance.now())

  // Without it, the next daemon can only go by the journal.
  @reminders.leave(Reminder { uptime, matter: :withheld(place, take_number, why) }) catch _ {}
}
