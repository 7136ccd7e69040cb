// The steps that are written to the journal before they're carried out.
part of daemon

const unwritable = "the journal couldn't be written"

// Journals a step and then carries it out, or else returns why it can't be. A firing that's only
// in the journal after `start_by` is recorded as one that didn't start.
fn Daemon.take_step(
  edit self,
  step: Step,
  now: Duration,
  start_by: Duration,
  given_at: Duration?,
) -> Text? {
  // A firing or a jump is passed on just as it came, so the claims below are about this step.
  claim Daemon.take_firing.calls.size <= 1
  claim before Daemon.take_firing(_, entry, place, cause, deadline) {
    step == :fired(place, cause) and entry.event == :step(step) and deadline == start_by
  }

  claim if step is :jumped(_) and result is none { Daemon.take_jump(_, step) returned none }

  if @performance.show.refusal(step, now, given_at) is some(refusal) { return refusal.message }
  if step is :jumped(_) { return @take_jump(step) }
  entry = Entry { at: now, wall: Clock.now(), event: :step(step), given_at }
  match step {
    :fired(place, cause) => return @take_firing(entry, place, cause, start_by)
    :called(_) => if @write_or_take_back(entry) is :taken_back(trouble) { return trouble }
    :skipped(_) => {
      // It may be shown as taken while its write hangs, so it needs its reminder first.
      _ = @reminders.remind(:taken(step), now, @performance)
      @write_and_keep(entry)
    }
    // A resume or an overdue cue sets nothing off, so it too may be written later.
    else => @write_and_keep(entry)
  }

  none
}

fn Daemon.take_jump(edit self, step: Step) -> Text? {
  // A jump is only accepted once it has a reminder, or the journal has it.
  claim if result is none {
    (last reminders.time_for_jump returned time
        and Reminders.leave(_, Reminder {
          uptime: (old @performance).timebase.origin + time,
          matter: :taken(step),
        }) returned _)
      or (any Journal.append(_, written) returned _ { written.last()?.event == :step(step) })
  }

  now = reminders.time_for_jump(@performance)
  entry = Entry { at: now, wall: Clock.now(), event: :step(step) }
  if @reminders.remind(:taken(step), now, @performance) {
    @write_and_keep(entry)
    return none
  }

  match @write_or_take_back(entry) {
    :saved => none
    :taken_back(trouble) => trouble
    :unsaved => "{unwritable}, so the standby has moved, but a crash would undo that"
  }
}

// Writes a firing, and then either starts its cue or records that it didn't start.
fn Daemon.take_firing(
  edit self,
  entry: Entry,
  place: Size,
  cause: Cause,
  start_by: Duration,
) -> Text? {
  // An effect only starts once the journal has taken its firing, and the show has accepted it.
  claim before Daemon.fire(_, fired, _) {
    fired == place
      and last Journal.append(_, written) returned _
      and written.last()?.event == entry.event
      and any Performance.add(_, added) returned _ { added.event == entry.event }
  }

  // It doesn't if she has held the show or aborted the cue meanwhile.
  claim before Daemon.fire(daemon, _, _) {
    daemon.performance.show.held_since is none
      and daemon.performance.show.slots.get(place)?.phase == :running
  }

  // Nor does one start by itself if its leader has been cut short meanwhile.
  claim before Daemon.fire(daemon, _, _) {
    if cause is :timer
        and daemon.performance.show.slots.get(place)?.cue.leader() is some(at)
        and daemon.performance.show.slots.get(at) is some(leader) {
      not leader.is_cut_short and leader.phase is not :over(:stopped(:limit | :signal, _))
    }
  }

  claim Daemon.fire.calls.size <= 1
  claim before Daemon.fire(_, _, _) {
    (after Daemon.save(_) returned _ { Performance.now called })
      and last Performance.now returned time
      and time <= start_by
  }

  @starting = place
  written = @write_or_take_back(entry)
  @starting = none
  if written is :taken_back(trouble) {
    // A line whose sync failed can still be read back.
    matter: Matter = :withheld(place, @performance.show.slots[place].takes + 1, unwritable)
    _ = @reminders.remind(matter, @performance.now(), @performance)
    return trouble
  }

  if cause is :timer { @hear_keepers() }
  if not @performance.show.may_start(place) {
    // `withhold_if_overtaken` has recorded that already.
    return "it was aborted or held before it could start. Fire it again if you still want it"
  }

  written_at = @performance.now()
  why = if written is :unsaved {
    unwritable
  } else if written_at > start_by {
    "the journal was too slow"
  } else if cause is :timer and @performance.show.is_leader_cut_short(place) {
    "its leader was being stopped"
  } else {
    @fire(place, written_at)
    return none
  }

  @withhold(place, why)
  "{why}, so the cue didn't start. Fire it again if you still want it"
}

// For just after an abort or a hold, which may have overtaken a firing that's being written.
fn Daemon.withhold_if_overtaken(edit self, why: Str) {
  if @starting is some(place) and not @performance.show.may_start(place) {
    @starting = none
    @withhold(place, why)
  }
}

// Records that the cue which has just fired didn't start.
fn Daemon.withhold(edit self, place: Size, why: Str) {
  matter: Matter = :withheld(place, @performance.show.slots[place].takes, why)
  _ = @reminders.remind(matter, @performance.now(), @performance)
  @note_end_now(place, :ran(:not_started(why)))
}

// Carries out a firing. Its own command doesn't wait for the cues that it stops.
fn Daemon.fire(edit self, place: Size, now: Duration) {
  claim Daemon.start_effect.calls.size <= 1
  claim before Daemon.start_effect(_, started) { started == place }

  // If it has a stop, that begins and is passed on.
  claim if old @performance.show.owes_stop == place {
    Daemon.add(_, now, :step(:stop_began(place))) called and Daemon.deliver_aborts_and_stops called
  }

  has_stop = @performance.show.owes_stop == place
  if has_stop { @add(now, :step(:stop_began(place))) }
  if @performance.show.slots[place].cue.command is none {
    @note_end_now(place, :ran(:code(0)))
  } else {
    @start_effect(place)
  }

  if has_stop { @deliver_aborts_and_stops() }
}
