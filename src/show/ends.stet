// How a take ends or is cut short, and which of its follow-ons have to wait then.
part of show

pub proof fn rules_of_ends(before: Show, step: Step, now: Duration, given_at: Duration?) {
  spec is_taken = before.refusal(step, now, given_at) is none
  spec after = before.after(step, now, given_at)

  // An end that's known leaves its cue over, unless a stop has yet to clean it up.
  claim if is_taken and step is :ended(place, outcome, _) and outcome is not :lost {
    place < after.slots.size
      and after.slots[place].phase
        == if before.is_cleanup_owed(place, outcome) { :cleaning } else { :over(outcome) }
  }

  // After its end, a cue is only live if a stop has yet to clean it up.
  claim if is_taken and step is :ended(place, _, _) {
    place < after.slots.size
      and (not after.slots[place].phase.is_live() or after.slots[place].is_cleaning_for_stop())
  }

  // The follow-ons that haven't fired wait if their leader fails, or is stopped at its limit.
  // If it's a stop's cleanup that fails, only those that come after it do.
  claim if is_taken
      and step is :ended(leader, outcome, _)
      and not before.is_success(leader, outcome) {
    every place, slot in before.slots {
      if slot.cue.leader() == leader
          and before.is_playing_out(leader)
          and (slot.cue.trigger is :end_of(_) or not before.is_ended_by_stop(leader, outcome))
          and slot.phase is :ready | :counting(_) {
        after.slots[place].phase == :waiting(:leader_in_doubt)
      }
    }
  }

  // The other follow-ons of a cue that's stopped carry on, and those of one that had failed wait
  // on.
  claim if step is :ended(leader, outcome, _) {
    every place, slot in before.slots {
      if slot.cue.leader() == leader
          and ((slot.cue.trigger is :start_of(_) and before.is_ended_by_stop(leader, outcome))
            or (before.slots[leader].phase is :cleaning and outcome is not :lost)) {
        after.slots[place] == slot
      }
    }
  }
}

pub proof fn rules_of_uncertain_cues(before: Show, step: Step, now: Duration, given_at: Duration?) {
  spec is_taken = before.refusal(step, now, given_at) is none
  spec after = before.after(step, now, given_at)

  // Only the stage manager moves an uncertain cue on.
  claim if is_taken and step is :ended(place, :lost, _) {
    place < after.slots.size and after.slots[place].phase is :uncertain
  }

  claim every place, slot in before.slots {
    if slot.phase is :uncertain and step is not :skipped(_) | :aborted(_) | :fired(_, :again(_)) {
      after.slots[place].phase is :uncertain
    }
  }
}

pub proof fn rules_of_cutting_short(before: Show, step: Step, now: Duration, given_at: Duration?) {
  spec is_taken = before.refusal(step, now, given_at) is none
  spec after = before.after(step, now, given_at)

  // A cue's follow-ons wait from the moment that it's cut short, which it can be until it's aborted
  // or has ended. That changes no other cue's phase, and lasts until it's fired again.
  claim if step is :cut_short(leader) {
    is_taken == before.is_playing_out(leader)
      and if is_taken {
        every place, slot in before.slots {
          after.slots[place].phase == slot.phase_in_doubt(leader)
        }
      }
  }

  claim if is_taken {
    every place, slot in after.slots {
      slot.is_cut_short
        == (step == :cut_short(place)
          or (before.slots[place].is_cut_short and not step.fires(place)))
    }
  }
}

// Whether an end is a successful one: the cue is done, or another's stop has ended it and no
// cleanup has failed.
spec fn Show.is_success(self, place: Size, outcome: Outcome) -> Bool {
  outcome is :ran(:code(0))
    or (@is_ended_by_stop(place, outcome) and outcome is :stopped(_, none | some(:code(0))))
}

spec fn Show.is_ended_by_stop(self, place: Size, outcome: Outcome) -> Bool {
  @is_being_stopped(place) and outcome is :stopped(:abort, _)
}

spec fn Show.is_being_stopped(self, place: Size) -> Bool {
  @slots.get(place) is some(slot) and slot.phase is :stopping and slot.stopped_by is not none
}

// Whether a cue that has a cleanup has failed before its stop could reach it.
spec fn Show.is_cleanup_owed(self, place: Size, outcome: Outcome) -> Bool {
  @is_being_stopped(place)
    and @slots[place].cue.cleanup is not none
    and outcome is :ran(exit)
    and exit != :code(0)
}

// Whether a cue has been running, and hasn't been aborted or cut short.
spec fn Show.is_playing_out(self, place: Size) -> Bool {
  @slots.get(place) is some(slot)
    and not slot.is_cut_short
    and (slot.phase is :running or @is_being_stopped(place))
}

spec fn Slot.phase_after_end(
  self,
  leader: Size,
  ended_well: Bool,
  is_start_in_doubt: Bool,
  show_time: Duration,
) -> Phase {
  is_after = @cue.trigger == :end_of(leader)
  if is_after and ended_well and @phase is :ready | :waiting(_) {
    return :counting(show_time + @cue.delay)
  }

  is_in_doubt =
    (is_after and not ended_well) or (@cue.trigger == :start_of(leader) and is_start_in_doubt)
  if is_in_doubt and @phase is :ready | :counting(_) { :waiting(:leader_in_doubt) } else { @phase }
}

spec fn Slot.phase_in_doubt(self, leader: Size) -> Phase {
  if @cue.leader() == leader and @phase is :ready | :counting(_) {
    :waiting(:leader_in_doubt)
  } else {
    @phase
  }
}

fn Show.end(edit self, place: Size, outcome: Outcome, show_time: Duration) {
  proved require place < @slots.size and @slots[place].phase.is_live()
  claim @has_only_new_slots(old self)
  claim @owes_stop == if old @owes_stop == place { none } else { old @owes_stop }
  claim @slots[place].cue == (old @slots)[place].cue
    and @slots[place].takes == (old @slots)[place].takes
    and @slots[place].is_cut_short == (old @slots)[place].is_cut_short
  claim if outcome is :lost {
    @slots[place].phase is :uncertain
  } else if (old self).is_cleanup_owed(place, outcome) {
    @slots[place].is_cleaning_for_stop()
  } else {
    @slots[place].phase == :over(outcome)
  }

  claim every other, slot in old @slots {
    if other != place {
      if outcome is :lost or (old self).is_playing_out(place) {
        @slots[other].is_moved(
          slot,
          slot.phase_after_end(
            place,
            (old self).is_success(place, outcome),
            not (old self).is_success(place, outcome)
              and not (old self).is_ended_by_stop(place, outcome),
            show_time,
          ),
        )
      } else {
        @slots[other] == slot
      }
    }
  }

  was_leading = @slots[place].is_leading()
  @slots[place].end(outcome)
  if @owes_stop == place { @owes_stop = none }

  // An effect may finish just as it's aborted or cut short, and that mustn't set off the next.
  if not was_leading and outcome is not :lost { return }
  ended_well = @slots[place].has_ended_well()

  // A stop only concerns the follow-ons that were waiting for this end, even if its cleanup fails.
  is_start_in_doubt =
    not ended_well and not (@slots[place].stopped_by is not none and outcome is :stopped(:abort, _))
  spec before = @slots
  for at, edit slot in @slots {
    invariant every other in 0..at {
      @slots[other].is_moved(
        before[other],
        before[other].phase_after_end(place, ended_well, is_start_in_doubt, show_time),
      )
    }

    if slot.cue.trigger == :end_of(place) {
      if ended_well { slot.follow(show_time) } else { slot.doubt_leader() }
    } else if slot.cue.trigger == :start_of(place) and is_start_in_doubt {
      slot.doubt_leader()
    }
  }
}

fn Slot.end(edit self, outcome: Outcome) {
  proved require @phase.is_live()

  stopper = @stopped_by.take()
  was_stopping = @phase is :stopping
  @phase = if outcome is :lost { :uncertain } else { :over(outcome) }
  if outcome is :stopped(:abort, _) {
    @stopped_by = stopper  // A keeper is told of a stop as it is of an abort.
  } else if was_stopping and stopper is some(by) {
    @stop(by)  // It ended before the stop reached it, and may have failed.
  }
}

fn Show.cut_short(edit self, leader: Size) {
  proved require leader < @slots.size and @slots[leader].phase.is_live()
  claim @has_only_new_slots(old self) and @owes_stop == old @owes_stop
  claim @slots[leader] == Slot { ..(old @slots)[leader], is_cut_short: true }
  claim every place, slot in old @slots {
    if place != leader { @slots[place].is_moved(slot, slot.phase_in_doubt(leader)) }
  }

  for at, edit slot in @slots {
    invariant every other in 0..at {
      @slots[other].is_moved((old @slots)[other], (old @slots)[other].phase_in_doubt(leader))
    }

    if slot.cue.leader() == leader { slot.doubt_leader() }
  }

  @slots[leader].is_cut_short = true
}

// Whether a cue's leader has reached its limit, or been stopped by a signal, in its latest take.
pub fn Show.is_leader_cut_short(self, place: Size) -> Bool {
  leader = @slots[@slots[place].cue.leader() else return false]
  leader.is_cut_short or leader.phase is :over(:stopped(:limit | :signal, _))
}

// Whether it's live, and its end will decide what its follow-ons do. That isn't so once it has been
// aborted or cut short, or if only its cleanup is being run.
fn Slot.is_leading(self) -> Bool {
  not @is_cut_short and (@phase is :running or (@phase is :stopping and @stopped_by is not none))
}

fn Slot.doubt_leader(edit self) {
  if @phase is :ready | :counting(_) { @phase = :waiting(:leader_in_doubt) }
}
