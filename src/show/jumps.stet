// The standby, and what moves it with no Go: jumps, skips and `--from`.
part of show

pub proof fn rules_of_jumps(before: Show, step: Step, now: Duration, given_at: Duration?) {
  spec is_taken = before.refusal(step, now, given_at) is none
  spec after = before.after(step, now, given_at)

  // A jump is accepted for any cue that takes a Go, and hasn't fired and isn't counting down. Then
  // that cue is on standby.
  claim if step is :jumped(target) {
    is_taken
      == (before.slots.get(target) is some(slot)
        and slot.cue.trigger is :go
        and slot.takes == 0
        and slot.phase is not :counting(_))
  }

  claim if is_taken and step is :jumped(target) { after.is_on_standby(target) }

  // It passes over the cues that it leaves behind and brings back those ahead, or does nothing if
  // that cue was on standby already.
  claim if is_taken and step is :jumped(target) {
    if before.is_on_standby(target) {
      after.slots == before.slots
    } else {
      every place, slot in after.slots { slot.is_after_jump(before, target, place) }
    }
  }

  // It starts and stops nothing: it changes no cue that has fired or is counting down, and no
  // follow-on of one that's live or counting down.
  claim if step is :jumped(_) {
    every place, slot in before.slots {
      if after.slots[place] != slot {
        after.slots[place].phase is :ready | :passed_over
          and slot.takes == 0
          and slot.phase is not :counting(_)
          and if slot.cue.leader() is some(leader) {
            before.slots[leader].phase is not :counting(_) | :running | :stopping | :cleaning
          }
      }
    }
  }

  // A cue that's passed over stays off, until she calls it or jumps.
  claim every place, slot in before.slots {
    if slot.phase is :passed_over and after.slots[place].phase is not :passed_over | :skipped {
      step is :jumped(_) or (step is :called(_) | :fired(_, :go) and step.place() == place)
    }
  }
}

pub proof fn rules_of_skips(before: Show, step: Step, now: Duration, given_at: Duration?) {
  spec is_taken = before.refusal(step, now, given_at) is none
  spec after = before.after(step, now, given_at)

  // A skip settles an uncertain cue. At the very opening it's `--from`, which a jump can undo.
  claim if is_taken and step is :skipped(place) {
    place < after.slots.size
      and after.slots[place].phase
        == if before.slots[place].phase is :uncertain {
          :settled
        } else if now == 0s and before.slots[place].phase is :ready {
          :passed_over
        } else {
          :skipped
        }
  }
}

spec fn Show.is_on_standby(self, target: Size) -> Bool {
  target < @slots.size and every place, slot in @slots {
    if place <= target {
      (place == target) == (slot.phase is :ready and slot.cue.trigger is :go)
    }
  }
}

// Whether a cue hangs on an earlier Go than the target's, with nothing called or set off between.
spec fn Show.is_left_behind(self, target: Size, place: Size) -> Bool {
  decreases place

  slot = @slots.get(place) else return false
  leader = slot.cue.leader() else return place < target and slot.phase is :ready
  slot.phase is :ready | :skipped | :passed_over | :canceled
    and leader < place
    and @is_left_behind(target, leader)
}

// Whether a cue hangs on the target's Go or a later one, and none that it follows is under way.
spec fn Show.is_ahead(self, target: Size, place: Size) -> Bool {
  decreases place

  slot = @slots.get(place) else return false
  leader = slot.cue.leader() else return place >= target
  leader < place
    and @slots[leader].phase is not :counting(_) | :running | :stopping | :cleaning
    and @is_ahead(target, leader)
}

// Whether this is where a cue stands after a jump that moves the standby.
spec fn Slot.is_after_jump(self, before: Show, target: Size, place: Size) -> Bool {
  slot = before.slots.get(place) else return false
  phase: Phase = match slot.phase {
    _ if place == target => :ready
    :ready if before.is_left_behind(target, place) => :passed_over
    :passed_over if before.is_ahead(target, place) => :ready
    else => slot.phase
  }

  @is_moved(slot, phase)
}

// The cue that the next Go is for.
pub fn Show.standby(self) -> Size? {
  claim every place, slot in @slots {
    if place <= (result else @slots.size) {
      (result == place) == (slot.phase is :ready and slot.cue.trigger is :go)
    }
  }

  @slots.find_where(slot => slot.phase is :ready and slot.cue.trigger is :go)
}

fn Show.jump(edit self, target: Size) {
  proved require target < @slots.size
    and @slots[target].takes == 0
    and @slots[target].cue.trigger is :go
  claim @has_only_new_slots(old self) and @owes_stop == old @owes_stop
  claim if (old self).is_on_standby(target) {
    @slots == old @slots
  } else {
    every place, slot in @slots { slot.is_after_jump(old self, target, place) }
  }

  if @standby() == target { return }

  // A leader comes before its follow-ons, so one pass finds each whole chain.
  var left_behind = Set<Size>(), ahead = Set<Size>()
  spec before = self
  for place, edit slot in @slots {
    invariant every other: Size {
      left_behind.has(other) == (other < place and before.is_left_behind(target, other))
    }

    invariant every other: Size {
      ahead.has(other)
        == (other < place
          and before.is_ahead(target, other)
          and not before.slots[other].phase.is_under_way())
    }

    invariant every other in 0..place { @slots[other].is_after_jump(before, target, other) }

    (is_left_behind, is_ahead) = if slot.cue.leader() is some(leader) {
      (left_behind.has(leader) and slot.phase.is_idle(), ahead.has(leader))
    } else {
      (place < target and slot.phase is :ready, place >= target)
    }

    // To bring back what follows from a cue that's under way might fire it with no Go.
    if is_ahead and not slot.phase.is_under_way() { ahead.add(place) }
    if is_left_behind { left_behind.add(place) }
    if is_left_behind and slot.phase is :ready {
      slot.phase = :passed_over
    } else if place == target or (is_ahead and slot.phase is :passed_over) {
      (slot.phase, slot.stopped_by) = (:ready, none)
    }
  }
}

fn Phase.is_under_way(self) -> Bool { @is_live() or self is :counting(_) }

// Whether the cue hasn't been called or set off, or has been called off since.
fn Phase.is_idle(self) -> Bool { self is :ready | :skipped | :passed_over | :canceled }

// `--from` has no step of its own. The journal has it as skips at this time, which is before she
// could make any by hand.
pub const from_option_time = 0s

fn Slot.is_left_out_by_from(self, skipped_at: Duration) -> Bool {
  skipped_at == from_option_time and @phase is :ready
}

fn Slot.skip(edit self) {
  (@phase, @stopped_by) = (if @takes > 0 { :settled } else { :skipped }, none)
}
