// Aborts, and running a failed cleanup again.
part of show

pub proof fn rules_of_aborts(before: Show, step: Step, now: Duration, given_at: Duration?) {
  spec is_taken = before.refusal(step, now, given_at) is none
  spec after = before.after(step, now, given_at)

  // An abort of everything is never refused, and leaves nothing counting down or running on.
  claim if step is :aborted(none) {
    is_taken and every place, slot in after.slots {
      slot.phase is not :counting(_) | :running
        and if before.slots[place].phase is :running { slot.phase is :stopping }
    }
  }

  // Nor is the abort of any one cue. An abort reaches that cue's whole chain, and no other cue.
  claim if step is :aborted(some(first)) { is_taken == (first < after.slots.size) }
  claim if is_taken and step is :aborted(target) {
    every place, slot in after.slots { slot.phase == before.phase_after_abort(target, place) }
  }

  // After it, neither that cue nor a follow-on of it is counting down or running on.
  claim if is_taken and step is :aborted(some(first)) {
    every place, slot in after.slots {
      if place == first or slot.cue.leader() == first { slot.phase is not :counting(_) | :running }
    }
  }

  // A cue that's aborted while it's being stopped counts as aborted.
  claim if is_taken and step is :aborted(target) {
    every place, slot in after.slots {
      if slot.phase is :stopping
          and (target is none or (target is some(first) and before.is_in_chain(first, place))) {
        slot.stopped_by is none
      }
    }
  }

  // A follow-on that she aborts before it fires is called off, even if its trigger is still to
  // come.
  claim if is_taken and step is :aborted(some(first)) {
    every place, slot in after.slots {
      if place == first and slot.takes == 0 and slot.cue.trigger is not :go {
        slot.phase is :canceled | :skipped
      }
    }
  }

  // A cue that's called off stays off, until she calls it, jumps to it or repeats its leader.
  claim every place, slot in before.slots {
    if slot.phase is :canceled | :skipped and after.slots[place].phase is not :canceled | :skipped {
      match step {
        :called(called) | :fired(called, :go) => called == place
        :fired(leader, :again(_)) => slot.cue.leader() == leader
        :jumped(target) => target == place
        else => false
      }
    }
  }

  // A repeat does bring back the follow-ons that were aborted.
  claim if is_taken and step is :fired(leader, :again(_)) {
    every slot in after.slots {
      if slot.cue.leader() == leader { slot.phase is not :canceled }
    }
  }
}

pub proof fn rules_of_retries(before: Show, step: Step, now: Duration, given_at: Duration?) {
  spec is_taken = before.refusal(step, now, given_at) is none
  spec after = before.after(step, now, given_at)

  // A cleanup can be retried if and only if it has ended in any way but success. Nothing else but a
  // repeat moves on a cue that has been cleaned up, whether or not that worked.
  claim if step is :cleanup_retried(place) {
    is_taken
      == (before.slots.get(place)?.phase is some(:over(:stopped(_, some(exit))))
        and exit != :code(0))
  }

  claim if is_taken and step is :cleanup_retried(place) {
    place < after.slots.size
      and after.slots[place].phase is :cleaning
      and after.slots[place].stopped_by is none
  }

  claim every place, slot in before.slots {
    if slot.phase is :over(:stopped(_, _)) and after.slots[place].phase != slot.phase {
      step is :cleanup_retried(_) | :fired(_, :again(_)) and step.place() == place
    }
  }
}

// Whether a cue is `first`, or follows from it through any number of leaders.
spec fn Show.is_in_chain(self, first: Size, place: Size) -> Bool {
  decreases place

  place == first
    or (@slots.get(place)?.cue.leader() is some(leader)
      and leader < place
      and @is_in_chain(first, leader))
}

// Where a cue stands after an abort, which is of everything if it has no target.
spec fn Show.phase_after_abort(self, target: Size?, place: Size) -> Phase? {
  slot = try @slots.get(place)
  if target is some(first) and not @is_in_chain(first, place) { return slot.phase }
  has_cleanup = slot.cue.cleanup is not none
  match slot.phase {
    :counting(_) | :waiting(_) => :canceled
    :ready if target == place and slot.cue.trigger is not :go => :canceled
    :passed_over if target == place and slot.cue.trigger is not :go => :skipped
    :running => :stopping
    :uncertain if has_cleanup => :cleaning
    :over(:ran(exit)) if has_cleanup and target == place and exit != :code(0) => :cleaning
    else => slot.phase
  }
}

spec fn Slot.is_after_abort(self, before: Show, target: Size?, place: Size) -> Bool {
  slot = before.slots.get(place) else return false
  is_reached = if target is some(first) { before.is_in_chain(first, place) } else { true }
  @cue == slot.cue
    and @takes == slot.takes
    and @is_cut_short == slot.is_cut_short
    and @phase == before.phase_after_abort(target, place)
    and if is_reached and @phase is :stopping { @stopped_by is none }
}

pub fn Show.leads_to(self, first: Size, place: Size) -> Bool {
  claim result == @is_in_chain(first, place)

  var at = place
  while at != first { at = @slots.get(at)?.cue.leader() else return false }

  true
}

fn Show.abort(edit self, target: Size?) {
  claim @has_only_new_slots(old self) and @owes_stop == old @owes_stop
  claim every place, slot in @slots { slot.is_after_abort(old self, target, place) }

  // A leader comes before its follow-ons, so one pass finds the whole chain.
  var chain = Set<Size>()
  spec before = self
  for place, edit slot in @slots {
    invariant if target is some(first) {
      every other: Size {
        chain.has(other) == (other < place and before.is_in_chain(first, other))
      }
    }

    invariant every other in 0..place { @slots[other].is_after_abort(before, target, other) }

    is_follow_on = slot.cue.leader() is some(leader) and chain.has(leader)
    if target is none or target == place or is_follow_on {
      chain.add(place)
      slot.abort(is_named: target == place)
    }
  }
}

// A cue that failed long ago is left alone unless it's named, as its cleanup might undo later cues.
fn Slot.abort(edit self, is_named: Bool) {
  awaits_leader = @phase is :ready and @cue.trigger is not :go
  if @phase is :counting(_) | :waiting(_) or (is_named and awaits_leader) {
    @phase = :canceled
  } else if is_named and @phase is :passed_over and @cue.trigger is not :go {
    @phase = :skipped  // So it stays off after a jump back.
  } else if @phase is :running | :stopping {
    (@phase, @stopped_by) = (:stopping, none)
  } else if @cue.cleanup is not none and (@phase is :uncertain or (is_named and @has_failed())) {
    @phase = :cleaning
  }
}

fn Slot.has_failed_cleanup(self) -> Bool {
  @phase is :over(:stopped(_, some(exit))) and exit is not :code(0)
}

fn Slot.retry_cleanup(edit self) {
  proved require @takes > 0

  (@phase, @stopped_by, @retries) = (:cleaning, none, @retries + 1)
}
