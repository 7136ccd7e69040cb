// A cue's stop of other cues. What follows from a stopped cue's end is in follow_ons.stet.
part of show

pub proof fn rules_of_stops(before: Show, step: Step, now: Duration, given_at: Duration?) {
  spec is_taken = before.refusal(step, now, given_at) is none
  spec after = before.after(step, now, given_at)

  // A stop is owed from its cue's firing until it begins, that cue ends, or any other cue fires. So
  // it begins at most once, and no take can have begun since its cue fired.
  claim if is_taken {
    after.owes_stop == match step {
      :fired(place, _) => if after.slots[place].cue.stops.is_empty() { none } else { some(place) }
      :stop_began(_) => none
      :ended(place, _, _) if before.owes_stop == place => none
      else => before.owes_stop
    }
  }

  claim if step is :stop_began(by) {
    is_taken
      == (before.owes_stop == by
        and before.held_since is none
        and before.slots.get(by)?.phase == :running)
  }

  // It reaches each cue that it names and no other, and one that it leaves alone keeps its cause.
  claim if is_taken and step is :stop_began(by) {
    every place, slot in before.slots {
      if after.slots[by].cue.stops.has(place) and slot.phase_after_stop() != slot.phase {
        after.slots[place].phase == slot.phase_after_stop() and after.slots[place].stopped_by == by
      } else {
        after.slots[place] == slot
      }
    }
  }
}

// Where a cue stands after a stop that names it.
spec fn Slot.phase_after_stop(self) -> Phase {
  match @phase {
    :running => :stopping
    :counting(_) | :waiting(_) => :canceled
    :ready if @cue.trigger is not :go => :canceled
    :over(:ran(exit)) if exit != :code(0) and @cue.cleanup is not none => :cleaning
    else => @phase
  }
}

spec fn Slot.is_after_stop(self, before: Slot, by: Size, is_named: Bool) -> Bool {
  @is_moved(before, if is_named { before.phase_after_stop() } else { before.phase })
    and if @phase != before.phase { @stopped_by == by }
}

fn Show.begin_stop(edit self, by: Size) {
  proved require by < @slots.size
  claim @has_only_new_slots(old self) and @owes_stop is none
  claim every place, slot in old @slots {
    @slots[place].is_after_stop(slot, by, (old @slots)[by].cue.stops.has(place))
  }

  @owes_stop = none
  named = copy @slots[by].cue.stops
  for place, edit slot in @slots {
    if named.has(place) { slot.stop(by) }
  }
}

fn Slot.stop(edit self, by: Size) {
  next: Phase = match @phase {
    :running => :stopping
    :counting(_) | :waiting(_) => :canceled
    :ready if @cue.trigger is not :go => :canceled
    :over(_) if @has_failed() and @cue.cleanup is not none => :cleaning
    else => return
  }

  (@phase, @stopped_by) = (next, by)
}
