// Gos and repeats, and that nothing fires twice.
part of show

pub proof fn rules_of_firing(before: Show, step: Step, now: Duration, given_at: Duration?) {
  spec is_taken = before.refusal(step, now, given_at) is none
  spec after = before.after(step, now, given_at)

  // Each firing is counted, and a cue that has fired only fires again by a repeat of its latest
  // take.
  claim if is_taken {
    every place, slot in after.slots {
      slot.takes == before.slots[place].takes + if step.fires(place) { 1 } else { 0 }
    }
  }

  claim if is_taken and step is :fired(place, cause) {
    place < after.slots.size
      and if cause is :again(after_take) {
        before.slots[place].takes == after_take > 0
      } else {
        before.slots[place].takes == 0
      }
  }

  // A press that she gave within the guard time of another does nothing, whichever cue it's for.
  claim if is_taken and step is :called(_) | :fired(_, :go | :again(_)) {
    after.presses.times == before.presses.times + [given_at else now]
      and not before.has_press_near(given_at else now)
  } else {
    after.presses == before.presses
  }

  // A Go for a cue that hasn't fired is obeyed, unless there's a hold or it's a double press.
  claim if step.place() is some(place)
      and place < after.slots.size
      and (step is :fired(_, :go) or (step is :called(_) and after.slots[place].cue.trigger is :go))
      and before.slots[place].phase is :ready | :waiting(_) | :skipped | :passed_over | :canceled {
    is_taken or before.held_since is not none or before.has_press_near(given_at else now)
  }

  // A second Go neither cuts a countdown short nor starts it again.
  claim if is_taken and step is :called(place) | :fired(place, :go) {
    place < after.slots.size and before.slots[place].phase is not :counting(_)
  }
}

pub spec fn Step.fires(self, place: Int) -> Bool { self is :fired(fired, _) and fired == place }

spec fn Show.has_press_near(self, time: Duration) -> Bool {
  any other in @presses.times { -@presses.guard < time - other < @presses.guard }
}

pub fn Step.is_press(self) -> Bool { self is :called(_) | :fired(_, :go | :again(_)) }

// What pressing Go for a cue asks for. One that has waited already doesn't serve its delay again.
pub fn Show.go_step(self, place: Size) -> Step {
  // A Go is never a repeat, and it's never for another cue.
  claim result == :called(place) or result == :fired(place, :go)

  // A cue that waits for Go serves its delay, unless it has waited already.
  claim (result is :called(_))
    == (@slots[place].cue.trigger is :go
      and @slots[place].cue.delay > 0s
      and @slots[place].phase is not :waiting(_))

  slot = @slots[place]
  has_countdown = slot.cue.trigger is :go and slot.cue.delay > 0s and slot.phase is not :waiting(_)
  if has_countdown { :called(place) } else { :fired(place, :go) }
}

// Whether nothing has stopped a cue since it fired.
pub fn Show.may_start(self, place: Size) -> Bool {
  not @is_held() and @slots[place].phase is :running
}

fn Slot.fire(edit self, now: Duration) {
  self = Slot { cue: @cue, phase: :running, takes: @takes + 1, fired_at: now }
}
