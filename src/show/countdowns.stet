// What begins a countdown, and when it's due or too late.
part of show

pub proof fn rules_of_countdowns(before: Show, step: Step, now: Duration, given_at: Duration?) {
  spec is_taken = before.refusal(step, now, given_at) is none
  spec after = before.after(step, now, given_at)

  // A countdown begins only at the cue's own trigger, and is for its whole delay.
  claim every place, slot in after.slots {
    if slot.phase is :counting(due) and slot.phase != before.slots[place].phase {
      before.triggered_at(place, step, now) is some(at)
        and due == after.show_time(at) + slot.cue.delay
    }
  }

  // The trigger does begin it, for each cue that hasn't fired, been called off or begun already.
  // But an effect that was aborted or cut short sets nothing off.
  claim if is_taken {
    every place, slot in before.slots {
      if before.triggered_at(place, step, now) is not none
          and (slot.phase is :ready | :waiting(_)
            or (slot.phase is :canceled and step is :called(_) | :fired(_, :again(_)))) {
        (after.slots[place].phase is :counting(_))
          == not (step is :ended(leader, _, _) and not before.is_playing_out(leader))
      }
    }
  }

  // Nothing fires before its countdown has ended.
  claim if is_taken and step is :fired(place, :timer) {
    before.lateness(place, now) is some(late) and late >= 0s
  }

  // What the clock calls for is never refused.
  claim if step is :fired(place, :timer) | :overdue(place)
      and before.lateness(place, now) is some(late)
      and late >= 0s {
    is_taken
  }
}

// When a cue's trigger came, if this step is that trigger. An end that's only heard of after a
// resume counts from that resume.
spec fn Show.triggered_at(self, place: Size, step: Step, now: Duration) -> Duration? {
  trigger = (try @slots.get(place)).cue.trigger
  match step {
    :called(called) if called == place and trigger is :go => now
    :fired(leader, _) if trigger == :start_of(leader) => now
    :ended(leader, outcome, at)
      if trigger == :end_of(leader) and @is_success(leader, outcome) => if @last_resume
            is some(resumed)
          and at < resumed {
            resumed
          } else {
            at
          }
    else => none
  }
}

spec fn Slot.phase_after_start(self, leader: Size, is_repeat: Bool, show_time: Duration) -> Phase {
  is_back = is_repeat and @cue.leader() == leader and @phase is :canceled
  if @cue.trigger == :start_of(leader) and (is_back or @phase is :ready | :waiting(_)) {
    return :counting(show_time + @cue.delay)
  }

  if is_back { :ready } else { @phase }
}

// How far past its time a cue is, if it's counting down and the show isn't on hold.
pub spec fn Show.lateness(self, place: Size, now: Duration) -> Duration? {
  if @held_since is none and @slots.get(place)?.phase is some(:counting(due)) {
    now - @time_held - due
  } else {
    none
  }
}

// Whether a cue has to wait after a restart. See `too_late`.
pub spec fn Show.is_too_late(self, place: Size, now: Duration, is_gap_known: Bool) -> Bool {
  @lateness(place, now) is some(by) and (by > @slots[place].cue.allowance or not is_gap_known)
}

fn Show.set_off_by_start(edit self, leader: Size, is_repeat: Bool, show_time: Duration) {
  proved require leader < @slots.size
    and @slots[leader].phase is :running
    and not @slots[leader].is_cut_short
  claim @has_only_new_slots(old self) and @owes_stop == old @owes_stop
  claim every place, slot in old @slots {
    @slots[place].is_moved(slot, slot.phase_after_start(leader, is_repeat, show_time))
  }

  for at, edit slot in @slots {
    invariant every other in 0..at {
      @slots[other].is_moved(
        (old @slots)[other],
        (old @slots)[other].phase_after_start(leader, is_repeat, show_time),
      )
    }

    if is_repeat and slot.cue.leader() == leader { slot.reinstate() }
    if slot.cue.trigger == :start_of(leader) { slot.follow(show_time) }
  }
}

// Its leader has set it off. That does nothing to a cue that has fired, or has been called off.
fn Slot.follow(edit self, from: Duration) {
  if @phase is :ready | :waiting(_) { @count_down(from) }
}

fn Slot.reinstate(edit self) {
  if @phase is :canceled { (@phase, @stopped_by) = (:ready, none) }
}

fn Slot.count_down(edit self, from: Duration) {
  proved require @takes == 0

  (@phase, @stopped_by) = (:counting(from + @cue.delay), none)
}

// The countdown that ends first, as its cue and the show time at which it's due.
fn Show.first_due(self) -> (Size, Duration)? {
  var first: (Size, Duration)? = none
  for place, slot in @slots {
    if slot.phase is :counting(due) {
      if first is some((_, earliest)) and earliest <= due { continue }
      first = (place, due)
    }
  }

  first
}

// How long it is until `due_step` has something to do, if nothing else happens.
pub fn Show.time_to_next(self, now: Duration) -> Duration? {
  // So the daemon can't sleep through a countdown's end.
  claim every place in 0..@slots.size {
    if @lateness(place, now) is some(late) { result is some(left) and left <= -late }
  }

  if @is_held() { return none }
  (_, due) = try @first_due()
  due - @show_time(now)
}

// What the clock calls for now. A cue may be late by its allowance or by `slack`, whichever is
// more.
pub fn Show.due_step(self, now: Duration, slack: Duration) -> Step? {
  claim match result {
    some(:fired(place, :timer)) =>
      @lateness(place, now) is some(late) and 0s <= late <= max(@slots[place].cue.allowance, slack)
    some(:overdue(place)) =>
      @lateness(place, now) is some(late) and late > max(@slots[place].cue.allowance, slack)
    some(_) => false
    none => every place in 0..@slots.size {
      not (@lateness(place, now) is some(late) and late >= 0s)
    }
  }

  if @is_held() { return none }
  (place, due) = try @first_due()
  if @show_time(now) < due { return none }
  is_in_time = @show_time(now) - due <= max(@slots[place].cue.allowance, slack)
  if is_in_time { :fired(place, :timer) } else { :overdue(place) }
}

// The latest time at which a cue that's counting down may fire, with `slack` as in `due_step`.
pub fn Show.last_chance(self, place: Size, slack: Duration) -> Duration {
  :counting(due) = @slots[place].phase else panic("the cue is counting down")
  due + max(@slots[place].cue.allowance, slack) + @time_held
}

// The cues that have to wait after a restart. If it isn't known how long the daemon was down, any
// countdown may have run out long ago.
pub fn Show.too_late(self, now: Duration, is_gap_known: Bool) -> List<Size> {
  claim every place in 0..@slots.size {
    result.has(place) == @is_too_late(place, now, is_gap_known)
  }

  var late = List<Size>()
  if @is_held() { return late }
  for place, slot in @slots {
    if slot.phase is :counting(due) {
      if not is_gap_known or @show_time(now) - due > slot.cue.allowance { late.push(place) }
    }
  }

  late
}
