// The rules of a show. A Show only changes by a Step, and each step is a record in the journal, so
// the same code runs the show, replays it after a crash and mirrors it on each console.
//
// A cue is given by its place in the sheet. `now` is the time since the performance opened.
// Countdowns run on show time, which is the same but for standing still during a hold.
part show/aborts, show/stops, show/jumps, show/ends

import time
import ./guard { Accepted }
import ./outcome { Outcome }
import ./sheet { Cue, Sheet }

// A deliberate repeat names the take that it's to follow, so sending it twice fires once.
pub type Cause = go | timer | again(after_take: Int)

pub type Step =
  | called(Size)  // Go was pressed for a cue with a delay, so its countdown begins.
  | fired(Size, Cause)
  // The cue that has just fired is going ahead, so it stops those that it names.
  | stop_began(Size)
  | overdue(Size)  // It's too late for the cue to fire by itself.
  | came_on(Size)  // The command of a cue that stays on has exited with 0.
  // The effect has reached its limit, or its keeper has had a signal. Its end is still to come.
  | cut_short(Size)
  | ended(place: Size, outcome: Outcome, at: time.Milliseconds)
  | skipped(Size)
  | jumped(Size)    // That cue is put on standby.
  | aborted(Size?)  // One cue and all that follows from it, or else everything.
  // An abort has named a cue whose cleanup had failed. It's a step of its own, since older journals
  // have such aborts, and they ran nothing.
  | cleanup_retried(Size)
  | held
  | resumed

// Why a cue that would have fired by itself is waiting for the stage manager.
pub type WaitReason = overdue | leader_in_doubt

pub type Phase =
  | ready
  | counting(due: Duration)
  | waiting(WaitReason)
  | skipped
  | passed_over  // A jump or `--from` has skipped it, and a jump back can undo that.
  | canceled  // It was aborted or called off before it fired.
  | running  // This includes a cue that's on, and one that's cut short.
  | stopping  // It was aborted or stopped while it ran, and it or its cleanup is still running.
  | cleaning  // It was uncertain, or it or its cleanup had failed. Only its cleanup is being run.
  | uncertain
  | settled  // It was uncertain, and she has skipped it.
  | over(Outcome)

// Whether the cue has a keeper running.
pub fn Phase.is_live(self) -> Bool { self is :running | :stopping | :cleaning }

// Whether the cue will stay as it is until the stage manager says what to do.
pub fn Phase.needs_decision(self) -> Bool { self is :waiting(_) | :uncertain }

pub table Refusal  | message: Str {
  no_such_cue      | "there's no such cue"
  on_hold          | "the show is on hold"
  not_on_hold      | "the show isn't on hold"
  double_press     | "that came too soon after the last Go, so it was taken for a double press"
  already_called   | "that cue is already counting down"
  already_fired    | "that cue has already fired"
  follow_on        | "that cue is a follow-on, so it can't be on standby"
  not_fired        | "that cue hasn't fired yet"
  still_running    | "that cue is still running"
  wrong_take       | "that isn't the cue's latest take"
  not_due          | "that cue isn't due"
  not_running      | "that cue isn't running"
  nothing_to_retry | "that cue has no cleanup that has failed"
  no_stop_owed     | "that cue has no stop to begin"
}

// One cue, and where it stands. A *take* is one firing of it.
pub type Slot {
  pub readonly cue: Cue,
  pub readonly phase: Phase = :ready,
  pub readonly takes: Int = 0,
  pub readonly fired_at: Duration = 0s,     // when its latest take began
  pub readonly has_come_on: Bool = false,   // whether that take has
  pub readonly is_cut_short: Bool = false,  // by its limit, or by a signal to its keeper
  pub readonly retries: Int = 0,            // how many times its failed cleanup has been run again
  pub readonly stopped_by: Size? = none,    // the cue whose stop put it in this phase
}
  claim @takes >= 0
  claim (@takes == 0)
    == (@phase is :ready | :counting(_) | :waiting(_) | :skipped | :passed_over | :canceled)
  claim if @is_cut_short { @takes > 0 }
  claim @stopped_by is none
    or @phase is :canceled | :stopping | :cleaning | :over(:stopped(:abort, _))

// Whether it's done, or was stopped by another cue with nothing going wrong.
pub fn Slot.has_ended_well(self) -> Bool {
  @phase is :over(:ran(:code(0)))
    or (@stopped_by is not none and @phase is :over(:stopped(:abort, none | some(:code(0)))))
}

// Whether its keeper is to stop the effect, or clean it up.
pub fn Slot.is_winding_down(self) -> Bool {
  @phase is :stopping | :cleaning or (@phase is :running and @is_cut_short)
}

// Whether it had failed, and another cue's stop is cleaning it up.
pub fn Slot.is_cleaning_for_stop(self) -> Bool { @phase is :cleaning and @stopped_by is not none }

fn Slot.has_failed(self) -> Bool { @phase is :over(:ran(exit)) and exit is not :code(0) }

pub type Show {
  pub readonly slots: List<Slot>,
  // A firing can still be kept from starting, so its stop is a step of its own. This is the cue
  // that fired last, while that step is still to come.
  pub readonly owes_stop: Size? = none,
  pub readonly held_since: Duration? = none,
  pub readonly presses: Accepted,
  time_held: Duration = 0s,  // in the holds that have ended
  last_resume: Duration? = none,
}
  // A leader comes before its follow-ons.
  claim every place, slot in @slots {
    if slot.cue.leader() is some(leader) { leader < place }
  }

  // No follow-on of an uncertain cue is counting down.
  claim every slot in @slots {
    if slot.cue.leader() is some(leader)
        and leader < @slots.size
        and @slots[leader].phase is :uncertain {
      slot.phase is not :counting(_)
    }
  }

  // Nor is any of a cue that has been cut short, so none can fire by itself.
  claim every slot in @slots {
    if slot.cue.leader() is some(leader) and leader < @slots.size and @slots[leader].is_cut_short {
      slot.phase is not :counting(_)
    }
  }

pub fn Show.new(sheet: Sheet) -> Show {
  proved require sheet.has_leaders_first()
  claim result.slots.size == sheet.cues.size
  claim every place, slot in result.slots { slot.cue == sheet.cues[place] and slot.takes == 0 }
  claim result.held_since is none and result.time_held == 0s and result.last_resume is none
  claim result.presses.guard == sheet.guard and result.presses.times.is_empty()

  Show { slots: sheet.cues.map(cue => Slot { cue }), presses: Accepted.new(sheet.guard) }
}

pub fn Show.is_held(self) -> Bool { @held_since is not none }

// This is only right for a time since the last resume.
pub fn Show.show_time(self, now: Duration) -> Duration {
  // It stands still during a hold, and otherwise keeps pace with the clock.
  claim result == if @held_since is some(since) { since - @time_held } else { now - @time_held }

  (@held_since else now) - @time_held
}

// A Duration stops growing at 36,000 years, so sums of times are only exact well short of that.
spec fn Show.is_clock_exact(self, now: Duration) -> Bool {
  millennium = 24h * 365_000
  now.abs() <= millennium
    and @time_held.abs() <= millennium
    and (@held_since else 0s).abs() <= millennium
}

// What pressing Go for a cue asks for. One that has waited already doesn't serve its delay again.
pub fn Show.go_step(self, place: Size) -> Step {
  // A Go is never a repeat, and it's never for another cue.
  claim result == :called(place) or result == :fired(place, :go)

  // A cue that waits for Go serves its delay, unless it has waited already.
  claim (result is :called(_))
    == (@slots[place].cue.trigger is :go
      and @slots[place].cue.delay > 0s
      and @slots[place].phase is not :waiting(_))

  slot = @slots[place]
  has_countdown = slot.cue.trigger is :go and slot.cue.delay > 0s and slot.phase is not :waiting(_)
  if has_countdown { :called(place) } else { :fired(place, :go) }
}

// How far past its time a cue is, if it's counting down and the show isn't on hold.
pub spec fn Show.lateness(self, place: Size, now: Duration) -> Duration? {
  if @held_since is none and @slots.get(place)?.phase is some(:counting(due)) {
    now - @time_held - due
  } else {
    none
  }
}

// Whether a cue has to wait after a restart. See `too_late`.
pub spec fn Show.is_too_late(self, place: Size, now: Duration, is_gap_known: Bool) -> Bool {
  @lateness(place, now) is some(by) and (by > @slots[place].cue.allowance or not is_gap_known)
}

// When a cue's trigger came, if this step is that trigger. An end that's only heard of after a
// resume counts from that resume.
spec fn Show.triggered_at(self, place: Size, step: Step, now: Duration) -> Duration? {
  trigger = (try @slots.get(place)).cue.trigger
  match step {
    :called(called) if called == place and trigger is :go => now
    :fired(leader, _) if trigger == :start_of(leader) => now
    :ended(leader, outcome, at)
      if trigger == :end_of(leader) and @is_success(leader, outcome) => if @last_resume
            is some(resumed)
          and at < resumed {
            resumed
          } else {
            at
          }
    else => none
  }
}

// Whether nothing has stopped a cue since it fired.
pub fn Show.may_start(self, place: Size) -> Bool {
  not @is_held() and @slots[place].phase is :running
}

// The countdown that ends first, as its cue and the show time at which it's due.
fn Show.first_due(self) -> (Size, Duration)? {
  var first: (Size, Duration)? = none
  for place, slot in @slots {
    if slot.phase is :counting(due) {
      if first is some((_, earliest)) and earliest <= due { continue }
      first = (place, due)
    }
  }

  first
}

// How long it is until `due_step` has something to do, if nothing else happens.
pub fn Show.time_to_next(self, now: Duration) -> Duration? {
  // So the daemon can't sleep through a countdown's end.
  claim every place in 0..@slots.size {
    if @lateness(place, now) is some(late) { result is some(left) and left <= -late }
  }

  if @is_held() { return none }
  (_, due) = try @first_due()
  due - @show_time(now)
}

// What the clock calls for now. A cue may be late by its allowance or by `slack`, whichever is
// more.
pub fn Show.due_step(self, now: Duration, slack: Duration) -> Step? {
  claim match result {
    some(:fired(place, :timer)) =>
      @lateness(place, now) is some(late) and 0s <= late <= max(@slots[place].cue.allowance, slack)
    some(:overdue(place)) =>
      @lateness(place, now) is some(late) and late > max(@slots[place].cue.allowance, slack)
    some(_) => false
    none => every place in 0..@slots.size {
      not (@lateness(place, now) is some(late) and late >= 0s)
    }
  }

  if @is_held() { return none }
  (place, due) = try @first_due()
  if @show_time(now) < due { return none }
  is_in_time = @show_time(now) - due <= max(@slots[place].cue.allowance, slack)
  if is_in_time { :fired(place, :timer) } else { :overdue(place) }
}

// The latest time at which a cue that's counting down may fire, with `slack` as in `due_step`.
pub fn Show.last_chance(self, place: Size, slack: Duration) -> Duration {
  :counting(due) = @slots[place].phase else panic("the cue is counting down")
  due + max(@slots[place].cue.allowance, slack) + @time_held
}

// The cues that have to wait after a restart. If it isn't known how long the daemon was down, any
// countdown may have run out long ago.
pub fn Show.too_late(self, now: Duration, is_gap_known: Bool) -> List<Size> {
  claim every place in 0..@slots.size {
    result.has(place) == @is_too_late(place, now, is_gap_known)
  }

  var late = List<Size>()
  if @is_held() { return late }
  for place, slot in @slots {
    if slot.phase is :counting(due) {
      if not is_gap_known or @show_time(now) - due > slot.cue.allowance { late.push(place) }
    }
  }

  late
}

// The one cue that a step is about.
pub fn Step.place(self) -> Size? {
  match self {
    :called(place) | :fired(place, _) | :overdue(place) | :skipped(place) | :jumped(place) => place
    :stop_began(place) | :came_on(place) | :ended(place, _, _) | :cleanup_retried(place) => place
    :cut_short(place) => place
    :aborted(target) => target
    :held | :resumed => none
  }
}

pub spec fn Step.fires(self, place: Int) -> Bool { self is :fired(fired, _) and fired == place }

pub fn Step.is_press(self) -> Bool { self is :called(_) | :fired(_, :go | :again(_)) }

spec fn Show.has_press_near(self, time: Duration) -> Bool {
  any other in @presses.times { -@presses.guard < time - other < @presses.guard }
}

// Why a step can't be taken now, or none if it can. `given_at` is when she gave a Go or a repeat,
// if that wasn't now.
pub fn Show.refusal(self, step: Step, now: Duration, given_at: Duration? = none) -> Refusal? {
  if step.place() is some(place) {
    slot = @slots.get(place) else return :no_such_cue
    if slot.refusal(step, @show_time(now)) is some(reason) { return reason }
  }

  if @is_held() and step is :called(_) | :fired(_, _) | :held { return :on_hold }
  if not @is_held() and step is :resumed { return :not_on_hold }
  if step is :stop_began(place) and not (@owes_stop == place and @may_start(place)) {
    return :no_stop_owed
  }

  // By the time of a second press, the console may have moved on to the next cue.
  if step.is_press() and @presses.has_one_near(given_at else now) { return :double_press }
  none
}

fn Slot.refusal(self, step: Step, show_time: Duration) -> Refusal? {
  match step {
    :jumped(_) if @cue.trigger is not :go => :follow_on
    :called(_) | :fired(_, :go) | :jumped(_) if @takes > 0 => :already_fired
    :called(_) | :fired(_, :go) | :jumped(_) if @phase is :counting(_) => :already_called
    :called(_) if @cue.trigger is not :go => :not_due
    :fired(_, :timer) if not (@phase is :counting(due) and due <= show_time) => :not_due
    :fired(_, :again(_)) if @takes == 0 => :not_fired
    :fired(_, :again(after_take)) if after_take != @takes => :wrong_take
    :fired(_, :again(_)) if @phase.is_live() => :still_running
    :overdue(_) if @phase is not :counting(_) => :not_due
    :came_on(_) if @phase is not :running or not @cue.stays_on => :not_running
    :cut_short(_) if not @is_leading() => :not_running
    :ended(_, _, _) if not @phase.is_live() => :not_running
    :cleanup_retried(_) if not @has_failed_cleanup() => :nothing_to_retry
    :skipped(_) if @takes > 0 and @phase is not :uncertain => :already_fired
    else => none
  }
}

pub fn Show.apply(edit self, step: Step, now: Duration, given_at: Duration? = none) fails Refusal {
  claim succeeds == ((old self).refusal(step, now, given_at) is none)
  claim if fails { identical(self, old self) }
  claim @slots.size == old @slots.size and @presses.guard == old @presses.guard
  claim every place, slot in @slots { slot.cue == (old @slots)[place].cue }

  // Each firing is counted, and a cue that has fired only fires again by a repeat of its latest
  // take.
  claim if succeeds {
    every place, slot in @slots {
      slot.takes == (old @slots)[place].takes + if step.fires(place) { 1 } else { 0 }
    }
  }

  claim if succeeds and step is :fired(place, cause) {
    place < @slots.size
      and if cause is :again(after_take) {
        (old @slots)[place].takes == after_take > 0
      } else {
        (old @slots)[place].takes == 0
      }
  }

  // A hold is never refused unless there's one already, and it lasts until a resume.
  claim @held_since == match step {
    :held => some(old @held_since else now)
    :resumed => none
    else => old @held_since
  }

  // Each hold is added to the time held, once and in full. So no step makes show time jump.
  claim if step is not :resumed { @time_held == old @time_held }
  claim if (old self).is_clock_exact(now) {
    @show_time(now) == (old self).show_time(now)
      and if step is :resumed {
        @time_held == old @time_held + (now - (old @held_since else now))
      }
  }

  claim @last_resume == if succeeds and step is :resumed { some(now) } else { old @last_resume }
  claim if step is :held | :resumed { @slots == old @slots }

  // Nothing fires during a hold, or before its countdown has ended.
  claim if succeeds and step is :called(_) | :fired(_, _) { old @held_since is none }
  claim if succeeds and step is :fired(place, :timer) {
    (old self).lateness(place, now) is some(late) and late >= 0s
  }

  // A press that she gave within the guard time of another does nothing, whichever cue it's for.
  claim if succeeds and step is :called(_) | :fired(_, :go | :again(_)) {
    @presses.times == old @presses.times + [given_at else now]
      and not (old self).has_press_near(given_at else now)
  } else {
    @presses == old @presses
  }

  // A Go for a cue that hasn't fired is obeyed, unless there's a hold or it's a double press.
  claim if step.place() is some(place)
      and place < @slots.size
      and (step is :fired(_, :go) or (step is :called(_) and @slots[place].cue.trigger is :go))
      and (old @slots)[place].phase is :ready | :waiting(_) | :skipped | :passed_over | :canceled {
    succeeds or old @held_since is not none or (old self).has_press_near(given_at else now)
  }

  // A second Go neither cuts a countdown short nor starts it again.
  claim if succeeds and step is :called(place) | :fired(place, :go) {
    place < @slots.size and (old @slots)[place].phase is not :counting(_)
  }

  // A countdown begins only at the cue's own trigger, and is for its whole delay.
  claim every place, slot in @slots {
    if slot.phase is :counting(due) and slot.phase != (old @slots)[place].phase {
      (old self).triggered_at(place, step, now) is some(at)
        and due == @show_time(at) + slot.cue.delay
    }
  }

  // The trigger does begin it, for each cue that hasn't fired, been called off or begun already.
  // But an effect that was aborted or cut short sets nothing off.
  claim if succeeds {
    every place, slot in old @slots {
      if (old self).triggered_at(place, step, now) is not none
          and (slot.phase is :ready | :waiting(_)
            or (slot.phase is :canceled and step is :called(_) | :fired(_, :again(_)))) {
        (@slots[place].phase is :counting(_))
          == not (step is :ended(leader, _, _) and not (old self).is_playing_out(leader))
      }
    }
  }

  // What the clock calls for is never refused.
  claim if step is :fired(place, :timer) | :overdue(place)
      and (old self).lateness(place, now) is some(late)
      and late >= 0s {
    succeeds
  }

  // A step leaves alone every cue but its own and that one's follow-ons, unless it's an abort, a
  // stop or a jump. Only a firing, an end or being cut short affects the follow-ons, and only those
  // that have never fired or been skipped.
  claim every place, slot in old @slots {
    if step is not :aborted(_) | :stop_began(_) | :jumped(_)
        and step.place() != place
        and @slots[place] != slot {
      step is :fired(leader, _) | :cut_short(leader) | :ended(leader, _, _)
        and slot.cue.leader() == leader
        and slot.takes == 0
        and slot.phase is not :skipped | :passed_over
    }
  }

  // Where a step leaves its own cue.
  claim if succeeds and step.place() is some(place) {
    place < @slots.size and match step {
      :called(_) => @slots[place].phase is :counting(_)
      :fired(_, _) => @slots[place].phase is :running and not (old @slots)[place].phase.is_live()
      :overdue(_) => @slots[place].phase == :waiting(:overdue)
      :came_on(_) => @slots[place].phase is :running and @slots[place].has_come_on
      else => true
    }
  }

  // Only a firing sets a cue running. Only its end, an abort or a stop takes it out of that, and
  // only its end makes it look over.
  claim every place, slot in old @slots {
    (if @slots[place].phase is :running { slot.phase is :running or step.fires(place) })
      and (if slot.phase is :running and @slots[place].phase is :stopping {
        step is :aborted(_) | :stop_began(_)
      })
      and if slot.phase.is_live() and not @slots[place].phase.is_live() {
        step is :ended(ended, _, _) and ended == place
      }
  }

  if @refusal(step, now, given_at) is some(reason) { fail reason }
  if step.is_press() { @presses.add(given_at else now) }
  show_time = @show_time(now)
  match step {
    :called(place) => @slots[place].count_down(show_time)
    :fired(place, cause) => {
      @slots[place].fire(now)
      @owes_stop = if @slots[place].cue.stops.is_empty() { none } else { some(place) }
      @set_off_by_start(place, cause is :again(_), show_time)
    }
    :stop_began(place) => @begin_stop(place)
    :overdue(place) => @slots[place].phase = :waiting(:overdue)
    :came_on(place) => @slots[place].has_come_on = true
    :cut_short(place) => @cut_short(place)
    :ended(place, outcome, at) => @end(place, outcome, @show_time(max(at, @last_resume else at)))
    :skipped(place) if @slots[place].is_left_out_by_from(now) => @slots[place].phase = :passed_over
    :skipped(place) => @slots[place].skip()
    :jumped(place) => @jump(place)
    :aborted(target) => @abort(target)
    :cleanup_retried(place) => @slots[place].retry_cleanup()
    :held => @held_since = now
    :resumed => (@time_held, @held_since, @last_resume) = (now - show_time, none, now)
  }
}

// The show as `apply` leaves it, whether or not the step is refused. It's for the lemmas in show/,
// since a claim can't make a call that edits.
fn Show.after(self, step: Step, now: Duration, given_at: Duration?) -> Show {
  var show = copy self
  show.apply(step, now, given_at) catch _ {}
  show
}

fn Show.set_off_by_start(edit self, leader: Size, is_repeat: Bool, show_time: Duration) {
  proved require leader < @slots.size
    and @slots[leader].phase is :running
    and not @slots[leader].is_cut_short
  claim @has_only_new_slots(old self) and @owes_stop == old @owes_stop
  claim every place, slot in old @slots {
    @slots[place].is_moved(slot, slot.phase_after_start(leader, is_repeat, show_time))
  }

  for at, edit slot in @slots {
    invariant every other in 0..at {
      @slots[other].is_moved(
        (old @slots)[other],
        (old @slots)[other].phase_after_start(leader, is_repeat, show_time),
      )
    }

    if is_repeat and slot.cue.leader() == leader { slot.reinstate() }
    if slot.cue.trigger == :start_of(leader) { slot.follow(show_time) }
  }
}

spec fn Slot.phase_after_start(self, leader: Size, is_repeat: Bool, show_time: Duration) -> Phase {
  is_back = is_repeat and @cue.leader() == leader and @phase is :canceled
  if @cue.trigger == :start_of(leader) and (is_back or @phase is :ready | :waiting(_)) {
    return :counting(show_time + @cue.delay)
  }

  if is_back { :ready } else { @phase }
}

spec fn Show.has_only_new_slots(self, before: Show) -> Bool {
  @slots.size == before.slots.size
    and @held_since == before.held_since
    and @time_held == before.time_held
    and @last_resume == before.last_resume
    and @presses == before.presses
}

// It's the same take of the same cue, in this phase. If that's no change, nothing has changed.
spec fn Slot.is_moved(self, before: Slot, phase: Phase) -> Bool {
  @cue == before.cue
    and @takes == before.takes
    and @is_cut_short == before.is_cut_short
    and @phase == phase
    and if phase == before.phase { self == before }
}

fn Slot.count_down(edit self, from: Duration) {
  proved require @takes == 0

  (@phase, @stopped_by) = (:counting(from + @cue.delay), none)
}

fn Slot.fire(edit self, now: Duration) {
  self = Slot { cue: @cue, phase: :running, takes: @takes + 1, fired_at: now }
}

// Its leader has set it off. That does nothing to a cue that has fired, or has been called off.
fn Slot.follow(edit self, from: Duration) {
  if @phase is :ready | :waiting(_) { @count_down(from) }
}

fn Slot.reinstate(edit self) {
  if @phase is :canceled { (@phase, @stopped_by) = (:ready, none) }
}
