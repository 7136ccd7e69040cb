// The rules of a show. A Show only changes by a Step, and each step is a record in the journal, so
// the same code runs the show, replays it after a crash and mirrors it on each console.
//
// A cue is given by its place in the sheet. `now` is the time since the performance opened.
// Countdowns run on show time, which is the same but for standing still during a hold.
//
// This file has the state, `refusal` and `apply`, with what's claimed of every step. Each part has
// one subject: first a lemma with all that's claimed of `apply` on that subject, then the spec
// functions that it uses, and then the code.
part show/firing, show/holds, show/countdowns, show/ends, show/aborts, show/stops, show/jumps

import time
import ./guard { Accepted }
import ./outcome { Outcome }
import ./sheet { Cue, Sheet }

// A deliberate repeat names the take that it's to follow, so sending it twice fires once.
pub type Cause = go | timer | again(after_take: Int)

pub type Step =
  | called(Size)  // Go was pressed for a cue with a delay, so its countdown begins.
  | fired(Size, Cause)
  // The cue that has just fired is going ahead, so it stops those that it names.
  | stop_began(Size)
  | overdue(Size)  // It's too late for the cue to fire by itself.
  | came_on(Size)  // The command of a cue that stays on has exited with 0.
  // The effect has reached its limit, or its keeper has had a signal. Its end is still to come.
  | cut_short(Size)
  | ended(place: Size, outcome: Outcome, at: time.Milliseconds)
  | skipped(Size)
  | jumped(Size)    // That cue is put on standby.
  | aborted(Size?)  // One cue and all that follows from it, or else everything.
  // An abort has named a cue whose cleanup had failed. It's a step of its own, since older journals
  // have such aborts, and they ran nothing.
  | cleanup_retried(Size)
  | held
  | resumed

// Why a cue that would have fired by itself is waiting for the stage manager.
pub type WaitReason = overdue | leader_in_doubt

pub type Phase =
  | ready
  | counting(due: Duration)
  | waiting(WaitReason)
  | skipped
  | passed_over  // A jump or `--from` has skipped it, and a jump back can undo that.
  | canceled  // It was aborted or called off before it fired.
  | running  // This includes a cue that's on, and one that's cut short.
  | stopping  // It was aborted or stopped while it ran, and it or its cleanup is still running.
  | cleaning  // It was uncertain, or it or its cleanup had failed. Only its cleanup is being run.
  | uncertain
  | settled  // It was uncertain, and she has skipped it.
  | over(Outcome)

// Whether the cue has a keeper running.
pub fn Phase.is_live(self) -> Bool { self is :running | :stopping | :cleaning }

// Whether the cue will stay as it is until the stage manager says what to do.
pub fn Phase.needs_decision(self) -> Bool { self is :waiting(_) | :uncertain }

pub table Refusal  | message: Str {
  no_such_cue      | "there's no such cue"
  on_hold          | "the show is on hold"
  not_on_hold      | "the show isn't on hold"
  double_press     | "that came too soon after the last Go, so it was taken for a double press"
  already_called   | "that cue is already counting down"
  already_fired    | "that cue has already fired"
  follow_on        | "that cue is a follow-on, so it can't be on standby"
  not_fired        | "that cue hasn't fired yet"
  still_running    | "that cue is still running"
  wrong_take       | "that isn't the cue's latest take"
  not_due          | "that cue isn't due"
  not_running      | "that cue isn't running"
  nothing_to_retry | "that cue has no cleanup that has failed"
  no_stop_owed     | "that cue has no stop to begin"
}

// One cue, and where it stands. A *take* is one firing of it.
pub type Slot {
  pub readonly cue: Cue,
  pub readonly phase: Phase = :ready,
  pub readonly takes: Int = 0,
  pub readonly fired_at: Duration = 0s,     // when its latest take began
  pub readonly has_come_on: Bool = false,   // whether that take has
  pub readonly is_cut_short: Bool = false,  // by its limit, or by a signal to its keeper
  pub readonly retries: Int = 0,            // how many times its failed cleanup has been run again
  pub readonly stopped_by: Size? = none,    // the cue whose stop put it in this phase
}
  claim @takes >= 0
  claim (@takes == 0)
    == (@phase is :ready | :counting(_) | :waiting(_) | :skipped | :passed_over | :canceled)
  claim if @is_cut_short { @takes > 0 }
  claim @stopped_by is none
    or @phase is :canceled | :stopping | :cleaning | :over(:stopped(:abort, _))

// Whether it's done, or was stopped by another cue with nothing going wrong.
pub fn Slot.has_ended_well(self) -> Bool {
  @phase is :over(:ran(:code(0)))
    or (@stopped_by is not none and @phase is :over(:stopped(:abort, none | some(:code(0)))))
}

// Whether its keeper is to stop the effect, or clean it up.
pub fn Slot.is_winding_down(self) -> Bool {
  @phase is :stopping | :cleaning or (@phase is :running and @is_cut_short)
}

// Whether it had failed, and another cue's stop is cleaning it up.
pub fn Slot.is_cleaning_for_stop(self) -> Bool { @phase is :cleaning and @stopped_by is not none }

fn Slot.has_failed(self) -> Bool { @phase is :over(:ran(exit)) and exit is not :code(0) }

pub type Show {
  pub readonly slots: List<Slot>,
  // A firing can still be kept from starting, so its stop is a step of its own. This is the cue
  // that fired last, while that step is still to come.
  pub readonly owes_stop: Size? = none,
  pub readonly held_since: Duration? = none,
  pub readonly presses: Accepted,
  time_held: Duration = 0s,  // in the holds that have ended
  last_resume: Duration? = none,
}
  // A leader comes before its follow-ons.
  claim every place, slot in @slots {
    if slot.cue.leader() is some(leader) { leader < place }
  }

  // No follow-on of an uncertain cue is counting down.
  claim every slot in @slots {
    if slot.cue.leader() is some(leader)
        and leader < @slots.size
        and @slots[leader].phase is :uncertain {
      slot.phase is not :counting(_)
    }
  }

  // Nor is any of a cue that has been cut short, so none can fire by itself.
  claim every slot in @slots {
    if slot.cue.leader() is some(leader) and leader < @slots.size and @slots[leader].is_cut_short {
      slot.phase is not :counting(_)
    }
  }

pub fn Show.new(sheet: Sheet) -> Show {
  proved require sheet.has_leaders_first()
  claim result.slots.size == sheet.cues.size
  claim every place, slot in result.slots { slot.cue == sheet.cues[place] and slot.takes == 0 }
  claim result.held_since is none and result.time_held == 0s and result.last_resume is none
  claim result.presses.guard == sheet.guard and result.presses.times.is_empty()

  Show { slots: sheet.cues.map(cue => Slot { cue }), presses: Accepted.new(sheet.guard) }
}

// The one cue that a step is about.
pub fn Step.place(self) -> Size? {
  match self {
    :called(place) | :fired(place, _) | :overdue(place) | :skipped(place) | :jumped(place) => place
    :stop_began(place) | :came_on(place) | :ended(place, _, _) | :cleanup_retried(place) => place
    :cut_short(place) => place
    :aborted(target) => target
    :held | :resumed => none
  }
}

// Why a step can't be taken now, or none if it can. `given_at` is when she gave a Go or a repeat,
// if that wasn't now.
pub fn Show.refusal(self, step: Step, now: Duration, given_at: Duration? = none) -> Refusal? {
  if step.place() is some(place) {
    slot = @slots.get(place) else return :no_such_cue
    if slot.refusal(step, @show_time(now)) is some(reason) { return reason }
  }

  if @is_held() and step is :called(_) | :fired(_, _) | :held { return :on_hold }
  if not @is_held() and step is :resumed { return :not_on_hold }
  if step is :stop_began(place) and not (@owes_stop == place and @may_start(place)) {
    return :no_stop_owed
  }

  // By the time of a second press, the console may have moved on to the next cue.
  if step.is_press() and @presses.has_one_near(given_at else now) { return :double_press }
  none
}

fn Slot.refusal(self, step: Step, show_time: Duration) -> Refusal? {
  match step {
    :jumped(_) if @cue.trigger is not :go => :follow_on
    :called(_) | :fired(_, :go) | :jumped(_) if @takes > 0 => :already_fired
    :called(_) | :fired(_, :go) | :jumped(_) if @phase is :counting(_) => :already_called
    :called(_) if @cue.trigger is not :go => :not_due
    :fired(_, :timer) if not (@phase is :counting(due) and due <= show_time) => :not_due
    :fired(_, :again(_)) if @takes == 0 => :not_fired
    :fired(_, :again(after_take)) if after_take != @takes => :wrong_take
    :fired(_, :again(_)) if @phase.is_live() => :still_running
    :overdue(_) if @phase is not :counting(_) => :not_due
    :came_on(_) if @phase is not :running or not @cue.stays_on => :not_running
    :cut_short(_) if not @is_leading() => :not_running
    :ended(_, _, _) if not @phase.is_live() => :not_running
    :cleanup_retried(_) if not @has_failed_cleanup() => :nothing_to_retry
    :skipped(_) if @takes > 0 and @phase is not :uncertain => :already_fired
    else => none
  }
}

pub fn Show.apply(edit self, step: Step, now: Duration, given_at: Duration? = none) fails Refusal {
  claim succeeds == ((old self).refusal(step, now, given_at) is none)
  claim if fails { identical(self, old self) }
  claim @slots.size == old @slots.size and @presses.guard == old @presses.guard
  claim every place, slot in @slots { slot.cue == (old @slots)[place].cue }
  claim if step is not :held | :resumed {
    @held_since == old @held_since and @time_held == old @time_held
  }

  // A step leaves alone every cue but its own and that one's follow-ons, unless it's an abort, a
  // stop or a jump. Only a firing, an end or being cut short affects the follow-ons, and only those
  // that have never fired or been skipped.
  claim every place, slot in old @slots {
    if step is not :aborted(_) | :stop_began(_) | :jumped(_)
        and step.place() != place
        and @slots[place] != slot {
      step is :fired(leader, _) | :cut_short(leader) | :ended(leader, _, _)
        and slot.cue.leader() == leader
        and slot.takes == 0
        and slot.phase is not :skipped | :passed_over
    }
  }

  // Where a step leaves its own cue.
  claim if succeeds and step.place() is some(place) {
    place < @slots.size and match step {
      :called(_) => @slots[place].phase is :counting(_)
      :fired(_, _) => @slots[place].phase is :running and not (old @slots)[place].phase.is_live()
      :overdue(_) => @slots[place].phase == :waiting(:overdue)
      :came_on(_) => @slots[place].phase is :running and @slots[place].has_come_on
      else => true
    }
  }

  // Only a firing sets a cue running. Only its end, an abort or a stop takes it out of that, and
  // only its end makes it look over.
  claim every place, slot in old @slots {
    (if @slots[place].phase is :running { slot.phase is :running or step.fires(place) })
      and (if slot.phase is :running and @slots[place].phase is :stopping {
        step is :aborted(_) | :stop_began(_)
      })
      and if slot.phase.is_live() and not @slots[place].phase.is_live() {
        step is :ended(ended, _, _) and ended == place
      }
  }

  if @refusal(step, now, given_at) is some(reason) { fail reason }
  if step.is_press() { @presses.add(given_at else now) }
  show_time = @show_time(now)
  match step {
    :called(place) => @slots[place].count_down(show_time)
    :fired(place, cause) => {
      @slots[place].fire(now)
      @owes_stop = if @slots[place].cue.stops.is_empty() { none } else { some(place) }
      @set_off_by_start(place, cause is :again(_), show_time)
    }
    :stop_began(place) => @begin_stop(place)
    :overdue(place) => @slots[place].phase = :waiting(:overdue)
    :came_on(place) => @slots[place].has_come_on = true
    :cut_short(place) => @cut_short(place)
    :ended(place, outcome, at) => @end(place, outcome, @show_time(max(at, @last_resume else at)))
    :skipped(place) if @slots[place].is_left_out_by_from(now) => @slots[place].phase = :passed_over
    :skipped(place) => @slots[place].skip()
    :jumped(place) => @jump(place)
    :aborted(target) => @abort(target)
    :cleanup_retried(place) => @slots[place].retry_cleanup()
    :held => @held_since = now
    :resumed => (@time_held, @held_since, @last_resume) = (now - show_time, none, now)
  }
}

// The show as `apply` leaves it, whether or not the step is refused. It's for the lemmas in show/,
// since a claim can't make a call that edits.
fn Show.after(self, step: Step, now: Duration, given_at: Duration?) -> Show {
  var show = copy self
  show.apply(step, now, given_at) catch _ {}
  show
}

spec fn Show.has_only_new_slots(self, before: Show) -> Bool {
  @slots.size == before.slots.size
    and @held_since == before.held_since
    and @time_held == before.time_held
    and @last_resume == before.last_resume
    and @presses == before.presses
}

// It's the same take of the same cue, in this phase. If that's no change, nothing has changed.
spec fn Slot.is_moved(self, before: Slot, phase: Phase) -> Bool {
  @cue == before.cue
    and @takes == before.takes
    and @is_cut_short == before.is_cut_short
    and @phase == phase
    and if phase == before.phase { self == before }
}
