// The rules of a show. A Show only changes by a Step, and each step is a record in the journal, so
// the same code runs the show, replays it after a crash and mirrors it on each console.
//
// A cue is given by its place in the sheet. `now` is the time since the performance opened.
// Countdowns run on show time, which is the same but for standing still during a hold.
import time
import ./outcome { Outcome }
import ./sheet { Cue, Sheet }

// A deliberate repeat names the take that it's to follow, so sending it twice fires once.
pub type Cause = go | timer | again(after_take: Int)

pub type Step =
  | called(Size)  // Go was pressed for a cue with a delay, so its countdown begins.
  | fired(Size, Cause)
  | overdue(Size)  // It's too late for the cue to fire by itself.
  | ended(place: Size, outcome: Outcome, at: time.Milliseconds)
  | skipped(Size)
  | aborted(Size?)  // One cue and all that follows from it, or else everything.
  | held
  | resumed

// Why a cue that would have fired by itself is waiting for the stage manager.
pub type WaitReason = overdue | leader_in_doubt

pub type Phase =
  | ready
  | counting(due: Duration)
  | waiting(WaitReason)
  | skipped
  | canceled  // It was aborted before it fired.
  | running
  | stopping  // It was aborted while it ran, and it or its cleanup is still running.
  | cleaning  // It was aborted once it was uncertain or had failed, so only its cleanup is run.
  | uncertain
  | over(Outcome)

// Whether the cue has a process running.
pub fn Phase.is_live(self) -> Bool { self is :running | :stopping | :cleaning }

// Whether the cue will stay as it is until the stage manager says what to do.
pub fn Phase.needs_decision(self) -> Bool { self is :waiting(_) | :uncertain }

pub table Refusal | message: Str {
  no_such_cue     | "there's no such cue"
  on_hold         | "the show is on hold"
  not_on_hold     | "the show isn't on hold"
  double_press    | "that came too soon after the last Go, so it was taken for a double press"
  already_called  | "that cue is already counting down"
  already_fired   | "that cue has already fired"
  not_fired       | "that cue hasn't fired yet"
  still_running   | "that cue is still running"
  wrong_take      | "that isn't the cue's latest take"
  not_due         | "that cue isn't due"
  not_running     | "that cue isn't running"
}

// One cue, and where it stands. A *take* is one firing of it.
pub type Slot {
  pub readonly cue: Cue,
  pub readonly phase: Phase = :ready,
  pub readonly takes: Int = 0,
  pub readonly fired_at: Duration = 0s,  // when its latest take began
}

pub type Show {
  pub readonly slots: List<Slot>,
  pub readonly held_since: Duration? = none,
  guard: Duration,
  time_held: Duration = 0s,  // in the holds that have ended
  last_press: Duration? = none,
}

pub fn Show.new(sheet: Sheet) -> Show {
  Show { slots: sheet.cues.map(cue => Slot { cue }), guard: sheet.guard }
}

pub fn Show.is_held(self) -> Bool { @held_since is not none }

pub fn Show.show_time(self, now: Duration) -> Duration { (@held_since else now) - @time_held }

// The cue that the next Go is for.
pub fn Show.standby(self) -> Size? {
  @slots.find_where(slot => slot.phase is :ready and slot.cue.trigger is :go)
}

// What pressing Go for a cue asks for. One that has waited already doesn't serve its delay again.
pub fn Show.go_step(self, place: Size) -> Step {
  slot = @slots[place]
  has_countdown = slot.cue.trigger is :go and slot.cue.delay > 0s and slot.phase is not :waiting(_)
  if has_countdown { :called(place) } else { :fired(place, :go) }
}

// The countdown that ends first, as its cue and the show time at which it's due.
fn Show.first_due(self) -> (Size, Duration)? {
  var first: (Size, Duration)? = none
  for place, slot in @slots {
    if slot.phase is :counting(due) {
      if first is some((_, earliest)) and earliest <= due { continue }
      first = (place, due)
    }
  }

  first
}

// How long it is until `due_step` has something to do, if nothing else happens.
pub fn Show.time_to_next(self, now: Duration) -> Duration? {
  if @is_held() { return none }
  (_, due) = try @first_due()
  due - @show_time(now)
}

// What the clock calls for now. A cue may be late by its allowance or by `slack`, whichever is
// more.
pub fn Show.due_step(self, now: Duration, slack: Duration) -> Step? {
  if @is_held() { return none }
  (place, due) = try @first_due()
  if @show_time(now) < due { return none }
  is_in_time = @show_time(now) - due <= max(@slots[place].cue.allowance, slack)
  if is_in_time { :fired(place, :timer) } else { :overdue(place) }
}

// The cues that have to wait after a restart. If it isn't known how long the daemon was down, any
// countdown may have run out long ago.
pub fn Show.too_late(self, now: Duration, is_gap_known: Bool) -> List<Size> {
  var late = List<Size>()
  if @is_held() { return late }
  for place, slot in @slots {
    if slot.phase is :counting(due) {
      if not is_gap_known or @show_time(now) - due > slot.cue.allowance { late.push(place) }
    }
  }

  late
}

// The one cue that a step is about.
pub fn Step.place(self) -> Size? {
  match self {
    :called(place) | :fired(place, _) | :overdue(place) | :ended(place, _, _) | :skipped(place) =>
      place
    :aborted(target) => target
    :held | :resumed => none
  }
}

fn Step.is_press(self) -> Bool { self is :called(_) | :fired(_, :go | :again(_)) }

// Why a step can't be taken now, or none if it can.
pub fn Show.refusal(self, step: Step, now: Duration) -> Refusal? {
  if step.place() is some(place) {
    slot = @slots.get(place) else return :no_such_cue
    if slot.refusal(step, @show_time(now)) is some(reason) { return reason }
  }

  if @is_held() and step is :called(_) | :fired(_, _) | :held { return :on_hold }
  if not @is_held() and step is :resumed { return :not_on_hold }

  // By the time of a second press, the console may have moved on to the next cue.
  if step.is_press() and @last_press is some(last) and now - last < @guard { return :double_press }
  none
}

fn Slot.refusal(self, step: Step, show_time: Duration) -> Refusal? {
  match step {
    :called(_) | :fired(_, :go) if @takes > 0 => :already_fired
    :called(_) | :fired(_, :go) if @phase is :counting(_) => :already_called
    :fired(_, :timer) if not (@phase is :counting(due) and due <= show_time) => :not_due
    :fired(_, :again(_)) if @takes == 0 => :not_fired
    :fired(_, :again(after_take)) if after_take != @takes => :wrong_take
    :fired(_, :again(_)) if @phase.is_live() => :still_running
    :overdue(_) if @phase is not :counting(_) => :not_due
    :ended(_, _, _) if not @phase.is_live() => :not_running
    :skipped(_) if @takes > 0 and @phase is not :uncertain => :already_fired
    else => none
  }
}

pub fn Show.apply(edit self, step: Step, now: Duration) fails Refusal {
  if @refusal(step, now) is some(reason) { fail reason }
  if step.is_press() { @last_press = now }
  show_time = @show_time(now)
  match step {
    :called(place) => @slots[place].count_down(show_time)
    :fired(place, _) => {
      @slots[place].fire(now)
      for edit slot in @slots {
        if slot.cue.trigger == :start_of(place) { slot.follow(show_time) }
      }
    }
    :overdue(place) => @slots[place].phase = :waiting(:overdue)
    :ended(place, outcome, at) => @end(place, outcome, @show_time(at))
    :skipped(place) => @slots[place].skip()
    :aborted(target) => @abort(target)
    :held => @held_since = now
    :resumed => (@time_held, @held_since) = (now - show_time, none)
  }
}

fn Show.end(edit self, place: Size, outcome: Outcome, show_time: Duration) {
  was_aborted = @slots[place].phase is not :running
  @slots[place].phase = if outcome is :lost { :uncertain } else { :over(outcome) }

  // An effect may finish just as it's aborted, and that mustn't set off the next.
  if was_aborted and outcome is not :lost { return }
  for edit slot in @slots {
    if not outcome.is_success() {
      if slot.cue.leader() == place { slot.doubt_leader() }
    } else if slot.cue.trigger == :end_of(place) {
      slot.follow(show_time)
    }
  }
}

fn Show.abort(edit self, target: Size?) {
  // A leader comes before its follow-ons, so one pass finds the whole chain.
  var chain = Set<Size>()
  for place, edit slot in @slots {
    is_follow_on = slot.cue.leader() is some(leader) and chain.has(leader)
    if target is none or target == place or is_follow_on {
      chain.add(place)
      slot.abort(is_named: target == place)
    }
  }
}

// A cue that failed long ago is left alone unless it's named, as its cleanup might undo later cues.
fn Slot.abort(edit self, is_named: Bool) {
  has_failed = @phase is :over(:ran(exit)) and exit is not :code(0)
  if @phase is :counting(_) | :waiting(_) {
    @phase = :canceled
  } else if @phase is :running {
    @phase = :stopping
  } else if @cue.cleanup is not none and (@phase is :uncertain or (is_named and has_failed)) {
    @phase = :cleaning
  }
}

fn Slot.count_down(edit self, from: Duration) { @phase = :counting(from + @cue.delay) }

fn Slot.fire(edit self, now: Duration) { (@phase, @takes, @fired_at) = (:running, @takes + 1, now) }

// Its leader has set it off. That does nothing to a cue that has fired, or has been skipped.
fn Slot.follow(edit self, from: Duration) {
  if @phase is :ready | :waiting(_) | :canceled { @count_down(from) }
}

fn Slot.doubt_leader(edit self) {
  if @phase is :ready | :counting(_) { @phase = :waiting(:leader_in_doubt) }
}

fn Slot.skip(edit self) {
  @phase = if @takes == 0 { :skipped } else { :over(:lost) }
}
