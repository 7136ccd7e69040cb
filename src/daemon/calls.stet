// What the consoles ask for. An abort or a hold is taken at once, and any other call is queued.
part of daemon

// A Go or a repeat that took longer than this to be heard is no longer the moment that she meant.
const max_call_age = 2s

// A call that has to be journaled before it's carried out, and so waits its turn.
type Queued { caller: Caller, call: Call, given: Given }

fn Daemon.hear_consoles(edit self) {
  claim @has_kept(old @coming)

  for (caller, request) in @consoles.take_requests() { @handle(caller, request) }
}

// Answers a request at once, unless it has to wait for the journal.
fn Daemon.handle(edit self, caller: Caller, request: Request) {
  // While a console has control, no other caller's call is taken or queued.
  claim if old @consoles.control.holder is some(other) and other.id != caller.id {
    Daemon.abort_or_hold never called and @queue == old @queue
  }

  // And it only loses control to a caller that asks to take it over.
  claim if request is not :take_control(_)
      or (request is :take_control(false)
        and old @consoles.control.holder is some(other)
        and other.id != caller.id) {
    @consoles.control.holder == old @consoles.control.holder
  }

  // A call takes at most one step here, which is the abort or the hold that it asks for.
  claim Daemon.abort_or_hold.calls.size <= 1
  claim before Daemon.abort_or_hold(_, step) {
    request is :call(call, _) and asks_for(call, step, old @performance.sheet)
  }

  // An abort or a hold is taken however old it is, and never waits for the journal.
  claim never uses Journal.append
  claim if request is :call(call, _) and (old @consoles.control).obeys(caller.id) {
    if call is :abort(none) | :hold
        or (call is :abort(some(name))
          and (old @performance.sheet.cues).any(cue => cue.name == name)) {
      Daemon.abort_or_hold called
    }
  }

  refusal: Text? = match request {
    :take_control(is_takeover) => @give_control(caller, is_takeover)
    :call(_, _) if not @consoles.control.obeys(caller.id) => @who_has_control()
    :call(call, _) if call is :abort(_) | :hold => if step_for(call, @performance) is some(step) {
      @abort_or_hold(step)
    } else {
      "there's no such cue"
    }
    :call(call, given) => return @queue.push_back(Queued { caller, call, given })
  }

  @consoles.answer(caller.id, refusal)
}

fn Daemon.give_control(edit self, caller: Caller, is_takeover: Bool) -> Text? {
  holder = @consoles.control.holder
  if not @consoles.control.grant(caller, is_takeover) { return @who_has_control() }
  if holder != caller {
    @add(@performance.now(), :control_taken(caller.process, holder?.process))
  }

  none
}

fn Daemon.who_has_control(self) -> Text {
  holder = @consoles.control.holder else panic("only a holder keeps another console out")
  "the console in process {holder.process} has control"
}

// Carries out an abort or a hold, which is journaled afterward. Returns why it can't, if it can't.
fn Daemon.abort_or_hold(edit self, step: Step) -> Text? {
  proved require step is :aborted(_) | :held

  // An abort is taken and passed on, whatever the journal is doing.
  claim if step is :aborted(target) and (target else -1) < old @performance.show.slots.size {
    result is none and Daemon.deliver_aborts_and_stops called
  }

  // A failed cleanup is only tried again for an abort that names its cue.
  claim before Daemon.retry_failed_cleanup(_, place, _) { step == :aborted(place) }

  // After a hold, the show is on hold.
  claim if step is :held { @performance.show.held_since is not none }

  claim before Daemon.deliver_aborts_and_stops(_) {
    any Performance.add(_, added) returned _ { added.event == :step(step) }
  }

  // It's only taken once there's a reminder of it for the next daemon, or a warning that there
  // isn't.
  claim before Daemon.add(daemon, at, event) {
    if event == :step(step) {
      daemon.reminders.is_any_missing
        or (last Reminders.leave(_, left) returned _
          and left.matter == :taken(step)
          and left.uptime == daemon.performance.timebase.origin + at)
    }
  }

  @add_coming()
  has_overtaken = @refuse_overtaken(step)
  now = @performance.now()
  if @performance.show.refusal(step, now) is some(refusal) {
    // A hold that has overtaken a resume has done its job.
    return if has_overtaken and step is :held { none } else { refusal.message }
  }

  _ = @reminders.remind(:taken(step), now, @performance)
  @add(now, :step(step))
  @withhold_if_overtaken(if step is :held { "held" } else { "aborted" })
  if step is :aborted(some(named)) { @retry_failed_cleanup(named, now) }
  if step is :aborted(_) { @deliver_aborts_and_stops() }
  none
}

fn Daemon.retry_failed_cleanup(edit self, place: Size, now: Duration) {
  step: Step = :cleanup_retried(place)
  if @performance.show.refusal(step, now) is not none { return }
  _ = @reminders.remind(:taken(step), now, @performance)
  @add(now, :step(step))
}

// Refuses each queued call that would undo an abort or a hold that she made after it. Returns
// whether there were any.
fn Daemon.refuse_overtaken(edit self, later: Step) -> Bool {
  overtaken = @queue.filter(queued => would_undo(queued.call, later, @performance))
  @queue.retain(queued => not would_undo(queued.call, later, @performance))
  for queued in overtaken {
    @lapse(queued)
    @consoles.answer(queued.caller.id, "a later abort or hold has overtaken that call")
  }

  not overtaken.is_empty()
}

fn would_undo(call: Call, later: Step, performance: Performance) -> Bool {
  show = performance.show
  match (step_for(call, performance) else return false, later) {
    // A repeat brings back the follow-ons that were aborted.
    (:fired(place, :again(_)), :aborted(some(target))) =>
      show.leads_to(target, place) or show.leads_to(place, target)
    (:called(place) | :fired(place, _), :aborted(some(target))) => show.leads_to(target, place)
    (:called(_) | :fired(_, _), _) | (:resumed, :held) => true
    (:jumped(place), :aborted(target)) =>
      (target else place) == place and show.slots[place].phase is :counting(_)
    else => false
  }
}

// For a call that's refused for having waited. A Go still starts the guard time, if that's all that
// was wrong with it.
fn Daemon.lapse(edit self, queued: Queued) {
  step = step_for(queued.call, @performance) else return
  if step.is_press() and @refusal_of_press(step, @performance.now(), queued.given) is none {
    @lapsed.add(queued.given)
  }
}

// Asks the show's rules, and then makes the daemon's own check, which is the guard's third.
fn Daemon.refusal_of_press(self, step: Step, now: Duration, given: Given) -> Refusal? {
  show = @performance.show
  if show.refusal(step, now, given.latest) is some(refusal) { return refusal }
  if @lapsed.is_double_press(given, show.presses) { :double_press } else { none }
}

// Takes a queued call. Returns why it was refused, if it was.
fn Daemon.obey(edit self, queued: Queued) -> Text? {
  // Control may have passed to another console while the call was queued.
  claim if old @consoles.control.holder is some(other) and other.id != queued.caller.id {
    Daemon.take_step never called
  }

  // No call that's over 2 s old sets a cue off.
  claim before Daemon.take_step(_, step, now, _, _) {
    last Performance.now returned time
      and time == now
      and if step is :called(_) | :fired(_, _) { now - queued.given.earliest <= 2s }
  }

  // Nor does its effect start any later than that, however long the journal took.
  claim before Daemon.fire(_, _, _) {
    (after Daemon.save(_) returned _ { Performance.now called })
      and last Performance.now returned time
      and time - queued.given.earliest <= 2s
  }

  // A call takes at most one step, which is the one that it asks for.
  claim Daemon.take_step.calls.size <= 1
  claim before Daemon.take_step(_, step, _, _, _) {
    asks_for(queued.call, step, old @performance.sheet)
  }

  // The guard goes by when she gave a Go, and not by when its turn came.
  claim before Daemon.take_step(_, step, _, _, given_at) {
    if step is :called(_) | :fired(_, _) { given_at == queued.given.latest }
  }

  // A Space that comes before a skip's answer never sets off a skipped cue, or one out of turn.
  claim before Daemon.take_step(_, step, _, _, _) {
    if queued.call is :go_if_standby(_) { step.place() == (old @performance.show).standby() }
  }

  now = @performance.now()
  if @why_lapsed(queued, now) is some(why) {
    @lapse(queued)
    return why
  }

  step = step_for(queued.call, @performance) else return "there's no such cue"
  if step.is_press() and @refusal_of_press(step, now, queued.given) is some(refusal) {
    return refusal.message
  }

  given_at = if step.is_press() { some(queued.given.latest) } else { none }
  @take_step(step, now, queued.given.earliest + max_call_age, given_at)
}

// What has changed while a call waited its turn, if that's a reason to refuse it.
fn Daemon.why_lapsed(self, queued: Queued, now: Duration) -> Text? {
  if not @consoles.control.obeys(queued.caller.id) { return @who_has_control() }
  if queued.call is :go(_) | :go_if_standby(_) | :again(_, _)
      and now - queued.given.earliest > max_call_age {
    return "that call was held up too long on its way, so call it afresh if you still want it"
  }

  if queued.call is :go_if_standby(cue)
      and @performance.sheet.find(cue) is some(place)
      and @performance.show.standby() != place {
    return "cue {cue} isn't on standby, as an earlier call didn't go through"
  }

  none
}

spec fn asks_for(call: Call, step: Step, sheet: Sheet) -> Bool {
  name = sheet.cues.get(step.place() else -1)?.name
  match call {
    :go(cue) | :go_if_standby(cue) => step is :called(_) | :fired(_, :go) and name == cue
    :again(cue, after_take) =>
      step is :fired(_, :again(latest)) and latest == after_take and name == cue
    :skip(cue) => step is :skipped(_) and name == cue
    :jump(cue) => step is :jumped(_) and name == cue
    :abort(some(cue)) => step is :aborted(_) and name == cue
    :abort(none) => step is :aborted(none)
    :hold => step is :held
    :resume => step is :resumed
  }
}

fn step_for(call: Call, performance: Performance) -> Step? {
  call.step(performance.sheet, performance.show)
}
