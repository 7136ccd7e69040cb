// The daemon's one loop. Nothing in it waits for an effect or a console, and while it waits for the
// journal it goes on attending to both.
//
// It has no orderly shutdown. However it ends, the effects run on under their keepers.
import io
import sockets
import tasks
import ./board
import ./consoles { Consoles }
import ./control { Caller }
import ./effects { Effects }
import ./failure { Failure }
import ./folder { Folder, Takes }
import ./journal { Journal, Shelf }
import ./keeper { Ending, Order, Progress }
import ./opening { Script }
import ./outcome { Outcome }
import ./performance { Entry, Event, Mode, Performance }
import ./protocol { Call, Given, Request }
import ./recovery
import ./reminders { Reminder, Reminders }
import ./sheet { Sheet }
import ./shell
import ./show { Refusal, Slot, Step }

// While the daemon is running, any cue may be this late, whatever its allowance. More than that
// means that the machine has stalled, which is treated as a crash is.
const jitter = 1s

// A Go or a repeat that took longer than this to be heard is no longer the moment that she meant.
const max_call_age = 2s

// How soon the journal is tried again after a failure.
const retry_interval = 100ms

// Consoles hear of a step once it's in the journal, or once that has taken this long.
const max_silence = 150ms

// A write that has taken this long is warned of.
const stuck_after = 1s

// How often those two are looked at during a write.
const write_tick = 50ms

// How long a restarted daemon waits for the keepers that it has found to say how they stand.
const max_greeting = 250ms

// A keeper that takes this long to take up an abort or a stop is warned of.
const max_heed = 2s

// The longest sleep. A timer doesn't count time that the machine is suspended, but the show does.
const max_sleep = 1s

const unwritable = "the journal couldn't be written"

// A call that has to be journaled before it's carried out, and so waits its turn.
type Queued { caller: Caller, call: Call, sent_at: Duration, given: Given }

type Daemon {
  takes: Takes,
  performance: Performance,
  saved: Size,  // how many of the performance's entries are in the journal
  journal_trouble: Text? = none,
  coming: Entry? = none,   // one that's being written, and isn't in the performance yet
  starting: Size? = none,  // the cue whose firing is being written, unless she has stopped it
  queue: Deque<Queued> = Deque(),
  lapsed: List<Duration> = [],  // when she gave each Go that was only refused for having waited
  silent_since: MonotonicTime? = none,  // when news was first kept back for the journal
  reminders: Reminders,
  is_reminder_missing: Bool = false,  // for an abort, hold or skip that the journal doesn't have
  effects: Effects,
  consoles: Consoles,
}

// Begins a performance in the folder, or picks up the one that's there.
pub fn serve(path: Path, mode: Mode, script: Script?) {
  // So the claims on `take_step` and `clean_up` cover every keeper that's started.
  claim never uses Effects.launch except [Daemon.start_effect, Daemon.clean_up]
  claim never uses Daemon.start_effect except [Daemon.fire]
  claim never uses Daemon.fire except [Daemon.take_step]

  // And so those on `handle`, `obey` and `follow_clock` cover every step that's asked for.
  claim never uses Daemon.take_step except [Daemon.obey, Daemon.follow_clock]
  claim never uses Daemon.stop except [Daemon.handle]
  claim never uses Daemon.retry_failed_cleanup except [Daemon.stop]

  // And so a clock that's read after a `save` is read after the journal's write.
  claim never uses Journal.append except [Daemon.save]

  // It never runs a rehearsal as a performance, or a performance as a rehearsal.
  claim before opening.begin(given, _) { given == mode }
  claim before opening.take_up(_, given, _) { given == mode }

  // An abort or a stop may have been journaled just before the crash, and never sent.
  claim before Daemon.run_round(_) {
    after recovery.catch_up(_, _, _, _) returned _ { Daemon.deliver_aborts called }
  }

  if Descendants.mark() is :failed(e) {
    fail Failure { message: "effects couldn't be told from consoles: {e}" }
  }

  folder = Folder.create(path)

  // An abort with no daemon holds this for a moment.
  _lock = io.lock("{folder.path}/", 500ms) catch io.Error { reason: :busy, .. } {
    fail Failure { message: "a daemon is already running in {path.display()}" }
  }

  (log, entries) = journal.open(folder.journal())
  performance = if entries.is_empty() {
    opening.begin(mode, script)
  } else {
    opening.take_up(entries, mode, script)
  }

  var takes = folder.takes()
  recovery.check_nothing_is_forgotten(performance, takes)
  if entries.is_empty() { takes.give_id() }
  var daemon = Daemon {
    takes,
    performance,
    saved: entries.size,
    reminders: Reminders.open(folder),
    effects: Effects.new(),
    consoles: Consoles.listen(folder.socket()),
  }

  with Shelf = journal.shelve(log) {
    if entries.is_empty() {
      if daemon.save() is some(trouble) { fail Failure { message: trouble } }
    } else {
      // This goes ahead even if the journal can't be written, so that she can still abort.
      restart = recovery.restart_of(daemon.performance)
      recovery.recall_all(edit daemon.performance, daemon.reminders.left, restart.timebase, takes)
      recovery.catch_up(edit daemon.performance, restart, takes, edit daemon.effects)
      daemon.deliver_aborts()
      daemon.await_keepers()
      announce(daemon.save() else "Picking up where the show stands.")
    }

    announce(board.summary(daemon.performance, daemon.performance.now()))
    while not tasks.is_canceled() { daemon.run_round() }
  }
}

// A terminal that's paused or gone mustn't hold up the show. The consoles say all of this too.
fn announce(text: Str) {
  tasks.limit_waits(50ms, () => io.write_stdout("{text}\n")) catch _ {}
}

// At most one cue fires by itself in a round, so a hold or an abort is heard between any two.
fn Daemon.run_round(edit self) {
  @publish(is_journal_due: @is_journal_behind() and @journal_trouble is none)
  @wait(@time_to_sleep())
  @hear_keepers()
  @hear_consoles()
  while @queue.pop_front() is some(queued) {
    @consoles.answer(
      queued.caller.id,
      @obey(queued.caller, queued.call, queued.sent_at, queued.given),
    )
  }

  @follow_clock()

  // After a failure this writes even if nothing is owed, to find out when the disk has recovered.
  if @is_journal_behind() or @journal_trouble is not none { _ = @save() }
  @effects.reap()
}

fn Daemon.wait(edit self, limit: Duration) {
  tasks.limit_waits(limit, () => {
    tasks.cancel_when_with(edit @effects, () => @consoles.wait(), (edit effects) => effects.wait())
  })
}

// A keeper may have begun to stop its effect while there was no daemon.
fn Daemon.await_keepers(edit self) {
  give_up_at = Clock.monotonic() + max_greeting
  while @effects.places().any(place => @effects.is_silent(place)) {
    left = give_up_at - Clock.monotonic()
    if left <= 0s or tasks.is_canceled() { break }
    tasks.limit_waits(left, () => @effects.wait())
    @hear_ends()
  }

  @hear_keepers()

  // One that's still silent may have left her abort unheeded for any length of time.
  for place in @effects.places() {
    if @effects.is_silent(place) { @expect_stop(place, 0s) }
  }
}

fn Daemon.expect_stop(edit self, place: Size, time_left: Duration) {
  if @performance.show.slots[place].is_winding_down() {
    @effects.expect_stop(place, @performance.now() + time_left)
  }
}

fn Daemon.hear_ends(edit self) {
  claim @has_kept(old @coming)

  while @effects.next_end() is some((place, ending)) {
    @note_end(place, ending)

    // It has failed just as it was stopped.
    if @performance.show.slots[place].is_cleaning_for_stop() { @see_to_cleanup(place) }
  }
}

fn Daemon.hear_keepers(edit self) {
  claim @has_kept(old @coming)

  // The daemon may have stalled since it last waited, so it looks again for all news up to now.
  @hear_ends()
  now = @performance.now()
  tasks.limit_waits(0s, () => @effects.wait())
  @hear_ends()
  for place in @effects.places() {
    if @is_cut_short(place, now) and @performance.show.refusal(:cut_short(place), now) is none {
      @add(@performance.now(), :step(:cut_short(place)))
    }
  }

  for place in @effects.take_come_on() {
    // It may have been stopped meanwhile, or an earlier daemon may have heard this already.
    slot = @performance.show.slots[place]
    if slot.phase is :running and not slot.has_come_on {
      @add(@performance.now(), :step(:came_on(place)))
    }
  }
}

// The clock tells of a limit too, since the keeper may be frozen, or be an earlier version's.
fn Daemon.is_cut_short(self, place: Size, now: Duration) -> Bool {
  slot = @performance.show.slots[place]
  progress = @effects.progress_of(place)
    else Progress { limit_at: slot.cue.limit.map(limit => slot.fired_at + limit) }

  progress.stopping is some(:limit | :signal)
    or (slot.phase is :running and progress.limit_at is some(at) and at <= now)
}

// Whether a cue's leader may have been cut short without its keeper's saying so. In a performance
// with no ID, it may be a keeper that never answers.
fn Daemon.is_leader_silent(self, place: Size) -> Bool {
  @takes.id is not none
    and @performance.show.slots[place].cue.leader() is some(leader)
    and @effects.is_silent(leader)
}

fn Daemon.hear_consoles(edit self) {
  claim @has_kept(old @coming)

  for (caller, request) in @consoles.take_requests() { @handle(caller, request) }
}

// `is_journal_due` says that a write is under way, or is about to be.
fn Daemon.publish(edit self, is_journal_due: Bool) {
  for place in @effects.places() { @expect_stop(place, max_heed) }
  now = Clock.monotonic()
  @silent_since = if is_journal_due { some(@silent_since else now) } else { none }
  if @silent_since is some(since) and now - since < max_silence { return }
  risk = if @is_reminder_missing {
    ", and a crash would undo your abort or hold, or a skip"
  } else {
    ""
  }

  @consoles.publish(
    @performance.entries,
    @journal_trouble.map(why => "{why}{risk}"),
    @starting,
    @effects.unheeded(@performance.now()),
  )
}

fn Daemon.is_journal_behind(self) -> Bool { @saved < @performance.entries.size }

fn Daemon.follow_clock(edit self) {
  // Left to itself, the daemon only ends countdowns. It fires none that's later than both its
  // allowance and 1 s.
  claim before Daemon.take_step(_, step, now, _, _) {
    last Performance.now returned time and time == now and match step {
      :fired(place, :timer) => (old @performance.show).lateness(place, now) is some(late)
        and late <= max((old @performance.show).slots[place].cue.allowance, 1s)
      else => step is :overdue(_)
    }
  }

  // That's still so when the effect starts, however long the journal took.
  claim before Daemon.fire(_, place, _) {
    (after Daemon.save(_) returned _ { Performance.now called })
      and last Performance.now returned time
      and (old @performance.show).lateness(place, time) is some(late)
      and late <= max((old @performance.show).slots[place].cue.allowance, 1s)
  }

  now = @performance.now()
  due = @performance.show.due_step(now, jitter) else return
  place = due.place() else panic("a countdown belongs to a cue")
  step: Step = if @is_leader_silent(place) { :overdue(place) } else { due }
  _ = @take_step(step, now, @performance.show.last_chance(place, jitter), none)
}

fn Daemon.time_to_sleep(self) -> Duration {
  // So after a suspend, the daemon looks at the clock again within 1 s.
  claim result <= 1s

  if not @queue.is_empty() { return 0s }
  if @journal_trouble is not none { return retry_interval }
  if @is_journal_behind() { return 0s }

  // While a keeper has yet to take up a stop, a warning may soon be due.
  longest = if @effects.unheeded(forever).is_empty() { max_sleep } else { write_tick }
  (@performance.show.time_to_next(@performance.now()) else longest).clamp(0s, longest)
}

// Answers a request at once, unless it has to wait for the journal.
fn Daemon.handle(edit self, caller: Caller, request: Request) {
  // While a console has control, no other caller's call is taken or queued.
  claim if old @consoles.control.holder is some(other) and other.id != caller.id {
    Daemon.stop never called and @queue == old @queue
  }

  // And it only loses control to a caller that asks to take it over.
  claim if request is not :take_control(_)
      or (request is :take_control(false)
        and old @consoles.control.holder is some(other)
        and other.id != caller.id) {
    @consoles.control.holder == old @consoles.control.holder
  }

  // A call takes at most one step here, which is the abort or the hold that it asks for.
  claim Daemon.stop.calls.size <= 1
  claim before Daemon.stop(_, step) {
    request is :call(call, _, _) and asks_for(call, step, old @performance.sheet)
  }

  // An abort or a hold is taken however old it is, and never waits for the journal.
  claim never uses Journal.append
  claim if request is :call(call, _, _) and (old @consoles.control).obeys(caller.id) {
    if call is :abort(none) | :hold
        or (call is :abort(some(name))
          and (old @performance.sheet.cues).any(cue => cue.name == name)) {
      Daemon.stop called
    }
  }

  refusal: Text? = match request {
    :take_control(is_takeover) => @give_control(caller, is_takeover)
    :call(_, _, _) if not @consoles.control.obeys(caller.id) => @who_has_control()
    :call(call, _, _) if call is :abort(_) | :hold => if step_for(call, @performance)
        is some(step) {
      @stop(step)
    } else {
      "there's no such cue"
    }
    :call(call, sent_at, at_console) => {
      given = at_console else Given { earliest: sent_at, latest: sent_at }
      return @queue.push_back(Queued { caller, call, sent_at, given })
    }
  }

  @consoles.answer(caller.id, refusal)
}

fn Daemon.give_control(edit self, caller: Caller, is_takeover: Bool) -> Text? {
  holder = @consoles.control.holder
  if not @consoles.control.grant(caller, is_takeover) { return @who_has_control() }
  if holder != caller {
    @add(@performance.now(), :control_taken(caller.process, holder?.process))
  }

  none
}

fn Daemon.who_has_control(self) -> Text {
  holder = @consoles.control.holder else panic("only a holder keeps another console out")
  "the console in process {holder.process} has control"
}

// Carries out an abort or a hold, which is journaled afterward. Returns why it can't, if it can't.
fn Daemon.stop(edit self, step: Step) -> Text? {
  proved require step is :aborted(_) | :held

  // An abort is taken and passed on, whatever the journal is doing.
  claim if step is :aborted(target) and (target else -1) < old @performance.show.slots.size {
    result is none and Daemon.deliver_aborts called
  }

  // A failed cleanup is only tried again for an abort that names its cue.
  claim before Daemon.retry_failed_cleanup(_, place, _) { step == :aborted(place) }

  // After a hold, the show is on hold.
  claim if step is :held { @performance.show.held_since is not none }

  claim before Daemon.deliver_aborts(_) {
    any Performance.add(_, added) returned _ { added.event == :step(step) }
  }

  // It's only taken once there's a reminder of it for the next daemon, or a warning that there
  // isn't.
  claim before Daemon.add(daemon, at, event) {
    if event == :step(step) {
      daemon.is_reminder_missing
        or (last Reminders.leave(_, left) returned _
          and left.matter == :taken(step)
          and left.uptime == daemon.performance.timebase.origin + at)
    }
  }

  @add_coming()
  has_overtaken = @refuse_overtaken(step)
  now = @performance.now()
  if @performance.show.refusal(step, now) is some(refusal) {
    // A hold that has overtaken a resume has done its job.
    return if has_overtaken and step is :held { none } else { refusal.message }
  }

  @remind(step, now)
  @add(now, :step(step))
  if @starting is some(place) and not @performance.show.may_start(place) {
    @starting = none
    @withhold(place, if step is :held { "held" } else { "aborted" })
  }

  if step is :aborted(some(named)) { @retry_failed_cleanup(named, now) }
  if step is :aborted(_) { @deliver_aborts() }
  none
}

fn Daemon.retry_failed_cleanup(edit self, place: Size, now: Duration) {
  step: Step = :cleanup_retried(place)
  if @performance.show.refusal(step, now) is not none { return }
  @remind(step, now)
  @add(now, :step(step))
}

fn Daemon.remind(edit self, step: Step, now: Duration) {
  if not @leave_reminder(step, now) { @is_reminder_missing = true }
}

// Returns whether it could.
fn Daemon.leave_reminder(edit self, step: Step, now: Duration) -> Bool {
  reminder = Reminder { uptime: @performance.timebase.uptime_at(now), matter: :taken(step) }
  @reminders.leave(reminder) catch _ { return false }
  true
}

// Records that the cue which has just fired didn't start.
fn Daemon.withhold(edit self, place: Size, why: Str) {
  @remind_withheld(place, @performance.show.slots[place].takes, why)
  @note_end_now(place, :ran(:not_started(why)))
}

fn Daemon.remind_withheld(edit self, place: Size, take_number: Int, why: Str) {
  if @performance.show.slots[place].cue.stops.is_empty() { return }
  uptime = @performance.timebase.uptime_at(@performance.now())

  // Without it, the next daemon can only go by the journal.
  @reminders.leave(Reminder { uptime, matter: :withheld(place, take_number, why) }) catch _ {}
}

// Refuses each queued call that would undo an abort or a hold that she made after it. Returns
// whether there were any.
fn Daemon.refuse_overtaken(edit self, stop: Step) -> Bool {
  overtaken = @queue.filter(queued => would_undo(queued.call, stop, @performance))
  @queue.retain(queued => not would_undo(queued.call, stop, @performance))
  for queued in overtaken {
    @lapse(queued.call, queued.given)
    @consoles.answer(queued.caller.id, "a later abort or hold has overtaken that call")
  }

  not overtaken.is_empty()
}

fn would_undo(call: Call, stop: Step, performance: Performance) -> Bool {
  show = performance.show
  match (step_for(call, performance) else return false, stop) {
    // A repeat brings back the follow-ons that were aborted.
    (:fired(place, :again(_)), :aborted(some(target))) =>
      show.leads_to(target, place) or show.leads_to(place, target)
    (:called(place) | :fired(place, _), :aborted(some(target))) => show.leads_to(target, place)
    (:called(_) | :fired(_, _), _) | (:resumed, :held) => true
    (:jumped(place), :aborted(target)) =>
      (target else place) == place and show.slots[place].phase is :counting(_)
    else => false
  }
}

// A Go that's refused for having waited would have been accepted on a faster disk, so one that
// comes just after it is still a double press.
fn Daemon.lapse(edit self, call: Call, given: Given) {
  step = step_for(call, @performance) else return
  if step.is_press() and @refusal_of_press(step, @performance.now(), given) is none {
    @lapsed.push(given.latest)
  }
}

// The show's rules go by the latest that she can have given it, and know nothing of a lapsed Go.
fn Daemon.refusal_of_press(self, step: Step, now: Duration, given: Given) -> Refusal? {
  show = @performance.show
  if show.refusal(step, now, given.latest) is some(refusal) { return refusal }
  guard = @performance.sheet.guard
  is_double = show.is_double_press(given.earliest)
    or @lapsed.any(at => at <= given.latest and max(given.earliest - at, 0s) < guard)

  if is_double { :double_press } else { none }
}

// Takes a queued call. Returns why it was refused, if it was.
fn Daemon.obey(edit self, caller: Caller, call: Call, sent_at: Duration, given: Given) -> Text? {
  // Control may have passed to another console while the call was queued.
  claim if old @consoles.control.holder is some(other) and other.id != caller.id {
    Daemon.take_step never called
  }

  // No call that's over 2 s old sets a cue off.
  claim before Daemon.take_step(_, step, now, _, _) {
    last Performance.now returned time
      and time == now
      and if step is :called(_) | :fired(_, _) { now - sent_at <= 2s }
  }

  // Nor does its effect start any later than that, however long the journal took.
  claim before Daemon.fire(_, _, _) {
    (after Daemon.save(_) returned _ { Performance.now called })
      and last Performance.now returned time
      and time - sent_at <= 2s
  }

  // A call takes at most one step, which is the one that it asks for.
  claim Daemon.take_step.calls.size <= 1
  claim before Daemon.take_step(_, step, _, _, _) { asks_for(call, step, old @performance.sheet) }

  // The guard goes by when she gave a Go, and not by when its turn came.
  claim before Daemon.take_step(_, step, _, _, given_at) {
    if step is :called(_) | :fired(_, _) { given_at == given.latest }
  }

  // A Space that comes before a skip's answer never sets off a skipped cue, or one out of turn.
  claim before Daemon.take_step(_, step, _, _, _) {
    if call is :go_if_standby(_) { step.place() == (old @performance.show).standby() }
  }

  if not @consoles.control.obeys(caller.id) {
    @lapse(call, given)
    return @who_has_control()
  }

  // Reminders are put in order by their times, so a jump has to be the first in its millisecond.
  if call is :jump(_) { _ = tasks.sleep(1ms) }
  now = @performance.now()
  if call is :go(_) | :go_if_standby(_) | :again(_, _) and now - sent_at > max_call_age {
    @lapse(call, given)
    return "that call was held up too long on its way, so call it afresh if you still want it"
  }

  step = step_for(call, @performance) else return "there's no such cue"
  if call is :go_if_standby(cue) and step.place() != @performance.show.standby() {
    @lapse(call, given)
    return "cue {cue} isn't on standby, as an earlier call didn't go through"
  }

  if step.is_press() and @refusal_of_press(step, now, given) is some(refusal) {
    return refusal.message
  }

  @take_step(step, now, sent_at + max_call_age, if step.is_press() { given.latest } else { none })
}

spec fn asks_for(call: Call, step: Step, sheet: Sheet) -> Bool {
  name = sheet.cues.get(step.place() else -1)?.name
  match call {
    :go(cue) | :go_if_standby(cue) => step is :called(_) | :fired(_, :go) and name == cue
    :again(cue, after_take) =>
      step is :fired(_, :again(latest)) and latest == after_take and name == cue
    :skip(cue) => step is :skipped(_) and name == cue
    :jump(cue) => step is :jumped(_) and name == cue
    :abort(some(cue)) => step is :aborted(_) and name == cue
    :abort(none) => step is :aborted(none)
    :hold => step is :held
    :resume => step is :resumed
  }
}

fn step_for(call: Call, performance: Performance) -> Step? {
  call.step(performance.sheet, performance.show)
}

// Journals a step and then carries it out, or else returns why it can't be. A firing that's only
// in the journal after `start_by` is recorded as one that didn't start.
fn Daemon.take_step(
  edit self,
  step: Step,
  now: Duration,
  start_by: Duration,
  given_at: Duration?,
) -> Text? {
  // An effect only starts once the journal has taken its firing, and the show has accepted it.
  claim before Daemon.fire(_, place, _) {
    step.fires(place)
      and last Journal.append(_, written) returned _
      and written.last()?.event == :step(step)
      and any Performance.add(_, added) returned _ { added.event == :step(step) }
  }

  // It doesn't if she has held the show or aborted the cue meanwhile.
  claim before Daemon.fire(daemon, place, _) {
    daemon.performance.show.held_since is none
      and daemon.performance.show.slots.get(place)?.phase == :running
  }

  // Nor does one start by itself if its leader has been cut short meanwhile.
  claim before Daemon.fire(daemon, place, _) {
    if step is :fired(_, :timer)
        and daemon.performance.show.slots.get(place)?.cue.leader() is some(at)
        and daemon.performance.show.slots.get(at) is some(leader) {
      not leader.is_cut_short and leader.phase is not :over(:stopped(:limit | :signal, _))
    }
  }

  claim Daemon.fire.calls.size <= 1
  claim before Daemon.fire(_, _, _) {
    (after Daemon.save(_) returned _ { Performance.now called })
      and last Performance.now returned time
      and time <= start_by
  }

  // A jump is only accepted once it has a reminder, or the journal has it.
  claim if step is :jumped(_) and result is none {
    (Reminders.leave(_, Reminder {
      uptime: (old @performance).timebase.origin + now,
      matter: :taken(step),
    }) returned _)
      or (any Journal.append(_, written) returned _ { written.last()?.event == :step(step) })
  }

  if @performance.show.refusal(step, now, given_at) is some(refusal) { return refusal.message }

  // A skip may be shown as taken while its write hangs, so its reminder can't wait for that to
  // fail.
  if step is :skipped(_) { @remind(step, now) }
  needs_journal =
    step is :called(_) | :fired(_, _) or (step is :jumped(_) and not @leave_reminder(step, now))

  @coming = Entry { at: now, wall: Clock.now(), event: :step(step), given_at }
  if step is :fired(place, _) { @starting = place }
  trouble = @save()
  @starting = none

  // Only a step that sets a cue off, or a jump with no reminder, needs the journal to work. The
  // others are taken anyway, and written later.
  if trouble is not none and needs_journal and @coming is not none {
    @coming = none

    // A line whose sync failed can still be read back.
    if step is :fired(place, _) {
      @remind_withheld(place, @performance.show.slots[place].takes + 1, unwritable)
    }

    return trouble
  }

  @add_coming()
  if trouble is not none and needs_journal and step is :jumped(_) {
    return "{unwritable}, so the standby has moved, but a crash would undo that"
  }

  :fired(place, cause) = step else return none
  prove if trouble is none {
    any Performance.add(_, added) returned _ { added.event == :step(step) }
  }

  if cause is :timer { @hear_keepers() }
  if not @performance.show.may_start(place) {
    return "it was aborted or held before it could start. Fire it again if you still want it"
  }

  written_at = @performance.now()
  why = if trouble is not none {
    unwritable
  } else if written_at > start_by {
    "the journal was too slow"
  } else if cause is :timer and @performance.show.is_leader_cut_short(place) {
    "its leader was being stopped"
  } else {
    @fire(place, written_at)
    return none
  }

  @withhold(place, why)
  "{why}, so the cue didn't start. Fire it again if you still want it"
}

// Adds something that has just happened. It's journaled with the next write.
fn Daemon.add(edit self, now: Duration, event: Event) {
  @add_coming()
  @performance.add_at(now, event)
}

// The entry that's being written comes before whatever happens meanwhile. Once it's added, it
// stands even if that write fails.
fn Daemon.add_coming(edit self) {
  entry = @coming.take() else return
  @performance.add(entry) catch e { panic("a step that was allowed failed: {e}") }
}

// An entry that was coming either still is, or has been added.
spec fn Daemon.has_kept(self, coming: Entry?) -> Bool {
  @coming == coming
    or (@coming is none and coming is some(entry) and Performance.add(_, entry) returned _)
}

// Writes any entries that are owed, and then the one that's coming. Returns what went wrong, if
// anything did.
fn Daemon.save(edit self) -> Text? {
  // Reminders are only removed once the journal has every entry.
  claim before Reminders.clear(_) {
    Journal.append returned _ and last Daemon.is_journal_behind returned false
  }

  var entries = copy @performance.entries[@saved..]
  if @coming is some(entry) { entries.push(entry) }
  failure = tasks.cancel_when_with(
    edit self,
    () => journal.append_shelved(entries),
    (edit daemon) => daemon.attend_during_write(),
  )

  if failure is some(reason) {
    @journal_trouble = "nothing can fire, since the journal can't be written: {reason}"
  } else {
    (@saved, @journal_trouble) = (@saved + entries.size, none)
  }

  if failure is none and not @is_journal_behind() {
    @reminders.clear()
    @is_reminder_missing = false
  }

  @journal_trouble
}

// This is canceled when the write ends.
fn Daemon.attend_during_write(edit self) {
  claim @has_kept(old @coming)

  began = Clock.monotonic()
  loop {
    invariant @has_kept(old @coming)

    taken = Clock.monotonic() - began
    if taken >= stuck_after {
      @journal_trouble = "nothing can fire, since the journal is stuck"
    }

    @publish(is_journal_due: true)

    // Ends wait a moment, so that a firing whose write fails at once can still be taken back.
    can_ends_wait = @coming is not none and taken < max_silence
    if can_ends_wait {
      tasks.limit_waits(write_tick, () => @consoles.wait())
    } else {
      @wait(write_tick)
    }

    if tasks.is_canceled() { return }
    tasks.uncanceled(forever, () => {
      if not can_ends_wait { @hear_keepers() }
      @hear_consoles()
    })
  }
}

fn Daemon.deliver_aborts(edit self) {
  // Each effect that's marked to be stopped is told to, and no other is.
  claim every place, slot in old @performance.show.slots {
    if slot.phase is :stopping { Effects.abort(_, place) called }
  }

  claim before Effects.abort(_, place) {
    (old @performance.show.slots).get(place)?.phase == :stopping
  }

  for place, slot in @performance.show.slots {
    if slot.phase is :stopping { @effects.abort(place) }
  }

  // A new keeper's socket is on the disk, which may hang. So the running effects are told first.
  @effects.flush()
  for place in 0..@performance.show.slots.size {
    if @performance.show.slots[place].phase is :cleaning and not @effects.is_watching(place) {
      @see_to_cleanup(place)
    }
  }
}

// A stop's cleanup is only run once, and an earlier daemon may have started it.
fn Daemon.see_to_cleanup(edit self, place: Size) {
  claim before Daemon.clean_up(_, cleaned) {
    cleaned == place
      and if (old @performance.show.slots)[place].is_cleaning_for_stop() {
        folder.TakeFiles.may_have_started returned false
      }
  }

  slot = @performance.show.slots[place]
  if not slot.is_cleaning_for_stop() { return @clean_up(place) }
  files = @takes.files_of(slot)
  may_have_started = files.may_have_started() catch _ { true }
  if not may_have_started { return @clean_up(place) }
  is_running = @effects.reconnect(place, files) catch _ { false }
  if not is_running { @note_end(place, effects.saved_ending(files)) }
}

// Carries out a firing. Its own command doesn't wait for the cues that it stops.
fn Daemon.fire(edit self, place: Size, now: Duration) {
  claim Daemon.start_effect.calls.size <= 1
  claim before Daemon.start_effect(_, started) { started == place }

  // If it has a stop, that begins and is passed on.
  claim if old @performance.show.owes_stop == place {
    Daemon.add(_, now, :step(:stop_began(place))) called and Daemon.deliver_aborts called
  }

  has_stop = @performance.show.owes_stop == place
  if has_stop { @add(now, :step(:stop_began(place))) }
  if @performance.show.slots[place].cue.command is none {
    @note_end_now(place, :ran(:code(0)))
  } else {
    @start_effect(place)
  }

  if has_stop { @deliver_aborts() }
}

fn Daemon.start_effect(edit self, place: Size) {
  // One keeper is started, and it's given that cue's own command.
  claim Effects.launch.calls.size == 1
  claim before Effects.launch(_, launched, _, order) {
    launched == place
      and is_order_for(order, old @performance, place)
      and order.command == (old @performance).show.slots[place].cue.command
  }

  @launch(place, @performance.show.slots[place].cue.command) catch e {
    @note_end_now(place, Outcome.of(e.exit))
  }
}

fn Daemon.clean_up(edit self, place: Size) {
  claim Effects.launch.calls.size == 1
  claim before Effects.launch(_, launched, _, order) {
    launched == place and is_order_for(order, old @performance, place) and order.command is none
  }

  @launch(place, none) catch e { @note_end_now(place, :stopped(:abort, e.exit)) }
}

// The order has the cue's own name, take, cleanup and limits, and the clock that's in use now. In a
// rehearsal, it has no command but the stand-in.
spec fn is_order_for(order: Order, performance: Performance, place: Size) -> Bool {
  cue = performance.sheet.cues.get(place) else return false
  order.cleanup == cue.cleanup
    and order.stays_on == cue.stays_on
    and order.limit == cue.limit
    and order.timebase == performance.timebase
    and order.setting.folder == performance.opening.folder
    and order.setting.cue == cue.name
    and order.setting.take_number == performance.show.slots[place].takes
    and order.grace == performance.sheet.grace
    and order.cleanup_limit == performance.sheet.cleanup_limit
    and if performance.opening.mode is :rehearsal {
      order.cleanup is none
        and (order.command is none or order.command == (cue.stand_in else "true"))
    }
}

fn Daemon.launch(edit self, place: Size, command: Text?) {
  slot = @performance.show.slots[place]
  order = Order {
    setting: shell.Setting {
      folder: @performance.opening.folder,
      cue: slot.cue.name,
      take_number: slot.takes,
    },
    command,
    stays_on: slot.cue.stays_on,
    cleanup: slot.cue.cleanup,
    limit: slot.cue.limit,
    grace: @performance.sheet.grace,
    cleanup_limit: @performance.sheet.cleanup_limit,
    timebase: @performance.timebase,
  }

  @effects.launch(place, @takes.files_of(slot), order)
}

fn Daemon.note_end_now(edit self, place: Size, outcome: Outcome) {
  @note_end(place, Ending { outcome, at: @performance.now() })
}

fn Daemon.note_end(edit self, place: Size, ending: Ending?) {
  now = @performance.now()
  @add(now, :step(keeper.end_step(place, ending, now)))
}
