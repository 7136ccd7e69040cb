// The daemon's one loop. Nothing in it waits for an effect or a console.
//
// It has no orderly shutdown. However it ends, the effects run on under their keepers.
import io
import sockets
import tasks
import ./board
import ./consoles { Consoles }
import ./control { Caller }
import ./effects { Effects }
import ./failure { Failure }
import ./folder { Folder }
import ./journal { Journal }
import ./keeper { Ending, Order }
import ./opening { Script }
import ./outcome { Outcome }
import ./performance { Entry, Mode, Performance }
import ./protocol { Call, Request }
import ./recovery
import ./sheet { Sheet }
import ./shell
import ./show { Slot, Step }

// While the daemon is running, any cue may be this late, whatever its allowance. More than that
// means that the machine has stalled, which is treated as a crash is.
const jitter = 1s

// A Go or a repeat that took longer than this to be heard is no longer the moment that she meant.
const max_call_age = 2s

// How soon the journal is tried again after a failure.
const retry_interval = 100ms

// The longest sleep. A timer doesn't count time that the machine is suspended, but the show does.
const max_sleep = 1s

type Daemon {
  folder: Folder,
  performance: Performance,
  journal: Journal,
  saved: Size,  // how many of the performance's entries are in the journal
  journal_trouble: Text? = none,
  effects: Effects,
  consoles: Consoles,
}

// Begins a performance in the folder, or picks up the one that's there.
pub fn serve(path: Path, mode: Mode, script: Script?) {
  // So the claims on `take_step` and `clean_up` cover every keeper that's started.
  claim never uses Effects.launch except [Daemon.fire, Daemon.clean_up]
  claim never uses Daemon.fire except [Daemon.take_step]

  // And so those on `handle`, `obey` and `follow_clock` cover every step that's asked for.
  claim never uses Daemon.take_step except [Daemon.obey, Daemon.follow_clock]
  claim never uses Daemon.obey except [Daemon.handle]

  // It never runs a rehearsal as a performance, or a performance as a rehearsal.
  claim before opening.begin(given, _) { given == mode }
  claim before opening.take_up(_, given, _) { given == mode }

  // An abort may have been journaled just before the crash, and never sent.
  claim before Daemon.run_round(_) {
    after recovery.catch_up(_, _, _) returned _ { Daemon.deliver_aborts called }
  }

  if Descendants.mark() is :failed(e) {
    fail Failure { message: "effects couldn't be told from consoles: {e}" }
  }

  folder = Folder.create(path)
  _lock = io.lock("{folder.path}/", 0s) catch io.Error { reason: :busy, .. } {
    fail Failure { message: "a daemon is already running in {path.display()}" }
  }

  (log, entries) = journal.open(folder.journal())
  performance = if entries.is_empty() {
    opening.begin(mode, script)
  } else {
    opening.take_up(entries, mode, script)
  }

  recovery.check_nothing_is_forgotten(performance, folder)
  var daemon = Daemon {
    folder,
    performance,
    journal: log,
    saved: entries.size,
    effects: Effects.new(),
    consoles: Consoles.listen(folder.socket()),
  }

  if entries.is_empty() {
    if daemon.save([]) is some(trouble) { fail Failure { message: trouble } }
  } else {
    // This goes ahead even if the journal can't be written, so that she can still abort.
    recovery.catch_up(edit daemon.performance, folder, edit daemon.effects)
    announce(daemon.save([]) else "Picking up where the show stands.")
    daemon.deliver_aborts()
  }

  announce(board.summary(daemon.performance, daemon.performance.now()))
  while not tasks.is_canceled() { daemon.run_round() }
}

// A terminal that's paused or gone mustn't hold up the show. The consoles say all of this too.
fn announce(text: Str) {
  tasks.limit_waits(50ms, () => io.write_stdout("{text}\n")) catch _ {}
}

// At most one cue fires by itself in a round, so a hold or an abort is heard between any two.
fn Daemon.run_round(edit self) {
  tasks.limit_waits(@time_to_sleep(), () => {
    tasks.cancel_when_with(edit @effects, () => @consoles.wait(), (edit effects) => effects.wait())
  })

  while @effects.next_end() is some((place, ending)) { @note_end(place, ending) }
  for (caller, request) in @consoles.take_requests() {
    @consoles.answer(caller.id, @handle(caller, request))
  }

  @follow_clock()

  // After a failure this writes even if nothing is owed, to find out when the disk has recovered.
  if @saved < @performance.entries.size or @journal_trouble is not none { _ = @save([]) }
  @consoles.publish(@performance.entries, @journal_trouble)
  @effects.reap()
}

fn Daemon.follow_clock(edit self) {
  // Left to itself, the daemon only ends countdowns. It fires none that's later than both its
  // allowance and 1 s.
  claim before Daemon.take_step(_, step, now, _) {
    last Performance.now returned time and time == now and match step {
      :fired(place, :timer) => (old @performance.show).lateness(place, now) is some(late)
        and late <= max((old @performance.show).slots[place].cue.allowance, 1s)
      else => step is :overdue(_)
    }
  }

  // That's still so when the effect starts, however long the journal took.
  claim before Daemon.fire(_, place) {
    (after Journal.append(_, _) returned _ { Performance.now called })
      and last Performance.now returned time
      and (old @performance.show).lateness(place, time) is some(late)
      and late <= max((old @performance.show).slots[place].cue.allowance, 1s)
  }

  now = @performance.now()
  step = @performance.show.due_step(now, jitter) else return
  place = step.place() else panic("a countdown belongs to a cue")
  _ = @take_step(step, now, @performance.show.last_chance(place, jitter))
}

fn Daemon.time_to_sleep(self) -> Duration {
  // So after a suspend, the daemon looks at the clock again within 1 s.
  claim result <= 1s

  if @journal_trouble is not none { return retry_interval }
  (@performance.show.time_to_next(@performance.now()) else max_sleep).clamp(0s, max_sleep)
}

// Returns why the request was refused, if it was.
fn Daemon.handle(edit self, caller: Caller, request: Request) -> Text? {
  // While a console has control, no other caller's request takes a step.
  claim if old @consoles.control.holder is some(other) and other.id != caller.id {
    Daemon.take_step never called
  }

  // And it only loses control to a caller that asks to take it over.
  claim if request is not :take_control(_)
      or (request is :take_control(false)
        and old @consoles.control.holder is some(other)
        and other.id != caller.id) {
    @consoles.control.holder == old @consoles.control.holder
  }

  holder = @consoles.control.holder
  match request {
    :call(call, sent_at) => if @consoles.control.obeys(caller.id) { return @obey(call, sent_at) }
    :take_control(is_takeover) => if @consoles.control.grant(caller, is_takeover) {
      if holder != caller {
        @performance.add_at(@performance.now(), :control_taken(caller.process, holder?.process))
      }

      return none
    }
  }

  other = holder else panic("only a holder keeps another console out")
  "the console in process {other.process} has control"
}

fn Daemon.obey(edit self, call: Call, sent_at: Duration) -> Text? {
  // No call that's over 2 s old sets a cue off.
  claim before Daemon.take_step(_, step, now, _) {
    last Performance.now returned time
      and time == now
      and if step is :called(_) | :fired(_, _) { now - sent_at <= 2s }
  }

  // Nor does its effect start any later than that, however long the journal took.
  claim before Daemon.fire(_, _) {
    (after Journal.append(_, _) returned _ { Performance.now called })
      and last Performance.now returned time
      and time - sent_at <= 2s
  }

  // A call takes at most one step, which is the one that it asks for.
  claim Daemon.take_step.calls.size <= 1
  claim before Daemon.take_step(_, step, _, _) { asks_for(call, step, old @performance.sheet) }

  // An abort or a hold is taken however old it is.
  claim if call is :abort(none) | :hold { Daemon.take_step called }
  claim if call is :abort(some(name))
      and (old @performance.sheet.cues).any(cue => cue.name == name) {
    Daemon.take_step called
  }

  now = @performance.now()
  if call is :go(_) | :again(_, _) and now - sent_at > max_call_age {
    return "that call was held up too long on its way, so call it afresh if you still want it"
  }

  step = step_for(call, @performance) else return "there's no such cue"
  @take_step(step, now, sent_at + max_call_age)
}

spec fn asks_for(call: Call, step: Step, sheet: Sheet) -> Bool {
  name = sheet.cues.get(step.place() else -1)?.name
  match call {
    :go(cue) => step is :called(_) | :fired(_, :go) and name == cue
    :again(cue, after_take) =>
      step is :fired(_, :again(latest)) and latest == after_take and name == cue
    :skip(cue) => step is :skipped(_) and name == cue
    :abort(some(cue)) => step is :aborted(_) and name == cue
    :abort(none) => step is :aborted(none)
    :hold => step is :held
    :resume => step is :resumed
  }
}

fn step_for(call: Call, performance: Performance) -> Step? {
  sheet = performance.sheet
  match call {
    :go(cue) => performance.show.go_step(try sheet.find(cue))
    :again(cue, after_take) => :fired(try sheet.find(cue), :again(after_take))
    :skip(cue) => :skipped(try sheet.find(cue))
    :abort(some(cue)) => :aborted(try sheet.find(cue))
    :abort(none) => :aborted(none)
    :hold => :held
    :resume => :resumed
  }
}

// Journals a step and then carries it out, or else returns why it can't be. A firing that's only
// in the journal after `start_by` is recorded as one that didn't start.
fn Daemon.take_step(edit self, step: Step, now: Duration, start_by: Duration) -> Text? {
  // An effect only starts once the journal has taken its firing, and the show has accepted it.
  claim before Daemon.fire(_, place) {
    step.fires(place)
      and last Journal.append(_, written) returned _
      and written.last()?.event == :step(step)
      and last Performance.add(_, added) returned _
      and added.event == :step(step)
  }

  claim Daemon.fire.calls.size <= 1
  claim before Daemon.fire(_, _) {
    (after Journal.append(_, _) returned _ { Performance.now called })
      and last Performance.now returned time
      and time <= start_by
  }

  // An abort is taken and passed on, whether or not the journal can be written.
  claim if step is :aborted(target) and (target else -1) < old @performance.show.slots.size {
    result is none and Daemon.deliver_aborts called
  }

  claim before Daemon.deliver_aborts(_) {
    last Performance.add(_, added) returned _ and added.event == :step(step)
  }

  if @record(step, now) is some(refusal) { return refusal }
  match step {
    :fired(place, _) => {
      if @performance.now() > start_by {
        @note_end_now(place, :ran(:not_started("the journal was too slow")))
        return "the journal was too slow, so the cue didn't start. Fire it again if you still want it"
      }

      @fire(place)
    }
    :aborted(_) => @deliver_aborts()
    :called(_) | :overdue(_) | :ended(_, _, _) | :skipped(_) | :held | :resumed => {}
  }

  none
}

// Only a step that sets a cue off needs the journal to work. The others are taken anyway, and
// written later.
fn Daemon.record(edit self, step: Step, now: Duration) -> Text? {
  if @performance.show.refusal(step, now) is some(refusal) { return refusal.message }
  entry = Entry { at: now, wall: Clock.now(), event: :step(step) }
  if @save([entry]) is some(trouble) and step is :called(_) | :fired(_, _) { return trouble }
  @performance.add(entry) catch e { panic("a step that was allowed failed: {e}") }
  none
}

// Writes any entries that are owed, and then these. Returns what went wrong, if anything did.
fn Daemon.save(edit self, coming: [Entry]) -> Text? {
  @journal.append(@performance.entries[@saved..] + coming) catch e {
    @journal_trouble = "nothing can fire, since the journal can't be written: {e.reason}"
    return @journal_trouble
  }

  (@saved, @journal_trouble) = (@performance.entries.size + coming.size, none)
  none
}

fn Daemon.deliver_aborts(edit self) {
  // Each effect that's marked to be stopped is told to, and no other is.
  claim every place, slot in old @performance.show.slots {
    if slot.phase is :stopping { Effects.abort(_, place) called }
  }

  claim before Effects.abort(_, place) {
    (old @performance.show.slots).get(place)?.phase == :stopping
  }

  spec before = @performance.show.slots
  for place in 0..@performance.show.slots.size {
    invariant @performance.show.slots.size == before.size
    invariant every other in place..before.size {
      if before[other].takes > 0 {
        @performance.show.slots[other] == before[other]
      } else {
        @performance.show.slots[other].takes == 0
      }
    }

    invariant every other in 0..place {
      if before[other].phase is :stopping { Effects.abort(_, other) called }
    }

    phase = @performance.show.slots[place].phase
    if phase is :stopping { @effects.abort(place) }
    if phase is :cleaning and not @effects.is_watching(place) { @clean_up(place) }
  }
}

fn Daemon.fire(edit self, place: Size) {
  // One keeper is started, and it's given that cue's own command.
  claim Effects.launch.calls.size == 1
  claim before Effects.launch(_, launched, _, order) {
    launched == place
      and is_order_for(order, old @performance, place)
      and order.command == (old @performance).show.slots[place].cue.command
  }

  @launch(place, @performance.show.slots[place].cue.command) catch e {
    @note_end_now(place, Outcome.of(e.exit))
  }
}

fn Daemon.clean_up(edit self, place: Size) {
  claim Effects.launch.calls.size == 1
  claim before Effects.launch(_, launched, _, order) {
    launched == place and is_order_for(order, old @performance, place) and order.command is none
  }

  @launch(place, none) catch e { @note_end_now(place, :stopped(:abort, e.exit)) }
}

// The order has the cue's own name, take, cleanup and limits, and the clock that's in use now. In a
// rehearsal, it has no command but the stand-in.
spec fn is_order_for(order: Order, performance: Performance, place: Size) -> Bool {
  cue = performance.sheet.cues.get(place) else return false
  order.cleanup == cue.cleanup
    and order.limit == cue.limit
    and order.timebase == performance.timebase
    and order.setting.folder == performance.opening.folder
    and order.setting.cue == cue.name
    and order.setting.take_number == performance.show.slots[place].takes
    and order.grace == performance.sheet.grace
    and order.cleanup_limit == performance.sheet.cleanup_limit
    and if performance.opening.mode is :rehearsal {
      order.cleanup is none
        and (order.command is none or order.command == (cue.stand_in else "true"))
    }
}

fn Daemon.launch(edit self, place: Size, command: Text?) {
  slot = @performance.show.slots[place]
  order = Order {
    setting: shell.Setting {
      folder: @performance.opening.folder,
      cue: slot.cue.name,
      take_number: slot.takes,
    },
    command,
    cleanup: slot.cue.cleanup,
    limit: slot.cue.limit,
    grace: @performance.sheet.grace,
    cleanup_limit: @performance.sheet.cleanup_limit,
    timebase: @performance.timebase,
  }

  @effects.launch(place, @folder.files_of(slot), order)
}

fn Daemon.note_end_now(edit self, place: Size, outcome: Outcome) {
  @note_end(place, Ending { outcome, at: @performance.now() })
}

fn Daemon.note_end(edit self, place: Size, ending: Ending?) {
  now = @performance.now()
  if @record(keeper.end_step(place, ending, now), now) is some(why) {
    panic("an end was refused: {why}")
  }
}
