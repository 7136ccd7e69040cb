// The daemon's one loop. Nothing in it waits for an effect or a console, and while it waits for the
// journal it goes on attending to both.
//
// It has no orderly shutdown. However it ends, the effects run on under their keepers.
part daemon/calls, daemon/steps, daemon/writes, daemon/orders, daemon/hearing

import io
import sockets
import tasks
import ./board
import ./consoles { Consoles }
import ./control { Caller }
import ./effects { Effects }
import ./failure { Failure }
import ./folder { Folder, Takes }
import ./guard { Given, Lapsed }
import ./journal { Journal, Shelf }
import ./keeper { Order }
import ./news { Ending, Progress }
import ./opening { Script }
import ./outcome { Outcome }
import ./performance { Entry, Event, Mode, Performance }
import ./protocol { Call, Request }
import ./recall
import ./recovery
import ./reminders { Matter, Reminder, Reminders }
import ./sheet { Sheet }
import ./shell
import ./show { Cause, Refusal, Slot, Step }

// While the daemon is running, any cue may be this late, whatever its allowance. More than that
// means that the machine has stalled, which is treated as a crash is.
const jitter = 1s

// How soon the journal is tried again after a failure.
const retry_interval = 100ms

// Consoles hear of a step once it's in the journal, or once that has taken this long.
const max_silence = 150ms

// How often the daemon wakes while a keeper has yet to take up a stop, to see if a warning is due.
const heed_tick = 50ms

// The longest sleep. A timer doesn't count time that the machine is suspended, but the show does.
const max_sleep = 1s

type Daemon {
  takes: Takes,
  performance: Performance,
  saved: Size,  // how many of the performance's entries are in the journal
  journal_trouble: Text? = none,
  coming: Entry? = none,   // one that's being written, and isn't in the performance yet
  starting: Size? = none,  // the cue whose firing is being written, unless she has stopped it
  queue: Deque<Queued> = Deque(),
  lapsed: Lapsed = Lapsed.new(),
  silent_since: MonotonicTime? = none,  // when news was first kept back for the journal
  reminders: Reminders,
  effects: Effects,
  consoles: Consoles,
}

// Begins a performance in the folder, or picks up the one that's there.
pub fn serve(path: Path, mode: Mode, script: Script?) {
  // So the claims on `take_firing` and `clean_up` cover every keeper that's started.
  claim never uses Effects.launch except [Daemon.start_effect, Daemon.clean_up]
  claim never uses Daemon.start_effect except [Daemon.fire]
  claim never uses Daemon.fire except [Daemon.take_firing]
  claim never uses Daemon.take_firing except [Daemon.take_step]

  // And so those on `handle`, `obey` and `follow_clock` cover every step that's asked for.
  claim never uses Daemon.take_step except [Daemon.obey, Daemon.follow_clock]
  claim never uses Daemon.abort_or_hold except [Daemon.handle]
  claim never uses Daemon.retry_failed_cleanup except [Daemon.abort_or_hold]

  // And so a clock that's read after a `save` is read after the journal's write.
  claim never uses Journal.append except [Daemon.save]

  // It never runs a rehearsal as a performance, or a performance as a rehearsal.
  claim before opening.begin(given, _) { given == mode }
  claim before opening.take_up(_, given, _) { given == mode }

  // An abort or a stop may have been journaled just before the crash, and never sent.
  claim before Daemon.run_round(_) {
    after recovery.catch_up(_, _, _, _) returned _ { Daemon.deliver_aborts_and_stops called }
  }

  if Descendants.mark() is :failed(e) {
    fail Failure { message: "effects couldn't be told from consoles: {e}" }
  }

  folder = Folder.create(path)

  // An abort with no daemon holds this for a moment.
  _lock = io.lock("{folder.path}/", 500ms) catch io.Error { reason: :busy, .. } {
    fail Failure { message: "a daemon is already running in {path.display()}" }
  }

  (log, entries) = journal.open(folder.journal())
  performance = if entries.is_empty() {
    opening.begin(mode, script)
  } else {
    opening.take_up(entries, mode, script)
  }

  var takes = folder.takes()
  recovery.check_nothing_is_forgotten(performance, takes)
  if entries.is_empty() { takes.give_id() }
  var daemon = Daemon {
    takes,
    performance,
    saved: entries.size,
    reminders: Reminders.open(folder),
    effects: Effects.new(),
    consoles: Consoles.listen(folder.socket()),
  }

  with Shelf = journal.shelve(log) {
    if entries.is_empty() {
      if daemon.save() is some(trouble) { fail Failure { message: trouble } }
    } else {
      // This goes ahead even if the journal can't be written, so that she can still abort.
      restart = recovery.restart_of(daemon.performance)
      recall.recall_all(edit daemon.performance, daemon.reminders.left, restart.timebase, takes)
      recovery.catch_up(edit daemon.performance, restart, takes, edit daemon.effects)
      daemon.deliver_aborts_and_stops()
      daemon.await_keepers()
      announce(daemon.save() else "Picking up where the show stands.")
    }

    announce(board.summary(daemon.performance, daemon.performance.now()))
    while not tasks.is_canceled() { daemon.run_round() }
  }
}

// A terminal that's paused or gone mustn't hold up the show. The consoles say all of this too.
fn announce(text: Str) {
  tasks.limit_waits(50ms, () => io.write_stdout("{text}\n")) catch _ {}
}

// At most one cue fires by itself in a round, so a hold or an abort is heard between any two.
fn Daemon.run_round(edit self) {
  @publish(is_journal_due: @is_journal_behind() and @journal_trouble is none)
  @wait(@time_to_sleep())
  @hear_keepers()
  @hear_consoles()
  while @queue.pop_front() is some(queued) { @consoles.answer(queued.caller.id, @obey(queued)) }

  @follow_clock()

  // After a failure this writes even if nothing is owed, to find out when the disk has recovered.
  if @is_journal_behind() or @journal_trouble is not none { _ = @save() }
  @effects.reap()
}

fn Daemon.wait(edit self, limit: Duration) {
  tasks.limit_waits(limit, () => {
    tasks.cancel_when_with(edit @effects, () => @consoles.wait(), (edit effects) => effects.wait())
  })
}

// `is_journal_due` says that a write is under way, or is about to be.
fn Daemon.publish(edit self, is_journal_due: Bool) {
  for place in @effects.fully_heard() { @expect_stop(place, max_heed) }
  now = Clock.monotonic()
  @silent_since = if is_journal_due { some(@silent_since else now) } else { none }
  if @silent_since is some(since) and now - since < max_silence { return }
  risk = if @reminders.is_any_missing {
    ", and a crash would undo your abort or hold, or a skip"
  } else {
    ""
  }

  @consoles.publish(
    @performance.entries,
    @journal_trouble.map(why => "{why}{risk}"),
    @starting,
    @effects.unheeded(@performance.now()),
  )
}

fn Daemon.follow_clock(edit self) {
  // Left to itself, the daemon only ends countdowns. It fires none that's later than both its
  // allowance and 1 s.
  claim before Daemon.take_step(_, step, now, _, _) {
    last Performance.now returned time and time == now and match step {
      :fired(place, :timer) => (old @performance.show).lateness(place, now) is some(late)
        and late <= max((old @performance.show).slots[place].cue.allowance, 1s)
      else => step is :overdue(_)
    }
  }

  // That's still so when the effect starts, however long the journal took.
  claim before Daemon.fire(_, place, _) {
    (after Daemon.save(_) returned _ { Performance.now called })
      and last Performance.now returned time
      and (old @performance.show).lateness(place, time) is some(late)
      and late <= max((old @performance.show).slots[place].cue.allowance, 1s)
  }

  now = @performance.now()
  due = @performance.show.due_step(now, jitter) else return
  place = due.place() else panic("a countdown belongs to a cue")
  step: Step = if @is_leader_silent(place) { :overdue(place) } else { due }
  _ = @take_step(step, now, @performance.show.last_chance(place, jitter), none)
}

fn Daemon.time_to_sleep(self) -> Duration {
  // So after a suspend, the daemon looks at the clock again within 1 s.
  claim result <= 1s

  if not @queue.is_empty() { return 0s }
  if @journal_trouble is not none { return retry_interval }
  if @is_journal_behind() { return 0s }

  longest = if @effects.is_any_stop_pending() { heed_tick } else { max_sleep }
  (@performance.show.time_to_next(@performance.now()) else longest).clamp(0s, longest)
}
