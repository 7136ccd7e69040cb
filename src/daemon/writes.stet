// Adding entries to the performance, and writing them to the journal.
//
// What has already happened is added at once by `add`, and is owed to the journal until the next
// write. A step that's still to happen is written first, and is `coming` meanwhile.
part of daemon

// A write that has taken this long is warned of.
const stuck_after = 1s

// The keepers aren't heard for this long at the start of a step's write. Their news would make that
// step stand, and one whose write fails at once should be taken back.
const take_back_window = 150ms

// How often the daemon wakes during a write, to see if it's stuck or if any news has waited enough.
const write_tick = 50ms

// What came of a step that needs the journal.
type Written =
  | saved
  | taken_back(trouble: Text)  // Its write failed, so it never happened.
  | unsaved  // Its write failed, but it stands, since something else had happened meanwhile.

fn Daemon.write_or_take_back(edit self, entry: Entry) -> Written {
  claim Daemon.save returned _
  claim if result is :saved {
    is_last_written(entry) and Performance.add(_, entry) returned _
  }

  @coming = entry
  trouble = @save() else {
    @add_coming()
    return :saved
  }

  if @coming.take() is none { :unsaved } else { :taken_back(trouble) }
}

spec fn is_last_written(entry: Entry) -> Bool {
  last Journal.append(_, written) returned _ and written.last() == entry
}

// The step stands even if its write fails, and is then owed to the journal.
fn Daemon.write_and_keep(edit self, entry: Entry) {
  @coming = entry
  _ = @save()
  @add_coming()
}

// Adds something that has just happened. It's journaled with the next write.
fn Daemon.add(edit self, now: Duration, event: Event) {
  claim if event is :step(:held) { @performance.show.is_held() }

  @add_coming()
  @performance.add_at(now, event)
}

// The entry that's being written comes before whatever happens meanwhile. Once it's added, it
// stands even if that write fails.
fn Daemon.add_coming(edit self) {
  entry = @coming.take() else return
  @performance.add(entry) catch e { panic("a step that was allowed failed: {e}") }
}

// An entry that was coming either still is, or has been added.
spec fn Daemon.has_kept(self, coming: Entry?) -> Bool {
  @coming == coming
    or (@coming is none and coming is some(entry) and Performance.add(_, entry) returned _)
}

fn Daemon.is_journal_behind(self) -> Bool { @saved < @performance.entries.size }

// Writes any entries that are owed, and then the one that's coming. Returns what went wrong, if
// anything did.
fn Daemon.save(edit self) -> Text? {
  claim @has_kept(old @coming)
  claim if result is none and old @coming is some(entry) { is_last_written(entry) }

  // Reminders are only removed once the journal has every entry.
  claim before Reminders.clear(_) {
    Journal.append returned _ and last Daemon.is_journal_behind returned false
  }

  var entries = copy @performance.entries[@saved..]
  if @coming is some(entry) { entries.push(entry) }
  failure = tasks.cancel_when_with(
    edit self,
    () => journal.append_shelved(entries),
    (edit daemon) => daemon.attend_during_write(),
  )

  if failure is some(reason) {
    @journal_trouble = "nothing can fire, since the journal can't be written: {reason}"
  } else {
    (@saved, @journal_trouble) = (@saved + entries.size, none)
  }

  if failure is none and not @is_journal_behind() { @reminders.clear() }
  @journal_trouble
}

// This is canceled when the write ends.
fn Daemon.attend_during_write(edit self) {
  claim @has_kept(old @coming)

  began = Clock.monotonic()
  loop {
    // Whatever is heard meanwhile, the entry that's being written isn't lost.
    invariant @has_kept(old @coming)

    taken = Clock.monotonic() - began
    if taken >= stuck_after {
      @journal_trouble = "nothing can fire, since the journal is stuck"
    }

    @publish(is_journal_due: true)

    can_keepers_wait = @coming is not none and taken < take_back_window
    if can_keepers_wait {
      tasks.limit_waits(write_tick, () => @consoles.wait())
    } else {
      @wait(write_tick)
    }

    if tasks.is_canceled() { return }
    tasks.uncanceled(forever, () => {
      if not can_keepers_wait { @hear_keepers() }
      @hear_consoles()
    })
  }
}
