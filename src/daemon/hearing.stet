// Turns what the keepers say, or fail to say, into steps of the show.
part of daemon

// How long a restarted daemon waits for the keepers that it has found to say how they stand.
const max_greeting = 250ms

// A keeper that takes this long to take up an abort or a stop is warned of.
const max_heed = 2s

// A keeper may have begun to stop its effect while there was no daemon.
fn Daemon.await_keepers(edit self) {
  give_up_at = Clock.monotonic() + max_greeting
  while @effects.fully_heard().any(place => @effects.is_silent(place)) {
    left = give_up_at - Clock.monotonic()
    if left <= 0s or tasks.is_canceled() { break }
    tasks.limit_waits(left, () => @effects.wait())
    @hear_ends()
  }

  @hear_keepers()

  // One that's still silent may have left her abort unheeded for any length of time.
  for place in @effects.fully_heard() {
    if @effects.is_silent(place) { @expect_stop(place, 0s) }
  }
}

fn Daemon.expect_stop(edit self, place: Size, time_left: Duration) {
  if @performance.show.slots[place].is_winding_down() {
    @effects.expect_stop(place, @performance.now() + time_left)
  }
}

fn Daemon.hear_keepers(edit self) {
  claim @has_kept(old @coming)

  // The daemon may have stalled since it last waited, so it looks again for all news up to now.
  @hear_ends()
  now = @performance.now()
  tasks.limit_waits(0s, () => @effects.wait())
  @hear_ends()
  for place in @effects.fully_heard() {
    if @is_cut_short(place, now) and @performance.show.refusal(:cut_short(place), now) is none {
      @add(@performance.now(), :step(:cut_short(place)))
    }
  }

  for place in @effects.take_come_on() {
    // It may have been stopped meanwhile, or an earlier daemon may have heard this already.
    slot = @performance.show.slots[place]
    if slot.phase is :running and not slot.has_come_on {
      @add(@performance.now(), :step(:came_on(place)))
    }
  }
}

fn Daemon.hear_ends(edit self) {
  claim @has_kept(old @coming)

  while @effects.next_end() is some((place, ending)) {
    @note_end(place, ending)

    // It has failed just as it was stopped.
    if @performance.show.slots[place].is_cleaning_for_stop() { @see_to_cleanup(place) }
  }
}

// The clock tells of a limit too, since the keeper may be frozen.
fn Daemon.is_cut_short(self, place: Size, now: Duration) -> Bool {
  slot = @performance.show.slots[place]
  progress = @effects.progress_of(place) else assumed_progress(slot)
  progress.stopping is some(:limit | :signal)
    or (slot.phase is :running and progress.limit_at is some(at) and at <= now)
}

// A silent keeper is taken to have started its effect just as the cue fired.
fn assumed_progress(slot: Slot) -> Progress {
  Progress { limit_at: slot.cue.limit.map(limit => slot.fired_at + limit) }
}

// Whether a cue's leader may have been cut short without its keeper's saying so.
fn Daemon.is_leader_silent(self, place: Size) -> Bool {
  match @takes.layout {
    :with_id(_) =>
      @performance.show.slots[place].cue.leader() is some(leader) and @effects.is_silent(leader)
    :older => false  // Its keepers may be silent however well they're doing.
  }
}

fn Daemon.note_end_now(edit self, place: Size, outcome: Outcome) {
  @note_end(place, Ending { outcome, at: @performance.now() })
}

fn Daemon.note_end(edit self, place: Size, ending: Ending?) {
  now = @performance.now()
  @add(now, :step(news.end_step(place, ending, now)))
}
