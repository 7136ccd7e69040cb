// Puts where a show stands into words, for the consoles and for `standby status`.
import unicode
import extra/tui
import ./outcome { Exit, Outcome }
import ./performance { Performance }
import ./protocol { Status }
import ./sheet { CueName }
import ./show { Show, Slot }

// The most that a label takes up in the table of cues.
const max_label_columns = 24

// What `unicode.format_table` leaves between columns.
const column_gap = 2

// A length of time to a tenth of a second, as in "2.5s" or "3m07.0s".
pub fn short_time(length: Duration) -> Text {
  tenths = length.ms() / 100
  seconds = tenths / 10
  if seconds < 60 { return "{seconds}.{tenths % 10}s" }
  "{seconds / 60}m{(seconds % 60).zero_pad(2)}.{tenths % 10}s"
}

fn describe_exit(exit: Exit) -> Text {
  match exit {
    :code(0) => "done"
    :code(code) => "failed with exit code {code}"
    :signal(signal) => "killed by signal {signal}"
    :not_started(why) => "didn't start: {why}"
    :too_long => "stopped at its limit"
    :unknown => "uncertain"
  }
}

// `stopper` is the name of the cue that told the keeper to stop, if that wasn't an abort.
pub fn describe_outcome(outcome: Outcome, stopper: Str? = none) -> Text {
  match outcome {
    :ran(exit) => describe_exit(exit)
    :stopped(reason, cleanup) => {
      stop: Text = match reason {
        :abort => if stopper is some(name) { "stopped by cue {name}" } else { "aborted" }
        :limit => "stopped at its limit"
        :signal => "stopped by a signal"
      }

      if cleanup is some(exit) { "{stop}, cleanup {describe_exit(exit)}" } else { stop }
    }
    :lost => "uncertain"
  }
}

pub fn stopper_of(show: Show, slot: Slot) -> Str? { show.slots[try slot.stopped_by].cue.name }

pub fn describe_slot(performance: Performance, slot: Slot, now: Duration) -> Text {
  stopper = stopper_of(performance.show, slot)
  state: Text = match slot.phase {
    :ready => ""
    :counting(due) => "fires in {short_time(max(due - performance.show.show_time(now), 0s))}"
    :waiting(:overdue) => "WAITING: overdue"
    :waiting(:leader_in_doubt) => "WAITING: its leader is in doubt"
    :skipped | :passed_over => "skipped"
    :canceled if stopper is some(name) => "called off by cue {name}"
    :canceled => "aborted before it fired"
    :running if slot.is_cut_short => "stopping"
    :running if slot.has_come_on => "on"
    :running => "running {short_time(now - slot.fired_at)}"
    :stopping => if stopper is none { "aborting" } else { "stopping" }
    :cleaning => "cleaning up"
    :uncertain => "UNCERTAIN"
    :settled => "uncertain, and passed over"
    :over(outcome) => describe_outcome(outcome, stopper)
  }

  if slot.takes > 1 { "{state} (take {slot.takes})" } else { state }
}

pub fn title_of(slot: Slot) -> Text { "{slot.cue.name} {slot.cue.label}".trim() }

// What she has to know besides where the cues stand. A long list of names comes last.
pub fn warnings(show: Show, status: Status) -> List<Text> {
  var lines = List<Text>()
  if status.journal_trouble is some(trouble) { lines.push("WARNING: {trouble}") }
  names = status.unheeded.map(place => show.slots[place].cue.name).join(", ")
  if status.unheeded.size == 1 {
    lines.push("WARNING: cue {names} may still be running, as its keeper isn't answering")
  } else if status.unheeded.size > 1 {
    lines.push(
      "WARNING: these cues may still be running, as their keepers aren't answering: {names}"
    )
  }

  lines
}

// The one line that matters most. `columns` is the room that a console has for it.
pub fn headline(performance: Performance, columns: Size? = none) -> Text {
  show = performance.show
  hold = if show.is_held() { "ON HOLD | " } else { "" }
  (start, label) = if show.standby() is some(place) {
    ("{hold}Standby {show.slots[place].cue.name}", copy show.slots[place].cue.label)
  } else {
    ("{hold}No more cues to call", "")
  }

  waiting = Roll.of("Waiting for you", show.slots, slot => slot.phase.needs_decision())
  live = Roll.of("Live", show.slots, slot => slot.phase.is_live())
  rolls = waiting.in_full() + live.in_full()
  room = columns else return "{start} {label}".trim_end() + rolls

  // The label gives way first.
  kept = tui.truncate(label, max(room - start.size - rolls.size - 1, 1))
  fit_rolls("{start} {kept}".trim_end(), waiting, live, room)
}

// A part of the headline that lists cues. It's left out if there are none.
type Roll { title: Text, names: List<CueName> }

fn Roll.of(title: Str, slots: [Slot], is_on_it: fn(Slot) -> Bool) -> Roll {
  Roll { title, names: slots.filter_map(slot => if is_on_it(slot) { slot.cue.name } else { none }) }
}

// Names the first few, and counts the rest.
fn Roll.naming(self, shown: Size) -> Text {
  if @names.is_empty() { return "" }
  (listed, more) = (@names[..shown].join(", "), @names.size - shown)
  if more == 0 { return " | {@title}: {listed}" }
  if shown == 0 { " | {@title}: {more} more" } else { " | {@title}: {listed} and {more} more" }
}

fn Roll.in_full(self) -> Text { @naming(@names.size) }

fn Roll.min_columns(self) -> Int { min(@in_full().size, @naming(0).size) }

fn Roll.fit(self, columns: Int) -> Text {
  if @in_full().size <= columns { return @in_full() }
  var shown = 0
  while shown < @names.size and @naming(shown + 1).size <= columns { shown += 1 }
  @naming(shown)
}

// The start is only cut short if there's no other way to say how many cues are waiting and live.
fn fit_rolls(start: Str, waiting: Roll, live: Roll, columns: Size) -> Text {
  var line = tui.truncate(start, max(columns - waiting.min_columns() - live.min_columns(), 0))
  line += waiting.fit(columns - unicode.display_width(line) - live.min_columns())
  line + live.fit(columns - unicode.display_width(line))
}

data Row { name: Text, label: Text, trigger: Text, state: Text }

// A row of headings, and then a row for each cue from `first` up to `end`. `starting` is one whose
// firing is being written.
fn rows_of(
  performance: Performance,
  now: Duration,
  starting: Size?,
  first: Size,
  end: Size,
) -> List<Row> {
  standby = performance.show.standby()
  var rows: List<Row> = [Row { name: "Cue", label: "Effect", trigger: "When", state: "State" }]
  for place in first..end {
    slot = performance.show.slots[place]
    state: Text = if place == starting {
      "waiting for the journal"
    } else if place == standby {
      "STANDBY"
    } else {
      describe_slot(performance, slot, now)
    }

    rows.push(Row {
      name: slot.cue.name,
      label: tui.truncate(slot.cue.label, max_label_columns),
      trigger: performance.sheet.describe_trigger(slot.cue),
      state,
    })
  }

  rows
}

// The same rows for a console. The triggers and then the labels give way to the states.
pub fn fitted_table(
  performance: Performance,
  now: Duration,
  starting: Size?,
  first: Size,
  end: Size,
  columns: Size,
) -> Text {
  rows = rows_of(performance, now, starting, first, end)
  var (names_width, states_width) = (0, 0)
  for row in rows {
    names_width = max(names_width, row.name.size)
    states_width = max(states_width, unicode.display_width(row.state))
  }

  room = max(columns - names_width - states_width - 2 * column_gap, 1)
  middles = unicode.format_table(rows.map(row => [row.label, row.trigger]), [])
  var cells = List<List<Text>>()
  for at, middle in middles.lines() {
    cells.push([rows[at].name, tui.truncate(middle, room), rows[at].state])
  }

  unicode.format_table(cells, [])
}

pub fn summary(performance: Performance, now: Duration, starting: Size? = none) -> Text {
  rows = rows_of(performance, now, starting, 0, performance.show.slots.size)
  table = unicode.format_table(rows.map(row => [row.name, row.label, row.trigger, row.state]), [])
  "{performance.title()}\n{headline(performance)}\n\n{table}"
}
