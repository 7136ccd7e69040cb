// Puts where a show stands into words, for the consoles and for `standby status`.
import unicode
import extra/tui
import ./outcome { Exit, Outcome }
import ./performance { Performance }
import ./protocol { Status }
import ./sheet { CueName }
import ./show { Show, Slot }

// A longer label would push a cue's state off the screen.
const max_label_columns = 24

// A length of time to a tenth of a second, as in "2.5s" or "3m07.0s".
pub fn short_time(length: Duration) -> Text {
  tenths = length.ms() / 100
  seconds = tenths / 10
  if seconds < 60 { return "{seconds}.{tenths % 10}s" }
  "{seconds / 60}m{(seconds % 60).zero_pad(2)}.{tenths % 10}s"
}

fn describe_exit(exit: Exit) -> Text {
  match exit {
    :code(0) => "done"
    :code(code) => "failed with exit code {code}"
    :signal(signal) => "killed by signal {signal}"
    :not_started(why) => "didn't start: {why}"
    :too_long => "stopped at its limit"
    :unknown => "uncertain"
  }
}

// `stopper` is the name of the cue that told the keeper to stop, if that wasn't an abort.
pub fn describe_outcome(outcome: Outcome, stopper: Str? = none) -> Text {
  match outcome {
    :ran(exit) => describe_exit(exit)
    :stopped(reason, cleanup) => {
      stop: Text = match reason {
        :abort => if stopper is some(name) { "stopped by cue {name}" } else { "aborted" }
        :limit => "stopped at its limit"
        :signal => "stopped by a signal"
      }

      if cleanup is some(exit) { "{stop}, cleanup {describe_exit(exit)}" } else { stop }
    }
    :lost => "uncertain"
  }
}

pub fn stopper_of(show: Show, slot: Slot) -> Str? { show.slots[try slot.stopped_by].cue.name }

pub fn describe_slot(performance: Performance, slot: Slot, now: Duration) -> Text {
  stopper = stopper_of(performance.show, slot)
  state: Text = match slot.phase {
    :ready => ""
    :counting(due) => "fires in {short_time(max(due - performance.show.show_time(now), 0s))}"
    :waiting(:overdue) => "WAITING: overdue"
    :waiting(:leader_in_doubt) => "WAITING: its leader is in doubt"
    :skipped | :passed_over => "skipped"
    :canceled if stopper is some(name) => "called off by cue {name}"
    :canceled => "aborted before it fired"
    :running if slot.is_cut_short => "stopping"
    :running if slot.has_come_on => "on"
    :running => "running {short_time(now - slot.fired_at)}"
    :stopping => if stopper is none { "aborting" } else { "stopping" }
    :cleaning => "cleaning up"
    :uncertain => "UNCERTAIN"
    :over(:lost) => "uncertain, and passed over"
    :over(outcome) => describe_outcome(outcome, stopper)
  }

  if slot.takes > 1 { "{state} (take {slot.takes})" } else { state }
}

pub fn title_of(slot: Slot) -> Text { "{slot.cue.name} {slot.cue.label}".trim() }

// What she has to know besides where the cues stand. A long list of names comes last.
pub fn warnings(show: Show, status: Status) -> List<Text> {
  var lines = List<Text>()
  if status.journal_trouble is some(trouble) { lines.push("WARNING: {trouble}") }
  names = status.unheeded.map(place => show.slots[place].cue.name).join(", ")
  if status.unheeded.size == 1 {
    lines.push("WARNING: cue {names} may still be running, as its keeper isn't answering")
  } else if status.unheeded.size > 1 {
    lines.push(
      "WARNING: these cues may still be running, as their keepers aren't answering: {names}"
    )
  }

  lines
}

// The one line that matters most. `columns` is the room that a console has for it.
pub fn headline(performance: Performance, columns: Size? = none) -> Text {
  show = performance.show
  var parts = List<Text>()
  if show.is_held() { parts.push("ON HOLD") }
  parts.push(
    if show.standby() is some(place) {
      "Standby {title_of(show.slots[place])}"
    } else {
      "No more cues to call"
    }
  )

  stuck = show.slots.filter(slot => slot.phase.needs_decision())
  if not stuck.is_empty() {
    parts.push("Waiting for you: {stuck.map(slot => slot.cue.name).join(", ")}")
  }

  start = parts.join(" | ")
  live = show.slots.filter(slot => slot.phase.is_live()).map(slot => slot.cue.name)
  if live.is_empty() { return start }
  if columns is some(room) {
    fit_live(start, live, room)
  } else {
    start + list_live(live, live.size)
  }
}

// Names the first few, and counts the rest.
fn list_live(names: [CueName], shown: Size) -> Text {
  (listed, more) = (names[..shown].join(", "), names.size - shown)
  if more == 0 { return " | Live: {listed}" }
  if shown == 0 { " | Live: {more} more" } else { " | Live: {listed} and {more} more" }
}

// The start is only cut short if there's no other way to say how many cues are live.
fn fit_live(start: Str, names: [CueName], columns: Size) -> Text {
  (all, counted) = (list_live(names, names.size), list_live(names, 0))
  kept = tui.truncate(start, max(columns - min(all.size, counted.size), 0))
  room = columns - unicode.display_width(kept)
  if all.size <= room { return kept + all }
  var shown = 0
  while list_live(names, shown + 1).size <= room { shown += 1 }
  kept + list_live(names, shown)
}

// A row of headings, and then a row for each cue. `starting` is one whose firing is being written.
pub fn cue_table(performance: Performance, now: Duration, starting: Size?) -> Text {
  standby = performance.show.standby()
  var rows: List<List<Text>> = [["Cue", "Effect", "When", "State"]]
  for place, slot in performance.show.slots {
    state: Text = if place == starting {
      "waiting for the journal"
    } else if place == standby {
      "STANDBY"
    } else {
      describe_slot(performance, slot, now)
    }

    label = tui.truncate(slot.cue.label, max_label_columns)
    rows.push([slot.cue.name, label, performance.sheet.describe_trigger(slot.cue), state])
  }

  unicode.format_table(rows, [])
}

pub fn summary(performance: Performance, now: Duration, starting: Size? = none) -> Text {
  "{performance.title()}\n{headline(performance)}\n\n{cue_table(performance, now, starting)}"
}
