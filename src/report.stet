// The nightly report, which is made from the journal alone.
import unicode
import zone { Zone }
import ./board
import ./performance { Entry, Event, Performance }
import ./show { Cause, Show, Slot, Step }

// One firing of a cue. Its length is none unless its end is known.
type Take {
  wall: Moment,
  title: Text,
  cause: Text,
  length: Duration? = none,
  result: Text = "no end recorded",
}

type Report {
  takes: List<Take> = [],
  latest_take: Map<Size, Size> = Map(),  // for each cue that has fired, a place in `takes`
  incidents: List<(Moment, Text)> = [],
}

pub fn write(entries: [Entry], local: Zone) -> Text {
  var performance = Performance.replay(entries.first_items(1)), report = Report {}
  for entry in entries[1..] {
    // A note needs the show as it stood just before, which is only safe to read for a valid step.
    if entry.event is :step(step)
        and performance.show.refusal(step, entry.at, entry.given_at) is none {
      report.note_take(step, entry, performance.show)
    }

    is_empty_jump = entry.event is :step(:jumped(place)) and performance.show.standby() == place
    performance.add(entry)
    if not is_empty_jump and incident(entry.event, performance.show) is some(text) {
      report.incidents.push((entry.wall, text))
    }
  }

  report.text(performance, local)
}

fn Report.note_take(edit self, step: Step, entry: Entry, before: Show) {
  if step is :fired(place, cause) {
    slot = before.slots[place]
    @latest_take[place] = @takes.size
    @takes.push(Take {
      wall: entry.wall,
      title: board.title_of(slot),
      cause: describe_cause(cause, slot, before.show_time(entry.at)),
    })
  } else if step is :ended(place, outcome, at) {
    slot = before.slots[place]
    edit firing = @takes[@latest_take[place]]
    result = board.describe_outcome(outcome, board.stopper_of(before, slot))
    if slot.phase is :cleaning {
      firing.result += ", then {result}"
    } else {
      firing.result = result
      if outcome is not :lost { firing.length = at - slot.fired_at }
    }
  }
}

fn describe_cause(cause: Cause, slot: Slot, show_time: Duration) -> Text {
  match cause {
    :go => "Go"
    :again(after_take) => "repeat (take {after_take + 1})"
    :timer => {
      :counting(due) = slot.phase else panic("only a countdown fires by itself")
      late = show_time - due
      if late < 100ms { "timer" } else { "timer, {board.short_time(late)} late" }
    }
  }
}

// Whatever wasn't just the show going as written.
fn incident(event: Event, show: Show) -> Text? {
  match event {
    :opened(_) => none
    :restarted(restart) => if restart.is_gap_known {
      "The daemon restarted"
    } else {
      "The daemon restarted, and the machine's date couldn't be trusted"
    }
    :control_taken(process, none) => "Process {process} took control"
    :control_taken(process, some(from)) => "Process {process} took control from process {from}"
    :step(:called(_) | :fired(_, _) | :stop_began(_) | :came_on(_) | :cleanup_retried(_)) => none
    :step(:cut_short(_)) => none  // Its end has the note.
    :step(:overdue(place)) => "Overdue, so it waited: {board.title_of(show.slots[place])}"
    :step(:ended(place, outcome, _)) => {
      slot = show.slots[place]
      if slot.has_ended_well() { return none }
      "{board.title_of(slot)}: {board.describe_outcome(outcome, board.stopper_of(show, slot))}"
    }
    :step(:skipped(place)) => "Skipped {board.title_of(show.slots[place])}"
    :step(:jumped(place)) => "Jumped to {board.title_of(show.slots[place])}"
    :step(:aborted(some(place))) => "Aborted {board.title_of(show.slots[place])}"
    :step(:aborted(none)) => "Aborted everything"
    :step(:held) => "Held"
    :step(:resumed) => "Resumed"
  }
}

fn Report.text(self, performance: Performance, local: Zone) -> Text {
  slots = performance.show.slots
  (first, last) = (performance.entries[0], performance.entries[performance.entries.size - 1])
  fired = @latest_take.size
  var text = """
    {performance.title()}
    {local.format("%a %Y-%m-%d, %H:%M", first.wall)} to {local.format("%H:%M %Z", last.wall)}
    {fired.with_commas()} of {slots.size.with_noun("cue", "cues")} fired, with {(@takes.size - fired).with_noun("repeat", "repeats")}.

    """

  var takes = List<List<Text>>()
  for firing in @takes {
    length = firing.length.map(length => board.short_time(length)) else ""
    takes.push([local.format("%T", firing.wall), firing.title, firing.cause, length, firing.result])
  }

  text += section("Fired", takes)
  text += section("Not fired", slots.filter(slot => slot.takes == 0).map(slot => {
    state: Text = match slot.phase {
      :ready => "never called"
      :counting(_) => "still counting down"
      else => board.describe_slot(performance, slot, last.at)
    }

    [board.title_of(slot), state]
  }))

  text + section("Notes", @incidents.map(((wall, note)) => [local.format("%T", wall), note]))
}

fn section(title: Str, rows: [List<Text>]) -> Text {
  if rows.is_empty() { "" } else { "\n{title}\n{unicode.format_table(rows, [])}" }
}
