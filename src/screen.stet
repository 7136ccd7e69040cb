// Draws the console.
import extra/tui { Frame, Style }
import ./board
import ./desk { Desk }
import ./performance { Performance }
import ./protocol { Status }
import ./show { Slot }

const first_alarm_row = 2
const rows_below_cues = 3
const alarm = Style { color: :white, background: :red, bold: true }

// `status` is none while there's no daemon.
pub fn draw(
  size: (Int, Int),
  desk: Desk,
  performance: Performance,
  status: read Status?,
  now: Duration,
) -> Frame {
  var frame = Frame.new(size)
  alarms: List<Text> = if status is some(latest) {
    board.warnings(performance.show, latest)
  } else {
    ["The daemon is gone, and this is the last that it said. Reconnecting."]
  }

  headings_row = first_alarm_row + max(alarms.size, 1)
  draw_cues(edit frame, headings_row, desk, performance, now, status?.starting)

  role: Text = match status?.in_control {
    none => "NO DAEMON (to stop effects: standby abort FOLDER --take-over)"
    some(:you) => "IN CONTROL"
    some(:nobody) => "WATCHING (nobody has control)"
    some(:process(other)) => "WATCHING (process {other} has control)"
  }

  bar(edit frame, 0, " {role} | {performance.title()}", Style { reverse: true })
  color: tui.Color = if performance.show.is_held() { :yellow } else { :green }
  headline = board.headline(performance, max(frame.columns - 1, 0))
  bar(edit frame, 1, " {headline}", Style { color, bold: true })
  for at, text in alarms { bar(edit frame, first_alarm_row + at, " {text}", alarm) }

  if desk.question is some(question) {
    style = Style { color: :black, background: :yellow }
    bar(edit frame, frame.rows - 3, " {question.text} Press y to confirm.", style)
  } else {
    bar(edit frame, frame.rows - 3, " {desk.notice}", Style { color: :yellow })
  }

  bar(
    edit frame,
    frame.rows - 2,
    " Space Go  ! abort all  h hold  r resume  t take control  q quit",
    Style { dim: true },
  )
  bar(
    edit frame,
    frame.rows - 1,
    " Up/Down select a cue:  g go  j jump  s skip  a abort  f fire again",
    Style { dim: true },
  )
  frame
}

fn bar(edit frame: Frame, row: Int, text: Str, style: Style) {
  frame.put(0, row, " ".repeat(frame.columns), style)
  frame.put(0, row, text, style)
}

// The selected cue is kept near the middle, so both what's running and what's next are in view.
fn draw_cues(
  edit frame: Frame,
  headings_row: Int,
  desk: Desk,
  performance: Performance,
  now: Duration,
  starting: Size?,
) {
  slots = performance.show.slots
  table = board.cue_table(performance, now, starting)
  lines = table.lines()
  room = max(frame.rows - headings_row - 1 - rows_below_cues, 0)
  selected = desk.selected(performance)
  first = (selected - room / 2).clamp(0, max(slots.size - room, 0))
  frame.put(3, headings_row, lines[0], Style { dim: true })
  for place in first..min(first + room, slots.size) {
    marker = if place == selected { ">" } else { " " }
    style = if place == desk.shown_standby {
      Style { color: :green, bold: true }
    } else {
      style_of(slots[place])
    }

    frame.put(1, headings_row + 1 + place - first, "{marker} {lines[place + 1]}", style)
  }
}

fn style_of(slot: Slot) -> Style {
  match slot.phase {
    :ready => Style {}
    :counting(_) | :stopping | :cleaning => Style { color: :yellow }
    :running => Style { color: if slot.is_cut_short { :yellow } else { :cyan } }
    :waiting(_) | :uncertain => alarm
    :skipped | :passed_over | :canceled => Style { dim: true }
    :over(_) => if slot.has_ended_well() { Style { dim: true } } else { Style { color: :red } }
  }
}
