// Draws the console.
import unicode
import extra/tui { Frame, Style }
import unicode/wrapping
import ./board
import ./desk { Desk }
import ./performance { Performance }
import ./protocol { Status }
import ./show { Slot }

const first_alarm_row = 2
const rows_of_keys = 2
const alarm = Style { color: :white, background: :red, bold: true }

// `status` is none while there's no daemon.
pub fn draw(
  size: (Int, Int),
  desk: Desk,
  performance: Performance,
  status: read Status?,
  now: Duration,
) -> Frame {
  var frame = Frame.new(size)
  columns = max(frame.columns - 1, 0)
  alarms = alarm_rows(performance, status, columns, max(frame.rows / 3, 1))

  // A notice and a question share a row, unless there are both.
  var notice = wrap(desk.notice, columns)
  if desk.question is none and notice.is_empty() { notice.push("") }
  question_row = frame.rows - rows_of_keys - 1
  notice_row = question_row - notice.size + if desk.question is none { 1 } else { 0 }
  headings_row = first_alarm_row + max(alarms.size, 1)
  draw_cues(edit frame, headings_row, notice_row, desk, performance, now, status?.starting)

  role: Text = match status?.in_control {
    none => "NO DAEMON (to stop effects: standby abort FOLDER --take-over)"
    some(:you) => "IN CONTROL"
    some(:nobody) => "WATCHING (nobody has control)"
    some(:process(other)) => "WATCHING (process {other} has control)"
  }

  bar(edit frame, 0, " {role} | {performance.title()}", Style { reverse: true })
  color: tui.Color = if performance.show.is_held() { :yellow } else { :green }
  headline = board.headline(performance, columns)
  bar(edit frame, 1, " {headline}", Style { color, bold: true })
  for at, text in alarms { bar(edit frame, first_alarm_row + at, " {text}", alarm) }

  for at, text in notice {
    bar(edit frame, notice_row + at, " {text}", Style { color: :yellow })
  }

  if desk.question is some(question) {
    closing = "{question.closing} Press y to confirm."
    opening = tui.truncate(question.opening, max(columns - closing.size, 1))
    bar(edit frame, question_row, " {opening}{closing}", Style {
      color: :black,
      background: :yellow,
    })
  }

  bar(
    edit frame,
    frame.rows - 2,
    " Space Go  ! abort all  h hold  r resume  t take control  q quit",
    Style { dim: true },
  )
  bar(
    edit frame,
    frame.rows - 1,
    " Up/Down select a cue:  g go  j jump  s skip  a abort  f fire again",
    Style { dim: true },
  )
  frame
}

fn alarm_rows(
  performance: Performance,
  status: read Status?,
  columns: Size,
  max_rows: Size,
) -> List<Text> {
  alarms: List<Text> = if status is some(latest) {
    board.warnings(performance.show, latest)
  } else {
    ["The daemon is gone, and this is the last that it said. Reconnecting."]
  }

  // What's left over goes on the last row, where it's cut.
  var rows = alarms.flat_map(text => wrap(text, columns))
  if rows.size > max_rows {
    rest = rows.split_off(max_rows - 1)
    rows.push(rest.join(" "))
  }

  rows
}

fn wrap(text: Str, columns: Size) -> List<Text> {
  if text.is_empty() { return [] }
  wrapping.at_spaces(text, F64(columns), word => F64(unicode.display_width(word)))
}

// Marks the text if it has to be cut.
fn put(edit frame: Frame, column: Int, row: Int, text: Str, style: Style) {
  frame.put(column, row, tui.truncate(text, max(frame.columns - column, 0)), style)
}

fn bar(edit frame: Frame, row: Int, text: Str, style: Style) {
  frame.put(0, row, " ".repeat(frame.columns), style)
  put(edit frame, 0, row, text, style)
}

// The selected cue is kept near the middle, so both what's running and what's next are in view.
fn draw_cues(
  edit frame: Frame,
  headings_row: Int,
  end_row: Int,
  desk: Desk,
  performance: Performance,
  now: Duration,
  starting: Size?,
) {
  slots = performance.show.slots
  room = max(end_row - headings_row - 1, 0)
  selected = desk.selected(performance)
  first = (selected - room / 2).clamp(0, max(slots.size - room, 0))
  end = min(first + room, slots.size)
  table = board.fitted_table(performance, now, starting, first, end, max(frame.columns - 3, 0))
  lines = table.lines()
  put(edit frame, 3, headings_row, lines[0], Style { dim: true })
  for place in first..end {
    marker = if place == selected { ">" } else { " " }
    style = if place == desk.shown_standby {
      Style { color: :green, bold: true }
    } else {
      style_of(slots[place])
    }

    line = place - first + 1
    put(edit frame, 1, headings_row + line, "{marker} {lines[line]}", style)
  }
}

fn style_of(slot: Slot) -> Style {
  match slot.phase {
    :ready => Style {}
    :counting(_) | :stopping | :cleaning => Style { color: :yellow }
    :running => Style { color: if slot.is_cut_short { :yellow } else { :cyan } }
    :waiting(_) | :uncertain => alarm
    :skipped | :passed_over | :canceled => Style { dim: true }
    :settled => Style { color: :red }
    :over(_) => if slot.has_ended_well() { Style { dim: true } } else { Style { color: :red } }
  }
}
