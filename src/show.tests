const source = """
  cue 1 Thunder
    run thunder
  cue 2 Lightning
    with 1
    delay 2s
    late 500ms
    run lightning
  cue 3 Rain
    after 1
    delay 1s
    run rain
    cleanup dry
  cue 4 Blackout
    delay 3s
    run blackout
  """

const thunder = 0
const lightning = 1
const rain = 2
const blackout = 3
const success: Outcome = :ran(:code(0))

fn storm() -> Show { Show.new(sheet.parse(source)) }

// Thunder was called at 10 s.
fn thundering() -> Show {
  var show = storm()
  show.go(thunder, 10s)
  show
}

fn Show.go(edit self, place: Size, now: Duration) { @apply(@go_step(place), now) }

fn Show.phases(self) -> List<Phase> { @slots.map(slot => slot.phase) }

test "lightning follows two seconds after thunder starts, and rain a second after it ends" {
  var show = thundering()
  expect show.standby() == blackout and show.time_to_next(10s) == 2s
  expect show.due_step(11999ms, 0s) is none
  expect show.apply(:fired(lightning, :timer), 11999ms) fails :not_due
  expect show.due_step(12s, 0s) == :fired(lightning, :timer)
  show.apply(:fired(lightning, :timer), 12s)

  // The countdown runs from the end itself, and not from when it was heard of.
  show.apply(:ended(thunder, success, 14s), 14500ms)
  expect show.phases() == [:over(success), :running, :counting(15s), :ready]
}

test "a double press fires neither the same cue nor the next" {
  var show = thundering()
  expect show.go(thunder, each(10s, 11s, 1h)) fails :already_fired
  expect show.go(blackout, 10749ms) fails :double_press
  show.go(blackout, 10750ms)
  expect show.slots[blackout].phase == :counting(13750ms) and show.standby() is none
  expect show.go(blackout, 12s) fails :already_called
}

test "a hold keeps what's left of each countdown" {
  var show = thundering()
  show.apply(:held, 11s)
  expect show.apply(:held, 12s) fails :on_hold
  expect show.go(blackout, 20s) fails :on_hold
  show.apply(:ended(thunder, success, 30s), 30s)
  expect show.due_step(1m, 0s) is none and show.time_to_next(1m) is none

  show.apply(:resumed, 1m)
  expect show.apply(:resumed, 1m) fails :not_on_hold
  expect show.time_to_next(1m) == 1s

  // Of two that are due together, the earlier in the sheet goes first.
  expect show.due_step(61s, 0s) == :fired(lightning, :timer)
  show.apply(:fired(lightning, :timer), 61s)
  expect show.due_step(61s, 0s) == :fired(rain, :timer)
}

test "a follow-on that's later than its allowance waits for Go" {
  var show = thundering()
  expect show.due_step(12500ms, 0s) == :fired(lightning, :timer)
  expect show.due_step(12501ms, 1s) == :fired(lightning, :timer)
  expect show.due_step(each(12501ms, 24h * 1000), 0s) == :overdue(lightning)
  show.apply(:overdue(lightning), 13s)
  expect show.due_step(1h, 1h) is none
  show.go(lightning, 1h)
  expect show.slots[lightning].phase is :running
}

test "an overdue cue doesn't serve its delay twice" {
  var show = storm()
  show.go(blackout, 0s)
  show.apply(:overdue(blackout), 1m)
  expect show.go_step(blackout) == :fired(blackout, :go)
}

test "follow-ons wait if their leader failed or is uncertain" {
  var show = thundering()
  outcome: Outcome = each(:lost, :ran(:code(1)), :stopped(:limit, none))
  show.apply(:ended(thunder, outcome, 11s), 11s)
  expect show.phases()[1..3] == [:waiting(:leader_in_doubt), :waiting(:leader_in_doubt)]
  expect show.go(thunder, 1m) fails :already_fired
}

test "a skipped follow-on doesn't follow, but can still be called" {
  var show = storm()
  show.apply(:skipped(lightning), 0s)
  show.go(thunder, 1s)
  expect show.slots[lightning].phase is :skipped
  expect show.apply(:skipped(thunder), 2s) fails :already_fired
  show.go(lightning, 2s)
  expect show.slots[lightning].takes == 1
}

test "skipping an uncertain cue settles it, and doesn't let it fire" {
  var show = thundering()
  show.apply(:ended(thunder, :lost, 11s), 11s)
  show.apply(:skipped(thunder), 12s)
  expect show.slots[thunder].phase == :over(:lost)
  expect show.go(thunder, 1m) fails :already_fired
}
