const source = """
  cue 1 Thunder
    run thunder
  cue 2 Lightning
    with 1
    delay 2s
    late 500ms
    run lightning
  cue 3 Rain
    after 1
    delay 1s
    run rain
    cleanup dry
  cue 4 Blackout
    delay 3s
    run blackout
  """

const thunder = 0
const lightning = 1
const rain = 2
const blackout = 3
const success: Outcome = :ran(:code(0))

fn storm() -> Show { Show.new(sheet.parse(source)) }

// Thunder was called at 10 s.
fn thundering() -> Show {
  var show = storm()
  show.go(thunder, 10s)
  show
}

fn Show.go(edit self, place: Size, now: Duration) { @apply(@go_step(place), now) }

fn Show.phases(self) -> List<Phase> { @slots.map(slot => slot.phase) }

test "lightning follows two seconds after thunder starts, and rain a second after it ends" {
  var show = thundering()
  expect show.standby() == blackout and show.time_to_next(10s) == 2s
  expect show.due_step(11999ms, 0s) is none
  expect show.apply(:fired(lightning, :timer), 11999ms) fails :not_due
  expect show.due_step(12s, 0s) == :fired(lightning, :timer)
  show.apply(:fired(lightning, :timer), 12s)

  // The countdown runs from the end itself, and not from when it was heard of.
  show.apply(:ended(thunder, success, 14s), 14500ms)
  expect show.phases() == [:over(success), :running, :counting(15s), :ready]
}

test "a double press fires neither the same cue nor the next" {
  var show = thundering()
  expect show.go(thunder, each(10s, 11s, 1h)) fails :already_fired
  expect show.go(blackout, 10749ms) fails :double_press
  show.go(blackout, 10750ms)
  expect show.slots[blackout].phase == :counting(13750ms) and show.standby() is none
  expect show.go(blackout, 12s) fails :already_called
}

test "a Go that arrives out of order is only a double press if she gave it near another" {
  var show = thundering()
  show.apply(:called(blackout), 11s)
  expect show.apply(:fired(rain, :go), 11500ms, each(9251ms, 10100ms)) fails :double_press
  show.apply(:fired(rain, :go), 11500ms, 9250ms)
}

test "a hold keeps what's left of each countdown" {
  var show = thundering()
  show.apply(:held, 11s)
  expect show.apply(:held, 12s) fails :on_hold
  expect show.go(blackout, 20s) fails :on_hold
  show.apply(:ended(thunder, success, 30s), 30s)
  expect show.due_step(1m, 0s) is none and show.time_to_next(1m) is none

  show.apply(:resumed, 1m)
  expect show.apply(:resumed, 1m) fails :not_on_hold
  expect show.time_to_next(1m) == 1s

  // Of two that are due together, the earlier in the sheet goes first.
  expect show.due_step(61s, 0s) == :fired(lightning, :timer)
  show.apply(:fired(lightning, :timer), 61s)
  expect show.due_step(61s, 0s) == :fired(rain, :timer)
}

test "a countdown is lengthened by every hold, however many there are" {
  var show = thundering()
  for minute in 1..=3 {
    show.apply(:held, 1m * (minute - 1) + 10s + 500ms * minute)
    show.apply(:resumed, 1m * minute + 10s + 500ms * minute)
  }

  expect show.due_step(3m + 11999ms, 0s) is none
  expect show.due_step(3m + 12s, 0s) == :fired(lightning, :timer)
}

test "a skip, an abort or an effect's end doesn't end a hold" {
  var show = thundering()
  show.apply(:held, 11s)
  show.apply(
    each(:skipped(blackout), :aborted(rain), :aborted(none), :ended(thunder, success, 12s)),
    12s,
  )
  expect show.held_since == 11s and show.due_step(1m, 1m) is none
}

test "a follow-on that's later than its allowance waits for Go" {
  var show = thundering()
  expect show.due_step(12500ms, 0s) == :fired(lightning, :timer)
  expect show.due_step(12501ms, 1s) == :fired(lightning, :timer)
  expect show.due_step(each(12501ms, 24h * 1000), 0s) == :overdue(lightning)
  show.apply(:overdue(lightning), 13s)
  expect show.due_step(1h, 1h) is none
  show.go(lightning, 1h)
  expect show.slots[lightning].phase is :running
}

test "an overdue cue doesn't serve its delay twice" {
  var show = storm()
  show.go(blackout, 0s)
  show.apply(:overdue(blackout), 1m)
  expect show.go_step(blackout) == :fired(blackout, :go)
}

test "follow-ons wait if their leader failed or is uncertain" {
  var show = thundering()
  outcome: Outcome = each(:lost, :ran(:code(1)), :stopped(:limit, none))
  show.apply(:ended(thunder, outcome, 11s), 11s)
  expect show.phases()[1..3] == [:waiting(:leader_in_doubt), :waiting(:leader_in_doubt)]
  expect show.go(thunder, 1m) fails :already_fired
}

test "follow-ons wait once their leader is cut short, however it then ends, until it's repeated" {
  var show = thundering()
  in_doubt = Phase.waiting(:leader_in_doubt)
  show.apply(:cut_short(thunder), 11s)
  expect show.phases()[..3] == [:running, in_doubt, in_doubt]
  outcome: Outcome = each(success, :stopped(:limit, none))
  show.apply(:ended(thunder, outcome, 12s), 12s)
  expect show.phases()[..3] == [:over(outcome), in_doubt, in_doubt]
  show.apply(:fired(thunder, :again(1)), 20s)
  show.apply(:ended(thunder, success, 21s), 21s)
  expect show.phases()[1..3] == [:counting(22s), :counting(22s)]
}

test "a skipped follow-on doesn't follow, but can still be called" {
  var show = storm()
  show.apply(:skipped(lightning), 1s)
  show.go(thunder, 1s)
  expect show.slots[lightning].phase is :skipped
  expect show.apply(:skipped(thunder), 2s) fails :already_fired
  show.go(lightning, 2s)
  expect show.slots[lightning].takes == 1
}

test "skipping an uncertain cue settles it, and doesn't let it fire" {
  var show = thundering()
  show.apply(:ended(thunder, :lost, 11s), 11s)
  show.apply(:skipped(thunder), 12s)
  expect show.slots[thunder].phase == :settled
  expect show.go(thunder, 1m) fails :already_fired
}

test "an abort stops a cue and what follows from it, and nothing else" {
  var show = thundering()
  show.go(blackout, 11s)
  show.apply(:aborted(thunder), 11s)
  expect show.phases() == [:stopping, :canceled, :ready, :counting(14s)]

  // The thunder finished before the abort reached it.
  show.apply(:ended(thunder, success, 11s), 11s)
  expect show.phases() == [:over(success), :canceled, :ready, :counting(14s)]
}

test "a repeat sets off an aborted follow-on, but not one that's aborted during that repeat" {
  var show = thundering()
  show.apply(:ended(thunder, :lost, 11s), 11s)
  show.apply(:aborted(none), 12s)
  show.apply(:fired(thunder, :again(1)), 20s)
  is_aborted_again = each(false, true)
  if is_aborted_again { show.apply(:aborted(rain), 21s) }
  show.apply(:ended(thunder, success, 21s), 21s)
  expect show.phases()[1..3]
    == [:counting(22s), if is_aborted_again { :canceled } else { :counting(22s) }]
}

test "an abort follows the chain past cues that have finished" {
  var show = Show.new(sheet.parse("cue 1\nrun a\ncue 2\nafter 1\nrun b\ncue 3\nafter 2\nrun c"))
  show.go(0, 0s)
  for place in 0..2 {
    show.apply(:ended(place, success, 1s), 1s)
    show.apply(:fired(place + 1, :timer), 1s)
  }

  show.apply(:aborted(0), 2s)
  expect show.phases() == [:over(success), :over(success), :stopping]
}

test "everything can be aborted during a hold, and the cues to come are kept" {
  var show = thundering()
  show.apply(:held, 11s)
  show.apply(:aborted(none), 11s)
  expect show.phases() == [:stopping, :canceled, :ready, :ready] and show.standby() == blackout
}

fn rain_that_ended(outcome: Outcome) -> Show {
  var show = storm()
  show.go(rain, 0s)
  show.apply(:ended(rain, outcome, 1s), 1s)
  show
}

test "aborting an uncertain cue runs its cleanup, once" {
  var show = rain_that_ended(:lost)
  show.apply(:aborted(none), 2s)
  expect show.slots[rain].phase is :cleaning
  show.apply(:ended(rain, :stopped(:abort, :code(1)), 3s), 3s)
  show.apply(:aborted(rain), 3s)
  expect show.slots[rain].phase is :over(_)
}

test "a cue that failed is cleaned up only if the abort names it" {
  var show = rain_that_ended(:ran(:code(1)))
  show.apply(:aborted(none), 2s)
  expect show.slots[rain].phase is :over(_)
  show.apply(:aborted(rain), 2s)
  expect show.slots[rain].phase is :cleaning
}

test "a repeat fires once however often it's sent, and doesn't repeat its follow-ons" {
  var show = thundering()
  expect show.apply(:fired(blackout, :again(0)), 11s) fails :not_fired
  expect show.apply(:fired(thunder, :again(1)), 11s) fails :still_running
  show.apply(:fired(lightning, :timer), 12s)
  show.apply(:ended(thunder, :lost, 13s), 13s)

  show.apply(:fired(thunder, :again(1)), 20s)
  show.apply(:ended(thunder, success, 21s), 21s)
  expect show.apply(:fired(thunder, :again(1)), 30s) fails :wrong_take
  expect show.slots.map(slot => slot.takes) == [2, 1, 0, 0]

  // The rain had been waiting for a thunder that ended well.
  expect show.slots[rain].phase == :counting(22s)
}

type Place = Size where it < 4
type Tenths = Int where 0 <= it <= 25

type Happening =
  | pause(Tenths)
  | go(Place)
  | again(Place)
  | skip(Place)
  | abort(Place?)
  | finish(Place)
  | vanish(Place)
  | hold
  | resume

// She times each countdown with a stopwatch, which she stops during a hold.
type Stopwatch {
  reading: Duration = 0s,
  is_stopped: Bool = false,
  began: Map<Size, Duration> = Map(),
}

fn Stopwatch.time(edit self, edit show: Show, step: Step, now: Duration) {
  before = show.phases()
  show.apply(step, now) catch _ { return }
  if step is :held | :resumed { @is_stopped = step is :held }
  for place, slot in show.slots {
    if slot.phase is :counting(_) and before[place] is not :counting(_) { @began[place] = @reading }
  }
}

test "by a stopwatch, each countdown lasts exactly its delay" (happenings: List<Happening>) {
  var show = storm(), watch = Stopwatch {}, now = 0s
  for happening in [Happening.go(thunder)] + happenings + [:resume, :pause(25), :pause(25)] {
    match happening {
      :go(place) => watch.time(edit show, show.go_step(place), now)
      :again(place) => watch.time(edit show, :fired(place, :again(show.slots[place].takes)), now)
      :skip(place) => watch.time(edit show, :skipped(place), now)
      :abort(target) => watch.time(edit show, :aborted(target), now)
      :finish(place) => watch.time(edit show, :ended(place, success, now), now)
      :vanish(place) => watch.time(edit show, :ended(place, :lost, now), now)
      :hold => watch.time(edit show, :held, now)
      :resume => watch.time(edit show, :resumed, now)
      :pause(tenths) => for _ in 0..tenths {
        now += 100ms
        if not watch.is_stopped { watch.reading += 100ms }
        while show.due_step(now, 0s) is some(step) {
          :fired(place, :timer) = step else panic("nothing is ever late here")
          expect watch.reading - watch.began[place] == show.slots[place].cue.delay
          watch.time(edit show, step, now)
        }
      }
    }
  }

  expect show.slots.all(slot => slot.phase is not :counting(_))
}

// Each flag is a tenth of a second, and says whether the show is on hold for it.
test "an end that's heard of late never cuts a delay short" (
  before: List<Bool>,
  since: List<Bool>,
) {
  var show = thundering(), now = 10s
  show.apply(:skipped(lightning), now)
  for is_held in before + since + [false] {
    if is_held != show.is_held() {
      show.apply(if is_held { :held } else { :resumed }, now)
    }

    now += 100ms
  }

  show.apply(:ended(thunder, success, 10s + 100ms * before.size), now)
  served = 100ms * (since.count(is_held => not is_held) + 1)
  left = show.time_to_next(now) else panic("the rain is counting down")
  expect 1s - served <= left <= 1s
  if not since.has(true) { expect left == 1s - served }
}

// The same storm, with a fifth cue that stops some of the others.
fn storm_that_stops(names: Str) -> Show {
  Show.new(sheet.parse("guard 0s\n{source}\ncue 5 Calm\nstop {names}\nrun calm"))
}

const calm = 4

fn Show.stop(edit self, now: Duration) {
  takes = @slots[calm].takes
  @apply(:fired(calm, if takes == 0 { :go } else { :again(takes) }), now)
  @apply(:stop_began(calm), now)
  @apply(:ended(calm, success, now), now)
}

// The thunder was called at 10 s, and told to stop at 11 s.
fn thunder_stopping() -> Show {
  var show = storm_that_stops("1")
  show.go(thunder, 10s)
  show.stop(11s)
  show
}

test "what follows a stop depends on how its cue ends" {
  (on_time, in_doubt) = (Phase.counting(12s), Phase.waiting(:leader_in_doubt))
  (outcome, with_it, after_it) = each(
    (Outcome.stopped(:abort, none), on_time, Phase.counting(12500ms)),
    (Outcome.stopped(:abort, :code(0)), on_time, Phase.counting(12500ms)),
    (success, on_time, Phase.counting(12500ms)),
    (Outcome.stopped(:abort, :code(3)), on_time, in_doubt),
    (Outcome.stopped(:abort, :unknown), on_time, in_doubt),
    (Outcome.stopped(:limit, :code(0)), in_doubt, in_doubt),
    (Outcome.ran(:code(1)), in_doubt, in_doubt),
    (Outcome.lost, in_doubt, in_doubt),
  )

  var show = thunder_stopping()
  expect show.phases()[..4] == [:stopping, on_time, :ready, :ready]
  show.apply(:ended(thunder, outcome, 11500ms), 11900ms)
  expect show.phases()[1..3] == [with_it, after_it]
  expect (show.slots[thunder].stopped_by == calm) == (outcome is :stopped(:abort, _))
}

test "a cue that's aborted before or during its stop sets nothing off" {
  var show = storm_that_stops("1")
  show.go(thunder, 10s)
  is_aborted_first = each(false, true)
  if not is_aborted_first { show.stop(11s) }
  show.apply(:aborted(each(none, some(thunder))), 11s)
  show.stop(11s)
  show.apply(:ended(thunder, each(success, :stopped(:abort, none)), 12s), 12s)
  expect show.slots[thunder].stopped_by is none and show.phases()[1..3] == [:canceled, :ready]
}

test "a stop calls off what would fire by itself, and leaves what's waiting for its first Go" {
  var show = storm_that_stops("2 3 4")
  show.go(thunder, 10s)
  if each(false, true) { show.apply(:overdue(lightning), 11s) }
  show.stop(11s)
  show.apply(:ended(thunder, success, 12s), 12s)
  expect show.phases()[..4] == [:over(success), :canceled, :canceled, :ready]
  expect show.slots.map(slot => slot.stopped_by) == [none, calm, calm, none, none]

  // They come back as aborted ones do.
  show.go(rain, 20s)
  show.apply(:fired(thunder, :again(1)), 20s)
  expect show.phases()[1..3] == [:counting(22s), :running]
  expect show.slots.all(slot => slot.stopped_by is none)
}

test "a stop leaves a cue that's done, skipped or uncertain as it is" {
  var show = storm_that_stops("2 3")
  show.apply(:skipped(lightning), 0s)
  show.go(rain, 0s)
  show.apply(:ended(rain, each(success, :lost, :stopped(:abort, :code(1))), 1s), 1s)
  before = copy show.slots[..4]
  show.stop(2s)
  expect show.slots[..4] == before
}

test "a stop can only begin once, and not after its firing has been held back or overtaken" {
  var show = storm_that_stops("1")
  expect show.apply(:stop_began(calm), 0s) fails :no_stop_owed
  show.go(calm, 0s)
  show.apply(
    each(
      :stop_began(calm),
      :held,
      :aborted(calm),
      :ended(calm, :ran(:not_started("slow")), 0s),
      :fired(thunder, :go),
    ),
    0s,
  )

  expect show.apply(:stop_began(calm), 0s) fails :no_stop_owed
}

test "a cue that fails before or during its stop is cleaned up once, and its follow-ons wait" {
  cues = "guard 0s\ncue 1\nrun a\ncleanup b\ncue 2\nafter 1\nrun c\ncue 3\nwith 1\ndelay 1m\nrun d"
  var show = Show.new(sheet.parse("{cues}\ncue 4\nrun e\ncue 5\nstop 1"))
  show.go(0, 0s)
  if each(false, true) { show.stop(1s) }
  show.apply(:ended(0, :ran(each(:code(1), :signal(9))), 1s), 1s)
  if show.slots[calm].takes == 0 { show.stop(1s) }
  expect show.slots[0].is_cleaning_for_stop()

  cleaned: Outcome = :stopped(:abort, :code(each(0, 1)))
  show.apply(:ended(0, cleaned, 2s), 2s)
  show.stop(3s)
  expect show.phases()[..3]
    == [:over(cleaned), :waiting(:leader_in_doubt), :waiting(:leader_in_doubt)]
}

// Cue 1 leads a chain that goes on past cue 2.
fn long_chain() -> Show {
  cues = ["1", "1.1\nafter 1", "2", "1.2\nafter 1.1\ndelay 1s", "1.3\nwith 1.2", "3"]
  Show.new(sheet.parse("guard 0s\n" + cues.map(cue => "cue {cue}\nrun x\n").join("")))
}

test "a jump passes over a cue's whole chain, even beyond a follow-on that's off" {
  var show = long_chain()
  show.apply(:aborted(1), 1s)
  show.apply(:jumped(2), 2s)
  expect show.phases() == [:passed_over, :canceled, :ready, :passed_over, :passed_over, :ready]
}

test "a jump leaves the chain of a follow-on that she has called by hand" {
  var show = long_chain()
  show.go(1, 1s)
  show.apply(:jumped(5), 2s)
  show.apply(:ended(1, success, 3s), 3s)
  expect show.phases()
    == [:passed_over, :over(success), :passed_over, :counting(4s), :ready, :ready]
}

test "a jump back to a cue leaves the show as a jump straight to it does" {
  target = each(0, 2, 5)
  var direct = long_chain(), show = long_chain()
  direct.apply(:jumped(target), 1s)
  for place in [5, target] { show.apply(:jumped(place), 1s) }
  expect show.slots == direct.slots and show.standby() == target
}

test "a jump back doesn't bring back a follow-on that might then fire with no Go" {
  var show = long_chain()
  show.apply(:jumped(5), 1s)
  show.go(1, 2s)
  show.apply(:jumped(0), 3s)
  show.apply(:ended(1, success, 4s), 4s)
  expect show.phases() == [:ready, :over(success), :ready, :passed_over, :passed_over, :ready]

  // Nor does a jump to the cue on standby. Once nothing can set it off, a real jump does.
  show.apply(:jumped(0), 5s)
  expect show.slots[3].phase is :passed_over
  for place in [2, 0] { show.apply(:jumped(place), 6s) }
  expect show.phases() == [:ready, :over(success), :ready, :ready, :ready, :ready]
}

// Lets every countdown and effect run to its end, and returns each firing's cue and time.
fn play_out(take show: Show, from: Duration) -> List<(Size, Duration)> {
  var firings = List<(Size, Duration)>()
  for second in 0..20 {
    now = from + 1s * second
    while show.due_step(now, 1h) is some(step) {
      show.apply(step, now)
      if step is :fired(place, _) { firings.push((place, now)) }
    }

    for place in 0..show.slots.size {
      if show.slots[place].phase.is_live() { show.apply(:ended(place, success, now), now) }
    }
  }

  firings
}

type Spot = Size where it < 6
type Tie = go | at_start(Spot) | at_end(Spot)
type Move = go(Spot) | skip(Spot) | abort(Spot) | finish(Spot) | vanish(Spot) | tick | jump(Spot)

fn sheet_of(ties: [Tie; 6]) -> Sheet {
  var text = "guard 0s\n"
  for place, tie in ties {
    text += "cue {place}\nrun x\ndelay {place % 2}s\n"
    if place > 0 and tie is :at_start(leader) { text += "with {leader % place}\n" }
    if place > 0 and tie is :at_end(leader) { text += "after {leader % place}\n" }
  }

  sheet.parse(text)
}

test "with no further Go, the same effects fire at the same times after a jump as without it" (
  ties: [Tie; 6],
  moves: List<Move>,
) {
  var show = Show.new(sheet_of(ties)), now = 0s
  for move in moves {
    now += 500ms
    step: Step = match move {
      :go(place) => show.go_step(place)
      :skip(place) => :skipped(place)
      :abort(place) => :aborted(place)
      :finish(place) => :ended(place, success, now)
      :vanish(place) => :ended(place, :lost, now)
      :tick => show.due_step(now, 0s) else continue
      :jump(place) => :jumped(place)
    }

    show.apply(step, now) catch _ { continue }
    for target in 0..6 {
      var jumped = copy show
      jumped.apply(:jumped(target), now) catch _ { continue }
      expect jumped.standby() == target and play_out(jumped, now) == play_out(show, now)
    }
  }
}
