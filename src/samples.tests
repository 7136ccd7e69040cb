// Performances for other tests to look at.
import ./performance { Entry, Event, Opening, Performance }
import ./show { Step }
import ./timebase { Timebase }

pub const storm = """
  show Storm
  cue 1 Thunder
    run thunder
    rehearse drum
  cue 2 Lightning
    with 1
    delay 2s
    late 1s
    run lightning
  cue 3 Rain
    after 1
    late 30s
    run rain
    cleanup dry
  cue 4 Blackout
    run blackout
  """

pub const fog = """
  guard 0s
  cue 1 Fog
    run fog
    cleanup off
  cue 2 Bell
    run bell
  cue 3 Pyro
    with 2
    delay 3s
    late 1m
    run pyro
  """

pub const weather = """
  guard 0s
  cue 1 Rain
    run pour
    cleanup rain-off
  cue 1.1 Drips
    after 1
    late 1m
    run drips
  cue 2 Fog
    run fog-on
    stay on
    cleanup fog-off
  cue 3 Wind
    delay 5s
    late 1m
    run wind
  cue 4 Storm out
    stop 1 3
  cue 5 Fog out
    stop 2
    run sun
  """

pub const scenes = """
  guard 0s
  cue 1 Fog
    run fog-on
    stay on
    cleanup fog-off
  cue 1.1 Wind
    with 1
    delay 3s
    run wind
  cue 2 Thunder
    run roll
  cue 2.1 Lightning
    with 2
    delay 1s
    run flash
  cue 3 Fog out
    stop 1
  cue 4 Bell
    run bell
  cue 5 Dawn
    delay 5s
    run dawn
  """

// It opened at 19:30 UTC.
pub fn entry(at: Duration, event: Event) -> Entry {
  Entry { at, wall: Moment.from_seconds(1_799_263_800) + at, event }
}

pub fn storm_after(steps: [(Duration, Step)], source: Str = storm) -> Performance {
  timebase = Timebase { boot_id: "first", origin: 0s }
  var entries: List<Entry> = [
    entry(0s, :opened(Opening { mode: :performance, source, folder: "/", timebase })),
  ]
  for (at, step) in steps { entries.push(entry(at, :step(step))) }
  Performance.replay(entries)
}
