// Decides which performance a daemon runs: a new one, or the one in its journal.
import ./failure { Failure }
import ./performance { Entry, Mode, Opening, Performance }
import ./sheet { Sheet }
import ./show { from_option_time }
import ./timebase { Timebase }

// A cue sheet that was named on the command line, and the cue to begin at.
pub data Script { source: Text, sheet: Sheet, folder: Text, first_cue: Text? }

pub fn begin(mode: Mode, script: Script?) -> Performance {
  claim if succeeds { result.opening.mode == mode }

  given = script else fail Failure { message: "a new {mode.name} needs a cue sheet" }
  opening = Opening { mode, source: given.source, folder: given.folder, timebase: Timebase.start() }
  var performance = Performance.open(Entry { at: 0s, wall: Clock.now(), event: :opened(opening) })
  if given.first_cue is some(name) {
    first = given.sheet.find(name) else fail Failure { message: "there's no cue {name}" }
    for place in 0..first { performance.add_at(from_option_time, :step(:skipped(place))) }
  }

  performance
}

// The command line that began a performance picks it up too, so `first_cue` is ignored here.
pub fn take_up(entries: [Entry], mode: Mode, script: Script?) -> Performance {
  claim if succeeds { result.opening.mode == mode and result.entries == entries }

  performance = Performance.replay(entries)
  if performance.opening.mode != mode {
    fail Failure { message: "that folder holds a {performance.opening.mode.name}, so use another" }
  }

  if script is some(given) and mode.sheet_to_play(given.sheet) != performance.sheet {
    advice = "Leave the sheet out to carry on with that one, or use a new folder"
    fail Failure { message: "that {mode.name} began with a different sheet. {advice}" }
  }

  performance
}
