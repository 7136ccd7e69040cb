// What a console and the daemon send each other, as one line of JSON for each message.
import json { Json }
import time
import ./performance { Entry }
import ./sheet { Sheet }
import ./show { Show, Step }

// A call always names its cue, so one that's sent twice can't mean two different things.
pub type Call =
  | go(cue: Text)
  | go_if_standby(cue: Text)  // from a console that has only foreseen which cue that will be
  | again(cue: Text, after_take: Int)
  | skip(cue: Text)
  | jump(cue: Text)
  | abort(cue: Text?)
  | hold
  | resume

// Returns none if there's no such cue.
pub fn Call.step(self, sheet: Sheet, show: Show) -> Step? {
  match self {
    :go(cue) | :go_if_standby(cue) => show.go_step(try sheet.find(cue))
    :again(cue, after_take) => :fired(try sheet.find(cue), :again(after_take))
    :skip(cue) => :skipped(try sheet.find(cue))
    :jump(cue) => :jumped(try sheet.find(cue))
    :abort(some(cue)) => :aborted(try sheet.find(cue))
    :abort(none) => :aborted(none)
    :hold => :held
    :resume => :resumed
  }
}

// When she gave a call. The two only differ for a key that was pressed at a frozen console.
pub data Given { earliest: time.Milliseconds, latest: time.Milliseconds }

// The times are by the performance's clock. `sent_at` tells a call's age, and at a console it errs
// on the early side, so a console also sends a closer time for the guard.
pub type Request =
  | call(call: Call, sent_at: time.Milliseconds, given: Given?)
  | take_control(is_takeover: Bool)

pub Request is Json

pub type InControl = nobody | you | process(Int)

// What a console needs to know besides the journal.
pub data Status {
  in_control: InControl = :nobody,
  answered: Int = 0,  // how many of its requests have been dealt with
  refusal: Text? = none,  // the latest, among those that were last answered together
  journal_trouble: Text? = none,  // why the journal can't be written
  starting: Size? = none,  // the cue that will start once its firing is written
  unheeded: List<Size> = [],  // the cues whose keepers haven't taken up an abort or a stop in time
}

// The first update has all the entries so far, and each later one has those since.
pub data Update { entries: List<Entry>, status: Status }

pub Update is Json
