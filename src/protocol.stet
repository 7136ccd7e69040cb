// What a console and the daemon send each other, as one line of JSON for each message.
import json { Json }
import time
import ./guard { Given }
import ./performance { Entry }
import ./sheet { Sheet }
import ./show { Show, Step }

// A call always names its cue, so one that's sent twice can't mean two different things.
pub type Call =
  | go(cue: Text)
  | go_if_standby(cue: Text)  // from a console that has only foreseen which cue that will be
  | again(cue: Text, after_take: Int)
  | skip(cue: Text)
  | jump(cue: Text)
  | abort(cue: Text?)
  | hold
  | resume

// Returns none if there's no such cue.
pub fn Call.step(self, sheet: Sheet, show: Show) -> Step? {
  match self {
    :go(cue) | :go_if_standby(cue) => show.go_step(try sheet.find(cue))
    :again(cue, after_take) => :fired(try sheet.find(cue), :again(after_take))
    :skip(cue) => :skipped(try sheet.find(cue))
    :jump(cue) => :jumped(try sheet.find(cue))
    :abort(some(cue)) => :aborted(try sheet.find(cue))
    :abort(none) => :aborted(none)
    :hold => :held
    :resume => :resumed
  }
}

pub type Request = call(Call, Given) | take_control(is_takeover: Bool)

// A request as it's sent. A console may outlast an upgrade of its daemon, so this keeps its shape.
// A call has the earliest time that she can have given it, and perhaps a closer one for the guard.
type SentRequest = call(Call, time.Milliseconds, Span?) | take_control(Bool)

data Span { earliest: time.Milliseconds, latest: time.Milliseconds }

SentRequest is Json

pub fn Request.line(self) -> Text {
  sent: SentRequest = match self {
    :call(call, given) => :call(call, given.earliest, Span {
      earliest: given.latest - given.frozen_for,
      latest: given.latest,
    })
    :take_control(is_takeover) => :take_control(is_takeover)
  }

  "{json.encode(sent)}\n"
}

// Returns none if the line isn't a request.
pub fn Request.parse(line: [u8]) -> Request? {
  sent = json.decode<SentRequest>(line) catch _ { return none }
  match take sent {
    :call(call, at, none) => :call(call, Given.exactly(at))
    :call(call, earliest, some(span)) =>
      :call(call, Given { earliest, latest: span.latest, frozen_for: span.latest - span.earliest })
    :take_control(is_takeover) => :take_control(is_takeover)
  }
}

pub type InControl = nobody | you | process(Int)

// What a console needs to know besides the journal.
pub data Status {
  in_control: InControl = :nobody,
  answered: Int = 0,  // how many of its requests have been dealt with
  refusal: Text? = none,  // the latest, among those that were last answered together
  journal_trouble: Text? = none,  // why the journal can't be written
  starting: Size? = none,  // the cue that will start once its firing is written
  unheeded: List<Size> = [],  // the cues whose keepers haven't taken up an abort or a stop in time
}

// The first update has all the entries so far, and each later one has those since.
pub data Update { entries: List<Entry>, status: Status }

pub Update is Json
