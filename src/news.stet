// What a keeper and its daemon say to each other, over the keeper's socket. A keeper outlives its
// daemon, and the next one may be a later version, so none of this can change its shape.
import json { Json }
import time
import ./outcome { Outcome, StopReason }
import ./show { Step }

// This is all that a keeper is ever told, for an abort or a stop. Any other byte would do as well.
pub const stop_request = "!"

// All that a keeper says. Each daemon that connects is told afresh. A keeper of an older
// performance may never say its progress, and so stays silent (see `folder.Layout`).
pub type News =
  | progress(Progress)  // This comes first, and again when the keeper begins to stop its effect.
  | on                  // The command of an effect that stays on has exited with 0.
  | ending(Ending)      // This comes last, and then the keeper hangs up.

pub data Progress {
  limit_at: time.Milliseconds? = none,  // when the effect reaches its limit
  stopping: StopReason? = none,         // why the keeper has begun to stop it
}

pub Progress is Json

pub data Ending { outcome: Outcome, at: time.Milliseconds }

pub Ending is Json { is_saved = true }

const on_mark = '+'

pub fn News.text(self) -> Text {
  match self {
    :progress(progress) => "{json.encode(progress)}\n"
    :on => "{Char(on_mark)}"
    :ending(ending) => json.encode(ending)  // With no newline, it can't be taken for progress.
  }
}

// What a daemon has heard from one keeper.
pub type Heard {
  pub readonly progress: Progress?,  // none while the keeper is silent
  unfinished: List<u8> = [],
}

// A keeper that has only just been started can't have made any progress.
pub fn Heard.of_new_keeper() -> Heard { Heard { progress: Progress {} } }

// One that an earlier daemon started is silent until it answers this one.
pub fn Heard.of_found_keeper() -> Heard { Heard { progress: none } }

// Returns whether the keeper says, in these bytes, that its effect is on.
pub fn Heard.add(edit self, bytes: [u8]) -> Bool {
  var is_on = false
  for byte in bytes {
    if @unfinished.is_empty() and byte == on_mark {
      is_on = true
    } else if byte == '\n' {
      @progress = json.decode<Progress>(@unfinished) catch _ { none }
      @unfinished.clear()
    } else {
      @unfinished.push(byte)
    }
  }

  is_on
}

// This is so from the first byte of an ending until the keeper has hung up.
pub fn Heard.is_unfinished(self) -> Bool { not @unfinished.is_empty() }

// For when the keeper has hung up. It's none if it didn't say all of an ending first.
pub fn Heard.ending(self) -> Ending? {
  json.decode<Ending>(@unfinished) catch _ { none }
}

// A keeper that left no ending leaves its cue uncertain.
pub fn end_step(place: Size, ending: Ending?, now: Duration) -> show.Step {
  claim result == :ended(place, ending?.outcome else :lost, ending?.at else now)

  if ending is some(known) {
    :ended(place, known.outcome, known.at)
  } else {
    :ended(place, :lost, now)
  }
}
