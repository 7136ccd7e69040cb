// One night's run of a show: the entries of its journal, and the state that they add up to.
import json { Json }
import time
import ./failure { Failure }
import ./sheet { Sheet }
import ./show { Show, Step }
import ./timebase { Restart, Timebase }

pub type Mode = performance | rehearsal

pub fn Mode.sheet_to_play(self, written: Sheet) -> Sheet {
  match self {
    :performance => written
    :rehearsal => written.for_rehearsal()
  }
}

// A performance keeps its own copy of the sheet, so that later edits can't confuse its replay.
pub data Opening {
  mode: Mode,
  source: Text,
  folder: Text,  // where its effects run
  timebase: Timebase,
}

pub type Event =
  | opened(Opening)
  | restarted(Restart)
  | control_taken(process: Int, from: Int?)
  | step(Step)

// `at` is the time since the opening. `wall` is only for reports, and for bridging a reboot.
pub data Entry {
  at: time.Milliseconds,
  wall: Moment,
  event: Event,
  given_at: time.Milliseconds? = none,  // when she gave a Go or a repeat, which older journals lack
}

pub Entry is Json { is_saved = true }

pub type Performance {
  pub readonly opening: Opening,
  pub readonly sheet: Sheet,  // as it's played, so a rehearsal has no real command to run
  pub readonly show: Show,
  pub readonly timebase: Timebase,
  pub readonly entries: List<Entry>,
}
  // A cue has the same place in the show as in the sheet.
  claim @show.slots.size == @sheet.cues.size
  claim every place, slot in @show.slots { slot.cue == @sheet.cues[place] }

  // In all of a performance's entries, a cue fires at most once without a deliberate repeat.
  claim every place, slot in @show.slots {
    @entries.count(entry => entry.is_first_firing_of(place)) == min(slot.takes, 1)
  }

  // A rehearsal has nothing to run but stand-ins.
  claim if @opening.mode is :rehearsal {
    every slot in @show.slots {
      (slot.cue.command is none or slot.cue.command == (slot.cue.stand_in else "true"))
        and slot.cue.cleanup is none
    }
  }

spec fn Entry.is_first_firing_of(self, place: Int) -> Bool {
  @event is :step(:fired(fired, :go | :timer)) and fired == place
}

pub fn Performance.open(first: Entry) -> Performance fails Failure {
  :opened(opening) = first.event else fail Failure { message: "the journal has no opening" }
  parsed = sheet.parse(opening.source) catch mistake {
    fail Failure { message: "the journal's sheet has a mistake: {mistake.message}" }
  }

  played = opening.mode.sheet_to_play(parsed)
  Performance {
    opening,
    sheet: played,
    show: Show.new(played),
    timebase: opening.timebase,
    entries: [first],
  }
}

pub fn Performance.replay(entries: [Entry]) -> Performance fails Failure {
  first = entries.first() else fail Failure { message: "the journal is empty" }
  var performance = Performance.open(first)
  for entry in entries[1..] { performance.add(entry) }
  performance
}

pub fn Performance.add(edit self, entry: Entry) fails Failure {
  claim @entries == if succeeds { old @entries + [entry] } else { old @entries }
  claim @opening == old @opening
    and @sheet == old @sheet
    and @show.slots.size == old @show.slots.size

  // Each step goes through the show's rules, once and at its own time.
  claim if entry.event is not :step(_) { @show == old @show }
  claim Show.apply.calls.size <= 1
  claim if succeeds and entry.event is :step(step) {
    Show.apply(_, step, entry.at, entry.given_at) returned _
  }

  // A hold lasts until a resume.
  claim if succeeds and entry.event is :step(step) and step is not :resumed {
    @show.is_held() == (step is :held or (old @show).is_held())
  }

  // An effect's end changes no other cue that has fired, and fires none.
  claim if entry.event is :step(:ended(ended, _, _)) {
    every place, slot in old @show.slots {
      @show.slots[place].takes == slot.takes
        and if place != ended and slot.takes > 0 { @show.slots[place] == slot }
    }
  }

  claim if succeeds and entry.event is :step(:ended(ended, _, _)) {
    ended < @show.slots.size
      and (not @show.slots[ended].phase.is_live() or @show.slots[ended].is_cleaning_for_stop())
  }

  claim if succeeds and entry.event is :step(:overdue(late)) {
    every place, slot in old @show.slots {
      @show.slots[place].phase == if place == late { :waiting(:overdue) } else { slot.phase }
    }
  }

  match entry.event {
    :opened(_) => fail Failure { message: "the journal has two openings" }
    :restarted(restart) => @timebase = restart.timebase
    :control_taken(_, _) => {}
    :step(step) => @show.apply(step, entry.at, entry.given_at) catch refusal {
      fail Failure { message: "the journal has a step that can't be taken: {refusal.message}" }
    }
  }

  @entries.push(entry)
}

// Adds an event that has just happened, and that the caller knows to be allowed.
pub fn Performance.add_at(edit self, now: Duration, event: Event) {
  claim @entries.size == old @entries.size + 1 and @entries.starts_with(old @entries)
  claim @entries.last() is some(entry) and entry.at == now and entry.event == event
  claim if event is not :step(_) { @show == old @show }
  claim if event is :step(:ended(_, _, _) | :overdue(_)) {
    @show.slots.size == old @show.slots.size and every place, slot in @show.slots {
      if slot.phase.is_live() and not slot.is_cleaning_for_stop() {
        slot == (old @show.slots)[place]
      }
    }
  }

  @add(Entry { at: now, wall: Clock.now(), event }) catch e { panic("{e}") }
}

pub fn Performance.now(self) -> Duration { @timebase.now() }

pub fn Performance.title(self) -> Text {
  if @opening.mode is :rehearsal { "{@sheet.title} (REHEARSAL)" } else { @sheet.title }
}
