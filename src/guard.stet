// The guard against a double press. A Go has to pass three checks, since each is made by a part of
// the program that knows something which the others can't:
//
// 1. `Spaces`, at the console, drops a Space that comes too soon after another. Only the console
//    sees the Spaces that send nothing, so only it can tell that the key is being held down.
// 2. `Accepted`, in the show's rules, refuses a Go that she gave too near one that they've
//    accepted. Those Gos are in the journal, so this is the check that outlasts a crash.
// 3. `Lapsed`, in the daemon, refuses what the journal can't show to be a double press.
//
// A repeat counts as a Go in the last two.

// A console only goes this long without a look at the keyboard if it was frozen, or had no daemon.
const min_freeze = 400ms

// When she gave a call, by the performance's clock. It travels with the call from her console or
// command to the daemon.
pub data Given {
  earliest: Duration,    // A call's age is counted from this, to be on the safe side.
  latest: Duration,      // The guard goes by this, and the journal keeps it as `given_at`.
  frozen_for: Duration,  // But at a frozen console, the guard allows for it being this much sooner.
}

// A command knows when it was given.
pub fn Given.exactly(at: Duration) -> Given { Given { earliest: at, latest: at, frozen_for: 0s } }

// A console only knows that a key came between two of its looks at the keyboard.
pub fn Given.between(earliest: Duration, latest: Duration) -> Given {
  gap = latest - earliest
  Given { earliest, latest, frozen_for: if gap > min_freeze { gap } else { 0s } }
}

// This goes by the console's own clock, since it outlasts any one performance.
pub type Spaces { pub readonly last: MonotonicTime? = none }

pub fn Spaces.new() -> Spaces { Spaces {} }

// Starts the guard time afresh, and returns whether this Space came within the last one's.
pub fn Spaces.press(edit self, now: MonotonicTime, frozen_for: Duration, guard: Duration) -> Bool {
  is_too_soon = @last is some(last) and now - last - frozen_for < guard
  @last = now
  is_too_soon
}

// When she gave each Go that the show's rules have accepted.
pub type Accepted { pub readonly guard: Duration, pub readonly times: List<Duration> = [] }

pub fn Accepted.new(guard: Duration) -> Accepted { Accepted { guard } }

pub fn Accepted.add(edit self, given_at: Duration) { @times.push(given_at) }

// Gos needn't reach the daemon in the order that she gave them, so it isn't just the last that
// counts.
pub fn Accepted.has_one_near(self, given_at: Duration) -> Bool {
  @times.any(other => (given_at - other).abs() < @guard)
}

// When she gave each Go that was only refused for having waited. It would have been accepted on a
// faster disk, so one that comes just after it is still a double press.
pub type Lapsed { times: List<Duration> = [] }

pub fn Lapsed.new() -> Lapsed { Lapsed {} }

pub fn Lapsed.add(edit self, given: Given) { @times.push(given.latest) }

// The show's rules know nothing of a lapsed Go, and don't allow for a frozen console.
pub fn Lapsed.is_double_press(self, given: Given, accepted: Accepted) -> Bool {
  soonest = given.latest - given.frozen_for
  accepted.has_one_near(soonest)
    or @times.any(at => at <= given.latest and max(soonest - at, 0s) < accepted.guard)
}
