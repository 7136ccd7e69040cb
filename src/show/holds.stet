// Holds, and the show time that stands still for them.
part of show

pub proof fn rules_of_holds(before: Show, step: Step, now: Duration, given_at: Duration?) {
  spec is_taken = before.refusal(step, now, given_at) is none
  spec after = before.after(step, now, given_at)

  // A hold is never refused unless there's one already, and it lasts until a resume.
  claim after.held_since == match step {
    :held => some(before.held_since else now)
    :resumed => none
    else => before.held_since
  }

  // Each hold is added to the time held, once and in full. So no step makes show time jump.
  claim if step is not :resumed { after.time_held == before.time_held }
  claim if before.is_clock_exact(now) {
    after.show_time(now) == before.show_time(now)
      and if step is :resumed {
        after.time_held == before.time_held + (now - (before.held_since else now))
      }
  }

  claim after.last_resume
    == if is_taken and step is :resumed { some(now) } else { before.last_resume }
  claim if step is :held | :resumed { after.slots == before.slots }

  // Nothing fires during a hold.
  claim if is_taken and step is :called(_) | :fired(_, _) { before.held_since is none }
}

// A Duration stops growing at 36,000 years, so sums of times are only exact well short of that.
spec fn Show.is_clock_exact(self, now: Duration) -> Bool {
  millennium = 24h * 365_000
  now.abs() <= millennium
    and @time_held.abs() <= millennium
    and (@held_since else 0s).abs() <= millennium
}

pub fn Show.is_held(self) -> Bool { @held_since is not none }

// This is only right for a time since the last resume.
pub fn Show.show_time(self, now: Duration) -> Duration {
  // It stands still during a hold, and otherwise keeps pace with the clock.
  claim result == if @held_since is some(since) { since - @time_held } else { now - @time_held }

  (@held_since else now) - @time_held
}
