// How an effect ended.

// How one command ended.
pub type Exit = code(Int) | signal(Int) | not_started(Text) | too_long | unknown

// Why an effect was stopped before it had finished.
pub type StopReason = abort | limit | signal

pub type Outcome =
  | ran(Exit)
  | stopped(reason: StopReason, cleanup: Exit?)
  | lost  // Nothing recorded its end, so it may have run in full, in part or not at all.

// The outcome of an effect that nobody stopped.
pub fn Outcome.of(exit: Exit) -> Outcome {
  if exit is :unknown { :lost } else { :ran(exit) }
}
