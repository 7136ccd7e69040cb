# Notes

## Open questions
- **Should a skip outlast a crash on a bad disk, as an abort does?** The ticket names only aborts and
  holds. So a skip that couldn't be journaled is still forgotten if the daemon dies first, and a
  countdown that I had skipped can fire within its allowance. The alternative is a reminder for it too.
- **Should `abort --take-over` go around a daemon that's there but doesn't answer?** The ticket only
  covers there being none, so here it fails after 10 s, and I have to kill that daemon first. One that's
  killed in a sync that the kernel can't interrupt counts as there until the sync ends. SIGTERM to a
  keeper still stops its effect.
- **What if the whole file system hangs, and not just writes and syncs?** Each keeper's socket is made
  in the folder. If that hangs, as a cue or the cleanup of an uncertain one starts, the daemon answers
  nothing until it's back. An abort that it has taken has reached the running effects by then. The
  alternative is to keep the sockets in /dev/shm too.

## Rules that must always hold
1. Nothing fires twice unless I deliberately ask, whether the cause is a crash or a double press.
2. Nothing fires until it's in the journal on disk.
3. A follow-on never fires early or during a hold. After a crash, one that's later than its
   allowance waits for me.
4. A cue that may or may not have happened waits for me, and so do its follow-ons.
5. My abort stops running effects promptly and runs their cleanups, even if an effect hangs or floods
   its output, and whatever the journal is doing.
6. While my console has control, nobody else can call cues.
7. A rehearsal never runs the show's real commands.
8. While the machine stays up, nothing that I've aborted or held fires until I ask.

## Other rules
- The cue on standby is the first in the sheet that waits for Go, and hasn't been called or skipped.
  A cue that's overdue or uncertain doesn't block it.
- Any cue that has never fired and isn't counting down can be called by name, even if it was skipped
  or aborted. A follow-on or an overdue cue that's called by hand fires at once.
- Skipping a cue leaves its follow-ons with nothing to follow. Skipping an uncertain one settles it,
  and its follow-ons go on waiting.
- Follow-ons that haven't fired also wait if their leader fails, or is stopped at its limit.
- A hold doesn't pause the effects that are running.
- A watcher has to take control before it aborts. It can at any time, with two keys.
- Aborting a follow-on that hasn't fired calls it off, even if its trigger is still to come. It stays
  off until I call it or repeat its leader. Aborting a cue that's waiting for its first Go does nothing
  to that cue.
- A repeat sets off only those follow-ons that have never fired and weren't skipped. A cue can't be
  repeated while it's running.
- Aborting a cue that has failed runs its cleanup, but aborting everything doesn't. One that has
  finished successfully is never cleaned up, even if it finished just as the abort was sent. One that
  fails, or whose keeper dies, just as it's aborted needs a second abort for its cleanup.
- A second abort doesn't interrupt or repeat a cleanup. But if a cleanup's own end is lost, the cue
  is uncertain again, and a new abort runs it again.
- An effect that can't be killed is uncertain, and its cleanup runs anyway. A cleanup that can't be
  killed shows as "cleanup uncertain".
- An effect counts as running while any process that it started is. Its first MiB of output is kept,
  in takes/CUE-TAKE.log. While the disk hangs, one that prints more than a pipe holds has to wait, but
  can still be aborted.
- A keeper that gets SIGTERM, SIGINT or SIGHUP stops its effect and cleans up. One that's killed takes
  its effect with it, and the cue is uncertain. If the process that tracks the effect is killed too,
  parts of the effect may run on, out of an abort's reach.
- Stopping the daemon, by any signal, leaves the effects running. To end the night, abort first.
- While the daemon is running, a cue may fire up to 1 s late whatever its allowance. After a longer
  stall, the allowance decides.
- An effect isn't started if the journal's write has made its Go over 2 s old, or its countdown later
  than both its allowance and 1 s. The cue shows "didn't start", its follow-ons wait, and I can fire it
  again.
- Cues that are due together may each take a sync, and those that this makes too late wait for me.
- A Go or a repeat that took over 2 s to reach the daemon is refused, even if it was my console that
  froze. No other call is too old.
- After a reboot, the downtime is told by the date. If that shows less time than the machine has been
  up, every countdown waits.
- An abort or a hold doesn't wait for the journal. It's answered once it has been written, or after
  about 150 ms, and the journal has it in order.
- A cue whose firing is being written shows "waiting for the journal". If I abort it or hold the show
  meanwhile, it shows "didn't start", has no cleanup, and I can fire it again. It shows the same if
  that write fails after something else has happened.
- Any other call waits its turn for the journal. It's refused if another console takes control first,
  or if it would undo an abort or a hold that I've made since.
- An abort or a hold that isn't in the journal yet has a reminder in /dev/shm. The next daemon takes
  it as of the time that I made it, so the report has it in order. If no reminder can be left, the
  warning says that a crash would undo it.
- A skip or a resume that couldn't be journaled is taken anyway, but is forgotten if the daemon dies
  before the disk recovers. The consoles show a warning for as long as that's so.
- With no daemon, `abort --take-over` also counts as an abort of everything for the next daemon, which
  puts it in the report. It doesn't clean up a cue that's uncertain. It exits with 1 if it can't reach
  a keeper or leave its reminder, after doing all the rest. Any process of mine may run it, even an
  effect.
- The daemon restarts even if the disk is full or its syncs fail, so that I can still abort. Nothing
  fires after a restart until there's room for a copy of the journal.
- A performance keeps the sheet that it began with. The daemon refuses a changed one, and carries on
  with the original if none is named.
- The daemon refuses a journal that's damaged before its last line, or has lost a firing. To go on,
  use a new folder and `--from`. Damage that wipes out the beginning of every later line looks like one
  torn write, and is only noticed if it loses a firing.
- Only the daemon's user may connect, even to watch, and no process that an effect started may.
  Control ends when its console disconnects. After a crash, the console that had it asks again.
- The console drops keys that are pressed while there's no daemon, and treats a held Space as one Go,
  even through a crash. Any Space starts the guard time afresh, even one that only dismisses a question.
  One that's pressed while the console is frozen is taken to have come as early as it could have.
- A performance's folder has to be writable only by its user, and only that user can read its journal.
  A relative path to the folder can have 56 bytes.
