# Notes

## Open questions
None.

## Rules that must always hold
1. Nothing fires twice unless I deliberately ask, whether the cause is a crash or a double press.
2. Nothing fires until it's in the journal on disk.
3. A follow-on never fires early or during a hold. After a crash, one that's later than its
   allowance waits for me.
4. A cue that may or may not have happened waits for me, and so do its follow-ons.
5. My abort stops running effects promptly and runs their cleanups, even if an effect hangs or floods
   its output, and whatever the journal is doing.
6. While my console has control, nobody else can call cues.
7. A rehearsal never runs the show's real commands.
8. While the machine stays up, nothing that I've aborted, held or skipped fires until I ask.
9. A stop ends only the takes that were running when its cue fired, and never a later one, even across
   a crash.
10. In a performance, an effect that was on never shows as done, stopped or aborted until its cleanup
    has been tried.
11. A jump never starts or stops an effect.
12. Once a jump is accepted, that cue is on standby, even if the daemon dies straight afterward.
13. No follow-on fires by itself once its leader has begun to be stopped at its limit or by a signal.
14. Which cue a Space asks for after a skip, and whether a Go is a double press, never depend on the
    disk's speed.
15. A performance never takes another's effect, or its ending, for its own.

README.md has the known limits, where some of these fall short.

## Other rules
- The cue on standby is the first in the sheet that waits for Go, and hasn't been called or skipped.
  A cue that's overdue or uncertain doesn't block it.
- Any cue that has never fired and isn't counting down can be called by name, even if it was skipped
  or aborted. A follow-on or an overdue cue that's called by hand fires at once.
- Skipping a cue leaves its follow-ons with nothing to follow. Skipping an uncertain one settles it,
  and its follow-ons go on waiting.
- A jump to a cue that was skipped, aborted, called off or overdue makes it ready, so its next Go serves
  its whole delay. A jump past one leaves it as it is.
- In a jump, a follow-on goes with the cue whose Go sets it off, wherever it is in the sheet. A jump back
  leaves it skipped if a cue that it follows from is live or counting down, as it might fire with no Go.
- Calling a passed-over cue by name leaves its follow-ons skipped. Skipping one, or aborting a
  passed-over follow-on by name, keeps a jump back from bringing it back. Aborting a passed-over cue
  that takes a Go does nothing to it.
- A cue that I skipped by hand stays skipped after a jump back, unless it's the very cue that I jump to.
- A Space that's pressed before the console has heard the answer to a jump is for the cue that I jumped
  to. If that's a follow-on, it does nothing.
- A Space after a skip is for the cue that the skip leaves on standby, and does nothing if there's none.
  Until all my calls have been answered, both Space and the selection go by where they'll leave the
  standby. If one of those calls then fails, a Space whose cue isn't on standby is refused.
- Follow-ons that haven't fired also wait if their leader fails. They wait, and it shows "stopping",
  from the moment that it reaches its limit or its keeper has a signal, even if it then turns out to be
  done. One whose firing is being written just then shows "didn't start".
- A limit or a signal changes nothing once the keeper has taken up an abort or a stop.
- A restarted daemon waits up to 250 ms for the keepers to answer. A follow-on that comes due while its
  leader's keeper still hasn't waits for me, as overdue.
- A hold doesn't pause the effects that are running.
- A watcher has to take control before it aborts. It can at any time, with two keys.
- Aborting a follow-on that hasn't fired calls it off, even if its trigger is still to come. It stays
  off until I call it or repeat its leader. Aborting a cue that's waiting for its first Go does nothing
  to that cue.
- A repeat sets off only those follow-ons that have never fired and weren't skipped. A cue can't be
  repeated while it's running.
- A cue that "didn't start" counts as failed, to an abort and to a stop.
- Aborting a cue that has failed runs its cleanup, but aborting everything doesn't. One that has
  finished successfully is never cleaned up, even if it finished just as the abort was sent. One that
  fails, or whose keeper dies, just as it's aborted needs a second abort for its cleanup.
- A cue that stays on has its limit timed from when its command starts. If that command exits with 0
  just as it's aborted or stopped, it's still cleaned up.
- A stop calls off a follow-on that it names even if that one's leader hasn't fired yet. The follow-ons
  of a cue that's called off have nothing to follow.
- A cue that finishes just as it's stopped is done, and sets off its `after` follow-ons. One that fails
  just then is cleaned up, and its follow-ons wait. One that has already reached its limit, or whose
  keeper has had a signal, ends as it would have without the stop.
- If a stop's cleanup fails, the stopped cue's `with` follow-ons still carry on. They wait if the cue
  becomes uncertain.
- A failed cue that a stop cleans up shows "cleaning up", and then "stopped by cue 5, cleanup done".
  An abort meanwhile doesn't change that. If it can't be told whether that cleanup ran, as after a
  reboot, the cue is uncertain.
- A stop goes ahead even if its own cue's command then fails or can't be started. Aborting that cue
  doesn't undo it.
- A firing with a stop that was refused or kept from starting has a reminder too, so the next daemon
  doesn't finish that stop. Without the reminder, as after a reboot, it does if the firing is in the
  journal and the rest isn't.
- At 80 columns I can read where each cue stands, whether its cleanup failed, and all of a refusal.
  "When" gives way first, then labels, and then the end of a long state. Whatever is cut ends in "…".
  Refusals and warnings take more rows, and warnings up to a third of the screen.
- In a console's headline the label gives way first, then the names of live cues, and then those of
  waiting ones, which are both counted instead. It only cuts its own beginning short to fit those counts.
- A second abort doesn't interrupt a cleanup, or repeat one that has succeeded. If one has ended in any
  other way, each abort that names that very cue runs it once more, with its output in
  takes/CUE-TAKE-cleanup-N.log. If a cleanup's own end is lost, the cue is uncertain again, and any new
  abort runs it again.
- An effect that can't be killed is uncertain, and its cleanup runs anyway. A cleanup that can't be
  killed shows as "cleanup uncertain".
- An effect counts as running while any process that it started is. Its first MiB of output is kept,
  in takes/CUE-TAKE.log. While the disk hangs, one that prints more than a pipe holds has to wait, but
  can still be aborted.
- The warning that a cue may still be running also covers a keeper that hasn't acted on its limit
  within 2 s. After a restart it comes at once, for a cue that's being stopped and whose keeper is
  silent.
- A keeper that gets SIGTERM, SIGINT or SIGHUP stops its effect and cleans up. One that's killed takes
  its effect with it, and the cue is uncertain. If the process that tracks the effect is killed too,
  parts of the effect may run on, out of an abort's reach.
- Stopping the daemon, by any signal, leaves the effects running. To end the night, abort first.
- While the daemon is running, a cue may fire up to 1 s late whatever its allowance. After a longer
  stall, the allowance decides, unless it's the file system that hangs just as the cue starts.
- An effect isn't started if the journal's write has made its Go over 2 s old, or its countdown later
  than both its allowance and 1 s. The cue shows "didn't start", its follow-ons wait, and I can fire it
  again.
- Cues that are due together may each take a sync, and those that this makes too late wait for me.
- The guard is the time between when I gave two Gos or repeats, however long either waits for the
  journal, and across a crash. One that's only refused for having waited still starts the guard time,
  though a crash forgets that.
- A Go or a repeat that took over 2 s to reach the daemon is refused, even if it was my console that
  froze. No other call is too old.
- After a reboot, the downtime is told by the date. If that shows less time than the machine has been
  up, every countdown waits.
- An abort or a hold doesn't wait for the journal. It's answered once it has been written, or after
  about 150 ms, and the journal has it in order.
- A cue whose firing is being written shows "waiting for the journal". If I abort it or hold the show
  meanwhile, it shows "didn't start", has no cleanup, and I can fire it again. It shows the same if
  that write fails after something else has happened.
- Any other call waits its turn for the journal. It's refused if another console takes control first,
  or if it would undo an abort or a hold that I've made since.
- An abort, a hold, a skip or a jump that isn't in the journal yet has a reminder in /dev/shm. The next
  daemon takes it as of the time that I made it, so the report has it in order. If no reminder can be
  left, the warning says that a crash would undo it, except that a jump is then refused. If something
  else happened during that jump's write, it stands, and its answer says that a crash would undo it.
- A skip or a jump counts once its own write begins, even if the daemon dies before it answers. One
  that's still waiting behind another write is lost with the daemon, and its command fails.
- If a Go was refused because its sync failed, and the disk wouldn't let its line be taken out, a crash
  leaves that cue uncertain. Rule 4 then outranks a jump that I've made to it since. If the cue has a
  delay, it counts down instead and may fire, which is a known limit.
- If a bad disk kept no record that a cleanup failed, the next daemon doesn't know of its retry either.
  The cue shows as uncertain or as that failure, and I can abort it again.
- A resume that couldn't be journaled is taken anyway, but is forgotten if the daemon dies before the
  disk recovers. The consoles show a warning for as long as that's so.
- With no daemon, `abort --take-over` also counts as an abort of everything for the next daemon, which
  puts it in the report. It doesn't clean up a cue that's uncertain. It exits with 1 if it can't reach
  a keeper or leave its reminder, after doing all the rest. Any process of mine may run it, even an
  effect.
- The daemon restarts even if the disk is full or its syncs fail, so that I can still abort. Nothing
  fires after a restart until there's room for a copy of the journal.
- A performance keeps the sheet that it began with. The daemon refuses a changed one, and carries on
  with the original if none is named.
- The daemon refuses a journal that's damaged before its last line, or has lost the firing that
  was a cue's next, if that take started. To go on, use a new folder and `--from`. Damage that wipes out
  the beginning of every later line looks like one torn write, and is only noticed if it loses such a
  firing.
- Only the daemon's user may connect, even to watch, and no process that an effect started may.
  Control ends when its console disconnects. After a crash, the console that had it asks again.
- A console reconnects within 1 s of the daemon being ready, whatever I'm pressing.
- The console drops keys that are pressed while there's no daemon, and treats a held Space as one Go,
  even through a crash, so long as the guard is longer than the keyboard's delay before it repeats. Any
  Space starts the guard time afresh, even one that only dismisses a question. A Go that's given while
  the console is frozen is taken to have come as close to another as it could have.
- A performance's folder has to be writable only by its user, and only that user can read its journal.
  A relative path to the folder can have 56 bytes, and can't begin with `@`.
- To start over at the same path, I remove or move the old folder. Its effects run on, and have no
  bearing on the new performance or rehearsal, whose aborts don't reach them.
