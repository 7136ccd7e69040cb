# Notes

## Open questions
None.

## Rules that must always hold
1. Nothing fires twice unless I deliberately ask, whether the cause is a crash or a double press.
2. Nothing fires until it's in the journal on disk.
3. A follow-on never fires early or during a hold. After a crash, one that's later than its
   allowance waits for me.
4. A cue that may or may not have happened waits for me, and so do its follow-ons.
5. My abort stops running effects promptly and runs their cleanups, even if an effect hangs or floods
   its output, and whatever the journal is doing.
6. While my console has control, nobody else can call cues.
7. A rehearsal never runs the show's real commands.
8. While the machine stays up, nothing that I've aborted, held or skipped fires until I ask.
9. A stop ends only the takes that were running when its cue fired, and never a later one, even across
   a crash.
10. In a performance, an effect that was on never shows as done, stopped or aborted until its cleanup
    has been tried.
11. A jump never starts or stops an effect.
12. Once a jump is accepted, that cue is on standby, even if the daemon dies straight afterward.
13. No follow-on fires by itself once its leader has begun to be stopped at its limit or by a signal.
14. Which cue a Space asks for after a skip, and whether a Go is a double press, never depend on the
    disk's speed.
15. A performance never takes another's effect, or its ending, for its own.

README.md has the known limits, where some of these fall short.

## Other rules

### Calling cues
- The cue on standby is the first in the sheet that waits for Go, and hasn't been called or skipped.
  A cue that's overdue or uncertain doesn't block it.
- Any cue that has never fired and isn't counting down can be called by name, even if it was skipped
  or aborted. A follow-on or an overdue cue that's called by hand fires at once.
- A repeat sets off only those follow-ons that have never fired and weren't skipped. A cue can't be
  repeated while it's running.
- Skipping a cue leaves its follow-ons with nothing to follow. Skipping an uncertain one settles it,
  and its follow-ons go on waiting.
- A hold doesn't pause the effects that are running.

### Jumps
- A jump to a cue that was skipped, aborted, called off or overdue makes it ready, so its next Go serves
  its whole delay. A jump past one leaves it as it is.
- In a jump, a follow-on goes with the cue whose Go sets it off, wherever it is in the sheet. A jump back
  leaves it skipped if a cue that it follows from is live or counting down, as it might fire with no Go.
  It also leaves a passed-over cue that I've since skipped, and such a follow-on that I've aborted by name.
- Calling a passed-over cue by name leaves its follow-ons skipped.

### Space and the guard
- A Space that comes before a jump's answer is for the cue that I jumped to, and does nothing if that's
  a follow-on. After a skip, both Space and the selection go by where my calls will leave the standby,
  until they've all been answered. That Space does nothing if no cue will be on standby, and is refused
  if one of those calls fails and its cue isn't on standby.
- The guard is the time between when I gave two Gos or repeats, however long either waits for the
  journal, and across a crash. One that's only refused for having waited still starts the guard time,
  though a crash forgets that. At the console any Space starts it afresh, even one that only dismisses a
  question, so a held Space is one Go, even through a crash. A Go that's given while the console is
  frozen is taken to have come as close to another as it could have.

### Lateness
- A Go or a repeat that took over 2 s to reach the daemon is refused, even if it was my console that
  froze. No other call is too old.
- While the daemon is running, a cue may fire up to 1 s late whatever its allowance. After a longer
  stall, the allowance decides.
- After a reboot, the downtime is told by the date. If that shows less time than the machine has been
  up, every countdown waits.

### Effects, limits and signals
- An effect counts as running while any process that it started is. Its first MiB of output is kept,
  in takes/CUE-TAKE.log. While the disk hangs, one that prints more than a pipe holds has to wait, but
  can still be aborted.
- A cue that stays on has its limit timed from when its command starts. If that command exits with 0
  just as it's aborted or stopped, it's still cleaned up.
- A keeper that gets SIGTERM, SIGINT or SIGHUP stops its effect and cleans up. One that's killed takes
  its effect with it, and the cue is uncertain. If the process that tracks the effect is killed too,
  parts of the effect may run on, out of an abort's reach.
- Follow-ons that haven't fired wait if their leader fails. They also wait, and it shows "stopping",
  from the moment that it reaches its limit or its keeper has a signal, even if it then turns out to be
  done. A limit or a signal changes nothing once the keeper has taken up an abort or a stop.
- An effect that can't be killed is uncertain, and its cleanup runs anyway. A cleanup that can't be
  killed shows as "cleanup uncertain".

### Aborts and cleanups
- Aborting a follow-on that hasn't fired calls it off, even if its trigger is still to come. It stays
  off until I call it or repeat its leader.
- Aborting a cue that has failed runs its cleanup, but aborting everything doesn't. One that has
  finished successfully is never cleaned up, even if it finished just as the abort was sent. One that
  fails, or whose keeper dies, just as it's aborted needs a second abort for its cleanup.
- A second abort doesn't interrupt a cleanup, or repeat one that has succeeded. A failed cleanup that's
  run again has its output in takes/CUE-TAKE-cleanup-N.log. If a cleanup's own end is lost, the cue is
  uncertain again, and any new abort runs it again.
- The warning that a cue may still be running also covers a keeper that hasn't acted on its limit
  within 2 s. After a restart it comes at once, for a cue that's being stopped and whose keeper is
  silent.
- With no daemon, `abort --take-over` is put in the report by the next one. It exits with 1 if it can't
  reach a keeper or leave its reminder, after doing all the rest. Any process of mine may run it, even an
  effect.

### Stops
- The follow-ons of a cue that's called off have nothing to follow.
- A cue that finishes just as it's stopped is done, and sets off its `after` follow-ons. One that fails
  just then is cleaned up, and its follow-ons wait. One that has already reached its limit, or whose
  keeper has had a signal, ends as it would have without the stop. If it becomes uncertain, its `with`
  follow-ons wait too.
- A failed cue that a stop cleans up shows "cleaning up", and then "stopped by cue 5, cleanup done".
  An abort meanwhile doesn't change that. If it can't be told whether that cleanup ran, as after a
  reboot, the cue is uncertain.
- A stop goes ahead even if its own cue's command then fails or can't be started. Aborting that cue
  doesn't undo it.

### Waiting for the journal
- An abort or a hold is answered once it has been written, or after about 150 ms, and the journal has it
  in order. Any other call waits its turn. It's refused if another console takes control first, or if it
  would undo an abort or a hold that I've made since.
- A cue whose firing is being written shows "waiting for the journal". It then shows "didn't start" if
  I abort it or hold the show meanwhile, or if the write fails after something else has happened. So it
  does if the write makes its Go over 2 s old, or its countdown later than both its allowance and 1 s,
  and so does a follow-on whose leader reaches its limit or has a signal just then.
- A cue that "didn't start" isn't cleaned up by the abort that kept it from starting, and I can fire it
  again. It counts as failed, to its follow-ons, to a later abort and to a stop.
- A skip or a jump counts once its own write begins, even if the daemon dies before it answers. One
  that's still waiting behind another write is lost with the daemon, and its command fails.
- A resume that couldn't be journaled is taken anyway, but is forgotten if the daemon dies before the
  disk recovers. The consoles show a warning for as long as that's so.
- The next daemon takes a reminder as of the time that I made its call, so the report has it in order.
  If none can be left, the warning says that a crash would undo the call, except that a jump is then
  refused. If something else happened during that jump's write, it stands, and its answer says that a
  crash would undo it. A firing with a stop that was refused or kept from starting has a reminder too.
  Without that, as after a reboot, the next daemon finishes the stop if the firing is in the journal and
  the rest isn't.

### Restarting
- Stopping the daemon, by any signal, leaves the effects running. To end the night, abort first.
- The daemon restarts even if the disk is full or its syncs fail, so that I can still abort. Nothing
  fires after a restart until there's room for a copy of the journal.
- A restarted daemon waits up to 250 ms for the keepers to answer. A follow-on that comes due while its
  leader's keeper still hasn't waits for me, as overdue.
- A performance keeps the sheet that it began with. The daemon refuses a changed one, and carries on
  with the original if none is named.
- The daemon refuses a journal that's damaged before its last line, or has lost the firing that
  was a cue's next, if that take started. To go on, use a new folder and `--from`. Damage that wipes out
  the beginning of every later line looks like one torn write, and is only noticed if it loses such a
  firing.
- If a Go was refused because its sync failed, and the disk wouldn't let its line be taken out, a crash
  leaves that cue uncertain, if it has no delay. Rule 4 then outranks a jump that I've made to it since.
- If a bad disk kept no record that a cleanup failed, the next daemon doesn't know of its retry either.
  The cue shows as uncertain or as that failure, and I can abort it again.

### Consoles and the folder
- Only the daemon's user may connect, even to watch, and no process that an effect started may.
- A watcher has to take control before it aborts. It can at any time, with two keys. Control ends when
  its console disconnects. After a crash, the console that had it asks again.
- A console drops the keys that are pressed while there's no daemon. It reconnects within 1 s of the
  daemon being ready, whatever I'm pressing.
- At 80 columns I can read where each cue stands, whether its cleanup failed, and all of a refusal.
  "When" gives way first, then labels, and then the end of a long state. Whatever is cut ends in "…".
  Refusals and warnings take more rows, and warnings up to a third of the screen.
- In a console's headline the label gives way first, then the names of live cues, and then those of
  waiting ones, which are both counted instead. It only cuts its own beginning short to fit those counts.
- A performance's folder has to be writable only by its user, and only that user can read its journal.
  A relative path to the folder can have 56 bytes.
