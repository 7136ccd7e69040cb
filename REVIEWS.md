# Reviews

## 2027-01-06, of aae6a73

I ran the built program, with real consoles and with the disk faults of test/disk.py. These found nothing wrong:
- About 260 random sheets and nights of Go, jump, skip, abort, hold and repeat, with full disks, failing
  syncs and crashes. No take fired twice, each accepted jump put its cue on standby and ran nothing, and
  each restart showed what it had before, apart from what a bad disk left uncertain.
- Twenty Gos for one cue at once, an abort of twenty effects that flood and ignore SIGTERM (cleaned up in
  1.04 s), an effect that calls `jump`, and a console on 10,000 cues.
- A journal that's replaced while in use or has lost a firing, a folder with a long name or reached by a
  link, and sheets with CRLF, emoji, text like the journal's, a 140 KB command and times of 34,000 years.

I didn't try a real reboot or a second user.

### Bugs, worst first

In these, `run echo N >> log` is cue N's command, and the guard is the default unless one is given.

**1. A cue whose Go was refused fires by itself after a crash, even if she has jumped past it.**
- Input: Cue 1 has `delay 3s`, and cue 2 is plain. Make the journal's syncs and `ftruncate` fail with EIO,
  while writes work. (I added `ftruncate` to a copy of test/disk.py. Failing syncs alone didn't do it.)
  `go 1` exits with 1, "refused: nothing can fire". `jump 2` exits with 0, and 1 shows "skipped". Kill the
  daemon, mend the disk, and restart within the delay.
- Right: Cue 1 doesn't fire until she asks. NOTES.md says of just this fault that "a crash leaves that cue
  uncertain", which is so for a cue with no delay.
- Seen: It shows "fires in 2.9s", and fires. The report has it as fired by "timer", and has no note of the
  jump. It fires without the jump too.

**2. A Space just after a skip fires the cue that she skipped.**
- Input: Plain cues 1, 2 and 3, with 1 on standby. At the console press `s`, `y`, and then Space while the
  skip is being synced. I saw it with a 500 ms sync and Space 300 ms after `y`, with 100 ms and 70 ms, and
  on a healthy disk when the three keys arrived together, as they can over a network.
- Right: Cue 2 fires, or nothing does. By rule 8 a skipped cue stays off until she asks for it, and
  NOTES.md says that a skip "counts once its own write begins". A Space after `j`, `y` gets this right.
- Seen: Cue 1 fires, and 2 doesn't. The report has both "Skipped 1" and its firing by Go.

**3. A slow sync lets a double press through the guard, and can refuse a Go that wasn't one.**
- Input: Plain cues 1, 2 and 3, and a sync that takes 0.9 s. Run `go 1`, and `go 2` 100 ms later. Or at the
  console select 3, press `g`, `y`, and Space 100 ms later.
- Right: The second is refused, as it is on a fast disk. README.md says that a Go within 750 ms of another
  is a double press.
- Seen: Both are accepted, and both cues fire, with no warning.
- The other way round: `go 1` and `go 2` are made 1 s apart, while a skip's sync takes 1.2 s. The second is
  refused as "a double press".

**4. An 80-column console cuts off the words that say that something is wrong.**
- Input: Cue 14 "Fog rolls in from upstage left" stays on, with `cleanup false`. Cue 14.1 is `with 14` and
  `delay 500ms`, and stays on, with `cleanup true`. Cue 15 stops both. Go on 14, and 1 s later on 15.
- Right: She can read that the fog's cleanup failed, since it's still on and she has to abort it by name.
- Seen: Both rows read "stopped by cue 15, cleanup". Only their colors differ, and the headline says nothing.
- A longer name, as in `with act2.sc1.thunder` and `delay 500ms`, beside a label of 24 columns, pushes the
  whole State column off the screen, for every cue.
- A standby cue with a label of 67 characters pushes "Waiting for you: 17" out of the headline, with no
  mark that it was cut. `status` shows all three in full.

**5. A held Space is two Gos if the guard is shorter than the keyboard's delay before it repeats.**
- Input: `guard 300ms` and plain cues. Hold Space, with repeats that begin after 500 ms.
- Right: Only cue 1 fires. NOTES.md says that the console "treats a held Space as one Go", and nothing
  warns that this depends on the guard.
- Seen: Cues 1 and 2 fire. With the default guard, only 1 does.

### For the owner to decide

I saw each of these. Most are written down or look deliberate, but each could hurt.
- **A hung file system can fire a cue late, and after a hold.** With the making of its keeper's socket
  hung, I pressed Space, and `h` 1 s later. The console gave no warning. When the hang ended, 6 s after
  the Go, the cue fired, and then the show was held. An abort that's made during such a hang waits too.
  You've accepted that the daemon answers nothing meanwhile, but the late firing wasn't written down.
- **A slow sync shortens a `with` delay.** With a 1.8 s sync for the leader, a follow-on with `delay 2s`
  began 0.2 s after it.
- **A journal that loses its last bytes can forget an abort.** I aborted a countdown, killed the daemon and
  cut 3 bytes off the journal. The next daemon fired the cue. It also did after an abort on a full disk,
  once its reminder had been removed from /dev/shm.
- **Retrying a cleanup also aborts that cue's follow-ons.** The wind, a `with` follow-on that the stop had
  left running, was killed. The `after` follow-on that was waiting was called off.
- **Once an uncertain effect has been skipped, no abort cleans it up.** The fog was on, and its keeper was
  killed. A stop left it alone, as you asked. After `skip`, `abort` by name exited with 0 and ran nothing.
- **A passed-over cue that's called by name plays without its follow-ons,** which stay skipped. One of them
  may be the cue that stops it.
- **Aborting a passed-over cue that takes a Go does nothing,** though it exits with 0. A jump back makes it
  ready. README.md said that it stayed off, and the open question in NOTES.md still does.
- **`--from` is ignored, with no warning, in a folder that has been used.** A rehearsal that began with
  `--from 2` and was restarted with `--from 4` had 2 on standby.
- **A frozen daemon never gets `abort --take-over`.** It failed after 10 s, as you've accepted. The fog was
  still on once the daemon ran again.
- **The two limits in NOTES.md on a bad disk and a crash are as it says,** apart from bug 1. A refused Go
  came back uncertain after a jump to that cue, and so did a cleanup whose second retry had worked.

## 2027-01-06, a second review, of 0a7ed85

I ran the built program where the first review hadn't, and didn't try its bugs again. These found nothing wrong:
- The variables, signals and open files that an effect inherits, effects that kill or freeze their own
  process group, and output of just 1 MiB and of a byte more.
- A daemon that's started with its standard streams closed or its signals ignored, folders named with `..`,
  a newline, a leading `-` or bytes that aren't UTF-8, and the report in other time zones.
- Pasted text, keys typed before the console opens, stray escapes and Ctrl keys before a `!`, and a window
  that's shrunk to one cell.
- A reboot with and without a hold, made by changing the journal's boot ID.
- A show of 10,000 cues, played to its end. By then `go` and `abort` take 1 s each, against 10 ms at 1,000.

I didn't try a real reboot, a suspend or a second user.

### Bugs, worst first

**6. A `with` follow-on fires after its leader has been stopped at its limit.** This takes no crash or fault.
- Input: Go on 1, in this sheet.

      cue 1 Lift
        run sleep 60
        limit 1s
        cleanup echo off >> log; sleep 3
      cue 1.1 Pyro
        with 1
        delay 3s
        run echo pyro >> log

- Right: 1.1 waits, as it does without the cleanup's `sleep 3`. NOTES.md says that follow-ons that haven't
  fired wait if their leader "is stopped at its limit".
- Seen: The pyro fires 2 s after the lift was killed, and the log is "off", "pyro". Until its cleanup ends,
  the lift still shows "running", so she has no reason to abort.
- It also fires during the grace, if the leader ignores SIGTERM, and during the cleanup that follows a
  SIGTERM to the leader's keeper, which README.md gives as a way to stop an effect.

**7. An effect left over from the last performance in a folder is taken for this one's.**
- Input: Cue 1 runs `sleep 6` and has a cleanup. Cue 1.1 is `after 1`, with `late 5s`. Go on 1. To start over,
  kill the daemon, remove the folder, and `serve` with the same command. 5 s later Go on 1, and 1.5 s after
  that, kill the daemon and restart it.
- Right: Cue 1 is running and can be aborted, and 1.1 fires when it ends, by rules 3 and 5.
- Seen: Cue 1 shows "done" while it's still running, and 1.1 fires over 4 s early. `abort` exits with 0, and
  stops and cleans up nothing. The report gives cue 1 a length of 1.0 s. Nothing warns of any of this.
- With `stay on` and `limit 6s`, the new take shows "stopped at its limit, cleanup done" before its own
  cleanup has been tried, against rule 10. With no daemon, `abort --take-over` says "nothing was running".
- Moving the old folder aside doesn't keep it out. When I did that and called no cue, the new performance
  couldn't be restarted: "the journal has lost its record of cue 1 firing".

**8. A console doesn't reconnect while a key is held down, so a held `!` never aborts.**
- Input: Cue 1 stays on, and 1.1 is `with 1` and `delay 4s`. Press Space, and kill the daemon. Hold `!` for
  5.5 s, with repeats about every 35 ms after the first 500 ms. Restart the daemon 1 s into that.
- Right: The console "reconnects by itself", as README.md says, and the next `!` aborts everything. That's
  what happens when the keys are 200 ms apart.
- Seen: It says "NO DAEMON" until she lets go, and drops every `!` of the 4.5 s in which there is one. Cue
  1.1 fires, and 1 stays on. A `go` from another terminal is obeyed meanwhile.

**9. A journal that has lost a firing is accepted if that cue's first take didn't start.**
- Input: Begin a show with a plain cue 1, and copy its journal. Go on 1 during a sync of 2.3 s, so that it
  "didn't start". Run `again 1 --after-take 1`, which runs it. Kill the daemon, put the copy back, and restart.
- Right: The daemon refuses a journal that "has lost a firing", as NOTES.md says. It does if the firing was
  the first take.
- Seen: It starts, with 1 on standby, and the next Go runs the effect a second time. The report says "1 of 1
  cue fired, with 0 repeats".

**10. Nothing can fire in a folder whose relative path begins with `@`.**
- Input: `serve @n show.cues`, and then `go @n 1`.
- Right: Cue 1 fires, or `serve` refuses the name, as it does one that's too long.
- Seen: The daemon starts as usual, but `go` says "no daemon is running in @n". `go ./@n 1` exits with 0,
  and the cue shows "didn't start: connecting to the peer isn't allowed".

### For the owner to decide

I saw each of these. Most are written down or look deliberate, but each could hurt.
- **A resume that has timed out still ends the hold later.** During a hung sync, `resume` failed after 10 s
  and said to check whether it took effect. Another 10 s on, `status` said "ON HOLD". When the disk came
  back, the show resumed by itself and a countdown fired.
- **Repeating an effect doesn't repeat the follow-on that turns it off.** The fog stays on, and 1.1 is
  `with 1`, `delay 500ms` and `stop 1`. After a repeat of 1, the fog came on and nothing took it out.
- **With no daemon, an abort says "nothing was running" when an effect that was on is uncertain.** It exits
  with 0, and the next daemon doesn't run that cleanup either. The report says "uncertain, then uncertain".
- **Removing files from the folder puts effects out of an abort's reach.** Without standby.sock,
  `abort --take-over` says "no daemon is running", while `serve` says that one is. Without takes/, no cue
  starts, and after a restart an abort showed "aborted, cleanup done" for an effect that ran on.
- **A restart with the sheet in a new place still runs its commands in the old one.** I renamed the folder
  that held the sheet and the performance. The daemon took the new paths with no complaint, and the next
  cue showed "didn't start: it isn't a folder".
- **A background process hides how its command ended.** `run sleep 5 & exit 1` shows "running", and its
  `with` follow-on fires. A cleanup that starts something with `&` is stopped at the cleanup limit.
- **A `with` follow-on that has no delay can run just before its leader.** That was so in 7 of 800 on a
  healthy disk, by about 2 ms at most. It matters if the leader clears the lights and the follow-on sets one.
- **A refused `--take-over` still takes control away.** After `abort 99 --take-over` said "there's no such
  cue", her console was only watching, and her next Space fired nothing.
- **`--from` accepts a follow-on,** which a jump refuses. Its leader is skipped, so the show begins at the
  next cue that takes a Go, with no warning.
- **A flood leaves no room for the cleanup's output.** After `run yes`, the log had nothing of why the
  cleanup failed.
- **The report counts a cue that didn't start as fired** in its total, and its note of a failure that came
  while the daemon was down has the time of the restart.
