# Reviews

## 2027-01-06, of aae6a73

I ran the built program, with real consoles and with the disk faults of test/disk.py. These found nothing wrong:
- About 260 random sheets and nights of Go, jump, skip, abort, hold and repeat, with full disks, failing
  syncs and crashes. No take fired twice, each accepted jump put its cue on standby and ran nothing, and
  each restart showed what it had before, apart from what a bad disk left uncertain.
- Twenty Gos for one cue at once, an abort of twenty effects that flood and ignore SIGTERM (cleaned up in
  1.04 s), an effect that calls `jump`, and a console on 10,000 cues.
- A journal that's replaced while in use or has lost a firing, a folder with a long name or reached by a
  link, and sheets with CRLF, emoji, text like the journal's, a 140 KB command and times of 34,000 years.

I didn't try a real reboot or a second user.

### Bugs, worst first

In these, `run echo N >> log` is cue N's command, and the guard is the default unless one is given.

**1. A cue whose Go was refused fires by itself after a crash, even if she has jumped past it.**
- Input: Cue 1 has `delay 3s`, and cue 2 is plain. Make the journal's syncs and `ftruncate` fail with EIO,
  while writes work. (I added `ftruncate` to a copy of test/disk.py. Failing syncs alone didn't do it.)
  `go 1` exits with 1, "refused: nothing can fire". `jump 2` exits with 0, and 1 shows "skipped". Kill the
  daemon, mend the disk, and restart within the delay.
- Right: Cue 1 doesn't fire until she asks. NOTES.md says of just this fault that "a crash leaves that cue
  uncertain", which is so for a cue with no delay.
- Seen: It shows "fires in 2.9s", and fires. The report has it as fired by "timer", and has no note of the
  jump. It fires without the jump too.

**2. A Space just after a skip fires the cue that she skipped.**
- Input: Plain cues 1, 2 and 3, with 1 on standby. At the console press `s`, `y`, and then Space while the
  skip is being synced. I saw it with a 500 ms sync and Space 300 ms after `y`, with 100 ms and 70 ms, and
  on a healthy disk when the three keys arrived together, as they can over a network.
- Right: Cue 2 fires, or nothing does. By rule 8 a skipped cue stays off until she asks for it, and
  NOTES.md says that a skip "counts once its own write begins". A Space after `j`, `y` gets this right.
- Seen: Cue 1 fires, and 2 doesn't. The report has both "Skipped 1" and its firing by Go.

**3. A slow sync lets a double press through the guard, and can refuse a Go that wasn't one.**
- Input: Plain cues 1, 2 and 3, and a sync that takes 0.9 s. Run `go 1`, and `go 2` 100 ms later. Or at the
  console select 3, press `g`, `y`, and Space 100 ms later.
- Right: The second is refused, as it is on a fast disk. README.md says that a Go within 750 ms of another
  is a double press.
- Seen: Both are accepted, and both cues fire, with no warning.
- The other way round: `go 1` and `go 2` are made 1 s apart, while a skip's sync takes 1.2 s. The second is
  refused as "a double press".

**4. An 80-column console cuts off the words that say that something is wrong.**
- Input: Cue 14 "Fog rolls in from upstage left" stays on, with `cleanup false`. Cue 14.1 is `with 14` and
  `delay 500ms`, and stays on, with `cleanup true`. Cue 15 stops both. Go on 14, and 1 s later on 15.
- Right: She can read that the fog's cleanup failed, since it's still on and she has to abort it by name.
- Seen: Both rows read "stopped by cue 15, cleanup". Only their colors differ, and the headline says nothing.
- A longer name, as in `with act2.sc1.thunder` and `delay 500ms`, beside a label of 24 columns, pushes the
  whole State column off the screen, for every cue.
- A standby cue with a label of 67 characters pushes "Waiting for you: 17" out of the headline, with no
  mark that it was cut. `status` shows all three in full.

**5. A held Space is two Gos if the guard is shorter than the keyboard's delay before it repeats.**
- Input: `guard 300ms` and plain cues. Hold Space, with repeats that begin after 500 ms.
- Right: Only cue 1 fires. NOTES.md says that the console "treats a held Space as one Go", and nothing
  warns that this depends on the guard.
- Seen: Cues 1 and 2 fire. With the default guard, only 1 does.

### For the owner to decide

I saw each of these. Most are written down or look deliberate, but each could hurt.
- **A hung file system can fire a cue late, and after a hold.** With the making of its keeper's socket
  hung, I pressed Space, and `h` 1 s later. The console gave no warning. When the hang ended, 6 s after
  the Go, the cue fired, and then the show was held. An abort that's made during such a hang waits too.
  You've accepted that the daemon answers nothing meanwhile, but the late firing wasn't written down.
- **A slow sync shortens a `with` delay.** With a 1.8 s sync for the leader, a follow-on with `delay 2s`
  began 0.2 s after it.
- **A journal that loses its last bytes can forget an abort.** I aborted a countdown, killed the daemon and
  cut 3 bytes off the journal. The next daemon fired the cue. It also did after an abort on a full disk,
  once its reminder had been removed from /dev/shm.
- **Retrying a cleanup also aborts that cue's follow-ons.** The wind, a `with` follow-on that the stop had
  left running, was killed. The `after` follow-on that was waiting was called off.
- **Once an uncertain effect has been skipped, no abort cleans it up.** The fog was on, and its keeper was
  killed. A stop left it alone, as you asked. After `skip`, `abort` by name exited with 0 and ran nothing.
- **A passed-over cue that's called by name plays without its follow-ons,** which stay skipped. One of them
  may be the cue that stops it.
- **Aborting a passed-over cue that takes a Go does nothing,** though it exits with 0. A jump back makes it
  ready. README.md said that it stayed off, and the open question in NOTES.md still does.
- **`--from` is ignored, with no warning, in a folder that has been used.** A rehearsal that began with
  `--from 2` and was restarted with `--from 4` had 2 on standby.
- **A frozen daemon never gets `abort --take-over`.** It failed after 10 s, as you've accepted. The fog was
  still on once the daemon ran again.
- **The two limits in NOTES.md on a bad disk and a crash are as it says,** apart from bug 1. A refused Go
  came back uncertain after a jump to that cue, and so did a cleanup whose second retry had worked.
