# Standby and Go

A Linux daemon that fires a stage show's effects from a cue sheet, and picks up mid-scene after a
crash without firing anything twice.

## Running a show

    stet build -o standby
    ./standby check examples/tempest.cues
    ./standby serve /tmp/opening-night examples/tempest.cues

Then, in another terminal:

    ./standby console /tmp/opening-night

Each performance has a folder of its own, for its journal, its socket and each effect's output. For a
real show, put it on a disk that outlasts a reboot. The effects run on if the daemon dies, so try
killing it mid-scene, and start it again with the same command. The console reconnects by itself.

| Key | What it does |
|-|-|
| Space | Go, for the cue on standby |
| `!` | Abort everything that's running or counting down |
| `h`, `r` | Hold, which freezes the countdowns and lets nothing fire, and resume |
| Up, Down, Esc | Select a cue, or go back to the one on standby |
| `a` | Abort the selected cue and its follow-ons, even if it's still waiting for its leader |
| `g`, `j`, `s`, `f`, and then `y` | Go on the selected cue, jump to it, skip it, or fire it again |
| `t`, `q` | Take control, and quit |

A Space just after a skip is for the cue that the skip leaves on standby. A console needs 80 columns to
show every cue's state. Labels and "When" give way first, and "…" marks what's cut.

The first console has control, and the others watch, as does one that's opened with `--watch`. While
no console has control, single commands work too:

    ./standby go /tmp/opening-night 1
    ./standby jump /tmp/opening-night 4               # put cue 4 on standby
    ./standby status /tmp/opening-night
    ./standby abort /tmp/opening-night --take-over    # even if a console has control, or no daemon runs
    ./standby report /tmp/opening-night               # the nightly report, which needs no daemon

A rehearsal keeps the timing, but runs each cue's stand-in in place of its command, and no cleanups:

    ./standby rehearse /tmp/rehearsal examples/tempest.cues --from 3

`./standby --help` lists the rest. A command exits with 1 if it fails or is refused, and with 2 for a
bad command line.

## The cue sheet

    show The Tempest

    cue 3 Thunder
      run aplay thunder.wav

    cue 3.1 Lightning
      with 3
      delay 2s
      late 500ms
      run ./strobe flash
      cleanup ./strobe off

| In a cue | Meaning |
|-|-|
| `cue NAME LABEL` | Begins a cue. Its name has up to 16 letters, digits or dots |
| `run COMMAND` | The effect. A cue needs this or a `stop` |
| `stay on` | The effect outlasts its command. Once that exits with 0 the cue is "on", which counts as running. It needs a `cleanup` |
| `stop CUE CUE ...` | Stops these earlier cues when this one fires |
| `with CUE`, `after CUE` | Makes it a follow-on, set off when an earlier cue starts, or ends successfully. Without either, it waits for Go |
| `delay TIME` | How long after that it fires |
| `late TIME` | How overdue it may be after a crash and still fire. The default is 0s |
| `limit TIME` | Stops it and cleans up if it runs this long. From that moment it shows "stopping", and its follow-ons wait |
| `cleanup COMMAND` | What to run if it's aborted or stopped |
| `rehearse COMMAND` | Its stand-in. Without one, it does nothing in a rehearsal |

| Before the first cue | Meaning |
|-|-|
| `show TITLE` | The show's name |
| `guard TIME` | A Go that she gives this soon after another is a double press. The default is 750ms |
| `grace TIME` | How long an aborted effect has between SIGTERM and SIGKILL. The default is 1s |
| `cleanup-limit TIME` | How long a cleanup may run. The default is 30s |

Cues that are due together each take a sync of the journal, so a slow disk limits how many can fire at
once. With 100 ms syncs, as few as 6 of 12 have fired, and the rest waited for Go. A longer `late`
lets more of them fire. A stop starts the cleanups of failed cues one after another, and an abort waits
for that. For 500 of them it has taken 0.55 s.

A line that begins with `#` is a comment. Commands are run by /bin/sh in the sheet's folder, with
`STANDBY_CUE` and `STANDBY_TAKE` set. A *take* is one firing of a cue.

## Moving the standby

A jump puts a cue on standby, even during a hold. It's refused if the cue is a follow-on, has fired or
is counting down. The report has one note of it, unless that cue was on standby already.

- **Forward,** it passes over each earlier cue that's still waiting for its Go, with its follow-ons.
  They show "skipped", and stop nothing. What's under way carries on.
- **Back,** it makes ready again what a jump or `--from` passed over, from that cue on. Cues that have
  fired stay as they are, and so do any others that she has skipped by hand or that an abort called off.
  An abort doesn't call off a cue that still needs its Go.

## Taking an effect out

    cue 2 Fog
      run ./fogger on
      stay on
      cleanup ./fogger off

    cue 5 Fog out
      stop 2

A cue's own command doesn't wait for those that it stops. With no `run` it's done as soon as it has
fired, and can't have `stay on`, `cleanup`, `limit` or `rehearse`. `check` lists what each cue stops.

| If the cue that's named is | The stop |
|-|-|
| running or on | Ends it as an abort does, with the grace and then its cleanup. It shows "stopping", and then "stopped by cue 5, cleanup done". Its `after` follow-ons are timed from then, or wait if the cleanup fails. The others carry on |
| counting down, overdue or waiting on its leader | Calls it off, and it stays off as an aborted one does |
| failed | Runs its cleanup, once. Its follow-ons go on waiting |
| anything else | Leaves it as it is |

A firing that's refused, or that an abort, a hold or a slow journal keeps from starting, stops nothing.
Once a stop has begun, a hold lets it finish, and aborting the cue that's being stopped makes it an
abort. If the daemon dies once the firing is in the journal, the next one finishes the stop. The report
says which cue stopped each take, and only has a note of a stop that went wrong.

If a cleanup has ended in any way but success, aborting that cue by name runs it once more. A stop or an
abort of everything doesn't.

The headline ends with the cues that are running, on, or being stopped or cleaned up, as in
`Live: 1, 2`. A console that can't fit them all says how many more there are.

If a cue's keeper hasn't taken up an abort or a stop within 2 s, as when it's frozen, consoles and
`status` warn that the cue may still be running, until the keeper does. Nothing else can stop that
effect meanwhile. A long grace or cleanup gives no warning.

## After a crash

A firing is synced to the journal, and only then does the daemon start a *keeper*: a small process
that runs the effect in its own process group, drains its output, and records how it ended. So a
daemon that restarts finds each effect in one of three states:

- **Running:** its keeper is still there, and it can be aborted as usual.
- **Finished:** its keeper left the result, and follow-ons are timed from the real end.
- **Uncertain:** neither, as after a power cut. It waits, and so do its follow-ons. Fire it again,
  abort it to run its cleanup, or skip it.

A follow-on that's overdue by more than its `late` waits for Go. NOTES.md has the finer rules.

Keepers have their sockets and results in a folder with a random name, under takes/. So if she removes
or moves a performance's folder and starts over at that path, what's left running has no bearing on the
new one. The new one's aborts don't reach it either, so abort first.

## When the disk or the daemon is in trouble

Nothing fires while the journal can't be written, but an abort or a hold doesn't wait for it. Each is
answered within 1 s, and written once the disk is back. Consoles and `status` go on working, and warn
once a write has failed or has been stuck for 1 s. If she stops a cue whose firing is being written, it
shows "didn't start", and can be fired again.

Until the journal has an abort, a hold, a skip or a jump, there's a reminder of it in /dev/shm, so the
next daemon brings the show back as she left it. **That only lasts while the machine stays up.** If it
goes down too, nothing can know of that call, and a countdown may fire within its allowance. The same
goes if /dev/shm is emptied, as systemd's RemoveIPC does when a user's last session ends.

With no daemon running, `standby abort FOLDER --take-over` tells each running effect to stop and clean
up, and names their cues. It doesn't need the journal. It leaves a reminder too, so a daemon that later
picks the show up has everything aborted.

## Known limits

These are exceptions to what's said above, and to the rules in NOTES.md. The numbers are of bugs in
REVIEWS.md, which has their inputs. Its other six are fixed.

- `--take-over` doesn't go around a daemon that's there but frozen, or that was killed in a sync which
  the kernel can't interrupt. It fails after 10 s, and that daemon has to be gone first. SIGTERM to a
  keeper still stops its effect. With no daemon, nothing warns of a keeper that's frozen.
- Each keeper's socket is made in the folder. If the whole file system hangs just as a cue or a cleanup
  starts, the daemon answers nothing until it's back. An abort that it has taken has reached the running
  effects by then. **That cue then starts late, however late, and despite a hold** or an abort that she
  made meanwhile, or its leader's being stopped.
- **A Go that was refused can fire after a crash** (1). That takes a cue with a delay, a sync that fails,
  and a disk that won't let the Go's line be taken out. The next daemon then counts it down, even if she
  has jumped past it.
- **A held Space is two Gos** if the guard is shorter than the keyboard's delay before it repeats (5).
- **A journal that has lost a firing isn't always noticed** (9), as when that cue's first take didn't
  start and a repeat ran it. Its next Go then runs the effect again.
- **Nothing can fire in a folder whose relative path begins with `@`** (10). Give `serve` and the other
  commands `./@name`, or an absolute path.
- A performance that an earlier version began is picked up, but the keepers which that version started
  say nothing until they end. So a signal to one only holds its follow-ons back once its cleanup is over,
  and a grace or a cleanup of over 2 s does give the warning. In such a performance, a follow-on doesn't
  wait for a keeper that has been silent since a restart.

## What's proved, and what's tested

Each of the first fourteen numbered rules in NOTES.md is proved in part, for every sheet and every order
of events. The proofs are about what the program decides, and what it asks the system to do. Below, "the
rules" are the part of the program that accepts or refuses each step, and says where each cue stands.

For all of them, these are only tested:
- what the kernel and the disk then do
- that the daemon carries out each Go, skip, jump and resume that the rules accept, and is prompt
- that a restarted daemon rebuilds the same show from the journal and the reminders.

The known limits above, and the lists for the owner in REVIEWS.md, are where the unproved parts are
known to go wrong.

**Nothing fires twice.**
- Proved: A performance's record never has a cue firing twice, except by a repeat that names its
  latest take. The daemon fires only a cue that a call names, or one whose countdown has ended. Each
  firing starts at most one keeper, which starts the cue's command at most once.
- Proved of a double press: The console sends nothing for a Space within the guard time of another.
  The rules refuse a Go that she gave within the guard time of any that they've accepted, whichever cue
  it's for. The daemon asks them with the time that came with the Go, however long it waited.
- Proved of any other Go: The rules accept it if there's no hold, and its cue hasn't fired and isn't
  counting down. The daemon refuses a Go or a repeat that's over 2 s old. One that gets that old while
  it's being journaled starts no keeper, though a delay's countdown still runs.
- Only tested: that a restarted daemon notices that a firing is missing, where it does, that a call's
  times are those at which she gave it, that the journal keeps them for the guard, that a Go which waited
  too long still starts the guard time, and that a call isn't changed while it waits its turn.

**Nothing fires until it's in the journal.**
- Proved: A keeper is only started for an effect after a write that ends with its firing has been
  added to the journal and synced.
- Only tested: the journal's format, torn and failed writes, and writing later what couldn't be
  written at once.

**A follow-on never fires early or during a hold.**
- Proved: The rules allow no firing during a hold, and a hold lasts until a resume. The show's clock
  stands still for exactly the length of each hold, in any show that's shorter than 1,000 years. A
  countdown begins at its cue's trigger, or at the last resume if that came later, and at no other time.
  It's for the whole delay, and doesn't fire before it ends. After a restart, no countdown is left
  that's past its allowance, or none at all if the downtime isn't known, unless there's a hold. While
  the daemon runs, no keeper is started for one that's later than both its allowance and 1 s. That's
  checked just after the journal's write, as a Go's age is. If the file system hangs after that, the cue
  starts late, even in a hold.
- Only tested: reading the clock, carrying it across a reboot, the time at which a keeper says that its
  effect ended, and that a cue that's on time does start. A countdown for `with` runs from just before
  its leader is journaled, so the gap on stage is shorter by however much longer that write took than
  the follow-on's own.

**An uncertain cue waits.**
- Proved: After a restart, a cue only counts as running if its keeper was reached. One whose keeper left
  no ending is uncertain. It stays so until a skip, an abort or a repeat, and none of its follow-ons
  counts down meanwhile. A keeper only reports success for a command that it saw exit with 0.
- Only tested: finding the right keeper and its ending, and passing that to the daemon, and what a
  restart makes of a stop's cleanup of a failed cue.

**An abort gets through.**
- Proved: The rules never refuse an abort, of everything or of one cue. It cancels each countdown and
  marks each running effect to be stopped, in that cue's whole chain of follow-ons and nowhere else. A
  follow-on that's aborted by name before it fires stays off until she calls it or repeats its leader.
  At the console that has control, `!`, `a` and `h` each make their call at once, even during a
  question. The daemon takes an abort or a hold however old it is, without writing to the journal. It
  queues an abort for the keeper of each marked effect, and again after a restart. A keeper that stops
  an effect tries its cleanup once. It reports the effect as stopped only if it saw it end, and
  otherwise as uncertain.
- Only tested: that the daemon and the keeper hear the abort within 1 s, even while a write or a sync
  hangs, that a hung or flooding effect and all that it started really die, that the daemon starts the
  cleanup of a cue that's uncertain or has failed, the abort with no daemon, the warning of a keeper that
  hasn't taken an abort up, and that a console reconnects.

**Nothing that she has aborted, held or skipped fires until she asks.**
- Proved: After a firing's write, its keeper is only started if the show isn't on hold and the cue is
  still marked as running. An abort or a hold is only taken once a reminder of that step and time has
  been left, or the daemon has noted that one is missing. A write that fails doesn't clear the reminders.
- Only tested: a skip's reminder, that each reminder is kept until the journal has its step, that the
  next daemon takes it once, the warning that one is missing, and refusing the earlier calls that would
  undo an abort or a hold.

**A Space after a skip is for the cue that the skip leaves on standby.**
- Proved: The daemon only obeys a Go that's marked as coming before a skip's answer if its cue is on
  standby.
- Only tested: that the console marks it so, and which cue it asks for.

**No follow-on fires by itself once its leader is being stopped at its limit or by a signal.**
- Proved: A keeper doesn't begin to stop its effect without first trying to tell the daemon. Once the
  rules have been told, none of that cue's follow-ons counts down until it's fired again. A follow-on
  whose countdown had ended gets no keeper if they've been told by the end of its write.
- Only tested: that the daemon hears in time and tells the rules, that it goes by the clock for a keeper
  that's frozen, and what it does after a restart.

**A stop ends only the takes that were running when its cue fired.**
- Proved: The rules let a stop begin at most once for each firing, and only if no other cue has fired
  since, there's no hold, and its own cue is still marked as running. Only a firing sets a cue running,
  so there can be no later take. The stop marks each cue that it names as the table above says, and
  changes no other. A stopped cue's `after` follow-ons count down from its end, or wait if its cleanup
  failed. One that's aborted meanwhile, or had reached its limit or had a signal, sets nothing off. Only
  the keepers of cues that are marked to be stopped are told to.
- Only tested: that the next daemon finishes a stop, that it doesn't if that firing didn't start, and
  that a failed cue's cleanup is started, and only once across a crash.

**An effect that was on isn't shown as over until its cleanup has been tried.**
- Proved: Each keeper is told whether its cue stays on. One that is never reports its effect as done,
  and only reports it as stopped after trying its cleanup. In the show's rules, only an end takes a cue
  out of those that are live.
- Only tested: that the keeper says when it's on, that the daemon passes on the ending that it was
  given, the cleanup of a cue that was on and is now uncertain, and the words that are shown.

**A jump never starts or stops an effect.**
- Proved: A jump changes no cue that has fired or is counting down, and no follow-on of one that's live
  or counting down. It passes over and brings back just the cues that "Moving the standby" and NOTES.md
  say. One that's passed over stays off until she calls it or jumps. A jump to another cue never brings
  back one that she skipped by hand, or that an abort called off. The daemon starts no cue's command for
  a jump.
- Only tested: that with no further Go, the same cues fire at the same times as without the jump.

**Once a jump is accepted, that cue is on standby.**
- Proved: The rules accept a jump to any cue that takes a Go, hasn't fired and isn't counting down, and
  to no other. It's then the first cue that's waiting for Go. The daemon only says that it's accepted
  once it has left a reminder of it, or the journal has it.
- Only tested: that the next daemon takes it once and in order, and the console's keys.

**A failed cleanup is run again only when she names its cue.**
- Proved: The rules allow a retry just when a cue's cleanup has ended in any way but success. No stop
  or abort of everything changes a cue that shows how its cleanup ended.
- Only tested: that the daemon starts the retry, that only an abort by name leads to one, and finding it
  after a crash.

**One console has control.**
- Proved: While a console has control, no other caller's call is obeyed. Another's request only takes
  control away if it's a takeover. A connection is only admitted if the kernel says that it's from the
  daemon's user, and not from an effect. A folder is only opened for a show if it's that user's, and
  its mode lets nobody else write. An abort only goes straight to the keepers after it has got the
  folder's lock.
- Only tested: that each request is put down to the console that sent it, that control ends when its
  own console leaves, what a console asks for after a crash, and that the journal is private.

**A rehearsal runs no real commands.**
- Proved: `rehearse` only begins or picks up a rehearsal. Each keeper is given its own cue's command,
  cleanup and limits, and in a rehearsal only the stand-in. It starts nothing else.
- Only tested: that the order reaches the keeper unchanged.

**A performance never takes another's effect for its own.** This is only tested.

Reading the sheet is only tested, except that each leader is proved to come before its follow-ons. The
rest of the console, the commands' output and the report are only tested.

The scripts in test/ run real effects, kill the real program at random moments, and make its writes and
syncs hang or fail. No real disk is broken. Power cuts, reboots, a second user and an effect that can't
be killed are only simulated.
Suspending the machine isn't tested at all.
