# Standby and Go

Standby and Go runs a stage show's effects on Linux. The stage manager writes a *cue sheet*, in which
each effect is a shell command. She presses Go, thunder rolls, and two seconds later the lightning
follows by itself.

A daemon starts and times the effects, and she calls the cues from a console in a terminal. The daemon
writes each step to a *journal* on disk. So if it crashes, the next one picks up mid-scene, and nothing
fires twice.

## A first show

These commands build the program and play a short show. Run them in one shell, starting in this folder.
The first ones write a sheet of three cues, whose effects only print and sleep.

```sh
stet build -o standby
export PATH="$PWD:$PATH"
cd "$(mktemp -d)"

cat > storm.cues <<'END'
show The Storm

cue 1 Thunder
  run echo rumble; sleep 3

cue 1.1 Lightning
  with 1
  delay 2s
  run echo flash

cue 2 Fog
  run echo fog on
  stay on
  cleanup echo fog off
END

standby check storm.cues
```

Next, start the daemon, with a folder called `night` for this performance. Call the thunder, wait for
the lightning to follow it, and call the fog.

```sh
standby serve night storm.cues > /dev/null &
sleep 1
standby go night 1
sleep 4
standby go night 2
sleep 1
standby status night
```

The status shows where each cue stands:

```text
The Storm
No more cues to call | Live: 2

Cue  Effect     When           State
1    Thunder    Go             done
1.1  Lightning  1 starts + 2s  done
2    Fog        Go             on
```

To end the night, abort whatever is still on, stop the daemon, and print the report.

```sh
standby abort night
sleep 1
kill $!
standby report night
```

The report looks like this, with your own date and times. What each effect printed is in night/takes/.

```text
The Storm
Thu 2027-01-07, 19:30 to 19:30 UTC
3 of 3 cues fired, with 0 repeats.

Fired
19:30:01  1 Thunder      Go     3.0s  done
19:30:03  1.1 Lightning  timer  0.0s  done
19:30:05  2 Fog          Go     1.0s  aborted, cleanup done

Notes
19:30:06  Aborted everything
19:30:06  2 Fog: aborted, cleanup done
```

examples/tempest.cues is a longer sheet to try.

## Running a show

Each performance has a folder of its own, for its journal, its socket and each effect's output. For a
real show, put it on a disk that outlasts a reboot. Start the daemon with `standby serve FOLDER SHEET`,
and open a console in another terminal with `standby console FOLDER`. The cue that the next Go is for is
*on standby*.

| Key | What it does |
|-|-|
| Space | Go, for the cue on standby |
| `!` | Abort everything that's running or counting down |
| `h`, `r` | Hold, which freezes the countdowns and lets nothing fire, and resume |
| Up, Down | Select the cue above or below |
| Page Up, Page Down | Move the selection by ten cues |
| Esc | Select the cue on standby again |
| `a` | Abort the selected cue and its follow-ons, even if it's still waiting for its leader |
| `g`, `j`, `s`, `f`, and then `y` | Go on the selected cue, jump to it, skip it, or fire it again |
| `t`, `q` | Take control, and quit |

A console needs 80 columns to show every cue's state. The first one has control, and the others watch,
as does one that's opened with `--watch`.

While no console has control, single commands such as `go`, `jump`, `skip`, `hold` and `abort` work too.
`status` works whoever has control, and `report` doesn't even need a daemon. In an emergency,
`standby abort FOLDER --take-over` aborts everything, even if a console has control or no daemon is
running. `standby --help` lists the rest. A command exits with 1 if it fails or is refused, and with 2
for a bad command line.

To rehearse, use `rehearse` in place of `serve`. A rehearsal keeps the timing, but it runs each cue's
stand-in in place of its command, and it runs no cleanups. With `--from CUE`, either one begins at that
cue.

The effects run on if the daemon dies, so try killing it mid-scene, and start it again with the same
command. The console reconnects by itself.

## The cue sheet

A sheet has the show's settings, and then its cues in order. Each line is a keyword and its value. A
cue either waits for Go, or is a *follow-on*, which an earlier cue, its *leader*, sets off.

| In a cue | Meaning |
|-|-|
| `cue NAME LABEL` | Begins a cue. Its name has up to 16 letters, digits or dots |
| `run COMMAND` | The effect. A cue needs this or a `stop` |
| `stay on` | The effect outlasts its command. Once that exits with 0 the cue is "on", which counts as running. It needs a `cleanup` |
| `stop CUE CUE ...` | Stops these earlier cues when this one fires |
| `with CUE`, `after CUE` | Makes it a follow-on, set off when an earlier cue starts, or ends successfully. Without either, it waits for Go |
| `delay TIME` | How long after that it fires |
| `late TIME` | How overdue it may be after a crash and still fire. The default is 0s |
| `limit TIME` | Stops it and cleans up if it runs this long. From that moment it shows "stopping", and its follow-ons wait |
| `cleanup COMMAND` | What to run if it's aborted or stopped |
| `rehearse COMMAND` | Its stand-in. Without one, it does nothing in a rehearsal |

| Before the first cue | Meaning |
|-|-|
| `show TITLE` | The show's name |
| `guard TIME` | A Go that she gives this soon after another is a double press. The default is 750ms |
| `grace TIME` | How long an aborted effect has between SIGTERM and SIGKILL. The default is 1s |
| `cleanup-limit TIME` | How long a cleanup may run. The default is 30s |

A line that begins with `#` is a comment. Commands are run by /bin/sh in the sheet's folder, with
`STANDBY_CUE` and `STANDBY_TAKE` set. A *take* is one firing of a cue.

## Moving the standby

A jump puts a cue on standby, even during a hold. It's refused if the cue is a follow-on, has fired or
is counting down. The report has one note of it, unless that cue was on standby already.

- **Forward,** it passes over each earlier cue that's still waiting for its Go, with its follow-ons.
  They show "skipped", and stop nothing. What's under way carries on.
- **Back,** it makes ready again what a jump or `--from` passed over, from that cue on. Cues that have
  fired stay as they are, and so do any others that she has skipped by hand or that an abort called off.
  An abort doesn't call off a cue that still needs its Go.

## Taking an effect out

A later cue can stop an effect that an earlier one started. Here, cue 5 turns the fog off:

    cue 2 Fog
      run ./fogger on
      stay on
      cleanup ./fogger off

    cue 5 Fog out
      stop 2

A cue's own command doesn't wait for those that it stops. With no `run` it's done as soon as it has
fired, and can't have `stay on`, `cleanup`, `limit` or `rehearse`. `check` lists what each cue stops.

| If the cue that's named is | The stop |
|-|-|
| running or on | Ends it as an abort does, with the grace and then its cleanup. It shows "stopping", and then "stopped by cue 5, cleanup done". Its `after` follow-ons are timed from then, or wait if the cleanup fails. The others carry on |
| counting down, overdue or waiting on its leader | Calls it off, and it stays off as an aborted one does |
| failed | Runs its cleanup, once. Its follow-ons go on waiting |
| anything else | Leaves it as it is |

A firing that's refused, or that an abort, a hold or a slow journal keeps from starting, stops nothing.
Once a stop has begun, a hold lets it finish, and aborting the cue that's being stopped makes it an
abort. If the daemon dies once the firing is in the journal, the next one finishes the stop. The report
says which cue stopped each take, and only has a note of a stop that went wrong.

If a cleanup has ended in any way but success, aborting that cue by name runs it once more. A stop or an
abort of everything doesn't.

The headline ends with the cues that are running, on, or being stopped or cleaned up, as in
`Live: 1, 2`. A console that can't fit them all says how many more there are.

If a cue's keeper hasn't taken up an abort or a stop within 2 s, as when it's frozen, consoles and
`status` warn that the cue may still be running, until the keeper does. Nothing else can stop that
effect meanwhile. A long grace or cleanup gives no warning.

## After a crash

A firing is synced to the journal, and only then does the daemon start a *keeper*: a small process
that runs the effect in its own process group, drains its output, and records how it ended. So a
daemon that restarts finds each effect in one of three states:

- It's **running** if its keeper is still there, and it can be aborted as usual.
- It's **finished** if its keeper left the result, and its follow-ons are timed from the real end.
- Otherwise it's **uncertain**, as after a power cut. It waits, and so do its follow-ons. She can fire it
  again, abort it to run its cleanup, or skip it.

A follow-on that's overdue by more than its `late` waits for Go. NOTES.md has the finer rules.

Keepers have their sockets and results in a folder with a random name, under takes/. So if she removes
or moves a performance's folder and starts over at that path, what's left running has no bearing on the
new one. The new one's aborts don't reach it either, so abort first.

## When the disk or the daemon is in trouble

Nothing fires while the journal can't be written, but an abort or a hold doesn't wait for it. Each is
answered within 1 s, and written once the disk is back. Consoles and `status` go on working, and warn
once a write has failed or has been stuck for 1 s. If she stops a cue whose firing is being written, it
shows "didn't start", and can be fired again.

Until the journal has an abort, a hold, a skip or a jump, there's a reminder of it in /dev/shm, so the
next daemon brings the show back as she left it. **That only lasts while the machine stays up.** If it
goes down too, nothing can know of that call, and a countdown may fire within its allowance. The same
goes if /dev/shm is emptied, as systemd's RemoveIPC does when a user's last session ends.

With no daemon running, `standby abort FOLDER --take-over` tells each running effect to stop and clean
up, and names their cues. It doesn't need the journal. It leaves a reminder too, so a daemon that later
picks the show up has everything aborted.

## Known limits

These are exceptions to what's said above and to the rules in NOTES.md, and other things that could
catch her out.

### Calling cues
- A held Space is two Gos if the guard is shorter than the keyboard's delay before it repeats.
- A `with` follow-on that has no delay can start a couple of milliseconds before its leader.
- A repeat doesn't repeat a follow-on that has fired, even one that turns the repeated effect off.
- A `--take-over` takes control from her console even if its call is then refused.
- `--from` is ignored, with no warning, in a folder that has been used. If it names a follow-on, that
  one's leader is skipped, so the show begins at the next cue that takes a Go.
- The report counts a cue that didn't start as fired. Its note of a failure that came while the daemon
  was down has the time of the restart.

### Aborts and cleanups
- `--take-over` doesn't go around a daemon that's there but frozen, or that was killed in a sync which
  the kernel can't interrupt. It fails after 10 s, and that daemon has to be gone first. SIGTERM to a
  keeper still stops its effect. With no daemon, nothing warns of a keeper that's frozen.
- With no daemon, an abort doesn't clean up a cue that's uncertain, and nor does the next daemon. It may
  say that nothing was running, though that effect is still on.
- Once she has skipped an uncertain cue, no abort runs its cleanup.
- Aborting a cue to run its failed cleanup again also aborts its follow-ons.
- A process that a command leaves in the background hides how that command ended, so a cue that has
  failed shows "running", and its `with` follow-ons fire. One that a cleanup leaves is stopped at the
  cleanup limit.
- An effect that floods its log leaves no room there for its cleanup's output.
- A stop starts the cleanups of failed cues one after another, and an abort waits for that. For 500 of
  them it has taken 0.55 s.

### A slow or failing disk
- Each keeper's socket is made in the folder. If the whole file system hangs just as a cue or a cleanup
  starts, the daemon answers nothing until it's back. An abort that it has taken has reached the running
  effects by then. **That cue then starts late, however late, and despite a hold** or an abort that she
  made meanwhile, or its leader's being stopped.
- **A Go that was refused can fire after a crash.** That takes a cue with a delay, a sync that fails, and
  a disk that won't let the Go's line be taken out. The next daemon then counts it down, even if she has
  jumped past it.
- **A journal that has lost a firing isn't always noticed,** as when that cue's first take didn't start
  and a repeat ran it. Its next Go then runs the effect again.
- **A journal that loses its last bytes can forget an abort,** and the next daemon may then fire the cue.
- A `resume` that has timed out behind a hung disk still ends the hold when the disk comes back.
- A `with` countdown begins just before its leader is journaled, so a slow sync shortens the gap on
  stage.
- Cues that are due together each take a sync of the journal, so a slow disk limits how many can fire at
  once. With 100 ms syncs, as few as 6 of 12 have fired, and the rest waited for Go. A longer `late` lets
  more of them fire.

### Folders and versions
- Nothing can fire in a folder whose relative path begins with `@`. Give `serve` and the other commands
  `./@name`, or an absolute path.
- Removing files from a performance's folder puts its effects out of an abort's reach. Without
  standby.sock, no command finds the daemon. Without takes/, no cue starts, and after a restart an abort
  can show "aborted, cleanup done" for an effect that runs on.
- Commands always run in the folder where the sheet was when the performance began. If that has been
  renamed, a restart doesn't complain, but no cue starts.
- A performance that an earlier version began is picked up, but if that version gave its keepers no
  folder of their own, the ones that it started don't say when they begin to stop. So a signal to one only
  holds its follow-ons back once its cleanup is over, and a grace or a cleanup of over 2 s does give the
  warning. In such a performance, a follow-on doesn't wait for a keeper that has been silent since a
  restart.

## What's proved, and what's tested

The proofs cover every sheet and every order of events, but only what the program decides and asks the
system to do. What the kernel and the disk then do is only tested, and that's where most of the known
limits lie. These things are proved:

- **Nothing fires twice.** A performance never records a cue as firing twice, unless she repeats it, and
  each firing starts its command at most once. A Go within the guard time of an accepted one is refused.
- **Nothing fires until it's in the journal.** An effect is only started once its firing has been written
  and synced.
- **A follow-on never fires early or during a hold.** Its countdown is for its whole delay, and stands
  still in a hold. If the show isn't on hold after a restart, one that's later than its `late` waits.
- **An uncertain cue waits,** and so do its follow-ons. So do those of a cue that's known to be stopping
  at its limit or on a signal.
- **An abort is always accepted** from whoever has control, without waiting for the journal. It cancels
  each countdown that it covers, and is passed on to the keeper of each such effect that's running. A
  keeper that stops an effect tries its cleanup.
- **What she has stopped stays stopped.** A cue that's skipped or called off stays off until she calls
  it, jumps or repeats its leader. One that she aborts or holds while it's being journaled doesn't start.
- **A stop changes only the cues that it names,** and never reaches a later take.
- **An effect that stays on is never done.** Its keeper only reports it as stopped once its cleanup has
  been tried.
- **A jump starts and stops nothing,** and leaves its cue on standby.
- **While one console has control, no other caller is obeyed,** unless it takes over. Only the daemon's
  user is let in, and none of its effects is.
- **A rehearsal gives its keepers only stand-ins to run.**

Everything else is only tested. In particular, that includes:

- that the daemon carries out what it accepts, and that it hears an abort or a keeper's news in time
- that an effect which hangs or floods really dies, with all that it started
- that a restarted daemon rebuilds the same show from the journal and the reminders, finds the right
  keepers, finishes a stop, and never takes another performance's effect for its own
- that a call carries the time at which she gave it, and which cue a Space asks for after a skip or a jump
- that the cleanup of a failed or uncertain cue is started, or run again, when it should be
- reading the sheet and the clock, the journal's format, and all that the consoles and the report show.

The tests in src/ run the whole program on a simulated machine. The scripts in test/ run real effects,
kill the real program at random moments, and make its writes and syncs hang or fail. Power cuts, reboots,
a second user and an effect that can't be killed are only simulated, and suspending the machine isn't
tested at all.

`stet prove --thorough` and `stet test --thorough --scripts` check all of this, and
`stet prove --list-claims` prints exactly what's proved.
