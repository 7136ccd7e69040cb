# Standby and Go

A Linux daemon that fires a stage show's effects from a cue sheet, and picks up mid-scene after a
crash without firing anything twice.

## Running a show

    stet build -o standby
    ./standby check examples/tempest.cues
    ./standby serve /tmp/opening-night examples/tempest.cues

Then, in another terminal:

    ./standby console /tmp/opening-night

Each performance has a folder of its own, for its journal, its socket and each effect's output. For a
real show, put it on a disk that outlasts a reboot. The effects run on if the daemon dies, so try
killing it mid-scene, and start it again with the same command. The console reconnects by itself.

| Key | What it does |
|-|-|
| Space | Go, for the cue on standby |
| `!` | Abort everything that's running or counting down |
| `h`, `r` | Hold, which freezes the countdowns and lets nothing fire, and resume |
| Up, Down, Esc | Select a cue, or go back to the one on standby |
| `a` | Abort the selected cue and its follow-ons |
| `g`, `s`, `f`, and then `y` | Go on the selected cue, skip it, or fire it again |
| `t`, `q` | Take control, and quit |

The first console has control, and the others watch, as does one that's opened with `--watch`. While
no console has control, single commands work too:

    ./standby go /tmp/opening-night 1
    ./standby status /tmp/opening-night
    ./standby abort /tmp/opening-night --take-over    # this works even if a console has control
    ./standby report /tmp/opening-night               # the nightly report, which needs no daemon

A rehearsal keeps the timing, but runs each cue's stand-in in place of its command, and no cleanups:

    ./standby rehearse /tmp/rehearsal examples/tempest.cues --from 3

`./standby --help` lists the rest. A command exits with 1 if it fails or is refused, and with 2 for a
bad command line.

## The cue sheet

    show The Tempest

    cue 3 Thunder
      run aplay thunder.wav

    cue 3.1 Lightning
      with 3
      delay 2s
      late 500ms
      run ./strobe flash
      cleanup ./strobe off

| In a cue | Meaning |
|-|-|
| `cue NAME LABEL` | Begins a cue. Its name has up to 16 letters, digits or dots |
| `run COMMAND` | The effect. It's the only line that a cue needs |
| `with CUE`, `after CUE` | Makes it a follow-on, set off when an earlier cue starts, or ends successfully. Without either, it waits for Go |
| `delay TIME` | How long after that it fires |
| `late TIME` | How overdue it may be after a crash and still fire. The default is 0s |
| `limit TIME` | Stops it and cleans up if it runs this long |
| `cleanup COMMAND` | What to run if it's aborted |
| `rehearse COMMAND` | Its stand-in. Without one, it does nothing in a rehearsal |

| Before the first cue | Meaning |
|-|-|
| `show TITLE` | The show's name |
| `guard TIME` | A Go this soon after another is a double press. The default is 750ms |
| `grace TIME` | How long an aborted effect has between SIGTERM and SIGKILL. The default is 1s |
| `cleanup-limit TIME` | How long a cleanup may run. The default is 30s |

A line that begins with `#` is a comment. Commands are run by /bin/sh in the sheet's folder, with
`STANDBY_CUE` and `STANDBY_TAKE` set. A *take* is one firing of a cue.

## After a crash

A firing is synced to the journal, and only then does the daemon start a *keeper*: a small process
that runs the effect in its own process group, drains its output, and records how it ended. So a
daemon that restarts finds each effect in one of three states:

- **Running:** its keeper still answers, and it can be aborted as usual.
- **Finished:** its keeper left the result, and follow-ons are timed from the real end.
- **Uncertain:** neither, as after a power cut. It waits, and so do its follow-ons. Fire it again,
  abort it to run its cleanup, or skip it.

A follow-on that's overdue by more than its `late` waits for Go. NOTES.md has the finer rules.

## What's proved, and what's tested

Proved, for every sheet and every order of events:

- A performance's record never has a cue firing twice, except by a repeat that names its latest take.
  The daemon only starts an effect after a journal write that ends with that firing has returned,
  and starts at most one effect for it.
- A Go within the guard time of the last one is refused, whichever cue it's for.
- Nothing fires during a hold. A countdown begins only at its cue's trigger, is for the whole delay,
  and doesn't fire before it ends.
- The cues that are picked to wait after a restart are exactly the countdowns that are past their
  allowance, or all of them if the downtime isn't known, or none during a hold. Making them wait is
  only tested.
- An uncertain cue stays so until a skip, an abort or a repeat, and none of its follow-ons counts
  down meanwhile.
- The rules never refuse an abort of everything. It cancels each countdown, and marks each running
  effect to be stopped.
- While a console has control, no other caller's call is obeyed.
- A rehearsal's cues hold no commands but stand-ins.

Only tested: that the journal reads back after a crash, sorting effects into running, finished and
uncertain, the clock across holds and reboots, that an abort really kills a hung or flooding effect
and runs its cleanup, turning away effects that call the daemon, and the sheet, the console, the
commands and the report. The tests kill the real program at random moments, and cut the power and fail the disk on a
simulated machine. The check that a caller is the same user isn't tested with a second user.
