#!/usr/bin/env python3
"""Runs real effects, including ones that hang, flood or misbehave."""
import os
import signal
import socket

from stage import is_running, parent_of, running, until

with running("plain", """
guard 0s
cue 1
  run grep -c 'fire[d]' night/standby.journal > seen; echo $STANDBY_CUE $STANDBY_TAKE $$ $(cut -d' ' -f5 /proc/$$/stat) > facts
cue 2
  run "$PROGRAM" go night 3
cue 3
  run touch forbidden
cue 4
  run (sleep 0.5; echo late > background) &
cue 5
  after 4
  late 1m
  run cat background > after
""") as stage:
    # An effect is in the journal before it runs, and leads a process group of its own.
    stage.call("go", "1")
    until(lambda: stage.shows("1", "done"))
    cue, take, pid, group = stage.words("facts")
    assert (cue, take, pid) == ("1", "1", group) and stage.words("seen") == ["1"]

    # An effect can't call cues.
    stage.call("go", "2")
    until(lambda: stage.shows("2", "failed with exit code 1"))
    assert "doesn't serve this process" in " ".join(stage.words("night/takes/2-1.log"))
    assert stage.shows("3", "STANDBY")

    # An effect lasts as long as anything that it started.
    stage.call("go", "4")
    until(lambda: stage.shows("5", "done"))
    assert stage.words("after") == ["late"]

STUBBORN = {
    "deaf": "trap '' TERM; echo $$ > deaf; sleep 50",
    "flood": "trap '' TERM; echo $$ > flood; exec yes",
    "frozen": "echo $$ > frozen; kill -STOP 0",
    "escaped": "setsid sh -c 'trap \"\" TERM; echo $$ > escaped; exec sleep 50' &",
    "mute": "echo $$ > mute; exec sleep 50 >&- 2>&-",
}

sheet = "guard 0s\ngrace 200ms\n" + "".join(
    f"cue {name}\nrun {command}\ncleanup echo {name} >> cleaned\nlimit 55s\n"
    for name, command in STUBBORN.items()
)

with running("stubborn", sheet) as stage, socket.socket(socket.AF_UNIX) as frozen_console:
    frozen_console.connect(f"{stage.folder}/standby.sock")
    for name in STUBBORN:
        stage.call("go", name)
    pids = [stage.pid_in(name) for name in STUBBORN]
    flood_log = stage.home / "night/takes/flood-1.log"
    until(lambda: flood_log.stat().st_size > 1 << 20)
    assert all(stage.shows(name, "running") for name in STUBBORN)

    stage.call("abort")
    stage.call("abort")
    until(lambda: all(stage.shows(name, "aborted, cleanup done") for name in STUBBORN), seconds=10)
    assert not any(is_running(pid) for pid in pids)
    assert sorted(stage.words("cleaned")) == sorted(STUBBORN)
    assert flood_log.stat().st_size < (1 << 20) + 100

# A keeper has a session of its own, so Ctrl-C or a hangup at the daemon's terminal doesn't reach it.
with running("apart", "cue 1\nrun echo $$ > pid; sleep 50") as stage:
    stage.call("go", "1")
    keeper = parent_of(parent_of(stage.pid_in("pid")))
    assert os.getsid(keeper) == keeper
    stage.daemon.terminate()
    stage.daemon.wait()
    stage.start()
    assert stage.shows("1", "running") and is_running(stage.pid_in("pid"))

# A signal to a keeper, as at a shutdown, stops its effect and cleans up.
for stop in [signal.SIGTERM, signal.SIGINT, signal.SIGHUP]:
    with running(stop.name, "cue 1\nrun echo $$ > pid; sleep 50\ncleanup echo yes > cleaned") as stage:
        stage.call("go", "1")
        os.kill(parent_of(parent_of(stage.pid_in("pid"))), stop)
        until(lambda: stage.shows("1", "stopped by a signal, cleanup done"))
        assert stage.words("cleaned") == ["yes"]

# An effect that's reported as ended has left nothing running, even if its tracker was killed.
with running("untracked", """
guard 0s
cue 1
  run sleep 50 & echo $! > later; echo started; wait
cue 2
  run sleep 50 & echo $! > at_once; kill -KILL $PPID; wait
""") as stage:
    stage.call("go", "1")
    until(lambda: stage.words("night/takes/1-1.log"))
    os.kill(parent_of(parent_of(stage.pid_in("later"))), signal.SIGKILL)
    until(lambda: stage.shows("1", "killed by signal 9"))
    assert not is_running(stage.pid_in("later"))

    # This one may die before it has said that the effect started, which leaves the cue uncertain.
    stage.call("go", "2")
    until(lambda: stage.shows("2", "killed by signal 9") or stage.shows("2", "UNCERTAIN"))
    assert not is_running(stage.pid_in("at_once"))

# Nor has one that's reported as aborted, or its cleanup, if the tracker is killed during the abort.
with running("untracked_abort", """
guard 0s
grace 200ms
cue 1
  run trap "kill -KILL $PPID" TERM; setsid sh -c 'trap "" TERM; echo $$ > stray; exec sleep 50' & wait
cue 2
  run echo $$ > tidy; sleep 50
  cleanup setsid sh -c 'echo $$ > cleaner; exec sleep 50' & echo started; wait
""") as stage:
    stage.call("go", "1")
    stray = stage.pid_in("stray")
    stage.call("abort", "1")
    until(lambda: stage.shows("1", "aborted"))
    assert not is_running(stray)

    stage.call("go", "2")
    stage.pid_in("tidy")
    stage.call("abort", "2")
    cleaner = stage.pid_in("cleaner")
    until(lambda: "started" in stage.words("night/takes/2-1.log"))
    os.kill(parent_of(parent_of(cleaner)), signal.SIGKILL)
    until(lambda: stage.shows("2", "aborted, cleanup killed by signal 9"))
    assert not is_running(cleaner)

# One that a signal kills has failed, so only an abort by name cleans it up.
with running("killed", """
cue 1
  run kill -KILL $$
  cleanup echo off >> log
cue 1.1
  after 1
  run echo 1.1 >> log
""") as stage:
    stage.call("go", "1")
    stage.until_state("1", "killed by signal 9")
    assert stage.state("1.1").startswith("WAITING")
    stage.call("abort")
    assert [stage.state("1"), stage.state("1.1")] == ["killed by signal 9", "aborted before it fired"]
    assert stage.words("log") == []
    stage.call("abort", "1")
    until(lambda: "killed by signal 9, then aborted, cleanup done" in stage.call("report"))
    assert stage.words("log") == ["off"]
