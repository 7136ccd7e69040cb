#!/usr/bin/env python3
"""Calls cues faster than the real daemon answers, and reads bad news on a real console."""
import time

from stage import Console, running, until

PLAIN = "".join(f"cue {n}\nrun echo {n} >> log\n" for n in [1, 2, 3])

# A Space comes before a skip's answer.
for is_slow in [False, True]:
    with running(f"skip {is_slow}", PLAIN, has_faults=True) as stage, Console(stage) as console:
        console.await_control()
        if is_slow:
            stage.disk.fault = "hung sync"
            console.press("sy", "")
            time.sleep(0.3)
            console.press(" ", "")
            time.sleep(0.2)
            stage.disk.recover()
        else:
            console.press("sy ", "")
        until(lambda: [stage.state(cue) for cue in "123"] == ["skipped", "done", "STANDBY"])
        assert stage.words("log") == ["2"]

# A double press waits for a slow sync.
with running("double", PLAIN, has_faults=True) as stage:
    first = stage.begin_into_hang("go", "1")
    second = stage.begin("go", "2")
    time.sleep(0.9)
    stage.disk.recover()
    assert first.wait() == 0 and "double press" in second.communicate()[1]
    stage.until_log("1")

with running("double keys", PLAIN, has_faults=True) as stage, Console(stage) as console:
    console.await_control()
    stage.disk.fault = "hung sync"
    console.press("\x1b[B\x1b[Bgy", "")
    time.sleep(0.1)
    console.press(" ", "")
    time.sleep(0.8)
    stage.disk.recover()
    console.press("", "came too soon")
    stage.until_state("3", "done")
    assert stage.state("1") == "STANDBY" and stage.words("log") == ["3"]

# Two Gos that are 1 s apart wait for the same one.
with running("apart", PLAIN, has_faults=True) as stage:
    calls = [stage.begin_into_hang("skip", "3")]
    for cue, pause in [("1", 1), ("2", 0.1)]:
        calls.append(stage.begin("go", cue))
        time.sleep(pause)
    stage.disk.recover()
    assert [call.communicate()[1] for call in calls] == ["", "", ""]
    until(lambda: sorted(stage.words("log")) == ["1", "2"])

FOG = """
cue 1 Fog
  run echo on >> log
  stay on
  cleanup echo off >> log
cue 1.1 Pyro
  with 1
  delay 4s
  run echo pyro >> log
"""

# She holds ! through a restart. In a long show, a key is waiting each time that the console looks.
for spare_cues, interval in [(0, 0.035), (10_000, 0.002)]:
    sheet = FOG + "".join(f"cue x{n}\nrun true\n" for n in range(spare_cues))
    with running(f"held {spare_cues}", sheet) as stage, Console(stage) as console:
        console.await_control()
        console.press(" ", "")
        stage.until_log("on")
        stage.crash()
        with console.holding("!", interval):
            time.sleep(0.5)
            stage.start()
            until(lambda: "off" in stage.words("log"), seconds=1)
        stage.until_state("1", "aborted, cleanup done")
        assert stage.state("1.1") == "aborted before it fired" and stage.words("log") == ["on", "off"]

CLEANUPS = """
cue act2.sc1.thunder Fog rolls in from upstage left
  run true
  stay on
  cleanup false
cue 14.1
  with act2.sc1.thunder
  delay 500ms
  run true
  stay on
  cleanup true
cue 15
  stop act2.sc1.thunder 14.1
"""

with running("narrow", CLEANUPS) as stage:
    stage.call("go", "act2.sc1.thunder")
    stage.until_state("14.1", "on")
    time.sleep(0.5)
    stage.call("go", "15")
    until(lambda: "Live" not in stage.headline())
    for state in ["stopped by cue 15, cleanup failed with exit code 1", "stopped by cue 15, cleanup done"]:
        with Console(stage, "--watch") as console:
            console.press("", state)

# The report names the processes that have had control, which a simulation can't tell apart.
with running("taken over", PLAIN) as stage, Console(stage) as console:
    console.await_control()
    command = stage.begin("hold", "--take-over")
    assert command.wait() == 0
    first, second = console.process.pid, command.pid
    assert stage.notes() == [f"Process {first} took control", f"Process {second} took control from process {first}", "Held"]
