#!/usr/bin/env python3
"""Works the real console faster than the daemon answers it."""
import time

from stage import Console, running, until

PLAIN = "".join(f"cue {n}\nrun echo {n} >> log\n" for n in [1, 2, 3])


def take_control(stage, console):
    console.press("", "q quit")
    until(lambda: "took control" in stage.call("report"))
    time.sleep(0.2)


# A Space comes before a skip's answer.
for is_slow in [False, True]:
    with running(f"skip {is_slow}", PLAIN, has_faults=True) as stage, Console(stage) as console:
        take_control(stage, console)
        if is_slow:
            stage.disk.fault = "hung sync"
            console.press("sy", "")
            time.sleep(0.3)
            console.press(" ", "")
            time.sleep(0.2)
            stage.disk.recover()
        else:
            console.press("sy ", "")
        until(lambda: [stage.state(cue) for cue in "123"] == ["skipped", "done", "STANDBY"])
        assert stage.words("log") == ["2"]

FOG = """
cue 1 Fog
  run echo on >> log
  stay on
  cleanup echo off >> log
cue 1.1 Pyro
  with 1
  delay 4s
  run echo pyro >> log
"""

# She holds ! through a restart. In a long show, a key is waiting each time that the console looks.
for spare_cues, interval in [(0, 0.035), (10_000, 0.002)]:
    sheet = FOG + "".join(f"cue x{n}\nrun true\n" for n in range(spare_cues))
    with running(f"held {spare_cues}", sheet) as stage, Console(stage) as console:
        take_control(stage, console)
        console.press(" ", "")
        until(lambda: stage.words("log") == ["on"])
        stage.crash()
        with console.holding("!", interval):
            time.sleep(0.5)
            stage.start()
            until(lambda: "off" in stage.words("log"), seconds=1)
        until(lambda: stage.state("1") == "aborted, cleanup done")
        assert stage.state("1.1") == "aborted before it fired" and stage.words("log") == ["on", "off"]
