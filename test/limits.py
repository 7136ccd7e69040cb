#!/usr/bin/env python3
"""Has real keepers stop their effects unasked, at a limit or on a signal, and freezes one."""
import os
import signal
import time

from stage import Console, is_running, parent_of, running, until

LIFT = """
cue 1 Lift
  run echo $$ > lift; exec sleep 60
  {limit}
  cleanup echo off >> log; until [ -e lowered ]; do sleep 0.01; done
cue 1.1 Pyro
  with 1
  delay 3s
  late 1m
  run echo pyro >> log
"""

for limit, ending in [("limit 1s", "stopped at its limit"), ("", "stopped by a signal")]:
    for has_crash in [False, True]:
        with running(f"{ending} {has_crash}", LIFT.format(limit=limit)) as stage:
            stage.call("go", "1")
            due = time.monotonic() + 3
            keeper = parent_of(parent_of(stage.pid_in("lift")))
            if has_crash:
                stage.crash()
            if not limit:
                os.kill(keeper, signal.SIGTERM)
            stage.until_log("off")
            if has_crash:
                until(lambda: time.monotonic() > due)  # So the pyro would fire at once.
                stage.start()
            assert stage.state("1") == "stopping" and stage.headline().endswith("Waiting for you: 1.1 | Live: 1")

            until(lambda: time.monotonic() > due + 0.3)
            (stage.home / "lowered").touch()
            stage.until_state("1", f"{ending}, cleanup done")
            assert stage.words("log") == ["off"]
            stage.call("go", "1.1")
            stage.until_log("off", "pyro")

# A frozen keeper doesn't take up her abort. The long cleanup that follows gives no warning.
with running("frozen", LIFT.format(limit="")) as stage:
    stage.call("go", "1")
    lift = stage.pid_in("lift")
    keeper = parent_of(parent_of(lift))
    os.kill(keeper, signal.SIGSTOP)
    try:
        stage.call("abort")
        with Console(stage) as console:
            console.press("", "cue 1 may still be running")
        assert "cue 1 may still be running" in stage.call("status") and is_running(lift)
    finally:
        os.kill(keeper, signal.SIGCONT)
    stage.until_log("off")
    assert not is_running(lift) and "WARNING" not in stage.call("status")
    stage.restart()
    time.sleep(2.2)
    assert "WARNING" not in stage.call("status")
    (stage.home / "lowered").touch()
    stage.until_state("1", "aborted, cleanup done")
    assert stage.words("log") == ["off"]
