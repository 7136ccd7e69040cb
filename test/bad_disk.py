#!/usr/bin/env python3
"""Aborts and holds the real program while its disk hangs or fails."""
import contextlib
import os
import signal
import socket
import time

from stage import is_running, parent_of, running, until

SHEET = """
guard 0s
cue 1 Fog
  run echo $$ > fog; exec sleep 60
  cleanup echo off >> log
cue 2 Bell
  run echo bell >> log
cue 3 Pyro
  with 2
  delay 3s
  late 1m
  run echo pyro >> log
"""


def abort_fog_promptly(stage):
    fog = stage.pid_in("fog")
    began = time.monotonic()
    stage.call("abort")
    until(lambda: not is_running(fog))
    assert time.monotonic() - began < 1
    until(lambda: stage.words("log") == ["off"] and stage.shows("1", "aborted, cleanup done"))


for fault in ["hung sync", "hung write"]:
    # It's the abort's own write that hangs.
    with running(f"{fault} of abort", SHEET, has_faults=True) as stage:
        stage.call("go", "1")
        stage.disk.fault = fault
        abort_fog_promptly(stage)
        until(lambda: "WARNING" in stage.call("status"), seconds=2)
        stage.disk.recover()
        until(lambda: "WARNING" not in stage.call("status"))
        until(lambda: "Fog: aborted, cleanup done" in stage.call("report"))
        assert stage.call("report").count("Aborted everything") == 1

    # It's a firing's, and the disk is back while that could still start.
    with running(f"{fault} of firing", SHEET, has_faults=True) as stage:
        stage.call("go", "1")
        stage.pid_in("fog")
        go = stage.begin_into_hang("go", "2", fault)
        abort_fog_promptly(stage)
        stage.disk.recover()
        assert go.wait() == 1
        assert stage.shows("2", "didn't start") and stage.shows("3", "aborted before it fired")
        assert stage.words("log") == ["off"]
        stage.call("again", "2", "--after-take", "1")
        stage.until_log("off", "bell", "pyro")

    # It's the first write of a daemon that has restarted.
    with running(f"{fault} of restart", SHEET, has_faults=True) as stage:
        stage.call("go", "1")
        stage.crash()
        stage.disk.fault = fault
        stage.start()
        abort_fog_promptly(stage)

# A console that connects just before a restart's write ends isn't kept waiting.
with running("prompt", SHEET, has_faults=True) as stage, socket.socket(socket.AF_UNIX) as console:
    stage.crash()
    stage.disk.fault = "hung sync"
    stage.start(is_ready=lambda: stage.disk.hung)
    console.connect(f"{stage.folder}/standby.sock")
    time.sleep(0.02)
    stage.disk.recover()
    console.settimeout(0.8)
    assert console.recv(1)

# An effect's output goes to the same disk, and so does its cleanup's.
CHATTY = """
cue 1 Fog
  run echo $$ > fog; until [ -e talk ]; do sleep 0.01; done; echo hiss; exec sleep 60
  cleanup echo venting; echo off >> log
"""

with running("chatty", CHATTY, has_faults=True) as stage:
    stage.call("go", "1")
    stage.disk.fault = "hung write"
    (stage.home / "talk").touch()
    until(lambda: stage.disk.hung)
    abort_fog_promptly(stage)
    stage.disk.recover()
    until(lambda: stage.words("night/takes/1-1.log") == ["hiss", "venting"])

# The cleanup of an uncertain cue needs a new socket on the disk, and the fog doesn't wait for that.
with running("doubtful", SHEET + "cue 4\nrun echo $$ > haze; exec sleep 60\ncleanup true", has_faults=True) as stage:
    stage.call("go", "1")
    stage.call("go", "4")
    fog = stage.pid_in("fog")
    os.kill(parent_of(parent_of(stage.pid_in("haze"))), signal.SIGKILL)  # That's its keeper.
    until(lambda: stage.shows("4", "UNCERTAIN"))
    stage.disk.fault = "hung bind"
    abort = stage.begin("abort")
    until(lambda: stage.disk.hung and not is_running(fog), seconds=1)
    stage.disk.recover()
    assert abort.wait() == 0

# The daemon dies before the journal has her abort or hold. All of these wait out one countdown.
with contextlib.ExitStack() as stack:
    stages = {}
    for fault in ["hung sync", "hung write", "failing", "full"]:
        for stop in ["abort", "hold"]:
            stage = stack.enter_context(running(f"{stop} lost to {fault}", SHEET, has_faults=True))
            stage.call("go", "2")
            until(lambda: stage.shows("2", "done"))
            stage.disk.fault = fault
            stage.call(stop)
            stage.restart()
            stages[stage] = stop

    # With no abort, it's the allowance that decides.
    untouched = stack.enter_context(running("untouched", SHEET))
    untouched.call("go", "2")
    until(lambda: untouched.shows("2", "done"))
    untouched.crash()
    time.sleep(4)
    untouched.start()
    untouched.until_log("bell", "pyro")

    for stage, stop in stages.items():
        assert stage.words("log") == ["bell"], stage.home
        assert stage.call("report").count("Held" if stop == "hold" else "Aborted everything") == 1
        stage.call(*(["resume"] if stop == "hold" else ["go", "3"]))
    until(lambda: all(stage.words("log") == ["bell", "pyro"] for stage in stages))
