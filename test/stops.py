#!/usr/bin/env python3
"""Puts real effects on, and has later cues take them out."""
import os
import signal
import time

from stage import check, children_of, is_running, running, until

SHEET = """
guard 0s
cue 1 Rain
  run sleep 60
  cleanup echo rain-off >> log
cue 1.1 Drips
  after 1
  late 1m
  run echo drips >> log
cue 2 Fog
  run echo fog-on >> log
  stay on
  cleanup echo fog-off >> log
cue 3 Wind
  delay 5s
  late 1m
  run echo wind >> log
cue 4 Storm out
  stop 1 3
cue 5 Fog out
  stop 2
  run echo sun >> log
"""

with running("plain", SHEET) as stage:
    stage.go("1", "2")
    stage.until_state("2", "on")
    assert stage.headline() == "Standby 3 Wind | Live: 1, 2"
    stage.go("4")
    stage.until_log("fog-on", "rain-off", "drips")
    assert [stage.state(cue) for cue in "134"] == ["stopped by cue 4, cleanup done", "STANDBY", "done"]
    stage.go("5")
    until(lambda: stage.headline() == "Standby 3 Wind")
    assert sorted(stage.words("log")[3:]) == ["fog-off", "sun"] and "Notes" not in stage.call("report")

# These two wait out one countdown.
with running("called_off", SHEET) as stage, running("skipped", SHEET, has_faults=True) as skipped:
    stage.go("3", "4")
    assert stage.state("3") == "called off by cue 4" and stage.state("1") == "STANDBY"
    skipped.go("3")
    skipped.disk.fault = "full"
    skipped.call("skip", "3")
    skipped.restart()
    assert skipped.state("3") == "skipped"
    time.sleep(7)
    assert stage.words("log") == [] and skipped.words("log") == []
    began = time.monotonic()
    stage.go("3")
    stage.until_log("wind")
    assert time.monotonic() - began > 4.99

with running("on", SHEET) as stage:
    stage.go("2")
    stage.until_state("2", "on")
    assert "still running" in stage.run("again", "2", "--after-take", "1").stderr
    stage.restart()
    assert stage.state("2") == "on"
    stage.call("abort")
    stage.until_log("fog-on", "fog-off")
    stage.go("5")
    until(lambda: "Live" not in stage.headline())
    assert stage.words("log") == ["fog-on", "fog-off", "sun"]

# A keeper that's frozen finds the abort only after its sender has hung up.
for is_frozen in [False, True]:
    with running(f"no_daemon_{is_frozen}", SHEET) as stage:
        stage.go("2")
        stage.until_state("2", "on")
        [keeper] = children_of(stage.daemon.pid)
        stage.crash()
        if is_frozen:
            os.kill(keeper, signal.SIGSTOP)
        assert stage.call("abort", "--take-over") == "Told cue 2 to stop.\n"
        if is_frozen:
            os.kill(keeper, signal.SIGCONT)
        stage.until_log("fog-on", "fog-off")

with running("limit", SHEET.replace("stay on", "stay on\nlimit 1s")) as stage:
    began = time.monotonic()
    stage.go("2")
    stage.until_state("2", "stopped at its limit, cleanup done")
    assert time.monotonic() - began >= 1 and stage.words("log") == ["fog-on", "fog-off"]

with running("later_take", SHEET) as stage:
    stage.go("1", "4")
    stage.until_state("1.1", "done")
    stage.call("again", "1", "--after-take", "1")
    stage.restart()
    time.sleep(0.5)
    assert stage.state("1").startswith("running") and stage.words("log") == ["rain-off", "drips"]
    stage.call("again", "4", "--after-take", "1")
    until(lambda: "Live" not in stage.headline())
    assert stage.words("log") == ["rain-off", "drips", "rain-off"]

with running("unfinished", SHEET, has_faults=True) as stage:
    stage.go("1")
    command = stage.begin_into_hang("go", "4")
    assert stage.state("1").startswith("running")
    stage.restart()
    stage.until_log("rain-off", "drips")
    assert command.wait() == 1 and stage.state("4") == "done"

for has_crash in [False, True]:
    with running(f"refused_{has_crash}", SHEET, has_faults=True) as stage:
        stage.go("1")
        stage.disk.fault = "failing"
        assert stage.run("go", "4").returncode == 1
        stage.mend_disk(has_crash)
        time.sleep(0.5)
        assert stage.state("1").startswith("running") and stage.words("log") == []

    with running(f"held_{has_crash}", SHEET, has_faults=True) as stage:
        stage.go("1")
        command = stage.begin_into_hang("go", "4")
        stage.call("hold")
        stage.mend_disk(has_crash)
        assert command.wait() == 1 and stage.state("4") == "didn't start: held"
        stage.call("resume")
        time.sleep(0.5)
        assert stage.state("1").startswith("running") and stage.words("log") == []

with running("overtaken", SHEET.replace("echo rain-off", "sleep 2; echo rain-off")) as stage:
    stage.go("1", "4")
    time.sleep(1)
    stage.call("abort")
    stage.until_state("1", "aborted, cleanup done")
    time.sleep(0.5)
    assert stage.words("log") == ["rain-off"]

with running("bad_cleanup", SHEET.replace("echo rain-off >> log", "exit 3")) as stage:
    stage.go("1", "4")
    stage.until_state("1", "stopped by cue 4, cleanup failed with exit code 3")
    assert stage.state("1.1").startswith("WAITING")
    assert "cleanup failed with exit code 3" in stage.call("report").split("\nNotes\n")[1]

with running("uncertain", SHEET) as stage:
    stage.go("2")
    stage.until_state("2", "on")
    [keeper] = children_of(stage.daemon.pid)
    os.kill(keeper, signal.SIGKILL)
    stage.until_state("2", "UNCERTAIN")
    stage.go("5")
    stage.until_state("5", "done")
    assert stage.state("2") == "UNCERTAIN" and stage.words("log") == ["fog-on", "sun"]

with running("failed", SHEET.replace("echo fog-on >> log", "exit 1")) as stage:
    stage.go("2")
    stage.until_state("2", "failed with exit code 1")
    stage.go("5")
    until(lambda: "Live" not in stage.headline())
    assert sorted(stage.words("log")) == ["fog-off", "sun"]
    stage.call("again", "5", "--after-take", "1")
    until(lambda: "Live" not in stage.headline())
    assert stage.words("log")[2:] == ["sun"]

with running("rehearsal", SHEET, mode="rehearse") as stage:
    stage.go("2")
    stage.until_state("2", "on")
    stage.go("5")
    stage.until_state("2", "stopped by cue 5")
    assert stage.words("log") == []

assert any(row.startswith("4 ") and row.endswith(" 1, 3") for row in check(SHEET).stdout.splitlines())
for old, new, line in [
    *[("stop 1 3", stop, 19) for stop in ["stop", "stop 9", "stop 5", "stop 4", "stop 1 1"]],
    ("stop 1 3", "stop 1 3\ncleanup true", 18),
    ("cleanup echo fog-off >> log", "", 10),
]:
    result = check(SHEET.replace(old, new))
    assert result.returncode == 1 and f"checked.cues:{line}: " in result.stderr, result

# One cue takes out far more effects than a real stage has.
NAMES = [str(n) for n in range(200)]
crowd = "guard 0s\ncue first\nrun true\n" + "".join(
    f"cue {n}\nwith first\nlate 1m\nrun true\nstay on\ncleanup echo {n} >> log\n" for n in NAMES
)

with running("crowd", f"{crowd}cue last\nstop {' '.join(NAMES)}\n") as stage:
    stage.go("first")
    until(lambda: stage.call("status").count(" on\n") == len(NAMES), seconds=60)
    keepers = children_of(stage.daemon.pid)
    stage.go("last")
    until(lambda: stage.call("status").count("stopped by cue last, cleanup done") == len(NAMES), seconds=60)
    assert sorted(stage.words("log")) == sorted(NAMES)
    until(lambda: not any(is_running(keeper) for keeper in keepers))
