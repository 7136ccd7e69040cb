#!/usr/bin/env python3
"""Moves the real program's standby about, and has it run a failed cleanup again."""
import time

from stage import Console, running, skipped, until

SHEET = """
guard 0s
cue 1 Fog
  run echo fog-on >> log
  stay on
  cleanup echo fog-off >> log
cue 1.1 Wind
  with 1
  delay 3s
  run echo wind >> log
cue 2 Thunder
  run echo thunder >> log
cue 2.1 Lightning
  with 2
  delay 1s
  run echo flash >> log
cue 3 Fog out
  stop 1
cue 4 Bell
  run echo bell >> log
cue 5 Dawn
  delay 5s
  run echo dawn >> log
"""

with running("forward", SHEET) as stage:
    stage.call("go", "1")
    stage.call("jump", "4")
    assert stage.headline() == "Standby 4 Bell | Live: 1" and stage.shown_skipped() == ["2", "2.1", "3"]
    stage.until_log("fog-on", "wind")
    assert stage.state("1") == "on" and stage.notes() == ["Jumped to 4 Bell"]
    assert skipped(stage.report_section("Not fired")) == ["2", "2.1", "3"]

with running("back", SHEET) as stage:
    stage.call("jump", "5")
    stage.call("jump", "2")
    assert stage.headline() == "Standby 2 Thunder" and stage.shown_skipped() == ["1", "1.1"]
    assert stage.words("log") == []
    stage.call("go", "2")
    stage.until_log("thunder", "flash")
    assert stage.state("3") == "STANDBY"

with running("rehearsal", SHEET, mode="rehearse", options=["--from", "5"]) as stage:
    stage.call("jump", "2")
    stage.call("go", "2")
    until(lambda: [stage.state(cue) for cue in ["2", "2.1", "3"]] == ["done", "done", "STANDBY"])
    assert stage.words("log") == []

with running("fired", SHEET) as stage:
    stage.call("jump", "4")
    stage.call("go", "4")
    stage.call("jump", "2")
    stage.until_state("4", "done")
    stage.call("go", "2")
    stage.call("go", "3")
    assert stage.state("5") == "STANDBY" and stage.words("log").count("bell") == 1

with running("refused", SHEET) as stage:
    stage.call("go", "4")
    stage.call("go", "5")
    for cue, why in [("5", "counting down"), ("9", "no such cue"), ("2.1", "follow-on"), ("4", "already fired")]:
        result = stage.run("jump", cue)
        assert result.returncode == 1 and why in result.stderr, result
    stage.call("jump", "1")
    assert stage.state("1") == "STANDBY" and stage.shown_skipped() == [] and stage.notes() == []

for fault in ["full", "failing"]:
    with running(fault, SHEET, has_faults=True) as stage:
        stage.call("hold")
        stage.call("jump", "4")
        assert stage.headline() == "ON HOLD | Standby 4 Bell"
        stage.disk.fault = fault
        stage.call("jump", "2")
        stage.restart()
        assert stage.headline() == "ON HOLD | Standby 2 Thunder"
        assert [note for note in stage.notes() if "Jumped" in note] == ["Jumped to 4 Bell", "Jumped to 2 Thunder"]

TO_BELL = "\x1b[B" * 5

with running("console", SHEET) as stage, Console(stage) as console:
    assert b"j jump" in console.await_control()
    until(lambda: "took control" in stage.call("report"))
    console.press(f"{TO_BELL}j", "Jump to 4 Bell?")
    console.press("n", "")
    with Console(stage, "--watch") as watcher:
        watcher.press("", "WATCHING")
        watcher.press(f"{TO_BELL}jy", "only watching")
    assert "has control" in stage.run("jump", "4").stderr and stage.state("1") == "STANDBY"
    console.press("jy ", "")
    stage.until_state("4", "done")
    assert stage.words("log") == ["bell"]

with running("retry", SHEET.replace("echo fog-off >> log", "echo try >> log; test -e mended")) as stage:
    stage.call("go", "1")
    stage.until_state("1", "on")
    stage.call("go", "3")
    stage.until_state("1", "stopped by cue 3, cleanup failed with exit code 1")
    stage.call("abort")
    stage.call("again", "3", "--after-take", "1")
    assert "Live" not in stage.headline() and stage.words("log").count("try") == 1
    (stage.home / "mended").touch()
    for _ in range(2):
        stage.call("abort", "1")
        stage.until_state("1", "aborted, cleanup done")
        assert stage.words("log").count("try") == 2 and stage.words("log").count("fog-on") == 1

# Each jump moves far more cues than a real show has, half of them in one chain.
CUES = 10_000
long_sheet = "cue 0\nrun true\n" + "".join(
    f"cue {n}\nrun true\n" + (f"after {n - 1}\n" if n < CUES // 2 else "") for n in range(1, CUES + 1)
)

with running("long", long_sheet) as stage:
    began = time.monotonic()
    stage.call("jump", str(CUES))
    assert len(stage.shown_skipped()) == CUES
    stage.call("jump", "0")
    assert stage.shown_skipped() == [] and len(stage.notes()) == 2
    assert time.monotonic() - began < 10
