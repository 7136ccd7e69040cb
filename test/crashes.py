#!/usr/bin/env python3
"""Kills the real daemon, and checks what the next one makes of it."""
import os
import random
import shutil
import signal
import subprocess
import time

from stage import PROGRAM, is_running, parent_of, running, until

with running("sorted", """
guard 0s
cue running
  run echo $$ > running; sleep 50
  cleanup echo running >> cleaned
cue finished
  run echo $$ > finished; timeout 50 sh -c 'until [ -e down ]; do sleep 0.01; done'
cue patient
  after finished
  late 1m
  run echo patient >> fired
cue prompt
  after finished
  late 100ms
  run echo prompt >> fired
cue lost
  run echo $$ > lost; sleep 50
  cleanup echo lost >> cleaned
""") as stage:
    for name in ["running", "finished", "lost"]:
        stage.call("go", name)
    survivor, _, victim = [stage.pid_in(name) for name in ["running", "finished", "lost"]]
    stage.crash()
    os.kill(parent_of(parent_of(victim)), signal.SIGKILL)  # That's its keeper.
    (stage.home / "down").touch()
    until(lambda: stage.has_keeper_file("finished-1.end") and not is_running(victim))
    time.sleep(0.3)

    stage.start()
    until(lambda: stage.shows("patient", "done"))
    assert stage.shows("running", " running ") and is_running(survivor)
    assert stage.shows("finished", "done") and stage.shows("lost", "UNCERTAIN")
    assert stage.shows("prompt", "WAITING: overdue") and stage.words("fired") == ["patient"]

    stage.call("abort")
    until(lambda: sorted(stage.words("cleaned")) == ["lost", "running"])
    assert not is_running(survivor)

# Each cue is called three times at once while the daemon is killed at a random moment.
CUES = 60
sheet = "guard 0s\n" + "".join(
    f"cue {n}\nrun echo {n} >> fired\ncue {n}.1\nwith {n}\nlate 1m\nrun echo {n}.1 >> fired\n"
    for n in range(CUES)
)

with running("random", sheet) as stage:
    for n in range(CUES):
        command = [PROGRAM, "go", stage.folder, str(n)]
        presses = [subprocess.Popen(command, stdout=subprocess.DEVNULL, stderr=subprocess.DEVNULL) for _ in range(3)]
        time.sleep(random.random() * 0.008)
        stage.crash()
        assert [press.wait() for press in presses].count(0) <= 1
        stage.start()
        stage.run("go", str(n))

    until(lambda: not any(word in stage.call("status") for word in ["running", "fires in"]))
    fired = stage.words("fired")
    assert len(fired) == len(set(fired)), "a cue fired twice"
    for row in stage.call("status").splitlines()[4:]:
        if row.split()[0] in fired:
            assert row.endswith("done"), row
        else:
            assert "UNCERTAIN" in row or "WAITING" in row, row
    print(f"{len(fired)} of {2 * CUES} cues fired, and the rest are waiting")

FOG = """
guard 0s
cue 1 Fog
  run echo $$ > fog; exec sleep 60
  cleanup echo off >> log
cue 2 Bell
  run echo bell >> log
cue 3 Pyro
  with 2
  delay 3s
  late 1m
  run echo pyro >> log
"""

# With no daemon, a takeover aborts the effects itself, and needs no journal for that.
with running("no_daemon", FOG) as stage:
    stage.call("go", "1")
    stage.call("go", "2")
    until(lambda: stage.shows("2", "done") and not stage.has_keeper_file("2-1.sock"))
    fog = stage.pid_in("fog")
    stage.crash()
    journal = stage.home / "night/standby.journal"
    sound = journal.read_bytes()
    journal.write_bytes(b"x" + sound[1:])
    assert stage.run("serve").returncode == 1
    assert stage.run("abort").returncode == 1 and is_running(fog)

    assert stage.call("abort", "--take-over") == "Told cue 1 to stop.\n"
    until(lambda: not stage.has_keeper_file("1-1.sock"))
    assert "nothing was running" in stage.call("abort", "--take-over")
    assert not is_running(fog) and stage.words("log") == ["bell", "off"]

    journal.write_bytes(sound)
    stage.start()
    assert stage.shows("1", "aborted, cleanup done") and stage.shows("3", "aborted before it fired")

LIFT = """
cue 1 Lift
  run echo $$ >> lifts; exec sleep 60
  cleanup echo off >> log
cue 1.1 Pyro
  after 1
  late 5s
  run echo pyro >> log
"""

# She starts over at the same path, and then an effect of the last performance ends.
for is_moved in [False, True]:
    with running(f"over_{is_moved}", LIFT) as stage:
        stage.call("go", "1")
        old_lift = stage.pid_in("lifts")
        old_keeper = parent_of(parent_of(old_lift))
        stage.crash()
        if is_moved:
            os.rename(stage.folder, stage.home / "aside")
        else:
            until((stage.home / "night/takes/1-1.log").exists)
            shutil.rmtree(stage.folder)
        stage.start()
        if not is_moved:
            stage.call("go", "1")
        os.kill(old_lift, signal.SIGTERM)
        until(lambda: not is_running(old_keeper))
        stage.restart()
        if is_moved:
            assert stage.state("1") == "STANDBY"
        else:
            assert stage.state("1").startswith("running")
            stage.call("abort")
            stage.until_state("1", "aborted, cleanup done")
            assert stage.words("log") == ["off"]

# The longest folder and the longest cue still leave room for a cleanup's socket.
NAME = "n" * 16
with running("f" * (56 - len("/night")), f"cue {NAME}\nrun false\ncleanup echo try >> log; false") as stage:
    stage.call("go", NAME)
    for _ in range(2):
        until(lambda: "failed" in stage.state(NAME))
        stage.call("abort", NAME)
    stage.until_log("try", "try")

# One byte more is refused before anything is made.
with open("long.cues", "w") as file:
    file.write("cue 1\nrun true")
result = subprocess.run([PROGRAM, "serve", "g" * 57, "long.cues"], capture_output=True, text=True)
assert result.returncode == 1 and not os.path.exists("g" * 57)
assert "a folder with such a long name has to be given by its absolute path" in result.stderr

# The first cleanup shares its effect's log, and a retry has its own.
NAME = "act2.sc1.thunder"
with running("h" * (56 - len("/night")), f"cue {NAME}\nrun true\nstay on\ncleanup echo try; test -e ok") as stage:
    stage.call("go", NAME)
    stage.until_state(NAME, "on")
    stage.call("abort")
    stage.until_state(NAME, "aborted, cleanup failed with exit code 1")
    (stage.home / "ok").touch()
    stage.call("abort", NAME)
    stage.until_state(NAME, "aborted, cleanup done")
    logs = {log.name for log in stage.home.glob("night/takes/*.log")}
    assert logs == {f"{NAME}-1.log", f"{NAME}-1-cleanup-1.log"}
