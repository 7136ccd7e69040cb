#!/usr/bin/env python3
"""Plays a show that's far longer than a real one, with a console attached that reads nothing."""
import pathlib
import socket
import subprocess

from stage import children_of, running, until

CUES = 2000
sheet = "cue 0\nrun echo 0 >> fired\n" + "".join(
    f"cue {n} Effect {n}\nafter {n - 1}\nlate 1m\nrun echo {n} >> fired\n" for n in range(1, CUES)
)

with running("long", sheet) as stage, socket.socket(socket.AF_UNIX) as frozen_console:
    frozen_console.connect(f"{stage.folder}/standby.sock")
    stage.call("go", "0")
    until(lambda: len(stage.words("fired")) == CUES, seconds=240)
    until(lambda: stage.shows(str(CUES - 1), "done"))
    assert stage.words("fired") == [str(n) for n in range(CUES)]

    # The daemon has kept no descriptor or zombie for any of them.
    until(lambda: len(list(pathlib.Path(f"/proc/{stage.daemon.pid}/fd").iterdir())) < 30)
    until(lambda: not children_of(stage.daemon.pid))

    # Once the console reads again, it hears all that it missed.
    frozen_console.settimeout(20)
    ends = 0
    with frozen_console.makefile() as updates:
        while ends < CUES:
            line = updates.readline()
            assert line, "the console was cut off"
            ends += line.count('"ended"')
    assert ends == CUES

    stage.crash()
    stage.start(output=subprocess.PIPE)  # Nobody reads it, and the list of cues overfills it.
    assert f"{CUES:,} of {CUES:,} cues fired" in stage.call("report")
