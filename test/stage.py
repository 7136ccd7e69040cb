"""Helpers for the scripts that run the built program with real effects."""
import contextlib
import fcntl
import os
import pathlib
import pty
import re
import select
import struct
import subprocess
import termios
import threading
import time
import zlib

from disk import Disk

PROGRAM = os.environ["PROGRAM"]


def until(condition, seconds=20):
    deadline = time.monotonic() + seconds
    while not condition():
        assert time.monotonic() < deadline, "timed out"
        time.sleep(0.01)


def is_running(pid):
    try:
        return pathlib.Path(f"/proc/{pid}/stat").read_text().rsplit(") ", 1)[1][0] != "Z"
    except (FileNotFoundError, ProcessLookupError):
        return False


def parent_of(pid):
    return int(pathlib.Path(f"/proc/{pid}/stat").read_text().rsplit(") ", 1)[1].split()[1])


def children_of(pid):
    children = []
    for entry in pathlib.Path("/proc").glob("[0-9]*"):
        with contextlib.suppress(FileNotFoundError, ProcessLookupError):
            if parent_of(entry.name) == pid:
                children.append(int(entry.name))
    return children


def check(sheet):
    pathlib.Path("checked.cues").write_text(sheet)
    return subprocess.run([PROGRAM, "check", "checked.cues"], capture_output=True, text=True)


def skipped(rows):
    """The cues that these rows of `status` or of the report show as skipped."""
    return [row.split()[0] for row in rows if row.endswith(" skipped")]


class Stage:
    """A sheet in a folder of its own, where its effects also run."""

    def __init__(self, name, sheet, has_faults, mode, options):
        self.home = pathlib.Path(name)
        self.home.mkdir()
        (self.home / "show.cues").write_text(sheet)
        self.folder = f"{name}/night"
        self.disk = Disk(self.folder) if has_faults else None
        self.mode = mode
        self.options = options
        self.daemon = None

    def start(self, output=subprocess.DEVNULL, is_ready=None):
        command = [PROGRAM, self.mode, self.folder, self.home / "show.cues", *self.options]
        with self.disk.attaching() if self.disk else contextlib.nullcontext() as attach:
            self.daemon = subprocess.Popen(command, stdout=output, preexec_fn=attach)
        until(is_ready or (lambda: self.run("status").returncode == 0))

    def crash(self):
        self.daemon.kill()
        self.daemon.wait()

    def restart(self):
        """Kills the daemon, and starts another on a good disk."""
        self.crash()
        if self.disk:
            self.disk.recover()
        self.start()

    def mend_disk(self, has_crash):
        if has_crash:
            self.restart()
        else:
            self.disk.recover()

    def remove_reminders(self):
        boot_id = pathlib.Path("/proc/sys/kernel/random/boot_id").read_text().strip()
        key = zlib.crc32(f"{boot_id} {os.path.realpath(self.folder)}".encode())
        for reminder in pathlib.Path("/dev/shm").glob(f"standby-{key:08x}-*"):
            reminder.unlink()

    def run(self, command, *operands):
        return subprocess.run([PROGRAM, command, self.folder, *operands], capture_output=True, text=True)

    def call(self, command, *operands):
        result = self.run(command, *operands)
        assert result.returncode == 0, result.stderr
        return result.stdout

    def begin(self, command, *operands):
        """Starts a command, and doesn't wait for it."""
        words = [PROGRAM, command, self.folder, *operands]
        return subprocess.Popen(words, stdout=subprocess.DEVNULL, stderr=subprocess.PIPE, text=True)

    def go(self, *cues):
        for cue in cues:
            self.call("go", cue)

    def begin_into_hang(self, command, cue, fault="hung sync"):
        """Starts a command, and waits until the disk has hung on it."""
        self.disk.fault = fault
        process = self.begin(command, cue)
        until(lambda: self.disk.hung)
        return process

    def shows(self, cue, state):
        rows = self.call("status").splitlines()[4:]
        return any(row.startswith(f"{cue} ") and state in row for row in rows)

    def state(self, cue):
        headings, *rows = self.call("status").splitlines()[3:]
        return next(row[headings.index("State"):] for row in rows if row.startswith(f"{cue} "))

    def headline(self):
        return self.call("status").splitlines()[1]

    def shown_skipped(self):
        return skipped(self.call("status").splitlines())

    def report_section(self, title):
        return self.call("report").partition(f"\n{title}\n")[2].split("\n\n")[0].splitlines()

    def notes(self):
        """The report's notes, without their times."""
        return [line.split(None, 1)[1] for line in self.report_section("Notes")]

    def until_state(self, cue, state):
        until(lambda: self.state(cue) == state)

    def until_log(self, *words):
        until(lambda: self.words("log") == list(words))

    def words(self, name):
        path = self.home / name
        return path.read_text().split() if path.exists() else []

    def has_keeper_file(self, name):
        return any(self.home.glob(f"night/takes/*/{name}"))

    def pid_in(self, name):
        until(lambda: self.words(name))
        return int(self.words(name)[0])


class Console:
    """A console on a terminal of 80 columns."""

    def __init__(self, stage, *options):
        self.terminal, theirs = pty.openpty()
        fcntl.ioctl(theirs, termios.TIOCSWINSZ, struct.pack("HHHH", 24, 80, 0, 0))
        self.process = subprocess.Popen(
            [PROGRAM, "console", stage.folder, *options],
            stdin=theirs,
            stdout=theirs,
            env={**os.environ, "TERM": "xterm"},
        )
        os.close(theirs)

    def __enter__(self):
        return self

    def __exit__(self, *_):
        self.process.kill()
        self.process.wait()
        os.close(self.terminal)

    def press(self, keys, expected):
        """Only what has changed is drawn, so `expected` has to be new to the screen.
        A space may be drawn as a move of the cursor. Returns the words that were drawn."""
        os.write(self.terminal, keys.encode())
        drawn = b""
        while expected.encode() not in (words := re.sub(rb"(\x1b\[[0-9;?]*[A-Za-z]| )+", b" ", drawn)):
            assert select.select([self.terminal], [], [], 20)[0], drawn
            drawn += os.read(self.terminal, 65536)
        return words

    def await_control(self):
        return self.press("", "ONTROL")  # The C is there already, from WATCHING.

    @contextlib.contextmanager
    def holding(self, key, interval):
        released = threading.Event()

        def repeat():
            while not released.wait(interval):
                os.write(self.terminal, key.encode())
                while select.select([self.terminal], [], [], 0)[0]:
                    os.read(self.terminal, 65536)

        thread = threading.Thread(target=repeat)
        thread.start()
        try:
            yield
        finally:
            released.set()
            thread.join()


@contextlib.contextmanager
def running(name, sheet, has_faults=False, mode="serve", options=()):
    stage = Stage(name, sheet, has_faults, mode, options)
    try:
        stage.start()
        yield stage
    finally:
        if stage.disk:
            stage.disk.recover()
        stage.run("abort", "--take-over")
        stage.crash()
        stage.remove_reminders()
