"""Helpers for the scripts that run the built program with real effects."""
import contextlib
import os
import pathlib
import subprocess
import time
import zlib

from disk import Disk

PROGRAM = os.environ["PROGRAM"]


def until(condition, seconds=20):
    deadline = time.monotonic() + seconds
    while not condition():
        assert time.monotonic() < deadline, "timed out"
        time.sleep(0.01)


def is_running(pid):
    try:
        return pathlib.Path(f"/proc/{pid}/stat").read_text().rsplit(") ", 1)[1][0] != "Z"
    except (FileNotFoundError, ProcessLookupError):
        return False


def parent_of(pid):
    return int(pathlib.Path(f"/proc/{pid}/stat").read_text().rsplit(") ", 1)[1].split()[1])


def children_of(pid):
    children = []
    for entry in pathlib.Path("/proc").glob("[0-9]*"):
        with contextlib.suppress(FileNotFoundError, ProcessLookupError):
            if parent_of(entry.name) == pid:
                children.append(int(entry.name))
    return children


class Stage:
    """A sheet in a folder of its own, where its effects also run."""

    def __init__(self, name, sheet, has_faults, mode, options):
        self.home = pathlib.Path(name)
        self.home.mkdir()
        (self.home / "show.cues").write_text(sheet)
        self.folder = f"{name}/night"
        self.disk = Disk(self.folder) if has_faults else None
        self.mode = mode
        self.options = options
        self.daemon = None

    def start(self, output=subprocess.DEVNULL, is_ready=None):
        command = [PROGRAM, self.mode, self.folder, self.home / "show.cues", *self.options]
        with self.disk.attaching() if self.disk else contextlib.nullcontext() as attach:
            self.daemon = subprocess.Popen(command, stdout=output, preexec_fn=attach)
        until(is_ready or (lambda: self.run("status").returncode == 0))

    def crash(self):
        self.daemon.kill()
        self.daemon.wait()

    def remove_reminders(self):
        boot_id = pathlib.Path("/proc/sys/kernel/random/boot_id").read_text().strip()
        key = zlib.crc32(f"{boot_id} {os.path.realpath(self.folder)}".encode())
        for reminder in pathlib.Path("/dev/shm").glob(f"standby-{key:08x}-*"):
            reminder.unlink()

    def run(self, command, *operands):
        return subprocess.run([PROGRAM, command, self.folder, *operands], capture_output=True, text=True)

    def call(self, command, *operands):
        result = self.run(command, *operands)
        assert result.returncode == 0, result.stderr
        return result.stdout

    def shows(self, cue, state):
        rows = self.call("status").splitlines()[4:]
        return any(row.startswith(f"{cue} ") and state in row for row in rows)

    def state(self, cue):
        headings, *rows = self.call("status").splitlines()[3:]
        return next(row[headings.index("State"):] for row in rows if row.startswith(f"{cue} "))

    def headline(self):
        return self.call("status").splitlines()[1]

    def words(self, name):
        path = self.home / name
        return path.read_text().split() if path.exists() else []

    def has_keeper_file(self, name):
        return any(self.home.glob(f"night/takes/*/{name}"))

    def pid_in(self, name):
        until(lambda: self.words(name))
        return int(self.words(name)[0])


@contextlib.contextmanager
def running(name, sheet, has_faults=False, mode="serve", options=()):
    stage = Stage(name, sheet, has_faults, mode, options)
    try:
        stage.start()
        yield stage
    finally:
        if stage.disk:
            stage.disk.recover()
        stage.run("abort", "--take-over")
        stage.crash()
        stage.remove_reminders()
