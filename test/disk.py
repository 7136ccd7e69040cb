"""Makes a real program's disk hang or fail. A seccomp filter stops each of its writes and syncs,
and a thread here says what becomes of those in one folder."""
import contextlib
import ctypes
import errno
import fcntl
import os
import platform
import select
import socket
import struct
import threading

# The numbers of seccomp, of write and pwrite64, of fsync and fdatasync, and of bind.
SECCOMP, WRITES, SYNCS, BIND = {
    "x86_64": (317, (1, 18), (74, 75), 49),
    "aarch64": (277, (64, 68), (82, 83), 200),
}[platform.machine()]

# These come from linux/seccomp.h, linux/filter.h and linux/prctl.h.
RECEIVE, SEND = 0xC0502100, 0xC0182101
LOAD, JUMP_IF_EQUAL, RETURN = 0x20, 0x15, 0x06
ALLOW, NOTIFY = 0x7FFF0000, 0x7FC00000
NO_NEW_PRIVS, SET_FILTER, NEW_LISTENER, CONTINUE = 38, 1, 8, 1

# Which calls each fault affects, and the error that they get, or None if they hang.
FAULTS = {
    "hung sync": (SYNCS, None),
    "hung write": (WRITES, None),
    "failing": (SYNCS, errno.EIO),
    "hung bind": ((BIND,), None),
    "full": (WRITES, errno.ENOSPC),
}

libc = ctypes.CDLL(None, use_errno=True)


def install_filter():
    calls = (*WRITES, *SYNCS, BIND)
    steps = [(LOAD, 0, 0, 0)]
    steps += [(JUMP_IF_EQUAL, len(calls) - at, 0, call) for at, call in enumerate(calls)]
    steps += [(RETURN, 0, 0, ALLOW), (RETURN, 0, 0, NOTIFY)]
    code = ctypes.create_string_buffer(b"".join(struct.pack("HBBI", *step) for step in steps))
    libc.prctl(NO_NEW_PRIVS, 1, 0, 0, 0)
    return libc.syscall(SECCOMP, SET_FILTER, NEW_LISTENER, struct.pack("HP", len(steps), ctypes.addressof(code)))


class Disk:
    def __init__(self, folder):
        self.folder = os.path.realpath(folder)
        self.fault = None
        self.hung = []
        self.lock = threading.Lock()

    @contextlib.contextmanager
    def attaching(self):
        """Gives a `preexec_fn` that puts a process, and all that it starts, on this disk."""
        ours, theirs = socket.socketpair()
        with ours, theirs:
            yield lambda: socket.send_fds(theirs, [b"."], [install_filter()])
            listener = socket.recv_fds(ours, 1, 1)[1][0]
        threading.Thread(target=self.serve, args=[listener], daemon=True).start()

    def recover(self):
        with self.lock:
            self.fault = None
            while self.hung:
                self.answer(*self.hung.pop())

    def serve(self, listener):
        poll = select.poll()
        poll.register(listener, select.POLLIN)
        while not poll.poll()[0][1] & select.POLLHUP:
            notice = bytearray(80)
            with contextlib.suppress(FileNotFoundError):  # The caller was killed or interrupted.
                fcntl.ioctl(listener, RECEIVE, notice)
                self.decide(listener, *struct.unpack_from("=QI4xi12xQ", notice))

    def decide(self, listener, notice_id, pid, call, fd):
        path = ""
        with contextlib.suppress(OSError):
            path = os.readlink(f"/proc/{pid}/fd/{fd}")
        with self.lock:
            calls, error = FAULTS.get(self.fault, ((), None))
            if call not in calls or not (call == BIND or path.startswith(self.folder)):
                self.answer(listener, notice_id)
            elif error:
                self.answer(listener, notice_id, error)
            else:
                self.hung.append((listener, notice_id))

    @staticmethod
    def answer(listener, notice_id, error=0):
        with contextlib.suppress(FileNotFoundError):
            fcntl.ioctl(listener, SEND, struct.pack("QqiI", notice_id, 0, -error, 0 if error else CONTINUE))
