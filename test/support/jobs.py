"""Starts jobs of real processes, and the tool on them."""
import contextlib
import ctypes
import os
import pathlib
import re
import subprocess
import time
from subprocess import PIPE

from .harness import PROGRAM

MIB = 1 << 20


@contextlib.contextmanager
def job(*ranks, files=(), program="./simulation", **more):
    with contextlib.ExitStack() as stack:
        processes = []
        for arrays in ranks:
            process = subprocess.Popen([program, *arrays.split()], stdin=PIPE, stdout=PIPE, pass_fds=files, **more)
            processes.append(stack.enter_context(process))
            assert process.stdout.readline() == b"ready\n"
        yield processes


@contextlib.contextmanager
def segment(mib):
    """It's marked for removal at once, so it goes when the last process that has it does."""
    libc = ctypes.CDLL(None)
    libc.shmat.restype = ctypes.c_void_p
    number = libc.shmget(0, ctypes.c_size_t(mib * MIB), 0o600)
    assert number >= 0
    address = libc.shmat(number, None, 0)
    libc.shmctl(number, 0, None)
    yield number
    libc.shmdt(ctypes.c_void_p(address))


def start(processes, options, tracer=(), stdout=PIPE, **more):
    pids = [str(process.pid) for process in processes]
    return subprocess.Popen([*tracer, PROGRAM, "watch", *pids, *options.split()], stdout=stdout, text=True, **more)


def start_sampling(process, options, tracer=()):
    """Returns after the baseline's scan, which is when the tool locks the process."""
    tool = start([process], options, tracer)
    markers = f"/proc/{process.pid}/clear_refs"
    while not re.search(rf"WRITE +{tool.pid} \S+:{os.stat(markers).st_ino} ", pathlib.Path("/proc/locks").read_text()):
        assert tool.poll() is None
        time.sleep(0.01)
    return tool


def process_rows(report):
    return [re.split(" {2,}", line.strip()) for line in re.search(r"^Process .*\n((?:.+\n)*)", report, re.M)[1].splitlines()]


def is_about(size, mib, processes=1):
    """Each process has a stack and its libraries' data too."""
    return size.endswith(" MiB") and mib <= float(size.split()[0]) < mib + 0.5 * processes
