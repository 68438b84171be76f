#!/usr/bin/env python3
"""Runs the built tool on real processes that write-protect their own memory."""
import ctypes
import re
import subprocess
from subprocess import DEVNULL

from support.harness import SELF_TEST_DENIED, build, can_trace, find_markers, report_of, skip
from support.jobs import is_about, job, start

OPTIONS = "--every 500ms --for 500ms --disk-speed 8MB --failure-every 1d"


def hide_where_pages_are():
    """Without CAP_SYS_ADMIN, pagemap shows root just what it shows an ordinary user."""
    PR_CAPBSET_DROP, CAP_SYS_ADMIN = 24, 21
    ctypes.CDLL(None).prctl(PR_CAPBSET_DROP, ctypes.c_ulong(CAP_SYS_ADMIN))


def leaves_out_untouched_space(tracer=(), exit_code=0):
    for arguments in ["async private", "unpopulated private", "async shared"]:
        for setup in [None, hide_where_pages_are]:
            with job(arguments, program="./protector", preexec_fn=setup) as processes:
                for option in ["", "--skip-zeros"]:
                    report = report_of(start(processes, f"{option} {OPTIONS}", tracer, preexec_fn=setup), exit_code)
                    assert is_about(re.search(r"^full +20 min +(\S+ \S+) .* 2\.5 h$", report, re.M)[1], 64)
                    assert bool(re.search(r"Up to (0 B|\S+ KiB) of zeros", report)) == bool(option)


build("protector")
if subprocess.run(["./protector", "async", "private"], stdin=DEVNULL).returncode == 77:
    skip("this kernel can't write-protect untouched space")
if can_trace():
    leaves_out_untouched_space(SELF_TEST_DENIED, exit_code=3)
find_markers()
leaves_out_untouched_space()
