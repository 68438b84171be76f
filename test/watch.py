#!/usr/bin/env python3
"""Runs the built tool on a real process whose writes are known."""
import contextlib
import os
import pathlib
import re
import shutil
import signal
import subprocess
import sys
import time
from subprocess import PIPE

PROGRAM = os.environ["PROGRAM"]
SUPPORT = pathlib.Path(__file__).resolve().parent / "support"


def find_markers():
    """Uses the kernel's own markers if they work, and otherwise the stand-in."""
    if subprocess.run([PROGRAM, "self-test"]).returncode == 0:
        return
    subprocess.run(["cc", "-O2", "-shared", "-fPIC", "-o", "markers.so", SUPPORT / "stand_in_markers.c"], check=True)
    os.environ["LD_PRELOAD"] = os.path.abspath("markers.so")
    code = subprocess.run([PROGRAM, "self-test"]).returncode
    if code == 77:
        pathlib.Path(os.environ["SKIP_FILE"]).write_text("this kernel can't track writes in either way")
        sys.exit(0)
    assert code == 0, code


@contextlib.contextmanager
def workload(stable_mib=64, reserved_gib=1):
    with subprocess.Popen(["./workload", str(stable_mib), str(reserved_gib)], stdin=PIPE, stdout=PIPE, bufsize=0) as process:
        process.hot, process.stable, process.late = process.stdout.readline().decode().split()
        yield process


def command(process, options):
    return [PROGRAM, "watch", str(process.pid), *options.split()]


def start_watch(process, options):
    """Returns once the baseline has been taken, which is when the tool takes its lock."""
    tool = subprocess.Popen(command(process, options), stdout=PIPE, text=True)
    while not re.search(rf"WRITE +{tool.pid} ", pathlib.Path("/proc/locks").read_text()):
        assert tool.poll() is None
        time.sleep(0.01)
    return tool


def report_of(tool):
    report = tool.communicate(timeout=60)[0]
    print(report)
    assert tool.returncode == 0, tool.returncode
    return report


def regions(report, title):
    return re.search(rf"^{title}:.*\n((?: .*\n)*)", report, re.M)[1]


def finds_each_array():
    with workload(stable_mib=2048) as process:
        tool = start_watch(process, "--every 1s --for 6s --disk-speed 10MB --failure-every 1d")
        process.stdin.write(b"n")
        report = report_of(tool)
    assert f"16.0 MiB  {process.hot}" in regions(report, "Constantly rewritten")
    assert f"4.0 MiB  {process.late}" in regions(report, "Sometimes rewritten")
    assert f"2.0 GiB  {process.stable}" in regions(report, "Stable")
    assert "Recommended: " in report

    # The whole watch changed what's constantly rewritten, once, and the late array.
    constant = float(re.search(r"Constantly rewritten: (\S+) MiB", report)[1])
    whole = float(re.findall(r" s +(\S+) MiB +\S+%", report)[-1])
    assert abs(whole - constant - 4) < 0.15, (whole, constant)


def skips_reserved_address_space():
    with workload(reserved_gib=32 << 10) as process:
        report = report_of(start_watch(process, "--every 1s --for 2s"))
    assert "in 2 samples" in report
    assert 88 <= float(re.search(r"at most (\S+) MiB", report)[1]) < 93  # Huge pages may add a little.


def stops_when_the_program_does():
    for end in [lambda process: process.stdin.close(), lambda process: process.stdin.write(b"x")]:
        with workload() as process:
            tool = start_watch(process, "--every 50ms --for 50s")
            time.sleep(1.5)
            end(process)
            assert "The process ended, or started another program" in report_of(tool)


def refuses_a_second_run_and_reports_at_ctrl_c():
    with workload() as process:
        tool = start_watch(process, "--every 50ms --for 50s")
        second = subprocess.run(command(process, "--for 10s"), capture_output=True, text=True)
        assert second.returncode == 1 and "already watching" in second.stderr, second
        time.sleep(1.5)
        tool.send_signal(signal.SIGINT)
        assert "The watch was interrupted" in report_of(tool)
        assert process.poll() is None


def warns_of_samples_that_are_too_short():
    with workload() as process:
        assert "Raise --every" in report_of(start_watch(process, "--every 1ms --for 2s"))


def reads_no_contents_and_sends_no_signal():
    if not shutil.which("strace"):
        pathlib.Path(os.environ["SKIP_FILE"]).write_text("checking the system calls needs strace")
        return
    with workload() as process:
        subprocess.run(["strace", "-f", "-y", "-o", "calls", *command(process, "--every 100ms --for 300ms")], check=True)
    calls = pathlib.Path("calls").read_text()
    assert set(re.findall(rf"</proc/{process.pid}/([^>]+)>", calls)) == {"smaps", "pagemap", "clear_refs"}
    assert not re.search(r"\b(ptrace|process_\w+|pidfd_\w+|\w*kill|\w*sigqueueinfo)\(", calls)


subprocess.run(["cc", "-O2", "-o", "workload", SUPPORT / "workload.c"], check=True)
find_markers()
finds_each_array()
skips_reserved_address_space()
stops_when_the_program_does()
refuses_a_second_run_and_reports_at_ctrl_c()
warns_of_samples_that_are_too_short()
reads_no_contents_and_sends_no_signal()
