#!/usr/bin/env python3
"""Runs the built tool on a real process whose writes are known."""
import contextlib
import fcntl
import os
import pathlib
import re
import signal
import subprocess
import time
import types
from subprocess import PIPE

from support.harness import (
    PROGRAM, SELF_TEST_DENIED, SELF_TEST_IGNORED, STRACE, build, calls_of, can_trace, find_markers, regions, report_of,
)
from support.jobs import start, start_sampling

MACHINE = "--disk-speed 10MB --failure-every 1d"


@contextlib.contextmanager
def workload(stable_mib=64, reserved_gib=1):
    with subprocess.Popen(["./workload", str(stable_mib), str(reserved_gib)], stdin=PIPE, stdout=PIPE, bufsize=0) as process:
        process.hot, process.stable, process.late = process.stdout.readline().decode().split()
        yield process


@contextlib.contextmanager
def habit(name):
    with subprocess.Popen(["./habits", name], stdin=PIPE, stdout=PIPE, bufsize=0) as process:
        process.array = process.stdout.readline().decode().strip()
        yield process


def refusal_of(process, options):
    tool = start([process], options, stderr=PIPE)
    message = tool.communicate(timeout=60)[1]
    assert tool.returncode == 1, message
    return message


def finds_each_array():
    with workload(stable_mib=2048) as process:
        tool = start_sampling(process, f"--every 1s --for 6s {MACHINE}")
        process.stdin.write(b"n")
        report = report_of(tool)
    assert f"16.0 MiB  {process.hot}" in regions(report, "Constantly rewritten")
    assert f"4.0 MiB  {process.late}" in regions(report, "Sometimes rewritten")
    assert f"2.0 GiB  {process.stable}" in regions(report, "Stable")
    assert "Recommended: " in report

    # The whole watch changed what's constantly rewritten, once, and the late array.
    constant = float(re.search(r"Constantly rewritten: (\S+) MiB", report)[1])
    whole = float(re.findall(r" s +(\S+) MiB +\S+%", report)[-1])
    assert abs(whole - constant - 4) < 0.15, (whole, constant)


def does_not_call_shared_memory_stable():
    with habit("writes-through-a-file") as process:
        report = report_of(start_sampling(process, "--every 500ms --for 1s"))
    assert f"64.0 MiB  {process.array}" in regions(report, "Constantly rewritten")


def one_write_changes_one_page_of_an_array_of_zeros():
    with habit("reads-before-writing") as process:
        tool = start_sampling(process, "--every 500ms --for 2s")
        time.sleep(0.2)
        process.stdin.write(b"w")
        report = report_of(tool)
    start, end = process.array.split("-")
    assert f"4.0 KiB  {start}-" in regions(report, "Sometimes rewritten")
    assert f"-{end}" in regions(report, "Stable")


def skips_reserved_address_space():
    with workload(reserved_gib=32 << 10) as process:
        report = report_of(start_sampling(process, "--every 1s --for 2s"))
    assert "in 2 samples" in report
    assert 88 <= float(re.search(r"at most (\S+) MiB", report)[1]) < 93  # Huge pages may add a little.


def stops_when_the_program_does():
    for end in [lambda process: process.stdin.close(), lambda process: process.stdin.write(b"x")]:
        with workload() as process:
            tool = start_sampling(process, "--every 50ms --for 50s")
            time.sleep(1.5)
            end(process)
            assert "The process ended, or started another program" in report_of(tool)


def stops_even_if_the_memory_outlives_the_program():
    for name in ["leaves-a-helper", "ends-its-main-thread"]:
        with habit(name) as process:
            tool = start_sampling(process, "--every 50ms --for 10s")
            time.sleep(1.5)
            process.stdin.write(b"x")
            assert "The process ended, or started another program" in report_of(tool), name


def refuses_a_second_run_and_reports_at_ctrl_c():
    with workload() as process:
        tool = start_sampling(process, "--every 50ms --for 50s")
        assert "already watching" in refusal_of(process, "--for 10s")
        time.sleep(1.5)
        tool.send_signal(signal.SIGINT)
        assert "The watch was interrupted" in report_of(tool)
        assert process.poll() is None


def refuses_a_second_run_by_way_of_a_thread():
    with habit("has-a-worker") as process:
        [thread] = set(os.listdir(f"/proc/{process.pid}/task")) - {str(process.pid)}
        tool = start_sampling(process, "--every 50ms --for 50s")
        message = refusal_of(types.SimpleNamespace(pid=thread), "--every 1s --for 1s")
        tool.kill()
        tool.communicate()
    assert "is a thread" in message


def warns_of_samples_that_are_too_short():
    with workload() as process:
        assert "Raise --every" in report_of(start_sampling(process, "--every 1ms --for 2s"))


def fails_if_the_report_cannot_be_written():
    reader, closed_pipe = os.pipe()
    os.close(reader)
    full_disk = os.open("/dev/full", os.O_WRONLY)
    with workload() as process:
        for output, exit_code in [(full_disk, 101), (closed_pipe, -signal.SIGPIPE)]:
            tool = start([process], "--every 1s --for 1s", stdout=output)
            os.close(output)
            assert tool.wait(timeout=60) == exit_code, tool.returncode


def check_calls(tool, process, files):
    """Checks that the tool tried only these files of the process, and had no other way to reach it."""
    calls = calls_of(tool)
    assert set(re.findall(rf'/proc/{process.pid}(?:/|>, ")([^">]+)', calls)) == files
    assert not re.search(r"\b(ptrace|process_\w+|pidfd_\w+|\w*kill|\w*sigqueueinfo)\(", calls)
    assert len(re.findall(r"\bexecve\w*\(", calls)) == 1
    assert set(re.findall(r'clear_refs>, "(.*?)"', calls)) <= {"4"}

    # Opening either of these again could reach another program.
    assert calls.count(f'"/proc/{process.pid}"') == 1
    assert calls.count(f'/proc/{process.pid}>, "pagemap"') == 1
    assert set(re.findall(r"/proc/(\d+)", calls)) == {str(tool.pid), str(process.pid)}


def only_looks_however_the_watch_ends():
    for length, end, words in [
        ("300ms", lambda: None, "Recommended: "),
        ("50s", lambda: tool.send_signal(signal.SIGINT), "was interrupted"),
        ("50s", lambda: tool.send_signal(signal.SIGTERM), "was interrupted"),
        ("50s", lambda: process.stdin.close(), "process ended"),
        ("50s", lambda: process.stdin.write(b"x"), "process ended"),
    ]:
        with workload() as process:
            tool = start_sampling(process, f"--every 100ms --for {length} {MACHINE}", STRACE)
            # The second clear ends the first sample.
            while pathlib.Path("calls").read_text().count(f'/proc/{process.pid}/clear_refs>, "') < 2 and tool.poll() is None:
                time.sleep(0.01)
            end()
            assert words in report_of(tool)
        check_calls(tool, process, {"stat", "smaps", "pagemap", "clear_refs"})


def only_looks_when_it_skips_zeros():
    for tracer, exit_code, files in [
        (STRACE, 0, {"stat", "smaps", "pagemap", "clear_refs"}),
        (SELF_TEST_DENIED, 3, {"smaps", "pagemap"}),
    ]:
        with habit("reads-before-writing") as process:
            tool = start([process], "--skip-zeros --every 100ms --for 300ms", tracer)
            assert report_of(tool, exit_code).endswith(" of zeros is left out.\n")
        check_calls(tool, process, files)


def only_looks_when_it_is_refused():
    with workload() as process:
        with open(f"/proc/{process.pid}/clear_refs", "w") as markers:
            fcntl.flock(markers, fcntl.LOCK_EX)
            tool = start([process], "--for 10s", STRACE)
            assert report_of(tool, exit_code=1) == ""
    check_calls(tool, process, {"stat", "smaps", "pagemap", "clear_refs"})
    assert f'/proc/{process.pid}/clear_refs>, "' not in calls_of(tool)


def only_looks_when_the_self_test_fails():
    for tracer in [SELF_TEST_DENIED, SELF_TEST_IGNORED]:
        with workload() as process:
            tool = start([process], MACHINE, tracer)
            report = report_of(tool, exit_code=3)
        assert "no estimate of change" in report and "incremental" not in report
        assert 88 <= float(re.search(r"^full .*? (\S+) MiB", report, re.M)[1]) < 93
        check_calls(tool, process, {"smaps", "pagemap"})


def owns_the_files_that_the_self_test_opens():
    """They're root's unless the tool is dumpable, which a run as root wouldn't otherwise notice."""
    tool = subprocess.Popen([*STRACE, PROGRAM, "self-test"])
    tool.wait(timeout=60)
    before, _ = calls_of(tool).split('"pagemap"', 1)
    assert re.findall(r"PR_SET_DUMPABLE, (\w+)", before)[-1] == "SUID_DUMP_USER"


for name in ["workload", "habits"]:
    build(name, "-pthread")
if can_trace():
    only_looks_when_the_self_test_fails()
    owns_the_files_that_the_self_test_opens()
find_markers()
finds_each_array()
does_not_call_shared_memory_stable()
one_write_changes_one_page_of_an_array_of_zeros()
skips_reserved_address_space()
stops_when_the_program_does()
stops_even_if_the_memory_outlives_the_program()
refuses_a_second_run_and_reports_at_ctrl_c()
refuses_a_second_run_by_way_of_a_thread()
warns_of_samples_that_are_too_short()
fails_if_the_report_cannot_be_written()
if can_trace():
    only_looks_however_the_watch_ends()
    only_looks_when_it_skips_zeros()
    only_looks_when_it_is_refused()
