#!/usr/bin/env python3
"""Runs the built tool on real jobs of several processes."""
import fcntl
import os
import pathlib
import re
import resource
import time
from subprocess import PIPE

from support.harness import SELF_TEST_DENIED, STRACE, build, calls_of, can_trace, find_markers, regions, report_of
from support.jobs import MIB, is_about, job, process_rows, segment, start

SHORT = "--every 500ms --for 1s"


def listed(report, title):
    return [line.split()[:4] for line in regions(report, title).splitlines()]


def counts_a_segment_once_and_private_pages_for_each():
    with segment(64) as number:
        at_two_addresses = [f"tables:32 hot:8 segment:64:{number}", f"segment:64:{number} hot:8 tables:32"]
        with job(*at_two_addresses * 2) as processes:
            report = report_of(start(processes, SHORT))
    assert is_about(re.search(r"was at most (.*)\.", report)[1], 4 * 40 + 64, processes=4)
    *own, shared = process_rows(report)
    assert [row[0] for row in own] == [str(process.pid) for process in processes]
    assert all(is_about(row[1], 40) and is_about(row[2], 8) for row in own)
    assert shared == ["shared", "64.0 MiB", "64.0 MiB"]
    assert "Stable: 128." in report and regions(report, "Constantly rewritten").count("SYSV") == 1


def tells_files_apart_by_more_than_their_names():
    one, other = files = [os.memfd_create("window") for _ in range(2)]
    for file in files:
        os.ftruncate(file, 64 * MIB)
    with job(f"file:48:{one}:0", f"tables:8 file:48:{one}:16", f"file:16:{other}:0", files=files) as (a, b, c):
        for order, first, second in [
            ([a, b, c], "100000000000-100003000000", "101002000000-101003000000"),
            ([b, a, c], "101000000000-101003000000", "100000000000-100001000000"),
        ]:
            report = report_of(start(order, SHORT))
            assert process_rows(report)[-1] == ["shared", "80.0 MiB", "80.0 MiB"]
            assert listed(report, "Constantly rewritten") == [
                ["48.0", "MiB", str(order[0].pid), first],
                ["16.0", "MiB", str(order[1].pid), second],
                ["16.0", "MiB", str(c.pid), "100000000000-100001000000"],
            ]


def watches_256_processes_with_1024_files():
    def limit_files():
        resource.setrlimit(resource.RLIMIT_NOFILE, (1024, 1024))

    with job(*["tables:16"] * 256) as processes:
        report = report_of(start(processes, "--every 5s --for 15s", preexec_fn=limit_files))
    assert report.startswith("Watched 256 processes") and "Scans took" not in report
    assert [row[0] for row in process_rows(report)] == [str(process.pid) for process in processes]


def ranks_reached(calls, processes, pattern):
    ranks = {str(process.pid): rank for rank, process in enumerate(processes)}
    return [ranks[pid] for pid in re.findall(rf"/proc/(\d+)/{pattern}", calls) if pid in ranks]


def clears(calls, processes):
    return ranks_reached(calls, processes, 'clear_refs>, "')


def clears_each_rank_as_it_is_read_until_one_ends():
    with segment(1) as number, job(*[f"hot:1 segment:1:{number}"] * 3) as processes:
        pathlib.Path("calls").write_text("")
        tool = start(processes, "--every 100ms --for 50s", STRACE)
        while len(clears(pathlib.Path("calls").read_text(), processes)) < 6 and tool.poll() is None:
            time.sleep(0.01)
        processes[1].stdin.close()
        report = report_of(tool)
    assert f"Note: Process {processes[1].pid} ended" in report

    # Since the clear before it, only the rank that's cleared has been read.
    calls = calls_of(tool)
    for turn in re.split(r'clear_refs>, "4"', calls[calls.index(f'/proc/{processes[0].pid}/clear_refs>, "'):])[1:-1]:
        assert len(set(ranks_reached(turn, processes, ""))) == 1, turn

    # The rank that's cleared last has had a baseline, and each sample that's reported.
    assert clears(calls, processes).count(2) == int(re.search(r"in (\d+) sample", report)[1]) + 1
    for process in processes:
        files = set(re.findall(rf'/proc/{process.pid}(?:/|>, ")([^">]+)', calls))
        assert files == {"stat", "smaps", "pagemap", "clear_refs", "ns/ipc"}


def clears_nothing_when_it_is_refused():
    with job("hot:1", "hot:1", "hot:1") as processes:
        for watched in processes:
            with open(f"/proc/{watched.pid}/clear_refs", "w") as markers:
                fcntl.flock(markers, fcntl.LOCK_EX)
                tool = start(processes, SHORT, STRACE, stderr=PIPE)
                assert f"already watching process {watched.pid}" in tool.communicate(timeout=60)[1]
            assert tool.returncode == 1 and clears(calls_of(tool), processes) == []


def clears_nothing_when_it_runs_out_of_files():
    with job(*["hot:1"] * 8) as processes:
        for limit in range(24, 64):
            tracer = [*STRACE, "prlimit", f"--nofile={limit}"]
            tool = start(processes, "--every 10ms --for 10ms", tracer, stderr=PIPE)
            tool.communicate(timeout=60)
            if tool.returncode == 0:
                break
            assert tool.returncode == 1 and clears(calls_of(tool), processes) == []
    assert limit > 24 and tool.returncode == 0


def gives_the_size_when_the_self_test_fails():
    with segment(64) as number, job(*[f"tables:8 segment:64:{number}"] * 4) as processes:
        tool = start(processes, SHORT, SELF_TEST_DENIED)
        report = report_of(tool, exit_code=3)
    assert is_about(re.search(r"is now (.*)\.", report)[1], 4 * 8 + 64, processes=4)
    assert clears(calls_of(tool), processes) == []


build("simulation")
if can_trace():
    gives_the_size_when_the_self_test_fails()
find_markers()
counts_a_segment_once_and_private_pages_for_each()
tells_files_apart_by_more_than_their_names()
watches_256_processes_with_1024_files()
if can_trace():
    clears_each_rank_as_it_is_read_until_one_ends()
    clears_nothing_when_it_is_refused()
    clears_nothing_when_it_runs_out_of_files()
