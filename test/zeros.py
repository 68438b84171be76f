#!/usr/bin/env python3
"""Runs the built tool with --skip-zeros on real processes."""
import os
import re

from support.harness import SELF_TEST_DENIED, build, can_trace, find_markers, regions, report_of, skip
from support.jobs import is_about, job, process_rows, segment, start, start_sampling

PLAIN = "--every 500ms --for 1s --disk-speed 8MB --failure-every 1d"
SKIPPING = f"--skip-zeros {PLAIN}"


def tell(process, command):
    process.stdin.write(command)
    process.stdin.flush()
    assert process.stdout.readline() == b"ready\n"


def state(report):
    return re.search(r"(?:was at most|is now) (.*)\.", report)[1]


def zeros(report):
    return re.search(r"\nNote: Up to (.*) of zeros is left out\.\n\Z", report)[1]


def is_next_to_nothing(size):
    """The libraries may have read a few pages that they never wrote."""
    return size == "0 B" or size.endswith(" KiB")


def report_with_command(arrays, command):
    """The command is given after the baseline's scan."""
    with job(arrays) as [process]:
        tool = start_sampling(process, "--skip-zeros --every 1s --for 4s")
        tell(process, command)
        return report_of(tool)


def leaves_out_an_empty_matrix_only_if_asked():
    with job("hot:64 empty:960") as processes:
        report = report_of(start(processes, SKIPPING))
        plain = report_of(start(processes, PLAIN))
    assert is_about(state(report), 64) and is_about(zeros(report), 960) and "101000000000" not in report
    assert "Recommended: save everything every 20 min" in report
    assert state(plain) == "1.0 GiB" and "960.0 MiB  101000000000-" in regions(plain, "Stable")
    assert "zeros" not in plain


def counts_a_page_once_it_holds_data():
    report = report_with_command("tables:256 hot:16 empty:512", b"w")
    assert is_about(state(report), 400) and is_about(zeros(report), 512)
    assert "128.0 MiB  102000000000-102008000000" in regions(report, "Sometimes rewritten")


def frees_a_page_that_goes_back_to_zeros():
    report = report_with_command("tables:256 hot:16 tables:512", b"g")
    assert is_about(state(report), 784) and is_about(zeros(report), 512)
    assert "Stable: 256.0 MiB in 1 region" in report and "102000000000" not in report


def leaves_out_zeros_that_keep_being_freed():
    """With this many samples, the matrix is freed at all sorts of moments in them."""
    for kind in ["fleeting", "recycled"]:
        with job(f"tables:256 hot:16 {kind}:240") as processes:
            report = report_of(start(processes, "--skip-zeros --every 10ms --for 3s"))
        assert is_about(state(report), 272)
        assert not re.search(r" 102\w{9}-", report)


def keeps_data_that_a_child_shares():
    with job("tables:960 hot:64") as [process]:
        tell(process, b"f")
        report = report_of(start([process], SKIPPING))
    assert state(report) == "1.0 GiB" and "960.0 MiB  100000000000-" in regions(report, "Stable")
    assert is_next_to_nothing(zeros(report))


def keeps_a_segment_that_was_never_written():
    with segment(128) as number:
        with job(*[f"tables:256 hot:16 empty-segment:128:{number} empty:{mib}" for mib in [512, 256]]) as processes:
            report = report_of(start(processes, SKIPPING))
    *own, shared = process_rows(report)
    assert all(is_about(row[1], 272) for row in own) and shared == ["shared", "128.0 MiB", "128.0 MiB"]
    assert is_about(zeros(report), 768, processes=2)


def keeps_each_page_of_data_between_zeros():
    """The kernel lists 512 ranges at a time, and each of these pages is one, of zeros or of data. So the
    arrays fill exactly one list, exactly two, and many."""
    with job("striped:2 striped:4 striped:250") as processes:
        report = report_of(start(processes, f"{SKIPPING} --regions 100000"))
    assert is_about(state(report), 128) and is_about(zeros(report), 128)
    kept = {int(address, 16) for address in re.findall(r" (10[012]0\w{8})-", regions(report, "Stable"))}
    arrays = [(0x100000000000, 2), (0x101000000000, 4), (0x102000000000, 250)]
    assert kept == {page for first, mib in arrays for page in range(first + 4096, first + (mib << 20), 8192)}


def keeps_written_zeros_and_notes_just_what_it_took_off():
    with job("cleared:32 huge:64") as processes:
        report = report_of(start(processes, SKIPPING))
        plain = report_of(start(processes, PLAIN))
    assert "32.0 MiB  100000000000-" in regions(report, "Stable")

    # Kernels differ in what they say of huge zeros, but the note is always what was taken off.
    taken_off = round(float(state(plain).split()[0]) - float(state(report).split()[0]))
    assert is_about(zeros(report), taken_off) if taken_off else is_next_to_nothing(zeros(report))


def leaves_out_nothing_if_the_kernel_cannot_say():
    with job("hot:8 empty:64") as processes:
        old_kernel = [*SELF_TEST_DENIED, "--inject=ioctl:error=ENOTTY"]
        report = report_of(start(processes, SKIPPING, old_kernel), exit_code=3)
    assert is_about(state(report), 72) and zeros(report) == "0 B"


def leaves_out_zeros_when_the_self_test_fails():
    with job("hot:64 empty:960") as processes:
        tool = start(processes, SKIPPING, SELF_TEST_DENIED)
        report = report_of(tool, exit_code=3)
    assert is_about(state(report), 64) and is_about(zeros(report), 960)
    assert re.search(r"^full +20 min .* 2\.5 h\n\nNote: ", report, re.M)


if tuple(map(int, re.findall(r"\d+", os.uname().release)[:2])) < (6, 7):
    skip("finding zeros needs Linux 6.7")
build("simulation")
if can_trace():
    leaves_out_nothing_if_the_kernel_cannot_say()
    leaves_out_zeros_when_the_self_test_fails()
find_markers()
leaves_out_an_empty_matrix_only_if_asked()
counts_a_page_once_it_holds_data()
frees_a_page_that_goes_back_to_zeros()
leaves_out_zeros_that_keep_being_freed()
keeps_data_that_a_child_shares()
keeps_a_segment_that_was_never_written()
keeps_each_page_of_data_between_zeros()
keeps_written_zeros_and_notes_just_what_it_took_off()
