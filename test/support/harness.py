"""What the scripts share, to run the built tool on real processes."""
import os
import pathlib
import re
import shutil
import subprocess
import sys
import time

PROGRAM = os.environ["PROGRAM"]
SUPPORT = pathlib.Path(__file__).resolve().parent
STRACE = ["strace", "-D", "-f", "-y", "-o", "calls"]  # With -D, the tool is still this script's child.

# The tool's first lock and first write are the self-test's, so these tracers fail it on any kernel.
# One denies it the lock, and the other only pretends to clear the markers.
SELF_TEST_DENIED = [*STRACE, "--inject=flock:error=EACCES:when=1"]
SELF_TEST_IGNORED = [*STRACE, "--inject=write:retval=1:when=1"]


def build(name, *flags):
    subprocess.run(["cc", "-O2", *flags, "-o", name, SUPPORT / f"{name}.c"], check=True)


def skip(reason):
    pathlib.Path(os.environ["SKIP_FILE"]).write_text(reason)
    sys.exit(0)


def find_markers():
    """Uses the kernel's own markers if they work, and otherwise the stand-in."""
    if subprocess.run([PROGRAM, "self-test"]).returncode == 0:
        return
    build("stand_in_markers", "-shared", "-fPIC")
    os.environ["LD_PRELOAD"] = os.path.abspath("stand_in_markers")
    code = subprocess.run([PROGRAM, "self-test"]).returncode
    if code == 77:
        skip("this kernel can't track writes in either way")
    assert code == 0, code


def report_of(tool, exit_code=0):
    report = tool.communicate(timeout=60)[0]
    print(report)
    assert tool.returncode == exit_code, tool.returncode
    return report


def regions(report, title):
    return re.search(rf"^{title}:.*\n((?: .*\n)*)", report, re.M)[1]


def can_trace():
    if not shutil.which("strace"):
        pathlib.Path(os.environ["SKIP_FILE"]).write_text("checking the system calls needs strace")
        return False
    return True


def calls_of(tool):
    """The tracer ends a little after the tool does."""
    for _ in range(1000):
        calls = pathlib.Path("calls").read_text()
        if re.search(rf"^{tool.pid} +\+\+\+ exited", calls, re.M):
            return calls
        time.sleep(0.01)
    raise AssertionError("the trace never ended")
