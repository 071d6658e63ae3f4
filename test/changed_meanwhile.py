#!/usr/bin/env python3
"""Changes a large graph while the built program, $PROGRAM, is working on it.

A simulated disk reads a whole file in one step, so it can't show a change that comes partway.
"""
import contextlib
import glob
import os
import random
import signal
import subprocess
import time

FILLER = "".join(f"record EXH-1962-{n}/label\n" for n in range(4_000_000)).encode()
PLAN = b"remove e (requested)\nremove a (owned by e)\ntotal: remove 2\n"


def write_graph(head, tail):
    with open("graph", "wb") as graph:
        graph.writelines([head, FILLER, tail])


def rewrite_in_place(head, tail):
    with open("graph", "r+b") as graph:
        graph.writelines([head, FILLER, tail])


def read_graph():
    """Returns the lines before the filler, and those after it."""
    with open("graph", "rb") as graph:
        text = graph.read()
    start = text.index(b"record EXH")
    assert text.startswith(FILLER, start)
    return text[:start], text[start + len(FILLER) :]


def start(*arguments):
    command = [os.environ["PROGRAM"], *arguments]
    return subprocess.Popen(command, stdout=subprocess.PIPE, stderr=subprocess.STDOUT, text=True)


def ending(run):
    output, _ = run.communicate()
    return run.returncode, output


@contextlib.contextmanager
def suspended(run):
    """The run never sees a change that's half made, however busy the machine is."""
    os.kill(run.pid, signal.SIGSTOP)
    os.waitid(os.P_PID, run.pid, os.WSTOPPED | os.WEXITED | os.WNOWAIT)
    try:
        yield
    finally:
        os.kill(run.pid, signal.SIGCONT)


def protecting(name):
    head = b"permanent c\nrecord e\nrecord a\nrecord b\ne owns %b\n" % name
    return head, b"c protects %b\n" % name


def mentioning(name):
    head = b"permanent c\nrecord e\nrecord a\nrecord %b\ne owns a\n" % name
    return head, b"c mentions %b\n" % name


def refusal(name):
    return 1, (
        f"remove e (requested)\nremove {name} (owned by e)\n"
        f"refused: c stays, and protects {name}\ngoes-with: the plan is refused\n"
    )


def run_with_rewrite(arguments, old, new, touch_after, rewrite_after):
    """The graph may first be touched. It's then rewritten in place, and grows by a line."""
    write_graph(*old)
    run = start(*arguments)
    if touch_after is not None:
        time.sleep(touch_after)
        os.utime("graph")
    time.sleep(rewrite_after)
    with suspended(run):
        rewrite_in_place(new[0], new[1] + b"record new\n")
    return ending(run)


def check_plan(path, *delays):
    found = run_with_rewrite(["plan", path, "e"], protecting(b"a"), protecting(b"b"), *delays)
    assert found in (refusal("a"), refusal("b")), (path, delays, found)


def check_apply(path, *delays):
    found = run_with_rewrite(["apply", path, "plan"], mentioning(b"b"), mentioning(b"z"), *delays)
    assert found == (0, ""), (path, delays, found)
    seen = b"permanent c\nrecord z\n", b"c mentions z\nrecord new\n"
    lost = b"permanent c\nrecord b\n", b"c mentions b\n"  # in the instant before the rename
    too_late = mentioning(b"z")[0], seen[1]
    assert read_graph() in (seen, lost, too_late), (path, delays)


def draft_size():
    try:
        return sum(os.path.getsize(draft) for draft in glob.glob(".graph.*"))
    except FileNotFoundError:
        return 0


def check_chmod(path):
    """Returns whether the chmod came before the draft was full, as a later one may be lost."""
    write_graph(*mentioning(b"b"))
    os.chmod("graph", 0o644)
    run = start("apply", path, "plan")
    while draft_size() == 0 and run.poll() is None:
        pass
    os.chmod("graph", 0o600)
    is_in_time = 0 < draft_size() < len(FILLER)
    assert ending(run) == (0, "")
    assert read_graph() == (b"permanent c\nrecord b\n", b"c mentions b\n")
    mode = os.stat("graph").st_mode & 0o777
    assert mode == 0o600 or not is_in_time, (path, oct(mode))
    return is_in_time


def seconds_to_plan():
    write_graph(*protecting(b"a"))
    began = time.monotonic()
    assert ending(start("plan", "graph", "e")) == refusal("a")
    return time.monotonic() - began


os.symlink("graph", "link")
with open("plan", "wb") as plan:
    plan.write(PLAN)

check_plan("graph", 0.01, 0.02)
check_apply("link", None, 0.02)
for path in "graph", "link":
    assert any(check_chmod(path) for _ in range(50)), "no chmod came in time"

# The answer is one version's, for each command and path, whenever the changes come.
rng, seconds = random.Random(1), seconds_to_plan()
for check in check_plan, check_apply:
    for path in "graph", "link":
        for is_touched in [False, True, True] * 3:
            touch_after = rng.uniform(0, seconds / 2) if is_touched else None
            check(path, touch_after, rng.uniform(0, seconds))
