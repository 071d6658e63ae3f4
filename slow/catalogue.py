#!/usr/bin/env python3
"""Times the built program, $PROGRAM, on a large museum's catalogue, in order and shuffled.

The catalogue has 4 million records and 10 million links. If $BASELINE names another build, that's
timed too, and the two have to print and save the same bytes. To keep the graphs for another run,
name a folder for them as the argument.
"""
import filecmp
import os
import random
import shutil
import statistics
import subprocess
import sys
import tempfile
import time

OBJECTS = 500_000
EXHIBITIONS = 20_000
PHOTOS_PER_EXHIBITION = 33
DECADES = range(1950, 2030, 10)

RUNS = int(os.environ.get("RUNS", 5))

# What the curator deletes, and the exit code of its plan.
PLANS = [
    ("one exhibition", ["EXH-1991-11000"], 0),
    ("a recent decade", ["DECADE-2010s"], 1),
    ("it, keeping its loans", ["DECADE-2010s", "--keep-protected", "--under", "LOAN-REGISTER"], 0),
    ("three old decades", ["DECADE-1950s", "DECADE-1960s", "DECADE-1970s"], 0),
]


def catalogue():
    """Yields the lines in the order in which they were catalogued."""
    rng = random.Random(1)
    objects, photos = [], []

    def photograph(sharer):
        number = len(photos)
        photo = f"IMG-{number:07}.tif"
        photos.append(photo)
        yield f"record {photo}\n"
        yield f"{sharer} shares {photo}\n"
        if rng.random() < 0.75:
            yield f"record IMG-{number:07}-web.jpg\n"
            yield f"{photo} owns IMG-{number:07}-web.jpg\n"

    for root in "COLLECTION", "EXHIBITION-ARCHIVE", "LOAN-REGISTER":
        yield f"permanent {root}\n"
    for department in range(20):
        yield f"record DEPARTMENT-{department:02}\n"
        yield f"COLLECTION owns DEPARTMENT-{department:02}\n"
    for number in range(OBJECTS):
        item = f"OBJ.{1900 + number // 4000}.{number % 4000 + 1}"
        objects.append(item)
        yield f"record {item}\n"
        yield f"DEPARTMENT-{rng.randrange(20):02} owns {item}\n"
        yield from photograph(item)

    for decade in DECADES:
        yield f"record DECADE-{decade}s\n"
        yield f"EXHIBITION-ARCHIVE shares DECADE-{decade}s\n"
    for number in range(EXHIBITIONS):
        year = DECADES[0] + int(80 * (number / EXHIBITIONS) ** 1.1)
        show = f"EXH-{year}-{number}"
        yield f"record {show}\n"
        yield f"DECADE-{year // 10 * 10}s owns {show}\n"
        for _ in range(rng.randint(10, 50)):
            yield f"{show} shares {rng.choice(objects)}\n"
        first_photo = len(photos)
        for _ in range(PHOTOS_PER_EXHIBITION):
            yield from photograph(show)
        for at in range(rng.randint(20, 120)):
            label = f"{show}/label-{at + 1}"
            yield f"record {label}\n"
            yield f"{show} owns {label}\n"
            for _ in range(rng.choice([1, 1, 1, 2, 2])):
                low = first_photo if rng.random() < 0.8 else 0
                yield f"{label} shares {photos[rng.randrange(low, len(photos))]}\n"
            for _ in range(rng.randint(1, 4)):
                yield f"{label} mentions {rng.choice(photos)}\n"
        for at in range(rng.randint(1, 4)):
            note = f"{show}/loan-{at + 1}"
            yield f"record {note}\n"
            yield f"{show} owns {note}\n"
            if year >= DECADES[-2]:
                yield f"LOAN-REGISTER protects {note}\n"


def write_graphs():
    lines = list(catalogue())
    with open("ordered", "w") as graph:
        graph.writelines(lines)
    random.Random(2).shuffle(lines)
    with open("shuffled", "w") as graph:
        graph.writelines(lines)


def measure(command, output, exit_code, prepare=lambda: None):
    """Returns the median time and the peak memory, as text."""
    times, peak = [], 0
    for _ in range(RUNS):
        prepare()
        with open(output, "w") as file:
            start = time.monotonic()
            child = subprocess.Popen(command, stdout=file, stderr=subprocess.DEVNULL)
            _, status, usage = os.wait4(child.pid, 0)
            times.append(time.monotonic() - start)
        assert os.waitstatus_to_exitcode(status) == exit_code, command
        peak = max(peak, usage.ru_maxrss)
    return f"{statistics.median(times):6.3f} s {peak * 1024 // 10**6:5} MB"


def copy_durably(source, target):
    shutil.copyfile(source, target)
    os.sync()


def compare(title, programs, run):
    """Times `run(program, output)` for each program, and checks that their outputs agree."""
    outputs = [f"output-{at}" for at in range(len(programs))]
    results = [run(program, output) for program, output in zip(programs, outputs)]
    print(f"{title:36}", " against ".join(results), flush=True)
    assert all(filecmp.cmp(outputs[0], other, shallow=False) for other in outputs[1:]), title


def time_graph(graph, programs):
    for title, records, exit_code in PLANS:
        compare(
            f"{graph}, plan {title}",
            programs,
            lambda program, output: measure([program, "plan", graph, *records], output, exit_code),
        )

    os.replace("output-0", "plan")
    compare(
        f"{graph}, apply that",
        programs,
        lambda program, output: measure(
            [program, "apply", output, "plan"], os.devnull, 0, lambda: copy_durably(graph, output)
        ),
    )


def main():
    names = [name for name in ("PROGRAM", "BASELINE") if name in os.environ]
    programs = [os.path.abspath(os.environ[name]) for name in names]
    with tempfile.TemporaryDirectory() as scratch:
        os.chdir(sys.argv[1] if sys.argv[1:] else scratch)
        if not os.path.exists("shuffled"):
            # A child's peak memory starts from its parent's, so this process has to stay small.
            if os.fork() == 0:
                write_graphs()
                os._exit(0)
            assert os.wait()[1] == 0
        for graph in "ordered", "shuffled":
            time_graph(graph, programs)


main()
