#!/usr/bin/env python3
"""Plans and applies a deletion in graphs of a million records, with the built program, $PROGRAM.

Each graph is made so that its losses are known, and is checked against those. The names say what
happens: gone-… goes, kept-… stays, and saved-… is kept by --keep-protected and gets a link. To
choose the graphs, name them as arguments. Those with patterns are left to million_picked.sh, and
the slow ones to slow/worst_case.sh.
"""
import fnmatch
import os
import random
import subprocess
import sys
import time

RECORDS = 1_000_000

# This is loose enough for a slow, busy machine. Marking once for each round would take hours.
TIME_LIMIT_SECONDS = 60


def museum():
    """Exhibitions own labels and share photographs, and a wing with half of them is deleted."""
    rng = random.Random(1)
    shows = RECORDS // 100
    yield "root", "shares", "gone-start"
    for show in range(shows):
        if show % 2:
            yield "gone-start", "owns", f"gone-show-{show}"
        else:
            yield "root", "shares", f"kept-show-{show}"

    def show_name(show):
        return f"{'gone' if show % 2 else 'kept'}-show-{show}"

    for item in range((RECORDS - shows) // 3):
        first, second, third = (rng.randrange(shows) for _ in range(3))
        label = f"{'gone' if first % 2 else 'kept'}-label-{item}"
        fate = "gone" if first % 2 and second % 2 else "kept"
        photo, negative = f"{fate}-photo-{item}", f"{fate}-negative-{item}"
        yield show_name(first), "owns", label
        yield show_name(first), "shares", photo
        yield show_name(second), "shares", photo
        yield photo, "owns", negative
        yield negative, "shares", photo
        yield photo, "protects", negative
        yield label, "mentions", photo
        yield label, "mentions", show_name(third)
        yield show_name(third), "mentions", negative


def chain():
    """Each record shares the next, so the losses are a million deep."""
    yield "root", "shares", "gone-start"
    yield "gone-start", "shares", "gone-0"
    for link in range(RECORDS):
        yield f"gone-{link}", "shares", f"gone-{link + 1}"


def dominoes(count, ring_size, extra_links=lambda domino, number: []):
    """Each domino is shared by the root, and goes when the ring that owns it falls out of reach."""
    domino = "gone-start"
    for number in range(count):
        yield "root", "shares", domino
        yield domino, "shares", f"gone-ring-{number}-0"
        ring = [f"gone-ring-{number}-{at}" for at in range(ring_size)]
        for at in range(ring_size):
            yield ring[at - 1], "shares", ring[at]
        yield from extra_links(domino, number)
        domino = f"gone-domino-{number}"
        yield f"gone-ring-{number}-0", "owns", domino


def rounds():
    """Cascading and marking have to alternate a third of a million times."""
    return dominoes(RECORDS // 3, 2)


def corridor(length):
    """Records that share both their neighbors, and that the root only holds at the far end."""
    yield "root", "shares", f"kept-{length}"
    for at in range(length):
        yield f"kept-{at}", "shares", f"kept-{at + 1}"
        yield f"kept-{at + 1}", "shares", f"kept-{at}"


def far_routes():
    """Every round also casts doubt on records whose only lasting route is a very long one."""
    count = RECORDS // 4
    yield from corridor(count)
    yield from dominoes(
        count, 2, lambda domino, at: [(domino, "shares", f"kept-{end}") for end in (0, at)]
    )


def worst_case():
    """Every round has about √size doubts with long routes, and a ring of about √size records."""
    side = 700
    yield from corridor(side * side)

    def shared_row(domino, row):
        return [(domino, "shares", f"kept-{row * side + at}") for at in range(side)]

    yield from dominoes(side, side, shared_row)


def loans():
    """The deleted shows own 5,000 protected notes, whose valuations each protect a photo."""
    yield from museum()
    for loan in range(5000):
        show = f"gone-show-{2 * loan + 1}"
        note, valuation, photo = f"saved-note-{loan}", f"kept-value-{loan}", f"saved-photo-{loan}"
        yield show, "owns", note
        yield "root", "protects", note
        yield note, "owns", valuation
        yield show, "shares", photo
        yield valuation, "protects", photo


def all_protected():
    """A million records are kept, and each needs a link."""
    for note in range(RECORDS):
        yield "gone-start", "owns", f"saved-{note}"
        yield "root", "protects", f"saved-{note}"


def protector_chain():
    """The museum's deleted wing owns a chain of 100 protectors, which each save the next."""
    yield from museum()
    protector = "root"
    for note in range(100):
        yield "gone-start", "owns", f"saved-{note}"
        yield protector, "protects", f"saved-{note}"
        protector = f"saved-{note}"


def picked_wing():
    """The museum's wing is picked by patterns, and so are its labels."""
    return museum()


def all_picked():
    """Each record of the chain is picked."""
    return chain()


PATTERNS = {
    picked_wing: ["gone-show-*1", "*ne-*-*3", "gone-label-*", "gone-s*"],
    all_picked: ["*0", "*-*1*2*", "gone-*"],
}


def matches_lines(lines, patterns):
    """No name here has a slash, and no pattern a ? or a [, so fnmatch fits the same names."""
    for words in map(str.split, lines):
        if len(words) == 2 and words[1] != "gone-start":
            first = next((each for each in patterns if fnmatch.fnmatchcase(words[1], each)), None)
            if first:
                yield f"remove {words[1]} (matches {first})\n"


def check(shape):
    links = list(shape())
    names = dict.fromkeys(name for source, _, target in links for name in (source, target))
    lines = [f"{'permanent' if name == 'root' else 'record'} {name}\n" for name in names]
    lines += [f"{source} {kind} {target}\n" for source, kind, target in links]
    random.Random(2).shuffle(lines)  # File order then gives the program no help.
    with open("graph", "w") as graph:
        graph.writelines(lines)

    saved = [line.split()[1] for line in lines if line.startswith("record saved-")]
    options = ["--keep-protected", "--under", "root"] if saved else []
    patterns = PATTERNS.get(shape, [])
    options += [f"--match={pattern}" for pattern in patterns]
    with open("plan", "w") as plan:
        plan_seconds = run(["plan", "graph", "gone-start", *options], plan)
    with open("plan") as plan:
        losses = [line for line in plan if line.startswith("remove ")]
    removed = [line.split()[1] for line in losses]
    assert sorted(removed) == sorted(name for name in names if name.startswith("gone-"))
    if patterns:
        picked = [line for line in losses if "(matches " in line]
        assert picked == list(matches_lines(lines, patterns)) == losses[1 : 1 + len(picked)]

    apply_seconds = run(["apply", "graph", "plan"], None)
    remaining = [line for line in lines if "gone-" not in line]
    with open("graph") as graph:
        assert graph.read() == "".join(remaining + [f"root shares {name}\n" for name in saved])

    print(
        f"{shape.__name__}: {len(names):,} records, {len(links):,} links, {len(removed):,} removed,"
        f" {len(saved):,} kept, plan {plan_seconds:.2f} s, apply {apply_seconds:.2f} s"
    )


def run(arguments, output):
    start = time.monotonic()
    command = [os.environ["PROGRAM"], *arguments]
    subprocess.run(command, stdout=output, check=True, timeout=TIME_LIMIT_SECONDS)
    return time.monotonic() - start


for name in sys.argv[1:] or ["museum", "chain", "rounds", "far_routes", "loans", "all_protected"]:
    check(globals()[name])
