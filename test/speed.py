#!/usr/bin/env python3
"""Runs the built program, $PROGRAM, on small functions whose ranges are hard to find quickly."""
import random
import resource

import command

CORES = 4


def timed_ranges(name, body, seconds, samples=None, options=()):
    """Returns the printed ranges. There are 100 samples at every address, unless they're given."""
    size = sum(not line.endswith(":") for line in body.splitlines())
    lines = "".join(f"{at} {count}\n" for at, count in samples or [(at, 100) for at in range(size)])

    # Other scripts run beside this one, so the limit is on the time that the cores spend on it.
    before = resource.getrusage(resource.RUSAGE_CHILDREN).ru_utime
    print(f"{name}: ", end="", flush=True)
    report, _ = command.run(f"fn {name}\n{body}", lines, ["--ranges", *options], CORES * seconds)
    spent = resource.getrusage(resource.RUSAGE_CHILDREN).ru_utime - before
    print(f"{spent / CORES:.1f} s on each of {CORES} cores", flush=True)
    [section] = command.sections(report)
    return [way.range for block in section.blocks for way in block.ways if way.range]


def both_ways(to_bad):
    return [ends for low, high in to_bad for ends in [(100 - high, 100 - low), (low, high)]]


def from_zero(*runs):
    return [(0, high) for high, times in runs for _ in range(times)]


# The ranges here are those of a search that took minutes, and climbed from a start for every way.
checks = "load r\ncmp r\nbranch r, bad\n" * 100 + "ret\nbad:\nret\n"
assert timed_ranges("checks", checks, 10) == both_ways(
    [(7, 27)]
    + from_zero((11, 1), (8, 1), (7, 1), (6, 2), (5, 3), (4, 8), (3, 66), (4, 8), (5, 3), (6, 2))
    + from_zero((7, 1), (8, 1), (12, 1))
    + [(23, 48)]
)

labels = ", ".join(f"op{index}" for index in range(20))
handlers = "".join(f"op{index}:\nload r\nadd r\nswitch r, {labels}, halt\n" for index in range(20))
assert timed_ranges("handlers", handlers + "halt:\nret\n", 30) == (
    from_zero((76, 1), (94, 19), (36, 1)) + from_zero((100, 20), (47, 1)) * 19
)

# Each check sends 100 of the 13,100 entries to bad.
falling = [(3 * index, 786 - 6 * index) for index in range(100)] + [(300, 62), (301, 200)]
never_late = ["--period", "100", "--min-skid", "0", "--max-skid", "0"]
assert timed_ranges("never_late", checks, 15, falling, never_late) == both_ways(
    from_zero((9, 1), (8, 13), (9, 20), (10, 15), (11, 11), (12, 9), (13, 8), (14, 6), (15, 5))
    + from_zero((16, 4), (17, 4), (18, 2), (19, 1), (27, 1))
)


def hundred_checks(targets, after=""):
    """Each has a label, and branches to its target."""
    steps = (f"c{index}:\nload r\ncmp r\nbranch r, {to}\n" for index, to in enumerate(targets))
    return "".join(steps) + "ret\n" + after


# However 100 branches are joined, they have the same time.
rng = random.Random(1)
cases = "".join(f"case{index}:\nload r\nadd r\njump end\n" for index in range(100))
ladder = "".join(f"undo{index}:\nload r\nstore r\n" for index in reversed(range(100)))
shapes = {
    "else_if": hundred_checks([f"case{index}" for index in range(100)], cases + "end:\nret\n"),
    "cleanup_ladder": hundred_checks([f"undo{index}" for index in range(100)], ladder + "ret\n"),
    "retries": hundred_checks(["c0"] * 100),
    "state_machine": hundred_checks([f"c{rng.randrange(100)}" for _ in range(100)]),
    "jumps_ahead": hundred_checks(
        [f"c{rng.randrange(index + 2, 100)}" for index in range(98)] + ["bad"] * 2, "bad:\nret\n"
    ),
}

for name, body in shapes.items():
    assert len(timed_ranges(name, body, 15)) == 200
