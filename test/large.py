#!/usr/bin/env python3
"""Runs the built program, $PROGRAM, on large inputs, and checks its counts' balance and time."""
import collections
import concurrent.futures
import random

import command
from machine import Function, nested_function

PERIOD = 10_000
MULTIPLE = 5_000
LONGEST_STRETCH = 7
rng = random.Random(1)


def draw_chances(ways):
    if ways == 2:
        chance = rng.choice([0.01, 0.2, 0.5, 0.7, 0.9])
        return [chance, 1 - chance]
    odds = [rng.expovariate(1) for _ in range(ways)]
    total = sum(odds)
    return [each / total for each in odds]


def draw_time(function, calls):
    """Returns the cycles that are spent at each offset. An endless loop counts as one lap a call."""
    ways = function.ways()
    chances = [draw_chances(len(each)) for each in ways]

    # Any other loop is only left by the branch at its end.
    around = {
        targets[0]: chances[at][0]
        for at, (opcode, targets) in enumerate(function.code)
        if opcode == "branch" and targets[0] <= at
    }
    runs = [calls] + [0] * (len(ways) - 1)
    for at in range(len(ways)):
        runs[at] /= 1 - around.get(at, 0)
        for to, chance in zip(ways[at], chances[at]):
            if to > at:
                runs[to] += runs[at] * chance
    return [times * cycles for times, cycles in zip(runs, function.cycles())]


def interpreter_of(cases):
    function = Function(rng, LONGEST_STRETCH)
    targets = function.emit("switch")
    for _ in range(cases):
        targets.append(len(function.code))
        function.statements(branches=1)
        function.emit("jump").append(0)
    return function


def check_balance(section):
    inflow = collections.Counter({section.blocks[0].name: section.entries})
    for block in section.blocks:
        for way in block.ways:
            inflow[way.to] += way.times
    for block in section.blocks:
        outflow = sum(way.times for way in block.ways)
        assert inflow[block.name] == block.count == outflow, (section.name, block)


def check_time(section):
    ways = [way for block in section.blocks for way in block.ways]
    unfinished = sum(way.times for way in ways if way.to == "(unfinished)")
    forced = sum(way.times == 1 for way in ways)  # Only a single run can be a forced one.
    one_run_of_each = sum(block.cycles for block in section.blocks)
    missing = section.samples * PERIOD - sum(block.count * block.cycles for block in section.blocks)
    # The only endless loop here is the interpreter's, which has no code before it.
    assert unfinished == (section.name == "interpreter"), section.name
    assert missing <= one_run_of_each + unfinished * PERIOD, (section.name, missing)
    assert -missing <= one_run_of_each * (1 + forced), (section.name, missing)


def check_counts(report):
    for section in command.sections(report):
        check_balance(section)
        check_time(section)
        for block in section.blocks:
            assert (block.basis == "inferred") == (block.landed == 0), (section.name, block)
            assert block.landed == 0 or block.count > 0, (section.name, block)


def check_rounded(plain, report):
    """Checks that just the runs changed, by less than the multiple, and that they balance."""
    before, after = (text[text.index("\nfn ") :].replace(",", "") for text in (plain, report))
    for old, new in zip(before.split(), after.split(), strict=True):
        if old != new and old != "entry":
            assert new != "0" and command.runs(new) % MULTIPLE == 0, (old, new)
            assert old != "0" and abs(command.runs(new) - command.runs(old)) < MULTIPLE, (old, new)

    for section in command.sections(report):
        check_balance(section)
        assert all(block.count % MULTIPLE == 0 for block in section.blocks), section.name


def check_program(name, functions, sample_count):
    """`functions` has each one by its name. The first is called the most, and the rest fall away."""
    code, time = [], []
    for rank, (function_name, function) in enumerate(functions.items()):
        code.append(function.source(function_name))
        time += draw_time(function, calls=1 / (rank + 1))
    last = len(time) - 1
    fired = rng.choices(range(last + 1), time, k=sample_count)
    samples = "".join(f"{min(at + 1 + i % 3, last)}\n" for i, at in enumerate(fired))

    def report_with(options):
        text, seconds = command.run("".join(code), samples, options)
        print(f"{name}: {last + 1:,} instructions in {seconds:.1f} s", *options, flush=True)
        return text

    # One function only uses one core, so the two run side by side.
    with concurrent.futures.ThreadPoolExecutor() as pool:
        report, rounded = pool.map(report_with, [[], ["--round", str(MULTIPLE)]])
    assert report.startswith(f"{sample_count:,} samples")
    assert "not settled" not in report  # These samples ignore the branches, so they fit no skid.
    check_counts(report)
    check_rounded(report, rounded)


service = {
    f"f{rank}": nested_function(rng, rng.randint(1, 18), LONGEST_STRETCH) for rank in range(10_000)
}
check_program("service", service, 2_000_000)

long_function = {"long": nested_function(rng, 3_300, LONGEST_STRETCH)}
check_program("long", long_function, 1_000_000)
check_program("long_and_sparse", long_function, 2_000)

check_program("interpreter", {"interpreter": interpreter_of(2_000)}, 1_000_000)
