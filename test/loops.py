#!/usr/bin/env python3
"""Runs the built program, $PROGRAM, on loops in a row, and counts the ranges that hold the truth."""
import random

from machine import Function
from truth import Trace, measure_ranges


def row_of(loops, bodies, chances):
    """Each loop has one of the bodies, and goes around with one of the chances."""
    rng = random.Random(loops)
    function = Function(rng)
    for _ in range(loops):
        top = len(function.code)
        for opcode in rng.choice(bodies).split():
            function.emit(opcode)
        function.emit("branch").append(top)
    function.emit("ret")

    def draw_odds(ways):
        chance = rng.choice(chances)
        return [chance, 1 - chance][:ways]

    return Trace(function, draw_odds)


for loops, widest in [(12, 45), (20, 55), (40, 65), (100, 80)]:
    alike = row_of(loops, ["load add"], [0.2])
    for count in [30, 100, 300, 1_000]:
        share, mean_width = measure_ranges([alike] * (600 // loops), count)
        assert share >= 0.9
    assert mean_width <= widest

    # Loops that hardly ever go around are the worst case, however many samples they have.
    rare = row_of(loops, ["load add"], [0.02])
    mixed = row_of(loops, ["add", "load add", "mul store cmp", "load load"], [0.02, 0.2, 0.5, 0.8])
    for row, count in [(rare, 100), (rare, 20_000), (mixed, 100), (mixed, 1_000)]:
        assert measure_ranges([row] * (200 // loops), count)[0] >= 0.9
