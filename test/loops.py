#!/usr/bin/env python3
"""Runs the built program, $PROGRAM, on loops in a row, and counts the ranges that hold the truth."""
import random
import sys

sys.dont_write_bytecode = True
from ranges import Function, measure_ranges


class Row(Function):
    """Short loops in a row. Each has one of the bodies, and goes around with one of the chances."""

    def __init__(self, loops, bodies, chances):
        self.bodies, self.chances = bodies, chances
        super().__init__(random.Random(loops), loops)

    def statements(self, branches):
        for _ in range(branches):
            top = len(self.code)
            for opcode in self.rng.choice(self.bodies).split():
                self.emit(opcode)
            self.emit("branch").append(top)

    def odds(self, ways):
        chance = self.rng.choice(self.chances)
        return [chance, 1 - chance][:ways]


for loops, widest in [(12, 45), (20, 55), (40, 65), (100, 80)]:
    alike = Row(loops, ["load add"], [0.2])
    for count in [30, 100, 300, 1_000]:
        share, mean_width = measure_ranges([alike] * (600 // loops), count)
        assert share >= 0.9
    assert mean_width <= widest

    # Loops that hardly ever go around are the worst case, however many samples they have.
    rare = Row(loops, ["load add"], [0.02])
    mixed = Row(loops, ["add", "load add", "mul store cmp", "load load"], [0.02, 0.2, 0.5, 0.8])
    for row, count in [(rare, 100), (rare, 20_000), (mixed, 100), (mixed, 1_000)]:
        assert measure_ranges([row] * (200 // loops), count)[0] >= 0.9
