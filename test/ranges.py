#!/usr/bin/env python3
"""Runs the built program, $PROGRAM, on simulated runs, and counts the ranges that hold the truth."""
import random

from machine import nested_function
from truth import Trace, measure_ranges


def nested_trace(seed, branches):
    rng = random.Random(seed)
    return Trace(nested_function(rng, branches), lambda ways: rng.choices([0.3, 1, 1, 3, 9], k=ways))


service = [nested_trace(seed, branches=12) for seed in range(60)]

# Ranges of 0-100% would always hold, so the widths have to stay near those in README.md.
for count, widest in [(30, 85), (100, 70), (1_000, 40), (20_000, 15)]:
    share, mean_width = measure_ranges(service, count)
    assert share >= 0.9 and mean_width <= widest

assert measure_ranges([nested_trace(0, branches=100)], 20_000)[0] >= 0.9
