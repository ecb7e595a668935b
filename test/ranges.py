#!/usr/bin/env python3
"""Runs the built program, $PROGRAM, on simulated runs, and counts the ranges that hold the truth."""
import collections
import itertools
import random

import command

CYCLES = {"store": 2, "call": 2, "ret": 2, "mul": 3, "switch": 3, "load": 4, "div": 20}
OPCODES = ["add", "add", "mov", "mov", "cmp", "load", "load", "store", "mul", "div", "call"]
TRACE_SIZE = 100_000


class Function:
    """Code of nested choices and loops, and a trace of many calls of it."""

    def __init__(self, rng, branches):
        self.rng = rng
        self.code = []  # An instruction is an opcode and the offsets of its labels.
        self.statements(branches)
        self.emit("ret")
        self.trace = self.walk()
        self.runs = collections.Counter(self.trace)
        self.steps = collections.Counter(zip(self.trace, self.trace[1:]))
        self.clock = list(itertools.accumulate(CYCLES.get(self.code[at][0], 1) for at in self.trace))

    def emit(self, opcode):
        self.code.append((opcode, []))
        return self.code[-1][1]

    def straight(self):
        for opcode in self.rng.choices(OPCODES, k=self.rng.randint(1, 5)):
            self.emit(opcode)

    def statements(self, branches):
        self.straight()
        while branches:
            inner = self.rng.randrange(min(branches, 4))
            branches -= 1 + inner
            kind = self.rng.choice(["if", "if", "else", "else", "loop", "loop", "switch"])
            if kind == "loop":
                top = len(self.code)
                self.statements(inner)
                self.emit("branch").append(top)
            else:
                targets = self.emit("switch" if kind == "switch" else "branch")
                if kind == "switch":
                    targets.append(len(self.code))
                self.statements(inner)
                to_end = [targets] if kind == "if" else []
                for _ in range({"if": 0, "else": 1, "switch": 2}[kind]):
                    to_end.append(self.emit("jump"))
                    targets.append(len(self.code))
                    self.straight()
                for each in to_end:
                    each.append(len(self.code))
            self.straight()

    def odds(self, ways):
        return self.rng.choices([0.3, 1, 1, 3, 9], k=ways)

    def walk(self):
        ways = [
            targets + ([] if opcode in ("jump", "switch", "ret") else [at + 1])
            for at, (opcode, targets) in enumerate(self.code)
        ]
        odds = [self.odds(len(each)) for each in ways]
        trace = [0]
        while ways[trace[-1]] or len(trace) < TRACE_SIZE:
            onward = ways[trace[-1]] or [0]
            trace += self.rng.choices(onward, odds[trace[-1]]) if len(onward) > 1 else onward
        return trace

    def source(self, name):
        labeled = {target for _, targets in self.code for target in targets}
        lines = [f"fn {name}"]
        for at, (opcode, targets) in enumerate(self.code):
            if at in labeled:
                lines.append(f"L{at}:")
            register = ["r"] if opcode in ("branch", "switch") else []
            lines.append(opcode + " " + ", ".join(register + [f"L{to}" for to in targets]))
        return "\n".join(lines) + "\n"

    def samples(self, count):
        """Samples a run that repeats the trace, with the default skid."""
        for step in self.rng.choices(range(len(self.trace)), cum_weights=self.clock, k=count):
            for _ in range(self.rng.randint(1, 3)):
                step += self.code[self.trace[step]][0] not in ("call", "ret")
            yield self.trace[step]


def judge(section, function, address):
    """Yields whether each range holds the true chance, and its width."""

    def offset(name):
        return int(name[1:]) - (address if name[0] == "@" else 0)

    for block in section.blocks:
        for way in block.ways:
            if not way.range:
                continue
            branch = offset(block.name)
            while not function.code[branch][1]:
                branch += 1
            low, high = way.range
            runs, taken = function.runs[branch], function.steps[branch, offset(way.to)]
            if runs:  # A branch that never really ran has no true chance.
                yield low * runs <= 100 * taken <= high * runs, high - low


def measure_ranges(functions, sample_count):
    """Returns the share of the ranges that hold the truth, and their mean width."""
    addresses = [0, *itertools.accumulate(len(function.code) for function in functions)]
    code, samples = "", []
    for index, function in enumerate(functions):
        code += function.source(f"f{index}")
        samples += (f"{addresses[index] + at}\n" for at in function.samples(sample_count))

    report, seconds = command.run(code, "".join(samples), ["--ranges"])
    verdicts = []
    for section in command.sections(report):
        index = int(section.name[1:])
        verdicts += judge(section, functions[index], addresses[index])
    held, width = (sum(column) / len(verdicts) for column in zip(*verdicts))
    print(
        f"{len(functions)} functions, {addresses[-1]:,} instructions, {sample_count:,} samples each:",
        f"{held:.1%} of {len(verdicts):,} ranges held, {width:.0f} points wide, in {seconds:.1f} s",
        flush=True,
    )
    return held, width


if __name__ == "__main__":
    service = [Function(random.Random(seed), branches=12) for seed in range(60)]
    # Ranges of 0-100% would always hold, so the widths have to stay near those in README.md.
    for count, widest in [(30, 85), (100, 70), (1_000, 40), (20_000, 15)]:
        share, mean_width = measure_ranges(service, count)
        assert share >= 0.9 and mean_width <= widest
    assert measure_ranges([Function(random.Random(0), branches=100)], 20_000)[0] >= 0.9
