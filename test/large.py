#!/usr/bin/env python3
"""Runs the built program, $PROGRAM, on large inputs, and checks its counts' balance and time."""
import collections
import concurrent.futures
import random

import command

PERIOD = 10_000
MULTIPLE = 5_000
CYCLES = {"add": 1, "mov": 1, "store": 2, "call": 2, "mul": 3, "load": 4, "div": 20}
OPCODES = ["add", "add", "mov", "mov", "load", "load", "store", "mul", "div", "call"]


class Program:
    """Code of nested choices and loops, and the time that's spent at each address."""

    def __init__(self):
        self.random = random.Random(1)
        self.lines, self.time, self.labels = [], [], 0

    def emit(self, text, cycles, runs):
        self.lines.append(text)
        self.time.append(cycles * runs)

    def new_label(self):
        self.labels += 1
        return f"L{self.labels}"

    def straight(self, runs):
        for opcode in self.random.choices(OPCODES, k=self.random.randint(1, 6)):
            self.emit(opcode, CYCLES[opcode], runs)

    def statement(self, runs, depth):
        self.straight(runs)
        if depth == 0:
            return
        label, chance = self.new_label(), self.random.choice([0.01, 0.2, 0.5, 0.7, 0.9])
        if self.random.random() < 0.3:
            self.lines.append(f"{label}:")
            self.statement(runs / (1 - chance), depth - 1)
            self.emit(f"branch r, {label}", 1, runs / (1 - chance))
        else:
            self.emit(f"branch r, {label}", 1, runs)
            self.statement(runs * (1 - chance), depth - 1)
            self.emit(f"jump {label}_end", 1, runs * (1 - chance))
            self.lines.append(f"{label}:")
            self.statement(runs * chance, depth - 1)
            self.lines.append(f"{label}_end:")
        self.straight(runs)

    def function(self, statements, runs):
        self.lines.append(f"fn {self.new_label()}")
        for _ in range(statements):
            self.statement(runs, self.random.randint(1, 3))
        self.emit("ret", 2, runs)

    def interpreter(self, cases):
        labels = [self.new_label() for _ in range(cases)]
        self.lines += ["fn interpreter", "top:"]
        self.emit("switch r, " + ", ".join(labels), 3, cases)
        for label in labels:
            self.lines.append(f"{label}:")
            runs = self.random.expovariate(1)
            self.statement(runs, 1)
            self.emit("jump top", 1, runs)


def check_balance(section):
    inflow = collections.Counter({section.blocks[0].name: section.entries})
    for block in section.blocks:
        for way in block.ways:
            inflow[way.to] += way.times
    for block in section.blocks:
        outflow = sum(way.times for way in block.ways)
        assert inflow[block.name] == block.count == outflow, (section.name, block)


def check_time(section):
    ways = [way for block in section.blocks for way in block.ways]
    unfinished = sum(way.times for way in ways if way.to == "(unfinished)")
    forced = sum(way.times == 1 for way in ways)  # Only a single run can be a forced one.
    one_run_of_each = sum(block.cycles for block in section.blocks)
    missing = section.samples * PERIOD - sum(block.count * block.cycles for block in section.blocks)
    # The only endless loop here is the interpreter's, which has no code before it.
    assert unfinished == (section.name == "interpreter"), section.name
    assert missing <= one_run_of_each + unfinished * PERIOD, (section.name, missing)
    assert -missing <= one_run_of_each * (1 + forced), (section.name, missing)


def check_counts(report):
    for section in command.sections(report):
        check_balance(section)
        check_time(section)
        for block in section.blocks:
            assert (block.basis == "inferred") == (block.landed == 0), (section.name, block)
            assert block.landed == 0 or block.count > 0, (section.name, block)


def check_rounded(plain, report):
    """Checks that just the runs changed, by less than the multiple, and that they balance."""
    before, after = (text[text.index("\nfn ") :].replace(",", "") for text in (plain, report))
    for old, new in zip(before.split(), after.split(), strict=True):
        if old != new and old != "entry":
            assert new != "0" and command.runs(new) % MULTIPLE == 0, (old, new)
            assert old != "0" and abs(command.runs(new) - command.runs(old)) < MULTIPLE, (old, new)

    for section in command.sections(report):
        check_balance(section)
        assert all(block.count % MULTIPLE == 0 for block in section.blocks), section.name


def check(name, program, sample_count):
    code = "\n".join(program.lines)
    last = len(program.time) - 1
    fired = program.random.choices(range(last + 1), program.time, k=sample_count)
    samples = "".join(f"{min(at + 1 + i % 3, last)}\n" for i, at in enumerate(fired))

    def report_with(options):
        text, seconds = command.run(code, samples, options)
        print(f"{name}: {last + 1:,} instructions in {seconds:.1f} s", *options, flush=True)
        return text

    # One function only uses one core, so the two run side by side.
    with concurrent.futures.ThreadPoolExecutor() as pool:
        report, rounded = pool.map(report_with, [[], ["--round", str(MULTIPLE)]])
    assert report.startswith(f"{sample_count:,} samples")
    assert "not settled" not in report  # These samples ignore the branches, so they fit no skid.
    check_counts(report)
    check_rounded(report, rounded)


service = Program()
for rank in range(10_000):
    service.function(service.random.randint(1, 5), 1 / (rank + 1))
check("service", service, 2_000_000)

long_function = Program()
long_function.function(1_000, 1)
check("long", long_function, 1_000_000)
check("long_and_sparse", long_function, 2_000)

interpreter = Program()
interpreter.interpreter(2_000)
check("interpreter", interpreter, 1_000_000)
