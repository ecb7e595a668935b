#!/usr/bin/env python3
"""Runs the built program, $PROGRAM, on large inputs, and checks its counts' balance and time."""
import collections
import concurrent.futures
import os
import random
import subprocess
import time

PERIOD = 10_000
MULTIPLE = 5_000
CYCLES = {"add": 1, "mov": 1, "store": 2, "call": 2, "mul": 3, "load": 4, "div": 20}
OPCODES = ["add", "add", "mov", "mov", "load", "load", "store", "mul", "div", "call"]


class Program:
    """Code of nested choices and loops, and the time that's spent at each address."""

    def __init__(self):
        self.random = random.Random(1)
        self.lines, self.time, self.labels = [], [], 0

    def emit(self, text, cycles, runs):
        self.lines.append(text)
        self.time.append(cycles * runs)

    def new_label(self):
        self.labels += 1
        return f"L{self.labels}"

    def straight(self, runs):
        for opcode in self.random.choices(OPCODES, k=self.random.randint(1, 6)):
            self.emit(opcode, CYCLES[opcode], runs)

    def statement(self, runs, depth):
        self.straight(runs)
        if depth == 0:
            return
        label, chance = self.new_label(), self.random.choice([0.01, 0.2, 0.5, 0.7, 0.9])
        if self.random.random() < 0.3:
            self.lines.append(f"{label}:")
            self.statement(runs / (1 - chance), depth - 1)
            self.emit(f"branch r, {label}", 1, runs / (1 - chance))
        else:
            self.emit(f"branch r, {label}", 1, runs)
            self.statement(runs * (1 - chance), depth - 1)
            self.emit(f"jump {label}_end", 1, runs * (1 - chance))
            self.lines.append(f"{label}:")
            self.statement(runs * chance, depth - 1)
            self.lines.append(f"{label}_end:")
        self.straight(runs)

    def function(self, statements, runs):
        self.lines.append(f"fn {self.new_label()}")
        for _ in range(statements):
            self.statement(runs, self.random.randint(1, 3))
        self.emit("ret", 2, runs)

    def interpreter(self, cases):
        labels = [self.new_label() for _ in range(cases)]
        self.lines += ["fn interpreter", "top:"]
        self.emit("switch r, " + ", ".join(labels), 3, cases)
        for label in labels:
            self.lines.append(f"{label}:")
            runs = self.random.expovariate(1)
            self.statement(runs, 1)
            self.emit("jump top", 1, runs)


def check_counts(report):
    for section in report.split("\nfn ")[1:]:
        title, *rows = section.split("\n\n")[0].splitlines()
        if title.endswith("no samples"):
            continue
        counts, inflow, outflow = {}, collections.Counter(), collections.Counter()
        counted = one_run_of_each = forced = 0
        for row in rows:
            words = row.replace(",", "").split()
            if words[0] in ("block", "not"):
                continue
            if len(words) > 3:
                block = words[0]
                counts[block] = int(words[5])
                counted += counts[block] * int(words[1])
                one_run_of_each += int(words[1])
                assert (words[6] == "inferred") == (words[2] == "0"), row
                assert words[2] == "0" or counts[block] > 0, row
                words = words[7:]
            inflow[words[0]] += int(words[1])
            outflow[block] += int(words[1])
            forced += words[1] == "1"  # Only a single run can be a forced one.
        inflow[next(iter(counts))] += int(title.replace(",", "").split()[-2])
        for block, count in counts.items():
            assert inflow[block] == count == outflow[block], (title, block)
        missing = int(title.replace(",", "").split()[1]) * PERIOD - counted
        # The only endless loop here is the interpreter's, which has no code before it.
        assert inflow["(unfinished)"] == title.startswith("interpreter"), title
        assert missing <= one_run_of_each + inflow["(unfinished)"] * PERIOD, (title, counted)
        assert -missing <= one_run_of_each * (1 + forced), (title, counted)


def check_rounded(plain, report, multiple):
    """Checks that just the runs changed, by less than the multiple, and that they balance."""

    def runs(word):
        return 0 if word.startswith("<") else int(word)

    for before, after in zip(plain.split("\nfn ")[1:], report.split("\nfn ")[1:], strict=True):
        before, after = before.replace(",", ""), after.replace(",", "")
        for old, new in zip(before.split(), after.split(), strict=True):
            if old != new and old != "entry":
                assert new != "0" and runs(new) % multiple == 0, (old, new)
                assert old != "0" and abs(runs(new) - runs(old)) < multiple, (old, new)

        title, *rows = after.split("\n\n")[0].splitlines()
        counts, inflow, outflow = {}, collections.Counter(), collections.Counter()
        for words in map(str.split, rows):
            if words[0] in ("block", "not"):
                continue
            if len(words) > 3:
                block = words[0]
                inflow[block] += 0 if counts else runs(title.split()[-2])
                counts[block] = runs(words[5])
                words = words[7:]
            inflow[words[0]] += runs(words[1])
            outflow[block] += runs(words[1])
        for block, count in counts.items():
            assert inflow[block] == count == outflow[block], (title, block)
            assert count % multiple == 0, (title, block)


def run(name, program, sample_count):
    with open(f"{name}.asm", "w") as file:
        file.write("\n".join(program.lines))
    last = len(program.time) - 1
    fired = program.random.choices(range(last + 1), program.time, k=sample_count)
    with open(f"{name}.samples", "w") as file:
        file.writelines(f"{min(at + 1 + i % 3, last)}\n" for i, at in enumerate(fired))

    def report_with(options):
        start = time.monotonic()
        command = [os.environ["PROGRAM"], f"{name}.asm", f"{name}.samples", *options]
        text = subprocess.run(command, check=True, stdout=subprocess.PIPE, text=True).stdout
        seconds = time.monotonic() - start
        print(f"{name}: {last + 1:,} instructions in {seconds:.1f} s", *options, flush=True)
        return text

    # One function only uses one core, so the two run side by side.
    with concurrent.futures.ThreadPoolExecutor() as pool:
        report, rounded = pool.map(report_with, [[], ["--round", str(MULTIPLE)]])
    assert report.startswith(f"{sample_count:,} samples")
    assert "not settled" not in report  # These samples ignore the branches, so they fit no skid.
    check_counts(report)
    check_rounded(report, rounded, MULTIPLE)


service = Program()
for rank in range(10_000):
    service.function(service.random.randint(1, 5), 1 / (rank + 1))
run("service", service, 2_000_000)

long_function = Program()
long_function.function(1_000, 1)
run("long", long_function, 1_000_000)
run("long_and_sparse", long_function, 2_000)

interpreter = Program()
interpreter.interpreter(2_000)
run("interpreter", interpreter, 1_000_000)
