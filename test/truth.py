"""Simulates runs, and counts the ranges that hold their true chances. The scripts share this."""
import collections
import itertools

import command

TRACE_SIZE = 100_000


class Trace:
    """Many calls of a function. `draw_odds` gives the odds for an instruction's number of ways."""

    def __init__(self, function, draw_odds):
        self.function, self.rng = function, function.rng
        ways, cycles = function.ways(), function.cycles()
        odds = [draw_odds(len(each)) for each in ways]
        path = [0]
        while ways[path[-1]] or len(path) < TRACE_SIZE:
            onward = ways[path[-1]] or [0]
            path += self.rng.choices(onward, odds[path[-1]]) if len(onward) > 1 else onward

        self.path = path
        self.runs = collections.Counter(path)
        self.steps = collections.Counter(zip(path, path[1:]))
        self.clock = list(itertools.accumulate(cycles[at] for at in path))

    def samples(self, count):
        """Samples a run that repeats the trace, with the default skid."""
        for step in self.rng.choices(range(len(self.path)), cum_weights=self.clock, k=count):
            for _ in range(self.rng.randint(1, 3)):
                step += self.function.code[self.path[step]][0] not in ("call", "ret")
            yield self.path[step]


def judge(section, trace, address):
    """Yields whether each range holds the true chance, and its width."""

    def offset(name):
        return int(name[1:]) - (address if name[0] == "@" else 0)

    for block in section.blocks:
        for way in block.ways:
            if not way.range:
                continue
            branch = offset(block.name)
            while not trace.function.code[branch][1]:
                branch += 1
            low, high = way.range
            runs, taken = trace.runs[branch], trace.steps[branch, offset(way.to)]
            if runs:  # A branch that never really ran has no true chance.
                yield low * runs <= 100 * taken <= high * runs, high - low


def measure_ranges(traces, sample_count):
    """Returns the share of the ranges that hold the truth, and their mean width."""
    addresses = [0, *itertools.accumulate(len(trace.function.code) for trace in traces)]
    code, samples = "", []
    for index, trace in enumerate(traces):
        code += trace.function.source(f"f{index}")
        samples += (f"{addresses[index] + at}\n" for at in trace.samples(sample_count))

    report, seconds = command.run(code, "".join(samples), ["--ranges"])
    verdicts = []
    for section in command.sections(report):
        index = int(section.name[1:])
        verdicts += judge(section, traces[index], addresses[index])
    held, width = (sum(column) / len(verdicts) for column in zip(*verdicts))
    print(
        f"{len(traces)} functions, {addresses[-1]:,} instructions, {sample_count:,} samples each:",
        f"{held:.1%} of {len(verdicts):,} ranges held, {width:.0f} points wide, in {seconds:.1f} s",
        flush=True,
    )
    return held, width
