"""Runs the built program, $PROGRAM, and reads its report back. The scripts here share this."""
import collections
import os
import pathlib
import resource
import subprocess
import tempfile
import time

Section = collections.namedtuple("Section", "name samples entries blocks")
Block = collections.namedtuple("Block", "name cycles landed count basis ways")
Way = collections.namedtuple("Way", "to times range")


def run(code, samples, options=(), cpu_seconds=None):
    """Returns the report for the texts of the two files, and the seconds that it took."""

    def limit_time():
        resource.setrlimit(resource.RLIMIT_CPU, (cpu_seconds, cpu_seconds))

    with tempfile.TemporaryDirectory(dir=".") as folder:
        paths = [pathlib.Path(folder, name) for name in ("code", "samples")]
        for path, text in zip(paths, (code, samples)):
            path.write_text(text)
        start = time.monotonic()
        done = subprocess.run(
            [os.environ["PROGRAM"], *paths, *options],
            check=True,
            stdout=subprocess.PIPE,
            text=True,
            preexec_fn=limit_time if cpu_seconds else None,
        )
        return done.stdout, time.monotonic() - start


def runs(word):
    """Reads a figure that has no commas. One that's less than the multiple stands for 0."""
    return 0 if word.startswith("<") else int(word)


def sections(report):
    """Yields the title and the table of each function that has samples."""
    for text in report.replace(",", "").split("\nfn ")[1:]:
        title, *rows = map(str.split, text.split("\n\n")[0].splitlines())
        if not rows:
            continue
        heading = next(at for at, words in enumerate(rows) if words[0] == "block")
        blocks = []
        for words in rows[heading + 1 :]:
            if len(words) > 4:
                name, cycles, landed, _, _, count, basis, *words = words
                blocks.append(Block(name, int(cycles), int(landed), runs(count), basis, []))
            ends = tuple(map(int, words[3].rstrip("%").split("-"))) if len(words) > 3 else None
            blocks[-1].ways.append(Way(words[0], runs(words[1]), ends))
        yield Section(title[0].rstrip(":"), int(title[1]), runs(title[-2]), blocks)
