"""Draws code for the invented machine. The scripts here share this."""

CYCLES = {"store": 2, "call": 2, "ret": 2, "mul": 3, "switch": 3, "load": 4, "div": 20}
OPCODES = ["add", "add", "mov", "mov", "cmp", "load", "load", "store", "mul", "div", "call"]


class Function:
    """Its code has an opcode and the offsets of its labels for each instruction."""

    def __init__(self, rng, longest_stretch=5):
        self.rng, self.longest_stretch = rng, longest_stretch
        self.code = []

    def emit(self, opcode):
        self.code.append((opcode, []))
        return self.code[-1][1]

    def straight(self):
        for opcode in self.rng.choices(OPCODES, k=self.rng.randint(1, self.longest_stretch)):
            self.emit(opcode)

    def statements(self, branches):
        """Adds nested choices and loops, with this many branches and switches."""
        self.straight()
        while branches:
            inner = self.rng.randrange(min(branches, 4))
            branches -= 1 + inner
            kind = self.rng.choice(["if", "if", "else", "else", "loop", "loop", "switch"])
            if kind == "loop":
                top = len(self.code)
                self.statements(inner)
                self.emit("branch").append(top)
            else:
                targets = self.emit("switch" if kind == "switch" else "branch")
                if kind == "switch":
                    targets.append(len(self.code))
                self.statements(inner)
                to_end = [targets] if kind == "if" else []
                for _ in range({"if": 0, "else": 1, "switch": 2}[kind]):
                    to_end.append(self.emit("jump"))
                    targets.append(len(self.code))
                    self.straight()
                for each in to_end:
                    each.append(len(self.code))
            self.straight()

    def cycles(self):
        return [CYCLES.get(opcode, 1) for opcode, _ in self.code]

    def ways(self):
        """Returns the offsets that can follow each instruction, with its labels first."""
        return [
            targets + ([] if opcode in ("jump", "switch", "ret") else [at + 1])
            for at, (opcode, targets) in enumerate(self.code)
        ]

    def source(self, name):
        labeled = {target for _, targets in self.code for target in targets}
        lines = [f"fn {name}"]
        for at, (opcode, targets) in enumerate(self.code):
            if at in labeled:
                lines.append(f"L{at}:")
            register = ["r"] if opcode in ("branch", "switch") else []
            lines.append(opcode + " " + ", ".join(register + [f"L{to}" for to in targets]))
        return "\n".join(lines) + "\n"


def nested_function(rng, branches, longest_stretch=5):
    function = Function(rng, longest_stretch)
    function.statements(branches)
    function.emit("ret")
    return function
