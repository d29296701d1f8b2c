#!/usr/bin/env python3
"""Checks that a sample takes a small, fixed amount of work, however long the bolt has been turning.

Both checks count instructions and not time, so a busy machine doesn't upset them.
"""
import os
import platform
import re
import shutil
import subprocess
import sys
import tempfile

# These leave some room over what the code takes today, which this script prints.
LONGEST_PATH = 1500
MEAN_PER_SAMPLE = 600


def run(*command):
    done = subprocess.run(command, capture_output=True, text=True)
    if done.returncode != 0:
        sys.exit(f"{' '.join(command)} failed:\n{done.stdout}{done.stderr}")
    return done.stdout + done.stderr


class Program:
    """The machine code of a program for x86-64."""

    def __init__(self, path):
        self.functions = {}  # by name, with the address of each
        self.instructions = {}  # by address: its function, its text and the address after it
        self.bytes = {}
        for line in run("objdump", "-d", "-w", "-z", path).splitlines():
            if heading := re.fullmatch(r"([0-9a-f]+) <([^#]*).*>:", line):
                name = heading[2]
                self.functions[name] = int(heading[1], 16)
            elif row := re.fullmatch(r" *([0-9a-f]+):\t([0-9a-f ]+)\t(.*)", line):
                address, code = int(row[1], 16), bytes.fromhex(row[2])
                self.instructions[address] = (name, row[3], address + len(code))
                self.bytes.update(enumerate(code, address))

        self.lengths = {}

    def longest_path(self, address):
        """The most instructions that can run from here until this function returns."""
        name, text, after = self.instructions[address]
        if address in self.lengths:
            return self.lengths[address] or sys.exit(f"{name} has a loop or a recursion, at: {text}")

        self.lengths[address] = None  # It's on the path that's being followed.
        target = re.match(r"(call|j\w+) +([0-9a-f]+) <", text)
        if text.startswith(("ret", "ud2")) or re.match(r"call.*<runtime\.panic>", text):
            rest = 0  # Attempt.step is proved never to panic.
        elif target and target[1] == "call":
            rest = self.longest_path(int(target[2], 16)) + self.longest_path(after)
        elif target:
            ways = [int(target[2], 16)] + ([] if target[1] == "jmp" else [after])
            rest = max(map(self.longest_path, ways))
        elif re.match(r"jmp +\*", text):
            rest = max(map(self.longest_path, self.jump_table(address)))
        elif re.search(r"\b(call|j\w+|rep\w*|loop\w*|syscall|int3?)\b", text.split("#")[0]):
            sys.exit(f"{name} does an unknown amount of work, at: {text}")
        else:
            rest = self.longest_path(after)

        self.lengths[address] = 1 + rest
        return 1 + rest

    def jump_table(self, jump):
        """Where a `match` may go. Its table holds offsets, and lies after its function's code."""
        name = self.instructions[jump][0]
        tables = {
            address: int(found[1], 16)
            for address, (owner, text, _) in self.instructions.items()
            if owner == name and (found := re.match(r"lea .*\(%rip\).*# ([0-9a-f]+)", text))
        }

        loads = [address for address in tables if jump - 16 <= address < jump]
        start = at = tables[max(loads)] if loads else sys.exit(f"{name} jumps who knows where")
        targets = []
        while at + 3 in self.bytes and (at == start or at not in tables.values()):
            offset = bytes(self.bytes[at + i] for i in range(4))
            target = start + int.from_bytes(offset, "little", signed=True)
            if not self.functions[name] <= target < start:
                break
            targets.append(target)
            at += 4

        return targets or sys.exit(f"{name} has a jump table that can't be read")


def check_every_path(folder):
    """The state machine's code has no loop, so its longest path limits any sample in any state."""
    run("stet", "build", "bench/main.stet", "-o", f"{folder}/bench")
    program = Program(f"{folder}/bench")
    step = program.functions.get("attempt.Attempt.step")
    if step is None:
        sys.exit("the benchmark has inlined every call of Attempt.step, so there's no copy to read")

    longest = program.longest_path(step)
    print(f"no step can take more than {longest} instructions")
    if longest > LONGEST_PATH:
        sys.exit(f"that's over the limit of {LONGEST_PATH}")


def check_long_attempts(folder):
    """The driver's own loop is around that code, so this counts all that `fasten` does."""
    run("stet", "build", "bench/endless.stet", "-o", f"{folder}/endless")

    def instructions(stage, samples):
        counter = ["valgrind", "--tool=cachegrind", "--cache-sim=no"]
        report = run(*counter, f"--cachegrind-out-file={folder}/counts", f"{folder}/endless", stage, str(samples))
        return int(re.search(r"I +refs: +([\d,]+)", report)[1].replace(",", ""))

    def mean(stage, first):
        return (instructions(stage, first + 5000) - instructions(stage, first)) / 5000

    for stage in ["backing", "running_down", "tightening", "braking"]:
        early = mean(stage, 1000)
        if not 0 < early <= MEAN_PER_SAMPLE:
            sys.exit(f"{stage}: {early:.0f} instructions a sample, and the limit is {MEAN_PER_SAMPLE}")

        late = mean(stage, 300_000)
        print(f"{stage}: {early:.0f} instructions a sample at first, and {late:.0f} after 300,000")
        if late > 1.01 * early:
            sys.exit("the work grows with the samples so far")


def main():
    if platform.machine() != "x86_64" or not all(map(shutil.which, ["objdump", "valgrind"])):
        with open(os.environ["SKIP_FILE"], "w") as file:
            file.write("it needs x86-64, objdump and valgrind")
        return

    sys.setrecursionlimit(100_000)
    with tempfile.TemporaryDirectory() as folder:
        check_every_path(folder)
        check_long_attempts(folder)


main()
