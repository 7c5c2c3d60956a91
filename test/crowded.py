#!/usr/bin/env python3
# Runs the built program, $PROGRAM, on registers in which an owner holds many spellings of one name.
import os
import random
import resource
import subprocess
from pathlib import Path


def write(file, lines):
    Path(file).write_text("".join(f"{line}\n" for line in lines), encoding="utf-8")


def run(command, table, names, *more, exit_code=0):
    """Returns the report's lines. The 10 seconds are the processor's, over all its cores, so that a
    busy machine doesn't fail the test."""
    write("policy", ["max-length 63", *table])
    write("names", names)
    done = subprocess.run(
        [os.environ["PROGRAM"], command, "policy", "names", *more],
        capture_output=True,
        encoding="utf-8",
        preexec_fn=lambda: resource.setrlimit(resource.RLIMIT_CPU, (10, 10)),
    )
    assert done.returncode == exit_code, f"{command} with {table}: {done.returncode} {done.stderr}"
    return done.stdout.splitlines()


def expect(actual, expected):
    assert actual == expected, f"expected {expected}, but got {actual}"


def expect_total(table, names, total):
    line = f"Reserved in all: {total:,} spellings for {len(set(names)):,} names."
    expect(run("sizes", table, names, "--total")[-1], line)


def expect_all_allowed(table, names, day, gain):
    write("day", day)
    verdicts = f"{len(day):,} applications: {len(day):,} allowed, 0 blocked, 0 refused."
    expect(run("apply", table, names, "day")[:2], [verdicts, f"Newly reserved: {gain:,} spellings."])


def accented(count, name):
    rng = random.Random(1)
    return ["".join(rng.choice("eeéè") if c == "e" else c for c in name) + " Ann" for _ in range(count)]


# Each bundle overlaps all the others, and none has all of their spellings.
names = accented(200, "federation-europeenne-des-entreprises-de-recherche")
expect_total(["e = é", "e = è"], names, 4_781_062)
expect_all_allowed(["e = é", "e = è"], [], names, 4_781_062)

# The bundles are small, but every one has the plain spelling.
name = "federation-europeenne-des-eleves"
expect_total(["é -> e", "è -> e"], [f"{name} Ann", *accented(20_000, name)], 39_919)
