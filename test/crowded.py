#!/usr/bin/env python3
# Runs the built program, $PROGRAM, on registers in which an owner holds many spellings of one name.
import itertools
import os
import random
import resource
import subprocess
from pathlib import Path


def write(file, lines):
    Path(file).write_text("".join(f"{line}\n" for line in lines), encoding="utf-8")


def run(command, table, names, *more, exit_code=0):
    """Returns the report's lines. The 10 seconds are the processor's, over all its cores, so that a
    busy machine doesn't fail the test."""
    write("policy", ["max-length 63", *table])
    write("names", names)
    done = subprocess.run(
        [os.environ["PROGRAM"], command, "policy", "names", *more],
        capture_output=True,
        encoding="utf-8",
        preexec_fn=lambda: resource.setrlimit(resource.RLIMIT_CPU, (10, 10)),
    )
    assert done.returncode == exit_code, f"{command} with {table}: {done.returncode} {done.stderr}"
    return done.stdout.splitlines()


def expect(actual, expected):
    assert actual == expected, f"expected {expected}, but got {actual}"


def expect_total(table, names, total):
    line = f"Reserved in all: {total:,} spellings for {len(set(names)):,} names."
    expect(run("sizes", table, names, "--total")[-1], line)


def expect_all_allowed(table, names, day, gain):
    write("day", day)
    verdicts = f"{len(day):,} applications: {len(day):,} allowed, 0 blocked, 0 refused."
    expect(run("apply", table, names, "day")[:2], [verdicts, f"Newly reserved: {gain:,} spellings."])


def expect_no_clash(table, names):
    count = len(set(names))
    expect(run("clashes", table, names), [f"0 clashes among {count:,} names."])
    bundles = f"Bundles that grow: 0 of {count:,}"
    unchanged = [bundles, "New clashes: 0", "Existing clashes that grow: 0"]
    expect(run("impact", table, names, "ü = ue"), unchanged)


def accented(count, name):
    rng = random.Random(1)
    return ["".join(rng.choice("eeéè") if c == "e" else c for c in name) + " Ann" for _ in range(count)]


# Each bundle overlaps all the others, and none has all of their spellings.
names = accented(200, "federation-europeenne-des-entreprises-de-recherche")
expect_total(["e = é", "e = è"], names, 4_781_062)
expect_all_allowed(["e = é", "e = è"], [], names, 4_781_062)

# The bundles are small, but every one has the plain spelling.
name = "federation-europeenne-des-eleves"
expect_total(["é -> e", "è -> e"], [f"{name} Ann", *accented(20_000, name)], 39_919)

# These all have the same bundle, and there's nobody to clash with.
choices = itertools.islice(itertools.product("eéèêë", repeat=7), 50_000)
names = ["f%sd%sration-%surop%s%snn%s-d%ss-arts Ann" % each for each in choices]
expect_no_clash(["e = é = è = ê = ë"], names)
expect_no_clash(["e = é = è = ê = ë"], names + [f"federation-{n} Owner {n}" for n in range(5000)])

# Tables of each kind, with what each form of a letter may be written as.
KINDS = [
    (["e = é = è"], {"e": "e é è", "é": "e é è", "è": "e é è"}),
    (["e = é", "e = è"], {"e": "e é è", "é": "e é", "è": "e è"}),
    (["é -> e", "è -> e"], {"e": "e", "é": "e é", "è": "e è"}),
    (["e -> é", "e -> è"], {"e": "e é è", "é": "é", "è": "è"}),
    (["ö -> oe", "ø = oe"], {"oe": "oe ø", "ö": "oe ö", "ø": "oe ø"}),
]


def draw(count, forms, places):
    rng = random.Random(count)
    return [rng.choices(list(forms), k=places) for _ in range(count)]


def listed(crowd, ending, owner):
    return [f"{'t'.join(choices)}{ending} {owner}" for choices in crowd]


def reserved(crowd, forms):
    """Counts the crowd's spellings by giving each possible one a bit."""
    marked = 0
    for choices in crowd:
        bundle = 1
        for place, form in enumerate(choices):
            shifts = [list(forms).index(each) * len(forms) ** place for each in forms[form].split()]
            bundle = sum(bundle << shift for shift in shifts)
        marked |= bundle
    return bin(marked).count("1")


def overlap(first, second, forms):
    return all(set(forms[a].split()) & set(forms[b].split()) for a, b in zip(first, second))


for table, forms in KINDS:
    many = draw(15_000, forms, 10)
    expect_total(table, listed(many, "s", "Ann"), reserved(many, forms))

    long = draw(200, forms, 13)
    names = listed(long, "s", "Ann")
    expect_total(table, names, reserved(long, forms))
    gain = reserved(long, forms) - reserved(long[:150], forms)
    expect_all_allowed(table, names[:150], names[150:], gain)

    # Another owner's crowd differs only in its last letter, and the two are listed in turns.
    both = zip(listed(many, "s", "Ann"), listed(many, "z", "Bob"))
    names = [name for pair in both for name in pair]
    expect_no_clash(table, names)

    # One rival, in the middle of the register, doesn't bring the cost back.
    rival = many[0]
    names.insert(len(names) // 2, *listed([rival], "s", "Eve"))
    count = len({tuple(choices) for choices in many if overlap(choices, rival, forms)})
    heading = f"{count:,} clashes among {len(set(names)):,} names."
    expect(run("clashes", table, names, exit_code=1)[0], heading)
