#!/usr/bin/env python3
# Runs the built program, $PROGRAM, on registers in which an owner holds many spellings of one name.
import itertools
import os
import random
import resource
import subprocess
from pathlib import Path

ONE_GROUP = ["e = é = è = ê = ë"]

# Tables of each kind, with what each form of a letter may be written as.
KINDS = [
    (["e = é = è"], {"e": "e é è", "é": "e é è", "è": "e é è"}),
    (["e = é", "e = è"], {"e": "e é è", "é": "e é", "è": "e è"}),
    (["é -> e", "è -> e"], {"e": "e", "é": "e é", "è": "e è"}),
    (["e -> é", "e -> è"], {"e": "e é è", "é": "é", "è": "è"}),
    (["ö -> oe", "ø = oe"], {"oe": "oe ø", "ö": "oe ö", "ø": "oe ø"}),
]


# Running the program


def write(file, lines):
    Path(file).write_text("".join(f"{line}\n" for line in lines), encoding="utf-8")


def run(command, table, names, *more, exit_code=0, cpu_seconds=10):
    """Returns the report's lines. The time is the processor's, over all its cores, so that a busy
    machine doesn't fail the test."""
    write("policy", ["max-length 63", *table])
    write("names", names)
    done = subprocess.run(
        [os.environ["PROGRAM"], command, "policy", "names", *more],
        capture_output=True,
        encoding="utf-8",
        preexec_fn=lambda: resource.setrlimit(resource.RLIMIT_CPU, (cpu_seconds, cpu_seconds)),
    )
    assert done.returncode == exit_code, f"{command} with {table}: {done.returncode} {done.stderr}"
    return done.stdout.splitlines()


def expect(actual, expected):
    assert actual == expected, f"expected {expected}, but got {actual}"


def expect_total(table, names, total, cpu_seconds=10):
    line = f"Reserved in all: {total:,} spellings for {len(set(names)):,} names."
    expect(run("sizes", table, names, "--total", cpu_seconds=cpu_seconds)[-1], line)


def expect_day(table, names, day, gain, *more, blocked=0):
    write("day", day)
    report = run("apply", table, names, "day", *more, exit_code=1 if blocked else 0)
    verdicts = f"{len(day) - blocked:,} allowed, {blocked:,} blocked, 0 refused"
    expect(report[0], f"{len(day):,} applications: {verdicts}.")
    expect(report[1], f"Newly reserved: {gain:,} spellings.")


def expect_no_clash(table, names):
    count = len(set(names))
    expect(run("clashes", table, names), [f"0 clashes among {count:,} names."])
    bundles = f"Bundles that grow: 0 of {count:,}"
    unchanged = [bundles, "New clashes: 0", "Existing clashes that grow: 0"]
    expect(run("impact", table, names, "ü = ue"), unchanged)


# Making crowds, and working out their answers


def accented(count, name):
    rng = random.Random(1)
    return ["".join(rng.choice("eeéè") if c == "e" else c for c in name) + " Ann" for _ in range(count)]


def seven_accents():
    """Returns 50,000 ways to choose the forms of seven letters, with the plain ones first."""
    return list(itertools.islice(itertools.product("eéèêë", repeat=7), 50_000))


def one_name_in_many_spellings():
    """Returns 50,000 spellings of a name. The second is Bob's, and the others are Ann's."""
    crowd = [("", *reversed(choices)) for choices in seven_accents()]
    return listed(crowd[:1], "", "Ann") + listed(crowd[1:2], "", "Bob") + listed(crowd[2:], "", "Ann")


def draw(count, forms, places):
    rng = random.Random(count)
    return [rng.choices(list(forms), k=places) for _ in range(count)]


def listed(crowd, ending, owner):
    return [f"{'t'.join(choices)}{ending} {owner}" for choices in crowd]


def reserved(crowd, forms):
    """Counts the crowd's spellings by giving each possible one a bit."""
    marked = 0
    for choices in crowd:
        bundle = 1
        for place, form in enumerate(choices):
            shifts = [list(forms).index(each) * len(forms) ** place for each in forms[form].split()]
            bundle = sum(bundle << shift for shift in shifts)
        marked |= bundle
    return bin(marked).count("1")


def overlap(first, second, forms):
    return all(set(forms[a].split()) & set(forms[b].split()) for a, b in zip(first, second))


# The tests


def test_bundles_that_all_overlap_though_none_covers_the_rest():
    names = accented(200, "federation-europeenne-des-entreprises-de-recherche")
    expect_total(["e = é", "e = è"], names, 4_781_062)
    expect_day(["e = é", "e = è"], [], names, 4_781_062)


def test_small_bundles_that_all_have_the_plain_spelling():
    name = "federation-europeenne-des-eleves"
    expect_total(["é -> e", "è -> e"], [f"{name} Ann", *accented(20_000, name)], 39_919)


def test_one_bundle_with_nobody_to_clash_with():
    names = ["f%sd%sration-%surop%s%snn%s-d%ss-arts Ann" % each for each in seven_accents()]
    expect_no_clash(ONE_GROUP, names)
    expect_no_clash(ONE_GROUP, names + [f"federation-{n} Owner {n}" for n in range(5000)])


def test_a_day_of_one_bundle_on_a_large_register():
    names = [f"bär-{n}-straße owner{n}" for n in range(200_000)]
    for n in range(0, 200_000, 1000):
        names += [f"baer-{n}-strasse rival", f"bær-{n}-straße latecomer"]
    expect_day(ONE_GROUP, names, one_name_in_many_spellings(), 78_125, "--save", "saved", blocked=1)


def test_the_total_when_one_bundle_has_all_the_spellings():
    names = one_name_in_many_spellings()
    expect_total(ONE_GROUP, names, 78_125, cpu_seconds=30)

    # If each accent has a line of its own, the bundles all differ. The one with no accents has all
    # the others, wherever it's listed.
    table = ["e = é", "e = è", "e = ê", "e = ë"]
    expect_total(table, sorted(names, reverse=True), 78_125, cpu_seconds=30)


def test_many_short_spellings(table, forms):
    crowd = draw(15_000, forms, 10)
    expect_total(table, listed(crowd, "s", "Ann"), reserved(crowd, forms))


def test_a_few_long_spellings(table, forms):
    crowd = draw(200, forms, 13)
    names = listed(crowd, "s", "Ann")
    expect_total(table, names, reserved(crowd, forms))
    gain = reserved(crowd, forms) - reserved(crowd[:150], forms)
    expect_day(table, names[:150], names[150:], gain)


def test_two_owners_crowds(table, forms):
    # The second crowd differs only in its last letter, and the two are listed in turns.
    crowd = draw(15_000, forms, 10)
    both = zip(listed(crowd, "s", "Ann"), listed(crowd, "z", "Bob"))
    names = [name for pair in both for name in pair]
    expect_no_clash(table, names)

    # One rival, in the middle of the register, doesn't bring the cost back.
    rival = crowd[0]
    names.insert(len(names) // 2, *listed([rival], "s", "Eve"))
    count = len({tuple(choices) for choices in crowd if overlap(choices, rival, forms)})
    heading = f"{count:,} clashes among {len(set(names)):,} names."
    expect(run("clashes", table, names, exit_code=1)[0], heading)


def main():
    test_bundles_that_all_overlap_though_none_covers_the_rest()
    test_small_bundles_that_all_have_the_plain_spelling()
    test_one_bundle_with_nobody_to_clash_with()
    test_a_day_of_one_bundle_on_a_large_register()
    test_the_total_when_one_bundle_has_all_the_spellings()
    for table, forms in KINDS:
        test_many_short_spellings(table, forms)
        test_a_few_long_spellings(table, forms)
        test_two_owners_crowds(table, forms)


main()
