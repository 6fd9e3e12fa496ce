#!/usr/bin/env python3
"""Compares --fleet with fitting the fleet in exact fractions and putting it into the catalog by hand."""

import os
import random
from fractions import Fraction

import exact
import orbits
from exact import MILLION

LIMIT = 10**16


def write(path, tracks):
    """Each track is a list of times and positions."""
    rows = sorted((time, name, position) for name, samples in tracks.items() for time, position in samples)
    with open(path, "w") as file:
        file.write(orbits.HEADER)
        for time, name, position in rows:
            file.write(",".join([exact.decimal(time), name, *map(exact.decimal, position)]) + "\n")


def outcome(arguments, cores=3, piped=None):
    """The exit code, the rows and the messages."""
    result = orbits.run(arguments, cores, piped)
    return result.code, result.rows, result.errors.splitlines()


def by_hand(fleet, catalog, times, distance):
    """The exit code, the rows and the messages that --fleet should give."""
    fitted = {name: [] for name in sorted(fleet, key=lambda name: (fleet[name][0][0], name))}
    for time in times:
        for name, samples in fitted.items():
            if position := exact.fit(fleet[name], time):
                if max(map(abs, position)) >= LIMIT:
                    where = f"{name} at time {exact.decimal(time)}"
                    return 1, [], [f"close-pass: the fitted position of {where} isn't between -1e10 and 1e10"]
                samples.append((time, position))

    if all(len(samples) < 2 for samples in fitted.values()):
        return 1, [], ["close-pass: no fleet object covers a step of the catalog"]

    warnings = []
    for name, samples in sorted(fitted.items()):
        if len(samples) < 2:
            warnings.append(f"close-pass: warning: {name} covers no step of the catalog, so it wasn't screened")
        elif len(samples) < len(times):
            first, last = exact.decimal(samples[0][0]), exact.decimal(samples[-1][0])
            warnings.append(f"close-pass: warning: {name} was only screened from {first} to {last}")

    for start, end in zip(times, times[1:]):
        if end - start > 600 * MILLION:
            gap = f"{exact.decimal(start)} and {exact.decimal(end)}"
            warnings.append(f"close-pass: warning: no samples between {gap}, so encounters may be missed")

    for name, samples in sorted(fleet.items()):
        own = [time for time, _ in samples]
        uneven = [b for a, b, c in zip(own, own[1:], own[2:]) if not Fraction(1, 100) <= Fraction(b - a, c - b) <= 100]
        if uneven:
            where = f"{name} has very uneven samples at {exact.decimal(uneven[0])}"
            warnings.append(f"close-pass: warning: {where}, so its fit may be far off")

    write("merged.csv", {**catalog, **fitted})
    code, rows, _ = outcome(f"-d {distance} merged.csv")
    return code, [row for row in rows if fleet.keys() & row.split(",")[1:3]], warnings


def sampled(orbit, times):
    return [(time, exact.position_in(orbits.samples_at([orbit], time / MILLION))) for time in times]


# Real orbits, in a catalog that's large enough for three cores. Half of the fleet is in it too.
rng = random.Random(1)
times = range(0, 3601 * MILLION, 60 * MILLION)
everything = orbits.catalog(1530)
catalog = {str(orbit[0]): sampled(orbit, times) for orbit in everything[:1500]}
fleet = {}
for orbit in everything[-60:]:
    own = [rng.choice([-100, -100, rng.randrange(3700)]) * MILLION]
    for _ in range(rng.choice([150, 150, rng.randrange(40)])):
        own.append(own[-1] + rng.randint(10 * MILLION, 90 * MILLION))
    fleet[str(orbit[0])] = sampled(orbit, own)

write("catalog.csv", catalog)
write("fleet.csv", fleet)
assert os.path.getsize("catalog.csv") > 3 << 20 and os.path.getsize("fleet.csv") > 256 << 10
expected = by_hand(fleet, catalog, times, 150)
assert expected[0] == 0 and len(expected[1]) > 100 and len(expected[2]) > 10, expected
for cores in [1, 3]:
    for arguments, piped in [
        ("-d 150 --fleet fleet.csv catalog.csv", None),
        ("-d 150 --cell 1234.5 --fleet fleet.csv < catalog.csv", None),
        ("-d 150 --fleet <(cat fleet.csv)", "catalog.csv"),
    ]:
        assert outcome(arguments, cores, piped) == expected, (arguments, cores)

assert outcome("--fleet . catalog.csv")[:2] == (2, [])
assert outcome("--fleet <(head -c -2 fleet.csv) catalog.csv")[:2] == (1, [])


def any_size(bits, rng):
    """Every order of magnitude is as likely."""
    return 1 + rng.randrange(1 << rng.randrange(bits))


# Any sizes and spacings that are allowed. The distance is the greatest, so most fits show in a row.
codes = []
for seed in range(300):
    rng = random.Random(seed)
    start, reach = rng.choice([0, 1 - LIMIT, LIMIT - 10**10]), min(any_size(56, rng), LIMIT - 1)
    longest = min(any_size(34, rng), 600 * MILLION)
    fleet = {}
    for name in ["b", "c"]:
        own = [start + rng.randrange(longest)]
        for _ in range(rng.randrange(12)):
            own.append(own[-1] + rng.choice([longest, rng.randint(1, longest), min(any_size(30, rng), longest)]))
        fleet[name] = [(time, [rng.randint(-reach, reach) for _ in range(3)]) for time in own]

    times = sorted({start + rng.randrange(8 * longest) for _ in range(8)})
    catalog = {name: [(time, [rng.randint(-reach, reach) for _ in range(3)]) for time in times] for name in "ab"}
    write("catalog.csv", catalog)
    write("fleet.csv", fleet)
    expected = by_hand(fleet, catalog, times, 9_999_999_999)
    assert outcome("-d 9999999999 --fleet fleet.csv catalog.csv") == expected, seed
    codes.append(expected[0])

assert codes.count(0) > 150 and codes.count(1) > 20, codes
