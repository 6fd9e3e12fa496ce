#!/usr/bin/env python3
"""Screens one satellite against catalogs whose own objects are close to each other, in little time and memory."""

import random
import resource

import exact
import orbits
from exact import MILLION

TIMES = range(0, 601, 60)

# A run that compares the catalog's objects with each other needs more than this, and is killed.
resource.setrlimit(resource.RLIMIT_CPU, (20, 20))


def screen(lines, distance):
    with open("catalog.csv", "w") as file:
        file.writelines([orbits.HEADER, *lines])
    rows = orbits.screen("catalog.csv", "--fleet", "sat.csv", "-d", str(distance))
    assert resource.getrusage(resource.RUSAGE_CHILDREN).ru_maxrss < 500 << 10
    return rows


with open("sat.csv", "w") as file:
    file.write(orbits.HEADER + "0,SAT,7000,2250,-2250\n600,SAT,7000,2250,2250\n")

# Twenty thousand fragments leave one point at about 80 m/s, and the satellite crosses them.
rng = random.Random(1)
kicks = [[rng.gauss(0, 0.05) for _ in "xyz"] for _ in range(20_000)]
breakup = [
    f"{t},F{n},{7000 + u * t:.3f},{(7.5 + v) * t:.3f},{w * t:.3f}\n" for t in TIMES for n, (u, v, w) in enumerate(kicks)
]
rows = screen(breakup, 5)
assert len(rows) == 1078, len(rows)

# These fragments' rows are checked in exact fractions.
times = [time * MILLION for time in TIMES]
sat = [[7000 * MILLION, 2250 * MILLION, 15 * time // 2 - 2250 * MILLION] for time in times]
some = exact.tracks_in(line for at, line in enumerate(breakup) if at % 20 == 0)
expected = [row for name in some for row in exact.report({"SAT": sat, name: some[name]}, times, 5 * MILLION)]
assert sorted(row for row in rows if row.split(",")[1] in some) == sorted(expected) != []

# At a wide distance, objects that are parked at the origin make no difference.
catalog = orbits.catalog(30_000)
frames = [orbits.samples_at(catalog, time) for time in TIMES]
parked = ["".join(f"{time},P{n},0,0,0\n" for n in range(5000)) for time in TIMES]
rows = screen(frames, 2000)
assert len(rows) > 1000 and screen(map(str.__add__, frames, parked), 2000) == rows, len(rows)
