#!/usr/bin/env python3
"""Checks every row of a report that takes many pages, from several cores and from a pipe."""

import orbits

PAIRS, STEPS = 200, 400

# The objects of each pair swap places in every step, 1 km apart.
with open("tracks.csv", "w") as file:
    file.write(orbits.HEADER)
    for time in range(STEPS + 1):
        side = 20 if time % 2 else -20
        for k in range(PAIRS):
            file.write(f"{time},a{k:03},{side}.0,{100 * k}.0,0.0\n{time},b{k:03},{-side}.0,{100 * k}.0,1.0\n")

expected = [f"{time}.500000,a{k:03},b{k:03},1.000000" for time in range(STEPS) for k in range(PAIRS)]
for cores in [1, 3]:
    assert orbits.screen("tracks.csv", cores=cores) == expected, cores

assert orbits.screen(cores=3, piped="tracks.csv") == expected
