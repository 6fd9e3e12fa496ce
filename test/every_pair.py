#!/usr/bin/env python3
"""Compares the built program with a check of every pair in exact fractions, on real-sized orbits."""

import exact
import orbits
from exact import MILLION

DISTANCE = 400  # In km. It's wide, so that a small catalog has many encounters, and long ones.
TIMES = range(0, 6000, 60)

orbits.write_tracks("tracks.csv", orbits.catalog(120), TIMES)
tracks = exact.tracks_in(open("tracks.csv").readlines()[1:])
expected = exact.report(tracks, [time * MILLION for time in TIMES], DISTANCE * MILLION)
assert len(expected) > 100, len(expected)
for cell in [[], ["--cell", "1"], ["--cell", "1234.5"], ["--cell", "1000000"]]:
    assert orbits.screen("tracks.csv", "--distance", str(DISTANCE), *cell) == expected, cell
