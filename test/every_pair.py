#!/usr/bin/env python3
"""Compares the built program with a check of every pair in exact fractions, on real-sized orbits."""

import itertools
import math
from fractions import Fraction

import orbits

DISTANCE = 400  # In km. It's wide, so that a small catalog has many encounters, and long ones.
TIMES = range(0, 6000, 60)
MILLION = 10**6


def read_tracks(path):
    tracks = {}
    for line in open(path).readlines()[1:]:
        _, name, *position = line.split(",")
        tracks.setdefault(name, []).append([int(Fraction(n) * MILLION) for n in position])
    return tracks


def dot(p, q):
    return sum(a * b for a, b in zip(p, q))


def encounters(track_a, track_b):
    """The squared miss and the time of each."""
    limit = (DISTANCE * MILLION) ** 2
    gaps = [[a - b for a, b in zip(p, q)] for p, q in zip(track_a, track_b)]
    found = []
    for start, gap, next_gap in zip(TIMES, gaps, gaps[1:]):
        motion = [b - a for a, b in zip(gap, next_gap)]
        part = min(max(Fraction(-dot(gap, motion), dot(motion, motion) or 1), 0), 1)
        nearest = [p + v * part for p, v in zip(gap, motion)]
        closest = (dot(nearest, nearest), start + part * TIMES.step)
        if closest[0] > limit:
            continue
        if found and dot(gap, gap) <= limit:
            found[-1] = min(found[-1], closest)
        else:
            found.append(closest)
    return found


def decimal(millionths):
    return "%d.%06d" % divmod(millionths, MILLION)


orbits.write_tracks("tracks.csv", orbits.catalog(120), TIMES)
tracks = read_tracks("tracks.csv")
rows = sorted(
    (math.floor(time * MILLION + Fraction(1, 2)), a, b, (math.isqrt(math.floor(4 * square)) + 1) // 2)
    for a, b in itertools.combinations(sorted(tracks), 2)
    for square, time in encounters(tracks[a], tracks[b])
)
expected = [f"{decimal(time)},{a},{b},{decimal(miss)}" for time, a, b, miss in rows]
assert len(expected) > 100, len(expected)
for cell in [[], ["--cell", "1"], ["--cell", "1234.5"], ["--cell", "1000000"]]:
    assert orbits.screen("tracks.csv", "--distance", str(DISTANCE), *cell) == expected, cell
