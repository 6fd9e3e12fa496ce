#!/usr/bin/env python3
"""Compares the built program with exact fractions, from millimetres to the largest numbers allowed.

The proofs only cover a run that doesn't panic, so this also shows that none of these does.
"""

import random

import exact
import orbits

LARGEST = 10**16 - 1


def any_size(rng):
    """Every order of magnitude is as likely."""
    return min(rng.randrange(1 << rng.randrange(56)), LARGEST)


def random_case(rng):
    """A swarm that drifts. Its objects jump about in it, or stay put, and a few stray far from it."""
    width, drift, far = any_size(rng), any_size(rng) * rng.randrange(2), any_size(rng)
    times = sorted({rng.randint(-span, span) for span in [any_size(rng) + 3] for _ in range(6)})
    centre = [rng.randint(-far, far) for _ in range(3)]
    centres = [[c + rng.randint(-drift, drift) for c in centre] for _ in times]
    tracks = {}
    for number in range(rng.randint(2, 12)):
        offset, track = None, tracks.setdefault(f"n{number}", [])
        for centre in centres:
            if offset is None or rng.random() < 0.6:
                reach = any_size(rng) if rng.random() < 0.05 else width
                offset = [rng.randint(-reach, reach) for _ in range(3)]
            track.append([max(-LARGEST, min(c + d, LARGEST)) for c, d in zip(centre, offset)])
    return tracks, times, width >> rng.randrange(3)


count = 0
for seed in range(500):
    rng = random.Random(seed)
    tracks, times, distance = random_case(rng)
    with open("tracks.csv", "w") as file:
        file.write(orbits.HEADER)
        for at, time in enumerate(times):
            for name in rng.sample(sorted(tracks), len(tracks)):
                file.write(",".join([exact.decimal(time), name, *map(exact.decimal, tracks[name][at])]) + "\n")

    expected = exact.report(tracks, times, distance)
    cell = rng.choice([[], ["--cell", exact.decimal(max(any_size(rng), 1))]])
    assert orbits.screen("tracks.csv", "--distance", exact.decimal(distance), *cell) == expected, seed
    count += len(expected)

assert count > 5000, count
