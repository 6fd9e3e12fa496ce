#!/usr/bin/env python3
"""Compares the built program with exact fractions, from millimetres to the largest numbers allowed.

The proofs only cover a run that doesn't panic, so this also shows that none of these does.
"""

import random

import exact
import orbits

LARGEST = 10**16 - 1


def any_size(rng):
    """Every order of magnitude is as likely."""
    return min(rng.randrange(1 << rng.randrange(56)), LARGEST)


def random_case(rng):
    """A swarm that drifts. Its objects jump about in it, or stay put, and a few stray far from it."""
    width, drift, far = any_size(rng), any_size(rng) * rng.randrange(2), any_size(rng)
    times = sorted({rng.randint(-bound, bound) for bound in [any_size(rng) + 3] for _ in range(6)})
    centre = [rng.randint(-far, far) for _ in range(3)]
    centres = [[c + rng.randint(-drift, drift) for c in centre] for _ in times]
    tracks = {}
    for number in range(rng.randint(2, 12)):
        offset, track = None, tracks.setdefault(f"n{number}", [])
        for centre in centres:
            if offset is None or rng.random() < 0.6:
                reach = any_size(rng) if rng.random() < 0.05 else width
                offset = [rng.randint(-reach, reach) for _ in range(3)]
            track.append([max(-LARGEST, min(c + d, LARGEST)) for c, d in zip(centre, offset)])
    return tracks, times, width >> rng.randrange(3)


def random_span(times, rng):
    """Each end is at a sample, or any way from one. They may be the same."""
    ends = [rng.choice(times) + rng.choice([-1, 0, 1]) * any_size(rng) for _ in range(2)]
    ends = [end if times[0] <= end <= times[-1] else rng.randint(times[0], times[-1]) for end in ends]
    return sorted(ends) if rng.random() < 0.8 else [ends[0]] * 2


count = count_in_spans = 0
for seed in range(500):
    rng = random.Random(seed)
    tracks, times, distance = random_case(rng)
    with open("tracks.csv", "w") as file:
        file.write(orbits.HEADER)
        for at, time in enumerate(times):
            for name in rng.sample(sorted(tracks), len(tracks)):
                file.write(",".join([exact.decimal(time), name, *map(exact.decimal, tracks[name][at])]) + "\n")

    expected = exact.report(tracks, times, distance)
    cell = rng.choice([[], ["--cell", exact.decimal(max(any_size(rng), 1))]])
    arguments = ["tracks.csv", "--distance", exact.decimal(distance), *cell]
    assert orbits.screen(*arguments) == expected, seed
    count += len(expected)

    span = random_span(times, rng)
    expected = exact.report(tracks, times, distance, span)
    assert orbits.screen(*arguments, *exact.span_options(span)) == expected, seed
    count_in_spans += len(expected)

assert count > 5000 and count_in_spans > 2500, (count, count_in_spans)
