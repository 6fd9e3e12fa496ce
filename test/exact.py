"""A check of every pair in exact fractions. Lengths are in millimetres, and times in microseconds."""

import itertools
import math
from fractions import Fraction

MILLION = 10**6


def dot(p, q):
    return sum(a * b for a, b in zip(p, q))


def encounters(track_a, track_b, times, distance):
    """The squared miss and the time of each."""
    limit = distance**2
    offsets = [[a - b for a, b in zip(p, q)] for p, q in zip(track_a, track_b)]
    found = []
    for start, end, offset, next_offset in zip(times, times[1:], offsets, offsets[1:]):
        motion = [b - a for a, b in zip(offset, next_offset)]
        part = min(max(Fraction(-dot(offset, motion), dot(motion, motion) or 1), 0), 1)
        nearest = [p + v * part for p, v in zip(offset, motion)]
        closest = (dot(nearest, nearest), start + part * (end - start))
        if closest[0] > limit:
            continue
        if found and dot(offset, offset) <= limit:
            found[-1] = min(found[-1], closest)
        else:
            found.append(closest)
    return found


def decimal(millionths):
    return "-" * (millionths < 0) + "%d.%06d" % divmod(abs(millionths), MILLION)


def position_in(line):
    return [int(Fraction(n) * MILLION) for n in line.split(",")[2:]]


def tracks_in(lines):
    """Each name's positions, from lines of samples."""
    tracks = {}
    for line in lines:
        tracks.setdefault(line.split(",")[1], []).append(position_in(line))
    return tracks


def span_options(span):
    return ["--from", decimal(span[0]), "--to", decimal(span[1])]


def report(tracks, times, distance, span=(-math.inf, math.inf)):
    """The rows for these tracks, each of which has a name and a position at every time."""
    rows = sorted(
        (math.floor(time + Fraction(1, 2)), a, b, (math.isqrt(math.floor(4 * square)) + 1) // 2)
        for a, b in itertools.combinations(sorted(tracks), 2)
        for square, time in encounters(tracks[a], tracks[b], times, distance)
    )
    return [f"{decimal(time)},{a},{b},{decimal(miss)}" for time, a, b, miss in rows if span[0] <= time <= span[1]]


def fit(samples, time):
    """The position at a time, from a list of times and positions, by Newton's divided differences."""
    if not samples[0][0] <= time <= samples[-1][0]:
        return None
    before = [sample for sample in samples if sample[0] < time]
    after = samples[len(before):]
    times, positions = zip(*before[-max(4, 8 - len(after)):], *after[:max(4, 8 - len(before))])
    position = []
    for column in zip(*positions):
        value, factor = 0, 1
        for order, start in enumerate(times, 1):
            value, factor = value + column[0] * factor, factor * (time - start)
            column = [Fraction(b - a, u - t) for a, b, t, u in zip(column, column[1:], times, times[order:])]
        position.append(math.floor(abs(value) + Fraction(1, 2)) * (-1 if value < 0 else 1))
    return position
