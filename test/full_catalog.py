#!/usr/bin/env python3
"""Screens thirty thousand objects for ten minutes, with passes planted between the samples."""

import orbits

TIMES = range(0, 601, 60)
PLANTED = 100


def planted_at(time):
    """Pairs that meet head on, 1 km apart, and are over 100 km apart at every sample."""
    lines = []
    for k in range(PLANTED):
        along = 7 * (time - meeting_time(k))
        lines.append(f"{time},east{k},{along},{300 * k},7000\n{time},west{k},{-along},{300 * k},7001\n")
    return "".join(lines)


def meeting_time(k):
    return 60 * (k % 10) + 10 + k % 41


catalog = orbits.catalog(30_000 - 2 * PLANTED)
with open("tracks.csv", "w") as file:
    file.write(orbits.HEADER)
    for time in TIMES:
        file.write(orbits.samples_at(catalog, time) + planted_at(time))

rows = orbits.screen("tracks.csv")
assert len(rows) > 1000, len(rows)
for k in range(PLANTED):
    assert [row for row in rows if f",east{k},west{k}," in row] == [
        f"{meeting_time(k)}.000000,east{k},west{k},1.000000"
    ], k

for cell in ["0.000001", "77", "9000000000"]:
    assert orbits.screen("tracks.csv", "--cell", cell) == rows, cell

# Moving the origin changes every cell and height, and exponents keep the lines from the quick readers.
# The second origin is five billion km away, and moves at 30 km/s.
for shift, speed in [(12_345_678_901, 0), (5 * 10**15, 30_000_000)]:
    with open("moved.csv", "w") as file:
        file.write(orbits.HEADER)
        for line in open("tracks.csv").readlines()[1:]:
            time, name, x, rest = line.split(",", 3)
            file.write(f"{time},{name},{round(float(x) * 1e6) + shift + speed * int(time)}e-6,{rest}")

    assert orbits.screen("moved.csv", "-d", "25") == orbits.screen("tracks.csv", "-d", "25"), shift
