#!/usr/bin/env python3
"""Screens so many objects that their indexes take bits from the table's buckets."""

import orbits

PAIRS = 150_000

# Each pair has a box of its own, 100 km wide, in which its objects swap places 1 km apart.
with open("tracks.csv", "w") as file:
    file.write(orbits.HEADER)
    for time, side in [(0, 20), (60, -20)]:
        for k in range(PAIRS):
            x, y, z = k % 50 * 100, k // 50 % 50 * 100, k // 2500 * 100
            file.write(f"{time},a{k:06},{x + side},{y},{z}\n{time},b{k:06},{x - side},{y + 1},{z}\n")

assert orbits.screen("tracks.csv") == [f"30.000000,a{k:06},b{k:06},1.000000" for k in range(PAIRS)]
