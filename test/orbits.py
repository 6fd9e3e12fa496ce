"""Makes tracks for the scripts, and runs the built program on them."""

import math
import os
import random
import subprocess

EARTH_GM = 398_600.4418  # km^3/s^2
HEADER = "time,object,x,y,z\n"


def catalog(count, seed=1):
    """Circular orbits: a third in one thin, crowded shell, and most of the rest in low orbit too."""
    rng = random.Random(seed)
    orbits = []
    for number in range(count):
        kind = rng.random()
        if kind < 0.33:
            radius, tilt = rng.gauss(6928, 3), math.radians(53)
        elif kind < 0.95:
            radius, tilt = rng.uniform(6750, 7800), math.radians(rng.uniform(30, 100))
        else:
            radius, tilt = rng.gauss(42164, 30), math.radians(rng.uniform(0, 15))
        node, phase = rng.uniform(0, math.tau), rng.uniform(0, math.tau)
        across = radius * math.cos(tilt)
        orbits.append((
            10000 + number, phase, math.sqrt(EARTH_GM / radius**3),
            radius * math.cos(node), radius * math.sin(node),
            -across * math.sin(node), across * math.cos(node), radius * math.sin(tilt),
        ))
    return orbits


def samples_at(orbits, time):
    lines = []
    for name, phase, rate, ux, uy, vx, vy, vz in orbits:
        c, s = math.cos(phase + rate * time), math.sin(phase + rate * time)
        lines.append("%d,%s,%.6f,%.6f,%.6f\n" % (time, name, ux * c + vx * s, uy * c + vy * s, vz * s))
    return "".join(lines)


def write_tracks(path, orbits, times):
    with open(path, "w") as file:
        file.write(HEADER)
        for time in times:
            file.write(samples_at(orbits, time))


def screen(*arguments):
    """The rows of the program's report, without the header."""
    command = [os.environ["PROGRAM"], *arguments]
    return subprocess.run(command, check=True, stdout=subprocess.PIPE, text=True).stdout.splitlines()[1:]
