"""Makes tracks for the scripts, and runs the built program on them."""

import math
import os
import random
import shlex
import subprocess
from typing import NamedTuple

EARTH_GM = 398_600.4418  # km^3/s^2
HEADER = "time,object,x,y,z\n"


def catalog(count, seed=1):
    """Circular orbits: a third in one thin, crowded shell, and most of the rest in low orbit too."""
    rng = random.Random(seed)
    orbits = []
    for number in range(count):
        kind = rng.random()
        if kind < 0.33:
            radius, tilt = rng.gauss(6928, 3), math.radians(53)
        elif kind < 0.95:
            radius, tilt = rng.uniform(6750, 7800), math.radians(rng.uniform(30, 100))
        else:
            radius, tilt = rng.gauss(42164, 30), math.radians(rng.uniform(0, 15))
        node, phase = rng.uniform(0, math.tau), rng.uniform(0, math.tau)
        across = radius * math.cos(tilt)
        orbits.append((
            10000 + number, phase, math.sqrt(EARTH_GM / radius**3),
            radius * math.cos(node), radius * math.sin(node),
            -across * math.sin(node), across * math.cos(node), radius * math.sin(tilt),
        ))
    return orbits


def samples_at(orbits, time):
    lines = []
    for name, phase, rate, ux, uy, vx, vy, vz in orbits:
        c, s = math.cos(phase + rate * time), math.sin(phase + rate * time)
        lines.append("%d,%s,%.6f,%.6f,%.6f\n" % (time, name, ux * c + vx * s, uy * c + vy * s, vz * s))
    return "".join(lines)


def write_tracks(path, orbits, times):
    with open(path, "w") as file:
        file.write(HEADER)
        for time in times:
            file.write(samples_at(orbits, time))


class Result(NamedTuple):
    code: int
    output: str
    errors: str

    @property
    def rows(self):
        """The report without its header."""
        return self.output.splitlines()[1:]


def run(arguments, cores=None, piped=None, stderr=subprocess.PIPE):
    """Runs the program by bash, so the arguments may redirect. `piped` names a file to pipe to it."""
    command = (f"cat {piped} | " if piped else "") + f'"$PROGRAM" {arguments}'
    env = {**os.environ, "STET_CORES": str(cores)} if cores else None
    done = subprocess.run(["bash", "-c", command], stdout=subprocess.PIPE, stderr=stderr, env=env)
    return Result(done.returncode, done.stdout.decode(), (done.stderr or b"").decode())


def screen(*arguments, cores=None, piped=None):
    """The rows of a run that has to succeed."""
    result = run(shlex.join(arguments), cores, piped)
    assert result.code == 0, (arguments, result.code, result.errors)
    return result.rows
