"""Writes the tracks of a whole catalog, sampled each minute: catalog.py FILE [MINUTES [PLACES]]"""

import math
import multiprocessing
import random
import sys

EARTH_GM = 398_600.4418  # km^3/s^2
EARTH_RADIUS = 6378
SHELLS = [(540, 53.2), (550, 53), (570, 70), (1200, 87.9)]  # Heights in km, and tilts in degrees.


def random_object(number, rng):
    """A third fly in thin shells, a tenth are high or very eccentric, and the rest are low."""
    kind = rng.random()
    if kind < 1 / 3:
        height, tilt = rng.choice(SHELLS)
        name, axis, eccentricity = f"STARLINK-{number}", EARTH_RADIUS + rng.gauss(height, 1), 1e-4
    elif kind < 0.9:
        name = rng.choice(["%d", "%d", "SL-16 R/B %d", "COSMOS 2251 DEB %d"]) % number
        axis, eccentricity = EARTH_RADIUS + rng.triangular(400, 1600, 750), rng.uniform(0, 0.02)
        tilt = rng.uniform(30, 100)
    elif kind < 0.95:
        name, axis, eccentricity = f"GEO {number}", rng.gauss(42164, 20), 3e-4
        tilt = rng.choice([0.05, rng.uniform(0, 15)])
    else:
        name, axis, eccentricity = f"MOLNIYA {number}", rng.uniform(24500, 26600), 0.72
        tilt = rng.choice([7, 28, 63.4])

    node, perigee, phase = (rng.uniform(0, math.tau) for _ in range(3))
    major = direction(node, math.radians(tilt), perigee, axis)
    minor = direction(node, math.radians(tilt), perigee + math.pi / 2, axis * math.sqrt(1 - eccentricity**2))
    return name, phase, math.sqrt(EARTH_GM / axis**3), eccentricity, *major, *minor


def direction(node, tilt, angle, length):
    """A vector in an orbit's plane, at an angle from its rising node."""
    along, across = length * math.cos(angle), length * math.sin(angle)
    return (
        along * math.cos(node) - across * math.cos(tilt) * math.sin(node),
        along * math.sin(node) + across * math.cos(tilt) * math.cos(node),
        across * math.sin(tilt),
    )


RNG = random.Random(1)
OBJECTS = [random_object(number, RNG) for number in range(30_000)]


def position(orbit, time):
    _, phase, rate, eccentricity, ux, uy, uz, vx, vy, vz = orbit
    mean = phase + rate * time
    angle = mean + eccentricity * math.sin(mean)
    for _ in range(5 if eccentricity > 0.1 else 1):  # Newton's method, on Kepler's equation.
        angle -= (angle - eccentricity * math.sin(angle) - mean) / (1 - eccentricity * math.cos(angle))
    c, s = math.cos(angle) - eccentricity, math.sin(angle)
    return ux * c + vx * s, uy * c + vy * s, uz * c + vz * s


def samples_at(job):
    time, places = job
    line = f"{time},%s,%.{places}f,%.{places}f,%.{places}f\n"
    return "".join(line % (orbit[0], *position(orbit, time)) for orbit in OBJECTS).encode()


def fleet_samples_in(job):
    """Each object is sampled once in the minute, at a microsecond of its own."""
    minute, count = job
    rng = random.Random(minute)
    timed = sorted((60 * minute + rng.randint(10**7, 5 * 10**7) / 1e6, orbit) for orbit in fleet(count))
    return "".join("%.6f,%s,%.6f,%.6f,%.6f\n" % (time, orbit[0], *position(orbit, time)) for time, orbit in timed).encode()


def fleet(count):
    return OBJECTS[:: len(OBJECTS) // count]


def write_fleet(path, count, minutes=1440):
    with open(path, "wb") as file, multiprocessing.Pool() as pool:
        file.write(b"time,object,x,y,z\n")
        file.writelines(pool.imap(fleet_samples_in, [(minute, count) for minute in range(-4, minutes + 4)]))


def write(path, minutes=1440, places=6):
    with open(path, "wb") as file, multiprocessing.Pool() as pool:
        file.write(b"time,object,x,y,z\n")
        file.writelines(pool.imap(samples_at, [(60 * minute, places) for minute in range(minutes + 1)]))


if __name__ == "__main__":
    write(sys.argv[1], *map(int, sys.argv[2:]))
