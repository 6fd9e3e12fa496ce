#!/usr/bin/env python3
"""Times the program that PROGRAM names on a day of thirty thousand objects, sampled each minute.

It does so without a fleet, for one shift, with two sizes of fleet, and for one satellite at a wide
distance or among parked objects. Writing the 2.4 GB of input takes most of the time.
"""

import collections
import itertools
import os
import subprocess
import tempfile
import time

import catalog


def screen(*arguments):
    return subprocess.run([os.environ["PROGRAM"], *arguments], check=True, stdout=subprocess.PIPE).stdout


def pairs(rows, distance):
    fields = (row.split(",") for row in rows)
    return collections.Counter((first, second) for _, first, second, miss in fields if float(miss) <= distance)


def add_parked(path, parked_path, count):
    """Copies the day, with more objects that stay at the origin."""
    with open(path, "rb") as day, open(parked_path, "wb") as file:
        file.write(day.readline())
        while lines := list(itertools.islice(day, len(catalog.OBJECTS))):
            second = lines[0].split(b",")[0]
            file.writelines(lines + [b"%s,PARKED %d,0,0,0\n" % (second, number) for number in range(count)])


if __name__ == "__main__":
    with tempfile.TemporaryDirectory() as folder:
        path = os.path.join(folder, "day.csv")
        catalog.write(path)
        for distance in ["5", "25"]:
            start = time.monotonic()
            report = screen(path, "--distance", distance)
            seconds = time.monotonic() - start
            print(f"{len(report.splitlines()) - 1} encounters within {distance} km in {seconds:.2f} s")
            assert screen(path, "--distance", distance, "--cell", "150") == report

        alone = screen(path).decode().splitlines()[1:]
        start = time.monotonic()
        shift = screen(path, "--from", "28830.5", "--to", "57630.5").decode().splitlines()[1:]
        print(f"{len(shift)} encounters in eight hours in {time.monotonic() - start:.2f} s")
        assert shift == [row for row in alone if 28830.5 <= float(row.split(",")[0]) <= 57630.5]

        fleet_path = os.path.join(folder, "fleet.csv")
        for count in [100, 5000]:
            catalog.write_fleet(fleet_path, count)
            start = time.monotonic()
            rows = screen(path, "--fleet", fleet_path).decode().splitlines()[1:]
            print(f"{len(rows)} encounters for a fleet of {count} in {time.monotonic() - start:.2f} s")

            # The fleet flies the same orbits as the objects that it replaces, so it meets the same others.
            names = {orbit[0] for orbit in catalog.fleet(count)}
            own = [row for row in alone if names.intersection(row.split(",")[1:3])]
            assert not pairs(own, 4.99) - pairs(rows, 5) and not pairs(rows, 4.99) - pairs(own, 5)

        catalog.write_fleet(fleet_path, 1)
        parked_path = os.path.join(folder, "parked.csv")
        add_parked(path, parked_path, 1000)
        for distance in ["5", "500", "1000"]:
            reports = []
            for day in [path, parked_path]:
                start = time.monotonic()
                reports.append(screen(day, "--fleet", fleet_path, "--distance", distance))
                seconds, count = time.monotonic() - start, len(reports[-1].splitlines()) - 1
                print(f"{count} encounters for one within {distance} km in {os.path.basename(day)} in {seconds:.2f} s")
                assert seconds < 20
            assert reports[0] == reports[1]
