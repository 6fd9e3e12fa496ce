#!/usr/bin/env python3
"""Times the program that PROGRAM names on a day of thirty thousand objects, sampled each minute.

Writing the 2.4 GB of input takes most of the time.
"""

import os
import subprocess
import tempfile
import time

import catalog


def screen(*arguments):
    return subprocess.run([os.environ["PROGRAM"], *arguments], check=True, stdout=subprocess.PIPE).stdout


if __name__ == "__main__":
    with tempfile.TemporaryDirectory() as folder:
        path = os.path.join(folder, "day.csv")
        catalog.write(path)
        for distance in ["5", "25"]:
            start = time.monotonic()
            report = screen(path, "--distance", distance)
            seconds = time.monotonic() - start
            print(f"{len(report.splitlines()) - 1} encounters within {distance} km in {seconds:.2f} s")
            assert screen(path, "--distance", distance, "--cell", "150") == report
