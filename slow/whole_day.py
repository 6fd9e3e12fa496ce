#!/usr/bin/env python3
"""Times the program that PROGRAM names on a day of thirty thousand objects, sampled each minute.

Writing the 2 GB of input takes most of the time.
"""

import os
import sys
import tempfile
import time

sys.path.insert(0, os.path.join(os.path.dirname(os.path.abspath(__file__)), "..", "test"))
import orbits

with tempfile.TemporaryDirectory() as folder:
    path = os.path.join(folder, "day.csv")
    orbits.write_tracks(path, orbits.catalog(30_000), range(0, 86_401, 60))
    start = time.monotonic()
    rows = orbits.screen(path)
    print(f"{len(rows)} encounters in {time.monotonic() - start:.1f} s")
    assert orbits.screen(path, "--cell", "150") == rows
