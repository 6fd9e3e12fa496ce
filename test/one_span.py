#!/usr/bin/env python3
"""Compares --from and --to with picking rows by hand from thirty thousand objects' list, on several cores."""

import os

import orbits

os.environ["STET_CORES"] = "3"
orbits.write_tracks("whole.csv", orbits.catalog(30_000), range(0, 601, 60))
whole = orbits.screen("whole.csv", "-d", "25")

# The ends are at samples, between them, and at the times of two rows.
row_times = [whole[k].split(",")[0] for k in [len(whole) // 3, len(whole) // 2]]
for start, end in [("180", "420"), ("200.5", "399.999999"), row_times]:
    by_hand = [row for row in whole if float(start) <= float(row.split(",")[0]) <= float(end)]
    assert len(by_hand) > 1000, len(by_hand)
    assert orbits.screen("whole.csv", "-d", "25", "--from", start, "--to", end) == by_hand, (start, end)

# Only the first core sees the input's first time, and only one sees its last.
assert orbits.screen("whole.csv", "--from", "0", "--to", "600") == orbits.screen("whole.csv")
for option in ["--from=-0.000001", "--to=600.000001"]:
    assert orbits.run(f"whole.csv {option}") == (1, "", "close-pass: the input doesn't cover that span\n")
