#!/usr/bin/env python3
"""Compares --from and --to with cutting thirty thousand objects' file by hand, on several cores."""

import os
import subprocess

import orbits

os.environ["STET_CORES"] = "3"
catalog = orbits.catalog(30_000)
orbits.write_tracks("whole.csv", catalog, range(0, 601, 60))
orbits.write_tracks("cut.csv", catalog, range(180, 421, 60))
by_hand = orbits.screen("cut.csv", "-d", "25")
assert len(by_hand) > 1000, len(by_hand)
assert orbits.screen("whole.csv", "-d", "25", "--from", "180", "--to", "420") == by_hand

# The rest of the file makes no difference to a span between samples either.
span = ["-d", "25", "--from", "200.5", "--to", "399.999999"]
rows = orbits.screen("whole.csv", *span)
assert rows == orbits.screen("cut.csv", *span)
assert rows[0].startswith("200.500000,") and rows[-1].startswith("399.999999,")

# Only the first core sees the input's first time, and only one sees its last.
assert orbits.screen("whole.csv", "--from", "0", "--to", "600") == orbits.screen("whole.csv")
for option in ["--from=-0.000001", "--to=600.000001"]:
    done = subprocess.run([os.environ["PROGRAM"], "whole.csv", option], capture_output=True, text=True)
    assert (done.returncode, done.stdout, done.stderr) == (1, "", "close-pass: the input doesn't cover that span\n")
