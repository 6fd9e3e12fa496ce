#!/usr/bin/env python3
"""A warning that can't be written to standard error changes neither the list nor the exit code."""

import os

import orbits

with open("tracks.csv", "w") as file:
    file.write(orbits.HEADER + "0,a,0,0,0\n0,b,1,0,0\n1,a,0,0,0\n1,b,2,0,0\n1,once,0,0,0\n")

LIST = "time,first,second,miss_km\n0.000000,a,b,1.000000\n"
WARNING = "close-pass: warning: once has only one sample, so it wasn't screened\n"
assert orbits.run("tracks.csv") == (0, LIST, WARNING)

reader, unread_pipe = os.pipe()
os.close(reader)
for redirection in ["", "2>&-", "2>/dev/full"]:
    assert orbits.run(f"tracks.csv {redirection}", stderr=unread_pipe) == (0, LIST, ""), redirection
