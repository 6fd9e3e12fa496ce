#!/usr/bin/env python3
"""A warning that can't be written to standard error changes neither the list nor the exit code."""

import os
import subprocess

import orbits

with open("tracks.csv", "w") as file:
    file.write(orbits.HEADER + "0,a,0,0,0\n0,b,1,0,0\n1,a,0,0,0\n1,b,2,0,0\n1,once,0,0,0\n")


def screen(redirection, stderr):
    run = subprocess.run(f'"$PROGRAM" tracks.csv {redirection}', shell=True, stdout=subprocess.PIPE, stderr=stderr)
    assert (run.returncode, run.stdout) == (0, b"time,first,second,miss_km\n0.000000,a,b,1.000000\n"), run
    return run


assert b"once has only one sample" in screen("", subprocess.PIPE).stderr

reader, unread_pipe = os.pipe()
os.close(reader)
for redirection in ["", "2>&-", "2>/dev/full"]:
    screen(redirection, unread_pipe)
