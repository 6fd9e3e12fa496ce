#!/usr/bin/env python3
"""Cuts several MB of good input, and reads it by name, redirected and piped, on one core or more."""

import random

import orbits

BLOCK = 128 << 10


def check(contents, exit_code, message):
    with open("cut.csv", "wb") as file:
        file.write(contents)

    outputs = set()
    for cores in [1, 3]:
        for arguments, piped in [("cut.csv", None), ("< cut.csv", None), ("", "cut.csv")]:
            result = orbits.run(arguments, cores, piped)
            assert (result.code, result.errors) == (exit_code, message), (len(contents), arguments, cores, result)
            outputs.add(result.output)

    assert len(outputs) == 1 and (outputs == {""}) == (exit_code != 0), len(contents)


def check_cut(contents):
    line = contents.count(b"\n") + 1
    if contents.endswith(b"\n"):
        check(contents, 0, "")
    else:
        check(contents, 1, f"close-pass: line {line}: no line ending, so the input may have been cut short\n")


orbits.write_tracks("tracks.csv", orbits.catalog(1000), range(0, 6000, 60))
whole = open("tracks.csv", "rb").read()
assert len(whole) > 4 << 20, len(whole)

rng = random.Random(1)
drawn = [rng.randrange(BLOCK, len(whole)) for _ in range(30)]
line_ends = [whole.index(b"\n", size) + past for size in drawn[:5] for past in [-1, 0, 1]]
edges = [size + past for size in [BLOCK, 1 << 20, 3 << 20, len(whole) - 1] for past in [-1, 0, 1]]
for size in drawn + line_ends + edges:
    check_cut(whole[:size])

# The unfinished line may be longer than a block or a share.
for length in [BLOCK, 5 << 20]:
    check_cut(whole + b" " * length)
    check_cut(b"x" * length)

# A mistake in any share comes before the cut.
for size in drawn[:5]:
    start = whole.index(b"\n", size) + 1
    line = whole[:start].count(b"\n") + 1
    contents = whole[:start] + b"0,a,0,y,0\n" + whole[start:-2]
    check(contents, 1, f"close-pass: line {line}: y isn't a number\n")
