# Close Pass Screener

Lists the close approaches in sampled satellite tracks. Motion between samples is taken to be
straight. At each time step, every padded segment is filed under the cells that it crosses, and only
objects that share a cell are compared.

    stet build -o tmp/close-pass

    tmp/close-pass --distance 5 <<END
    time,object,x,y,z
    0,ISS,6778,-225,0
    0,DEBRIS,6779.2,0,-225
    60,ISS,6778,225,0
    60,DEBRIS,6779.2,0,225
    END

The two are 318 km apart at both samples, but it prints:

    time,first,second,miss_km
    30.000000,DEBRIS,ISS,1.200000

## Using it
`close-pass [--distance KM] [--cell KM] [FILE]` reads standard input if there's no file.

- **The input** is CSV with that header and no quoting, in seconds and kilometres, sorted by time.
  Objects share their sample times, which needn't be evenly spaced. An object may appear late or
  stop early, but it can't skip a time.
- **An encounter** is an unbroken stretch of time in which two objects are no more than `--distance`
  apart, 5 km by default. It gets one row, with its closest moment. Rows are sorted by time.
- **`--cell`** is the size of a cell, which only affects speed. By default it suits the objects' speed.
- **The exit code** is 1 for a mistake in the input, 2 for a wrong option or an unreadable file, and 3
  if output was lost. No rows are printed unless the whole input was good.

A day of 30,000 objects sampled every minute (2 GB of CSV) takes about 6 seconds on four cores. The
input is streamed, so memory grows with the objects and the encounters. `slow/whole_day.py` times it.

## What's proved
- When two segments get the exact test, it reports a pass if and only if the objects are in range at
  some moment of the step, however briefly. It finds their closest moment and its exact distance.
- Given each step's passes, a pass starts a new encounter unless its pair's pass in the step before
  was marked as ending in range. Every pair with a pass keeps an encounter.

## What's only tested
- That the cells, and the floating-point estimate after them, send every close pair to the exact
  test. They're compared with a check of every pair, at scales from millimetres to billions of
  kilometres, and with cells of many sizes.
- Reading the input, marking the passes that end in range, choosing an encounter's closest pass,
  rounding and printing. Whole reports are compared with a separate model's, and with exact
  fractions in Python.

Indexes and sums that the compiler can't prove safe are checked as the program runs.

## The code
| In src/ | What it does |
|-|-|
| samples, quick_scan | Read a line, plainly and quickly |
| tracks | Turns samples into each step's segments |
| grid, cell_table | File the segments under their cells, in a flat table that each thread reuses |
| sieve, approach, step | Find a step's passes, by an estimate and then exactly |
| encounters | Joins passes across steps |
| screener, main | Run it all, and write the report |
