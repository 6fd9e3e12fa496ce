# Close Pass Screener

Lists the close approaches in sampled satellite tracks. Motion between samples is taken to be
straight. At each time step, every padded segment is filed under the cells that it crosses, and only
objects that share a cell are compared.

    stet build -o tmp/close-pass

    tmp/close-pass --distance 5 <<END
    time,object,x,y,z
    0,ISS,6778,-225,0
    0,DEBRIS,6779.2,0,-225
    60,ISS,6778,225,0
    60,DEBRIS,6779.2,0,225
    END

The two are 318 km apart at both samples, but it prints:

    time,first,second,miss_km
    30.000000,DEBRIS,ISS,1.200000

## Using it
`close-pass [--distance KM] [--cell KM] [FILE]` reads standard input if there's no file.

- **The input** is CSV with that header and no quoting, in seconds and kilometres, sorted by time.
  Objects share their sample times, which needn't be evenly spaced. An object may appear late or
  stop early, but it can't skip a time.
- **An encounter** is an unbroken stretch of time in which two objects are no more than `--distance`
  apart, 5 km by default. It gets one row, with its closest moment. Rows are sorted by time.
- **`--cell`** is the size of a cell, which only affects speed. By default it suits the objects'
  speed.
- **The exit code** is 1 for a mistake in the input, 2 for a wrong option or an unreadable file, and
  3 if output was lost. No rows are printed unless the whole input was good.

A day of 30,000 objects sampled every minute (2.4 GB of CSV) takes this long on four cores with
AVX-512, and about a quarter longer with AVX2. `slow/whole_day.py` times it.

| Distance | Encounters | Time | Memory |
|-|-|-|-|
| 5 km | 160,000 | 0.6 s | 26 MB |
| 25 km | 1.7 million | 0.8 s | 47 MB |

Each core screens its own part of a file, so name the file or redirect it with `<`. A pipe gets one
core, and the same day then takes 3 to 4 seconds. It's quickest if the objects keep their order, and
the coordinates have a point and no more than eight places. The input is streamed, so memory grows
with the objects, the cores and the encounters.

## What's proved
- The exact test of two segments finds their closest moment and its exact distance, and calls it a
  pass if and only if they're in range at some moment of the step, however briefly. That holds for
  both its forms, in 128 bits and in big numbers.
- When a step's passes are joined, each starts a new encounter unless its pair's pass in the step
  before was marked as ending in range, and every pair with a pass then has an encounter. Moving
  finished encounters on to the list is only tested.

## What's only tested
- That the cells, the heights and the estimates after them send every close pair to the exact test.
  They're compared with a check of every pair, and tried on pairs that only just reach the range, at
  scales from millimetres to billions of kilometres, and with cells of many sizes.
- Reading the input and storing its positions. The two quick readers are compared with the plain
  one.
- Sharing a file among the cores, and joining what they find.
- Marking the passes that end in range, listing at once one that's out of range at both samples,
  choosing an encounter's closest pass, rounding and printing. Whole reports are compared with a
  separate model's, and with exact fractions in Python.

Indexes and sums that the compiler can't prove safe are checked as the program runs.

## The code
| In src/ | What it does |
|-|-|
| main, input | Run it all, on one core or several |
| shares, schedule | Divide a file among the cores, and again when one finishes early |
| screener | Screens one share, a block of lines at a time |
| batch_scan, quick_scan, samples | Read lines: many at once, one quickly, and one plainly |
| tracks, names, positions | Turn samples into steps |
| sketch | Reduces each segment to a few small numbers |
| grid, cell_table | File the segments under their cells, in a flat table that's reused at each step |
| sieve, step | Pick the pairs in each cell that are at the same height and may be close |
| approach, quick_approach | The exact test, in big numbers and in 128 bits |
| finder, encounters | Find each step's passes, and join them across steps |
| rows, report, listing | Pack the encounters, join the shares, and write the CSV |
