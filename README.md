# Close Pass Screener

Lists the close approaches in sampled satellite tracks. Motion between samples is taken to be
straight. At each time step, every padded segment is filed under the cells that it crosses, and only
objects that share a cell are compared.

    stet build -o tmp/close-pass

    tmp/close-pass --distance 5 <<END
    time,object,x,y,z
    0,ISS,6778,-225,0
    0,DEBRIS,6779.2,0,-225
    60,ISS,6778,225,0
    60,DEBRIS,6779.2,0,225
    END

The two are 318 km apart at both samples, but it prints:

    time,first,second,miss_km
    30.000000,DEBRIS,ISS,1.200000

## Using it
`close-pass [--distance KM] [--cell KM] [FILE]` reads standard input if there's no file.

- **The input** is CSV with that header and no quoting, in seconds and kilometres, sorted by time.
  Objects share their sample times, which needn't be evenly spaced. An object may appear late or
  stop early, but it can't skip a time.
- **Every line has to end with a line feed,** even the last. Otherwise the input may have been cut
  short, so it's refused as a mistake. A cut that falls exactly at the end of a line can't be seen,
  so if you use a pipe, check its writer's exit code too, as `set -o pipefail` does.
- **An encounter** is an unbroken stretch of time in which two objects are no more than `--distance`
  apart, 5 km by default. It gets one row, with its closest moment. Rows are sorted by time.
- **`--cell`** is the size of a cell, which only affects speed. By default it suits the objects'
  speed.
- **The exit code** is 1 for a mistake in the input, 2 for a wrong option or a file that's unreadable
  or changes as it's read, and 3 if output was lost. No rows are printed unless the whole input was
  good. A warning that can't be written to standard error is lost, and doesn't change the exit code.

A day of 30,000 objects sampled every minute (2.4 GB of CSV) takes this long on four cores with
AVX-512, and about a quarter longer with AVX2. `slow/whole_day.py` times it.

| Distance | Encounters | Time | Memory |
|-|-|-|-|
| 5 km | 160,000 | 0.6 s | 26 MB |
| 25 km | 1.7 million | 0.8 s | 47 MB |

Each core screens its own part of a file, so name the file or redirect it with `<`. A pipe gets one
core, and the same day then takes 3 to 4 seconds. It's quickest if the objects keep their order, and
the coordinates have a point and no more than eight places. The input is streamed, so memory grows
with the objects, the cores and the encounters. One that's still going on takes about 300 bytes on
each core.

A step is slower, with the same answer, if its scales differ hugely. With 30,000 objects, a segment
of billions of kilometres makes it take up to half a second. If crowds are that far apart,
every pair in all but one of them may be compared.

## What's proved
Apart from the last, the proofs run from the samples, once they've been read, to the rows, before
they're written as text.

- **No close pair is missed.** A step's passes are exactly those that comparing every pair of its
  segments would find, each once, whatever the cell size and however briefly a pair is in range. That
  covers moving the origin, the cells, the table, the heights and both estimates, with every rounding
  of their floats.
- **A pass is at its closest moment,** or the earliest of equals. Its time and miss distance are
  rounded to the nearest, and a half rounds up.
- **An encounter stays open just if its objects are in range at the end of the step.** A pass
  continues its pair's open encounter, or else starts exactly one. It only skips that joining if it's
  out of range at both samples. An encounter keeps its closest pass by the exact distances, and the
  earliest of equals. One core's encounters are joined to the next one's by the same rule.
- **No encounter is lost or repeated** as it's finished, packed into a page, merged with the other
  cores' or dealt out to the pieces of the output. Within a piece, rows are in order of time, names
  and miss distance.
- **Each two successive samples of an object become one segment,** and there are no others. A stored
  position reads back exactly. A sample is stored or refused, and never dropped. It's refused if its
  time goes backward, and otherwise a known object's is refused just if it's a repeat or follows a gap.
- **No row is printed until the screening has succeeded.** If that or the printing fails, the exit
  code isn't 0.
- **A block of the input is only accepted if it's empty or ends with a line feed.** That the input's
  last bytes reach that check is only tested, as are the message and its line number.

These are claims on each stage, and they say nothing of a run that panics. Indexes and sums that the
compiler can't prove safe are checked as the program runs, and a panic exits with 101.

## What's only tested
- Reading the options, lines and numbers, and noticing every mistake in them, or a file that changes.
  The two quick readers are compared with the plain one.
- Finding an object by its name, and the warning for one that has a single sample, written or lost.
- That every line reaches the tracks, and every step is screened, in order.
- Where a file is cut among the cores, putting their shares in order, and matching up their objects.
  It's only proved that dividing a share again leaves none of its bytes out.
- That the pieces of the output are all printed and follow each other in time, which of a row's names
  comes first, and the text of a row.
- That good input is accepted without a panic, that the cells and the estimates save any work, and
  how much memory a step takes.

Whole reports are compared with a separate model's, with several cores at once, and with exact
fractions in Python at scales from millimetres to billions of kilometres.

## The code
| In src/ | What it does |
|-|-|
| main, input | Run it all, on one core or several |
| shares, schedule | Divide a file among the cores, and again when one finishes early |
| screener | Screens one share, a block of lines at a time |
| batch_scan, quick_scan, samples | Read lines: many at once, one quickly, and one plainly |
| tracks, lineup, names, positions | Turn samples into steps |
| origin | Moves the origin into a step's objects, if they're far from it |
| sketch | Reduces each segment to a few small numbers |
| grid, cell_table, counting_sort | File the segments under their cells, in a flat table that's reused at each step |
| sieve, estimates | Pick the pairs in each cell that are at the same height and may be close |
| passes, approach, quick_approach | The exact test, in big numbers and in 128 bits |
| step | Finds one step's passes. `Search.passes` claims that they're those of every pair |
| finder, encounters | Join the passes across steps |
| rows, report, listing | Pack the encounters, join the shares, and write the CSV |
| geometry, rounding, proofs/ | Lemmas, which never run |

`stet doc src/sieve.stet --code` prints a module without its proofs.
