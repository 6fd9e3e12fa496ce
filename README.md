# Close Pass Screener

Lists the close approaches in sampled satellite tracks. Motion between samples is taken to be
straight. At each time step, every padded segment is filed under the cells that it crosses, and only
objects that share a cell are compared.

    stet build -o tmp/close-pass

    tmp/close-pass --distance 5 <<END
    time,object,x,y,z
    0,ISS,6778,-225,0
    0,DEBRIS,6779.2,0,-225
    60,ISS,6778,225,0
    60,DEBRIS,6779.2,0,225
    END

The two are 318 km apart at both samples, but it prints:

    time,first,second,miss_km
    30.000000,DEBRIS,ISS,1.200000

## Using it
`close-pass [--distance KM] [--cell KM] [--fleet FILE] [--from T] [--to T] [FILE]` reads standard
input if there's no file. An option that's given twice is refused, even with the same value.

- **The input** is CSV with that header and no quoting, in seconds and kilometres, sorted by time.
  Objects share their sample times, which needn't be evenly spaced. An object may appear late or
  stop early, but it can't skip a time.
- **You're warned wherever two successive sample times are more than 600 s apart:** there are `no
  samples between T1 and T2, so encounters may be missed`. Keeping within that limit is no promise of
  accuracy, as a straight path cuts the corner of an orbit in any step.
- **Every line has to end with a line feed,** even the last. Otherwise the input may have been cut
  short, so it's refused as a mistake. A cut that falls exactly at the end of a line can't be seen,
  so if you use a pipe, check its writer's exit code too, as `set -o pipefail` does.
- **An encounter** is an unbroken stretch of time in which two objects are no more than `--distance`
  apart, 5 km by default. It gets one row, with its closest moment. Rows are sorted by time.
- **`--cell`** is the size of a cell, which only affects speed. By default it suits the objects'
  speed.
- **Warnings** go to standard error, and change no row or exit code. Those of single samples and of
  when the fleet was screened come first, then the catalog's gaps in order of time, and then the
  fleet's uneven samples by name, in byte order. Input that's refused gets none.
- **The exit code** is 1 for a mistake in the input or a span that it doesn't cover, 2 for a wrong
  option or a file that's unreadable or changes as it's read, and 3 if output was lost. No rows are
  printed unless the whole input was good. A warning that can't be written to standard error is
  lost, and doesn't change the exit code.

A day of 30,000 objects sampled every minute (2.4 GB of CSV) takes this long on four cores with
AVX-512, and about a quarter longer with AVX2. `slow/whole_day.py` times it.

| Distance | Encounters | Time | Memory |
|-|-|-|-|
| 5 km | 160,000 | 0.6 s | 26 MB |
| 25 km | 1.7 million | 0.8 s | 47 MB |

Each core screens its own part of a file, so name the file or redirect it with `<`. A pipe gets one
core, and the same day then takes 3 to 4 seconds. It's quickest if the objects keep their order, and
the coordinates have a point and no more than eight places. The input is streamed, so memory grows
with the objects, the cores, the warnings and the encounters. One that's still going on takes about
300 bytes on each core.

A step is slower, with the same answer, if its scales differ hugely. With 30,000 objects, a segment
of billions of kilometres makes it take up to half a second. If crowds are that far apart,
every pair in all but one of them may be compared.

## Listing one span of time
With `--from T` and `--to T`, in the input's seconds, you get exactly those rows of the whole list
whose printed time is in that span, with both ends included. If you give just one, the other end is
the input's first or last time.

    tmp/close-pass --from 30.2 <<END
    time,object,x,y,z
    0,ISS,6778,-225,0
    0,DEBRIS,6779.2,0,-225
    60,ISS,6778,225,0
    60,DEBRIS,6779.2,0,225
    END

The two are still in range when the span begins, but they were closest at 30 s, so it prints only:

    time,first,second,miss_km

- **A pair that's in range throughout the span, but closest outside it, isn't listed.** Its encounter
  belongs to the span that has its closest moment. So spans that don't overlap never list the same
  encounter. Two that share an end both list a row at that very time, so end one shift a microsecond
  before the next begins.
- **T** may be negative or fall between two samples. It has to be below 1e10 in size, with six places
  at most. `--from` may equal `--to`, but can't be later.
- **The input has to cover the span.** If a T is before its first time or after its last, or it has
  no samples, there's no list and no warning, and the exit code is 1. Any other failure is reported
  first. With `--fleet`, it's the catalog's times that count.
- **All of the input is still checked and screened,** so a span takes about as long as the whole
  input. The fleet's fit and the warnings are as they'd be without a span.

## Screening your own fleet
With `--fleet FILE`, the usual input is the catalog, and only encounters with at least one of FILE's
objects are listed.

    cat > fleet.csv <<END
    time,object,x,y,z
    -10,SAT,6778,-300,0
    70,SAT,6778,300,0
    END

    tmp/close-pass --fleet fleet.csv <<END
    time,object,x,y,z
    0,DEBRIS,6779.2,0,-225
    0,SAT,6778.5,-225,0
    0,ROCK,8000,0,0
    0,STONE,8001,0,0
    60,DEBRIS,6779.2,0,225
    60,SAT,6778.5,225,0
    60,ROCK,8000,0,0
    60,STONE,8001,0,0
    END

The fleet's SAT replaces the catalog's, and ROCK and STONE aren't yours, so it prints:

    time,first,second,miss_km
    30.000000,DEBRIS,SAT,1.200000

- **The fleet file** has the catalog's form and rules, and may be a pipe, but not `-`. It's sorted
  by time, but each object has its own sample times, no more than 600 s apart. A mistake in it is
  reported as `fleet line N`, before any in the catalog.
- **The fit** gives an object a position at each of the catalog's times from its first sample to its
  last. That's its sample, if it has one then. Otherwise it's on the polynomial through four samples
  before and four after, or the eight at that end of the track, or all of them if there are fewer.
  The exact value is rounded to six places, with a half going away from zero, and it's a mistake if
  that's 1e10 or more in size. Between those positions, the object moves straight.
- **You're warned if the intervals before and after a sample differ by a factor of more than 100,** as
  they may where two files were joined. The object `has very uneven samples at T, so its fit may be
  far off`, where T is the earliest such sample. Keeping within that limit is no promise of accuracy.
  Coarse or less uneven samples make the fit worse too, with no warning. So does having fewer than
  eight, or being near the end of a track, so let yours run four samples past the catalog's times at
  each end.
- **A fleet object replaces the catalog's object of the same name** for the whole run, even where it
  has no samples itself. The replaced lines are still checked, and their times still count.
- **You're warned of each fleet object that wasn't screened over all of the catalog's times:** it
  `covers no step of the catalog`, or it `was only screened from T1 to T2`. If none covers a step,
  there's no list, and the exit code is 1.

The same day as above takes this long within 5 km, for a fleet that's sampled about once a minute at
uneven times. These were timed together, on four cores. The fleet is kept in memory, at 32 to 64
bytes a sample, and most of the extra time goes to the exact fits.

| Fleet | Encounters | Time | Memory |
|-|-|-|-|
| None | 160,000 | 0.7 s | 26 MB |
| 100 | 1,200 | 1.2 s | 40 MB |
| 5,000 | 48,000 | 18 s | 320 MB |

The catalog's own close pairs cost little or nothing. With one fleet object, that day takes under a
second and 40 MB within 500 or 1,000 km, or with 1,000 more objects parked at one point. Ten minutes
of a breakup into 20,000 fragments take 0.03 s.

## What's proved
Each stage is proved by itself, from the samples that were read to the rows that are to be printed.
That the stages add up to the right list for a whole run is only tested, and the next section names
the gaps. The proofs say nothing of a run that panics, as it does, with exit code 101, if an index or
a sum is out of range.

A *step* runs from one sample time to the next, and a *segment* is an object's path during it. A
*pass* is the part of an encounter that's in one step.

- **No close pair is missed.** A step's passes are exactly those that comparing every pair of its
  segments would find, each once, whatever the cell size and however briefly a pair is in range. No
  shortcut or rounding in the search can lose one.
- **A pass is at its closest moment,** or the earliest of equals. Its time and miss distance are
  rounded to the nearest, and a half rounds up.
- **An encounter goes on into the next step just if its objects are in range at the sample between.**
  Any other pass starts exactly one new encounter. An encounter keeps its closest pass by the exact
  distances, and the earliest of equals. One core's encounters are joined to the next one's by the
  same rule.
- **No encounter is lost or repeated** as it's stored, merged with the other cores' and put into a
  piece of the output. Within a piece, rows are in order of time, names and miss distance.
- **Each two successive samples of an object become one segment,** and there are no others. A sample
  is stored exactly or refused, and never dropped. It's refused if its time goes backward. Otherwise,
  a known object's sample is refused just if it's a repeat or the object skipped a time.
- **A step is recorded as a gap just if it's over 600 s long,** and no gap is lost as the cores'
  findings are joined. No row is printed until a warning has been sent for each of those.
- **No row is printed until the screening has succeeded.** If that or the printing fails, the exit
  code isn't 0.
- **The check for a last line with no line feed never lets one through,** in the catalog or the fleet.

With a fleet:

- **Only pairs with one of your objects have passes,** and the rules above hold for those pairs.
- **The fit is exact.** An object has a position just from its first sample to its last. At a sample,
  it's that sample. Between two, it's on the polynomial described above, rounded as above, and it's
  refused just if that's too large. This doesn't say how near it is to the real orbit.
- **A step has each segment once:** those that it's given for the fleet, those of the catalog's
  objects that aren't marked as replaced, and no others.
- **Each fleet object that's recorded as missing some of the catalog's steps is picked for one
  warning.** If all are recorded as missing every step, or reading the fleet fails, no row is printed
  and the exit code isn't 0.
- **An object is picked for one warning of uneven samples just if it has them,** with its earliest. No
  row is printed until a warning has been sent for each of those.
- **No track of the fleet is out of order or has a gap of over 600 s.**

With `--from` or `--to`:

- **The rules above hold for whole encounters,** since the screening isn't given the span.
- **The pieces of the output have just those rows of the whole list whose time is in the span,** with
  both ends included. So spans that don't overlap never list the same encounter.
- **The span is refused just if a T that you gave is outside the times that were recorded for the
  input,** or there are none. No row is printed until it has passed that check, and if it fails, the
  exit code is 1.

## What's only tested
- Reading the options, and passing each one on to the screening and the checks.
- Reading lines and numbers, and noticing every mistake in them, or a file that changes. The two quick
  readers are compared with the plain one.
- That every line of both files reaches its checks and its track, even an unfinished last one, and
  that every step is screened, in order.
- That a refused line, sample or fit makes the whole run fail, which failure is reported first, and
  its message and line number.
- Finding an object by its name, and noticing that it has a single sample.
- Where a file is cut among the cores, putting their shares in order, and matching up their objects.
  It's only proved that dividing a share again leaves none of its bytes out.
- That every piece of the output is printed in full, that the pieces follow each other in time, which
  of a row's names comes first, and the text of a row.
- That a step gets the fits for its own two times, and marking the replaced objects.
- Recording the input's first and last times, and when each fleet object was screened.
- That the warnings of single samples and of when the fleet was screened are printed. The text and
  order of all the warnings, and that a lost one doesn't change the exit code.
- That good input is accepted without a panic, that the cells and the estimates save any work, and
  how much time and memory a step takes.

Whole reports are compared with a separate model's, with several cores at once, and with exact
fractions in Python at scales from millimetres to billions of kilometres. A fleet's rows and
warnings are compared with those from fitting it separately and putting it into the catalog by hand.
Both comparisons of whole reports are also made with spans, and a span's rows are compared with those
picked by hand from the whole list.

## The code
| In src/ | What it does |
|-|-|
| main, input | Run it all, on one core or several |
| shares, schedule | Divide a file among the cores, and again when one finishes early |
| screener | Screens one share, a block of lines at a time |
| batch_scan, quick_scan, samples | Read lines: many at once, one quickly, and one plainly |
| lines | Checks the header and the line endings of either file, and numbers its mistakes |
| tracks, lineup, names, positions | Turn samples into steps |
| fleet, fit | Read the fleet, and fit its positions |
| overlay, scene, coverage | Put the fleet into each step, and keep track of when it was screened |
| origin | Moves the origin into a step's objects, if they're far from it |
| sketch | Reduces each segment to a few small numbers |
| grid, cell_table, counting_sort | File the segments under their cells, in a flat table that's reused at each step |
| sieve, estimates | Pick the pairs in each cell that are at the same height and may be close |
| watchlist | Says whose encounters are wanted: every object's, or just the fleet's |
| fleet_sieve | Picks just those with a fleet object, for a small fleet or a crowded catalog |
| shortlist | Keeps each of the picked pairs once |
| passes, approach, quick_approach | The exact test, in big numbers and in 128 bits |
| step | Finds one step's passes. `Search.passes` claims that they're those of every pair |
| finder, encounters | Join the passes across steps |
| rows, report, listing | Pack the encounters, join the shares, and write the CSV |
| warnings | Picks the warnings, and has their order and their words |
| span | The span, which picks the rows to write |
| geometry, rounding, proofs/ | Lemmas, which never run |

`stet doc src/sieve.stet --code` prints a module without its proofs.
