# Close Pass Screener

`close-pass` tells you which satellites will come close to each other, when, and by how much they'll
miss. You give it a catalog of predicted positions, and it lists every encounter, even one that
begins and ends between two samples. It's meant for a daily warning service, and screens a day of
30,000 objects in about a second.

## Running it
Build the program, and give it two objects that are sampled a minute apart. Times are in seconds,
and positions are in kilometres.

```sh
stet build -o tmp/close-pass

tmp/close-pass --distance 5 <<END
time,object,x,y,z
0,ISS,6778,-225,0
0,DEBRIS,6779.2,0,-225
60,ISS,6778,225,0
60,DEBRIS,6779.2,0,225
END
```

The two are 318 km apart at both samples. But each is taken to move straight from one sample to the
next, so they pass within 1.2 km at 30 s, and it prints:

```
time,first,second,miss_km
30.000000,DEBRIS,ISS,1.200000
```

An *encounter* is an unbroken stretch of time in which two objects are no more than the distance
apart. It gets one row, with its closest moment, or the earliest if several are equally close. Rows
are sorted by time, and their numbers are rounded to the nearest at six places.

The whole command is `close-pass [options] [FILE]`. It reads the catalog from standard input if FILE
is left out or is `-`. An option that's given twice is refused, even with the same value.

| Option | What it does |
|-|-|
| `-d`, `--distance KM` | Lists the objects that come this close. It's 5 km by default. |
| `--from T`, `--to T` | Lists only the encounters that are closest in this span of time. |
| `--fleet FILE` | Lists only the encounters of your own objects, whose positions are in FILE. |
| `--cell KM` | Sets the size of the cells that the search divides space into. This only affects speed, and by default it suits the objects' speed. |

### The catalog
The catalog is CSV with the header above and no quoting, sorted by time. Objects share their sample
times, which needn't be evenly spaced. An object may appear late or stop early, but it can't skip a
time. NOTES.md has the finer rules, such as how numbers and names may be written.

Every line has to end with a line feed, even the last. Otherwise the input may have been cut short,
so it's refused. A cut that falls exactly at the end of a line can't be seen, so if you use a pipe,
check its writer's exit code too, as `set -o pipefail` does.

### Asking for one span of time
With `--from` and `--to`, you get exactly those rows of the whole list whose printed time is in that
span, with both ends included. If you give just one, the other end is the catalog's first or last
time. Each is in the catalog's seconds, and may be negative or fall between two samples. It has to
be below 1e10 in size, with six places at most. `--from` may equal `--to`, but can't be later.

An encounter belongs to the span that has its closest moment, so a pair that's in range throughout
your span, but closest outside it, isn't listed. The example above lists nothing with `--from 30.2`,
though the two are still in range then. Two spans that share an end both list a row at that very
time, so end one shift a microsecond before the next begins.

The catalog has to cover the span, whatever the fleet covers. If either end is before the catalog's
first time or after its last, or it has no samples, the run is refused. Any other failure is
reported first. All of the input is still checked and screened, so a span takes about as long as the
whole list, and doesn't change the warnings or the fleet's positions.

### Screening your own fleet
With `--fleet`, only the encounters with at least one of your objects are listed.

```sh
cat > tmp/fleet.csv <<END
time,object,x,y,z
-10,SAT,6778,-300,0
70,SAT,6778,300,0
END

tmp/close-pass --fleet tmp/fleet.csv <<END
time,object,x,y,z
0,DEBRIS,6779.2,0,-225
0,SAT,6778.5,-225,0
0,ROCK,8000,0,0
0,STONE,8001,0,0
60,DEBRIS,6779.2,0,225
60,SAT,6778.5,225,0
60,ROCK,8000,0,0
60,STONE,8001,0,0
END
```

Your SAT replaces the catalog's, and ROCK and STONE aren't yours, so it prints:

```
time,first,second,miss_km
30.000000,DEBRIS,SAT,1.200000
```

The fleet's file has the catalog's form and rules, and may be a pipe, but not `-`. It's sorted by
time, but each object has its own sample times, no more than 600 s apart. A mistake in it is
reported as `fleet line N`, before any in the catalog.

A fleet object replaces the catalog's object of the same name for the whole run, even where it has
no samples itself. The replaced lines are still checked, and their times still count.

Each fleet object is *fitted* with a position at each of the catalog's times, from its own first
sample to its last, and moves straight between those. The position is its sample, if it has one
then. Otherwise it's on the polynomial through four samples before and four after, or the eight at
that end of the track, or all of them if there are fewer. The exact value is rounded to six places,
with a half going away from zero, and the run is refused if that's 1e10 or more in size. It's also
refused if no fleet object has a position at two of the catalog's times, as nothing could be
screened.

### Warnings
Warnings go to standard error before the list, and change no row or exit code. One that can't be
written is lost, and the list still comes. A run that's refused gets none. They come in this order,
with the gaps sorted by time, and each kind of the fleet's by name, in byte order.

1. A catalog object `has only one sample, so it wasn't screened`.
2. A fleet object `covers no step of the catalog`, or it `was only screened from T1 to T2`. You get
   one of these unless it was screened over all of the catalog's times.
3. There are `no samples between T1 and T2, so encounters may be missed`. You get this for each
   *gap*, where two successive times of the catalog are more than 600 s apart.
4. A fleet object `has very uneven samples at T, so its fit may be far off`. T is its earliest
   sample where the intervals before and after differ by a factor of more than 100, as they may
   where two files were joined.

Having no warnings is no promise of accuracy. A straight path cuts the corner of an orbit, however
close the samples are. A fit is worse if its samples are coarse or uneven, if there are fewer than
eight, or near the end of a track, so let yours run four samples past the catalog's times at each
end.

### Exit codes
No rows are printed unless the whole input was good.

| Code | What it means |
|-|-|
| 0 | The whole list was printed. |
| 1 | The input has a mistake, a fit is too large, none of the fleet could be screened, or the catalog doesn't cover the span. |
| 2 | An option is wrong, or a file can't be read or changes as it's read. |
| 3 | The list couldn't be written in full. |
| 101 | The output of `--help` couldn't be written, or the program panicked because of a bug. |

### Time and memory
These figures are for a day of 30,000 objects that are sampled every minute, which is 2.4 GB of CSV.
The fleets are sampled about once a minute, at uneven times. `slow/whole_day.py` timed them on four
cores with AVX-512, and AVX2 takes about a quarter longer.

| Fleet | Distance | Encounters | Time | Memory |
|-|-|-|-|-|
| None | 5 km | 160,000 | 0.6 s | 26 MB |
| None | 25 km | 1.7 million | 0.8 s | 47 MB |
| 1 | 1,000 km | 45,000 | 0.8 s | 40 MB |
| 100 | 5 km | 1,200 | 1.2 s | 40 MB |
| 5,000 | 5 km | 48,000 | 18 s | 320 MB |

Each core screens its own part of a file, so name the catalog or redirect it with `<`. A pipe gets
one core, and the same day then takes 3 to 4 seconds. It's quickest if the objects keep their order,
and the coordinates have a point and no more than eight places.

The catalog is streamed, so memory grows with the objects, the cores, the warnings and the
encounters. An encounter that's still going on takes about 300 bytes on each core. A fleet is kept
in memory, at 32 to 64 bytes a sample, and most of its extra time goes to the fits. With a fleet,
the catalog's own close pairs cost little or nothing, even after a breakup into 20,000 fragments.

The program is slower, with the same answer, if the scales differ hugely. With 30,000 objects, one
that moves billions of kilometres between two samples makes that step take up to half a second. If
crowds are that far apart, every pair in all but one of them may be compared.

## What's proved
Each stage is proved by itself, from the samples that were read to the rows that are to be printed.
That the stages add up to the right list for a whole run is only tested. The proofs say nothing of a
run that panics, as it does if an index or a sum is out of range.

A *step* runs from one of the catalog's times to the next, and a *segment* is an object's path
during it. A *pass* is the part of an encounter that's in one step.

- **A catalog sample that reaches its track is stored exactly or refused,** and never dropped. It's
  refused if its time goes backward, and otherwise a known object's sample is refused just if it's a
  repeat or the object skipped a time.
- **Each two successive samples of an object become one segment,** and there are no others.
- **No close pair is missed.** A step's passes are exactly those that comparing every pair of its
  segments would find, each once, whatever the cell size and however briefly a pair is in range.
  With a fleet, they're just those with one of your objects.
- **A pass is at its closest moment,** or the earliest of equals. Its time and miss distance are
  rounded to the nearest, and a half rounds up.
- **An encounter goes on into the next step just if its objects are in range at the sample
  between.** Any other pass starts exactly one new encounter. An encounter keeps its closest pass by
  the exact distances, and the earliest of equals. One core's encounters are joined to the next
  one's by the same rule.
- **No encounter is lost or repeated** as it's stored, merged with the other cores' and put into a
  piece of the output. Within a piece, rows are in order of time, names and miss distance.
- **A span only picks rows.** The pieces have just those rows of the whole list whose time is in it,
  so spans that don't overlap never list the same encounter. It's refused just if an end that you
  gave is outside the times that were recorded for the catalog, or there are none.
- **A fit is exact.** A fleet object has a position just from its first sample to its last. That's
  the one described above, and it's refused just if it's too large. No track of the fleet is out of
  order or has an interval of over 600 s. This doesn't say how near a fit is to the real orbit.
- **With a fleet, a step has each segment once.** It has those that it's given for the fleet, those
  of the catalog's objects that aren't marked as replaced, and no others.
- **Gaps and uneven samples get their warnings before any row.** A step is recorded as a gap just if
  it's over 600 s long, and no gap is lost as the cores' findings are joined. A fleet object gets
  one warning of uneven samples just if it has them, and its earliest is the one that's picked.
- **A fleet object that's recorded as missing some of the steps is picked for one warning.**
- **No row is printed until the screening has succeeded** and the span has passed its check. A fleet
  also has to have been read, with at least one of its objects recorded as screened. If any of those
  or the printing fails, the exit code isn't 0, and for the span it's 1.
- **The check for a last line with no line feed never lets one through,** in the catalog or the
  fleet.

## What's only tested
These jobs are tested, but not proved:

- Reading the options, and passing each one on to the screening and the checks.
- Reading lines and numbers, and noticing every mistake in them, or a file that changes. The two
  quick readers are compared with the plain one.
- Getting every line of both files to its checks and its track, even an unfinished last one, and
  screening every step in order.
- Making the whole run fail for a refused line, sample or fit, choosing which failure is reported,
  and giving its message and line number.
- Finding an object by its name, and noticing that it has a single sample.
- Cutting a file among the cores, putting their shares in order, and matching up their objects. It's
  only proved that dividing a share again leaves none of its bytes out.
- Giving a step the fits for its own two times, and marking the replaced objects.
- Recording the catalog's first and last times, and when each fleet object was screened.
- Sending the first two kinds of warning, wording and ordering all four, and carrying on if one is
  lost.
- Printing every piece of the output in full and in order of time, choosing which of a row's names
  comes first, and writing the text of a row.
- Accepting good input without a panic, saving work by the cells and the estimates, and keeping a
  step's time and memory small.

Whole lists are compared with a separate model's, with several cores at once, and with exact
fractions in Python at scales from millimetres to billions of kilometres. Both comparisons are also
made with spans. A fleet's rows and warnings are compared with those from fitting it separately and
putting it into the catalog by hand.

`stet prove --thorough` checks the proofs, and `stet test --thorough --scripts` runs the tests.

## The code
Comparing every pair would take too long. So at each step, the program pads every segment by half
the distance, and files it under the cells of space that it crosses. Only segments that share a cell
are compared, first by two quick estimates and then exactly.

| In src/ | What it does |
|-|-|
| main | Reads the options, runs the stages, and turns a failure into a message |
| input | Reads the fleet and the catalog, on one core or several |
| shares, schedule | Divide a file among the cores, and again when one finishes early |
| lines | Checks the header and the line endings of either file, and numbers its mistakes |
| batch_scan, quick_scan, samples | Read lines: many at once, one quickly, and one plainly |
| screener | Screens one share, a block of lines at a time |
| tracks, lineup, names, positions | Turn samples into steps |
| fleet, fit | Keep the fleet's samples, and fit its positions |
| overlay, scene, coverage | Put the fleet into each step, and keep track of when it was screened |
| step | Finds one step's passes. `Search.passes` claims that they're those of every pair |
| watchlist | Says whose encounters are wanted: every object's, or just the fleet's |
| origin | Moves the origin into a step's objects, if they're far from it |
| sketch | Reduces each segment to a few small numbers |
| grid, cell_table, counting_sort | File the segments under their cells, in a flat table that's reused at each step |
| sieve, estimates | Pick the pairs in each cell that are at the same height and may be close |
| fleet_sieve | Picks just those with a fleet object, for a small fleet or a crowded catalog |
| shortlist | Keeps each of the picked pairs once |
| passes, approach, quick_approach | Do the exact test, in big numbers and in 128 bits |
| finder, encounters | Join the passes across steps |
| rows, report, listing | Pack the encounters, join the shares, and write the CSV |
| span | Picks the rows to write |
| warnings | Picks the warnings, and has their order and their words |
| space | Defines the units, and points, segments and periods |
| geometry, rounding, proofs/ | Hold lemmas, which never run |

A module's tests are in the .tests file beside it. The model is in model.tests, cases.tests draws
random input for it, and examples.tests has the helpers that several files share. The scripts in
test/ run the built program. `stet doc src/sieve.stet --code` prints a module without its proofs.
