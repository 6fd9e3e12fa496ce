# Reviews

## 2027-01-08, at 1979407
Two bugs. No wrong row, panic or missed mistake in the input was found.

### What I tried
- 16,000 random runs against a new model of every pair in exact fractions, comparing the rows, the
  warnings and the exit code. They mixed spans, fleets, cell sizes, ties, tracks that come and go,
  scales up to billions of kilometres, and odd names and spellings of numbers. Nearly a third were
  padded with blank lines, so that the cores would share the file. All agreed.
- 400 damaged files, with lines lost, doubled, swapped, garbled or cut, often where the cores' shares
  meet. A named file and a pipe always gave the same answer.
- The edges of `--from` and `--to`, links, pipes, a full disk, the output fed back in, and 60,000
  warnings to a slow reader. A file that grew, shrank or was overwritten during a run was refused,
  and one that was replaced or removed still gave its own list.
- The whole day from `slow/catalog.py`, with extreme cells and distances, and parts of it with stray
  objects and distant crowds.

### Bugs
**1. A second `--fleet` drops the first in silence, which can give a false all-clear.**

    printf 'time,object,x,y,z\n0,D,0,0,0\n60,D,0,0,0\n120,D,0,0,0\n' > catalog.csv
    printf 'time,object,x,y,z\n0,A,1,0,0\n120,A,1,0,0\n' > a.csv
    printf 'time,object,x,y,z\n0,B,100,0,0\n120,B,100,0,0\n' > b.csv
    close-pass --fleet a.csv --fleet b.csv catalog.csv

- The right answer is a wrong option, with exit code 2, as a second catalog gets. Or else it's the row
  `0.000000,A,D,1.000000`, which `--fleet a.csv` alone gives. Many commands let the last of an option
  win, but here that loses an input. Rule 5 in NOTES.md says that I'm told if some of my input can't
  be used, and that I never get a partial list that looks complete.
- It printed only the header, with no warning and exit code 0. It does so even if the first file
  doesn't exist.

**2. One fleet object at a wide distance takes minutes, where seconds would do.**

    cd slow
    python3 -c "import catalog; catalog.write('day.csv'); catalog.write_fleet('one.csv', 1)"
    close-pass --fleet one.csv --distance 1000 day.csv

- This asks what comes within 1,000 km of my one satellite. It should take seconds, as there are only
  30,000 pairs in a step. A plain C loop in doubles, which compares that object with every other,
  counted the same 45,223 encounters in 20 s on one core, including reading the file. README.md says
  that most of a fleet's extra time goes to the fits, and this isn't among the slow inputs it names.
- It took 6 min 45 s on four cores. Within 500 km it took 74 s, within 200 km 7.6 s, and within 50 km
  1.2 s, so the usual distances aren't affected. Within 2,000 km, just one hour took 78 s and 1 GB.

### For the owner to decide
These are as README.md or NOTES.md says, but could hurt. All end with exit code 0.

- **A fleet that wasn't screened at any time in the span gets an empty list.** With the catalog above,
  a fleet sampled at 0 and 60, and `--from 70 --to 120`, the only sign is the warning `A was only
  screened from 0.000000 to 60.000000`, which also comes when the span was screened in full. Without
  a span, a fleet that wasn't screened at all gets exit code 1. Should this too?
- **Two fleet samples that are very close in time can hide a collision, with no warning.** I sampled a
  low orbit each minute, and added one sample a millisecond after another and a metre off the track,
  as where two files were joined. A direct hit became a miss of 10.5 km, and wasn't listed. With only
  two samples, 600 s apart, it became 387 km. README.md only calls these "less accurate".
- **A cut at the end of a line can pass the check of the span.** One object's sample at the last time
  is enough to cover it. I cut off the other's, and `--to` that time lost their pass at 1 km, with no
  warning. You've accepted that such a cut can't be seen.
- **A row at a span's end can understate the danger.** One that ended half a second before a pass at
  1.2 km listed it at 2.9 km, and nothing in the row says that the two are still closing.
- **One stray object can slow a whole day.** With one whose position jumped by billions of kilometres
  at each sample, 20 steps of 30,000 objects took 2.8 s, or over three minutes for a day. Moving half
  of the objects 1.5 million km away made it 1.2 s. You've accepted these as limits.
