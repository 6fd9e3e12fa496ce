# Reviews

## 2027-01-08, at 1979407
Two bugs. No wrong row, panic or missed mistake in the input was found.

### What I tried
- 16,000 random runs against a new model of every pair in exact fractions, comparing the rows, the
  warnings and the exit code. They mixed spans, fleets, cell sizes, ties, tracks that come and go,
  scales up to billions of kilometres, and odd names and spellings of numbers. Nearly a third were
  padded with blank lines, so that the cores would share the file. All agreed.
- 400 damaged files, with lines lost, doubled, swapped, garbled or cut, often where the cores' shares
  meet. A named file and a pipe always gave the same answer.
- The edges of `--from` and `--to`, links, pipes, a full disk, the output fed back in, and 60,000
  warnings to a slow reader. A file that grew, shrank or was overwritten during a run was refused,
  and one that was replaced or removed still gave its own list.
- The whole day from `slow/catalog.py`, with extreme cells and distances, and parts of it with stray
  objects and distant crowds.

### Bugs
**1. A second `--fleet` drops the first in silence, which can give a false all-clear.**

    printf 'time,object,x,y,z\n0,D,0,0,0\n60,D,0,0,0\n120,D,0,0,0\n' > catalog.csv
    printf 'time,object,x,y,z\n0,A,1,0,0\n120,A,1,0,0\n' > a.csv
    printf 'time,object,x,y,z\n0,B,100,0,0\n120,B,100,0,0\n' > b.csv
    close-pass --fleet a.csv --fleet b.csv catalog.csv

- The right answer is a wrong option, with exit code 2, as a second catalog gets. Or else it's the row
  `0.000000,A,D,1.000000`, which `--fleet a.csv` alone gives. Many commands let the last of an option
  win, but here that loses an input. Rule 5 in NOTES.md says that I'm told if some of my input can't
  be used, and that I never get a partial list that looks complete.
- It printed only the header, with no warning and exit code 0. It does so even if the first file
  doesn't exist.

**2. One fleet object at a wide distance takes minutes, where seconds would do.**

    cd slow
    python3 -c "import catalog; catalog.write('day.csv'); catalog.write_fleet('one.csv', 1)"
    close-pass --fleet one.csv --distance 1000 day.csv

- This asks what comes within 1,000 km of my one satellite. It should take seconds, as there are only
  30,000 pairs in a step. A plain C loop in doubles, which compares that object with every other,
  counted the same 45,223 encounters in 20 s on one core, including reading the file. README.md says
  that most of a fleet's extra time goes to the fits, and this isn't among the slow inputs it names.
- It took 6 min 45 s on four cores. Within 500 km it took 74 s, within 200 km 7.6 s, and within 50 km
  1.2 s, so the usual distances aren't affected. Within 2,000 km, just one hour took 78 s and 1 GB.

### For the owner to decide
These are as README.md or NOTES.md says, but could hurt. All end with exit code 0.

- **A fleet that wasn't screened at any time in the span gets an empty list.** With the catalog above,
  a fleet sampled at 0 and 60, and `--from 70 --to 120`, the only sign is the warning `A was only
  screened from 0.000000 to 60.000000`, which also comes when the span was screened in full. Without
  a span, a fleet that wasn't screened at all gets exit code 1. Should this too?
- **Two fleet samples that are very close in time can hide a collision, with no warning.** I sampled a
  low orbit each minute, and added one sample a millisecond after another and a metre off the track,
  as where two files were joined. A direct hit became a miss of 10.5 km, and wasn't listed. With only
  two samples, 600 s apart, it became 387 km. README.md only calls these "less accurate".
- **A cut at the end of a line can pass the check of the span.** One object's sample at the last time
  is enough to cover it. I cut off the other's, and `--to` that time lost their pass at 1 km, with no
  warning. You've accepted that such a cut can't be seen.
- **A row at a span's end can understate the danger.** One that ended half a second before a pass at
  1.2 km listed it at 2.9 km, and nothing in the row says that the two are still closing.
- **One stray object can slow a whole day.** With one whose position jumped by billions of kilometres
  at each sample, 20 steps of 30,000 objects took 2.8 s, or over three minutes for a day. Moving half
  of the objects 1.5 million km away made it 1.2 s. You've accepted these as limits.

## 2027-01-08, a second look, at d816fe6
One bug, of speed and memory. No wrong row or missed mistake in the input was found. The code hasn't
changed since the review above, so its two bugs stand.

### What I tried
- 168,000 small files with a few bytes damaged, against a new reader in Python, comparing the rows or
  the line of the mistake. They had long names and times, CR LF, and numbers at the quick readers'
  limits. All agreed, once my reader refused a vertical tab beside a field, as the program does.
- 1,700 crowds of 15 to 4,097 objects at mixed scales, up to the largest numbers, with pairs a
  millimetre either side of the distance. None panicked, and neither the cell size nor the order of
  the lines changed a list. The rows for up to 65 objects of each matched exact fractions.
- Files of 55 to 77 MB on 2 to 13 cores, with uneven work, long encounters, tracks that come and go
  or skip times, fleets and spans. Each gave the same answer as a pipe. The whole day gave the same
  list on 1 to 256 cores.
- Signals while reading and printing, closed and non-blocking streams, a socket, a terminal, a limit
  on the output's size, odd spellings of the options, and every Unicode character in a name.
- Other shapes of input: 4 million objects, 5 million steps, steps of 0.1 s to an hour, a line of
  over 2 GB, a breakup, objects parked at the origin, and a catalog with an hour missing.

### Bugs
**1. Screening one satellite against a breakup takes two minutes and 6.6 GB, at the usual 5 km.**

    python3 > breakup.csv <<END
    import random
    random.seed(1)
    kicks = [[random.gauss(0, 0.05) for _ in 'xyz'] for _ in range(20000)]
    print('time,object,x,y,z')
    for t in range(0, 601, 60):
        for n, (u, v, w) in enumerate(kicks):
            print(f'{t},F{n},{7000 + u*t:.3f},{(7.5 + v)*t:.3f},{w*t:.3f}')
    END
    printf 'time,object,x,y,z\n0,SAT,7000,2250,-2250\n600,SAT,7000,2250,2250\n' > sat.csv
    close-pass --fleet sat.csv breakup.csv

- This is 7.6 MB: ten minutes of 20,000 fragments that leave one point at about 80 m/s, and my
  satellite crossing them. It should take seconds and little memory, as only 200,000 pairs of
  segments have SAT in them. Python, with the fractions in `test/exact.py`, got the same 1,078 rows
  in 8 s on one core. README.md says that memory grows with the objects, the cores and the
  encounters, and a crowd isn't among the slow inputs that it names.
- The rows were right, but it took 118 s and 6.6 GB. Starting a minute after the breakup, it still
  took 29 s and 1.9 GB.
- A crowd that never comes near the fleet does it too. With one fleet object, an hour of the usual
  catalog and 10,000 fragments took 22 s and 1.7 GB, for no rows. The whole day took 53 s in place of
  1 s when 1,000 more objects sat at `0,0,0`, as ones with no known position might.
- This is akin to bug 2 above, but it needs no wide distance, so try both inputs on any cure.

### For the owner to decide
- **A catalog with an hour missing from its middle gives a very different list, with no warning.** I
  took out every line after 36000 s and before 39600 s, as if one hourly file had been lost, and
  asked for that span. The exit code was 0. Of the 6,262 pairs that really met, 3,013 weren't listed,
  and 6,765 others were. Times needn't be evenly spaced, so this is allowed, but each path then cuts
  through the Earth. A fleet's gap of over 600 s is refused. Should a long step get a warning?
- **A large fleet can be slower with a small catalog than with the whole one.** The fleet of 5,000
  took 21 s against the day's 30,000 objects, and 50 s against one object at the same times. If the
  day's last line is cut short, being told so takes 68 s, where it takes 3 s with no fleet.
- **Two trifles differ from what's written.** `--help` to a full disk exits with 101, and not 3. The
  private-use characters U+10FE80 to U+10FEFF are refused in a name, though NOTES.md allows them.
