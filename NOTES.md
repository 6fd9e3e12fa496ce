# Notes

## Open questions
- Should a warning that can't be written to standard error stop the list? Rule 13 says that a list
  never comes without its warning, but warnings aren't to change any row or exit code. For now the
  warning is written first, and if it's lost, the list and exit code 0 still follow.

## Rules that must always hold
1. I'm warned of exactly the encounters that comparing every pair of segments would find, whatever
   the cell size.
2. Two fast objects that pass each other between two samples are still caught.
3. One continuous encounter is listed exactly once, and two separate ones are never merged.
4. The time and the miss distance are those of the encounter's closest moment.
5. If some of my input can't be used, I'm told. I never get a partial list that looks complete,
   unless the input was cut exactly at the end of a line, which can't be seen.
6. If I cut good input anywhere but just after a line feed, I get exit code 1 and no rows.
7. With `--fleet`, I get exactly the fleet's rows that I'd get by putting the fitted positions into
   the catalog by hand, in place of the replaced objects.
8. If a fleet object isn't screened over all of the catalog's times, I'm told.
9. Without `--fleet`, every answer is as it was before there was such an option, and as quick.
10. If the input doesn't cover the span that I ask for, I get no list.
11. Without `--from` and `--to`, every answer is as it was before there were such options, and as
    quick.
12. With any span, each row is a whole encounter's closest moment, and spans that don't overlap never
    list the same encounter.
13. Sampling that's beyond the limits in README.md never gives a list without its warning.
14. No option that I give is silently dropped.

## Other rules
- The catalog's objects share their sample times. One may appear late or stop early, but one that
  skips a time and comes back is refused, even if the fleet replaces it. A straight line across the
  gap would cut the corner of its orbit, and leaving the gap out would hide encounters.
- An encounter's time is its closest moment, and not the moment when the two first come within range.
- Numbers may have an exponent, and have to be below 1e10 in size. They're rounded to six places (a
  millimetre or a microsecond) as they're read, and every decision after that is exact.
  `--distance`, `--cell`, `--from` and `--to` are refused if they have more places, other than zeros.
- Times and miss distances are printed to six places, rounded to the nearest.
- If an encounter is equally close at several moments, the earliest is listed.
- An encounter is cut off where either track starts or ends. Two objects are only compared in steps
  where both have a segment, so a track that ends at the moment when another begins doesn't meet it.
- A catalog object with only one sample has no path. It gets a warning, unless the fleet replaces it,
  and the exit code stays 0. A fleet object with one sample gets only the warning that it covers no
  step.
- A gap of over 600 s between the catalog's times gets its warning even if no track crosses it.
- All of a fleet object's samples count for the warning that they're uneven, even those that no fit
  uses, and even if the object covers no step.
- A warning that can't be written to standard error doesn't change the exit code.
- In a row, the two names are in byte order. Rows with the same time are sorted by those names, and
  then by the miss distance, smallest first.
- A name is any UTF-8 text with no commas, double quotes or control characters. Line and paragraph
  separators and marks that change the text's direction count as those.
- A second sample of an object at the same time is refused, even if it's the same.
- A last line with no line feed gets only the complaint about its ending, whatever it holds. A
  mistake on an earlier line is reported instead. Empty input is refused for having no header.
- A file whose size or modification time changes while it's read is refused, with exit code 2, even
  if it stopped in the middle of a line. If another mistake was found in it, that's reported instead.
- Blank lines, spaces around a field, CR LF and a byte-order mark are accepted, but the header has to
  be the first line.
- `--cell` is a hint, so a size that's too small for a step is raised for that step.
- A cell is never smaller than twice the distance, or than about 1/32 of the step's mean segment.
  Nor is it under about a 16-millionth of the objects' mean distance from the origin. If
  they're all far from the origin, the cells are measured from their middle instead.
- The fleet is read in full before the catalog is opened, so a mistake in it also goes before a
  catalog that can't be read.
- A mistake on an earlier line of the catalog goes before a fit that's too large, which counts as a
  mistake on the catalog's first line with that time.
- A fit that's too large names the object and the time, and no line. Of several at one time, it's the
  one that comes first in the fleet file.
- The warning for a single sample puts double quotes around a name that isn't one plain word. The
  fleet's warnings give every name as it is.
- That no fleet object covers a step is only reported if both inputs are good, and it comes with no
  warnings.
- Rules 9 and 11 are about what those options change. The warning for a gap, and the refusal of an
  option that's given twice, apply without them too.
- The input covers the times from its first sample to its last, even if those are the same, and
  whichever objects they belong to. With `--fleet`, those are the catalog's samples.
- That the input doesn't cover the span is only reported if nothing else is wrong, and it comes with
  no warnings. So it goes after a fleet that covers no step.
- The span changes no check, fit or warning. So a fleet that only covers steps outside the span gets
  an empty list and exit code 0, with the warnings that say when it was screened.
