# Notes

## Rules that must always hold
1. I get exactly the encounters that comparing every pair of segments would find, whatever the cell
   size, even if two fast objects pass each other between two samples.
2. One continuous encounter is one row, with the time and the miss distance of its closest moment,
   and two separate ones are never merged. A span only picks among those rows, so spans that don't
   overlap never list the same encounter.
3. I never get a partial list that looks complete. If some of my input can't be used, I'm told. If
   it's cut anywhere but just after a line feed, or doesn't cover the span that I ask for, I get
   exit code 1 and no rows. Only a cut exactly at the end of a line can't be seen.
4. With `--fleet`, I get exactly the fleet's rows that I'd get by putting the fitted positions into
   the catalog by hand, in place of the replaced objects.
5. If the sampling is beyond the limits in README.md, or a fleet object isn't screened over all of
   the catalog's times, the warning is sent to standard error before any row. A warning that can't
   be written doesn't stop the list or change the exit code.
6. No option that I give is silently dropped.

## Other rules
### Reading the input
- Numbers may have an exponent, and have to be below 1e10 in size. They're rounded to six places (a
  millimetre or a microsecond) as they're read, and every decision after that is exact.
  `--distance`, `--cell`, `--from` and `--to` are refused if they have more places, other than
  zeros.
- A name is any UTF-8 text with no commas, double quotes or control characters. Line and paragraph
  separators, marks that change the text's direction, and U+10FE80 to U+10FEFF are refused too.
- Blank lines, spaces around a field, CR LF and a byte-order mark are accepted, but the header has
  to be the first line. Empty input is refused for having no header.
- A second sample of an object at the same time is refused, even if it's the same.
- The input covers the times from its first sample to its last, even if those are the same, and
  whichever objects they belong to.

### The list
- An encounter is cut off where either track starts or ends. Two objects are only compared in steps
  where both have a segment, so a track that ends at the moment when another begins doesn't meet it.
- In a row, the two names are in byte order. Rows with the same time are sorted by those names, and
  then by the miss distance, smallest first.
- `--cell` is a hint, which is raised for any step where it's too small. A cell is never smaller
  than twice the distance, about 1/32 of the step's mean segment, or about a 16-millionth of the
  objects' mean distance from the origin. If they're all far from the origin, the cells are measured
  from their middle instead.
- A fleet that only covers steps outside the span gets an empty list and exit code 0, with the
  warnings that say when it was screened.

### Warnings
- A catalog object with one sample gets no warning if the fleet replaces it. A fleet object with one
  sample gets only the warning that it covers no step.
- The warning for a single sample puts double quotes around a name that isn't one plain word. The
  fleet's warnings give every name as it is.
- A gap between the catalog's times gets its warning even if no track crosses it.
- All of a fleet object's samples count for the warning that they're uneven, even those that no fit
  uses, and even if the object covers no step.

### Failures
- The fleet is read in full before the catalog is opened, so a mistake in it goes even before a
  catalog that can't be read.
- A last line with no line feed gets only the complaint about its ending, whatever it holds. A
  mistake on an earlier line is reported instead.
- A file has changed if its size or modification time has. That's what is reported if it also
  stopped in the middle of a line, but any other mistake that was found in it is reported instead.
- A fit that's too large names the object and the time, and no line. Of several at one time, it's
  the one that comes first in the fleet file. It counts as a mistake on the catalog's first line
  with that time, so a mistake on an earlier line goes before it.
- That no fleet object covers a step is only reported if both inputs are good.
