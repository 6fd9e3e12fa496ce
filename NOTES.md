# Notes

## Open questions about the spec
- **May objects be sampled at different times?** The spec speaks of time steps, so I took them to be
  shared. An object may appear late or stop early, but one that skips a time and comes back is
  refused. A straight line across the gap would cut the corner of its orbit, and leaving the gap
  out would hide encounters.
- **What is an encounter's time?** I took the moment of closest approach, and not the moment when
  the two objects first come within range.
- **Is the cell size a demand or a hint?** Cells of a millimetre would take terabytes, and the
  answer can't depend on the size. So a size that's too small for a step is raised for that step.

## Rules that must always hold
1. I'm warned of exactly the encounters that comparing every pair of segments would find, whatever
   the cell size.
2. Two fast objects that pass each other between two samples are still caught.
3. One continuous encounter is listed exactly once, and two separate ones are never merged.
4. The time and the miss distance are those of the encounter's closest moment.
5. If some of my input can't be used, I'm told. I never get a partial list that looks complete.
