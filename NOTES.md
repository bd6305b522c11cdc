# Notes

## Open questions about the spec
- **What counts as dim, uneven or too large?** The spec gives no numbers. The defaults are common
  rules of thumb and not any country's code, so the cooperative should confirm them. The network's
  file can change each one.
- **What if a house is listed on a phase that doesn't reach it?** The list can't be true, and any
  totals from it would mislead. So the file is refused, rather than checked without that house.

## Rules that must always hold
1. Each span's load is the exact sum of the whole watts beyond it on that phase.
2. A house is never supplied by a phase that's missing anywhere between it and the generator.
3. Every dim house is reported, once, and no other house is.
4. Houses that suffer from the same weak span are in one finding, and the span that's named is the
   one where they lose the most.
5. No span is passed as safe if it's overloaded, has no fuse, or has a fuse too large for its wire
   or to notice a fault at its end.
6. Nothing that the technician wrote is silently left out. A file with a mistake gets no verdict.
