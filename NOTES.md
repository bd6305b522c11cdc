# Notes

## Open questions about the spec
- **What counts as dim, uneven or too large?** The spec gives no numbers. The defaults are common
  rules of thumb and not any country's code, so the cooperative should confirm them. The network's
  file can change each one.
- **What if a house is listed on a phase that doesn't reach it?** The list can't be true, and any
  totals from it would mislead. So the file is refused, rather than checked without that house.
- **Should a short between two phases count too?** Only a short from phase to neutral does. Near a
  weak generator, one between phases can draw up to 13% less, so a fuse that just passes could miss
  it. Counting it would flag more fuses. Until then, a higher `fault` gives the margin.
- **Should a list with no houses be refused?** It's checked like any other, so that a line can be
  planned before it has customers. But a list that was cut short can then get "No findings", and
  only the counts in the report's first line show it.

## Rules that must always hold
1. Each span's load is the exact sum of the whole watts beyond it on that phase.
2. A house is never supplied by a phase that's missing anywhere between it and the generator.
3. Every dim house is reported, once, and no other house is.
4. Houses that suffer from the same weak span are in one finding, and the span that's named is the
   one where they lose the most.
5. No span is passed as safe if it's overloaded, has no fuse, or has a fuse too large for its wire
   or to notice a fault at its end.
6. Nothing that the technician wrote is silently left out. A file with a mistake gets no verdict.

## Other rules
- A network that's exactly at a limit passes. Verdicts use exact arithmetic, and printed figures are
  rounded toward trouble.
- If two spans on a route contribute the same, the one nearer the generator is named.
- A house with no load can still be dim. A voltage that's too high isn't a finding of its own.
- An estimate below zero is printed as "no voltage".
- Each fuse is judged by itself, even if a smaller one upstream would blow first. It's compared with
  the lower of the ratings of the phase wire and the neutral.
- The generator has three phases, so a village that uses only one is uneven. `imbalance` is at most
  100, and can't silence that.
- Findings come in the order of README.md's table. Dim houses come dimmest first. Other findings and
  the table of spans follow each branch to its end, taking a fork's branches in the list's order.
- There's one generator, and each pole has one span that feeds it, so rings are refused.
- A span can't list a phase that the span before it lacks.
- A house is on a pole, and never on the generator itself. Its service cable counts only if it's
  listed as a pole.
- Names are case-sensitive, and phases aren't. Two houses, two poles or two wires can't share a name.
- An accented letter is the same whether it's typed as one character or two, and any Unicode space
  parts two words. Control characters and direction marks are all read as U+FFFD. Other invisible
  characters, such as a zero-width space, are part of a name.
- A line ends at anything that Unicode counts as a line break, including a lone CR, a vertical tab, a
  form feed and U+2028. Line numbers count them all.
- Mistakes are reported in stages: single lines and repeats, unknown names, loops, and then missing
  phases. Mending one stage's may show the next's.
- Numbers are plain digits with a decimal point, in ranges that keep the arithmetic exact: watts 0
  to 10,000,000, volts 1 to 100,000, amps 0.1 to 100,000, metres 0.01 to 100,000, and ohms 0.0001 to
  1,000. A number may have as many decimal places as its lowest value does.
