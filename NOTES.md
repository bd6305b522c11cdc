# Notes

## Open questions about the spec
None.

## Rules that must always hold
1. Each span's load is the exact sum of the whole watts beyond it on that phase. A three-phase
   house's shares add up to its watts.
2. A house is never supplied by a phase that's missing anywhere between it and the generator. So a
   span is refused if it lists a phase that the span before it lacks, and a three-phase house is
   refused unless its pole has all three.
3. Every dim house is reported, once, and no other house is. A three-phase house is one house, and
   is judged by the lowest phase at its pole, or in a tie the first of A, B and C. That goes by the
   exact estimates, which count its odd watts, and not by the printed figures.
4. Houses that suffer from the same weak span are in one finding, and the span that's named is the
   one where they lose the most.
5. No span is passed as safe if it's overloaded, has no fuse, or has a fuse too large for its wire
   or to notice a fault at its end.
6. Nothing that the technician wrote is silently left out. A file with a mistake gets no verdict.
7. Wherever a plan of moves is stopped, no house is newly dim, and no wire, fuse or phase of the
   generator is newly or further overloaded. A moved branch's own wires and fuses carry the same as
   before. No house's voltage is newly or further too high, and for that a three-phase house goes by
   its highest phase. No three-phase house's phases are newly or further over the `gap` limit.
8. In a plan, every house stays on its pole, with its watts, on a phase that reaches it. A fixed
   house keeps its phase, and a three-phase house never moves.
9. The report after the moves is exactly what making them in the list and checking it again gives.
10. A village never passes if any phase draws more than the generator's short-circuit current.

## Other rules
- A network that's exactly at a limit passes. Verdicts and the choice of a move go by the exact
  estimates, even below zero. Printed figures are rounded toward trouble, and a voltage below zero is
  printed as "no voltage", in a move's line too.
- If two spans on a route contribute the same, the one nearer the generator is named.
- A stretch goes on through a fork, a fuse or a change of phases, and ends at the house's pole. A
  span in it where the phase gains voltage counts against its loss.
- A list with no houses is still checked. A house with no load can still be dim, and is moved if that
  leaves it less dim.
- Each fuse is judged by itself, even if a smaller one upstream would blow first. It's compared with
  the lower of the ratings of the phase wire and the neutral.
- The generator has three phases, so a village that uses only one is uneven. `imbalance` is at most
  100, and can't silence that.
- Findings come in the order of README.md's table. Dim houses come dimmest first. Other findings and
  the table of spans follow each branch to its end, taking a fork's branches in the list's order.
- There's one generator, and each pole has one span that feeds it, so rings are refused.
- A house is on a pole, and never on the generator itself. Its service cable counts only if it's
  listed as a pole.
- Names are case-sensitive, and phases aren't. `fixed` takes just `yes` or `no`, in small letters.
- Two houses, two poles or two wires can't share a name.
- An accented letter is the same whether it's typed as one character or two, and any Unicode space
  parts two words. Control characters and direction marks are all read as U+FFFD. Other invisible
  characters, such as a zero-width space, are part of a name.
- A line ends at anything that Unicode counts as a line break, including a lone CR, a vertical tab, a
  form feed and U+2028. Line numbers count them all.
- Mistakes are reported in stages: single lines and repeats, unknown names, loops, and then missing
  phases. Mending one stage's may show the next's.
- Numbers are plain digits with a decimal point, in ranges that keep the arithmetic exact: watts 0
  to 10,000,000, volts 1 to 100,000, amps 0.1 to 100,000, metres 0.01 to 100,000, and ohms 0.0001 to
  1,000. A number may have as many decimal places as its lowest value does.
