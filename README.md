# Dim Lights Down the Line

Dim Lights is a terminal command that checks a village's power network. It's for the technician of a
small hydroelectric cooperative, whose lines branch along the hillsides and keep gaining houses.

The technician lists the poles, wires, fuses and houses in a text file. The checker totals the
evening loads and estimates the voltage and the fault current at each pole. It then reports dim
houses, overloads, uneven phases and badly sized fuses, and names the wire that's most to blame. It
can also plan which houses to move to another phase.

## Checking a village
In this folder, build the program and run it on [the example village](examples/hillside.txt):

    stet release -o out/dimlights
    out/dimlights examples/hillside.txt

The second command prints this report:

    hydro: 230 V, 6 poles, 9 houses
    Evening load: 2,000 W on A, 3,500 W on B, 1,600 W on C
    Limits: at least 216.2 V at a house, a fault of 3 times the fuse,
      each phase's load within 20% of the average, phases within 11.5 V at a pole

    1. Fuse too large to notice a far fault: 63 A on hydro -> plaza
       A fault at ridge2 draws 50.3 A, and this fuse needs 189 A. It would miss a fault at 2 poles.
       Most resistance: school -> ridge1 (420 m of cu6), with 2.588 ohms of 4.564 ohms.
       A fuse of at most 16.7 A on school -> ridge1 would notice that fault.

    2. Fuse too large for its wire: 63 A on hydro -> plaza
       The weakest wire that it guards is school -> ridge1 (420 m of cu6), rated 40 A.

    3. 3 dim houses, losing most in school -> ridge1 (420 m of cu6)
       Rosa Condori (pole ridge2, phase A) gets 204.3 V, losing 17.5 V of 25.7 V in that span.
       Juan Huanca (pole ridge2, phase A) gets 204.3 V, losing 17.5 V of 25.7 V in that span.
       Luis Mamani (pole ridge1, phase A) gets 208.1 V, losing 17.5 V of 21.9 V in that span.

    4. Uneven load at the generator
       One phase is 47.9% from the average.
       Phase B carries 3,500 W, and phase C carries 1,600 W.

    4 findings.

A span is the length of line that feeds one pole, and is named by its ends, as in `school -> ridge1`.
Add `--spans` for a table of every span's load, voltage and fault current. A file name of `-` reads
standard input.

The exit code is 0 if all is well, 1 if there are findings, 2 if the list can't be used, and 3 if the
report couldn't be written. Before you act on a report, read [what it can't do](#what-it-cant-do).

## The list
The list is a text file, with its lines in any order. A word that starts with `#` begins a comment.

    generator hydro volts=230 ohms=0.3
    wire al25 ohms-per-km=1.2 amps=90
    pole p1 from=hydro metres=250 wire=al25 phases=ABC fuse=63
    pole p2 from=p1 metres=80 wire=al25 phases=A
    house Ana Quispe pole=p2 phase=A watts=450
    house Grain Mill pole=p1 phase=ABC watts=6000
    limits drop=6 fault=3 imbalance=20 gap=5   # optional, and these are the defaults

- A **generator**'s `volts` is from phase to neutral. Its `ohms` is its own impedance in a fault,
  which is its volts divided by its sustained short-circuit current.
- A **wire** line gives the resistance of one conductor, and the current that it's rated for.
- A **pole** line describes a pole and the span that feeds it. `fuse` is in amps, and stands for a
  fuse on each phase at the span's start. Add `neutral=WIRE` if the neutral is a different wire.
- A **house** line gives its evening load, in whole watts. Its name may have several words. Add
  `fixed=yes` if it has to stay on its phase.

A mill or a pump that's wired to all three phases is one house with `phase=ABC`, in any order of the
letters. Its `watts` are its whole load, and each phase takes a third. If one or two watts are left
over, they go to A and then to B. Its voltage is that of the lowest phase at its pole, or in a tie
the first of A, B and C, and a finding names that phase:

    Mill (pole p2, phase C of ABC) gets 186.0 V, losing 10.5 V of 14.0 V in that span.

A list with a mistake, such as a house on a phase that doesn't reach its pole, is refused with the
line's number.

## What it reports
| Finding | When | It names |
|-|-|-|
| Overloaded generator | A phase draws more than the generator gives into a dead short, which is its `volts` divided by its `ohms` | Each such phase |
| No fuse | A line leaves the generator without one | That span |
| Fuse too large to notice a far fault | A fault before the next fuse would draw less than `fault` times its rating | The span with the most resistance on the way, and the largest fuse that would notice that fault |
| Fuse too large for its wire | It's above the rating of a wire before the next fuse | The weakest such span |
| Fuse too small | The evening load is above its rating | The heaviest phase |
| Overloaded span | A phase or the neutral is above its rating | The span, and the busiest one after it on each overloaded phase, or on the heaviest if only the neutral is overloaded |
| Dim houses | They lose more than `drop` percent of the voltage | The span where they lose most, and each one's worst stretch if that's elsewhere |
| Uneven load | A phase at the generator is more than `imbalance` percent from the average | The heaviest and lightest phases |
| Uneven phases | Two phases at a pole are more than `gap` percent of the voltage apart | The span where they part most |

A thin line with many poles loses little in each span, so a dim house's way from the generator is
also judged by stretches. A stretch is a run of spans with the same `wire` and the same neutral, by
name, taken as far as it goes on that way. The worst is the one where the house's phase loses most,
or in a tie the one nearer the generator. If it doesn't include the span that the finding names, it's
given under the house:

    1. 1 dim house, losing most in g -> p0 (250 m of al50)
       Ana (pole p12, phase A) gets 212.5 V, losing 1.4 V of 17.5 V in that span.
       Worst stretch for Ana: p0 -> p12 (600 m of cu6), losing 16.1 V.

The largest fuse that would notice a fault is only an upper limit. The finding says if the evening
load would blow it. If it's too large for the wire, so is the present fuse, which has a finding for
that too. If no fuse suits all three, the line needs another fuse further out, thicker wire or less
load. So put the new fuse in the list, and run the check again.

## Moving houses to another phase
`--moves N` plans at most N moves, from 1 to 1000. After the usual report it lists them, and then
gives the whole report on the changed village. The file isn't changed, and the exit code is still
that of the village as listed. For the example village, run:

    out/dimlights --moves 5 examples/hillside.txt

It plans two moves:

    Moves, in order:
    1. Move house Ana Quispe (pole school, 450 W) from A to C, leaving 3 dim houses. Lowest: 206.1 V.
    2. Move house School (pole school, 800 W) from B to C, leaving 3 dim houses. Lowest: 206.1 V.

A move takes a house to another phase of its pole, or a branch to another phase of the pole or
generator that feeds it. A branch is a one-phase span, with all the poles and houses beyond it.
Nothing moves twice. A fixed house never moves, and nor does a branch that it's on. A three-phase
house never moves either, whatever its `fixed` says. It counts like any other house below, and is
dim by whichever phase is then its lowest.

A move is barred if any of these is true:
- It makes a house dim.
- It leaves a dim house below the lowest voltage that any house had.
- It raises a house's voltage, and leaves it more than `drop` percent above the generator's. For
  this, a three-phase house goes by its highest phase, before and after.
- It widens the gap between a three-phase house's highest and lowest phases, and leaves it over the
  `gap` limit.
- It adds current to a phase wire, a neutral or a fuse that's then above its rating. A branch's own
  wires and fuses carry the same as before.
- It adds load to a phase of the generator that's then overloaded.

So make the moves in order, and stop wherever you like.

Each move is the unbarred one that leaves the least of these, compared in order:
1. "Overloaded generator", "Overloaded span" and "Fuse too small" findings, counted together.
2. Dim houses.
3. The volts by which the dim houses fall short, summed.
4. The watts by which the generator's load is beyond the `imbalance` limit.
5. Poles with uneven phases.

A tie goes to houses in the list's order, then branches in the order of `--spans`, and then to the
earlier new phase. The plan ends when no move makes the village better, or else at N moves with "More
moves would help."

## What it can't do
**In checking a village:**
- The figures are estimates. Each house draws its watts at the generator's voltage with a power
  factor of 1, the generator holds that voltage, and wires have only the resistance that's listed.
  The neutral's drop is counted. Motors, hot wire and bad joints all make things worse than this, so
  leave a margin.
- The generator's real rating is lower than its short-circuit current, and isn't checked. So compare
  the evening load with its nameplate too.
- A fault is a dead short from phase to neutral, and a short between two phases isn't checked. Near
  a weak generator, that can draw up to 13% less, and a higher `fault` gives the margin for it.
- A voltage that's too high isn't a finding, though `--spans` shows it.
- A list that's cut short can still get a verdict, so compare the summary's totals with the village.

**In reading a finding:**
- A far fault and uneven phases each blame a single span, and never a stretch. Only a dim house is
  given its worst stretch.
- A house can lose more in one span than in all, where its phase gains in another. So "losing 21.0 V
  of 18.0 V" isn't a slip.
- A mill's odd watts can tip a limit of 0. With `imbalance=0`, a lone mill of 1,000 W is an uneven
  load.

**In planning moves:**
- The plan may not be the best possible. It looks only one move ahead, so it can miss a swap of two
  houses that would help.
- A move gets no credit for easing an overload that it doesn't end, so "No move helps." can follow an
  overload that two moves would cure.
- A plan may leave a dim house dimmer, down to the lowest voltage that any house had, even on another
  line. It may also make the phases more uneven, if that mends something that counts for more.
- Planning is slow in a large village. Twenty moves on 1,000 poles and 1,000 houses take about three
  seconds. Each move tries every choice on the whole village, so one that's ten times as large takes
  over a hundred times as long.

## What's proved, and what's tested
What's proved holds for every input, and `stet prove` checks it. What's only tested has been tried on
examples and on random villages, by `stet test --scripts`. The proofs cover what the checker works
out. The words and figures that it prints from that are only tested, as the last list here says.

**Reading the list.** These are proved for every list that's accepted:
- Every word of a line before its comment is used. Each `key=value` sets the value of that name.
  Only `neutral`, `fuse`, `fixed` and the limits can be left out, and they then have their defaults.
- Every pole and house is checked once, as it was listed, with the listed wires, generator and
  limits. Nothing is added, and no line is skipped for being unreadable.
- Each of a house's phases is on every span between it and the generator.

**Finding what's wrong.** These are proved for every network and all limits:
- Each span's load is the exact sum of the watts beyond it on that phase, and the generator's is the
  sum of all the houses on that phase. A three-phase house's shares add up to its watts, and differ
  by at most one.
- A house is found dim exactly if its estimated drop is over the limit. A three-phase house is judged
  by its lowest phase, and in a tie by the first.
- Each dim house is in just one group, that of the span where it loses most. No span has two groups.
- For each pole and phase, the worst stretch on the way there is the right one, with the right ends,
  length and loss.
- Each span is judged by the nearest fuse before it. A line with no fuse is always found. So is a
  fuse that's too large for a span's wire, or for the estimated fault at the span's end. Whatever the
  limits, no span passes if that fault would draw less than its fuse's rating.
- A village never passes if a phase draws more than the generator's short-circuit current. That's
  found first, with just the phases that do.
- Every overloaded phase or neutral is found, and so is every fuse that's too small for the load, and
  an uneven load at the generator. Every gap between phases that's over the limit is blamed on a span
  on the way to it.
- Nothing is found that isn't there. What's found has the right loads, drops and resistances, and
  blames the right span.

**Planning moves.** These are proved for every network and all limits:
- Wherever the plan is stopped, no house is newly dim, no house's voltage is newly or further too
  high, no three-phase house's phases are newly or further over the `gap` limit, and no wire, fuse
  or phase of the generator is newly or further overloaded. A three-phase house is too high by its
  highest phase, whichever that then is. Other harm, such as that under "What it can't do", isn't
  ruled out.
- No move leaves a dim house below the lowest voltage that any house had before it.
- Each move takes one house or one branch to a phase that reaches it. Every house keeps its pole and
  its watts. A fixed house never moves, and nor does a three-phase house.
- Each move's count of dim houses is right, and so is its lowest voltage before that's rounded.
- There are at most N moves, and nothing moves twice.
- The changed village is the listed one with just those moves made.

**The verdict.** These are proved of the command:
- The text that's checked is every byte that was read.
- Each thing that's found gets one finding. With exit code 0 or 1, every finding has been printed.
  After a plan with moves, the output ends with the changed village's findings.
- A list that's accepted gets exit code 0 if nothing is found in the village as listed, 1 if
  something is, or 3 if the report couldn't be written. Otherwise only `--help` gives 0.
- The exit code is 2 exactly if the command line is wrong, or the list can't be read or is refused.
  There's then no report.

**Where the proofs stop.** The rest is only tested:
- Tests check how the file is read and split into lines and words, and which spellings count as the
  same name. The proofs that nothing in a list is dropped start from those lines and words.
- Tests check that a good list is accepted, and what's said about a bad one.
- Tests check the words and rounded figures of each finding, the summary and the `--spans` table. On
  random villages, with four generators and any limits, each figure, name and phase is compared with
  a model's.
- Tests check that a dim house is given the worst stretch for its own pole and phase, just when that
  doesn't include the finding's span. They also check which of an overloaded span's phases get a
  "Busiest onward span" line.
- Tests check the order of the findings, that a fuse or a span isn't reported twice for the same
  thing, and how many poles share an uneven span. To check the advice on a fuse that would notice a
  far fault, a test fits that fuse in random villages, and checks them again.
- Tests check that each move is the best one, that none is barred without cause, and that the plan
  ends only when it should. The proofs would allow a plan with no moves. On random villages, plans
  are compared with those of a slow model, which makes each move in the list and reads it again.
- Tests check that the printed plan has every move, in order, with the right names, phases and
  figures, and that the whole report after it is the one that the edited list gives.
- The proofs take the formulas for a drop, a neutral's current and a fault as given. Tests compare
  them with a separate model that uses phase angles, and with cases worked out by hand, but not with
  measurements.

The proofs are about runs that finish. Overflow and indexes are checked at run time, and a failed
check stops the program with exit code 101.
