# Reviews

## 2027-01-09, after the ticket on three-phase houses
**No bug found.**

### What was tried
- 4,000 random villages, against a model in exact fractions that was written for this review. They
  had mills, ties, empty and fixed houses, thin neutrals, shuffled lines and limits of 0. The table,
  each dim house's line, the other findings' headings and order, the count of uneven poles, the exit
  code and every plan (1,921 moves) all matched.
- Odd text: `#`, `=` and keywords in names, lookalike letters, control characters, malformed and huge
  numbers, a byte-order mark, Latin-1 and UTF-16. Each was read as the notes say, or refused.
- A list given twice, cut short, or reached by a link or a pipe, the report piped back in, a full
  disk, closed input and output, and bad options.
- 100,000 poles, with every number at the end of its range, or with a loop: under 2 s. With
  `stet build`, a whole plan of 70 moves for 2,000 houses took 18 s. On 10,000 poles and houses,
  looking for one move took 19 s, as README.md warns.

### For the owner to decide
These follow README.md and NOTES.md, so they aren't bugs, but each could hurt a user. Worst first.

1. **A plan can move a house onto a voltage that's too high, and doesn't say so.** With `--moves 5`,
   this list moves Ana to C, where she gets 254.7 V, or 11% too much. Only `--spans` shows that.
   Should a high voltage bar a move, or be a finding?

       generator g volts=230 ohms=0.1
       wire w ohms-per-km=3 amps=40
       pole p from=g metres=500 wire=w phases=ABC fuse=20
       house Dairy pole=p phase=A watts=4000 fixed=yes
       house Shop pole=p phase=B watts=4000 fixed=yes
       house Ana pole=p phase=A watts=100

2. **A plan can unbalance a mill's supply.** This mill has 226.0 V on each phase. To ease the
   generator, the plan moves Ana to B, which leaves the mill with 233.6, 218.4 and 226.0 V. One
   finding becomes two, and the new one doesn't name the mill. Uneven phases overheat a motor, so
   should a new gap at a three-phase house's pole bar a move?

       generator g volts=230 ohms=0.1
       wire w ohms-per-km=1 amps=90
       pole p from=g metres=700 wire=w phases=ABC fuse=32
       pole q from=g metres=10 wire=w phases=ABC fuse=32
       house Mill pole=p phase=ABC watts=900
       house Ana pole=p phase=A watts=1000
       house Ben pole=p phase=B watts=1000
       house Cruz pole=p phase=C watts=1000
       house Shop pole=q phase=A watts=2000 fixed=yes

3. **"No move helps." can follow an overload that two plain moves would cure.** A move gets no credit
   for easing an overload that it doesn't end. Here 30 A runs on 20 A wire. Moving a1 to B and a2 to
   C ends the overload and saves the fuse, and leaves only an uneven load at the generator.

       generator g volts=200 ohms=0.1
       wire w ohms-per-km=1 amps=20
       wire big ohms-per-km=1 amps=100
       pole p1 from=g metres=10 wire=w phases=ABC fuse=20
       pole p2 from=g metres=10 wire=big phases=ABC fuse=63
       house a1 pole=p1 phase=A watts=1000   # and a2 to a6, the same
       house b pole=p2 phase=B watts=6000
       house c pole=p2 phase=C watts=6000

4. **One very dim house lets a plan make others much dimmer, even on another line.** Moving Ben to B
   brightens Ana, but takes the Clinic from 187.5 V to 176.2 V, since Far already has 170.0 V.

       generator g volts=200 ohms=0.1
       wire w ohms-per-km=1 amps=100
       pole p from=g metres=1000 wire=w phases=AB fuse=20
       pole q from=g metres=2000 wire=w phases=A fuse=10
       house Far pole=q phase=A watts=1500 fixed=yes
       house Clinic pole=p phase=B watts=1700 fixed=yes
       house Ana pole=p phase=A watts=900 fixed=yes
       house Ben pole=p phase=A watts=900

5. **A short between two phases isn't checked.** With `volts=230 ohms=1`, a 70 A fuse on 10 m of
   1 ohm/km wire gets "No findings": it needs 210 A, and a short to neutral draws 225.4 A. By hand,
   one between phases draws 197 A.
6. **A mill's odd watts can make findings by themselves** (the open question in NOTES.md). With
   `limits imbalance=0 gap=0`, a lone mill of 1,000 W gets "Uneven load" and "Uneven phases".
7. **A list that's cut short can still get a verdict.** Without its last two bytes,
   examples/hillside.txt is checked with 70 W for a house of 700 W. Only the summary's totals show it.

## 2027-01-09, a second look
**One small bug found.** It's in what a finding names. No verdict, figure or plan was wrong.

### The bug: an overloaded span's finding names the wrong onward span, or none

    generator g volts=230 ohms=0.1
    wire w ohms-per-km=1 amps=20
    wire big ohms-per-km=1 amps=100
    pole p from=g metres=10 wire=w phases=ABC fuse=20
    pole dairy from=p metres=10 wire=big phases=B
    pole shed from=p metres=10 wire=big phases=A
    house School pole=p phase=A watts=6000
    house Dairy pole=dairy phase=B watts=6000
    house Shed pole=shed phase=A watts=10

**The right answer** names `p -> dairy`. README.md says that this finding names "the busiest one
after it", and SPEC.md asks for "the stretch of wire that contributes most". That span takes 6,000 W,
and overloads phase B by itself. The shed's takes 10 W, and phase A is overloaded without it. Neither
README.md nor NOTES.md says that only one phase counts.

**The program** sends the technician to the shed, and no finding mentions the dairy:

    2. Overloaded span: g -> p (10 m of w)
       Phase A carries 26.2 A (6,010 W) on wire rated 20 A.
       Phase B carries 26.1 A (6,000 W) on wire rated 20 A.
       The neutral carries 26.2 A on wire rated 20 A.
       Busiest onward span: p -> shed, with 10 W on phase A.

Without the shed's two lines, it names no onward span at all. In the random villages below, 98 of
8,507 overloaded spans had an onward span that took more, on an overloaded phase, than any named.

### What was tried
- The lines under every finding, most of which the first review didn't compare. On 6,000 random
  villages, all 46,022 findings matched a new model in exact fractions, word for word. That model
  picks the onward span as the program does, and counts the cases above apart.
- The release build, which agreed with the development build on 2,000 villages, with tables and
  plans. Making each of the 1,082 plans in the list gave the report that was printed after it.
- The ticket's "same report and same plan as before": 2,000 villages with no mill got the same output
  from the commit before the ticket's work.
- Odd file names, repeated and misplaced options, slow non-blocking pipes, a limit on file size, a
  full or closed standard error, and Persian and Japanese names.
- 200,000 mistakes, a name of 500,000 words, and 100,000 poles behind one fuse: under 2 s each in a
  release build. A whole plan of 238 moves for 1,000 houses took 28 s.

### More for the owner to decide
These follow the written rules too, and continue the list above. Worst first.

8. **A load that the generator can't supply gets "No findings".** This one draws 130 A on each phase,
   though the list says that the generator gives only 115 A into a dead short. Every mill is said to
   get 228.6 V. Should the generator have a rating, or should such a load be a finding?

       generator g volts=230 ohms=2
       wire w ohms-per-km=1 amps=90
       pole p1 from=g metres=50 wire=w phases=ABC fuse=32   # and p2 to p5, the same
       house m1 pole=p1 phase=ABC watts=18000               # and one on each of the others

9. **A thin line with many poles escapes the blame.** The finding names the thick `g -> p0`, where Ana
   loses 1.4 V, and not the 600 m of cu6, where she loses 16.1 V in twelve short spans. She'd be dim
   even with a perfect wire in the named span. Should a run of the same wire count as one stretch?

       generator g volts=230 ohms=0.1
       wire al50 ohms-per-km=0.641 amps=140
       wire cu6 ohms-per-km=3.08 amps=40
       pole p0 from=g metres=250 wire=al50 phases=ABC fuse=10
       pole p1 from=p0 metres=50 wire=cu6 phases=A   # and so on, each from the last, to p12
       house Ana pole=p12 phase=A watts=1000

10. **A part can be printed as larger than its whole.** Ana is "losing 22.0 V of 15.2 V in that span".
    Both figures are right, since her phase gains 6.7 V in the span before, but nothing says so, and
    it reads like a slip. That happened to 341 of 25,728 dim houses in the random villages.

        generator g volts=230 ohms=0.1
        wire w ohms-per-km=1 amps=90
        wire t ohms-per-km=3 amps=40
        pole p from=g metres=600 wire=w phases=ABC fuse=25
        pole q from=p metres=700 wire=t phases=A fuse=10
        house Ben pole=p phase=B watts=5000
        house Cruz pole=p phase=C watts=5000
        house Ana pole=q phase=A watts=1200
