# Reviews

## 2027-01-09, after the ticket on three-phase houses
**No bug found.**

### What was tried
- 4,000 random villages, against a model in exact fractions that was written for this review. They
  had mills, ties, empty and fixed houses, thin neutrals, shuffled lines and limits of 0. The table,
  each dim house's line, the other findings' headings and order, the count of uneven poles, the exit
  code and every plan (1,921 moves) all matched.
- Odd text: `#`, `=` and keywords in names, lookalike letters, control characters, malformed and huge
  numbers, a byte-order mark, Latin-1 and UTF-16. Each was read as the notes say, or refused.
- A list given twice, cut short, or reached by a link or a pipe, the report piped back in, a full
  disk, closed input and output, and bad options.
- 100,000 poles, with every number at the end of its range, or with a loop: under 2 s. With
  `stet build`, a whole plan of 70 moves for 2,000 houses took 18 s. On 10,000 poles and houses,
  looking for one move took 19 s, as README.md warns.

### For the owner to decide
These follow README.md and NOTES.md, so they aren't bugs, but each could hurt a user. Worst first.

1. **A plan can move a house onto a voltage that's too high, and doesn't say so.** With `--moves 5`,
   this list moves Ana to C, where she gets 254.7 V, or 11% too much. Only `--spans` shows that.
   Should a high voltage bar a move, or be a finding?

       generator g volts=230 ohms=0.1
       wire w ohms-per-km=3 amps=40
       pole p from=g metres=500 wire=w phases=ABC fuse=20
       house Dairy pole=p phase=A watts=4000 fixed=yes
       house Shop pole=p phase=B watts=4000 fixed=yes
       house Ana pole=p phase=A watts=100

2. **A plan can unbalance a mill's supply.** This mill has 226.0 V on each phase. To ease the
   generator, the plan moves Ana to B, which leaves the mill with 233.6, 218.4 and 226.0 V. One
   finding becomes two, and the new one doesn't name the mill. Uneven phases overheat a motor, so
   should a new gap at a three-phase house's pole bar a move?

       generator g volts=230 ohms=0.1
       wire w ohms-per-km=1 amps=90
       pole p from=g metres=700 wire=w phases=ABC fuse=32
       pole q from=g metres=10 wire=w phases=ABC fuse=32
       house Mill pole=p phase=ABC watts=900
       house Ana pole=p phase=A watts=1000
       house Ben pole=p phase=B watts=1000
       house Cruz pole=p phase=C watts=1000
       house Shop pole=q phase=A watts=2000 fixed=yes

3. **"No move helps." can follow an overload that two plain moves would cure.** A move gets no credit
   for easing an overload that it doesn't end. Here 30 A runs on 20 A wire. Moving a1 to B and a2 to
   C ends the overload and saves the fuse, and leaves only an uneven load at the generator.

       generator g volts=200 ohms=0.1
       wire w ohms-per-km=1 amps=20
       wire big ohms-per-km=1 amps=100
       pole p1 from=g metres=10 wire=w phases=ABC fuse=20
       pole p2 from=g metres=10 wire=big phases=ABC fuse=63
       house a1 pole=p1 phase=A watts=1000   # and a2 to a6, the same
       house b pole=p2 phase=B watts=6000
       house c pole=p2 phase=C watts=6000

4. **One very dim house lets a plan make others much dimmer, even on another line.** Moving Ben to B
   brightens Ana, but takes the Clinic from 187.5 V to 176.2 V, since Far already has 170.0 V.

       generator g volts=200 ohms=0.1
       wire w ohms-per-km=1 amps=100
       pole p from=g metres=1000 wire=w phases=AB fuse=20
       pole q from=g metres=2000 wire=w phases=A fuse=10
       house Far pole=q phase=A watts=1500 fixed=yes
       house Clinic pole=p phase=B watts=1700 fixed=yes
       house Ana pole=p phase=A watts=900 fixed=yes
       house Ben pole=p phase=A watts=900

5. **A short between two phases isn't checked.** With `volts=230 ohms=1`, a 70 A fuse on 10 m of
   1 ohm/km wire gets "No findings": it needs 210 A, and a short to neutral draws 225.4 A. By hand,
   one between phases draws 197 A.
6. **A mill's odd watts can make findings by themselves** (the open question in NOTES.md). With
   `limits imbalance=0 gap=0`, a lone mill of 1,000 W gets "Uneven load" and "Uneven phases".
7. **A list that's cut short can still get a verdict.** Without its last two bytes,
   examples/hillside.txt is checked with 70 W for a house of 700 W. Only the summary's totals show it.
