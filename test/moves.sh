#!/bin/sh
# Has the built program, $PROGRAM, plan moves in large villages.
set -eu
. "$(dirname "$0")/helpers.sh"

# This limits each run's seconds of CPU. A release build has to take under ten, but $PROGRAM may be a
# development build, which is four times as slow.
ulimit -t 40

# Ten lines, with 1,000 poles and 1,000 houses. A fifth are on spurs, and every one of them can move.
awk 'BEGIN {
  print "generator p0 volts=230 ohms=0.01"
  print "wire w ohms-per-km=0.3 amps=2000"
  for (i = 1; i <= 1000; i++) {
    phase = substr("AAAAABC", i % 7 + 1, 1)
    row = int((i - 1) / 10)
    from = row == 0 ? 0 : row % 5 == 0 ? i - 20 : i - 10
    phases = row % 5 == 4 ? phase : "ABC"
    print "pole p" i " from=p" from " metres=" 5 + i % 11 " wire=w phases=" phases " fuse=2000"
    print "house h" i " pole=p" i " phase=" phase " watts=" 50 + i * 37 % 350
  }
}' > list
check --spans --moves 20 list
expect_line '^20\. Move '
expect_line '\. Move house '
expect_line '\. Move branch '
expect_line '^More moves would help\.$'

# Making the printed moves in the list gives the report that follows them.
sed -nE \
  -e 's|^[0-9]+\. Move house (h[0-9]+) .* from (.) to (.),.*|/^house \1 /s/=\2 /=\3 /|p' \
  -e 's|^[0-9]+\. Move branch .* -> (p[0-9]+) .* from (.) to (.),.*|/pole.\1 /s/=\2 /=\3 /|p' \
  out > edits
sed -f edits list > moved
sed '1,/^After 20 moves:$/d' out > promised
check --spans moved
cmp promised out

# The same village, with a tenth of the houses on each line wired to all three phases.
sed -E '/^house h[0-9]*1[0-9] /s/phase=. /phase=ABC /' list > mills
check --moves 5 mills
expect_line '^5\. Move '
expect_line ' phase . of ABC\) '
if grep -E 'Move house h[0-9]*1[0-9] ' out; then echo "a three-phase house was moved"; exit 1; fi

# One line of 100,000 poles, with every number at the end of its range, and one house that can move.
# All the load is on A, which lifts B and C too high for the house to move to either.
awk 'BEGIN {
  print "generator p0 volts=1 ohms=1000"
  print "wire w ohms-per-km=1000 amps=0.1"
  print "limits drop=0 fault=100 imbalance=0 gap=0"
  print "house free pole=p100000 phase=A watts=0"
  for (i = 1; i <= 100000; i++) {
    print "pole p" i " from=p" i - 1 " metres=100000 wire=w phases=ABC fuse=100000"
    print "house h" i " pole=p" i " phase=A watts=10000000 fixed=yes"
  }
}' > list
check --moves 1000 list
expect_line '^No move helps\.$'

# The same line, with a quarter of A's load added on B. That brings B down to the generator's
# voltage, so the house can move there.
awk 'BEGIN {
  for (i = 1; i <= 100000; i++) print "house b" i " pole=p" i " phase=B watts=2500000 fixed=yes"
}' >> list
check --moves 1000 list
expect_line '^1\. Move house free .* to B, leaving 100,000 dim houses\. Lowest: no voltage\.$'
