#!/bin/sh
# Runs the built program, $PROGRAM, on networks far larger than a village.
set -eu
. "$(dirname "$0")/helpers.sh"

# One line of 100,000 poles, listed from the far end, with every number at the end of its range.
awk 'BEGIN {
  print "generator p0 volts=1 ohms=1000"
  print "wire w ohms-per-km=1000 amps=0.1"
  print "limits drop=0 fault=100 imbalance=0 gap=0"
  for (i = 100000; i >= 1; i--) {
    print "pole p" i " from=p" i - 1 " metres=100000 wire=w phases=ABC fuse=100000"
    print "house h" i " pole=p" i " phase=A watts=10000000"
  }
}' > list
check --spans list
expect_line '^p0 -> p1 +1,000,000,000,000 W +0 W +0 W +no voltage '
expect_line '^[0-9]+\. 100,000 dim houses, losing most in p0 -> p1 '

# 100,000 spurs from one pole, each with its own weak span.
awk 'BEGIN {
  print "generator g volts=100000 ohms=0.0001"
  print "wire bar ohms-per-km=0.0001 amps=100000"
  print "wire w ohms-per-km=1000 amps=10"
  print "pole hub from=g metres=0.01 wire=bar phases=ABC fuse=100000"
  for (i = 1; i <= 100000; i++) {
    phase = substr("ABC", i % 3 + 1, 1)
    print "pole p" i " from=hub metres=100000 wire=w phases=" phase " fuse=0.1"
    print "house h" i " pole=p" i " phase=" phase " watts=3001"
  }
}' > list
check --spans list
expect_line '^g -> hub +100,032,333 W +100,035,334 W +100,032,333 W '
expect_line '^100,000 findings\.$'

# One line of 100,000 poles, each with the largest three-phase house. The odd watts are all on A.
awk 'BEGIN {
  print "generator p0 volts=1 ohms=1000"
  print "wire w ohms-per-km=1000 amps=0.1"
  for (i = 1; i <= 100000; i++) {
    print "pole p" i " from=p" i - 1 " metres=100000 wire=w phases=ABC fuse=100000"
    print "house h" i " pole=p" i " phase=ABC watts=10000000"
  }
}' > list
check --spans list
expect_line '^p0 -> p1 +333,333,400,000 W +333,333,300,000 W +333,333,300,000 W '
expect_line '^[0-9]+\. 100,000 dim houses, losing most in p0 -> p1 '
expect_line '^ +h100000 \(pole p100000, phase A of ABC\) gets no voltage'

# One line of 200,000 poles, each with a dim house. Half is one thin stretch, and the wire of the
# other half changes at every pole.
awk 'BEGIN {
  print "generator g volts=230 ohms=0.1"
  print "wire thick ohms-per-km=0.5 amps=100000"
  print "wire twin ohms-per-km=0.5 amps=100000"
  print "wire thin ohms-per-km=3 amps=100000"
  print "pole p0 from=g metres=1000 wire=thick phases=A fuse=10"
  for (i = 1; i <= 200000; i++) {
    wire = i <= 100000 ? "thin" : i % 2 ? "twin" : "thick"
    print "pole p" i " from=p" i - 1 " metres=50 wire=" wire " phases=A"
    print "house h" i " pole=p" i " phase=A watts=1"
  }
}' > list
check --spans list
expect_line '^[0-9]+\. 200,000 dim houses, losing most in g -> p0 '
expect_line '^ +Worst stretch for h4: p0 -> p4 \(200 m of thin\), losing 1043\.5 V\.$'
expect_line '^ +Worst stretch for h200000: p0 -> p100000 \(5000000 m of thin\), losing '
