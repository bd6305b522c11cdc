// The whole report on villages with each kind of finding, in the order of README.md's table.
import server/scenarios
import ../main { expect_output }

test "a load above the generator's short-circuit current is a finding" with scenarios {
  input = """
    generator g volts=230 ohms=2
    wire w ohms-per-km=1 amps=90
    pole p1 from=g metres=50 wire=w phases=ABC fuse=32
    house m1 pole=p1 phase=ABC watts=18000
    pole p2 from=g metres=50 wire=w phases=ABC fuse=32
    house m2 pole=p2 phase=ABC watts=18000
    pole p3 from=g metres=50 wire=w phases=ABC fuse=32
    house m3 pole=p3 phase=ABC watts=18000
    pole p4 from=g metres=50 wire=w phases=ABC fuse=32
    house m4 pole=p4 phase=ABC watts=18000
    pole p5 from=g metres=50 wire=w phases=ABC fuse=32
    house m5 pole=p5 phase=ABC watts=18000
    """
  stdout = """
    g: 230 V, 5 poles, 5 houses
    Evening load: 30,000 W on A, 30,000 W on B, 30,000 W on C
    Limits: at least 216.2 V at a house, a fault of 3 times the fuse,
      each phase's load within 20% of the average, phases within 11.5 V at a pole

    1. Overloaded generator: g
       Phase A draws 130.5 A (30,000 W), and a dead short draws only 115.0 A.
       Phase B draws 130.5 A (30,000 W), and a dead short draws only 115.0 A.
       Phase C draws 130.5 A (30,000 W), and a dead short draws only 115.0 A.

    1 finding.

    """
  expect_output("", input, 1, stdout)
}

test "a fuse that misses a far fault can be too large for its wire, with no smaller one to fit"
    with scenarios {
  input = """
    generator g volts=230 ohms=1
    wire thick ohms-per-km=0.5 amps=100
    wire thin ohms-per-km=2 amps=40
    pole p from=g metres=100 wire=thick phases=ABC fuse=63
    pole q from=p metres=200 wire=thin phases=ABC
    pole r from=q metres=100 wire=thin phases=ABC
    pole s from=g metres=50 wire=thin phases=B
    house Mill pole=q phase=ABC watts=24150
    limits drop=10
    """
  stdout = """
    g: 230 V, 4 poles, 1 house
    Evening load: 8,050 W on A, 8,050 W on B, 8,050 W on C
    Limits: at least 207 V at a house, a fault of 3 times the fuse,
      each phase's load within 20% of the average, phases within 11.5 V at a pole

    1. No fuse: g -> s (50 m of thin)
       This line leaves the generator with nothing to cut off a fault.

    2. Fuse too large to notice a far fault: 63 A on g -> p
       A fault at r draws 100.0 A, and this fuse needs 189 A. It would miss a fault at 2 poles.
       Most resistance: p -> q (200 m of thin), with 0.800 ohms of 2.300 ohms.
       The generator itself has more than any span, with 1.000 ohms.
       A fuse of at most 33.3 A on p -> q would notice that fault.
       But the evening load would blow it: phase A draws 35.0 A (8,050 W) there.

    3. Fuse too large for its wire: 63 A on g -> p
       The weakest wire that it guards is p -> q (200 m of thin), rated 40 A.

    3 findings.

    """
  expect_output("", input, 1, stdout)
}

test "an overloaded span names an onward span for each overloaded phase" with scenarios {
  input = """
    generator g volts=230 ohms=0.1
    wire w ohms-per-km=1 amps=20
    wire big ohms-per-km=1 amps=100
    pole p from=g metres=10 wire=w phases=ABC fuse=20
    pole dairy from=p metres=10 wire=big phases=B
    pole shed from=p metres=10 wire=big phases=A
    house School pole=p phase=A watts=6000
    house Dairy pole=dairy phase=B watts=6000
    house Shed pole=shed phase=A watts=10
    """
  stdout = """
    g: 230 V, 3 poles, 3 houses
    Evening load: 6,010 W on A, 6,000 W on B, 0 W on C
    Limits: at least 216.2 V at a house, a fault of 3 times the fuse,
      each phase's load within 20% of the average, phases within 11.5 V at a pole

    1. Fuse too small for the evening load: 20 A on g -> p
       Phase A draws 26.2 A (6,010 W) through it.

    2. Overloaded span: g -> p (10 m of w)
       Phase A carries 26.2 A (6,010 W) on wire rated 20 A.
       Phase B carries 26.1 A (6,000 W) on wire rated 20 A.
       The neutral carries 26.2 A on wire rated 20 A.
       Busiest onward span: p -> shed, with 10 W on phase A.
       Busiest onward span: p -> dairy, with 6,000 W on phase B.

    3. Uneven load at the generator
       One phase is 100.0% from the average.
       Phase A carries 6,010 W, and phase C carries 0 W.

    3 findings.

    """
  expect_output("", input, 1, stdout)
}

test "a thin neutral is overloaded alone, and is followed onward on the heaviest phase"
    with scenarios {
  input = """
    generator g volts=200 ohms=0.5
    wire thick ohms-per-km=0.5 amps=100
    wire thin ohms-per-km=2 amps=20
    limits imbalance=100
    pole p from=g metres=20 wire=thick neutral=thin phases=AB fuse=20
    pole q from=p metres=20 wire=thick phases=A
    pole r from=p metres=20 wire=thick phases=B
    house Saw pole=q phase=A watts=5000
    house Dairy pole=r phase=B watts=6000
    """
  stdout = """
    g: 200 V, 3 poles, 2 houses
    Evening load: 5,000 W on A, 6,000 W on B, 0 W on C
    Limits: at least 188 V at a house, a fault of 3 times the fuse,
      each phase's load within 100% of the average, phases within 10 V at a pole

    Span     Load A   Load B  Load C  Volts A  Volts B  Volts C    Fault
    g -> p  5,000 W  6,000 W       -  199.3 V  199.0 V        -  363.6 A
    p -> q  5,000 W        -       -  198.8 V        -        -  350.8 A
    p -> r        -  6,000 W       -        -  198.4 V        -  350.8 A

    1. Fuse too small for the evening load: 20 A on g -> p
       Phase B draws 30.0 A (6,000 W) through it.

    2. Overloaded span: g -> p (20 m of thick, neutral thin)
       The neutral carries 27.9 A on wire rated 20 A.
       Busiest onward span: p -> r, with 6,000 W on phase B.

    2 findings.

    """
  expect_output("--spans", input, 1, stdout)
}

test "a house can lose more in one span than in all, where its phase gains in another"
    with scenarios {
  input = """
    generator g volts=200 ohms=0.1
    wire w ohms-per-km=1 amps=90
    wire t ohms-per-km=3 amps=40
    limits imbalance=100 gap=20
    pole p from=g metres=600 wire=w phases=ABC fuse=25
    pole q from=p metres=700 wire=t phases=A fuse=10
    house Ben pole=p phase=B watts=3000
    house Cruz pole=p phase=C watts=3000
    house Ana pole=q phase=A watts=1000
    """
  stdout = """
    g: 200 V, 2 poles, 3 houses
    Evening load: 1,000 W on A, 3,000 W on B, 3,000 W on C
    Limits: at least 188 V at a house, a fault of 3 times the fuse,
      each phase's load within 100% of the average, phases within 40 V at a pole

    1. 1 dim house, losing most in p -> q (700 m of t)
       Ana (pole q, phase A) gets 182.0 V, losing 21.0 V of 18.0 V in that span.

    1 finding.

    """
  expect_output("", input, 1, stdout)
}

test "a thin line with many poles is named as the worst stretch" with scenarios {
  input = """
    generator g volts=230 ohms=0.1
    wire al50 ohms-per-km=0.641 amps=140
    wire cu6 ohms-per-km=3.08 amps=40
    pole p0 from=g metres=250 wire=al50 phases=ABC fuse=10
    pole p1 from=p0 metres=50 wire=cu6 phases=A
    house Ana pole=p12 phase=A watts=1000
    pole p2 from=p1 metres=50 wire=cu6 phases=A
    pole p3 from=p2 metres=50 wire=cu6 phases=A
    pole p4 from=p3 metres=50 wire=cu6 phases=A
    pole p5 from=p4 metres=50 wire=cu6 phases=A
    pole p6 from=p5 metres=50 wire=cu6 phases=A
    pole p7 from=p6 metres=50 wire=cu6 phases=A
    pole p8 from=p7 metres=50 wire=cu6 phases=A
    pole p9 from=p8 metres=50 wire=cu6 phases=A
    pole p10 from=p9 metres=50 wire=cu6 phases=A
    pole p11 from=p10 metres=50 wire=cu6 phases=A
    pole p12 from=p11 metres=50 wire=cu6 phases=A
    """
  stdout = """
    g: 230 V, 13 poles, 1 house
    Evening load: 1,000 W on A, 0 W on B, 0 W on C
    Limits: at least 216.2 V at a house, a fault of 3 times the fuse,
      each phase's load within 20% of the average, phases within 11.5 V at a pole

    1. 1 dim house, losing most in g -> p0 (250 m of al50)
       Ana (pole p12, phase A) gets 212.5 V, losing 1.4 V of 17.5 V in that span.
       Worst stretch for Ana: p0 -> p12 (600 m of cu6), losing 16.1 V.

    2. Uneven load at the generator
       One phase is 200.0% from the average.
       Phase A carries 1,000 W, and phase B carries 0 W.

    2 findings.

    """
  expect_output("", input, 1, stdout)
}

test "a stretch ends at another neutral, and a tie goes to the one nearer the generator"
    with scenarios {
  input = """
    generator g volts=200 ohms=0.1
    wire w ohms-per-km=1 amps=90
    wire t ohms-per-km=2 amps=40
    limits drop=4 imbalance=100 gap=10
    pole p from=g metres=450 wire=w phases=ABC fuse=16
    pole a1 from=p metres=200 wire=t phases=A
    pole a2 from=a1 metres=200 wire=t phases=A neutral=w
    pole a3 from=a2 metres=200 wire=t phases=A neutral=w
    pole a4 from=a3 metres=200 wire=t phases=A neutral=w
    pole b1 from=p metres=200 wire=t phases=B
    pole b2 from=b1 metres=137.5 wire=t phases=B
    house Mill pole=p phase=ABC watts=6000
    house Ana pole=a4 phase=A watts=1000
    house Ben pole=a2 phase=A watts=0
    house Cruz pole=b2 phase=B watts=1000
    house Dora pole=p phase=C watts=1000
    """
  stdout = """
    g: 200 V, 7 poles, 5 houses
    Evening load: 3,000 W on A, 3,000 W on B, 3,000 W on C
    Limits: at least 192 V at a house, a fault of 3 times the fuse,
      each phase's load within 100% of the average, phases within 20 V at a pole

    1. 3 dim houses, losing most in g -> p (450 m of w)
       Ana (pole a4, phase A) gets 180.2 V, losing 6.8 V of 19.8 V in that span.
       Worst stretch for Ana: a1 -> a4 (600 m of t, neutral w), losing 9.0 V.
       Ben (pole a2, phase A) gets 186.2 V, losing 6.8 V of 13.8 V in that span.
       Cruz (pole b2, phase B) gets 186.5 V, losing 6.8 V of 13.5 V in that span.

    1 finding.

    """
  expect_output("", input, 1, stdout)
}
