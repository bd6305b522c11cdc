// How a house on all three phases is read, counted, reported and planned around. The bar on
// widening its gap is in bars.tests.
import server/scenarios { CommandResult, run_command, write_file }
import ../main { expect_output, with_tool }

test "a house on two phases gets no verdict" with scenarios {
  input = """
    generator hydro volts=200 ohms=0.1
    wire al ohms-per-km=2 amps=60
    pole p1 from=hydro metres=100 wire=al phases=ABC fuse=40
    house Mill pole=p1 phase=AB watts=6000
    """
  stderr = "dimlights: line 4: phase=AB should be A, B or C, or ABC for all three\n"
  with_tool(() => {
    expect run_command("-", input: input) == CommandResult { exit_code: 2, stderr }
  })
}

test "a three-phase house on a pole with two phases gets no verdict and no plan" with scenarios {
  input = """
    generator g volts=230 ohms=0.1
    wire w ohms-per-km=1 amps=90
    pole p from=g metres=100 wire=w phases=AC fuse=32
    house Mill pole=p phase=ABC watts=6000
    """
  stderr = "dimlights: line 4: house Mill needs phase B, but pole p has only AC\n"
  with_tool(() => {
    write_file("v.txt", input)
    expect run_command("--moves 5 v.txt") == CommandResult { exit_code: 2, stderr }
  })
}

test "a three-phase house puts a third of its load on each phase" with scenarios {
  input = """
    generator hydro volts=200 ohms=0.1
    wire al ohms-per-km=2 amps=60
    pole p1 from=hydro metres=100 wire=al phases=ABC fuse=40
    pole p2 from=p1 metres=150 wire=al phases=ABC
    house Ana pole=p1 phase=B watts=400
    house Grain Mill pole=p2 phase=ABC watts=6000
    """
  stdout = """
    hydro: 200 V, 2 poles, 2 houses
    Evening load: 2,000 W on A, 2,400 W on B, 2,000 W on C
    Limits: at least 188 V at a house, a fault of 3 times the fuse,
      each phase's load within 20% of the average, phases within 10 V at a pole

    Span          Load A   Load B   Load C  Volts A  Volts B  Volts C    Fault
    hydro -> p1  2,000 W  2,400 W  2,000 W  198.2 V  197.2 V  198.2 V  400.0 A
    p1 -> p2     2,000 W  2,000 W  2,000 W  195.2 V  194.2 V  195.2 V  181.8 A

    No findings.

    """
  expect_output("--spans", input, 0, stdout)
}

test "a three-phase house is counted once" with scenarios {
  input = """
    generator hydro volts=200 ohms=0.1
    wire al ohms-per-km=2 amps=60
    pole p1 from=hydro metres=300 wire=al phases=ABC fuse=25
    house Mill pole=p1 phase=ABC watts=12000
    """
  stdout = """
    hydro: 200 V, 1 pole, 1 house
    Evening load: 4,000 W on A, 4,000 W on B, 4,000 W on C
    Limits: at least 188 V at a house, a fault of 3 times the fuse,
      each phase's load within 20% of the average, phases within 10 V at a pole

    No findings.

    """
  expect_output("", input, 0, stdout)
}

test "a three-phase house's load can blow a fuse, and a tie names phase A" with scenarios {
  input = """
    generator hydro volts=200 ohms=0.1
    wire al ohms-per-km=2 amps=60
    pole p1 from=hydro metres=100 wire=al phases=ABC fuse=20
    pole p2 from=p1 metres=250 wire=al phases=ABC
    house Mill pole=p2 phase=cab watts=12600 fixed=no
    """
  stdout = """
    hydro: 200 V, 2 poles, 1 house
    Evening load: 4,200 W on A, 4,200 W on B, 4,200 W on C
    Limits: at least 188 V at a house, a fault of 3 times the fuse,
      each phase's load within 20% of the average, phases within 10 V at a pole

    1. Fuse too small for the evening load: 20 A on hydro -> p1
       Phase A draws 21.0 A (4,200 W) through it.

    2. 1 dim house, losing most in p1 -> p2 (250 m of al)
       Mill (pole p2, phase A of ABC) gets 185.3 V, losing 10.5 V of 14.7 V in that span.

    2 findings.

    """
  expect_output("", input, 1, stdout)
}

test "a three-phase house is grouped with others, by its lowest phase" with scenarios {
  input = """
    generator hydro volts=200 ohms=0.1
    wire al ohms-per-km=2 amps=60
    pole p1 from=hydro metres=100 wire=al phases=ABC fuse=25
    pole p2 from=p1 metres=300 wire=al phases=ABC
    pole p3 from=p2 metres=50 wire=al phases=C
    house Mill pole=p2 phase=ABC watts=6000
    house Ana pole=p3 phase=C watts=800
    house Luis pole=p2 phase=A watts=200
    """
  stdout = """
    hydro: 200 V, 3 poles, 3 houses
    Evening load: 2,200 W on A, 2,000 W on B, 2,800 W on C
    Limits: at least 188 V at a house, a fault of 3 times the fuse,
      each phase's load within 20% of the average, phases within 10 V at a pole

    1. 2 dim houses, losing most in p1 -> p2 (300 m of al)
       Ana (pole p3, phase C) gets 185.2 V, losing 10.5 V of 14.8 V in that span.
       Mill (pole p2, phase C of ABC) gets 186.0 V, losing 10.5 V of 14.0 V in that span.

    1 finding.

    """
  expect_output("", input, 1, stdout)
}

test "a three-phase house's worst stretch is on its lowest phase, past a fork and a fuse"
    with scenarios {
  input = """
    generator g volts=200 ohms=0.1
    wire w ohms-per-km=1 amps=90
    wire t ohms-per-km=2 amps=40
    limits imbalance=100
    pole p0 from=g metres=300 wire=w phases=ABC fuse=25
    pole p1 from=p0 metres=100 wire=t phases=ABC
    pole p2 from=p1 metres=100 wire=t phases=ABC fuse=20
    pole p3 from=p2 metres=100 wire=t phases=ABC
    pole side from=p1 metres=100 wire=t phases=A
    house Mill pole=p3 phase=ABC watts=6002
    house Ana pole=p3 phase=C watts=600
    """
  stdout = """
    g: 200 V, 5 poles, 2 houses
    Evening load: 2,001 W on A, 2,001 W on B, 2,600 W on C
    Limits: at least 188 V at a house, a fault of 3 times the fuse,
      each phase's load within 100% of the average, phases within 10 V at a pole

    1. 2 dim houses, losing most in g -> p0 (300 m of w)
       Mill (pole p3, phase C of ABC) gets 185.6 V, losing 4.8 V of 14.4 V in that span.
       Worst stretch for Mill: p0 -> p3 (300 m of t), losing 9.6 V.
       Ana (pole p3, phase C) gets 185.6 V, losing 4.8 V of 14.4 V in that span.
       Worst stretch for Ana: p0 -> p3 (300 m of t), losing 9.6 V.

    1 finding.

    """
  expect_output("", input, 1, stdout)
}

test "a plan moves other houses to brighten a three-phase house" with scenarios {
  input = """
    generator hydro volts=200 ohms=0.1
    wire al ohms-per-km=2 amps=60
    pole p1 from=hydro metres=400 wire=al phases=ABC fuse=25
    house Mill pole=p1 phase=ABC watts=6000
    house Ana pole=p1 phase=B watts=400
    house Luis pole=p1 phase=B watts=500
    """
  stdout = """
    hydro: 200 V, 1 pole, 3 houses
    Evening load: 2,000 W on A, 2,900 W on B, 2,000 W on C
    Limits: at least 188 V at a house, a fault of 3 times the fuse,
      each phase's load within 20% of the average, phases within 10 V at a pole

    1. 3 dim houses, losing most in hydro -> p1 (400 m of al)
       Mill (pole p1, phase B of ABC) gets 184.8 V, losing 15.2 V of 15.2 V in that span.
       Ana (pole p1, phase B) gets 184.8 V, losing 15.2 V of 15.2 V in that span.
       Luis (pole p1, phase B) gets 184.8 V, losing 15.2 V of 15.2 V in that span.

    2. Uneven load at the generator
       One phase is 26.1% from the average.
       Phase B carries 2,900 W, and phase A carries 2,000 W.

    2 findings.

    Moves, in order:
    1. Move house Ana (pole p1, 400 W) from B to A, leaving 0 dim houses. Lowest: 188.8 V.

    After 1 move:
    hydro: 200 V, 1 pole, 3 houses
    Evening load: 2,400 W on A, 2,500 W on B, 2,000 W on C
    Limits: at least 188 V at a house, a fault of 3 times the fuse,
      each phase's load within 20% of the average, phases within 10 V at a pole

    No findings.

    """
  expect_output("--moves 5", input, 1, stdout)
}

test "a plan judges a three-phase house by the phase that's then its lowest" with scenarios {
  input = """
    generator hydro volts=200 ohms=0.1
    wire al ohms-per-km=2 amps=60
    pole p1 from=hydro metres=100 wire=al phases=ABC fuse=25
    pole p2 from=p1 metres=350 wire=al phases=ABC
    house Mill pole=p2 phase=ABC watts=7200
    house Ana pole=p1 phase=A watts=600 fixed=yes
    house School pole=p1 phase=A watts=1200
    """
  stdout = """
    hydro: 200 V, 2 poles, 3 houses
    Evening load: 4,200 W on A, 2,400 W on B, 2,400 W on C
    Limits: at least 188 V at a house, a fault of 3 times the fuse,
      each phase's load within 20% of the average, phases within 10 V at a pole

    1. 1 dim house, losing most in p1 -> p2 (350 m of al)
       Mill (pole p2, phase A of ABC) gets 185.6 V, losing 8.4 V of 14.4 V in that span.

    2. Uneven load at the generator
       One phase is 40.0% from the average.
       Phase A carries 4,200 W, and phase B carries 2,400 W.

    2 findings.

    Moves, in order:
    1. Move house School (pole p1, 1,200 W) from A to B, leaving 1 dim house. Lowest: 187.1 V.

    After 1 move:
    hydro: 200 V, 2 poles, 3 houses
    Evening load: 3,000 W on A, 3,600 W on B, 2,400 W on C
    Limits: at least 188 V at a house, a fault of 3 times the fuse,
      each phase's load within 20% of the average, phases within 10 V at a pole

    1. 1 dim house, losing most in p1 -> p2 (350 m of al)
       Mill (pole p2, phase B of ABC) gets 187.1 V, losing 8.4 V of 12.9 V in that span.

    1 finding.

    """
  expect_output("--moves 5", input, 1, stdout)
}
