// What --moves prints, and when a plan ends.
import server/scenarios { run_command }
import ../main { expect_output, with_tool }

const all_on_a = """
  generator g volts=200 ohms=0.1
  wire w ohms-per-km=1 amps=100
  pole p1 from=g metres=500 wire=w phases=ABC fuse=20
  house Ana Quispe pole=p1 phase=A watts=1000
  house Ben pole=p1 phase=A watts=1000
  house Cruz pole=p1 phase=A watts=1000
  """

test "--moves adds a plan, and the report after it" with scenarios {
  stdout = """
    g: 200 V, 1 pole, 3 houses
    Evening load: 3,000 W on A, 0 W on B, 0 W on C
    Limits: at least 188 V at a house, a fault of 3 times the fuse,
      each phase's load within 20% of the average, phases within 10 V at a pole

    1. 3 dim houses, losing most in g -> p1 (500 m of w)
       Ana Quispe (pole p1, phase A) gets 185.0 V, losing 15.0 V of 15.0 V in that span.
       Ben (pole p1, phase A) gets 185.0 V, losing 15.0 V of 15.0 V in that span.
       Cruz (pole p1, phase A) gets 185.0 V, losing 15.0 V of 15.0 V in that span.

    2. Uneven load at the generator
       One phase is 200.0% from the average.
       Phase A carries 3,000 W, and phase B carries 0 W.

    3. Uneven phases at 1 pole, parting most in g -> p1 (500 m of w)
       At p1, phase A is 18.8 V below phase B.
       That span opens 18.8 V of the gap, carrying 3,000 W on A and 0 W on B.

    3 findings.

    Moves, in order:
    1. Move house Ana Quispe (pole p1, 1,000 W) from A to B, leaving 0 dim houses. Lowest: 191.2 V.
    2. Move house Ben (pole p1, 1,000 W) from A to C, leaving 0 dim houses. Lowest: 197.5 V.

    After 2 moves:
    g: 200 V, 1 pole, 3 houses
    Evening load: 1,000 W on A, 1,000 W on B, 1,000 W on C
    Limits: at least 188 V at a house, a fault of 3 times the fuse,
      each phase's load within 20% of the average, phases within 10 V at a pole

    No findings.

    """
  expect_output("--moves 5", all_on_a, 1, stdout)
}

test "a plan that's cut short says so, and both reports have the table" with scenarios {
  stdout = """
    g: 200 V, 1 pole, 3 houses
    Evening load: 3,000 W on A, 0 W on B, 0 W on C
    Limits: at least 188 V at a house, a fault of 3 times the fuse,
      each phase's load within 20% of the average, phases within 10 V at a pole

    Span      Load A  Load B  Load C  Volts A  Volts B  Volts C    Fault
    g -> p1  3,000 W     0 W     0 W  185.0 V  203.7 V  203.7 V  181.8 A

    1. 3 dim houses, losing most in g -> p1 (500 m of w)
       Ana Quispe (pole p1, phase A) gets 185.0 V, losing 15.0 V of 15.0 V in that span.
       Ben (pole p1, phase A) gets 185.0 V, losing 15.0 V of 15.0 V in that span.
       Cruz (pole p1, phase A) gets 185.0 V, losing 15.0 V of 15.0 V in that span.

    2. Uneven load at the generator
       One phase is 200.0% from the average.
       Phase A carries 3,000 W, and phase B carries 0 W.

    3. Uneven phases at 1 pole, parting most in g -> p1 (500 m of w)
       At p1, phase A is 18.8 V below phase B.
       That span opens 18.8 V of the gap, carrying 3,000 W on A and 0 W on B.

    3 findings.

    Moves, in order:
    1. Move house Ana Quispe (pole p1, 1,000 W) from A to B, leaving 0 dim houses. Lowest: 191.2 V.
    More moves would help.

    After 1 move:
    g: 200 V, 1 pole, 3 houses
    Evening load: 2,000 W on A, 1,000 W on B, 0 W on C
    Limits: at least 188 V at a house, a fault of 3 times the fuse,
      each phase's load within 20% of the average, phases within 10 V at a pole

    Span      Load A   Load B  Load C  Volts A  Volts B  Volts C    Fault
    g -> p1  2,000 W  1,000 W     0 W  191.2 V  197.5 V  203.7 V  181.8 A

    1. Uneven load at the generator
       One phase is 100.0% from the average.
       Phase A carries 2,000 W, and phase C carries 0 W.

    2. Uneven phases at 1 pole, parting most in g -> p1 (500 m of w)
       At p1, phase A is 12.5 V below phase C.
       That span opens 12.5 V of the gap, carrying 2,000 W on A and 0 W on C.

    2 findings.

    """
  expect_output("--spans --moves 1", all_on_a, 1, stdout)
}

test "a plan that needs just the moves allowed isn't cut short" with scenarios {
  with_tool(() => {
    expect run_command("--moves 2 -", input: all_on_a)
      == run_command("--moves 5 -", input: all_on_a)
  })
}

test "a sound village needs no moves" with scenarios {
  input = """
    generator g volts=200 ohms=0.1
    wire w ohms-per-km=1 amps=100
    pole p1 from=g metres=100 wire=w phases=ABC fuse=20
    house Ana pole=p1 phase=A watts=1000 fixed=yes
    house Ben pole=p1 phase=A watts=200
    house Cruz pole=p1 phase=B watts=1000
    house Dora pole=p1 phase=C watts=800
    """
  stdout = """
    g: 200 V, 1 pole, 4 houses
    Evening load: 1,200 W on A, 1,000 W on B, 800 W on C
    Limits: at least 188 V at a house, a fault of 3 times the fuse,
      each phase's load within 20% of the average, phases within 10 V at a pole

    No findings.

    No move helps.

    """
  expect_output("--moves 1000", input, 0, stdout)
}

test "a hopeless line is left with no voltage" with scenarios {
  with_tool(() => {
    result = run_command("--moves 1 -", input: all_on_a.replace("metres=500", "metres=50000"))
    expect result.stdout.contains("from A to B, leaving 3 dim houses. Lowest: no voltage.\n")
  })
}

test "a plan ends a generator's overload, and may fill a phase exactly" with scenarios {
  input = """
    generator g volts=200 ohms=10
    wire w ohms-per-km=1 amps=90
    limits fault=1 imbalance=100
    pole p from=g metres=10 wire=w phases=ABC fuse=16
    pole q from=g metres=10 wire=w phases=ABC fuse=16
    house Mill pole=p phase=ABC watts=6000
    house Ana pole=q phase=A watts=400
    house Ben pole=q phase=A watts=2000 fixed=yes
    house Cruz pole=q phase=B watts=2000 fixed=yes
    house Dora pole=q phase=C watts=1600 fixed=yes
    """
  stdout = """
    g: 200 V, 2 poles, 5 houses
    Evening load: 4,400 W on A, 4,000 W on B, 3,600 W on C
    Limits: at least 188 V at a house, a fault of 1 times the fuse,
      each phase's load within 100% of the average, phases within 10 V at a pole

    1. Overloaded generator: g
       Phase A draws 22.0 A (4,400 W), and a dead short draws only 20.0 A.

    1 finding.

    Moves, in order:
    1. Move house Ana (pole q, 400 W) from A to C, leaving 0 dim houses. Lowest: 199.9 V.

    After 1 move:
    g: 200 V, 2 poles, 5 houses
    Evening load: 4,000 W on A, 4,000 W on B, 4,000 W on C
    Limits: at least 188 V at a house, a fault of 1 times the fuse,
      each phase's load within 100% of the average, phases within 10 V at a pole

    No findings.

    """
  expect_output("--moves 5", input, 1, stdout)
}
