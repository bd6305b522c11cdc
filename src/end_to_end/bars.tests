// Villages whose plans turn on a bar, in the order of README.md's list of bars.
import server/scenarios
import ../main { expect_output }

test "no move may make a house dim" with scenarios {
  input = """
    generator g volts=200 ohms=0.1
    wire w ohms-per-km=1 amps=100
    pole p1 from=g metres=1000 wire=w phases=ABC fuse=20
    house Ana pole=p1 phase=B watts=1200
    house Ben pole=p1 phase=A watts=1000
    house Cruz pole=p1 phase=A watts=1200
    house Dora pole=p1 phase=C watts=1000
    """
  stdout = """
    g: 200 V, 1 pole, 4 houses
    Evening load: 2,200 W on A, 1,200 W on B, 1,000 W on C
    Limits: at least 188 V at a house, a fault of 3 times the fuse,
      each phase's load within 20% of the average, phases within 10 V at a pole

    1. 2 dim houses, losing most in g -> p1 (1000 m of w)
       Ben (pole p1, phase A) gets 183.5 V, losing 16.5 V of 16.5 V in that span.
       Cruz (pole p1, phase A) gets 183.5 V, losing 16.5 V of 16.5 V in that span.

    2. Uneven load at the generator
       One phase is 50.0% from the average.
       Phase A carries 2,200 W, and phase C carries 1,000 W.

    3. Uneven phases at 1 pole, parting most in g -> p1 (1000 m of w)
       At p1, phase A is 15.0 V below phase C.
       That span opens 15.0 V of the gap, carrying 2,200 W on A and 1,000 W on C.

    3 findings.

    No move helps.

    """
  expect_output("--moves 5", input, 1, stdout)
}

test "no move may leave a dim house below the lowest voltage" with scenarios {
  input = """
    generator g volts=200 ohms=0.1
    wire w ohms-per-km=1 amps=100
    pole p1 from=g metres=1000 wire=w phases=ABC fuse=20
    pole p2 from=p1 metres=100 wire=w phases=ABC
    pole p3 from=p1 metres=400 wire=w phases=ABC
    house Ana pole=p2 phase=B watts=2000
    house Ben pole=p1 phase=A watts=400
    house Cruz pole=p3 phase=C watts=1600
    house Dora pole=p1 phase=A watts=600
    house Eli pole=p3 phase=A watts=1200
    """
  stdout = """
    g: 200 V, 3 poles, 5 houses
    Evening load: 2,200 W on A, 2,000 W on B, 1,600 W on C
    Limits: at least 188 V at a house, a fault of 3 times the fuse,
      each phase's load within 20% of the average, phases within 10 V at a pole

    1. 4 dim houses, losing most in g -> p1 (1000 m of w)
       Eli (pole p3, phase A) gets 183.8 V, losing 13.0 V of 16.2 V in that span.
       Ben (pole p1, phase A) gets 187.0 V, losing 13.0 V of 13.0 V in that span.
       Dora (pole p1, phase A) gets 187.0 V, losing 13.0 V of 13.0 V in that span.
       Ana (pole p2, phase B) gets 187.5 V, losing 10.5 V of 12.5 V in that span.

    1 finding.

    No move helps.

    """
  expect_output("--moves 5", input, 1, stdout)
}

test "a move may leave a dim house dimmer, if another line has a lower voltage" with scenarios {
  input = """
    generator g volts=200 ohms=0.1
    wire w ohms-per-km=1 amps=100
    limits imbalance=100 gap=10
    pole p from=g metres=1000 wire=w phases=AB fuse=20
    pole q from=g metres=2000 wire=w phases=C fuse=10
    house Far pole=q phase=C watts=1500 fixed=yes
    house Clinic pole=p phase=B watts=1700 fixed=yes
    house Ana pole=p phase=A watts=900 fixed=yes
    house Ben pole=p phase=A watts=900
    """
  stdout = """
    g: 200 V, 2 poles, 4 houses
    Evening load: 1,800 W on A, 1,700 W on B, 1,500 W on C
    Limits: at least 188 V at a house, a fault of 3 times the fuse,
      each phase's load within 100% of the average, phases within 20 V at a pole

    1. 1 dim house, losing most in g -> q (2000 m of w)
       Far (pole q, phase C) gets 170.0 V, losing 30.0 V of 30.0 V in that span.

    2. 3 dim houses, losing most in g -> p (1000 m of w)
       Ana (pole p, phase A) gets 186.2 V, losing 13.8 V of 13.8 V in that span.
       Ben (pole p, phase A) gets 186.2 V, losing 13.8 V of 13.8 V in that span.
       Clinic (pole p, phase B) gets 187.5 V, losing 12.5 V of 12.5 V in that span.

    2 findings.

    Moves, in order:
    1. Move house Ben (pole p, 900 W) from A to B, leaving 3 dim houses. Lowest: 170.0 V.

    After 1 move:
    g: 200 V, 2 poles, 4 houses
    Evening load: 900 W on A, 2,600 W on B, 1,500 W on C
    Limits: at least 188 V at a house, a fault of 3 times the fuse,
      each phase's load within 100% of the average, phases within 20 V at a pole

    1. 1 dim house, losing most in g -> q (2000 m of w)
       Far (pole q, phase C) gets 170.0 V, losing 30.0 V of 30.0 V in that span.

    2. 2 dim houses, losing most in g -> p (1000 m of w)
       Clinic (pole p, phase B) gets 176.2 V, losing 23.8 V of 23.8 V in that span.
       Ben (pole p, phase B) gets 176.2 V, losing 23.8 V of 23.8 V in that span.

    3. Uneven phases at 1 pole, parting most in g -> p (1000 m of w)
       At p, phase B is 21.3 V below phase A.
       That span opens 21.3 V of the gap, carrying 2,600 W on B and 900 W on A.

    3 findings.

    """
  expect_output("--moves 5", input, 1, stdout)
}

test "no move may put a house on too high a voltage" with scenarios {
  input = """
    generator g volts=230 ohms=0.1
    wire w ohms-per-km=3 amps=40
    pole p from=g metres=500 wire=w phases=ABC fuse=20
    house Dairy pole=p phase=A watts=4000 fixed=yes
    house Shop pole=p phase=B watts=4000 fixed=yes
    house Ana pole=p phase=A watts=100
    """
  stdout = """
    g: 230 V, 1 pole, 3 houses
    Evening load: 4,100 W on A, 4,000 W on B, 0 W on C
    Limits: at least 216.2 V at a house, a fault of 3 times the fuse,
      each phase's load within 20% of the average, phases within 11.5 V at a pole

    1. 3 dim houses, losing most in g -> p (500 m of w)
       Dairy (pole p, phase A) gets 189.5 V, losing 40.5 V of 40.5 V in that span.
       Ana (pole p, phase A) gets 189.5 V, losing 40.5 V of 40.5 V in that span.
       Shop (pole p, phase B) gets 191.1 V, losing 38.9 V of 38.9 V in that span.

    2. Uneven load at the generator
       One phase is 100.0% from the average.
       Phase A carries 4,100 W, and phase C carries 0 W.

    3. Uneven phases at 1 pole, parting most in g -> p (500 m of w)
       At p, phase A is 66.9 V below phase C.
       That span opens 66.9 V of the gap, carrying 4,100 W on A and 0 W on C.

    3 findings.

    No move helps.

    """
  expect_output("--moves 5", input, 1, stdout)
}

test "no move may unbalance a mill's supply" with scenarios {
  input = """
    generator g volts=230 ohms=0.1
    wire w ohms-per-km=1 amps=90
    pole p from=g metres=700 wire=w phases=ABC fuse=32
    pole q from=g metres=10 wire=w phases=ABC fuse=32
    house Mill pole=p phase=ABC watts=900
    house Ana pole=p phase=A watts=1000
    house Ben pole=p phase=B watts=1000
    house Cruz pole=p phase=C watts=1000
    house Shop pole=q phase=A watts=2000 fixed=yes
    """
  stdout = """
    g: 230 V, 2 poles, 5 houses
    Evening load: 3,300 W on A, 1,300 W on B, 1,300 W on C
    Limits: at least 216.2 V at a house, a fault of 3 times the fuse,
      each phase's load within 20% of the average, phases within 11.5 V at a pole

    1. Uneven load at the generator
       One phase is 67.8% from the average.
       Phase A carries 3,300 W, and phase B carries 1,300 W.

    1 finding.

    No move helps.

    """
  expect_output("--moves 5", input, 1, stdout)
}

test "a move may narrow a mill's gap, and leave it over the limit" with scenarios {
  input = """
    generator g volts=200 ohms=0.1
    wire w ohms-per-km=1 amps=90
    pole p from=g metres=1000 wire=w phases=ABC fuse=25
    house Mill pole=p phase=ABC watts=600
    house Ana pole=p phase=A watts=2000 fixed=yes
    house Ben pole=p phase=A watts=2000
    house Cruz pole=p phase=A watts=2000 fixed=yes
    """
  stdout = """
    g: 200 V, 1 pole, 4 houses
    Evening load: 6,200 W on A, 200 W on B, 200 W on C
    Limits: at least 188 V at a house, a fault of 3 times the fuse,
      each phase's load within 20% of the average, phases within 10 V at a pole

    1. Fuse too small for the evening load: 25 A on g -> p
       Phase A draws 31.0 A (6,200 W) through it.

    2. 4 dim houses, losing most in g -> p (1000 m of w)
       Mill (pole p, phase A of ABC) gets 139.0 V, losing 61.0 V of 61.0 V in that span.
       Ana (pole p, phase A) gets 139.0 V, losing 61.0 V of 61.0 V in that span.
       Ben (pole p, phase A) gets 139.0 V, losing 61.0 V of 61.0 V in that span.
       Cruz (pole p, phase A) gets 139.0 V, losing 61.0 V of 61.0 V in that span.

    3. Uneven load at the generator
       One phase is 181.9% from the average.
       Phase A carries 6,200 W, and phase B carries 200 W.

    4. Uneven phases at 1 pole, parting most in g -> p (1000 m of w)
       At p, phase A is 75.0 V below phase B.
       That span opens 75.0 V of the gap, carrying 6,200 W on A and 200 W on B.

    4 findings.

    Moves, in order:
    1. Move house Ben (pole p, 2,000 W) from A to B, leaving 3 dim houses. Lowest: 164.0 V.

    After 1 move:
    g: 200 V, 1 pole, 4 houses
    Evening load: 4,200 W on A, 2,200 W on B, 200 W on C
    Limits: at least 188 V at a house, a fault of 3 times the fuse,
      each phase's load within 20% of the average, phases within 10 V at a pole

    1. 3 dim houses, losing most in g -> p (1000 m of w)
       Mill (pole p, phase A of ABC) gets 164.0 V, losing 36.0 V of 36.0 V in that span.
       Ana (pole p, phase A) gets 164.0 V, losing 36.0 V of 36.0 V in that span.
       Cruz (pole p, phase A) gets 164.0 V, losing 36.0 V of 36.0 V in that span.

    2. Uneven load at the generator
       One phase is 91.0% from the average.
       Phase A carries 4,200 W, and phase C carries 200 W.

    3. Uneven phases at 1 pole, parting most in g -> p (1000 m of w)
       At p, phase A is 50.0 V below phase C.
       That span opens 50.0 V of the gap, carrying 4,200 W on A and 200 W on C.

    3 findings.

    """
  expect_output("--moves 5", input, 1, stdout)
}

test "no move may overload another phase's fuse" with scenarios {
  input = """
    generator g volts=200 ohms=0.1
    wire w ohms-per-km=1 amps=100
    pole p1 from=g metres=400 wire=w phases=ABC fuse=10
    house Ana pole=p1 phase=C watts=2000
    house Ben pole=p1 phase=B watts=1600
    house Cruz pole=p1 phase=C watts=600
    house Dora pole=p1 phase=A watts=1600
    """
  stdout = """
    g: 200 V, 1 pole, 4 houses
    Evening load: 1,600 W on A, 1,600 W on B, 2,600 W on C
    Limits: at least 188 V at a house, a fault of 3 times the fuse,
      each phase's load within 20% of the average, phases within 10 V at a pole

    1. Fuse too small for the evening load: 10 A on g -> p1
       Phase C draws 13.0 A (2,600 W) through it.

    2. Uneven load at the generator
       One phase is 34.5% from the average.
       Phase C carries 2,600 W, and phase A carries 1,600 W.

    2 findings.

    No move helps.

    """
  expect_output("--moves 5", input, 1, stdout)
}

test "a branch moves in spite of its own fuse, unless it has a fixed house" with scenarios {
  input = """
    generator g volts=200 ohms=0.1
    wire w ohms-per-km=1 amps=100
    pole p1 from=g metres=300 wire=w phases=ABC fuse=32
    pole r1 from=p1 metres=200 wire=w phases=A
    pole s1 from=p1 metres=100 wire=w phases=A fuse=6
    pole s2 from=s1 metres=100 wire=w phases=A
    house Clinic pole=r1 phase=A watts=2000 fixed=yes
    house Ana pole=s1 phase=A watts=1000
    house Ben pole=s2 phase=A watts=1000 fixed=no
    house Shop pole=p1 phase=B watts=2000
    """
  stdout = """
    g: 200 V, 4 poles, 4 houses
    Evening load: 4,000 W on A, 2,000 W on B, 0 W on C
    Limits: at least 188 V at a house, a fault of 3 times the fuse,
      each phase's load within 20% of the average, phases within 10 V at a pole

    1. Fuse too small for the evening load: 6 A on p1 -> s1
       Phase A draws 10.0 A (2,000 W) through it.

    2. 3 dim houses, losing most in g -> p1 (300 m of w)
       Clinic (pole r1, phase A) gets 185.5 V, losing 10.5 V of 14.5 V in that span.
       Ben (pole s2, phase A) gets 186.5 V, losing 10.5 V of 13.5 V in that span.
       Ana (pole s1, phase A) gets 187.5 V, losing 10.5 V of 12.5 V in that span.

    3. Uneven load at the generator
       One phase is 100.0% from the average.
       Phase A carries 4,000 W, and phase C carries 0 W.

    4. Uneven phases at 1 pole, parting most in g -> p1 (300 m of w)
       At p1, phase A is 15.0 V below phase C.
       That span opens 15.0 V of the gap, carrying 4,000 W on A and 0 W on C.

    4 findings.

    Moves, in order:
    1. Move branch p1 -> s1 (2 poles, 2 houses, 2,000 W) from A to C, leaving 0 dim houses. Lowest: 193.0 V.

    After 1 move:
    g: 200 V, 4 poles, 4 houses
    Evening load: 2,000 W on A, 2,000 W on B, 2,000 W on C
    Limits: at least 188 V at a house, a fault of 3 times the fuse,
      each phase's load within 20% of the average, phases within 10 V at a pole

    1. Fuse too small for the evening load: 6 A on p1 -> s1
       Phase C draws 10.0 A (2,000 W) through it.

    1 finding.

    """
  expect_output("--moves 1", input, 1, stdout)
}

test "no move may overload another phase of the generator" with scenarios {
  input = """
    generator g volts=200 ohms=10
    wire w ohms-per-km=1 amps=90
    limits fault=1 gap=10
    pole p from=g metres=1000 wire=w phases=AB fuse=16
    pole q from=g metres=10 wire=w phases=ABC fuse=19
    house Dairy pole=p phase=A watts=1000 fixed=yes
    house Ana pole=p phase=A watts=400
    house Mill pole=q phase=ABC watts=9000
    house Ben pole=q phase=B watts=601 fixed=yes
    house Cruz pole=q phase=C watts=600 fixed=yes
    """
  stdout = """
    g: 200 V, 2 poles, 5 houses
    Evening load: 4,400 W on A, 3,601 W on B, 3,600 W on C
    Limits: at least 188 V at a house, a fault of 1 times the fuse,
      each phase's load within 20% of the average, phases within 20 V at a pole

    1. Overloaded generator: g
       Phase A draws 22.0 A (4,400 W), and a dead short draws only 20.0 A.

    2. 2 dim houses, losing most in g -> p (1000 m of w)
       Dairy (pole p, phase A) gets 186.0 V, losing 14.0 V of 14.0 V in that span.
       Ana (pole p, phase A) gets 186.0 V, losing 14.0 V of 14.0 V in that span.

    2 findings.

    No move helps.

    """
  expect_output("--moves 5", input, 1, stdout)
}
