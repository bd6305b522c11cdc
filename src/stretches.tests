import ./estimates { units_per_volt }
import ./listing { read_listing }

// At 200 V, 1,000 W on one phase loses 1 V in 100 m of either wire.
const start = """
  generator g volts=200 ohms=0.1
  wire w ohms-per-km=1 amps=100
  wire twin ohms-per-km=1 amps=100
  """

// The worst stretch for phase A on the way to each pole: its spans, metres and whole volts.
fn worst(lines: Str) -> List<(Int, Int, Hundredths, i128)> {
  built = read_listing("{start}\n{lines}").network
  worst_stretches(built, :a).map(
    found => (found.first, found.last, found.metres, found.loss / units_per_volt(built.generator))
  )
}

test "wires with the same figures and different names are different stretches" {
  lines = """
    pole p from=g metres=300 wire=w phases=A
    pole q from=p metres=100 phases=A {each("wire=twin neutral=w", "wire=w neutral=twin")}
    house Ana pole=q phase=A watts=1000
    """
  expect worst(lines) == [(0, 0, 300, 3), (0, 0, 300, 3)]
}

test "a stretch goes on through a fork, a fuse and a change of phases, but only on its own way" {
  lines = """
    pole p from=g metres=100 wire=w phases=ABC
    pole q from=p metres=200 wire=w phases=A fuse=10
    pole r from=p metres=100000 wire=w phases=AB
    house Ana pole=q phase=A watts=1000
    """
  expect worst(lines) == [(0, 0, 100, 1), (0, 1, 300, 3), (0, 2, 100_100, 1)]
}

// A loses 2 V, then 4 V, and then gains 3 V.
test "a stretch is taken as far as it goes, even where the phase gains voltage" {
  lines = """
    pole p from=g metres=200 wire=twin phases=AB
    pole q from=p metres=400 wire=w phases=AB
    pole r from=q metres=300 wire=w phases=AB
    house Ana pole=q phase=A watts=2000
    house Ben pole=r phase=B watts=4000
    """
  expect worst(lines) == [(0, 0, 200, 2), (1, 1, 400, 4), (0, 0, 200, 2)]
}
