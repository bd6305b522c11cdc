import ./balance { is_uneven, uneven_lines }
import ./dim { dim_houses_by_span }
import ./electrical_model { exceeds, model_generator_amps, model_short_amps }
import ./fuses { fuse_problems }
import ./listing { read_listing }
import ./loads { generator_load }
import ./overloads { span_overloads }
import ./protection { span_protection }
import ./villages { Hamlet, Pole, Supply, village }

// Every number below was worked out by hand. 100 m of thin wire has 0.2 ohms, and 2,300 W is 10 A.
const start = """
  generator g volts=230 ohms=0.5
  wire thin ohms-per-km=2 amps=20
  wire thick ohms-per-km=0.5 amps=100
  """

fn found(lines: [Str]) -> List<Text> {
  listed = read_listing("{start}\n{lines.join("\n")}")
  all_findings(listed.network, listed.limits)
    .flat_map(finding => [finding.heading] + finding.details)
}

// A dead short draws 460 A, which is 105,800 W.
test "an overloaded generator comes first, with just the phases that are over" {
  expect found([
    "pole p from=g metres=1 wire=thick phases=ABC",
    "house Cai pole=p phase=C watts=230000",
    "house Ben pole=p phase=B watts=105800",
    "house Ana pole=p phase=A watts=105801",
  ])[..4]
    == [
      "Overloaded generator: g",
      "Phase A draws 460.1 A (105,801 W), and a dead short draws only 460.0 A.",
      "Phase C draws 1000.0 A (230,000 W), and a dead short draws only 460.0 A.",
      "No fuse: g -> p (1 m of thick)",
    ]
}

test "a line with no fuse" {
  expect found(["pole p from=g metres=100 wire=thin phases=A"]) == [
    "No fuse: g -> p (100 m of thin)",
    "This line leaves the generator with nothing to cut off a fault.",
  ]
}

test "a fuse too large for a far fault and for a thin spur" {
  expect found([
    "pole p from=g metres=100 wire=thick phases=ABC fuse=63",
    "pole q from=p metres=300 wire=thin phases=A",
    "pole r from=q metres=50 wire=thin phases=A",
  ])
    == [
      "Fuse too large to notice a far fault: 63 A on g -> p",
      "A fault at r draws 115.0 A, and this fuse needs 189 A. It would miss a fault at 2 poles.",
      "Most resistance: p -> q (300 m of thin), with 1.200 ohms of 2.000 ohms.",
      "A fuse of at most 38.3 A on p -> q would notice that fault.",
      "Fuse too large for its wire: 63 A on g -> p",
      "The weakest wire that it guards is p -> q (300 m of thin), rated 20 A.",
    ]
}

// The loop has 3.3 ohms, so a fault draws 69.6 A. The mill draws 30 A.
test "the largest fuse that would notice a fault may be too small for the load" {
  line = "pole p from=g metres=2800 wire=thick phases=A"
  mill = "house mill pole=p phase=A watts=6900"
  expect found(["{line} fuse=40", mill])
    .has("A fuse of at most 23.2 A on g -> p would notice that fault.")
  expect found(["{line} fuse=23.2", mill])[0]
    == "Fuse too small for the evening load: 23.2 A on g -> p"
  expect found(["{line} fuse=23.3", mill])[0]
    == "Fuse too large to notice a far fault: 23.3 A on g -> p"
}

// The mill draws 30 A, but only the lamp's 1 A goes through the spur.
test "a finding says if the evening load would blow the fuse that it names" {
  mill = "house mill pole=p phase=B watts=6900"
  expect found(["pole p from=g metres=2800 wire=thick phases=AB fuse=40", mill])[3..5] == [
    "A fuse of at most 23.2 A on g -> p would notice that fault.",
    "But the evening load would blow it: phase B draws 30.0 A (6,900 W) there.",
  ]
  expect found([
    "pole p from=g metres=100 wire=thick phases=AB fuse=40",
    "pole q from=p metres=2700 wire=thick phases=B",
    mill,
    "house lamp pole=q phase=B watts=230",
  ])[3..5]
    == [
      "A fuse of at most 23.2 A on p -> q would notice that fault.",
      "Uneven load at the generator",
    ]
}

// A loop of 23 ohms draws 10 A, which is a hundred times the smallest fuse that can be listed.
test "a finding never names a fuse of 0 A" {
  line = "pole p from=g wire=thin phases=A fuse=10"
  expect found(["limits fault=100", "{line} metres=5625"])[3..]
    == ["A fuse of at most 0.1 A on g -> p would notice that fault."]
  expect found(["limits fault=100", "{line} metres=5626"])[3..]
    == ["No fuse of 0.1 A or more would notice that fault."]
}

test "the generator is blamed when it limits a fault more than any span" {
  expect found(["limits fault=4", "pole p from=g metres=100 wire=thick phases=A fuse=100"])
    .has("The generator itself has more than any span, with 0.500 ohms.")
}

test "an overloaded span, behind a fuse that would blow" {
  expect found([
    "pole p from=g metres=10 wire=thin phases=ABC fuse=20",
    "pole q from=p metres=10 wire=thick phases=B",
    "house mill pole=q phase=B watts=5750",
  ])
    == [
      "Fuse too small for the evening load: 20 A on g -> p",
      "Phase B draws 25.0 A (5,750 W) through it.",
      "Overloaded span: g -> p (10 m of thin)",
      "Phase B carries 25.0 A (5,750 W) on wire rated 20 A.",
      "The neutral carries 25.0 A on wire rated 20 A.",
      "Busiest onward span: p -> q, with 5,750 W on phase B.",
      "Uneven load at the generator",
      "One phase is 200.0% from the average.",
      "Phase B carries 5,750 W, and phase A carries 0 W.",
    ]
}

test "a neutral that's overloaded alone" {
  expect found([
    "limits imbalance=100",
    "pole p from=g metres=10 wire=thick neutral=thin phases=AB",
    "house mill pole=p phase=A watts=6900",
    "house saw pole=p phase=B watts=6900",
  ])[2..]
    == [
      "Overloaded span: g -> p (10 m of thick, neutral thin)",
      "The neutral carries 30.0 A on wire rated 20 A.",
    ]
}

fn onward_lines(lines: [Str]) -> List<Text> {
  found(lines).filter(line => line.starts_with("Busiest onward span"))
}

// A is the heaviest, but ends at p. B goes on, but isn't overloaded.
test "only an overloaded phase that goes on gets an onward span" {
  expect onward_lines([
    "pole p from=g metres=10 wire=thin phases=ABC",
    "pole q from=p metres=10 wire=thick phases=BC",
    "house school pole=p phase=A watts=9000",
    "house shop pole=q phase=B watts=4600",
    "house dairy pole=q phase=C watts=4601",
  ]) == ["Busiest onward span: p -> q, with 4,601 W on phase C."]
}

test "a neutral that's overloaded alone is followed onward on the heaviest phase" {
  expect onward_lines([
    "pole p from=g metres=10 wire=thick neutral=thin phases=AB",
    "pole q from=p metres=10 wire=thick phases=AB",
    "house mill pole=q phase=A watts=6900",
    "house saw pole=q phase=B watts=6901",
  ]) == ["Busiest onward span: p -> q, with 6,901 W on phase B."]
}

test "dim houses are grouped by their weak span, dimmest first" {
  expect found([
    "pole p from=g metres=400 wire=thin phases=AB fuse=10",
    "pole q from=p metres=100 wire=thin phases=A",
    "pole r from=g metres=500 wire=thin phases=C fuse=10",
    "house Ana pole=p phase=A watts=1150",
    "house Ben pole=q phase=A watts=1150",
    "house Cai pole=p phase=B watts=0",
    "house Dee pole=r phase=C watts=2300",
    "limits imbalance=100",
  ])
    == [
      "1 dim house, losing most in g -> r (500 m of thin)",
      "Dee (pole r, phase C) gets 210.0 V, losing 20.0 V of 20.0 V in that span.",
      "2 dim houses, losing most in g -> p (400 m of thin)",
      "Ben (pole q, phase A) gets 212.0 V, losing 16.0 V of 18.0 V in that span.",
      "Ana (pole p, phase A) gets 214.0 V, losing 16.0 V of 16.0 V in that span.",
      "Uneven phases at 1 pole, parting most in g -> p (400 m of thin)",
      "At p, phase A is 20.0 V below phase B.",
      "That span opens 20.0 V of the gap, carrying 2,300 W on A and 0 W on B.",
    ]
}

// Ana loses 18 V in two equal spans, and Ben 16 V in one.
test "the dimmest house comes first, even if another loses more in one span" {
  expect found([
    "pole r from=g metres=400 wire=thin phases=B fuse=10",
    "pole p from=g metres=225 wire=thin phases=A fuse=10",
    "pole q from=p metres=225 wire=thin phases=A",
    "house Ben pole=r phase=B watts=2300",
    "house Ana pole=q phase=A watts=2300",
    "limits imbalance=100",
  ])
    == [
      "1 dim house, losing most in g -> p (225 m of thin)",
      "Ana (pole q, phase A) gets 212.0 V, losing 9.0 V of 18.0 V in that span.",
      "1 dim house, losing most in g -> r (400 m of thin)",
      "Ben (pole r, phase B) gets 214.0 V, losing 16.0 V of 16.0 V in that span.",
    ]
}

// Each conductor has 0.46 ohms, so 10 A lowers A by 9.2 V and raises B by 2.3 V. That's 5% of 230
// V.
test "two phases may be exactly the gap apart" {
  line = "pole p from=g metres=230 wire=thin phases=AB fuse=20"
  expect found([line, "house Ana pole=p phase=A watts=2300"])[3..] == []
  expect found([line, "house Ana pole=p phase=A watts=2301"])[3]
    == "Uneven phases at 1 pole, parting most in g -> p (230 m of thin)"
}

fn is_beyond_a_short(built: Network) -> Bool {
  Phase.all.any(phase => exceeds(model_generator_amps(built, phase), model_short_amps(built)))
}

test "every problem that a check finds becomes a finding" (
  poles: List<Pole>,
  supply: Supply,
  limits: Limits,
) {
  built = village(poles, supply)
  fuses = fuse_problems(built, limits)
  groups = dim_houses_by_span(built, limits).filter(group => not group.is_empty())
  findings = all_findings(built, limits)
  expect findings.size
    == Int(is_beyond_a_short(built))
      + fuses.unfused.size
      + fuses.blind.size
      + fuses.oversized.size
      + fuses.undersized.size
      + span_overloads(built).count(overload => overload.neutral or overload.phases.size > 0)
      + groups.size
      + uneven_lines(built, limits).size
      + if is_uneven(generator_load(built), limits) { 1 } else { 0 }

  for group in groups {
    span = " in {built.span_name(group[0].route.largest)} ("
    [finding] = findings.filter(
      each => each.heading.contains("dim") and each.heading.contains(span)
    ) else panic("expected one")
    houses = finding.details.filter(detail => not detail.starts_with("Worst stretch for "))
    expect houses.map(detail => Text(detail.cut(' ').0)).sorted()
      == group.map(dim => built.houses[dim.house].name).sorted()
  }
}

test "the first finding blames the generator just if a phase draws more than a dead short" (
  poles: Hamlet,
  supply: Supply,
  limits: Limits,
) {
  built = village(poles, supply)
  is_blamed = all_findings(built, limits).first()?.heading == "Overloaded generator: hydro"
  expect is_blamed == is_beyond_a_short(built)
}

fn with_fuse(built: Network, place: Size, amps: network.Amps) -> Network {
  var fitted = Network.new(built.generator)
  for at, span in built.spans {
    fitted.add_span(if at == place { network.Span { ..span, fuse: amps } } else { span })
  }

  for house in built.houses { fitted.add_house(house) }
  fitted
}

// Does what the finding says, as a technician would, and runs the checks again.
test "fitting the fuse that a finding names brings no surprise" (
  poles: Hamlet,
  supply: Supply,
  limits: Limits,
) {
  built = village(poles, supply)
  before = fuse_problems(built, limits)
  facts = SpanFacts(built)
  for blind in before.blind {
    details = blind_finding(built, limits, facts, blind).details
    advice = details.filter_map(detail => detail.strip_prefix("A fuse of at most ")).first()
    named = network.Tenths.read((advice else "0").cut(' ').0) else panic("expected a number")

    // Anything larger would still miss the fault.
    larger = with_fuse(built, blind.first, network.Amps(named + 0.1))
    expect span_protection(larger, limits)[blind.farthest]?.misses_fault == true
    if advice is none { continue }

    amps = network.Amps.of(named) else panic("a fuse of {named} A can't be listed")
    fitted = with_fuse(built, blind.first, amps)
    expect span_protection(fitted, limits)[blind.farthest]?.misses_fault == false

    // Whatever is wrong with the new fuse, the first report had warned of it.
    after = fuse_problems(fitted, limits)
    expect after.undersized.any(small => small.fuse.span == blind.first)
      == details.any(detail => detail.contains("would blow"))
    expect after.oversized.all(large => large.fuse.span != blind.first)
      or before.oversized.any(large => large.fuse == blind.fuse)
  }
}
