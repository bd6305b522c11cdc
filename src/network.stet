// The village's wiring: one generator, a tree of spans, and the houses on their poles.

// These ranges are far beyond any village. They keep the arithmetic exact.
pub type Watts = Int where 0 <= it <= 10_000_000
pub type Volts = Int where 1 <= it <= 100_000
pub type Tenths = Decimal(1)
pub type Hundredths = Decimal(2)
pub type TenThousandths = Decimal(4)
pub type Amps = Tenths where 0.1 <= it <= 100_000
pub type Metres = Hundredths where 0.01 <= it <= 100_000
pub type Ohms = TenThousandths where 0.0001 <= it <= 1000

pub table Phase | letter: Str {
  a             | "A"
  b             | "B"
  c             | "C"
}

// `ohms` is the generator's own impedance during a fault.
pub data Generator { name: Text, volts: Volts, ohms: Ohms }

// A kind of conductor, and the current that it can carry all evening.
pub data Wire { name: Text, ohms_per_km: Ohms, amps: Amps }

// The length of line that feeds one pole.
pub data Span {
  pole: Text,
  upstream: Size?,  // The span that feeds this one, or none if it starts at the generator.
  metres: Metres,
  wire: Wire,
  neutral: Wire,
  phases: List<Phase>,
  fuse: Amps?,  // The rating of the fuse on each phase, at the end nearer the generator.
}

// The phases that a house is wired to.
pub type Hookup = one(Phase) | all_three

pub fn Hookup.has(self, phase: Phase) -> Bool {
  claim result == (self == :one(phase) or self == :all_three)

  match self {
    :one(own) => own == phase
    :all_three => true
  }
}

// A house is connected to the pole at the far end of `span`. A fixed one has to keep its phase.
pub data House { name: Text, span: Size, hookup: Hookup, watts: Watts, is_fixed: Bool = false }

// Loads are whole watts, so any that are left over from three equal shares go to A and then to B.
pub fn House.watts_on(self, phase: Phase) -> Watts {
  claim if not @hookup.has(phase) { result == 0 }

  match @hookup {
    :one(own) => if own == phase { @watts } else { 0 }
    :all_three => @watts / 3 + Int(Int(phase) < @watts % 3)
  }
}

// No watt is lost or counted twice, and three shares are as even as whole watts can be.
pub proof fn shares_are_fair(house: House) {
  spec a = house.watts_on(:a)
  spec b = house.watts_on(:b)
  spec c = house.watts_on(:c)
  claim a + b + c == house.watts
  claim if house.hookup is :all_three { c <= b <= a <= c + 1 }
}

pub data MissingPhase { phase: Phase }

pub type Network {
  pub readonly generator: Generator,
  pub readonly spans: List<Span>,
  pub readonly houses: List<House>,
}
  claim is_outward(@spans)
  claim gains_no_phase(@spans)
  claim every house in @houses {
    house.span < @spans.size and can_supply(@spans[house.span], house.hookup)
  }

spec fn can_supply(span: Span, hookup: Hookup) -> Bool {
  every phase: Phase {
    if hookup.has(phase) { span.phases.has(phase) }
  }
}

// Each span comes after the one that feeds it, so there are no loops.
pub spec fn is_outward(spans: [Span]) -> Bool {
  every at in 0..spans.size {
    if spans[at].upstream is some(upstream) { upstream < at }
  }
}

spec fn gains_no_phase(spans: [Span]) -> Bool {
  every at in 0..spans.size {
    if spans[at].upstream is some(upstream) and upstream < at {
      every phase in spans[at].phases { spans[upstream].phases.has(phase) }
    }
  }
}

// Whether power on its way from the generator to the end of span `end` runs through `span`.
pub spec fn feeds(spans: [Span], span: Int, end: Int) -> Bool {
  decreases end
  claim if result { 0 <= span <= end < spans.size }

  if not 0 <= end < spans.size { return false }
  if span == end { return true }
  spans[end].upstream is some(upstream) and upstream < end and feeds(spans, span, upstream)
}

pub proof fn feeding_carries_on(spans: [Span], span: Int, middle: Int, end: Int) {
  require feeds(spans, span, middle), feeds(spans, middle, end)
  claim feeds(spans, span, end)
  decreases end

  if middle != end and spans[end].upstream is some(upstream) {
    feeding_carries_on(spans, span, middle, upstream)
  }
}

// Each of a house's phases is on every span between it and the generator.
pub proof fn supply_is_unbroken(network: Network, house: House, span: Int, phase: Phase) {
  require network.houses.has(house), house.hookup.has(phase), 0 <= span < network.spans.size
  require feeds(network.spans, span, house.span)
  claim network.spans[span].phases.has(phase)

  phase_comes_from_upstream(network.spans, span, house.span, phase)
}

pub proof fn phase_comes_from_upstream(spans: [Span], span: Int, end: Int, phase: Phase) {
  require gains_no_phase(spans), 0 <= span < spans.size, 0 <= end < spans.size
  require feeds(spans, span, end), spans[end].phases.has(phase)
  claim spans[span].phases.has(phase)
  decreases end

  if span != end and spans[end].upstream is some(upstream) {
    phase_comes_from_upstream(spans, span, upstream, phase)
  }
}

pub fn Network.new(take generator: Generator) -> Network {
  Network { generator, spans: [], houses: [] }
}

// Fails if the span has a phase that the one feeding it lacks. The generator has all three.
pub fn Network.add_span(edit self, take span: Span) {
  require if span.upstream is some(upstream) { upstream < @spans.size }
  claim fails
    == (span.upstream is some(upstream)
      and span.phases.any(phase => not (old @spans)[upstream].phases.has(phase)))
  claim @spans == if succeeds { old @spans + [span] } else { old @spans }

  if span.upstream is some(upstream) {
    for phase in span.phases {
      if not @spans[upstream].phases.has(phase) { fail MissingPhase { phase } }
    }
  }

  @spans.push(span)
}

// Fails if one of the house's phases doesn't reach its pole.
pub fn Network.add_house(edit self, take house: House) {
  require house.span < @spans.size
  claim succeeds == can_supply(@spans[house.span], house.hookup)
  claim @houses == if succeeds { old @houses + [house] } else { old @houses }

  for phase in Phase.all {
    if house.hookup.has(phase) and not @spans[house.span].phases.has(phase) {
      fail MissingPhase { phase }
    }
  }

  @houses.push(house)
}

// The phases at the end of `span`, or at the generator if that's none.
pub fn Network.phases_at(self, span: Size?) -> List<Phase> {
  if span is some(at) { @spans[at].phases } else { [:a, :b, :c] }
}

// For each span, whether it's `first` or gets its power through it.
pub fn Network.spans_beyond(self, first: Size) -> List<Bool> {
  claim result.size == @spans.size
  claim every span in 0..result.size { result[span] == feeds(@spans, first, span) }

  var is_beyond = List<Bool>()
  for at, span in @spans {
    is_beyond.push(at == first or (span.upstream is some(upstream) and is_beyond[upstream]))
  }

  is_beyond
}

// Whether a span is as it was, apart from its phases.
pub spec fn is_same_line(before: Span, after: Span) -> Bool {
  after == Span { ..before, phases: after.phases } and after.phases.size == before.phases.size
}

// Whether two networks differ only in their phases.
pub spec fn is_same_village(before: Network, after: Network) -> Bool {
  after.generator == before.generator
    and after.houses.size == before.houses.size
    and after.spans.size == before.spans.size
    and (every at, house in before.houses {
      after.houses[at] == House { ..house, hookup: after.houses[at].hookup }
    })
    and every at, span in before.spans { is_same_line(span, after.spans[at]) }
}

// Whether `after` is `before` with the chosen houses and spans on phase `to`, and no other change.
pub spec fn is_rephased(
  before: Network,
  after: Network,
  to: Phase,
  is_house_moved: fn(Int) -> Bool,
  is_span_moved: fn(Int) -> Bool,
) -> Bool {
  after.generator == before.generator
    and after.houses.size == before.houses.size
    and after.spans.size == before.spans.size
    and (every at, house in before.houses {
      after.houses[at]
        == House { ..house, hookup: if is_house_moved(at) { :one(to) } else { house.hookup } }
    })
    and every at, span in before.spans {
      is_span_rephased(span, after.spans[at], to, is_span_moved(at))
    }
}

pub spec fn is_span_rephased(before: Span, after: Span, to: Phase, is_moved: Bool) -> Bool {
  is_same_line(before, after)
    and if is_moved {
      every phase in after.phases { phase == to }
    } else {
      after.phases == before.phases
    }
}

pub fn Network.move_house(edit self, house: Size, to: Phase) {
  proved require house < @houses.size, @spans[@houses[house].span].phases.has(to)
  claim is_rephased(old self, self, to, at => at == house, _ => false)

  @houses[house].hookup = :one(to)
}

pub spec fn is_on_branch(network: Network, first: Int, house: Int) -> Bool {
  0 <= house < network.houses.size and feeds(network.spans, first, network.houses[house].span)
}

// Moves a one-phase span, with all the spans and houses beyond it.
pub fn Network.move_branch(edit self, first: Size, to: Phase) {
  proved require first < @spans.size, @spans[first].phases.size == 1
  proved require @phases_at(@spans[first].upstream).has(to)
  claim is_rephased(
    old self,
    self,
    to,
    at => is_on_branch(old self, first, at),
    at => feeds(old @spans, first, at),
  )

  is_beyond = @spans_beyond(first)
  for at, edit span in @spans {
    if is_beyond[at] { span.phases.fill(to) }
  }

  for edit house in @houses {
    if is_beyond[house.span] { house.hookup = :one(to) }
  }
}

// Names a span by its two ends, as in "p1 -> p2".
pub fn Network.span_name(self, span: Size) -> Text { @stretch_name(span, span) }

// Names a run of spans by where the first starts and the last ends.
pub fn Network.stretch_name(self, first: Size, last: Size) -> Text {
  start = if @spans[first].upstream is some(upstream) {
    @spans[upstream].pole
  } else {
    @generator.name
  }

  "{start} -> {@spans[last].pole}"
}
