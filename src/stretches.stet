// Finds the stretch where a phase loses most on the way to each pole.
//
// A stretch is a run of spans with the same wires, taken as far as it goes on that way. So a thin
// line counts as a whole, however many poles it has.
import ./estimates { drops_in, span_drops }
import ./network { Hundredths, Network, Phase, Span, feeds }

// `first` and `last` are its spans nearest to the generator and furthest from it.
pub data Stretch { first: Size, last: Size, metres: Hundredths, loss: i128 }

// Whether a span has the same wire and neutral as the one that feeds it.
spec fn carries_on(spans: [Span], at: Int) -> Bool {
  0 <= at < spans.size
    and spans[at].upstream is some(upstream)
    and upstream < at
    and spans[upstream].wire.name == spans[at].wire.name
    and spans[upstream].neutral.name == spans[at].neutral.name
}

// The first span, the hundredths of a metre and the loss of the run that leads up to `last`.
spec fn run_to(spans: [Span], drops: [Int], last: Int) -> (Int, Int, Int) {
  decreases last

  if not (0 <= last < spans.size and last < drops.size) { return (last, 0, 0) }
  (first, length, loss) = if carries_on(spans, last) and spans[last].upstream is some(upstream) {
    run_to(spans, drops, upstream)
  } else {
    (last, 0, 0)
  }

  (first, length + spans[last].metres.units, loss + drops[last])
}

spec fn is_run(spans: [Span], drops: [Int], stretch: Stretch) -> Bool {
  (first, length, loss) = run_to(spans, drops, stretch.last)
  stretch.first == first and stretch.metres.units == length and stretch.loss == loss
}

// Whether `last` is on the way to `end`, and the next span on that way doesn't carry on from it.
spec fn ends_a_stretch(spans: [Span], last: Int, end: Int) -> Bool {
  decreases end
  claim if result { feeds(spans, last, end) }

  if not 0 <= end < spans.size { return false }
  if last == end { return true }
  spans[end].upstream is some(upstream)
    and upstream < end
    and ends_a_stretch(spans, last, upstream)
    and not (last == upstream and carries_on(spans, end))
}

// Of two stretches that lose the same, the one nearer the generator is the worst.
spec fn is_worst(spans: [Span], drops: [Int], stretch: Stretch, end: Int) -> Bool {
  is_run(spans, drops, stretch)
    and ends_a_stretch(spans, stretch.last, end)
    and every last in 0..spans.size {
      if ends_a_stretch(spans, last, end) {
        loss = run_to(spans, drops, last).2
        loss < stretch.loss or (loss == stretch.loss and stretch.last <= last)
      }
    }
}

// Returns the worst stretch for `phase` on the way to the end of each span.
pub fn worst_stretches(network: Network, phase: Phase) -> List<Stretch> {
  claim result.size == network.spans.size
  claim every end, stretch in result {
    is_worst(network.spans, drops_in(network, phase), stretch, end)
  }

  spans = network.spans
  drops = span_drops(network, phase)
  runs = runs_to_each_pole(network, drops)
  var worst = List<Stretch>()
  for at, run in runs {
    // A run can gain voltage further on, so only the stretches before this one are settled.
    proof earlier_stretches_end_before(spans, drops, at)
    if spans[run.first].upstream is some(before) and worst[before].loss >= run.loss {
      worst.push(worst[before])
    } else {
      worst.push(run)
    }
  }

  worst
}

// For each span, the stretch that ends with it if the way goes no further.
fn runs_to_each_pole(network: Network, drops: [i128]) -> List<Stretch> {
  require drops.size == network.spans.size
  claim result.size == network.spans.size
  claim every at, run in result { run.last == at and is_run(network.spans, drops, run) }

  var runs = List<Stretch>()
  for at, span in network.spans {
    var run = Stretch { first: at, last: at, metres: span.metres, loss: drops[at] }
    if span.upstream is some(upstream) and has_same_wires(network.spans[upstream], span) {
      run.first = runs[upstream].first
      run.metres += runs[upstream].metres
      run.loss += runs[upstream].loss
    }

    runs.push(run)
  }

  runs
}

fn has_same_wires(one: Span, other: Span) -> Bool {
  one.wire.name == other.wire.name and one.neutral.name == other.neutral.name
}

// The stretches on the way to `end` are its own, and those on the way to where that one starts.
proof fn earlier_stretches_end_before(spans: [Span], drops: [Int], end: Int) {
  require network.is_outward(spans), 0 <= end < spans.size, drops.size == spans.size

  spec first = run_to(spans, drops, end).0
  claim 0 <= first <= end
  claim every last in 0..spans.size {
    ends_a_stretch(spans, last, end)
      == (last == end
        or (spans[first].upstream is some(before) and ends_a_stretch(spans, last, before)))
  }

  decreases end

  if carries_on(spans, end) and spans[end].upstream is some(upstream) {
    earlier_stretches_end_before(spans, drops, upstream)
  }
}
