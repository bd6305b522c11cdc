import ./electrical_model {
  exceeds, first_largest, model_amps, model_fault_amps, model_loop_ohms, model_rating, route,
}
import ./villages { Pole, Resident, Supply, plain_pole, village }

const fused = Pole { ..plain_pole(0, []), wire: :thick, neutral: :thick, fuse: :matched }
const long = Pole { ..fused, length: :long, fuse: none }

test "a short line with a matching fuse has no problems" {
  expect fuse_problems(village([fused]), Limits {}) == FuseProblems {}
}

// The loop has 0.6, 1.4, 2.2 and 3 ohms at the four poles, and the fuse needs 1.92 or less.
test "a blind fuse is reported once, with where it stops noticing" {
  [blind] =
    fuse_problems(village([fused, long, long, long]), Limits {}).blind else panic("expected one")
  expect (blind.fuse.span, blind.spans, blind.first, blind.farthest, blind.route.largest)
    == (0, 2, 2, 3, 1)
}

test "a smaller fuse further out cures it" {
  line = village([fused, long, Pole { ..long, fuse: :small }, long])
  expect fuse_problems(line, Limits {}) == FuseProblems {}
}

test "a fuse may carry exactly its rating" {
  cooker = Resident { phase: :b, demand: :cooker }
  at_rating = Pole { ..fused, fuse: :small, residents: [cooker] }
  expect fuse_problems(village([at_rating]), Limits {}).undersized == []
  expect fuse_problems(village([at_rating, plain_pole(0, [cooker])]), Limits {}).undersized
    == [UndersizedFuse { fuse: Fuse { span: 0, amps: 10 }, phase: :b, watts: 4600 }]
}

fn model_fuse(built: Network, end: Size) -> Size? {
  route(built, end).last_where(span => built.spans[span].fuse is not none)
}

test "fuse problems match a model" (poles: List<Pole>, supply: Supply, limits: Limits) {
  built = village(poles, supply)
  spans = List.filled_by(built.spans.size, at => Size(at))
  var blind = List<(Size, Size, Size, Size)>()
  var oversized = List<(Size, Size)>()
  var undersized = List<Size>()
  for fuse in spans {
    amps = F64(built.spans[fuse].fuse else continue)
    guarded = spans.filter(span => model_fuse(built, span) == fuse)
    needed = F64(limits.fault) * amps
    missed = guarded.filter(span => exceeds(needed, model_fault_amps(built, span)))
    if first_largest(missed, span => model_loop_ohms(built, span)) is some(farthest) {
      first =
        route(built, farthest).first_where(span => missed.has(span)) else panic("it has farthest")
      blind.push((fuse, missed.size, first, farthest))
    }

    if guarded.min_by(span => model_rating(built, span)) is some(thinnest)
        and model_rating(built, thinnest) < amps {
      oversized.push((fuse, thinnest))
    }

    if Phase.all.any(phase => exceeds(model_amps(built, fuse, phase), amps)) {
      undersized.push(fuse)
    }
  }

  found = fuse_problems(built, limits)
  expect found.blind.map(each => (each.fuse.span, each.spans, each.first, each.farthest)) == blind
  expect found.oversized.map(each => (each.fuse.span, each.thinnest)) == oversized
  expect found.undersized.map(each => each.fuse.span) == undersized
  unfused = spans.filter(span => model_fuse(built, span) is none)
  expect Set.of(found.unfused) == Set.of(unfused.map(span => route(built, span)[0]))
}
