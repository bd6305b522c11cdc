// Runs every check, and lists what's wrong in the report's order. Each problem becomes one finding.
import ./balance { UnevenLine, is_uneven, uneven_lines }
import ./dim { DimHouse, dim_houses_by_span }
import ./fuses { BlindFuse, FuseProblems, OversizedFuse, UndersizedFuse, fuse_problems }
import ./limits { Limits }
import ./loads { Load, generator_load }
import ./network { Network }
import ./overloads { Overload, span_overloads }

pub type Problem =
  | unfused(span: Size)
  | blind(BlindFuse)
  | oversized(OversizedFuse)
  | undersized(UndersizedFuse)
  | overloaded(span: Size, Overload)
  | dim(List<DimHouse>)  // The houses that lose most in one span.
  | uneven_load(Load)
  | uneven_line(UnevenLine)

// What could start a fire comes first.
pub fn all_problems(network: Network, limits: Limits) -> List<Problem> {
  FuseProblems { unfused, blind, oversized, undersized } = fuse_problems(network, limits)
  var found = unfused.map(span => Problem.unfused(span))
  found += blind.map(fuse => Problem.blind(fuse))
  found += oversized.map(fuse => Problem.oversized(fuse))
  found += undersized.map(fuse => Problem.undersized(fuse))
  found += overloaded_spans(network)
  found += dim_groups(network, limits).map(group => Problem.dim(group))
  load = generator_load(network)
  if is_uneven(load, limits) { found.push(:uneven_load(load)) }
  found + uneven_lines(network, limits).map(line => Problem.uneven_line(line))
}

fn overloaded_spans(network: Network) -> List<Problem> {
  var found = List<Problem>()
  for at, overload in span_overloads(network) {
    if not overload.phases.is_empty() or overload.neutral { found.push(:overloaded(at, overload)) }
  }

  found
}

// The dimmest house comes first in each group, and its group comes first among them.
fn dim_groups(network: Network, limits: Limits) -> List<List<DimHouse>> {
  dim_houses_by_span(network, limits)
    .filter(group => not group.is_empty())
    .map(group => group.sorted_by(dim => -dim.route.total))
    .sorted_by(group => -group[0].route.total)
}
