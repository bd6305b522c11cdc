// Why what holds of each kind of problem holds of the whole list.
part of problems

proof fn a_real_problem_is_unsound(network: Network, limits: Limits, problem: Problem) {
  require is_real(network, limits, problem)
  claim not is_sound(network, limits)
}

proof fn only_groups_name_houses(before: [Problem], dim: [Problem], after: [Problem]) {
  require every problem in before { problem is not :dim(_) }
  require every problem in after { problem is not :dim(_) }
  claim every house: Int {
    times_named(before + dim + after, house) == times_named(dim, house)
  }

  claim every span: Int {
    groups_blaming(before + dim + after, span) == groups_blaming(dim, span)
  }
}
