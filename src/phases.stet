// Keeps a value for each of the three phases.
import ./network { Phase }

pub data PerPhase<T> { a: T, b: T, c: T }

pub fn PerPhase.new<T>(value_on: fn(Phase) -> T) -> PerPhase<T> {
  PerPhase { a: value_on(:a), b: value_on(:b), c: value_on(:c) }
}

pub fn PerPhase.on<T>(self, phase: Phase) -> read T {
  match phase {
    :a => @a
    :b => @b
    :c => @c
  }
}

// A tie goes to the earlier phase.
pub fn PerPhase.largest_phase<T: Ordered>(self) -> Phase {
  claim every phase: Phase { @on(phase) <= @on(result) }

  if @a >= @b and @a >= @c { :a } else if @b >= @c { :b } else { :c }
}

// A tie goes to the earlier phase.
pub fn PerPhase.smallest_phase<T: Ordered>(self) -> Phase {
  claim every phase: Phase { @on(phase) >= @on(result) }

  if @a <= @b and @a <= @c { :a } else if @b <= @c { :b } else { :c }
}
