// How much a flag weighs, and how much it takes to hide a post.

pub const hiding_weight = 150

const rough_step = 50

// A member's record only changes with rulings, so this limits the harm they can do before the
// first.
pub const max_waiting_flags = 20

// How many of a member's flags have been upheld and rejected.
pub data Record { upheld: Size = 0, rejected: Size = 0 }

// This is the percentage of their flags that were upheld, counting one imaginary flag each way.
// Those start a newcomer in the middle, and keep a single ruling from settling everything.
pub fn Record.weight(self) -> Int {
  claim 0 <= result < 100
  claim if @upheld == @rejected { result == 50 }

  // It's rounded down.
  spec flag_count = @upheld + @rejected + 2
  claim result * flag_count <= 100 * (@upheld + 1) < (result + 1) * flag_count

  100 * (@upheld + 1) / (@upheld + @rejected + 2)
}

// All that a moderator gets of a case's weight. An exact one would show a lone flagger's record,
// which could then be followed from case to case.
pub type RoughWeight = Int where it % rough_step == 0

pub fn rounded_down(weight: Int) -> RoughWeight { weight / rough_step * rough_step }

pub fn rough_label(weight: RoughWeight) -> Text {
  if weight == 0 { "under {rough_step}" } else { "{weight}+" }
}

pub proof fn being_right_never_costs_weight(record: Record, better: Record) {
  claim if better.upheld >= record.upheld and better.rejected <= record.rejected {
    better.weight() >= record.weight()
  }
}
