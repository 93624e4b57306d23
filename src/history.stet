// The steps that moderators have taken about one member, as they're saved.
import ../share/measures { Span }
import ./required_text { StepNote }

pub data Measure =
  | suspension(ends_at: Moment)
  | lifting
  | sweep(span: Span, post_count: Int)
  | restoring(sweep_number: Int, post_count: Int)

pub data Step { moderator_id: Text, measure: Measure, note: StepNote, taken_at: Moment }

// The list only grows, so a step's position in it is its number.
pub data History { steps: List<Step> = [] }

// All that a member is told of their suspension.
pub data Suspension { note: Text, ends_at: Moment }

// The latest suspension replaces any before it, and is in force until it ends or is lifted.
pub fn History.suspension_at(self, now: Moment) -> Suspension? {
  claim every i, step in @steps {
    if step.measure is :suspension(ends_at) and not @is_overtaken(i) {
      result == if now < ends_at { some(Suspension { note: step.note, ends_at }) } else { none }
    }
  }

  // Nothing else suspends anyone.
  claim if result is not none {
    any i, step in @steps { step.measure is :suspension(_) and not @is_overtaken(i) }
  }

  last = try @steps.last_where(step => step.measure is :suspension(_) | :lifting)
  :suspension(ends_at) = last.measure else return none
  if now < ends_at { Suspension { note: last.note, ends_at } } else { none }
}

spec fn History.is_overtaken(self, number: Int) -> Bool {
  any i, later in @steps { i > number and later.measure is :suspension(_) | :lifting }
}
