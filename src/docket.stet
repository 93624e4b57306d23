// A post together with its cases. Whether it's hidden, removed or cleared isn't saved, but follows
// from those and from whether it's swept, so a reversal has nothing to undo.
import ../share/terms { Standing }
import ./case { Case }
import ./post { Post, Wording }

pub data Docket { id: Int, post: Post, cases: List<Case>, is_swept: Bool }

pub fn Docket.standing(self) -> Standing {
  // One member's flag never hides a post alone.
  claim if result is :hidden {
    any case in @cases {
      case.rulings.is_empty()
        and case.flags.size >= 2
        and case.flags[0].flagger_id != case.flags[1].flagger_id
    }
  }

  // Cleared text isn't hidden.
  claim every case in @cases {
    every flag in case.flags {
      if case.outcome_on(flag.wording) is :rejected and flag.wording == @post.wording {
        result is not :hidden
      }
    }
  }

  // Otherwise, enough weight keeps a post from view until it's reviewed or repaired.
  claim every case in @cases {
    if case.rulings.is_empty()
        and case.flags.sum(flag => flag.record.weight()) >= 150
        and @post.repaired_case != case.number {
      result is not :visible or @is_cleared()
    }
  }

  // Nothing less hides it.
  claim if result is :hidden {
    any case in @cases {
      case.rulings.is_empty()
        and case.flags.sum(flag => flag.record.weight()) >= 150
        and @post.repaired_case != case.number
    }
  }

  claim (result is :deleted) == @post.is_deleted

  // A post is removed just while it's swept, or a ruling to remove it stands.
  claim (result is :removed)
    == (not @post.is_deleted
      and (@is_swept or any case in @cases { case.rulings.last()?.verdict == :remove }))

  if @post.is_deleted { return :deleted }
  if @removal_stands() { return :removed }
  if @cases.any(case => @is_held_by(case)) and not @is_cleared() { return :hidden }
  :visible
}

// `standing` can't tell this of a deleted post, which shows as deleted whatever has been ruled.
pub fn Docket.removal_stands(self) -> Bool {
  @is_swept or @cases.any(case => case.verdict() == :remove)
}

pub fn Docket.is_sweepable(self) -> Bool { @standing() is :visible | :hidden and not @is_cleared() }

pub fn Docket.is_cleared(self) -> Bool {
  claim result == any case in @cases {
    any flag in case.flags {
      case.outcome_on(flag.wording) is :rejected and flag.wording == @post.wording
    }
  }

  @cases.any(case => case.clears(@post.wording))
}

// Upheld flags bar a text however it's spaced, but a rejection only clears the exact text.
pub fn Docket.bars(self, wording: Wording) -> Bool {
  // rules/posts.stet says what has to be barred, and this says that nothing else is.
  claim if result {
    (any case in @cases {
      any flag in case.flags {
        case.outcome_on(flag.wording) is :upheld and flag.wording.has_same_words(wording)
      }
    }) and not Docket { ..self, post: Post { ..@post, wording } }.is_cleared()
  }

  @cases.any(case => case.upholds_flag_on(wording)) and not @cases.any(case => case.clears(wording))
}

// This is for a quote, which has no title.
pub fn Docket.clears_body(self, body: Str) -> Bool { @cases.any(case => case.clears_body(body)) }

// Whether its repair is waiting, or a ruling upholds a flag on it. A flag that has had no effect,
// or that only a sweep upholds, doesn't count, since that would tell the author of it.
pub fn Docket.is_under_suspicion(self) -> Bool {
  @repair() is :unreviewed or @cases.any(case => case.has_upheld_flag())
}

fn Docket.is_held_by(self, case: Case) -> Bool { @takes_flags(case) and case.is_heavy() }

fn Docket.takes_flags(self, case: Case) -> Bool {
  case.is_waiting() and @post.repaired_case != case.number
}

// The case that the next flag would join, or none if it would open a new one.
pub fn Docket.open_case(self) -> read Case? { @cases.last_where(case => @takes_flags(case)) }

pub fn Docket.has_open_flag_by(self, member_id: Str) -> Bool {
  claim result == any case in @cases {
    case.rulings.is_empty() and @post.repaired_case != case.number and case.has_flag_by(member_id)
  }

  @cases.any(case => @takes_flags(case) and case.has_flag_by(member_id))
}

// What has become of a post's one repair.
pub type Repair = unused | unreviewed | reviewed

pub fn Docket.repair(self) -> Repair {
  number = @post.repaired_case else return :unused
  if @cases.any(case => case.number == number and case.is_waiting()) {
    :unreviewed
  } else {
    :reviewed
  }
}

// Flags that have had no effect yet aren't the author's concern, and nor are those that a sweep has
// settled.
pub fn Docket.concerns_author(self, case: Case) -> Bool {
  if @post.is_deleted or (@is_swept and case.is_waiting()) { return false }
  not @takes_flags(case) or (@standing() is :hidden and case.is_heavy())
}

// How many times the post has been hidden or ruled on.
pub fn Docket.news_count(self) -> Int {
  claim result == news_in(@cases)

  @cases.count(case => case.is_heavy()) + @cases.sum(case => case.rulings.size)
}

pub spec fn news_in(cases: [Case]) -> Int {
  cases.count(case => case.flags.sum(flag => flag.record.weight()) >= 150)
    + cases.sum(case => case.rulings.size)
}
