// A proof that a post gives no flagger away. None of this runs.
import ./case { Case }
import ./docket { Docket }
import ./permissions { PostAction, refusal }
import ./post { Wording }
import ./shown_post { ShownPost, notice_of }

// Nothing that a reader is shown of a post depends on which other members flagged it, on what they
// wrote in their notes, or on when they did so.
pub proof fn flaggers_stay_anonymous(one: Docket, other: Docket, author: Str, reader_id: Str) {
  require one.id == other.id and one.post == other.post and one.cases.size == other.cases.size
  require every i in 0..one.cases.size {
    differ_only_in_flaggers(one.cases[i], other.cases[i], reader_id)
  }

  claim ShownPost(one, author, reader_id) == ShownPost(other, author, reader_id)

  prove every i in 0..one.cases.size {
    look_alike(one.cases[i], other.cases[i], reader_id, one.post.wording)
  } by {
    cases_look_alike(one.cases[i], other.cases[i], reader_id, one.post.wording)
  }

  prove one.is_cleared() == other.is_cleared()
  prove one.standing() == other.standing()
  prove one.repair() == other.repair()
  prove one.has_open_flag_by(reader_id) == other.has_open_flag_by(reader_id)
  prove every action: PostAction {
    refusal(one, reader_id, action) == refusal(other, reader_id, action)
  }

  prove ShownPost(one, author, reader_id).actions == ShownPost(other, author, reader_id).actions
  prove every i in 0..one.cases.size {
    notice_of(one, one.cases[i]) == notice_of(other, other.cases[i])
  }

  notices_agree(one, other, one.cases.size)
  prove ShownPost(one, author, reader_id).notices == ShownPost(other, author, reader_id).notices
}

proof fn notices_agree(one: Docket, other: Docket, count: Int) {
  require 0 <= count <= one.cases.size and count <= other.cases.size
  require every i in 0..count {
    notice_of(one, one.cases[i]) == notice_of(other, other.cases[i])
  }

  claim one.cases[..count].filter_map(case => notice_of(one, case))
    == other.cases[..count].filter_map(case => notice_of(other, case))

  if count > 0 { notices_agree(one, other, count - 1) }
}

proof fn cases_look_alike(one: Case, other: Case, reader_id: Str, wording: Wording) {
  require differ_only_in_flaggers(one, other, reader_id)
  claim look_alike(one, other, reader_id, wording)

  prove one.weight() == other.weight()
  prove one.reasons() == other.reasons()
}

spec fn look_alike(one: Case, other: Case, reader_id: Str, wording: Wording) -> Bool {
  one.is_heavy() == other.is_heavy()
    and one.reasons() == other.reasons()
    and one.clears(wording) == other.clears(wording)
    and one.has_flag_by(reader_id) == other.has_flag_by(reader_id)
}

spec fn differ_only_in_flaggers(one: Case, other: Case, reader_id: Str) -> Bool {
  one.number == other.number
    and one.rulings == other.rulings
    and one.flags.size == other.flags.size
    and every i in 0..one.flags.size {
      one.flags[i].reason == other.flags[i].reason
        and one.flags[i].wording == other.flags[i].wording
        and one.flags[i].record == other.flags[i].record
        and (one.flags[i].flagger_id == reader_id) == (other.flags[i].flagger_id == reader_id)
    }
}
