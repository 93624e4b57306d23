// Proofs that a post and its cases give no flagger away. None of this runs.
import ../share/terms { Reason }
import ./case { Case, Flag, Ruling }
import ./docket { Docket, news_in }
import ./permissions { PostAction, is_blameless, may_review_quote, refusal, stands_cleared }
import ./post { Wording }
import ./shown_post { ShownPost, notice_of }

// All that a member can learn of a case. The two may have any flaggers but the reader, and any
// number of them, with any records, notes and times.
pub spec fn look_alike(one: Case, other: Case, reader_id: Str) -> Bool {
  one.number == other.number
    and are_ruled_alike(one, other)
    and weighs_enough(one) == weighs_enough(other)
    and (every reason: Reason { has_reason(one, reason) == has_reason(other, reason) })
    and (every wording: Wording { one.has_flag_on(wording) == other.has_flag_on(wording) })
    and one.has_flag_by(reader_id) == other.has_flag_by(reader_id)
}

// A kept edit lists the texts whose flags it rejected in the order of those flags, which may
// differ.
spec fn are_ruled_alike(one: Case, other: Case) -> Bool {
  one.rulings.size == other.rulings.size
    and (every i in 0..one.rulings.size {
      other.rulings[i] == Ruling { ..one.rulings[i], kept_texts: other.rulings[i].kept_texts }
    })
    and every wording: Wording { one.outcome_on(wording) == other.outcome_on(wording) }
}

spec fn weighs_enough(case: Case) -> Bool { case.flags.sum(flag => flag.record.weight()) >= 150 }

spec fn has_reason(case: Case, reason: Reason) -> Bool {
  any flag in case.flags { flag.reason == reason }
}

pub spec fn all_look_alike(cases: [Case], others: [Case], reader_id: Str) -> Bool {
  cases.size == others.size
    and every i in 0..cases.size { look_alike(cases[i], others[i], reader_id) }
}

// That's all that goes into what they're shown of a post, or why they're refused.
pub proof fn flaggers_stay_anonymous(one: Docket, other: Docket, author: Str, reader_id: Str) {
  require one.id == other.id and one.post == other.post and one.is_swept == other.is_swept
  require all_look_alike(one.cases, other.cases, reader_id)

  claim ShownPost(one, author, reader_id) == ShownPost(other, author, reader_id)
  claim every action: PostAction {
    refusal(one, reader_id, action) == refusal(other, reader_id, action)
  }

  claim one.standing() == other.standing()

  prove every i in 0..one.cases.size {
    act_alike(one.cases[i], other.cases[i], one.post.wording)
  } by {
    cases_act_alike(one.cases[i], other.cases[i], reader_id, one.post.wording)
  }

  prove one.is_cleared() == other.is_cleared()
  prove one.standing() == other.standing()
  prove one.repair() == other.repair()
  prove one.has_open_flag_by(reader_id) == other.has_open_flag_by(reader_id)
  prove every action: PostAction {
    refusal(one, reader_id, action) == refusal(other, reader_id, action)
  }

  prove ShownPost(one, author, reader_id).actions == ShownPost(other, author, reader_id).actions
  prove every i in 0..one.cases.size {
    notice_of(one, one.cases[i]) == notice_of(other, other.cases[i])
  }

  notices_agree(one, other, one.cases.size)
  prove ShownPost(one, author, reader_id).notices == ShownPost(other, author, reader_id).notices
}

// Nor can an author learn more from a post's news, or by trying to put texts back.
pub proof fn news_agrees(cases: [Case], others: [Case], author_id: Str) {
  require all_look_alike(cases, others, author_id)
  claim news_in(cases) == news_in(others)
}

pub proof fn barred_texts_agree(one: Docket, other: Docket, author_id: Str, wording: Wording) {
  require all_look_alike(one.cases, other.cases, author_id)
  claim one.bars(wording) == other.bars(wording)

  prove every i in 0..one.cases.size { act_alike(one.cases[i], other.cases[i], wording) } by {
    cases_act_alike(one.cases[i], other.cases[i], author_id, wording)
  }
}

// Nor can anyone learn more from which quotes they may read. These are all that those go by.
pub proof fn quotes_agree(one: Docket, other: Docket, reader_id: Str, body: Str) {
  require one.id == other.id and one.post == other.post and one.is_swept == other.is_swept
  require all_look_alike(one.cases, other.cases, reader_id)
  claim stands_cleared(one, body) == stands_cleared(other, body)
  claim is_blameless(one) == is_blameless(other)
  claim every case: Case {
    may_review_quote(one, case, body, reader_id) == may_review_quote(other, case, body, reader_id)
  }

  claim one.standing() == other.standing()

  flaggers_stay_anonymous(one, other, "", reader_id)
  prove every i in 0..one.cases.size {
    (every flag in one.cases[i].flags { other.cases[i].has_flag_on(flag.wording) })
      and every flag in other.cases[i].flags { one.cases[i].has_flag_on(flag.wording) }
  }
}

proof fn notices_agree(one: Docket, other: Docket, count: Int) {
  require 0 <= count <= one.cases.size and count <= other.cases.size
  require every i in 0..count {
    notice_of(one, one.cases[i]) == notice_of(other, other.cases[i])
  }

  claim one.cases[..count].filter_map(case => notice_of(one, case))
    == other.cases[..count].filter_map(case => notice_of(other, case))

  if count > 0 { notices_agree(one, other, count - 1) }
}

proof fn cases_act_alike(one: Case, other: Case, reader_id: Str, wording: Wording) {
  require look_alike(one, other, reader_id)
  claim act_alike(one, other, wording)

  prove every flag in one.flags {
    one.has_flag_on(flag.wording) and other.has_flag_on(flag.wording)
  }

  prove every flag in other.flags {
    other.has_flag_on(flag.wording) and one.has_flag_on(flag.wording)
  }

  prove one.reasons() == other.reasons()
}

spec fn act_alike(one: Case, other: Case, wording: Wording) -> Bool {
  one.is_heavy() == other.is_heavy()
    and one.reasons() == other.reasons()
    and one.clears(wording) == other.clears(wording)
    and one.upholds_flag_on(wording) == other.upholds_flag_on(wording)
}

// ## What a moderator is shown

// These have the same flags, but raised at any time and by anyone, apart from the reader's own. The
// flaggers may have any records that leave the case's weight between the same multiples of 50.
pub spec fn differ_only_in_flaggers(one: Case, other: Case, reader_id: Str) -> Bool {
  one.number == other.number
    and one.rulings == other.rulings
    and one.flags.size == other.flags.size
    and one.weight() / 50 == other.weight() / 50
    and every i in 0..one.flags.size {
      other.flags[i] == Flag {
        ..one.flags[i],
        flagger_id: other.flags[i].flagger_id,
        record: other.flags[i].record,
        raised_at: other.flags[i].raised_at,
      } and (one.flags[i].flagger_id == reader_id) == (other.flags[i].flagger_id == reader_id)
    }
}

pub proof fn evidence_agrees(one: Case, other: Case, reader_id: Str) {
  require differ_only_in_flaggers(one, other, reader_id)
  claim look_alike(one, other, reader_id)
  claim one.reasons() == other.reasons()
  claim one.flags.map(flag => flag.wording) == other.flags.map(flag => flag.wording)
  claim every wording: Wording {
    one.texts_rejected_by_keeping(wording) == other.texts_rejected_by_keeping(wording)
      and one.can_keep(wording) == other.can_keep(wording)
  }

  claim every texts: List<Wording> { one.count_flags_on(texts) == other.count_flags_on(texts) }

  prove look_alike(one, other, reader_id)
}
