// What a member may see of a post and do to it. These are the decisions that access.stet and
// access/ enforce.
import ../share/quoting { quoted_chars }
import ../share/terms { Standing, Verdict }
import ./case { Case }
import ./docket { Docket, Repair }
import ./post { Wording }

pub fn readable_wording(docket: Docket, reader_id: Str) -> Wording? {
  claim if docket.post.is_deleted { result is none }
  claim result is none or result == docket.post.wording
  claim if docket.post.author_id == reader_id {
    (result is none) == docket.post.is_deleted
  } else {
    (result is not none) == (docket.standing() is :visible)
  }

  match docket.standing() {
    :visible => docket.post.wording
    :hidden | :removed if docket.post.author_id == reader_id => docket.post.wording
    else => none
  }
}

// Whether they may read the reply's quote, which was taken when the post said `body`. A quote
// outlasts an edit, but mustn't keep up words that flags on either post may have been about.
pub fn may_read_quote(quoted: Docket, reply: Docket, body: Str, reader_id: Str) -> Bool {
  spec is_mine = quoted.post.author_id == reader_id
  claim if is_mine { result != quoted.post.is_deleted }
  claim if not is_mine {
    result
      == (quoted.standing() is :visible
        and (quoted.post.wording.body.starts_with(body.first_chars(200))
          or stands_cleared(quoted, body)
          or (is_blameless(quoted) and is_blameless(reply))))
  }

  present = readable_wording(quoted, reader_id) else return false
  if quoted.post.author_id == reader_id { return true }
  if present.body.starts_with(body.first_chars(quoted_chars)) { return true }
  quoted.clears_body(body) or not (quoted.is_under_suspicion() or reply.is_under_suspicion())
}

pub spec fn stands_cleared(docket: Docket, body: Str) -> Bool {
  any case in docket.cases {
    any flag in case.flags {
      case.outcome_on(flag.wording) is :rejected and flag.wording.body == body
    }
  }
}

// No repair of it is waiting for review, and no ruling upholds a flag on it.
pub spec fn is_blameless(docket: Docket) -> Bool {
  every case in docket.cases {
    not (case.number == docket.post.repaired_case and case.rulings.is_empty())
      and every flag in case.flags { case.outcome_on(flag.wording) is not :upheld }
  }
}

// Whether a moderator may read it, in a case about the reply. They can read any post on its
// author's page until it's deleted. After that they get what the case already had, and what was
// flagged, unless it's their own.
pub fn may_review_quote(quoted: Docket, case: Case, body: Str, moderator_id: Str) -> Bool {
  if not quoted.post.is_deleted or case.keeps_quote { return true }
  quoted.post.author_id != moderator_id
    and quoted.cases.any(other => other.flags.any(flag => flag.wording.body == body))
}

pub type PostAction = revise | repair | delete | flag

// Returns why the member may not do this to the post, or none if they may. The page is sent these
// answers too, so it offers only what the server would allow.
pub fn refusal(docket: Docket, member_id: Str, action: PostAction) -> Str? {
  // The author of a hidden post can repair it, unless they already have.
  claim if action is :repair {
    (result is none)
      == (docket.post.author_id == member_id
        and docket.standing() is :hidden
        and docket.post.repaired_case is none)
  }

  claim if action is :revise {
    (result is none)
      == (docket.post.author_id == member_id
        and docket.standing() is :visible
        and not any case in docket.cases {
          case.number == docket.post.repaired_case and case.rulings.is_empty()
        })
  }

  claim if action is :flag and docket.is_cleared() { result is not none }

  standing = docket.standing()
  if standing is :deleted { return "That post has been deleted." }
  if docket.post.author_id == member_id { return author_refusal(action, standing, docket.repair()) }
  if action is not :flag { return "Only its author can change a post." }
  flag_refusal(standing, docket.is_cleared(), docket.has_open_flag_by(member_id))
}

// The first row that matches wins.
table author_refusal(action: PostAction, standing: Standing, repair: Repair) -> Str? {
  :flag   | _        | _           => "You can't flag your own post."
  :delete | _        | _           => none
  _       | :removed | _           => "A moderator has removed this post, so it can't be changed."
  :repair | :hidden  | :unused     => none
  :revise | :hidden  | :unused     => "This post has been hidden, so it can only be repaired."
  _       | :hidden  | _           => "You've already used this post's one repair."
  :repair | _        | _           => "This post isn't hidden, so it needs no repair."
  :revise | _        | :unreviewed => "You can edit this once a moderator has reviewed your repair."
  :revise | _        | _           => none
}

table flag_refusal(standing: Standing, is_cleared: Bool, has_flagged: Bool) -> Str? {
  _        | _     | true => "You've already flagged this post."
  :removed | _     | _    => "A moderator has already removed this post."
  :hidden  | _     | _    => "This post has already been hidden, and is waiting for a moderator."
  _        | true  | _    => "A moderator has cleared this post, so it can't be flagged unless it's edited."
  _        | false | _    => none
}

pub fn verdict_refusal(docket: Docket, case: Case, verdict: Verdict) -> Str? {
  if docket.is_swept and case.is_waiting() {
    return "This post has been swept, so its case can't be ruled on unless it's restored."
  }

  if case.verdict() == verdict { return "That's already the ruling." }
  if verdict is :keep_edit and (docket.post.is_deleted or not case.can_keep(docket.post.wording)) {
    return "There's no edit to keep."
  }

  none
}
