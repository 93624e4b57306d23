// A post as one member sees it.
import ../share/terms { Reason, Standing, Verdict }
import ./case { Case }
import ./docket { Docket }
import ./permissions { PostAction }
import ./post { Wording }

pub data ShownPost {
  key id: Int,
  topic_id: Int,
  author: Text,
  written_at: Moment,
  is_edited: Bool,
  standing: Standing,
  is_cleared: Bool,
  has_my_flag: Bool,             // one that is still waiting
  wording: Wording?,             // none if they may not read it
  actions: List<PostAction>,     // what they may do to it, leaving aside any suspension
  notices: List<Notice>,         // empty unless it's theirs
  case_numbers: List<Int> = [],  // empty unless they may review it
  author_id: Text? = none,       // none unless they may review it
  sweep_note: Text? = none,      // none unless it's theirs
}

// What an author is told of a case. It leaves out the flags' notes, weights, times and number, any
// of which could point to a flagger.
pub data Notice {
  key case_number: Int,
  reasons: List<Reason>,
  is_repaired: Bool,
  outcome: Outcome?,
}

pub data Outcome { verdict: Verdict, note: Text, is_reversal: Bool }

pub fn notice_of(docket: Docket, case: Case) -> Notice? {
  if not docket.concerns_author(case) { return none }
  Notice {
    case_number: case.number,
    reasons: case.reasons(),
    is_repaired: docket.post.repaired_case == case.number,
    outcome: case.rulings.last().map(last => Outcome {
      verdict: last.verdict,
      note: last.note,
      is_reversal: case.rulings.size > 1,
    }),
  }
}

// What a post said when someone chose to act on it. They're refused if it has changed since.
pub data PostVersion { id: Int, wording: Wording }

pub fn ShownPost.new(docket: Docket, author: Str, reader_id: Str) -> ShownPost {
  claim result.standing == docket.standing()
  claim result.wording == permissions.readable_wording(docket, reader_id)

  // The author of a hidden post is told every reason that was given in the case that hides it.
  claim if docket.post.author_id == reader_id and result.standing is :hidden {
    every case in docket.cases {
      if case.rulings.is_empty() and case.weight() >= 150 {
        any notice in result.notices {
          every flag in case.flags { notice.reasons.has(flag.reason) }
        }
      }
    }
  }

  claim docket.post.author_id == reader_id or result.notices.is_empty()

  // While it's swept, they're only told of cases that have been ruled on.
  claim if docket.is_swept {
    every notice in result.notices { notice.outcome is not none }
  }

  is_mine = docket.post.author_id == reader_id
  ShownPost {
    id: docket.id,
    topic_id: docket.post.topic_id,
    author,
    written_at: docket.post.written_at,
    is_edited: docket.post.is_edited,
    standing: docket.standing(),
    is_cleared: docket.standing() is :visible and docket.is_cleared(),
    has_my_flag: not docket.is_swept and docket.has_open_flag_by(reader_id),
    wording: permissions.readable_wording(docket, reader_id),
    actions: PostAction.all.filter(
      action => permissions.refusal(docket, reader_id, action) is none
    ),
    notices: if is_mine { docket.cases.filter_map(case => notice_of(docket, case)) } else { [] },
  }
}

// The title of the topic that this post began, or else what to call it.
pub fn ShownPost.title(self) -> Text {
  @wording?.title else match @standing {
    :deleted => "Deleted topic"
    :removed => "Removed topic"
    else => "Hidden topic"
  }
}
