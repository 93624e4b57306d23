// A case as a moderator sees it. Nothing here names a flagger.
import ../share/terms { Reason, Standing, Verdict }
import ../share/weights { RoughWeight, rounded_down }
import ./case { Case }
import ./docket { Docket }
import ./permissions
import ./post { Wording }

// What a ruling rests on. It's refused if any of this has changed since the moderator saw it.
pub data CaseVersion {
  post_id: Int,
  number: Int,
  flag_count: Int,
  ruling_count: Int,
  wording_now: Wording?,  // none if the post has been deleted
}

// This has no time, which could be matched to a reply from the flagger, and no record or weight,
// which could be followed from one case to the next.
pub data ShownFlag {
  reason: Reason,
  note: Text,
  text_index: Int,  // which of the file's `flagged_texts` it's about
  is_mine: Bool,
}

pub data ShownRuling { moderator: Text, verdict: Verdict, note: Text, made_at: Moment }

// What the queue and the list of rulings go by. A whole file would cost too much, since finding its
// verdicts compares long texts word by word.
pub data CaseSummary {
  post_id: Int,
  number: Int,
  author: Text,
  standing: Standing,
  is_repaired: Bool,
  weight: RoughWeight,
  reasons: List<Reason>,
  flagged_texts: List<Wording>,
  rulings: List<ShownRuling>,
}

// All that a case's own screen is sent of it.
pub data CaseFile {
  version: CaseVersion,
  author: Text,
  standing: Standing,
  is_repaired: Bool,
  is_swept: Bool,
  weight: RoughWeight,
  reasons: List<Reason>,
  flagged_texts: List<Wording>,
  flags: List<ShownFlag>,
  rulings: List<ShownRuling>,
  verdicts: List<Verdict>,   // those that could be given now
  rejected_by_keeping: Int,  // how many flags `keep_edit` would reject, if it's one of those

  // The texts that those flags are on, which the post may have none of. The name misleads, but it's
  // sent.
  texts_to_keep: List<Wording>,
}

pub fn CaseVersion.new(docket: Docket, case: Case) -> CaseVersion {
  CaseVersion {
    post_id: docket.id,
    number: case.number,
    flag_count: case.flags.size,
    ruling_count: case.rulings.size,
    wording_now: if docket.post.is_deleted { none } else { docket.post.wording },
  }
}

pub fn CaseSummary.new(docket: Docket, case: Case, name_of: fn(Str) -> Text) -> CaseSummary {
  claim every text in result.flagged_texts {
    any flag in case.flags { flag.wording == text }
  }

  CaseSummary {
    post_id: docket.id,
    number: case.number,
    author: name_of(docket.post.author_id),
    standing: docket.standing(),
    is_repaired: docket.post.repaired_case == case.number,
    weight: rounded_down(case.weight()),
    reasons: case.reasons(),
    flagged_texts: case.flagged_texts(),
    rulings: case.rulings.map(it => ShownRuling {
      moderator: name_of(it.moderator_id),
      verdict: it.verdict,
      note: it.note,
      made_at: it.made_at,
    }),
  }
}

pub fn CaseSummary.excerpt(self) -> Text { @flagged_texts.last()?.excerpt() else "" }

pub fn CaseFile.new(
  docket: Docket,
  case: Case,
  reader_id: Str,
  name_of: fn(Str) -> Text,
) -> CaseFile {
  // Of a deleted post, a moderator sees only what was flagged.
  claim if docket.post.is_deleted {
    result.version.wording_now is none and result.rejected_by_keeping == 0
  }

  claim every text in result.flagged_texts {
    any flag in case.flags { flag.wording == text }
  }

  claim every text in result.texts_to_keep { result.flagged_texts.has(text) }

  verdicts = Verdict.all.filter(it => permissions.verdict_refusal(docket, case, it) is none)
  rejected_texts: List<Wording> = if verdicts.has(:keep_edit) {
    case.texts_rejected_by_keeping(docket.post.wording)
  } else {
    []
  }

  CaseSummary { author, standing, is_repaired, weight, reasons, flagged_texts, rulings, .. } =
    CaseSummary(docket, case, name_of)
  flags = case.flags.map(flag => ShownFlag {
    reason: flag.reason,
    note: flag.note,
    text_index: flagged_texts.find(flag.wording) else panic("each flagged text is listed"),
    is_mine: flag.flagger_id == reader_id,
  })

  CaseFile {
    version: CaseVersion(docket, case),
    author,
    standing,
    is_repaired,
    is_swept: docket.is_swept,
    weight,
    reasons,
    flagged_texts,
    flags,
    rulings,
    verdicts,
    rejected_by_keeping: case.count_flags_on(rejected_texts),
    texts_to_keep: rejected_texts,
  }
}
