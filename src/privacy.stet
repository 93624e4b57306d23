// These carry anonymity.stet's proofs over to the saved forum. Each reads two forums that differ
// in their flags, and is proved to get the same from both. None of this runs.
part of state

type Reply<T> = sent(T) | refused(calls.CallError)

fn reply<T>(read: fn() -> T fails calls.CallError) -> Reply<T> {
  :sent(read() catch refusal { return :refused(refusal) })
}

spec fn State.looks_like(self, other: State, reader_id: Str) -> Bool {
  identical(@names, other.names)
    and identical(@disabled, other.disabled)
    and identical(@topics, other.topics)
    and identical(@posts, other.posts)
    and identical(@news_read, other.news_read)
    and identical(@histories, other.histories)
    and identical(@swept, other.swept)
    and every id: Int {
      anonymity.all_look_alike(@saved_cases_on(id), other.saved_cases_on(id), reader_id)
    }
}

pub fn post_names_no_flagger(one: State, other: State, user: User, id: Int) -> ProofOnly<Bool>
    fails nothing {
  proved require one.looks_like(other, user.id)
  claim result

  if one.docket(id) is some(found) and other.docket(id) is some(other_found) {
    proof anonymity.flaggers_stay_anonymous(
      found,
      other_found,
      one.name_for(user, found.post.author_id),
      user.id,
    )
    prove found.cases.map(it => it.number) == other_found.cases.map(it => it.number)
  }

  first = reply(() => one.shown_post(user, id))
  second = reply(() => other.shown_post(user, id))
  proof_only(identical(first, second))
}

pub fn quote_names_no_flagger(
  one: State,
  other: State,
  user: User,
  reply_id: Int,
) -> ProofOnly<Bool> fails nothing {
  proved require one.looks_like(other, user.id)
  claim result

  if one.docket(reply_id) is some(found) and other.docket(reply_id) is some(other_found) {
    proof anonymity.quotes_agree(found, other_found, user.id, "")
  }

  if one.saved_quote(reply_id) is some(quote)
      and one.docket(quote.post_id) is some(quoted)
      and other.docket(quote.post_id) is some(other_quoted) {
    proof anonymity.quotes_agree(quoted, other_quoted, user.id, quote.body)
  }

  first = reply(() => one.shown_quote(user, reply_id))
  second = reply(() => other.shown_quote(user, reply_id))
  proof_only(identical(first, second))
}

pub fn news_names_no_flagger(one: State, other: State, user: User) -> Bool {
  proved require one.is_valid() and one.looks_like(other, user.id)
  claim succeeds and result

  prove every id: Int { one.news_for(user.id, id) == other.news_for(user.id, id) } by {
    anonymity.news_agrees(one.saved_cases_on(id), other.saved_cases_on(id), user.id)
  }

  one.unread_news(user) == other.unread_news(user)
}

// A moderator sees each flag's note, so here only the flaggers, their records and the times may
// differ.
pub fn file_names_no_flagger(
  one: State,
  other: State,
  staff: Staff,
  key: CaseKey,
) -> ProofOnly<Bool> fails nothing {
  proved require one.looks_like(other, staff.id)
  proved require one.cases.row(key) is some(case)
    and other.cases.row(key) is some(other_case)
    and anonymity.differ_only_in_flaggers(case, other_case, staff.id)
  claim result

  if one.cases.get(key) is some(case) and other.cases.get(key) is some(other_case) {
    proof anonymity.evidence_agrees(case, other_case, staff.id)
  }

  file = one.case_file(staff, key) catch refusal {
    return proof_only(identical(reply(() => other.case_file(staff, key)), :refused(refusal)))
  }

  other_file = other.case_file(staff, key) catch _ { return proof_only(false) }
  found = one.docket(key.0) else return proof_only(false)
  other_found = other.docket(key.0) else return proof_only(false)
  proof anonymity.flaggers_stay_anonymous(found, other_found, "", staff.id)
  prove file.standing == other_file.standing
  prove file.weight == other_file.weight
  prove file.verdicts == other_file.verdicts
  prove file.texts_to_keep == other_file.texts_to_keep
  prove file.rejected_by_keeping == other_file.rejected_by_keeping
  prove file.rulings == other_file.rulings
  prove file.flagged_texts == other_file.flagged_texts
  prove file.flags == other_file.flags
  proof_only(file == other_file)
}

// The queue's rows and the list of rulings are made from these summaries alone.
pub fn summary_names_no_flagger(
  one: State,
  other: State,
  staff: Staff,
  key: CaseKey,
) -> ProofOnly<Bool> fails nothing {
  proved require one.looks_like(other, staff.id)
  proved require one.cases.row(key) is some(case)
    and other.cases.row(key) is some(other_case)
    and anonymity.differ_only_in_flaggers(case, other_case, staff.id)
  claim result

  if one.cases.get(key) is some(case) and other.cases.get(key) is some(other_case) {
    proof anonymity.evidence_agrees(case, other_case, staff.id)
  }

  summary = one.case_summary(staff, key) catch refusal {
    return proof_only(identical(reply(() => other.case_summary(staff, key)), :refused(refusal)))
  }

  other_summary = other.case_summary(staff, key) catch _ { return proof_only(false) }
  found = one.docket(key.0) else return proof_only(false)
  other_found = other.docket(key.0) else return proof_only(false)
  proof anonymity.flaggers_stay_anonymous(found, other_found, "", staff.id)
  prove summary.standing == other_summary.standing
  prove summary.weight == other_summary.weight
  prove summary.rulings == other_summary.rulings
  prove summary.flagged_texts == other_summary.flagged_texts
  proof_only(summary == other_summary)
}
