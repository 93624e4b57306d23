// Ruling on a case, and reversing a ruling.
part of state

pub fn State.rule(edit self, tx: Tx, seen: Seen<CaseVersion>, verdict: Verdict, note: Note) {
  if seen.value.ruling_count != 0 { fail calls.invalid("This case has already been ruled on.") }
  @add_ruling(tx, seen, verdict, note)
}

// Records and standings follow from each case's last ruling, so adding one is all that it takes.
pub fn State.reverse(edit self, tx: Tx, seen: Seen<CaseVersion>, verdict: Verdict, note: Note) {
  if seen.value.ruling_count == 0 { fail calls.invalid("This case has no ruling to reverse.") }
  required_text.check_reversal_note(note)
  @add_ruling(tx, seen, verdict, note)
}

fn State.add_ruling(edit self, tx: Tx, seen: Seen<CaseVersion>, verdict: Verdict, note: Note) {
  spec seen_key = (seen.value.post_id, seen.value.number)

  // A moderator with an up-to-date screen can always remove or clear someone else's post, and can
  // keep its text if that would uphold no flag on it, unless a sweep has settled the case.
  claim if (old @cases).row(seen_key) is some(was)
      and (old self).docket(seen_key.0) is some(found)
      and found.post.author_id != tx.user_id
      and seen.value == CaseVersion(found, was)
      and (verdict is not :keep_edit
        or (not found.post.is_deleted and is_keepable(was, found.post.wording)))
      and not (found.is_swept and was.rulings.is_empty())
      and was.verdict() != verdict {
    succeeds
  }

  // No ruling covers a flag, a ruling or a text that its moderator didn't see.
  claim if succeeds
      and (old @cases).row(seen_key) is some(was)
      and (old @posts).row(seen_key.0) is some(post) {
    seen.value.flag_count == was.flags.size
      and seen.value.ruling_count == was.rulings.size
      and (post.is_deleted or seen.value.wording_now == post.wording)
  }

  // The ruling goes last, so it's the one that stands, and nothing else changes.
  claim if succeeds {
    (old @cases).row(seen_key) is some(was)
      and @cases.row(seen_key) is some(case)
      and case == Case { ..was, rulings: case.rulings }
      and case.rulings.last() is some(last)
      and case.rulings
        == was.rulings
          + [Ruling { ..last, moderator_id: tx.user_id, verdict, note, made_at: tx.now }]
      and @posts.row(seen_key.0) is some(post)
      and last.wording == post.wording
      and (verdict is not :keep_edit or is_fairly_kept(post, case))
      and @cases.differs_only_at(old @cases, seen_key)
      and identical(self, State { ..old self, cases: @cases })
  }

  key = (seen.value.post_id, seen.value.number)
  var ruled = @case_for(tx.user_id, key)
  flagged = @existing_docket(key.0)
  seen.check_unchanged(CaseVersion(flagged, ruled))
  if permissions.verdict_refusal(flagged, ruled, verdict) is some(reason) {
    fail calls.invalid(reason)
  }

  wording = flagged.post.wording
  rejected_texts: List<Wording> = if verdict is :keep_edit {
    ruled.texts_rejected_by_keeping(wording)
  } else {
    []
  }

  ruled.rulings.push(Ruling {
    moderator_id: tx.user_id,
    verdict,
    note,
    made_at: tx.now,
    kept_texts: rejected_texts,
    wording,
  })

  prove if verdict is :keep_edit { is_fairly_kept(flagged.post, ruled) }
  @cases.put(key, ruled)
}
