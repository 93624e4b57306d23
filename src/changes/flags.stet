// Raising a flag, which joins its post's open case or opens the next.
part of state

pub fn State.raise_flag(edit self, tx: Tx, seen: Seen<PostVersion>, reason: Reason, note: Note) {
  claim succeeds
    == ((old self).takes_flag(tx.user_id, seen.value)
      and (old self).suspension_of(tx.user_id, tx.now) is none)

  claim if succeeds {
    any key: CaseKey {
      key.0 == seen.value.id
        and @cases.row(key)?.flags.last() is some(flag)
        and flag.flagger_id == tx.user_id
        and flag.reason == reason
        and flag.note == note
        and flag.raised_at == tx.now
    }
  }

  id = seen.value.id
  flagged = @docket_for(tx, id, :flag)
  wording = flagged.post.wording
  seen.check_unchanged(PostVersion { id, wording })
  waiting_count = @cases_flagged_by(tx.user_id).count(it => it.is_waiting())
  if waiting_count >= max_waiting_flags {
    // A restoring can leave them with more than the limit.
    excess = waiting_count - max_waiting_flags
    rulings = if excess == 0 { "one" } else { "{excess + 1} of them" }
    fail calls.forbidden(
      "You have {waiting_count} flags waiting. You can flag again once a moderator has ruled on {rulings}."
    )
  }

  record = @record_of(tx.user_id)
  number = flagged.open_case()?.number else (flagged.cases.size + 1)
  keeps_quote = flagged.post.quote is some(quote)
    and @posts.read(quote.post_id, post => post.is_deleted) == false
  var open = @cases.get((id, number)) else Case { number, keeps_quote }
  open.flags.push(Flag { flagger_id: tx.user_id, reason, note, wording, record, raised_at: tx.now })
  @cases.put((id, number), open)
  news_key = (flagged.post.author_id, id)
  if not @news_read.has(news_key) { @news_read.insert(news_key, 0) }
}

spec fn State.takes_flag(self, member_id: Str, seen: PostVersion) -> Bool {
  found = @docket(seen.id) else return false
  found.post.author_id != member_id
    and found.post.wording == seen.wording
    and found.standing() is :visible
    and not found.is_cleared()
    and not found.has_open_flag_by(member_id)
    and @saved_cases_flagged_by(member_id)
        .count(it => it.case.rulings.is_empty() and not it.is_swept)
      < 20
}
