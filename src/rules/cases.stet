// The rules about cases, and the flags and rulings in them.
part of state

// ## Any case

fn case_rules(before: State, after: State, edit tx: Tx) {
  only_grows = tx.keeps_rule(
    "no flag or ruling is changed or erased",
    after.cases.all_changes(before.cases, (_, old_case, new_case) => {
      new_case is some(case) and case.continues(old_case else Case {})
    }),
  )
  proved require only_grows

  quote_stays = tx.keeps_rule(
    "a case keeps its reply's quote just if it was opened before that post was deleted",
    after.cases.all_changes(before.cases, (key, old_case, new_case) => {
      case = new_case else return true
      if old_case is some(was) { return case.keeps_quote == was.keeps_quote }
      quote = before.posts.get(key.0)?.quote else return not case.keeps_quote
      case.keeps_quote == (before.posts.get(quote.post_id)?.is_deleted == false)
    }),
  )
  proved require quote_stays
}

// ## Flags

fn flag_rules(before: State, after: State, edit tx: Tx) {
  honest_flags = tx.keeps_rule(
    "a flag has its flagger's name and record, and is on someone else's words",
    after.cases.all_changes(before.cases, (key, old_case, new_case) => {
      case = new_case else return true
      every i in (old_case?.flags.size else 0)..case.flags.size {
        before.is_honest_flag(tx.user_id, key.0, case.flags[i])
      }
    }),
  )
  proved require honest_flags

  flags_in_view = tx.keeps_rule(
    "only a visible text that isn't cleared takes flags",
    after.cases.all_changes(before.cases, (key, old_case, new_case) => {
      new_case?.flags.size == old_case?.flags.size
        or (before.docket(key.0) is some(was)
          and was.standing() is :visible
          and not was.is_cleared())
    }),
  )
  proved require flags_in_view

  // Only a post's last case can be open, so this leaves a flag just one case to join.
  joins_open_case = after.cases.all_changes(before.cases, (key, old_case, new_case) => {
    case = new_case else return true
    case.flags.size == old_case?.flags.size
      or (case.rulings.is_empty() and after.posts.get(key.0)?.repaired_case != key.1)
  })

  // Its proof rests on layout.stet, which `keeps_rule` has no way to say.
  tx.guard_rule("no flag joins a case that's been ruled on or repaired", joins_open_case)
  if not tx.skips_proof {
    proved require if before.is_valid() { joins_open_case }
  }
}

fn State.is_honest_flag(self, user_id: Str, post_id: Int, flag: Flag) -> Bool {
  flag.flagger_id == user_id
    and flag.record == @record_of(user_id)
    and @posts.get(post_id) is some(post)
    and post.author_id != user_id
    and flag.wording == post.wording
}

// ## Rulings

fn ruling_rules(before: State, after: State, edit tx: Tx) {
  is_moderator = tx.role >= Role.moderator.rank()

  fair_rulings = tx.keeps_rule(
    "only a moderator rules, and never on their own post",
    after.cases.all_changes(before.cases, (key, old_case, new_case) => {
      case = new_case else return true
      every i in (old_case?.rulings.size else 0)..case.rulings.size {
        is_moderator
          and case.rulings[i].moderator_id == tx.user_id
          and before.posts.get(key.0) is some(post)
          and post.author_id != tx.user_id
      }
    }),
  )
  proved require fair_rulings

  judges_each_text = tx.keeps_rule(
    "a kept edit judges flags by the first ruling's text, and upholds none on the present one",
    after.cases.all_changes(before.cases, (key, old_case, new_case) => {
      case = new_case else return true
      if case.rulings.size == old_case?.rulings.size or case.verdict() != :keep_edit { return true }
      before.posts.get(key.0) is some(post) and is_fairly_kept(post, case)
    }),
  )
  proved require judges_each_text

  true_wordings = tx.keeps_rule(
    "a ruling has what its post said at the time",
    after.cases.all_changes(before.cases, (key, old_case, new_case) => {
      case = new_case else return true
      if case.rulings.size == (old_case?.rulings.size else 0) { return true }
      before.posts.get(key.0) is some(post) and case.rulings.last()?.wording == post.wording
    }),
  )
  proved require true_wordings

  reversal_has_note = tx.keeps_rule(
    "no reversal has a blank note",
    after.cases.all_changes(before.cases, (_, old_case, new_case) => {
      was = old_case else return true
      if was.rulings.is_empty() or new_case?.rulings.size == was.rulings.size { return true }
      new_case?.rulings.last() is some(reversal) and not spacing.is_blank(reversal.note)
    }),
  )
  proved require reversal_has_note
}

fn is_fairly_kept(post: Post, case: Case) -> Bool {
  not post.is_deleted and case.flags.all(flag => {
    is_rejected = case.outcome_on(flag.wording) is :rejected
    is_rejected == loses_to_edit(flag, case, post)
      and (is_rejected or not is_respacing(flag.wording, post.wording))
  })
}

// Whether it's on the words that the post had at the case's first ruling, and some other flag
// isn't.
fn loses_to_edit(flag: Flag, case: Case, post: Post) -> Bool {
  first_ruled = case.rulings.first()?.wording else post.wording
  is_respacing(flag.wording, first_ruled)
    and case.flags.any(other => not is_respacing(other.wording, first_ruled))
}
