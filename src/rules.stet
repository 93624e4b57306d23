// The rules that every change has to follow, whichever mutation, job or sign-up makes it. If one is
// broken, nothing is saved. Those with a `proved require` are also proved for every mutation.
part of state

pub State is saved_state.Stored {
  keeps_members = true
  keeps_jobs = true
  staff_role = Role.moderator.rank()  // The lowest rank for an export that takes `Staff`.

  fn rules(before: State, after: State, edit tx: saved_state.Tx) {
    State { names, topics: _, posts, cases, news_read, histories, swept, disabled } = after
    is_moderator = tx.role >= Role.moderator.rank()

    only_own_name = names.all_changes(before.names, (member_id, _, _) => member_id == tx.user_id)
    tx.guard_rule("only moderators can set someone else's name", only_own_name or is_moderator)

    names_differ = names.all_new_values(
      before.names,
      name => name_key(name),
      key => names.count_by(it => it.name, key) == 1,
    )
    tx.guard_rule("nobody is given a name that another member has", names_differ)

    names_show =
      names.all_new_values(before.names, name => name, name => not spacing.is_blank(name))
    tx.guard_rule("nobody is given a blank name", names_show)

    none_former = names.all_new_values(
      before.names,
      name => name_key(name),
      key => key != name_key(former_member),
    )
    tx.guard_rule("nobody is named as a former member", none_former)

    true_copies = disabled.all_changes(before.disabled, (member_id, _, row) => {
      (row is not none) == (tx.members.get(member_id)?.disabled == true)
    })

    tx.guard_rule("an account is only marked or unmarked as disabled to match it", true_copies)

    only_own_posts = posts.all_old_rows(before.posts, post => post.author_id == tx.user_id)
      and posts.all_new_values(before.posts, post => post.author_id, id => id == tx.user_id)
    kept_own_posts = tx.keeps_rule("only its author writes or changes a post", only_own_posts)
    proved require kept_own_posts

    stays_deleted = posts.all_old_rows(before.posts, post => not post.is_deleted)
    kept_deleted = tx.keeps_rule("a deleted post never changes again", stays_deleted)
    proved require kept_deleted

    one_repair = posts.all_changes(before.posts, (_, old_post, new_post) => {
      old_post?.repaired_case is none or new_post?.repaired_case == old_post?.repaired_case
    })

    kept_one_repair = tx.keeps_rule("no post is repaired twice", one_repair)
    proved require kept_one_repair

    true_repairs = posts.all_changes(before.posts, (id, old_post, new_post) => {
      post = new_post else return true
      post.repaired_case == old_post?.repaired_case
        or (before.docket(id) is some(was) and is_true_repair(was, post))
    })

    kept_true_repairs =
      tx.keeps_rule("a repair rewords a hidden post, and answers its open case", true_repairs)
    proved require kept_true_repairs

    repair_holds = posts.all_changes(before.posts, (id, old_post, new_post) => {
      number = old_post?.repaired_case else return true
      was = before.docket(id) else return true
      new_post?.wording == was.post.wording
        or was.cases.all(case => case.number != number or not case.rulings.is_empty())
    })

    kept_repair = tx.keeps_rule("a repair isn't edited until it's reviewed", repair_holds)
    proved require kept_repair

    only_by_repair = posts.all_changes(before.posts, (id, old_post, new_post) => {
      was = old_post else return true
      new_post?.wording == was.wording
        or new_post?.repaired_case != was.repaired_case
        or before.docket(id)?.standing() == :visible
    })

    kept_only_by_repair =
      tx.keeps_rule("a post that's out of view only changes by a repair", only_by_repair)
    proved require kept_only_by_repair

    upheld_stays_out = posts.all_changes(before.posts, (id, old_post, new_post) => {
      post = new_post else return true
      if old_post?.wording == post.wording { return true }
      was = before.docket(id) else return true
      is_upheld = was.cases.any(case => {
        case.flags.any(flag => {
          case.outcome_on(flag.wording) is :upheld and is_respacing(flag.wording, post.wording)
        })
      })

      not is_upheld or Docket { ..was, post }.is_cleared()
    })

    kept_out = tx.keeps_rule(
      "no text is put back while its flags stand upheld, unless it also stands cleared",
      upheld_stays_out,
    )
    proved require kept_out

    // Flags and rulings are refused if the text has changed since it was read.
    holds_still = posts.all_changes(before.posts, (_, old_post, new_post) => {
      was = old_post else return true
      new_post is some(post) and is_paced(was, post, tx.now)
    })

    kept_still = tx.keeps_rule("after ten edits, a post is only edited once a minute", holds_still)
    proved require kept_still

    removal_closes = posts.all_changes(before.posts, (id, old_post, new_post) => {
      post = new_post else return true
      is_new_reply = post.topic_id != id and old_post?.topic_id != post.topic_id
      if not is_new_reply { return true }
      first = before.docket(post.topic_id) else return true
      not first.is_swept and first.cases.all(case => case.rulings.last()?.verdict != :remove)
    })

    kept_closed = tx.keeps_rule(
      "a topic takes no reply while its first post is swept, or a ruling to remove it stands",
      removal_closes,
    )
    proved require kept_closed

    true_quotes = posts.all_changes(before.posts, (_, old_post, new_post) => {
      post = new_post else return true
      if old_post is some(was) { return post.quote == was.quote }
      quote = post.quote else return true
      before.docket(quote.post_id) is some(quoted)
        and quoted.post.wording.body == quote.body
        and quoted.post.topic_id == post.topic_id
        and quoted.standing() is :visible
    })

    kept_true_quotes = tx.keeps_rule(
      "a quote is what a visible post in its topic said at the time, and never changes",
      true_quotes,
    )
    proved require kept_true_quotes

    within_quota = posts.all_changes(before.posts, (_, old_post, new_post) => {
      post = new_post else return true
      if old_post is some(was) { return post.written_at == was.written_at }
      post.written_at == tx.now
        and posts.count_by(it => it.author_day, (post.author_id, time.date(tx.now))) <= 200
    })

    kept_quota = tx.keeps_rule("nobody writes more than 200 posts in a day", within_quota)
    proved require kept_quota

    history_grows = cases.all_changes(before.cases, (_, old_case, new_case) => {
      new_case is some(case) and case.continues(old_case else Case {})
    })

    kept_history = tx.keeps_rule("no flag or ruling is changed or erased", history_grows)
    proved require kept_history

    honest_flags = cases.all_changes(before.cases, (key, old_case, new_case) => {
      case = new_case else return true
      every i in (old_case?.flags.size else 0)..case.flags.size {
        before.is_honest_flag(tx.user_id, key.0, case.flags[i])
      }
    })

    kept_honest_flags = tx.keeps_rule(
      "a flag has its flagger's name and record, and is on someone else's words",
      honest_flags,
    )
    proved require kept_honest_flags

    flags_in_view = cases.all_changes(before.cases, (key, old_case, new_case) => {
      new_case?.flags.size == old_case?.flags.size
        or (before.docket(key.0) is some(was)
          and was.standing() is :visible
          and not was.is_cleared())
    })

    kept_in_view =
      tx.keeps_rule("only a visible text that isn't cleared takes flags", flags_in_view)
    proved require kept_in_view

    quote_stays = cases.all_changes(before.cases, (key, old_case, new_case) => {
      case = new_case else return true
      if old_case is some(was) { return case.keeps_quote == was.keeps_quote }
      quote = before.posts.get(key.0)?.quote else return not case.keeps_quote
      case.keeps_quote == (before.posts.get(quote.post_id)?.is_deleted == false)
    })

    kept_quote = tx.keeps_rule(
      "a case keeps its reply's quote just if it was opened before that post was deleted",
      quote_stays,
    )
    proved require kept_quote

    fair_rulings = cases.all_changes(before.cases, (key, old_case, new_case) => {
      case = new_case else return true
      every i in (old_case?.rulings.size else 0)..case.rulings.size {
        is_moderator
          and case.rulings[i].moderator_id == tx.user_id
          and before.posts.get(key.0) is some(post)
          and post.author_id != tx.user_id
      }
    })

    kept_fair_rulings =
      tx.keeps_rule("only a moderator rules, and never on their own post", fair_rulings)
    proved require kept_fair_rulings

    judges_each_text = cases.all_changes(before.cases, (key, old_case, new_case) => {
      case = new_case else return true
      if case.rulings.size == old_case?.rulings.size or case.verdict() != :keep_edit { return true }
      before.posts.get(key.0) is some(post) and is_fairly_kept(post, case)
    })

    kept_each_text = tx.keeps_rule(
      "a kept edit judges flags by the first ruling's text, and upholds none on the present one",
      judges_each_text,
    )
    proved require kept_each_text

    true_wordings = cases.all_changes(before.cases, (key, old_case, new_case) => {
      case = new_case else return true
      if case.rulings.size == (old_case?.rulings.size else 0) { return true }
      before.posts.get(key.0) is some(post) and case.rulings.last()?.wording == post.wording
    })

    kept_wordings = tx.keeps_rule("a ruling has what its post said at the time", true_wordings)
    proved require kept_wordings

    // If a flag could bring old news back, the author would know that it had been raised.
    only_own_news = news_read.all_changes(before.news_read, (key, old_count, new_count) => {
      key.0 == tx.user_id or new_count == (old_count else 0)
    })

    kept_own_news = tx.keeps_rule("only its author marks a post as read or unread", only_own_news)
    proved require kept_own_news

    is_suspended = before.suspension_of(tx.user_id, tx.now) is not none
    writes_nothing = posts.all_changes(before.posts, (_, old_post, new_post) => {
      not is_suspended
        or (old_post is some(was) and new_post is some(post) and is_amends(was, post))
    })

    kept_silent = tx.keeps_rule("a suspended member only repairs or deletes a post", writes_nothing)
    proved require kept_silent

    flags_nothing = cases.all_changes(before.cases, (_, old_case, new_case) => {
      not is_suspended or new_case?.flags.size == old_case?.flags.size
    })

    kept_from_flagging = tx.keeps_rule("a suspended member raises no flag", flags_nothing)
    proved require kept_from_flagging

    signed_steps = histories.all_changes(before.histories, (_, old_history, new_history) => {
      history = new_history else return false
      step = history.steps.last() else return false
      is_moderator
        and history.steps == (old_history else History {}).steps + [step]
        and step.moderator_id == tx.user_id
        and step.taken_at == tx.now
    })

    kept_signed =
      tx.keeps_rule("a history only grows, by a step in its moderator's name", signed_steps)
    proved require kept_signed

    right_members = histories.all_changes(before.histories, (member_id, _, new_history) => {
      step = new_history?.steps.last() else return true
      account = tx.members.get(member_id)
      is_ordinary = account is some(member) and member.role < Role.moderator.rank()
      match step.measure {
        :suspension(_) => is_ordinary
        :sweep(_, _) => is_ordinary
          and (account?.disabled == true or before.suspension_of(member_id, tx.now) is not none)
        :lifting | :restoring(_, _) => member_id != tx.user_id
      }
    })

    kept_right_members = tx.keeps_rule(
      "each step is about a member whom it may be taken against, or undone for",
      right_members,
    )
    proved require kept_right_members

    fair_sweeps = swept.all_changes(before.swept, (id, old_number, new_number) => {
      number = new_number else return true
      was = before.docket(id) else return false
      old_number is none
        and not was.post.is_deleted
        and not was.is_cleared()
        and was.cases.all(case => case.rulings.last()?.verdict != :remove)
        and number == before.step_count(was.post.author_id)
        and after.measure_at(was.post.author_id, number) is some(:sweep(_, _))
    })

    kept_fair_sweeps = tx.keeps_rule(
      "a sweep takes only its member's posts, and none that's deleted, removed or cleared",
      fair_sweeps,
    )
    proved require kept_fair_sweeps

    stays_swept = swept.all_changes(before.swept, (id, old_number, _) => {
      number = old_number else return true
      author_id = before.posts.get(id)?.author_id else return false
      after.measure_at(author_id, before.step_count(author_id)) is some(:restoring(undone, _))
        and undone == number
    })

    kept_swept = tx.keeps_rule("a post stays swept until its sweep is restored", stays_swept)
    proved require kept_swept

    // Standings and records follow from these three tables, so a restored post bears no trace.
    no_trace = swept.all_changes(before.swept, (_, _, _) => false)
      or (posts.all_changes(before.posts, (_, _, _) => false)
        and cases.all_changes(before.cases, (_, _, _) => false))
    kept_no_trace = tx.keeps_rule("sweeping and restoring change no post or case", no_trace)
    proved require kept_no_trace

    stays_waiting = cases.all_changes(before.cases, (key, old_case, _) => {
      not before.swept.has(key.0) or (old_case is some(was) and not was.rulings.is_empty())
    })

    kept_waiting = tx.keeps_rule("a swept post's waiting cases don't change", stays_waiting)
    proved require kept_waiting

    posts_show = posts.all_new_values(
      before.posts,
      post => post.wording,
      wording => {
        not spacing.is_blank(wording.body)
          and (wording.title is not some(title) or not spacing.is_blank(title))
      },
    )

    kept_posts_showing = tx.keeps_rule("no post is given a blank title or body", posts_show)
    proved require kept_posts_showing

    notes_show = histories.all_changes(before.histories, (_, _, new_history) => {
      new_history?.steps.last() is not some(step) or not spacing.is_blank(step.note)
    })
      and cases.all_changes(before.cases, (_, old_case, new_case) => {
        was = old_case else return true
        if was.rulings.is_empty() or new_case?.rulings.size == was.rulings.size { return true }
        new_case?.rulings.last() is some(reversal) and not spacing.is_blank(reversal.note)
      })

    kept_notes_showing = tx.keeps_rule("no step or reversal has a blank note", notes_show)
    proved require kept_notes_showing

    // Only a post's last case can be open, so this leaves a flag just one case to join.
    joins_open_case = cases.all_changes(before.cases, (key, old_case, new_case) => {
      case = new_case else return true
      case.flags.size == old_case?.flags.size
        or (case.rulings.is_empty() and posts.get(key.0)?.repaired_case != key.1)
    })

    tx.guard_rule("no flag joins a case that's been ruled on or repaired", joins_open_case)
    if not tx.skips_proof {
      proved require if before.is_valid() { joins_open_case }
      proved require if before.is_valid() { after.is_valid() }
    }
  }

  // A start also checks these, of any rows that another build saved.
  fn invariants(before: State, after: State, edit checks: saved_state.Checks) {
    in_place = after.cases.all_changes(before.cases, (key, _, new_case) => {
      new_case is some(case) and after.is_in_place(key, case)
    })

    checks.guard_rule("a post's cases are numbered in turn, and only the last is open", in_place)

    has_case = after.posts.all_changes(before.posts, (id, _, new_post) => {
      new_post is some(post) and after.has_repaired_case(id, post)
    })

    checks.guard_rule("a repair answers one of its post's cases", has_case)

    has_post = after.news_read.all_changes(before.news_read, (key, _, new_count) => {
      new_count is not none and after.posts.has(key.1)
    })

    checks.guard_rule("a count of read news has a post, and is never removed", has_post)

    // At a start, `before` is empty, and so the guards have looked at every row.
    proved require if before.cases.contents().size() == 0 and in_place and checks.have_passed() {
      after.has_valid_cases()
    }

    proved require if before.posts.contents().size() == 0 and has_case and checks.have_passed() {
      after.has_valid_repairs()
    }

    proved require if before.news_read.contents().size() == 0
        and has_post
        and checks.have_passed() {
      after.has_valid_news()
    }

    proved require if before.is_valid() and checks.have_passed() { after.is_valid() }
  }
}

// This is kept apart from the mutations' `has_same_words`, so that a slip there breaks a proof.
fn is_respacing(one: Wording, other: Wording) -> Bool {
  spacing.squeezed(one.title else "") == spacing.squeezed(other.title else "")
    and spacing.squeezed(one.body) == spacing.squeezed(other.body)
}

fn is_true_repair(was: Docket, repaired: Post) -> Bool {
  was.standing() is :hidden
    and not is_respacing(repaired.wording, was.post.wording)
    and was.cases.any(case => case.rulings.is_empty() and case.number == repaired.repaired_case)
}

fn is_fairly_kept(post: Post, case: Case) -> Bool {
  not post.is_deleted and case.flags.all(flag => {
    is_rejected = case.outcome_on(flag.wording) is :rejected
    is_rejected == loses_to_edit(flag, case, post)
      and (is_rejected or not is_respacing(flag.wording, post.wording))
  })
}

// Whether it's on the words that the post had at the case's first ruling, and some other flag
// isn't.
fn loses_to_edit(flag: Flag, case: Case, post: Post) -> Bool {
  first_ruled = case.rulings.first()?.wording else post.wording
  is_respacing(flag.wording, first_ruled)
    and case.flags.any(other => not is_respacing(other.wording, first_ruled))
}

fn is_paced(was: Post, post: Post, now: Moment) -> Bool {
  is_edit = post.wording != was.wording and post.repaired_case == was.repaired_case
  if not is_edit { return post.revisions == was.revisions }
  post.revisions.count > was.revisions.count
    and post.revisions.last_at == now
    and (was.revisions.count < 10 or now - was.revisions.last_at >= 1m)
}

fn State.is_honest_flag(self, user_id: Str, post_id: Int, flag: Flag) -> Bool {
  flag.flagger_id == user_id
    and flag.record == @record_of(user_id)
    and @posts.get(post_id) is some(post)
    and post.author_id != user_id
    and flag.wording == post.wording
}

// Another rule says what a repair has to be.
fn is_amends(was: Post, post: Post) -> Bool {
  post == Post { ..was, is_deleted: true } or post.repaired_case != was.repaired_case
}

fn State.step_count(self, member_id: Str) -> Int {
  @histories.read(member_id, history => history.steps.size) else 0
}

fn State.measure_at(self, member_id: Str, number: Int) -> Measure? {
  try @histories.read(member_id, history => history.steps.get(number)?.measure)
}
