// The rules about posts.
part of state

// ## Any post

fn post_rules(before: State, after: State, edit tx: Tx) {
  only_own_posts = tx.keeps_rule(
    "only its author writes or changes a post",
    after.posts.all_old_rows(before.posts, post => post.author_id == tx.user_id)
      and after.posts.all_new_values(before.posts, post => post.author_id, id => id == tx.user_id),
  )
  proved require only_own_posts

  stays_deleted = tx.keeps_rule(
    "a deleted post never changes again",
    after.posts.all_old_rows(before.posts, post => not post.is_deleted),
  )
  proved require stays_deleted

  never_blank = tx.keeps_rule(
    "no post is given a blank title or body",
    after.posts.all_new_values(
      before.posts,
      post => post.wording,
      wording => {
        not spacing.is_blank(wording.body)
          and (wording.title is not some(title) or not spacing.is_blank(title))
      },
    ),
  )
  proved require never_blank

  within_quota = tx.keeps_rule(
    "nobody writes more than 200 posts in a day",
    after.posts.all_changes(before.posts, (_, old_post, new_post) => {
      post = new_post else return true
      if old_post is some(was) { return post.written_at == was.written_at }
      post.written_at == tx.now
        and after.posts.count_by(it => it.author_day, (post.author_id, time.date(tx.now))) <= 200
    }),
  )
  proved require within_quota

  // If a flag could bring old news back, the author would know that it had been raised.
  only_own_news = tx.keeps_rule(
    "only its author marks a post as read or unread",
    after.news_read.all_changes(before.news_read, (key, old_count, new_count) => {
      key.0 == tx.user_id or new_count == (old_count else 0)
    }),
  )
  proved require only_own_news
}

// ## Replies

fn reply_rules(before: State, after: State, edit tx: Tx) {
  removal_closes = tx.keeps_rule(
    "a topic takes no reply while its first post is swept, or a ruling to remove it stands",
    after.posts.all_changes(before.posts, (id, old_post, new_post) => {
      post = new_post else return true
      is_new_reply = post.topic_id != id and old_post?.topic_id != post.topic_id
      if not is_new_reply { return true }
      first = before.docket(post.topic_id) else return true
      not first.is_swept and first.cases.all(case => case.rulings.last()?.verdict != :remove)
    }),
  )
  proved require removal_closes

  true_quotes = tx.keeps_rule(
    "a quote is what a visible post in its topic said at the time, and never changes",
    after.posts.all_changes(before.posts, (_, old_post, new_post) => {
      post = new_post else return true
      if old_post is some(was) { return post.quote == was.quote }
      quote = post.quote else return true
      before.docket(quote.post_id) is some(quoted)
        and quoted.post.wording.body == quote.body
        and quoted.post.topic_id == post.topic_id
        and quoted.standing() is :visible
    }),
  )
  proved require true_quotes
}

// ## Edits and repairs

fn edit_rules(before: State, after: State, edit tx: Tx) {
  one_repair = tx.keeps_rule(
    "no post is repaired twice",
    after.posts.all_changes(before.posts, (_, old_post, new_post) => {
      old_post?.repaired_case is none or new_post?.repaired_case == old_post?.repaired_case
    }),
  )
  proved require one_repair

  true_repairs = tx.keeps_rule(
    "a repair rewords a hidden post, and answers its open case",
    after.posts.all_changes(before.posts, (id, old_post, new_post) => {
      post = new_post else return true
      post.repaired_case == old_post?.repaired_case
        or (before.docket(id) is some(was) and is_true_repair(was, post))
    }),
  )
  proved require true_repairs

  repair_holds = tx.keeps_rule(
    "a repair isn't edited until it's reviewed",
    after.posts.all_changes(before.posts, (id, old_post, new_post) => {
      number = old_post?.repaired_case else return true
      was = before.docket(id) else return true
      new_post?.wording == was.post.wording
        or was.cases.all(case => case.number != number or not case.rulings.is_empty())
    }),
  )
  proved require repair_holds

  only_by_repair = tx.keeps_rule(
    "a post that's out of view only changes by a repair",
    after.posts.all_changes(before.posts, (id, old_post, new_post) => {
      was = old_post else return true
      new_post?.wording == was.wording
        or new_post?.repaired_case != was.repaired_case
        or before.docket(id)?.standing() == :visible
    }),
  )
  proved require only_by_repair

  upheld_stays_out = tx.keeps_rule(
    "no text is put back while its flags stand upheld, unless it also stands cleared",
    after.posts.all_changes(before.posts, (id, old_post, new_post) => {
      post = new_post else return true
      if old_post?.wording == post.wording { return true }
      was = before.docket(id) else return true
      is_upheld = was.cases.any(case => {
        case.flags.any(flag => {
          case.outcome_on(flag.wording) is :upheld and is_respacing(flag.wording, post.wording)
        })
      })

      not is_upheld or Docket { ..was, post }.is_cleared()
    }),
  )
  proved require upheld_stays_out

  // Flags and rulings are refused if the text has changed since it was read.
  paced_edits = tx.keeps_rule(
    "after ten edits, a post is only edited once a minute",
    after.posts.all_changes(before.posts, (_, old_post, new_post) => {
      was = old_post else return true
      new_post is some(post) and is_paced(was, post, tx.now)
    }),
  )
  proved require paced_edits
}

// This is kept apart from the mutations' `has_same_words`, so that a slip there breaks a proof.
fn is_respacing(one: Wording, other: Wording) -> Bool {
  spacing.squeezed(one.title else "") == spacing.squeezed(other.title else "")
    and spacing.squeezed(one.body) == spacing.squeezed(other.body)
}

fn is_true_repair(was: Docket, repaired: Post) -> Bool {
  was.standing() is :hidden
    and not is_respacing(repaired.wording, was.post.wording)
    and was.cases.any(case => case.rulings.is_empty() and case.number == repaired.repaired_case)
}

fn is_paced(was: Post, post: Post, now: Moment) -> Bool {
  is_edit = post.wording != was.wording and post.repaired_case == was.repaired_case
  if not is_edit { return post.revisions == was.revisions }
  post.revisions.count > was.revisions.count
    and post.revisions.last_at == now
    and (was.revisions.count < 10 or now - was.revisions.last_at >= 1m)
}
