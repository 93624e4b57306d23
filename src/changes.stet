// The ways in which the forum's tables change. Each acts for the user that `tx` names.
part of state

const max_daily_posts = 200

pub fn State.give_name(edit self, member_id: Str, name: UserName) {
  if @name_refusal(member_id, name) is some(reason) {
    fail error.with_field(error.bad_request(reason), "name")
  }

  @names.put(member_id, name)
}

// Posts show only a name, so a second member with the same one could get the first into trouble.
fn State.name_refusal(self, member_id: Str, name: UserName) -> error.Sentence? {
  if spacing.is_blank(name) { return "Enter a name of up to 100 characters." }
  key = name_key(name)
  if key == name_key(former_member) { return "That name is kept for disabled accounts." }
  is_taken = @names.all_with_key(it => it.name, key).keys().any(id => id != member_id)
  if is_taken { "Another member has that name." } else { none }
}

// Gives them the first of "Admin", "Admin 2" and so on that nobody has.
pub fn State.name_admin(edit self, member_id: Str) {
  var name = "Admin", number = 1
  while @names.count_by(it => it.name, name_key(name)) > 0 {
    number += 1
    name = "Admin {number}"
  }

  @names.insert(member_id, UserName.of(name) else panic("a numbered name is short"))
}

// Call this after whatever may have disabled or enabled the account.
pub fn State.copy_disabled(edit self, tx: Tx, member_id: Str) {
  is_disabled = tx.members.get(member_id)?.disabled == true
  if is_disabled == @disabled.has(member_id) { return }
  if is_disabled { @disabled.insert(member_id, ()) } else { @disabled.remove(member_id) }
}

pub fn State.forget_member(edit self, member_id: Str) {
  @names.remove(member_id)
  @disabled.remove(member_id)
}

// Returns the topic's id, which is also its first post's.
pub fn State.start_topic(edit self, tx: Tx, board: Board, wording: Wording) -> Int {
  claim succeeds == ((old self).may_post(tx) and not wording.has_blank_part())
  claim if succeeds {
    @posts.row(result)?.wording == wording and @topics.row(result)?.board == board
  }

  id = @add_post(tx, none, wording, none)
  @topics.insert(id, Topic { board, last_post_id: id })
  id
}

pub fn State.add_reply(edit self, tx: Tx, topic_id: Int, body: Body, quoted: PostVersion?) -> Int {
  spec is_removed = (old @swept).has(topic_id)
    or (old self).saved_cases_on(topic_id).any(case => case.verdict() == :remove)
  spec is_quotable = quoted is not some(seen) or (old self).may_quote(topic_id, seen)
  claim if (old @topics).has(topic_id)
      and not is_removed
      and is_quotable
      and not spacing.is_blank(body)
      and (old self).may_post(tx) {
    succeeds
  }

  claim if succeeds { is_quotable }

  claim if succeeds {
    @posts.row(result) is some(post)
      and post.topic_id == topic_id
      and post.wording.body == body
      and post.quote?.post_id == quoted?.id
      and post.quote?.body == quoted?.wording.body
  }

  topic = @topics.get(topic_id) else fail calls.not_found("There's no such topic.")
  if not @takes_replies(topic_id) {
    fail calls.forbidden("A moderator has removed this topic, so it takes no more replies.")
  }

  quote = quoted.map(seen => @quote_of(topic_id, seen))
  id = @add_post(tx, topic_id, Wording { title: none, body }, quote)
  @topics.put(topic_id, Topic { ..topic, last_post_id: id })
  id
}

// The words are compared last, so that a refusal can't confirm a guess at a hidden text.
fn State.quote_of(self, topic_id: Int, seen: PostVersion) -> Quote {
  found = @existing_docket(seen.id)
  if found.post.topic_id != topic_id {
    fail calls.invalid("You can only quote a post in this topic.")
  }

  if found.standing() is not :visible {
    fail calls.forbidden("The post that you quoted is no longer shown. Drop the quote to reply.")
  }

  if found.post.wording != seen.wording {
    fail calls.invalid("The post that you quoted has changed. Quote it again, or drop the quote.")
  }

  Quote { post_id: seen.id, body: found.post.wording.body }
}

spec fn State.may_quote(self, topic_id: Int, seen: PostVersion) -> Bool {
  found = @docket(seen.id) else return false
  found.post.topic_id == topic_id
    and found.post.wording == seen.wording
    and found.standing() is :visible
}

// Posts stay in memory for good, so without a limit one member could fill it in seconds.
fn State.add_post(edit self, tx: Tx, replies_to: Int?, wording: Wording, quote: Quote?) -> Int {
  wording.check_not_blank()
  @check_not_suspended(tx)
  if @posts_today(tx) >= max_daily_posts {
    fail calls.forbidden(
      "You've written {max_daily_posts} posts today, which is the most that anyone can."
    )
  }

  id = @posts.size() + 1
  topic_id = replies_to else id
  @posts.insert(id, Post { topic_id, author_id: tx.user_id, wording, written_at: tx.now, quote })
  id
}

spec fn State.may_post(self, tx: Tx) -> Bool {
  @posts_today(tx) < 200 and @suspension_of(tx.user_id, tx.now) is none
}

fn State.posts_today(self, tx: Tx) -> Int {
  @posts.count_by(it => it.author_day, (tx.user_id, time.date(tx.now)))
}

pub fn State.revise_post(edit self, tx: Tx, id: Int, change: Edit<Wording>) -> Wording {
  claim if (old self).fair_edit(tx.user_id, id, :revise, change) is not none
      and (old self).suspension_of(tx.user_id, tx.now) is none
      and (old @posts).row(id) is some(post)
      and (post.revisions.count < 10 or tx.now - post.revisions.last_at >= 1m) {
    succeeds
  }

  claim if succeeds {
    @posts.row(id)?.wording == result and (old self).typed(id, change) == result
  }

  visible = @docket_for(tx, id, :revise)
  saved = visible.post
  wording = reworded(visible, change)
  if wording == saved.wording { return wording }
  if not saved.revisions.allow_another(tx.now) {
    fail calls.forbidden("You've edited this post many times. Wait a minute, and save it again.")
  }

  revisions = Revisions { count: saved.revisions.count + 1, last_at: tx.now }
  @posts.put(id, Post { ..saved, wording, is_edited: true, revisions })
  wording
}

pub fn State.repair_post(edit self, tx: Tx, id: Int, change: Edit<Wording>) -> Wording {
  claim if (old self).fair_edit(tx.user_id, id, :repair, change) is some(typed)
      and (old @posts).row(id) is some(post)
      and not typed.has_same_words(post.wording) {
    succeeds
  }

  claim if succeeds {
    @posts.row(id)?.wording == result and (old self).typed(id, change) == result
  }

  // A repair brings the post back at once.
  claim if succeeds and (old self).is_valid() {
    @docket(id) is some(repaired) and repaired.standing() is :visible
  }

  hidden = @docket_for(tx, id, :repair)
  wording = reworded(hidden, change)
  if wording.has_same_words(hidden.post.wording) {
    fail calls.invalid("A repair has to change what the post says.")
  }

  repaired_case = hidden.open_case()?.number else panic("only an open case hides a post")
  prove if @is_valid() {
    every case in hidden.cases { not case.rulings.is_empty() or case.number == repaired_case }
  }

  @posts.put(id, Post { ..hidden.post, wording, is_edited: true, repaired_case })
  @mark_read(tx, id, hidden.news_count())
  prove @saved_cases_on(id) == hidden.cases
  prove every case in hidden.cases { case.rulings.last()?.verdict != :remove }
  wording
}

// What the person typed, unless their screen was out of date.
spec fn State.typed(self, id: Int, change: Edit<Wording>) -> Wording? {
  post = try @posts.row(id)
  if change.over(post.wording) returns wording { wording } else { none }
}

// The same, if they may make that change and the text isn't blank or barred.
spec fn State.fair_edit(
  self,
  user_id: Str,
  id: Int,
  action: PostAction,
  change: Edit<Wording>,
) -> Wording? {
  (found, wording) = (try @docket(id), try @typed(id, change))
  is_fair = permissions.refusal(found, user_id, action) is none
    and (wording.title is none) == (found.post.wording.title is none)
    and not wording.has_blank_part()
    and not found.bars(wording)
  if is_fair { wording } else { none }
}

fn reworded(edited: Docket, change: Edit<Wording>) -> Wording {
  saved = edited.post.wording
  wording = change.over(saved)
  if (wording.title is none) != (saved.title is none) {
    fail calls.invalid("A topic needs a title, and a reply can't have one.")
  }

  if wording == saved { return wording }
  wording.check_not_blank()
  if edited.bars(wording) {
    fail calls.invalid("A moderator upheld flags on that text, so it can't be put back.")
  }

  wording
}

// The row stays, since the post keeps its place in its topic, and its cases still need rulings.
pub fn State.delete_post(edit self, tx: Tx, seen: Seen<PostVersion>) {
  claim succeeds
    == ((old @posts).row(seen.value.id) is some(post)
      and post.author_id == tx.user_id
      and not post.is_deleted
      and post.wording == seen.value.wording)
  claim if succeeds { @posts.row(seen.value.id)?.is_deleted == true }

  id = seen.value.id
  saved = @docket_for(tx, id, :delete).post
  seen.check_unchanged(PostVersion { id, wording: saved.wording })
  @posts.put(id, Post { ..saved, is_deleted: true })
}

// `news_count` is what the author was shown, so anything that has happened since stays unread.
pub fn State.mark_read(edit self, tx: Tx, id: Int, news_count: Int) {
  shown = min(news_count, @own_docket(tx, id).news_count())

  // Only a flagged post has a row, so the time taken to save one unchanged would give a flag away.
  key = (tx.user_id, id)
  if @news_read.get(key) is some(count) and count < shown { @news_read.put(key, shown) }
}

pub fn State.raise_flag(edit self, tx: Tx, seen: Seen<PostVersion>, reason: Reason, note: Note) {
  claim succeeds
    == ((old self).takes_flag(tx.user_id, seen.value)
      and (old self).suspension_of(tx.user_id, tx.now) is none)

  claim if succeeds {
    any key: CaseKey {
      key.0 == seen.value.id
        and @cases.row(key)?.flags.last() is some(flag)
        and flag.flagger_id == tx.user_id
        and flag.reason == reason
        and flag.note == note
        and flag.raised_at == tx.now
    }
  }

  id = seen.value.id
  flagged = @docket_for(tx, id, :flag)
  wording = flagged.post.wording
  seen.check_unchanged(PostVersion { id, wording })
  waiting_count = @cases_flagged_by(tx.user_id).count(it => it.is_waiting())
  if waiting_count >= max_waiting_flags {
    // A restoring can leave them with more than the limit.
    excess = waiting_count - max_waiting_flags
    rulings = if excess == 0 { "one" } else { "{excess + 1} of them" }
    fail calls.forbidden(
      "You have {waiting_count} flags waiting. You can flag again once a moderator has ruled on {rulings}."
    )
  }

  record = @record_of(tx.user_id)
  number = flagged.open_case()?.number else (flagged.cases.size + 1)
  keeps_quote = flagged.post.quote is some(quote)
    and @posts.read(quote.post_id, post => post.is_deleted) == false
  var open = @cases.get((id, number)) else Case { number, keeps_quote }
  open.flags.push(Flag { flagger_id: tx.user_id, reason, note, wording, record, raised_at: tx.now })
  @cases.put((id, number), open)
  news_key = (flagged.post.author_id, id)
  if not @news_read.has(news_key) { @news_read.insert(news_key, 0) }
}

spec fn State.takes_flag(self, member_id: Str, seen: PostVersion) -> Bool {
  found = @docket(seen.id) else return false
  found.post.author_id != member_id
    and found.post.wording == seen.wording
    and found.standing() is :visible
    and not found.is_cleared()
    and not found.has_open_flag_by(member_id)
    and @saved_cases_flagged_by(member_id)
        .count(it => it.case.rulings.is_empty() and not it.is_swept)
      < 20
}

pub fn State.add_ruling(edit self, tx: Tx, seen: Seen<CaseVersion>, verdict: Verdict, note: Note) {
  spec seen_key = (seen.value.post_id, seen.value.number)

  // A moderator with an up-to-date screen can always remove or clear someone else's post, and can
  // keep its text if that would uphold no flag on it, unless a sweep has settled the case.
  claim if (old @cases).row(seen_key) is some(was)
      and (old self).docket(seen_key.0) is some(found)
      and found.post.author_id != tx.user_id
      and seen.value == CaseVersion(found, was)
      and (verdict is not :keep_edit
        or (not found.post.is_deleted and is_keepable(was, found.post.wording)))
      and not (found.is_swept and was.rulings.is_empty())
      and was.verdict() != verdict {
    succeeds
  }

  // No ruling covers a flag, a ruling or a text that its moderator didn't see.
  claim if succeeds
      and (old @cases).row(seen_key) is some(was)
      and (old @posts).row(seen_key.0) is some(post) {
    seen.value.flag_count == was.flags.size
      and seen.value.ruling_count == was.rulings.size
      and (post.is_deleted or seen.value.wording_now == post.wording)
  }

  // The ruling goes last, so it's the one that stands, and nothing else changes.
  claim if succeeds {
    (old @cases).row(seen_key) is some(was)
      and @cases.row(seen_key) is some(case)
      and case == Case { ..was, rulings: case.rulings }
      and case.rulings.last() is some(last)
      and case.rulings
        == was.rulings
          + [Ruling { ..last, moderator_id: tx.user_id, verdict, note, made_at: tx.now }]
      and @posts.row(seen_key.0) is some(post)
      and last.wording == post.wording
      and (verdict is not :keep_edit or is_fairly_kept(post, case))
      and @cases.differs_only_at(old @cases, seen_key)
      and identical(self, State { ..old self, cases: @cases })
  }

  key = (seen.value.post_id, seen.value.number)
  var ruled = @case_for(tx.user_id, key)
  flagged = @existing_docket(key.0)
  seen.check_unchanged(CaseVersion(flagged, ruled))
  if permissions.verdict_refusal(flagged, ruled, verdict) is some(reason) {
    fail calls.invalid(reason)
  }

  wording = flagged.post.wording
  kept_texts: List<Wording> = if verdict is :keep_edit { ruled.texts_to_keep(wording) } else { [] }
  ruled.rulings.push(Ruling {
    moderator_id: tx.user_id,
    verdict,
    note,
    made_at: tx.now,
    kept_texts,
    wording,
  })

  prove if verdict is :keep_edit { is_fairly_kept(flagged.post, ruled) }
  @cases.put(key, ruled)
}
