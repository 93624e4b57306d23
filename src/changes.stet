// The ways in which the forum's tables change. Each acts for the user that `tx` names.
part of state

// Posts show only a name, so a second member with the same one could get the first into trouble.
pub fn State.give_name(edit self, member_id: Str, name: UserName) {
  if @names.all_with_key(it => it.name, name_key(name)).keys().any(id => id != member_id) {
    fail error.with_field(error.bad_request("Another member has that name."), "name")
  }

  @names.put(member_id, name)
}

// Returns the topic's id, which is also its first post's.
pub fn State.start_topic(edit self, tx: Tx, board: Board, wording: Wording) -> Int {
  id = @posts.size() + 1
  @posts.insert(id, Post { topic_id: id, author_id: tx.user_id, wording, written_at: tx.now })
  @topics.insert(id, Topic { board, last_post_id: id })
  id
}

pub fn State.add_reply(edit self, tx: Tx, topic_id: Int, body: Body) -> Int {
  topic = @topics.get(topic_id) else fail calls.not_found("There's no such topic.")
  if not @takes_replies(topic_id) {
    fail calls.forbidden("A moderator has removed this topic, so it takes no more replies.")
  }

  id = @posts.size() + 1
  wording = Wording { title: none, body }
  @posts.insert(id, Post { topic_id, author_id: tx.user_id, wording, written_at: tx.now })
  @topics.put(topic_id, Topic { ..topic, last_post_id: id })
  id
}

pub fn State.revise_post(edit self, tx: Tx, id: Int, change: Edit<Wording>) -> Wording {
  visible = @docket_for(tx, id, :revise)
  saved = visible.post
  wording = reworded(visible, change)
  if wording != saved.wording { @posts.put(id, Post { ..saved, wording, is_edited: true }) }
  wording
}

pub fn State.repair_post(edit self, tx: Tx, id: Int, change: Edit<Wording>) -> Wording {
  hidden = @docket_for(tx, id, :repair)
  wording = reworded(hidden, change)
  if wording.has_same_words(hidden.post.wording) {
    fail calls.invalid("A repair has to change what the post says.")
  }

  repaired_case = hidden.open_case()?.number else panic("only an open case hides a post")
  @posts.put(id, Post { ..hidden.post, wording, is_edited: true, repaired_case })
  @mark_read(tx, id, hidden.news_count())
  wording
}

fn reworded(edited: Docket, change: Edit<Wording>) -> Wording {
  saved = edited.post.wording
  wording = change.over(saved)
  if (wording.title is none) != (saved.title is none) {
    fail calls.invalid("A topic needs a title, and a reply can't have one.")
  }

  if wording != saved and edited.bars(wording) {
    fail calls.invalid("A moderator upheld flags on that text, so it can't be put back.")
  }

  wording
}

// The row stays, since the post keeps its place in its topic, and its cases still need rulings.
pub fn State.delete_post(edit self, tx: Tx, seen: Seen<PostVersion>) {
  id = seen.value.id
  saved = @docket_for(tx, id, :delete).post
  seen.check_unchanged(PostVersion { id, wording: saved.wording })
  @posts.put(id, Post { ..saved, is_deleted: true })
}

// `news_count` is what the author was shown, so anything that has happened since stays unread.
pub fn State.mark_read(edit self, tx: Tx, id: Int, news_count: Int) {
  shown = min(news_count, @own_docket(tx, id).news_count())
  _ = @news_read.update((tx.user_id, id), count => { count = max(count, shown) })
}

pub fn State.raise_flag(edit self, tx: Tx, seen: Seen<PostVersion>, reason: Reason, note: Note) {
  id = seen.value.id
  flagged = @docket_for(tx, id, :flag)
  wording = flagged.post.wording
  seen.check_unchanged(PostVersion { id, wording })
  if @cases_flagged_by(tx.user_id).count(it => it.is_waiting()) >= max_waiting_flags {
    fail calls.forbidden(
      "You have {max_waiting_flags} flags waiting. You can flag again once a moderator has ruled on one."
    )
  }

  record = @record_of(tx.user_id)
  number = flagged.open_case()?.number else (flagged.cases.size + 1)
  var open = @cases.get((id, number)) else Case { number }
  open.flags.push(Flag { flagger_id: tx.user_id, reason, note, wording, record, raised_at: tx.now })
  @cases.put((id, number), open)
  if flagged.cases.is_empty() { @news_read.put((flagged.post.author_id, id), 0) }
}

pub fn State.add_ruling(edit self, tx: Tx, seen: Seen<CaseVersion>, verdict: Verdict, note: Note) {
  key = (seen.value.post_id, seen.value.number)
  var ruled = @case_for(tx.user_id, key)
  flagged = @existing_docket(key.0)
  seen.check_unchanged(CaseVersion(flagged, ruled))
  if permissions.verdict_refusal(flagged, ruled, verdict) is some(reason) {
    fail calls.invalid(reason)
  }

  ruled.rulings.push(Ruling { moderator_id: tx.user_id, verdict, note, made_at: tx.now })
  @cases.put(key, ruled)
}
