// What an author does to a post once it's written: editing, repairing, deleting, and reading its
// news.
part of state

pub fn State.revise_post(edit self, tx: Tx, id: Int, change: Edit<Wording>) -> Wording {
  claim if (old self).fair_edit(tx.user_id, id, :revise, change) is not none
      and (old self).suspension_of(tx.user_id, tx.now) is none
      and (old @posts).row(id) is some(post)
      and (post.revisions.count < 10 or tx.now - post.revisions.last_at >= 1m) {
    succeeds
  }

  claim if succeeds {
    @posts.row(id)?.wording == result and (old self).typed(id, change) == result
  }

  visible = @docket_for(tx, id, :revise)
  saved = visible.post
  wording = reworded(visible, change)
  if wording == saved.wording { return wording }
  if not saved.revisions.allow_another(tx.now) {
    fail calls.forbidden("You've edited this post many times. Wait a minute, and save it again.")
  }

  revisions = Revisions { count: saved.revisions.count + 1, last_at: tx.now }
  @posts.put(id, Post { ..saved, wording, is_edited: true, revisions })
  wording
}

pub fn State.repair_post(edit self, tx: Tx, id: Int, change: Edit<Wording>) -> Wording {
  claim if (old self).fair_edit(tx.user_id, id, :repair, change) is some(typed)
      and (old @posts).row(id) is some(post)
      and not typed.has_same_words(post.wording) {
    succeeds
  }

  claim if succeeds {
    @posts.row(id)?.wording == result and (old self).typed(id, change) == result
  }

  // A repair brings the post back at once.
  claim if succeeds and (old self).is_valid() {
    @docket(id) is some(repaired) and repaired.standing() is :visible
  }

  hidden = @docket_for(tx, id, :repair)
  wording = reworded(hidden, change)
  if wording.has_same_words(hidden.post.wording) {
    fail calls.invalid("A repair has to change what the post says.")
  }

  repaired_case = hidden.open_case()?.number else panic("only an open case hides a post")
  prove if @is_valid() {
    every case in hidden.cases { not case.rulings.is_empty() or case.number == repaired_case }
  }

  @posts.put(id, Post { ..hidden.post, wording, is_edited: true, repaired_case })
  @mark_read(tx, id, hidden.news_count())
  prove @saved_cases_on(id) == hidden.cases
  prove every case in hidden.cases { case.rulings.last()?.verdict != :remove }
  wording
}

// What the person typed, unless their screen was out of date.
spec fn State.typed(self, id: Int, change: Edit<Wording>) -> Wording? {
  post = try @posts.row(id)
  if change.over(post.wording) returns wording { wording } else { none }
}

// The same, if they may make that change and the text isn't blank or barred.
spec fn State.fair_edit(
  self,
  user_id: Str,
  id: Int,
  action: PostAction,
  change: Edit<Wording>,
) -> Wording? {
  (found, wording) = (try @docket(id), try @typed(id, change))
  is_fair = permissions.refusal(found, user_id, action) is none
    and (wording.title is none) == (found.post.wording.title is none)
    and not wording.has_blank_part()
    and not found.bars(wording)
  if is_fair { wording } else { none }
}

fn reworded(edited: Docket, change: Edit<Wording>) -> Wording {
  saved = edited.post.wording
  wording = change.over(saved)
  if (wording.title is none) != (saved.title is none) {
    fail calls.invalid("A topic needs a title, and a reply can't have one.")
  }

  if wording == saved { return wording }
  wording.check_not_blank()
  if edited.bars(wording) {
    fail calls.invalid("A moderator upheld flags on that text, so it can't be put back.")
  }

  wording
}

// The row stays, since the post keeps its place in its topic, and its cases still need rulings.
pub fn State.delete_post(edit self, tx: Tx, seen: Seen<PostVersion>) {
  claim succeeds
    == ((old @posts).row(seen.value.id) is some(post)
      and post.author_id == tx.user_id
      and not post.is_deleted
      and post.wording == seen.value.wording)
  claim if succeeds { @posts.row(seen.value.id)?.is_deleted == true }

  id = seen.value.id
  saved = @docket_for(tx, id, :delete).post
  seen.check_unchanged(PostVersion { id, wording: saved.wording })
  @posts.put(id, Post { ..saved, is_deleted: true })
}

// `news_count` is what the author was shown, so anything that has happened since stays unread.
pub fn State.mark_read(edit self, tx: Tx, id: Int, news_count: Int) {
  shown = min(news_count, @own_docket(tx, id).news_count())

  // Only a flagged post has a row, so the time taken to save one unchanged would give a flag away.
  key = (tx.user_id, id)
  if @news_read.get(key) is some(count) and count < shown { @news_read.put(key, shown) }
}
