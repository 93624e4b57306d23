// Starting a topic, and replying.
part of state

const max_daily_posts = 200

// Returns the topic's id, which is also its first post's.
pub fn State.start_topic(edit self, tx: Tx, board: Board, wording: Wording) -> Int {
  claim succeeds == ((old self).may_post(tx) and not wording.has_blank_part())
  claim if succeeds {
    @posts.row(result)?.wording == wording and @topics.row(result)?.board == board
  }

  id = @add_post(tx, none, wording, none)
  @topics.insert(id, Topic { board, last_post_id: id })
  id
}

pub fn State.add_reply(edit self, tx: Tx, topic_id: Int, body: Body, quoted: PostVersion?) -> Int {
  spec is_removed = (old @swept).has(topic_id)
    or (old self).saved_cases_on(topic_id).any(case => case.verdict() == :remove)
  spec is_quotable = quoted is not some(seen) or (old self).may_quote(topic_id, seen)
  claim if (old @topics).has(topic_id)
      and not is_removed
      and is_quotable
      and not spacing.is_blank(body)
      and (old self).may_post(tx) {
    succeeds
  }

  claim if succeeds { is_quotable }

  claim if succeeds {
    @posts.row(result) is some(post)
      and post.topic_id == topic_id
      and post.wording.body == body
      and post.quote?.post_id == quoted?.id
      and post.quote?.body == quoted?.wording.body
  }

  topic = @topics.get(topic_id) else fail calls.not_found("There's no such topic.")
  if not @takes_replies(topic_id) {
    fail calls.forbidden("A moderator has removed this topic, so it takes no more replies.")
  }

  quote = quoted.map(seen => @quote_of(topic_id, seen))
  id = @add_post(tx, topic_id, Wording { title: none, body }, quote)
  @topics.put(topic_id, Topic { ..topic, last_post_id: id })
  id
}

// The words are compared last, so that a refusal can't confirm a guess at a hidden text.
fn State.quote_of(self, topic_id: Int, seen: PostVersion) -> Quote {
  found = @existing_docket(seen.id)
  if found.post.topic_id != topic_id {
    fail calls.invalid("You can only quote a post in this topic.")
  }

  if found.standing() is not :visible {
    fail calls.forbidden("The post that you quoted is no longer shown. Drop the quote to reply.")
  }

  if found.post.wording != seen.wording {
    fail calls.invalid("The post that you quoted has changed. Quote it again, or drop the quote.")
  }

  Quote { post_id: seen.id, body: found.post.wording.body }
}

spec fn State.may_quote(self, topic_id: Int, seen: PostVersion) -> Bool {
  found = @docket(seen.id) else return false
  found.post.topic_id == topic_id
    and found.post.wording == seen.wording
    and found.standing() is :visible
}

// Posts stay in memory for good, so without a limit one member could fill it in seconds.
fn State.add_post(edit self, tx: Tx, replies_to: Int?, wording: Wording, quote: Quote?) -> Int {
  wording.check_not_blank()
  @check_not_suspended(tx)
  if @posts_today(tx) >= max_daily_posts {
    fail calls.forbidden(
      "You've written {max_daily_posts} posts today, which is the most that anyone can."
    )
  }

  id = @posts.size() + 1
  topic_id = replies_to else id
  @posts.insert(id, Post { topic_id, author_id: tx.user_id, wording, written_at: tx.now, quote })
  id
}

spec fn State.may_post(self, tx: Tx) -> Bool {
  @posts_today(tx) < 200 and @suspension_of(tx.user_id, tx.now) is none
}

fn State.posts_today(self, tx: Tx) -> Int {
  @posts.count_by(it => it.author_day, (tx.user_id, time.date(tx.now)))
}
