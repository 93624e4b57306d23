// The counts for the list of topics.
part of state

pub fn State.is_swept(self, post_id: Int) -> Bool { @swept.has(post_id) }

// This and `last_post_in` leave out the replies that are deleted, removed or swept.
pub fn State.reply_count(self, topic_id: Int) -> Int {
  @posts_in(topic_id).count(id => id != topic_id and not @is_gone(id))
}

// The id of the topic's newest reply, or else of its first post.
pub fn State.last_post_in(self, topic_id: Int) -> Int {
  for row in @posts.all_with_key(it => it.topic, topic_id).reversed() {
    if not @is_gone(row.key()) { return row.key() }
  }

  topic_id
}

// This is asked of every reply in a listed topic, so it only copies a post that has a case.
fn State.is_gone(self, id: Int) -> Bool {
  claim if @docket(id) is some(found) { result == (found.standing() is :deleted | :removed) }

  @swept.has(id)
    or @posts.read(id, post => post.is_deleted) == true
    or (@cases.count_under(id) > 0 and @docket(id)?.removal_stands() == true)
}
