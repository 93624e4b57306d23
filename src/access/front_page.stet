// Which topics are listed, in what order, and with how many replies. The whole rule is here:
// - A reply counts unless it's deleted, removed or swept.
// - A topic's time and its place come from its newest reply that counts, or else its first post.
// - A topic that has such a reply is listed for everyone. Any other is listed for those who can
//   read its first post, unless that's swept.
part of state

// `active_post_id` is the post that gives the topic its time and its place. Ids only go up, so the
// highest is the most recent.
pub data Activity { topic_id: Int, active_post_id: Int }

pub fn State.activity_of(self, topic_id: Int) -> Activity {
  for row in @posts.all_with_key(it => it.topic, topic_id).reversed() {
    id = row.key()
    if id != topic_id and @counts(id) { return Activity { topic_id, active_post_id: id } }
  }

  Activity { topic_id, active_post_id: topic_id }
}

pub fn State.reply_count(self, topic_id: Int) -> Int {
  @posts_in(topic_id).count(id => id != topic_id and @counts(id))
}

// The topic's first post as the user sees it, or none if the topic isn't listed for them.
pub fn State.first_post_if_listed(self, user: User, activity: Activity) -> ShownPost? {
  Activity { topic_id, active_post_id } = activity
  has_replies = active_post_id != topic_id
  if has_replies { return @shown_post(user, topic_id) }
  if @swept.has(topic_id) { return none }
  first = @shown_post(user, topic_id)
  if first.wording is none { none } else { first }
}

// This is asked of every reply in a listed topic, so it only copies a post that has a case.
fn State.counts(self, reply_id: Int) -> Bool {
  claim if @docket(reply_id) is some(found) { result == (found.standing() is :visible | :hidden) }

  if @swept.has(reply_id) or @posts.read(reply_id, post => post.is_deleted) == true { return false }
  @cases.count_under(reply_id) == 0 or @docket(reply_id)?.removal_stands() != true
}
