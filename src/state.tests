// These tests break each rule in `State.rules` on purpose. The mutations never do, so nothing else
// would notice if a rule were weakened or removed.

// Returns whether the rules let `user_id` make this edit, starting from a State in which Ann has
// one post.
fn is_allowed(user_id: Str, role: Int = 0, make_edit: fn(edit State)) -> Bool {
  var before = State {}
  before.posts.insert(1, post_by("ann"))
  var after = copy before, tx = saved_state.fake_tx(user_id, Moment.epoch(), role)
  make_edit(edit after)
  saved_state.run_rules(before, after, edit tx)
  tx.broken_rule is none  // It's an Error, whose text() is the rule's message, or else its name.
}

test "only moderators can set someone else's name" {
  expect is_allowed("ann", current => current.names.put("ann", "Ann"))
  expect not is_allowed("bo", current => current.names.put("ann", "Ann"))
  expect is_allowed("bo", Role.moderator.rank(), current => current.names.put("ann", "Ann"))
}

fn post_by(author_id: Str) -> Post {
  Post {
    author_id,
    wording: Wording { title: "Slugs", body: "They're back." },
    written_at: Moment.epoch(),
  }
}

test "only its author writes or changes a post" {
  expect is_allowed("bo", current => current.posts.put(2, post_by("bo")))
  expect not is_allowed("bo", current => current.posts.put(2, post_by("ann")))
  expect not is_allowed("bo", current => current.posts.put(1, post_by("bo")))
}
