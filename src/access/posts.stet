// What members see of names, topics and posts.
part of state

// A disabled account's name may be abuse, so only moderators get it.
pub fn State.name_for(self, user: User, member_id: Str) -> Text {
  claim if user.role < 1 and @disabled.has(member_id) {
    result == "Former member"
  } else {
    result == @name_of(member_id)
  }

  if @disabled.has(member_id) and not moderates(user) { former_member } else { @name_of(member_id) }
}

fn State.name_of(self, member_id: Str) -> Text { @names.get(member_id) else "" }

pub fn State.topic(self, id: Int) -> Topic {
  @topics.get(id) else fail calls.not_found("There's no such topic.")
}

// The ids of a topic's posts, with the oldest first.
pub fn State.posts_in(self, topic_id: Int) -> List<Int> {
  @posts.all_with_key(it => it.topic, topic_id).keys()
}

pub fn State.takes_replies(self, topic_id: Int) -> Bool {
  @docket(topic_id)?.removal_stands() != true
}

pub fn State.shown_post(self, user: User, id: Int) -> ShownPost {
  claim succeeds == (@posts.row(id) is not none)
  claim if succeeds and @docket(id) is some(saved) {
    ShownPost { ..result, case_numbers: [], author_id: none, sweep_note: none }
      == ShownPost(saved, @name_for(user, saved.post.author_id), user.id)
  }

  claim if succeeds
      and (user.role < Role.moderator.rank() or @posts.row(id)?.author_id == user.id) {
    result.case_numbers.is_empty() and result.author_id is none
  }

  claim if succeeds and @posts.row(id)?.author_id != user.id { result.sweep_note is none }

  found = @existing_docket(id)
  var shown = ShownPost(found, @name_for(user, found.post.author_id), user.id)
  if moderates(user) and @may_review(user.id, id) {
    shown.case_numbers = found.cases.map(it => it.number)
    shown.author_id = found.post.author_id
  }

  if found.post.author_id == user.id and not found.post.is_deleted {
    shown.sweep_note = @sweep_note(user.id, id)
  }

  shown
}

fn State.sweep_note(self, author_id: Str, post_id: Int) -> Text? {
  number = try @swept.get(post_id)
  @histories.read(author_id, history => Text(history.steps[number].note))
}
