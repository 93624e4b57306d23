// Who is given a reply's quote, in its topic and in a case.
part of state

// A reply's quote, if it has one and the user may read the reply.
pub fn State.shown_quote(self, user: User, reply_id: Int) -> ShownQuote? {
  claim if succeeds and @docket(reply_id) is some(reply) {
    (result is none)
      == (reply.post.quote is none or permissions.readable_wording(reply, user.id) is none)
  }

  claim if succeeds and result is some(shown) {
    @is_faithful(shown, reply_id)
      and @posts.row(reply_id)?.quote is some(saved)
      and @docket(saved.post_id) is some(source)
      and shown.author == @name_for(user, source.post.author_id)
      and @docket(reply_id) is some(reply)
      and (shown.words is not none)
        == permissions.may_read_quote(source, reply, saved.body, user.id)
  }

  // A quote is no way to read a post that's out of view.
  claim if succeeds and result is some(shown) and shown.words is not none {
    @docket(shown.post_id) is some(source)
      and not source.post.is_deleted
      and (source.standing() is :visible or source.post.author_id == user.id)
  }

  // Nor is it a way to keep words up once flags have been upheld or answered by a repair.
  claim if succeeds and result is some(shown) and shown.words is not none {
    @docket(reply_id) is some(reply)
      and reply.post.quote is some(saved)
      and @docket(saved.post_id) is some(source)
      and (source.post.author_id == user.id
        or source.post.wording.body.starts_with(saved.body.first_chars(200))
        or permissions.stands_cleared(source, saved.body)
        or (permissions.is_blameless(source) and permissions.is_blameless(reply)))
  }

  quote = try @saved_quote(reply_id)
  reply = @existing_docket(reply_id)
  if permissions.readable_wording(reply, user.id) is none { return none }
  quoted = @existing_docket(quote.post_id)
  is_readable = permissions.may_read_quote(quoted, reply, quote.body, user.id)
  ShownQuote(quoted, quote.body, @name_for(user, quoted.post.author_id), is_readable)
}

// The quote of the reply that a case is about, even if that reply has been deleted.
pub fn State.case_quote(self, staff: Staff, key: CaseKey) -> ShownQuote? {
  claim if succeeds { (result is none) == (@posts.row(key.0)?.quote is none) }
  claim if succeeds and result is some(shown) {
    @is_faithful(shown, key.0)
      and @posts.row(shown.post_id) is some(source)
      and shown.author == @name_of(source.author_id)
  }

  // It only lacks the words of a deleted post, and has those if it's older or they were flagged.
  claim if succeeds and result is some(shown) and @docket(shown.post_id) is some(source) {
    (shown.words is not none)
      == (not source.post.is_deleted
        or @cases.row(key)?.keeps_quote == true
        or (source.post.author_id != staff.id and any case in source.cases {
          any flag in case.flags { flag.wording.body == @posts.row(key.0)?.quote?.body }
        }))
  }

  found = @case_for(staff.id, key)
  quote = try @saved_quote(key.0)
  quoted = @existing_docket(quote.post_id)
  is_readable = permissions.may_review_quote(quoted, found, quote.body, staff.id)
  ShownQuote(quoted, quote.body, @name_of(quoted.post.author_id), is_readable)
}

// It's of the post that was quoted, and any words are the start of those that were saved with the
// reply. A rule in rules/posts.stet says that those are what that post said.
spec fn State.is_faithful(self, shown: ShownQuote, reply_id: Int) -> Bool {
  saved = @posts.row(reply_id)?.quote else return false
  source = @posts.row(saved.post_id) else return false
  shown.post_id == saved.post_id
    and (shown.words is none or shown.words == quoting.opening(saved.body))
    and shown.is_edited_since == (shown.words is not none and source.wording.body != saved.body)
}

fn State.saved_quote(self, reply_id: Int) -> Quote? {
  try @posts.read(reply_id, post => post.quote)
}
