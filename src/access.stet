// Who may do what: the checks that come before a change. Who may see what is in access/. Queries
// and mutations get their rows from these functions, and don't test the user themselves.
//
// A `pub` function that takes no user gives the same answer to everyone who is signed in, so it
// mustn't return a text, a name or anything about a flag.
part of state

fn moderates(user: User) -> Bool { user.role >= Role.moderator.rank() }

fn State.existing_docket(self, id: Int) -> Docket {
  @docket(id) else fail calls.not_found("There's no such post.")
}

// ## What members do

// Returns the post if the change's user may do `action` to it. Otherwise the page shows why not.
fn State.docket_for(self, tx: Tx, id: Int, action: PostAction) -> Docket {
  if action is not :repair | :delete { @check_not_suspended(tx) }
  found = @existing_docket(id)
  if permissions.refusal(found, tx.user_id, action) is some(reason) { fail calls.forbidden(reason) }
  found
}

fn State.check_not_suspended(self, tx: Tx) {
  if @suspension_of(tx.user_id, tx.now) is not none {
    fail calls.forbidden("You're suspended, so you can't post, edit or flag.")
  }
}

fn State.own_docket(self, tx: Tx, id: Int) -> Docket {
  found = @existing_docket(id)
  if found.post.author_id != tx.user_id { fail calls.forbidden("That isn't your post.") }
  found
}

// ## What moderators do about a member

fn ordinary_member(account: members.Member?) -> members.Member {
  member = account else fail calls.not_found("There's no such member.")
  if member.role >= Role.moderator.rank() {
    fail calls.forbidden("Only an ordinary member can be suspended or swept.")
  }

  member
}

// Returns their id.
fn State.sweepable_member(self, account: members.Member?, now: Moment) -> Text {
  member = ordinary_member(account)
  if not member.disabled and @suspension_of(member.id, now) is none {
    fail calls.invalid("Only a member who is suspended or disabled can be swept.")
  }

  member.id
}
