// What the server saves, and the rules that it follows. Rows are held in memory, and each change is
// synced to a log on disk before the reply is sent.
part access
part changes

import server/backend { User }
import server/members
import server/saved_state
import server/store
import ./post { Post, Wording }
import ./roles { Role }

// A form shows the message that follows each `where`.
pub type UserName = Text
  where not it.is_blank() and it.char_count() <= 100, "Enter a name of up to 100 characters."

// Only `names` is public. The other tables can only be read through access.stet, and changed
// through changes.stet, so no query can reach a row or even a key without saying who is asking.
pub type State {
  // By user id. Show these to others, and not email addresses.
  pub names: store.Table<Text, UserName> = store.Table(),
  posts: store.Table<Int, Post> = store.Table(),  // numbered from 1
}

pub State is store.Tables

pub const database = saved_state.Database<State>.new()

// Users sign in with an email address that they've shown is theirs. Their session is in a cookie.
pub const store_options: saved_state.Options = saved_state.Options {
  members: members.Options {
    token_transport: :cookie,
    names: :confirmed_emails,
    // So that an admin who leaves can be removed by another. Any admin can then demote or disable
    // the rest, so say that in your README.
    top_role: Role.admin.rank(),
  },
}

pub State is saved_state.Stored {
  keeps_members = true
  keeps_jobs = true
  staff_role = Role.moderator.rank()  // The lowest rank for an export that takes `Staff`.

  // This runs after every change, whichever mutation, job or sign-up made it. If a rule is broken,
  // nothing is saved.
  fn rules(before: State, after: State, edit tx: saved_state.Tx) {
    // A new table won't compile until it's listed here. Give it a rule, or write `name: _`.
    State { names, posts } = after

    only_own_name = names.all_changes(before.names, (member_id, _, _) => member_id == tx.user_id)
    tx.guard_rule(
      "only moderators can set someone else's name",
      only_own_name or tx.role >= Role.moderator.rank(),
    )

    only_own_posts = posts.all_old_rows(before.posts, post => post.author_id == tx.user_id)
      and posts.all_new_values(before.posts, post => post.author_id, id => id == tx.user_id)
    kept_own_posts = tx.keeps_rule("only its author writes or changes a post", only_own_posts)
    proved require kept_own_posts
  }
}
