// What the server saves. Rows are held in memory, and each change is synced to a log on disk
// before the reply is sent.
part access
part changes
part rules

import server/backend { User }
import server/members
import server/saved_state
import server/store
import ../share/weights { Record }
import ./case { Case, Flag, record_from }
import ./docket { Docket }
import ./post { Post, Wording }
import ./roles { Role }

// A form shows the message that follows each `where`.
pub type UserName = Text
  where not it.is_blank() and it.char_count() <= 100, "Enter a name of up to 100 characters."

// Only `names` is public. The other tables can only be read through access.stet, and changed
// through changes.stet, so no query can reach a row or even a key without saying who is asking.
pub type State {
  // By user id. Show these to others, and not email addresses.
  pub names: store.Table<Text, UserName> = store.Table(),
  posts: store.Table<Int, Post> = store.Table(),  // numbered from 1
  cases: store.Table<CaseKey, Case, store.InMemory, CaseIndexes> = store.Table(),
}

pub State is store.Tables

pub type CaseKey = (Int, Int)  // the post's id, and the case's number

pub data CaseIndexes { flagger: store.Index<Text> }

pub CaseIndexes is store.Indexes<CaseKey, Case> {
  fn add_keys(edit self, _key: CaseKey, case: Case) {
    for flag in case.flags { @flagger.add(flag.flagger_id) }
  }
}

pub const database = saved_state.Database<State>.new()

// Users sign in with an email address that they've shown is theirs. Their session is in a cookie.
pub const store_options: saved_state.Options = saved_state.Options {
  members: members.Options {
    token_transport: :cookie,
    names: :confirmed_emails,
    // So that an admin who leaves can be removed by another. Any admin can then demote or disable
    // the rest, so say that in your README.
    top_role: Role.admin.rank(),
  },
}

fn State.docket(self, id: Int) -> Docket? {
  Docket { id, post: try @posts.get(id), cases: @cases.all().under(id).values() }
}

fn State.record_of(self, member_id: Str) -> Record {
  record_from(@cases.all_with_key(it => it.flagger, member_id).values())
}
