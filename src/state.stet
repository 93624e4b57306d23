// What the server saves. Rows are held in memory, and each change is synced to a log on disk
// before the reply is sent.
part access
part access/cases, access/front_page, access/members, access/own, access/posts, access/quotes
part changes/accounts, changes/edits, changes/flags, changes/posts, changes/rulings, changes/steps
part finding
part layout
part privacy
part rules, rules/accounts, rules/cases, rules/posts, rules/steps

import calls { Edit, Seen }
import error
import time
import unicode
import server/backend { Staff, User }
import server/members
import server/saved_state { Tx }
import server/store
import ../share/boards { Board }
import ../share/measures { Span, Term }
import ../share/quoting
import ../share/spacing
import ../share/terms { FlagOutcome, Reason, Verdict }
import ../share/weights { Record, max_waiting_flags }
import ./anonymity
import ./case { Case, CaseStatus, Flag, Note, Ruling, is_keepable, record_from }
import ./case_file { CaseFile, CaseSummary, CaseVersion }
import ./docket { Docket, news_in }
import ./history { History, Measure, Step, Suspension }
import ./member_post { MemberPost }
import ./permissions { PostAction }
import ./post { Post, Quote, Revisions, Topic, Wording }
import ./required_text { Body, StepNote, UserName }
import ./roles { Role }
import ./shown_post { PostVersion, ShownPost }
import ./shown_quote { ShownQuote }

const former_member = "Former member"

// Posts and cases are private. They're only read through access/ and changed through changes/, so a
// query can't stumble on a hidden text, a flag or the index of flaggers. So are histories and
// sweeps, and names, which not everyone may see. Each change acts for the user that its `tx` names.
pub type State {
  // By user id. Show these to others, and not email addresses.
  names: store.Table<Text, UserName, store.InMemory, NameIndexes> = store.Table(),
  pub topics: store.Table<Int, Topic, store.InMemory, TopicIndexes> = store.Table(),
  posts: store.Table<Int, Post, store.InMemory, PostIndexes> = store.Table(),  // numbered from 1
  cases: store.Table<CaseKey, Case, store.InMemory, CaseIndexes> = store.Table(),

  // Each flagged post's `news_count` when its author last caught up, by author and post.
  news_read: store.Table<(Text, Int), Int> = store.Table(),
  histories: store.Table<Text, History> = store.Table(),  // by member

  // The posts that sweeps hold, each with its sweep's number in the author's history. A sweep
  // changes no post or case, so taking a row out of here is all that it takes to restore one.
  swept: store.Table<Int, Int> = store.Table(),

  // The accounts that are disabled. This is a copy, since a query that takes `db` can't read them.
  disabled: store.Table<Text, ()> = store.Table(),
}

pub State is store.Tables

pub data NameIndexes { name: store.Index<Text> }

pub NameIndexes is store.Indexes<Text, UserName> {
  fn add_keys(edit self, _id: Text, name: UserName) { @name.add(name_key(name)) }
}

// Two names count as the same if this gives the same for both. It ignores case and spacing, and
// leaves out control characters, which a page draws as nothing.
fn name_key(name: Str) -> Text {
  var kept = ""
  for char in name.chars {
    if unicode.category(char) is not :control or char.is_space() { kept.push_char(char) }
  }

  unicode.name_key(spacing.squeezed(kept))
}

pub data TopicIndexes { last_post: store.Index<Int> }

pub TopicIndexes is store.Indexes<Int, Topic> {
  fn add_keys(edit self, _id: Int, topic: Topic) { @last_post.add(topic.last_post_id) }
}

pub data PostIndexes {
  topic: store.Index<Int>,
  author: store.Index<Text>,
  author_with_deleted: store.Index<Text>,
  author_day: store.Index<(Text, time.Date)>,
}

pub PostIndexes is store.Indexes<Int, Post> {
  fn add_keys(edit self, _id: Int, post: Post) {
    @topic.add(post.topic_id)
    if not post.is_deleted { @author.add(post.author_id) }
    @author_with_deleted.add(post.author_id)
    @author_day.add((post.author_id, time.date(post.written_at)))
  }
}

pub type CaseKey = (Int, Int)  // the post's id, and the case's number

pub data CaseIndexes {
  flagger: store.Index<Text>,
  waiting: store.Index<(Int, Moment)>,
  ruled: store.Index<Moment>,
}

pub CaseIndexes is store.Indexes<CaseKey, Case> {
  fn add_keys(edit self, _key: CaseKey, case: Case) {
    add_flaggers(edit @flagger, case)
    if case.rulings.last() is some(last) { @ruled.add(last.made_at) }
    if case.is_waiting() and case.flags.first() is some(first) {
      @waiting.add((-case.weight(), first.raised_at))
    }
  }
}

// If this loop were in `add_keys`, a proof would know nothing of the order of `waiting`.
fn add_flaggers(edit index: store.Index<Text>, case: Case) {
  claim every id: Text {
    index.has(id) == ((old index).has(id) or case.has_flag_by(id))
  }

  for flag in case.flags { index.add(flag.flagger_id) }
}

pub const database = saved_state.Database<State>.new()

// Users sign in with an email address that they've shown is theirs. Their session is in a cookie.
pub const store_options: saved_state.Options = saved_state.Options {
  members: members.Options {
    token_transport: :cookie,
    names: :confirmed_emails,
    // So that an admin who leaves can be removed by another. Any admin can then demote or disable
    // the rest.
    top_role: Role.admin.rank(),
  },
}
