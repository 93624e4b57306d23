// Who may see and do what. Queries and mutations get their rows from these functions, and don't
// test the user themselves.
part of state

// ## What members see

// A disabled account's name may be abuse, so only moderators get it.
pub fn State.name_for(self, user: User, member_id: Str) -> Text {
  claim if user.role < 1 and @disabled.has(member_id) {
    result == "Former member"
  } else {
    result == @name_of(member_id)
  }

  if @disabled.has(member_id) and not moderates(user) { former_member } else { @name_of(member_id) }
}

fn State.name_of(self, member_id: Str) -> Text { @names.get(member_id) else "" }

pub fn State.topic(self, _user: User, id: Int) -> Topic {
  @topics.get(id) else fail calls.not_found("There's no such topic.")
}

// The ids of a topic's posts, with the oldest first.
pub fn State.posts_in(self, _user: User, topic_id: Int) -> List<Int> {
  @posts.all_with_key(it => it.topic, topic_id).keys()
}

pub fn State.shown_post(self, user: User, id: Int) -> ShownPost {
  claim succeeds == (@posts.row(id) is not none)
  claim if succeeds and @docket(id) is some(saved) {
    ShownPost { ..result, case_numbers: [], author_id: none, sweep_note: none }
      == ShownPost(saved, @name_for(user, saved.post.author_id), user.id)
  }

  claim if succeeds
      and (user.role < Role.moderator.rank() or @posts.row(id)?.author_id == user.id) {
    result.case_numbers.is_empty() and result.author_id is none
  }

  claim if succeeds and @posts.row(id)?.author_id != user.id { result.sweep_note is none }

  found = @existing_docket(id)
  var shown = ShownPost(found, @name_for(user, found.post.author_id), user.id)
  if moderates(user) and @may_review(user.id, id) {
    shown.case_numbers = found.cases.map(it => it.number)
    shown.author_id = found.post.author_id
  }

  if found.post.author_id == user.id and not found.post.is_deleted {
    shown.sweep_note = @sweep_note(user.id, id)
  }

  shown
}

fn State.sweep_note(self, author_id: Str, post_id: Int) -> Text? {
  number = try @swept.get(post_id)
  @histories.read(author_id, history => Text(history.steps[number].note))
}

// A reply's quote, if it has one and the user may read the reply.
pub fn State.shown_quote(self, user: User, reply_id: Int) -> ShownQuote? {
  claim if succeeds and @docket(reply_id) is some(reply) {
    (result is none)
      == (reply.post.quote is none or permissions.readable_wording(reply, user.id) is none)
  }

  claim if succeeds and result is some(shown) {
    @is_faithful(shown, reply_id)
      and @posts.row(reply_id)?.quote is some(saved)
      and @docket(saved.post_id) is some(source)
      and shown.author == @name_for(user, source.post.author_id)
      and @docket(reply_id) is some(reply)
      and (shown.words is not none)
        == permissions.may_read_quote(source, reply, saved.body, user.id)
  }

  // A quote is no way to read a post that's out of view.
  claim if succeeds and result is some(shown) and shown.words is not none {
    @docket(shown.post_id) is some(source)
      and not source.post.is_deleted
      and (source.standing() is :visible or source.post.author_id == user.id)
  }

  // Nor is it a way to keep words up once flags have been upheld or answered by a repair.
  claim if succeeds and result is some(shown) and shown.words is not none {
    @docket(reply_id) is some(reply)
      and reply.post.quote is some(saved)
      and @docket(saved.post_id) is some(source)
      and (source.post.author_id == user.id
        or source.post.wording.body.starts_with(saved.body.first_chars(200))
        or permissions.stands_cleared(source, saved.body)
        or (permissions.is_blameless(source) and permissions.is_blameless(reply)))
  }

  quote = try @saved_quote(reply_id)
  reply = @existing_docket(reply_id)
  if permissions.readable_wording(reply, user.id) is none { return none }
  quoted = @existing_docket(quote.post_id)
  is_readable = permissions.may_read_quote(quoted, reply, quote.body, user.id)
  ShownQuote(quoted, quote.body, @name_for(user, quoted.post.author_id), is_readable)
}

// It's of the post that was quoted, and any words are the start of those that were saved with the
// reply. A rule in rules/posts.stet says that those are what that post said.
spec fn State.is_faithful(self, shown: ShownQuote, reply_id: Int) -> Bool {
  saved = @posts.row(reply_id)?.quote else return false
  source = @posts.row(saved.post_id) else return false
  shown.post_id == saved.post_id
    and (shown.words is none or shown.words == quoting.opening(saved.body))
    and shown.is_edited_since == (shown.words is not none and source.wording.body != saved.body)
}

fn State.saved_quote(self, reply_id: Int) -> Quote? {
  try @posts.read(reply_id, post => post.quote)
}

fn State.existing_docket(self, id: Int) -> Docket {
  @docket(id) else fail calls.not_found("There's no such post.")
}

pub fn State.takes_replies(self, topic_id: Int) -> Bool {
  @docket(topic_id)?.removal_stands() != true
}

pub fn State.is_swept(self, _user: User, post_id: Int) -> Bool { @swept.has(post_id) }

// This and `last_post_in` leave out the replies that are deleted, removed or swept.
pub fn State.reply_count(self, user: User, topic_id: Int) -> Int {
  @posts_in(user, topic_id).count(id => id != topic_id and not @is_gone(id))
}

// The id of the topic's newest reply, or else of its first post.
pub fn State.last_post_in(self, _user: User, topic_id: Int) -> Int {
  for row in @posts.all_with_key(it => it.topic, topic_id).reversed() {
    if not @is_gone(row.key()) { return row.key() }
  }

  topic_id
}

// This is asked of every reply in a listed topic, so it only copies a post that has a case.
fn State.is_gone(self, id: Int) -> Bool {
  claim if @docket(id) is some(found) { result == (found.standing() is :deleted | :removed) }

  @swept.has(id)
    or @posts.read(id, post => post.is_deleted) == true
    or (@cases.count_under(id) > 0 and @docket(id)?.removal_stands() == true)
}

// ## What only they see

// The ids of the user's posts, with the newest first.
pub fn State.own_posts(self, user: User, cursor: Str, limit: Int) -> store.Page<Int> {
  @posts.all_with_key(it => it.author, user.id).reversed().page(cursor, limit, (id, _) => some(id))
}

// The `news_count` of each of their posts that has been hidden or ruled on since they caught up.
pub fn State.unread_news(self, user: User) -> Map<Int, Int> {
  claim if succeeds {
    every id: Int { result.get(id) == @news_for(user.id, id) }
  }

  claim if @has_valid_news() { succeeds }

  var unread = Map<Int, Int>()
  for row in @news_read.all().under(user.id).reversed() {
    invariant every id: Int {
      unread.get(id)
        == if _rest.rows_left().has((user.id, id)) { none } else { @news_for(user.id, id) }
    }

    own = @existing_docket(row.key().1)
    if not own.post.is_deleted and own.news_count() > row.value() {
      unread[own.id] = own.news_count()
    }
  }

  unread
}

spec fn State.news_for(self, author_id: Text, id: Int) -> Int? {
  read_count = try @news_read.row((author_id, id))
  count = news_in(@saved_cases_on(id))
  if @posts.row(id)?.is_deleted == false and count > read_count { count } else { none }
}

pub fn State.own_suspension(self, user: User, now: Moment) -> Suspension? {
  @suspension_of(user.id, now)
}

pub fn State.own_record(self, user: User) -> Record {
  claim result == record_from(@saved_cases_flagged_by(user.id), user.id)

  @record_of(user.id)
}

pub data OwnFlag { case_key: CaseKey, flag: Flag, outcome: FlagOutcome, is_reversal: Bool }

pub fn State.own_flags(self, user: User) -> List<OwnFlag> {
  claim every own in result { own.flag.flagger_id == user.id }

  var found = List<OwnFlag>()
  for (case_key, case) in @cases.all_with_key(it => it.flagger, user.id).to_list() {
    flag = case.flags.first_where(it => it.flagger_id == user.id) else continue
    found.push(OwnFlag {
      case_key,
      flag,
      outcome: CaseStatus { case, is_swept: @swept.has(case_key.0) }.outcome_on(flag.wording),
      is_reversal: case.rulings.size > 1,
    })
  }

  found
}

// ## What members do

// Returns the post if the change's user may do `action` to it. Otherwise the page shows why not.
fn State.docket_for(self, tx: Tx, id: Int, action: PostAction) -> Docket {
  if action is not :repair | :delete { @check_not_suspended(tx) }
  found = @existing_docket(id)
  if permissions.refusal(found, tx.user_id, action) is some(reason) { fail calls.forbidden(reason) }
  found
}

fn State.check_not_suspended(self, tx: Tx) {
  if @suspension_of(tx.user_id, tx.now) is not none {
    fail calls.forbidden("You're suspended, so you can't post, edit or flag.")
  }
}

fn State.own_docket(self, tx: Tx, id: Int) -> Docket {
  found = @existing_docket(id)
  if found.post.author_id != tx.user_id { fail calls.forbidden("That isn't your post.") }
  found
}

// ## Moderators
// To a moderator, the cases on their own posts don't exist. Even a refusal mustn't tell them of
// one.

fn moderates(user: User) -> Bool { user.role >= Role.moderator.rank() }

fn ordinary_member(account: members.Member?) -> members.Member {
  member = account else fail calls.not_found("There's no such member.")
  if member.role >= Role.moderator.rank() {
    fail calls.forbidden("Only an ordinary member can be suspended or swept.")
  }

  member
}

// Returns their id.
fn State.sweepable_member(self, account: members.Member?, now: Moment) -> Text {
  member = ordinary_member(account)
  if not member.disabled and @suspension_of(member.id, now) is none {
    fail calls.invalid("Only a member who is suspended or disabled can be swept.")
  }

  member.id
}

pub fn State.is_suspended(self, _staff: Staff, member_id: Str, now: Moment) -> Bool {
  @suspension_of(member_id, now) is not none
}

fn State.may_review(self, moderator_id: Str, post_id: Int) -> Bool {
  @posts.get(post_id) is some(found) and found.author_id != moderator_id
}

fn State.case_for(self, moderator_id: Str, key: CaseKey) -> Case {
  if @may_review(moderator_id, key.0) and @cases.get(key) is some(found) { return found }
  fail calls.not_found("There's no such case for you to review.")
}

pub fn State.case_file(self, staff: Staff, key: CaseKey, with_verdicts: Bool = false) -> CaseFile {
  claim succeeds
    == (@cases.row(key) is not none
      and @posts.row(key.0) is some(post)
      and post.author_id != staff.id)
  claim if succeeds {
    result.weight == @weight_of(key) / 50 * 50
      and result.version.post_id == key.0
      and result.version.number == @cases.row(key)?.number
  }

  claim if succeeds and @posts.row(key.0)?.is_deleted == true {
    result.version.wording_now is none
      and every text in result.flagged_texts { @cases.row(key)?.has_flag_on(text) == true }
  }

  found = @case_for(staff.id, key)
  CaseFile(@existing_docket(key.0), found, staff.id, with_verdicts, id => @name_of(id))
}

// The quote of the reply that a case is about, even if that reply has been deleted.
pub fn State.case_quote(self, staff: Staff, key: CaseKey) -> ShownQuote? {
  claim if succeeds { (result is none) == (@posts.row(key.0)?.quote is none) }
  claim if succeeds and result is some(shown) {
    @is_faithful(shown, key.0)
      and @posts.row(shown.post_id) is some(source)
      and shown.author == @name_of(source.author_id)
  }

  // It only lacks the words of a deleted post, and has those if it's older or they were flagged.
  claim if succeeds and result is some(shown) and @docket(shown.post_id) is some(source) {
    (shown.words is not none)
      == (not source.post.is_deleted
        or @cases.row(key)?.keeps_quote == true
        or (source.post.author_id != staff.id and any case in source.cases {
          any flag in case.flags { flag.wording.body == @posts.row(key.0)?.quote?.body }
        }))
  }

  found = @case_for(staff.id, key)
  quote = try @saved_quote(key.0)
  quoted = @existing_docket(quote.post_id)
  is_readable = permissions.may_review_quote(quoted, found, quote.body, staff.id)
  ShownQuote(quoted, quote.body, @name_of(quoted.post.author_id), is_readable)
}

fn State.waiting_for(self, moderator_id: Str) -> List<CaseKey> {
  claim every key in result { @awaits(moderator_id, key) }
  claim if @is_valid() {
    every key: CaseKey {
      if @awaits(moderator_id, key) { result.has(key) }
    }
  }

  claim every j in 0..result.size {
    every i in 0..j { @may_precede(result[i], result[j]) }
  }

  unruled = @cases.all_by(it => it.waiting).keys()
  unruled.filter(key => not @swept.has(key.0) and @may_review(moderator_id, key.0))
}

pub spec fn State.awaits(self, moderator_id: Str, key: CaseKey) -> Bool {
  @cases.row(key) is some(case)
    and case.rulings.is_empty()
    and not @swept.has(key.0)
    and @posts.row(key.0) is some(post)
    and post.author_id != moderator_id
}

pub spec fn State.weight_of(self, key: CaseKey) -> Int {
  case = @cases.row(key) else return 0
  case.flags.sum(flag => flag.record.weight())
}

// The heaviest come first, and among equals, the oldest.
pub spec fn State.may_precede(self, key: CaseKey, later: CaseKey) -> Bool {
  if @weight_of(key) != @weight_of(later) { return @weight_of(key) > @weight_of(later) }
  @cases.row(key)?.flags.first() is some(flag)
    and @cases.row(later)?.flags.first() is some(later_flag)
    and flag.raised_at <= later_flag.raised_at
}

pub fn State.waiting_cases(self, staff: Staff) -> List<CaseKey> { @waiting_for(staff.id) }

pub fn State.queue_size(self, user: User) -> Int? {
  if moderates(user) { @waiting_for(user.id).size } else { none }
}

// These are in the order of their latest rulings.
pub fn State.ruled_cases(self, staff: Staff) -> List<CaseKey> {
  @cases.all_by(it => it.ruled).keys().filter(key => @may_review(staff.id, key.0))
}

// ## A member's page
// Nobody sees their own, which would tell them of the flags on their posts.

fn State.check_member_page(self, staff: Staff, member_id: Str) {
  claim succeeds == (member_id != staff.id and @names.has(member_id))

  if member_id == staff.id {
    fail calls.forbidden("You can't see your own member's page.")
  }

  if not @names.has(member_id) { fail calls.not_found("There's no such member.") }
}

pub fn State.member_suspension(self, staff: Staff, member_id: Str, now: Moment) -> Suspension? {
  @check_member_page(staff, member_id)
  @suspension_of(member_id, now)
}

pub fn State.member_history(self, staff: Staff, member_id: Str) -> History {
  claim if member_id == staff.id { fails }

  @check_member_page(staff, member_id)
  @histories.get(member_id) else History {}
}

// How many posts each of the member's sweeps still holds, by its number, if it holds any.
pub fn State.held_counts(self, staff: Staff, member_id: Str) -> Map<Int, Int> {
  @check_member_page(staff, member_id)
  var counts = Map<Int, Int>()
  for id in @posts_by(member_id) {
    if @swept.get(id) is some(number) { counts.get_or_insert(number, 0) += 1 }
  }

  counts
}

// The newest come first.
pub fn State.member_posts(
  self,
  staff: Staff,
  member_id: Str,
  cursor: Str,
  limit: Int,
) -> store.Page<MemberPost> {
  claim if member_id == staff.id { fails }

  @check_member_page(staff, member_id)
  written = @posts.all_with_key(it => it.author_with_deleted, member_id)
  written.reversed()
    .page(cursor, limit, (id, _) => some(MemberPost(@existing_docket(id), @swept.get(id))))
}

// `offense_count` is how many of their other posts are swept or have a flag that stands upheld.
pub data CaseAuthor { id: Text, offense_count: Int }

pub fn State.case_author(self, staff: Staff, key: CaseKey) -> CaseAuthor {
  _ = @case_for(staff.id, key)
  author_id = @existing_docket(key.0).post.author_id
  offense_count = @posts_by(author_id).count(id => id != key.0 and @is_offense(id))
  CaseAuthor { id: author_id, offense_count }
}

fn State.is_offense(self, post_id: Int) -> Bool {
  @swept.has(post_id) or @cases.all().under(post_id).values().any(case => case.has_upheld_flag())
}
