// What only a member themselves sees: their posts, news, suspension, record and flags.
part of state

// The ids of the user's posts, with the newest first.
pub fn State.own_posts(self, user: User, cursor: Str, limit: Int) -> store.Page<Int> {
  @posts.all_with_key(it => it.author, user.id).reversed().page(cursor, limit, (id, _) => some(id))
}

// The `news_count` of each of their posts that has been hidden or ruled on since they caught up.
pub fn State.unread_news(self, user: User) -> Map<Int, Int> {
  claim if succeeds {
    every id: Int { result.get(id) == @news_for(user.id, id) }
  }

  claim if @has_valid_news() { succeeds }

  var unread = Map<Int, Int>()
  for row in @news_read.all().under(user.id).reversed() {
    invariant every id: Int {
      unread.get(id)
        == if _rest.rows_left().has((user.id, id)) { none } else { @news_for(user.id, id) }
    }

    own = @existing_docket(row.key().1)
    if not own.post.is_deleted and own.news_count() > row.value() {
      unread[own.id] = own.news_count()
    }
  }

  unread
}

spec fn State.news_for(self, author_id: Text, id: Int) -> Int? {
  read_count = try @news_read.row((author_id, id))
  count = news_in(@saved_cases_on(id))
  if @posts.row(id)?.is_deleted == false and count > read_count { count } else { none }
}

pub fn State.own_suspension(self, user: User, now: Moment) -> Suspension? {
  @suspension_of(user.id, now)
}

pub fn State.own_record(self, user: User) -> Record {
  claim result == record_from(@saved_cases_flagged_by(user.id), user.id)

  @record_of(user.id)
}

pub data OwnFlag { case_key: CaseKey, flag: Flag, outcome: FlagOutcome, is_reversal: Bool }

pub fn State.own_flags(self, user: User) -> List<OwnFlag> {
  claim every own in result { own.flag.flagger_id == user.id }

  var found = List<OwnFlag>()
  for (case_key, case) in @cases.all_with_key(it => it.flagger, user.id).to_list() {
    flag = case.flags.first_where(it => it.flagger_id == user.id) else continue
    found.push(OwnFlag {
      case_key,
      flag,
      outcome: CaseStatus { case, is_swept: @swept.has(case_key.0) }.outcome_on(flag.wording),
      is_reversal: case.rulings.size > 1,
    })
  }

  found
}
