// What moderators see of cases. To a moderator, the cases on their own posts don't exist. Even a
// refusal mustn't tell them of one.
part of state

// ## One case

fn State.may_review(self, moderator_id: Str, post_id: Int) -> Bool {
  @posts.get(post_id) is some(found) and found.author_id != moderator_id
}

fn State.case_for(self, moderator_id: Str, key: CaseKey) -> Case {
  if @may_review(moderator_id, key.0) and @cases.get(key) is some(found) { return found }
  fail calls.not_found("There's no such case for you to review.")
}

pub fn State.case_file(self, staff: Staff, key: CaseKey) -> CaseFile {
  claim succeeds
    == (@cases.row(key) is not none
      and @posts.row(key.0) is some(post)
      and post.author_id != staff.id)
  claim if succeeds {
    result.weight == @weight_of(key) / 50 * 50
      and result.version.post_id == key.0
      and result.version.number == @cases.row(key)?.number
  }

  claim if succeeds and @posts.row(key.0)?.is_deleted == true {
    result.version.wording_now is none
      and every text in result.flagged_texts { @cases.row(key)?.has_flag_on(text) == true }
  }

  found = @case_for(staff.id, key)
  CaseFile(@existing_docket(key.0), found, staff.id, id => @name_of(id))
}

pub fn State.case_summary(self, staff: Staff, key: CaseKey) -> CaseSummary {
  claim succeeds
    == (@cases.row(key) is not none
      and @posts.row(key.0) is some(post)
      and post.author_id != staff.id)
  claim if succeeds {
    result.weight == @weight_of(key) / 50 * 50
      and result.post_id == key.0
      and result.number == @cases.row(key)?.number
      and every text in result.flagged_texts { @cases.row(key)?.has_flag_on(text) == true }
  }

  found = @case_for(staff.id, key)
  CaseSummary(@existing_docket(key.0), found, id => @name_of(id))
}

// `offense_count` is how many of their other posts are swept or have a flag that stands upheld.
pub data CaseAuthor { id: Text, offense_count: Int }

pub fn State.case_author(self, staff: Staff, key: CaseKey) -> CaseAuthor {
  _ = @case_for(staff.id, key)
  author_id = @existing_docket(key.0).post.author_id
  offense_count = @posts_by(author_id).count(id => id != key.0 and @is_offense(id))
  CaseAuthor { id: author_id, offense_count }
}

fn State.is_offense(self, post_id: Int) -> Bool {
  @swept.has(post_id) or @cases.all().under(post_id).values().any(case => case.has_upheld_flag())
}

// ## The queue, and past rulings

fn State.waiting_for(self, moderator_id: Str) -> List<CaseKey> {
  claim every key in result { @awaits(moderator_id, key) }
  claim if @is_valid() {
    every key: CaseKey {
      if @awaits(moderator_id, key) { result.has(key) }
    }
  }

  claim every j in 0..result.size {
    every i in 0..j { @may_precede(result[i], result[j]) }
  }

  unruled = @cases.all_by(it => it.waiting).keys()
  unruled.filter(key => not @swept.has(key.0) and @may_review(moderator_id, key.0))
}

pub spec fn State.awaits(self, moderator_id: Str, key: CaseKey) -> Bool {
  @cases.row(key) is some(case)
    and case.rulings.is_empty()
    and not @swept.has(key.0)
    and @posts.row(key.0) is some(post)
    and post.author_id != moderator_id
}

pub spec fn State.weight_of(self, key: CaseKey) -> Int {
  case = @cases.row(key) else return 0
  case.flags.sum(flag => flag.record.weight())
}

// The heaviest come first, and among equals, the oldest.
pub spec fn State.may_precede(self, key: CaseKey, later: CaseKey) -> Bool {
  if @weight_of(key) != @weight_of(later) { return @weight_of(key) > @weight_of(later) }
  @cases.row(key)?.flags.first() is some(flag)
    and @cases.row(later)?.flags.first() is some(later_flag)
    and flag.raised_at <= later_flag.raised_at
}

pub fn State.waiting_cases(self, staff: Staff) -> List<CaseKey> { @waiting_for(staff.id) }

pub fn State.queue_size(self, user: User) -> Int? {
  if moderates(user) { @waiting_for(user.id).size } else { none }
}

// These are in the order of their latest rulings.
pub fn State.ruled_cases(self, staff: Staff) -> List<CaseKey> {
  @cases.all_by(it => it.ruled).keys().filter(key => @may_review(staff.id, key.0))
}
