// Finding a post's cases and a member's, which nearly every rule rests on. Each is proved to give
// just what reading the whole table would.
part of state

type CaseRow = (CaseKey, Case)

fn State.docket(self, id: Int) -> Docket? {
  claim result?.post == @posts.row(id)
  claim if result is some(found) {
    found.id == id and found.cases == @saved_cases_on(id) and found.is_swept == @swept.has(id)
  }

  // They come in the order of their numbers, and only the last can be open.
  claim if @is_valid() and result is some(found) {
    every i in 0..found.cases.size {
      @cases.row((id, i + 1)) == found.cases[i] and found.cases[i].number == i + 1
    }
  }

  claim if @is_valid() and result is some(found) {
    every number: Int {
      number <= found.cases.size or @cases.row((id, number)) is none
    }
  }

  claim if @is_valid() and result is some(found) {
    every case in found.cases {
      case.number == found.cases.size
        or not case.rulings.is_empty()
        or found.post.repaired_case == case.number
    }
  }

  post = try @posts.get(id)
  rows = @cases.all().under(id).to_list()
  proof @selects(rows, row => row.0.0 == id)
  proof {
    if @is_valid() { @numbers_cases_in_turn(id, rows, rows.size) }
  }

  Docket { id, post, cases: without_keys(rows), is_swept: @swept.has(id) }
}

spec fn State.saved_cases_on(self, post_id: Int) -> [Case] {
  @cases.entries().filter(row => row.0.0 == post_id).map(row => row.1)
}

fn State.suspension_of(self, member_id: Str, now: Moment) -> Suspension? {
  try @histories.read(member_id, history => history.suspension_at(now))
}

// This includes those that they've deleted.
fn State.posts_by(self, author_id: Str) -> List<Int> {
  claim every id: Int { result.has(id) == (@posts.row(id)?.author_id == author_id) }

  @posts.all_with_key(it => it.author_with_deleted, author_id).keys()
}

fn State.cases_flagged_by(self, member_id: Str) -> List<CaseStatus> {
  claim result == @saved_cases_flagged_by(member_id)

  rows = @cases.all_with_key(it => it.flagger, member_id).to_list()
  proof @selects(rows, row => row.1.has_flag_by(member_id))
  @with_status(rows)
}

spec fn State.saved_cases_flagged_by(self, member_id: Str) -> [CaseStatus] {
  @cases.entries()
    .filter(row => row.1.has_flag_by(member_id))
    .map(row => CaseStatus { case: row.1, is_swept: @swept.has(row.0.0) })
}

fn State.record_of(self, member_id: Str) -> Record {
  spec flagged = @saved_cases_flagged_by(member_id)
  claim result.upheld == flagged.count(case => case.has_outcome_for(member_id, :upheld))
  claim result.rejected == flagged.count(case => case.has_outcome_for(member_id, :rejected))

  record_from(@cases_flagged_by(member_id), member_id)
}

// This moves each case, where `map` would copy it.
fn without_keys(take rows: List<CaseRow>) -> List<Case> {
  claim result == (old rows).map(row => row.1)

  var cases = List<Case>()
  for (_, case) in take rows { cases.push(case) }
  cases
}

fn State.with_status(self, take rows: List<CaseRow>) -> List<CaseStatus> {
  claim result == (old rows).map(row => CaseStatus { case: row.1, is_swept: @swept.has(row.0.0) })

  var statuses = List<CaseStatus>()
  for (key, case) in take rows {
    statuses.push(CaseStatus { case, is_swept: @swept.has(key.0) })
  }

  statuses
}

// Rows that come in order, and are just the wanted ones, are what filtering the table gives.
proof fn State.selects(self, rows: [CaseRow], is_wanted: fn(CaseRow) -> Bool) {
  require is_in_key_order(rows)
  require every row in rows { @cases.row(row.0) == row.1 and is_wanted(row) }
  require every row in @cases.entries() {
    if is_wanted(row) { rows.has(row) }
  }

  claim rows == @cases.entries().filter(is_wanted)

  prove is_in_key_order(@cases.entries())
  prove every row in rows { @cases.entries().has(row) }

  have_one_order(rows, @cases.entries().filter(is_wanted))
}

proof fn have_one_order(rows: [CaseRow], others: [CaseRow]) {
  require is_in_key_order(rows) and is_in_key_order(others)
  require every row in rows { others.has(row) }
  require every row in others { rows.has(row) }
  claim rows == others

  same_members_sorted(rows, others, (one, other) => one.0 < other.0)
}

spec fn is_in_key_order(rows: [CaseRow]) -> Bool {
  every j in 0..rows.size {
    every i in 0..j { rows[i].0 < rows[j].0 }
  }
}
