// How a post's cases are laid out. The code takes this for granted when it numbers a case, finds
// the open one or fills the queue.
part of state

pub spec fn State.is_valid(self) -> Bool {
  @has_valid_cases() and @has_valid_repairs() and @has_valid_news()
}

spec fn State.has_valid_cases(self) -> Bool {
  every key: CaseKey {
    if @cases.row(key) is some(case) { @is_in_place(key, case) }
  }
}

spec fn State.has_valid_repairs(self) -> Bool {
  every id: Int {
    if @posts.row(id) is some(post) { @has_repaired_case(id, post) }
  }
}

spec fn State.has_valid_news(self) -> Bool {
  every key: (Text, Int) { @news_read.row(key) is none or @posts.row(key.1) is not none }
}

pub proof fn new_state_is_valid() { claim State {}.is_valid() }

// A post's cases are numbered from 1 with no gaps. Each has a flag, and all but the last have been
// closed by a ruling or a repair. Without a row in `news_read`, the author would get no alerts.
fn State.is_in_place(self, key: CaseKey, case: Case) -> Bool {
  (post_id, number) = key
  post = @posts.get(post_id) else return false
  if case.number != number or number < 1 or case.flags.is_empty() { return false }
  if not @news_read.has((post.author_id, post_id)) { return false }
  if number == 1 { return true }
  earlier = @cases.get((post_id, number - 1)) else return false
  not earlier.rulings.is_empty() or post.repaired_case == number - 1
}

fn State.has_repaired_case(self, id: Int, post: Post) -> Bool {
  number = post.repaired_case else return true
  @cases.has((id, number))
}

proof fn State.numbers_cases_in_turn(self, id: Int, rows: [CaseRow], count: Int) {
  require @is_valid() and is_in_key_order(rows) and 0 <= count <= rows.size
  require every row in rows { @cases.row(row.0) == row.1 and row.0.0 == id }
  require every key: CaseKey {
    if key.0 == id and @cases.row(key) is some(case) { rows.has((key, case)) }
  }

  claim every i in 0..count { rows[i].0.1 == i + 1 }

  if count > 0 {
    @numbers_cases_in_turn(id, rows, count - 1)
    (key, case) = rows[count - 1]
    prove @is_in_place(key, case)
    if count > 1 { prove rows[count - 2].0 < key }
    prove key.1 >= count
    if key.1 > 1 {
      prove @cases.row((id, key.1 - 1)) is some(earlier) and rows.has(((id, key.1 - 1), earlier))
    }

    prove key.1 == count
  }
}
