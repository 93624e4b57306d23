// These tests break each rule in `State.rules` on purpose. The mutations never do, so nothing else
// would notice if a rule were weakened or removed.
import ./case { flag_by, polite, ruling }
import ./docket { post_by }

const moderator = Role.moderator.rank()
const new_id = 7

// Ann has written six posts. Bo has flagged the first, the second is hidden, the third has been
// repaired, and the fourth has been removed and deleted. The fifth's repair is waiting for a
// ruling, and the sixth has been cleared.
fn sample_state() -> State {
  var sample = State {}
  sample.posts.insert(1, post_by("ann"))
  sample.cases.insert((1, 1), Case { flags: [flag_by("bo")] })
  sample.posts.insert(2, post_by("ann"))
  sample.cases.insert((2, 1), Case { flags: ["bo", "cy", "di"].map(id => flag_by(id)) })
  sample.posts.insert(3, Post { ..post_by("ann"), wording: polite, repaired_case: 1 })
  sample.cases.insert((3, 1), Case { flags: [flag_by("di")], rulings: [ruling(:keep_edit)] })
  sample.posts.insert(4, Post { ..post_by("ann"), is_deleted: true })
  sample.cases.insert((4, 1), Case { flags: [flag_by("bo")], rulings: [ruling(:remove)] })
  sample.posts.insert(5, Post { ..post_by("ann"), wording: polite, repaired_case: 1 })
  sample.cases.insert((5, 1), Case { flags: ["bo", "cy", "di"].map(id => flag_by(id)) })
  sample.posts.insert(6, post_by("ann"))
  sample.cases.insert((6, 1), Case { flags: [flag_by("bo")], rulings: [ruling(:clear)] })
  sample
}

fn is_allowed(user_id: Str, role: Int = 0, make_edit: fn(edit State)) -> Bool {
  before = sample_state()
  var after = copy before, tx = saved_state.fake_tx(user_id, Moment.epoch(), role)
  make_edit(edit after)
  saved_state.run_rules(before, after, edit tx)
  tx.broken_rule is none
}

fn may_change_post(user_id: Str, id: Int, change: fn(edit Post)) -> Bool {
  is_allowed(user_id, moderator, current => { _ = current.posts.update(id, change) })
}

fn may_change_case(user_id: Str, post_id: Int, role: Int = 0, change: fn(edit Case)) -> Bool {
  is_allowed(user_id, role, current => { _ = current.cases.update((post_id, 1), change) })
}

test "only moderators can set someone else's name" {
  expect is_allowed("ann", current => current.names.put("ann", "Ann"))
  expect not is_allowed("bo", current => current.names.put("ann", "Ann"))
  expect is_allowed("bo", moderator, current => current.names.put("ann", "Ann"))
}

test "only its author writes or changes a post" {
  expect is_allowed("bo", current => current.posts.put(new_id, post_by("bo")))
  expect not is_allowed("bo", current => current.posts.put(new_id, post_by("ann")))
  expect not is_allowed("bo", current => current.posts.put(1, post_by("bo")))
  expect may_change_post("ann", 1, post => { post.wording = polite })
  expect not may_change_post("mo", 1, post => { post.wording = polite })
}

test "a deleted post never changes again" {
  expect may_change_post("ann", 2, post => { post.is_deleted = true })
  expect not may_change_post("ann", 4, post => { post.is_deleted = false })
  expect not may_change_post("ann", 4, post => { post.is_edited = true })
}

test "a repair rewords a hidden post, and answers its open case" {
  expect may_repair(2, "Sorry.", 1)
  expect not may_repair(1, "Sorry.", 1)
  expect not may_repair(2, "Sorry.", 2)
  expect not may_repair(2, " You\nfool.", 1)
  born_repaired = Post { ..post_by("bo"), repaired_case: 1 }
  expect not is_allowed("bo", current => current.posts.put(new_id, born_repaired))
}

fn may_repair(id: Int, body: Body, repaired_case: Int) -> Bool {
  may_change_post("ann", id, post => {
    post = Post { ..post, wording: Wording { title: none, body }, repaired_case }
  })
}

test "a repair isn't edited until it's reviewed" {
  expect may_change_post("ann", 3, post => { post.wording.body = "Sorry." })
  expect not may_change_post("ann", 5, post => { post.wording.body = "Sorry." })
  expect may_change_post("ann", 5, post => { post.is_deleted = true })
}

test "no post is repaired twice" {
  expect not may_change_post("ann", 3, post => { post.repaired_case = 2 })
  expect not may_change_post("ann", 3, post => { post.repaired_case = none })
}

test "a post that's out of view only changes by a repair" {
  expect not may_change_post("ann", 2, post => { post.wording = polite })
  expect may_change_post("ann", 2, post => {
    post = Post { ..post, wording: polite, repaired_case: 1 }
  })
}

test "no text is put back while its flags stand upheld" {
  expect not may_change_post("ann", 3, post => { post.wording.body = "You fool." })
  expect not may_change_post("ann", 3, post => { post.wording.body = " You\nfool." })
  expect may_change_post("ann", 3, post => { post.wording.body = "Sorry." })
}

test "a topic takes no reply while a ruling to remove its first post stands" {
  topic_id = each(1..=4)
  reply = Post { ..post_by("bo"), topic_id }
  expect is_allowed("bo", current => current.posts.put(new_id, reply)) == (topic_id != 4)
  expect may_change_post("ann", 2, post => { post.topic_id = topic_id }) == (topic_id != 4)
}

test "no flag or ruling is changed or erased" {
  expect not is_allowed("mo", moderator, current => current.cases.remove((1, 1)))
  expect not may_change_case("bo", 1, case => case.flags.clear())
  expect not may_change_case("bo", 1, case => { case.flags[0].record.upheld = 9 })
  expect not may_change_case("mo", 3, moderator, case => { case.rulings[0].verdict = :clear })
}

test "a flag has its flagger's name and record, and is on someone else's words" {
  expect may_change_case("di", 1, case => case.flags.push(flag_by("di", Record { upheld: 1 })))
  expect not may_change_case("cy", 1, case => case.flags.push(flag_by("cy", Record { upheld: 1 })))
  expect not may_change_case("cy", 1, case => case.flags.push(flag_by("ed")))
  expect not may_change_case("cy", 1, case => case.flags.push(flag_by("cy", wording: polite)))
  expect not may_change_case("ann", 1, case => case.flags.push(flag_by("ann")))
}

test "only a visible text that isn't cleared takes flags" {
  (post_id, number) = each((1, 1), (2, 1), (4, 2), (6, 2))
  is_taken = is_allowed("ed", current => {
    var case = current.cases.get((post_id, number)) else Case { number }
    case.flags.push(flag_by("ed"))
    current.cases.put((post_id, number), case)
  })

  expect is_taken == (post_id == 1)
}

test "no flag joins a case that's been ruled on or repaired" {
  post_id = each(3, 5)
  late_flag = flag_by("ed", wording: polite)
  expect not may_change_case("ed", post_id, case => case.flags.push(late_flag))
  expect may_add_case((post_id, 2), Case { number: 2, flags: [late_flag] })
}

fn may_add_case(key: CaseKey, case: Case) -> Bool {
  is_allowed("ed", current => current.cases.insert(key, case))
}

test "a post's cases are numbered in turn, and only the last is open" {
  flags: List<Flag> = [flag_by("ed", wording: polite)]
  expect not may_add_case((3, 0), Case { number: 0, flags })
  expect not may_add_case((3, 3), Case { number: 3, flags })
  expect not may_add_case((3, 2), Case { number: 3, flags })
  expect not may_add_case((3, 2), Case { number: 2 })
  expect not may_add_case((1, 2), Case { number: 2, flags: [flag_by("ed")] })
}

test "only a moderator rules, and never on their own post" {
  expect may_change_case("mo", 1, moderator, case => case.rulings.push(ruling(:clear, "mo")))
  expect not may_change_case("mo", 1, moderator, case => case.rulings.push(ruling(:clear, "bo")))
  expect not may_change_case("bo", 1, case => case.rulings.push(ruling(:clear, "bo")))
  expect not may_change_case("ann", 1, moderator, case => case.rulings.push(ruling(:clear, "ann")))
}
