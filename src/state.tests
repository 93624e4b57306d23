// These tests break each rule in rules/ on purpose. The mutations never do, so nothing else
// would notice if a rule were weakened or removed. Each names the rule that has to refuse its
// changes, so that one rule can't cover for another.
import ./case { flag_by, polite, rude, ruling }
import ./docket { post_by }

const moderator = Role.moderator.rank()
const new_id = 7

// Ann has written six posts. Bo has flagged the first, and flags on two texts have hidden the
// second. The third has been repaired, and the fourth has been edited, removed and deleted. The
// fifth's repair is waiting for a ruling, and the sixth has been cleared, and has just had its
// tenth edit.
fn sample_state() -> State {
  var sample = State {}
  sample.posts.insert(1, post_by("ann"))
  sample.cases.insert((1, 1), Case { flags: [flag_by("bo")] })
  sample.posts.insert(2, post_by("ann"))
  sample.cases.insert((2, 1), Case {
    flags: [flag_by("bo", wording: polite), flag_by("cy"), flag_by("di")],
  })

  sample.posts.insert(3, Post { ..post_by("ann"), wording: polite, repaired_case: 1 })
  sample.cases.insert((3, 1), Case { flags: [flag_by("di")], rulings: [ruling(:keep_edit)] })
  sample.posts.insert(4, Post { ..post_by("ann"), is_deleted: true })
  sample.cases.insert((4, 1), Case {
    flags: [flag_by("bo", wording: polite)],
    rulings: [ruling(:remove)],
  })

  sample.posts.insert(5, Post { ..post_by("ann"), wording: polite, repaired_case: 1 })
  sample.cases.insert((5, 1), Case { flags: ["bo", "cy", "di"].map(id => flag_by(id)) })
  sample.posts.insert(6, Post { ..post_by("ann"), revisions: Revisions { count: 10 } })
  sample.cases.insert((6, 1), Case { flags: [flag_by("bo")], rulings: [ruling(:clear)] })
  for id in 1..new_id {
    sample.news_read.insert(("ann", id), if id == 3 { 1 } else { 0 })
  }

  sample
}

fn tx_of(user_id: Str) -> Tx {
  saved_state.fake_tx(user_id, Moment.epoch(), Role.moderator.rank())
}

// This and the helpers below return the first rule that the change breaks.
fn try_change(user_id: Str, role: Int = 0, make_edit: fn(edit State)) -> Text? {
  broken_by(sample_state(), saved_state.fake_tx(user_id, Moment.epoch(), role), make_edit)
}

fn broken_by(before: State, take tx: Tx, make_edit: fn(edit State)) -> Text? {
  var after = copy before
  make_edit(edit after)
  saved_state.run_rules(before, after, edit tx)
  tx.broken_rule.map(broken => Text("{broken}"))
}

fn try_names(one: UserName, other: UserName) -> Text? {
  try_change("mo", moderator, current => {
    current.names.put("ann", one)
    current.names.put("bo", other)
  })
}

fn try_post(user_id: Str, id: Int, change: fn(edit Post)) -> Text? {
  try_change(user_id, moderator, current => { _ = current.posts.update(id, change) })
}

fn try_edit(id: Int, body: Body) -> Text? {
  try_post("ann", id, post => {
    post.wording.body = body
    post.revisions.count += 1
  })
}

fn try_new_post(user_id: Str, post: Post) -> Text? {
  try_change(user_id, current => current.posts.insert(new_id, post))
}

fn try_repair(id: Int, body: Body, repaired_case: Int) -> Text? {
  try_post("ann", id, post => {
    post = Post { ..post, wording: Wording { title: none, body }, repaired_case }
  })
}

fn try_case(user_id: Str, post_id: Int, role: Int = 0, change: fn(edit Case)) -> Text? {
  try_change(user_id, role, current => { _ = current.cases.update((post_id, 1), change) })
}

fn try_new_case(key: CaseKey, case: Case) -> Text? {
  try_change("ed", current => current.cases.insert(key, case))
}

fn try_flag(user_id: Str, post_id: Int, flag: Flag) -> Text? {
  try_case(user_id, post_id, case => case.flags.push(flag))
}

fn try_ruling(user_id: Str, role: Int, made: Ruling) -> Text? {
  try_case(user_id, 1, role, case => case.rulings.push(made))
}

fn try_keeping(post_id: Int, rejected: List<Wording>) -> Text? {
  wording = sample_state().posts.get(post_id)?.wording
  made = Ruling { ..ruling(:keep_edit), kept_texts: rejected, wording }
  try_case("mo", post_id, moderator, case => case.rulings.push(made))
}

// The second post's flags, on both its texts, were rejected while it said `first_ruled`.
fn try_keeping_later(first_ruled: Wording, present: Wording, rejected: List<Wording>) -> Text? {
  var before = sample_state()
  _ = before.posts.update(2, post => { post.wording = present })
  first = Ruling { ..ruling(:clear), wording: first_ruled }
  _ = before.cases.update((2, 1), case => case.rulings.push(first))
  made = Ruling { ..ruling(:keep_edit), kept_texts: rejected, wording: present, note: "Oops." }
  broken_by(before, saved_state.fake_tx("mo", Moment.epoch(), moderator), current => {
    _ = current.cases.update((2, 1), case => case.rulings.push(made))
  })
}

test "only moderators can set someone else's name" {
  rule = "only moderators can set someone else's name"
  expect try_change("ann", current => current.names.put("ann", "Ann")) is none
  expect try_change("bo", current => current.names.put("ann", "Ann")) == rule
  expect try_change("bo", moderator, current => current.names.put("ann", "Ann")) is none
}

test "nobody is given a name that another member has, whatever is hidden in it" {
  rule = "nobody is given a name that another member has"
  expect try_names("Ann Lee", "Ann Lea") is none
  expect try_names("Ann Lee", " ann  LEE") == rule

  // Unicode lists the characters that aren't drawn.
  for range in (unicode.property_ranges("Default_Ignorable_Code_Point")
      else panic("it's known")).chunks(2) {
    for code in range[0]..=min(range[1], range[0] + 16) {
      unseen = Char.of(code) else panic("it's a character")
      expect try_names("Ann Lee", "{unseen}A{unseen}nn {unseen} Lee{unseen}") == rule
    }
  }
}

test "nobody is named as a former member" {
  expect try_names("Ann", "former  MEMBER") == "nobody is named as a former member"
}

test "an account is only marked or unmarked as disabled to match it" {
  rule = "an account is only marked or unmarked as disabled to match it"
  expect try_change("mo", moderator, current => current.disabled.put("ann", ())) == rule

  var before = State {}, tx = saved_state.fake_tx("mo", Moment.epoch(), moderator)
  id = members.add_account(edit tx, "sam", members.no_password(), database).id
  members.disable(edit tx, id, members.allowed_by_app(), database)
  before.copy_disabled(tx, id)
  expect broken_by(before, tx, current => current.disabled.remove(id)) == rule
}

test "only its author writes or changes a post" {
  rule = "only its author writes or changes a post"
  expect try_new_post("bo", post_by("bo")) is none
  expect try_new_post("bo", post_by("ann")) == rule
  expect try_change("bo", current => current.posts.put(1, post_by("bo"))) == rule
  expect try_edit(1, polite.body) is none
  expect try_post("mo", 1, post => { post.wording = polite }) == rule
}

test "a deleted post never changes again" {
  rule = "a deleted post never changes again"
  expect try_post("ann", 2, post => { post.is_deleted = true }) is none
  expect try_post("ann", 4, post => { post.is_deleted = false }) == rule
  expect try_post("ann", 4, post => { post.is_edited = true }) == rule
}

test "no post is repaired twice" {
  rule = "no post is repaired twice"
  expect try_post("ann", 3, post => { post.repaired_case = 2 }) == rule
  expect try_post("ann", 3, post => { post.repaired_case = none }) == rule
}

test "a repair rewords a hidden post, and answers its open case" {
  rule = "a repair rewords a hidden post, and answers its open case"
  expect try_repair(2, "Sorry.", 1) is none
  expect try_repair(1, "Sorry.", 1) == rule
  expect try_repair(2, "Sorry.", 2) == rule
  expect try_repair(2, " You\nfool.", 1) == rule
  expect try_new_post("bo", Post { ..post_by("bo"), repaired_case: 1 }) == rule
}

test "a repair isn't edited until it's reviewed" {
  rule = "a repair isn't edited until it's reviewed"
  expect try_edit(3, "Sorry.") is none
  expect try_edit(5, "Sorry.") == rule
  expect try_post("ann", 5, post => { post.is_deleted = true }) is none
}

test "a post that's out of view only changes by a repair" {
  rule = "a post that's out of view only changes by a repair"
  expect try_edit(2, polite.body) == rule
  expect try_repair(2, polite.body, 1) is none
}

test "no text is put back while its flags stand upheld" {
  rule = "no text is put back while its flags stand upheld, unless it also stands cleared"
  expect try_edit(3, "You fool.") == rule
  expect try_edit(3, " You\nfool.") == rule
  expect try_edit(3, "You\u{a0}fool.") == rule
  expect try_edit(3, "Sorry.") is none
}

test "after ten edits, a post is only edited once a minute" {
  rule = "after ten edits, a post is only edited once a minute"
  expect try_edit(1, "Sorry.") is none
  expect try_edit(6, "Sorry.") == rule
  expect try_post("ann", 1, post => { post.wording = polite }) == rule
  expect try_post("ann", 6, post => { post.revisions = Revisions {} }) == rule
  expect try_post("ann", 6, post => { post.is_deleted = true }) is none
}

test "a topic takes no reply while its first post is swept, or a ruling to remove it stands" {
  topic_id = each(1..=4)
  rule: Text? = if topic_id == 4 {
    "a topic takes no reply while its first post is swept, or a ruling to remove it stands"
  } else {
    none
  }

  expect try_new_post("bo", Post { ..post_by("bo"), topic_id }) == rule
  expect try_post("ann", 2, post => { post.topic_id = topic_id }) == rule
}

fn try_quote(topic_id: Int, quote: Quote) -> Text? {
  try_new_post("bo", Post { ..post_by("bo"), topic_id, quote })
}

test "a quote is what a visible post in its topic said at the time, and never changes" {
  rule = "a quote is what a visible post in its topic said at the time, and never changes"
  quote = Quote { post_id: 1, body: rude.body }
  expect try_quote(1, quote) is none
  expect try_quote(1, Quote { ..quote, body: polite.body }) == rule
  expect try_quote(1, Quote { ..quote, post_id: each(2, 4, new_id) }) == rule
  expect try_quote(3, quote) == rule
  expect try_post("ann", 3, post => { post.quote = quote }) == rule

  var before = sample_state()
  before.posts.insert(new_id, Post { ..post_by("bo"), quote })
  other: Quote? = each(none, some(Quote { post_id: 3, body: polite.body }))
  expect broken_by(before, saved_state.fake_tx("bo", Moment.epoch(), 0), current => {
    _ = current.posts.update(new_id, post => { post.quote = other })
  }) == rule
}

test "a case keeps its reply's quote just if it was opened before that post was deleted" {
  rule = "a case keeps its reply's quote just if it was opened before that post was deleted"
  (post_id, keeps_quote) = (each(1, 4), each(false, true))
  var before = sample_state()
  before.posts.insert(new_id, Post { ..post_by("bo"), quote: Quote { post_id, body: rude.body } })
  before.news_read.insert(("bo", new_id), 0)
  broken = broken_by(before, saved_state.fake_tx("ed", Moment.epoch(), 0), current => {
    current.cases.insert((new_id, 1), Case { flags: [flag_by("ed")], keeps_quote })
  })

  expect if keeps_quote == (post_id == 1) { broken is none } else { broken == rule }
  expect try_case("mo", 1, moderator, case => { case.keeps_quote = true }) == rule
}

test "nobody writes more than 200 posts in a day" {
  rule = "nobody writes more than 200 posts in a day"
  count = each(200, 201)
  broken = try_change("bo", current => {
    for i in 0..count { current.posts.insert(new_id + i, post_by("bo")) }
  })

  expect if count == 200 { broken is none } else { broken == rule }
  another_day = Moment.epoch() + 24h
  expect try_new_post("bo", Post { ..post_by("bo"), written_at: another_day }) == rule
  expect try_post("ann", 1, post => { post.written_at = another_day }) == rule
}

test "no flag or ruling is changed or erased" {
  rule = "no flag or ruling is changed or erased"
  expect try_change("mo", moderator, current => current.cases.remove((1, 1))) == rule
  expect try_case("bo", 1, case => case.flags.clear()) == rule
  expect try_case("bo", 1, case => { case.flags[0].record.upheld = 9 }) == rule
  expect try_case("mo", 3, moderator, case => { case.rulings[0].verdict = :clear }) == rule
}

test "a flag has its flagger's name and record, and is on someone else's words" {
  rule = "a flag has its flagger's name and record, and is on someone else's words"
  expect try_flag("di", 1, flag_by("di", Record { upheld: 1 })) is none
  expect try_flag("cy", 1, flag_by("cy", Record { upheld: 1 })) == rule
  expect try_flag("cy", 1, flag_by("ed")) == rule
  expect try_flag("cy", 1, flag_by("cy", wording: polite)) == rule
  expect try_flag("ann", 1, flag_by("ann")) == rule
}

test "only a visible text that isn't cleared takes flags" {
  rule = "only a visible text that isn't cleared takes flags"
  expect try_flag("ed", 1, flag_by("ed")) is none
  expect try_flag("ed", 2, flag_by("ed")) == rule
  expect try_new_case((each(4, 6), 2), Case { number: 2, flags: [flag_by("ed")] }) == rule
}

test "no flag joins a case that's been ruled on or repaired" {
  rule = "no flag joins a case that's been ruled on or repaired"
  (post_id, late_flag) = (each(3, 5), flag_by("ed", wording: polite))
  expect try_flag("ed", post_id, late_flag) == rule
  expect try_new_case((post_id, 2), Case { number: 2, flags: [late_flag] }) is none
}

test "a post's cases are numbered in turn, and only the last is open" {
  rule = "a post's cases are numbered in turn, and only the last is open"
  flags: List<Flag> = [flag_by("ed", wording: polite)]
  expect try_new_case((3, 0), Case { number: 0, flags }) == rule
  expect try_new_case((3, 3), Case { number: 3, flags }) == rule
  expect try_new_case((3, 2), Case { number: 3, flags }) == rule
  expect try_new_case((3, 2), Case { number: 2 }) == rule
  expect try_new_case((1, 2), Case { number: 2, flags: [flag_by("ed")] }) == rule
}

test "a count of read news has a post, and is never removed" {
  rule = "a count of read news has a post, and is never removed"
  expect try_change("ann", current => current.news_read.put(("ann", 2), 1)) is none
  expect try_change("ann", current => current.news_read.put(("ann", new_id), 1)) == rule
  expect try_change("ann", current => current.news_read.remove(("ann", 2))) == rule
}

test "only its author marks a post as read or unread" {
  rule = "only its author marks a post as read or unread"
  (id, count) = each((2, 1), (3, 0))
  expect try_change("ann", current => current.news_read.put(("ann", id), count)) is none
  expect try_change("bo", current => current.news_read.put(("ann", id), count)) == rule
}

test "a kept edit judges flags by the first ruling's text, and upholds none on the present one" {
  rule = "a kept edit judges flags by the first ruling's text, and upholds none on the present one"
  expect try_keeping(5, []) is none
  expect try_keeping(5, [rude]) == rule
  expect try_keeping(1, [rude]) == rule
  expect try_keeping(2, [rude]) is none
  expect try_keeping(2, []) == rule
  expect try_keeping(2, [rude, polite]) == rule
  expect try_keeping(4, []) == rule

  sorry = Wording { title: none, body: "Sorry." }
  expect try_keeping_later(polite, sorry, [polite]) is none
  expect try_keeping_later(polite, sorry, []) == rule
  expect try_keeping_later(polite, rude, [polite]) == rule
  expect try_keeping_later(polite, rude, [rude]) == rule
}

test "a ruling has what its post said at the time" {
  wording: Wording? = each(none, some(polite))
  expect try_ruling("mo", moderator, Ruling { ..ruling(:clear), wording })
    == "a ruling has what its post said at the time"
}

test "only a moderator rules, and never on their own post" {
  rule = "only a moderator rules, and never on their own post"
  expect try_ruling("mo", moderator, ruling(:clear, "mo")) is none
  expect try_ruling("mo", moderator, ruling(:clear, "bo")) == rule
  expect try_ruling("bo", 0, ruling(:clear, "bo")) == rule
  expect try_ruling("ann", moderator, ruling(:clear, "ann")) == rule
}

// ## Suspensions and sweeps

const suspension = Measure.suspension(Moment.epoch() + 24h)
const sweep = Measure.sweep(:ever, 1)
const restoring = Measure.restoring(1, 1)

fn step(measure: Measure, moderator_id: Str = "mo") -> Step {
  Step { moderator_id, measure, note: "Why not?", taken_at: Moment.epoch() }
}

fn push_step(edit current: State, member_id: Str, taken: Step) {
  var history = current.histories.get(member_id) else History {}
  history.steps.push(taken)
  current.histories.put(member_id, history)
}

// Ann and Ed are suspended, and step 1 of Ann's history has swept her first post.
fn try_later(user_id: Str, role: Int = 0, make_edit: fn(edit State)) -> Text? {
  var before = sample_state()
  before.histories.put("ann", History { steps: [step(suspension), step(sweep)] })
  before.histories.put("ed", History { steps: [step(suspension)] })
  before.swept.put(1, 1)
  broken_by(before, saved_state.fake_tx(user_id, Moment.epoch(), role), make_edit)
}

type Account = active | disabled | suspended | promoted

// Mo takes a step about a real account, and sweeps `post_ids`. That member has written the sample's
// posts, apart from the fifth, and has deleted the third and not the fourth.
fn try_step(account: Account, measure: Measure, post_ids: [Int] = [], number: Int = 1) -> Text? {
  var before = sample_state(), tx = saved_state.fake_tx("mo", Moment.epoch(), moderator)
  id = members.add_account(edit tx, "sam", members.no_password(), database).id
  if account is :disabled {
    members.disable(edit tx, id, members.allowed_by_app(), database)
  }

  if account is :promoted {
    members.set_role(edit tx, id, moderator, members.allowed_by_app(), database)
  }

  first = if account is :suspended | :promoted { suspension } else { :lifting }
  push_step(edit before, id, step(first))
  for post_id in [1, 2, 3, 4, 6] {
    _ = before.posts.update(post_id, post => {
      post = Post { ..post, author_id: id, is_deleted: post_id == 3 }
    })
  }

  broken_by(before, tx, current => {
    push_step(edit current, id, step(measure))
    for post_id in post_ids { current.swept.put(post_id, number) }
  })
}

fn try_suspended(id: Int, change: fn(edit Post)) -> Text? {
  try_later("ann", current => { _ = current.posts.update(id, change) })
}

test "a suspended member only repairs or deletes a post" {
  rule = "a suspended member only repairs or deletes a post"
  reworded = Wording { title: none, body: "Sorry." }
  revisions = Revisions { count: 1 }
  expect try_suspended(3, post => { post.is_deleted = true }) is none
  expect try_suspended(2, post => { post = Post { ..post, wording: reworded, repaired_case: 1 } })
    is none
  is_deleted = each(false, true)
  expect try_suspended(3, post => {
    post = Post { ..post, wording: reworded, revisions, is_deleted }
  }) == rule

  expect try_later("ed", current => current.posts.insert(new_id, Post {
    ..post_by("ed"),
    topic_id: 2,
  })) == rule
}

test "a suspended member raises no flag" {
  (user_id, rule) = each(("flo", none), ("ed", some("a suspended member raises no flag")))
  case = Case { number: 2, flags: [flag_by(user_id, wording: polite)] }
  expect try_later(user_id, current => current.cases.insert((3, 2), case)) == rule
}

test "a history only grows, by a step in its moderator's name" {
  rule = "a history only grows, by a step in its moderator's name"
  lifting = step(:lifting)
  expect try_later("mo", moderator, current => push_step(edit current, "ed", lifting)) is none
  expect try_later("mo", current => push_step(edit current, "ed", lifting)) == rule
  expect try_later("bo", moderator, current => push_step(edit current, "ed", lifting)) == rule
  backdated = Step { ..lifting, taken_at: Moment.epoch() - 1h }
  expect try_later("mo", moderator, current => push_step(edit current, "ed", backdated)) == rule
  expect try_later("mo", moderator, current => current.histories.put("ed", History {
    steps: [lifting],
  })) == rule

  expect try_later("mo", moderator, current => current.histories.remove("ed")) == rule
}

test "each step is about a member whom it may be taken against, or undone for" {
  rule = "each step is about a member whom it may be taken against, or undone for"
  expect try_step(:active, suspension) is none and try_step(:promoted, suspension) == rule
  expect try_step(each(:disabled, :suspended), sweep) is none
  expect try_step(each(:active, :promoted), sweep) == rule
  own = step(each(:lifting, restoring), "ann")
  expect try_later("ann", moderator, current => push_step(edit current, "ann", own)) == rule
}

test "a sweep takes only its member's posts, and none that's deleted, removed or cleared" {
  rule = "a sweep takes only its member's posts, and none that's deleted, removed or cleared"
  expect try_step(:suspended, sweep, [1, 2]) is none
  expect try_step(:suspended, sweep, [each(3..=new_id)]) == rule
  expect try_step(:suspended, sweep, [1], number: 0) == rule
  expect try_step(:suspended, suspension, [1]) == rule
  expect try_later("mo", moderator, current => current.swept.put(2, 1)) == rule
}

fn try_restoring(measure: Measure, also: fn(edit State)) -> Text? {
  try_later("mo", moderator, current => {
    push_step(edit current, "ann", step(measure))
    current.swept.remove(1)
    also(edit current)
  })
}

test "a post stays swept until its sweep is restored" {
  rule = "a post stays swept until its sweep is restored"
  expect try_restoring(restoring, _ => {}) is none
  expect try_restoring(each(:lifting, :restoring(0, 1)), _ => {}) == rule
  expect try_later("ann", current => current.swept.remove(1)) == rule
}

test "sweeping and restoring change no post or case" {
  broken = try_restoring(restoring, current => {
    _ = current.cases.update((2, 1), case => case.rulings.push(ruling(:clear)))
  })

  expect broken == "sweeping and restoring change no post or case"
}

test "a swept post's waiting cases don't change, and its topic takes no reply" {
  expect try_later("mo", moderator, current => {
    _ = current.cases.update((1, 1), case => case.rulings.push(ruling(:clear)))
  }) == "a swept post's waiting cases don't change"

  expect try_later("bo", current => current.posts.insert(new_id, post_by("bo")))
    == "a topic takes no reply while its first post is swept, or a ruling to remove it stands"
}

// ## Blank text

const blank = "\u{ad}\u{2800}"

test "no name, title, body or required note is blank" {
  expect try_names("Ann", blank) == "nobody is given a blank name"

  wording = each(Wording { ..rude, title: blank }, Wording { ..rude, body: blank })
  expect try_new_post("bo", Post { ..post_by("bo"), wording })
    == "no post is given a blank title or body"
  expect try_edit(1, blank) == "no post is given a blank title or body"

  lifting = Step { ..step(:lifting), note: blank }
  expect try_later("mo", moderator, current => push_step(edit current, "ed", lifting))
    == "no step has a blank note"
  reversal = Ruling { ..ruling(:remove), note: blank }
  expect try_case("mo", 6, moderator, case => case.rulings.push(reversal))
    == "no reversal has a blank note"
}
