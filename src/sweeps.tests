import test_tabs { css }
import extra/data_table { Query }
import server/scenarios { TestClient, kill, start, wait }
import ../share/terms { Standing }
import ./account { joined, signed_in }
import ./flags { all_flag, flag, three_newcomers }
import ./main { Lags, play, race }
import ./member_page { offense_count, page_of }
import ./moderation { file_on, next_weights, queued_weights, reverse_to, rule_on }
import ./people { invited }
import ./posts { delete_by, repair_to, revise_to, seen_by, version }
import ./shown_post { ShownPost }
import ./suspensions { lift_by, suspend_by }
import ./topics { Search, started, titles }
import ./overview
import ./rulings

with scenarios

// Returns how many posts and cases the moderator was told of.
pub fn sweep_by(moderator: TestClient, id: Str, span: Span = :ever) -> (Int, Int) {
  told = moderator.send(Server.sweeps.plan(id, span))
  moderator.send(Server.sweeps.sweep(Seen.of(told), "No adverts."))
  (told.post_count, told.case_count)
}

// A member's first sweep is usually step 1, after their suspension.
pub fn restore_by(moderator: TestClient, id: Str, post_id: Int? = none, sweep_number: Int = 1) {
  moderator.send(Server.sweeps.restore(id, sweep_number, post_id, "My mistake."))
}

// Sam's topic A, and his replies B to F.
const a = 1
const b = 2
const c = 3
const d = 4
const e = 5
const f = 6

fn in_topic(reader: TestClient) -> List<ShownPost> { reader.send(Server.topics.thread(a, 1)).posts }

fn standings(reader: TestClient) -> List<Standing> { in_topic(reader).map(it => it.standing) }

// `crowd` is Bo, Cy and Di.
type Flood {
  sam: TestClient,
  sam_id: Text,
  crowd: List<TestClient>,
  ed: TestClient,
  mo: TestClient,
}

// A is three days old. C has a flag, D is hidden, E is cleared and F is deleted. Sam is suspended.
fn flood() -> Flood {
  ((sam, sam_id), crowd, ed) = (invited("sam"), three_newcomers(), joined("ed"))
  mo = invited("mo", :moderator).0
  _ = started(sam)
  wait(72h)
  for _ in b..=f { _ = sam.send(Server.topics.reply(a, "Buy my seeds.")) }
  flag(crowd[0], c)
  flag(ed, e)
  all_flag(crowd, d)
  rule_on(mo, e, :clear)
  delete_by(sam, f)
  suspend_by(mo, sam_id)
  Flood { sam, sam_id, crowd, ed, mo }
}

test "a sweep removes the day's posts, apart from the cleared and deleted, and upholds their flags" {
  play(() => {
    Flood { sam, sam_id, crowd, ed, mo } = flood()
    unread_count = sam.send(Server.overview.mine()).unread_count
    expect sweep_by(mo, sam_id, :day) == (3, 2)
    lift_by(mo, sam_id)
    kill()
    start([])

    expect standings(ed) == [:visible, :removed, :removed, :removed, :visible, :deleted]
    expect in_topic(ed).filter(it => it.wording is not none).map(it => it.id) == [a, e]
    expect queued_weights(mo).is_empty() and mo.send(Server.overview.mine()).queue_size == 0
    expect next_weights(crowd + [copy ed, copy mo]) == [75, 66, 66, 33, 50]
    expect crowd[0].send(Server.flags.mine()).flags.map(it => it.outcome) == [:upheld, :upheld]
    expect in_topic(crowd[0]).all(it => not it.has_my_flag and it.sweep_note is none)
    expect offense_count(mo, e) == 3

    told = in_topic(sam)
    expect told[b - 1].sweep_note == "No adverts." and told[b - 1].actions == [:delete]
    for id in [c, d] {
      expect ShownPost { ..told[id - 1], id: b, written_at: told[b - 1].written_at } == told[b - 1]
    }

    expect sam.send(Server.overview.mine()).unread_count == unread_count
    expect repair_to(sam, d, "Sorry.") fails refusal and refusal.message.contains("removed")
  })
}

test "a swept case can't be ruled on and isn't listed, and deleting its post changes no record" {
  play(() => {
    Flood { sam, sam_id, crowd, mo, .. } = flood()
    _ = sweep_by(mo, sam_id, :day)
    expect rule_on(mo, d, each(:remove, :clear)) fails refusal and refusal.message.contains("swept")
    expect mo.send(Server.rulings.list(Query {})).rows.map(it => it.post_id) == [e]
    delete_by(sam, d)
    expect next_weights(crowd) == [75, 66, 66] and queued_weights(mo).is_empty()

    restore_by(mo, sam_id)
    expect standings(mo) == [:visible, :visible, :visible, :deleted, :visible, :deleted]
    expect queued_weights(mo) == [(d, 150), (c, 50)] and next_weights(crowd) == [50, 50, 50]
    rule_on(mo, d, :remove)
  })
}

test "a sweep goes back just as far as its span, and takes nobody else's posts" {
  (span, post_count) = each((Span.day, 1), (Span.week, 3), (Span.ever, 4))
  play(() => {
    ((sam, sam_id), ann, mo) = (invited("sam"), joined("ann"), signed_in("admin"))

    // Two topics end up a minute short of a span's limit, and two a minute past it.
    for gap in [2m, 144h - 2m, 2m, 24h - 1m] {
      _ = ann.send(Server.topics.reply(started(sam), "No, thanks."))
      wait(gap)
    }

    suspend_by(mo, sam_id)
    expect sweep_by(mo, sam_id, span) == (post_count, 0)
    expect page_of(mo, "sam").posts.map(it => it.post.standing is :removed)
      == List.filled_by(4, i => i < post_count)
    expect page_of(mo, "ann").posts.all(it => it.post.standing is :visible)
  })
}

test "a sweep needs a moderator, a suspended or disabled ordinary member, and a fresh count" {
  play(() => {
    ((sam, sam_id), bo, admin) = (invited("sam"), joined("bo"), signed_in("admin"))
    told = SweepPlan { member_id: sam_id, span: :ever, post_count: 1, case_count: 0 }
    call = Server.sweeps.sweep(Seen.of(told), "No adverts.")
    _ = started(sam)
    expect admin.send(call) fails refusal and refusal.message.contains("suspended or disabled")
    suspend_by(admin, sam_id)
    expect bo.send(call) fails refusal and refusal.kind is :forbidden
    flag(bo, 1)
    expect admin.send(call) fails refusal and refusal.code == "changed_elsewhere"
    admin.send(Server.people.set_role(sam_id, :moderator))
    for moderator in [copy admin, copy sam] {
      expect moderator.send(call) fails refusal and refusal.kind is :forbidden
      expect moderator.send(Server.sweeps.plan(sam_id, :ever)) fails refusal
        and refusal.kind is :forbidden
    }

    expect seen_by(bo, 1).standing is :visible
  })
}

test "a sweep leaves out a removed post, and outlasts the reversal of an earlier ruling" {
  play(() => {
    ((sam, sam_id), bo, mo) = (invited("sam"), joined("bo"), signed_in("admin"))
    for _ in 1..=2 { flag(bo, started(sam)) }
    rule_on(mo, 1, :remove)
    revise_to(sam, 2, "Buy my seeds.")
    rule_on(mo, 2, :keep_edit)
    revise_to(sam, 2, "Buy my bulbs.")
    suspend_by(mo, sam_id)
    expect sweep_by(mo, sam_id) == (1, 0)
    for id in 1..=2 { reverse_to(mo, id, :clear) }
    expect [1, 2].map(id => seen_by(bo, id).standing) == [:visible, :removed]
    expect next_weights([bo]) == [25]
  })
}

test "a sweep counts both cases of a repaired post, and its author is told of neither" {
  play(() => {
    ((sam, sam_id), crowd, mo) = (invited("sam"), three_newcomers(), signed_in("admin"))
    all_flag(crowd, started(sam))
    repair_to(sam, 1, "Buy my seeds.")
    flag(crowd[0], 1)
    suspend_by(mo, sam_id)
    expect sweep_by(mo, sam_id) == (1, 2)
    expect next_weights(crowd) == [75, 66, 66] and seen_by(sam, 1).notices.is_empty()
  })
}

test "a swept topic takes no replies, and isn't listed if its replies are swept too" {
  play(() => {
    ((sam, sam_id), ann, mo) = (invited("sam"), joined("ann"), signed_in("admin"))
    (t, u) = (started(sam, "T"), started(sam, "U"))
    _ = sam.send(Server.topics.reply(t, "Anyone?"))
    _ = ann.send(Server.topics.reply(u, "No, thanks."))
    suspend_by(mo, sam_id)
    _ = sweep_by(mo, sam_id)
    expect titles(ann) == ["Removed topic"] and titles(sam) == ["U"]
    expect ann.send(Server.topics.thread(u, 1)).posts[1].wording?.body == "No, thanks."

    for _ in 0..2 {
      for id in [t, u] {
        expect not ann.send(Server.topics.thread(id, 1)).takes_replies
        expect ann.send(Server.topics.reply(id, "Hello?")) fails refusal
          and refusal.message.contains("removed")
      }

      if seen_by(sam, u).standing is :removed { delete_by(sam, u) }
    }

    restore_by(mo, sam_id)
    expect titles(ann) == ["Deleted topic", "T"]
    for id in [t, u] { _ = ann.send(Server.topics.reply(id, "Hello?")) }
  })
}

test "deleted replies don't keep a swept topic listed, even for its author" {
  play(() => {
    ((sam, sam_id), ann, mo) = (invited("sam"), joined("ann"), signed_in("admin"))
    sams_reply = sam.send(Server.topics.reply(started(sam, "T"), "Buy my seeds.")).post_id
    delete_by(sam, sams_reply)
    anns_reply = ann.send(Server.topics.reply(started(sam, "U"), "Buy my seeds.")).post_id
    suspend_by(mo, sam_id)
    _ = sweep_by(mo, sam_id)
    expect titles(ann) == ["Removed topic"] and titles(sam) == ["U"]

    delete_by(ann, anns_reply)
    expect titles(ann).is_empty() and titles(sam).is_empty()
    restore_by(mo, sam_id)
    expect titles(ann) == ["U", "T"]
  })
}

test "a hidden reply keeps a swept topic listed, and a removed one doesn't" {
  play(() => {
    ((sam, sam_id), ann, mo) = (invited("sam"), joined("ann"), signed_in("admin"))
    id = ann.send(Server.topics.reply(started(sam), "Buy my seeds.")).post_id
    all_flag(three_newcomers(), id)
    suspend_by(mo, sam_id)
    _ = sweep_by(mo, sam_id)
    expect titles(mo) == ["Removed topic"]
    rule_on(mo, id, :remove)
    expect titles(mo).is_empty() and titles(ann).is_empty()
    reverse_to(mo, id, :clear)
    expect titles(mo) == ["Removed topic"]
  })
}

fn front_page(reader: TestClient, search: Search = "") -> List<(Text, Int)> {
  reader.send(Server.topics.list(none, search, none)).topics.map(it => (it.title, it.reply_count))
}

test "a swept or deleted reply doesn't shape the front page, and a restored one does again"
    with test_tabs {
  play(() => {
    ((sam, sam_id), ann, mo) = (invited("sam"), joined("ann"), signed_in("admin"))
    old_topic = started(ann, "Old")
    wait(1h)
    _ = started(ann, "New")
    wait(1h)
    t = started(sam, "T")
    _ = sam.send(Server.topics.reply(t, "Buy my seeds."))
    u = started(sam, "U")
    _ = sam.send(Server.topics.reply(u, "Buy my seeds."))
    last_reply = sam.send(Server.topics.reply(old_topic, "Buy my seeds.")).post_id
    delete_by(sam, t)
    flag(ann, u)
    rule_on(mo, u, :remove)
    suspend_by(mo, sam_id)
    _ = sweep_by(mo, sam_id)
    expect front_page(ann, each("", "fool")) == [("New", 0), ("Old", 0)]
    expect ann.open_tab("/").texts(css(".topics :is(h2, .replies, time)"))
      == ["New", "0 replies", "1 hour ago", "Old", "0 replies", "2 hours ago"]
    expect in_topic(ann).map(it => it.standing) == [:visible, :removed]

    restore_by(mo, sam_id)
    expect front_page(ann) == [("Old", 1), ("Removed topic", 1), ("Deleted topic", 1), ("New", 0)]
    delete_by(sam, last_reply)
    expect front_page(ann) == [("Removed topic", 1), ("Deleted topic", 1), ("New", 0), ("Old", 0)]
  })
}

test "a sweep goes by when a post was written, and leaves an older one as a former member's"
    with test_tabs {
  play(() => {
    (ann, (sam, sam_id), mo) = (joined("ann"), invited("sam"), signed_in("admin"))
    (slugs, early) = (started(ann, "Slugs"), started(sam, "Early"))
    wait(25h)
    revise_to(sam, early, "Buy my seeds.")
    _ = started(sam, "Late")
    _ = sam.send(Server.topics.reply(slugs, "Buy my seeds."))
    suspend_by(mo, sam_id)
    expect sweep_by(mo, sam_id, :day) == (2, 0)
    mo.send(Server.people.set_disabled(sam_id, true))
    expect ann.open_tab("/").texts(css(".topics :is(h2, .author, .replies)"))
      == ["Early", "Former member", "0 replies", "Slugs", "ann", "0 replies"]
  })
}

test "one sweep removes a disabled member's 200 posts, and a second is refused" {
  play(() => {
    ((sam, sam_id), admin) = (invited("sam"), signed_in("admin"))
    for _ in 0..200 { _ = started(sam) }
    admin.send(Server.people.set_disabled(sam_id, true))
    expect sweep_by(admin, sam_id) == (200, 0)
    expect sweep_by(admin, sam_id) fails refusal and refusal.message == "There's nothing to sweep."

    admin.send(Server.people.set_disabled(sam_id, false))
    admin.send(Server.people.set_role(sam_id, :moderator))
    promoted = signed_in("sam")
    expect titles(admin).is_empty() and titles(promoted).is_empty()
    for id in 1..=200 { expect seen_by(admin, id).standing is :removed }
    expect page_of(promoted, "sam") fails refusal and refusal.kind is :forbidden
    for post_id in [none, some(1)] {
      expect restore_by(promoted, sam_id, post_id, sweep_number: 0) fails refusal
        and refusal.kind is :forbidden
    }

    restore_by(admin, sam_id, 7, sweep_number: 0)
    expect titles(admin) == ["Slugs"]
  })
}

// ## Restoring

test "restoring one post and then the rest puts back their standings, cases and records" {
  play(() => {
    Flood { sam, sam_id, crowd, ed, mo } = flood()
    before = in_topic(sam)
    _ = sweep_by(mo, sam_id, :day)
    anns_post = started(joined("ann"))
    flag(crowd[0], anns_post)

    restore_by(signed_in("admin"), sam_id, c)
    expect standings(ed)[1..4] == [:removed, :visible, :removed]
    expect queued_weights(mo) == [(anns_post, 50), (c, 50)] and next_weights(crowd) == [66, 66, 66]
    expect restore_by(mo, sam_id, c) fails refusal and refusal.kind is :invalid

    restore_by(mo, sam_id)
    expect in_topic(sam) == before and before[d - 1].actions.has(:repair)
    expect standings(ed)[1..4] == [:visible, :visible, :hidden]
    expect next_weights(crowd) == [50, 50, 50]
    expect queued_weights(mo) == [(d, 150), (anns_post, 50), (c, 50)]
    expect crowd[0].send(Server.flags.mine()).flags.map(it => it.weight) == [50, 50, 75]
    expect restore_by(mo, sam_id) fails refusal and refusal.kind is :invalid
  })
}

test "restoring a sweep leaves what another sweep holds, and other members' posts" {
  play(() => {
    ((sam, sam_id), (tom, tom_id), mo) = (invited("sam"), invited("tom"), signed_in("admin"))
    for author in [copy sam, copy sam, copy tom] { _ = started(author) }
    for id in [copy sam_id, copy tom_id] {
      suspend_by(mo, id)
      _ = sweep_by(mo, id)
    }

    restore_by(mo, sam_id, 1)
    expect sweep_by(mo, sam_id) == (1, 0)
    for id in [1, 3] {
      expect restore_by(mo, sam_id, id) fails refusal and refusal.kind is :invalid
    }

    expect restore_by(tom, sam_id) fails refusal and refusal.kind is :forbidden
    restore_by(mo, sam_id)
    expect [1, 2, 3].map(id => seen_by(mo, id).standing) == [:removed, :visible, :removed]
  })
}

test "a sweep frees a flagger's 20, and restoring may leave them with more" {
  play(() => {
    ((sam, sam_id), ann, bo, mo) = (invited("sam"), joined("ann"), joined("bo"), signed_in("admin"))
    for _ in 0..20 { flag(bo, started(sam)) }
    suspend_by(mo, sam_id)
    expect sweep_by(mo, sam_id) == (20, 20)
    for _ in 0..2 { flag(bo, started(ann)) }
    restore_by(mo, sam_id)
    expect queued_weights(mo).size == 22
    expect flag(bo, started(ann)) fails refusal
      and refusal.message
        == "You have 22 flags waiting. You can flag again once a moderator has ruled on 3 of them."
  })
}

test "of two sweeps, a ruling and a flag at once, none acts on a count that's out of date" (
  lags: Lags,
) {
  play(() => {
    ((sam, sam_id), crowd) = (invited("sam"), three_newcomers())
    moderators = [signed_in("admin"), invited("mo", :moderator).0]
    flag(crowd[0], started(sam))
    late_flag = Server.flags.raise(version(sam, started(sam)), :spam, "")
    suspend_by(moderators[0], sam_id)
    told = Seen.of(moderators[0].send(Server.sweeps.plan(sam_id, :ever)))
    ruling = Server.moderation.rule(Seen.of(file_on(moderators[0], 1).version), :clear, "")
    statuses = race(4, lags, i => match i {
      0 | 1 => moderators[i].post_call(Server.sweeps.sweep(told, "No adverts."))
      2 => moderators[0].post_call(ruling)
      else => crowd[1].post_call(late_flag)
    })

    worked = statuses.map(it => it == 200)
    is_swept = worked[0] or worked[1]
    expect statuses.all(it => it < 500) and not (worked[0] and worked[1])
    expect worked[2..] == [not is_swept, not is_swept]
    expect next_weights(crowd) == [if is_swept { 66 } else { 33 }, 50, 50]
  })
}

test "a sweep or a restoring is saved whole and once, even if the server crashes or its disk fails" {
  is_restoring = each(false, true)
  play(() => {
    ((sam, sam_id), mo) = (invited("sam"), signed_in("admin"))
    for _ in 0..3 { _ = started(sam) }
    suspend_by(mo, sam_id)
    told = Seen.of(mo.send(Server.sweeps.plan(sam_id, :ever)))
    if is_restoring { _ = sweep_by(mo, sam_id) }
    call = if is_restoring {
      Server.sweeps.restore(sam_id, 1, none, "My mistake.")
    } else {
      Server.sweeps.sweep(told, "No adverts.")
    }

    same_call = mo.with_header("idempotency-key", "step")
    _ = simulate(() => same_call.post_call(call))
    same_call.send(call)
    expect page_of(mo, "sam").steps.size == if is_restoring { 3 } else { 2 }
    expect titles(mo).size == if is_restoring { 3 } else { 0 }
  })
}

// ## Through the page

test "a moderator is told what a sweep takes, sweeps, and restores in two steps" with test_tabs {
  play(() => {
    Flood { sam, sam_id, crowd, mo, .. } = flood()
    tab = mo.open_tab("/people/{sam_id}")
    tab.click("Sweep")
    expect tab.texts(css("dialog .notice")) == ["This takes 3 posts and 2 waiting cases."]
    tab.type("Note", "No adverts.")
    tab.type("How far back", "The last 7 days")
    expect tab.texts(css("dialog .notice")) == ["This takes 4 posts and 2 waiting cases."]
    tab.type("How far back", "The last 24 hours")
    tab.click("Sweep them away")
    expect tab.texts(css(".post .badge")) == [
      "Deleted", "Visible", "Removed", "Swept", "Removed", "Swept", "Removed", "Swept", "Visible",
    ]
    tab.click("Sweep")
    expect tab.is_visible("There's nothing to sweep.") and tab.is_disabled("Sweep them away")
    tab.click("Cancel")

    expect sam.open_tab("/my-posts").texts(css(".post .is-danger q"))
      == List.filled(3, Text("No adverts."))
    expect crowd[0].open_tab("/topics/{a}").texts(css(".absence"))
      == List.filled(3, Text("Removed by a moderator.")) + ["Deleted by its author."]
    expect mo.open_tab("/cases/{d}/1").texts(css(".ruling-panel h3, .ruling-panel button"))
      == ["Swept"]

    office = signed_in("admin").open_tab("/people/{sam_id}")
    office.click(css("#post-{c} button"))
    office.type("Note", "That one's fine.")
    office.click("Restore")
    expect standings(mo)[1..4] == [:removed, :visible, :removed]
    wait(5s)
    tab.click("Restore 2 posts")
    tab.type("Note", "My mistake.")
    tab.click("Restore")
    expect tab.texts(css(".step strong"))
      == ["Restored 2 posts", "Restored 1 post", "Swept 3 posts", "Suspended"]
    expect tab.texts(css("td.step-note"))
      == ["My mistake.", "That one's fine.", "No adverts.", "Cool off."]
    expect tab.texts(css(".post .badge"))
      == ["Deleted", "Visible", "Hidden", "Visible", "Visible", "Visible"]
    expect tab.count(css(".step button, .post button, dialog")) == 0
  })
}

test "a sweep is only offered of a suspended or disabled member, and the guide explains it"
    with test_tabs {
  play(() => {
    ((_, sam_id), admin) = (invited("sam"), signed_in("admin"))
    tab = admin.open_tab("/people/{sam_id}")
    expect tab.texts(css("main header button")) == ["Suspend"]
    admin.send(Server.people.set_disabled(sam_id, true))
    tab.reload()
    expect tab.texts(css("main header button")) == ["Suspend", "Sweep"]
    admin.send(Server.people.set_role(sam_id, :moderator))
    tab.reload()
    expect tab.count(css("main header button")) == 0
    tab.visit("/guide")
    expect tab.texts(css("h2"))[4..] == ["Suspensions", "Sweeps"]
  })
}
