import test_tabs { css }
import server/scenarios { TestClient, kill, start, wait }
import ./account { joined, signed_in }
import ./flags { all_flag, flag, three_newcomers }
import ./main { Lags, play, race }
import ./member_page { page_of }
import ./moderation { record_of, rule_on }
import ./people { invited }
import ./posts { delete_by, repair_to, revise_to, seen_by }
import ./topics { started }

with scenarios

const refusal = "You're suspended, so you can't post, edit or flag."

pub fn suspend_by(moderator: TestClient, id: Str, term: Term = :day, note: StepNote = "Cool off.") {
  moderator.send(Server.suspensions.suspend(id, term, note))
}

fn in_force(moderator: TestClient, member_id: Str) -> Seen<SuspensionVersion> {
  status = moderator.send(Server.member_page.status(member_id))
  Seen.of(SuspensionVersion { member_id, suspension: status.suspension else panic("there's none") })
}

pub fn lift_by(moderator: TestClient, id: Str) {
  moderator.send(Server.suspensions.lift(in_force(moderator, id), "He's sorry."))
}

fn own_suspension(member: TestClient) -> Suspension? { member.send(Server.suspensions.mine()) }

fn say_hello(member: TestClient) { _ = member.send(Server.topics.reply(1, "Hello?")) }

test "a suspended member can only read, delete and repair, until the day is over" {
  play(() => {
    ((sam, sam_id), ann, crowd) = (invited("sam"), joined("ann"), three_newcomers())
    flag(sam, started(ann))
    for _ in 2..=4 { _ = started(sam) }
    all_flag(crowd, 4)
    unflagged = started(ann)

    // The scene began just after 09:00.
    mo = invited("mo", :moderator).0
    wait(1h)
    suspend_by(mo, sam_id)
    began_at = page_of(mo, "sam").steps[0].taken_at
    expect own_suspension(sam) == Suspension { note: "Cool off.", ends_at: began_at + 24h }
    expect own_suspension(ann) is none
    expect started(sam) fails e and e.message == refusal
    expect say_hello(sam) fails e and e.message == refusal
    expect revise_to(sam, 2, "Sorry.") fails e and e.message == refusal
    expect flag(sam, unflagged) fails e and e.message == refusal

    delete_by(sam, 3)
    repair_to(sam, 4, "I disagree.")
    all_flag(crowd[..2], 1)
    expect [1, 3, 4].map(id => seen_by(sam, id).standing) == [:hidden, :deleted, :visible]

    kill()
    start([])
    wait(24h - 1m)
    expect say_hello(sam) fails e and e.message == refusal
    wait(1m)
    say_hello(sam)
    expect own_suspension(sam) is none
  })
}

test "a suspension needs a moderator, an ordinary member and a note" {
  play(() => {
    ((sam, sam_id), bo, (mo, mo_id)) = (invited("sam"), joined("bo"), invited("mo", :moderator))
    for note in ["", " \u{a0}", "x".repeat(501)] {
      body = `{"id":"ID","term":"day","note":"NOTE"}`.replace("ID", sam_id).replace("NOTE", note)
      expect mo.post("/_calls/suspensions/suspend", body).contains("Write a note")
    }

    for moderator in [copy mo, signed_in("admin")] {
      expect suspend_by(moderator, mo_id) fails e and e.kind is :forbidden
    }

    expect suspend_by(bo, sam_id) fails e and e.kind is :forbidden
    expect suspend_by(mo, "nobody") fails e and e.kind is :not_found
    expect own_suspension(sam) is none and own_suspension(mo) is none
  })
}

test "each term ends after its number of days" {
  (term, days) = each((Term.day, 1), (Term.week, 7), (Term.month, 30))
  play(() => {
    ((sam, sam_id), mo) = (invited("sam"), signed_in("admin"))
    suspend_by(mo, sam_id, term)
    expect own_suspension(sam)?.ends_at == page_of(mo, "sam").steps[0].taken_at + 24h * days
  })
}

test "a new suspension replaces the one in force, and another moderator can lift it" {
  play(() => {
    ((sam, sam_id), (mo, _), admin) =
      (invited("sam"), invited("mo", :moderator), signed_in("admin"))
    _ = started(sam)
    suspend_by(mo, sam_id, :week, "Take a week.")
    stale_lift = Server.suspensions.lift(in_force(admin, sam_id), "That's too long.")
    wait(1h)
    suspend_by(mo, sam_id)
    first_began_at = page_of(mo, "sam").steps[1].taken_at
    ends_at = own_suspension(sam)?.ends_at else panic("he's suspended")
    expect 25h <= ends_at - first_began_at < 25h + 1s
    expect admin.send(stale_lift) fails e and e.code == "changed_elsewhere"

    lift_by(admin, sam_id)
    say_hello(sam)
    expect admin.send(stale_lift) fails e and e.message == "They aren't suspended."
    expect page_of(mo, "sam").steps.map(it => "{it.moderator}: {it.note}")
      == ["Admin: He's sorry.", "mo: Cool off.", "mo: Take a week."]
  })
}

test "a member who is made a moderator stays suspended, and can't lift that" {
  play(() => {
    ((sam, sam_id), admin) = (invited("sam"), signed_in("admin"))
    suspend_by(admin, sam_id)
    admin.send(Server.people.set_role(sam_id, :moderator))
    expect sam.send(Server.suspensions.lift(in_force(admin, sam_id), "I'm sorry.")) fails e
      and e.message == "You can't lift your own suspension."
    expect sam.send(Server.member_page.status(sam_id)) fails e and e.kind is :forbidden
    expect started(sam) fails e and e.message == refusal
    lift_by(admin, sam_id)
    expect started(sam) == 1
  })
}

test "a disabled member's flag still counts, and a suspended moderator can rule but not flag" {
  play(() => {
    (ann, (bo, bo_id), (cy, cy_id)) = (joined("ann"), invited("bo"), invited("cy"))
    mo = signed_in("admin")
    flag(bo, started(ann))
    mo.send(Server.people.set_disabled(bo_id, true))
    all_flag([cy, joined("di")], 1)
    expect seen_by(ann, 1).standing is :hidden

    suspend_by(mo, cy_id)
    mo.send(Server.people.set_role(cy_id, :moderator))
    rule_on(cy, 1, :clear)
    expect record_of(cy).weight() == 33
    expect flag(cy, started(ann)) fails e and e.message == refusal
  })
}

test "no post that races a suspension is saved after it" (lags: Lags) {
  play(() => {
    ((sam, sam_id), mo) = (invited("sam"), signed_in("admin"))
    statuses = race(6, lags, i => if i == 3 {
      mo.post_call(Server.suspensions.suspend(sam_id, :day, "Cool off."))
    } else {
      sam.post_call(Server.topics.start(:general, "Seeds", "Buy my seeds."))
    })

    page = page_of(mo, "sam")
    expect statuses[3] == 200 and statuses.count(it => it == 403) == 5 - page.posts.size
    expect page.posts.all(it => it.post.written_at <= page.steps[0].taken_at)
  })
}

// ## Through the page

test "a moderator suspends a member twice and lifts it, and their page lists each" with test_tabs {
  play(() => {
    ((sam, sam_id), (mo, _)) = (invited("sam"), invited("mo", :moderator))
    tab = mo.open_tab("/people/{sam_id}")
    expect tab.is_visible("They've never been suspended or swept.")
    tab.click("Suspend")
    tab.type("How long", "7 days")
    tab.type("Note", " ")
    tab.click("Suspend member")
    expect tab.is_visible("Write a note of up to 500 characters.") and own_suspension(sam) is none
    tab.type("Note", "Take a week.")
    tab.click("Suspend member")
    expect tab.texts(css("hgroup .badge")) == ["Suspended until Mar 8, 2027, 9:00 AM"]

    wait(1h)
    tab.click("Suspend")
    expect tab.has_text(css("dialog"), "This replaces the suspension that's in force.")
    tab.type("Note", "Cool off.")
    tab.click("Suspend member")
    office = signed_in("admin").open_tab("/people")
    expect office.texts(css("td .badge")) == ["Suspended"]
    office.click(css("td a", text: "sam"))
    office.click("Lift suspension")
    office.type("Note", "He's sorry.")
    office.click("Lift it")
    expect office.texts(css(".step strong, .step small")) == [
      "Suspension lifted", "Suspended", "until Mar 2, 2027, 10:00 AM",
      "Suspended", "until Mar 8, 2027, 9:00 AM",
    ]
    expect office.texts(css("tbody td"))[9..] == ["Take a week.", "mo", "Mar 1, 2027, 9:00 AM"]
    expect office.texts(css("hgroup .badge")).is_empty() and own_suspension(sam) is none
    office.visit("/people")
    expect office.texts(css("td .badge")).is_empty()
  })
}

test "a suspended member sees why and until when, and is only offered what's allowed"
    with test_tabs {
  play(() => {
    ((sam, sam_id), ann, mo) = (invited("sam"), joined("ann"), signed_in("admin"))
    all_flag(three_newcomers(), started(sam))
    for author in [copy sam, copy ann] { say_hello(author) }
    wait(1h)
    suspend_by(mo, sam_id)
    tab = sam.open_tab("/")
    expect tab.texts(css(".suspension strong, .suspension q"))
      == ["You're suspended until Mar 2, 2027, 10:00 AM", "Cool off."]
    expect not tab.is_visible("New topic")
    tab.visit("/new")
    expect tab.count(css("main form")) == 0
    for address in ["/my-posts", "/topics/1"] {
      tab.visit(address)
      expect tab.texts(css(".post button, .reply-form button")).sorted()
        == ["Delete", "Delete", "Repair"]
    }

    // An open page follows the suspension's end.
    tab.close()
    wait(24h - 1m)
    later = sam.open_tab("/topics/1")
    expect later.is_visible("You can reply once your suspension ends.")
    wait(65s)
    expect later.count(css(".suspension")) == 0
    expect later.texts(css("main button"))
      == ["Delete", "Repair", "Quote", "Edit", "Delete", "Quote", "Flag", "Post reply"]
  })
}
