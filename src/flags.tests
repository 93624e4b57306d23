import test_tabs { css }
import server/scenarios { TestClient, wait }
import ../share/terms { Verdict }
import ./account { joined, signed_in }
import ./main { Lags, play, race }
import ./moderation { reverse_to, rule_on }
import ./posts { revise_to, seen_by, version }
import ./topics { started, titles }

with scenarios

pub fn flag(member: TestClient, id: Int, reason: Reason = :harassment, note: Note = "") {
  member.send(Server.flags.raise(version(member, id), reason, note))
}

// Between them, three newcomers weigh just enough to hide a post.
pub fn three_newcomers() -> List<TestClient> { ["bo", "cy", "di"].map(name => joined(name)) }

pub fn all_flag(members: [TestClient], id: Int) {
  for member in members { flag(member, id) }
}

test "the third newcomer's flag hides a post, and its title, from all but its author" {
  play(() => {
    (ann, crowd) = (joined("ann"), three_newcomers())
    id = started(ann)
    all_flag(crowd[..2], id)
    expect titles(crowd[0]) == ["Slugs"]
    flag(crowd[2], id)
    expect seen_by(crowd[0], id).standing is :hidden and seen_by(crowd[0], id).wording is none
    expect titles(crowd[0]).is_empty() and titles(ann) == ["Slugs"]
    expect crowd[0].send(Server.topics.thread(id, 1)).title == "Hidden topic"
  })
}

test "nobody flags their own post, or flags twice" {
  play(() => {
    (ann, bo) = (joined("ann"), joined("bo"))
    id = started(ann)
    flag(bo, id)
    expect not seen_by(ann, id).actions.has(:flag) and not seen_by(bo, id).actions.has(:flag)
    expect flag(ann, id) fails e and e.message == "You can't flag your own post."
    expect flag(bo, id) fails e and e.message == "You've already flagged this post."
  })
}

test "an edit doesn't shake off flags, but a flag on the old text is refused" {
  play(() => {
    (ann, crowd) = (joined("ann"), three_newcomers())
    id = started(ann)
    all_flag(crowd[..2], id)
    stale_flag = Server.flags.raise(version(crowd[2], id), :spam, "")
    revise_to(ann, id, "You fool!")
    expect crowd[2].send(stale_flag) fails e and e.code == "changed_elsewhere"
    flag(crowd[2], id)
    expect seen_by(ann, id).standing is :hidden
  })
}

test "when four members each flag twice at once, just three flags are taken" (lags: Lags) {
  play(() => {
    (ann, crowd) = (joined("ann"), three_newcomers() + [joined("ed")])
    call = Server.flags.raise(version(ann, started(ann)), :spam, "")
    statuses = race(8, lags, i => crowd[i / 2].post_call(call))
    expect statuses.count(it => it == 200) == 3 and statuses.count(it => it == 403) == 5
    for i in 0..4 { expect statuses[2 * i] == 403 or statuses[2 * i + 1] == 403 }
  })
}

test "a member can have only 20 flags waiting" {
  play(() => {
    (ann, bo) = (joined("ann"), joined("bo"))
    for _ in 0..20 { flag(bo, started(ann)) }
    expect flag(bo, started(ann)) fails e and e.message.starts_with("You have 20 flags waiting.")
    rule_on(signed_in("admin"), 1, :clear)
    flag(bo, 21)
  })
}

test "a member flags a post once, whatever the network does" with test_tabs {
  play(() => {
    (ann, crowd) = (joined("ann"), three_newcomers())
    all_flag(crowd[..2], started(ann))
    tab = crowd[2].open_tab("/topics/1")
    tab.click("Flag")
    expect tab.has_text(css("dialog"), "Your flag weighs 50, and it takes 150 to hide a post.")
    tab.type("Note for the moderators (optional)", "It's an advert.")
    expect tab.is_visible("Don't sign it. Moderators write posts too.")
    tab.click("Spam")
    tab.set_network(each(:ok, :lost_request(1), :lost_reply(1)))
    tab.click("Send flag")
    wait(45s)
    expect tab.is_visible("You flagged this") and not tab.screen().contains("already")
    expect tab.texts(css(".words, .absence"))
      == ["Hidden by members' flags until a moderator reviews it."]
  })
}

test "a member sees their record, and watches a reversal correct it" with test_tabs {
  play(() => {
    (ann, bo, mo) = (joined("ann"), joined("bo"), signed_in("admin"))
    tab = bo.open_tab("/my-flags")
    expect tab.is_visible("You haven't flagged anything.")
      and tab.is_visible("Your next flag weighs 50")
    for i, verdict in [Verdict.remove, Verdict.remove, Verdict.clear] {
      flag(bo, started(ann))
      rule_on(mo, i + 1, verdict)
    }

    for _ in 0..3 { flag(bo, started(ann)) }
    wait(5s)
    expect tab.texts(css(".stats dd")) == ["2", "1", "3"]
      and tab.is_visible("Your next flag weighs 60")
    expect tab.has_text(css(".own-weight"), "make that 66, and one more rejected would make it 50.")
    expect tab.texts(css("td .badge"))[2..] == ["Waiting", "Rejected", "Upheld", "Upheld"]
    expect tab.texts(css("tbody td"))[20..24]
      == ["ann, in “Removed topic”", "Harassment", "66", "Upheld"]

    reverse_to(mo, 3, :remove)
    wait(5s)
    expect tab.texts(css(".stats dd")) == ["3", "0", "3"]
      and tab.is_visible("Your next flag weighs 80")
    expect tab.attribute(css(".part", text: "80"), "style")?.contains("40%") == true
    expect tab.attribute(css(".weight-bar .line"), "style")?.contains("75%") == true
    tab.click("How flagging works")
    expect tab.texts(css(".part")) == ["50", "50", "50", "75", "75", "25", "25", "25", "25"]
  })
}
